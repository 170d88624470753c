// Finds out whether an edit would send sound round in a loop, before anything is changed.
//
// No edit takes a link away: a unit that it leaves out fades where it is, and one that it moves
// goes on feeding its old place. So the links afterward are the patch's and all of the table's.

import ./graphs { Graph, Link }
import ./moves { Moves }
import ./patches { Patch, Sound }
import ./path_numbers
import ./paths { UnitId, UnitPath, root }
import ./roster { Roster }

// `unit` is a unit of the patch whose own output is in the loop, and `position` is how many were
// declared before it.
pub data Loop { unit: UnitId, position: Int }

Loop is Shown {
  fn text(self) -> Text {
    "the edit would send sound round in a loop, through unit {@position + 1} of the patch"
  }
}

// The patch has to fit in the table. The graph is only borrowed to work in, and is left empty.
internal fn find_loop<S: Sound>(
  edit graph: Graph,
  roster: Roster,
  moves: Moves,
  patch: Patch<S>,
) -> Loop? {
  proved require graph.is_empty() and roster.is_valid()
  claim identical(graph, old graph)
  claim if result is some(found) {
    patch.nodes.get(found.position)?.id == found.unit
      and is_on_loop(found.unit.path, roster, moves, patch)
  }

  spec empty = graph
  for at, node in patch.nodes {
    invariant graph.is_unsearched() and graph.has_size_of(empty)
    invariant are_real(graph.made(), roster, moves, patch)
    invariant graph.made().size == at and starts_with_patch(graph.made(), at, roster, patch)

    add_link(edit graph, node.id.path, patch.place_of(node), roster, patch)
  }

  for slot in roster.ranking[..roster.size] {
    invariant graph.is_unsearched() and graph.has_size_of(empty)
    invariant are_real(graph.made(), roster, moves, patch)
    invariant starts_with_patch(graph.made(), patch.nodes.size, roster, patch)

    path = roster.id_in(slot).path
    add_link(edit graph, path, moves.place_of(roster, slot), roster, patch)
    for departure in moves.departures_of(slot) {
      invariant graph.is_unsearched() and graph.has_size_of(empty)
      invariant are_real(graph.made(), roster, moves, patch)
      invariant starts_with_patch(graph.made(), patch.nodes.size, roster, patch)

      if departure.share.has_died_away(roster.now) { continue }
      add_link(edit graph, path, departure.place, roster, patch)
    }
  }

  var found: Loop? = none
  if graph.search() is some((start, end)) {
    ring = graph.trail[start..end]

    // The patch's links were made first, so they have its units' numbers.
    position = ring.first_where(number => number < patch.nodes.size)
      else panic("the table has no loop of its own")
    found = Loop { unit: patch.nodes[position].id, position }
    proof ring_is_loop(
      ring,
      position,
      graph.made(),
      patch.nodes[position].id.path,
      roster,
      moves,
      patch,
    )
  }

  graph.clear()
  proof graphs.empty_graphs_are_identical(graph, empty)
  found
}

// All the units at a path hear the same sound, so each path is one point. Point 0 stands for the
// top and for any place where nothing plays, since sound goes no further from those.
fn add_link<S: Sound>(
  edit graph: Graph,
  path: UnitPath,
  place: UnitPath,
  roster: Roster,
  patch: Patch<S>,
) {
  claim if (old graph).is_unsearched() { graph.is_unsearched() }
  claim graph.has_size_of(old graph)
  claim graph.made().last() is some(link)
    and graph.made() == (old graph).made() + [link]
    and path_at(link.from, roster, patch) == path
    and (link.to == 0 or path_at(link.to, roster, patch) == place)

  from = point_of(path, roster, patch) else panic("a unit is in the table or the patch")
  graph.link(from, point_of(place, roster, patch) else 0)
}

fn point_of<S: Sound>(path: UnitPath, roster: Roster, patch: Patch<S>) -> Size? {
  claim if result is some(point) { path_at(point, roster, patch) == path }

  if path_numbers.find(roster, path) is some(number) { return 1 + Int(number) }
  1 + path_numbers.limit(roster) + try patch.position_of(path)
}

// The claims are written in terms of these definitions, which are never compiled.

// Whether sound would get from this path back to it, through the table's shares and the patch.
internal spec fn is_on_loop<S: Sound>(
  path: UnitPath,
  roster: Roster,
  moves: Moves,
  patch: Patch<S>,
) -> Bool {
  opaque

  any route: List<UnitPath> { route.has(path) and goes_round(route, roster, moves, patch) }
}

spec fn goes_round<S: Sound>(
  route: [UnitPath],
  roster: Roster,
  moves: Moves,
  patch: Patch<S>,
) -> Bool {
  every at, path in route {
    would_feed(path, route[if at + 1 == route.size { 0 } else { at + 1 }], roster, moves, patch)
  }
}

spec fn would_feed<S: Sound>(
  path: UnitPath,
  place: UnitPath,
  roster: Roster,
  moves: Moves,
  patch: Patch<S>,
) -> Bool {
  patch.feeds(path, place) or moves.feeds(roster, path, place)
}

spec fn path_at<S: Sound>(point: Int, roster: Roster, patch: Patch<S>) -> UnitPath? {
  if point <= path_numbers.count(roster) {
    path_numbers.path_at(roster, point - 1)
  } else {
    patch.path_at(point - 1 - path_numbers.count(roster))
  }
}

// Each link stands for some unit's share.
spec fn are_real<S: Sound>(links: [Link], roster: Roster, moves: Moves, patch: Patch<S>) -> Bool {
  every link in links {
    path_at(link.from, roster, patch) is some(path)
      and (link.to == 0
        or (path_at(link.to, roster, patch) is some(place)
          and would_feed(path, place, roster, moves, patch)))
  }
}

spec fn starts_with_patch<S: Sound>(
  links: [Link],
  count: Int,
  roster: Roster,
  patch: Patch<S>,
) -> Bool {
  count <= links.size and count <= patch.nodes.size and every at in 0..count {
    path_at(links[at].from, roster, patch) == patch.nodes[at].id.path
  }
}

proof fn ring_is_loop<S: Sound>(
  ring: [Size],
  number: Size,
  links: [Link],
  path: UnitPath,
  roster: Roster,
  moves: Moves,
  patch: Patch<S>,
) {
  require graphs.is_ring(ring, links), ring.has(number), are_real(links, roster, moves, patch)
  require ring.size <= 1 << 48, path_at(links[number].from, roster, patch) == path
  claim is_on_loop(path, roster, moves, patch)

  route = ring.map(other => path_at(links.get(other)?.from else 0, roster, patch) else root)
  prove route.has(path)
  prove goes_round(route, roster, moves, patch)
}
