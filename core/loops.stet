// Finds out whether an edit would send sound round in a loop, before anything is changed.
//
// No edit takes a link away: a unit that it leaves out fades where it is, and one that it moves
// goes on feeding its old place. So the links afterward are the patch's and all of the table's.

import ./graphs { Graph }
import ./moves { Moves }
import ./patches { Patch, Sound }
import ./paths { UnitId, UnitPath }
import ./roster { Roster }

// `unit` is a unit of the patch whose own output is in the loop, and `position` is how many were
// declared before it.
pub data Loop { unit: UnitId, position: Int }

Loop is Shown {
  fn text(self) -> Text {
    "the edit would send sound round in a loop, through unit {@position + 1} of the patch"
  }
}

// The patch has to fit in the table. The graph is only borrowed to work in, and is left empty.
internal fn find_loop<S: Sound>(
  edit graph: Graph,
  roster: Roster,
  moves: Moves,
  patch: Patch<S>,
) -> Loop? {
  for node in patch.nodes {
    add_link(edit graph, node.id.path, patch.place_of(node), roster, patch)
  }

  for slot in roster.ranking[..roster.size] {
    path = roster.id_in(slot).path
    add_link(edit graph, path, moves.place_of(roster, slot), roster, patch)
    for departure in moves.departures_of(slot) {
      if departure.share.has_died_away(roster.now) { continue }
      add_link(edit graph, path, departure.place, roster, patch)
    }
  }

  found = graph.search().map(((start, end)) => {
    // The patch's links were made first, so they have its units' numbers.
    position = graph.trail[start..end].first_where(number => number < patch.nodes.size)
      else panic("the table has no loop of its own")
    Loop { unit: patch.nodes[position].id, position }
  })

  graph.clear()
  found
}

// All the units at a path hear the same sound, so each path is one point. Point 0 stands for the
// top and for any place where nothing plays, since sound goes no further from those.
fn add_link<S: Sound>(
  edit graph: Graph,
  path: UnitPath,
  place: UnitPath,
  roster: Roster,
  patch: Patch<S>,
) {
  from = point_of(path, roster, patch) else panic("a unit is in the table or the patch")
  graph.link(from, point_of(place, roster, patch) else 0)
}

fn point_of<S: Sound>(path: UnitPath, roster: Roster, patch: Patch<S>) -> Size? {
  if roster.find_path(path) is some(number) { return 1 + Int(number) }
  1 + roster.path_limit() + try patch.position_of(path)
}
