// Keeps track of where each unit's output goes. Four words are used for that, here and elsewhere:
//
// - A unit's *parent* is the path that its own path is made from. It never changes, and it's the
//   root for a top unit, and for any unit with a global name.
// - Its *host* is the path that it's declared inside by a global name. Other units have none.
// - Its *place* is where it stands: its host if it has one, or else its parent. So the root, as a
//   place, is the top. A unit *moves* when its place changes.
// - A *departure* is its share of a place that it has moved away from. That goes down to 0 over
//   `fade_out`, and the departure has then ended. The package's users know it as a place that the
//   unit is leaving.
//
// Like a gain, a share is worked out from the time, so a departure that has ended needs no cleanup
// until the next edit.

import ./fades { Fade, Frames }
import ./index { Capacity, Slot }
import ./patches { Host, Hosts, Node }
import ./paths { UnitId, UnitPath, root }
import ./room { ExtraSlots }
import ./roster { Roster }

internal data Departure { place: UnitPath, share: Fade }

// `share` is that of the unit's own place, and departures[first..end] are its own, newest first.
internal data Placing { host: Host?, share: Fade, first: u32 = 0, end: u32 = 0 }

internal type Moves {
  placings: List<Placing>,
  departures: List<Departure>,
  next_departures: List<Departure>,

  // Whether the last edit left no unit with a host or a departure, so that sound only flows up the
  // tree of paths. The lists are then unused, and a set with no global names doesn't pay for them.
  internal readonly is_tree: Bool = true,
}
  claim @departures.size == @next_departures.size
  claim every placing in @placings { placing.first <= placing.end <= @departures.size }

fn settled_in(host: Host?) -> Placing { Placing { host, share: fades.fade_in(1.0, 0, 0) } }

internal fn Moves.new(capacity: Capacity) -> Moves {
  claim result.is_tree

  unused = Departure { place: root, share: fades.fade_out(0.0, -1, 1) }
  Moves {
    placings: List.filled(capacity, settled_in(none)),
    departures: List.filled(capacity, unused),
    next_departures: List.filled(capacity, unused),
  }
}

internal fn Moves.placing(self, slot: Slot) -> Placing {
  if @is_tree { settled_in(none) } else { @placings[slot] }
}

// This includes any that have ended since the last edit. Those come last.
internal fn Moves.departures_of(self, slot: Slot) -> [Departure] {
  placing = @placing(slot)
  @departures[placing.first..placing.end]
}

internal fn Moves.place_of(self, roster: Roster, slot: Slot) -> UnitPath {
  @placing(slot).host else roster.units[slot].node.parent
}

// The place that a unit moves to or from. Only one with a global name can, and its parent is the
// root.
fn global_place(host: Host?) -> UnitPath { host else root }

// Whether an edit with these hosts can skip all the work on moves and loops.
internal fn Moves.stays_a_tree(self, hosts: Hosts) -> Bool { @is_tree and hosts.is_empty() }

// How many departures there would be after an edit, since each takes a slot.
internal fn Moves.slots_needed(self, roster: Roster, nodes: [Node], hosts: Hosts) -> ExtraSlots {
  proved require roster.is_searchable()
  claim result.now == @slots_after(roster, nodes, hosts)

  if @stays_a_tree(hosts) { return ExtraSlots { now: 0, after_fades: 0 } }

  var now = roster.ranking[..roster.size].sum(slot => {
    @departures_of(slot).count(departure => not departure.share.has_died_away(roster.now))
  })

  var after_fades = 0
  for at, node in nodes {
    invariant now
      == @departure_count(roster)
        + nodes[..at].count(other => @needs_slot(roster, other.id, hosts.get(other.id.path)))

    slot = roster.find(node.id) else continue
    host = hosts.get(node.id.path)
    if host == @placing(slot).host { continue }

    // A move back trades one departure for another.
    if not @has_departure_from(slot, global_place(host), roster.now) { now += 1 }

    // After the wait, a unit that's now fading would start afresh, and not move.
    if not roster.units[slot].fade.is_out { after_fades += 1 }
  }

  ExtraSlots { now, after_fades }
}

fn Moves.has_departure_from(self, slot: Slot, place: UnitPath, now: Int) -> Bool {
  @departures_of(slot).any(departure => {
    departure.place == place and not departure.share.has_died_away(now)
  })
}

// Moves the units of the patch that the roster has just admitted to these hosts.
internal fn Moves.follow(edit self, roster: Roster, hosts: Hosts) {
  spec earlier = old self

  proved require roster.is_valid()
  claim if earlier.is_tree and hosts.is_empty() { @is_tree }
  claim every slot in roster.in_use() { @host_of(slot) == earlier.next_host(slot, roster, hosts) }

  // A move begins a whole departure from the old place, and ends any from the new. Others go on.
  claim every slot in roster.in_use() {
    every place: UnitPath {
      every left: Frames {
        ends = roster.now + left
        has_just_moved = (earlier.host_of(slot) else root) == place and left == roster.fade_out
        left == 0
          or @has_departure_until(slot, place, ends)
            == (roster.units[slot].fate is not :started
              and (@host_of(slot) else root) != place
              and (has_just_moved or earlier.has_departure_until(slot, place, ends)))
      }
    }
  }

  if @stays_a_tree(hosts) { return }

  var end: u32 = 0, has_hosts = false
  for rank, slot in roster.ranking[..roster.size] {
    invariant @is_tree == earlier.is_tree and identical(@departures, earlier.departures)
    invariant end <= @next_departures.size and @placings.size == earlier.placings.size
    invariant every later in roster.ranking[rank..] {
      identical(@placings.get(later), earlier.placings.get(later))
    }

    invariant every done in roster.ranking[..rank] {
      @placings.get(done) is some(placing)
        and placing.end <= end
        and placing.host == earlier.next_host(done, roster, hosts)
        and (has_hosts or placing.host is none)
        and identical(
          @next_departures[placing.first..placing.end],
          earlier.departures_after_edit(done, roster, hosts),
        )
    }

    unit = roster.units[slot]
    declared = hosts.get(unit.node.id.path)
    before = if unit.fate is :started { settled_in(declared) } else { @placing(slot) }
    host = if unit.fate is :vanished { before.host } else { declared }
    departures = @departures[before.first..before.end]
    (share, count) = move(before, departures, host, roster, edit @next_departures[end..])
    @placings[slot] = Placing { host, share, first: end, end: end + count }
    end += count
    if host is not none { has_hosts = true }
  }

  swap(edit @departures, edit @next_departures)
  @is_tree = end == 0 and not has_hosts
  prove every slot in roster.in_use() {
    identical(@kept_departures(slot), earlier.departures_after_edit(slot, roster, hosts))
  }
}

// Gives one unit this host, which it may have already. Returns its share of its place, and how many
// departures it then has, which are written to the start of `after`.
//
// Every other share is gone within `fade_out`, and the new one takes that long to rise. So it gains
// no faster than they lose, and the total never passes 1.
fn move(
  before: Placing,
  departures: [Departure],
  host: Host?,
  roster: Roster,
  edit after: [Departure],
) -> (Fade, u32) {
  claim result.1 <= after.size
  claim identical(after[..result.1], departures_after_move(before, departures, host, roster))

  (now, length) = (roster.now, roster.fade_out)
  var share = before.share, count: u32 = 0
  if host != before.host {
    old_share = fades.fade_out(before.share.gain(now), now, length)
    after[0] = Departure { place: global_place(before.host), share: old_share }
    count = 1
    share = fades.fade_in(0.0, now, length)
  }

  for departure in departures {
    if departure.share.has_died_away(now) { continue }
    if departure.place == global_place(host) {
      share = fades.fade_in(departure.share.gain(now), now, length)
    } else {
      after[count] = departure
      count += 1
    }
  }

  (share, count)
}

// The claims are written in terms of these definitions, which are never compiled. Some say again
// what a function above works out, and are kept apart from it so that one slip can't change both.

spec fn Moves.placing_of(self, slot: Slot) -> Placing {
  if not @is_tree and @placings.get(slot) is some(placing) { placing } else { settled_in(none) }
}

internal spec fn Moves.host_of(self, slot: Slot) -> Host? { @placing_of(slot).host }

// The departures that a unit had just after the last edit.
spec fn Moves.kept_departures(self, slot: Slot) -> [Departure] {
  @departures[@placing_of(slot).first..@placing_of(slot).end]
}

// Whether one of those is from this place, and hasn't ended.
spec fn Moves.has_kept_departure_from(self, slot: Slot, place: UnitPath, now: Int) -> Bool {
  any departure in @kept_departures(slot) {
    departure.place == place and not departure.share.has_died_away(now)
  }
}

internal spec fn Moves.has_departure_until(self, slot: Slot, place: UnitPath, ends: Int) -> Bool {
  opaque

  any departure in @kept_departures(slot) {
    departure.place == place and departure.share.is_out and departure.share.ends == ends
  }
}

// A slot for each departure that hasn't ended, and one for each move to a place where the unit has
// no share.
internal spec fn Moves.slots_after(self, roster: Roster, nodes: [Node], hosts: Hosts) -> Int {
  opaque

  claim result >= 0 and if @is_tree and hosts.is_empty() { result == 0 }

  @departure_count(roster)
    + nodes.count(node => @needs_slot(roster, node.id, hosts.get(node.id.path)))
}

spec fn Moves.departure_count(self, roster: Roster) -> Int {
  roster.in_use().sum(
    slot => @kept_departures(slot).count(departure => not departure.share.has_died_away(roster.now))
  )
}

// Whether this unit is here, and has no share yet of the place that this host would give it.
spec fn Moves.needs_slot(self, roster: Roster, id: UnitId, host: Host?) -> Bool {
  roster.slot_of(id) is some(slot)
    and @host_of(slot) != host
    and not @has_kept_departure_from(slot, host else root, roster.now)
}

// Whether a unit with this path has a share of this place.
internal spec fn Moves.feeds(self, roster: Roster, path: UnitPath, place: UnitPath) -> Bool {
  any slot in roster.in_use() {
    roster.units.get(slot) is some(unit)
      and unit.node.id.path == path
      and (place == (@host_of(slot) else unit.node.parent)
        or @has_kept_departure_from(slot, place, roster.now))
  }
}

internal spec fn Moves.next_host(self, slot: Slot, roster: Roster, hosts: Hosts) -> Host? {
  unit = try roster.units.get(slot)
  if unit.fate is :vanished { @host_of(slot) } else { hosts.get(unit.node.id.path) }
}

spec fn Moves.departures_after_edit(self, slot: Slot, roster: Roster, hosts: Hosts) -> [Departure] {
  if roster.units.get(slot)?.fate == :started { return [] }
  departures_after_move(
    @placing_of(slot),
    @kept_departures(slot),
    @next_host(slot, roster, hosts),
    roster,
  )
}

spec fn departures_after_move(
  before: Placing,
  departures: [Departure],
  host: Host?,
  roster: Roster,
) -> [Departure] {
  lasting = departures.filter(
    departure => not departure.share.has_died_away(roster.now)
      and departure.place != (host else root)
  )
  if host == before.host { return lasting }
  share = fades.fade_out(before.share.gain(roster.now), roster.now, roster.fade_out)
  [Departure { place: before.host else root, share }] + lasting
}
