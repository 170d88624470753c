// Keeps track of where each unit stands, and of the places that it's leaving. Like a gain, a share
// is worked out from the time, so a fall that has ended needs no cleanup until the next edit.

import ./fades { Fade, Frames }
import ./index { Capacity, Slot }
import ./patches { Hosts, Node }
import ./paths { UnitId, UnitPath, root }
import ./roster { ExtraSlots, Roster }

// A place that a unit has moved away from, and its falling share there.
internal data Departure { place: UnitPath, share: Fade }

// `host` is the path that a unit is inside by its global name, or the root for any other unit.
// `share` is that of its own place, and departures[first..end] are its own, with the newest first.
internal data Placing { host: UnitPath, share: Fade, first: u32 = 0, end: u32 = 0 }

internal type Moves {
  placings: List<Placing>,
  departures: List<Departure>,
  next_departures: List<Departure>,

  // Whether the last edit left no unit with a host or a departure. The lists are then unused, so
  // that a set with no global names doesn't pay for them.
  internal readonly is_idle: Bool = true,
}
  claim @departures.size == @next_departures.size
  claim every placing in @placings { placing.first <= placing.end <= @departures.size }

fn settled_in(host: UnitPath) -> Placing { Placing { host, share: fades.fade_in(1.0, 0, 0) } }

internal fn Moves.new(capacity: Capacity) -> Moves {
  claim result.is_idle

  unused = Departure { place: root, share: fades.fade_out(0.0, -1, 1) }
  Moves {
    placings: List.filled(capacity, settled_in(root)),
    departures: List.filled(capacity, unused),
    next_departures: List.filled(capacity, unused),
  }
}

internal fn Moves.placing(self, slot: Slot) -> Placing {
  if @is_idle { settled_in(root) } else { @placings[slot] }
}

// This includes any whose falls have ended since the last edit. Those come last.
internal fn Moves.departures_of(self, slot: Slot) -> [Departure] {
  placing = @placing(slot)
  @departures[placing.first..placing.end]
}

// The path of the unit's parent, or the root if it's at the top.
internal fn Moves.place_of(self, roster: Roster, slot: Slot) -> UnitPath {
  host = @placing(slot).host
  if host == root { roster.units[slot].node.parent } else { host }
}

// Whether an edit with these hosts can skip all the work on moves and loops.
internal fn Moves.stays_idle(self, hosts: Hosts) -> Bool { @is_idle and hosts.is_empty() }

// How many places the units would be leaving after an edit, since each takes a slot.
internal fn Moves.slots_needed(self, roster: Roster, nodes: [Node], hosts: Hosts) -> ExtraSlots {
  proved require roster.is_searchable()
  claim result.now == @slots_after(roster, nodes, hosts)

  if @stays_idle(hosts) { return ExtraSlots { now: 0, after_fades: 0 } }

  var now = roster.ranking[..roster.size].sum(slot => {
    @departures_of(slot).count(departure => not departure.share.has_died_away(roster.now))
  })

  var after_fades = 0
  for at, node in nodes {
    invariant now
      == @fall_count(roster)
        + nodes[..at].count(other => @needs_slot(roster, other.id, host_in(hosts, other.id)))

    slot = roster.find(node.id) else continue
    host = hosts.get(node.id.path) else root
    if host == @placing(slot).host { continue }

    // A move back trades one departure for another.
    if not @is_leaving(slot, host, roster.now) { now += 1 }

    // After the wait, a unit that's now fading would start afresh, and not move.
    if not roster.units[slot].fade.is_out { after_fades += 1 }
  }

  ExtraSlots { now, after_fades }
}

fn Moves.is_leaving(self, slot: Slot, place: UnitPath, now: Int) -> Bool {
  @departures_of(slot).any(departure => {
    departure.place == place and not departure.share.has_died_away(now)
  })
}

// Moves the units of the patch that the roster has just admitted to these hosts.
internal fn Moves.follow(edit self, roster: Roster, hosts: Hosts) {
  spec earlier = old self

  proved require roster.is_valid()
  claim if earlier.is_idle and hosts.is_empty() { @is_idle }
  claim every slot in roster.in_use() { @host_of(slot) == earlier.next_host(slot, roster, hosts) }

  // A move begins a whole fall at the old place, and ends any at the new one. The others go on.
  claim every slot in roster.in_use() {
    every place: UnitPath {
      every left: Frames {
        ends = roster.now + left
        has_just_left = earlier.host_of(slot) == place and left == roster.fade_out
        left == 0
          or @falls_until(slot, place, ends)
            == (roster.units[slot].fate is not :started
              and @host_of(slot) != place
              and (has_just_left or earlier.falls_until(slot, place, ends)))
      }
    }
  }

  if @stays_idle(hosts) { return }

  var end: u32 = 0, has_hosts = false
  for rank, slot in roster.ranking[..roster.size] {
    invariant @is_idle == earlier.is_idle and identical(@departures, earlier.departures)
    invariant end <= @next_departures.size and @placings.size == earlier.placings.size
    invariant every later in roster.ranking[rank..] {
      identical(@placings.get(later), earlier.placings.get(later))
    }

    invariant every done in roster.ranking[..rank] {
      @placings.get(done) is some(placing)
        and placing.end <= end
        and placing.host == earlier.next_host(done, roster, hosts)
        and (has_hosts or placing.host == root)
        and identical(
          @next_departures[placing.first..placing.end],
          earlier.next_falls(done, roster, hosts),
        )
    }

    unit = roster.units[slot]
    declared = hosts.get(unit.node.id.path) else root
    before = if unit.fate is :started { settled_in(declared) } else { @placing(slot) }
    host = if unit.fate is :vanished { before.host } else { declared }
    departures = @departures[before.first..before.end]
    (share, count) = move(before, departures, host, roster, edit @next_departures[end..])
    @placings[slot] = Placing { host, share, first: end, end: end + count }
    end += count
    if host != root { has_hosts = true }
  }

  swap(edit @departures, edit @next_departures)
  @is_idle = end == 0 and not has_hosts
  prove every slot in roster.in_use() {
    identical(@kept_falls(slot), earlier.next_falls(slot, roster, hosts))
  }
}

// Puts one unit in `host`, where it may be already. Returns its share there, and how many places
// it's then leaving, which are written to the start of `leaving`.
//
// Every other share is gone within `fade_out`, and the new one takes that long to rise. So it gains
// no faster than they lose, and the total never passes 1.
fn move(
  before: Placing,
  departures: [Departure],
  host: UnitPath,
  roster: Roster,
  edit leaving: [Departure],
) -> (Fade, u32) {
  claim result.1 <= leaving.size
  claim identical(leaving[..result.1], falls_after(before, departures, host, roster))

  (now, length) = (roster.now, roster.fade_out)
  var share = before.share, count: u32 = 0
  if host != before.host {
    fall = fades.fade_out(before.share.gain(now), now, length)
    leaving[0] = Departure { place: before.host, share: fall }
    count = 1
    share = fades.fade_in(0.0, now, length)
  }

  for departure in departures {
    if departure.share.has_died_away(now) { continue }
    if departure.place == host {
      share = fades.fade_in(departure.share.gain(now), now, length)
    } else {
      leaving[count] = departure
      count += 1
    }
  }

  (share, count)
}

// The claims are written in terms of these definitions, which are never compiled.

spec fn host_in(hosts: Hosts, id: UnitId) -> UnitPath { hosts.get(id.path) else root }

spec fn Moves.placing_of(self, slot: Slot) -> Placing {
  if not @is_idle and @placings.get(slot) is some(placing) { placing } else { settled_in(root) }
}

internal spec fn Moves.host_of(self, slot: Slot) -> UnitPath { @placing_of(slot).host }

// The departures that a unit had just after the last edit.
spec fn Moves.kept_falls(self, slot: Slot) -> [Departure] {
  @departures[@placing_of(slot).first..@placing_of(slot).end]
}

// Whether the unit's share of this place is still falling.
spec fn Moves.is_falling(self, slot: Slot, place: UnitPath, now: Int) -> Bool {
  any fall in @kept_falls(slot) { fall.place == place and not fall.share.has_died_away(now) }
}

internal spec fn Moves.falls_until(self, slot: Slot, place: UnitPath, ends: Int) -> Bool {
  opaque

  any fall in @kept_falls(slot) {
    fall.place == place and fall.share.is_out and fall.share.ends == ends
  }
}

// A slot for each share that's falling, and one for each move to a place where the unit has none.
internal spec fn Moves.slots_after(self, roster: Roster, nodes: [Node], hosts: Hosts) -> Int {
  opaque

  claim result >= 0 and if @is_idle and hosts.is_empty() { result == 0 }

  @fall_count(roster) + nodes.count(node => @needs_slot(roster, node.id, host_in(hosts, node.id)))
}

spec fn Moves.fall_count(self, roster: Roster) -> Int {
  roster.in_use()
    .sum(slot => @kept_falls(slot).count(fall => not fall.share.has_died_away(roster.now)))
}

// Whether this unit is here, and has no share yet in this host.
spec fn Moves.needs_slot(self, roster: Roster, id: UnitId, host: UnitPath) -> Bool {
  roster.slot_of(id) is some(slot)
    and @host_of(slot) != host
    and not @is_falling(slot, host, roster.now)
}

// Whether a unit with this path has a share of this place.
internal spec fn Moves.feeds(self, roster: Roster, path: UnitPath, place: UnitPath) -> Bool {
  any slot in roster.in_use() {
    roster.units.get(slot) is some(unit)
      and unit.node.id.path == path
      and (place == (if @host_of(slot) == root { unit.node.parent } else { @host_of(slot) })
        or @is_falling(slot, place, roster.now))
  }
}

internal spec fn Moves.next_host(self, slot: Slot, roster: Roster, hosts: Hosts) -> UnitPath {
  unit = roster.units.get(slot) else return root
  if unit.fate is :vanished { @host_of(slot) } else { host_in(hosts, unit.node.id) }
}

spec fn Moves.next_falls(self, slot: Slot, roster: Roster, hosts: Hosts) -> [Departure] {
  if roster.units.get(slot)?.fate == :started { return [] }
  falls_after(@placing_of(slot), @kept_falls(slot), @next_host(slot, roster, hosts), roster)
}

spec fn falls_after(
  before: Placing,
  falls: [Departure],
  host: UnitPath,
  roster: Roster,
) -> [Departure] {
  lasting = falls.filter(fall => not fall.share.has_died_away(roster.now) and fall.place != host)
  if host == before.host { return lasting }
  share = fades.fade_out(before.share.gain(roster.now), roster.now, roster.fade_out)
  [Departure { place: before.host, share }] + lasting
}
