// Decides how long a unit takes to rise, when an edit starts it or brings it back.

import ./fades { Frames }
import ./paths { UnitId }
import ./roster { Roster }

// A unit rises over its own length, or else the table's, unless it has rivals, which are the units
// of other kinds at its path. Those must be gone when its rise ends, or the total gain would
// pass 1.
//
// A rival that's playing is being swapped for it, and the two stay level only if both take
// `fade_out`. One that's already fading is gone within that time, so a unit with no length of its
// own takes `fade_out` there too. The rivals' gains aren't read, since those depend on their own
// fade-ins.
internal fn rise_length(roster: Roster, id: UnitId, own: Frames?) -> Frames {
  proved require roster.is_searchable()
  claim is_whole_rise(roster, id, own, result)

  wanted = own else roster.fade_in
  var length = wanted
  near = roster.index.near(id.path)
  prove every slot in roster.in_use() { roster.rival_fade(slot, id) is none or near.has(slot) }
  prove every slot in near {
    slot < roster.units.size and roster.in_use().has(slot) == not roster.is_vacant(slot)
  }

  for at, slot in near {
    invariant length >= wanted
    invariant length == wanted
      or any rival in roster.in_use() { roster.rival_fade(rival, id)?.ends == roster.now + length }
    invariant every seen in near[..at] {
      if not roster.is_vacant(seen) and roster.rival_fade(seen, id) is some(fade) {
        own is not none and fade.is_out and fade.ends <= roster.now + length
      }
    }

    other = roster.id_in(slot)
    is_rival = other.path == id.path and other.kind != id.kind and not roster.is_vacant(slot)
    if not is_rival { continue }
    fade = roster.units[slot].fade
    is_swap = not fade.is_out
    if is_swap or own is none { return roster.fade_out }
    length = max(length, fade.ends - roster.now)
  }

  length
}

// The claims are written in terms of these definitions, which are never compiled.

// Whether this is how long a unit should take to rise, if it starts or returns now.
internal spec fn is_whole_rise(roster: Roster, id: UnitId, own: Frames?, length: Int) -> Bool {
  match own {
    none => length == if roster.has_other_kind(id) { roster.fade_out } else { roster.fade_in }
    some(wanted) => is_own_rise(roster, id, wanted, length)
  }
}

// A swap takes `fade_out`. Any other rise is the shortest that's at least as long as the unit's own
// length, and as what's left of each other kind's fade.
spec fn is_own_rise(roster: Roster, id: UnitId, own: Frames, length: Int) -> Bool {
  if any slot in roster.in_use() {
    roster.rival_fade(slot, id) is some(fade) and not fade.is_out
  } {
    length == roster.fade_out
  } else {
    length >= own
      and (every slot in roster.in_use() {
        if roster.rival_fade(slot, id) is some(fade) { fade.ends <= roster.now + length }
      })
      and (length == own
        or any slot in roster.in_use() { roster.rival_fade(slot, id)?.ends == roster.now + length })
  }
}
