// A counting sort, which puts slots in buckets for the index and in levels for the wiring.

import ./index { Slot }

// Afterward, group g is grouped[starts[g]..starts[g + 1]].
internal fn group_slots(
  slots: [Slot],
  edit grouped: [Slot],
  edit starts: [u32],
  group_of: fn(Slot) -> Int,
) {
  proved require grouped.size == slots.size

  // No slot is lost, repeated or made up.
  claim every slot in slots { grouped.has(slot) }
  claim if slots.all_distinct(slot => slot) {
    grouped.all_distinct(slot => slot) and every slot in grouped { slots.has(slot) }
  }

  // The groups don't overlap, and each slot is in its own.
  claim every g in 0..starts.size {
    starts[g] <= slots.size and every earlier in 0..g { starts[earlier] <= starts[g] }
  }

  claim every slot in slots {
    g = group_of(slot)
    g >= 0 and (g >= starts.size - 1 or grouped[starts[g]..starts[g + 1]].has(slot))
  }

  starts.fill(0)
  for at, slot in slots {
    invariant every i in 0..at { 0 <= group_of(slots[i]) < starts.size }
    invariant every g in 0..starts.size { starts[g] == members(slots[..at], group_of, g).size }

    starts[group_of(slot)] += 1
  }

  // Each start is first set to its group's end, and moves down as the group fills.
  var total: u32 = 0
  for at in 0..starts.size {
    invariant total == count_below(slots, group_of, at)
    invariant every g in 0..at { starts[g] == count_below(slots, group_of, g + 1) }
    invariant every g in at..starts.size { starts[g] == members(slots, group_of, g).size }

    proof one_more_group(slots, group_of, at)
    total += starts[at]
    starts[at] = total
  }

  prove every g in 0..starts.size {
    count_below(slots, group_of, g + 1)
      == count_below(slots, group_of, g) + members(slots, group_of, g).size
  } by {
    one_more_group(slots, group_of, g)
  }

  for at, slot in reverse slots {
    invariant every g in 0..starts.size {
      starts[g] == count_below(slots, group_of, g) + members(slots[..at], group_of, g).size
    }

    invariant every g in 0..starts.size {
      starts[g] <= count_below(slots, group_of, g + 1)
        and grouped[starts[g]..count_below(slots, group_of, g + 1)]
          == members(slots[at..], group_of, g)
    }

    edit start = starts[group_of(slot)]
    start -= 1
    grouped[start] = slot
  }

  prove every slot in slots {
    g = group_of(slot)
    grouped[count_below(slots, group_of, g)..count_below(slots, group_of, g + 1)].has(slot)
  }

  prove every slot in slots { grouped.has(slot) }
  proof if slots.all_distinct(slot => slot) { pigeonhole(slots, slot => slot, grouped) }
}

spec fn members(slots: [Slot], group_of: fn(Slot) -> Int, g: Int) -> [Slot] {
  slots.filter(slot => group_of(slot) == g)
}

spec fn count_below(slots: [Slot], group_of: fn(Slot) -> Int, g: Int) -> Int {
  slots.count(slot => group_of(slot) < g)
}

proof fn one_more_group(slots: [Slot], group_of: fn(Slot) -> Int, g: Int) {
  claim count_below(slots, group_of, g + 1)
    == count_below(slots, group_of, g) + members(slots, group_of, g).size
}
