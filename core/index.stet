// Finds a unit's slot by its id. The ids stay with the caller, who lends them through `id_in`.
//
// Units only arrive at an edit, so the index is rebuilt then, and never changes in between. That
// lets each hash bucket be a sorted run of one array. A lookup usually reads one entry, and at
// worst makes a binary search. No bucket can overflow, so an unlucky hash never refuses an edit.

import ./groups { group_slots }
import ./paths { UnitId, UnitPath }
import ./runs { is_before, is_in_order, sort_run }
import ./search { count_leading }

// Slots are numbered in 32 bits.
pub type Capacity = Int where 0 <= it <= 0xffff_ffff

internal type Slot = u32

// Bucket b is entries[starts[b]..starts[b + 1]]. Both lists are sized for a full table, but the
// number of buckets follows the number of units, so that a small patch is always quick to index.
internal type SlotIndex { entries: List<Slot>, starts: List<u32>, bucket_count: Size }

// Spare buckets make it rare for two units to share one.
fn buckets_for(units: Size) -> Size { 4 * units + 1 }

internal fn SlotIndex.new(capacity: Capacity) -> SlotIndex {
  claim result.is_empty()

  SlotIndex {
    entries: List.filled(capacity, Slot(0)),
    starts: List.filled(buckets_for(capacity) + 1, u32(0)),
    bucket_count: buckets_for(0),
  }
}

// The indexed slots must still have the ids that they had at the last rebuild.
internal fn SlotIndex.find(self, id: UnitId, id_in: fn(Slot) -> UnitId) -> Slot? {
  spec candidates = @run(bucket_of(id.path, @bucket_count))

  claim if result is some(slot) { candidates.has(slot) and id_in(slot) == id }
  claim if result is none and is_in_order(candidates, id_in) {
    every slot in candidates { id_in(slot) != id }
  }

  bucket = bucket_of(id.path, @bucket_count)
  run = @entries[@starts[bucket]..@starts[bucket + 1]]
  at = if run.size == 1 { 0 } else { count_leading(run, slot => is_before(id_in(slot), id)) }
  nearest = try run.get(at)
  if id_in(nearest) == id { nearest } else { none }
}

// Every indexed slot with this path, among the few others that share its bucket.
internal fn SlotIndex.near(self, path: UnitPath) -> [Slot] {
  claim result == @run(bucket_of(path, @bucket_count))

  bucket = bucket_of(path, @bucket_count)
  @entries[@starts[bucket]..@starts[bucket + 1]]
}

// Where the first unit with this path is among the entries, if any has it.
internal fn SlotIndex.first_position(self, path: UnitPath, id_in: fn(Slot) -> UnitId) -> u32 {
  bucket = bucket_of(path, @bucket_count)
  start = @starts[bucket]
  run = @entries[start..@starts[bucket + 1]]
  if run.size == 1 { return start }
  lowest = UnitId { path, kind: Int.min_value() }
  start + u32(count_leading(run, slot => is_before(id_in(slot), lowest)))
}

// The indexed slots, in the order that `first_position` counts them.
internal fn SlotIndex.slots(self) -> [Slot] {
  claim result == @listed()

  @entries[..@starts[@bucket_count]]
}

// Replaces all the entries with these slots, whose ids must all differ.
internal fn SlotIndex.rebuild(edit self, slots: [Slot], id_in: fn(Slot) -> UnitId) {
  claim if slots.all_distinct(slot => slot) { @holds(slots, id_in) }

  @bucket_count = buckets_for(slots.size)
  edit starts = @starts[..@bucket_count + 1]
  edit entries = @entries[..slots.size]
  group_slots(slots, edit entries, edit starts, slot => bucket_of(id_in(slot).path, @bucket_count))

  spec grouped = entries
  for bucket in 0..@bucket_count {
    invariant every b in 0..bucket { is_in_order(entries[starts[b]..starts[b + 1]], id_in) }
    invariant every b in 0..@bucket_count {
      every slot in grouped[starts[b]..starts[b + 1]] {
        entries[starts[b]..starts[b + 1]].has(slot)
      }
    }

    invariant every slot in entries { grouped.has(slot) }

    edit run = entries[starts[bucket]..starts[bucket + 1]]
    if run.size > 1 { sort_run(edit run, id_in) }
  }

  prove every b in 0..@bucket_count { @run(b) == entries[starts[b]..starts[b + 1]] }
  prove every slot in slots {
    b = bucket_of(id_in(slot).path, @bucket_count)
    grouped[starts[b]..starts[b + 1]].has(slot)
  }
}

fn bucket_of(path: UnitPath, bucket_count: Size) -> Int {
  claim 0 <= result and (result < bucket_count or bucket_count == 0)

  Int(path.high.mul_high(u64(bucket_count)))
}

// Each of these slots is in its id's bucket, the buckets have no others, and each is in order.
internal spec fn SlotIndex.holds(self, slots: [Slot], id_in: fn(Slot) -> UnitId) -> Bool {
  @has_sound_bounds()
    and (every slot in slots { @run(bucket_of(id_in(slot).path, @bucket_count)).has(slot) })
    and every bucket in 0..@bucket_count {
      is_in_order(@run(bucket), id_in) and every slot in @run(bucket) { slots.has(slot) }
    }
}

internal spec fn SlotIndex.is_empty(self) -> Bool {
  @has_sound_bounds() and every bucket in 0..@bucket_count { @run(bucket).size == 0 }
}

internal spec fn SlotIndex.listed(self) -> [Slot] {
  @entries.first_items(@starts.get(@bucket_count) else 0)
}

spec fn SlotIndex.has_sound_bounds(self) -> Bool {
  0 < @bucket_count < @starts.size
    and every bucket in 0..@bucket_count { @starts[bucket] <= @starts[bucket + 1] <= @entries.size }
}

spec fn SlotIndex.run(self, bucket: Int) -> [Slot] {
  if 0 <= bucket < @starts.size - 1 and @starts[bucket] <= @starts[bucket + 1] <= @entries.size {
    @entries[@starts[bucket]..@starts[bucket + 1]]
  } else {
    []
  }
}
