// Puts the slots of one bucket in the order of their ids.

import ./index { Slot }
import ./paths { UnitId }

internal fn is_before(a: UnitId, b: UnitId) -> Bool {
  (a.path.high, a.path.low, a.kind) < (b.path.high, b.path.low, b.kind)
}

internal spec fn is_in_order(run: [Slot], id_in: fn(Slot) -> UnitId) -> Bool {
  every later in 0..run.size {
    every earlier in 0..later { not is_before(id_in(run[later]), id_in(run[earlier])) }
  }
}

// A heapsort. `sorted.sort_unstable` doesn't allocate either, but doesn't claim to leave any order.
internal fn sort_run(edit run: [Slot], id_in: fn(Slot) -> UnitId) {
  claim is_in_order(run, id_in)
  claim is_permutation(run, old run)

  for top in reverse 0..run.size / 2 {
    invariant is_permutation(run, old run) and is_heap(run, run.size, top, id_in)

    sift_down(edit run, run.size, top, id_in)
  }

  for end in reverse 0..run.size {
    invariant is_permutation(run, old run) and is_heap(run, end, 0, id_in)
    invariant every later in end..run.size {
      every earlier in 0..later { not is_before(id_in(run[later]), id_in(run[earlier])) }
    }

    prove every at in 0..=end { not is_before(id_in(run[0]), id_in(run[at])) }
    run.swap(0, end)
    sift_down(edit run, end, 0, id_in)
  }
}

// In run[..end], no slot from `top` on comes before either of its two children.
spec fn is_heap(run: [Slot], end: Int, top: Int, id_in: fn(Slot) -> UnitId) -> Bool {
  end <= run.size and every child in 1..end {
    (child - 1) / 2 < top or not is_before(id_in(run[(child - 1) / 2]), id_in(run[child]))
  }
}

fn sift_down(edit run: [Slot], end: Size, top: Size, id_in: fn(Slot) -> UnitId) {
  claim if is_heap(old run, end, top + 1, id_in) { is_heap(run, end, top, id_in) }
  claim is_permutation(run, old run)
  claim every at in end..run.size { run[at] == (old run)[at] }
  claim every at in 0..min(end, run.size) {
    any from in 0..min(end, run.size) { run[at] == (old run)[from] }
  }

  var hole = top
  while 2 * hole + 1 < end {
    decreases end - hole
    invariant hole >= top and is_permutation(run, old run)
    invariant every at in end..run.size { run[at] == (old run)[at] }
    invariant every at in 0..min(end, run.size) {
      any from in 0..min(end, run.size) { run[at] == (old run)[from] }
    }

    invariant if is_heap(old run, end, top + 1, id_in) {
      every child in 1..end {
        parent = (child - 1) / 2
        above = if parent == hole { (hole - 1) / 2 } else { parent }
        parent < top
          or (parent == hole and hole == top)
          or not is_before(id_in(run[above]), id_in(run[child]))
      }
    }

    var last = 2 * hole + 1
    if last + 1 < end and is_before(id_in(run[last]), id_in(run[last + 1])) { last += 1 }
    if not is_before(id_in(run[hole]), id_in(run[last])) { return }
    run.swap(hole, last)
    hole = last
  }
}
