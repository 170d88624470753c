// The README's way to keep an edit off the heap: `start` draws on a pool that `reclaim` refills.

import legato { NoRoom, Patch, Sound, Table }
import random

data Echo { kind: Int }

Echo is Sound {
  fn kind(self) -> Int { @kind }
}

// Here a unit's state is the number of its tape.
test "a pool with a tape for each slot never runs dry, and loses none" (seed: u64) {
  var rng = random.new(seed)
  capacity = 1 + rng.below(12)
  tapes = List.filled_by(capacity, number => number)
  var units = Table<Echo, Int>.new(capacity, fade_in: 0, fade_out: 4), pool = copy tapes
  for _ in 0..40 {
    var patch = Patch<Echo>.new()
    for _ in 0..rng.below(5) { _ = patch.add(Echo { kind: rng.below(3) }) }

    while units.reclaim() is some(removed) { pool.push(removed.state) }
    units.apply(patch, _ => pool.pop() else panic("the pool ran dry")) catch NoRoom(_) {}

    var in_use = List<Int>()
    units.each((_, _, edit tape) => in_use.push(tape))
    expect (pool + in_use).sorted() == tapes
    units.advance(rng.below(6))
  }
}
