// Runs patches that are far wider and deeper than a performer's through a table that they fill.

import legato { Frames, NoRoom, Patch, Table, UnitId, master_bus }
import ./tallies { Tally, confirm }

const size = 200_000

type Shape = wide | deep

fn declare(shape: Shape, kind: Int, fade_in: Frames? = none) -> Patch<Tally> {
  var patch = Patch<Tally>.new(), parent: UnitId? = none
  for _ in 0..size {
    id = patch.add(Tally { kind }, inside: parent, fade_in: fade_in)
    if shape is :deep { parent = id }
  }

  patch
}

// Each unit counts the blocks that it has played. Returns the total of the counts that reach the
// master bus from the units that aren't fading out.
fn play_block(edit units: Table<Tally, Int>) -> Int {
  var buses = List.filled(units.bus_count(), 0)
  units.each((voice, _, edit blocks) => {
    blocks += 1
    if not voice.is_fading_out() { buses[voice.output] += buses[voice.input] + blocks }
  })

  units.advance(128)
  buses[master_bus]
}

fn is_refused(edit units: Table<Tally, Int>, patch: Patch<Tally>) -> Bool {
  units.apply(patch, _ => 0) catch NoRoom(_) { return true }
  false
}

fn count_at_half_gain(edit units: Table<Tally, Int>, frame: Frames) -> Int {
  var count = 0
  units.each((voice, _, _) => if voice.gain(frame) == 0.5 { count += 1 })
  count
}

fn rise_over_own_lengths(shape: Shape) {
  var units = Table<Tally, Int>.new(2 * size, fade_in: 0, fade_out: 256)
  units.apply(declare(shape, kind: 0, fade_in: 1024), _ => 0)
  confirm(count_at_half_gain(edit units, 512) == size, "every unit rises over its own length")

  units.apply(Patch.new(), _ => 0)
  units.advance(128)
  units.apply(declare(shape, kind: 1, fade_in: 0), _ => 0)
  confirm(count_at_half_gain(edit units, 64) == size, "each rises until the other kind has gone")
}

fn main() {
  for shape in Shape.all { rise_over_own_lengths(shape) }
  for shape in Shape.all {
    var units = Table<Tally, Int>.new(2 * size, fade_in: 0, fade_out: 256)
    first = declare(shape, kind: 0)
    units.apply(first, _ => 0)
    confirm(play_block(edit units) == size, "every unit is heard")

    units.apply(declare(shape, kind: 1), _ => 0)
    confirm(is_refused(edit units, declare(shape, kind: 2)), "a third patch is refused")
    confirm(play_block(edit units) == size, "another kind starts afresh")

    units.apply(first, _ => 0)
    confirm(play_block(edit units) == 3 * size, "units that return keep their state")
    confirm(units.size() == 2 * size, "the others are still fading")

    units.advance(128)
    var reclaimed = 0
    while units.reclaim() is some(removed) { reclaimed += removed.state }
    confirm(units.size() == size and reclaimed == 2 * size, "they're all removed in one block")
  }
}
