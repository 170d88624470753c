// Moves far more units at once than a performer would, in tables that the moves fill.

import legato { Loop, Patch, Table, UnitId, master_bus }
import ./tallies { Tally, confirm }

const size = 200_000

type Shape = side_by_side | chain | reversed_chain

// Every unit has a global name.
fn declare(shape: Shape) -> Patch<Tally> {
  var patch = Patch<Tally>.new(), parent: UnitId? = none
  for at in 0..size {
    number = if shape is :reversed_chain { size - 1 - at } else { at }
    id = patch.add_global(Tally {}, "{number}", inside: parent)
    if shape is not :side_by_side { parent = id }
  }

  patch
}

// Each unit counts the blocks that it has played, and adds that to what it hears. Returns what
// reaches the top at the block's start, which is the total if nothing is lost, doubled or late.
fn play_block(edit units: Table<Tally, Int>) -> F64 {
  var buses = List.filled(units.bus_count(), 0.0)
  units.each_with_shares((voice, shares, _, edit blocks) => {
    blocks += 1
    made = buses[voice.input] + F64(blocks)
    for share in shares { buses[share.output] += made * F64(share.level(0)) }
  })

  units.advance(128)
  buses[master_bus].round()
}

fn is_loop(edit units: Table<Tally, Int>, patch: Patch<Tally>) -> Bool {
  units.apply(patch, _ => 0) catch Loop(_) { return true }
  false
}

fn move_every_unit() {
  var units = Table<Tally, Int>.new(2 * size, fade_in: 0, fade_out: 256)
  units.apply(declare(:chain), _ => 0)
  confirm(play_block(edit units) == F64(size), "every unit is heard")

  reversed = declare(:reversed_chain)
  confirm(is_loop(edit units, reversed), "a chain can't be reversed in one edit")
  for number, patch in [declare(:side_by_side), reversed] {
    units.apply(patch, _ => panic("a move started a unit"))
    for block in 0..2 {
      confirm(play_block(edit units) == F64((2 + 2 * number + block) * size), "each is heard once")
    }
  }
}

// The places are all still there, fading, so none of the shares is lost.
fn leave_many_places(places: Int) {
  var units = Table<Tally, Int>.new(2 * places, fade_in: 0, fade_out: 256)
  for number in 0..places {
    var patch = Patch<Tally>.new()
    _ = patch.add_global(Tally {}, "wanderer", inside: patch.add(Tally {}, name: "{number}"))
    units.apply(patch, _ => 0)
  }

  confirm(play_block(edit units) == F64(places + 1), "a unit that leaves many places is heard once")
}

fn main() {
  move_every_unit()
  leave_many_places(3000)
}
