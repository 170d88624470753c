// Keeps the shape of the tree, so that a fading unit goes on feeding its parent after the patch
// that declared it has gone.
//
// Each path has a numbered bus, which the units just below it add to. Since a bus belongs to a path
// and not to a unit, an effect that's fading hears the same input as the one that replaces it.

import ./groups { group_slots }
import ./index { Capacity, Slot }
import ./roster { Roster }

// The bus that the top units add to.
pub const master_bus: u32 = 0

internal data Buses { input: u32, output: u32 }

// order[..size] has the units that were on the roster at the last edit, with the deepest first.
internal type Wiring {
  internal readonly order: List<Slot>,
  internal readonly size: Size = 0,
  internal readonly buses: List<Buses>,
  level_starts: List<u32>,
}

internal fn Wiring.new(capacity: Capacity) -> Wiring {
  claim result.size == 0

  Wiring {
    order: List.filled(capacity, Slot(0)),
    buses: List.filled(capacity, Buses { input: master_bus, output: master_bus }),
    level_starts: List.filled(capacity + 1, u32(0)),
  }
}

// No unit outlasts the last one at its parent's path. So every parent has a bus, and every depth is
// less than the number of units.
internal fn Wiring.rebuild(edit self, roster: Roster) {
  proved require roster.is_valid()
  claim @lists_units_of(roster)

  slots = roster.ranking[..roster.size]
  @size = slots.size
  group_slots(
    slots,
    edit @order[..slots.size],
    edit @level_starts[..slots.size + 1],
    slot => slots.size - 1 - roster.units[slot].node.depth,
  )

  for slot in slots {
    node = roster.units[slot].node
    output = if node.depth == 0 { master_bus } else { 1 + roster.path_number(node.parent) }
    @buses[slot] = Buses { input: 1 + roster.path_number(node.id.path), output }
  }
}

// The order has each unit on the roster once, and otherwise only slots that have been vacated.
internal spec fn Wiring.lists_units_of(self, roster: Roster) -> Bool {
  @size <= @order.size
    and @order[..@size].all_distinct(slot => slot)
    and (every slot in @order[..@size] { roster.ranking.has(slot) })
    and every slot in roster.in_use() { @order[..@size].has(slot) }
}
