// Works out which bus each unit reads and each share goes to, and an order to play the units in.
// Without global names, sound flows up the tree of paths. With them, a unit can stand inside any
// host and feed several places at once, so the links form a graph (moves.stet has the words).
// Fading units are wired too, so each goes on feeding its place after its patch has gone.
//
// Each path has a numbered bus, which the units just below it add to. Since a bus belongs to a path
// and not to a unit, an effect that's fading hears the same input as the one that replaces it.

import ./graphs { Graph }
import ./groups { group_slots }
import ./index { Capacity, Slot }
import ./moves { Moves }
import ./path_numbers { number_of }
import ./paths { UnitPath, root }
import ./roster { Roster }

// The bus that the top units add to.
pub const master_bus: u32 = 0

internal data Buses { input: u32, output: u32 }

// order[..size] has the units that were on the roster at the last edit, with the deepest first. A
// unit that feeds several places is as deep as its longest way to the top.
internal type Wiring {
  internal readonly order: List<Slot>,
  internal readonly size: Size = 0,
  internal readonly buses: List<Buses>,
  internal readonly bus_count: Size = 1,

  // The bus of each departure's place.
  internal readonly departure_buses: List<u32>,
  level_starts: List<u32>,
}

internal fn Wiring.new(capacity: Capacity) -> Wiring {
  claim result.size == 0

  Wiring {
    order: List.filled(capacity, Slot(0)),
    buses: List.filled(capacity, Buses { input: master_bus, output: master_bus }),
    departure_buses: List.filled(capacity, master_bus),
    level_starts: List.filled(capacity + 1, u32(0)),
  }
}

// No unit outlasts the last one at its parent's path. So every parent has a bus, and every depth is
// less than the number of units. The graph is only borrowed to work in, and is left empty.
internal fn Wiring.rebuild(edit self, roster: Roster, moves: Moves, edit graph: Graph) {
  proved require roster.is_valid() and graph.is_empty()
  claim @lists_units_of(roster) and graph.is_empty()

  slots = roster.ranking[..roster.size]
  @size = slots.size
  @bus_count = slots.size + 1
  for slot in slots {
    node = roster.units[slot].node
    output = if node.depth == 0 { master_bus } else { 1 + number_of(roster, node.parent) }
    @buses[slot] = Buses { input: 1 + number_of(roster, node.id.path), output }
  }

  // In a tree, each unit feeds only its parent, so its depth says when to play it, at no cost. But
  // a depth is counted along the path, and knows nothing of hosts or departures. With any of those,
  // it takes a search of the links to find each unit's longest way to the top.
  if moves.is_tree {
    group_slots(
      slots,
      edit @order[..@size],
      edit @level_starts[..@size + 1],
      slot => slots.size - 1 - roster.units[slot].node.depth,
    )
  } else {
    for slot in slots { @connect(slot, roster, moves, edit graph) }
    if graph.search() is not none { panic("an edit with a loop is refused") }
    group_slots(
      slots,
      edit @order[..@size],
      edit @level_starts[..@size + 1],
      slot => slots.size - graph.level(@buses[slot].input),
    )
    graph.clear()
  }
}

// Gives each of a unit's shares the bus of its place, and links the unit's input to those buses.
fn Wiring.connect(edit self, slot: Slot, roster: Roster, moves: Moves, edit graph: Graph) {
  claim if (old graph).is_unsearched() { graph.is_unsearched() }

  placing = moves.placing(slot)
  if placing.host is some(host) { @buses[slot].output = @bus_for(host, roster) }
  Buses { input, output } = @buses[slot]
  graph.link(input, output)
  for at, departure in moves.departures_of(slot) {
    bus = @bus_for(departure.place, roster)
    @departure_buses[placing.first + at] = bus
    graph.link(input, bus)
  }
}

// A departure's place may have no unit. Its share then goes to one more bus, which nothing
// reads. The departure has a slot, so that bus is still within the capacity.
fn Wiring.bus_for(edit self, place: UnitPath, roster: Roster) -> u32 {
  if place == root { return master_bus }
  if path_numbers.find(roster, place) is some(number) { return 1 + number }
  @bus_count = @size + 2
  u32(@size + 1)
}

// The order has each unit on the roster once, and otherwise only slots that have been vacated.
internal spec fn Wiring.lists_units_of(self, roster: Roster) -> Bool {
  @size <= @order.size
    and @order[..@size].all_distinct(slot => slot)
    and (every slot in @order[..@size] { roster.ranking.has(slot) })
    and every slot in roster.in_use() { @order[..@size].has(slot) }
}
