// Decides which unit has which slot, and for how long. It knows nothing of sounds or their state.

part roster_terms

import ./fades { Fade, Frames }
import ./index { Capacity, Slot, SlotIndex }
import ./patches { FadeIns, Node }
import ./paths { UnitId, root }
import ./rises { is_whole_rise, rise_length }
import ./search { count_leading }

// What the latest edit made of a unit.
internal type Fate = started | kept | vanished
internal data Unit { node: Node, fate: Fate, fade: Fade }

// `ranking` has every slot once: first the patch's units in the order that they were declared, then
// the fading ones from the newest to the oldest, and from `size` on, the vacant ones. Fades all
// have one length, so the units that finish next always lie beside the vacant slots.
internal type Roster {
  internal readonly units: List<Unit>,
  internal readonly ranking: List<Slot>,
  internal readonly size: Size = 0,
  internal readonly now: Int = 0,
  next_ranking: List<Slot>,

  // During an edit, how long the patch's units take to rise, for those that start or return.
  rises: List<Frames>,
  internal readonly index: SlotIndex,
  internal readonly fade_in: Frames,
  internal readonly fade_out: Frames,

  // What the index was last built from: the id in each slot, and how many slots were in use.
  indexed_ids: ProofOnly<List<UnitId>>,
  indexed_size: ProofOnly<Size> = proof_only(0),
} where fade_out > 0

internal fn Roster.new(capacity: Capacity, fade_in: Frames, fade_out: Frames) -> Roster {
  require fade_out > 0
  claim result.is_valid() and result.size == 0
  claim result.units.size == capacity and result.fade_in == fade_in and result.fade_out == fade_out

  nobody = Node { id: UnitId { path: root, kind: 0 }, parent: root, depth: 0 }
  vacant = Unit { node: nobody, fate: :vanished, fade: fades.fade_out(0.0, -fade_out, fade_out) }
  Roster {
    units: List.filled(capacity, vacant),
    ranking: List.filled_by(capacity, slot => Slot(slot)),
    next_ranking: List.filled(capacity, Slot(0)),
    rises: List.filled(capacity, fade_in),
    index: SlotIndex.new(capacity),
    fade_in,
    fade_out,
    indexed_ids: proof_only(range_list(0, capacity).map(_ => nobody.id)),
  }
}

// The limits on work count the calls of these two, so searches must read units through them.
internal fn Roster.id_in(self, slot: Slot) -> UnitId { @units[slot].node.id }
internal fn Roster.is_vacant(self, slot: Slot) -> Bool { @units[slot].fade.has_died_away(@now) }

// Finds a unit that's playing or fading.
internal fn Roster.find(self, id: UnitId) -> Slot? {
  proved require @is_searchable()
  claim result == @slot_of(id)
  claim never panics

  slot = try @index.find(id, indexed => @id_in(indexed))

  // A unit that has been removed stays in the index until the next edit.
  if @is_vacant(slot) { none } else { slot }
}

// Lets time pass, and vacates the slots of all the units whose fades have ended.
internal fn Roster.advance(edit self, frames: Frames) {
  proved require @is_valid()
  claim @is_valid() and @size <= old @size
  claim @now == old @now + frames
  claim @size == (old self).ids().count(id => @slot_of(id) is not none)
  claim every id: UnitId {
    has_ended = (old self).frames_left(id) is some(left) and left <= frames
    @slot_of(id) == if has_ended { none } else { (old self).slot_of(id) }
  }

  @now += frames
  @size = count_leading(@ranking[..@size], slot => not @is_vacant(slot))

  spec ids = (old self).ids()
  proof {
    prove @is_valid()
    prove every rank, id in ids { (@slot_of(id) is not none) == (rank < @size) }
    prove ids == ids[..@size] + ids[@size..]
    prove ids[..@size].count(id => @slot_of(id) is not none) == @size
    prove ids[@size..].count(id => @slot_of(id) is not none) == 0
  }
}

// Makes `nodes` the patch that's playing. Afterward, nodes[i] is in the slot ranking[i]. Its
// steps come below it, in the order that it takes them.
internal fn Roster.admit(edit self, nodes: [Node], fade_ins: FadeIns) {
  spec before = old self

  proved require @is_valid() and nodes.all_distinct(node => node.id)
  proved require @size + @newcomers(nodes) <= @units.size
  claim @is_valid()
  claim @size == before.size + before.newcomers(nodes) and @size >= nodes.size

  // A unit that's here keeps its slot, and only the others are started.
  claim every id: UnitId {
    if before.slot_of(id) is some(slot) { @slot_of(id) == slot }
  }

  claim every at, node in nodes {
    @slot_of(node.id) == @ranking[at]
      and @frames_left(node.id) is none
      and (@units[@ranking[at]].fate is :started) == (before.slot_of(node.id) is none)
  }

  claim every slot in @in_use() {
    (@units[slot].fate is :vanished) == not nodes.any(node => node.id == @units[slot].node.id)
  }

  // A playing unit goes on with its rise, and any other of the patch's begins a whole one.
  claim every node in nodes {
    if before.rise_left(node.id) is none {
      @rise_left(node.id) is some(length)
        and is_whole_rise(before, node.id, fade_ins.get(node.id.path), length)
    } else {
      identical(@fade_of(node.id), before.fade_of(node.id))
    }
  }

  // A unit that's left out goes on with its fade, or begins a whole one.
  claim every id: UnitId {
    if not nodes.any(node => node.id == id) {
      @slot_of(id) == before.slot_of(id)
        and (@slot_of(id) is none or @frames_left(id) == (before.frames_left(id) else @fade_out))
    }
  }

  // So the units that are ranked after the patch's are all in the slots that they had.
  claim every slot in @ranking[nodes.size..@size] {
    before.in_use().has(slot) and before.units[slot].node.id == @units[slot].node.id
  }

  // The index reads the ids in the slots, so no slot may change hands until every lookup is done.
  @mark_vanished()
  new_size = @choose_slots(nodes)
  @choose_rises(nodes, fade_ins)
  spec chosen = self
  @seat_all(nodes)
  spec seated = self
  @fade_vanished(from_rank: nodes.size)

  spec declared = chosen.next_ranking[..nodes.size]
  spec left_out = vanished_among(before.in_use(), chosen.units)
  spec order = @next_ranking[..new_size]
  proof {
    // The new order is the patch's slots, and then those of the units that it left out.
    prove every slot in before.in_use() { seated.units[slot].fate == chosen.units[slot].fate }
    same_vanished(before.in_use(), chosen.units, seated.units)
    prove order == declared + left_out
    prove every slot in left_out {
      before.in_use().has(slot) and not declared.has(slot) and @units[slot].fate is :vanished
    }

    prove every slot in left_out {
      is_fading_from(before.units[slot], @units[slot], @now + @fade_out)
    }

    prove every at, slot in declared {
      not left_out.has(slot)
        and is_seated(chosen.units[slot], @units[slot], nodes[at], @now + @rises[at])
    }

    // No unit is lost.
    prove every slot in before.in_use() { declared.has(slot) or left_out.has(slot) }
    prove every slot in before.in_use() {
      order.has(slot) and @units[slot].node.id == before.units[slot].node.id
    }

    prove left_out.all_distinct(slot => @units[slot].node.id)

    // No id has two slots, since a node with a left-out unit's id would have kept that unit.
    prove every slot in left_out {
      every node in nodes { node.id != @units[slot].node.id }
    }

    prove order.all_distinct(slot => @units[slot].node.id)

    // The order only rearranges the start of the ranking, and the fades still end in turn.
    prove every slot in order { @ranking[..new_size].has(slot) }
    prove every slot in @ranking[new_size..] { not order.has(slot) }
    prove before.fades_are_in_order(left_out)
  }

  @adopt_ranking(new_size)
}

// Every unit counts as vanished until `choose_slots` finds it in the patch.
fn Roster.mark_vanished(edit self) {
  proved require @is_searchable()
  claim differ_only_in_fates(@units, old @units)
  claim every slot in @in_use() { @units[slot].fate is :vanished }

  for slot in @ranking[..@size] { @units[slot].fate = :vanished }
}

// Ranks each node's own slot, or else a vacant one. Returns how many slots are then in use.
fn Roster.choose_slots(edit self, nodes: [Node]) -> Size {
  proved require @is_searchable() and nodes.all_distinct(node => node.id)
  proved require every slot in @in_use() { @units[slot].fate is :vanished }
  claim differ_only_in_fates(@units, old @units) and @next_ranking.size == @units.size
  claim result == @size + (old self).newcomers(nodes)
  claim @has_chosen(nodes, result)

  var in_use = @size
  for at, node in nodes {
    invariant @has_chosen(nodes[..at], in_use)

    spec earlier = @units
    if @find(node.id) is some(slot) {
      prove not @next_ranking[..at].has(slot)
      @units[slot].fate = :kept
      @next_ranking[at] = slot
      proof one_fewer_vanished(@in_use(), earlier, @units, slot)
    } else {
      slot = @ranking[in_use]
      in_use += 1
      @units[slot].fate = :started
      @next_ranking[at] = slot
      proof same_vanished(@in_use(), earlier, @units)
    }
  }

  in_use
}

// A playing unit keeps the rise that it has, so only the others' paths are looked up. Those are the
// ones whose slots hold a fade out, since a newcomer's has one that has ended.
fn Roster.choose_rises(edit self, nodes: [Node], fade_ins: FadeIns) {
  proved require @is_searchable() and nodes.size <= @next_ranking.size
  proved require every slot in @next_ranking[..nodes.size] { slot < @units.size }
  claim @rises.size == old @rises.size
  claim every at, node in nodes {
    if @units[@next_ranking[at]].fade.is_out {
      is_whole_rise(self, node.id, fade_ins.get(node.id.path), @rises[at])
    }
  }

  for at, node in nodes {
    if not @units[@next_ranking[at]].fade.is_out { continue }
    @rises[at] = rise_length(self, node.id, fade_ins.get(node.id.path))
  }
}

// Puts each newcomer in its slot, and starts the rises of the units that start or return.
fn Roster.seat_all(edit self, nodes: [Node]) {
  spec slots = (old @next_ranking)[..nodes.size]

  proved require nodes.size <= @next_ranking.size and slots.all_distinct(slot => slot)
  proved require @units.size < 1 << 32 and every slot in slots { slot < @units.size }
  proved require nodes.size <= @rises.size
  claim @units.size == old @units.size
  claim every slot in 0..@units.size {
    slots.has(Slot.wrap(slot)) or identical(@units[slot], (old @units)[slot])
  }

  claim every at, slot in slots {
    is_seated((old @units)[slot], @units[slot], nodes[at], @now + @rises[at])
  }

  for at, node in nodes {
    invariant every i in at..nodes.size { identical(@units[slots[i]], (old @units)[slots[i]]) }

    @seat(node, @next_ranking[at], @rises[at])
  }
}

fn Roster.seat(edit self, node: Node, slot: Slot, rise: Frames) {
  edit unit = @units[slot]
  if unit.fate is :started {
    unit.node = node
    unit.fade = fades.fade_in(0.0, @now, rise)
  } else if unit.fade.is_out {
    unit.fade = fades.fade_in(unit.fade.gain(@now), @now, rise)
  }
}

// Ranks the units that the patch left out, and starts the fades of those that were playing.
fn Roster.fade_vanished(edit self, from_rank: Size) {
  spec vanished = vanished_among((old self).in_use(), old @units)

  proved require @size <= @ranking.size
    and from_rank <= @next_ranking.size
    and @ranking.all_distinct(slot => slot)
  proved require @units.size < 1 << 32 and every slot in @ranking { slot < @units.size }
  claim @units.size == old @units.size and @next_ranking.size == old @next_ranking.size
  claim from_rank + vanished.size <= @next_ranking.size
  claim @next_ranking[..from_rank + vanished.size] == (old @next_ranking)[..from_rank] + vanished
  claim every slot in 0..@units.size {
    if vanished.has(Slot.wrap(slot)) {
      is_fading_from((old @units)[slot], @units[slot], @now + @fade_out)
    } else {
      identical(@units[slot], (old @units)[slot])
    }
  }

  var rank = from_rank
  for at, slot in @ranking[..@size] {
    spec done = vanished_among(@ranking[..at], old @units)

    invariant rank == from_rank + done.size and rank <= @next_ranking.size
    invariant every other in 0..@units.size {
      if done.has(Slot.wrap(other)) {
        is_fading_from((old @units)[other], @units[other], @now + @fade_out)
      } else {
        identical(@units[other], (old @units)[other])
      }
    }

    edit unit = @units[slot]
    if unit.fate is not :vanished { continue }
    if not unit.fade.is_out {
      unit.fade = fades.fade_out(unit.fade.gain(@now), @now, @fade_out)
    }

    @next_ranking[rank] = slot
    rank += 1
  }
}

// Puts the slots that `next_ranking` lists in use, and indexes them.
fn Roster.adopt_ranking(edit self, size: Size) {
  spec order = (old @next_ranking)[..size]

  proved require @has_each_slot_once() and size <= @ranking.size
  proved require every slot in order {
    slot < @units.size and @ranking[..size].has(slot) and not @units[slot].fade.has_died_away(@now)
  }

  proved require every slot in @ranking[size..] { @units[slot].fade.has_died_away(@now) }
  proved require order.all_distinct(slot => @units[slot].node.id) and @fades_are_in_order(order)
  claim @is_valid() and @size == size and @ranking[..size] == order

  @ranking[..size].copy_from(@next_ranking[..size])
  @size = size
  @index.rebuild(@ranking[..@size], slot => @units[slot].node.id)
  @indexed_ids = proof_only(@units.map(unit => unit.node.id))
  @indexed_size = proof_only(@size)
}
