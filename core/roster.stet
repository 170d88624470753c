// Decides which unit has which slot, and for how long. It knows nothing of sounds or their state.

import ./fades { Fade, Frames }
import ./index { Capacity, Slot, SlotIndex }
import ./patches { Node }
import ./paths { UnitId, UnitPath, root }
import ./search { count_leading }

// What the latest edit made of a unit.
internal type Fate = started | kept | vanished
internal data Unit { node: Node, fate: Fate, fade: Fade }

// `ranking` has every slot once: first the patch's units in the order that they were declared, then
// the fading ones from the newest to the oldest, and from `size` on, the vacant ones. Fades all
// have one length, so the units that finish next always lie beside the vacant slots.
internal type Roster {
  internal readonly units: List<Unit>,
  internal readonly ranking: List<Slot>,
  internal readonly size: Size = 0,
  internal readonly now: Int = 0,
  next_ranking: List<Slot>,
  index: SlotIndex,
  fade_in: Frames,
  internal readonly fade_out: Frames,

  // What the index was last built from: the id in each slot, and how many slots were in use.
  indexed_ids: ProofOnly<List<UnitId>>,
  indexed_size: ProofOnly<Size> = proof_only(0),
} where fade_out > 0

// `needed` counts the new patch's units, and those that would be fading beside them.
// `fits_after_fades` says whether the edit would fit once the units that are now fading have gone.
pub data NoRoom { needed: Int, capacity: Int, fits_after_fades: Bool }

NoRoom is Shown {
  fn text(self) -> Text {
    advice = if @fits_after_fades { "wait for the fades to end" } else { "remove some units first" }
    "the edit needs {@needed.with_noun("slot", "slots")} and the table has {@capacity}: {advice}"
  }
}

internal fn Roster.new(capacity: Capacity, fade_in: Frames, fade_out: Frames) -> Roster {
  require fade_out > 0
  claim result.is_valid() and result.size == 0
  claim result.units.size == capacity and result.fade_out == fade_out

  nobody = Node { id: UnitId { path: root, kind: 0 }, parent: root, depth: 0 }
  vacant = Unit { node: nobody, fate: :vanished, fade: fades.fade_out(0.0, -fade_out, fade_out) }
  Roster {
    units: List.filled(capacity, vacant),
    ranking: List.filled_by(capacity, slot => Slot(slot)),
    next_ranking: List.filled(capacity, Slot(0)),
    index: SlotIndex.new(capacity),
    fade_in,
    fade_out,
    indexed_ids: proof_only(range_list(0, capacity).map(_ => nobody.id)),
  }
}

// The limits on work count the calls of these two, so searches must read units through them.
internal fn Roster.id_in(self, slot: Slot) -> UnitId { @units[slot].node.id }
internal fn Roster.is_vacant(self, slot: Slot) -> Bool { @units[slot].fade.has_died_away(@now) }

// Finds a unit that's playing or fading.
internal fn Roster.find(self, id: UnitId) -> Slot? {
  claim if @is_searchable() { result == @slot_of(id) }

  slot = try @index.find(id, indexed => @id_in(indexed))

  // A unit that has been removed stays in the index until the next edit.
  if @is_vacant(slot) { none } else { slot }
}

// Just after an edit, this gives each path on the roster a different number below `size`.
internal fn Roster.path_number(self, path: UnitPath) -> u32 {
  @index.first_position(path, slot => @id_in(slot))
}

// Lets time pass, and vacates the slots of all the units whose fades have ended.
internal fn Roster.advance(edit self, frames: Frames) {
  claim if (old self).is_valid() { @is_valid() }
  claim @now == old @now + frames and @size <= old @size

  @now += frames
  @size = count_leading(@ranking[..@size], slot => not @is_vacant(slot))
}

// Makes `nodes` the patch that's playing. Afterward, nodes[i] is in the slot ranking[i].
internal fn Roster.admit(edit self, nodes: [Node]) fails NoRoom {
  if @refusal(nodes) is some(no_room) { fail no_room }

  // The index reads the ids in the slots, so no slot may change hands until every lookup is done.
  for slot in @ranking[..@size] { @units[slot].fate = :vanished }
  new_size = @choose_slots(nodes)
  for at, node in nodes { @seat(node, @next_ranking[at]) }
  @fade_vanished(from_rank: nodes.size)

  @ranking[..new_size].copy_from(@next_ranking[..new_size])
  @size = new_size
  @index.rebuild(@ranking[..@size], slot => @units[slot].node.id)
}

// Every unit here keeps its slot through an edit, if only to fade, so newcomers need vacant ones.
fn Roster.refusal(self, nodes: [Node]) -> NoRoom? {
  capacity = @units.size
  if @size + nodes.size <= capacity { return none }
  needed = @size + nodes.count(node => @find(node.id) is none)
  if needed <= capacity { return none }

  fading = @ranking[..@size].count(slot => @units[slot].fade.is_out)
  returning = nodes.count(node => @find(node.id) is some(slot) and @units[slot].fade.is_out)
  NoRoom { needed, capacity, fits_after_fades: needed - (fading - returning) <= capacity }
}

// Ranks each node's own slot, or else a vacant one. Returns how many slots are then in use.
fn Roster.choose_slots(edit self, nodes: [Node]) -> Size {
  var in_use = @size
  for at, node in nodes {
    if @find(node.id) is some(slot) {
      @units[slot].fate = :kept
      @next_ranking[at] = slot
    } else {
      slot = @ranking[in_use]
      in_use += 1
      @units[slot].fate = :started
      @next_ranking[at] = slot
    }
  }

  in_use
}

fn Roster.seat(edit self, node: Node, slot: Slot) {
  edit unit = @units[slot]
  if unit.fate is :started {
    unit.node = node
    unit.fade = fades.fade_in(0.0, @now, @fade_in)
  } else if unit.fade.is_out {
    unit.fade = fades.fade_in(unit.fade.gain(@now), @now, @fade_in)
  }
}

// Ranks the units that the patch left out, and starts the fades of those that were playing.
fn Roster.fade_vanished(edit self, from_rank: Size) {
  var rank = from_rank
  for slot in @ranking[..@size] {
    edit unit = @units[slot]
    if unit.fate is not :vanished { continue }
    if not unit.fade.is_out {
      unit.fade = fades.fade_out(unit.fade.gain(@now), @now, @fade_out)
    }

    @next_ranking[rank] = slot
    rank += 1
  }
}

// The claims are written in terms of these definitions, which are never compiled.

// The slots of the units that are playing or fading.
internal spec fn Roster.in_use(self) -> [Slot] { @ranking[..min(@size, @ranking.size)] }

// What `find` should answer, without an index.
internal spec fn Roster.slot_of(self, id: UnitId) -> Slot? {
  slot_among(@in_use(), @indexed_ids, id)
}

spec fn slot_among(slots: [Slot], ids: [UnitId], id: UnitId) -> Slot? {
  opaque

  claim if result is some(slot) {
    slots.has(slot) and ids.get(slot) == id
  } else {
    every slot in slots { ids.get(slot) != id }
  }

  slots.first_where(slot => ids.get(slot) == id)
}

internal spec fn Roster.is_valid(self) -> Bool { @is_searchable() and @fades_are_in_order() }

// The ranking has each slot once, with the vacant ones last, and the index is up to date.
spec fn Roster.is_searchable(self) -> Bool {
  @units.size == @ranking.size == @next_ranking.size == @indexed_ids.size
    and @size <= @indexed_size <= @ranking.size
    and @ranking.all_distinct(slot => slot)
    and (every rank, slot in @ranking {
      slot < @units.size and @units[slot].fade.has_died_away(@now) == (rank >= @size)
    })
    and (every slot, unit in @units { unit.node.id == @indexed_ids[slot] })
    and is_index_of(@index, @ranking[..@indexed_size], @indexed_ids)
}

spec fn is_index_of(index: SlotIndex, slots: [Slot], ids: [UnitId]) -> Bool {
  (every slot in slots { slot < ids.size })
    and slots.all_distinct(slot => ids.get(slot))
    and index.holds(slots, slot => ids.get(slot) else UnitId { path: root, kind: 0 })
}

// No unit outlasts one that's ranked before it, or a fade that would begin now.
spec fn Roster.fades_are_in_order(self) -> Bool {
  every rank, slot in @in_use() {
    slot < @units.size
      and (not @units[slot].fade.is_out or @units[slot].fade.ends <= @now + @fade_out)
      and every earlier in @ranking[..rank] {
        earlier < @units.size and outlasts(@units[earlier].fade, @units[slot].fade)
      }
  }
}

spec fn outlasts(a: Fade, b: Fade) -> Bool { not a.is_out or (b.is_out and a.ends >= b.ends) }
