// The definitions and lemmas that the roster's claims are written in. They're never compiled.

part of roster

// The slots of the units that are playing or fading.
internal spec fn Roster.in_use(self) -> [Slot] { @ranking[..min(@size, @ranking.size)] }

internal spec fn Roster.ids(self) -> [UnitId] {
  @in_use().map(slot => @indexed_ids.get(slot) else UnitId { path: root, kind: 0 })
}

// How much longer a unit will last, or none if it isn't fading out.
internal spec fn Roster.frames_left(self, id: UnitId) -> Int? {
  fade = (try @units.get(try @slot_of(id))).fade
  if fade.is_out { fade.ends - @now } else { none }
}

// How much longer a unit's gain will rise, or none if it isn't playing.
internal spec fn Roster.rise_left(self, id: UnitId) -> Int? {
  fade = (try @units.get(try @slot_of(id))).fade
  if fade.is_out { none } else { max(fade.ends - @now, 0) }
}

internal spec fn Roster.has_other_kind(self, id: UnitId) -> Bool {
  any slot in @in_use() {
    @indexed_ids.get(slot) is some(other) and other.path == id.path and other.kind != id.kind
  }
}

// The line that a unit's gain follows.
internal spec fn Roster.fade_of(self, id: UnitId) -> Fade? { @units.get(try @slot_of(id))?.fade }

// The fade in this slot, if its unit is of another kind at this one's path.
internal spec fn Roster.rival_fade(self, slot: Slot, id: UnitId) -> Fade? {
  other = try @indexed_ids.get(slot)
  if other.path == id.path and other.kind != id.kind { @units.get(slot)?.fade } else { none }
}

// What `find` should answer, without an index.
internal spec fn Roster.slot_of(self, id: UnitId) -> Slot? {
  slot_among(@in_use(), @indexed_ids, id)
}

spec fn slot_among(slots: [Slot], ids: [UnitId], id: UnitId) -> Slot? {
  opaque

  claim if result is some(slot) {
    slots.has(slot) and ids.get(slot) == id
  } else {
    every slot in slots { ids.get(slot) != id }
  }

  slots.first_where(slot => ids.get(slot) == id)
}

internal spec fn Roster.is_valid(self) -> Bool {
  @is_searchable() and @fades_are_in_order(@in_use())
}

// The vacant slots are ranked last, and the index is up to date.
internal spec fn Roster.is_searchable(self) -> Bool {
  @has_each_slot_once()
    and @size <= @indexed_size <= @ranking.size
    and (every rank, slot in @ranking { @units[slot].fade.has_died_away(@now) == (rank >= @size) })
    and @indexed_ids.size == @units.size
    and (every slot, unit in @units { unit.node.id == @indexed_ids[slot] })
    and is_index_of(@index, @ranking[..@indexed_size], @indexed_ids)
}

spec fn Roster.has_each_slot_once(self) -> Bool {
  @ranking.size == @next_ranking.size == @rises.size == @units.size
    and @units.size < 1 << 32
    and @ranking.all_distinct(slot => slot)
    and every slot in @ranking { slot < @units.size }
}

spec fn is_index_of(index: SlotIndex, slots: [Slot], ids: [UnitId]) -> Bool {
  opaque

  claim if result {
    (every slot in slots { slot < ids.size }) and slots.all_distinct(slot => ids.get(slot))
  }

  (every slot in slots { slot < ids.size })
    and slots.all_distinct(slot => ids.get(slot))
    and index.holds(slots, slot => ids.get(slot) else UnitId { path: root, kind: 0 })
}

// No unit outlasts one that's ranked before it, or a fade that would begin now.
spec fn Roster.fades_are_in_order(self, slots: [Slot]) -> Bool {
  (every slot in slots { slot < @units.size }) and every rank, slot in slots {
    fade = @units[slot].fade
    (not fade.is_out or fade.ends <= @now + @fade_out)
      and every earlier in 0..rank { outlasts(@units[slots[earlier]].fade, fade) }
  }
}

spec fn outlasts(a: Fade, b: Fade) -> Bool { not a.is_out or (b.is_out and a.ends >= b.ends) }

// How many of these nodes are neither playing nor fading.
internal spec fn Roster.newcomers(self, nodes: [Node]) -> Int {
  nodes.count(node => @slot_of(node.id) is none)
}

// The same unit, with the fade out that it had, or else with one that lasts until `ends`.
internal spec fn is_fading_from(before: Unit, after: Unit, ends: Int) -> Bool {
  after.node.id == before.node.id
    and after.fate is :vanished
    and after.fade.is_out
    and after.fade.ends == if before.fade.is_out { before.fade.ends } else { ends }
}

// The node's unit, with the rise that it had, or else with one that lasts until `ends`.
spec fn is_seated(before: Unit, after: Unit, node: Node, ends: Int) -> Bool {
  is_playing = before.fate is not :started and not before.fade.is_out
  after.fate == before.fate
    and not after.fade.is_out
    and (if is_playing { identical(after.fade, before.fade) } else { after.fade.ends == ends })
    and after.node.id == if before.fate is :started { node.id } else { before.node.id }
}

spec fn differ_only_in_fates(a: [Unit], b: [Unit]) -> Bool {
  a.size == b.size and every slot in 0..a.size {
    a[slot].node == b[slot].node and identical(a[slot].fade, b[slot].fade)
  }
}

spec fn vanished_among(slots: [Slot], units: [Unit]) -> [Slot] {
  slots.filter(slot => units.get(slot)?.fate == :vanished)
}

// These nodes have different slots at the start of `next_ranking`, all from ranking[..in_use].
spec fn Roster.has_chosen(self, nodes: [Node], in_use: Int) -> Bool {
  nodes.size <= @next_ranking.size
    and @size <= in_use <= @ranking.size
    and (every slot in @ranking { slot < @units.size })
    and @next_ranking[..nodes.size].all_distinct(slot => slot)
    and (every at, node in nodes {
      slot = @next_ranking[at]
      slot < @units.size
        and if @slot_of(node.id) is some(own) {
          slot == own and @units[slot].fate is :kept
        } else {
          @ranking[@size..in_use].has(slot) and @units[slot].fate is :started
        }
    })
    and (every slot in @in_use() {
      @units[slot].fate is :vanished or @next_ranking[..nodes.size].has(slot)
    })
    and nodes.size + vanished_among(@in_use(), @units).size == in_use
}

proof fn same_vanished(slots: [Slot], before: [Unit], after: [Unit]) {
  require every slot in slots { before.get(slot)?.fate == after.get(slot)?.fate }
  claim vanished_among(slots, before) == vanished_among(slots, after)
}

proof fn one_fewer_vanished(slots: [Slot], before: [Unit], after: [Unit], kept: Slot) {
  require slots.all_distinct(slot => slot), slots.has(kept)
  require before.get(kept)?.fate == :vanished, after.get(kept)?.fate == :kept
  require every slot in slots {
    slot == kept or before.get(slot)?.fate == after.get(slot)?.fate
  }

  claim vanished_among(slots, after).size == vanished_among(slots, before).size - 1
}
