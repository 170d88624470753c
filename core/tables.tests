import ./toys { Toy, echo, id_of, sine, sines }
import ./wiring { master_bus }

// Here a unit's state is a text, which each test writes and looks for later.
type Toys = Table<Toy, Text>

fn fresh(toy: Toy) -> Text { "new {toy.kind}" }

fn playing(names: Str, capacity: Capacity = 8) -> Toys {
  var units = Toys.new(capacity, fade_in: 2, fade_out: 4)
  units.apply(sines(names), fresh)
  for name in names.words() { write(edit units, id_of(name), "old {name}") }
  units.advance(2)
  units
}

fn write(edit units: Toys, id: UnitId, text: Str) {
  edit state = units.get(id) else panic("the unit should be in the table")
  state = text
}

test "named units keep their state when they're reordered around a newcomer" {
  var units = playing("a b")
  units.apply(sines("b c a"), fresh)
  expect units.get(id_of("a")) == "old a" and units.get(id_of("b")) == "old b"
  expect units.get(id_of("c")) == "new sine" and units.size() == 3
}

test "an unnamed unit follows its named parent, even if the parent changes kind" {
  var units = playing(""), before = sines("a"), after = sines("")
  inner = before.add(sine, inside: before.add(echo, "space"))
  units.apply(before, fresh)
  write(edit units, inner, "old inner")

  moved = after.add(sine, inside: after.add(each(echo, sine), "space"))
  _ = after.add(sine, "a")
  units.apply(after, fresh)
  units.advance(100)
  expect units.get(moved) == "old inner"
}

test "naming the first of three units hands its position, and its state, to the second" {
  var units = Toys.new(8, fade_in: 480, fade_out: 4800), before = sines(""), after = sines("lead")
  (first, second, third) = (before.add(sine), before.add(sine), before.add(sine))
  units.apply(before, fresh)
  for (id, state) in [(first, "A"), (second, "B"), (third, "C")] { write(edit units, id, state) }
  units.advance(480)

  (new_second, new_third) = (after.add(sine), after.add(sine))
  units.apply(after, fresh)
  expect units.get(id_of("lead")) == "new sine" and units.size() == 4
  expect units.get(new_second) == "A" and units.voice(new_second)?.gain(0) == 1.0
  expect units.get(new_third) == "B" and units.voice(new_third)?.gain(0) == 1.0

  units.advance(2400)
  expect units.get(third) == "C" and units.voice(third)?.gain(0) == 0.5
  units.advance(2400)
  expect units.get(third) is none and units.size() == 3
}

test "a unit that changes kind starts afresh, while the old kind fades beside it" {
  var units = playing("a"), patch = sines("")
  changed = patch.add(echo, "a")
  units.apply(patch, fresh)
  expect units.get(changed) == "new echo" and units.get(id_of("a")) == "old a"
}

test "a vanished unit lasts exactly its fade, whatever edits come meanwhile" {
  var units = playing("a b")
  units.apply(sines("b"), fresh)
  units.advance(3)
  units.apply(sines("b c"), fresh)
  expect units.get(id_of("a")) == "old a" and units.size() == 3
  units.advance(1)
  expect units.get(id_of("a")) is none and units.size() == 2
}

test "a unit that returns has its old state only if it was still fading" {
  var units = playing("a", capacity: 1)
  away = each(0..6)
  units.apply(sines(""), fresh)
  units.advance(away)
  units.apply(sines("a"), fresh)
  units.advance(100)
  expect units.get(id_of("a")) == if away < 4 { "old a" } else { "new sine" }
}

test "a removed unit isn't matched with the newcomer that took its slot in the same edit" {
  var units = playing("a", capacity: 2)
  units.apply(sines(""), fresh)
  units.advance(4)
  units.apply(sines("b a"), fresh)
  write(edit units, id_of("b"), "b's own")
  expect units.get(id_of("a")) == "new sine" and units.size() == 2
}

test "an edit that won't fit starts nothing and fades nothing" {
  var units = playing("a b", capacity: 3)
  expect units.apply(sines("c a d"), _ => panic("nothing should start")) fails NoRoom {
    needed: 4,
    capacity: 3,
    fits_after_fades: false,
  }

  units.advance(100)
  expect units.get(id_of("a")) == "old a" and units.get(id_of("b")) == "old b"
  expect units.get(id_of("c")) is none and units.size() == 2
}

test "a refusal says if waiting would help" {
  var units = playing("a b", capacity: 2)
  units.apply(sines("a"), fresh)
  expect units.apply(sines("a c"), fresh) fails NoRoom { fits_after_fades: true, .. }
  units.advance(4)
  expect units.apply(sines("a c"), fresh) succeeds
}

test "a table with no slots accepts only silence" {
  var units = playing("", capacity: 0)
  expect units.capacity() == 0
  expect units.apply(sines("a"), fresh) fails NoRoom { needed: 1, .. }
  units.apply(sines("a"), fresh) catch refusal {
    expect "{refusal}" == "the edit needs 1 slot and the table has 0: remove some units first"
  }
}

expect "{NoRoom { needed: 3, capacity: 2, fits_after_fades: true }}"
  == "the edit needs 3 slots and the table has 2: wait for the fades to end"

fn gains(units: Toys, name: Str) -> List<F32> {
  voice = units.voice(id_of(name)) else panic("the unit should be in the table")
  List.filled_by(5, frame => voice.gain(frame))
}

test "an edit fades newcomers in and vanished units out, and leaves the rest alone" {
  var units = playing("a b")
  units.apply(sines("b c"), fresh)
  expect gains(units, "a") == [1.0, 0.75, 0.5, 0.25, 0.0]
  expect gains(units, "b") == [1.0, 1.0, 1.0, 1.0, 1.0]
  expect gains(units, "c") == [0.0, 0.5, 1.0, 1.0, 1.0]
}

test "a fade that's turned around goes on from the gain that it had reached" {
  var units = playing("a")
  units.apply(sines(""), fresh)
  units.advance(2)
  units.apply(sines("a"), fresh)
  expect gains(units, "a") == [0.5, 0.75, 1.0, 1.0, 1.0]
  units.advance(1)
  units.apply(sines(""), fresh)
  expect gains(units, "a") == [0.75, 0.5625, 0.375, 0.1875, 0.0]
}

test "each unit is played with its latest sound, even while it fades" {
  var units = playing("a"), patch = sines("")
  _ = patch.add(Toy { ..sine, knob: 7 }, "a")
  units.apply(patch, fresh)
  units.apply(sines("b"), fresh)
  units.each((voice, toy, edit state) => state.add(" at {toy.knob}, {voice.is_fading_out()}"))
  expect units.get(id_of("a")) == "old a at 7, true"
  expect units.get(id_of("b")) == "new sine at 0, false"
}

test "an effect and the one that replaces it both hear a fading child" {
  var units = playing(""), before = sines(""), after = sines(""), voices = List<Voice>()
  child = before.add(sine, inside: before.add(echo, "space"))
  _ = after.add(sine, "space")
  units.apply(before, fresh)
  units.apply(after, fresh)

  units.each((voice, _, _) => voices.push(voice))
  [first, second, third] = voices else panic("there should be three units")
  expect first.id == child and first.output == second.input and first.output == third.input
  expect second.output == master_bus and third.output == master_bus
}

test "each removed state is handed back once, unless a newcomer has taken its slot" {
  var units = playing("a b c d")
  for names in ["b c d", "c d", "d"] { units.apply(sines(names), fresh) }
  expect units.reclaim() is none
  units.advance(4)
  units.apply(sines("d e"), fresh)
  expect units.reclaim()?.state == "old a"
  expect units.reclaim()?.state == "old b"
  expect units.reclaim() is none
  expect units.get(id_of("d")) == "old d" and units.get(id_of("e")) == "new sine"
}
