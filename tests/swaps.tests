// What a performer hears when the unit named "space" is swapped for one of another kind.

import legato { Frames, Patch, Sound, Table, UnitId, root }
import random

type Kind = filter | echo | reverb | drone

Kind is Sound {
  fn kind(self) -> Int { Int(self) }
}

// Here a unit's state is a number that's 0 at its start.
type Units = Table<Kind, Int>

fn space(kind: Kind) -> UnitId { UnitId { path: root.named("space"), kind: Int(kind) } }

fn put(edit units: Units, kind: Kind, own_fade_in: Frames? = none) {
  var patch = Patch<Kind>.new()
  _ = patch.add(kind, name: "space", fade_in: own_fade_in)
  units.apply(patch, _ => 0)
}

fn delete(edit units: Units) { units.apply(Patch.new(), _ => 0) }

fn full_filter(fade_in: Frames = 480, fade_out: Frames = 4800) -> Units {
  var units = Units.new(capacity: 8, fade_in, fade_out)
  put(edit units, :filter)
  units.advance(fade_in)
  units
}

fn is_at(units: Units, id: UnitId, gain: F32) -> Bool {
  units.voice(id) is some(voice) and (voice.gain(0) - gain).abs() < 1e-6
}

test "a replacement rises over fade_out, and a newcomer inside it over fade_in" {
  (fade_in, drone_at_480) = each((480, 1.0), (0, 1.0), (9600, 0.05))
  var units = full_filter(fade_in), patch = Patch<Kind>.new()
  drone = patch.add(:drone, inside: patch.add(:echo, name: "space"))
  units.apply(patch, _ => 0)
  expect is_at(units, space(:filter), 1.0) and is_at(units, space(:echo), 0.0)

  units.advance(480)
  expect is_at(units, space(:filter), 0.9) and is_at(units, space(:echo), 0.1)
  expect is_at(units, drone, F32(drone_at_480))

  units.advance(720)
  if each(false, true) { units.apply(patch, _ => 0) }
  units.advance(1200)
  expect is_at(units, space(:filter), 0.5) and is_at(units, space(:echo), 0.5)

  units.advance(2400)
  expect units.get(space(:filter)) is none and is_at(units, space(:echo), 1.0)
}

test "a swap that's undone turns both fades around, and the old unit keeps its state" {
  var units = full_filter()
  units.each((_, _, edit state) => state = 7)
  put(edit units, :echo)
  units.advance(1200)
  put(edit units, :filter)
  expect units.get(space(:filter)) == 7
  expect is_at(units, space(:filter), 0.75) and is_at(units, space(:echo), 0.25)

  units.advance(2400)
  expect is_at(units, space(:filter), 0.875) and is_at(units, space(:echo), 0.125)

  units.advance(2400)
  expect is_at(units, space(:filter), 1.0) and units.get(space(:echo)) is none
}

test "a second swap leaves the first one's fade out alone" {
  var units = full_filter()
  put(edit units, :echo)
  units.advance(480)
  put(edit units, :reverb)
  units.advance(480)
  expect is_at(units, space(:filter), 0.8) and is_at(units, space(:echo), 0.09)
  expect is_at(units, space(:reverb), 0.1)
}

test "a newcomer rises over fade_out where another kind is still fading" {
  var units = full_filter()
  delete(edit units)
  units.advance(2400)
  put(edit units, :echo)
  units.advance(2400)
  expect units.get(space(:filter)) is none and is_at(units, space(:echo), 0.5)
}

test "a newcomer rises over fade_in once the other kind's fade has ended" {
  var units = full_filter()
  delete(edit units)
  units.advance(4800)
  put(edit units, :echo)
  units.advance(480)
  expect is_at(units, space(:echo), 1.0)
}

test "a unit that returns to an empty path rises over fade_in" {
  var units = full_filter()
  delete(edit units)
  units.advance(2400)
  put(edit units, :filter)
  units.advance(240)
  expect is_at(units, space(:filter), 0.75)
}

// The gains of all the units at the path, added up, at this frame of the coming block.
fn total_gain(units: Units, frame: Frames) -> F64 {
  Kind.all.sum(kind => F64(units.voice(space(kind))?.gain(frame) else 0.0))
}

// An edit leaves this kind at the path, or nothing, and then this many frames pass.
data Edit { kind: Kind?, wait: Frames, own_fade_in: Frames? = none }

fn expect_no_swell(fade_in: Frames, fade_out: Frames, edits: [Edit]) {
  var units = full_filter(fade_in, fade_out)
  for Edit { kind, wait, own_fade_in } in edits {
    if kind is some(next) { put(edit units, next, own_fade_in) } else { delete(edit units) }

    // The total bends only where a fade ends, but sixteenths look between those frames too.
    for part in 0..=16 {
      for span in [wait, fade_in, fade_out, own_fade_in else 0] {
        expect total_gain(units, span * part / 16) < 1.00001
      }
    }

    units.advance(wait)
  }
}

test "the gains at a path never add up to more than 1" (
  fade_in: Frames,
  fade_out: Frames,
  edits: List<Edit>,
) {
  expect_no_swell(fade_in, max(fade_out, 1), edits)
}

// Generated waits seldom fall inside a fade many times in a row.
test "nor do they through a long run of quick swaps, deletions and undos" {
  (fade_in, fade_out) = each((480, 4800), (4800, 480), (0, 4800), (0, 1), (7, 0xffff_ffff))
  var rng = random.new(1)
  waits = each(2, fade_out / 8 + 1, fade_out + 1)
  edits =
    List.filled_by(500, _ => Edit { kind: Kind.all.get(rng.below(5)), wait: rng.below(waits) })
  expect_no_swell(fade_in, fade_out, edits)
}

test "nor when the units have fade-ins of their own" {
  var rng = random.new(1)
  (waits, lengths) = (each(2, 600, 4801), each(1, 4800, 96_000))
  edits = List.filled_by(500, _ => Edit {
    kind: Kind.all.get(rng.below(8)),
    wait: rng.below(waits),
    own_fade_in: if rng.below(4) > 0 { rng.below(lengths) } else { none },
  })

  expect_no_swell(480, 4800, edits)
}

test "a swap from full gain stays level, however often it's undone and redone" (
  fade_in: Frames,
  fade_out: Frames,
  turns: List<(Frames?, Frames)>,
) {
  length = max(fade_out, 1)
  var units = full_filter(fade_in, length)
  for number, (own_fade_in, wait) in turns {
    put(edit units, if number % 2 == 0 { :echo } else { :filter }, own_fade_in)
    for part in 0..=16 {
      expect (total_gain(units, length * part / 16) - 1.0).abs() < 0.00001
    }

    units.advance(wait % (length + 1))
  }
}
