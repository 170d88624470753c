// What a performer hears when the unit named "space" is swapped for one of another kind.

import legato { Frames, Patch, UnitId }
import random
import ./helpers { Kind, Units, alone, delete_all, has_gain, is_marked, mark, play, silence, top }

fn space(kind: Kind) -> UnitId { top("space", kind) }

fn full_filter(fade_in: Frames = 480, fade_out: Frames = 4800) -> Units {
  var units = silence(8, fade_in, fade_out)
  play(edit units, alone("space", :filter), fade_in)
  units
}

test "a replacement rises over fade_out, and a newcomer inside it over fade_in" {
  (fade_in, drone_at_480) = each((480, 1.0), (0, 1.0), (9600, 0.05))
  var units = full_filter(fade_in), patch = Patch<Kind>.new()
  drone = patch.add(:drone, inside: patch.add(:echo, name: "space"))
  play(edit units, patch)
  expect has_gain(units, space(:filter), 1.0) and has_gain(units, space(:echo), 0.0)

  units.advance(480)
  expect has_gain(units, space(:filter), 0.9) and has_gain(units, space(:echo), 0.1)
  expect has_gain(units, drone, F32(drone_at_480))

  units.advance(720)
  if each(false, true) { play(edit units, patch) }
  units.advance(1200)
  expect has_gain(units, space(:filter), 0.5) and has_gain(units, space(:echo), 0.5)

  units.advance(2400)
  expect units.get(space(:filter)) is none and has_gain(units, space(:echo), 1.0)
}

test "a swap that's undone turns both fades around, and the old unit keeps its state" {
  var units = full_filter()
  mark(edit units)
  play(edit units, alone("space", :echo), 1200)
  play(edit units, alone("space", :filter))
  expect is_marked(units, space(:filter))
  expect has_gain(units, space(:filter), 0.75) and has_gain(units, space(:echo), 0.25)

  units.advance(2400)
  expect has_gain(units, space(:filter), 0.875) and has_gain(units, space(:echo), 0.125)

  units.advance(2400)
  expect has_gain(units, space(:filter), 1.0) and units.get(space(:echo)) is none
}

test "a second swap leaves the first one's fade out alone" {
  var units = full_filter()
  play(edit units, alone("space", :echo), 480)
  play(edit units, alone("space", :riff), 480)
  expect has_gain(units, space(:filter), 0.8) and has_gain(units, space(:echo), 0.09)
  expect has_gain(units, space(:riff), 0.1)
}

test "a newcomer rises over fade_out where another kind is still fading" {
  var units = full_filter()
  delete_all(edit units, 2400)
  play(edit units, alone("space", :echo), 2400)
  expect units.get(space(:filter)) is none and has_gain(units, space(:echo), 0.5)
}

test "a newcomer rises over fade_in once the other kind's fade has ended" {
  var units = full_filter()
  delete_all(edit units, 4800)
  play(edit units, alone("space", :echo), 480)
  expect has_gain(units, space(:echo), 1.0)
}

test "a unit that returns to an empty path rises over fade_in" {
  var units = full_filter()
  delete_all(edit units, 2400)
  play(edit units, alone("space", :filter), 240)
  expect has_gain(units, space(:filter), 0.75)
}

// The gains of all the units at the path, added up, at this frame of the coming block.
fn total_gain(units: Units, frame: Frames) -> F64 {
  Kind.all.sum(kind => F64(units.voice(space(kind))?.gain(frame) else 0.0))
}

// An edit leaves this kind at the path, or nothing, and then this many frames pass.
data Edit { kind: Kind?, wait: Frames, own_fade_in: Frames? = none }

fn expect_no_swell(fade_in: Frames, fade_out: Frames, edits: [Edit]) {
  var units = full_filter(fade_in, fade_out)
  for Edit { kind, wait, own_fade_in } in edits {
    if kind is some(next) {
      play(edit units, alone("space", next, own_fade_in))
    } else {
      delete_all(edit units)
    }

    // The total bends only where a fade ends, but sixteenths look between those frames too.
    for part in 0..=16 {
      for span in [wait, fade_in, fade_out, own_fade_in else 0] {
        expect total_gain(units, span * part / 16) < 1.00001
      }
    }

    units.advance(wait)
  }
}

test "the gains at a path never add up to more than 1" (
  fade_in: Frames,
  fade_out: Frames,
  edits: List<Edit>,
) {
  expect_no_swell(fade_in, max(fade_out, 1), edits)
}

// Generated waits seldom fall inside a fade many times in a row.
test "the gains at a path stay within 1 through a long run of quick swaps, deletions and undos" {
  (fade_in, fade_out) = each((480, 4800), (4800, 480), (0, 4800), (0, 1), (7, 0xffff_ffff))
  var rng = random.new(1)
  waits = each(2, fade_out / 8 + 1, fade_out + 1)
  edits =
    List.filled_by(500, _ => Edit { kind: Kind.all.get(rng.below(5)), wait: rng.below(waits) })
  expect_no_swell(fade_in, fade_out, edits)
}

test "the gains at a path stay within 1 when the units have fade-ins of their own" {
  var rng = random.new(1)
  (waits, lengths) = (each(2, 600, 4801), each(1, 4800, 96_000))
  edits = List.filled_by(500, _ => Edit {
    kind: Kind.all.get(rng.below(8)),
    wait: rng.below(waits),
    own_fade_in: if rng.below(4) > 0 { rng.below(lengths) } else { none },
  })

  expect_no_swell(480, 4800, edits)
}

test "a swap from full gain stays level, however often it's undone and redone" (
  fade_in: Frames,
  fade_out: Frames,
  turns: List<(Frames?, Frames)>,
) {
  length = max(fade_out, 1)
  var units = full_filter(fade_in, length)
  for number, (own_fade_in, wait) in turns {
    play(edit units, alone("space", if number % 2 == 0 { :echo } else { :filter }, own_fade_in))
    for part in 0..=16 {
      expect (total_gain(units, length * part / 16) - 1.0).abs() < 0.00001
    }

    units.advance(wait % (length + 1))
  }
}
