// What a performer hears when a unit is declared with a fade-in of its own.

import legato { Frames, Patch, Sound, Table, UnitId, root }
import random

type Kind = drone | riff | filter

Kind is Sound {
  fn kind(self) -> Int { Int(self) }
}

// Here a unit's state is a number that's 0 at its start.
type Units = Table<Kind, Int>

fn pad(kind: Kind = :drone) -> UnitId { UnitId { path: root.named("pad"), kind: Int(kind) } }

fn silence() -> Units { Units.new(capacity: 8, fade_in: 480, fade_out: 4800) }

// Declares the pad alone, and then lets time pass.
fn play(edit units: Units, fade_in: Frames?, frames: Frames, kind: Kind = :drone) {
  var patch = Patch<Kind>.new()
  _ = patch.add(kind, name: "pad", fade_in: fade_in)
  units.apply(patch, _ => 0)
  units.advance(frames)
}

fn delete(edit units: Units, frames: Frames) {
  units.apply(Patch.new(), _ => 0)
  units.advance(frames)
}

fn is_at(units: Units, id: UnitId, gain: F32, frame: Frames = 0) -> Bool {
  units.voice(id) is some(voice) and (voice.gain(frame) - gain).abs() < 1e-6
}

// The pad has risen this far into its 96,000 frames, and its state is 7.
fn swelling(frames: Frames) -> Units {
  var units = silence()
  play(edit units, 96_000, frames)
  units.each((_, _, edit state) => state = 7)
  units
}

test "each unit of one edit rises over its own length, or else the table's" {
  var units = silence(), patch = Patch<Kind>.new()
  _ = patch.add(:drone, name: "pad", fade_in: 96_000)
  kick = patch.add(:riff, name: "kick", fade_in: 0)
  hat = patch.add(:riff, name: "hat")
  units.apply(patch, _ => 0)

  (frames, hat_gain, pad_gain) = each(
    (0, 0.0, 0.0),
    (240, 0.5, 0.0025),
    (480, 1.0, 0.005),
    (48_000, 1.0, 0.5),
    (96_000, 1.0, 1.0),
    (200_000, 1.0, 1.0),
  )

  units.advance(frames)
  expect is_at(units, kick, 1.0) and is_at(units, hat, F32(hat_gain))
  expect is_at(units, pad(), F32(pad_gain))
}

test "an edit that keeps a rising unit leaves its rise alone, whatever length it gives" {
  var units = swelling(24_000)
  play(edit units, 0, frames: 0)
  expect units.get(pad()) == 7 and units.size() == 1 and is_at(units, pad(), 0.25)

  units.advance(24_000)
  expect is_at(units, pad(), 0.5)

  play(edit units, none, frames: 24_000)
  expect units.get(pad()) == 7 and is_at(units, pad(), 0.75)
}

test "a unit with a long fade-in fades out over the table's length" {
  var units = swelling(48_000)
  delete(edit units, 2400)
  expect is_at(units, pad(), 0.25)

  units.advance(2399)
  expect units.get(pad()) == 7

  units.advance(1)
  expect units.get(pad()) is none
}

test "a unit that returns rises over the length in the edit that brings it back" {
  (fade_in, length) = each((some(Frames(1000)), 1000), (none, 480))
  var units = swelling(48_000)
  delete(edit units, 2400)
  play(edit units, fade_in, frames: 0)
  expect units.get(pad()) == 7 and is_at(units, pad(), 0.25)
  expect is_at(units, pad(), 0.625, frame: length / 2) and is_at(units, pad(), 1.0, frame: length)
}

test "a unit that returns with a fade-in of 0 is at full gain at once" {
  var units = swelling(48_000)
  delete(edit units, 2400)
  play(edit units, 0, frames: 0)
  expect units.get(pad()) == 7 and is_at(units, pad(), 1.0)
}

test "the units inside one don't inherit its length" {
  var units = silence(), patch = Patch<Kind>.new()
  inside = patch.add(:drone, name: "pad", fade_in: 96_000)
  plain = patch.add(:riff, inside: inside)
  slow = patch.add(:riff, inside: inside, fade_in: 960)
  bell = patch.add_global(:riff, "bell", inside, fade_in: 1920)
  units.apply(patch, _ => 0)
  units.advance(480)
  expect is_at(units, plain, 1.0) and is_at(units, slow, 0.5) and is_at(units, bell, 0.25)
  expect is_at(units, pad(), 0.005)
}

test "a move takes the table's length, whatever the units' own are" {
  var units = silence(), dry = Patch<Kind>.new(), filtered = Patch<Kind>.new()
  bass = dry.add(:riff, name: "bass")
  units.apply(dry, _ => 0)
  units.advance(480)

  space = filtered.add(:filter, name: "space", fade_in: 0)
  _ = filtered.add_global(:riff, "bass", inside: space, fade_in: 96_000)
  units.apply(filtered, _ => 0)
  expect is_at(units, bass, 1.0) and is_at(units, space, 1.0)

  units.advance(2400)
  shares = (units.shares(bass) else panic("the bass should be playing")).list()
  expect shares.map(share => share.place) == [space.path, root]
  expect shares.all(share => (share.level(0) - 0.5).abs() < 1e-6)
}

test "the longest fade-in is as long as the table's can be" {
  var units = silence()
  play(edit units, 0xffff_ffff, frames: 0x8000_0000)
  expect is_at(units, pad(), 0.5) and is_at(units, pad(), 1.0, frame: 0x7fff_ffff)
}

test "a swap and its undo take fade_out, whatever the units' own lengths are" {
  own: Frames = each(0, 1000, 96_000)
  var units = swelling(96_000)
  play(edit units, own, frames: 1200, kind: :riff)
  expect is_at(units, pad(), 0.75) and is_at(units, pad(:riff), 0.25)

  play(edit units, own, frames: 2400)
  expect is_at(units, pad(), 0.875) and is_at(units, pad(:riff), 0.125)
}

test "beside another kind that's fading, a unit's own length holds unless it would end first" {
  (own, length) = each((0, 2400), (2399, 2400), (2400, 2400), (3000, 3000), (96_000, 96_000))
  var units = swelling(96_000)
  delete(edit units, 2400)
  play(edit units, own, frames: length / 2, kind: :riff)
  expect is_at(units, pad(:riff), 0.5)
}

test "another kind whose fade has ended doesn't hold a unit back" {
  var units = swelling(96_000)
  delete(edit units, 4800)
  play(edit units, 0, frames: 0, kind: :riff)
  expect is_at(units, pad(:riff), 1.0)
}

test "how far the old unit had risen doesn't change how its replacement comes in" {
  own: Frames = each(0, 96_000)
  var units = swelling(each(0, 48_000, 96_000))
  is_swap = each(false, true)
  if not is_swap { delete(edit units, 2400) }
  play(edit units, own, frames: 0, kind: :riff)
  length = if is_swap { 4800 } else { max(own, 2400) }
  expect is_at(units, pad(:riff), 0.5, frame: length / 2)
}

test "no run of lengths restarts a playing unit or disturbs its gain" (
  first: Frames?,
  later: List<(Frames?, u16)>,
) {
  var edited = silence()
  play(edit edited, first, frames: 0)
  edited.each((_, _, edit state) => state = 7)
  var untouched = copy edited
  for (fade_in, frames) in later {
    play(edit edited, fade_in, frames)
    untouched.advance(frames)
    expect edited.get(pad()) == 7
      and edited.voice(pad())?.gain(0) == untouched.voice(pad())?.gain(0)
  }
}

// At each edit, the pad is of this kind or is left out, and has a riff inside it and one beside it.
// As anything but a drone, it has the fade-in `own`. Returns the gains of all but the drone.
fn gains_around_drone(
  edits: [(Kind?, Frames)],
  drone_fade_in: Frames?,
  own: Frames?,
) -> List<F32?> {
  var units = silence(), gains = List<F32?>()
  for (kind, frames) in edits {
    var patch = Patch<Kind>.new(), others = List<UnitId>()
    if kind is some(sound) {
      fade_in = if sound is :drone { drone_fade_in } else { own }
      inside = patch.add(sound, name: "pad", fade_in: fade_in)
      others = [pad(:riff), pad(:filter), patch.add(:riff, inside: inside), patch.add(:riff)]
    }

    units.apply(patch, _ => 0)
    units.advance(frames)
    for id in others { gains.push(units.voice(id)?.gain(0)) }
  }

  gains
}

test "one unit's length never changes the gains of those in, beside or in place of it" {
  var rng = random.new(1)
  waits = each(2, 600, 6000)
  edits = List.filled_by(200, _ => (Kind.all.get(rng.below(4)), Frames(rng.below(waits))))
  own: Frames? = each(none, some(0), some(3000), some(96_000))
  expect gains_around_drone(edits, each(0, 96_000), own) == gains_around_drone(edits, none, own)
}
