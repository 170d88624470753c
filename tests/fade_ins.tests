// What a performer hears when a unit is declared with a fade-in of its own.

import legato { Frames, Patch, UnitId, root }
import random
import ./helpers {
  Kind, Units, alone, delete_all, expect_shares, has_gain, is_marked, mark, play, silence, top,
}

fn pad(kind: Kind = :drone) -> UnitId { top("pad", kind) }

// The pad has risen this far into its 96,000 frames, and is marked.
fn swelling(frames: Frames) -> Units {
  var units = silence()
  play(edit units, alone("pad", :drone, fade_in: 96_000), frames)
  mark(edit units)
  units
}

test "each unit of one edit rises over its own length, or else the table's" {
  var units = silence(), patch = Patch<Kind>.new()
  _ = patch.add(:drone, name: "pad", fade_in: 96_000)
  kick = patch.add(:riff, name: "kick", fade_in: 0)
  hat = patch.add(:riff, name: "hat")
  play(edit units, patch)

  (frames, hat_gain, pad_gain) = each(
    (0, 0.0, 0.0),
    (240, 0.5, 0.0025),
    (480, 1.0, 0.005),
    (48_000, 1.0, 0.5),
    (96_000, 1.0, 1.0),
    (200_000, 1.0, 1.0),
  )

  units.advance(frames)
  expect has_gain(units, kick, 1.0) and has_gain(units, hat, F32(hat_gain))
  expect has_gain(units, pad(), F32(pad_gain))
}

test "an edit that keeps a rising unit leaves its rise alone, whatever length it gives" {
  var units = swelling(24_000)
  play(edit units, alone("pad", :drone, fade_in: 0))
  expect is_marked(units, pad()) and units.size() == 1 and has_gain(units, pad(), 0.25)

  units.advance(24_000)
  expect has_gain(units, pad(), 0.5)

  play(edit units, alone("pad", :drone), 24_000)
  expect is_marked(units, pad()) and has_gain(units, pad(), 0.75)
}

test "a unit with a long fade-in fades out over the table's length" {
  var units = swelling(48_000)
  delete_all(edit units, 2400)
  expect has_gain(units, pad(), 0.25)

  units.advance(2399)
  expect is_marked(units, pad())

  units.advance(1)
  expect units.get(pad()) is none
}

test "a unit that returns rises over the length in the edit that brings it back" {
  (fade_in, length) = each((some(Frames(1000)), 1000), (none, 480))
  var units = swelling(48_000)
  delete_all(edit units, 2400)
  play(edit units, alone("pad", :drone, fade_in))
  expect is_marked(units, pad()) and has_gain(units, pad(), 0.25)
  expect has_gain(units, pad(), 0.625, frame: length / 2)
    and has_gain(units, pad(), 1.0, frame: length)
}

test "a unit that returns with a fade-in of 0 is at full gain at once" {
  var units = swelling(48_000)
  delete_all(edit units, 2400)
  play(edit units, alone("pad", :drone, fade_in: 0))
  expect is_marked(units, pad()) and has_gain(units, pad(), 1.0)
}

test "the units inside one don't inherit its length" {
  var units = silence(), patch = Patch<Kind>.new()
  inside = patch.add(:drone, name: "pad", fade_in: 96_000)
  plain = patch.add(:riff, inside: inside)
  slow = patch.add(:riff, inside: inside, fade_in: 960)
  bell = patch.add_global(:riff, "bell", inside, fade_in: 1920)
  play(edit units, patch, 480)
  expect has_gain(units, plain, 1.0) and has_gain(units, slow, 0.5) and has_gain(units, bell, 0.25)
  expect has_gain(units, pad(), 0.005)
}

test "a move takes the table's length, whatever the units' own are" {
  var units = silence(), dry = Patch<Kind>.new(), filtered = Patch<Kind>.new()
  bass = dry.add(:riff, name: "bass")
  play(edit units, dry, 480)

  space = filtered.add(:filter, name: "space", fade_in: 0)
  _ = filtered.add_global(:riff, "bass", inside: space, fade_in: 96_000)
  play(edit units, filtered)
  expect has_gain(units, bass, 1.0) and has_gain(units, space, 1.0)

  units.advance(2400)
  expect_shares(units, bass, [(space.path, 0.5), (root, 0.5)])
}

test "the longest fade-in is as long as the table's can be" {
  var units = silence()
  play(edit units, alone("pad", :drone, fade_in: 0xffff_ffff), 0x8000_0000)
  expect has_gain(units, pad(), 0.5) and has_gain(units, pad(), 1.0, frame: 0x7fff_ffff)
}

test "a swap and its undo take fade_out, whatever the units' own lengths are" {
  own: Frames = each(0, 1000, 96_000)
  var units = swelling(96_000)
  play(edit units, alone("pad", :riff, fade_in: own), 1200)
  expect has_gain(units, pad(), 0.75) and has_gain(units, pad(:riff), 0.25)

  play(edit units, alone("pad", :drone, fade_in: own), 2400)
  expect has_gain(units, pad(), 0.875) and has_gain(units, pad(:riff), 0.125)
}

test "beside another kind that's fading, a unit's own length holds unless it would end first" {
  (own, length) = each((0, 2400), (2399, 2400), (2400, 2400), (3000, 3000), (96_000, 96_000))
  var units = swelling(96_000)
  delete_all(edit units, 2400)
  play(edit units, alone("pad", :riff, fade_in: own), length / 2)
  expect has_gain(units, pad(:riff), 0.5)
}

test "another kind whose fade has ended doesn't hold a unit back" {
  var units = swelling(96_000)
  delete_all(edit units, 4800)
  play(edit units, alone("pad", :riff, fade_in: 0))
  expect has_gain(units, pad(:riff), 1.0)
}

test "how far the old unit had risen doesn't change how its replacement comes in" {
  own: Frames = each(0, 96_000)
  var units = swelling(each(0, 48_000, 96_000))
  is_swap = each(false, true)
  if not is_swap { delete_all(edit units, 2400) }
  play(edit units, alone("pad", :riff, fade_in: own))
  length = if is_swap { 4800 } else { max(own, 2400) }
  expect has_gain(units, pad(:riff), 0.5, frame: length / 2)
}

test "no run of lengths restarts a playing unit or disturbs its gain" (
  first: Frames?,
  later: List<(Frames?, u16)>,
) {
  var edited = silence()
  play(edit edited, alone("pad", :drone, fade_in: first))
  mark(edit edited)
  var untouched = copy edited
  for (fade_in, frames) in later {
    play(edit edited, alone("pad", :drone, fade_in: fade_in), frames)
    untouched.advance(frames)
    expect is_marked(edited, pad())
      and edited.voice(pad())?.gain(0) == untouched.voice(pad())?.gain(0)
  }
}

// At each edit, the pad is of this kind or is left out, and has a riff inside it and one beside it.
// As anything but a drone, it has the fade-in `own`. Returns the gains of all but the drone.
fn gains_around_drone(
  edits: [(Kind?, Frames)],
  drone_fade_in: Frames?,
  own: Frames?,
) -> List<F32?> {
  var units = silence(), gains = List<F32?>()
  for (kind, frames) in edits {
    var patch = Patch<Kind>.new(), others = List<UnitId>()
    if kind is some(sound) {
      fade_in = if sound is :drone { drone_fade_in } else { own }
      inside = patch.add(sound, name: "pad", fade_in: fade_in)
      others = [pad(:riff), pad(:filter), patch.add(:riff, inside: inside), patch.add(:riff)]
    }

    play(edit units, patch, frames)
    for id in others { gains.push(units.voice(id)?.gain(0)) }
  }

  gains
}

test "one unit's length never changes the gains of those in, beside or in place of it" {
  var rng = random.new(1)
  waits = each(2, 600, 6000)
  kinds: List<Kind> = [:drone, :riff, :filter]
  edits = List.filled_by(200, _ => (kinds.get(rng.below(4)), Frames(rng.below(waits))))
  own: Frames? = each(none, some(0), some(3000), some(96_000))
  expect gains_around_drone(edits, each(0, 96_000), own) == gains_around_drone(edits, none, own)
}
