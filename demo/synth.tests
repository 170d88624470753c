// The synthesizer's tests listen to the samples, so they try the package's rules as a performer
// would hear them. This file has the helpers that they all share, and then the mixer's tests. Each
// part's tests are beside it.

import legato { Frames }
import random

const second = sample_rate / block_size  // In blocks

fn drone(pitch: Int) -> Unit { :drone(Drone { pitch }) }

fn riff(pitches: [Int], note_frames: Int) -> Unit { :pluck(Pluck { pitches, note_frames }) }

fn filter(cutoff_hz: F64) -> Unit { :lowpass(Lowpass { cutoff_hz }) }

fn echo(delay_frames: Int, feedback: F32) -> Unit { :echo(Echo { delay_frames, feedback }) }

const short_echo: Unit = :echo(Echo { delay_frames: 300, feedback: 0.5 })

fn bass_riff() -> Unit { riff([45, 52, 48, 55], 6000) }

fn only(unit: Unit) -> Patch<Unit> {
  var patch = Patch<Unit>.new()
  _ = patch.add(unit)
  patch
}

fn drones(pitches: [Int], effect: Unit = short_echo) -> Patch<Unit> {
  var patch = Patch<Unit>.new()
  space = patch.add(effect, name: "space")
  for pitch in pitches {
    _ = patch.add(:drone(Drone { pitch }), name: "{pitch}", inside: space)
  }

  patch
}

// The source is named "bass", and is inside these effects, from the outermost in.
fn bass_in(effects: [Unit], source: Unit, effects_fade_in: Frames? = none) -> Patch<Unit> {
  var patch = Patch<Unit>.new(), inside: legato.UnitId? = none
  for effect in effects {
    inside = patch.add(effect, name: "space", inside, fade_in: effects_fade_in)
  }

  _ = patch.add_global(source, "bass", inside)
  patch
}

fn drone_with(fade_in: Frames) -> Patch<Unit> {
  var patch = Patch<Unit>.new()
  _ = patch.add(drone(45), name: "bass", fade_in: fade_in)
  patch
}

fn playing(patch: Patch<Unit>) -> Synth {
  var synth = Synth.new(16)
  synth.evaluate(patch)
  synth
}

fn Synth.listen(edit self, blocks: Int) -> List<F32> {
  var samples = List<F32>()
  for _ in 0..blocks { samples.extend(@next_block()) }
  samples
}

// Makes an edit, and returns what the performer is told if it's refused.
fn Synth.refusal(edit self, patch: Patch<Unit>) -> Text? {
  @evaluate(patch) catch refused { return "{refused}" }
  none
}

// Plays each patch for its number of blocks.
fn perform(set: [(Patch<Unit>, Int)]) -> List<F32> {
  var synth = Synth.new(16), heard = List<F32>()
  for (patch, blocks) in set {
    synth.evaluate(patch)
    heard.append(synth.listen(blocks))
  }

  heard
}

// One note at full gain, from a riff that's never edited.
fn plain_note(pitch: Int, frames: Int) -> List<F32> {
  from = frames * 12_000.ceil_div(frames)
  var synth = playing(only(riff([pitch], frames)))
  copy synth.listen((from + frames).ceil_div(block_size))[from..from + frames]
}

fn minus(samples: [F32], others: [F32]) -> List<F32> {
  require samples.size == others.size

  List.filled_by(samples.size, at => samples[at] - others[at])
}

fn is_silent(samples: [F32]) -> Bool { samples.all(sample => sample.abs() < 0.00001) }

fn is_close(heard: [F32], expected: [F32]) -> Bool { is_silent(minus(heard, expected)) }

fn largest_step(samples: [F32]) -> F32 {
  var largest: F32 = 0.0
  for at in 1..samples.size {
    largest = max(largest, (samples[at] - samples[at - 1]).abs())
  }

  largest
}

fn expect_smooth_change(from: Unit, to: Unit, after_blocks: Int) {
  var synth = playing(drones([45], effect: from))
  var heard = synth.listen(after_blocks)
  synth.evaluate(drones([45], effect: to))
  heard.append(synth.listen(200))
  expect largest_step(heard) <= 0.016
}

// These sounds are so low and gentle that only a click can move them by 0.016 in a frame.
fn random_pitch(edit rng: random.Rng) -> Int { 21 + rng.below(13) }

fn random_source(edit rng: random.Rng) -> Unit {
  if rng.below(3) == 0 { return :drone(Drone { pitch: random_pitch(edit rng) }) }
  riff(List.filled_by(1 + rng.below(4), _ => random_pitch(edit rng)), 600 + rng.below(12_000))
}

fn random_effect(edit rng: random.Rng) -> Unit {
  if rng.below(3) == 0 {
    return filter([5.0, 100.0, 8000.0, F64.infinity()][rng.below(4)])
  }

  echo([1, 300, 5000, 18_000][rng.below(4)], F32(1.2 * rng.float() - 0.6))
}

// Some edits have no block between them, and some come just before or after a fade ends.
fn random_blocks(edit rng: random.Rng) -> Int { [0, 0, 1, 10, 46, 93, 94, 150][rng.below(8)] }

fn two_drones() -> Synth {
  var synth = Synth.new(4)
  synth.evaluate(drones([33, 40]))
  _ = synth.listen(100)
  synth
}

test "neither reordering nor a refused edit changes a single sample" {
  var edited = two_drones(), untouched = two_drones()
  edited.evaluate(drones([40, 33]))
  expect edited.evaluate(drones([33, 45, 47])) fails legato.NoRoom { .. }
  heard = edited.listen(20)
  expect heard == untouched.listen(20) and heard.any(sample => sample > 0.1)
}

test "removing, adding or replacing a unit makes no click" {
  var synth = two_drones()
  var heard = synth.listen(each(1, 2, 3))
  filtered = drones([33, 40], effect: :lowpass(Lowpass { cutoff_hz: 800.0 }))
  synth.evaluate(each(drones([33]), drones([33, 40, 28]), filtered, Patch<Unit>.new()))
  heard.append(synth.listen(100))

  // Each of these low drones moves by at most 0.004 a frame, and a cut would jump by up to 0.15.
  for at in 1..heard.size { expect (heard[at] - heard[at - 1]).abs() < 0.016 }
}

test "an empty patch is silent once the fade has ended" {
  var synth = two_drones()
  synth.evaluate(Patch.new())
  expect synth.listen(94).any(sample => sample > 0.1)
  expect synth.listen(1).all(sample => sample == 0.0)
}

test "a filter and the shortest echoes can replace one another" {
  var synth = two_drones()
  synth.evaluate(drones([33, 40], effect: :lowpass(Lowpass { cutoff_hz: 800.0 })))
  _ = synth.listen(100)
  synth.evaluate(drones([33, 40], effect: :echo(Echo { delay_frames: each(1, 2), feedback: 0.5 })))
  expect synth.units.size() == 4 and synth.listen(100).any(sample => sample > 0.1)
}

test "a riff that's moved into an open filter goes on as if it hadn't been" {
  bass = riff([45, 52, 48, 55], 6000)
  var edited = playing(bass_in([], bass)), untouched = playing(bass_in([], bass))
  expect edited.listen(117) == untouched.listen(117)
  edited.evaluate(bass_in([filter(F64.infinity())], bass))
  (heard, expected) = (edited.listen(400), untouched.listen(400))
  for at in 12_000..heard.size { expect (heard[at] - expected[at]).abs() <= 0.00001 }
}

test "a drone neither clicks nor drops out as a filter is put around it and taken away" {
  bass = drone(45)
  var synth = playing(bass_in([], bass))
  before = synth.listen(149)
  synth.evaluate(bass_in([filter(F64.infinity())], bass))
  var heard = synth.listen(200)
  synth.evaluate(bass_in([], bass))
  heard.append(synth.listen(200))
  expect largest_step(before + heard) <= 0.016
  for at in 0..=heard.size - 440 { expect heard[at..at + 440].any(sample => sample > 0.1) }
}

test "no run of moves makes a click, however they're timed" {
  var rng = random.new(each(0..8)), synth = Synth.new(32), heard = List<F32>()
  source = random_source(edit rng)
  for _ in 0..60 {
    synth.evaluate(bass_in(List.filled_by(rng.below(3), _ => random_effect(edit rng)), source))
    heard.append(synth.listen(rng.below([3, 20, 200][rng.below(3)])))
  }

  expect largest_step(heard) <= 0.016 and heard.any(sample => sample > 0.1)
}
