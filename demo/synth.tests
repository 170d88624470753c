// The synthesizer's tests listen to the samples, so they try the package's rules as a performer
// would hear them. This file has the helpers that they all share, and then the mixer's tests. Each
// part's tests are beside it.

import legato { Capacity, Frames, UnitId }
import random

// Sounds

fn drone(pitch: Int) -> Unit { :drone(Drone { pitch }) }
fn riff(pitches: [Int], note_frames: Int) -> Unit { :pluck(Pluck { pitches, note_frames }) }
fn filter(cutoff_hz: F64) -> Unit { :lowpass(Lowpass { cutoff_hz }) }
fn echo(delay_frames: Int, feedback: F32) -> Unit { :echo(Echo { delay_frames, feedback }) }

const bass_riff = riff([45, 52, 48, 55], 6000)
const open_filter = filter(F64.infinity())
const short_echo = echo(300, 0.5)
const long_echo = echo(18_000, 0.5)

// Patches

// Declares up to two effects, "space" and then "tone" inside it. Returns the innermost.
fn add_effects(edit patch: Patch<Unit>, effects: [Unit], fade_in: Frames? = none) -> UnitId? {
  var inside: UnitId? = none
  for depth, effect in effects {
    inside = patch.add(effect, ["space", "tone"][depth], inside, fade_in)
  }

  inside
}

// Sources that never move, inside the effects. Each has an ordinary name, made from its settings.
fn sources_in(effects: [Unit], sources: [Unit], fade_in: Frames? = none) -> Patch<Unit> {
  var patch = Patch<Unit>.new()
  inside = add_effects(edit patch, effects)
  for source in sources { _ = patch.add(source, "{source}", inside, fade_in) }
  patch
}

// One source inside the effects. It has the global name "bass", so it carries on whatever they are.
fn bass_in(
  effects: [Unit],
  source: Unit = drone(45),
  fade_in: Frames? = none,
  effects_fade_in: Frames? = none,
) -> Patch<Unit> {
  var patch = Patch<Unit>.new()
  _ = patch.add_global(source, "bass", add_effects(edit patch, effects, effects_fade_in), fade_in)
  patch
}

const hush = Patch<Unit>.new()

// Playing

const second = sample_rate / block_size  // In blocks

// Each patch, and how many blocks it's played for.
type SetList = [(Patch<Unit>, Int)]

fn Synth.listen(edit self, blocks: Int) -> List<F32> {
  var samples = List<F32>()
  for _ in 0..blocks { samples.extend(@next_block()) }
  samples
}

fn Synth.perform(edit self, set: SetList) -> ignorable List<F32> {
  var heard = List<F32>()
  for (patch, blocks) in set {
    @evaluate(patch)
    heard.append(@listen(blocks))
  }

  heard
}

// What a new synthesizer plays.
fn perform(set: SetList, capacity: Capacity = 16) -> List<F32> {
  var synth = Synth.new(capacity)
  synth.perform(set)
}

// A new synthesizer, once it has played the set.
fn synth_after(set: SetList, capacity: Capacity = 16) -> Synth {
  var synth = Synth.new(capacity)
  synth.perform(set)
  synth
}

// One note at full gain, from a riff that's never edited.
fn plain_note(pitch: Int, frames: Int) -> List<F32> {
  from = frames * 12_000.ceil_div(frames)
  heard = perform([(bass_in([], riff([pitch], frames)), (from + frames).ceil_div(block_size))])
  copy heard[from..from + frames]
}

// Listening

// A step of this much between two samples is a click. The tests' low drones each move by about
// 0.004 a frame at most, and a cut would jump by up to 0.15.
const click: F32 = 0.016

fn minus(samples: [F32], others: [F32]) -> List<F32> {
  require samples.size == others.size

  List.filled_by(samples.size, at => samples[at] - others[at])
}

fn is_close(heard: [F32], expected: [F32]) -> Bool {
  minus(heard, expected).all(gap => gap.abs() < 0.00001)
}

fn is_loud(samples: [F32]) -> Bool { samples.any(sample => sample > 0.1) }
fn peak(samples: [F32]) -> F32 { samples.map(sample => sample.abs()).max() else 0.0 }

fn largest_step(samples: [F32]) -> F32 {
  var largest: F32 = 0.0
  for at in 1..samples.size {
    largest = max(largest, (samples[at] - samples[at - 1]).abs())
  }

  largest
}

// Silence has no click either, so there has to be something to hear.
fn expect_no_click(samples: [F32]) {
  expect is_loud(samples) and samples.all(sample => sample.is_finite())
  expect largest_step(samples) < click
}

// Random sets

// These sounds are so low and gentle that no step of their own is as large as a click.
fn random_pitch(edit rng: random.Rng) -> Int { 21 + rng.below(13) }

fn random_source(edit rng: random.Rng) -> Unit {
  if rng.below(3) == 0 { return drone(random_pitch(edit rng)) }
  riff(List.filled_by(1 + rng.below(4), _ => random_pitch(edit rng)), 600 + rng.below(12_000))
}

fn random_effect(edit rng: random.Rng) -> Unit {
  if rng.below(3) == 0 {
    return filter([5.0, 100.0, 8000.0, F64.infinity()][rng.below(4)])
  }

  echo([1, 300, 5000, 18_000][rng.below(4)], F32(1.2 * rng.float() - 0.6))
}

// A number of blocks that's below 3, `middle` or 200.
fn random_wait(edit rng: random.Rng, middle: Int = 20) -> Int {
  rng.below([3, middle, 200][rng.below(3)])
}

// Some edits have no block between them, and some come just before or after a fade ends.
fn awkward_wait(edit rng: random.Rng) -> Int { [0, 0, 1, 10, 46, 93, 94, 150][rng.below(8)] }

// The mixer

const two_drones = [drone(33), drone(40)]

fn two_drones_in_an_echo() -> Synth {
  synth_after([(sources_in([short_echo], two_drones), 100)], capacity: 4)
}

test "neither reordering nor a refused edit changes a single sample" {
  var edited = two_drones_in_an_echo(), untouched = two_drones_in_an_echo()
  edited.evaluate(sources_in([short_echo], two_drones.reversed()))
  too_many = sources_in([short_echo], [drone(33), drone(45), drone(47)])
  expect edited.evaluate(too_many) fails legato.NoRoom { .. }
  heard = edited.listen(20)
  expect heard == untouched.listen(20) and is_loud(heard)
}

test "removing, adding or replacing a unit makes no click" {
  next = each(
    sources_in([short_echo], [drone(33)]),
    sources_in([short_echo], [drone(33), drone(40), drone(28)]),
    sources_in([filter(800.0)], two_drones),
    hush,
  )

  set = [(sources_in([short_echo], two_drones), each(101, 102, 103)), (next, 100)]
  expect_no_click(perform(set, capacity: 4))
}

test "an empty patch is silent once the fade has ended" {
  var synth = two_drones_in_an_echo()
  expect is_loud(synth.perform([(hush, 94)]))
  expect synth.listen(1).all(sample => sample == 0.0)
}

test "a filter and the shortest echoes can replace one another" {
  var synth = two_drones_in_an_echo()
  synth.perform([(sources_in([filter(800.0)], two_drones), 100)])
  synth.evaluate(sources_in([echo(each(1, 2), 0.5)], two_drones))
  expect synth.units.size() == 4 and is_loud(synth.listen(100))
}

test "a riff that's moved into an open filter goes on as if it hadn't been" {
  heard = perform([(bass_in([], bass_riff), 117), (bass_in([open_filter], bass_riff), 400)])
  untouched = perform([(bass_in([], bass_riff), 517)])
  moved = 117 * block_size
  expect heard[..moved] == untouched[..moved]
  expect is_close(heard[moved + 12_000..], untouched[moved + 12_000..])
}

test "a drone neither clicks nor drops out as a filter is put around it and taken away" {
  heard = perform([(bass_in([]), 149), (bass_in([open_filter]), 200), (bass_in([]), 200)])
  expect_no_click(heard)
  for at in 149 * block_size..=heard.size - 440 { expect is_loud(heard[at..at + 440]) }
}

test "no run of moves makes a click, however they're timed" {
  var rng = random.new(each(0..8))
  source = random_source(edit rng)
  set = List.filled_by(60, _ => {
    effects = List.filled_by(rng.below(3), _ => random_effect(edit rng))
    (bass_in(effects, source), random_wait(edit rng))
  })

  expect_no_click(perform(set, capacity: 32))
}
