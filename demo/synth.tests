// These listen to the samples, so they try the package's rules as a performer would hear them.

import legato { Frames }
import random

const short_echo: Unit = :echo(Echo { delay_frames: 300, feedback: 0.5 })

fn drones(pitches: [Int], effect: Unit = short_echo) -> Patch<Unit> {
  var patch = Patch<Unit>.new()
  space = patch.add(effect, name: "space")
  for pitch in pitches {
    _ = patch.add(:drone(Drone { pitch }), name: "{pitch}", inside: space)
  }

  patch
}

fn Synth.listen(edit self, blocks: Int) -> List<F32> {
  var samples = List<F32>()
  for _ in 0..blocks { samples.extend(@next_block()) }
  samples
}

fn two_drones() -> Synth {
  var synth = Synth.new(4)
  synth.evaluate(drones([33, 40]))
  _ = synth.listen(100)
  synth
}

test "neither reordering nor a refused edit changes a single sample" {
  var edited = two_drones(), untouched = two_drones()
  edited.evaluate(drones([40, 33]))
  expect edited.evaluate(drones([33, 45, 47])) fails legato.NoRoom { .. }
  heard = edited.listen(20)
  expect heard == untouched.listen(20) and heard.any(sample => sample > 0.1)
}

test "removing, adding or replacing a unit makes no click" {
  var synth = two_drones()
  var heard = synth.listen(each(1, 2, 3))
  filtered = drones([33, 40], effect: :lowpass(Lowpass { cutoff_hz: 800.0 }))
  synth.evaluate(each(drones([33]), drones([33, 40, 28]), filtered, Patch<Unit>.new()))
  heard.append(synth.listen(100))

  // Each of these low drones moves by at most 0.004 a frame, and a cut would jump by up to 0.15.
  for at in 1..heard.size { expect (heard[at] - heard[at - 1]).abs() < 0.016 }
}

test "an empty patch is silent once the fade has ended" {
  var synth = two_drones()
  synth.evaluate(Patch.new())
  expect synth.listen(94).any(sample => sample > 0.1)
  expect synth.listen(1).all(sample => sample == 0.0)
}

test "a filter and the shortest echoes can replace one another" {
  var synth = two_drones()
  synth.evaluate(drones([33, 40], effect: :lowpass(Lowpass { cutoff_hz: 800.0 })))
  _ = synth.listen(100)
  synth.evaluate(drones([33, 40], effect: :echo(Echo { delay_frames: each(1, 2), feedback: 0.5 })))
  expect synth.units.size() == 4 and synth.listen(100).any(sample => sample > 0.1)
}

fn only(unit: Unit) -> Patch<Unit> {
  var patch = Patch<Unit>.new()
  _ = patch.add(unit)
  patch
}

fn playing(patch: Patch<Unit>) -> Synth {
  var synth = Synth.new(16)
  synth.evaluate(patch)
  synth
}

fn drone(pitch: Int) -> Unit { :drone(Drone { pitch }) }
fn riff(pitches: [Int], note_frames: Int) -> Unit { :pluck(Pluck { pitches, note_frames }) }
fn filter(cutoff_hz: F64) -> Unit { :lowpass(Lowpass { cutoff_hz }) }
fn echo(delay_frames: Int, feedback: F32) -> Unit { :echo(Echo { delay_frames, feedback }) }

fn largest_step(samples: [F32]) -> F32 {
  var largest: F32 = 0.0
  for at in 1..samples.size {
    largest = max(largest, (samples[at] - samples[at - 1]).abs())
  }

  largest
}

// One note at full gain, from a riff that's never edited.
fn plain_note(pitch: Int, frames: Int) -> List<F32> {
  from = frames * 12_000.ceil_div(frames)
  var synth = playing(only(riff([pitch], frames)))
  copy synth.listen((from + frames).ceil_div(block_size))[from..from + frames]
}

test "a sounding note finishes as it began, and the next ones follow the new riff" {
  var edited = playing(only(riff([45], 6000))), untouched = playing(only(riff([45], 6000)))
  var heard = edited.listen(100)
  edited.evaluate(only(riff([48, 50, 52, 55], 12_000)))
  heard.append(edited.listen(230))
  expect heard[..18_000] == untouched.listen(141)[..18_000]
  expect heard[18_000..30_000] == plain_note(55, 12_000)
  expect heard[30_000..42_000] == plain_note(48, 12_000)
}

fn expect_smooth_change(from: Unit, to: Unit, after_blocks: Int) {
  var synth = playing(drones([45], effect: from))
  var heard = synth.listen(after_blocks)
  synth.evaluate(drones([45], effect: to))
  heard.append(synth.listen(200))
  expect largest_step(heard) <= 0.016
}

test "changing an echo's feedback makes no click" {
  expect_smooth_change(echo(300, 0.2), echo(300, 0.8), after_blocks: 105)
}

test "changing a filter's cutoff makes no click" {
  expect_smooth_change(filter(100.0), filter(8000.0), after_blocks: 123)
}

test "changing an echo's delay makes no click, even when its first repeat arrives" {
  expect_smooth_change(echo(300, 0.5), echo(18_000, 0.5), after_blocks: 123)
}

// These sounds are so low and gentle that only a click can move them by 0.016 in a frame.
fn random_pitch(edit rng: random.Rng) -> Int { 21 + rng.below(13) }

fn random_source(edit rng: random.Rng) -> Unit {
  if rng.below(3) == 0 { return :drone(Drone { pitch: random_pitch(edit rng) }) }
  riff(List.filled_by(1 + rng.below(4), _ => random_pitch(edit rng)), 600 + rng.below(12_000))
}

fn random_effect(edit rng: random.Rng) -> Unit {
  if rng.below(3) == 0 {
    return filter([5.0, 100.0, 8000.0, F64.infinity()][rng.below(4)])
  }

  echo([1, 300, 5000, 18_000][rng.below(4)], F32(1.2 * rng.float() - 0.6))
}

test "no run of changes makes a click, however they're timed" {
  var rng = random.new(each(0..8)), synth = Synth.new(8), heard = List<F32>()
  for _ in 0..60 {
    var patch = Patch<Unit>.new()
    space = patch.add(random_effect(edit rng))
    _ = patch.add(random_source(edit rng), inside: space)
    synth.evaluate(patch)
    heard.append(synth.listen(rng.below([3, 20, 200][rng.below(3)])))
  }

  expect largest_step(heard) <= 0.016 and heard.any(sample => sample > 0.1)
}

test "a riff that's changed just as a note is due plays that note the new way" {
  var synth = playing(only(riff([45], 6400)))
  _ = synth.listen(100)
  synth.evaluate(only(riff([48, 50, 52], 3200)))
  expect synth.listen(50) == plain_note(52, 3200) + plain_note(48, 3200)
}

// An effect whose setting can be worked out from its samples. Its input is 0, 1, 0, 1 and so on.
type Probe { state: State, frame: Int = 0, last: F32 = 0.0 }

// Plays for this many frames, and returns the last one's feedback, or its cutoff in kHz.
fn Probe.setting_after(edit self, effect: Unit, frames: Int) -> F64 {
  var setting = 0.0
  for _ in 0..frames {
    input = F32(@frame % 2)
    output = next_sample(effect, edit @state, input)
    setting = if effect is :echo(_) {
      F64((output - input) / @last)
    } else {
      -F64((input - output) / (input - @last)).ln() * F64(sample_rate) / tau / 1000.0
    }

    @frame += 1
    @last = output
  }

  setting
}

test "a setting starts as declared, and glides from wherever it is within 2,400 frames" {
  (low, high) = each((echo(1, 0.2), echo(1, 0.8)), (filter(200.0), filter(800.0)))
  var probe = Probe { state: start(low) }
  expect (probe.setting_after(low, 3) - 0.2).abs() < 1e-4

  halfway = probe.setting_after(high, 1200)
  expect 0.4 < halfway < 0.6
  expect (probe.setting_after(low, 1) - halfway).abs() < 1e-3
  expect (probe.setting_after(low, 2399) - 0.2).abs() < 1e-4
  expect (probe.setting_after(high, 2400) - 0.8).abs() < 1e-4
  expect (probe.setting_after(high, 5000) - 0.8).abs() < 1e-4
}

fn start_after(effect: Unit, input: [F32]) -> State {
  var state = start(effect)
  if edit state is :tape(tape) { tape.begin_after(input) }
  state
}

test "an echo that starts in silence repeats even the first frames in full" {
  var state = start_after(echo(2, 0.5), [0.0])
  inputs: List<F32> = [0.0, 1.0, 0.0, 0.0]
  expect inputs.map(input => next_sample(echo(2, 0.5), edit state, input)) == [0.0, 1.0, 0.0, 0.5]
}

test "an echo that starts on a sound records all of it after 2,400 frames" {
  var state = start_after(echo(3000, 0.5), [1.0])
  heard = List.filled_by(6000, _ => next_sample(echo(3000, 0.5), edit state, 1.0))
  expect heard[3000] < 1.001 and heard[5400..].all(sample => sample == 1.5)
}

// The source is named "bass", and is inside these effects, from the outermost in.
fn bass_in(effects: [Unit], source: Unit, effects_fade_in: Frames? = none) -> Patch<Unit> {
  var patch = Patch<Unit>.new(), inside: legato.UnitId? = none
  for effect in effects {
    inside = patch.add(effect, name: "space", inside, fade_in: effects_fade_in)
  }

  _ = patch.add_global(source, "bass", inside)
  patch
}

test "a riff that's moved into an open filter goes on as if it hadn't been" {
  bass = riff([45, 52, 48, 55], 6000)
  var edited = playing(bass_in([], bass)), untouched = playing(bass_in([], bass))
  expect edited.listen(117) == untouched.listen(117)
  edited.evaluate(bass_in([filter(F64.infinity())], bass))
  (heard, expected) = (edited.listen(400), untouched.listen(400))
  for at in 12_000..heard.size { expect (heard[at] - expected[at]).abs() <= 0.00001 }
}

test "a drone neither clicks nor drops out as a filter is put around it and taken away" {
  bass = drone(45)
  var synth = playing(bass_in([], bass))
  before = synth.listen(149)
  synth.evaluate(bass_in([filter(F64.infinity())], bass))
  var heard = synth.listen(200)
  synth.evaluate(bass_in([], bass))
  heard.append(synth.listen(200))
  expect largest_step(before + heard) <= 0.016
  for at in 0..=heard.size - 440 { expect heard[at..at + 440].any(sample => sample > 0.1) }
}

test "no run of moves makes a click, however they're timed" {
  var rng = random.new(each(0..8)), synth = Synth.new(32), heard = List<F32>()
  source = random_source(edit rng)
  for _ in 0..60 {
    synth.evaluate(bass_in(List.filled_by(rng.below(3), _ => random_effect(edit rng)), source))
    heard.append(synth.listen(rng.below([3, 20, 200][rng.below(3)])))
  }

  expect largest_step(heard) <= 0.016 and heard.any(sample => sample > 0.1)
}

test "a riff with a fade-in of 0 plays its first note in full" {
  var patch = Patch<Unit>.new()
  _ = patch.add(riff([45, 52, 48, 55], 6000), fade_in: 0)
  var synth = playing(patch)
  heard = synth.listen(235)
  for at in 0..6000 { expect (heard[at] - heard[24_000 + at]).abs() <= 0.00001 }
  expect heard[..6000].any(sample => sample.abs() > 0.2)
}

test "moving a drone back into fading filters makes no click, however short their fade-in is" {
  bass = drone(45)
  filters = List.filled(each(1, 2), filter(F64.infinity()))
  wrapped = bass_in(filters, bass, effects_fade_in: each(0, 2, 1000))
  var synth = playing(wrapped)
  var heard = synth.listen(100)
  synth.evaluate(bass_in([], bass))
  heard.append(synth.listen(each(20, 47, 48)))
  synth.evaluate(wrapped)
  heard.append(synth.listen(100))
  expect largest_step(heard) <= 0.016
}

test "no run of moves makes a click, whatever fade-ins the effects have" {
  var rng = random.new(each(0..8)), synth = Synth.new(32), heard = List<F32>()
  source = random_source(edit rng)
  effects = List.filled_by(2, _ => random_effect(edit rng))
  for _ in 0..60 {
    around = List.filled_by(rng.below(3), _ => effects[rng.below(2)])
    synth.evaluate(bass_in(around, source, effects_fade_in: [0, 0, 300, 48_000][rng.below(4)]))
    heard.append(synth.listen(rng.below([3, 60, 200][rng.below(3)])))
  }

  expect largest_step(heard) <= 0.016 and heard.any(sample => sample > 0.1)
}

test "a new filter with a fade-in of 0 passes all of a sound that moves into it" {
  bass = drone(45)
  var edited = playing(bass_in([], bass)), untouched = playing(bass_in([], bass))
  expect edited.listen(100) == untouched.listen(100)
  edited.evaluate(bass_in([filter(F64.infinity())], bass, effects_fade_in: 0))
  (heard, expected) = (edited.listen(100), untouched.listen(100))
  for at, sample in heard { expect (sample - expected[at]).abs() <= 0.00001 }
}

test "with nothing moving, a filter and a riff that return with a fade-in of 0 take 2,400 frames" {
  var patch = Patch<Unit>.new()
  _ = patch.add(riff([45], 6000), inside: patch.add(filter(F64.infinity()), fade_in: 0), fade_in: 0)
  var edited = playing(patch), untouched = playing(patch)
  edited.evaluate(Patch.new())
  expect edited.listen(47) != untouched.listen(47)
  edited.evaluate(patch)
  (heard, expected) = (edited.listen(40), untouched.listen(40))
  expect not is_close(heard[2000..2400], expected[2000..2400])
  expect is_close(heard[2400..], expected[2400..])
}

test "a new filter makes no click where a moving drone still has a share" {
  bass = drone(45)
  wrapped = bass_in([filter(F64.infinity())], bass, effects_fade_in: 0)
  var synth = playing(wrapped)
  _ = synth.listen(100)

  // The drone comes back at the top, so its share of the filter outlasts the filter.
  synth.evaluate(Patch.new())
  _ = synth.listen(47)
  synth.evaluate(bass_in([], bass))
  var heard = synth.listen(each(48, 49, 50))
  expect synth.units.size() == 1
  synth.evaluate(wrapped)
  heard.append(synth.listen(100))
  expect largest_step(heard) <= 0.016
}

const second = sample_rate / block_size  // In blocks

fn minus(samples: [F32], others: [F32]) -> List<F32> {
  require samples.size == others.size

  List.filled_by(samples.size, at => samples[at] - others[at])
}

fn is_silent(samples: [F32]) -> Bool { samples.all(sample => sample.abs() < 0.00001) }
fn is_close(heard: [F32], expected: [F32]) -> Bool { is_silent(minus(heard, expected)) }

// Makes an edit, and returns what the performer is told if it's refused.
fn Synth.refusal(edit self, patch: Patch<Unit>) -> Text? {
  @evaluate(patch) catch refused { return "{refused}" }
  none
}

fn beside_other(effect: Unit) -> Patch<Unit> {
  var patch = drones([45], effect)
  _ = patch.add(drone(57), name: "other")
  patch
}

test "an edit with a mistyped feedback or cutoff is refused whole, and says why" {
  (good, mistyped, message) = each(
    (short_echo, echo(300, 5.0), "a feedback must be from -1 to 1, and this one is 5"),
    (short_echo, echo(300, 1.1), "a feedback must be from -1 to 1, and this one is 1.1"),
    (short_echo, echo(300, -5.0), "a feedback must be from -1 to 1, and this one is -5"),
    (short_echo, echo(300, F32.nan()), "a feedback must be from -1 to 1, and this one is NaN"),
    (filter(400.0), filter(-400.0), "a cutoff must be from 0 to infinity, and this one is -400"),
    (filter(400.0), filter(F64.nan()), "a cutoff must be from 0 to infinity, and this one is NaN"),
  )

  var edited = playing(beside_other(good)), untouched = playing(beside_other(good))
  expect edited.listen(200) == untouched.listen(200)
  expect edited.refusal(drones([45], effect: mistyped)) == message
  expect edited.listen(second) == untouched.listen(second)
}

test "the mix comes back from a feedback or a cutoff at the end of its range" {
  (usual, extreme, blocks) = each(
    (short_echo, echo(300, 1.0), 10 * second),
    (short_echo, echo(300, -1.0), 10 * second),
    (filter(400.0), filter(0.0), second),
    (filter(400.0), filter(F64.infinity()), second),
  )

  var edited = playing(beside_other(usual)), untouched = playing(beside_other(usual))
  _ = edited.listen(200)
  edited.evaluate(beside_other(extreme))
  _ = edited.listen(blocks)
  edited.evaluate(beside_other(usual))
  _ = edited.listen(2 * second)
  _ = untouched.listen(200 + blocks + 2 * second)
  expect is_close(edited.listen(second), untouched.listen(second))
}

test "an edit with a mistyped pitch is refused, and says why" {
  (mistyped, pitch) =
    each((drone(440), 440), (drone(128), 128), (drone(-1), -1), (riff([45, 20_000], 6000), 20_000))

  var edited = playing(bass_in([], drone(45))), untouched = playing(bass_in([], drone(45)))
  expect edited.listen(575) == untouched.listen(575)
  message = edited.refusal(bass_in([], mistyped))
  expect message == "a pitch must be from 0 to 127, and this one is {pitch}"
  expect edited.listen(second) == untouched.listen(second)
}

// Listens to a drone for a second, and counts its peaks.
fn Synth.hertz(edit self) -> Int {
  heard = @listen(second + 1)
  var peaks = 0
  for at in 0..sample_rate { peaks += Int(heard[at] < 0.1 <= heard[at + 1]) }
  peaks
}

test "a drone is back in tune after the lowest or the highest pitch" {
  var synth = playing(bass_in([], drone(45)))
  _ = synth.listen(575)
  synth.evaluate(bass_in([], drone(each(0, 127))))
  _ = synth.listen(5 * second)
  synth.evaluate(bass_in([], drone(45)))
  expect synth.hertz() == 110
}

// Any number that a performer could type for a setting.
type Typed = feedback(F32) | cutoff(F64) | drone_pitch(Int) | riff_pitch(Int)

// The ranges that README.md gives.
fn Typed.is_in_range(self) -> Bool {
  match self {
    :feedback(feedback) => feedback.abs() <= 1.0
    :cutoff(hertz) => not hertz.is_nan() and not (hertz < 0.0)
    :drone_pitch(pitch) | :riff_pitch(pitch) => pitch is 0..=127
  }
}

// A source, inside an echo, inside a filter. All the other settings are sensible.
fn patch_with(typed: Typed?) -> Patch<Unit> {
  var source = drone(45), inner = echo(30, 0.5), outer = filter(400.0)
  match typed {
    none => {}
    some(:feedback(feedback)) => inner = echo(30, feedback)
    some(:cutoff(hertz)) => outer = filter(hertz)
    some(:drone_pitch(pitch)) => source = drone(pitch)
    some(:riff_pitch(pitch)) => source = riff([52, pitch], 600)
  }

  bass_in([outer, inner], source)
}

fn expect_no_lasting_harm(typed: Typed) {
  var edited = playing(patch_with(none)), untouched = playing(patch_with(none))
  expect edited.listen(10) == untouched.listen(10)
  is_refused = edited.refusal(patch_with(typed)) is not none
  heard = edited.listen(100)
  expect heard.all(sample => sample.is_finite())
  if is_refused { expect heard == untouched.listen(100) }

  // Once it's corrected, the drone is back, and in tune.
  edited.evaluate(bass_in([], drone(45)))
  _ = edited.listen(100)
  expect edited.hertz() == 110
  expect is_refused == not typed.is_in_range()
}

test "whatever is typed for a setting, it's refused or does no lasting harm" (typed: Typed) {
  expect_no_lasting_harm(typed)
}

test "that holds at the very ends of the ranges, and of the numbers" {
  expect_no_lasting_harm(match each(0..4) {
    0 => :feedback(each(F32(1), -1.0) * each(F32(1), 1.0000001, F32.infinity(), F32.nan()))
    1 => :cutoff(each(1.0, -1.0) * each(0.0, 1e-300, F64.max_value(), F64.infinity(), F64.nan()))
    2 => :drone_pitch(each(Int.min_value(), -1, 0, 127, 128, Int.max_value()))
    else => :riff_pitch(each(Int.min_value(), -1, 0, 127, 128, Int.max_value()))
  })
}

// Plays each patch for its number of blocks.
fn perform(set: [(Patch<Unit>, Int)]) -> List<F32> {
  var synth = Synth.new(16), heard = List<F32>()
  for (patch, blocks) in set {
    synth.evaluate(patch)
    heard.append(synth.listen(blocks))
  }

  heard
}

test "an undo makes no click as a filter comes back around a changed echo" {
  var wrapped = Patch<Unit>.new(), bare = Patch<Unit>.new()
  space = wrapped.add(filter(8000.0), name: "space", fade_in: 0)
  _ = wrapped.add(drone(45), name: "bass", inside: wrapped.add_global(short_echo, "echo", space))
  _ = bare.add(drone(45), name: "bass", inside: bare.add_global(echo(400, 0.5), "echo"))
  expect largest_step(perform([(wrapped, 200), (bare, 46), (wrapped, 200)])) <= 0.016
}

test "an undo makes no click as an echo comes back with sound on its tape" {
  wrapped = bass_in([echo(18_000, 0.5)], drone(45), effects_fade_in: 0)
  var beside = bass_in([], drone(45))
  _ = beside.add(echo(18_000, 0.5), name: "space", fade_in: 0)
  heard = perform([(wrapped, 300), (beside, 60), (bass_in([], drone(45)), 46), (wrapped, 200)])
  expect largest_step(heard) <= 0.016
}

fn drone_with(fade_in: Frames) -> Patch<Unit> {
  var patch = Patch<Unit>.new()
  _ = patch.add(drone(45), name: "bass", fade_in: fade_in)
  patch
}

test "a deleted drone with a fade-in of 0 comes back with no click, within 2,400 frames" {
  heard = perform([(drone_with(0), 200), (Patch.new(), 46), (drone_with(0), 200)])
  expect largest_step(heard) <= 0.016
  risen = 246 * block_size + 2400
  expect is_close(heard[risen..], perform([(drone_with(0), 446)])[risen..])
}

test "a drone that's deleted in the middle of a move comes back with no click" {
  var wrapped = Patch<Unit>.new()
  _ = wrapped.add_global(drone(45), "bass", wrapped.add(filter(8000.0), name: "space"), fade_in: 0)
  heard = perform([(wrapped, 200), (drone_with(0), 10), (Patch.new(), 46), (drone_with(0), 200)])
  expect largest_step(heard) <= 0.016
}

fn random_fade_in(edit rng: random.Rng) -> Frames? {
  lengths: List<Frames?> = [none, 0, 0, 0, 2, 200, 1000, 96_000]
  lengths[rng.below(lengths.size)]
}

// Some of the effects and the sources, each in any place, with any fade-in and either sort of name.
fn random_patch(edit rng: random.Rng, effects: [Unit], sources: [Unit]) -> Patch<Unit> {
  var patch = Patch<Unit>.new(), places: List<legato.UnitId?> = [none]
  for number in 0..2 + sources.size {
    if rng.below(4) == 0 { continue }
    unit = if number < 2 { effects[rng.below(effects.size)] } else { sources[number - 2] }
    (inside, fade_in) = (places[rng.below(places.size)], random_fade_in(edit rng))
    id = if rng.below(2) == 0 {
      patch.add_global(unit, "{number}", inside, fade_in)
    } else {
      patch.add(unit, "{number}", inside, fade_in)
    }

    if number < 2 { places.push(id) }
  }

  patch
}

// Some edits have no block between them, and some come just before or after a fade ends.
fn random_blocks(edit rng: random.Rng) -> Int { [0, 0, 1, 10, 46, 93, 94, 150][rng.below(8)] }

test "no run of edits and undos makes a click, whatever fade-ins any unit has" {
  var rng = random.new(each(0..24)), synth = Synth.new(64), heard = List<F32>()
  effects = List.filled_by(2, _ => random_effect(edit rng))
  sources = List.filled_by(2, _ => random_source(edit rng))
  patches = List.filled_by(4, _ => random_patch(edit rng, effects, sources)) + [Patch<Unit>.new()]
  for _ in 0..40 {
    synth.evaluate(patches[rng.below(patches.size)])
    heard.append(synth.listen(random_blocks(edit rng)))
  }

  expect largest_step(heard) <= 0.016 and heard.any(sample => sample > 0.1)
}

test "a unit that returns is heard to rise over its own fade-in, or 2,400 frames if that's longer" {
  (first, played, deleted) = (each(0, 200, 96_000), each(0, 1, 100), each(0, 1, 46, 93))
  own = each(0, 480, 2399, 2400, 2401, 6000)
  set = [(drone_with(first), played), (Patch<Unit>.new(), deleted), (drone_with(own), 50)]
  (heard, steady) = (perform(set), perform([(drone_with(0), played + deleted + 50)]))

  risen = if first == 0 { 1.0 } else { min(F64(played * block_size) / F64(first), 1.0) }
  reached = risen * (1.0 - F64(deleted * block_size) / 12_000.0)
  for frame in 0..50 * block_size {
    gain = reached + (1.0 - reached) * min(F64(frame) / F64(max(own, 2400)), 1.0)
    at = (played + deleted) * block_size + frame

    // This allows for a rise that's one frame ahead.
    expect (F64(heard[at]) - gain * F64(steady[at])).abs() <= 0.0001
  }
}

fn bass_riff() -> Unit { riff([45, 52, 48, 55], 6000) }
const long_echo: Unit = :echo(Echo { delay_frames: 18_000, feedback: 0.5 })

fn peak(samples: [F32]) -> F32 { samples.map(sample => sample.abs()).max() else 0.0 }

test "a pad's fade-in doesn't change how a riff that starts with it is echoed" {
  pad_fade_in: Frames? = each(none, 0, 480, 96_000, 97_000, 98_000)
  var pad = Patch<Unit>.new(), dry = Patch<Unit>.new()
  inside = pad.add(long_echo, name: "space")
  _ = pad.add(drone(57), name: "pad", inside, fade_in: pad_fade_in)
  var both = pad
  _ = both.add(bass_riff(), name: "bass", inside, fade_in: 0)
  _ = dry.add(bass_riff(), name: "bass", fade_in: 0)

  repeats = minus(minus(perform([(both, 200)]), perform([(pad, 200)])), perform([(dry, 200)]))
  expect (peak(repeats[18_000..24_000]) - 0.103).abs() <= 0.001
}

fn through_tone(effect: Unit?, source: Unit?, fade_in: Frames? = none) -> Patch<Unit> {
  var patch = Patch<Unit>.new(), inside: legato.UnitId? = none
  if effect is some(unit) { inside = patch.add(unit, name: "space") }
  tone = patch.add(filter(400.0), name: "tone", inside)
  if source is some(unit) { _ = patch.add(unit, name: "bass", inside: tone, fade_in) }
  patch
}

test "a drone that fell silent long ago doesn't change how a new echo repeats a riff" {
  earlier: Unit? = each(none, drone(45))
  var synth = playing(through_tone(short_echo, earlier))
  _ = synth.listen(200)
  synth.evaluate(through_tone(short_echo, none))
  for _ in 0..each(2 * second, 60 * second) { _ = synth.next_block() }
  synth.evaluate(through_tone(long_echo, bass_riff(), fade_in: 0))

  dry = perform([(through_tone(none, none), 200), (through_tone(none, bass_riff(), 0), 200)])
  repeats = minus(synth.listen(200), dry[200 * block_size..])
  expect (peak(repeats[18_000..24_000]) - 0.097).abs() <= 0.001
}

// The patch has the long echo at "space". Starts a riff inside that in the same edit, and returns
// what the riff adds to the echo's first repeat.
fn Synth.repeat_of_riff(self, take patch: Patch<Unit> = drones([], long_echo)) -> List<F32> {
  var with_riff = copy self, without = copy self
  without.evaluate(patch)
  space = legato.UnitId { path: legato.root.named("space"), kind: long_echo.kind() }
  _ = patch.add(bass_riff(), name: "riff", inside: space, fade_in: 0)
  with_riff.evaluate(patch)

  var dry = Patch<Unit>.new()
  _ = dry.add(bass_riff(), fade_in: 0)
  repeats = minus(minus(with_riff.listen(188), without.listen(188)), perform([(dry, 188)]))
  copy repeats[18_000..24_000]
}

fn full_repeat() -> List<F32> { plain_note(45, 6000).map(sample => 0.5 * sample) }

// The first repeat of a recording that's faded in.
fn softened(repeat: [F32]) -> List<F32> {
  List.filled_by(repeat.size, at => repeat[at] * min(F32(at + 1) / 2400.0, 1.0))
}

test "after silence, a new echo records in full, whatever starts with it or played there before" {
  var rng = random.new(each(0..24)), synth = Synth.new(16)
  old_effect = [short_echo, filter(8000.0)][rng.below(2)]
  tone = [filter(100.0), filter(2000.0), echo(300, 0.7), echo(1, -0.5)][rng.below(4)]
  for is_sounding in [true, false] {
    var patch = Patch<Unit>.new()
    inside = patch.add(tone, name: "tone", inside: patch.add(old_effect, name: "space"))
    if is_sounding { _ = patch.add(random_source(edit rng), inside: inside) }
    _ = patch.add(drone(40), name: "elsewhere")
    synth.evaluate(patch)
    _ = synth.listen(if is_sounding { random_blocks(edit rng) } else { 200 })
  }

  // A pad starts, and the drone that's been playing elsewhere may move in.
  var patch = Patch<Unit>.new()
  space = patch.add(long_echo, name: "space")
  places: List<legato.UnitId?> = [space, patch.add(tone, name: "tone", inside: space), none]
  fade_in = rng.below([1, 1000, 200_000][rng.below(3)])
  _ = patch.add(random_source(edit rng), name: "pad", inside: places[rng.below(2)], fade_in)
  _ = patch.add_global(drone(40), "elsewhere", inside: places[rng.below(3)])
  expect is_close(synth.repeat_of_riff(patch), full_repeat())
}

test "a sound is silence from the block in which its fade ends" {
  var synth = playing(drones([45]))
  _ = synth.listen(100)
  synth.evaluate(drones([]))
  blocks = each(93, 94)
  _ = synth.listen(blocks)
  repeat = synth.repeat_of_riff()
  expect is_close(repeat, if blocks == 94 { full_repeat() } else { softened(full_repeat()) })
}

test "a sound is silence if it's under 0.00001" {
  level = each(0.000009, 0.000011)
  var patch = Patch<Unit>.new()

  // The drone peaks at 0.15, so this fade-in brings it to that level in 100 blocks.
  fade_in = (0.15 / level * 12_800.0).to_int() else panic("it's finite")
  _ = patch.add(drone(100), inside: patch.add(short_echo, name: "space"), fade_in: fade_in)
  var synth = playing(patch)
  _ = synth.listen(100)
  repeat = synth.repeat_of_riff()
  expect is_close(repeat, if level < 0.00001 { full_repeat() } else { softened(full_repeat()) })
}

test "a new echo fades its recording in on a drone, even one that's just crossing zero" {
  var synth = playing(drones([45]))

  // The last sample of 75 blocks is at the middle of a wave, and that of 150 is at the end.
  _ = synth.listen(each(1, 75, 123, 150))
  for _ in 0..each(0..3) { synth.evaluate(drones([45], effect: filter(400.0))) }
  expect is_close(synth.repeat_of_riff(), softened(full_repeat()))
}

test "a new echo fades its recording in where a drone's share has outlasted the last effect" {
  var synth = playing(bass_in([short_echo], drone(45)))
  _ = synth.listen(100)
  synth.evaluate(Patch.new())
  _ = synth.listen(47)
  synth.evaluate(bass_in([], drone(45)))
  _ = synth.listen(50)
  expect synth.units.size() == 1
  expect is_close(synth.repeat_of_riff(), softened(full_repeat()))
}

test "settings are checked in the order of declaring, and before room" {
  (feedback, pitch, message) = each(
    (2.0, 200, "a feedback must be from -1 to 1, and this one is 2"),
    (0.5, 200, "a pitch must be from 0 to 127, and this one is 200"),
    (0.5, 45, "the edit needs 3 slots and the table has 2: remove some units first"),
  )

  var synth = Synth.new(2), patch = Patch<Unit>.new()
  space = patch.add(short_echo, name: "space")
  _ = patch.add(echo(300, F32(feedback)), name: "hall")
  _ = patch.add(drone(pitch), inside: space)
  expect synth.refusal(patch) == message
}

test "a unit that's deleted again as it returns goes on rising until it meets its fade" {
  set = [
    (drone_with(0), 200),
    (Patch<Unit>.new(), 75),
    (drone_with(0), 5),
    (Patch<Unit>.new(), 100),
  ]
  (heard, steady) = (perform(set), perform([(drone_with(0), 380)]))
  deleted = 280 * block_size
  for frame in 0..12_000 {
    gain = min(0.2 + 0.8 * F64(640 + frame) / 2400.0, 1.0 - F64(frame) / 12_000.0)
    expect (F64(heard[deleted + frame]) - gain * F64(steady[deleted + frame])).abs() <= 0.0001
  }

  expect heard[deleted + 12_000..].all(sample => sample == 0.0)
}

test "the steady level that a filter holds isn't silence" {
  (cutoff_hz, expected_peak) = each((0.0, 0.033), (400.0, 0.103))
  var synth = playing(through_tone(short_echo, drone(45)))
  _ = synth.listen(200)
  var held = Patch<Unit>.new(), next = Patch<Unit>.new()
  _ = held.add(filter(cutoff_hz), name: "tone", inside: held.add(short_echo, name: "space"))
  _ = next.add(filter(cutoff_hz), name: "tone", inside: next.add(long_echo, name: "space"))
  synth.evaluate(held)
  _ = synth.listen(750)
  expect (F64(peak(synth.repeat_of_riff(next))) - expected_peak).abs() <= 0.001
}
