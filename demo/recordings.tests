import legato { Frames }
import random

const long_echo: Unit = :echo(Echo { delay_frames: 18_000, feedback: 0.5 })

fn peak(samples: [F32]) -> F32 { samples.map(sample => sample.abs()).max() else 0.0 }

fn through_tone(effect: Unit?, source: Unit?, fade_in: Frames? = none) -> Patch<Unit> {
  var patch = Patch<Unit>.new(), inside: legato.UnitId? = none
  if effect is some(unit) { inside = patch.add(unit, name: "space") }
  tone = patch.add(filter(400.0), name: "tone", inside)
  if source is some(unit) { _ = patch.add(unit, name: "bass", inside: tone, fade_in) }
  patch
}

// The patch has the long echo at "space". Starts a riff inside that in the same edit, and returns
// what the riff adds to the echo's first repeat.
fn Synth.repeat_of_riff(self, take patch: Patch<Unit> = drones([], long_echo)) -> List<F32> {
  var with_riff = copy self, without = copy self
  without.evaluate(patch)
  space = legato.UnitId { path: legato.root.named("space"), kind: long_echo.kind() }
  _ = patch.add(bass_riff(), name: "riff", inside: space, fade_in: 0)
  with_riff.evaluate(patch)

  var dry = Patch<Unit>.new()
  _ = dry.add(bass_riff(), fade_in: 0)
  repeats = minus(minus(with_riff.listen(188), without.listen(188)), perform([(dry, 188)]))
  copy repeats[18_000..24_000]
}

fn full_repeat() -> List<F32> { plain_note(45, 6000).map(sample => 0.5 * sample) }

// The first repeat of a recording that's faded in.
fn softened(repeat: [F32]) -> List<F32> {
  List.filled_by(repeat.size, at => repeat[at] * min(F32(at + 1) / 2400.0, 1.0))
}

fn start_after(effect: Unit, input: [F32]) -> State {
  var state = start(effect)
  if edit state is :tape(tape) { tape.begin_after(input) }
  state
}

test "an echo that starts in silence repeats even the first frames in full" {
  var state = start_after(echo(2, 0.5), [0.0])
  inputs: List<F32> = [0.0, 1.0, 0.0, 0.0]
  expect inputs.map(input => next_sample(echo(2, 0.5), edit state, input)) == [0.0, 1.0, 0.0, 0.5]
}

test "an echo that starts on a sound records all of it after 2,400 frames" {
  var state = start_after(echo(3000, 0.5), [1.0])
  heard = List.filled_by(6000, _ => next_sample(echo(3000, 0.5), edit state, 1.0))
  expect heard[3000] < 1.001 and heard[5400..].all(sample => sample == 1.5)
}

test "changing an echo's delay makes no click, even when its first repeat arrives" {
  expect_smooth_change(echo(300, 0.5), echo(18_000, 0.5), after_blocks: 123)
}

test "a pad's fade-in doesn't change how a riff that starts with it is echoed" {
  pad_fade_in: Frames? = each(none, 0, 480, 96_000, 97_000, 98_000)
  var pad = Patch<Unit>.new(), dry = Patch<Unit>.new()
  inside = pad.add(long_echo, name: "space")
  _ = pad.add(drone(57), name: "pad", inside, fade_in: pad_fade_in)
  var both = pad
  _ = both.add(bass_riff(), name: "bass", inside, fade_in: 0)
  _ = dry.add(bass_riff(), name: "bass", fade_in: 0)

  repeats = minus(minus(perform([(both, 200)]), perform([(pad, 200)])), perform([(dry, 200)]))
  expect (peak(repeats[18_000..24_000]) - 0.103).abs() <= 0.001
}

test "a drone that fell silent long ago doesn't change how a new echo repeats a riff" {
  earlier: Unit? = each(none, drone(45))
  var synth = playing(through_tone(short_echo, earlier))
  _ = synth.listen(200)
  synth.evaluate(through_tone(short_echo, none))
  for _ in 0..each(2 * second, 60 * second) { _ = synth.next_block() }
  synth.evaluate(through_tone(long_echo, bass_riff(), fade_in: 0))

  dry = perform([(through_tone(none, none), 200), (through_tone(none, bass_riff(), 0), 200)])
  repeats = minus(synth.listen(200), dry[200 * block_size..])
  expect (peak(repeats[18_000..24_000]) - 0.097).abs() <= 0.001
}

test "after silence, a new echo records in full, whatever starts with it or played there before" {
  var rng = random.new(each(0..24)), synth = Synth.new(16)
  old_effect = [short_echo, filter(8000.0)][rng.below(2)]
  tone = [filter(100.0), filter(2000.0), echo(300, 0.7), echo(1, -0.5)][rng.below(4)]
  for is_sounding in [true, false] {
    var patch = Patch<Unit>.new()
    inside = patch.add(tone, name: "tone", inside: patch.add(old_effect, name: "space"))
    if is_sounding { _ = patch.add(random_source(edit rng), inside: inside) }
    _ = patch.add(drone(40), name: "elsewhere")
    synth.evaluate(patch)
    _ = synth.listen(if is_sounding { random_blocks(edit rng) } else { 200 })
  }

  // A pad starts, and the drone that's been playing elsewhere may move in.
  var patch = Patch<Unit>.new()
  space = patch.add(long_echo, name: "space")
  places: List<legato.UnitId?> = [space, patch.add(tone, name: "tone", inside: space), none]
  fade_in = rng.below([1, 1000, 200_000][rng.below(3)])
  _ = patch.add(random_source(edit rng), name: "pad", inside: places[rng.below(2)], fade_in)
  _ = patch.add_global(drone(40), "elsewhere", inside: places[rng.below(3)])
  expect is_close(synth.repeat_of_riff(patch), full_repeat())
}

test "a sound is silence from the block in which its fade ends" {
  var synth = playing(drones([45]))
  _ = synth.listen(100)
  synth.evaluate(drones([]))
  blocks = each(93, 94)
  _ = synth.listen(blocks)
  repeat = synth.repeat_of_riff()
  expect is_close(repeat, if blocks == 94 { full_repeat() } else { softened(full_repeat()) })
}

test "a sound is silence if it's under 0.00001" {
  level = each(0.000009, 0.000011)
  var patch = Patch<Unit>.new()

  // The drone peaks at 0.15, so this fade-in brings it to that level in 100 blocks.
  fade_in = (0.15 / level * 12_800.0).to_int() else panic("it's finite")
  _ = patch.add(drone(100), inside: patch.add(short_echo, name: "space"), fade_in: fade_in)
  var synth = playing(patch)
  _ = synth.listen(100)
  repeat = synth.repeat_of_riff()
  expect is_close(repeat, if level < 0.00001 { full_repeat() } else { softened(full_repeat()) })
}

test "the steady level that a filter holds isn't silence" {
  (cutoff_hz, expected_peak) = each((0.0, 0.033), (400.0, 0.103))
  var synth = playing(through_tone(short_echo, drone(45)))
  _ = synth.listen(200)
  var held = Patch<Unit>.new(), next = Patch<Unit>.new()
  _ = held.add(filter(cutoff_hz), name: "tone", inside: held.add(short_echo, name: "space"))
  _ = next.add(filter(cutoff_hz), name: "tone", inside: next.add(long_echo, name: "space"))
  synth.evaluate(held)
  _ = synth.listen(750)
  expect (F64(peak(synth.repeat_of_riff(next))) - expected_peak).abs() <= 0.001
}

test "a new echo fades its recording in on a drone, even one that's just crossing zero" {
  var synth = playing(drones([45]))

  // The last sample of 75 blocks is at the middle of a wave, and that of 150 is at the end.
  _ = synth.listen(each(1, 75, 123, 150))
  for _ in 0..each(0..3) { synth.evaluate(drones([45], effect: filter(400.0))) }
  expect is_close(synth.repeat_of_riff(), softened(full_repeat()))
}

test "a new echo fades its recording in where a drone's share has outlasted the last effect" {
  var synth = playing(bass_in([short_echo], drone(45)))
  _ = synth.listen(100)
  synth.evaluate(Patch.new())
  _ = synth.listen(47)
  synth.evaluate(bass_in([], drone(45)))
  _ = synth.listen(50)
  expect synth.units.size() == 1
  expect is_close(synth.repeat_of_riff(), softened(full_repeat()))
}
