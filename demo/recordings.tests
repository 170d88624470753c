import legato { UnitId }
import random

// The patch has the long echo at "space". Starts a riff inside that in the same edit, and returns
// what the riff adds to the echo's first repeat.
fn Synth.repeat_of_riff(self, take patch: Patch<Unit> = sources_in([long_echo], [])) -> List<F32> {
  var with_riff = copy self, without = copy self
  without.evaluate(patch)
  space = UnitId { path: legato.root.named("space"), kind: long_echo.kind() }
  _ = patch.add(bass_riff, name: "riff", inside: space, fade_in: 0)
  with_riff.evaluate(patch)

  dry = perform([(bass_in([], bass_riff, fade_in: 0), 188)])
  repeats = minus(minus(with_riff.listen(188), without.listen(188)), dry)
  copy repeats[18_000..24_000]
}

fn full_repeat() -> List<F32> { plain_note(45, 6000).map(sample => 0.5 * sample) }

// The first repeat of a recording that's faded in.
fn softened(repeat: [F32]) -> List<F32> {
  List.filled_by(repeat.size, at => repeat[at] * min(F32(at + 1) / 2400.0, 1.0))
}

fn start_after(effect: Unit, input: [F32]) -> State {
  var state = start(effect)
  if edit state is :tape(tape) { tape.begin_after(input) }
  state
}

test "an echo that starts in silence repeats even the first frames in full" {
  var state = start_after(echo(2, 0.5), [0.0])
  inputs: List<F32> = [0.0, 1.0, 0.0, 0.0]
  expect inputs.map(input => next_sample(echo(2, 0.5), edit state, input)) == [0.0, 1.0, 0.0, 0.5]
}

test "an echo that starts on a sound records all of it after 2,400 frames" {
  var state = start_after(echo(3000, 0.5), [1.0])
  heard = List.filled_by(6000, _ => next_sample(echo(3000, 0.5), edit state, 1.0))
  expect heard[3000] < 1.001 and heard[5400..].all(sample => sample == 1.5)
}

test "changing an echo's delay makes no click, even when its first repeat arrives" {
  (short, long) = (sources_in([short_echo], [drone(45)]), sources_in([long_echo], [drone(45)]))
  expect_no_click(perform([(short, 123), (long, 200)]))
}

test "a pad's fade-in doesn't change how a riff that starts with it is echoed" {
  pad = sources_in([long_echo], [drone(57)], fade_in: each(none, 0, 480, 96_000, 97_000, 98_000))
  expect (peak(Synth.new(16).repeat_of_riff(pad)) - 0.103).abs() <= 0.001
}

test "a drone that fell silent long ago doesn't change how a new echo repeats a riff" {
  tone = filter(400.0)
  earlier = sources_in([short_echo, tone], List.filled(each(0, 1), drone(45)))
  var synth = synth_after([(earlier, 200), (sources_in([short_echo, tone], []), 0)])
  for _ in 0..each(2 * second, 60 * second) { _ = synth.next_block() }
  heard = synth.perform([(sources_in([long_echo, tone], [bass_riff], fade_in: 0), 200)])

  var dry = synth_after([(sources_in([tone], []), 200)])
  repeats = minus(heard, dry.perform([(sources_in([tone], [bass_riff], fade_in: 0), 200)]))
  expect (peak(repeats[18_000..24_000]) - 0.097).abs() <= 0.001
}

test "after silence, a new echo records in full, whatever starts with it or played there before" {
  var rng = random.new(each(0..24)), synth = Synth.new(16)
  old_effect = [short_echo, filter(8000.0)][rng.below(2)]
  tone = [filter(100.0), filter(2000.0), echo(300, 0.7), echo(1, -0.5)][rng.below(4)]
  for is_sounding in [true, false] {
    var patch =
      sources_in([old_effect, tone], if is_sounding { [random_source(edit rng)] } else { [] })
    _ = patch.add(drone(40), name: "elsewhere")
    synth.perform([(patch, if is_sounding { awkward_wait(edit rng) } else { 200 })])
  }

  // A pad starts, and the drone that's been playing elsewhere may move in.
  var patch = Patch<Unit>.new()
  space = patch.add(long_echo, name: "space")
  places: List<UnitId?> = [space, patch.add(tone, name: "tone", inside: space), none]
  fade_in = rng.below([1, 1000, 200_000][rng.below(3)])
  _ = patch.add(random_source(edit rng), name: "pad", inside: places[rng.below(2)], fade_in)
  _ = patch.add_global(drone(40), "elsewhere", inside: places[rng.below(3)])
  expect is_close(synth.repeat_of_riff(patch), full_repeat())
}

test "a sound is silence from the block in which its fade ends" {
  blocks = each(93, 94)
  set = [(sources_in([short_echo], [drone(45)]), 100), (sources_in([short_echo], []), blocks)]
  repeat = synth_after(set).repeat_of_riff()
  expect is_close(repeat, if blocks == 94 { full_repeat() } else { softened(full_repeat()) })
}

test "a sound is silence if it's under 0.00001" {
  level = each(0.000009, 0.000011)

  // The drone peaks at 0.15, so this fade-in brings it to that level in 100 blocks.
  fade_in = (0.15 / level * 12_800.0).to_int() else panic("it's finite")
  repeat = synth_after([(sources_in([short_echo], [drone(100)], fade_in), 100)]).repeat_of_riff()
  expect is_close(repeat, if level < 0.00001 { full_repeat() } else { softened(full_repeat()) })
}

test "the steady level that a filter holds isn't silence" {
  (cutoff_hz, expected) = each((0.0, 0.033), (400.0, 0.103))
  synth = synth_after([
    (sources_in([short_echo, filter(400.0)], [drone(45)]), 200),
    (sources_in([short_echo, filter(cutoff_hz)], []), 750),
  ])

  repeat = synth.repeat_of_riff(sources_in([long_echo, filter(cutoff_hz)], []))
  expect (F64(peak(repeat)) - expected).abs() <= 0.001
}

test "a new echo fades its recording in on a drone, even one that's just crossing zero" {
  // The last sample of 75 blocks is at the middle of a wave, and that of 150 is at the end.
  var synth = synth_after([(sources_in([short_echo], [drone(45)]), each(1, 75, 123, 150))])
  for _ in 0..each(0..3) { synth.evaluate(sources_in([filter(400.0)], [drone(45)])) }
  expect is_close(synth.repeat_of_riff(), softened(full_repeat()))
}

test "a new echo fades its recording in where a drone's share has outlasted the last effect" {
  synth = synth_after([(bass_in([short_echo]), 100), (hush, 47), (bass_in([]), 50)])
  expect synth.units.size() == 1
  expect is_close(synth.repeat_of_riff(), softened(full_repeat()))
}
