// These listen to the samples, so they try the package's rules as a performer would hear them.

const short_echo: Unit = :echo(Echo { delay_frames: 300, feedback: 0.5 })

fn drones(pitches: [Int], effect: Unit = short_echo) -> Patch<Unit> {
  var patch = Patch<Unit>.new()
  space = patch.add(effect, name: "space")
  for pitch in pitches {
    _ = patch.add(:drone(Drone { pitch }), name: "{pitch}", inside: space)
  }

  patch
}

fn Synth.listen(edit self, blocks: Int) -> List<F32> {
  var samples = List<F32>()
  for _ in 0..blocks { samples.extend(@next_block()) }
  samples
}

fn two_drones() -> Synth {
  var synth = Synth.new(4)
  synth.evaluate(drones([33, 40]))
  _ = synth.listen(100)
  synth
}

test "neither reordering nor a refused edit changes a single sample" {
  var edited = two_drones(), untouched = two_drones()
  edited.evaluate(drones([40, 33]))
  expect edited.evaluate(drones([33, 45, 47])) fails legato.NoRoom { .. }
  heard = edited.listen(20)
  expect heard == untouched.listen(20) and heard.any(sample => sample > 0.1)
}

test "removing, adding or replacing a unit makes no click" {
  var synth = two_drones()
  var heard = synth.listen(each(1, 2, 3))
  filtered = drones([33, 40], effect: :lowpass(Lowpass { cutoff_hz: 800.0 }))
  synth.evaluate(each(drones([33]), drones([33, 40, 28]), filtered, Patch<Unit>.new()))
  heard.append(synth.listen(100))

  // Each of these low drones moves by at most 0.004 a frame, and a cut would jump by up to 0.15.
  for at in 1..heard.size { expect (heard[at] - heard[at - 1]).abs() < 0.016 }
}

test "an empty patch is silent once the fade has ended" {
  var synth = two_drones()
  synth.evaluate(Patch.new())
  expect synth.listen(94).any(sample => sample > 0.1)
  expect synth.listen(1).all(sample => sample == 0.0)
}

test "a filter and the shortest echoes can replace one another" {
  var synth = two_drones()
  synth.evaluate(drones([33, 40], effect: :lowpass(Lowpass { cutoff_hz: 800.0 })))
  _ = synth.listen(100)
  synth.evaluate(drones([33, 40], effect: :echo(Echo { delay_frames: each(1, 2), feedback: 0.5 })))
  expect synth.units.size() == 4 and synth.listen(100).any(sample => sample > 0.1)
}

fn only(unit: Unit) -> Patch<Unit> {
  var patch = Patch<Unit>.new()
  _ = patch.add(unit)
  patch
}

fn playing(patch: Patch<Unit>) -> Synth {
  var synth = Synth.new(8)
  synth.evaluate(patch)
  synth
}

fn riff(pitches: [Int], note_frames: Int) -> Unit { :pluck(Pluck { pitches, note_frames }) }
fn filter(cutoff_hz: F64) -> Unit { :lowpass(Lowpass { cutoff_hz }) }
fn echo(delay_frames: Int, feedback: F32) -> Unit { :echo(Echo { delay_frames, feedback }) }

fn largest_step(samples: [F32]) -> F32 {
  var largest: F32 = 0.0
  for at in 1..samples.size {
    largest = max(largest, (samples[at] - samples[at - 1]).abs())
  }

  largest
}

// One note at full gain, from a riff that's never edited.
fn note(pitch: Int, frames: Int) -> List<F32> {
  from = frames * 12_000.ceil_div(frames)
  var synth = playing(only(riff([pitch], frames)))
  copy synth.listen((from + frames).ceil_div(block_size))[from..from + frames]
}

test "a sounding note finishes as it began, and the next ones follow the new riff" {
  var edited = playing(only(riff([45], 6000))), untouched = playing(only(riff([45], 6000)))
  var heard = edited.listen(100)
  edited.evaluate(only(riff([48, 50, 52, 55], 12_000)))
  heard.append(edited.listen(230))
  expect heard[..18_000] == untouched.listen(141)[..18_000]
  expect heard[18_000..30_000] == note(55, 12_000)
  expect heard[30_000..42_000] == note(48, 12_000)
}

fn expect_smooth_change(from: Unit, to: Unit, after_blocks: Int) {
  var synth = playing(drones([45], effect: from))
  var heard = synth.listen(after_blocks)
  synth.evaluate(drones([45], effect: to))
  heard.append(synth.listen(200))
  expect largest_step(heard) <= 0.016
}

test "changing an echo's feedback makes no click" {
  expect_smooth_change(echo(300, 0.2), echo(300, 0.8), after_blocks: 105)
}

test "changing a filter's cutoff makes no click" {
  expect_smooth_change(filter(100.0), filter(8000.0), after_blocks: 123)
}

test "changing an echo's delay makes no click, even when its first repeat arrives" {
  expect_smooth_change(echo(300, 0.5), echo(18_000, 0.5), after_blocks: 123)
}
