// These listen to the samples, so they try the package's rules as a performer would hear them.

const short_echo: Unit = :echo(Echo { delay_frames: 300, feedback: 0.5 })

fn drones(pitches: [Int], effect: Unit = short_echo) -> Patch<Unit> {
  var patch = Patch<Unit>.new()
  space = patch.add(effect, name: "space")
  for pitch in pitches {
    _ = patch.add(:drone(Drone { pitch }), name: "{pitch}", inside: space)
  }

  patch
}

fn Synth.listen(edit self, blocks: Int) -> List<F32> {
  var samples = List<F32>()
  for _ in 0..blocks { samples.extend(@next_block()) }
  samples
}

fn two_drones() -> Synth {
  var synth = Synth.new(4)
  synth.evaluate(drones([33, 40]))
  _ = synth.listen(100)
  synth
}

test "neither reordering nor a refused edit changes a single sample" {
  var edited = two_drones(), untouched = two_drones()
  edited.evaluate(drones([40, 33]))
  expect edited.evaluate(drones([33, 45, 47])) fails legato.NoRoom { .. }
  heard = edited.listen(20)
  expect heard == untouched.listen(20) and heard.any(sample => sample > 0.1)
}

test "removing, adding or replacing a unit makes no click" {
  var synth = two_drones()
  var heard = synth.listen(each(1, 2, 3))
  filtered = drones([33, 40], effect: :lowpass(Lowpass { cutoff_hz: 800.0 }))
  synth.evaluate(each(drones([33]), drones([33, 40, 28]), filtered, Patch<Unit>.new()))
  heard.append(synth.listen(100))

  // Each of these low drones moves by at most 0.004 a frame, and a cut would jump by up to 0.15.
  for at in 1..heard.size { expect (heard[at] - heard[at - 1]).abs() < 0.016 }
}

test "an empty patch is silent once the fade has ended" {
  var synth = two_drones()
  synth.evaluate(Patch.new())
  expect synth.listen(94).any(sample => sample > 0.1)
  expect synth.listen(1).all(sample => sample == 0.0)
}

test "a filter and the shortest echoes can replace one another" {
  var synth = two_drones()
  synth.evaluate(drones([33, 40], effect: :lowpass(Lowpass { cutoff_hz: 800.0 })))
  _ = synth.listen(100)
  synth.evaluate(drones([33, 40], effect: :echo(Echo { delay_frames: each(1, 2), feedback: 0.5 })))
  expect synth.units.size() == 4 and synth.listen(100).any(sample => sample > 0.1)
}
