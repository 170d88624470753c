// Makes an edit, and returns what the performer is told if it's refused.
fn Synth.refusal(edit self, patch: Patch<Unit>) -> Text? {
  @evaluate(patch) catch refused { return "{refused}" }
  none
}

// Listens to a drone for a second, and counts its peaks.
fn Synth.hertz(edit self) -> Int {
  heard = @listen(second + 1)
  var peaks = 0
  for at in 0..sample_rate { peaks += Int(heard[at] < 0.1 <= heard[at + 1]) }
  peaks
}

fn beside_other(effect: Unit) -> Patch<Unit> {
  var patch = sources_in([effect], [drone(45)])
  _ = patch.add(drone(57), name: "other")
  patch
}

test "an edit with a mistyped feedback or cutoff is refused whole, and says why" {
  (good, mistyped, message) = each(
    (short_echo, echo(300, 5.0), "a feedback must be from -1 to 1, and this one is 5"),
    (short_echo, echo(300, 1.1), "a feedback must be from -1 to 1, and this one is 1.1"),
    (short_echo, echo(300, -5.0), "a feedback must be from -1 to 1, and this one is -5"),
    (short_echo, echo(300, F32.nan()), "a feedback must be from -1 to 1, and this one is NaN"),
    (filter(400.0), filter(-400.0), "a cutoff must be from 0 to infinity, and this one is -400"),
    (filter(400.0), filter(F64.nan()), "a cutoff must be from 0 to infinity, and this one is NaN"),
  )

  var edited = synth_after([(beside_other(good), 200)]), untouched = copy edited
  expect edited.refusal(sources_in([mistyped], [drone(45)])) == message
  expect edited.listen(second) == untouched.listen(second)
}

test "an edit with a mistyped pitch is refused, and says why" {
  (mistyped, pitch) =
    each((drone(440), 440), (drone(128), 128), (drone(-1), -1), (riff([45, 20_000], 6000), 20_000))

  var edited = synth_after([(bass_in([]), 575)]), untouched = copy edited
  message = edited.refusal(bass_in([], mistyped))
  expect message == "a pitch must be from 0 to 127, and this one is {pitch}"
  expect edited.listen(second) == untouched.listen(second)
}

test "settings are checked in the order of declaring, and before room" {
  (feedback, pitch, message) = each(
    (2.0, 200, "a feedback must be from -1 to 1, and this one is 2"),
    (0.5, 200, "a pitch must be from 0 to 127, and this one is 200"),
    (0.5, 45, "the edit needs 3 slots and the table has 2: remove some units first"),
  )

  var synth = Synth.new(2), patch = Patch<Unit>.new()
  space = patch.add(short_echo, name: "space")
  _ = patch.add(echo(300, F32(feedback)), name: "hall")
  _ = patch.add(drone(pitch), inside: space)
  expect synth.refusal(patch) == message
}

test "the mix comes back from a feedback or a cutoff at the end of its range" {
  (usual, extreme, blocks) = each(
    (short_echo, echo(300, 1.0), 10 * second),
    (short_echo, echo(300, -1.0), 10 * second),
    (filter(400.0), filter(0.0), second),
    (filter(400.0), filter(F64.infinity()), second),
  )

  (normal, strained) = (beside_other(usual), beside_other(extreme))
  var edited = synth_after([(normal, 200), (strained, blocks), (normal, 2 * second)])
  var untouched = synth_after([(normal, 200 + blocks + 2 * second)])
  expect is_close(edited.listen(second), untouched.listen(second))
}

test "a drone is back in tune after the lowest or the highest pitch" {
  extreme = bass_in([], drone(each(0, 127)))
  var synth = synth_after([(bass_in([]), 575), (extreme, 5 * second), (bass_in([]), 0)])
  expect synth.hertz() == 110
}

// Any number that a performer could type for a setting.
type Typed = feedback(F32) | cutoff(F64) | drone_pitch(Int) | riff_pitch(Int)

// The ranges that README.md gives.
fn Typed.is_in_range(self) -> Bool {
  match self {
    :feedback(feedback) => feedback.abs() <= 1.0
    :cutoff(hertz) => not hertz.is_nan() and not (hertz < 0.0)
    :drone_pitch(pitch) | :riff_pitch(pitch) => pitch is 0..=127
  }
}

// A source, inside an echo, inside a filter. All the other settings are sensible.
fn patch_with(typed: Typed?) -> Patch<Unit> {
  var source = drone(45), inner = echo(30, 0.5), outer = filter(400.0)
  match typed {
    none => {}
    some(:feedback(feedback)) => inner = echo(30, feedback)
    some(:cutoff(hertz)) => outer = filter(hertz)
    some(:drone_pitch(pitch)) => source = drone(pitch)
    some(:riff_pitch(pitch)) => source = riff([52, pitch], 600)
  }

  bass_in([outer, inner], source)
}

fn expect_no_lasting_harm(typed: Typed) {
  var edited = synth_after([(patch_with(none), 10)]), untouched = copy edited
  is_refused = edited.refusal(patch_with(typed)) is not none
  heard = edited.listen(100)
  expect heard.all(sample => sample.is_finite())
  if is_refused { expect heard == untouched.listen(100) }

  // Once it's corrected, the drone is back, and in tune.
  edited.perform([(bass_in([]), 100)])
  expect edited.hertz() == 110
  expect is_refused == not typed.is_in_range()
}

test "whatever is typed for a setting, it's refused or does no lasting harm" (typed: Typed) {
  expect_no_lasting_harm(typed)
}

test "a setting at the very end of its range, or of the numbers, is refused or does no harm" {
  expect_no_lasting_harm(match each(0..4) {
    0 => :feedback(each(F32(1), -1.0) * each(F32(1), 1.0000001, F32.infinity(), F32.nan()))
    1 => :cutoff(each(1.0, -1.0) * each(0.0, 1e-300, F64.max_value(), F64.infinity(), F64.nan()))
    2 => :drone_pitch(each(Int.min_value(), -1, 0, 127, 128, Int.max_value()))
    else => :riff_pitch(each(Int.min_value(), -1, 0, 127, 128, Int.max_value()))
  })
}
