import random

test "changing an echo's feedback makes no click" {
  expect_smooth_change(echo(300, 0.2), echo(300, 0.8), after_blocks: 105)
}

test "changing a filter's cutoff makes no click" {
  expect_smooth_change(filter(100.0), filter(8000.0), after_blocks: 123)
}

// An effect whose setting can be worked out from its samples. Its input is 0, 1, 0, 1 and so on.
type Probe { state: State, frame: Int = 0, last: F32 = 0.0 }

// Plays for this many frames, and returns the last one's feedback, or its cutoff in kHz.
fn Probe.setting_after(edit self, effect: Unit, frames: Int) -> F64 {
  var setting = 0.0
  for _ in 0..frames {
    input = F32(@frame % 2)
    output = next_sample(effect, edit @state, input)
    setting = if effect is :echo(_) {
      F64((output - input) / @last)
    } else {
      -F64((input - output) / (input - @last)).ln() * F64(sample_rate) / tau / 1000.0
    }

    @frame += 1
    @last = output
  }

  setting
}

test "a setting starts as declared, and glides from wherever it is within 2,400 frames" {
  (low, high) = each((echo(1, 0.2), echo(1, 0.8)), (filter(200.0), filter(800.0)))
  var probe = Probe { state: start(low) }
  expect (probe.setting_after(low, 3) - 0.2).abs() < 1e-4

  halfway = probe.setting_after(high, 1200)
  expect 0.4 < halfway < 0.6
  expect (probe.setting_after(low, 1) - halfway).abs() < 1e-3
  expect (probe.setting_after(low, 2399) - 0.2).abs() < 1e-4
  expect (probe.setting_after(high, 2400) - 0.8).abs() < 1e-4
  expect (probe.setting_after(high, 5000) - 0.8).abs() < 1e-4
}

test "no run of changes makes a click, however they're timed" {
  var rng = random.new(each(0..8)), synth = Synth.new(8), heard = List<F32>()
  for _ in 0..60 {
    var patch = Patch<Unit>.new()
    space = patch.add(random_effect(edit rng))
    _ = patch.add(random_source(edit rng), inside: space)
    synth.evaluate(patch)
    heard.append(synth.listen(rng.below([3, 20, 200][rng.below(3)])))
  }

  expect largest_step(heard) <= 0.016 and heard.any(sample => sample > 0.1)
}
