import random

test "changing an echo's feedback makes no click" {
  low = sources_in([echo(300, 0.2)], [drone(45)])
  high = sources_in([echo(300, 0.8)], [drone(45)])
  expect_no_click(perform([(low, 105), (high, 200)]))
}

test "changing a filter's cutoff makes no click" {
  low = sources_in([filter(100.0)], [drone(45)])
  high = sources_in([filter(8000.0)], [drone(45)])
  expect_no_click(perform([(low, 123), (high, 200)]))
}

// An effect whose setting can be worked out from its samples. Its input is 0, 1, 0, 1 and so on.
type Probe { state: State, frame: Int = 0, last: F32 = 0.0 }

// Plays for this many frames, and returns the last one's feedback, or its cutoff in kHz.
fn Probe.setting_after(edit self, effect: Unit, frames: Int) -> F64 {
  var setting = 0.0
  for _ in 0..frames {
    input = F32(@frame % 2)
    output = next_sample(effect, edit @state, input)
    setting = if effect is :echo(_) {
      F64((output - input) / @last)
    } else {
      -F64((input - output) / (input - @last)).ln() * F64(sample_rate) / tau / 1000.0
    }

    @frame += 1
    @last = output
  }

  setting
}

test "a setting starts as declared, and glides from wherever it is within 2,400 frames" {
  (low, high) = each((echo(1, 0.2), echo(1, 0.8)), (filter(200.0), filter(800.0)))
  var probe = Probe { state: start(low) }
  expect (probe.setting_after(low, 3) - 0.2).abs() < 1e-4

  halfway = probe.setting_after(high, 1200)
  expect 0.4 < halfway < 0.6
  expect (probe.setting_after(low, 1) - halfway).abs() < 1e-3
  expect (probe.setting_after(low, 2399) - 0.2).abs() < 1e-4
  expect (probe.setting_after(high, 2400) - 0.8).abs() < 1e-4
  expect (probe.setting_after(high, 5000) - 0.8).abs() < 1e-4
}

test "no run of changes makes a click, however they're timed" {
  var rng = random.new(each(0..8))
  set = List.filled_by(60, _ => {
    var patch = Patch<Unit>.new()
    space = patch.add(random_effect(edit rng))
    _ = patch.add(random_source(edit rng), inside: space)
    (patch, random_wait(edit rng))
  })

  expect_no_click(perform(set, capacity: 8))
}
