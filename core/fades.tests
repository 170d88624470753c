fn gains(fade: Fade, from: Int) -> List<F32> { List.filled_by(6, frame => fade.gain(from + frame)) }

expect gains(fade_in(0.0, 10, 4), 10) == [0.0, 0.25, 0.5, 0.75, 1.0, 1.0]
expect gains(fade_in(0.0, 10, 0), 10) == [1.0, 1.0, 1.0, 1.0, 1.0, 1.0]
expect gains(fade_out(0.5, 10, 4), 10) == [0.5, 0.375, 0.25, 0.125, 0.0, 0.0]

// A late start costs no precision.
expect gains(fade_out(1.0, 1 << 60, 4), 1 << 60) == [1.0, 0.75, 0.5, 0.25, 0.0, 0.0]

test "only a fade out dies away, and only at its end" {
  expect not fade_out(1.0, 10, 4).has_died_away(13)
  expect fade_out(1.0, 10, 4).has_died_away(14)
  expect not fade_in(0.0, 10, 4).has_died_away(14)
}

test "a fade starts at its gain, and stays from 0 to 1" (level: u16, length: Frames, at: Frames) {
  gain = F32(level) / 65535.0
  rising = fade_in(gain, 0, length)
  falling = fade_out(gain, 0, max(length, 1))
  expect if length == 0 { rising.gain(0) == 1.0 } else { (rising.gain(0) - gain).abs() < 1e-6 }
  expect (falling.gain(0) - gain).abs() < 1e-6
  expect 0.0 <= rising.gain(at) <= 1.0 and 0.0 <= falling.gain(at) <= 1.0
}
