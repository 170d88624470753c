// A unit's gain, as a straight line against the table's count of frames. Since a fade is worked out
// from the time, passing a block needs no visit to the units.

// A length of time, in samples per channel. The limit is about a day at 48 kHz.
pub type Frames = Int where 0 <= it <= 0xffff_ffff

// The slope is how much higher the gain is for each frame before `ends`.
internal type Fade { internal readonly is_out: Bool, slope: F32, internal readonly ends: Int }

internal fn fade_in(gain: F32, now: Int, length: Frames) -> Fade {
  slope = if length == 0 { F32(0) } else { (gain - 1.0) / F32(length) }
  Fade { is_out: false, slope, ends: now + length }
}

// This takes the whole length even from a low gain, so units finish in the order that they
// vanished, and none outlasts the unit that it feeds.
internal fn fade_out(gain: F32, now: Int, length: Frames) -> Fade {
  require length > 0

  Fade { is_out: true, slope: gain / F32(length), ends: now + length }
}

internal fn Fade.gain(self, now: Int) -> F32 {
  target: F32 = if @is_out { 0.0 } else { 1.0 }
  target + @slope * F32(max(@ends - now, 0))
}

internal fn Fade.has_died_away(self, now: Int) -> Bool { @is_out and now >= @ends }
