// The settings that an edit is refused for.

part of synth

// A feedback past 1 or a negative cutoff would grow until it was infinite, and a pitch far too high
// would carry a drone's phase out of its cycle. Correcting the setting wouldn't mend the state.
pub type OutOfRange = feedback(F32) | cutoff(F64) | pitch(Int)

OutOfRange is Shown {
  fn text(self) -> Text {
    match self {
      :feedback(feedback) => "a feedback must be from -1 to 1, and this one is {feedback}"
      :cutoff(hertz) => "a cutoff must be from 0 to infinity, and this one is {hertz}"
      :pitch(pitch) => "a pitch must be from 0 to 127, and this one is {pitch}"
    }
  }
}

// The comparisons are written so that a setting that isn't a number fails them.
fn Unit.check_settings(self) {
  match self {
    :drone(drone) => check_pitch(drone.pitch)
    :pluck(pluck) => for pitch in pluck.pitches { check_pitch(pitch) }
    :lowpass(Lowpass { cutoff_hz }) => if not (cutoff_hz >= 0.0) {
      fail OutOfRange.cutoff(cutoff_hz)
    }
    :echo(Echo { feedback, .. }) => if not (-1.0 <= feedback <= 1.0) {
      fail OutOfRange.feedback(feedback)
    }
  }
}

fn check_pitch(pitch: Int) {
  if pitch is not 0..=127 { fail OutOfRange.pitch(pitch) }
}
