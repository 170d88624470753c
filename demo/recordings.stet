// Guards against a click in a new echo's repeats.

part of synth

// Anything under this is silence.
const quietest: F32 = 1e-5

// "Just before an edit" is this many frames. One wouldn't do, since a wave may be crossing zero,
// and a whole block could reach back into a fade that has ended.
const recent_frames = 32

// A recording that began in the middle of a wave would click at each repeat, so it's faded in.
fn Tape.begin_after(edit self, input: [F32]) {
  is_silent = input.all(sample => sample.abs() < quietest)
  @intake = Glide { target: if is_silent { 1.0 } else { 0.0 } }
}

// Tells each new echo what was reaching it just before the edit. The last block's buses can't say,
// since an edit renumbers them, and a place with no unit had none. But no edit makes a share jump,
// so the units' recent sound is mixed again, on the new buses. A newcomer has none to add.
fn Synth.begin_new_tapes(edit self) {
  @clear_buses()
  @units.each_with_shares((voice, shares, _, edit player) => {
    if not player.has_played and edit player.state is :tape(tape) {
      tape.begin_after(@buses[voice.input].samples[..recent_frames])
    }

    for share in shares {
      edit bus = @buses[share.output]
      for frame, sample in player.recent { bus.samples[frame] += sample * share.level(0) }
    }
  })
}
