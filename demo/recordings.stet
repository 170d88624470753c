// Guards against a click in a new echo's repeats. A recording that began in the middle of a wave
// would click at each one, so it's faded in, unless only silence was reaching the echo's place just
// before the edit.

part of synth

// Anything under this is silence.
const quietest: F32 = 1e-5

// "Just before an edit" is this many frames. One wouldn't do, since a wave may be crossing zero,
// and a whole block could reach back into a fade that has ended.
const recent_frames = 32

// The end of a unit's last block, after its gain. A newcomer has none until it has played.
type Recent = [F32; recent_frames]

fn end_of(block: Block) -> Recent {
  var recent = [F32(0); recent_frames]
  recent.copy_from(block[block_size - recent_frames..])
  recent
}

fn Tape.begin_after(edit self, input: [F32]) {
  is_silent = input.all(sample => sample.abs() < quietest)
  @intake = Glide { target: if is_silent { 1.0 } else { 0.0 } }
}

// A new echo needs what was reaching it just before the edit. The last block's buses can't say,
// since an edit renumbers them, and a place with no unit had none. But no edit makes a share jump,
// so each unit that has played sends its recent sound again, at the levels that its shares have
// now, and a new echo listens to that.
fn Player.replay_recent(edit self, voice: Voice, shares: Shares, edit buses: [Block]) {
  if @recent is some(recent) {
    for share in shares { mix(edit buses[share.output], recent, _ => share.level(0)) }
  } else if edit @state is :tape(tape) {
    tape.begin_after(buses[voice.input][..recent_frames])
  }
}
