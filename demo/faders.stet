// Guards against a click when a unit comes in quickly on a sound that's already going.

part of synth

// A share that's meant to be 0 may be off by this much.
const rounding: F32 = 1e-6

// A short fade-in makes a unit's gain jump, which would click if the unit returns during its fade,
// or starts where a moving sound is already going through. So then it's held under a ceiling, which
// glides up from the gain last heard.
data Fader { ceiling: Glide = Glide { target: 1.0 }, heard: F32 = 0.0, is_fading_out: Bool = false }

fn Fader.rise_from(edit self, gain: F32) { @ceiling = Glide { target: gain } }

// This has to see every edit, since a unit can be deleted and return between two blocks.
fn Fader.follow_edit(edit self, voice: Voice) {
  if @is_fading_out and not voice.is_fading_out() { @rise_from(@heard) }
  @is_fading_out = voice.is_fading_out()
  @heard = min(voice.gain(0), @ceiling.value())
}

fn Fader.next_gains(edit self, voice: Voice) -> Block {
  var gains = [F32(0); block_size]
  for frame in 0..block_size { gains[frame] = voice.gain(frame) }
  if @ceiling.value() < 1.0 {
    for edit gain in gains { gain = min(gain, @ceiling.toward(1.0)) }
  }

  @heard = gains[block_size - 1]
  gains
}
