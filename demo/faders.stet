// Guards against a click when a unit comes in quickly on a sound that's already going. That's so if
// it returns during its fade, or starts where a moving sound is already going through. A short
// fade-in would make its gain jump, so the gain is held under a ceiling, which glides up to 1.

part of synth

// A share that's meant to be 0 may be off by this much.
const share_rounding: F32 = 1e-6

// `heard` is the gain that the unit has reached, under its ceiling.
data Fader {
  ceiling: Glide = Glide { target: 1.0 },
  heard: F32 = 0.0,
  is_fading_out: Bool = false,
  has_played: Bool = false,

  // What the edits since the last block have done: the gain at which they brought the unit back,
  // and whether they've left a moving sound going into it.
  returned_at: F32? = none,
  hears_a_move: Bool = false,
}

// This has to see every edit, since a unit can be deleted and return between two blocks.
fn Fader.follow_edit(edit self, voice: Voice, hears_a_move: Bool) {
  if @is_fading_out and not voice.is_fading_out() { @returned_at = @heard }
  @is_fading_out = voice.is_fading_out()
  @hears_a_move = hears_a_move
  @heard = min(voice.gain(0), @returned_at else @ceiling.value())
}

// The gain that the ceiling drops to as the coming block begins, if the unit could click there.
fn Fader.rises_from(self) -> F32? {
  if @hears_a_move and not @has_played { 0.0 } else { @returned_at }
}

fn Fader.next_gains(edit self, voice: Voice) -> Block {
  if @rises_from() is some(gain) { @ceiling = Glide { target: gain } }
  @returned_at = none
  @has_played = true

  var gains = [F32(0); block_size]
  for frame in 0..block_size { gains[frame] = voice.gain(frame) }
  if @ceiling.value() < 1.0 {
    for edit gain in gains { gain = min(gain, @ceiling.toward(1.0)) }
  }

  @heard = gains[block_size - 1]
  gains
}

// Returns whether a moving sound is going into this unit. If one is, or the unit is moving itself,
// this marks the buses where it already has a share, for the units that read those.
fn trace_move(voice: Voice, shares: Shares, edit has_a_move: [Bool]) -> Bool {
  hears_a_move = has_a_move[voice.input]
  if hears_a_move or is_moving(shares) {
    for share in shares {
      if share.level(0) > share_rounding { has_a_move[share.output] = true }
    }
  }

  hears_a_move
}

// A unit's first share is its own place's, so a second is that of a place that it's leaving.
fn is_moving(shares: Shares) -> Bool { shares.get(1) is not none }
