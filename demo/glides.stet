// Guards against a click when a setting changes. The table hands a kept unit its new sound at once,
// so a setting that would click if it jumped is kept in the state as a `Glide`.

part of synth

const glide_frames = 2400

// It's `slope` away from its target for each frame that's left.
data Glide { target: F32, slope: F32 = 0.0, frames_left: Int = 0 }

fn Glide.value(self) -> F32 { @target + @slope * F32(@frames_left) }

// Returns this frame's value. A new target is approached from wherever the glide has got to.
fn Glide.toward(edit self, target: F32) -> F32 {
  if target != @target {
    slope = (@value() - target) / F32(glide_frames)
    self = Glide { target, slope, frames_left: glide_frames }
  }

  if @frames_left > 0 { @frames_left -= 1 }
  @value()
}
