// What a synthesizer needs in order to play one unit for one block.

import ./fades { Fade, Frames }
import ./paths { UnitId }
import ./wiring { Buses }

// The unit reads what its children made from the bus `input`, and adds its own sound to the bus
// `output`, or divides it among its shares if it may be moving. A voice is only good until the
// table's next `advance` or `apply`.
pub type Voice {
  pub readonly id: UnitId,
  pub readonly input: u32,
  pub readonly output: u32,
  fade: Fade,
  block_start: Int,
}

internal fn Voice.new(id: UnitId, buses: Buses, fade: Fade, block_start: Int) -> Voice {
  Voice { id, input: buses.input, output: buses.output, fade, block_start }
}

// What to multiply the unit's output by, from 0 to 1, at this frame of the block.
pub fn Voice.gain(self, frame: Frames) -> F32 { @fade.gain(@block_start + frame) }

// Whether the running patch has left this unit out.
pub fn Voice.is_fading_out(self) -> Bool { @fade.is_out }
