// How a unit's output is divided among its own place and its departures (see moves.stet).

import ./fades { Fade, Frames }
import ./index { Slot }
import ./moves { Departure, Moves }
import ./paths { UnitPath }
import ./roster { Roster }
import ./wiring { Wiring }

// The part of a unit's output that goes to one place, which is a path or `root` for the top. It's
// added to the bus `output`. A share is only good until the table's next `advance` or `apply`.
pub type Share {
  pub readonly place: UnitPath,
  pub readonly output: u32,
  fade: Fade,
  block_start: Int,
}

// How large a part it is, from 0 to 1, at this frame of the block. It applies after the gain.
pub fn Share.level(self, frame: Frames) -> F32 { @fade.gain(@block_start + frame) }

// A unit's shares: first its own place's, and then those of the places it's leaving, newest first.
pub type Shares { own: Share?, departures: [Departure], outputs: [u32], block_start: Int }

internal fn Shares.new(slot: Slot, roster: Roster, moves: Moves, wiring: Wiring) -> Shares {
  placing = moves.placing(slot)
  Shares {
    own: Share {
      place: moves.place_of(roster, slot),
      output: wiring.buses[slot].output,
      fade: placing.share,
      block_start: roster.now,
    },
    departures: moves.departures_of(slot),
    outputs: wiring.departure_buses[placing.first..placing.end],
    block_start: roster.now,
  }
}

pub Shares is Iterator {
  fn next(edit self) -> Share? {
    if @own.take() is some(own) { return own }

    // Departures all have one length, so once one has ended, the older ones have too.
    Departure { place, share } = try @departures.first()
    if share.has_died_away(@block_start) { return none }
    output = @outputs[0]
    @departures = @departures[1..]
    @outputs = @outputs[1..]
    Share { place, output, fade: share, block_start: @block_start }
  }
}
