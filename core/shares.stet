// How a unit's output is divided among its own place and the ones that it's leaving.

import ./fades { Fade, Frames }
import ./moves { Departure }
import ./paths { UnitPath }

// The part of a unit's output that goes to one place, which is a path or `root` for the top. Like a
// voice, it's only good until the table's next `advance` or `apply`.
pub type Share { pub readonly place: UnitPath, fade: Fade, block_start: Int }

internal fn Share.new(place: UnitPath, fade: Fade, block_start: Int) -> Share {
  Share { place, fade, block_start }
}

// How large a part it is, from 0 to 1, at this frame of the block. It applies after the gain.
pub fn Share.level(self, frame: Frames) -> F32 { @fade.gain(@block_start + frame) }

// A unit's shares: first its own place's, and then those that are falling, from the newest.
pub type Shares { own: Share?, departures: [Departure], block_start: Int }

internal fn Shares.new(own: Share, departures: [Departure]) -> Shares {
  Shares { own, departures, block_start: own.block_start }
}

pub Shares is Iterator {
  fn next(edit self) -> Share? {
    if @own.take() is some(own) { return own }

    // Falls all have one length, so once one has ended, the older ones have too.
    departure = try @departures.first()
    if departure.share.has_died_away(@block_start) { return none }
    @departures = @departures[1..]
    Share.new(departure.place, departure.share, @block_start)
  }
}
