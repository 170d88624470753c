// Laws about the package's calls. Generic code is proved for the types that it's used with, so
// these use a state that owns memory, as an echo does.

import ./core/fades
import ./core/roster
import ./legato { Frames, Occupant, Patch, Sound, Table, UnitId }

pub data Tone { kind: Int, hz: Int }

pub Tone is Sound {
  fn kind(self) -> Int { @kind }
}

pub type Tapes = Table<Tone, List<Int>>

pub fn declare(edit patch: Patch<Tone>, tone: Tone, name: Str?, inside: UnitId?) -> UnitId {
  claim if succeeds { result.kind == tone.kind }

  patch.add(tone, name, inside)
}

pub fn look_up(units: Tapes, id: UnitId) -> read List<Int>? {
  claim identical(result, units.state_of(id))
  claim never panics
  claim never allocates
  claim never frees
  claim terminates
  claim roster.Roster.id_in.calls.size <= 33 and fades.Fade.has_died_away.calls.size <= 1

  units.get(id)
}

pub data Watched { was_playing: Bool, before: List<Int>?, after: List<Int>? }

pub fn watch_a_cleanup(edit units: Tapes, frames: Frames, id: UnitId) -> Watched {
  // A unit that's still there has exactly the state that it had.
  claim result.after is none or result.after == result.before

  // Only a unit that was fading out can go.
  claim if result.was_playing { result.after is not none }

  was_playing = units.voice(id) is some(voice) and not voice.is_fading_out()
  before = copy units.get(id)
  units.advance(frames)
  Watched { was_playing, before, after: units.get(id) }
}

pub fn edit_with_plain_state(edit units: Table<Tone, Int>, patch: Patch<Tone>) {
  // The table's own part of an edit, and of playing a block, leaves the heap alone.
  claim never allocates
  claim never frees

  units.apply(patch, _ => 0)
  units.each((_, tone, edit state) => state = tone.hz)
}

pub fn edit_with_tapes(edit units: Tapes, patch: Patch<Tone>) {
  claim if fails { identical(units, old units) }

  units.apply(patch, tone => [tone.hz])
}

pub fn reclaim_a_tape(edit units: Tapes) -> Occupant<Tone, List<Int>>? {
  claim terminates

  units.reclaim()
}
