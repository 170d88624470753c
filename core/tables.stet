// Keeps each unit's sound and state, in the slot that the roster gives it.

import ./fades { Fade, Frames }
import ./index { Capacity, Slot }
import ./patches { Patch, Sound }
import ./paths { UnitId }
import ./roster { NoRoom, Roster }
import ./voices { Voice }
import ./wiring { Wiring }

pub data Occupant<S: Sound, State: Owned> { sound: S, state: State }

// All of a table's own memory is allocated when it's made. A unit's state is never moved or copied
// while the unit plays or fades.
pub type Table<S: Sound, State: Owned> {
  roster: Roster,
  wiring: Wiring,
  occupants: List<Occupant<S, State>?>,

  // The slots that are ranked from the roster's size up to here still hold removed units' states.
  occupied: Size = 0,
}
  claim @roster.is_valid()

// Makes a table with nothing playing. Fading units need slots too, so to replace one whole patch
// with another, the capacity has to cover both. With a `fade_in` of 0, units start at full gain.
pub fn Table.new(capacity: Capacity, fade_in: Frames, fade_out: Frames) -> Table<S, State> {
  require fade_out > 0

  Table {
    roster: Roster.new(capacity, fade_in, fade_out),
    wiring: Wiring.new(capacity),
    occupants: List.filled_by(capacity, _ => none),
  }
}

pub fn Table.capacity(self) -> Size { @roster.units.size }

// How many units are playing or fading.
pub fn Table.size(self) -> Size { @roster.size }

// Every voice's buses are numbered below this. It changes only at an edit, and is at most one more
// than the capacity.
pub fn Table.bus_count(self) -> Size { @wiring.size + 1 }

// Replaces the running patch. A unit whose path and kind are already here, even fading, keeps its
// state and takes the new sound. Any other gets its state from `start`, and those that the patch
// leaves out begin to fade. If that wouldn't all fit, nothing changes, and `start` isn't called.
pub fn Table.apply(edit self, patch: Patch<S>, start: fn(S) -> State) fails NoRoom {
  claim if fails { identical(self, old self) }

  // An edit changes no state but that of the units that it starts.
  claim every slot, unit in @roster.units {
    if unit.fate is not :started and (old @occupants).get(slot) is some(some(before)) {
      @occupants.get(slot) is some(some(after)) and identical(after.state, before.state)
    }
  }

  @roster.admit(patch.nodes)
  @wiring.rebuild(@roster)
  @occupied = max(@occupied, @roster.size)
  for at, sound in patch.sounds {
    slot = @roster.ranking[at]
    if @roster.units[slot].fate is :started {
      @occupants[slot] = Occupant { sound, state: start(sound) }
    } else {
      @occupant(slot).sound = sound
    }
  }
}

// The state of a unit that's playing or fading. It isn't a copy, so it can be changed in place.
pub fn Table.get(self, id: UnitId) -> edit State? { @occupant(try @roster.find(id)).state }

// How to play a unit in the coming block, or none if it's neither playing nor fading.
pub fn Table.voice(self, id: UnitId) -> Voice? {
  claim never allocates
  claim never frees
  claim terminates
  claim Roster.id_in.calls.size <= 33 and Fade.has_died_away.calls.size <= 1
  claim if result is some(voice) { voice.id == id }

  @voice_in(try @roster.find(id))
}

// Calls `play` once for each unit that's playing or fading, after all the units that feed it. A
// fading unit has the sound that it was last declared with.
pub fn Table.each(edit self, play: fn(Voice, S, edit State)) {
  for at in 0..@wiring.size {
    slot = @wiring.order[at]
    if @roster.is_vacant(slot) { continue }
    voice = @voice_in(slot)
    edit occupant = @occupant(slot)
    play(voice, occupant.sound, edit occupant.state)
  }
}

// Call this after each audio block. It moves the fades on, and removes the units that have gone
// silent.
pub fn Table.advance(edit self, frames: Frames) {
  claim never allocates
  claim never frees
  claim terminates
  claim Fade.has_died_away.calls.size <= 32 and Roster.id_in never called

  @roster.advance(frames)
}

// Hands back the sound and state of one removed unit, so that their memory can be reused, or freed
// away from the audio thread. This is optional: what's left is dropped when `apply` needs its slot.
pub fn Table.reclaim(edit self) -> Occupant<S, State>? {
  claim never allocates
  claim never frees

  if @occupied == @roster.size { return none }
  @occupied -= 1
  @occupants[@roster.ranking[@occupied]].take()
}

fn Table.occupant(self, slot: Slot) -> edit Occupant<S, State> {
  @occupants[slot] else panic("each unit on the roster has been started")
}

fn Table.voice_in(self, slot: Slot) -> Voice {
  unit = @roster.units[slot]
  Voice.new(unit.node.id, @wiring.buses[slot], unit.fade, block_start: @roster.now)
}
