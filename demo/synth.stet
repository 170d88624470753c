// A small synthesizer, which keeps all of its state in a legato table. This file is its mixer.
// The parts have its sounds, their ranges, and three guards against clicks.

part sounds, ranges, glides, faders, recordings

import legato { Patch, Shares, Sound, Table, Voice, master_bus }
import math { tau }

pub const sample_rate = 48_000
pub const block_size = 128

pub type Block = [F32; block_size]

const silence: Block = [F32(0); block_size]

// What the table keeps for each unit: its sound's state, and what two of the guards know of it.
data Player { state: State, fader: Fader = Fader {}, recent: Recent? = none }

pub type Synth {
  units: Table<Unit, Player>,
  buses: List<Block>,

  // Only `update_guards` uses this, to mark the buses that a moving sound is on.
  has_a_move: List<Bool>,
}

pub fn Synth.new(capacity: legato.Capacity) -> Synth {
  Synth {
    units: Table.new(capacity, fade_in: sample_rate / 4, fade_out: sample_rate / 4),
    buses: List.filled(capacity + 1, silence),
    has_a_move: List.filled(capacity + 1, false),
  }
}

// Replaces the running patch, unless a setting is out of range or the table refuses the edit.
pub fn Synth.evaluate(edit self, patch: Patch<Unit>) {
  claim if fails { identical(self, old self) }

  for unit in patch.sounds { unit.check_settings() }
  @units.apply(patch, unit => Player { state: start(unit) })
  @update_guards()
}

// Shows each unit's guards what the edit has done. Both follow sound along the buses, so they start
// from clear ones, and see the units in the order of playing.
fn Synth.update_guards(edit self) {
  @clear_buses(recent_frames)
  @has_a_move[..@units.bus_count()].fill(false)
  @units.each_with_shares((voice, shares, _, edit player) => {
    player.fader.follow_edit(voice, hears_a_move: trace_move(voice, shares, edit @has_a_move))
    player.replay_recent(voice, shares, edit @buses)
  })
}

// This is what an audio callback would call.
pub fn Synth.next_block(edit self) -> Block {
  claim never allocates
  claim never frees

  @clear_buses(block_size)
  @units.each_with_shares((voice, shares, unit, edit player) => {
    var made = silence
    for frame, input in @buses[voice.input] {
      made[frame] = next_sample(unit, edit player.state, input)
    }

    // These are `voice.gain(frame)`, unless that would click.
    for frame, gain in player.fader.next_gains(voice) { made[frame] *= gain }
    for share in shares {
      mix(edit @buses[share.output], made, frame => share.level(frame))
    }

    player.recent = end_of(made)
  })

  @units.advance(block_size)
  @buses[master_bus]
}

// Clears this many frames at the start of each bus that's in use.
fn Synth.clear_buses(edit self, frames: Size) {
  for edit bus in @buses[..@units.bus_count()] { bus[..frames].fill(0.0) }
}

// Adds a sound to the start of a bus, at the level that's given for each frame.
fn mix(edit bus: Block, sound: [F32], level: fn(Int) -> F32) {
  for frame, sample in sound { bus[frame] += sample * level(frame) }
}
