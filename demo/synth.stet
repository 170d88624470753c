// A small synthesizer, which keeps all of its state in a legato table. This file is its mixer.
// The parts have its sounds, their ranges, and three guards against clicks.

part sounds, ranges, glides, faders, recordings

import legato { Patch, Sound, Table, Voice, master_bus }
import math { tau }

pub const sample_rate = 48_000
pub const block_size = 128

pub type Block = [F32; block_size]

// `recent` is the end of the unit's last block, after its gain.
data Player {
  state: State,
  fader: Fader = Fader {},
  has_played: Bool = false,
  recent: [F32; recent_frames] = [F32(0); recent_frames],
}

// `has_a_move` says whether a moving sound is already on the bus as the block begins.
data Bus { samples: Block = [F32(0); block_size], has_a_move: Bool = false }

pub type Synth { units: Table<Unit, Player>, buses: List<Bus> }

pub fn Synth.new(capacity: legato.Capacity) -> Synth {
  Synth {
    units: Table.new(capacity, fade_in: sample_rate / 4, fade_out: sample_rate / 4),
    buses: List.filled(capacity + 1, Bus {}),
  }
}

// Replaces the running patch, unless a setting is out of range or the table refuses the edit.
pub fn Synth.evaluate(edit self, patch: Patch<Unit>) {
  claim if fails { identical(self, old self) }

  for unit in patch.sounds { unit.check_settings() }
  @units.apply(patch, unit => Player { state: start(unit) })
  @units.each((voice, _, edit player) => player.fader.follow_edit(voice))
  @begin_new_tapes()
}

fn Synth.clear_buses(edit self) {
  for edit bus in @buses[..@units.bus_count()] { bus = Bus {} }
}

// This is what an audio callback would call.
pub fn Synth.next_block(edit self) -> Block {
  claim never allocates
  claim never frees

  @clear_buses()
  @units.each_with_shares((voice, shares, unit, edit player) => {
    var made = [F32(0); block_size]
    for frame in 0..block_size {
      made[frame] = next_sample(unit, edit player.state, @buses[voice.input].samples[frame])
    }

    hears_a_move = @buses[voice.input].has_a_move
    if hears_a_move and not player.has_played { player.fader.rise_from(0.0) }
    player.has_played = true
    for frame, gain in player.fader.next_gains(voice) { made[frame] *= gain }
    player.recent.copy_from(made[block_size - recent_frames..])

    passes_a_move = hears_a_move or shares.get(1) is not none
    for share in shares {
      edit bus = @buses[share.output]
      if passes_a_move and share.level(0) > rounding { bus.has_a_move = true }
      for frame in 0..block_size { bus.samples[frame] += made[frame] * share.level(frame) }
    }
  })

  @units.advance(block_size)
  @buses[master_bus].samples
}
