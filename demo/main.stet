// Plays a short live-coded set, with an edit every three seconds, and saves it as a WAV file.

import io
import legato { Patch }
import ./synth { Drone, Echo, Lowpass, Pluck, Synth, Unit, sample_rate }

const sixteenth = sample_rate / 8

// This is out of step with the notes, so an edit that restarted anything would be heard.
const frames_between_edits = 24 * sixteenth + 2000

const dotted_echo: Unit = :echo(Echo { delay_frames: 3 * sixteenth, feedback: 0.5 })
const muffler: Unit = :lowpass(Lowpass { cutoff_hz: 400.0 })

table Riff | pitches: List<Int>               | sixteenths: Int {
  arp      | [57, 64, 60, 67, 64, 72, 67, 64] | 1
  bells    | [81, 79, 76, 84, 83]             | 4
}

data Edit { caption: Text, patch: Patch<Unit> }

// Some riffs inside an effect, over some unnamed drones.
fn declare(effect: Unit, riffs: [Riff], drones: [Int]) -> Patch<Unit> {
  var patch = Patch<Unit>.new()
  space = patch.add(effect, name: "space")
  for riff in riffs {
    pluck = Pluck { pitches: riff.pitches, note_frames: riff.sixteenths * sixteenth }
    _ = patch.add(:pluck(pluck), name: riff.name, inside: space)
  }

  for pitch in drones { _ = patch.add(:drone(Drone { pitch })) }
  patch
}

fn set_list() -> List<Edit> {
  [
    Edit { caption: "an arpeggio in an echo", patch: declare(dotted_echo, [:arp], []) },
    Edit { caption: "add a drone", patch: declare(dotted_echo, [:arp], [45]) },
    Edit {
      caption: "put bells before the arpeggio",
      patch: declare(dotted_echo, [:bells, :arp], [45]),
    },
    Edit { caption: "retune the drone", patch: declare(dotted_echo, [:bells, :arp], [41]) },
    Edit { caption: "a wall of drones", patch: declare(dotted_echo, [], [33, 40, 45, 52, 57, 64]) },
    Edit { caption: "swap the echo for a filter", patch: declare(muffler, [:bells, :arp], [45]) },
    Edit { caption: "hush", patch: Patch.new() },
  ]
}

fn perform(edits: [Edit], frames_each: Int) -> List<F32> {
  var player = Synth.new(capacity: 8), samples = List<F32>()
  for number, Edit { caption, patch } in edits {
    Console.print("{(F64(samples.size) / F64(sample_rate)).to_fixed(1).pad_start(4)} s  {caption}")
    player.evaluate(patch) catch refusal { Console.print("        refused: {refusal}") }
    while samples.size < (number + 1) * frames_each { samples.extend(player.next_block()) }
  }

  samples
}

// One channel of 16-bit PCM.
fn wav_file(samples: [F32]) -> List<u8> {
  var file = copy "RIFF".bytes
  file.put_le32(u32(36 + 2 * samples.size))
  file.extend("WAVEfmt ")
  file.put_le32(16)  // The size of this chunk
  file.put_le16(1)   // PCM
  file.put_le16(1)   // Channels
  file.put_le32(sample_rate)
  file.put_le32(2 * sample_rate)  // Bytes a second
  file.put_le16(2)                // Bytes a frame
  file.put_le16(16)               // Bits a sample
  file.extend("data")
  file.put_le32(u32(2 * samples.size))
  for sample in samples {
    file.put_le16(u16.wrap((sample * 32767.0).to_int_clamped(-32767, 32767)))
  }

  file
}

fn main() -> u8 {
  [file] = Env.args() else {
    Log.line("usage: demo FILE.wav")
    return 2
  }

  io.save("{file}", wav_file(perform(set_list(), frames_between_edits)))
  0
}
