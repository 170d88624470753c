// The four sounds: what a performer declares, the state that each keeps, and its next sample.

part of synth

// Pitches are MIDI note numbers.
pub type Unit = drone(Drone) | pluck(Pluck) | lowpass(Lowpass) | echo(Echo)

pub data Drone { pitch: Int }
pub data Pluck { pitches: List<Int>, note_frames: Int } where pitches.size > 0 and note_frames > 0
pub data Lowpass { cutoff_hz: F64 }
pub data Echo { delay_frames: Int, feedback: F32 } where delay_frames > 0

pub Unit is Sound {
  fn kind(self) -> Int {
    match self {
      :drone(_) => 0
      :pluck(_) => 1
      :lowpass(_) => 2
      // An echo can't use a tape of another length, so each length is a kind of its own.
      :echo(echo) => -echo.delay_frames
    }
  }
}

type State = phase(F64) | note(Note) | filter(Filter) | tape(Tape)

// A note keeps the pitch and length that it began with, whatever becomes of its riff. Notes are
// numbered from 0, so a new riff starts as if an empty note -1 had just ended.
data Note { number: Int = -1, pitch: Int = 0, frames: Int = 0, age: Int = 0 }
data Filter { response: Glide, level: F32 = 0.0 }

// `intake` is how much of the input is recorded. recordings.stet decides where it begins.
data Tape {
  samples: List<F32>,
  feedback: Glide,
  intake: Glide = Glide { target: 1.0 },
  at: Int = 0,
}

fn start(unit: Unit) -> State {
  match unit {
    :drone(_) => :phase(0.0)
    :pluck(_) => :note(Note {})
    :lowpass(lowpass) => :filter(Filter { response: Glide { target: lowpass.response() } })
    :echo(echo) => :tape(Tape {
      samples: List.filled(echo.delay_frames, F32(0)),
      feedback: Glide { target: echo.feedback },
    })
  }
}

fn next_sample(unit: Unit, edit state: State, input: F32) -> F32 {
  match edit state {
    :phase(phase) if unit is :drone(drone) => drone.play(edit phase)
    :note(note) if unit is :pluck(pluck) => pluck.play(edit note)
    :filter(filter) if unit is :lowpass(lowpass) => lowpass.play(edit filter, input)
    :tape(tape) if unit is :echo(echo) => echo.play(edit tape, input)
    else => panic("state never passes between kinds of unit")
  }
}

fn Drone.play(self, edit phase: F64) -> F32 {
  phase += radians_per_frame(@pitch)
  if phase >= tau { phase -= tau }
  F32(0.15 * (phase + 1.2 * phase.sin()).sin())
}

fn Pluck.play(self, edit note: Note) -> F32 {
  if note.age == note.frames {
    number = note.number + 1
    note = Note { number, pitch: @pitches[number % @pitches.size], frames: @note_frames }
  }

  age = F64(note.age)
  note.age += 1
  loudness = min(age / 200.0, 1.0) * (1.0 - age / F64(note.frames)).powi(3)
  phase = age * radians_per_frame(note.pitch)
  F32(0.25 * loudness * (phase + loudness * phase.sin()).sin())
}

// How much of the way to its input the filter moves in a frame. This glides, and not the cutoff
// itself, since even the highest cutoff only takes it to 1.
fn Lowpass.response(self) -> F32 { F32(1.0 - (-tau * @cutoff_hz / F64(sample_rate)).exp()) }

fn Lowpass.play(self, edit filter: Filter, input: F32) -> F32 {
  filter.level += (input - filter.level) * filter.response.toward(@response())
  filter.level
}

fn Echo.play(self, edit tape: Tape, input: F32) -> F32 {
  repeat = tape.feedback.toward(@feedback) * tape.samples[tape.at]
  tape.samples[tape.at] = tape.intake.toward(1.0) * input + repeat
  tape.at = (tape.at + 1) % tape.samples.size
  input + repeat
}

fn radians_per_frame(pitch: Int) -> F64 {
  tau * 440.0 * F64(2).pow(F64(pitch - 69) / 12.0) / F64(sample_rate)
}
