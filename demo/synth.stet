// A small synthesizer, which keeps all of its state in a legato table.

import legato { Patch, Sound, Table, Voice, master_bus }
import math { tau }

pub const sample_rate = 48_000
pub const block_size = 128
const glide_frames = 2400

// A share that's meant to be 0 may be off by this much.
const rounding: F32 = 1e-6

// Anything under this is silence.
const quietest: F32 = 1e-5

// "Just before an edit" is this many frames. One wouldn't do, since a wave may be crossing zero,
// and a whole block could reach back into a fade that has ended.
const recent_frames = 32

pub type Block = [F32; block_size]

// Pitches are MIDI note numbers.
pub type Unit = drone(Drone) | pluck(Pluck) | lowpass(Lowpass) | echo(Echo)

pub data Drone { pitch: Int }
pub data Pluck { pitches: List<Int>, note_frames: Int } where pitches.size > 0 and note_frames > 0
pub data Lowpass { cutoff_hz: F64 }
pub data Echo { delay_frames: Int, feedback: F32 } where delay_frames > 0

pub Unit is Sound {
  fn kind(self) -> Int {
    match self {
      :drone(_) => 0
      :pluck(_) => 1
      :lowpass(_) => 2
      // An echo can't use a tape of another length, so each length is a kind of its own.
      :echo(echo) => -echo.delay_frames
    }
  }
}

// A feedback past 1 or a negative cutoff would grow until it was infinite, and a pitch far too high
// would carry a drone's phase out of its cycle. Correcting the setting wouldn't mend the state.
pub type OutOfRange = feedback(F32) | cutoff(F64) | pitch(Int)

OutOfRange is Shown {
  fn text(self) -> Text {
    match self {
      :feedback(feedback) => "a feedback must be from -1 to 1, and this one is {feedback}"
      :cutoff(hertz) => "a cutoff must be from 0 to infinity, and this one is {hertz}"
      :pitch(pitch) => "a pitch must be from 0 to 127, and this one is {pitch}"
    }
  }
}

// The comparisons are written so that a setting that isn't a number fails them.
fn Unit.check_settings(self) {
  match self {
    :drone(drone) => check_pitch(drone.pitch)
    :pluck(pluck) => for pitch in pluck.pitches { check_pitch(pitch) }
    :lowpass(Lowpass { cutoff_hz }) => if not (cutoff_hz >= 0.0) {
      fail OutOfRange.cutoff(cutoff_hz)
    }
    :echo(Echo { feedback, .. }) => if not (-1.0 <= feedback <= 1.0) {
      fail OutOfRange.feedback(feedback)
    }
  }
}

fn check_pitch(pitch: Int) {
  if pitch is not 0..=127 { fail OutOfRange.pitch(pitch) }
}

type State = phase(F64) | note(Note) | filter(Filter) | tape(Tape)

// A note keeps the pitch and length that it began with, whatever becomes of its riff. Notes are
// numbered from 0, so a new riff starts as if an empty note -1 had just ended.
data Note { number: Int = -1, pitch: Int = 0, frames: Int = 0, age: Int = 0 }
data Filter { response: Glide, level: F32 = 0.0 }

// `intake` is how much of the input is recorded.
data Tape {
  samples: List<F32>,
  feedback: Glide,
  intake: Glide = Glide { target: 1.0 },
  at: Int = 0,
}

// A recording that began in the middle of a wave would click at each repeat, so it's faded in.
fn Tape.begin_after(edit self, input: [F32]) {
  is_silent = input.all(sample => sample.abs() < quietest)
  @intake = Glide { target: if is_silent { 1.0 } else { 0.0 } }
}

// The table hands a kept unit its new sound at once, so a setting that would click if it jumped is
// kept in the state as one of these. It's `slope` away from its target for each frame that's left.
data Glide { target: F32, slope: F32 = 0.0, frames_left: Int = 0 }

fn Glide.value(self) -> F32 { @target + @slope * F32(@frames_left) }

// Returns this frame's value. A new target is approached from wherever the glide has got to.
fn Glide.toward(edit self, target: F32) -> F32 {
  if target != @target {
    slope = (@value() - target) / F32(glide_frames)
    self = Glide { target, slope, frames_left: glide_frames }
  }

  if @frames_left > 0 { @frames_left -= 1 }
  @value()
}

fn start(unit: Unit) -> State {
  match unit {
    :drone(_) => :phase(0.0)
    :pluck(_) => :note(Note {})
    :lowpass(lowpass) => :filter(Filter { response: Glide { target: lowpass.response() } })
    :echo(echo) => :tape(Tape {
      samples: List.filled(echo.delay_frames, F32(0)),
      feedback: Glide { target: echo.feedback },
    })
  }
}

// A short fade-in makes a unit's gain jump, which would click if the unit returns during its fade,
// or starts where a moving sound is already going through. So then it's held under a ceiling, which
// glides up from the gain last heard.
data Fader { ceiling: Glide = Glide { target: 1.0 }, heard: F32 = 0.0, is_fading_out: Bool = false }

fn Fader.rise_from(edit self, gain: F32) { @ceiling = Glide { target: gain } }

// This has to see every edit, since a unit can be deleted and return between two blocks.
fn Fader.follow_edit(edit self, voice: Voice) {
  if @is_fading_out and not voice.is_fading_out() { @rise_from(@heard) }
  @is_fading_out = voice.is_fading_out()
  @heard = min(voice.gain(0), @ceiling.value())
}

fn Fader.next_gains(edit self, voice: Voice) -> Block {
  var gains = [F32(0); block_size]
  for frame in 0..block_size { gains[frame] = voice.gain(frame) }
  if @ceiling.value() < 1.0 {
    for edit gain in gains { gain = min(gain, @ceiling.toward(1.0)) }
  }

  @heard = gains[block_size - 1]
  gains
}

// `recent` is the end of the unit's last block, after its gain.
data Player {
  state: State,
  fader: Fader = Fader {},
  has_played: Bool = false,
  recent: [F32; recent_frames] = [F32(0); recent_frames],
}

// `has_a_move` says whether a moving sound is already on the bus as the block begins.
data Bus { samples: Block = [F32(0); block_size], has_a_move: Bool = false }

pub type Synth { units: Table<Unit, Player>, buses: List<Bus> }

pub fn Synth.new(capacity: legato.Capacity) -> Synth {
  Synth {
    units: Table.new(capacity, fade_in: sample_rate / 4, fade_out: sample_rate / 4),
    buses: List.filled(capacity + 1, Bus {}),
  }
}

// Replaces the running patch, unless a setting is out of range or the table refuses the edit.
pub fn Synth.evaluate(edit self, patch: Patch<Unit>) {
  claim if fails { identical(self, old self) }

  for unit in patch.sounds { unit.check_settings() }
  @units.apply(patch, unit => Player { state: start(unit) })
  @units.each((voice, _, edit player) => player.fader.follow_edit(voice))
  @begin_new_tapes()
}

// Tells each new echo what was reaching it just before the edit. The last block's buses can't say,
// since an edit renumbers them, and a place with no unit had none. But no edit makes a share jump,
// so the units' recent sound is mixed again, on the new buses. A newcomer has none to add.
fn Synth.begin_new_tapes(edit self) {
  @clear_buses()
  @units.each_with_shares((voice, shares, _, edit player) => {
    if not player.has_played and edit player.state is :tape(tape) {
      tape.begin_after(@buses[voice.input].samples[..recent_frames])
    }

    for share in shares {
      edit bus = @buses[share.output]
      for frame, sample in player.recent { bus.samples[frame] += sample * share.level(0) }
    }
  })
}

fn Synth.clear_buses(edit self) {
  for edit bus in @buses[..@units.bus_count()] { bus = Bus {} }
}

// This is what an audio callback would call.
pub fn Synth.next_block(edit self) -> Block {
  claim never allocates
  claim never frees

  @clear_buses()
  @units.each_with_shares((voice, shares, unit, edit player) => {
    var made = [F32(0); block_size]
    for frame in 0..block_size {
      made[frame] = next_sample(unit, edit player.state, @buses[voice.input].samples[frame])
    }

    hears_a_move = @buses[voice.input].has_a_move
    if hears_a_move and not player.has_played { player.fader.rise_from(0.0) }
    player.has_played = true
    for frame, gain in player.fader.next_gains(voice) { made[frame] *= gain }
    player.recent.copy_from(made[block_size - recent_frames..])

    passes_a_move = hears_a_move or shares.get(1) is not none
    for share in shares {
      edit bus = @buses[share.output]
      if passes_a_move and share.level(0) > rounding { bus.has_a_move = true }
      for frame in 0..block_size { bus.samples[frame] += made[frame] * share.level(frame) }
    }
  })

  @units.advance(block_size)
  @buses[master_bus].samples
}

fn next_sample(unit: Unit, edit state: State, input: F32) -> F32 {
  match edit state {
    :phase(phase) if unit is :drone(drone) => drone.play(edit phase)
    :note(note) if unit is :pluck(pluck) => pluck.play(edit note)
    :filter(filter) if unit is :lowpass(lowpass) => lowpass.play(edit filter, input)
    :tape(tape) if unit is :echo(echo) => echo.play(edit tape, input)
    else => panic("state never passes between kinds of unit")
  }
}

fn Drone.play(self, edit phase: F64) -> F32 {
  phase += radians_per_frame(@pitch)
  if phase >= tau { phase -= tau }
  F32(0.15 * (phase + 1.2 * phase.sin()).sin())
}

fn Pluck.play(self, edit note: Note) -> F32 {
  if note.age == note.frames {
    number = note.number + 1
    note = Note { number, pitch: @pitches[number % @pitches.size], frames: @note_frames }
  }

  age = F64(note.age)
  note.age += 1
  loudness = min(age / 200.0, 1.0) * (1.0 - age / F64(note.frames)).powi(3)
  phase = age * radians_per_frame(note.pitch)
  F32(0.25 * loudness * (phase + loudness * phase.sin()).sin())
}

// How much of the way to its input the filter moves in a frame. This glides, and not the cutoff
// itself, since even the highest cutoff only takes it to 1.
fn Lowpass.response(self) -> F32 { F32(1.0 - (-tau * @cutoff_hz / F64(sample_rate)).exp()) }

fn Lowpass.play(self, edit filter: Filter, input: F32) -> F32 {
  filter.level += (input - filter.level) * filter.response.toward(@response())
  filter.level
}

fn Echo.play(self, edit tape: Tape, input: F32) -> F32 {
  repeat = tape.feedback.toward(@feedback) * tape.samples[tape.at]
  tape.samples[tape.at] = tape.intake.toward(1.0) * input + repeat
  tape.at = (tape.at + 1) % tape.samples.size
  input + repeat
}

fn radians_per_frame(pitch: Int) -> F64 {
  tau * 440.0 * F64(2).pow(F64(pitch - 69) / 12.0) / F64(sample_rate)
}
