// Compares the table with a plain version that's written from the spec. That one spells out its
// paths, searches a list, and moves each fade a frame at a time.

import legato { Frames, NoRoom, Patch, Sound, Table, UnitId, Voice, master_bus }
import random

data Fades { fade_in: u16, fade_out: u16 } where fade_out > 0

type Kind = sine | echo
data Toy { kind: Kind, knob: u8 }

Toy is Sound {
  fn kind(self) -> Int { Int(@kind) }
}

// `born` is the step that started the unit, and `heard` has a line for each block that it played.
data State { kind: Kind, born: Int, heard: Text = "" }

// With so few names, one patch often has much in common with the last.
type Name = a | b | c

// `parent` picks one of the earlier lines, or the top.
data Line { toy: Toy, name: Name?, parent: u8 }
type BlockSize = Int where 0 <= it <= 6

// A block's size is in ticks, so that long fades can be tried with long blocks.
type Step = evaluate(List<Line>) | play(BlockSize) | reclaim

// The model only carries the id so that the test can ask the table about the same unit.
data Declared { path: Text, parent: Text, toy: Toy, id: UnitId }

data PlainUnit {
  declared: Declared,
  state: State,
  is_leaving: Bool = false,
  gain: F64 = 0.0,
  frames_left: Int,
}

fn is_same(a: Declared, b: Declared) -> Bool { a.path == b.path and a.toy.kind == b.toy.kind }

fn plain_edit(units: [PlainUnit], patch: [Declared], step: Int, fades: Fades) -> List<PlainUnit> {
  var next = patch.map(declared => {
    is_swap = units.any(unit => {
      unit.declared.path == declared.path and unit.declared.toy.kind != declared.toy.kind
    })

    rise = Int(if is_swap { fades.fade_out } else { fades.fade_in })
    match units.first_where(unit => is_same(unit.declared, declared)) {
      none => {
        state = State { kind: declared.toy.kind, born: step }
        PlainUnit { declared, state, frames_left: rise }
      }
      some(unit) if unit.is_leaving => {
        PlainUnit { ..unit, declared, is_leaving: false, frames_left: rise }
      }
      some(unit) => PlainUnit { ..unit, declared }
    }
  })

  for edit unit in next {
    if unit.frames_left == 0 { unit.gain = 1.0 }
  }

  for unit in units {
    if patch.any(declared => is_same(unit.declared, declared)) { continue }
    frames_left = if unit.is_leaving { unit.frames_left } else { Int(fades.fade_out) }
    next.push(PlainUnit { ..unit, is_leaving: true, frames_left })
  }

  next
}

// The unit's gain at each of the next frames, if no edit comes.
fn plain_gains(unit: PlainUnit, frames: Frames) -> List<F64> {
  var alone: List<PlainUnit> = [unit], removed = List<State>(), gains = List<F64>()
  for _ in 0..frames {
    gains.push(alone.first()?.gain else 0.0)
    plain_frame(edit alone, edit removed)
  }

  gains
}

fn expect_voice(voice: Voice, unit: PlainUnit, frames: Frames) {
  expect voice.id == unit.declared.id and voice.is_fading_out() == unit.is_leaving
  for frame, gain in plain_gains(unit, frames) {
    expect (F64(voice.gain(frame)) - gain).abs() < 1e-6
  }
}

fn plain_frame(edit units: List<PlainUnit>, edit removed: List<State>) {
  for edit unit in units {
    if unit.frames_left == 0 { continue }
    target = if unit.is_leaving { 0.0 } else { 1.0 }
    unit.gain += (target - unit.gain) / F64(unit.frames_left)
    unit.frames_left -= 1
    if unit.is_leaving and unit.frames_left == 0 { removed.push(unit.state) }
  }

  units.retain(unit => not unit.is_leaving or unit.frames_left > 0)
}

// Each unit passes on what it hears, plus its knob.
fn plain_input(units: [PlainUnit], path: Str) -> Int {
  children = units.filter(unit => unit.declared.parent == path).map(unit => unit.declared)
  children.sum(child => plain_input(units, child.path) + child.toy.knob)
}

fn declare(lines: [Line]) -> (Patch<Toy>, List<Declared>) {
  var patch = Patch<Toy>.new(), all = List<Declared>()
  for line in lines {
    inside = all.get(Int(line.parent) % (all.size + 2))
    parent: Text = inside?.path else ""
    var position = 0
    while all.any(other => other.path == "{parent}/{position}") { position += 1 }
    path = if line.name is some(name) { "{parent}/{name}" } else { "{parent}/{position}" }

    if all.any(other => other.path == path) {
      expect patch.add(line.toy, line.name?.name, inside?.id) fails :duplicate_name(_)
    } else {
      id = patch.add(line.toy, line.name?.name, inside?.id)
      all.push(Declared { path, parent, toy: line.toy, id })
    }
  }

  (patch, all)
}

// `paths` has every unit that was ever declared, even in an edit that was refused. `owed` is how
// many of the removed states must still be there to reclaim, since each newcomer may drop one.
type Both {
  real: Table<Toy, State>,
  fades: Fades,
  plain: List<PlainUnit> = [],
  removed: List<State> = [],
  owed: Size = 0,
  paths: Map<UnitId, Text> = Map(),
}

fn Both.evaluate(edit self, lines: [Line], step: Int) {
  (patch, declared) = declare(lines)
  for unit in declared { @paths[unit.id] = unit.path }
  next = plain_edit(@plain, declared, step, @fades)
  capacity = @real.capacity()
  if next.size <= capacity {
    var starts = 0
    @real.apply(patch, toy => {
      starts += 1
      State { kind: toy.kind, born: step }
    })

    expect starts == next.size - @plain.size
    @owed = max(@owed - starts, 0)
    @plain = next
  } else {
    later = plain_edit(@plain.filter(unit => not unit.is_leaving), declared, step, @fades)
    @real.apply(patch, _ => panic("a refused edit started a unit")) catch NoRoom(refusal) {
      expect refusal
        == NoRoom { needed: next.size, capacity, fits_after_fades: later.size <= capacity }
      return
    }

    panic("an edit that doesn't fit was accepted")
  }
}

fn Both.play(edit self, frames: Frames) {
  var played = 0, buses = List.filled(@real.bus_count(), 0)
  @real.each((voice, toy, edit state) => {
    unit = @plain.first_where(plain => plain.declared.id == voice.id) else panic("it isn't playing")
    expect_voice(voice, unit, frames)
    input = buses[voice.input]
    state.heard.add("{@paths.get(voice.id) else "a stranger"} {toy.kind} {toy.knob} {input}\n")
    buses[voice.output] += input + toy.knob
    played += 1
  })

  expect played == @plain.size
  expect buses[master_bus] == plain_input(@plain, "")
  @real.advance(frames)

  inputs = @plain.map(unit => plain_input(@plain, unit.declared.path))
  for at, edit unit in @plain {
    toy = unit.declared.toy
    unit.state.heard.add("{unit.declared.path} {toy.kind} {toy.knob} {inputs[at]}\n")
  }

  for _ in 0..frames { plain_frame(edit @plain, edit @removed) }
  @owed += played - @plain.size
}

fn Both.reclaim(edit self) {
  state = @real.reclaim()?.state else {
    expect @owed == 0
    return
  }

  @owed = max(@owed - 1, 0)
  @removed.remove(
    @removed.find(state) else panic("that state is in use, or was handed back already")
  )
}

fn Both.expect_agreement(self) {
  expect @real.size() == @plain.size and @real.bus_count() <= @real.capacity() + 1
  expect @paths.count((id, _) => @real.get(id) is not none) == @plain.size
  for unit in @plain {
    expect @real.get(unit.declared.id) == unit.state
    voice = @real.voice(unit.declared.id) else panic("a unit has no voice")
    expect_voice(voice, unit, frames: 8)
  }
}

fn perform(capacity: u8, fades: Fades, steps: [Step], frames_per_tick: Frames = 1) {
  var both = Both { real: Table.new(capacity, fades.fade_in, fades.fade_out), fades }
  for number, step in steps {
    match step {
      :evaluate(lines) => both.evaluate(lines, number)
      :play(ticks) => both.play(ticks * frames_per_tick)
      :reclaim => both.reclaim()
    }

    both.expect_agreement()
  }
}

test "the table agrees with the plain version" (capacity: u8, fades: Fades, steps: List<Step>) {
  perform(capacity, fades, steps)
}

fn random_line(edit rng: random.Rng) -> Line {
  Line {
    toy: Toy { kind: Kind.all[rng.below(2)], knob: u8(rng.below(256)) },
    name: Name.all.get(rng.below(5)),
    parent: u8(rng.below(256)),
  }
}

fn random_set(seed: u8, length: Int) -> List<Step> {
  var rng = random.new(seed)
  List.filled_by(length, _ => {
    if rng.below(5) == 0 { return Step.reclaim }
    if rng.below(2) == 0 { return Step.play(rng.below(5)) }
    Step.evaluate(List.filled_by(rng.below(9), _ => random_line(edit rng)))
  })
}

// Generated lists are short, and seldom reuse a slot many times.
test "they agree through a long set in a crowded table" {
  capacity: u8 = each(1, 3, 6, 10, 16, 40)
  perform(capacity, Fades { fade_in: 3, fade_out: 5 }, random_set(capacity, 600))
}

test "they agree whether fades are instant, equal, or longer one way than the other" {
  fades = Fades { fade_in: each(0, 1, 4, 11), fade_out: each(1, 2, 4, 11) }
  perform(16, fades, random_set(u8(16 * fades.fade_in + fades.fade_out), 150))
}

test "they agree at each frame of fades and blocks as long as real ones" {
  (fade_in, fade_out) = each((480, 4800), (4800, 480))
  perform(40, Fades { fade_in: u16(fade_in), fade_out: u16(fade_out) }, random_set(1, 100), 128)
}
