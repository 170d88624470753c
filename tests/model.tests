// Compares the table with a plain version that's written from the spec. That one spells out its
// paths, searches a list, and moves each fade a frame at a time.

import legato { Frames, Loop, NoRoom, Patch, Share, Sound, Table, UnitId, Voice, master_bus }
import random

data Fades { fade_in: u16, fade_out: u16 } where fade_out > 0

type Kind = sine | echo
data Toy { kind: Kind, knob: u8 }

Toy is Sound {
  fn kind(self) -> Int { Int(@kind) }
}

// `born` is the step that started the unit, and `heard` has a line for each block that it played.
data State { kind: Kind, born: Int, heard: Text = "" }

// With so few names, one patch often has much in common with the last.
type Name = a | b | c

// `parent` picks one of the earlier lines, or the top. A line with no name is never global.
data Line { toy: Toy, name: Name?, parent: u8, is_global: Bool = false, fade_in: u16? = none }
type BlockSize = Int where 0 <= it <= 6

// A block's size is in ticks, so that long fades can be tried with long blocks.
type Step = evaluate(List<Line>) | play(BlockSize) | reclaim

// The model only carries the id so that the test can ask the table about the same unit.
data Declared { path: Text, parent: Text, toy: Toy, fade_in: u16?, id: UnitId }

data PlainShare { place: Text, level: F64, frames_left: Int }

// It has a share for its parent, and one for each place that it's leaving.
data PlainUnit {
  declared: Declared,
  state: State,
  is_fading_out: Bool = false,
  gain: F64 = 0.0,
  frames_left: Int,
  shares: List<PlainShare>,
}

fn is_same(a: Declared, b: Declared) -> Bool { a.path == b.path and a.toy.kind == b.toy.kind }

fn plain_move(unit: PlainUnit, to: Str, fades: Fades) -> List<PlainShare> {
  var shares = copy unit.shares
  from = unit.declared.parent
  if to == from { return shares }
  if not shares.any(share => share.place == to) {
    shares.push(PlainShare { place: to, level: 0.0, frames_left: 0 })
  }

  for edit share in shares {
    if share.place == from or share.place == to { share.frames_left = fades.fade_out }
  }

  shares
}

// How long the unit takes to rise, if this edit starts it or brings it back.
fn plain_rise(units: [PlainUnit], declared: Declared, fades: Fades) -> Int {
  others = units.filter(unit => {
    unit.declared.path == declared.path and unit.declared.toy.kind != declared.toy.kind
  })

  own = declared.fade_in else return if others.is_empty() { fades.fade_in } else { fades.fade_out }
  if others.any(unit => not unit.is_fading_out) { return fades.fade_out }
  max(Int(own), others.map(unit => unit.frames_left).max() else 0)
}

fn plain_edit(units: [PlainUnit], patch: [Declared], step: Int, fades: Fades) -> List<PlainUnit> {
  var next = patch.map(declared => {
    rise = plain_rise(units, declared, fades)
    match units.first_where(unit => is_same(unit.declared, declared)) {
      none => {
        state = State { kind: declared.toy.kind, born: step }
        whole = PlainShare { place: declared.parent, level: 1.0, frames_left: 0 }
        PlainUnit { declared, state, frames_left: rise, shares: [whole] }
      }
      some(unit) => {
        shares = plain_move(unit, declared.parent, fades)
        frames_left = if unit.is_fading_out { rise } else { unit.frames_left }
        PlainUnit { ..unit, declared, is_fading_out: false, frames_left, shares }
      }
    }
  })

  for edit unit in next {
    if unit.frames_left == 0 { unit.gain = 1.0 }
  }

  for unit in units {
    if patch.any(declared => is_same(unit.declared, declared)) { continue }
    frames_left = if unit.is_fading_out { unit.frames_left } else { Int(fades.fade_out) }
    next.push(PlainUnit { ..unit, is_fading_out: true, frames_left })
  }

  next
}

fn plain_slots(units: [PlainUnit]) -> Int {
  units.size + units.sum(unit => unit.shares.count(share => share.place != unit.declared.parent))
}

// Whether the unit's sound comes back to it.
fn is_in_loop(unit: PlainUnit, units: [PlainUnit]) -> Bool {
  var reached = unit.shares.map(share => share.place), at = 0
  while at < reached.size {
    for hearer in units.filter(other => other.declared.path == reached[at]) {
      for share in hearer.shares { reached.push_unique(share.place) }
    }

    at += 1
  }

  reached.has(unit.declared.path)
}

// The unit's gain at each of the next frames, if no edit comes.
fn plain_gains(unit: PlainUnit, frames: Frames) -> List<F64> {
  var alone: List<PlainUnit> = [unit], removed = List<State>(), gains = List<F64>()
  for _ in 0..frames {
    gains.push(alone.first()?.gain else 0.0)
    plain_frame(edit alone, edit removed)
  }

  gains
}

fn expect_voice(voice: Voice, unit: PlainUnit, frames: Frames) {
  expect voice.id == unit.declared.id and voice.is_fading_out() == unit.is_fading_out
  for frame, gain in plain_gains(unit, frames) {
    expect (F64(voice.gain(frame)) - gain).abs() < 1e-6
  }
}

fn plain_share_frame(edit shares: List<PlainShare>, parent: Str) {
  for edit share in shares {
    if share.frames_left == 0 { continue }
    target = if share.place == parent { 1.0 } else { 0.0 }
    share.level += (target - share.level) / F64(share.frames_left)
    share.frames_left -= 1
  }

  shares.retain(share => share.place == parent or share.frames_left > 0)
}

fn plain_frame(edit units: List<PlainUnit>, edit removed: List<State>) {
  for edit unit in units {
    plain_share_frame(edit unit.shares, unit.declared.parent)
    if unit.frames_left == 0 { continue }
    target = if unit.is_fading_out { 0.0 } else { 1.0 }
    unit.gain += (target - unit.gain) / F64(unit.frames_left)
    unit.frames_left -= 1
    if unit.is_fading_out and unit.frames_left == 0 { removed.push(unit.state) }
  }

  units.retain(unit => not unit.is_fading_out or unit.frames_left > 0)
}

// Each unit passes on what it hears, plus its knob, to every place where it has a share.
fn plain_input(units: [PlainUnit], path: Str) -> Int {
  units.sum(unit => {
    if not unit.shares.any(share => share.place == path) { return 0 }
    plain_input(units, unit.declared.path) + unit.declared.toy.knob
  })
}

fn add_line(edit patch: Patch<Toy>, line: Line, inside: UnitId?) -> UnitId {
  fade_in = line.fade_in.map(length => Frames(length))
  if line.is_global and line.name is some(name) {
    return patch.add_global(line.toy, name.name, inside, fade_in)
  }

  patch.add(line.toy, line.name?.name, inside, fade_in)
}

fn declare(lines: [Line]) -> (Patch<Toy>, List<Declared>) {
  var patch = Patch<Toy>.new(), all = List<Declared>()
  for line in lines {
    inside = all.get(Int(line.parent) % (all.size + 2))
    parent: Text = inside?.path else ""
    var position = 0
    while all.any(other => other.path == "{parent}/{position}") { position += 1 }
    path = match line.name {
      none => "{parent}/{position}"
      some(name) if line.is_global => "/{name}"
      some(name) => "{parent}/{name}"
    }

    if all.first_where(other => other.path == path) is some(other) {
      if line.is_global or other.parent != parent {
        expect add_line(edit patch, line, inside?.id) fails :global_name_clash(_)
      } else {
        expect add_line(edit patch, line, inside?.id) fails :duplicate_name(_)
      }
    } else {
      id = add_line(edit patch, line, inside?.id)
      all.push(Declared { path, parent, toy: line.toy, fade_in: line.fade_in, id })
    }
  }

  (patch, all)
}

// `paths` has every unit that was ever declared, even in an edit that was refused. `owed` is how
// many of the removed states must still be there to reclaim, since each newcomer may drop one.
type Both {
  real: Table<Toy, State>,
  fades: Fades,
  plain: List<PlainUnit> = [],
  removed: List<State> = [],
  owed: Size = 0,
  paths: Map<UnitId, Text> = Map(),
  loops: Int = 0,
}

fn Both.evaluate(edit self, lines: [Line], step: Int) {
  (patch, declared) = declare(lines)
  for unit in declared { @paths[unit.id] = unit.path }
  next = plain_edit(@plain, declared, step, @fades)
  capacity = @real.capacity()
  needed = plain_slots(next)
  if needed > capacity {
    var waited = copy @plain, removed = List<State>()
    for _ in 0..@fades.fade_out { plain_frame(edit waited, edit removed) }
    fits_after_fades = plain_slots(plain_edit(waited, declared, step, @fades)) <= capacity
    @real.apply(patch, _ => panic("a refused edit started a unit")) catch NoRoom(refusal) {
      expect refusal == NoRoom { needed, capacity, fits_after_fades }
      return
    }

    panic("an edit that doesn't fit was accepted")
  }

  if next.any(unit => is_in_loop(unit, next)) {
    @real.apply(patch, _ => panic("a refused edit started a unit")) catch Loop(refusal) {
      expect declared[refusal.position].id == refusal.unit
      expect is_in_loop(next[refusal.position], next)
      @loops += 1
      return
    }

    panic("an edit with a loop was accepted")
  }

  var starts = 0
  @real.apply(patch, toy => {
    starts += 1
    State { kind: toy.kind, born: step }
  })

  expect starts == next.size - @plain.size
  @owed = max(@owed - starts, 0)
  @plain = next
}

// Each name or position in the model's path is one step of the real one.
fn real_path(path: Str) -> legato.UnitPath {
  var real = legato.root
  for step in path.split('/') {
    if step.is_empty() { continue }
    real = if step.to_int() is some(position) { real.at(position) } else { real.named(step) }
  }

  real
}

fn expect_shares(shares: [Share], voice: Voice, unit: PlainUnit, frames: Frames) {
  expect shares[0].place == real_path(unit.declared.parent) and shares[0].output == voice.output
  expect shares.size == unit.shares.size
  for plain in unit.shares {
    share =
      shares.first_where(real => real.place == real_path(plain.place)) else panic("it's missing")
    var alone: List<PlainShare> = [plain]
    for frame in 0..frames {
      expect (F64(share.level(frame)) - (alone.first()?.level else 0.0)).abs() < 1e-6
      plain_share_frame(edit alone, unit.declared.parent)
    }
  }
}

fn Both.play(edit self, frames: Frames) {
  var played = 0, buses = List.filled(@real.bus_count(), 0)
  @real.each_with_shares((voice, shares, toy, edit state) => {
    unit = @plain.first_where(plain => plain.declared.id == voice.id) else panic("it isn't playing")
    expect_voice(voice, unit, frames)
    expect_shares(shares.list(), voice, unit, frames)
    input = buses[voice.input]
    state.heard.add("{@paths.get(voice.id) else "a stranger"} {toy.kind} {toy.knob} {input}\n")
    for share in shares { buses[share.output] += input + toy.knob }
    played += 1
  })

  expect played == @plain.size
  expect buses[master_bus] == plain_input(@plain, "")
  @real.advance(frames)

  inputs = @plain.map(unit => plain_input(@plain, unit.declared.path))
  for at, edit unit in @plain {
    toy = unit.declared.toy
    unit.state.heard.add("{unit.declared.path} {toy.kind} {toy.knob} {inputs[at]}\n")
  }

  for _ in 0..frames { plain_frame(edit @plain, edit @removed) }
  @owed += played - @plain.size
}

fn Both.reclaim(edit self) {
  state = @real.reclaim()?.state else {
    expect @owed == 0
    return
  }

  @owed = max(@owed - 1, 0)
  @removed.remove(
    @removed.find(state) else panic("that state is in use, or was handed back already")
  )
}

fn Both.expect_agreement(self) {
  expect @real.size() == @plain.size and @real.bus_count() <= @real.capacity() + 1
  expect @paths.count((id, _) => @real.get(id) is not none) == @plain.size
  for unit in @plain {
    expect @real.get(unit.declared.id) == unit.state
    voice = @real.voice(unit.declared.id) else panic("a unit has no voice")
    expect_voice(voice, unit, frames: 8)
    shares = @real.shares(unit.declared.id) else panic("a unit has no shares")
    expect_shares(shares.list(), voice, unit, frames: 8)
  }
}

// Returns how many edits were refused as loops.
fn perform(
  capacity: u8,
  fades: Fades,
  steps: [Step],
  frames_per_tick: Frames = 1,
) -> ignorable Int {
  var both = Both { real: Table.new(capacity, fades.fade_in, fades.fade_out), fades }
  for number, step in steps {
    match step {
      :evaluate(lines) => both.evaluate(lines, number)
      :play(ticks) => both.play(ticks * frames_per_tick)
      :reclaim => both.reclaim()
    }

    both.expect_agreement()
  }

  both.loops
}

test "the table agrees with the plain version" (capacity: u8, fades: Fades, steps: List<Step>) {
  perform(capacity, fades, steps)
}

fn random_line(edit rng: random.Rng) -> Line {
  Line {
    toy: Toy { kind: Kind.all[rng.below(2)], knob: u8(rng.below(256)) },
    name: Name.all.get(rng.below(5)),
    parent: u8(rng.below(256)),
  }
}

fn random_set(seed: u8, length: Int) -> List<Step> {
  var rng = random.new(seed)
  List.filled_by(length, _ => {
    if rng.below(5) == 0 { return Step.reclaim }
    if rng.below(2) == 0 { return Step.play(rng.below(5)) }
    Step.evaluate(List.filled_by(rng.below(9), _ => random_line(edit rng)))
  })
}

// Generated lists are short, and seldom reuse a slot many times.
test "the plain version agrees through a long set in a crowded table" {
  capacity: u8 = each(1, 3, 6, 10, 16, 40)
  expect perform(capacity, Fades { fade_in: 3, fade_out: 5 }, random_set(capacity, 600)) == 0
}

test "the plain version agrees whether fades are instant, equal, or longer one way than the other" {
  fades = Fades { fade_in: each(0, 1, 4, 11), fade_out: each(1, 2, 4, 11) }
  perform(16, fades, random_set(u8(16 * fades.fade_in + fades.fade_out), 150))
}

test "the plain version agrees at each frame of fades and blocks as long as real ones" {
  (fade_in, fade_out) = each((480, 4800), (4800, 480))
  perform(40, Fades { fade_in: u16(fade_in), fade_out: u16(fade_out) }, random_set(1, 100), 128)
}

// The names are global in two stretches out of three, so the table also goes back to having none.
fn random_moves(seed: u8, length: Int) -> List<Step> {
  var rng = random.new(seed), steps = random_set(seed, length)
  for at, edit step in steps {
    if edit step is :evaluate(lines) and at / 40 % 3 < 2 {
      for edit line in lines { line.is_global = rng.below(4) > 0 }
    }
  }

  steps
}

test "the plain version agrees through a long set of moves, in a crowded table or a roomy one" {
  capacity: u8 = each(3, 6, 10, 16, 24, 60)
  loops = perform(capacity, Fades { fade_in: 3, fade_out: 5 }, random_moves(capacity, 600))
  expect capacity < 16 or loops > 0
}

test "the plain version agrees on moves whether fades are instant, equal or unequal" {
  fades = Fades { fade_in: each(0, 4, 11), fade_out: each(1, 4, 11) }
  perform(30, fades, random_moves(u8(16 * fades.fade_in + fades.fade_out), 150))
}

test "the plain version agrees at each frame of moves as long as real ones" {
  perform(60, Fades { fade_in: 480, fade_out: 4800 }, random_moves(1, 100), 128)
}

// Two lines in three get a fade-in of their own, below this limit.
fn random_fade_ins(seed: u8, length: Int, limit: Int) -> List<Step> {
  var rng = random.new(seed), steps = random_moves(seed, length)
  for edit step in steps {
    if edit step is :evaluate(lines) {
      for edit line in lines {
        if rng.below(3) > 0 { line.fade_in = u16(rng.below(limit)) }
      }
    }
  }

  steps
}

test "the plain version agrees on own fade-ins that are shorter or longer than the table's fades" {
  fades = Fades { fade_in: each(0, 4), fade_out: each(1, 5, 11) }
  capacity: u8 = each(10, 40)
  perform(capacity, fades, random_fade_ins(u8(capacity + fades.fade_out), 200, limit: 16))
}

test "the plain version agrees at each frame of own fade-ins as long as real ones" {
  perform(60, Fades { fade_in: 480, fade_out: 4800 }, random_fade_ins(1, 100, limit: 9600), 128)
}
