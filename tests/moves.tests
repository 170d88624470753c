// What a performer hears when the unit named "bass" is moved by its global name.

import legato {
  Capacity, Frames, Loop, NoRoom, Patch, Sound, Table, UnitId, UnitPath, master_bus, root,
}

import random

type Kind = riff | drone | filter | echo

Kind is Sound {
  fn kind(self) -> Int { Int(self) }
}

// Here a unit's state is the number of units that were started before it.
type Stage { units: Table<Kind, Int>, starts: Int = 0 }

fn top(name: Str, kind: Kind) -> UnitId { UnitId { path: root.named(name), kind: Int(kind) } }

const bass = top("bass", :riff)
const child = UnitId { path: bass.path.at(0), kind: Int(Kind.drone) }
const space = top("space", :filter)
const hall = top("hall", :echo)

fn bare() -> Patch<Kind> {
  var patch = Patch<Kind>.new()
  _ = patch.add(:drone, inside: patch.add(:riff, name: "bass"))
  patch
}

fn wrap(name: Str = "space", effect: Kind = :filter, source: Kind = :riff) -> Patch<Kind> {
  var patch = Patch<Kind>.new()
  outer = patch.add(effect, name)
  _ = patch.add(:drone, inside: patch.add_global(source, "bass", inside: outer))
  patch
}

// Returns the kinds that the edit started.
fn Stage.apply(edit self, patch: Patch<Kind>) -> List<Kind> {
  var started = List<Kind>()
  @units.apply(patch, kind => {
    started.push(kind)
    @starts + started.size - 1
  })

  @starts += started.size
  started
}

// Applies the patch, and then lets time pass.
fn Stage.play(edit self, patch: Patch<Kind>, frames: Frames) {
  _ = @apply(patch)
  @units.advance(frames)
}

fn full_bass(capacity: Capacity = 8) -> Stage {
  var stage = Stage { units: Table.new(capacity, fade_in: 480, fade_out: 4800) }
  stage.play(bare(), 480)
  stage
}

fn Stage.has_gain(self, id: UnitId, gain: F32) -> Bool {
  @units.voice(id) is some(voice) and (voice.gain(0) - gain).abs() < 1e-6
}

// The unit should have these shares, in this order, and no others.
fn Stage.expect_shares(self, id: UnitId, expected: [(UnitPath, F32)]) {
  shares = (@units.shares(id) else panic("the unit should be in the table")).list()
  expect shares.map(share => share.place) == expected.map(((place, _)) => place)
  for at, share in shares { expect (share.level(0) - expected[at].1).abs() < 1e-6 }
}

test "a wrap starts only the filter, and hands the bass over to it in one fade" {
  var stage = full_bass()
  expect stage.apply(wrap()) == [:filter] and stage.units.size() == 3
  expect stage.units.get(bass) == 0 and stage.has_gain(bass, 1.0)
  expect stage.units.get(child) == 1 and stage.has_gain(child, 1.0)
  stage.expect_shares(bass, [(space.path, 0.0), (root, 1.0)])
  stage.expect_shares(child, [(bass.path, 1.0)])

  stage.units.advance(480)
  stage.expect_shares(bass, [(space.path, 0.1), (root, 0.9)])

  stage.units.advance(720)
  if each(false, true) { expect stage.apply(wrap()) == [] }
  stage.units.advance(1200)
  stage.expect_shares(bass, [(space.path, 0.5), (root, 0.5)])

  stage.units.advance(2400)
  stage.expect_shares(bass, [(space.path, 1.0)])
  expect stage.units.get(bass) == 0 and stage.has_gain(bass, 1.0)
  expect stage.units.get(child) == 1 and stage.has_gain(child, 1.0)
}

test "a move that's undone turns both shares around" {
  var stage = full_bass(capacity: 4)
  stage.play(wrap(), 1200)
  expect stage.apply(bare()) == []
  stage.expect_shares(bass, [(root, 0.75), (space.path, 0.25)])

  stage.units.advance(2400)
  stage.expect_shares(bass, [(root, 0.875), (space.path, 0.125)])

  stage.units.advance(2400)
  stage.expect_shares(bass, [(root, 1.0)])

  var two_more = bare()
  for _ in 0..2 { _ = two_more.add(:drone) }
  expect stage.units.size() == 2 and stage.apply(two_more).size == 2
  stage.expect_shares(bass, [(root, 1.0)])
}

test "a second move leaves the first one's departure alone" {
  var stage = full_bass()
  stage.play(wrap(), 480)
  stage.play(wrap("hall", :echo), 480)
  stage.expect_shares(bass, [(hall.path, 0.1), (space.path, 0.09), (root, 0.8)])
}

test "deleting a unit doesn't disturb its shares" {
  var stage = full_bass(), empty_filter = Patch<Kind>.new()
  _ = empty_filter.add(:filter, name: "space")
  stage.play(wrap(), 2400)
  stage.play(empty_filter, 1200)
  expect stage.has_gain(bass, 0.75)
  stage.expect_shares(bass, [(space.path, 0.75), (root, 0.25)])
}

test "a fading unit that returns in another place moves there" {
  var stage = full_bass()
  stage.play(wrap(), 4800)
  stage.play(Patch.new(), 2400)
  expect stage.apply(bare()) == []

  stage.units.advance(240)
  expect stage.has_gain(bass, 0.75)
  stage.expect_shares(bass, [(root, 0.05), (space.path, 0.95)])

  stage.units.advance(2160)
  expect stage.units.get(space) is none
  stage.expect_shares(bass, [(root, 0.5), (space.path, 0.5)])

  stage.units.advance(2400)
  stage.expect_shares(bass, [(root, 1.0)])
}

test "changing kind and place at once is a swap, and the old unit fades where it was" {
  var stage = full_bass()
  new_bass = top("bass", :drone)
  expect stage.apply(wrap(source: :drone)) == [:filter, :drone] and stage.units.get(child) == 1

  stage.units.advance(2400)
  expect stage.has_gain(bass, 0.5) and stage.has_gain(new_bass, 0.5)
  stage.expect_shares(bass, [(root, 1.0)])
  stage.expect_shares(new_bass, [(space.path, 1.0)])
}

test "a newcomer has none of the shares of the unit whose slot it takes" {
  var stage = full_bass(capacity: 4)
  stage.play(wrap(), 0)
  stage.play(Patch.new(), 4800)
  expect stage.units.shares(bass) is none
  stage.play(wrap("hall", :echo), 0)
  stage.expect_shares(bass, [(hall.path, 1.0)])
  stage.expect_shares(hall, [(root, 1.0)])
  stage.expect_shares(child, [(bass.path, 1.0)])
}

test "a place that's being left needs a slot, and waiting won't make one" {
  var stage = full_bass(capacity: 3)
  expect stage.apply(wrap()) fails NoRoom { needed: 4, capacity: 3, fits_after_fades: false }
  stage.expect_shares(bass, [(root, 1.0)])
}

test "a departure gives its slot back when it ends" {
  var stage = full_bass(capacity: 4), with_hat = wrap()
  _ = with_hat.add(:drone, name: "hat")
  stage.play(wrap(), 4799)
  expect stage.apply(with_hat) fails NoRoom { needed: 5, capacity: 4, fits_after_fades: true }
  stage.units.advance(1)
  expect stage.apply(with_hat) == [:drone]
}

test "a fading unit that can't move for lack of a slot could start afresh after a wait" {
  var stage = full_bass(capacity: 3)
  stage.play(Patch.new(), 4799)
  expect stage.apply(wrap()) fails NoRoom { needed: 4, capacity: 3, fits_after_fades: true }
  stage.units.advance(1)
  expect stage.apply(wrap()).size == 3
}

// Each unit is inside the one before it, by a global name.
fn chain(units: [(Str, Kind)]) -> Patch<Kind> {
  var patch = Patch<Kind>.new(), inside: UnitId? = none
  for (name, kind) in units { inside = patch.add_global(kind, name, inside) }
  patch
}

fn filter_in_echo(capacity: Capacity = 8) -> Stage {
  var stage = Stage { units: Table.new(capacity, fade_in: 480, fade_out: 4800) }
  stage.play(chain([("echo", :echo), ("filter", :filter)]), 480)
  stage
}

fn echo_in_filter() -> Patch<Kind> { chain([("filter", :filter), ("echo", :echo)]) }

test "two units can only trade places once neither feeds the other" {
  var stage = filter_in_echo(), side_by_side = chain([("filter", :filter)])
  _ = side_by_side.add(:echo, name: "echo")
  (echo, filter) = (top("echo", :echo), top("filter", :filter))
  expect stage.apply(echo_in_filter()) fails Loop { unit: echo, position: 1 }
  stage.expect_shares(filter, [(echo.path, 1.0)])
  stage.expect_shares(echo, [(root, 1.0)])

  stage.play(side_by_side, 4799)
  expect stage.apply(echo_in_filter()) fails Loop { unit: echo, position: 1 }
  stage.units.advance(1)
  expect stage.apply(echo_in_filter()) == []
}

test "or at once, if one of them starts afresh under an ordinary name" {
  var stage = filter_in_echo(), patch = Patch<Kind>.new()
  _ = patch.add(:echo, name: "echo", inside: patch.add(:filter, name: "filter"))
  expect stage.apply(patch) == [:echo]
}

test "a fading unit counts toward a loop" {
  var stage = filter_in_echo()
  others = chain([("filter", :riff), ("echo", :drone)])
  stage.play(Patch.new(), 4799)
  expect stage.apply(others) fails Loop { unit: top("echo", :drone), position: 1 }
  stage.units.advance(1)
  expect stage.apply(others) == [:riff, :drone]
}

test "an edit that's a loop and doesn't fit is refused for room" {
  var stage = filter_in_echo(capacity: 3)
  expect stage.apply(echo_in_filter()) fails NoRoom { needed: 4, .. }
}

expect "{Loop { unit: bass, position: 1 }}"
  == "the edit would send sound round in a loop, through unit 2 of the patch"

// Plays one frame, in which only the child makes a sound, of 1, and the gains are left out. Returns
// what each unit heard, and what reached the top.
fn Stage.listen(edit self) -> (Map<UnitId, F32>, F32) {
  var buses = List.filled(@units.bus_count(), F32(0)), heard = Map<UnitId, F32>()
  @units.each_with_shares((voice, shares, _, _) => {
    heard[voice.id] = buses[voice.input]
    sample = if voice.id == child { 1.0 } else { buses[voice.input] }
    for share in shares { buses[share.output] += sample * share.level(0) }
  })

  (heard, buses[master_bus])
}

fn is_near(a: F32, b: F32) -> Bool { (a - b).abs() < 1e-6 }

test "a filter hears its share of a unit that's moving in or out" {
  var stage = full_bass()
  stage.play(wrap(), 1200)
  (heard, mix) = stage.listen()
  expect is_near(heard[space], 0.25) and is_near(mix, 1.0)

  stage.play(bare(), 2400)
  (heard_later, mix_later) = stage.listen()
  expect is_near(heard_later[space], 0.125) and is_near(mix_later, 1.0)
}

test "a share is lost where nothing plays, until something starts there" {
  var stage = full_bass(capacity: 4), with_echo = bare()
  _ = with_echo.add(:echo, name: "space")
  stage.play(wrap(), 4800)
  stage.play(Patch.new(), 2400)
  stage.play(bare(), 2400)
  if each(false, true) { stage.play(bare(), 0) }
  expect is_near(stage.listen().1, 0.5)

  stage.play(with_echo, 0)
  (heard, mix) = stage.listen()
  expect is_near(heard[top("space", :echo)], 0.5) and is_near(mix, 1.0)
}

test "after a change of kind and place, both units hear the child" {
  var stage = full_bass()
  stage.play(wrap(source: :drone), 2400)
  (heard, mix) = stage.listen()
  expect heard[bass] == 1.0 and heard[top("bass", :drone)] == 1.0
  expect heard[space] == 1.0 and mix == 2.0
}

type Place = top | space | hall | room

// An edit puts the bass in this place, or deletes everything, and then this many frames pass.
data Edit { place: Place?, wait: Frames }

fn bass_in(place: Place?) -> Patch<Kind> {
  match place {
    none => Patch.new()
    some(:top) => bare()
    some(effect) => wrap(effect.name)
  }
}

// The bass's share of each place, at this frame of the coming block.
fn Stage.levels(self, frame: Frames) -> List<F64>? {
  shares = (try @units.shares(bass)).list()
  Place.all.map(place => {
    path = if place is :top { root } else { root.named(place.name) }
    shares.sum(share => if share.place == path { F64(share.level(frame)) } else { 0.0 })
  })
}

fn is_within(a: [F64], b: [F64], step: F64) -> Bool {
  List.filled_by(a.size, at => (a[at] - b[at]).abs()).all(gap => gap < step + 1e-6)
}

fn expect_smooth_moves(length: Frames, edits: [Edit]) {
  var stage = Stage { units: Table.new(capacity: 8, fade_in: 0, fade_out: length) }
  for Edit { place, wait } in edits {
    before = stage.levels(0)
    _ = stage.apply(bass_in(place))
    after = stage.levels(0) else continue
    expect is_within(before else after, after, 0.0)
    for part in 0..16 {
      frame = length * part / 16
      levels = stage.levels(frame) else panic("the bass is still there")
      expect levels.all(level => level >= 0.0) and levels.sum() < 1.00001
      expect is_within(levels, stage.levels(frame + 1) else levels, 1.0 / F64(length))
    }

    due = stage.levels(wait) else panic("the bass is still there")
    stage.units.advance(wait)
    expect is_within(due, stage.levels(0) else due, 0.0)
  }
}

test "shares never jump, or add up to more than 1" (length: Frames, edits: List<Edit>) {
  expect_smooth_moves(max(length, 1), edits)
}

// Generated waits seldom fall inside a fade many times in a row.
test "nor do they through a long run of quick moves, deletions and undos" {
  length = each(1, 7, 4800, 0xffff_ffff)
  var rng = random.new(1)
  waits = each(2, length / 8 + 1, length + 1)
  edits =
    List.filled_by(500, _ => Edit { place: Place.all.get(rng.below(5)), wait: rng.below(waits) })
  expect_smooth_moves(length, edits)
}

test "a move's shares add up to 1, however often it's undone and redone" (
  fade_out: Frames,
  waits: List<Frames>,
) {
  length = max(fade_out, 1)
  var stage = Stage { units: Table.new(capacity: 4, fade_in: 0, fade_out: length) }
  _ = stage.apply(bare())
  for number, wait in waits {
    _ = stage.apply(if number % 2 == 0 { wrap() } else { bare() })
    for part in 0..=16 {
      expect stage.levels(length * part / 16) is some(levels)
        and (levels.sum() - 1.0).abs() < 0.00001
    }

    stage.units.advance(wait % (length + 1))
  }
}
