// What a performer hears when the unit named "bass" is moved by its global name.

import legato { Capacity, Frames, Loop, NoRoom, Patch, UnitId, master_bus, root }
import random
import ./helpers {
  Kind, Units, alone, delete_all, expect_shares, has_gain, is_marked, is_near, mark, play, silence,
  top,
}

const bass = top("bass", :riff)
const child = UnitId { path: bass.path.at(0), kind: Int(Kind.drone) }
const space = top("space", :filter)
const hall = top("hall", :echo)

fn bare() -> Patch<Kind> {
  var patch = Patch<Kind>.new()
  _ = patch.add(:drone, inside: patch.add(:riff, name: "bass"))
  patch
}

fn wrap(name: Str = "space", effect: Kind = :filter, source: Kind = :riff) -> Patch<Kind> {
  var patch = Patch<Kind>.new()
  outer = patch.add(effect, name)
  _ = patch.add(:drone, inside: patch.add_global(source, "bass", inside: outer))
  patch
}

// The bass and its child are at full gain, and are marked.
fn full_bass(capacity: Capacity = 8) -> Units {
  var units = silence(capacity)
  play(edit units, bare(), 480)
  mark(edit units)
  units
}

test "a wrap starts only the filter, and hands the bass over to it in one fade" {
  var units = full_bass()
  expect play(edit units, wrap()) == [:filter] and units.size() == 3
  expect is_marked(units, bass) and has_gain(units, bass, 1.0)
  expect is_marked(units, child) and has_gain(units, child, 1.0)
  expect_shares(units, bass, [(space.path, 0.0), (root, 1.0)])
  expect_shares(units, child, [(bass.path, 1.0)])

  units.advance(480)
  expect_shares(units, bass, [(space.path, 0.1), (root, 0.9)])

  units.advance(720)
  if each(false, true) { expect play(edit units, wrap()) == [] }
  units.advance(1200)
  expect_shares(units, bass, [(space.path, 0.5), (root, 0.5)])

  units.advance(2400)
  expect_shares(units, bass, [(space.path, 1.0)])
  expect is_marked(units, bass) and has_gain(units, bass, 1.0)
  expect is_marked(units, child) and has_gain(units, child, 1.0)
}

test "a move that's undone turns both shares around" {
  var units = full_bass(capacity: 4)
  play(edit units, wrap(), 1200)
  expect play(edit units, bare()) == []
  expect_shares(units, bass, [(root, 0.75), (space.path, 0.25)])

  units.advance(2400)
  expect_shares(units, bass, [(root, 0.875), (space.path, 0.125)])

  units.advance(2400)
  expect_shares(units, bass, [(root, 1.0)])

  var two_more = bare()
  for _ in 0..2 { _ = two_more.add(:drone) }
  expect units.size() == 2 and play(edit units, two_more).size == 2
  expect_shares(units, bass, [(root, 1.0)])
}

test "a second move leaves the first one's departure alone" {
  var units = full_bass()
  play(edit units, wrap(), 480)
  play(edit units, wrap("hall", :echo), 480)
  expect_shares(units, bass, [(hall.path, 0.1), (space.path, 0.09), (root, 0.8)])
}

test "deleting a unit doesn't disturb its shares" {
  var units = full_bass()
  play(edit units, wrap(), 2400)
  play(edit units, alone("space", :filter), 1200)
  expect has_gain(units, bass, 0.75)
  expect_shares(units, bass, [(space.path, 0.75), (root, 0.25)])
}

test "a fading unit that returns in another place moves there" {
  var units = full_bass()
  play(edit units, wrap(), 4800)
  delete_all(edit units, 2400)
  expect play(edit units, bare()) == []

  units.advance(240)
  expect has_gain(units, bass, 0.75)
  expect_shares(units, bass, [(root, 0.05), (space.path, 0.95)])

  units.advance(2160)
  expect units.get(space) is none
  expect_shares(units, bass, [(root, 0.5), (space.path, 0.5)])

  units.advance(2400)
  expect_shares(units, bass, [(root, 1.0)])
}

test "changing kind and place at once is a swap, and the old unit fades where it was" {
  var units = full_bass()
  new_bass = top("bass", :drone)
  expect play(edit units, wrap(source: :drone)) == [:filter, :drone] and is_marked(units, child)

  units.advance(2400)
  expect has_gain(units, bass, 0.5) and has_gain(units, new_bass, 0.5)
  expect_shares(units, bass, [(root, 1.0)])
  expect_shares(units, new_bass, [(space.path, 1.0)])
}

test "a newcomer has none of the shares of the unit whose slot it takes" {
  var units = full_bass(capacity: 4)
  play(edit units, wrap())
  delete_all(edit units, 4800)
  expect units.shares(bass) is none
  play(edit units, wrap("hall", :echo))
  expect_shares(units, bass, [(hall.path, 1.0)])
  expect_shares(units, hall, [(root, 1.0)])
  expect_shares(units, child, [(bass.path, 1.0)])
}

test "a place that's being left needs a slot, and waiting won't make one" {
  var units = full_bass(capacity: 3)
  expect play(edit units, wrap()) fails NoRoom { needed: 4, capacity: 3, fits_after_fades: false }
  expect_shares(units, bass, [(root, 1.0)])
}

test "a departure gives its slot back when it ends" {
  var units = full_bass(capacity: 4), with_hat = wrap()
  _ = with_hat.add(:drone, name: "hat")
  play(edit units, wrap(), 4799)
  expect play(edit units, with_hat) fails NoRoom { needed: 5, capacity: 4, fits_after_fades: true }
  units.advance(1)
  expect play(edit units, with_hat) == [:drone]
}

test "a fading unit that can't move for lack of a slot could start afresh after a wait" {
  var units = full_bass(capacity: 3)
  delete_all(edit units, 4799)
  expect play(edit units, wrap()) fails NoRoom { needed: 4, capacity: 3, fits_after_fades: true }
  units.advance(1)
  expect play(edit units, wrap()).size == 3
}

// Each unit is inside the one before it, by a global name.
fn chain(units: [(Str, Kind)]) -> Patch<Kind> {
  var patch = Patch<Kind>.new(), inside: UnitId? = none
  for (name, kind) in units { inside = patch.add_global(kind, name, inside) }
  patch
}

fn filter_in_echo(capacity: Capacity = 8) -> Units {
  var units = silence(capacity)
  play(edit units, chain([("echo", :echo), ("filter", :filter)]), 480)
  units
}

fn echo_in_filter() -> Patch<Kind> { chain([("filter", :filter), ("echo", :echo)]) }

test "two units can only trade places once neither feeds the other" {
  var units = filter_in_echo(), side_by_side = chain([("filter", :filter)])
  _ = side_by_side.add(:echo, name: "echo")
  (echo, filter) = (top("echo", :echo), top("filter", :filter))
  expect play(edit units, echo_in_filter()) fails Loop { unit: echo, position: 1 }
  expect_shares(units, filter, [(echo.path, 1.0)])
  expect_shares(units, echo, [(root, 1.0)])

  play(edit units, side_by_side, 4799)
  expect play(edit units, echo_in_filter()) fails Loop { unit: echo, position: 1 }
  units.advance(1)
  expect play(edit units, echo_in_filter()) == []
}

test "two units can trade places at once if one of them starts afresh under an ordinary name" {
  var units = filter_in_echo(), patch = Patch<Kind>.new()
  _ = patch.add(:echo, name: "echo", inside: patch.add(:filter, name: "filter"))
  expect play(edit units, patch) == [:echo]
}

test "a fading unit counts toward a loop" {
  var units = filter_in_echo()
  others = chain([("filter", :riff), ("echo", :drone)])
  delete_all(edit units, 4799)
  expect play(edit units, others) fails Loop { unit: top("echo", :drone), position: 1 }
  units.advance(1)
  expect play(edit units, others) == [:riff, :drone]
}

test "an edit that's a loop and doesn't fit is refused for room" {
  var units = filter_in_echo(capacity: 3)
  expect play(edit units, echo_in_filter()) fails NoRoom { needed: 4, .. }
}

expect "{Loop { unit: bass, position: 1 }}"
  == "the edit would send sound round in a loop, through unit 2 of the patch"

// Plays one frame, in which only the child makes a sound, of 1, and the gains are left out. Returns
// what each unit heard, and what reached the top.
fn listen(edit units: Units) -> (Map<UnitId, F32>, F32) {
  var buses = List.filled(units.bus_count(), F32(0)), heard = Map<UnitId, F32>()
  units.each_with_shares((voice, shares, _, _) => {
    heard[voice.id] = buses[voice.input]
    sample = if voice.id == child { 1.0 } else { buses[voice.input] }
    for share in shares { buses[share.output] += sample * share.level(0) }
  })

  (heard, buses[master_bus])
}

test "a filter hears its share of a unit that's moving in or out" {
  var units = full_bass()
  play(edit units, wrap(), 1200)
  (heard, mix) = listen(edit units)
  expect is_near(heard[space], 0.25) and is_near(mix, 1.0)

  play(edit units, bare(), 2400)
  (heard_later, mix_later) = listen(edit units)
  expect is_near(heard_later[space], 0.125) and is_near(mix_later, 1.0)
}

test "a share is lost where nothing plays, until something starts there" {
  var units = full_bass(capacity: 4), with_echo = bare()
  _ = with_echo.add(:echo, name: "space")
  play(edit units, wrap(), 4800)
  delete_all(edit units, 2400)
  play(edit units, bare(), 2400)
  if each(false, true) { play(edit units, bare()) }
  expect is_near(listen(edit units).1, 0.5)

  play(edit units, with_echo)
  (heard, mix) = listen(edit units)
  expect is_near(heard[top("space", :echo)], 0.5) and is_near(mix, 1.0)
}

test "after a change of kind and place, both units hear the child" {
  var units = full_bass()
  play(edit units, wrap(source: :drone), 2400)
  (heard, mix) = listen(edit units)
  expect heard[bass] == 1.0 and heard[top("bass", :drone)] == 1.0
  expect heard[space] == 1.0 and mix == 2.0
}

type Place = top | space | hall | room

// An edit puts the bass in this place, or deletes everything, and then this many frames pass.
data Edit { place: Place?, wait: Frames }

fn bass_in(place: Place?) -> Patch<Kind> {
  match place {
    none => Patch.new()
    some(:top) => bare()
    some(effect) => wrap(effect.name)
  }
}

// The bass's share of each place, at this frame of the coming block.
fn levels_of(units: Units, frame: Frames) -> List<F64>? {
  shares = (try units.shares(bass)).list()
  Place.all.map(place => {
    path = if place is :top { root } else { root.named(place.name) }
    shares.sum(share => if share.place == path { F64(share.level(frame)) } else { 0.0 })
  })
}

fn is_within(a: [F64], b: [F64], step: F64) -> Bool {
  List.filled_by(a.size, at => (a[at] - b[at]).abs()).all(gap => gap < step + 1e-6)
}

fn expect_smooth_moves(length: Frames, edits: [Edit]) {
  var units = silence(capacity: 8, fade_in: 0, fade_out: length)
  for Edit { place, wait } in edits {
    before = levels_of(units, 0)
    play(edit units, bass_in(place))
    after = levels_of(units, 0) else continue
    expect is_within(before else after, after, 0.0)
    for part in 0..16 {
      frame = length * part / 16
      levels = levels_of(units, frame) else panic("the bass is still there")
      expect levels.all(level => level >= 0.0) and levels.sum() < 1.00001
      expect is_within(levels, levels_of(units, frame + 1) else levels, 1.0 / F64(length))
    }

    due = levels_of(units, wait) else panic("the bass is still there")
    units.advance(wait)
    expect is_within(due, levels_of(units, 0) else due, 0.0)
  }
}

test "shares never jump, or add up to more than 1" (length: Frames, edits: List<Edit>) {
  expect_smooth_moves(max(length, 1), edits)
}

// Generated waits seldom fall inside a fade many times in a row.
test "shares stay smooth and within 1 through a long run of quick moves, deletions and undos" {
  length = each(1, 7, 4800, 0xffff_ffff)
  var rng = random.new(1)
  waits = each(2, length / 8 + 1, length + 1)
  edits =
    List.filled_by(500, _ => Edit { place: Place.all.get(rng.below(5)), wait: rng.below(waits) })
  expect_smooth_moves(length, edits)
}

test "a move's shares add up to 1, however often it's undone and redone" (
  fade_out: Frames,
  waits: List<Frames>,
) {
  length = max(fade_out, 1)
  var units = silence(capacity: 4, fade_in: 0, fade_out: length)
  play(edit units, bare())
  for number, wait in waits {
    play(edit units, if number % 2 == 0 { wrap() } else { bare() })
    for part in 0..=16 {
      expect levels_of(units, length * part / 16) is some(levels)
        and (levels.sum() - 1.0).abs() < 0.00001
    }

    units.advance(wait % (length + 1))
  }
}
