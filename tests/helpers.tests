// What the tests of swaps, moves and fade-ins share.

import legato { Capacity, Frames, Patch, Sound, Table, UnitId, UnitPath, root }

pub type Kind = filter | echo | riff | drone

pub Kind is Sound {
  fn kind(self) -> Int { Int(self) }
}

// Here a unit's state is a number, which is 0 until the unit is marked.
pub type Units = Table<Kind, Int>

pub fn silence(capacity: Capacity = 8, fade_in: Frames = 480, fade_out: Frames = 4800) -> Units {
  Units.new(capacity, fade_in, fade_out)
}

pub fn top(name: Str, kind: Kind) -> UnitId { UnitId { path: root.named(name), kind: Int(kind) } }

// A patch with one unit.
pub fn alone(name: Str, kind: Kind, fade_in: Frames? = none) -> Patch<Kind> {
  var patch = Patch<Kind>.new()
  _ = patch.add(kind, name, fade_in: fade_in)
  patch
}

// Applies the patch, and then lets time pass. Returns the kinds that the edit started.
pub fn play(edit units: Units, patch: Patch<Kind>, frames: Frames = 0) -> ignorable List<Kind> {
  var started = List<Kind>()
  units.apply(patch, kind => {
    started.push(kind)
    0
  })

  // With no time to pass, a test sees the table just as the edit left it.
  if frames > 0 { units.advance(frames) }
  started
}

pub fn delete_all(edit units: Units, frames: Frames = 0) { play(edit units, Patch.new(), frames) }

// Gives each unit a state that no newcomer has, nor any unit of another kind.
pub fn mark(edit units: Units) {
  units.each((voice, _, edit state) => state = 1 + voice.id.kind)
}

pub fn is_marked(units: Units, id: UnitId) -> Bool { units.get(id) == 1 + id.kind }

pub fn is_near(a: F32, b: F32) -> Bool { (a - b).abs() < 1e-6 }

pub fn has_gain(units: Units, id: UnitId, gain: F32, frame: Frames = 0) -> Bool {
  units.voice(id) is some(voice) and is_near(voice.gain(frame), gain)
}

// The unit should have these shares, in this order, and no others.
pub fn expect_shares(units: Units, id: UnitId, expected: [(UnitPath, F32)]) {
  shares = (units.shares(id) else panic("the unit should be in the table")).list()
  expect shares.map(share => share.place) == expected.map(((place, _)) => place)
  for at, share in shares { expect is_near(share.level(0), expected[at].1) }
}
