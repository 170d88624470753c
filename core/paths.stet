// How a unit is recognized from one evaluation to the next.

import siphash

// A 128-bit hash of the names and positions that lead from the top of a patch to a unit.
pub type UnitPath { pub readonly high: u64, pub readonly low: u64 }

// The kind is kept beside the hash and not mixed into it, so that not even a collision can confuse
// two kinds of unit.
pub data UnitId { path: UnitPath, kind: Int }

// The path above a patch's top units. No unit has it.
pub const root = UnitPath { high: 0, low: 0 }

// The path of the child that has this name.
pub fn UnitPath.named(self, name: Str) -> UnitPath {
  claim never allocates

  @child(:name, name)
}

// The path of an unnamed child. Positions count from 0, and leave out the named children.
pub fn UnitPath.at(self, position: Size) -> UnitPath {
  claim never allocates

  @child(:position, u64(position).le_bytes())
}

// The tags keep the hash's halves independent, and stop a name from spelling a position.
table Step | high_tag: u64 | low_tag: u64 {
  name     | 0             | 1
  position | 2             | 3
}

fn UnitPath.child(self, step: Step, label: [u8]) -> UnitPath {
  var key = [u8(0); 16]
  key.store_le64(0, @high)
  key.store_le64(8, @low)
  UnitPath {
    high: siphash.siphash13(key, step.high_tag, label),
    low: siphash.siphash13(key, step.low_tag, label),
  }
}
