// Sounds for tests.

import ./patches { Patch, Sound }
import ./paths { UnitId, root }

pub type Kind = sine | echo
pub data Toy { kind: Kind, knob: Int = 0 }

pub Toy is Sound {
  fn kind(self) -> Int { Int(@kind) }
}

pub const sine: Toy = Toy { kind: :sine }
pub const echo: Toy = Toy { kind: :echo }

pub fn id_of(name: Str, toy: Toy = sine) -> UnitId {
  UnitId { path: root.named(name), kind: Int(toy.kind) }
}

// A patch with a sine for each word.
pub fn sines(names: Str) -> Patch<Toy> {
  var patch = Patch<Toy>.new()
  for name in names.words() { _ = patch.add(sine, name) }
  patch
}
