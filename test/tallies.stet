// What the scripts for large tables share.

import legato { Sound }

pub data Tally { kind: Int = 0 }

pub Tally is Sound {
  fn kind(self) -> Int { @kind }
}

pub fn confirm(holds: Bool, rule: Str) {
  if not holds { panic("it isn't true that {rule}") }
}
