// Any Int can be a kind, so these try numbers that a conversion or a hash might confuse.

import legato { Patch, Sound, Table, UnitId }

data Numbered { kind: Int }

Numbered is Sound {
  fn kind(self) -> Int { @kind }
}

// Here a unit's state is the kind that started it.
fn play_only(edit units: Table<Numbered, Int>, kind: Int, name: Str?) -> UnitId {
  var patch = Patch<Numbered>.new()
  id = patch.add(Numbered { kind }, name)
  units.apply(patch, sound => sound.kind)
  id
}

fn expect_separate_states(kinds: [Int], name: Str?) {
  var units = Table<Numbered, Int>.new(kinds.size, fade_in: 0, fade_out: 1)
  ids = kinds.map(kind => play_only(edit units, kind, name))
  expect units.size() == kinds.size
  for at, id in ids { expect id.kind == kinds[at] and units.get(id) == kinds[at] }
  units.each((voice, sound, edit state) => {
    expect voice.id.kind == sound.kind and state == sound.kind
  })
}

test "kinds that differ only in their sign or their high bits share no state" {
  extremes: List<Int> = [0, 1, -1, 2, -2, Int.min_value(), Int.max_value(), -Int.max_value()]
  powers = List.filled_by(61, bit => 2 + (4 << bit))
  expect_separate_states(extremes + powers, name: if each(true, false) { "space" } else { none })
}

test "different kinds at one path share no state" (kinds: List<Int>, name: Text?) {
  expect_separate_states(Set.of(kinds).keys(), name)
}
