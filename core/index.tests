import ./paths { root }

fn SlotIndex.hold(edit self, ids: [UnitId]) {
  @rebuild(List.filled_by(ids.size, slot => Slot(slot)), slot => ids[slot])
}

fn SlotIndex.position(self, ids: [UnitId], id: UnitId) -> Int? {
  @find(id, slot => ids[slot]).map(Int)
}

fn small_id(n: u8) -> UnitId { UnitId { path: root.at(n / 4), kind: n % 4 } }

test "after each rebuild, the index agrees with a search of the list" (rounds: List<List<u8>>) {
  var index = SlotIndex.new(256)
  ever_held = Set.of(rounds.flat_map(numbers => numbers)).map(small_id)
  for round in rounds {
    ids = Set.of(round).map(small_id)
    index.hold(ids)
    for id in ever_held { expect index.position(ids, id) == ids.find(id) }
  }
}

test "a new index finds nothing" {
  expect SlotIndex.new(each(0, 3)).position([], UnitId { path: root, kind: 0 }) is none
}

test "a full index works with all of its units in one bucket" {
  ids = List.filled_by(500, n => UnitId { path: root.at(0), kind: n * 37 % 500 * 2 })
  var index = SlotIndex.new(500)
  index.hold(ids)
  for slot, id in ids {
    expect index.position(ids, id) == slot
    expect index.position(ids, UnitId { ..id, kind: id.kind + 1 }) is none
  }
}
