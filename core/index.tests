import ./paths { root }

fn SlotIndex.hold(edit self, ids: [UnitId]) {
  @rebuild(List.filled_by(ids.size, slot => Slot(slot)), slot => ids[slot])
}

fn SlotIndex.position(self, ids: [UnitId], id: UnitId) -> Int? {
  @find(id, slot => ids[slot]).map(Int)
}

fn small_id(n: u8) -> UnitId { UnitId { path: root.at(n / 4), kind: n % 4 } }

test "after each rebuild, the index agrees with a search of the list" (rounds: List<List<u8>>) {
  var index = SlotIndex.new(256)
  ever_held = Set.of(rounds.flat_map(numbers => numbers)).map(small_id)
  for round in rounds {
    ids = Set.of(round).map(small_id)
    index.hold(ids)
    for id in ever_held { expect index.position(ids, id) == ids.find(id) }
  }
}

test "a new index finds nothing" {
  expect SlotIndex.new(each(0, 3)).position([], UnitId { path: root, kind: 0 }) is none
}

test "a full index works with all of its units in one bucket" {
  ids = List.filled_by(500, n => UnitId { path: root.at(0), kind: n * 37 % 500 * 2 })
  var index = SlotIndex.new(500)
  index.hold(ids)
  for slot, id in ids {
    expect index.position(ids, id) == slot
    expect index.position(ids, UnitId { ..id, kind: id.kind + 1 }) is none
  }
}

test "even in one bucket, a lookup reads no more ids than a binary search would" {
  size = each(1, 2, 100, 4096)
  ids = List.filled_by(size, n => UnitId { path: root.at(0), kind: 2 * n })
  var index = SlotIndex.new(size)
  index.hold(ids)
  for kind in -1..2 * size {
    var reads = 0
    _ = index.find(UnitId { path: root.at(0), kind }, slot => {
      reads += 1
      ids[slot]
    })

    // One more read confirms the match.
    expect reads <= u64(size).bit_width() + 1
  }
}
