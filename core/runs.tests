import ./paths { root }

test "a run is sorted as a list would be" (units: List<(Bool, Int)>) {
  ids = units.map(((is_second, kind)) => UnitId { path: root.at(Int(is_second)), kind })
  var run = List.filled_by(ids.size, slot => Slot(slot))
  sort_run(edit run, slot => ids[slot])
  expect run.map(slot => ids[slot]) == ids.sorted_by(id => (id.path.high, id.path.low, id.kind))
}

test "sorting a run takes about 2 n log n comparisons at most" {
  step = each(1, 1023, 37)
  var run = List.filled_by(1024, n => Slot(n * step % 1024)), reads = 0
  sort_run(edit run, slot => {
    reads += 1
    UnitId { path: root, kind: slot }
  })

  expect run.is_sorted() and reads / 2 <= 2 * 1024 * 10
}
