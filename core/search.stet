// A binary search that takes at most one pass for each bit of a slot's number. std's
// `partition_point` gives the same answers, but a proof can't count its passes.

// How many of the items pass the test, if those that do come first.
internal inline fn count_leading(items: [u32], passes: fn(u32) -> Bool) -> Size {
  require items.size < 1 << 32
  claim result <= items.size
  claim result == 0 or passes(items[result - 1])
  claim result == items.size or not passes(items[result])

  var low: Size = 0, high = items.size
  for bits in reverse 0..32 {
    invariant low <= high <= items.size and high - low < 1 << bits
    invariant low == 0 or passes(items[low - 1])
    invariant high == items.size or not passes(items[high])

    if low >= high { break }
    middle = (low + high) / 2
    if passes(items[middle]) { low = middle + 1 } else { high = middle }
  }

  low
}
