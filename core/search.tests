test "the search counts the items that pass, and reads at most one for each bit of the size" {
  size = each(0..35)
  items = List.filled_by(size, n => u32(n))
  for limit in 0..=size {
    var reads = 0
    count = count_leading(items, item => {
      reads += 1
      item < limit
    })

    expect count == limit and reads <= size.bit_width()
  }
}
