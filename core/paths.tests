test "two names give the same path only if they're the same" (first: Text, second: Text) {
  expect (root.named(first) == root.named(second)) == (first == second)
}

test "paths that would read alike as one string are different" {
  paths = [
    root,
    root.named(""),
    root.named("").named(""),
    root.named("ab"),
    root.named("a/b"),
    root.named("a").named("b"),
    root.named("b").named("a"),
    root.named("0"),
    root.named("\0\0\0\0\0\0\0\0"),
    root.at(0),
    root.at(0).at(1),
    root.at(1).at(0),
  ]

  expect Set.of(paths).size == paths.size
}

test "neither half of the hash repeats in a wide tree or a deep one" {
  var halves = Set<u64>(), deep = root
  for n in 0..2000 {
    deep = deep.at(0)
    for path in [deep, root.at(n + 1), root.named("voice {n}")] {
      halves.extend([path.high, path.low])
    }
  }

  expect halves.size == 2000 * 3 * 2
}
