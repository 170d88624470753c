import ./toys { Toy, echo, sine }

test "a unit's id is its path and its kind" {
  var patch = Patch<Toy>.new()
  space = patch.add(echo, name: "space")
  expect space == UnitId { path: root.named("space"), kind: 1 }
  expect patch.add(sine, inside: space) == UnitId { path: root.named("space").at(0), kind: 0 }
  expect patch.nodes.map(node => (node.parent, Int(node.depth))) == [(root, 0), (space.path, 1)]
}

test "positions are counted for each parent, and leave out named units" {
  var patch = Patch<Toy>.new()
  first = patch.add(echo)
  _ = patch.add(sine, name: "lead")
  expect patch.add(sine, inside: first).path == root.at(0).at(0)
  expect patch.add(sine).path == root.at(1)
}

test "siblings can't share a name, whatever their kinds, but cousins can" {
  var patch = Patch<Toy>.new()
  lead = patch.add(sine, name: "lead")
  expect patch.add(each(sine, echo), name: "lead") fails :duplicate_name("lead")
  expect patch.nodes.size == 1
  expect patch.add(sine, name: "lead", inside: lead) succeeds
}

test "a parent has to be declared again in each patch" {
  var earlier = Patch<Toy>.new(), patch = Patch<Toy>.new()
  space = earlier.add(echo, name: "space")
  expect patch.add(sine, inside: space) fails :unknown_parent
  expect patch.nodes.is_empty()
}

test "a unit of another kind at a parent's path doesn't stand in for it" {
  var earlier = Patch<Toy>.new(), patch = Patch<Toy>.new()
  space = earlier.add(echo)
  _ = patch.add(sine)
  expect patch.add(sine, inside: space) fails :unknown_parent
  expect patch.nodes.size == 1
}

test "no id at the root's path is a parent" {
  var patch = Patch<Toy>.new()
  expect patch.add(sine, inside: UnitId { path: root, kind: each(0, 1) }) fails :unknown_parent
}

test "a global name gives a top unit's path, and takes no position" {
  var patch = Patch<Toy>.new()
  space = patch.add(echo, name: "space")
  bass = patch.add_global(sine, "bass", inside: space)
  expect bass == UnitId { path: root.named("bass"), kind: 0 }
  expect patch.add(sine, inside: bass).path == root.named("bass").at(0)
  expect patch.add(sine, inside: space).path == space.path.at(0)
  expect patch.add(sine).path == root.at(0)
}

test "a global name clashes with a top name or another global one, but not one further down" {
  var patch = Patch<Toy>.new()
  space = patch.add(echo, name: "space")
  bass = patch.add_global(sine, "bass", inside: space)
  before = copy patch
  inside = each(none, some(space), some(bass))
  expect patch.add(each(sine, echo), name: "bass") fails :global_name_clash("bass")
  expect patch.add_global(sine, "bass", inside) fails :global_name_clash("bass")
  expect patch.add_global(sine, "space", inside) fails :global_name_clash("space")
  expect patch == before
  expect patch.add(sine, name: "bass", inside: space) succeeds
}

test "a unit with a global name needs its parent to be in the patch" {
  var patch = Patch<Toy>.new()
  space = patch.add(echo, name: "space")
  path = each(root, space.path, root.named("bass"))
  expect patch.add_global(sine, "bass", inside: UnitId { path, kind: 0 }) fails :unknown_parent
  expect patch.nodes.size == 1 and patch.hosts.is_empty()
}

// Declares a unit, and returns what the performer is told if that fails.
fn complaint(edit patch: Patch<Toy>, name: Str?, inside: UnitId? = none) -> Text? {
  _ = patch.add(sine, name, inside) catch error { return "{error}" }
  none
}

test "a unit that can't be declared says why, and leaves the patch's sounds alone" {
  var patch = Patch<Toy>.new(), other = Patch<Toy>.new()
  _ = patch.add_global(sine, "bass", inside: patch.add(echo, name: "space"))
  gone = other.add(echo, name: "gone")
  expect complaint(edit patch, "space") == `two sibling units are both named "space"`
  expect complaint(edit patch, "bass")
    == `a global name, "bass", is also another global or top name`
  expect complaint(edit patch, none, inside: gone) == "a unit's parent isn't in this patch"
  expect patch.sounds == [echo, sine]
}
