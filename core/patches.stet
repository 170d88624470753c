// The tree of units that one evaluation declares. Declaring allocates, and needs no table, so it
// can be done away from the audio thread.

import ./fades { Frames }
import ./paths { UnitId, UnitPath, root }

// What a performer writes for one unit, such as "a sine at 220 Hz".
pub trait Sound: Owned + Copy {
  // Two sounds should have the same number only if one can carry on from the other's state.
  kind(self) -> Int
}

// Where a unit's path stands in the tree of paths. A top unit's depth is 0 and its parent is the
// root, and so are those of a unit with a global name, wherever it's declared.
internal data Node { id: UnitId, parent: UnitPath, depth: Size }

// A unit's path, when another unit is inside it by a global name. moves.stet explains the word.
internal type Host = UnitPath where it != root

// The host for the path of each unit that has one.
internal type Hosts = Map<UnitPath, Host>

// For the path of each unit that has a fade-in of its own, that length.
internal type FadeIns = Map<UnitPath, Frames>

// What the next child of a path needs to know. The kind is that of the unit there, and the root
// has none.
type Branch { kind: Int?, child_depth: Size, unnamed_children: Size = 0 }

pub type Patch<S: Sound> {
  internal readonly nodes: List<Node>,

  // The units' sounds, in the order that they were declared.
  pub readonly sounds: List<S>,
  branches: Map<UnitPath, Branch>,
  internal readonly hosts: Hosts,
  internal readonly fade_ins: FadeIns,
} where nodes.size == sounds.size
  // Each unit's id has exactly its sound's kind.
  claim every at, node in @nodes { node.id.kind == @sounds[at].kind() }

  // No two units have the same path.
  claim @nodes.all_distinct(node => node.id.path)

  // The branches are those of the root and the units.
  claim every path: UnitPath { @branches.has(path) == @has_path(path) }
  claim @branches.get(root)?.kind is none
  claim every node in @nodes { @branches.get(node.id.path)?.kind == node.id.kind }

  // Only the patch's own paths have hosts or fade-ins.
  claim every path: UnitPath { not @hosts.has(path) or @branches.has(path) }
  claim every path: UnitPath { not @fade_ins.has(path) or @branches.has(path) }

pub type PatchError = duplicate_name(Text) | unknown_parent | global_name_clash(Text)

PatchError is Shown {
  fn text(self) -> Text {
    match self {
      :duplicate_name(name) => "two sibling units are both named \"{name}\""
      :unknown_parent => "a unit's parent isn't in this patch"
      :global_name_clash(name) => "a global name, \"{name}\", is also another global or top name"
    }
  }
}

pub fn Patch.new() -> Patch<S> {
  claim result.nodes.size == 0 and every path: UnitPath { result.unnamed_in(path) == 0 }
  claim result.is_tree()

  top = Branch { kind: none, child_depth: 0 }
  Patch {
    nodes: [],
    sounds: [],
    branches: Map.of_pairs([(root, top)]),
    hosts: Map(),
    fade_ins: Map(),
  }
}

// Declares a unit, inside one that's already in this patch or else at the top. A unit with no name
// is known by its position among its unnamed siblings. If it starts or returns, it rises over
// `fade_in` in place of the table's length, as `Table.apply` says. A call that fails changes
// nothing.
pub fn Patch.add(
  edit self,
  take sound: S,
  name: Str? = none,
  inside: UnitId? = none,
  fade_in: Frames? = none,
) -> UnitId fails PatchError {
  spec above = inside?.path else root

  claim if succeeds {
    result.kind == sound.kind()
      and @nodes.map(node => node.id) == (old @nodes).map(node => node.id) + [result]
      and identical(@sounds, old @sounds + [sound])
  } else {
    identical(self, old self)
  }

  // A named unit's path owes nothing to its siblings, or to when it's declared.
  claim if succeeds and name is some(label) { result.path == above.named(label) }

  // An unnamed one's is its position, which only the unnamed siblings before it move on.
  claim if succeeds and name is none { result.path == above.at((old self).unnamed_in(above)) }
  claim if succeeds {
    every path: UnitPath {
      @unnamed_in(path) == (old self).unnamed_in(path) + Int(name is none and path == above)
    }
  }

  // It has the fade-in that it's given, or none, and no other unit's is changed.
  claim if succeeds {
    every path: UnitPath {
      @fade_in_at(path) == if path == result.path { fade_in } else { (old self).fade_in_at(path) }
    }
  }

  claim identical(@hosts, old @hosts)

  // It's refused exactly when its parent isn't a unit of this patch, or its name's path is taken.
  claim fails
    == ((inside is some(outer) and not (old self).has(outer))
      or (name is some(label) and (old self).has_path(above.named(label))))

  parent = inside?.path else root
  edit branch = @branches.get(parent) else fail :unknown_parent
  if branch.kind != inside?.kind { fail :unknown_parent }
  depth = branch.child_depth
  path = if name is some(label) {
    named = parent.named(label)
    if @branches.has(named) {
      fail if @hosts.has(named) { :global_name_clash(label) } else { :duplicate_name(label) }
    }

    named
  } else {
    branch.unnamed_children += 1
    parent.at(branch.unnamed_children - 1)
  }

  id = UnitId { path, kind: sound.kind() }
  if @branches.put(path, Branch { kind: id.kind, child_depth: depth + 1 }) is not none {
    panic("no two paths have the same hash")
  }

  @nodes.push(Node { id, parent, depth })
  @sounds.push(sound)
  if fade_in is some(length) { @fade_ins[path] = length }
  id
}

// Declares a unit that has the path of a top unit of this name, wherever it stands. So a later
// patch can put it somewhere else without restarting it. A call that fails changes nothing.
pub fn Patch.add_global(
  edit self,
  take sound: S,
  name: Str,
  inside: UnitId? = none,
  fade_in: Frames? = none,
) -> UnitId fails PatchError {
  claim if succeeds {
    result == UnitId { path: root.named(name), kind: sound.kind() }
      and @nodes.map(node => node.id) == (old @nodes).map(node => node.id) + [result]
      and identical(@sounds, old @sounds + [sound])
  } else {
    identical(self, old self)
  }

  // It stands where it's declared, and no other unit is disturbed.
  claim if succeeds {
    every path: UnitPath {
      @hosts.get(path) == if path == result.path { inside?.path } else { (old @hosts).get(path) }
    }
  }

  // It has the fade-in that it's given, or none, and no other unit's is changed.
  claim if succeeds {
    every path: UnitPath {
      @fade_in_at(path) == if path == result.path { fade_in } else { (old self).fade_in_at(path) }
    }
  }

  // It takes no position.
  claim every path: UnitPath { @unnamed_in(path) == (old self).unnamed_in(path) }

  // It's refused exactly when its parent isn't a unit of this patch, or its path is taken.
  claim fails
    == ((inside is some(outer) and not (old self).has(outer))
      or (old self).has_path(root.named(name)))

  if inside is some(outer) and @branches.get(outer.path)?.kind != outer.kind {
    fail :unknown_parent
  }

  id = @add(sound, name, fade_in: fade_in) catch _ { fail :global_name_clash(name) }
  if inside is some(outer) { @hosts[id.path] = outer.path }
  id
}

internal fn Patch.place_of(self, node: Node) -> UnitPath {
  @hosts.get(node.id.path) else node.parent
}

// Where the unit with this path is among the nodes. The root's branch comes before theirs.
internal fn Patch.position_of(self, path: UnitPath) -> Size? {
  claim if result is some(position) { @path_at(position) == path }

  Size.of((try @branches.position(path)) - 1)
}

// The claims are written in terms of these definitions, which are never compiled.

pub spec fn Patch.has(self, id: UnitId) -> Bool {
  any node in @nodes { node.id == id }
}

spec fn Patch.has_path(self, path: UnitPath) -> Bool {
  path == root or any node in @nodes { node.id.path == path }
}

pub spec fn Patch.unnamed_in(self, parent: UnitPath) -> Size {
  @branches.get(parent)?.unnamed_children else 0
}

internal spec fn Patch.path_at(self, position: Int) -> UnitPath? {
  @branches.entry_list().get(position + 1)?.key
}

// Whether the patch declares a unit with this path in this place.
pub spec fn Patch.feeds(self, path: UnitPath, place: UnitPath) -> Bool {
  any node in @nodes {
    node.id.path == path and (@hosts.get(path) else node.parent) == place
  }
}

// The path of the unit that this one is inside by a global name, or the root if there's none.
pub spec fn Patch.host_of(self, id: UnitId) -> UnitPath { @hosts.get(id.path) else root }

// The fade-in of the unit with this path, or none if it has none of its own.
pub spec fn Patch.fade_in_at(self, path: UnitPath) -> Frames? { @fade_ins.get(path) }

// Whether no unit is inside another by a global name.
pub spec fn Patch.is_tree(self) -> Bool { @hosts.is_empty() }
