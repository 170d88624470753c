// Gives each path on the roster a small number of its own, for its bus and its point in a graph.
// The number is where the path's first unit is in the index, so it's good until the next edit.

import ./paths { UnitPath }
import ./roster { Roster }

// The number of a path that's known to be on the roster. Just after an edit, it's below `size`.
internal fn number_of(roster: Roster, path: UnitPath) -> u32 {
  roster.index.first_position(path, slot => roster.id_in(slot))
}

// The number of a path that was on the roster at the last edit, and none for any other.
internal fn find(roster: Roster, path: UnitPath) -> u32? {
  claim if result is some(number) { path_at(roster, number) == path }

  number = number_of(roster, path)
  if roster.id_in(try roster.index.slots().get(number)).path == path { number } else { none }
}

// Every path's number is below this.
internal fn limit(roster: Roster) -> Size { roster.index.slots().size }

// The claims are written in terms of these definitions, which are never compiled.

// The path that has this number.
internal spec fn path_at(roster: Roster, number: Int) -> UnitPath? {
  roster.units.get(try roster.index.listed().get(number))?.node.id.path
}

internal spec fn count(roster: Roster) -> Int { roster.index.listed().size }
