// What can't be claimed on one of the package's calls: claims that need a particular type or a
// caller, and then laws that span several calls.
//
// Generic code is only proved for the types and closures that it's used with. So these functions
// also get each call's own claims proved for a state that owns memory, as an echo's does.

import ./core/fades
import ./core/roster
import ./legato { Capacity, Frames, NoRoom, Patch, Shares, Sound, Table, UnitId, Voice }

pub data Tone { kind: Int, hz: Int }

pub Tone is Sound {
  fn kind(self) -> Int { @kind }
}

pub type Tapes = Table<Tone, List<Int>>

// Single calls

// These are `Table.get`'s claims. It lends out a place, and such a function can't have its own.
pub fn look_up(units: Tapes, id: UnitId) -> read List<Int>? {
  claim identical(result, units.state_of(id))
  claim never panics
  claim never allocates
  claim never frees
  claim terminates
  claim roster.Roster.id_in.calls.size <= 33 and fades.Fade.has_died_away.calls.size <= 1

  units.get(id)
}

// No law below calls `voice` or `shares`, so this gets their own claims proved for tapes.
pub fn look_up_routing(units: Tapes, id: UnitId) -> (Voice?, Shares?) {
  (units.voice(id), units.shares(id))
}

// This only holds if the sound and the state are plain, so the calls themselves can't claim it.
pub fn edit_with_plain_state(edit units: Table<Tone, Int>, patch: Patch<Tone>) {
  // The table's own part of an edit, and of playing a block, leaves the heap alone.
  claim never allocates
  claim never frees

  units.apply(patch, _ => 0)
  units.each((_, tone, edit state) => state = tone.hz)
  units.each_with_shares((_, shares, _, edit state) => {
    for share in shares { state = share.output }
  })
}

// Laws

// So an edit that fits is never refused for slots that no unit holds.
pub proof fn size_counts_the_units(units: Tapes) {
  claim units.size() == units.ids().size and units.ids().all_distinct(id => id)
  claim every id: UnitId { units.has(id) == units.ids().has(id) }
}

// The ids of a unit and of the first unnamed unit inside it.
data Family { parent: UnitId, child: UnitId }

// An ordinary name at the top, or a global one in any place.
pub type Naming = ordinary | global(UnitId?)

// Declares a family among whatever the patch has already.
fn declare_family(
  edit patch: Patch<Tone>,
  name: Str,
  naming: Naming,
  outer: Tone,
  inner: Tone,
) -> Family {
  claim if succeeds {
    path = legato.root.named(name)
    result.parent == UnitId { path, kind: outer.kind }
      and result.child == UnitId { path: path.at(0), kind: inner.kind }
      and patch.has(result.parent)
      and patch.has(result.child)
  }

  parent = match naming {
    :ordinary => patch.add(outer, name)
    :global(inside) => patch.add_global(outer, name, inside)
  }

  Family { parent, child: patch.add(inner, inside: parent) }
}

pub fn reorder_or_move(
  edit units: Tapes,
  take first: Patch<Tone>,
  take second: Patch<Tone>,
  name: Str,
  namings: (Naming, Naming),
  outer: Tone,
  inner: Tone,
) -> Bool {
  // Whichever siblings come before a named unit in two patches, and wherever they put it by a
  // global name, neither it nor its child restarts.
  claim if succeeds { result }

  earlier = declare_family(edit first, name, namings.0, outer, inner)
  later = declare_family(edit second, name, namings.1, outer, inner)
  units.apply(first, _ => [1])
  (parent, child) = (copy units.get(earlier.parent), copy units.get(earlier.child))

  // The second patch gives both the ids that they're already playing under, so it keeps their
  // states.
  units.apply(second, _ => [2])
  prove identical(parent, units.state_of(earlier.parent))
    and identical(child, units.state_of(earlier.child))
  parent is not none
    and units.get(later.parent) == parent
    and child is not none
    and units.get(later.child) == child
}

pub fn start_alone(
  edit units: Tapes,
  take patch: Patch<Tone>,
  tone: Tone,
  fade_in: Frames,
) -> UnitId {
  // Whatever else is in the patch, a newcomer with its path to itself gets exactly its own length.
  claim if succeeds and not (old units).has(result) and not (old units).has_other_kind(result) {
    units.rise_left(result) == fade_in
  }

  id = patch.add(tone, fade_in: fade_in)
  units.apply(patch, _ => [])
  id
}

pub type Step = evaluate(Patch<Tone>) | play(UnitId) | advance(Frames) | reclaim

// The kind of the sound that a state was made for, and how many blocks it has played.
pub data Stamped { kind: Int, blocks: u64 = 0 }

pub fn perform(capacity: Capacity, fade_in: Frames, fade_out: Frames, steps: [Step]) -> Bool {
  // Whatever a performer does, no unit is found with a state that was made for another kind.
  require fade_out > 0
  claim result

  var units = Table<Tone, Stamped>.new(capacity, fade_in, fade_out), is_unmixed = true
  for step in steps {
    invariant is_unmixed and has_right_stamps(units)

    match step {
      :evaluate(patch) => units.apply(patch, tone => Stamped { kind: tone.kind }) catch _ {}
      :play(id) => if edit units.get(id) is some(state) {
        if state.kind != id.kind { is_unmixed = false }
        state.blocks = state.blocks +% 1
      }
      :advance(frames) => units.advance(frames)
      :reclaim => _ = units.reclaim()
    }
  }

  is_unmixed
}

spec fn has_right_stamps(units: Table<Tone, Stamped>) -> Bool {
  every id: UnitId {
    if units.state_of(id) is some(state) { state.kind == id.kind }
  }
}

// Fails if the step is an edit that's refused. Here a newcomer's state depends on its sound, so
// `apply`'s claim on `start` is proved for such a closure.
fn take_step(edit units: Tapes, step: Step) {
  match step {
    :evaluate(patch) => units.apply(patch, tone => [tone.hz])
    :play(_) => units.each((_, tone, edit tape) => tape.push(tone.hz))
    :advance(frames) => units.advance(frames)
    :reclaim => _ = units.reclaim()
  }
}

pub fn delete(edit units: Tapes, id: UnitId, patch: Patch<Tone>, later: [Step]) {
  proved require units.has(id) and units.frames_left(id) is none and not patch.has(id)
  proved require every step in later {
    if step is :evaluate(other) { not other.has(id) }
  }

  // A deleted unit that isn't declared again lasts exactly its fade, whatever else happens.
  claim if succeeds {
    (units.get(id) is not none) == (frames_in(later) < units.fade_out_length())
  }

  units.apply(patch, _ => [])
  for at, step in later {
    spec left = units.fade_out_length() - frames_in(later[..at])

    invariant if left > 0 { units.frames_left(id) == left } else { not units.has(id) }

    take_step(edit units, step) catch _ {}
  }
}

spec fn frames_in(steps: [Step]) -> Int {
  steps.sum(step => if step is :advance(frames) { frames } else { 0 })
}

pub fn perform_trees(capacity: Capacity, fade_in: Frames, fade_out: Frames, steps: [Step]) {
  require fade_out > 0
  proved require every step in steps {
    if step is :evaluate(patch) { patch.is_tree() }
  }

  // A set with no global names is never refused for a loop, which is all that this could fail with.
  claim succeeds

  var units = Tapes.new(capacity, fade_in, fade_out)
  for step in steps {
    invariant units.is_tree()

    take_step(edit units, step) catch NoRoom(_) {}
  }
}

pub fn perform_swaps(
  capacity: Capacity,
  fade_in: Frames,
  fade_out: Frames,
  steps: [Step],
) -> Tapes {
  // Whatever a performer does, no unit finishes rising until the others at its path have gone.
  require fade_out > 0
  claim takes_turns(result)

  var units = Tapes.new(capacity, fade_in, fade_out)
  for step in steps {
    invariant takes_turns(units)

    take_step(edit units, step) catch _ {}
  }

  units
}

spec fn takes_turns(units: Tapes) -> Bool {
  every id: UnitId {
    every other: UnitId {
      if units.rise_left(id) is some(rise) and units.has(other) and other.path == id.path {
        other == id or (units.frames_left(other) is some(left) and left <= rise)
      }
    }
  }
}
