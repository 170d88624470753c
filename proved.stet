// Laws about the package's calls. Generic code is proved for the types that it's used with, so
// these use a state that owns memory, as an echo does.

import ./core/fades
import ./core/roster
import ./legato { Capacity, Frames, NoRoom, Occupant, Patch, Sound, Table, UnitId }

pub data Tone { kind: Int, hz: Int }

pub Tone is Sound {
  fn kind(self) -> Int { @kind }
}

pub type Tapes = Table<Tone, List<Int>>

pub fn declare(
  edit patch: Patch<Tone>,
  tone: Tone,
  name: Str?,
  inside: UnitId?,
  fade_in: Frames?,
) -> UnitId {
  claim if succeeds { result.kind == tone.kind }

  patch.add(tone, name, inside, fade_in)
}

pub fn look_up(units: Tapes, id: UnitId) -> read List<Int>? {
  claim identical(result, units.state_of(id))
  claim never panics
  claim never allocates
  claim never frees
  claim terminates
  claim roster.Roster.id_in.calls.size <= 33 and fades.Fade.has_died_away.calls.size <= 1

  units.get(id)
}

// So an edit that fits is never refused for slots that no unit holds.
pub proof fn size_counts_the_units(units: Tapes) {
  claim units.size() == units.ids().size and units.ids().all_distinct(id => id)
  claim every id: UnitId { units.has(id) == units.ids().has(id) }
}

pub data Watched { was_playing: Bool, before: List<Int>?, after: List<Int>? }

pub fn watch_a_cleanup(edit units: Tapes, frames: Frames, id: UnitId) -> Watched {
  // A unit that's still there has exactly the state that it had.
  claim result.after is none or result.after == result.before

  // Only a unit that was fading out can go.
  claim if result.was_playing { result.after is not none }

  was_playing = units.voice(id) is some(voice) and not voice.is_fading_out()
  before = copy units.get(id)
  units.advance(frames)
  Watched { was_playing, before, after: units.get(id) }
}

pub fn edit_with_plain_state(edit units: Table<Tone, Int>, patch: Patch<Tone>) {
  // The table's own part of an edit, and of playing a block, leaves the heap alone.
  claim never allocates
  claim never frees

  units.apply(patch, _ => 0)
  units.each((_, tone, edit state) => state = tone.hz)
  units.each_with_shares((_, shares, _, edit state) => {
    for share in shares { state = share.output }
  })
}

pub fn edit_with_tapes(edit units: Tapes, patch: Patch<Tone>) {
  claim if fails { identical(units, old units) }

  units.apply(patch, tone => [tone.hz])
}

pub fn reclaim_a_tape(edit units: Tapes) -> Occupant<Tone, List<Int>>? {
  claim terminates

  units.reclaim()
}

// Declares a named unit among any others, and a first unnamed unit inside it.
fn declare_voice(edit patch: Patch<Tone>, name: Str, outer: Tone, inner: Tone) -> (UnitId, UnitId) {
  parent = patch.add(outer, name)
  (parent, patch.add(inner, inside: parent))
}

pub fn reorder(
  edit units: Tapes,
  take first: Patch<Tone>,
  take second: Patch<Tone>,
  name: Str,
  outer: Tone,
  inner: Tone,
) -> Bool {
  // Whichever siblings come before a named unit in two patches, neither it nor its child restarts.
  claim if succeeds { result }

  (parent, child) = declare_voice(edit first, name, outer, inner)
  units.apply(first, _ => [1])
  before = (copy units.get(parent), copy units.get(child))

  (moved_parent, moved_child) = declare_voice(edit second, name, outer, inner)
  proof {
    // The second patch gives both units the ids that they're already playing under.
    prove moved_parent == parent and moved_child == child
    prove before.0 is not none and identical(before.0, units.state_of(parent))
    prove before.1 is not none and identical(before.1, units.state_of(child))
  }

  units.apply(second, _ => [2])

  // So the edit keeps their states.
  prove identical(before.0, units.state_of(parent)) and identical(before.1, units.state_of(child))
  before.0 is not none
    and units.get(moved_parent) == before.0
    and before.1 is not none
    and units.get(moved_child) == before.1
}

// Declares a unit with a global name, in any place, and a first unnamed unit inside it.
fn declare_mover(
  edit patch: Patch<Tone>,
  name: Str,
  inside: UnitId?,
  outer: Tone,
  inner: Tone,
) -> (UnitId, UnitId) {
  claim if succeeds {
    path = legato.root.named(name)
    result == (UnitId { path, kind: outer.kind }, UnitId { path: path.at(0), kind: inner.kind })
      and patch.has(result.0)
      and patch.has(result.1)
  }

  parent = patch.add_global(outer, name, inside)
  (parent, patch.add(inner, inside: parent))
}

pub fn move(
  edit units: Tapes,
  take first: Patch<Tone>,
  take second: Patch<Tone>,
  name: Str,
  places: (UnitId?, UnitId?),
  outer: Tone,
  inner: Tone,
) -> Bool {
  // Wherever two patches put a unit with a global name, neither it nor its child restarts.
  claim if succeeds { result }

  (parent, child) = declare_mover(edit first, name, places.0, outer, inner)
  (moved_parent, moved_child) = declare_mover(edit second, name, places.1, outer, inner)
  units.apply(first, _ => [1])
  before = (copy units.get(parent), copy units.get(child))

  units.apply(second, _ => [2])
  prove identical(before.0, units.state_of(parent)) and identical(before.1, units.state_of(child))
  before.0 is not none
    and units.get(moved_parent) == before.0
    and before.1 is not none
    and units.get(moved_child) == before.1
}

pub fn start_alone(
  edit units: Tapes,
  take patch: Patch<Tone>,
  tone: Tone,
  fade_in: Frames,
) -> UnitId {
  // Whatever else is in the patch, a newcomer with its path to itself gets exactly its own length.
  claim if succeeds and not (old units).has(result) and not (old units).has_other_kind(result) {
    units.rise_left(result) == fade_in
  }

  id = patch.add(tone, fade_in: fade_in)
  units.apply(patch, _ => [])
  id
}

pub type Step = evaluate(Patch<Tone>) | play(UnitId) | advance(Frames) | reclaim

// The kind of the sound that a state was made for, and how many blocks it has played.
pub data Stamped { kind: Int, blocks: u64 = 0 }

pub fn perform(capacity: Capacity, fade_in: Frames, fade_out: Frames, steps: [Step]) -> Bool {
  // Whatever a performer does, no unit is found with a state that was made for another kind.
  require fade_out > 0
  claim result

  var units = Table<Tone, Stamped>.new(capacity, fade_in, fade_out), is_unmixed = true
  for step in steps {
    invariant is_unmixed and has_right_stamps(units)

    match step {
      :evaluate(patch) => units.apply(patch, tone => Stamped { kind: tone.kind }) catch _ {}
      :play(id) => if edit units.get(id) is some(state) {
        if state.kind != id.kind { is_unmixed = false }
        state.blocks = state.blocks +% 1
      }
      :advance(frames) => units.advance(frames)
      :reclaim => _ = units.reclaim()
    }
  }

  is_unmixed
}

spec fn has_right_stamps(units: Table<Tone, Stamped>) -> Bool {
  every id: UnitId {
    if units.state_of(id) is some(state) { state.kind == id.kind }
  }
}

pub fn delete(edit units: Tapes, id: UnitId, patch: Patch<Tone>, later: [Step]) {
  proved require units.has(id) and units.frames_left(id) is none and not patch.has(id)
  proved require every step in later {
    if step is :evaluate(other) { not other.has(id) }
  }

  // A deleted unit that isn't declared again lasts exactly its fade, whatever else happens.
  claim if succeeds {
    (units.get(id) is not none) == (frames_in(later) < units.fade_out_length())
  }

  units.apply(patch, _ => [])
  for at, step in later {
    spec left = units.fade_out_length() - frames_in(later[..at])

    invariant if left > 0 { units.frames_left(id) == left } else { not units.has(id) }

    match step {
      :evaluate(other) => units.apply(other, _ => []) catch _ {}
      :play(_) => units.each((_, tone, edit tape) => tape.push(tone.hz))
      :advance(frames) => units.advance(frames)
      :reclaim => _ = units.reclaim()
    }
  }
}

spec fn frames_in(steps: [Step]) -> Int {
  steps.sum(step => if step is :advance(frames) { frames } else { 0 })
}

pub fn perform_trees(capacity: Capacity, fade_in: Frames, fade_out: Frames, steps: [Step]) {
  require fade_out > 0
  proved require every step in steps {
    if step is :evaluate(patch) { patch.is_tree() }
  }

  // A set with no global names is never refused for a loop, which is all that this could fail with.
  claim succeeds

  var units = Tapes.new(capacity, fade_in, fade_out)
  for step in steps {
    invariant units.is_tree()

    match step {
      :evaluate(patch) => units.apply(patch, _ => []) catch NoRoom(_) {}
      :play(_) => units.each((_, tone, edit tape) => tape.push(tone.hz))
      :advance(frames) => units.advance(frames)
      :reclaim => _ = units.reclaim()
    }
  }
}

pub fn perform_swaps(
  capacity: Capacity,
  fade_in: Frames,
  fade_out: Frames,
  steps: [Step],
) -> Tapes {
  // Whatever a performer does, no unit finishes rising until the others at its path have gone.
  require fade_out > 0
  claim takes_turns(result)

  var units = Tapes.new(capacity, fade_in, fade_out)
  for step in steps {
    invariant takes_turns(units)

    match step {
      :evaluate(patch) => units.apply(patch, _ => []) catch _ {}
      :play(_) => units.each((_, tone, edit tape) => tape.push(tone.hz))
      :advance(frames) => units.advance(frames)
      :reclaim => _ = units.reclaim()
    }
  }

  units
}

spec fn takes_turns(units: Tapes) -> Bool {
  every id: UnitId {
    every other: UnitId {
      if units.rise_left(id) is some(rise) and units.has(other) and other.path == id.path {
        other == id or (units.frames_left(other) is some(left) and left <= rise)
      }
    }
  }
}
