// Keeps each unit's sound and state, in the slot that the roster gives it.

import ./fades { Fade, Frames }
import ./graphs { Graph }
import ./index { Capacity, Slot }
import ./loops { Loop, find_loop }
import ./moves { Moves }
import ./patches { Patch, Sound }
import ./paths { UnitId, UnitPath }
import ./rises { is_whole_rise }
import ./room { NoRoom, find_shortage }
import ./roster { Roster }
import ./shares { Shares }
import ./voices { Voice }
import ./wiring { Wiring }

pub data Occupant<S: Sound, State: Owned> { sound: S, state: State }

// All of a table's own memory is allocated when it's made. A unit's state is never moved or copied
// while the unit plays or fades.
pub type Table<S: Sound, State: Owned> {
  roster: Roster,
  moves: Moves,
  wiring: Wiring,
  occupants: List<Occupant<S, State>?>,

  // An edit works in this, and leaves it empty.
  graph: Graph,

  // The slots that are ranked from the roster's size up to here still hold removed units' states.
  occupied: Size = 0,
}
  claim @roster.is_valid() and @wiring.lists_units_of(@roster)
  claim @graph.is_empty()
  claim @roster.size <= @occupied <= @occupants.size and @occupants.size == @roster.units.size

  claim every pub method except [get] {
    @capacity() == (old self).capacity()
      and @fade_out_length() == (old self).fade_out_length()
      and @fade_in_length() == (old self).fade_in_length()
  }

  // Each unit that's playing or fading has a state, and a sound of its own kind.
  claim every slot in @roster.in_use() {
    @occupants[slot] is some(occupant) and occupant.sound.kind() == @roster.units[slot].node.id.kind
  }

// Makes a table with nothing playing. Fading units need slots too, so to replace one whole patch
// with another, the capacity has to cover both. So does each place that a unit is leaving. A unit
// with no fade-in of its own rises over `fade_in`, which may be 0, unless another kind is playing
// or fading at its path. Then it rises over `fade_out`, which is also how long a move takes.
pub fn Table.new(capacity: Capacity, fade_in: Frames, fade_out: Frames) -> Table<S, State> {
  require fade_out > 0
  claim result.capacity() == capacity and result.fade_out_length() == fade_out
  claim result.fade_in_length() == fade_in
  claim result.is_tree() and result.size() == 0 and every id: UnitId { not result.has(id) }

  Table {
    roster: Roster.new(capacity, fade_in, fade_out),
    moves: Moves.new(capacity),
    wiring: Wiring.new(capacity),
    occupants: List.filled_by(capacity, _ => none),

    // There's room for the table's paths and links, a patch's, and the top.
    graph: Graph.new(points: 2 * capacity + 1, links: 2 * capacity),
  }
}

pub fn Table.capacity(self) -> Size { @roster.units.size }

// How many units are playing or fading.
pub fn Table.size(self) -> Size { @roster.size }

// Every voice's and share's buses are numbered below this. It changes only at an edit, and is at
// most one more than the capacity.
pub fn Table.bus_count(self) -> Size { @wiring.bus_count }

// Replaces the running patch. A unit whose path and kind are already here, even fading, keeps its
// state and takes the new sound. Any other gets its state from `start`, and those that the patch
// leaves out begin to fade. If that wouldn't all fit, or else if sound would go round in a loop,
// nothing changes, and `start` isn't called.
//
// A unit that starts or returns with a fade-in of its own rises over that, with two exceptions. If
// it replaces a playing unit of another kind, it takes `fade_out`. And if other kinds are fading at
// its path, it takes at least until they've gone.
pub fn Table.apply(edit self, patch: Patch<S>, start: fn(S) -> State) fails NoRoom | Loop {
  spec before = old self
  spec units = before.size() + patch.nodes.count(node => not before.has(node.id))
  spec needed = units + before.moves.slots_after(before.roster, patch.nodes, patch.hosts)

  // There's no room only if the units, the fading ones and the places being left don't all fit.
  claim (fails NoRoom) == (needed > before.capacity())

  // The only other refusal is for a real loop through the unit that it names.
  claim if fails Loop(found) {
    patch.has(found.unit) and loops.is_on_loop(found.unit.path, before.roster, before.moves, patch)
  }

  // Without global names, only units take slots, and there's never a loop.
  claim if before.is_tree() and patch.is_tree() {
    @is_tree() and fails == (units > before.capacity())
  }

  // An edit is refused whole.
  claim if fails { identical(self, before) } else { @size() == units }

  // A unit that's here keeps exactly its state, wherever the patch has it or if it's left out.
  claim every id: UnitId {
    if before.has(id) { identical(@state_of(id), before.state_of(id)) }
  }

  // Each of the patch's units has its new sound, and each newcomer has a state made from that.
  claim if succeeds {
    every at, node in patch.nodes {
      identical(@sound_of(node.id), some(patch.sounds[at]))
        and (before.has(node.id) or identical(@state_of(node.id), some(start(patch.sounds[at]))))
    }
  }

  // A unit that's left out fades with the sound that it had.
  claim every id: UnitId {
    if not patch.has(id) { identical(@sound_of(id), before.sound_of(id)) }
  }

  // The patch's units play. Any other goes on with its fade, or begins a whole one.
  claim if succeeds {
    every id: UnitId {
      @has(id) == (patch.has(id) or before.has(id))
        and @frames_left(id)
          == if patch.has(id) or not before.has(id) {
            none
          } else {
            some(before.frames_left(id) else @fade_out_length())
          }
    }
  }

  // A playing unit goes on with its rise, along the same line, whatever fade-in it's given.
  claim if succeeds {
    every node in patch.nodes {
      if before.rise_left(node.id) is some(left) {
        @rise_left(node.id) == left and identical(@fade_of(node.id), before.fade_of(node.id))
      }
    }
  }

  // One that starts or returns begins a whole rise, which no other unit's fade-in has a part in.
  claim if succeeds {
    every node in patch.nodes {
      if before.rise_left(node.id) is none {
        @rise_left(node.id) is some(length)
          and is_whole_rise(before.roster, node.id, patch.fade_in_at(node.id.path), length)
      }
    }
  }

  // Each of the patch's units is where it's declared, and any other stays where it was.
  claim if succeeds {
    every id: UnitId {
      @host_of(id) == if patch.has(id) { some(patch.host_of(id)) } else { before.host_of(id) }
    }
  }

  // A move begins a whole departure from the old place, and ends any from the new. Others go on.
  claim if succeeds {
    every id: UnitId {
      every place: UnitPath {
        every left: Frames {
          has_just_moved = before.host_of(id) == place and left == @fade_out_length()
          @is_leaving(id, place, left)
            == (@host_of(id) != place and (has_just_moved or before.is_leaving(id, place, left)))
        }
      }
    }
  }

  // An edit changes no state but that of the units that it starts.
  claim every slot, unit in @roster.units {
    if unit.fate is not :started and (old @occupants).get(slot) is some(some(earlier)) {
      @occupants.get(slot) is some(some(after)) and identical(after.state, earlier.state)
    }
  }

  extra = @moves.slots_needed(@roster, patch.nodes, patch.hosts)
  if find_shortage(@roster, patch.nodes, extra) is some(no_room) { fail no_room }
  if not @moves.stays_a_tree(patch.hosts) {
    if find_loop(edit @graph, @roster, @moves, patch) is some(found) { fail found }
  }

  @roster.admit(patch.nodes, patch.fade_ins)
  @moves.follow(@roster, patch.hosts)
  @wiring.rebuild(@roster, @moves, edit @graph)
  @occupied = max(@occupied, @roster.size)
  for at, sound in patch.sounds {
    invariant every i in at..@roster.ranking.size {
      identical(@occupants[@roster.ranking[i]], before.occupants[@roster.ranking[i]])
    }

    invariant every i in 0..at {
      slot = @roster.ranking[i]
      @occupants[slot] is some(occupant)
        and identical(occupant.sound, patch.sounds[i])
        and (@roster.units[slot].fate is not :started
          or identical(occupant.state, start(patch.sounds[i])))
    }

    slot = @roster.ranking[at]
    if @roster.units[slot].fate is :started {
      @occupants[slot] = Occupant { sound, state: start(sound) }
    } else {
      occupant_in(edit @occupants, slot).sound = sound
    }
  }
}

// The state of a unit that's playing or fading. It isn't a copy, so it can be changed in place.
// A function that lends out a place can't have claims, so this one's are on `look_up` in
// proved.stet.
pub fn Table.get(self, id: UnitId) -> edit State? {
  occupant_in(edit @occupants, try @roster.find(id)).state
}

// How to play a unit in the coming block, or none if it's neither playing nor fading.
pub fn Table.voice(self, id: UnitId) -> Voice? {
  claim never allocates
  claim never frees
  claim terminates
  claim Roster.id_in.calls.size <= 33 and Fade.has_died_away.calls.size <= 1
  claim if result is some(voice) { voice.id == id }
  claim (result is not none) == @has(id)
  claim if result is some(voice) { voice.is_fading_out() == (@frames_left(id) is not none) }

  @voice_in(try @roster.find(id))
}

// Where a unit's output goes in the coming block, or none if it's neither playing nor fading.
pub fn Table.shares(self, id: UnitId) -> Shares? {
  claim never allocates
  claim never frees
  claim terminates
  claim Roster.id_in.calls.size <= 33 and Fade.has_died_away.calls.size <= 1
  claim (result is not none) == @has(id)

  Shares.new(try @roster.find(id), @roster, @moves, @wiring)
}

// Calls `play` once for each unit that's playing or fading, after all the units that feed it. A
// fading unit has the sound that it was last declared with.
pub fn Table.each_with_shares(edit self, play: fn(Voice, Shares, S, edit State)) {
  // Each unit is played once, with its own sound and state.
  claim before play_unit<S, State>(voice, occupant) {
    identical(some(occupant), (old self).occupant_of(voice.id))
      and voice.is_fading_out() == ((old self).frames_left(voice.id) is not none)
  }

  claim before play_unit<S, State>(voice) {
    not any play_unit<S, State>(earlier) returned _ { earlier.id == voice.id }
  }

  claim every id: UnitId {
    not @has(id) or any play_unit<S, State>(voice) returned _ { voice.id == id }
  }

  // What `play` leaves in a state stays there, and no unit comes, goes or begins to fade.
  claim every play_unit<S, State>(voice, occupant) returned _ {
    identical(some(occupant), @occupant_of(voice.id))
  }

  claim identical(@roster, old @roster)

  for at in 0..@wiring.size {
    invariant every play_unit<S, State>(played, left) returned _ {
      @roster.slot_of(played.id) is some(slot) and identical(some(left), @occupants[slot])
    }

    invariant @occupants.size == old @occupants.size
    invariant every slot in @roster.in_use() {
      @occupants[slot] is some(occupant)
        and identical(some(occupant.sound), (old @occupants)[slot]?.sound)
    }

    invariant every slot in @roster.in_use() {
      @wiring.order[..at].has(slot) or identical(@occupants[slot], (old @occupants)[slot])
    }

    invariant every play_unit<S, State>(played) returned _ {
      @roster.slot_of(played.id) is some(slot) and @wiring.order[..at].has(slot)
    }

    invariant every id: UnitId {
      not (@roster.slot_of(id) is some(slot) and @wiring.order[..at].has(slot))
        or any play_unit<S, State>(played) returned _ { played.id == id }
    }

    slot = @wiring.order[at]
    if @roster.is_vacant(slot) { continue }
    voice = @voice_in(slot)
    shares = Shares.new(slot, @roster, @moves, @wiring)
    play_unit(voice, edit occupant_in(edit @occupants, slot), shares, play)
  }
}

// The same without the shares, for a caller that has no global names or isn't making sound. A
// moving unit's `voice.output` is its new place, so playing it from here would make it jump there.
//
// A claim covers only its own function, so those of `each_with_shares` are repeated here. Without
// them, nothing would be proved of `each`, or shown to its users.
pub fn Table.each(edit self, play: fn(Voice, S, edit State)) {
  claim before play_unit<S, State>(voice, occupant) {
    identical(some(occupant), (old self).occupant_of(voice.id))
      and voice.is_fading_out() == ((old self).frames_left(voice.id) is not none)
  }

  claim before play_unit<S, State>(voice) {
    not any play_unit<S, State>(earlier) returned _ { earlier.id == voice.id }
  }

  claim every id: UnitId {
    not @has(id) or any play_unit<S, State>(voice) returned _ { voice.id == id }
  }

  claim every play_unit<S, State>(voice, occupant) returned _ {
    identical(some(occupant), @occupant_of(voice.id))
  }

  claim identical(@roster, old @roster)

  @each_with_shares((voice, _, sound, edit state) => play(voice, sound, edit state))
}

// A claim can't name the calls of a closure, so they're made through this.
fn play_unit<S: Sound, State: Owned>(
  voice: Voice,
  edit occupant: Occupant<S, State>,
  shares: Shares,
  play: fn(Voice, Shares, S, edit State),
) {
  play(voice, shares, occupant.sound, edit occupant.state)
}

// Call this after each audio block. It moves the fades on, and removes the units that have gone
// silent.
pub fn Table.advance(edit self, frames: Frames) {
  claim never allocates
  claim never frees
  claim terminates
  claim Fade.has_died_away.calls.size <= 32 and Roster.id_in never called

  // A unit goes when its fade has run out and not before, and nothing else about it changes.
  claim every id: UnitId {
    left = (old self).frames_left(id)
    if left is some(rest) and rest <= frames {
      not @has(id)
    } else {
      identical(@occupant_of(id), (old self).occupant_of(id))
        and @frames_left(id) == left.map(rest => rest - frames)
    }
  }

  // A playing unit's rise moves on by the same time.
  claim every id: UnitId {
    if (old self).rise_left(id) is some(rest) {
      @rise_left(id) is some(later) and later == max(rest - frames, 0)
    }
  }

  // So does each departure, without a visit to any of them.
  claim identical(@moves, old @moves) and @roster.now == old @roster.now + frames

  // Each unit that goes gives its slot back.
  claim @size() == (old self).ids().count(id => @has(id))

  @roster.advance(frames)
}

// Hands back the sound and state of one removed unit, so that their memory can be reused, or freed
// away from the audio thread. This is optional, but `apply` gives these units' slots to newcomers
// before any empty ones, and drops what's still in them.
pub fn Table.reclaim(edit self) -> Occupant<S, State>? {
  claim never allocates
  claim never frees
  claim terminates
  claim every id: UnitId { identical(@occupant_of(id), (old self).occupant_of(id)) }

  if @occupied == @roster.size { return none }
  @occupied -= 1
  @occupants[@roster.ranking[@occupied]].take()
}

fn occupant_in<S: Sound, State: Owned>(
  occupants: [Occupant<S, State>?],
  slot: Slot,
) -> edit Occupant<S, State> {
  occupants[slot] else panic("each unit on the roster has been started")
}

fn Table.voice_in(self, slot: Slot) -> Voice {
  unit = @roster.units[slot]
  Voice.new(unit.node.id, @wiring.buses[slot], unit.fade, block_start: @roster.now)
}

// The claims are written in terms of these definitions, which are never compiled.

// The units that are playing or fading.
pub spec fn Table.ids(self) -> [UnitId] { @roster.ids() }

pub spec fn Table.has(self, id: UnitId) -> Bool { @roster.slot_of(id) is not none }

pub spec fn Table.occupant_of(self, id: UnitId) -> Occupant<S, State>? {
  @occupants[try @roster.slot_of(id)]
}

pub spec fn Table.state_of(self, id: UnitId) -> State? { @occupant_of(id)?.state }
pub spec fn Table.sound_of(self, id: UnitId) -> S? { @occupant_of(id)?.sound }

// How much longer a unit will last, or none if it isn't fading out.
pub spec fn Table.frames_left(self, id: UnitId) -> Int? { @roster.frames_left(id) }

// How much longer a unit's gain will rise, or none if the running patch doesn't have it.
pub spec fn Table.rise_left(self, id: UnitId) -> Int? { @roster.rise_left(id) }

// The line that a unit's gain follows.
spec fn Table.fade_of(self, id: UnitId) -> Fade? { @roster.fade_of(id) }

// Whether a unit of another kind is playing or fading at this one's path.
pub spec fn Table.has_other_kind(self, id: UnitId) -> Bool { @roster.has_other_kind(id) }

pub spec fn Table.fade_in_length(self) -> Int { @roster.fade_in }
pub spec fn Table.fade_out_length(self) -> Int { @roster.fade_out }

// The older name of `fade_out_length`, which users' claims may have.
pub spec fn Table.fade_length(self) -> Int { @fade_out_length() }

// Whether the last edit left no unit inside another by a global name, and none leaving a place.
pub spec fn Table.is_tree(self) -> Bool { @moves.is_tree }

// The path that a unit is inside by its global name. Like `Patch.host_of`, this gives the root for
// a unit with no host, since none means that the unit isn't here.
pub spec fn Table.host_of(self, id: UnitId) -> UnitPath? {
  some(@moves.host_of(try @roster.slot_of(id)) else paths.root)
}

// Whether the unit is leaving this place, in a departure that will last this many more frames.
pub spec fn Table.is_leaving(self, id: UnitId, place: UnitPath, left: Int) -> Bool {
  left > 0
    and @roster.slot_of(id) is some(slot)
    and @moves.has_departure_until(slot, place, @roster.now + left)
}
