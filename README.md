# legato

Legato is a Stet package for live coding, where a performer rewrites music while it plays. It lets oscillators and echoes keep their state through those edits, so that an edit doesn't restart every sound.

Each time the performer evaluates their code, your program declares a *patch*, which is a tree of sound *units*. A unit is known by its *path*, made of the names or positions that lead to it, and by its *kind*. Legato's table matches the new units with the old ones, starts the newcomers, and fades out the ones that have vanished. It has a fixed number of slots, and refuses a whole edit that won't fit. You supply the sounds and their state.

## Getting started
In your program's folder, add the package with `stet add DIR live/legato`, where DIR is this folder. Then save this as src/main.stet, and run it with `stet run src/main.stet`. It prints "the bass goes on from 0.2".

```stet
import live/legato { Patch, Sound, Table }

type Unit = sine(F64) | saw(F64)

Unit is Sound {
  // State only ever passes between sounds with the same number.
  fn kind(self) -> Int {
    match self { :sine(_) => 0; :saw(_) => 1 }
  }
}

fn main() {
  // Here a unit's state is its phase. Fades are measured in frames.
  var units = Table<Unit, F64>.new(capacity: 64, fade_in: 480, fade_out: 4800)

  var first = Patch<Unit>.new()
  bass = first.add(:sine(75.0), name: "bass")
  units.apply(first, _ => 0.0) catch no_room { Log.line("{no_room}") }

  // One audio block.
  units.each((_voice, unit, edit phase) => match unit {
    :sine(hz) | :saw(hz) => phase += 128.0 * hz / 48_000.0
  })
  units.advance(128)

  // The performer puts a saw before the bass, and retunes the bass.
  var second = Patch<Unit>.new()
  _ = second.add(:saw(220.0))
  _ = second.add(:sine(50.0), name: "bass")
  units.apply(second, _ => 0.0) catch no_room { Log.line("{no_room}") }

  if units.get(bass) is some(phase) { Console.print("the bass goes on from {phase}") }
}
```

To hear the package at work, run the demo from this folder. It plays a short set, with an edit every three seconds, and saves it as a WAV file:

    stet build demo/main.stet -o tmp/demo && tmp/demo tmp/set.wav

## The calls
| Call | What it does |
|-|-|
| `patch.add(sound, name:, inside:, fade_in:)` | Declares a unit and returns its id. Without a name, it's known by its position among its unnamed siblings. Without a `fade_in`, it has the table's. Fails if a sibling has that name, if it's at the top and that's a global name, or if no unit of this patch has the parent's id. |
| `patch.add_global(sound, name, inside:, fade_in:)` | The same with a global name, which takes no position. Fails if that's already a global name or a top unit's, or the parent isn't in this patch. |
| `patch.sounds` | The declared sounds, in order, so that you can check them before an edit. |
| `units.apply(patch, start)` | Replaces the running patch, and calls `start` for each newcomer's state. Fails with `NoRoom` if the new units, the fading ones and the places being left don't all fit, or else with `Loop`, and then changes nothing. |
| `units.each(play)` | Visits every playing or fading unit, after all that feeds it, with its voice, sound and state. |
| `units.each_with_shares(play)` | The same, with the unit's shares too. |
| `units.advance(frames)` | Ends a block, and removes the units whose fades are over. |
| `units.get(id)`, `units.voice(id)`, `units.shares(id)` | Find one unit's state, which you can change in place, its voice or its shares. |
| `units.reclaim()` | Hands back a removed unit's sound and state, if you want to reuse their memory or free it elsewhere. |

**Playing a block.** Keep `capacity + 1` buffers, which are the *buses*, and clear the first `units.bus_count()`. Then call `units.each`. Each unit reads the bus `voice.input`, multiplies what it makes by `voice.gain(frame)`, and adds that to the bus `voice.output`. If units can move, call `units.each_with_shares` instead, and for each of a unit's shares, add its sound times `share.level(frame)` to the bus `share.output`. The mix is then in the bus `master_bus`, and `units.advance` ends the block. Fading units stay wired in this way. `next_block` in demo/synth.stet follows this recipe.

**Swapping a unit.** A unit that changes kind crossfades with its replacement, which rises over `fade_out` and not the table's `fade_in` or its own. From full gain, their gains add up to 1 throughout, even if you undo the swap. A run of quick swaps may dip below 1, but never swells above it.

**Changing a sound.** A unit that's kept gets its new sound at once, with no fade, so it's up to you to smooth the change. The demo's synthesizer shows how.

**Threads.** Declaring a patch allocates, and can be done anywhere. A table has one owner, who applies edits between blocks. If your sounds or states own memory, `apply` allocates and frees as it copies sounds, calls `start` and drops unreclaimed states. To avoid that, keep sounds plain, and have `start` draw from a pool. Before each `apply`, refill it by calling `reclaim` until that returns none.

**Hashes.** A path is known only by a 128-bit hash, and we assume that no two collide. If two in one patch ever did, `add` would panic. Kinds are compared exactly.

## A sound's own fade-in
Any unit can be declared with a fade-in of its own, in frames, in place of the table's. Added to the end of `main` above, these lines start a lead that comes in at once, beside a pad that swells over two seconds:

```stet
  var third = Patch<Unit>.new()
  _ = third.add(:saw(440.0), name: "lead", fade_in: 0)
  _ = third.add(:sine(220.0), name: "pad", fade_in: 96_000)
  units.apply(third, _ => 0.0)
```

The length counts in the edit that starts the unit, or brings it back during its fade. An edit that keeps a playing unit leaves its rise alone, whatever length it gives. Fades out and moves take `fade_out` as usual.

The units inside it don't inherit the length, though their sound still goes through its gain. So a riff inside a new effect goes through that effect's fade-in. To hear its downbeat, give the effect a fade-in of 0 too.

A unit that comes in quickly on a sound that's already going would click. The table leaves that to you, and the demo's synthesizer guards against it.

**The limit: another kind at the same path.** To hold the level at that path, two rules outrank a unit's own fade-in:
- A swap, or its undo, takes `fade_out` whatever the unit's own length is.
- If the other kind was already fading, the unit rises over its own length, or until the other has gone if that's longer.

## Moving a sound
Putting a unit inside another, as when an effect goes around a sound, changes its path, so it restarts. To keep it going, declare it with a global name. It then has the path of a top unit of that name, wherever it stands. Added to `main` next, these lines put the lead inside a new unit without restarting it:

```stet
  var fourth = Patch<Unit>.new()
  carrier = fourth.add(:sine(110.0), name: "carrier")
  _ = fourth.add_global(:saw(440.0), "lead", inside: carrier)
  units.apply(fourth, _ => 0.0)
```

A unit that moves keeps its state and its gain, and so does everything inside it. It's still played once in a block, and its output is shared among places. Over `fade_out`, the old place's share falls to 0 and the new one's rises to 1. They add up to 1, even if you undo the move. A run of quick moves may dip below 1, but never swells above it. A new effect fades in as usual, so what goes through it is quieter until it has. Each place that a unit is leaving takes a slot until its share has gone.

If your performers can use global names, play with `each_with_shares`. With plain `each`, a unit would jump to its new place.

**The limit: no loops.** An edit that fits is still refused, with a `Loop` that names one of its units, if sound would go round in a loop. Fading units and the places being left count. So if a filter is inside an echo, one edit can't put that echo inside that filter, since the filter would still be feeding the echo. There are two ways round it:
- Make two edits. First put them side by side, and once `fade_out` has passed, put the echo in the filter.
- Give the inner echo an ordinary name. That's accepted at once, but the echo starts afresh.

A set with no global names is never refused for a loop.

## Speed
A lookup usually reads one slot, and at worst makes one binary search. Cleanup is one binary search, however many fades or moves end at once. These times are from bench/main.stet, for a patch of 1,024 units. A block of 128 frames at 48 kHz lasts 2,667 µs.

| `get` | `advance` | `each`, in all | `apply`, keeping every unit | `apply`, replacing every unit |
|-|-|-|-|-|
| 5 ns | 15 ns | 2 µs | 32 µs | 70 µs |

While any unit is inside another by a global name, or is leaving a place, `apply` also looks for loops and works out a new order. One that moves 127 of those units takes about 130 µs.

## The demo's synthesizer
To make real sound, start from the demo's synthesizer, which has drones, riffs, filters and echoes. Copy the six files below, and change `import legato` in synth.stet to `import live/legato`. Then make a `Synth`, give each patch to its `evaluate`, and call `next_block` for each block of 128 frames. demo/main.stet shows how.

| File in demo/ | What it has |
|-|-|
| synth.stet | The mixer |
| sounds.stet | The four sounds and their states |
| ranges.stet | The settings that are refused |
| glides.stet | The guard against a click when a setting changes |
| faders.stet | The guard against a click when a unit comes in quickly |
| recordings.stet | The guard against a click in a new echo's repeats |

**Ranges.** The synthesizer refuses a whole edit if a setting is out of range or isn't a number, and the previous patch plays on. `synth.evaluate` then fails with an `OutOfRange`, whose message gives the setting and its range.

| Setting | Range |
|-|-|
| An echo's feedback | -1 to 1. At either end the repeats never die away, so a steady sound can build up |
| A filter's cutoff | 0 to infinity |
| Every pitch of a drone or a riff | 0 to 127 |

**Changes.** A note that's sounding finishes with the pitch and length that it began with, and the next follows the new riff. A changed feedback or cutoff glides to its new value over 2,400 frames.

**Returns.** Any unit that returns during its fade is heard to rise over 2,400 frames if its rise would be shorter. So is one that starts where a moving sound already has a share, of it or of a unit inside it. Any other unit that starts afresh comes in at the table's gain.

**A new echo.** If only silence was reaching an echo's place just before the edit that starts it, it records in full from its first frame, whatever starts with it and whatever played there earlier. Anything under 0.00001 is silence. Otherwise it fades its recording in over 2,400 frames, so that its first repeat doesn't click.

**Its limits**
- If a sound is already going into a new echo's place, a riff that starts with the echo has a softer first repeat.
- The synthesizer doesn't limit its level. Nested echoes with a feedback of 1 can reach infinity: eight of them, each with a delay of 1, take a drone there in 64 seconds.
- Its filters and echoes cost more once their sound has died away. They were measured at five to nine times as much as when they'd never had any, and 256 such filters took about a whole block's time.

## What's proved
Here is what a performer can count on. A sound that you keep, reorder by its name or move by a global name keeps its state exactly, and no sound ever gets the state of another kind. A sound that you delete stays for its whole fade, and then gives its slot back. An edit that's refused changes nothing, and the table only refuses one that won't fit or that would send sound round in a loop. Finding a sound and clearing away the finished ones take a bounded search, and never allocate.

The proofs don't cover what you hear. The gains, the shares' levels, the buses and the demo's sound, including that it doesn't click, are only tested.

The details follow, and then where the proofs stop. The claims are on `Patch.add`, `Patch.add_global`, the table's calls and the demo's `Synth`. proved.stet has those of `get`, and the laws that span several calls. `stet prove --thorough` checks them, and `stet test --thorough --scripts` runs the tests.

**State**
- No edit changes the state of a unit that's playing or fading, whether it keeps, moves or deletes the unit. Nor do `advance` and `reclaim`, for as long as the unit remains.
- Each of the patch's units gets its new sound, a deleted unit keeps its last one, and each newcomer gets the state that `start` makes from its own sound.
- A named unit's path depends only on its name and its parent's path, so reordering its siblings restarts neither it nor what's inside it. An unnamed unit's depends only on its parent's path and the number of unnamed siblings before it.
- A unit with a global name has the path of a top unit of that name, and takes no position. So wherever it's moved, neither it nor what's inside it restarts.
- `add` and `add_global` fail if the parent's id isn't in the patch or the patch already has the name's path, and never otherwise. The patch is then as it was.
- An id has exactly its sound's kind, and no unit ever has a sound of another kind, or is found with a state that was started for one.
- `get` finds each unit that's playing or fading and no other, returns that unit's state, and never panics. `each` and `each_with_shares` visit each of those units once, with its own sound and state, and keep what you leave in that state.

**Refusals**
- An edit is refused for room exactly when it needs more slots than the table has. It needs one for each of its units, each unit that would be fading, and each place that a unit would be leaving.
- Its only other refusal is for a real loop, which goes through the path of the unit that it names.
- If you never use global names, no edit is refused for a loop, and only playing and fading units take slots.
- A refused edit leaves the table exactly as it was. The same goes for the demo's synthesizer, whatever it refuses an edit for.

**Fades and moves**
- A deleted unit stays until `fade_out` frames have passed, whatever other edits come, unless it's declared again. The `advance` that ends its fade removes it and frees its slot. No other unit is ever removed.
- A unit that starts or returns rises for as long as its own fade-in in that edit, or the table's `fade_in` if it has none. No other unit's fade-in affects that length. There are two exceptions:
  - If it replaces a playing unit of another kind, it takes `fade_out`.
  - If other kinds are only fading at its path, a unit with no fade-in of its own takes `fade_out`. One with its own takes that, or until they've gone if that's longer.
- A rise never ends before the other units at its path have gone.
- An edit that keeps a playing unit leaves its rise alone, whatever fade-in it gives. Declaring a fade-in changes no path, kind or count of slots.
- An edit puts each unit with a global name where it's declared, and leaves a deleted one where it was.
- After a move, a unit goes on leaving its old place for `fade_out` frames, unless it's moved back there. No other edit changes that time.

**Work**
- However large the table is, the search in `get`, `voice` or `shares` reads at most 33 ids and one fade, and the one in `advance` reads at most 32 fades.
- `get`, `voice`, `shares`, `advance` and `reclaim` always end, and never allocate or free. With a plain sound and state, `apply`, `each` and `each_with_shares` don't allocate or free either, even for a move, apart from what your closures do.

**Where the proofs stop**
- They're checked for the sound types, state types and closures in this project, which include states that own memory. To have one checked for yours, put a claim on your own function that makes the call.
- The claim on a newcomer's state covers a `start` that depends only on the sound. One that draws from a pool is only tested.
- They say nothing of a call that panics. That calls other than `get` don't panic is only tested.
- They know a unit by its path's hash. That different paths have different hashes is assumed, and tested on a few thousand.
- The limits on reads count the calls of `Roster.id_in` and `Fade.has_died_away`, and not other work. test/steady.stet times the whole calls, in tables of 16 and 262,144 units.
- The claims on `each` and `each_with_shares` end at `play_unit`, a one-line helper. That your closure is then called is only tested.

**Only tested.** These are mostly tested against a plain version with no hashing, in tests/model.tests:
- The gains at every frame, for many lengths of fade. Those at one path add up to no more than 1, and to 1 through a swap from full gain (tests/swaps.tests). One unit's fade-in alters no other's gain (tests/fade_ins.tests), and a move alters none.
- The shares that you're handed, at every frame. They never jump, add up to no more than 1, and add up to 1 through a move and its undo (tests/moves.tests).
- The buses, and that each unit plays after all that feeds it.
- That every loop is refused, that the named unit's own output is in it, and the numbers and advice in a `NoRoom`.
- That `start` is called once for each newcomer and at no other time, and which states `reclaim` hands back.
- The demo's sound. Its tests listen for clicks as units come, go, return, change and move, and for what a new echo repeats. Which settings it refuses is only tested too.
- Large tables. test/large.stet fills one of 400,000 slots, and test/large_moves.stet moves 200,000 units at once.

**Checked at run time.** The program checks indexes, the ranges of capacities and lengths, that `fade_out` is at least 1, that no two paths in one patch have the same hash, that no unit's path is the root, that an accepted edit has left no loop, and overflow of the frame count, which takes six million years at 48 kHz.
