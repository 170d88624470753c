# Notes

There are no open questions about the spec.

## Rules that must always hold
1. A sound that I leave at the same path, and of the same kind, carries on exactly where it was. So I can reorder named sounds, or move one by its global name, and neither they nor anything inside them restarts.
2. No sound ever gets the state of another kind of sound.
3. An edit that's refused changes nothing, and one that fits is never refused, unless sound would go round in a loop or rule 11 applies. A set with no global names is never refused for a loop.
4. A sound that I delete plays its whole fade, and then gives its slot back.
5. The table never makes the audio drop out: lookups and cleanup take bounded work, however many moves end at once, and never allocate. Nor does a move.
6. However I swap, delete and undo, the gains of the units at one path never add up to more than 1, apart from rounding. When I swap a unit that's at full gain for another kind, the two gains add up to 1 throughout, also if I undo the swap halfway.
7. A move never doubles a sound or makes it jump. Its shares change gradually, never add up to more than 1, and add up to 1 through a single move and its undo, apart from rounding.
8. Every unit is played after all that feeds it, including what's moving away from it.
9. One sound's fade-in never changes how another sound comes in. Giving a playing sound a fade-in of its own, changing it or taking it away never restarts the sound or disturbs its gain.
10. Changing, moving or bringing back a sound in the demo's synthesizer makes no click, whatever fade-ins I've given.
11. There, a mistyped feedback, cutoff or pitch is refused, and changes not one sample.
12. There, what starts beside a sound, or fell silent before it, never changes how a new echo repeats it.

## Other rules

### The table
- Siblings can't share a name even if their kinds differ, but an ordinary name below the top doesn't clash with a global one. Names are compared byte for byte, and may be empty or of any length.
- Naming a unit renumbers the unnamed siblings after it.
- A parent's kind is no part of its children's paths. Swap a filter for an echo of the same name, and the oscillators inside it carry on.
- Fades are linear, and begin at the gain that the unit has reached, also if it returns during its fade. A fade out takes the whole of `fade_out` even from a low gain.
- Gains multiply along a branch, so an echo's tail lasts no longer than its fade.
- Rules 6 and 10 outrank a unit's own fade-in. Of the other kinds at a unit's path, only whether they're playing and when their fades end count toward its rise's length, and never their gains, even if those are 0 (rule 9). A rise of 0 frames jumps to full gain.
- A playing or fading unit moves when an edit declares its path and kind in another place than it last had. Changing kind and place at once is a swap, and the old unit fades where it was.
- A unit's shares apply after its gain, and a newcomer's own place has a share of 1. At a move, the two shares each go in a straight line from their present values. Nothing else disturbs a share, not even deleting the unit.
- A share is heard by whatever is playing or fading at its place, even a unit that starts there later. If nothing is, it's lost.
- A place that a unit is leaving takes a slot, and counts toward a loop, for the whole of `fade_out` or until the unit moves back, even if its share is 0. The count of units leaves those slots out.
- A refusal for room says how many slots were needed, and whether waiting for the current fades and moves would make enough. A fading unit that the edit would move needs only one slot after that wait, since it then starts afresh. If the edit also has a loop, the advice says nothing of that.
- Changing a unit's kind doesn't get round a loop, since the old kind fades where it was.
- A block need only get cheaper at the next edit. Until then `each` steps over the removed units, and `bus_count` still counts their buses. With clearing those, that's about 5 µs a block after 1,024 units, and 1 ms after 65,536.

### The demo's synthesizer
- Settings are checked before room and loops, and a refusal gives the first wrong one in the order of declaring.
- A changed riff keeps its count of notes, so note number n, from 0, has the pitch at n modulo the number of pitches.
- A feedback or a cutoff that's changed again as it glides goes on from where it had got to. A newcomer starts at its declared value.
- An echo of another delay is another kind, and starts with an empty tape.
- What reaches a new echo's place is what was being sent to the echo's own path, even if no unit was there to hear it. Sound that only plays beside the echo doesn't count, and a steady level does, such as the one that a filter holds at a cutoff of 0. "Just before the edit" is the last 32 frames that were played, however many edits have come since.
- A return's 2,400 frames run from the gain last heard, even if no block was played since the deletion. A unit that's deleted again on the way goes on rising until it meets its fade.
