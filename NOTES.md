# Notes

## Open questions about the spec
- Should the demo's synthesizer limit its level? A feedback of 1 or -1 is in range, and lets a steady sound build up without end. One such echo stays finite, but eight nested ones, with a delay of 1 and a feedback of 1, take a drone to infinity in 64 seconds. For now nothing limits it.

## Rules that must always hold
1. A sound that I leave at the same path, and of the same kind, carries on exactly where it was.
2. I can reorder named sounds, and neither they nor anything inside them restarts.
3. No sound ever gets the state of another kind of sound.
4. An edit that's refused changes nothing, and one that fits is never refused, unless sound would go round in a loop or rule 15 applies. A set with no global names is never refused for a loop.
5. A sound that I delete plays its whole fade, and then gives its slot back.
6. The table never makes the audio drop out: lookups and cleanup take bounded work, however many moves end at once, and never allocate. Nor does a move.
7. However I swap, delete and undo, the gains of the units at one path never add up to more than 1, apart from rounding.
8. When I swap a unit that's at full gain for another kind, the two gains add up to 1 throughout, also if I undo the swap halfway.
9. Changing, moving or bringing back a sound in the demo's synthesizer makes no click, whatever fade-ins I've given.
10. A sound that I move by its global name, and everything inside it, carries on exactly where it was.
11. A move never doubles a sound or makes it jump. Its shares change gradually, never add up to more than 1, and add up to 1 through a single move and its undo, apart from rounding.
12. Every unit is played after all that feeds it, including what's moving away from it.
13. Giving a playing sound a fade-in of its own, changing it or taking it away never restarts the sound or disturbs its gain.
14. One sound's fade-in never changes how another sound comes in.
15. In the demo's synthesizer, a mistyped feedback, cutoff or pitch is refused, and changes not one sample.
16. There, what starts beside a sound, or fell silent before it, never changes how a new echo repeats it.

## Other rules
- Siblings can't share a name even if their kinds differ, since their children's paths would be the same. Names are compared byte for byte, and may be empty or of any length.
- Named siblings take no position. An unnamed unit's position is counted among its unnamed siblings, so adding or moving a named one never disturbs it, but naming a unit renumbers the unnamed ones after it.
- A parent's kind is no part of its children's paths. Swap a filter for an echo of the same name, and the oscillators inside it carry on.
- No fade is cut short to make room. An edit fits only if there's a slot for each of its units, for each unit that would be fading after it, and for each place that a unit would be leaving.
- `fade_out` is at least 1, or `Table.new` panics.
- Fades are linear. A fade out always takes the whole of `fade_out`, even for a unit that hadn't finished fading in, and later edits don't restart it.
- A unit that returns during its fade keeps its state, and rises from the gain that it had reached.
- A unit with no fade-in of its own that starts or returns rises over `fade_out` if a unit of another kind is playing or fading at that very path, whatever `fade_in` is, and for oscillators as well as effects. Any other rises over `fade_in`, and if that's 0, it jumps to full gain.
- Rules 7 to 9 outrank a unit's own fade-in. Otherwise it rises over that, as given in the edit that starts it or brings it back. The length is no part of its path or kind, takes no slot, and isn't inherited by the units inside it. It has no effect on a fade out or a share.
- In a swap or its undo, where the edit replaces a playing unit of another kind, the rise takes `fade_out` whatever the unit's own length is (rule 8). That's so even if the old unit hadn't reached full gain, or else its fade-in would decide how the new one comes in (rule 14).
- If the other kinds at its path were all fading already, a unit rises over its own length, or until the last of them has gone if that's longer (rule 7). Their gains don't count, even if they're 0 (rule 14).
- Later edits that keep a rising unit don't restart its rise or change its pace, whatever length they give.
- Each unit has its own gain, so when a whole branch comes or goes, the gains along it multiply. An echo's tail lasts no longer than its fade.
- A unit with a global name has the path of a top unit of that name, and takes no position. A patch can have that path only once. An ordinary name further down doesn't clash with it.
- Any other unit that's put in another parent has a new path, and so starts afresh.
- A unit's place is its parent's path, or the top. A playing or fading unit moves when an edit declares its path and kind in another place than it last had. That alters no gain. Changing kind and place at once is a swap, and the old unit fades where it was.
- A unit's output, after its gain, is shared among places. A newcomer's own place has a share of 1. At a move, the old place's share falls to 0 and the new one's rises to 1, each in a straight line from its present value, over the whole of `fade_out`. Nothing else disturbs a share, not even deleting the unit.
- A share is heard by whatever is playing or fading at its place, even a unit that starts there later. If nothing is, it's lost.
- A place that a unit is leaving takes a slot, and counts toward a loop, until its fall ends or the unit moves back, even if its share is 0. The count of units leaves those slots out.
- A refusal for room says how many slots were needed, and whether waiting for the current fades and falls would make enough. A fading unit that the edit would move needs only one slot after that wait, since it then starts afresh.
- Room is checked before loops. So an edit with both faults is refused for room, and the advice on waiting says nothing about its loop.
- A refusal for a loop names a unit of the patch whose own output is part of the loop. Fading units count toward a loop, so changing a unit's kind doesn't get round one.
- Smoothing a changed sound is the synthesizer's job. The table hands a kept unit its new sound at once.
- A block need only get cheaper at the next edit. Until then `each` steps over the removed units, and `bus_count` still counts their buses. With clearing those, that's about 5 µs a block after 1,024 units, and 1 ms after 65,536.
- In the demo's synthesizer, a note that's sounding finishes with the pitch and length that it began with, and the next follows the new riff. The riff keeps its count of notes, so note number n, from 0, has the pitch at n modulo the number of pitches.
- There a changed feedback or cutoff glides to its new value in 2,400 frames. If it's changed again on the way, it goes on from where it had got to. A newcomer starts at its declared value.
- There settings are checked before room and loops, and a refusal gives the first wrong one in the order of declaring.
- There an echo of another delay is another kind, and starts with an empty tape.
- There what reaches a new echo's place is what was being sent to the echo's own path, even if no unit was there to hear it. Sound that only plays beside the echo doesn't count, and a steady level does, such as the one that a filter holds at a cutoff of 0. "Just before the edit" is the last 32 frames that were played, however many edits have come since.
- There a return's 2,400 frames run from the gain last heard, even if no block was played since the deletion. A unit that's deleted again on the way goes on rising until it meets its fade.
