# Reviews

## 2027-01-08, after "Give a sound its own fade-in"
I found no bug in the table. There are three in the demo's synthesizer, which README.md tells users to start from.

**Tried**
- 600,000 random edits, in tables of 0 to 24 slots, with global names, odd names, extreme kinds and fade-ins from 0 to the limit. After each I checked states, the order of play, the sums of gains and shares, jumps, each rise's line, refusals and their advice. A twin table, with one unit's fade-in changed, gave every other unit the same gains.
- Chains 200,000 deep, started, swapped and moved (under 0.2 s an edit), and 3,000 kinds fading at one path beside a unit that's leaving 3,000 places (1 ms).
- README.md's first example, from a program that adds the package, and the demo's set.
- The demo's samples, as own fade-ins meet echoes, moves, swaps and undos.

### Bugs
Below, a block is one call of `next_block`. The demo's tests call a step of over 0.016 between two samples a click. "The drone" has pitch 45, "the filter" is a lowpass at 8,000 Hz named "space", and every echo has a feedback of 0.5.

**1. A pad's fade-in changes how a riff's downbeat is echoed.**
- Input: in a new `Synth`, one edit starts an echo with a delay of 18,000, and two units inside it. One is a riff of the pitches 45, 52, 48 and 55, with notes of 6,000 frames and a fade-in of 0. The other is a drone of pitch 57, as the pad. Play 200 blocks. To hear the riff alone, subtract the samples of the same patch without it. For its repeat, also subtract the dry riff, and look at frames 18,000 to 24,000.
- Right: the repeat of the first note peaks at 0.103, half of the note's 0.206, whatever the pad's fade-in is. The ticket and rule 14 say that one sound's fade-in never changes how another comes in, and nothing was sounding before this edit.
- Seen: 0.103 if the pad's fade-in is 96,000 or it has none. But it's 0.033 if that's 0, 97,000 or 98,000, and the repeat has lost its attack. It's the same whether the echo has a fade-in of 0 or none.

**2. Undoing an edit clicks, in a sound that never stopped playing.**
- Input: patch A has the filter with a fade-in of 0, inside it an echo with the global name "echo" and a delay of 300, and inside that the drone, named "bass". Patch B has no filter, and that echo at the top with a delay of 400, still with the drone inside. Play A for 200 blocks, B for 46, and A again.
- Right: no click, by rule 9. The drone is in every patch, and the edits only move and change its echo. The largest step is 0.004 if B keeps the delay of 300, or if the filter has no fade-in of its own.
- Seen: a step of 0.030 at frame 31,488, where the undo begins.
- Another input: the drone has the global name "bass", inside an echo with a delay of 18,000 and a fade-in of 0, for 300 blocks. Move it to the top for 60 blocks, delete the echo for 46, and then play the first patch again. That move has a step of 0.032 at frame 51,968, against 0.005 if the echo has no fade-in of its own.
- README.md warns that a quick return can click, but NOTES.md has rule 9 as one that always holds.

**3. A sound that returns in the middle of its own move clicks, though README.md says that's smoothed.**
- Input: the drone has the global name "bass" and a fade-in of 0, inside the filter, for 200 blocks. Move it to the top and drop the filter for 10 blocks, play an empty patch for 46, and declare it at the top again. Its move has 4,832 frames to go.
- Right: README.md says that the `Fader` smooths a quick return "where the sound is in the middle of a move". The ticket asks for full gain at once, so it may be that sentence that's wrong.
- Seen: a step of 0.050 at frame 32,768, where it returns.

### For the owner to decide
README.md or NOTES.md names each of these, and they could still hurt a performer.
- **Undoing a deletion can click.** A top drone with a fade-in of 0 that plays for 200 blocks, is deleted for 46 and is declared again has a step of 0.065. With a fade-in of 480 there's no click. Should a return have a shortest rise?
- **A riff with a fade-in of 0 still loses its downbeat inside a new effect** that has no fade-in of its own. In bug 1's echo, its first note peaks at 0.013, the very figure that the ticket complains of. Giving the echo a fade-in of 0 cures it, but opens the way to bug 2.
- **A swap ignores a unit's own fade-in** (the open question in NOTES.md). So a riff with a fade-in of 0 that takes an unnamed drone's position rises over a quarter of a second in the demo, and so does a pad that should swell over a bar. I read this in the claims and tests, and didn't listen to it.
