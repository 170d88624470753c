# Reviews

## 2027-01-08, after "Give a sound its own fade-in"
I found no bug in the table. There are three in the demo's synthesizer, which README.md tells users to start from.

**Tried**
- 600,000 random edits, in tables of 0 to 24 slots, with global names, odd names, extreme kinds and fade-ins from 0 to the limit. After each I checked states, the order of play, the sums of gains and shares, jumps, each rise's line, refusals and their advice. A twin table, with one unit's fade-in changed, gave every other unit the same gains.
- Chains 200,000 deep, started, swapped and moved (under 0.2 s an edit), and 3,000 kinds fading at one path beside a unit that's leaving 3,000 places (1 ms).
- README.md's first example, from a program that adds the package, and the demo's set.
- The demo's samples, as own fade-ins meet echoes, moves, swaps and undos.

### Bugs
Below, a block is one call of `next_block`. The demo's tests call a step of over 0.016 between two samples a click. "The drone" has pitch 45, "the filter" is a lowpass at 8,000 Hz named "space", and every echo has a feedback of 0.5.

**1. A pad's fade-in changes how a riff's downbeat is echoed.**
- Input: in a new `Synth`, one edit starts an echo with a delay of 18,000, and two units inside it. One is a riff of the pitches 45, 52, 48 and 55, with notes of 6,000 frames and a fade-in of 0. The other is a drone of pitch 57, as the pad. Play 200 blocks. To hear the riff alone, subtract the samples of the same patch without it. For its repeat, also subtract the dry riff, and look at frames 18,000 to 24,000.
- Right: the repeat of the first note peaks at 0.103, half of the note's 0.206, whatever the pad's fade-in is. The ticket and rule 14 say that one sound's fade-in never changes how another comes in, and nothing was sounding before this edit.
- Seen: 0.103 if the pad's fade-in is 96,000 or it has none. But it's 0.033 if that's 0, 97,000 or 98,000, and the repeat has lost its attack. It's the same whether the echo has a fade-in of 0 or none.

**2. Undoing an edit clicks, in a sound that never stopped playing.**
- Input: patch A has the filter with a fade-in of 0, inside it an echo with the global name "echo" and a delay of 300, and inside that the drone, named "bass". Patch B has no filter, and that echo at the top with a delay of 400, still with the drone inside. Play A for 200 blocks, B for 46, and A again.
- Right: no click, by rule 9. The drone is in every patch, and the edits only move and change its echo. The largest step is 0.004 if B keeps the delay of 300, or if the filter has no fade-in of its own.
- Seen: a step of 0.030 at frame 31,488, where the undo begins.
- Another input: the drone has the global name "bass", inside an echo with a delay of 18,000 and a fade-in of 0, for 300 blocks. Move it to the top for 60 blocks, delete the echo for 46, and then play the first patch again. That move has a step of 0.032 at frame 51,968, against 0.005 if the echo has no fade-in of its own.
- README.md warns that a quick return can click, but NOTES.md has rule 9 as one that always holds.

**3. A sound that returns in the middle of its own move clicks, though README.md says that's smoothed.**
- Input: the drone has the global name "bass" and a fade-in of 0, inside the filter, for 200 blocks. Move it to the top and drop the filter for 10 blocks, play an empty patch for 46, and declare it at the top again. Its move has 4,832 frames to go.
- Right: README.md says that the `Fader` smooths a quick return "where the sound is in the middle of a move". The ticket asks for full gain at once, so it may be that sentence that's wrong.
- Seen: a step of 0.050 at frame 32,768, where it returns.

### For the owner to decide
README.md or NOTES.md names each of these, and they could still hurt a performer.
- **Undoing a deletion can click.** A top drone with a fade-in of 0 that plays for 200 blocks, is deleted for 46 and is declared again has a step of 0.065. With a fade-in of 480 there's no click. Should a return have a shortest rise?
- **A riff with a fade-in of 0 still loses its downbeat inside a new effect** that has no fade-in of its own. In bug 1's echo, its first note peaks at 0.013, the very figure that the ticket complains of. Giving the echo a fade-in of 0 cures it, but opens the way to bug 2.
- **A swap ignores a unit's own fade-in** (the open question in NOTES.md). So a riff with a fade-in of 0 that takes an unnamed drone's position rises over a quarter of a second in the demo, and so does a pad that should swell over a bar. I read this in the claims and tests, and didn't listen to it.

## 2027-01-08, a second look at the same code
Again I found no bug in the table. There are three more in the demo's synthesizer, and the three above are still open.

**Tried,** from a program that adds the package and has a copy of demo/synth.stet
- A million random edits, with a `fade_out` from 1 to its limit, and blocks from 0 frames to a whole fade. I followed one steady sound through the buses to the mix, which never jumped or passed 1. A pool of states lost none, and the advice on waiting matched what waiting did.
- 68,000 short sets in the demo, which move a drone among nested effects, swap those and undo edits. None clicked if every own fade-in was at least 2,400. With fade-ins of 0, 44 had a jump, all in sets where an effect can change kind. The seven that I read were undos like bug 2 above.
- Mistyped settings that are then corrected, and effects left in silence for a minute.
- The demo's set and bench/main.stet, against the commits before global names and before own fade-ins. The WAV files are identical, and the best times for 1,024 units are within 8%. Saving works through a link and to a name that isn't UTF-8.

### Bugs
Blocks and "the drone" are as above, and 375 blocks are a second. Each input starts with `Synth.new(16)`, except bug 5's, which has 8 slots. No rule names bugs 4 and 5, but each setting is accepted, and correcting a slip while the music plays is what the package is for.

**4. One mistyped setting ruins the whole mix, and correcting it doesn't help.**
- Input: an echo named "space", with a delay of 300 and a feedback of 0.5, has the drone inside it. Beside it is a drone of pitch 57 named "other". Play 200 blocks, change the feedback to 5.0 for 375 blocks, and change it back.
- Right: the edit is refused, or the music comes back once it's corrected. NOTES.md has the feedback back at 0.5 within 2,400 frames, and "other" was never touched.
- Seen: every sample of the next minute is infinite or NaN, so "other" is lost too. Deleting the echo cures it. But if the echo is inside a lowpass at 8,000 Hz, even that doesn't: every sample is still bad a minute after the echo has gone.
- A lowpass whose cutoff goes from 400 to -400 and back does the same. So does a feedback of 1.1 for ten seconds, which a performer might choose on purpose.

**5. A drone stays out of tune after a mistyped pitch is corrected.**
- Input: the drone plays alone for 575 blocks. Change its pitch to 440, as someone thinking in Hz would, for 1,875 blocks. Change it back to 45.
- Right: 110 Hz, as before the slip. It does come back to that from a pitch of 127.
- Seen: 134 Hz, over three semitones sharp, and still so a minute later. There's no warning.

**6. A new echo loses a riff's downbeat if its input has been silent, but once wasn't.**
- Input: an echo named "space", with a delay of 300, has a lowpass at 400 Hz named "tone" inside it, and the drone inside that. Play 200 blocks, delete the drone, and play a minute of silence. Then one edit changes the delay to 18,000, and puts bug 1's riff, with its fade-in of 0, inside "tone". Subtract the filtered dry riff, and look at frames 18,000 to 24,000 after that edit.
- Right: the repeat of the first note peaks at 0.097, as it does if there never was a drone. NOTES.md fades a recording in only "on something already sounding", and nothing has been heard for a minute.
- Seen: 0.032. It's 0.033 against 0.103 with a cutoff of 2,000 Hz (measured with no feedback in the first echo), but right at 8,000 Hz. It sounds like bug 1, but needs no second sound, so try it too when that's mended.

### For the owner to decide
- **The demo's filters cost eight times as much once their sound has died away.** On this x86 machine, 256 empty lowpasses at 400 Hz take 0.5 ms a block if they've never had input. If each once held a drone they take 3.7 ms, and a block lasts 2.7 ms. 64 take 0.9 ms, more than with their drones playing, and echoes with a feedback of 0.7 are nearly as slow. A small set won't notice, and rule 6 is only about the table. Should the synthesizer that users start from guard against it?
