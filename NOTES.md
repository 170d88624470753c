# Notes

## Open questions about the spec
- **Should an effect that changes kind keep a steady level?** We say no: its replacement fades in like any newcomer. With fades of 480 in and 4,800 out, their gains add up to 1.9 at the peak, and with a `fade_in` of 0 they jump to 2. The other way is for a replacement to rise over `fade_out`, which would also slow a swapped oscillator's attack.

## Rules that must always hold
1. A sound that I leave at the same path, and of the same kind, carries on exactly where it was.
2. I can reorder named sounds, and neither they nor anything inside them restarts.
3. No sound ever gets the state of another kind of sound.
4. An edit that doesn't fit changes nothing, and one that fits is never refused.
5. A sound that I delete plays its whole fade, and then gives its slot back.
6. The table never makes the audio drop out: lookups and cleanup take bounded work, and never allocate.

## Other rules
- Siblings can't share a name even if their kinds differ, since their children's paths would be the same. Names are compared byte for byte, and may be empty or of any length.
- Named siblings take no position. An unnamed unit's position is counted among its unnamed siblings, so adding or moving a named one never disturbs it, but naming a unit renumbers the unnamed ones after it.
- A parent's kind is no part of its children's paths. Swap a filter for an echo of the same name, and the oscillators inside it carry on.
- No fade is cut short to make room. An edit fits only if there's a slot for each of its units and for each unit that would be fading after it.
- `fade_out` is at least 1, or `Table.new` panics.
- Fades are linear. A fade out always takes the whole of `fade_out`, even for a unit that hadn't finished fading in, and later edits don't restart it.
- A unit that returns during its fade keeps its state. It rises from the gain that it had reached, over `fade_in`. If that's 0, it jumps to full gain.
- Each unit has its own gain, so when a whole branch comes or goes, the gains along it multiply. An echo's tail lasts no longer than its fade.
- A unit that's moved to another parent has a new path, and so starts afresh.
- A refusal says how many slots were needed, and whether waiting for the current fades would be enough.
- Smoothing a changed sound is the synthesizer's job. The table hands a kept unit its new sound at once.
- A block need only get cheaper at the next edit. Until then `each` steps over the removed units, and `bus_count` still counts their buses. With clearing those, that's about 5 µs a block after 1,024 units, and 1 ms after 65,536.
