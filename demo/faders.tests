import legato { Frames }
import random

test "a riff with a fade-in of 0 plays its first note in full" {
  var patch = Patch<Unit>.new()
  _ = patch.add(riff([45, 52, 48, 55], 6000), fade_in: 0)
  var synth = playing(patch)
  heard = synth.listen(235)
  for at in 0..6000 { expect (heard[at] - heard[24_000 + at]).abs() <= 0.00001 }
  expect heard[..6000].any(sample => sample.abs() > 0.2)
}

test "a new filter with a fade-in of 0 passes all of a sound that moves into it" {
  bass = drone(45)
  var edited = playing(bass_in([], bass)), untouched = playing(bass_in([], bass))
  expect edited.listen(100) == untouched.listen(100)
  edited.evaluate(bass_in([filter(F64.infinity())], bass, effects_fade_in: 0))
  (heard, expected) = (edited.listen(100), untouched.listen(100))
  for at, sample in heard { expect (sample - expected[at]).abs() <= 0.00001 }
}

test "a new filter makes no click where a moving drone still has a share" {
  bass = drone(45)
  wrapped = bass_in([filter(F64.infinity())], bass, effects_fade_in: 0)
  var synth = playing(wrapped)
  _ = synth.listen(100)

  // The drone comes back at the top, so its share of the filter outlasts the filter.
  synth.evaluate(Patch.new())
  _ = synth.listen(47)
  synth.evaluate(bass_in([], bass))
  var heard = synth.listen(each(48, 49, 50))
  expect synth.units.size() == 1
  synth.evaluate(wrapped)
  heard.append(synth.listen(100))
  expect largest_step(heard) <= 0.016
}

test "a deleted drone with a fade-in of 0 comes back with no click, within 2,400 frames" {
  heard = perform([(drone_with(0), 200), (Patch.new(), 46), (drone_with(0), 200)])
  expect largest_step(heard) <= 0.016
  risen = 246 * block_size + 2400
  expect is_close(heard[risen..], perform([(drone_with(0), 446)])[risen..])
}

test "with nothing moving, a filter and a riff that return with a fade-in of 0 take 2,400 frames" {
  var patch = Patch<Unit>.new()
  _ = patch.add(riff([45], 6000), inside: patch.add(filter(F64.infinity()), fade_in: 0), fade_in: 0)
  var edited = playing(patch), untouched = playing(patch)
  edited.evaluate(Patch.new())
  expect edited.listen(47) != untouched.listen(47)
  edited.evaluate(patch)
  (heard, expected) = (edited.listen(40), untouched.listen(40))
  expect not is_close(heard[2000..2400], expected[2000..2400])
  expect is_close(heard[2400..], expected[2400..])
}

test "a unit that returns is heard to rise over its own fade-in, or 2,400 frames if that's longer" {
  (first, played, deleted) = (each(0, 200, 96_000), each(0, 1, 100), each(0, 1, 46, 93))
  own = each(0, 480, 2399, 2400, 2401, 6000)
  set = [(drone_with(first), played), (Patch<Unit>.new(), deleted), (drone_with(own), 50)]
  (heard, steady) = (perform(set), perform([(drone_with(0), played + deleted + 50)]))

  risen = if first == 0 { 1.0 } else { min(F64(played * block_size) / F64(first), 1.0) }
  reached = risen * (1.0 - F64(deleted * block_size) / 12_000.0)
  for frame in 0..50 * block_size {
    gain = reached + (1.0 - reached) * min(F64(frame) / F64(max(own, 2400)), 1.0)
    at = (played + deleted) * block_size + frame

    // This allows for a rise that's one frame ahead.
    expect (F64(heard[at]) - gain * F64(steady[at])).abs() <= 0.0001
  }
}

test "a unit that's deleted again as it returns goes on rising until it meets its fade" {
  set = [
    (drone_with(0), 200),
    (Patch<Unit>.new(), 75),
    (drone_with(0), 5),
    (Patch<Unit>.new(), 100),
  ]
  (heard, steady) = (perform(set), perform([(drone_with(0), 380)]))
  deleted = 280 * block_size
  for frame in 0..12_000 {
    gain = min(0.2 + 0.8 * F64(640 + frame) / 2400.0, 1.0 - F64(frame) / 12_000.0)
    expect (F64(heard[deleted + frame]) - gain * F64(steady[deleted + frame])).abs() <= 0.0001
  }

  expect heard[deleted + 12_000..].all(sample => sample == 0.0)
}

test "moving a drone back into fading filters makes no click, however short their fade-in is" {
  bass = drone(45)
  filters = List.filled(each(1, 2), filter(F64.infinity()))
  wrapped = bass_in(filters, bass, effects_fade_in: each(0, 2, 1000))
  var synth = playing(wrapped)
  var heard = synth.listen(100)
  synth.evaluate(bass_in([], bass))
  heard.append(synth.listen(each(20, 47, 48)))
  synth.evaluate(wrapped)
  heard.append(synth.listen(100))
  expect largest_step(heard) <= 0.016
}

test "a drone that's deleted in the middle of a move comes back with no click" {
  var wrapped = Patch<Unit>.new()
  _ = wrapped.add_global(drone(45), "bass", wrapped.add(filter(8000.0), name: "space"), fade_in: 0)
  heard = perform([(wrapped, 200), (drone_with(0), 10), (Patch.new(), 46), (drone_with(0), 200)])
  expect largest_step(heard) <= 0.016
}

test "an undo makes no click as a filter comes back around a changed echo" {
  var wrapped = Patch<Unit>.new(), bare = Patch<Unit>.new()
  space = wrapped.add(filter(8000.0), name: "space", fade_in: 0)
  _ = wrapped.add(drone(45), name: "bass", inside: wrapped.add_global(short_echo, "echo", space))
  _ = bare.add(drone(45), name: "bass", inside: bare.add_global(echo(400, 0.5), "echo"))
  expect largest_step(perform([(wrapped, 200), (bare, 46), (wrapped, 200)])) <= 0.016
}

test "an undo makes no click as an echo comes back with sound on its tape" {
  wrapped = bass_in([echo(18_000, 0.5)], drone(45), effects_fade_in: 0)
  var beside = bass_in([], drone(45))
  _ = beside.add(echo(18_000, 0.5), name: "space", fade_in: 0)
  heard = perform([(wrapped, 300), (beside, 60), (bass_in([], drone(45)), 46), (wrapped, 200)])
  expect largest_step(heard) <= 0.016
}

test "no run of moves makes a click, whatever fade-ins the effects have" {
  var rng = random.new(each(0..8)), synth = Synth.new(32), heard = List<F32>()
  source = random_source(edit rng)
  effects = List.filled_by(2, _ => random_effect(edit rng))
  for _ in 0..60 {
    around = List.filled_by(rng.below(3), _ => effects[rng.below(2)])
    synth.evaluate(bass_in(around, source, effects_fade_in: [0, 0, 300, 48_000][rng.below(4)]))
    heard.append(synth.listen(rng.below([3, 60, 200][rng.below(3)])))
  }

  expect largest_step(heard) <= 0.016 and heard.any(sample => sample > 0.1)
}

fn random_fade_in(edit rng: random.Rng) -> Frames? {
  lengths: List<Frames?> = [none, 0, 0, 0, 2, 200, 1000, 96_000]
  lengths[rng.below(lengths.size)]
}

// Some of the effects and the sources, each in any place, with any fade-in and either sort of name.
fn random_patch(edit rng: random.Rng, effects: [Unit], sources: [Unit]) -> Patch<Unit> {
  var patch = Patch<Unit>.new(), places: List<legato.UnitId?> = [none]
  for number in 0..2 + sources.size {
    if rng.below(4) == 0 { continue }
    unit = if number < 2 { effects[rng.below(effects.size)] } else { sources[number - 2] }
    (inside, fade_in) = (places[rng.below(places.size)], random_fade_in(edit rng))
    id = if rng.below(2) == 0 {
      patch.add_global(unit, "{number}", inside, fade_in)
    } else {
      patch.add(unit, "{number}", inside, fade_in)
    }

    if number < 2 { places.push(id) }
  }

  patch
}

test "no run of edits and undos makes a click, whatever fade-ins any unit has" {
  var rng = random.new(each(0..24)), synth = Synth.new(64), heard = List<F32>()
  effects = List.filled_by(2, _ => random_effect(edit rng))
  sources = List.filled_by(2, _ => random_source(edit rng))
  patches = List.filled_by(4, _ => random_patch(edit rng, effects, sources)) + [Patch<Unit>.new()]
  for _ in 0..40 {
    synth.evaluate(patches[rng.below(patches.size)])
    heard.append(synth.listen(random_blocks(edit rng)))
  }

  expect largest_step(heard) <= 0.016 and heard.any(sample => sample > 0.1)
}
