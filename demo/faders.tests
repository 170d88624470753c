import legato { Frames, UnitId }
import random

test "a riff with a fade-in of 0 plays its first note in full" {
  heard = perform([(bass_in([], bass_riff, fade_in: 0), 235)])
  expect is_close(heard[..6000], heard[24_000..30_000]) and peak(heard[..6000]) > 0.2
}

test "a new filter with a fade-in of 0 passes all of a sound that moves into it" {
  heard = perform([(bass_in([]), 100), (bass_in([open_filter], effects_fade_in: 0), 100)])
  untouched = perform([(bass_in([]), 200)])
  expect heard[..100 * block_size] == untouched[..100 * block_size] and is_close(heard, untouched)
}

test "a new filter makes no click where a moving drone still has a share" {
  wrapped = bass_in([open_filter], effects_fade_in: 0)
  var synth = synth_after([(wrapped, 100), (hush, 47)])

  // The drone comes back at the top, so its share of the filter outlasts the filter.
  before = synth.perform([(bass_in([]), each(48, 49, 50))])
  expect synth.units.size() == 1
  expect_no_click(before + synth.perform([(wrapped, 100)]))
}

test "a new filter also rises where a moving drone has a share of a unit inside it" {
  heard = [1, 2].map(depth => {
    wrapped = bass_in(List.filled(depth, open_filter), effects_fade_in: 0)
    var synth = synth_after([(wrapped, 100), (hush, 47), (bass_in([]), 48)])
    synth.perform([(wrapped, 40)])
  })

  expect not is_close(heard[0][..2400], heard[1][..2400])
  expect is_close(heard[0][2400..], heard[1][2400..])
}

test "a move that has ended doesn't hold back what starts in its place" {
  wrapped = bass_in([open_filter], fade_in: 0, effects_fade_in: 0)
  var synth = synth_after([(wrapped, 10), (bass_in([]), 10), (hush, 100)])
  expect synth.perform([(wrapped, 40)]) == perform([(wrapped, 40)])
}

test "a deleted drone with a fade-in of 0 comes back with no click, within 2,400 frames" {
  bass = bass_in([], fade_in: 0)
  heard = perform([(bass, 200), (hush, 46), (bass, 200)])
  expect_no_click(heard)
  risen = 246 * block_size + 2400
  expect is_close(heard[risen..], perform([(bass, 446)])[risen..])
}

test "with nothing moving, a filter and a riff that return with a fade-in of 0 take 2,400 frames" {
  var patch = Patch<Unit>.new()
  _ = patch.add(riff([45], 6000), inside: patch.add(open_filter, fade_in: 0), fade_in: 0)
  (heard, untouched) = (perform([(patch, 0), (hush, 47), (patch, 40)]), perform([(patch, 87)]))
  back = 47 * block_size
  expect heard[..back] != untouched[..back]
  expect not is_close(heard[back + 2000..back + 2400], untouched[back + 2000..back + 2400])
  expect is_close(heard[back + 2400..], untouched[back + 2400..])
}

test "a unit that returns is heard to rise over its own fade-in, or 2,400 frames if that's longer" {
  (first, played, deleted) = (each(0, 200, 96_000), each(0, 1, 100), each(0, 1, 46, 93))
  own = each(0, 480, 2399, 2400, 2401, 6000)
  set = [(bass_in([], fade_in: first), played), (hush, deleted), (bass_in([], fade_in: own), 50)]
  heard = perform(set)
  steady = perform([(bass_in([], fade_in: 0), played + deleted + 50)])

  risen = if first == 0 { 1.0 } else { min(F64(played * block_size) / F64(first), 1.0) }
  reached = risen * (1.0 - F64(deleted * block_size) / 12_000.0)
  for frame in 0..50 * block_size {
    gain = reached + (1.0 - reached) * min(F64(frame) / F64(max(own, 2400)), 1.0)
    at = (played + deleted) * block_size + frame

    // This allows for a rise that's one frame ahead.
    expect (F64(heard[at]) - gain * F64(steady[at])).abs() <= 0.0001
  }
}

test "a unit that's deleted again as it returns goes on rising until it meets its fade" {
  bass = bass_in([], fade_in: 0)
  heard = perform([(bass, 200), (hush, 75), (bass, 5), (hush, 100)])
  steady = perform([(bass, 380)])
  deleted = 280 * block_size
  for frame in 0..12_000 {
    gain = min(0.2 + 0.8 * F64(640 + frame) / 2400.0, 1.0 - F64(frame) / 12_000.0)
    expect (F64(heard[deleted + frame]) - gain * F64(steady[deleted + frame])).abs() <= 0.0001
  }

  expect heard[deleted + 12_000..].all(sample => sample == 0.0)
}

test "moving a drone back into fading filters makes no click, however short their fade-in is" {
  wrapped = bass_in(List.filled(each(1, 2), open_filter), effects_fade_in: each(0, 2, 1000))
  expect_no_click(perform([(wrapped, 100), (bass_in([]), each(20, 47, 48)), (wrapped, 100)]))
}

test "a drone that's deleted in the middle of a move comes back with no click" {
  (wrapped, bare) = (bass_in([filter(8000.0)], fade_in: 0), bass_in([], fade_in: 0))
  expect_no_click(perform([(wrapped, 200), (bare, 10), (hush, 46), (bare, 200)]))
}

test "an undo makes no click as a filter comes back around a changed echo" {
  var wrapped = Patch<Unit>.new(), bare = Patch<Unit>.new()
  space = wrapped.add(filter(8000.0), name: "space", fade_in: 0)
  _ = wrapped.add(drone(45), name: "bass", inside: wrapped.add_global(short_echo, "echo", space))
  _ = bare.add(drone(45), name: "bass", inside: bare.add_global(echo(400, 0.5), "echo"))
  expect_no_click(perform([(wrapped, 200), (bare, 46), (wrapped, 200)]))
}

test "an undo makes no click as an echo comes back with sound on its tape" {
  wrapped = bass_in([long_echo], effects_fade_in: 0)
  var beside = bass_in([])
  _ = beside.add(long_echo, name: "space", fade_in: 0)
  expect_no_click(perform([(wrapped, 300), (beside, 60), (bass_in([]), 46), (wrapped, 200)]))
}

test "no run of moves makes a click, whatever fade-ins the effects have" {
  var rng = random.new(each(0..8))
  source = random_source(edit rng)
  effects = List.filled_by(2, _ => random_effect(edit rng))
  set = List.filled_by(60, _ => {
    around = List.filled_by(rng.below(3), _ => effects[rng.below(2)])
    patch = bass_in(around, source, effects_fade_in: [0, 0, 300, 48_000][rng.below(4)])
    (patch, random_wait(edit rng, middle: 60))
  })

  expect_no_click(perform(set, capacity: 32))
}

fn random_fade_in(edit rng: random.Rng) -> Frames? {
  lengths: List<Frames?> = [none, 0, 0, 0, 2, 200, 1000, 96_000]
  lengths[rng.below(lengths.size)]
}

// Some of the effects and the sources, each in any place, with any fade-in and either sort of name.
fn random_patch(edit rng: random.Rng, effects: [Unit], sources: [Unit]) -> Patch<Unit> {
  var patch = Patch<Unit>.new(), places: List<UnitId?> = [none]
  for number in 0..2 + sources.size {
    if rng.below(4) == 0 { continue }
    unit = if number < 2 { effects[rng.below(effects.size)] } else { sources[number - 2] }
    (inside, fade_in) = (places[rng.below(places.size)], random_fade_in(edit rng))
    id = if rng.below(2) == 0 {
      patch.add_global(unit, "{number}", inside, fade_in)
    } else {
      patch.add(unit, "{number}", inside, fade_in)
    }

    if number < 2 { places.push(id) }
  }

  patch
}

test "no run of edits and undos makes a click, whatever fade-ins any unit has" {
  var rng = random.new(each(0..24))
  effects = List.filled_by(2, _ => random_effect(edit rng))
  sources = List.filled_by(2, _ => random_source(edit rng))
  patches = List.filled_by(4, _ => random_patch(edit rng, effects, sources)) + [hush]
  set = List.filled_by(40, _ => (patches[rng.below(patches.size)], awkward_wait(edit rng)))
  expect_no_click(perform(set, capacity: 64))
}
