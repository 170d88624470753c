// The claims on lookups and cleanup count the units that a search reads. This times the whole
// calls, to catch any other work that grows with the table.

import legato { Patch, Sound, Table, UnitId }
import extra/timing

const few = 16
const many = 16_384 * few

// A binary search takes about four times as long among the many, and a visit to each unit takes
// thousands of times as long. Only each call's best round counts, so a busy machine passes too.
const slowdown_limit = 100.0

data Hum {}

Hum is Sound {
  fn kind(self) -> Int { 0 }
}

fn hums(size: Int) -> Patch<Hum> {
  var patch = Patch<Hum>.new()
  for _ in 0..size { _ = patch.add(Hum {}) }
  patch
}

// Half of the slots are for places that are being left, for longer than the timing lasts.
fn moving_hums(size: Int) -> Table<Hum, Int> {
  var units = Table<Hum, Int>.new(size, fade_in: 0, fade_out: 0xffff_ffff)
  for is_inside in [false, true] {
    var patch = Patch<Hum>.new()
    space = patch.add(Hum {})
    for number in 1..size / 2 {
      _ = patch.add_global(Hum {}, "{number - 1}", inside: if is_inside { space } else { none })
    }

    units.apply(patch, _ => 0)
  }

  units
}

// Half of the units are playing, and the others take longer to fade than the timing lasts.
fn time_calls(size: Int) -> timing.Report {
  var units = Table<Hum, Int>.new(size, fade_in: 0, fade_out: 0xffff_ffff)
  units.apply(hums(size), _ => 0)
  units.apply(hums(size / 2), _ => 0)
  playing_fading_and_absent = [size / 4, size - 1, size]
  ids = timing.inputs(playing_fading_and_absent.map(n => UnitId {
    path: legato.root.at(n),
    kind: 0,
  }))

  frames = timing.inputs([1])
  var movers = moving_hums(size)
  moving = timing.inputs([UnitId { path: legato.root.named("0"), kind: 0 }])

  timing.run(timing.Options { time_per_case: 50ms, rounds: 25 }, (edit bench) => {
    bench.time("get", ids, id => units.get(id) is none)
    bench.time("voice", ids, id => units.voice(id)?.output)
    bench.time("reclaim", frames, _ => units.reclaim()?.state)
    bench.time("advance", frames, block => {
      units.advance(block)
      units.size()
    })

    bench.time("shares", moving, id => movers.shares(id)?.count())
    bench.time("advance among moves", frames, block => {
      movers.advance(block)
      movers.size()
    })
  })
}

fn main() {
  small = time_calls(few)
  for at, call in time_calls(many).cases {
    slowdown = call.best() / small.cases[at].best()
    Console.print("{call.name} takes {slowdown.to_fixed(1)} times as long")
    if slowdown > slowdown_limit { panic("{call.name} slows down as the table grows") }
  }
}
