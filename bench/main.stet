// Times the table's own work, with sounds that cost nothing to play.

import legato { Patch, Sound, Table, UnitId }
import extra/timing

data Counter { step: Int }

Counter is Sound {
  fn kind(self) -> Int { 0 }
}

data Evaluation { patch: Patch<Counter>, ids: List<UnitId> }

// Named groups of eight units, numbered from `first`. They're at the top, or all in the first one.
fn evaluate(size: Int, first: Int, is_nested: Bool = false) -> Evaluation {
  var patch = Patch<Counter>.new(), ids = List<UnitId>()
  for number in first..first + size / 8 {
    group = if is_nested {
      patch.add_global(Counter { step: 1 }, "group {number}", inside: ids.first())
    } else {
      patch.add(Counter { step: 1 }, name: "group {number}")
    }

    ids.push(group)
    for step in 1..8 { ids.push(patch.add(Counter { step }, inside: group)) }
  }

  Evaluation { patch, ids }
}

fn time_patches_of(size: Int) -> timing.Report {
  [one, other] = [evaluate(size, 0), evaluate(size, size)]
  nested = evaluate(size, 0, is_nested: true)
  var units = Table<Counter, Int>.new(2 * size, fade_in: 128, fade_out: 128)
  var movers = Table<Counter, Int>.new(2 * size, fade_in: 128, fade_out: 128)
  frames = timing.inputs([128])

  timing.run((edit bench) => {
    bench.time("declare the patch", frames, first => evaluate(size, first).ids)
    bench.time("replace every unit, twice", frames, block => {
      units.apply(other.patch, _ => 0)
      units.advance(block)
      units.apply(one.patch, _ => 0)
      units.advance(block)
      units.size()
    })

    bench.time("keep every unit", frames, _ => {
      units.apply(one.patch, _ => 0)
      units.size()
    })

    bench.time(
      "get every unit",
      frames,
      _ => one.ids.sum(id => units.get(id) else panic("it's playing")),
    )
    bench.time("each", frames, _ => {
      units.each((voice, counter, edit count) => count += counter.step + voice.output)
      units.size()
    })

    bench.time("advance", frames, block => {
      units.advance(block)
      units.size()
    })

    bench.time("move every group, twice", frames, block => {
      movers.apply(nested.patch, _ => 0)
      movers.advance(block)
      movers.apply(one.patch, _ => 0)
      movers.advance(block)
      movers.size()
    })
  })
}

fn main() {
  for size in [64, 1024, 65_536] {
    Console.print("{size} units\n{time_patches_of(size).text()}\n")
  }
}
