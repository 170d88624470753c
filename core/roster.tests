import ./room { ExtraSlots, find_shortage }

type Few = Int where 0 <= it <= 3
type Step = admit(List<(Few, Bool)>) | advance(Few)

fn nodes_for(units: [(Few, Bool)]) -> List<Node> {
  Map.of_pairs(units).map((position, is_echo) => {
    Node { id: UnitId { path: root.at(position), kind: Int(is_echo) }, parent: root, depth: 0 }
  })
}

fn Roster.expect_ranked(self) {
  expect @ranking.sorted() == List.filled_by(@units.size, slot => Slot(slot))
  for rank, slot in @ranking {
    expect @is_vacant(slot) == (rank >= @size)
    if rank < @size { expect @find(@units[slot].node.id) == slot }
  }

  // `advance` searches on the assumption that this stays true however much time passes.
  for later in @now..=@now + @fade_out {
    expect @ranking.map(slot => @units[slot].fade.has_died_away(later)).is_sorted()
  }
}

test "slots stay ranked, and only vacant ones change hands" (spare: Few, steps: List<Step>) {
  var roster = Roster.new(2 + spare, fade_in: 1, fade_out: 3)
  for step in steps {
    match step {
      :advance(frames) => roster.advance(frames)
      :admit(units) => {
        before = copy roster
        nodes = nodes_for(units)
        if find_shortage(roster, nodes, ExtraSlots { now: 0, after_fades: 0 }) is not none {
          continue
        }

        roster.admit(nodes, fade_ins: Map())
        for at, node in nodes {
          slot = roster.ranking[at]
          expect (roster.units[slot].fate is :started) == before.is_vacant(slot)
          expect before.is_vacant(slot) or before.units[slot].node.id == node.id
        }
      }
    }

    roster.expect_ranked()
  }
}
