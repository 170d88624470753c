const point_count = 8

type Few = Int where 0 <= it < point_count

fn graph_of(links: [(Few, Few)]) -> Graph {
  var graph = Graph.new(point_count, links.size)
  for (from, to) in links { graph.link(from, to) }
  graph
}

// Raises each level until nothing changes. With a loop, they pass the number of points.
fn plain_levels(links: [(Few, Few)]) -> List<Int>? {
  var levels = List.filled(point_count, 0)
  for _ in 0..=point_count {
    for (from, to) in links { levels[from] = max(levels[from], levels[to] + 1) }
  }

  if levels.all(level => level < point_count) { levels } else { none }
}

fn expect_right_answer(links: [(Few, Few)]) {
  var graph = graph_of(links)
  if graph.search() is some((start, end)) {
    ring = graph.trail[start..end].map(number => links[number])
    expect ring.size > 0
    for at, (_, to) in ring { expect to == ring[(at + 1) % ring.size].0 }
  } else {
    expect plain_levels(links) == List.filled_by(point_count, point => Int(graph.level(point)))
  }

  graph.clear()
  expect graph == Graph.new(point_count, links.size)
}

test "a search finds a real loop, or else every level" (links: List<(Few, Few)>) {
  expect_right_answer(links)
}

// Most generated graphs have a loop. These have none, whichever way their links all point.
test "a search finds the levels of a graph that has no loop" (
  links: List<(Few, Few)>,
  is_up: Bool,
) {
  one_way = links.filter(((from, to)) => from != to and (from < to) == is_up)
  expect graph_of(one_way).search() is none
  expect_right_answer(one_way)
}

test "a search finds a loop through every point, and one that a long way leads to" {
  chain = List.filled_by(point_count - 1, point => (Few(point), Few(point + 1)))
  expect_right_answer(chain + [(Few(point_count - 1), Few(each(0..point_count)))])
}
