// Searches the links along which sound flows, for a loop or else for an order to play in. The
// points are numbers that the caller chooses. All the memory is allocated when a graph is made.

// `next` is the previous link that was made from the same point.
internal data Link { from: Size = 0, to: Size = 0, next: Size? = none }

// `link` is the next one to follow from here, so a point that has none left is finished. `depth` is
// its position on the trail, once the search has reached it.
data Point { link: Size? = none, depth: Size? = none, level: Size = 0 }

internal type Graph {
  points: List<Point>,
  point_count: Size = 0,
  internal readonly links: List<Link>,
  internal readonly link_count: Size = 0,

  // The links that the search has followed to where it is.
  internal readonly trail: List<Size>,
}
  claim @point_count <= @points.size and @points.size == @trail.size and @link_count <= @links.size
  claim every at in @point_count..@points.size { @points[at] == Point {} and @trail[at] == 0 }
  claim every at in @link_count..@links.size { @links[at] == Link {} }
  claim every link in @links[..@link_count] { link.from < @point_count and link.to < @point_count }

internal fn Graph.new(points: Size, links: Size) -> Graph {
  claim result.is_empty()

  Graph {
    points: List.filled(points, Point {}),
    links: List.filled(links, Link {}),
    trail: List.filled(points, Size(0)),
  }
}

// Links are numbered from 0, in the order that they're made.
internal fn Graph.link(edit self, from: Size, to: Size) {
  require from < @points.size and to < @points.size
  claim if (old self).is_unsearched() { @is_unsearched() }
  claim @made() == (old self).made() + [Link { from, to, next: (old @points)[from].link }]
  claim @has_size_of(old self)

  @links[@link_count] = Link { from, to, next: @points[from].link }
  @points[from].link = @link_count
  @link_count += 1
  @point_count = max(@point_count, max(from, to) + 1)
}

// If there's a loop, its links are trail[start..end]. Otherwise each point is given its level. This
// is a depth-first search, which reads each link at most twice.
internal fn Graph.search(edit self) -> (Size, Size)? {
  proved require @is_unsearched()
  claim @has_size_of(old self)

  // A loop that it finds is real, and if it finds none, every link leads to a lower level.
  claim if result is some((start, end)) {
    start < end <= @trail.size and is_ring(@trail[start..end], @made())
  } else {
    every link in @made() { @points[link.from].level > @points[link.to].level }
  }

  links = @links[..@link_count]
  edit points = @points[..@point_count]
  edit trail = @trail[..@point_count]
  for first in 0..points.size {
    var at: Size = first, depth: Size = 0
    loop {
      invariant has_levels_so_far(points, links)
      invariant every other in 0..first { points[other].link is none }

      // The trail leads from `first` to `at`, through every point that's reached but unfinished.
      invariant every step in 0..depth {
        trail[step] < links.size
          and links[trail[step]].to
            == if step + 1 == depth { at } else { links[trail[step + 1]].from }
      }

      invariant first == if depth == 0 { at } else { links[trail[0]].from }
      invariant every other, point in points {
        if point.link is not none and point.depth is some(step) {
          step <= depth and other == if step == depth { at } else { links[trail[step]].from }
        }
      }

      number = points[at].link else {
        if depth == 0 { break }
        depth -= 1
        at = links[trail[depth]].from
        continue
      }

      link = links[number]
      trail[depth] = number
      points[at].depth = depth
      ahead = points[link.to]
      if ahead.link is none {
        points[at].level = max(points[at].level, ahead.level + 1)
        points[at].link = link.next
      } else if ahead.depth is some(start) {
        return (start, depth + 1)
      } else {
        depth += 1
        at = link.to
      }
    }
  }

  none
}

// After a search that found no loop, the most links that can be followed in a row from this point.
internal fn Graph.level(self, point: Size) -> Size { @points[point].level }

// Leaves the graph as it was made. This takes as long as the part that was used.
internal fn Graph.clear(edit self) {
  claim @is_empty() and @has_size_of(old self)

  @points[..@point_count].fill(Point {})
  @trail[..@point_count].fill(0)
  @links[..@link_count].fill(Link {})
  @point_count = 0
  @link_count = 0
}

// The claims are written in terms of these definitions, which are never compiled.

internal spec fn Graph.made(self) -> [Link] { @links[..@link_count] }
internal spec fn Graph.is_empty(self) -> Bool { @point_count == 0 and @link_count == 0 }

internal spec fn Graph.has_size_of(self, other: Graph) -> Bool {
  @points.size == other.points.size and @links.size == other.links.size
}

internal proof fn empty_graphs_are_identical(a: Graph, b: Graph) {
  require a.is_empty(), b.is_empty(), a.has_size_of(b)
  claim identical(a, b)
}

// Each of these links leads to the next one, and the last leads to the first.
internal spec fn is_ring(numbers: [Size], links: [Link]) -> Bool {
  (every number in numbers { number < links.size }) and every at, number in numbers {
    links[number].to == links[numbers[if at + 1 == numbers.size { 0 } else { at + 1 }]].from
  }
}

// Each point's links are all still to be followed.
internal spec fn Graph.is_unsearched(self) -> Bool {
  (every from, point in @points {
    point.depth is none and is_latest(point.link, from, @made(), @link_count)
  }) and every number, link in @made() { is_latest(link.next, link.from, @made(), number) }
}

// Whether this is the last of links[..end] that's from the point, or none if none is.
spec fn is_latest(found: Size?, from: Int, links: [Link], end: Int) -> Bool {
  end <= links.size
    and (if found is some(number) { number < end and links[number].from == from })
    and every other in 0..end {
      links[other].from != from or (found is some(last) and other <= last)
    }
}

// Each point is at one of its own links, and those that it has passed lead to finished points with
// lower levels.
spec fn has_levels_so_far(points: [Point], links: [Link]) -> Bool {
  (every link in links { link.from < points.size and link.to < points.size })
    and (every from, point in points {
      if point.link is some(number) { number < links.size and links[number].from == from }
    })
    and every number, link in links {
      (points[link.from].link is some(next) and number <= next)
        or (points[link.to].link is none and points[link.from].level > points[link.to].level)
    }
}
