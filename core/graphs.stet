// Searches the links along which sound flows, for a loop or else for an order to play in. The
// points are numbers that the caller chooses. All the memory is allocated when a graph is made.

// `next` is the previous link that was made from the same point.
internal data Link { from: Size = 0, to: Size = 0, next: Size? = none }

// `link` is the next one to follow from here, so a point that has none left is finished. `depth` is
// its position on the trail, once the search has reached it.
data Point { link: Size? = none, depth: Size? = none, level: Size = 0 }

internal type Graph {
  points: List<Point>,
  point_count: Size = 0,
  internal readonly links: List<Link>,
  internal readonly link_count: Size = 0,

  // The links that the search has followed to where it is.
  internal readonly trail: List<Size>,
}

internal fn Graph.new(points: Size, links: Size) -> Graph {
  Graph {
    points: List.filled(points, Point {}),
    links: List.filled(links, Link {}),
    trail: List.filled(points, Size(0)),
  }
}

// Links are numbered from 0, in the order that they're made.
internal fn Graph.link(edit self, from: Size, to: Size) {
  @links[@link_count] = Link { from, to, next: @points[from].link }
  @points[from].link = @link_count
  @link_count += 1
  @point_count = max(@point_count, max(from, to) + 1)
}

// If there's a loop, its links are trail[start..end]. Otherwise each point is given its level. This
// is a depth-first search, which reads each link at most twice.
internal fn Graph.search(edit self) -> (Size, Size)? {
  for first in 0..@point_count {
    var at: Size = first, depth: Size = 0
    loop {
      number = @points[at].link else {
        if depth == 0 { break }
        depth -= 1
        at = @links[@trail[depth]].from
        continue
      }

      link = @links[number]
      @trail[depth] = number
      @points[at].depth = depth
      ahead = @points[link.to]
      if ahead.link is none {
        @points[at].level = max(@points[at].level, ahead.level + 1)
        @points[at].link = link.next
      } else if ahead.depth is some(start) {
        return (start, depth + 1)
      } else {
        depth += 1
        at = link.to
      }
    }
  }

  none
}

// After a search that found no loop, the most links that can be followed in a row from this point.
internal fn Graph.level(self, point: Size) -> Size { @points[point].level }

// Leaves the graph as it was made. This takes as long as the part that was used.
internal fn Graph.clear(edit self) {
  @points[..@point_count].fill(Point {})
  @trail[..@point_count].fill(0)
  @links[..@link_count].fill(Link {})
  @point_count = 0
  @link_count = 0
}
