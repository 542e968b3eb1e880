import ../tests/plain
import ../tests/samples { every_segment, highest, lowest }

test "the grid is the smallest whose far edges no string reaches" {
  expect Grid.around([Segment(-5, 9, 2, 3)]) == Grid { west: -5, south: 3, level: 3 }
  expect Grid.around([Segment(0, 0, 1, 1), Segment(0, 8, 0, 7)]).level == 4
  expect Grid.around([Segment(4, 4, 4, 4)]).level == 0
  expect Grid.around([Segment(lowest, 0, highest, 0)]).level == 32
}

type Quarter = Int where 0 <= it < 4
type Route = List<Quarter> where it.size <= depth_limit

test "a key is the path of quarters that leads to its square" (route: Route) {
  var square = whole_harbor, path = 0
  for which in route {
    square = square.quarter(which)
    path = path * 4 + which
  }

  expect square.key(route.size) == path
  expect square.key(depth_limit) == path * 4.pow(depth_limit - route.size)
}

test "the last key uses all 56 bits" {
  last = Square { column: (1 << 28) - 1, row: (1 << 28) - 1, depth: 28 }
  expect last.key(28) == (1 << 56) - 1
}

// A segment touches a square if it starts inside or meets an edge.
fn plainly_touches(low: i32, high: i32, segment: Segment) -> Bool {
  edges = [
    Segment(low, low, high, low),
    Segment(high, low, high, high),
    Segment(high, high, low, high),
    Segment(low, high, low, low),
  ]

  (low <= segment.start.x <= high and low <= segment.start.y <= high)
    or edges.any(edge => plain.share_a_point(edge, segment))
}

test "a segment touches a square exactly when it has a point inside or on an edge" {
  small = Grid { west: -2, south: -2, level: 2 }
  for segment in every_segment([-2, -1, 0, 1, 2, 3, 5]) {
    expect small.touches(whole_harbor.quarter(3), segment) == plainly_touches(0, 2, segment)
    expect small.touches(whole_harbor.quarter(3).quarter(0), segment)
      == plainly_touches(0, 1, segment)
  }

  huge = Grid { west: lowest, south: lowest, level: 32 }
  for segment in every_segment([lowest, lowest + 1, -1, 0, 1, highest]) {
    expect huge.touches(whole_harbor.quarter(0), segment) == plainly_touches(lowest, 0, segment)
  }
}

test "a margin moves each edge of a square outward" {
  small = Grid { west: 0, south: 0, level: 1 }
  for segment in every_segment([-4, -2, -1, 0, 4, 5, 7]) {
    expect small.touches(whole_harbor.quarter(3), segment, margin: 2)
      == plainly_touches(-1, 4, segment)
  }
}

test "the next square starts where this one ends" (route: Route) {
  outer = whole_harbor.quarter(2)
  var square = outer
  for which in route.first_items(depth_limit - 1) { square = square.quarter(which) }
  end_key = square.key(depth_limit) + square.key_count(depth_limit)
  if square.next_within(outer) is some(next) {
    expect next.key(depth_limit) == end_key and end_key < whole_harbor.quarter(3).key(depth_limit)
  } else {
    expect end_key == whole_harbor.quarter(3).key(depth_limit)
  }
}
