// Why the tests in Segment.crosses pass exactly when two segments share a point.

part of geometry

proof fn tests_are_exact(a: Segment, b: Segment) {
  claim passes_tests(a, b) == share_a_point(a, b)

  prove every at: Fractions {
    if meet_at(a, b, at) { passes_tests(a, b) }
  } by {
    meeting_passes_tests(a, b, at)
  }

  if passes_tests(a, b) {
    if side(b, a.start) != side(b, a.end) {
      slanted_segments_meet(a, b)
    } else {
      parallel_segments_meet(a, b)
    }
  }
}

spec fn passes_tests(a: Segment, b: Segment) -> Bool {
  overlap(a.start.x, a.end.x, b.start.x, b.end.x)
    and overlap(a.start.y, a.end.y, b.start.y, b.end.y)
    and is_between(0, side(b, a.start), side(b, a.end))
    and is_between(0, side(a, b.start), side(a, b.end))
}

spec fn overlap(a: Int, b: Int, c: Int, d: Int) -> Bool {
  min(a, b) <= max(c, d) and min(c, d) <= max(a, b)
}

spec fn is_between(n: Int, a: Int, b: Int) -> Bool { a <= n <= b or b <= n <= a }

spec fn side(line: Segment, point: Point) -> Int {
  (Int(line.end.x) - line.start.x) * (Int(point.y) - line.start.y)
    - (Int(line.end.y) - line.start.y) * (Int(point.x) - line.start.x)
}

// No crossing is missed.

proof fn meeting_passes_tests(a: Segment, b: Segment, at: Fractions) {
  require meet_at(a, b, at)
  claim passes_tests(a, b)

  equal_mixes_overlap(a.start.x, a.end.x, b.start.x, b.end.x, at)
  equal_mixes_overlap(a.start.y, a.end.y, b.start.y, b.end.y, at)

  // The same argument applies each way around.
  meeting_reaches_line(a, b, at)
  meeting_reaches_line(b, a, Fractions {
    along_a: at.along_b,
    along_b: at.along_a,
    whole: at.whole,
  })
}

proof fn equal_mixes_overlap(a: Int, b: Int, c: Int, d: Int, at: Fractions) {
  require at.whole > 0, 0 <= at.along_a <= at.whole, 0 <= at.along_b <= at.whole
  require mix(a, b, at.along_a, at.whole) == mix(c, d, at.along_b, at.whole)
  claim overlap(a, b, c, d)
}

// The shared point is on b's line, and its side is a mix of the sides of a's ends.
proof fn meeting_reaches_line(a: Segment, b: Segment, at: Fractions) {
  require meet_at(a, b, at)
  claim is_between(0, side(b, a.start), side(b, a.end))

  prove mix(side(b, a.start), side(b, a.end), at.along_a, at.whole) == 0
}

// No crossing is made up.

// Cramer's rule gives the point.
proof fn slanted_segments_meet(a: Segment, b: Segment) {
  require passes_tests(a, b), side(b, a.start) != side(b, a.end)
  claim share_a_point(a, b)

  whole = side(b, a.start) - side(b, a.end)
  if whole > 0 {
    prove meet_at(a, b, Fractions { along_a: side(b, a.start), along_b: -side(a, b.start), whole })
  } else {
    prove meet_at(a, b, Fractions {
      along_a: -side(b, a.start),
      along_b: side(a, b.start),
      whole: -whole,
    })
  }
}

// All four ends are on one line, so one of them is on the other segment.
proof fn parallel_segments_meet(a: Segment, b: Segment) {
  require passes_tests(a, b), side(b, a.start) == side(b, a.end)
  claim share_a_point(a, b)

  if lies_on(a.start, b) {
    at = place_on(a.start, b)
    prove meet_at(a, b, Fractions { along_a: 0, along_b: at.0, whole: at.1 })
  } else if lies_on(a.end, b) {
    at = place_on(a.end, b)
    prove meet_at(a, b, Fractions { along_a: at.1, along_b: at.0, whole: at.1 })
  } else if lies_on(b.start, a) {
    at = place_on(b.start, a)

    // The same goes for an end of b that's on a.
    prove meet_at(a, b, Fractions { along_a: at.0, along_b: 0, whole: at.1 })
  } else {
    at = place_on(b.end, a)

    // That leaves only the end of b.
    prove meet_at(a, b, Fractions { along_a: at.0, along_b: at.1, whole: at.1 })
  }
}

spec fn lies_on(point: Point, segment: Segment) -> Bool {
  side(segment, point) == 0
    and if segment.start.x != segment.end.x {
      is_between(point.x, segment.start.x, segment.end.x)
    } else {
      point.x == segment.start.x and is_between(point.y, segment.start.y, segment.end.y)
    }
}

// How far along a segment one of its points is, as a numerator and a denominator.
spec fn place_on(point: Point, segment: Segment) -> (Int, Int) {
  require lies_on(point, segment)
  claim 0 <= result.0 <= result.1 and result.1 > 0
  claim mix(segment.start.x, segment.end.x, result.0, result.1) == point.x * result.1
  claim mix(segment.start.y, segment.end.y, result.0, result.1) == point.y * result.1

  if segment.start.x != segment.end.x {
    (gap(point.x, segment.start.x), gap(segment.end.x, segment.start.x))
  } else if segment.start.y != segment.end.y {
    (gap(point.y, segment.start.y), gap(segment.end.y, segment.start.y))
  } else {
    (0, 1)
  }
}

spec fn gap(a: Int, b: Int) -> Int { max(a - b, b - a) }
