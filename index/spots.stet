// Words for claims about where a segment runs. None of this is compiled.
//
// Two segments that cross pass through a common spot, and each spot on the grid has one key. So the
// tree only has to list each string under the key of every spot that it passes through, and the
// search only has to visit the key of every spot that the proposed string passes through.

import ./geometry { Fractions, Segment, meet_at, mix, share_a_point }

// The points whose coordinates round down to these.
pub spec data Spot { x: Int, y: Int }

// A fraction of the way along a segment.
pub spec data Fraction { along: Int, whole: Int }

pub spec fn passes_through(segment: Segment, spot: Spot) -> Bool {
  opaque

  any at: Fraction { is_in_spot(segment, at, spot) }
}

pub spec fn is_in_spot(segment: Segment, at: Fraction, spot: Spot) -> Bool {
  x = mix(segment.start.x, segment.end.x, at.along, at.whole)
  y = mix(segment.start.y, segment.end.y, at.along, at.whole)
  at.whole > 0
    and 0 <= at.along <= at.whole
    and spot.x * at.whole <= x < (spot.x + 1) * at.whole
    and spot.y * at.whole <= y < (spot.y + 1) * at.whole
}

// Whether the segment passes through a spot that's at most `margin` from this one along each axis.
pub spec fn passes_near(segment: Segment, margin: Int, spot: Spot) -> Bool {
  opaque

  any passed: Spot {
    passes_through(segment, passed) and are_near(passed, spot, margin)
  }
}

pub spec fn are_near(a: Spot, b: Spot, margin: Int) -> Bool {
  -margin <= a.x - b.x <= margin and -margin <= a.y - b.y <= margin
}

pub proof fn passes_through_its_start(segment: Segment) {
  spec start = Spot { x: segment.start.x, y: segment.start.y }
  claim passes_through(segment, start)

  prove is_in_spot(segment, Fraction { along: 0, whole: 1 }, start)
}

pub proof fn stays_in_its_box(segment: Segment, spot: Spot) {
  require passes_through(segment, spot)
  claim segment.west() <= spot.x <= segment.east(), segment.south() <= spot.y <= segment.north()
}

pub spec fn share_a_spot(a: Segment, b: Segment) -> Bool {
  any spot: Spot { passes_through(a, spot) and passes_through(b, spot) }
}

pub proof fn crossing_is_in_a_spot(a: Segment, b: Segment) {
  require share_a_point(a, b)
  claim share_a_spot(a, b)

  prove every at: Fractions {
    if meet_at(a, b, at) { share_a_spot(a, b) }
  } by {
    spot = Spot {
      x: mix(a.start.x, a.end.x, at.along_a, at.whole).floor_div(at.whole),
      y: mix(a.start.y, a.end.y, at.along_a, at.whole).floor_div(at.whole),
    }

    prove is_in_spot(a, Fraction { along: at.along_a, whole: at.whole }, spot)
    prove is_in_spot(b, Fraction { along: at.along_b, whole: at.whole }, spot)
    prove passes_through(a, spot) and passes_through(b, spot)
  }
}
