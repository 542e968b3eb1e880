// Words for claims about where a segment runs. None of this is compiled.
//
// Two segments that come within some distance pass through spots that are as near along each axis,
// and each spot on the grid has one key. So the tree only has to list each string under the key of
// every spot that it passes through, and the search only has to visit the key of every spot that
// the proposed string passes through or near.

import ./berths { come_within, excess, is_on_both }
import ./geometry { Fractions, Segment, mix }

// The points whose coordinates round down to these.
pub spec data Spot { x: Int, y: Int }

// A fraction of the way along a segment.
pub spec data Fraction { along: Int, whole: Int }

pub spec fn passes_through(segment: Segment, spot: Spot) -> Bool {
  opaque

  any at: Fraction { is_in_spot(segment, at, spot) }
}

pub spec fn is_in_spot(segment: Segment, at: Fraction, spot: Spot) -> Bool {
  x = mix(segment.start.x, segment.end.x, at.along, at.whole)
  y = mix(segment.start.y, segment.end.y, at.along, at.whole)
  at.whole > 0
    and 0 <= at.along <= at.whole
    and spot.x * at.whole <= x < (spot.x + 1) * at.whole
    and spot.y * at.whole <= y < (spot.y + 1) * at.whole
}

// Whether the segment passes through a spot that's at most `margin` from this one along each axis.
pub spec fn passes_near(segment: Segment, margin: Int, spot: Spot) -> Bool {
  opaque

  any passed: Spot {
    passes_through(segment, passed) and are_near(passed, spot, margin)
  }
}

pub spec fn are_near(a: Spot, b: Spot, margin: Int) -> Bool {
  -margin <= a.x - b.x <= margin and -margin <= a.y - b.y <= margin
}

pub proof fn passes_through_its_start(segment: Segment) {
  spec start = Spot { x: segment.start.x, y: segment.start.y }
  claim passes_through(segment, start)

  prove is_in_spot(segment, Fraction { along: 0, whole: 1 }, start)
}

pub proof fn stays_in_its_box(segment: Segment, spot: Spot) {
  require passes_through(segment, spot)
  claim segment.west() <= spot.x <= segment.east(), segment.south() <= spot.y <= segment.north()
}

pub proof fn stays_near_its_box(segment: Segment, margin: Int, spot: Spot) {
  require passes_near(segment, margin, spot)
  claim segment.west() - margin <= spot.x <= segment.east() + margin
  claim segment.south() - margin <= spot.y <= segment.north() + margin

  // The spot that it passes through is in its box.
  prove every passed: Spot {
    if passes_through(segment, passed) {
      segment.west() <= passed.x <= segment.east()
        and segment.south() <= passed.y <= segment.north()
    }
  } by {
    stays_in_its_box(segment, passed)
  }
}

pub spec fn have_near_spots(a: Segment, b: Segment, margin: Int) -> Bool {
  any spot: Spot { passes_through(a, spot) and passes_near(b, margin, spot) }
}

pub proof fn near_points_are_in_near_spots(a: Segment, b: Segment, distance: Int, margin: Int) {
  require come_within(a, b, distance), 0 <= distance <= margin
  claim have_near_spots(a, b, margin)

  prove every at: Fractions {
    if is_on_both(at) and excess(a, b, at, distance) <= 0 { have_near_spots(a, b, margin) }
  } by {
    on_a = Fraction { along: at.along_a, whole: at.whole }
    on_b = Fraction { along: at.along_b, whole: at.whole }
    berths.near_along_each_axis(a, b, at, distance)
    rounding_keeps_near(
      mix(a.start.x, a.end.x, at.along_a, at.whole),
      mix(b.start.x, b.end.x, at.along_b, at.whole),
      at.whole,
      distance,
    )
    rounding_keeps_near(
      mix(a.start.y, a.end.y, at.along_a, at.whole),
      mix(b.start.y, b.end.y, at.along_b, at.whole),
      at.whole,
      distance,
    )
    prove is_in_spot(a, on_a, spot_at(a, on_a)), is_in_spot(b, on_b, spot_at(b, on_b))
  }
}

spec fn spot_at(segment: Segment, at: Fraction) -> Spot {
  require at.whole > 0

  Spot {
    x: mix(segment.start.x, segment.end.x, at.along, at.whole).floor_div(at.whole),
    y: mix(segment.start.y, segment.end.y, at.along, at.whole).floor_div(at.whole),
  }
}

proof fn rounding_keeps_near(a: Int, b: Int, whole: Int, distance: Int) {
  require whole > 0, -distance * whole <= a - b <= distance * whole
  claim -distance <= a.floor_div(whole) - b.floor_div(whole) <= distance
}
