// Exact tests of how near two strings come. Nothing is rounded until a gap is reported.

must not panic

part distance_proof

import ./geometry { Fractions, Point, Segment, meet_at, mix, share_a_point, side_of }

pub const widest_berth = 1_000_000

// The room that a string needs on every side, ends included.
pub type Berth = Int where 0 <= it <= widest_berth

// A distance that two berths can add up to.
pub type Reach = Int where 0 <= it <= 2 * widest_berth

// A string and its berth.
pub data Gear { string: Segment, berth: Berth = 0 }

// Whether the least distance between the strings is at most their two berths added together.
pub inline fn Gear.is_too_close(self, other: Gear) -> Bool {
  claim result == are_too_close(self, other) by {
    near_segments_have_near_boxes(@string, other.string, @berth + other.berth)
  }

  reach = @berth + other.berth
  boxes_are_within(@string, other.string, reach) and is_within(@string, other.string, reach)
}

pub spec fn are_too_close(a: Gear, b: Gear) -> Bool {
  come_within(a.string, b.string, a.berth + b.berth)
}

// Some point of a is this far from some point of b, or nearer.
pub spec fn come_within(a: Segment, b: Segment, distance: Int) -> Bool {
  opaque

  any at: Fractions { is_on_both(at) and excess(a, b, at, distance) <= 0 }
}

// Some point of a is less than this far from some point of b.
pub spec fn come_nearer_than(a: Segment, b: Segment, distance: Int) -> Bool {
  opaque

  any at: Fractions { is_on_both(at) and excess(a, b, at, distance) < 0 }
}

// Whether this is the least distance between the two, rounded down.
pub spec fn is_gap(a: Segment, b: Segment, gap: Int) -> Bool {
  gap >= 0 and come_nearer_than(a, b, gap + 1) and not come_nearer_than(a, b, gap)
}

pub spec fn is_on_both(at: Fractions) -> Bool {
  at.whole > 0 and 0 <= at.along_a <= at.whole and 0 <= at.along_b <= at.whole
}

// Positive if the two points are more than this distance apart, and negative if they're less.
pub spec fn excess(a: Segment, b: Segment, at: Fractions, distance: Int) -> Int {
  opaque

  (x, y) = apart(a, b, at)
  overshoot(x, y, distance * at.whole)
}

pub spec fn overshoot(x: Int, y: Int, limit: Int) -> Int {
  opaque

  x * x + y * y - limit * limit
}

// How far the point of a is from the point of b along each axis, multiplied by at.whole.
pub spec fn apart(a: Segment, b: Segment, at: Fractions) -> (Int, Int) {
  (
    mix(a.start.x, a.end.x, at.along_a, at.whole) - mix(b.start.x, b.end.x, at.along_b, at.whole),
    mix(a.start.y, a.end.y, at.along_a, at.whole) - mix(b.start.y, b.end.y, at.along_b, at.whole),
  )
}

// The least distance between two strings that are too close, rounded down.
pub fn gap_between(a: Gear, b: Gear) -> Int {
  proved require are_too_close(a, b)
  claim is_gap(a.string, b.string, result) by {
    ends_settle_it(a.string, b.string, result)
    ends_settle_it(a.string, b.string, result + 1)
  }

  proof ends_settle_it(a.string, b.string, a.berth + b.berth)
  if a.string.crosses(b.string) { return 0 }
  from_a = min(whole_square(a.string.start, b.string), whole_square(a.string.end, b.string))
  from_b = min(whole_square(b.string.start, a.string), whole_square(b.string.end, a.string))
  Int(min(from_a, from_b)).isqrt()
}

// This rules out most strings, and takes one branch to do it.
fn boxes_are_within(a: Segment, b: Segment, reach: Reach) -> Bool {
  (a.west() <= b.east() + reach)
    & (b.west() <= a.east() + reach)
    & (a.south() <= b.north() + reach)
    & (b.south() <= a.north() + reach)
}

// Two segments that don't cross are nearest where one of them ends.
fn is_within(a: Segment, b: Segment, reach: Reach) -> Bool {
  claim result == come_within(a, b, reach) by { ends_settle_it(a, b, reach) }

  a.crosses(b)
    or point_is_within(a.start, b, reach)
    or point_is_within(a.end, b, reach)
    or point_is_within(b.start, a, reach)
    or point_is_within(b.end, a, reach)
}

fn point_is_within(point: Point, segment: Segment, reach: Reach) -> Bool {
  claim result == (point_excess(point, segment, reach) <= 0)

  squared_distance(point, segment) is some(squared)
    and squared.numerator <= squared.denominator * (reach * reach)
}

// The square of the distance, rounded down, or a larger number if the point is out of reach.
fn whole_square(point: Point, segment: Segment) -> i128 {
  claim result >= 0
  claim every distance in 0..=2 * widest_berth + 1 {
    (result < distance * distance) == (point_excess(point, segment, distance) < 0)
  }

  claim every reach: Reach {
    if point_excess(point, segment, reach) <= 0 { result <= reach * reach }
  }

  squared = squared_distance(point, segment) else return i128.max_value()
  squared.numerator / squared.denominator
}

type Ratio { numerator: i128, denominator: i128 }
  where 0 <= numerator <= 1 << 108 and 1 <= denominator <= 1 << 65

// The square of the distance from a point to a segment. That can take more than 128 bits to write,
// so it may be none for a point that's out of reach.
inline fn squared_distance(point: Point, segment: Segment) -> Ratio? {
  spec parts = view_of(point, segment).squared_parts()
  claim if result is some(squared) {
    squared.numerator == parts.0 and squared.denominator == parts.1
  } else {
    parts.0 > parts.1 << 43
  }

  length_squared = squared_length(segment)
  along = i128(segment.dx()) * (Int(point.x) - segment.start.x)
    + i128(segment.dy()) * (Int(point.y) - segment.start.y)
  if along <= 0 or along >= length_squared {
    nearer_end = if along <= 0 { segment.start } else { segment.end }
    return Ratio {
      numerator: squared_length(Segment { start: point, end: nearer_end }),
      denominator: 1,
    }
  }

  // This is the distance times the segment's length, and no segment is as long as 1.5 * 2^32.
  area = side_of(segment, point).abs()
  prove parts == (area * area, length_squared)
  if area > 1 << 54 { return none }
  Ratio { numerator: area * area, denominator: length_squared }
}

fn squared_length(segment: Segment) -> i128 {
  i128(segment.dx()) * segment.dx() + i128(segment.dy()) * segment.dy()
}
