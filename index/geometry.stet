// Exact tests on line segments with whole-number coordinates. Nothing here rounds or divides.

must not panic

part crossing_proof

pub data Point { x: i32, y: i32 }

// A straight line that includes both of its ends, which may be the same point.
pub data Segment { start: Point, end: Point }

pub fn Segment.new(start_x: i32, start_y: i32, end_x: i32, end_y: i32) -> Segment {
  Segment { start: Point { x: start_x, y: start_y }, end: Point { x: end_x, y: end_y } }
}

// Whether the two have any point in common, so touching and overlapping both count.
pub inline fn Segment.crosses(self, other: Segment) -> Bool {
  claim result == share_a_point(self, other) by { tests_are_exact(self, other) }

  boxes_meet(self, other) and reaches_line(self, other) and reaches_line(other, self)
}

// A fraction of the way along each of two segments, over one denominator. These Ints have no limit.
pub spec data Fractions { along_a: Int, along_b: Int, whole: Int }

// Some point of a is also a point of b, whether or not its coordinates are whole numbers.
pub spec fn share_a_point(a: Segment, b: Segment) -> Bool {
  any at: Fractions { meet_at(a, b, at) }
}

pub spec fn meet_at(a: Segment, b: Segment, at: Fractions) -> Bool {
  at.whole > 0
    and 0 <= at.along_a <= at.whole
    and 0 <= at.along_b <= at.whole
    and mix(a.start.x, a.end.x, at.along_a, at.whole)
      == mix(b.start.x, b.end.x, at.along_b, at.whole)
    and mix(a.start.y, a.end.y, at.along_a, at.whole)
      == mix(b.start.y, b.end.y, at.along_b, at.whole)
}

// The number that's along/whole of the way from start to end, multiplied by whole.
pub spec fn mix(start: Int, end: Int, along: Int, whole: Int) -> Int {
  start * (whole - along) + end * along
}

// The difference between two coordinates.
internal type Delta = Int where -(1 << 32) < it < 1 << 32

internal fn Segment.dx(self) -> Delta { Int(@end.x) - @start.x }
internal fn Segment.dy(self) -> Delta { Int(@end.y) - @start.y }

// A string of no length is a single trap.
internal fn Segment.is_trap(self) -> Bool { @start == @end }

// The longer side of the smallest box that holds the segment.
internal fn Segment.extent(self) -> Int { max(@dx().abs(), @dy().abs()) }

// The sides of the smallest box that holds the segment.
internal fn Segment.west(self) -> i32 { min(@start.x, @end.x) }
internal fn Segment.east(self) -> i32 { max(@start.x, @end.x) }
internal fn Segment.south(self) -> i32 { min(@start.y, @end.y) }
internal fn Segment.north(self) -> i32 { max(@start.y, @end.y) }

// How far a segment may be moved along one axis.
internal type Offset = Int where -(1 << 34) <= it <= 1 << 34

// Both ends move alike, so rounding can't turn the string or change its length. Returns none if an
// end would be out of range.
internal fn moved(string: Segment, dx: Offset, dy: Offset) -> Segment? {
  claim if result is some(shift) {
    shift.start.x == string.start.x + dx and shift.start.y == string.start.y + dy
  } else {
    min(string.west() + dx, string.south() + dy) < -(1 << 31)
      or max(string.east() + dx, string.north() + dy) >= 1 << 31
  }

  Segment(
    try i32.of(string.start.x + dx),
    try i32.of(string.start.y + dy),
    try i32.of(string.end.x + dx),
    try i32.of(string.end.y + dy),
  )
}

// Each comparison is hard to predict, so they're joined by & and take one branch between them.
fn boxes_meet(a: Segment, b: Segment) -> Bool {
  (a.west() <= b.east())
    & (b.west() <= a.east())
    & (a.south() <= b.north())
    & (b.south() <= a.north())
}

// Whether the segment meets the endless line that runs through `line`.
fn reaches_line(segment: Segment, line: Segment) -> Bool {
  at_start = side_of(line, segment.start)
  at_end = side_of(line, segment.end)
  not (((at_start > 0) & (at_end > 0)) | ((at_start < 0) & (at_end < 0)))
}

// Positive for a point to the left of the line, negative to its right, and 0 on it. This can need
// 66 bits.
internal fn side_of(line: Segment, point: Point) -> i128 {
  i128(line.dx()) * (Int(point.y) - line.start.y) - i128(line.dy()) * (Int(point.x) - line.start.x)
}
