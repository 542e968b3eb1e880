// The squares of a quadtree, and the keys that sort them.
//
// One square covers the harbor, and each square has four quarters: southwest, southeast, northwest
// and northeast. A square's key is the path of quarters that leads to it, at two bits a step, which
// is its column and row with their bits interleaved (Z-order).

part key_proof, touching_proof

import ./geometry { Segment, mix }
import ./spots { Fraction, Spot, passes_near, passes_through }

// A key of this many steps just fits in a bit field.
pub const depth_limit = 28

pub type Depth = Int where 0 <= it <= depth_limit

// A square of level n has sides of 2^n.
pub type Level = Int where 0 <= it <= 32

// How far a search looks to each side of a segment, along each axis.
pub type Margin = Int where 0 <= it < 1 << 32

// The square that covers the harbor. Every recorded string is inside it, and stops short of its
// north and east edges.
pub data Grid { west: i32, south: i32, level: Level }

pub type Square { pub readonly column: u32, pub readonly row: u32, pub readonly depth: Depth }
  claim @column < 1 << @depth, @row < 1 << @depth

pub const whole_harbor = Square { column: 0, row: 0, depth: 0 }

pub fn Grid.around(strings: [Segment]) -> Grid {
  claim every string in strings { result.holds(string) }

  first = strings.first() else return Grid { west: 0, south: 0, level: 0 }
  var west = first.west(), east = first.east(), south = first.south(), north = first.north()
  for done, string in strings {
    invariant every earlier in strings[..done] {
      west <= earlier.west()
        and earlier.east() <= east
        and south <= earlier.south()
        and earlier.north() <= north
    }

    west = min(west, string.west())
    east = max(east, string.east())
    south = min(south, string.south())
    north = max(north, string.north())
  }

  Grid { west, south, level: u64(max(Int(east) - west, Int(north) - south)).bit_width() }
}

// Whether a recorded string could have an end here.
pub fn Grid.has_point(self, x: Int, y: Int) -> Bool {
  side = @side(whole_harbor)
  @west <= x < min(@west + side, 1 << 31) and @south <= y < min(@south + side, 1 << 31)
}

pub spec fn Grid.holds(self, segment: Segment) -> Bool {
  @has_spot(Spot { x: segment.start.x, y: segment.start.y })
    and @has_spot(Spot { x: segment.end.x, y: segment.end.y })
}

pub spec fn Grid.has_spot(self, spot: Spot) -> Bool {
  0 <= spot.x - @west < 1 << @level and 0 <= spot.y - @south < 1 << @level
}

pub spec fn Grid.covers(self, square: Square, spot: Spot) -> Bool {
  level = @level - square.depth
  level >= 0
    and @has_spot(spot)
    and (spot.x - @west) >> level == square.column
    and (spot.y - @south) >> level == square.row
}

// The key that a spot on the grid has, in a tree that's `depth` deep.
pub spec fn Grid.key_of(self, spot: Spot, depth: Int) -> Int {
  opaque

  level = max(@level - depth, 0)
  interleaved(u32.wrap((spot.x - @west) >> level), u32.wrap((spot.y - @south) >> level))
}

pub fn Grid.deepest(self) -> Depth { min(@level, depth_limit) }

// For an importer's sake, this can't call `deepest` (see the top of harborlines.stet).
pub spec fn Grid.can_split(self, square: Square) -> Bool { square.depth < min(@level, depth_limit) }

pub fn Grid.side(self, square: Square) -> Int {
  proved require square.depth <= @level

  1 << (@level - square.depth)
}

// Whether a segment has any point in a square. A square includes all four of its edges, since two
// strings can cross between one whole number and the next. A margin moves each edge outward.
pub inline fn Grid.touches(self, square: Square, segment: Segment, margin: Margin = 0) -> Bool {
  proved require square.depth <= @level
  claim every spot: Spot {
    if @covers(square, spot) and passes_near(segment, margin, spot) { result }
  } by {
    covered_spot_is_reached(self, square, segment, margin, spot)
  }

  west = @west + square.column * @side(square) - margin
  south = @south + square.row * @side(square) - margin
  side = @side(square) + 2 * margin
  spans_rows = (segment.south() <= south + side) & (south <= segment.north())
  spans_columns = (segment.west() <= west + side) & (west <= segment.east())
  if not (spans_rows & spans_columns) { return false }

  // The line has to pass as near to the center as the farthest corner is. Both distances are
  // doubled, so that the center is on whole numbers.
  to_center_x = 2 * (west - segment.start.x) + side
  to_center_y = 2 * (south - segment.start.y) + side
  off_center = i128(segment.dx()) * to_center_y - i128(segment.dy()) * to_center_x
  off_center.abs() <= i128(segment.dx().abs() + segment.dy().abs()) * side
}

pub fn Square.new(column: u32, row: u32, depth: Depth) -> Square {
  proved require column < 1 << depth, row < 1 << depth
  claim result.column == column, result.row == row, result.depth == depth

  Square { column, row, depth }
}

pub fn Square.quarter(self, which: Int) -> Square {
  require 0 <= which < 4
  proved require @depth < depth_limit
  claim result.depth == @depth + 1, result.column / 2 == @column, result.row / 2 == @row
  claim every depth in result.depth..=depth_limit {
    which > 0 or result.first_key(depth) == @first_key(depth)
  }

  claim every outer: Square {
    if @is_within(outer) { result.is_within(outer) }
  }

  claim result.path() == 4 * @path() + which by { quarter_adds_a_step(@column, @row, which) }

  Square {
    column: 2 * @column + u32(which & 1),
    row: 2 * @row + u32(which >> 1),
    depth: @depth + 1,
  }
}

pub spec fn Square.is_within(self, outer: Square) -> Bool {
  steps = @depth - outer.depth
  steps >= 0 and @column >> steps == outer.column and @row >> steps == outer.row
}

// The largest square that starts where this one ends in key order, unless that's outside `outer`.
pub inline fn Square.next_within(self, outer: Square) -> Square? {
  proved require @is_within(outer)
  claim if result is some(next) { next.is_within(outer) and next.depth <= @depth }
  claim every depth in @depth..=depth_limit {
    @end_key(depth)
      == if result is some(next) { next.first_key(depth) } else { outer.end_key(depth) }
  }

  // A northeast quarter is the last of its four, so go up past those.
  steps_up = (~(@column & @row)).trailing_zeros()
  proof last_quarters_end_together(self, min(steps_up, @depth - outer.depth))
  if steps_up >= @depth - outer.depth { return none }
  column = @column >> steps_up
  row = @row >> steps_up
  proof next_quarter_follows(self, outer, steps_up)
  Square { column: column ^ 1, row: row + (column & 1), depth: @depth - steps_up }
}

// The quarters that lead to the square, as the digits of a number in base 4.
pub spec fn Square.path(self) -> Int {
  claim 0 <= result < 1 << (2 * @depth) by { path_fits(@column, @row, @depth) }

  interleaved(@column, @row)
}

// In a tree that's `depth` deep, the square has the keys first_key..end_key.
pub spec fn Square.first_key(self, depth: Int) -> Int {
  opaque

  @path() << (2 * max(depth - @depth, 0))
}

pub spec fn Square.end_key(self, depth: Int) -> Int {
  opaque

  (@path() + 1) << (2 * max(depth - @depth, 0))
}

pub spec fn Square.has_key(self, key: Int, depth: Int) -> Bool {
  @first_key(depth) <= key < @end_key(depth)
}

// The key of the square's southwest corner, in a tree that's `depth` deep.
pub fn Square.key(self, depth: Depth) -> Int {
  proved require @depth <= depth
  claim never panics
  claim result == @first_key(depth)

  Int(spread_bits(@column) | (spread_bits(@row) << 1)) * @key_count(depth)
}

// How many keys are inside the square. They're consecutive, and start at its own.
pub fn Square.key_count(self, depth: Depth) -> Int {
  proved require @depth <= depth
  claim never panics
  claim result == @end_key(depth) - @first_key(depth), (result == 1) == (@depth == depth)

  1 << (2 * (depth - @depth))
}

// Moves bit n to bit 2n.
fn spread_bits(number: u32) -> u64 {
  var spread = u64(number)
  spread = (spread | (spread << 16)) & 0x0000_ffff_0000_ffff
  spread = (spread | (spread << 8)) & 0x00ff_00ff_00ff_00ff
  spread = (spread | (spread << 4)) & 0x0f0f_0f0f_0f0f_0f0f
  spread = (spread | (spread << 2)) & 0x3333_3333_3333_3333
  (spread | (spread << 1)) & 0x5555_5555_5555_5555
}
