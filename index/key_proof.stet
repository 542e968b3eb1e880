// Why each square has a run of keys to itself, and its quarters divide that run.

part of grid

spec fn interleaved(column: u32, row: u32) -> u64 {
  opaque

  spread_bits(column) | (spread_bits(row) <<% 1)
}

proof fn path_fits(column: u32, row: u32, depth: Depth) {
  require column < 1 << depth, row < 1 << depth
  claim interleaved(column, row) < u64(1) << (2 * depth) by bits
}

proof fn quarter_adds_a_step(column: u32, row: u32, which: Int) {
  require column < 1 << depth_limit, row < 1 << depth_limit, 0 <= which < 4
  claim interleaved(u32(2 * column + (which & 1)), u32(2 * row + (which >> 1)))
    == 4 * interleaved(column, row) + which by bits
}

// Unless it's the last of its four, a quarter is followed by another in the same square.
proof fn next_quarter_follows(square: Square, outer: Square, steps: Int) {
  require square.is_within(outer), 0 <= steps < square.depth - outer.depth
  require steps == (~(square.column & square.row)).trailing_zeros()

  spec column = square.column >> steps
  spec row = square.row >> steps
  spec next_column = column ^ 1
  spec next_row = row +% (column & 1)
  spec depth = square.depth - steps
  claim next_row == row + (column & 1), next_column < 1 << depth, next_row < 1 << depth
  claim next_column >> (depth - outer.depth) == outer.column
  claim next_row >> (depth - outer.depth) == outer.row
  claim interleaved(next_column, next_row) == interleaved(column, row) + 1

  next_quarter_is_one_more(column, row)
  shifts_add_up(square.column, steps, depth - outer.depth)
  shifts_add_up(square.row, steps, depth - outer.depth)
  same_half(next_column, column, depth - outer.depth)
  same_half(next_row, row, depth - outer.depth)
  same_half(next_column, column, depth)
  same_half(next_row, row, depth)
  shifts_add_up(square.column, steps, depth)
  shifts_add_up(square.row, steps, depth)
}

proof fn next_quarter_is_one_more(column: u32, row: u32) {
  require column & row & 1 == 0
  claim interleaved(column ^ 1, row +% (column & 1)) == interleaved(column, row) + 1 by bits
  claim (column ^ 1) >> 1 == column >> 1, (row +% (column & 1)) >> 1 == row >> 1 by bits
}

proof fn shifts_add_up(number: u32, first: Int, second: Int) {
  require 0 <= first, 0 <= second, first + second < 32
  claim (number >> first) >> second == number >> (first + second) by bits
}

proof fn same_half(a: u32, b: u32, steps: Int) {
  require a >> 1 == b >> 1, 1 <= steps < 32
  claim a >> steps == b >> steps by bits
}

// Going up from a northeast quarter doesn't change where the square ends.
proof fn last_quarters_end_together(square: Square, steps: Int) {
  require 0 <= steps <= square.depth, steps <= (~(square.column & square.row)).trailing_zeros()

  spec outer_end = interleaved(square.column >> steps, square.row >> steps) + 1
  claim every depth in square.depth..=depth_limit {
    square.end_key(depth) == outer_end << (2 * (depth - square.depth + steps))
  }

  prove interleaved(square.column, square.row) + 1 == outer_end << (2 * steps) by bits
}

// A square's path starts with those of the squares around it.
proof fn outer_path_is_a_prefix(column: u32, row: u32, steps: Int) {
  require 0 <= steps <= depth_limit
  claim interleaved(column >> steps, row >> steps)
    == interleaved(column, row) >> (2 * steps) by bits
}

proof fn paths_differ(a: Square, b: Square) {
  claim if interleaved(a.column, a.row) == interleaved(b.column, b.row) {
    a.column == b.column and a.row == b.row
  } by bits
}

pub proof fn paths_rise_to_the_northeast(a: Square, b: Square) {
  require a.column <= b.column, a.row <= b.row
  claim a.path() <= b.path()
}

pub proof fn keys_are_in_range(square: Square, depth: Depth) {
  require square.depth <= depth
  claim 0 <= square.first_key(depth) < square.end_key(depth) <= 1 << (2 * depth)
}

pub proof fn order_is_the_same_at_any_depth(a: Square, b: Square, depth: Depth) {
  require a.depth <= depth, b.depth <= depth, a.first_key(depth_limit) <= b.first_key(depth_limit)
  claim a.first_key(depth) <= b.first_key(depth)

  scale = 2 * (depth_limit - depth)
  prove a.first_key(depth_limit) == a.first_key(depth) << scale
  prove b.first_key(depth_limit) == b.first_key(depth) << scale
}

// A square has the key of each of the smallest squares that's within it, and no other.
pub proof fn has_the_keys_within_it(square: Square, smallest: Square) {
  require square.depth <= smallest.depth
  claim square.has_key(smallest.path(), smallest.depth) == smallest.is_within(square)

  steps = smallest.depth - square.depth
  outer_path_is_a_prefix(smallest.column, smallest.row, steps)
  paths_differ(square, Square {
    column: smallest.column >> steps,
    row: smallest.row >> steps,
    depth: square.depth,
  })
}

pub proof fn has_the_keys_that_it_covers(grid: Grid, square: Square, spot: Spot, depth: Depth) {
  require grid.has_spot(spot), square.depth <= depth <= grid.level
  claim square.has_key(grid.key_of(spot, depth), depth) == grid.covers(square, spot)
  claim 0 <= grid.key_of(spot, depth) < 1 << (2 * depth)

  level = grid.level - depth
  x = spot.x - grid.west
  y = spot.y - grid.south
  offset_splits(x, grid.level, depth, square.depth)
  offset_splits(y, grid.level, depth, square.depth)
  has_the_keys_within_it(square, Square { column: u32(x >> level), row: u32(y >> level), depth })
}

// The column of an offset from the grid's edge, at one depth and at a smaller one.
pub proof fn offset_splits(offset: Int, level: Level, depth: Depth, outer_depth: Depth) {
  require 0 <= offset < 1 << level, outer_depth <= depth <= level
  claim offset >> (level - depth) < 1 << depth by bits
  claim (offset >> (level - depth)) >> (depth - outer_depth)
    == offset >> (level - outer_depth) by bits
}
