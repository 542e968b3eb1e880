// Why the leaves cover the grid exactly once, and why their lists leave no string out.

part of tree

// How many of the leaves have this key, in a tree that's `depth` deep.
spec fn owners(leaves: [Leaf], key: Int, depth: Int) -> Int {
  leaves.count(leaf => leaf.square.has_key(key, depth))
}

pub spec fn list_bits_of(leaves: [Leaf]) -> Int { leaves.sum(leaf => gaps.size_of(leaf.numbers)) }

pub spec fn listings_of(leaves: [Leaf]) -> Int { leaves.sum(leaf => leaf.numbers.size) }

spec fn allowance_of(leaves: [Leaf]) -> Int { leaves.sum(leaf => leaf.allowance) }

proof fn shares_add_up(quarters: [Leaf], allowance: Size) {
  spec total = listings_of(quarters)

  require quarters.size == 4
  require every quarter in quarters {
    is_within_share(quarter.allowance, allowance, quarter.numbers.size, total)
  }

  claim allowance_of(quarters) <= allowance

  shares =
    quarters[0].allowance + quarters[1].allowance + quarters[2].allowance + quarters[3].allowance
  sizes = quarters[0].numbers.size
    + quarters[1].numbers.size
    + quarters[2].numbers.size
    + quarters[3].numbers.size
  prove allowance_of(quarters) == shares, total == sizes
  prove shares * total <= allowance * sizes
}

spec fn is_within_share(share: Int, allowance: Int, size: Int, total: Int) -> Bool {
  share * total <= allowance * size and (size > 0 or share == 0)
}

proof fn lists_keep_their_allowance(leaves: [Leaf]) {
  claim listings_of(leaves) <= allowance_of(leaves)
}

// A square counts for more than its four quarters do together.
spec fn work_on(square: Square) -> Int {
  claim result > 0

  1 << (3 * (depth_limit - square.depth))
}

spec fn work_left(waiting: [Leaf]) -> Int { waiting.sum(leaf => work_on(leaf.square)) }

proof fn quarters_are_less_work(quarters: [Leaf], square: Square) {
  require are_quarters(quarters, square)
  claim work_left(quarters) < work_on(square)
}

spec fn are_quarters(quarters: [Leaf], square: Square) -> Bool {
  quarters.size == 4 and every which, quarter in quarters {
    quarter.square.depth == square.depth + 1 and quarter.square.path() == 4 * square.path() + which
  }
}

proof fn quarters_share_out_keys(quarters: [Leaf], square: Square, key: Int, depth: Int) {
  require are_quarters(quarters, square), square.depth < depth <= depth_limit
  claim owners(quarters, key, depth) == Int(square.has_key(key, depth))

  prove quarters[0].square.first_key(depth) == square.first_key(depth)
  prove quarters[3].square.end_key(depth) == square.end_key(depth)
}

proof fn quarter_is_covered(grid: Grid, square: Square, quarter: Square, spot: Spot) {
  require quarter.depth == square.depth + 1,
    quarter.column / 2 == square.column,
    quarter.row / 2 == square.row
  require grid.covers(quarter, spot)
  claim grid.covers(square, spot)

  offset_splits(spot.x - grid.west, grid.level, quarter.depth, square.depth)
  offset_splits(spot.y - grid.south, grid.level, quarter.depth, square.depth)
}

proof fn sorted_leaves_tile(leaves: [Leaf], depth: Depth) {
  require every leaf in leaves { leaf.square.depth <= depth }
  require every key in 0..1 << (2 * depth) { owners(leaves, key, depth) == 1 }
  require every j in 0..leaves.size {
    every i in 0..j {
      leaves[i].square.first_key(depth_limit) <= leaves[j].square.first_key(depth_limit)
    }
  }

  claim tile_the_keys(leaves, depth)

  prove every leaf in leaves {
    0 <= leaf.square.first_key(depth) < leaf.square.end_key(depth) <= 1 << (2 * depth)
  } by {
    keys_are_in_range(leaf.square, depth)
  }

  // No two overlap, or the later one's first key would have two owners.
  prove every j in 0..leaves.size {
    every i in 0..j {
      leaves[i].square.end_key(depth) <= leaves[j].square.first_key(depth)
    }
  } by {
    order_is_the_same_at_any_depth(leaves[i].square, leaves[j].square, depth)
    two_owners(leaves, i, j, leaves[j].square.first_key(depth), depth)
  }

  // There's no gap, or the key after a square would have no owner.
  prove owners(leaves, 0, depth) == 1, owners(leaves, (1 << (2 * depth)) - 1, depth) == 1
  prove every i in 1..leaves.size {
    leaves[i - 1].square.end_key(depth) == leaves[i].square.first_key(depth)
  } by {
    prove owners(leaves, leaves[i - 1].square.end_key(depth), depth) == 1
  }
}

proof fn two_owners(leaves: [Leaf], i: Int, j: Int, key: Int, depth: Int) {
  require 0 <= i < j < leaves.size
  claim if leaves[i].square.has_key(key, depth) and leaves[j].square.has_key(key, depth) {
    owners(leaves, key, depth) >= 2
  }
}

// Each string is listed where it starts, and takes at least a bit there.
proof fn every_string_takes_a_bit(leaves: [Leaf], strings: [Segment], grid: Grid, depth: Depth) {
  require depth <= grid.level, every string in strings { grid.holds(string) }
  require every leaf in leaves {
    leaf.square.depth <= depth and leaf.lists_its_strings(strings, grid)
  }

  require every key in 0..1 << (2 * depth) { owners(leaves, key, depth) == 1 }
  claim strings.size <= list_bits_of(leaves)

  prove every number, string in strings { all_listed(leaves).has(number) } by {
    start = Spot { x: string.start.x, y: string.start.y }
    key = grid.key_of(start, depth)
    spots.passes_through_its_start(string)
    has_the_keys_that_it_covers(grid, whole_harbor, start, depth)
    prove owners(leaves, key, depth) == 1
    if leaves.first_where(leaf => leaf.square.has_key(key, depth)) is some(leaf) {
      has_the_keys_that_it_covers(grid, leaf.square, start, depth)
      prove is_listed(leaf.numbers, number)
    }
  }

  pigeonhole(range_list(0, strings.size), number => number, all_listed(leaves))
}

spec fn all_listed(leaves: [Leaf]) -> [Int] {
  claim result.size <= list_bits_of(leaves)
  claim every leaf in leaves {
    every number in leaf.numbers { result.has(number) }
  }

  last = leaves.last() else return []
  all_listed(leaves[..leaves.size - 1]) + last.numbers
}
