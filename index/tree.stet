// Decides which squares to split, and lists the strings in each.

part tree_proof

import ./gaps
import ./geometry { Segment }
import ./grid {
  Depth, Grid, Square, depth_limit, has_the_keys_that_it_covers, keys_are_in_range, offset_splits,
  order_is_the_same_at_any_depth, whole_harbor,
}
import ./spots { Spot, passes_through }

// A square is split if it has more short strings than this. In bench/, a lower limit makes the
// index larger and queries no faster.
const crowd_limit = 32

// The most squares that a string is listed in, on average. Each split that short strings call for
// copies the long ones too, so without this the lists could grow as the square of the strings.
pub const listings_per_string = 16

// A square that isn't split, and the rising numbers of the strings that touch it.
pub type Leaf {
  pub readonly square: Square,
  pub readonly numbers: List<u32>,
  allowance: Size,  // The most numbers that its parts may list between them, if it's split.
}
  claim gaps.is_rising(@numbers), @numbers.size <= @allowance

// Whether the leaf lists every string that passes through its square, and only ones that exist.
pub spec fn Leaf.lists_its_strings(self, strings: [Segment], grid: Grid) -> Bool {
  opaque

  (every number in @numbers { number < strings.size }) and every number, string in strings {
    every spot: Spot {
      if grid.covers(@square, spot) and passes_through(string, spot) { is_listed(@numbers, number) }
    }
  }
}

pub spec fn is_listed(numbers: [u32], number: Int) -> Bool {
  any listed in numbers { listed == number }
}

// These ranges are wide enough for any list of strings, and narrow enough that working out the size
// of its index can't overflow.
pub type StringCount = Int where 0 <= it <= 1 << 48
pub type SquareCount = Int where 0 <= it < 1 << 40
pub type BitCount = Int where 0 <= it < 1 << 49

// What the size of an index depends on, apart from its strings.
pub data Totals { square_count: SquareCount, depth: Depth, list_bits: BitCount }

// Whether the header's 32-bit fields can hold these.
pub spec fn Totals.fit_a_header(self) -> Bool { @square_count < 1 << 32 and @list_bits < 1 << 32 }

// The totals of a tree in which no square is split.
pub fn Totals.of_one_square(string_count: StringCount) -> Totals {
  Totals { square_count: 1, depth: 0, list_bits: gaps.size_of_all(string_count) }
}

// The leaves are in order of their keys, and cover the grid exactly once.
pub data Tree { leaves: List<Leaf>, totals: Totals }

pub spec fn Tree.is_right_for(self, strings: [Segment], grid: Grid) -> Bool {
  @totals.square_count == @leaves.size
    and @totals.list_bits == list_bits_of(@leaves)
    and @totals.list_bits >= strings.size
    and @totals.depth <= grid.level
    and tile_the_keys(@leaves, @totals.depth)
    and every leaf in @leaves {
      leaf.square.depth <= @totals.depth and leaf.lists_its_strings(strings, grid)
    }
}

// Each square starts where the one before it ends, from the first key to the last.
pub spec fn tile_the_keys(leaves: [Leaf], depth: Depth) -> Bool {
  leaves.size > 0
    and leaves[0].square.first_key(depth) == 0
    and leaves[leaves.size - 1].square.end_key(depth) == 1 << (2 * depth)
    and every i in 1..leaves.size {
      leaves[i - 1].square.end_key(depth) == leaves[i].square.first_key(depth)
    }
}

// Splits squares until none is crowded, or no more splits fit. The fullest go first, so that a
// tight budget is spent where it saves the most.
pub fn grow(strings: [Segment], grid: Grid, fits: fn(Totals) -> Bool) -> Tree {
  proved require every string in strings { grid.holds(string) }

  // This says that `Totals.of_one_square(strings.size)` fits a header, without the call, which an
  // importer couldn't use (see the top of harborlines.stet).
  proved require gaps.prefix_bits + strings.size < 1 << 32
  claim never panics
  claim terminates
  claim result.is_right_for(strings, grid)
  claim listings_of(result.leaves) <= listings_per_string * strings.size
  claim result.totals.fit_a_header()
  claim result.totals == Totals.of_one_square(strings.size) or fits(result.totals)

  root = Leaf {
    square: whole_harbor,
    numbers: List.filled_by(strings.size, i => u32(i)),
    allowance: listings_per_string * strings.size,
  }

  proof if strings.size > 0 { gaps.all_the_numbers_take_a_bit_each(root.numbers) }
  var totals = Totals.of_one_square(strings.size)
  var waiting = Heap.of([root], is_fuller), leaves = List<Leaf>()
  while waiting.pop(is_fuller) is some(leaf) {
    decreases work_left(waiting.items())
    invariant totals.fit_a_header(), totals == Totals.of_one_square(strings.size) or fits(totals)
    invariant totals.square_count == waiting.size + leaves.size, totals.depth <= grid.level
    invariant totals.list_bits == list_bits_of(waiting.items()) + list_bits_of(leaves)
    invariant allowance_of(waiting.items()) + allowance_of(leaves)
      <= listings_per_string * strings.size
    invariant every each in waiting.items() {
      each.square.depth <= totals.depth and each.lists_its_strings(strings, grid)
    }

    invariant every each in leaves {
      each.square.depth <= totals.depth and each.lists_its_strings(strings, grid)
    }

    invariant every depth in totals.depth..=depth_limit {
      every key in 0..1 << (2 * depth) {
        owners(waiting.items(), key, depth) + owners(leaves, key, depth) == 1
      }
    }

    if is_crowded(leaf, strings, grid) and split(leaf, strings, grid) is some(quarters) {
      grown = totals.after_split(leaf, quarters)

      // `build`'s budget already implies this. But to rely on that, a precondition would have to
      // call `fits`, which an importer couldn't use (see the top of harborlines.stet).
      fits_a_header = grown.square_count < 1 << 32 and grown.list_bits < 1 << 32
      if fits_a_header and fits(grown) {
        totals = grown
        spec before = waiting.items()
        spec added = quarters
        for done, quarter in take quarters {
          invariant is_permutation(waiting.items(), before + added[..done])

          waiting.push(quarter, is_fuller)
        }

        prove every depth in totals.depth..=depth_limit {
          every key in 0..1 << (2 * depth) {
            owners(waiting.items(), key, depth) + owners(leaves, key, depth) == 1
          }
        } by {
          quarters_share_out_keys(added, leaf.square, key, depth)
        }

        proof quarters_are_less_work(added, leaf.square)
        continue
      }
    }

    leaves.push(leaf)
  }

  // The order of keys is the same at any depth, and every square has a key at this one.
  leaves.sort_by_int(leaf => leaf.square.key(depth_limit))
  proof lists_keep_their_allowance(leaves)
  proof sorted_leaves_tile(leaves, totals.depth)
  proof every_string_takes_a_bit(leaves, strings, grid, totals.depth)
  Tree { leaves, totals }
}

fn is_fuller(a: Leaf, b: Leaf) -> Bool { a.numbers.size > b.numbers.size }

// Strings that are much longer than the square don't count. A split would copy them into about two
// quarters each, and could go on for a very long time without parting those that lie together.
fn is_crowded(leaf: Leaf, strings: [Segment], grid: Grid) -> Bool {
  proved require leaf.lists_its_strings(strings, grid), leaf.square.depth <= grid.level
  claim never panics
  claim if result { grid.can_split(leaf.square) }

  if leaf.square.depth == grid.deepest() { return false }
  longest = 2 * grid.side(leaf.square)
  leaf.numbers.count(number => strings[number].extent() <= longest) > crowd_limit
}

// Returns none if the quarters would list more than the leaf's allowance. Otherwise they share it
// by their sizes, so that a busy part of the harbor uses up only its own share.
fn split(leaf: Leaf, strings: [Segment], grid: Grid) -> List<Leaf>? {
  proved require leaf.lists_its_strings(strings, grid), grid.can_split(leaf.square)
  claim never panics
  claim if result is some(quarters) {
    are_quarters(quarters, leaf.square) and allowance_of(quarters) <= leaf.allowance
  }

  claim if result is some(quarters) {
    every quarter in quarters {
      quarter.numbers.size <= leaf.numbers.size and quarter.lists_its_strings(strings, grid)
    }
  }

  var quarters = List.filled_by(4, which => leaf.quarter(which, strings, grid))
  listings = quarters.sum(quarter => quarter.numbers.size)
  if listings > leaf.allowance { return none }
  for which in 0..4 {
    quarters[which].allowance = share_of(leaf.allowance, quarters[which].numbers.size, listings)
  }

  proof shares_add_up(quarters, leaf.allowance)
  quarters
}

// As much of the allowance as `size` is of `total`, rounded down.
fn share_of(allowance: Size, size: Size, total: Size) -> Size {
  proved require size <= total <= allowance
  claim never panics
  claim size <= result, is_within_share(result, allowance, size, total)

  if size == 0 { 0 } else { allowance.mul_div(size, total, :floor) else never }
}

fn Leaf.quarter(self, which: Int, strings: [Segment], grid: Grid) -> Leaf {
  proved require 0 <= which < 4, @lists_its_strings(strings, grid), grid.can_split(@square)
  claim never panics
  claim result.square.depth == @square.depth + 1, result.square.path() == 4 * @square.path() + which
  claim result.lists_its_strings(strings, grid), result.numbers.size <= @numbers.size

  square = @square.quarter(which)
  prove every spot: Spot {
    if grid.covers(square, spot) { grid.covers(@square, spot) }
  } by {
    quarter_is_covered(grid, @square, square, spot)
  }

  numbers = @numbers.filter(number => grid.touches(square, strings[number]))
  prove every number in @numbers {
    every spot: Spot {
      if grid.covers(square, spot) and passes_through(strings[number], spot) {
        grid.touches(square, strings[number]) and is_listed(numbers, number)
      }
    }
  }

  Leaf { square, allowance: numbers.size, numbers }
}

fn Totals.after_split(self, leaf: Leaf, quarters: [Leaf]) -> Totals {
  proved require @fit_a_header(),
    gaps.size_of(leaf.numbers) <= @list_bits,
    leaf.square.depth < depth_limit
  proved require quarters.size == 4,
    every quarter in quarters { quarter.numbers.size <= leaf.numbers.size }
  claim never panics
  claim result.list_bits == @list_bits + list_bits_of(quarters) - gaps.size_of(leaf.numbers)

  added_bits = quarters.sum(quarter => gaps.size_in_bits(quarter.numbers))
  Totals {
    square_count: @square_count + 3,
    depth: max(@depth, leaf.square.depth + 1),
    list_bits: @list_bits + added_bits - gaps.size_in_bits(leaf.numbers),
  }
}
