// Decides which squares to split, and lists the strings in each.

import ./gaps
import ./geometry { Segment }
import ./grid { Depth, Grid, Square, whole_harbor }

// A square is split if it has more short strings than this. In bench/, a lower limit makes the
// index larger and queries no faster.
const crowd_limit = 32

// A square that isn't split, and the rising numbers of the strings that touch it.
pub data Leaf { square: Square, numbers: List<u32> }

// What the size of an index depends on, apart from its strings.
pub data Totals { square_count: Int, depth: Depth, list_bits: Int }

// The leaves are in order of their keys, and cover the grid exactly once.
pub data Tree { leaves: List<Leaf>, totals: Totals }

// Splits squares until none is crowded, or no more splits fit. The fullest go first, so that a
// tight budget is spent where it saves the most. If nothing fits, the tree is one square.
pub fn grow(strings: [Segment], grid: Grid, fits: fn(Totals) -> Bool) -> Tree {
  root = Leaf { square: whole_harbor, numbers: List.filled_by(strings.size, i => u32(i)) }
  var totals = Totals { square_count: 1, depth: 0, list_bits: gaps.size_in_bits(root.numbers) }
  var waiting = Heap.of([root], is_fuller), leaves = List<Leaf>()
  while waiting.pop(is_fuller) is some(leaf) {
    if is_crowded(leaf, strings, grid) {
      quarters = split(leaf, strings, grid)
      grown = totals.after_split(leaf, quarters)
      if fits(grown) {
        totals = grown
        for quarter in take quarters { waiting.push(quarter, is_fuller) }
        continue
      }
    }

    leaves.push(leaf)
  }

  leaves.sort_by_int(leaf => leaf.square.key(totals.depth))
  Tree { leaves, totals }
}

fn is_fuller(a: Leaf, b: Leaf) -> Bool { a.numbers.size > b.numbers.size }

// Strings that are much longer than the square don't count. A split would copy them into about two
// quarters each, and could go on for a very long time without parting those that lie together.
fn is_crowded(leaf: Leaf, strings: [Segment], grid: Grid) -> Bool {
  if leaf.square.depth == grid.deepest() { return false }
  longest = 2 * grid.side(leaf.square)
  leaf.numbers.count(number => strings[number].extent() <= longest) > crowd_limit
}

fn split(leaf: Leaf, strings: [Segment], grid: Grid) -> List<Leaf> {
  List.filled_by(4, which => {
    square = leaf.square.quarter(which)
    Leaf { square, numbers: leaf.numbers.filter(number => grid.touches(square, strings[number])) }
  })
}

fn Totals.after_split(self, leaf: Leaf, quarters: [Leaf]) -> Totals {
  added_bits = quarters.sum(quarter => gaps.size_in_bits(quarter.numbers))
  Totals {
    square_count: @square_count + 3,
    depth: max(@depth, leaf.square.depth + 1),
    list_bits: @list_bits + added_bits - gaps.size_in_bits(leaf.numbers),
  }
}
