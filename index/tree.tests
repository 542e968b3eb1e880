import random
import ../tests/samples { Waters, all_waters, highest, lowest }

fn grown(strings: [Segment], max_squares: Int = 1_000_000) -> Tree {
  grow(strings, Grid.around(strings), totals => totals.square_count <= max_squares)
}

test "the leaves cover the grid in key order, and each lists just the strings that touch it" (
  seed: Int,
) {
  var rng = random.new(seed)
  for waters in all_waters {
    strings = waters.draw_many(rng.below(300), edit rng)
    grid = Grid.around(strings)
    tree = grown(strings, max_squares: rng.between(1, 60))
    var next_key = 0
    for leaf in tree.leaves {
      expect leaf.square.key(tree.totals.depth) == next_key
      next_key += leaf.square.key_count(tree.totals.depth)
      for number, string in strings {
        expect leaf.numbers.has(u32(number)) == grid.touches(leaf.square, string)
      }
    }

    expect next_key == 4.pow(tree.totals.depth)
    expect tree.totals.square_count == tree.leaves.size
    expect tree.totals.list_bits == tree.leaves.sum(leaf => gaps.size_in_bits(leaf.numbers))
  }
}

test "a square is split only once it's crowded" {
  traps = List.filled_by(crowd_limit + 1, i => Segment(i32(i), 0, i32(i), 0))
  expect grown(traps[1..]).leaves.size == 1
  expect grown(traps).leaves.size > 1
}

test "a tight budget is spent on the fullest square" {
  var rng = random.new(1)
  southwest = Waters { low: 0, high: 400, longest: 9 }.draw_many(50, edit rng)
  northeast = Waters { low: 600, high: 1000, longest: 9 }.draw_many(100, edit rng)
  tree = grown(southwest + northeast, max_squares: 7)
  expect tree.leaves.map(leaf => leaf.square.depth) == [1, 1, 1, 2, 2, 2, 2]
}

test "strings that no split could part don't make a large tree" {
  expect grown(List.filled(500, Segment(0, 0, 1_000_000, 700_000))).leaves.size < 100

  on_one_spot =
    grown(List.filled(500, Segment(7, 7, 7, 7)) + [Segment(lowest, lowest, highest, lowest)])
  expect on_one_spot.totals.depth == 28 and on_one_spot.leaves.size < 400
}

test "a busy channel doesn't stop the rest of the harbor from being split" {
  var rng = random.new(1)
  channel = List.filled(1000, Segment(0, 0, 1_000_000, 0))
    + List.filled_by(4000, i => Segment(i32(250 * i), 1, i32(250 * i), 1))
  bay = Waters { low: 600_000, high: 1_000_000, longest: 9_000 }.draw_many(900, edit rng)
  tree = grown(channel + bay)
  expect tree.leaves.sum(leaf => leaf.numbers.size) <= 16 * (channel.size + bay.size)
  for leaf in tree.leaves {
    expect leaf.numbers.count(number => number >= channel.size) <= crowd_limit
  }
}
