// How a suggestion lies from the string that was proposed.
import harborlines { Move, Segment, Shift }
import random
import ./plain
import ./samples { all_waters, every_segment, highest, lowest, trap }
import ./searches { advice }

test "a distance of 0 is unmoved only if the string stays where it is" {
  string = Segment(12, 0, 12, 100)
  expect advice([string], string, 5, 0, spacing: 10)
    == (0, Segment(10, 0, 10, 100), Move { east: -2, north: 0, side: :port })
  expect advice([], string, 5, 0) == (0, string, Move { east: 0, north: 0, side: :unmoved })
}

test "a distance to port can be a move to starboard" {
  expect advice([Segment(0, 0, 400, 100)], Segment(-49, 30, 351, 130), 5, 50, spacing: 100)
    == (-10, Segment(-100, 0, 300, 100), Move { east: -51, north: -30, side: :starboard })
}

test "a move astern is along the string's own line" {
  expect advice([Segment(-10, 102, 10, 102)], Segment(0, 4, 0, 104), 5, 0, spacing: 10)
    == (0, Segment(0, 0, 0, 100), Move { east: 0, north: -4, side: :along })
}

test "a move ahead is along the string's own line, even on a slant" {
  expect advice([], Segment(7, 6, 67, 86), 5, 0, spacing: 10)
    == (0, Segment(10, 10, 70, 90), Move { east: 3, north: 4, side: :along })
}

test "a hair to port is to port" {
  proposed = Segment(-2_000_000_001, -2_000_000_001, 2_000_000_000, 1_999_999_999)
  expect advice([], proposed, 5, 0, spacing: 10)?.2 == Move { east: 1, north: 1, side: :port }
}

test "a single trap heads north" {
  expect advice([], trap(-3, 4), 5, 0, spacing: 10)?.2
    == Move { east: 3, north: -4, side: :starboard }
  expect advice([], trap(3, -4), 5, 0, spacing: 10)?.2 == Move { east: -3, north: 4, side: :port }
  expect advice([], trap(0, 4), 5, 0, spacing: 10)?.2 == Move { east: 0, north: -4, side: :along }
}

fn expect_plain_move(proposed: Segment, string: Segment) {
  move = Shift { distance: 0, string }.move_from(proposed)
  expect string.end.x == proposed.end.x + move.east
  expect string.end.y == proposed.end.y + move.north
  expect move.side.name == plain.side(proposed, string)
}

test "a move is exact from one end of the range to the other" {
  strings = every_segment([lowest, lowest + 1, 0, highest - 1, highest])
  for proposed in strings {
    for string in strings {
      if Int(string.end.x) - string.start.x == Int(proposed.end.x) - proposed.start.x
          and Int(string.end.y) - string.start.y == Int(proposed.end.y) - proposed.start.y {
        expect_plain_move(proposed, string)
      }
    }
  }
}

test "any suggestion's move agrees with a plain version" (seed: Int) {
  var rng = random.new(seed)
  for waters in all_waters {
    strings = waters.draw_many(20, edit rng)
    for proposed in strings[..3] + waters.draw_many(3, edit rng) {
      spacing = rng.between(1, [1, 4, 30, 1_000_000][rng.below(4)])
      (_, string, _) = advice(strings, proposed, u32(rng.between(1, 9)), 50, spacing) else continue
      expect_plain_move(proposed, string)
    }
  }
}
