import random
import ../tests/plain
import ../tests/samples { Waters, every_segment, highest, lowest }

// The gap, if the two are too close when b has this berth and a has none.
fn gap_within(a: Segment, b: Segment, berth: Berth) -> Int? {
  theirs = Gear { string: a }
  mine = Gear { string: b, berth }
  if theirs.is_too_close(mine) { gap_between(theirs, mine) } else { none }
}

fn expect_plain_answer(a: Gear, b: Gear) {
  expect a.is_too_close(b) == plain.are_too_close(a, b)
  if a.is_too_close(b) { expect gap_between(a, b) == plain.gap(a.string, b.string) }
}

test "a distance that equals the berths is too close, beside a string or past its end" {
  string = Segment(0, 0, 100, 0)
  near = each(Segment(0, 5, 100, 5), Segment(103, 4, 103, 50), Segment(50, -5, 50, -5))
  expect gap_within(string, near, 5) == 5
  expect gap_within(string, near, 4) is none
}

test "a gap is rounded down, but a distance isn't rounded to decide" {
  expect gap_within(Segment(0, 0, 100, 0), Segment(104, 4, 104, 50), 5) is none
  expect gap_within(Segment(0, 0, 100, 0), Segment(104, 4, 104, 50), 6) == 5
  expect gap_within(Segment(0, 0, 100, 100), Segment(51, 50, 60, 50), 0) is none
  expect gap_within(Segment(0, 0, 100, 100), Segment(51, 50, 60, 50), 1) == 0
}

test "strings that cross are too close, however far apart their ends are" {
  expect gap_within(Segment(lowest, 0, highest, 0), Segment(0, lowest, 0, highest), 0) == 0
}

test "the widest berths are exact beside the longest string" {
  // Its sides are 3 and 4 times a billion, and the trap is two million from its middle.
  theirs = Gear {
    string: Segment(-1_500_000_000, -2_000_000_000, 1_500_000_000, 2_000_000_000),
    berth: widest_berth,
  }

  trap = Segment(1_600_000, -1_200_000, 1_600_000, -1_200_000)
  expect theirs.is_too_close(Gear { string: trap, berth: widest_berth })
  expect gap_between(theirs, Gear { string: trap, berth: widest_berth }) == 2_000_000
  expect not theirs.is_too_close(Gear { string: trap, berth: widest_berth - 1 })
}

test "every pair on a small grid, and at the ends of the range, agrees with the plain version" {
  segments = every_segment(each([i32(-1), 0, 3], [lowest, lowest + 1, highest]))
  for a in segments {
    for b in segments {
      expect Gear { string: a }.is_too_close(Gear { string: b }) == a.crosses(b)
      for berth in [1, 2, 3, 4, 5, widest_berth] {
        expect_plain_answer(Gear { string: a }, Gear { string: b, berth })
      }
    }
  }
}

test "at every scale, berths just short of the distance miss and the next ones don't" (seed: Int) {
  var rng = random.new(seed)
  for bits in 1..=30 {
    a = Waters { low: -(1 << bits), high: 1 << bits, longest: 2 << bits }.draw(edit rng)

    // The other starts near some point of the first, and runs off anywhere.
    eighths = rng.between(0, 8)
    off = 1 << rng.below(min(bits, 20))
    x = a.start.x + a.dx() * eighths / 8 + rng.between(-off, off)
    y = a.start.y + a.dy() * eighths / 8 + rng.between(-off, off)
    b = Segment(
      i32(x),
      i32(y),
      i32(rng.between(lowest, highest)),
      i32(rng.between(lowest, highest)),
    )
    gap = plain.gap(a, b)
    for reach in max(gap - 1, 0)..=gap + 1 {
      share = rng.between(0, reach)
      expect_plain_answer(
        Gear { string: a, berth: share },
        Gear { string: b, berth: reach - share },
      )
    }
  }
}

test "any pair agrees with the plain version" (a: Gear, b: Gear) { expect_plain_answer(a, b) }
