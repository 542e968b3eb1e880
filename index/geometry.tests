import ../tests/plain
import ../tests/samples { every_segment, highest, lowest }

test "crossing, touching and overlapping all count" {
  string = Segment(0, 0, 10, 10)
  expect string.crosses(Segment(0, 1, 1, 0))  // They meet between whole numbers.
  expect string.crosses(Segment(5, 5, 9, 0))
  expect string.crosses(Segment(10, 10, 20, 0))
  expect string.crosses(Segment(8, 8, 15, 15))
  expect string.crosses(Segment(3, 3, 3, 3))
}

test "near misses don't count" {
  string = Segment(0, 0, 10, 10)
  expect not string.crosses(Segment(0, 1, 10, 11))
  expect not string.crosses(Segment(11, 11, 15, 15))
  expect not string.crosses(Segment(6, 5, 9, 0))
  expect not string.crosses(Segment(3, 4, 3, 4))
}

test "a miss by under a billionth of a unit is still a miss" {
  string = Segment(lowest, lowest, highest, highest - 1)
  expect not string.crosses(Segment(highest - 1, highest - 2, highest, lowest))
  expect string.crosses(Segment(highest - 1, highest - 1, highest, lowest))
}

test "every pair on a small grid, and at the ends of the range, agrees with the plain version" {
  segments = every_segment(each([i32(-1), 0, 1, 2], [lowest, lowest + 1, highest - 1, highest]))
  for a in segments {
    for b in segments { expect a.crosses(b) == plain.share_a_point(a, b) }
  }
}

test "any pair agrees with the plain version" (a: Segment, b: Segment) {
  expect a.crosses(b) == plain.share_a_point(a, b)
}
