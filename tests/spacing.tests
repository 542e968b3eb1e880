import harborlines { Chart, Gear, Segment, Shift, build, build_with_berths }
import random
import ./charts { roomy }
import ./samples { Waters, all_waters, highest, lowest, trap }
import ./searches { expect_plain_shifts, suggestion }

const across_both = Segment(93, -13, 93, 47)

fn two_strings() -> Chart {
  shared = [
    Gear { string: Segment(0, 0, 100, 0) },
    Gear { string: Segment(0, 20, 100, 20), berth: 10 },
  ]
  build_with_berths(shared, roomy)
}

test "a suggestion starts on round figures, if they're asked for" {
  chart = two_strings()
  expect chart.find_clear_shift(across_both, 15, 50, spacing: 10)
    == Shift { distance: 15, string: Segment(110, -10, 110, 50) }

  as_before = Shift { distance: 15, string: Segment(108, -13, 108, 47) }
  expect chart.find_clear_shift(across_both, 15, 50) == as_before
  expect chart.find_clear_shift(across_both, 15, 50, spacing: 1) == as_before
}

test "a suggestion with a berth starts on round figures" {
  chart = two_strings()
  expect chart.find_shift_with_berth(across_both, 5, 15, 50, spacing: 10)
    == Shift { distance: 30, string: Segment(120, -10, 120, 50) }
  expect chart.find_shift_with_berth(across_both, 5, 15, 25, spacing: 10) is none
}

test "a string that's already clear goes to its mark" {
  expect suggestion([], Segment(14, 26, 54, 56), 5, 0, spacing: 10)
    == Shift { distance: 0, string: Segment(10, 30, 50, 60) }
}

test "halves go east and north, even below 0" {
  expect suggestion([], trap(15, -15), 5, 0, spacing: 10)?.string == trap(20, -10)
  expect suggestion([], trap(-16, -14), 5, 0, spacing: 10)?.string == trap(-20, -10)
  expect suggestion([], trap(4, -5), 5, 0, spacing: 3)?.string == trap(3, -6)
  expect suggestion([], trap(-500_000, 499_999), 5, 0, spacing: 1_000_000)?.string == trap(0, 0)
}

test "a shift to port goes to its mark" {
  diagonal = Segment(0, 0, 100, 100)
  chart = build([diagonal, Segment(60, 0, 60, 30)], roomy)
  to_port = Shift { distance: -30, string: Segment(-20, 20, 80, 120) }
  expect chart.find_clear_shift(diagonal, 30, 30, spacing: 10) == to_port
  expect chart.find_shift_with_berth(diagonal, 5, 30, 30, spacing: 10) == to_port
}

test "a mark that's out of range is skipped" {
  expect suggestion([], trap(2_147_483_646, 0), 5, 20, spacing: 10)
    == Shift { distance: -5, string: trap(2_147_483_640, 0) }
  expect suggestion([], trap(2_147_483_646, 0), 5, 0, spacing: 10) is none
}

test "a place is skipped if only its far end would leave the range on the way to the mark" {
  expect suggestion([], Segment(6, 0, highest, 0), 5, 20, spacing: 10) is none
  expect suggestion([], Segment(0, 4, 0, lowest), 5, 20, spacing: 10) is none
}

test "a shift that's out of range is skipped, though its mark is in range" {
  // The last mark is at 2,147,000,000, and the shift to starboard is nearer to it than to the next.
  expect suggestion(
    [trap(2_146_000_000, 0)],
    trap(2_146_490_000, 0),
    1_000_000,
    1_000_000,
    spacing: 1_000_000,
  ) == Shift { distance: -1_000_000, string: trap(2_145_000_000, 0) }
}

test "the search goes on past places whose marks are out of range on both sides" {
  expect suggestion([], trap(highest - 1, 0), 1, 20, spacing: 10)
    == Shift { distance: -2, string: trap(2_147_483_640, 0) }
  expect suggestion([], trap(highest, 0), 1, 20, spacing: 10)
    == Shift { distance: -3, string: trap(2_147_483_640, 0) }
}

test "a place that's clear is passed over if its mark isn't" {
  recorded = [Segment(10, 0, 10, 100)]
  proposed = Segment(12, 0, 12, 100)
  expect suggestion(recorded, proposed, 2, 10, spacing: 10)
    == Shift { distance: 4, string: Segment(20, 0, 20, 100) }
  expect suggestion(recorded, proposed, 2, 2, spacing: 10) is none
}

test "a place that keeps its berth is passed over if its mark doesn't" {
  chart = build([Segment(0, 0, 0, 100)], roomy)
  proposed = Segment(14, 0, 14, 100)
  expect chart.keeps_berth(proposed, 10)
  expect chart.find_shift_with_berth(proposed, 10, 1, 10, spacing: 10)
    == Shift { distance: 1, string: Segment(20, 0, 20, 100) }
}

test "a place that's blocked is suggested if its mark is clear" {
  proposed = Segment(12, 0, 12, 100)
  expect suggestion([proposed], proposed, 5, 0, spacing: 10)
    == Shift { distance: 0, string: Segment(10, 0, 10, 100) }
}

test "a suggestion is the first place that's clear on its mark, and there's one if any is" (
  seed: Int,
) {
  var rng = random.new(seed)
  for waters in all_waters[..] + [Waters { low: lowest, high: lowest + 100, longest: 9 }] {
    shared = waters.draw_gear(rng.below(100), edit rng)
    chart = build_with_berths(shared, roomy)
    for mine in waters.draw_gear(3, edit rng) {
      step = rng.between(1, 9)
      limit = rng.below(10 * step)
      spacing = rng.between(1, [4, 30, 1_000_000][rng.below(3)])
      expect_plain_shifts(chart, shared, mine, step, limit, spacing)
    }
  }
}
