import harborlines { Berth, Chart, Gear, Segment, TooLarge, build, build_with_berths, load }
import random
import ./charts { least_room, roomy }
import ./plain
import ./samples { Waters, all_waters, highest, lowest, trap }

// Each neighbor's number, its gap and whether it crosses.
fn report(chart: Chart, proposed: Segment, berth: Berth) -> List<(Int, Int, Bool)> {
  neighbors = chart.too_close(proposed, berth)
  expect chart.keeps_berth(proposed, berth) == neighbors.is_empty()
  neighbors.map(neighbor => (Int(neighbor.number), neighbor.gap, neighbor.crosses))
}

test "berths add up, and the questions about crossing ignore them" {
  chart = build_with_berths([Gear { string: Segment(0, 0, 100, 0), berth: 3 }], roomy)
  proposed = Segment(0, 5, 100, 5)
  expect report(chart, proposed, 2) == [(0, 5, false)]
  expect report(chart, proposed, 1) == []
  expect chart.crossings(proposed) == [] and chart.is_clear(proposed)
}

test "identical strings keep their own berths" {
  shared = [0, 9, 4].map(berth => Gear { string: Segment(0, 0, 100, 0), berth })
  expect report(build_with_berths(shared, roomy), Segment(0, 6, 100, 6), 2)
    == [(1, 6, false), (2, 6, false)]
}

test "ends are round" {
  chart = build([Segment(0, 0, 100, 0)], roomy)
  expect report(chart, Segment(103, 4, 103, 50), 5) == [(0, 5, false)]
  expect report(chart, Segment(104, 4, 104, 50), 5) == []
  expect report(chart, Segment(104, 4, 104, 50), 6) == [(0, 5, false)]
}

test "crossings come first, then smaller gaps, then lower numbers" {
  shared = [
    Gear { string: trap(0, 8), berth: 1 },
    Gear { string: trap(0, 7) },
    Gear { string: trap(0, 6) },
    Gear { string: Segment(51, 50, 60, 50) },
    Gear { string: Segment(100, 100, 120, 100) },
    Gear { string: Segment(0, 50, 50, 0) },
    Gear { string: trap(0, 9) },
  ]

  expect report(build_with_berths(shared, roomy), Segment(0, 0, 100, 100), 5)
    == [(4, 0, true), (5, 0, true), (3, 0, false), (1, 4, false), (2, 4, false), (0, 5, false)]
}

test "it's exact far out" {
  chart = build([Segment(-2_000_000_000, 0, 2_000_000_000, 1)], roomy)
  expect report(chart, trap(-2_000_000_000, 1_000_000), 1_000_000) == [(0, 999_999, false)]
  expect report(chart, trap(2_000_000_000, 1_000_001), 1_000_000) == [(0, 1_000_000, false)]
  expect report(chart, trap(1_999_999_999, 1_000_001), 1_000_000) == []
}

test "a wide berth reaches far, in any room and after loading" {
  shared = List.filled_by(1600, i => Gear {
    string: trap(i32(10 * (i % 40)), i32(10 * (i / 40))),
    berth: if i == 0 { 1000 } else { 0 },
  })

  least = least_room(room => build_with_berths(shared, room))
  expect build_with_berths(shared, least - 1) fails TooLarge { needed: least, allowed: least - 1 }
  built = build_with_berths(shared, each(roomy, least))
  for chart in [load(built.bytes()), built] {
    expect report(chart, trap(600, 800), 0) == [(0, 1000, false)]
    expect report(chart, trap(-600, -800), 0) == [(0, 1000, false)]
    expect report(chart, trap(601, 800), 0) == []
    expect report(chart, trap(385, 385), 8)
      == [(1558, 7, false), (1559, 7, false), (1598, 7, false), (1599, 7, false), (0, 544, false)]
  }
}

test "an empty harbor is too close to nothing" {
  expect report(build_with_berths([], roomy), trap(0, 0), 1_000_000) == []
}

test "a berth reaches across the edges of the smallest squares, and in from outside the harbor" {
  // There are enough copies to split squares down to a side of 1, and too many to set apart.
  berth = each(0, 1, 2)
  var shared = List<Gear>()
  for string in [Segment(0, 0, 1, 1), Segment(7, 6, 6, 7), trap(4, 3), trap(0, 7)] {
    shared.grow_by(33, Gear { string, berth })
  }

  chart = build_with_berths(shared, roomy)
  expect chart.square_count() > 30
  for x in -5..13 {
    for y in -5..13 {
      mine = Gear { string: trap(i32(x), i32(y)), berth: 2 }
      expect report(chart, mine.string, mine.berth) == plain.too_close(shared, mine)
    }
  }
}

test "a report agrees with testing every string, whatever the budget" (seed: Int) {
  var rng = random.new(seed)
  for waters in all_waters {
    shared = waters.draw_gear(rng.below(400), edit rng)
    full = load(build_with_berths(shared, roomy).bytes())
    least = least_room(room => build_with_berths(shared, room))
    tight = build_with_berths(shared, rng.between(least, full.bytes().size))
    wider = Waters {
      low: max(waters.low - waters.longest, lowest),
      high: min(waters.high + waters.longest, highest),
      longest: waters.longest >> rng.below(4),
    }

    for mine in wider.draw_gear(5, edit rng) {
      expected = plain.too_close(shared, mine)
      expect report(full, mine.string, mine.berth) == expected
      expect report(tight, mine.string, mine.berth) == expected
      expect full.crossings(mine.string)
        == plain.crossings(shared.map(each => each.string), mine.string)
    }
  }
}

test "with no berths, the strings that are too close are those that cross" (seed: Int) {
  var rng = random.new(seed)
  waters = all_waters[rng.below(all_waters.size)]
  chart = build(waters.draw_many(300, edit rng), roomy)
  for proposed in waters.draw_many(10, edit rng) {
    expect report(chart, proposed, 0)
      == chart.crossings(proposed).map(number => (Int(number), 0, true))
  }
}

test "any gear agrees with testing every string" (shared: List<Gear>, mine: Gear) {
  chart = build_with_berths(shared, roomy)
  expect report(chart, mine.string, mine.berth) == plain.too_close(shared, mine)
}
