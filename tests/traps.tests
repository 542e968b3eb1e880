// Where a single trap goes, which is any of four ways.
import harborlines { Gear, Move, Segment, Shift, build, build_with_berths }
import random
import ./charts { roomy }
import ./samples { Waters, highest, lowest, trap }
import ./searches { advice, expect_plain_shifts }

const tideway = Segment(-1000, 0, 1000, 0)

test "a trap on a string that runs east and west goes north, or else south" {
  expect advice([tideway], trap(0, 0), 5, 500)
    == (5, trap(0, 5), Move { east: 0, north: 5, side: :along })
  expect advice([tideway], trap(0, 0), 5, 4) is none
  expect advice([tideway, Segment(-1000, 5, 1000, 5)], trap(0, 0), 5, 500)
    == (-5, trap(0, -5), Move { east: 0, north: -5, side: :along })
}

test "a trap with a berth goes farther north" {
  shift = build([tideway], roomy).find_shift_with_berth(trap(0, 0), 7, 5, 500)
  expect shift?.distance == 10 and shift?.string == trap(0, 10)
}

test "at each step, a trap tries east, west and then north" {
  (recorded, distance, place) = each(
    (trap(0, 0), 5, trap(5, 0)),
    (Segment(0, 0, 1000, 0), -5, trap(-5, 0)),
    (Segment(-7, 0, 7, 0), 5, trap(0, 5)),
  )

  found = advice([recorded], trap(0, 0), 5, 20)
  expect found?.0 == distance and found?.1 == place
}

test "a trap that goes north goes on to its mark" {
  expect advice([tideway], trap(3, 2), 2, 10, spacing: 10)
    == (4, trap(0, 10), Move { east: -3, north: 8, side: :port })
}

test "a trap in the corner of the range goes south" {
  recorded = Segment(2_147_483_000, highest, highest, highest)
  expect advice([recorded], trap(highest, highest), 5, 20)
    == (-5, trap(highest, 2_147_483_642), Move { east: 0, north: -5, side: :along })
}

test "a trap's longest step takes it from one end of the range to the other" {
  southern_edge = Segment(lowest, lowest, highest, lowest)
  expect advice([southern_edge], trap(lowest, lowest), 4_294_967_295, 4_294_967_295)
    == (4_294_967_295, trap(lowest, highest), Move { east: 0, north: 4_294_967_295, side: :along })
}

test "a trap goes to a farther mark if it has to keep two berths" {
  chart = build_with_berths([Gear { string: tideway, berth: 12 }], roomy)
  mine = trap(3, -2)
  kept = chart.find_shift_with_berth(mine, 3, 5, 50, spacing: 10)
  expect kept == Shift { distance: -15, string: trap(0, -20) }
  expect kept?.move_from(mine) == Move { east: -3, north: -18, side: :port }

  clear = chart.find_clear_shift(mine, 5, 50, spacing: 10)
  expect clear == Shift { distance: -5, string: trap(0, -10) }
  expect clear?.move_from(mine) == Move { east: -3, north: -8, side: :port }
}

test "a trap goes to the first of its places that's free, and there's one if any is" (seed: Int) {
  var rng = random.new(seed)
  for low in [-6, lowest, highest - 12] {
    // The strings run east and west or north and south, so a trap often lies along one.
    waters = Waters { low, high: low + 12, longest: 12 }
    shared = waters.draw_many(rng.below(25), edit rng).map(drawn => {
      Segment { start, end } = drawn
      string = if rng.below(3) == 0 {
        Segment(start.x, start.y, start.x, end.y)
      } else {
        Segment(start.x, start.y, end.x, start.y)
      }

      Gear { string, berth: rng.below(2) }
    })

    chart = build_with_berths(shared, roomy)
    for mine in Waters { ..waters, longest: 0 }.draw_many(8, edit rng) {
      step = rng.between(1, 4)
      limit = rng.below(20)
      spacing = [1, 1, 2, 5][rng.below(4)]
      berth = rng.below(3)
      expect_plain_shifts(chart, shared, Gear { string: mine, berth }, step, limit, spacing)
    }
  }
}
