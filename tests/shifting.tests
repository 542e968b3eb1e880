import harborlines { Gear, Move, Segment, Shift, build, build_with_berths }
import random
import ./charts { roomy }
import ./plain
import ./samples { Waters, all_waters, highest, lowest }
import ./searches { advice, expect_plain_shifts, suggestion }

const northward = Segment(0, 0, 0, 100)

test "a string that's already clear stays where it is" {
  expect suggestion([Segment(1, 0, 1, 100)], northward, 5, 0)
    == Shift { distance: 0, string: northward }
}

test "the nearer side wins, and touching an end isn't clear" {
  shift = suggestion([Segment(-10, 50, 30, 50)], northward, 5, 100)
  expect shift == Shift { distance: -15, string: Segment(-15, 0, -15, 100) }
}

test "a tie goes to starboard, whichever way the string heads" {
  across = [Segment(-7, 50, 7, 50)]
  expect suggestion(across, northward, 10, 10)?.string == Segment(10, 0, 10, 100)
  expect suggestion(across, Segment(0, 100, 0, 0), 10, 10)?.string == Segment(-10, 100, -10, 0)
  expect suggestion(across, Segment(0, 50, 0, 50), 10, 10)?.string == Segment(10, 50, 10, 50)
}

test "a shift may go as far as max_distance, and no farther" {
  across = [Segment(-25, 50, 25, 50)]
  expect suggestion(across, northward, 10, 30)?.distance == 30
  expect suggestion(across, northward, 10, 29) is none
  expect suggestion(across, northward, 31, 30) is none
}

test "a step can pass over a gap that's narrower than itself" {
  either_side = [Segment(-100, 50, 6, 50), Segment(9, 50, 100, 50)]
  expect advice(either_side, northward, 5, 50) is none
  expect advice(either_side, northward, 1, 50)
    == (7, Segment(7, 0, 7, 100), Move { east: 7, north: 0, side: :starboard })
}

test "a slanted string moves at right angles to itself" {
  slanted = Segment(0, 0, 30, 40)
  expect suggestion([slanted], slanted, 10, 10)?.string == Segment(8, -6, 38, 34)
  expect suggestion([slanted], slanted, 1, 10)?.string == Segment(1, -1, 31, 39)
}

test "a shift never leaves the range of coordinates" {
  on_the_edge = Segment(highest, 0, highest, 9)
  expect suggestion([on_the_edge], on_the_edge, 1, 5)?.distance == -1
  expect suggestion([on_the_edge], on_the_edge, 0xffff_ffff, 0xffff_ffff)?.string
    == Segment(lowest, 0, lowest, 9)

  corner_to_corner = Segment(lowest, lowest, highest, highest)
  expect suggestion([corner_to_corner], corner_to_corner, 1, 0xffff_ffff) is none
}

test "a suggestion is the nearest shift that crosses nothing, and there's one if any is clear" (
  seed: Int,
) {
  var rng = random.new(seed)
  for waters in all_waters {
    strings = waters.draw_many(rng.below(200), edit rng)
    shared = strings.map(string => Gear { string })
    chart = build(strings, roomy)
    for proposed in waters.draw_many(4, edit rng) {
      step = rng.between(1, 9)
      max_distance = rng.below(10 * step)
      expect_plain_shifts(chart, shared, Gear { string: proposed }, step, max_distance)
    }
  }
}

test "no suggestion crosses a recorded string, however far it goes" (seed: Int) {
  var rng = random.new(seed)
  for waters in all_waters {
    strings = waters.draw_many(300, edit rng)
    chart = build(strings, roomy)
    for proposed in strings[..5] {
      step = u32(rng.between(1, 4) * (waters.longest / 16 + 1))
      shift = chart.find_clear_shift(proposed, step, 0xffff_ffff) else continue
      expect plain.crossings(strings, shift.string) == []
    }
  }
}

// The plain version only reaches short distances, so this checks the long ones by trigonometry.
test "a shift of any size is at right angles, and within half a unit along each axis" (seed: Int) {
  var rng = random.new(seed)
  for bits in 0..30 {
    waters = Waters { low: -(1 << 29), high: 1 << 29, longest: 1 << rng.below(31) }
    proposed = waters.draw(edit rng)
    step = rng.between(2, 2 << bits)
    shift = suggestion([proposed], proposed, u32(step), u32(step))
      else panic("a string is clear of itself two units away")

    across = F64(proposed.end.x - proposed.start.x)
    up = F64(proposed.end.y - proposed.start.y)
    bearing = across.atan2(up)
    expect shift.distance == step
    expect (F64(shift.string.start.x - proposed.start.x) - F64(step) * bearing.cos()).abs()
      < 0.50001
    expect (F64(shift.string.start.y - proposed.start.y) + F64(step) * bearing.sin()).abs()
      < 0.50001
  }
}

test "a wider berth, mine or theirs, takes a longer shift" {
  proposed = Segment(90, -10, 90, 50)
  southern = Gear { string: Segment(0, 0, 100, 0) }
  northern = Gear { string: Segment(0, 20, 100, 20) }
  narrow = build_with_berths([southern, northern], roomy)
  expect narrow.find_shift_with_berth(proposed, 0, 5, 50)?.distance == 15
  expect narrow.find_shift_with_berth(proposed, 5, 5, 50)
    == Shift { distance: 20, string: Segment(110, -10, 110, 50) }

  wide = build_with_berths([southern, Gear { ..northern, berth: 10 }], roomy)
  expect wide.find_shift_with_berth(proposed, 5, 5, 50)
    == Shift { distance: 30, string: Segment(120, -10, 120, 50) }
  expect wide.find_shift_with_berth(proposed, 5, 5, 25) is none
  expect wide.find_clear_shift(proposed, 5, 50)?.distance == 15
}

test "it's the rounded string that has to keep its berth" {
  diagonal = Segment(0, 0, 100, 100)
  chart = build([diagonal], roomy)
  expect chart.find_shift_with_berth(diagonal, 2, 1, 20)
    == Shift { distance: 3, string: Segment(2, -2, 102, 98) }
  expect chart.find_shift_with_berth(diagonal, 4, 1, 20)
    == Shift { distance: 4, string: Segment(3, -3, 103, 97) }
}

test "a shift's ends stay in the range of coordinates, but its berth needn't" {
  near_the_edge = Segment(highest - 10, lowest, highest - 10, highest)
  chart = build([near_the_edge], roomy)
  expect chart.find_shift_with_berth(near_the_edge, 9, 1, 20)?.distance == 10
  expect chart.find_shift_with_berth(near_the_edge, 10, 1, 20)?.distance == -11
}

test "a suggestion is the nearest shift that keeps its berth, and there's one if any does" (
  seed: Int,
) {
  var rng = random.new(seed)
  for waters in all_waters {
    shared = waters.draw_gear(rng.below(100), edit rng)
    chart = build_with_berths(shared, roomy)
    for mine in waters.draw_gear(3, edit rng) {
      step = rng.between(1, 9)
      max_distance = rng.below(10 * step)
      expect_plain_shifts(chart, shared, mine, step, max_distance)
    }
  }
}

test "no suggestion is too close to a recorded string, however far it goes" (seed: Int) {
  var rng = random.new(seed)
  for waters in all_waters {
    shared = waters.draw_gear(200, edit rng)
    chart = build_with_berths(shared, roomy)
    widest = shared.map(gear => gear.berth).max() else 0
    for mine in shared[..3] {
      step = u32(rng.between(1, 4) * (max(waters.longest, widest / 8) / 16 + 1))
      shift = chart.find_shift_with_berth(mine.string, mine.berth, step, 0xffff_ffff) else continue
      expect plain.too_close(shared, Gear { ..mine, string: shift.string }) == []
    }
  }
}
