import random
import ./tests/charts { least_room, roomy }
import ./tests/plain
import ./tests/samples { Waters, all_waters, every_segment, highest, lowest }

fn expect_plain_answer(chart: Chart, strings: [Segment], proposed: Segment) {
  expected = plain.crossings(strings, proposed)
  expect chart.crossings(proposed) == expected
  expect chart.is_clear(proposed) == expected.is_empty()
}

test "a chart reports what a string crosses, touches and overlaps" {
  strings = [Segment(0, 0, 100, 0), Segment(0, 20, 100, 20), Segment(50, 40, 50, 90)]
  chart = build(strings, roomy)
  expect chart.crossings(Segment(50, 60, 50, 0)) == [0, 1, 2]
  expect chart.crossings(Segment(0, 10, 100, 10)) == []
  expect chart.string_count() == 3 and chart.string(2) == strings[2]
  expect chart.string(3) is none and chart.string(-1) is none
}

test "a string through the joint of a bent one crosses both of its legs" {
  chart = build([Segment(0, 0, 100, 0), Segment(100, 0, 100, 80)], roomy)
  expect chart.crossings(Segment(90, -10, 110, 10)) == [0, 1]
}

test "an empty harbor is clear" {
  chart = build([], roomy)
  expect chart.crossings(Segment(0, 0, 0, 0)) == []
  expect chart.is_clear(Segment(lowest, lowest, highest, highest))
}

test "a string that runs through many squares is reported once" {
  var rng = random.new(1)
  diagonal = Segment(0, 0, 1023, 1023)
  strings = [diagonal] + Waters { low: 0, high: 1023, longest: 9 }.draw_many(2000, edit rng)
  chart = build(strings, roomy)
  expect chart.square_count() > 64
  expect chart.crossings(diagonal).count(number => number == 0) == 1
  expect_plain_answer(chart, strings, diagonal)
}

test "crossings on the edges and corners of the smallest squares are found" {
  // There are enough copies to split every square down to a side of 1.
  var strings = List<Segment>()
  for _ in 0..33 {
    strings.extend([Segment(0, 0, 1, 1), Segment(1, 2, 2, 1), Segment(3, 3, 3, 3)])
    strings.extend([Segment(2, 0, 3, 0), Segment(0, 2, 1, 3)])
  }

  chart = build(strings, roomy)
  expect chart.square_count() == 16
  for proposed in every_segment([-1, 0, 1, 2, 3, 4]) {
    expect_plain_answer(chart, strings, proposed)
  }
}

test "a chart agrees with testing every string, whatever its budget" (seed: Int) {
  var rng = random.new(seed)
  for waters in all_waters {
    strings = waters.draw_many(rng.below(600), edit rng)
    full = build(strings, roomy)
    least = least_room(room => build(strings, room))
    tight = build(strings, rng.between(least, full.bytes().size))
    for _ in 0..10 {
      // These run from the harbor's own size to well outside it.
      wider = Waters {
        low: max(waters.low - 20, lowest),
        high: min(waters.high + 20, highest),
        longest: waters.longest << rng.below(5),
      }

      proposed = wider.draw(edit rng)
      expect_plain_answer(full, strings, proposed)
      expect_plain_answer(tight, strings, proposed)
    }
  }
}

test "a stray position far from the harbor changes no answer" (seed: Int) {
  var rng = random.new(seed)
  harbor = Waters { low: -150, high: 150, longest: 20 }
  strings = harbor.draw_many(600, edit rng)
    + [Segment(lowest, lowest, 0, 0), Segment(highest, 5, highest, 5)]
  chart = build(strings, roomy)
  expect chart.square_count() > 100
  for proposed in harbor.draw_many(20, edit rng) + strings[600..] {
    expect_plain_answer(chart, strings, proposed)
  }
}

test "any strings agree with testing every one" (strings: List<Segment>, proposed: Segment) {
  expect_plain_answer(build(strings, roomy), strings, proposed)
}

test "twenty thousand strings fit a plotter with 200 KB, and none is lost" {
  set_time_limit(120s)
  var rng = random.new(1)
  bay = Waters { low: 0, high: 250_000, longest: 2_000 }
  strings = bay.draw_many(20_000, edit rng)
  chart = load(build(strings, 200_000).bytes())
  expect chart.bytes().size <= 200_000 and chart.square_count() > 1_000
  for number, string in strings {
    expect chart.string(number) == string and chart.crossings(string).has(u32(number))
  }

  for proposed in bay.draw_many(20, edit rng) { expect_plain_answer(chart, strings, proposed) }
}
