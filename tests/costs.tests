// What a chart costs when long strings share their squares with many short ones.
import harborlines { Gear, Segment, build, build_with_berths }
import random
import sim
import ./charts { no_limit }
import ./plain
import ./samples { all_waters, draw_channel }

const channel = Segment(0, 0, 1_000_000, 0)

// Long strings down one channel, and then as many single traps, spaced evenly along it.
fn busy_channel(count: Size) -> List<Segment> {
  traps = List.filled_by(count, i => {
    x = i32(i * 1_000_000 / count)
    Segment(x, 1, x, 1)
  })

  List.filled(count, channel) + traps
}

test "checking a string down a busy channel takes little memory" {
  chart = build(busy_channel(1000), no_limit)
  expect chart.crossings(channel).size == 1000
  expect sim.bytes_allocated(() => { _ = chart.crossings(channel) }) <= 48_000
}

test "crossings needs memory for what it reports, however many squares that's in" (seed: Int) {
  expect_memory_to_follow_answers(seed)
}

// This harbor has a search that ends with each of 29 strings found three times over.
test "putting an answer in order takes no more memory" { expect_memory_to_follow_answers(-18) }

fn expect_memory_to_follow_answers(seed: Int) {
  var rng = random.new(seed)
  waters = all_waters[rng.below(all_waters.size)]
  for strings in [draw_channel(400, edit rng), waters.draw_many(400, edit rng)] {
    chart = build(strings, no_limit)
    for proposed in strings[..4] {
      expected = plain.crossings(strings, proposed)
      expect chart.crossings(proposed) == expected

      // This counts the blocks that a growing list has given back, which double the total.
      allocated = sim.bytes_allocated(() => { _ = chart.crossings(proposed) })
      expect allocated <= 48 * expected.size + 1024
    }
  }
}

test "too_close needs memory for what it reports, however wide the berths are" (seed: Int) {
  expect_memory_to_follow_reports(seed)
}

// This harbor has a report of 157 strings, which is enough for its sort to need memory.
test "the memory for a report includes putting it in order" { expect_memory_to_follow_reports(81) }

fn expect_memory_to_follow_reports(seed: Int) {
  var rng = random.new(seed)
  waters = all_waters[rng.below(all_waters.size)]
  in_channel =
    draw_channel(400, edit rng).map(string => Gear { string, berth: waters.draw_berth(edit rng) })
  for shared in [in_channel, waters.draw_gear(400, edit rng)] {
    chart = build_with_berths(shared, no_limit)
    for mine in shared[..4] {
      count = plain.too_close(shared, mine).size
      expect chart.too_close(mine.string, mine.berth).size == count

      // Each string takes 48 bytes to find, as in `crossings`, 16 to describe and 24 to sort.
      allocated = sim.bytes_allocated(() => { _ = chart.too_close(mine.string, mine.berth) })
      expect allocated <= 88 * count + 1024
    }
  }
}

test "twice the strings in a busy channel make about twice the index, and not four times" {
  smaller = build(busy_channel(2000), no_limit).bytes().size
  larger = build(busy_channel(4000), no_limit).bytes().size
  expect larger < smaller * 5 / 2
}
