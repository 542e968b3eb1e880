// Does what largest.stet does, with the widest berths. It needs about 2 GB of memory.
import harborlines { Gear, Neighbor, Segment }
import ./common { cap, insist, no_limit, string_across }

// Each string takes 150 bits, and 1 in the list. The header, the two offsets, the list's width and
// the padding take 399 between them.
const most_strings = (8 * cap - 399) / 151

// The berths run up to the widest, and the last string has that.
fn gear_across(number: Int) -> Gear {
  Gear {
    string: string_across(number),
    berth: 1_000_000 - (most_strings - 1 - number).abs() % 1000,
  }
}

fn is_refused_at_cap(shared: [Gear]) -> Bool {
  _ = harborlines.build_with_berths(shared, no_limit) catch too_large {
    return too_large.allowed == cap
  }

  false
}

fn main() {
  shared = List.filled_by(most_strings + 1, gear_across)
  insist(is_refused_at_cap(shared), "one string too many is refused")

  chart = harborlines.load(harborlines.build_with_berths(shared[..most_strings], no_limit).bytes())
  insist(cap - 19 < chart.bytes().size <= cap, "the index just fits")
  for number in 0..most_strings {
    insist(chart.string(number) == shared[number].string, "each string reads back")
    insist(chart.berth(number) == shared[number].berth, "each berth reads back")
  }

  last = most_strings - 1
  proposed = string_across(last + 2_000_000)
  neighbor = Neighbor { number: u32(last), gap: 2_000_000, crosses: false }
  insist(chart.too_close(proposed, 1_000_000) == [neighbor], "the last string is too close")
  insist(chart.keeps_berth(proposed, 999_999), "a narrower berth is kept")

  shift = chart.find_shift_with_berth(proposed, 1_000_000, step: 1, max_distance: 5)
  insist(shift?.distance == -1, "one step to port is enough")

  // The last string is at y = 28,443,488, so the mark at 30,000,000 is too close to it.
  heading_west = Segment(0, 30_490_000, -9, 30_490_000)
  marked = chart.find_shift_with_berth(heading_west, 1_000_000, 10_000, 50_000, spacing: 1_000_000)
  insist(marked?.string == Segment(0, 31_000_000, -9, 31_000_000), "the next mark keeps its berth")

  trap = Segment(0, i32(last + 2_000_000), 0, i32(last + 2_000_000))
  beside = chart.find_shift_with_berth(trap, 1_000_000, step: 1, max_distance: 5)
  insist(beside?.move_from(trap).north == 1, "a single trap goes north")
}
