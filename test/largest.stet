// Builds the largest index that the format allows, where the header's counts of bits come closest
// to overflowing, and sees that one more string is refused. It needs about 2 GB of memory.
import harborlines { Segment }
import ./common { cap, highest, insist, no_limit, string_across }

// Each string takes 130 bits, and 1 in the list. The header, the two offsets, the list's width and
// the padding take 391 between them.
const most_strings = (8 * cap - 391) / 131

fn is_refused_at_cap(strings: [Segment]) -> Bool {
  _ = harborlines.build(strings, no_limit) catch too_large { return too_large.allowed == cap }
  false
}

fn main() {
  strings = List.filled_by(most_strings + 1, string_across)
  insist(is_refused_at_cap(strings), "one string too many is refused")

  chart = harborlines.load(harborlines.build(strings[..most_strings], no_limit).bytes())
  insist(cap - 17 < chart.bytes().size <= cap, "the index just fits")
  insist(chart.string_count() == most_strings, "no string is dropped")
  for number in 0..most_strings {
    insist(chart.string(number) == strings[number], "each string reads back")
  }

  last = most_strings - 1
  proposed = Segment(0, i32(last - 1), 0, highest)
  insist(chart.crossings(proposed) == [u32(last - 1), u32(last)], "the last strings are found")

  // The last string is at y = 32,786,005, and 32,500,000 is the first start whose mark is past it.
  heading_west = Segment(0, 32_000_000, -9, 32_000_000)
  shift = chart.find_clear_shift(heading_west, 100_000, 1_000_000, spacing: 1_000_000)
  insist(shift?.distance == 500_000, "the first shift whose mark is clear is taken")
  insist(shift?.string == Segment(0, 33_000_000, -9, 33_000_000), "it starts on that mark")

  // Every string runs east and west, so a trap among the first few has to go south.
  beside = chart.find_clear_shift(Segment(0, 1, 0, 1), 1, 5)
  insist(beside?.string == Segment(0, -1, 0, -1), "a single trap goes south")
}
