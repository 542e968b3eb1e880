// Why a list reads back as it was written.

part of gaps

spec fn width_at(bytes: [u8], start: Int) -> Int {
  claim 1 <= result <= 32

  bits.field(bytes, start, prefix_bits) + 1
}

// The numbers after `last`, whose gaps are in the bits at..end.
spec fn gaps_from(bytes: [u8], at: Int, end: Int, width: Int, last: Int) -> [Int] {
  require width > 0
  decreases max(end - at, 0)
  claim every number in result { number > last }

  if at >= end { return [] }
  number = last + bits.field(bytes, at, width) + 1
  [number] + gaps_from(bytes, at + width, end, width, number)
}

spec fn number_before(numbers: [u32], i: Int) -> Int {
  if 0 < i <= numbers.size { numbers[i - 1] } else { -1 }
}

spec fn gap(numbers: [u32], i: Int) -> Int {
  number_before(numbers, i + 1) - number_before(numbers, i) - 1
}

// The widest of the first `count` gaps, and at least 1.
spec fn widest_gap(numbers: [u32], count: Int) -> Int {
  claim 1 <= result < 1 << 32
  claim every i in 0..count { gap(numbers, i) <= result }

  if count <= 0 { 1 } else { max(widest_gap(numbers, count - 1), gap(numbers, count - 1)) }
}

// For an importer's sake, this can't call `bit_width` (see the top of harborlines.stet).
spec fn width_for(numbers: [u32]) -> Int {
  claim 1 <= result <= 32

  64 - u64(widest_gap(numbers, numbers.size)).leading_zeros()
}

// Whether the list at `start` has the right width for these numbers, and their first `count` gaps.
spec fn has_gaps(bytes: [u8], start: Int, numbers: [u32], count: Int) -> Bool {
  width = width_for(numbers)
  width_at(bytes, start) == width and every i in 0..count {
    bits.field(bytes, start + prefix_bits + i * width, width) == gap(numbers, i)
  }
}

proof fn gaps_spell_numbers(bytes: [u8], start: Int, numbers: [u32]) {
  require numbers.is_empty() or has_gaps(bytes, start, numbers, numbers.size)
  claim spells(bytes, start, start + size_of(numbers), numbers)

  if not numbers.is_empty() { gaps_spell_the_rest(bytes, start, numbers, 0) }
}

proof fn gaps_spell_the_rest(bytes: [u8], start: Int, numbers: [u32], from: Int) {
  require 0 <= from <= numbers.size, has_gaps(bytes, start, numbers, numbers.size)
  decreases numbers.size - from

  spec width = width_for(numbers)
  spec first = start + prefix_bits
  claim gaps_from(
    bytes,
    first + from * width,
    first + numbers.size * width,
    width,
    number_before(numbers, from),
  ) == numbers[from..]

  if from < numbers.size { gaps_spell_the_rest(bytes, start, numbers, from + 1) }
}

pub proof fn all_the_numbers_take_a_bit_each(numbers: [u32]) {
  require numbers.size > 0, every i, number in numbers { number == i }
  claim size_of(numbers) == prefix_bits + numbers.size
}
