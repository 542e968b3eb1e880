// Codes a rising list of string numbers by the gaps between them.
//
//   5 bits    the width of a gap, less 1
//   the rest  for each number, how many were skipped since the one before, in that width
//
// An empty list takes no bits. The reader is told where a list ends, so it needs no count. With one
// width for a whole list, decoding has no branch that depends on a gap.

import ./bits

const prefix_bits = 5

pub fn size_in_bits(numbers: [u32]) -> Int {
  if numbers.is_empty() { 0 } else { prefix_bits + numbers.size * gap_width(numbers) }
}

pub fn write(edit writer: bits.Writer, numbers: [u32]) {
  if numbers.is_empty() { return }
  width = gap_width(numbers)
  writer.put(width - 1, prefix_bits)
  for i in 0..numbers.size { writer.put(gap_before(numbers, i), width) }
}

// Whether any number in the list at bits start..end passes the test. It stops at the first that
// does.
pub inline fn any_number(bytes: [u8], start: Int, end: Int, passes: fn(Int) -> Bool) -> Bool {
  require 0 <= start <= end, bits.packed_size(end) <= bytes.size

  if start == end { return false }
  width = bits.read(bytes, start, prefix_bits) + 1
  var at = start + prefix_bits, number = -1
  while at < end {
    number += bits.read(bytes, at, width) + 1
    if passes(number) { return true }
    at += width
  }

  false
}

// Whether the bits start..end are a list, and all of its numbers are below the limit.
pub fn is_valid(bytes: [u8], start: Int, end: Int, limit: Int) -> Bool {
  require 0 <= start <= end, bits.packed_size(end) <= bytes.size

  if start == end { return true }
  gap_bits = end - start - prefix_bits
  gap_bits > 0
    and gap_bits % (bits.read(bytes, start, prefix_bits) + 1) == 0
    and not any_number(bytes, start, end, number => number >= limit)
}

fn gap_before(numbers: [u32], i: Int) -> u32 {
  if i == 0 { numbers[0] } else { numbers[i] - numbers[i - 1] - 1 }
}

// This is never 0, or lists of different lengths would be the same size.
fn gap_width(numbers: [u32]) -> bits.Width {
  var widest = u32(1)
  for i in 0..numbers.size { widest = max(widest, gap_before(numbers, i)) }
  bits.width_of(widest)
}
