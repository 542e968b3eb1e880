// Codes a rising list of string numbers by the gaps between them.
//
//   5 bits    the width of a gap, less 1
//   the rest  for each number, how many were skipped since the one before, in that width
//
// An empty list takes no bits. The reader is told where a list ends, so it needs no count. With one
// width for a whole list, decoding has no branch that depends on a gap.

part gaps_proof

import ./bits

pub const prefix_bits = 5

type GapWidth = Int where 1 <= it <= 32

// The numbers that the bits start..end stand for.
pub spec fn list_at(bytes: [u8], start: Int, end: Int) -> [Int] {
  opaque

  gaps_from(bytes, start + prefix_bits, end, width_at(bytes, start), -1)
}

// Whether the bits start..end are nothing, or a width and then one or more whole gaps.
pub spec fn is_whole(bytes: [u8], start: Int, end: Int) -> Bool {
  opaque

  gap_bits = end - start - prefix_bits
  start == end or (gap_bits > 0 and gap_bits % width_at(bytes, start) == 0)
}

pub spec fn is_rising(numbers: [u32]) -> Bool {
  every j in 0..numbers.size {
    every i in 0..j { numbers[i] < numbers[j] }
  }
}

// The bits that a list takes.
pub spec fn size_of(numbers: [u32]) -> Int {
  opaque

  claim numbers.size <= result <= prefix_bits + 32 * numbers.size
  claim if numbers.is_empty() { result == 0 }

  if numbers.is_empty() { 0 } else { prefix_bits + numbers.size * width_for(numbers) }
}

// Whether the bits start..end are a whole list of just these numbers.
pub spec fn spells(bytes: [u8], start: Int, end: Int, numbers: [u32]) -> Bool {
  is_whole(bytes, start, end) and list_at(bytes, start, end) == numbers
}

pub fn size_in_bits(numbers: [u32]) -> Int {
  proved require is_rising(numbers)
  claim never panics
  claim result == size_of(numbers)

  if numbers.is_empty() { 0 } else { prefix_bits + numbers.size * gap_width(numbers) }
}

// The bits that a list of every number below `count` takes.
pub fn size_of_all(count: Size) -> Int {
  if count == 0 { 0 } else { prefix_bits + count }
}

pub fn write(edit writer: bits.Writer, numbers: [u32]) {
  spec start = (old writer).position()

  proved require is_rising(numbers)
  claim never panics
  claim writer.follows(old writer), writer.position() == start + size_of(numbers)
  claim every finished: List<u8> {
    if writer.leads_to(finished) { spells(finished, start, writer.position(), numbers) }
  } by {
    gaps_spell_numbers(finished, start, numbers)
  }

  if numbers.is_empty() { return }
  width = gap_width(numbers)
  writer.put(width - 1, prefix_bits)
  for i in 0..numbers.size {
    invariant writer.follows(old writer), writer.position() == start + prefix_bits + i * width
    invariant every finished: List<u8> {
      if writer.leads_to(finished) { has_gaps(finished, start, numbers, i) }
    }

    writer.put(gap_before(numbers, i), width)
  }
}

// Goes through a list's numbers, and decodes each as it's asked for.
pub type Reader { bytes: [u8], at: Int, end: Int, width: GapWidth, last: Int }
  claim @at >= 0, @end <= 8 * (@bytes.size - bits.padding)
  // The numbers can't overflow, since each bit that's left adds at most 2^27.
  claim @last >= -1, @last + ((@end - @at) << 27) <= 1 << 60

pub inline fn read(bytes: [u8], start: Int, end: Int) -> Reader {
  require 0 <= start <= end, bits.packed_size(end) <= bytes.size
  proved require end - start < 1 << 32
  claim result.remaining() == list_at(bytes, start, end)

  width = bits.read(bytes, start, prefix_bits) + 1
  Reader { bytes, at: start + prefix_bits, end, width, last: -1 }
}

pub spec fn Reader.remaining(self) -> [Int] { gaps_from(@bytes, @at, @end, @width, @last) }

pub Reader is Iterator {
  inline fn next(edit self) -> Int? {
    claim never panics
    claim if result is some(number) {
      (old self).remaining() == [number] + @remaining()
    } else {
      (old self).remaining() == []
    }

    if @at >= @end { return none }
    @last += bits.read(@bytes, @at, @width) + 1
    @at += @width
    @last
  }
}

// Whether the bits start..end are a list, and all of its numbers are below the limit.
pub fn is_valid(bytes: [u8], start: Int, end: Int, limit: Int) -> Bool {
  require 0 <= start <= end, bits.packed_size(end) <= bytes.size
  proved require end - start < 1 << 32
  claim result
    == (is_whole(bytes, start, end)
      and every number in list_at(bytes, start, end) { 0 <= number < limit })

  if start == end { return true }
  gap_bits = end - start - prefix_bits
  gap_bits > 0
    and gap_bits % (bits.read(bytes, start, prefix_bits) + 1) == 0
    and read(bytes, start, end).all(number => number < limit)
}

fn gap_before(numbers: [u32], i: Int) -> u32 {
  if i == 0 { numbers[0] } else { numbers[i] - numbers[i - 1] - 1 }
}

// This is never 0, or lists of different lengths would be the same size.
fn gap_width(numbers: [u32]) -> GapWidth {
  proved require is_rising(numbers)
  claim never panics
  claim result == width_for(numbers)
  claim every i in 0..numbers.size { gap(numbers, i) < 1 << result }

  var widest = u32(1)
  for i in 0..numbers.size {
    invariant widest == widest_gap(numbers, i)

    widest = max(widest, gap_before(numbers, i))
  }

  bits.width_of(widest)
}
