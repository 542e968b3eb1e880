// Packs numbers into fields of any width, lowest bit first.

part bits_proof

import cursor/low_bits

// A field this wide still fits in one 64-bit load, wherever in a byte it starts.
pub const max_width = 56

// The zero bytes that follow the last field, so that the load which reads it stays in bounds.
pub const padding = 8

pub type Width = Int where 0 <= it <= max_width
pub type Field = Int where 0 <= it < 1 << max_width

pub fn width_of(value: Field) -> Width {
  claim value < 1 << result, result == 0 or value >= 1 << (result - 1)

  u64(value).bit_width()
}

// The bytes that a Writer makes of this many bits.
pub fn packed_size(bit_count: Int) -> Int { bit_count.ceil_div(8) + padding }

// The number that these bits stand for, worked out one bit at a time.
pub spec fn field(bytes: [u8], at_bit: Int, width: Int) -> Int {
  opaque

  claim result >= 0
  claim if width >= 0 { result < 1 << width } by { pow2_is_shift(width) }

  low_bits.number_at(bytes, at_bit, width)
}

pub inline fn read(bytes: [u8], at_bit: Int, width: Width) -> Field {
  proved require 0 <= at_bit, at_bit / 8 + 8 <= bytes.size
  claim result == field(bytes, at_bit, width) by { one_load_reads_a_field(bytes, at_bit, width) }

  word = bytes.load_le64(at_bit >> 3) >> (at_bit & 7)
  Int(word & ((u64(1) << width) - 1))
}

pub type Writer { bytes: List<u8>, blank_size: Size, pending: u64 = 0, pending_bits: Int = 0 }
  where 0 <= pending_bits < 8
  claim @pending < 1 << @pending_bits, @blank_size <= @bytes.size

// It leaves this many bytes blank at the start, for the caller to fill in at the end.
pub fn Writer.new(blank_size: u8 = 0) -> Writer {
  claim result.position() == 8 * blank_size, result.blanks() == blank_size

  Writer { bytes: List.filled(blank_size, u8(0)), blank_size }
}

// The bit at which the next field will start.
pub spec fn Writer.position(self) -> Int { 8 * @bytes.size + @pending_bits }

pub spec fn Writer.blanks(self) -> Int { @blank_size }

// Whether the finished bytes start with all that's been written so far, apart from the blanks. Code
// that writes claims what can be read from any such bytes.
pub spec fn Writer.leads_to(self, finished: [u8]) -> Bool {
  opaque

  starts_with(finished, @bytes, @blank_size, @pending, @pending_bits)
}

// Whether this has all that the earlier writer had.
pub spec fn Writer.follows(self, earlier: Writer) -> Bool {
  @blanks() == earlier.blanks() and every finished: List<u8> {
    if @leads_to(finished) { earlier.leads_to(finished) }
  }
}

pub fn Writer.put(edit self, value: Field, width: Width) {
  require value < 1 << width
  claim never panics
  claim @follows(old self), @position() == (old self).position() + width
  claim every finished: List<u8> {
    if @leads_to(finished) { field(finished, (old self).position(), width) == value }
  }

  var word = @pending | (u64(value) << @pending_bits), count = @pending_bits + width
  spec before = self
  spec joined = word
  proof joining_keeps_both(@pending, @pending_bits, value, width)
  while count >= 8 {
    // Moving a byte out of the word changes none of the bits that have been written.
    invariant every finished: List<u8> {
      if starts_with(finished, @bytes, @blank_size, word, count) {
        starts_with(finished, before.bytes, @blank_size, joined, before.pending_bits + width)
      }
    }

    proof moving_a_byte_keeps_bits(@bytes, @blank_size, word, count)
    @bytes.push(u8.wrap(word))
    word >>= 8
    count -= 8
  }

  @pending = word
  @pending_bits = count
}

pub fn Writer.finish(take self) -> List<u8> {
  claim result.size == @position().ceil_div(8) + padding
  claim every finished: List<u8> {
    if finished.size == result.size and finished[@blanks()..] == result[@blanks()..] {
      @leads_to(finished)
    }
  }

  proof last_byte_keeps_bits(@pending, @pending_bits)
  var bytes = take @bytes
  if @pending_bits > 0 { bytes.push(u8(@pending)) }
  bytes.grow_by(padding, 0)
  bytes
}
