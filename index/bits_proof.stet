// Why a field reads back as it was written.

part of bits

// Whether `finished` has these whole bytes, from `start` on, and then `count` bits that are `word`.
spec fn starts_with(finished: [u8], whole: [u8], start: Size, word: Int, count: Int) -> Bool {
  (every i in start..whole.size { byte_or_zero(finished, i) == whole[i] })
    and field(finished, 8 * whole.size, count) == word
}

proof fn one_load_reads_a_field(bytes: [u8], at_bit: Int, width: Width) {
  require 0 <= at_bit, at_bit / 8 + 8 <= bytes.size
  claim field(bytes, at_bit, width)
    == (bytes.load_le64(at_bit >> 3) >> (at_bit & 7)) & ((u64(1) << width) - 1)

  low_bits.shifted_load_matches(bytes, at_bit)
  low_bits.field_is_number(bytes.load_le64(at_bit / 8) >> (at_bit % 8), bytes, at_bit, 0, width)
}

proof fn field_splits(bytes: [u8], at: Int, low: Size, high: Size) {
  claim field(bytes, at, low + high)
    == field(bytes, at, low) + (1 << low) * field(bytes, at + low, high)

  low_bits.number_splits(bytes, at, low, high)
  pow2_is_shift(low)
}

pub proof fn byte_is_field(bytes: [u8], at: Size) {
  claim field(bytes, 8 * at, 8) == byte_or_zero(bytes, at)
}

pub proof fn word_is_field(bytes: [u8], at: Size) {
  require at + 4 <= bytes.size
  claim field(bytes, 8 * at, 32) == bytes.load_le32(at)
}

proof fn joining_keeps_both(low: u64, low_width: Int, high: Field, high_width: Width) {
  require 0 <= low_width < 8, low < 1 << low_width, high < 1 << high_width

  spec joined = low | (u64(high) << low_width)
  claim joined < 1 << (low_width + high_width)
  claim every bytes: List<u8> {
    every at: Int {
      if field(bytes, at, low_width + high_width) == joined {
        field(bytes, at, low_width) == low and field(bytes, at + low_width, high_width) == high
      }
    }
  } by {
    field_splits(bytes, at, low_width, high_width)
  }
}

proof fn moving_a_byte_keeps_bits(whole: [u8], start: Size, word: u64, count: Int) {
  require start <= whole.size, 8 <= count < 64
  claim every finished: List<u8> {
    if starts_with(finished, whole + [u8.wrap(word)], start, word >> 8, count - 8) {
      starts_with(finished, whole, start, word, count)
    }
  } by {
    field_splits(finished, 8 * whole.size, 8, count - 8)
    low_bits.byte_is_number(finished, whole.size)
  }
}

proof fn last_byte_keeps_bits(word: u64, count: Int) {
  require 0 <= count < 8, word < 1 << count
  claim every finished: List<u8> {
    every at: Size {
      if byte_or_zero(finished, at) == word { field(finished, 8 * at, count) == word }
    }
  } by {
    field_splits(finished, 8 * at, count, 8 - count)
    byte_is_field(finished, at)
  }
}
