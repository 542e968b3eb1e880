// Packs numbers into fields of any width, lowest bit first.

// A field this wide still fits in one 64-bit load, wherever in a byte it starts.
pub const max_width = 56

// The zero bytes that follow the last field, so that the load which reads it stays in bounds.
pub const padding = 8

pub type Width = Int where 0 <= it <= max_width
pub type Field = Int where 0 <= it < 1 << max_width

pub fn width_of(value: Field) -> Width { u64(value).bit_width() }

// The bytes that a Writer makes of this many bits.
pub fn packed_size(bit_count: Int) -> Int { bit_count.ceil_div(8) + padding }

pub inline fn read(bytes: [u8], at_bit: Int, width: Width) -> Field {
  word = bytes.load_le64(at_bit >> 3) >> (at_bit & 7)
  Int(word & ((u64(1) << width) - 1))
}

pub type Writer { bytes: List<u8> = [], pending: u64 = 0, pending_bits: Int = 0 }
  where 0 <= pending_bits < 8

pub fn Writer.new() -> Writer { Writer {} }

pub fn Writer.put(edit self, value: Field, width: Width) {
  require value < 1 << width

  var word = @pending | (u64(value) << @pending_bits), count = @pending_bits + width
  while count >= 8 {
    @bytes.push(u8.wrap(word))
    word >>= 8
    count -= 8
  }

  @pending = word
  @pending_bits = count
}

pub fn Writer.finish(take self) -> List<u8> {
  var bytes = take @bytes
  if @pending_bits > 0 { bytes.push(u8(@pending)) }
  bytes.grow_by(padding, 0)
  bytes
}
