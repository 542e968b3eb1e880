// The format of an index. It's one run of bit fields, lowest bit first, and is searched as it is.
//
//   32 bits   "HBL2" if any string has a berth, and otherwise "HBL1"
//   32 bits   the CRC-32 of all the bytes after it
//   32 bits   each of the grid's west and south, longest, string_count, square_count and list_bits
//   8 bits    each of the grid's level, and depth
//   8 bits    berth_width, from 1 to 20. "HBL1" leaves this out, and its berths take no bits
//   strings   for each string, its start's x and y from the grid's corner, dx and dy plus longest,
//             and its berth
//   keys      for each square, its key. These rise from 0, and a square ends where the next begins
//   offsets   for each square, the bit in `lists` where its list starts, and then list_bits
//   lists     for each square, the numbers of the strings that touch it (gaps.stet)
//   padding   zeros up to a whole byte, and then 8 bytes more
//
// The fields of each table are only as wide as the header's numbers call for.

import ./bits { Width }
import ./grid { Grid, Level }
import ./tree { StringCount, Totals }

pub const plain_signature: u32 = 0x314c_4248
pub const berths_signature: u32 = 0x324c_4248

// The byte at which each of the header's fields starts.
pub const signature_at = 0
pub const checksum_at = 4
pub const west_at = 8
const south_at = 12
const longest_at = 16
const string_count_at = 20
const square_count_at = 24
pub const list_bits_at = 28
pub const level_at = 32
const depth_at = 33
pub const berth_width_at = 34

// The checksum covers all that comes after it, and a header with no berths ends before their width.
pub const checked_from = west_at
pub const plain_header_size = berth_width_at

// In an index of up to this many bytes, any count of bits fits in the header's 32.
pub const max_size = 1 << 29

pub type BerthWidth = Int where 0 <= it <= 20

pub data Header {
  grid: Grid,
  longest: u32,  // No string runs farther than this along either axis.
  string_count: StringCount,
  totals: Totals,
  berth_width: BerthWidth,
}

pub fn Header.signature(self) -> u32 {
  if @berth_width > 0 { berths_signature } else { plain_signature }
}

// The bytes that a header takes, if it starts with this signature.
pub fn header_size(signature: u32) -> Int { plain_header_size + Int(signature == berths_signature) }

// Whether an index could have this header.
pub spec fn Header.is_possible(self) -> Bool {
  @totals.depth <= @grid.level
    and 1 <= @totals.square_count <= 1 << (2 * @totals.depth)
    and @string_count <= @totals.list_bits
    and @totals.fit_a_header()
}

// Whether the bytes hold this header. The positions are written out again, so that a slip in one of
// the constants above can't change this too.
pub spec fn Header.is_in(self, bytes: [u8]) -> Bool {
  opaque

  bits.field(bytes, 8 * 8, 32) == u32.wrap(@grid.west)
    and bits.field(bytes, 8 * 12, 32) == u32.wrap(@grid.south)
    and bits.field(bytes, 8 * 16, 32) == @longest
    and bits.field(bytes, 8 * 20, 32) == @string_count
    and bits.field(bytes, 8 * 24, 32) == @totals.square_count
    and bits.field(bytes, 8 * 28, 32) == @totals.list_bits
    and bits.field(bytes, 8 * 32, 8) == @grid.level
    and bits.field(bytes, 8 * 33, 8) == @totals.depth
    and (@berth_width == 0 or bits.field(bytes, 8 * 34, 8) == @berth_width)
}

// This starts after the signature and the checksum, which are filled in last.
pub fn Header.write(self, edit writer: bits.Writer) {
  proved require @is_possible(), writer.position() == 8 * checked_from
  claim never panics
  claim writer.follows(old writer), writer.position() == 8 * header_size(@signature())
  claim every finished: List<u8> {
    if writer.leads_to(finished) { @is_in(finished) }
  }

  writer.put(u32.wrap(@grid.west), 32)
  writer.put(u32.wrap(@grid.south), 32)
  writer.put(@longest, 32)
  writer.put(@string_count, 32)
  writer.put(@totals.square_count, 32)
  writer.put(@totals.list_bits, 32)
  writer.put(@grid.level, 8)
  writer.put(@totals.depth, 8)
  if @berth_width > 0 { writer.put(@berth_width, 8) }
}

// Returns none if a number is one that no index has.
pub fn Header.read(bytes: [u8]) -> Header? {
  require bytes.size >= plain_header_size, bytes.size >= header_size(bytes.load_le32(signature_at))
  claim every header: Header {
    (result == header)
      == (header.is_possible()
        and header.is_in(bytes)
        and header.signature() == bytes.load_le32(signature_at))
  }

  prove every at in west_at..=list_bits_at {
    bits.field(bytes, 8 * at, 32) == bytes.load_le32(at)
  } by {
    bits.word_is_field(bytes, at)
  }

  prove every at in level_at..header_size(bytes.load_le32(signature_at)) {
    bits.field(bytes, 8 * at, 8) == bytes[at]
  }

  grid = Grid {
    west: i32.wrap(bytes.load_le32(west_at)),
    south: i32.wrap(bytes.load_le32(south_at)),
    level: try Level.of(bytes[level_at]),
  }

  string_count = bytes.load_le32(string_count_at)
  square_count = bytes.load_le32(square_count_at)
  list_bits = bytes.load_le32(list_bits_at)
  depth = bytes[depth_at]
  if depth > grid.deepest() or not (1 <= square_count <= 1 << (2 * Int(depth))) { return none }

  // Each string is in a list. Without this, a few bytes could stand for billions of strings.
  if string_count > list_bits { return none }

  totals = Totals { square_count, depth, list_bits }
  signature = bytes.load_le32(signature_at)
  berth_width =
    try BerthWidth.of(if signature == berths_signature { bytes[berth_width_at] } else { 0 })
  header = Header { grid, longest: bytes.load_le32(longest_at), string_count, totals, berth_width }

  if header.signature() == signature { header } else { none }
}

// Where a table starts, in bits, and the width of its fields.
pub data Table { start: Size, width: Width }

pub spec fn Table.field(self, bytes: [u8], index: Int) -> Int {
  bits.field(bytes, @start + index * @width, @width)
}

pub inline fn Table.read(self, bytes: [u8], index: Int) -> bits.Field {
  proved require 0 <= index <= 1 << 32, (@start + index * @width) / 8 + 8 <= bytes.size
  claim result == @field(bytes, index)

  bits.read(bytes, @start + index * @width, @width)
}

// Where everything is in an index. Its size is in bytes, and the rest in bits.
pub data Layout {
  strings_start: Size,
  position_width: Width,
  delta_width: Width,
  string_width: Size,
  keys: Table,
  offsets: Table,
  lists_start: Size,
  size: Size,
}

// Whether the strings' fields are wide enough for the header's numbers, and end before the padding.
// Preconditions say this in place of `places == header.layout()`, which an importer couldn't use
// (see the top of harborlines.stet).
pub spec fn Layout.has_room_for_strings(self, header: Header) -> Bool {
  @position_width == header.grid.level
    and 2 * header.longest < 1 << @delta_width
    and @string_width == 2 * (@position_width + @delta_width) + header.berth_width
    and @strings_start + header.string_count * @string_width <= 8 * (@size - bits.padding)
}

// The bit at which a string's record starts.
pub inline fn Layout.record_start(self, number: Int) -> Int {
  proved require 0 <= number, number * @string_width <= 8 * @size

  @strings_start + number * @string_width
}

// The bit at which its berth starts, after its position and how far it runs.
pub inline fn Layout.berth_start(self, number: Int) -> Int {
  proved require 0 <= number, number * @string_width <= 8 * @size

  @record_start(number) + 2 * (@position_width + @delta_width)
}

pub fn Header.layout(self) -> Layout {
  claim never panics
  claim result.has_room_for_strings(self)

  strings_start = 8 * header_size(@signature())
  delta_width = bits.width_of(2 * Int(@longest))
  string_width = 2 * (@grid.level + delta_width) + @berth_width
  keys = Table { start: strings_start + @string_count * string_width, width: 2 * @totals.depth }
  offsets = Table {
    start: keys.start + @totals.square_count * keys.width,
    width: bits.width_of(@totals.list_bits),
  }

  lists_start = offsets.start + (@totals.square_count + 1) * offsets.width
  size = bits.packed_size(lists_start + @totals.list_bits)
  Layout {
    strings_start,
    position_width: @grid.level,
    delta_width,
    string_width,
    keys,
    offsets,
    lists_start,
    size,
  }
}
