// An index as the bytes that a plotter holds: writing them, and reading their parts in place.

part meaning, encoding_proof, damage_proof

import crc
import ./bits
import ./gaps
import ./geometry { Segment }
import ./grid { Depth, Grid }
import ./layout { Header, Layout, Table }
import ./spots { Spot, passes_through }
import ./tree { Leaf, Totals, Tree }

// The header and the layout are worked out from the bytes once, so that no query has to.
pub type Image { pub readonly bytes: List<u8>, pub readonly header: Header, layout: Layout }
  claim is_sealed(@bytes), @header.is_possible(), @header.is_in(@bytes)
  claim @layout == @header.layout(), @bytes.size == @layout.size

pub type Cap = Size where it <= layout.max_size

// Even with no square split, the strings take `needed` bytes.
pub data TooLarge { needed: Int, allowed: Int }

TooLarge is Shown {
  fn text(self) -> Text {
    "the index needs at least {@needed} bytes, and may have only {@allowed}"
  }
}

// Only a test lowers the cap, so that it needn't build 512 MiB to reach it.
pub fn build(strings: [Segment], max_bytes: Size, cap: Cap = layout.max_size) -> Image
    fails TooLarge {
  claim never panics
  claim if fails refusal {
    min(max_bytes, cap) == refusal.allowed < refusal.needed <= 52 + 17 * strings.size
  }

  claim if succeeds { result.bytes.size <= min(max_bytes, cap) }
  claim if succeeds { result.header.string_count == strings.size }
  claim if succeeds {
    every number, string in strings { result.recorded(number) == string }
  }

  claim if succeeds { result.is_well_formed() and result.is_complete() }
  claim if succeeds {
    result.listing_count() <= tree.listings_per_string * strings.size
  }

  allowed = min(max_bytes, cap)
  harbor = Grid.around(strings)
  var longest = 0
  for done, string in strings {
    invariant 0 <= longest < 1 << 32,
      every earlier in strings[..done] { earlier.extent() <= longest }

    longest = max(longest, string.extent())
  }

  totals = Totals.of_one_square(strings.size)
  smallest = Header { grid: harbor, longest: u32(longest), string_count: strings.size, totals }
  needed = smallest.layout().size
  if needed > allowed { fail TooLarge { needed, allowed } }

  grown = tree.grow(
    strings,
    harbor,
    tried => Header { ..smallest, totals: tried }.layout().size <= allowed,
  )
  header = Header { ..smallest, totals: grown.totals }
  places = header.layout()
  proof squares_fit_their_keys(grown.leaves, grown.totals.depth)
  image = Image { bytes: encode(header, strings, grown.leaves), header, layout: places }
  proof written_image_is_right(image, strings, grown)
  image
}

fn encode(header: Header, strings: [Segment], leaves: [Leaf]) -> List<u8> {
  proved require header.is_possible(), header.string_count == strings.size
  proved require header.totals.square_count == leaves.size
  proved require header.totals.list_bits == tree.list_bits_of(leaves)
  proved require every string in strings { fits_fields(header, string) }
  proved require every leaf in leaves { leaf.square.depth <= header.totals.depth }
  claim never panics
  claim is_sealed(result), header.is_in(result), result.size == header.layout().size
  claim has_tables(result, header, header.layout(), strings, leaves)

  places = header.layout()
  var writer = bits.Writer(blank_size: layout.checked_from)
  header.write(edit writer)
  write_strings(edit writer, header, places, strings)
  write_keys(edit writer, places.keys, header.totals.depth, leaves)
  write_offsets(edit writer, places.offsets, leaves)
  write_lists(edit writer, leaves)

  var bytes = writer.finish()
  seal(edit bytes)
  bytes
}

fn write_strings(edit writer: bits.Writer, header: Header, places: Layout, strings: [Segment]) {
  proved require writer.position() == layout.strings_start
  proved require places == header.layout(), every string in strings { fits_fields(header, string) }
  claim never panics
  claim writer.follows(old writer)
  claim writer.position() == layout.strings_start + strings.size * places.string_width
  claim every finished: List<u8> {
    if writer.leads_to(finished) { has_strings(finished, header, places, strings) }
  }

  for number, string in strings {
    invariant writer.position() == layout.strings_start + number * places.string_width
    invariant every finished: List<u8> {
      if writer.leads_to(finished) { has_strings(finished, header, places, strings[..number]) }
    }

    writer.put(Int(string.start.x) - header.grid.west, places.position_width)
    writer.put(Int(string.start.y) - header.grid.south, places.position_width)
    writer.put(string.dx() + header.longest, places.delta_width)
    writer.put(string.dy() + header.longest, places.delta_width)
  }
}

fn write_keys(edit writer: bits.Writer, keys: Table, depth: Depth, leaves: [Leaf]) {
  proved require writer.position() == keys.start, keys.width == 2 * depth
  proved require every leaf in leaves { leaf.square.depth <= depth }
  claim never panics
  claim writer.follows(old writer), writer.position() == keys.start + leaves.size * keys.width
  claim every finished: List<u8> {
    if writer.leads_to(finished) { has_keys(finished, keys, depth, leaves) }
  }

  for place, leaf in leaves {
    invariant writer.follows(old writer), writer.position() == keys.start + place * keys.width
    invariant every finished: List<u8> {
      if writer.leads_to(finished) { has_keys(finished, keys, depth, leaves[..place]) }
    }

    proof grid.keys_are_in_range(leaf.square, depth)
    writer.put(leaf.square.key(depth), keys.width)
  }
}

fn write_offsets(edit writer: bits.Writer, offsets: Table, leaves: [Leaf]) {
  proved require writer.position() == offsets.start, tree.list_bits_of(leaves) < 1 << offsets.width
  claim never panics
  claim writer.follows(old writer)
  claim writer.position() == offsets.start + (leaves.size + 1) * offsets.width
  claim every finished: List<u8> {
    if writer.leads_to(finished) { has_offsets(finished, offsets, leaves, leaves.size + 1) }
  }

  var offset = 0
  proof offsets_add_up(leaves)
  for place, leaf in leaves {
    invariant writer.follows(old writer), writer.position() == offsets.start + place * offsets.width
    invariant offset == offset_of(leaves, place)
    invariant every finished: List<u8> {
      if writer.leads_to(finished) { has_offsets(finished, offsets, leaves, place) }
    }

    writer.put(offset, offsets.width)
    offset += gaps.size_in_bits(leaf.numbers)
  }

  writer.put(offset, offsets.width)
}

fn write_lists(edit writer: bits.Writer, leaves: [Leaf]) {
  spec start = (old writer).position()

  claim never panics
  claim writer.follows(old writer)
  claim writer.position() == start + tree.list_bits_of(leaves)
  claim every finished: List<u8> {
    if writer.leads_to(finished) { has_lists(finished, start, leaves, leaves.size) }
  }

  for place, leaf in leaves {
    invariant writer.follows(old writer), writer.position() == start + offset_of(leaves, place)
    invariant every finished: List<u8> {
      if writer.leads_to(finished) { has_lists(finished, start, leaves, place) }
    }

    gaps.write(edit writer, leaf.numbers)
  }
}

fn seal(edit bytes: List<u8>) {
  require bytes.size >= layout.header_size
  claim is_sealed(bytes), bytes.size == old bytes.size
  claim bytes[layout.checked_from..] == (old bytes)[layout.checked_from..]

  bytes.store_le32(0, layout.signature)
  bytes.store_le32(layout.checksum_at, checksum(bytes))
}

fn checksum(bytes: [u8]) -> u32 { crc.crc32(0, bytes[layout.checked_from..]) }

pub type Damaged = not_an_index | wrong_size | wrong_checksum | malformed

Damaged is Shown {
  fn text(self) -> Text {
    match self {
      :not_an_index => "this isn't an index, or is in another version of the format"
      :wrong_size => "the index isn't the size that its header gives"
      :wrong_checksum => "the index doesn't match its checksum"
      :malformed => "the index has a number that's out of range or out of order"
    }
  }
}

// Checks all that a query relies on to stay in bounds. It doesn't check that each string is listed
// in the right squares, which is left to the checksum.
pub fn load(take bytes: List<u8>) -> Image fails Damaged {
  claim if succeeds { result.bytes == bytes and result.is_well_formed() }
  claim every sent: Image {
    if sent.is_well_formed() and sent.bytes == bytes { succeeds and result == sent }
  }

  claim if succeeds {
    every sent: Image { not is_damaged_copy(bytes, sent.bytes) }
  } by {
    damage_shows(result, sent)
  }

  if bytes.le32(0) != layout.signature { fail :not_an_index }
  if bytes.size < layout.header_size { fail :wrong_size }
  header = Header.read(bytes) else fail :malformed
  places = header.layout()
  if bytes.size != places.size { fail :wrong_size }
  if bytes.load_le32(layout.checksum_at) != checksum(bytes) { fail :wrong_checksum }

  image = Image { bytes, header, layout: places }
  if not (image.has_valid_strings() and image.has_valid_keys() and image.has_valid_lists()) {
    fail :malformed
  }

  image
}

fn Image.has_valid_strings(self) -> Bool {
  claim result == @strings_are_on_the_grid()

  harbor = @header.grid
  for number in 0..@header.string_count {
    (x, y, dx, dy) = @string_fields(number)
    if not (harbor.has_point(x, y) and harbor.has_point(x + dx, y + dy)) { return false }
  }

  true
}

fn Image.has_valid_keys(self) -> Bool {
  claim result == @keys_rise_from_zero()

  for place in 1..@header.totals.square_count {
    if @key(place - 1) >= @key(place) { return false }
  }

  @key(0) == 0
}

fn Image.has_valid_lists(self) -> Bool {
  claim result == @lists_are_in_order()

  lists_end = @layout.lists_start + @header.totals.list_bits
  for place in 0..@header.totals.square_count {
    invariant every earlier in 0..place { @list_is_valid(earlier) }

    start = @list_start(place)
    end = @list_start(place + 1)
    if not (start <= end <= lists_end and gaps.is_valid(@bytes, start, end, @header.string_count)) {
      return false
    }
  }

  @list_start(0) == @layout.lists_start and @list_start(@header.totals.square_count) == lists_end
}

pub inline fn Image.string(self, number: Int) -> Segment {
  proved require @strings_are_on_the_grid(), 0 <= number < @header.string_count
  claim never panics
  claim result == @recorded(number)

  (x, y, dx, dy) = @string_fields(number)
  Segment(i32(x), i32(y), i32(x + dx), i32(y + dy))
}

inline fn Image.string_fields(self, number: Int) -> (Int, Int, Int, Int) {
  proved require 0 <= number < @header.string_count
  claim never panics
  claim result == fields_at(@bytes, @header, @layout, number)

  position_width = @layout.position_width
  delta_width = @layout.delta_width
  position_at = layout.strings_start + number * @layout.string_width
  delta_at = position_at + 2 * position_width
  x = @header.grid.west + bits.read(@bytes, position_at, position_width)
  y = @header.grid.south + bits.read(@bytes, position_at + position_width, position_width)
  dx = bits.read(@bytes, delta_at, delta_width) - @header.longest
  dy = bits.read(@bytes, delta_at + delta_width, delta_width) - @header.longest
  (x, y, dx, dy)
}

// The key of the square at this place in the sorted list.
pub inline fn Image.key(self, place: Int) -> Int {
  proved require 0 <= place < @header.totals.square_count
  claim never panics
  claim result == @key_at(place)

  @layout.keys.read(@bytes, place)
}

// The numbers of the strings in the square at this place.
pub inline fn Image.listed(self, place: Int) -> gaps.Reader {
  proved require @lists_are_in_order(), 0 <= place < @header.totals.square_count
  claim never panics
  claim result.remaining() == @list_at(place)
  claim every number in result.remaining() { 0 <= number < @header.string_count }

  gaps.read(@bytes, @list_start(place), @list_start(place + 1))
}

fn Image.list_start(self, place: Int) -> Int {
  proved require 0 <= place <= @header.totals.square_count
  claim never panics
  claim result == @list_start_at(place)

  @layout.lists_start + @layout.offsets.read(@bytes, place)
}
