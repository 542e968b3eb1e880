// An index as the bytes that a plotter holds: writing them, and reading their parts in place.

part wide_berths, meaning, encoding_proof, damage_proof

import crc
import ./berths { Berth, Gear, widest_berth }
import ./bits
import ./gaps
import ./geometry { Point, Segment }
import ./grid { Depth, Grid }
import ./layout { Header, Layout, Table }
import ./spots { Spot, passes_through }
import ./tree { Leaf, Totals, Tree }

// The other fields are worked out from the bytes once, so that no query has to.
pub type Image {
  pub readonly bytes: List<u8>,
  pub readonly header: Header,
  layout: Layout,
  pub readonly wide_berths: WideBerths,
}
  claim is_sealed(@bytes, @header.signature()), @header.is_possible(), @header.is_in(@bytes)
  claim @layout == @header.layout(), @bytes.size == @layout.size
  claim @wide_berths == find_wide_berths(@bytes, @header, @layout)
  claim @wide_berths.are_right_for(@bytes, @header, @layout)

pub type Cap = Size where it <= layout.max_size

// Even with no square split, the strings take `needed` bytes.
pub data TooLarge { needed: Int, allowed: Int }

TooLarge is Shown {
  fn text(self) -> Text {
    "the index needs at least {@needed} bytes, and may have only {@allowed}"
  }
}

// There's a berth for each string, or there are none. Only a test lowers the cap, so that it
// needn't build 512 MiB to reach it.
pub fn build(
  strings: [Segment],
  max_bytes: Size,
  berths: [Berth] = [],
  cap: Cap = layout.max_size,
) -> Image fails TooLarge {
  proved require berths.is_empty() or berths.size == strings.size
  claim never panics
  claim if fails refusal {
    min(max_bytes, cap) == refusal.allowed < refusal.needed <= 53 + 19 * strings.size
  }

  claim if fails refusal and berths.all(berth => berth == 0) {
    refusal.needed <= 52 + 17 * strings.size
  }

  claim if succeeds { result.bytes.size <= min(max_bytes, cap) }
  claim if succeeds { result.header.string_count == strings.size }
  claim if succeeds {
    every number, string in strings { result.recorded(number) == string }
  }

  claim if succeeds {
    every number in 0..strings.size { result.berth_at(number) == berth_of(berths, number) }
  }

  claim if succeeds { result.is_well_formed() and result.is_complete() }
  claim if succeeds {
    result.listing_count() <= tree.listings_per_string * strings.size
  }

  allowed = min(max_bytes, cap)
  smallest = smallest_header(strings, berths)
  needed = smallest.layout().size
  if needed > allowed { fail TooLarge { needed, allowed } }

  grown = tree.grow(
    strings,
    smallest.grid,
    tried => Header { ..smallest, totals: tried }.layout().size <= allowed,
  )
  header = Header { ..smallest, totals: grown.totals }
  places = header.layout()
  proof squares_fit_their_keys(grown.leaves, grown.totals.depth)
  bytes = encode(header, strings, berths, grown.leaves)
  wide_berths = find_wide_berths(bytes, header, places)
  image = Image { bytes, header, layout: places, wide_berths }
  proof written_image_is_right(image, strings, berths, grown)
  image
}

// The header of an index in which no square is split. Don't claim its totals, since an importer's
// `stet prove` then fails at the call of `grow`.
fn smallest_header(strings: [Segment], berths: [Berth]) -> Header {
  claim never panics
  claim result.string_count == strings.size
  claim every string in strings { result.grid.holds(string) }
  claim every string in strings { string.extent() <= result.longest }
  claim every berth in berths { berth < 1 << result.berth_width }
  claim if berths.all(berth => berth == 0) { result.berth_width == 0 }

  var longest = 0
  for done, string in strings {
    invariant 0 <= longest < 1 << 32,
      every earlier in strings[..done] { earlier.extent() <= longest }

    longest = max(longest, string.extent())
  }

  Header {
    grid: Grid.around(strings),
    longest: u32(longest),
    string_count: strings.size,
    totals: Totals.of_one_square(strings.size),
    berth_width: bits.width_of(berths.max() else 0),
  }
}

fn encode(header: Header, strings: [Segment], berths: [Berth], leaves: [Leaf]) -> List<u8> {
  proved require header.is_possible(), header.string_count == strings.size
  proved require header.totals.square_count == leaves.size
  proved require header.totals.list_bits == tree.list_bits_of(leaves)
  proved require every string in strings { fits_fields(header, string) }
  proved require every berth in berths { berth < 1 << header.berth_width }
  proved require every leaf in leaves { leaf.square.depth <= header.totals.depth }
  claim never panics
  claim is_sealed(result, header.signature()),
    header.is_in(result),
    result.size == header.layout().size
  claim has_tables(result, header, header.layout(), strings, berths, leaves)

  places = header.layout()
  var writer = bits.Writer(blank_size: layout.checked_from)
  header.write(edit writer)
  write_strings(edit writer, header, places, strings, berths)
  write_keys(edit writer, places.keys, header.totals.depth, leaves)
  write_offsets(edit writer, places.offsets, leaves)
  write_lists(edit writer, leaves)

  var bytes = writer.finish()
  seal(edit bytes, header.signature())
  bytes
}

fn write_strings(
  edit writer: bits.Writer,
  header: Header,
  places: Layout,
  strings: [Segment],
  berths: [Berth],
) {
  proved require writer.position() == places.strings_start
  proved require every berth in berths { berth < 1 << header.berth_width }
  proved require places.has_room_for_strings(header),
    every string in strings { fits_fields(header, string) }
  claim never panics
  claim writer.follows(old writer)
  claim writer.position() == places.strings_start + strings.size * places.string_width
  claim every finished: List<u8> {
    if writer.leads_to(finished) { has_strings(finished, header, places, strings, berths) }
  }

  for number, string in strings {
    invariant writer.position() == places.strings_start + number * places.string_width
    invariant every finished: List<u8> {
      if writer.leads_to(finished) {
        has_strings(finished, header, places, strings[..number], berths)
      }
    }

    writer.put(Int(string.start.x) - header.grid.west, places.position_width)
    writer.put(Int(string.start.y) - header.grid.south, places.position_width)
    writer.put(string.dx() + header.longest, places.delta_width)
    writer.put(string.dy() + header.longest, places.delta_width)
    writer.put(berths.get(number) else 0, header.berth_width)
  }
}

fn write_keys(edit writer: bits.Writer, keys: Table, depth: Depth, leaves: [Leaf]) {
  proved require writer.position() == keys.start, keys.width == 2 * depth
  proved require every leaf in leaves { leaf.square.depth <= depth }
  claim never panics
  claim writer.follows(old writer), writer.position() == keys.start + leaves.size * keys.width
  claim every finished: List<u8> {
    if writer.leads_to(finished) { has_keys(finished, keys, depth, leaves) }
  }

  for place, leaf in leaves {
    invariant writer.follows(old writer), writer.position() == keys.start + place * keys.width
    invariant every finished: List<u8> {
      if writer.leads_to(finished) { has_keys(finished, keys, depth, leaves[..place]) }
    }

    proof grid.keys_are_in_range(leaf.square, depth)
    writer.put(leaf.square.key(depth), keys.width)
  }
}

fn write_offsets(edit writer: bits.Writer, offsets: Table, leaves: [Leaf]) {
  proved require writer.position() == offsets.start, tree.list_bits_of(leaves) < 1 << offsets.width
  claim never panics
  claim writer.follows(old writer)
  claim writer.position() == offsets.start + (leaves.size + 1) * offsets.width
  claim every finished: List<u8> {
    if writer.leads_to(finished) { has_offsets(finished, offsets, leaves, leaves.size + 1) }
  }

  var offset = 0
  proof offsets_add_up(leaves)
  for place, leaf in leaves {
    invariant writer.follows(old writer), writer.position() == offsets.start + place * offsets.width
    invariant offset == offset_of(leaves, place)
    invariant every finished: List<u8> {
      if writer.leads_to(finished) { has_offsets(finished, offsets, leaves, place) }
    }

    writer.put(offset, offsets.width)
    offset += gaps.size_in_bits(leaf.numbers)
  }

  writer.put(offset, offsets.width)
}

fn write_lists(edit writer: bits.Writer, leaves: [Leaf]) {
  spec start = (old writer).position()

  claim never panics
  claim writer.follows(old writer)
  claim writer.position() == start + tree.list_bits_of(leaves)
  claim every finished: List<u8> {
    if writer.leads_to(finished) { has_lists(finished, start, leaves, leaves.size) }
  }

  for place, leaf in leaves {
    invariant writer.follows(old writer), writer.position() == start + offset_of(leaves, place)
    invariant every finished: List<u8> {
      if writer.leads_to(finished) { has_lists(finished, start, leaves, place) }
    }

    gaps.write(edit writer, leaf.numbers)
  }
}

fn seal(edit bytes: List<u8>, signature: u32) {
  require bytes.size >= layout.plain_header_size
  claim is_sealed(bytes, signature), bytes.size == old bytes.size
  claim bytes[layout.checked_from..] == (old bytes)[layout.checked_from..]

  bytes.store_le32(0, signature)
  bytes.store_le32(layout.checksum_at, checksum(bytes))
}

fn checksum(bytes: [u8]) -> u32 {
  proved require bytes.size >= layout.checked_from

  crc.crc32(0, bytes[layout.checked_from..])
}

pub type Damaged = not_an_index | wrong_size | wrong_checksum | malformed

Damaged is Shown {
  fn text(self) -> Text {
    match self {
      :not_an_index => "this isn't an index, or is in another version of the format"
      :wrong_size => "the index isn't the size that its header gives"
      :wrong_checksum => "the index doesn't match its checksum"
      :malformed => "the index has a number that's out of range or out of order"
    }
  }
}

// Checks all that a query relies on to stay in bounds. It doesn't check that each string is listed
// in the right squares, which is left to the checksum.
pub fn load(take bytes: List<u8>) -> Image fails Damaged {
  claim if succeeds { result.bytes == bytes and result.is_well_formed() }
  claim every sent: Image {
    if sent.is_well_formed() and sent.bytes == bytes { succeeds and result == sent }
  }

  claim if succeeds {
    every sent: Image { not is_damaged_copy(bytes, sent.bytes) }
  } by {
    damage_shows(result, sent)
  }

  signature = bytes.le32(0) else fail :not_an_index
  if signature != layout.plain_signature and signature != layout.berths_signature {
    fail :not_an_index
  }

  if bytes.size < layout.header_size(signature) { fail :wrong_size }
  header = Header.read(bytes) else fail :malformed
  places = header.layout()
  if bytes.size != places.size { fail :wrong_size }
  if bytes.load_le32(layout.checksum_at) != checksum(bytes) { fail :wrong_checksum }

  wide_berths = find_wide_berths(bytes, header, places)
  image = Image { bytes, header, layout: places, wide_berths }
  if not (image.has_valid_strings()
      and image.has_valid_keys()
      and image.has_valid_lists()
      and image.has_valid_berths()) {
    fail :malformed
  }

  image
}

fn Image.has_valid_strings(self) -> Bool {
  claim result == @strings_are_on_the_grid()

  harbor = @header.grid
  for number in 0..@header.string_count {
    (x, y, dx, dy) = @string_fields(number)
    if not (harbor.has_point(x, y) and harbor.has_point(x + dx, y + dy)) { return false }
  }

  true
}

fn Image.has_valid_berths(self) -> Bool {
  claim result == @berths_are_in_range()

  // A narrower field can't hold too much.
  if 1 << @header.berth_width <= widest_berth { return true }
  for number in 0..@header.string_count {
    if read_berth(@bytes, @header, @layout, number) > widest_berth { return false }
  }

  true
}

fn Image.has_valid_keys(self) -> Bool {
  claim result == @keys_rise_from_zero()

  for place in 1..@header.totals.square_count {
    if @key(place - 1) >= @key(place) { return false }
  }

  @key(0) == 0
}

fn Image.has_valid_lists(self) -> Bool {
  claim result == @lists_are_in_order()

  lists_end = @layout.lists_start + @header.totals.list_bits
  for place in 0..@header.totals.square_count {
    invariant every earlier in 0..place { @list_is_valid(earlier) }

    start = @list_start(place)
    end = @list_start(place + 1)
    if not (start <= end <= lists_end and gaps.is_valid(@bytes, start, end, @header.string_count)) {
      return false
    }
  }

  @list_start(0) == @layout.lists_start and @list_start(@header.totals.square_count) == lists_end
}

pub inline fn Image.string(self, number: Int) -> Segment {
  proved require @strings_are_on_the_grid(), 0 <= number < @header.string_count
  claim never panics
  claim result == @recorded(number)

  (x, y, dx, dy) = @string_fields(number)
  Segment(i32(x), i32(y), i32(x + dx), i32(y + dy))
}

inline fn Image.string_fields(self, number: Int) -> (Int, Int, Int, Int) {
  proved require 0 <= number < @header.string_count
  claim never panics
  claim result == fields_at(@bytes, @header, @layout, number)

  position_width = @layout.position_width
  delta_width = @layout.delta_width
  position_at = @layout.strings_start + number * @layout.string_width
  delta_at = position_at + 2 * position_width
  x = @header.grid.west + bits.read(@bytes, position_at, position_width)
  y = @header.grid.south + bits.read(@bytes, position_at + position_width, position_width)
  dx = bits.read(@bytes, delta_at, delta_width) - @header.longest
  dy = bits.read(@bytes, delta_at + delta_width, delta_width) - @header.longest
  (x, y, dx, dy)
}

pub inline fn Image.berth(self, number: Int) -> Berth {
  proved require @berths_are_in_range(), 0 <= number < @header.string_count
  claim never panics
  claim result == @berth_at(number)

  read_berth(@bytes, @header, @layout, number)
}

pub inline fn Image.gear(self, number: Int) -> Gear {
  proved require @strings_are_on_the_grid(),
    @berths_are_in_range(),
    0 <= number < @header.string_count
  claim never panics
  claim result == @gear_at(number)

  Gear { string: @string(number), berth: @berth(number) }
}

inline fn read_berth(bytes: [u8], header: Header, places: Layout, number: Int) -> BerthField {
  proved require places.has_room_for_strings(header), bytes.size == places.size
  proved require 0 <= number < header.string_count
  claim never panics
  claim result == berth_field(bytes, header, places, number)

  position_at = places.strings_start + number * places.string_width
  berth_at = position_at + 2 * (places.position_width + places.delta_width)
  bits.read(bytes, berth_at, header.berth_width)
}

// The key of the square at this place in the sorted list.
pub inline fn Image.key(self, place: Int) -> Int {
  proved require 0 <= place < @header.totals.square_count
  claim never panics
  claim result == @key_at(place)

  @layout.keys.read(@bytes, place)
}

// The numbers of the strings in the square at this place.
pub inline fn Image.listed(self, place: Int) -> gaps.Reader {
  proved require @lists_are_in_order(), 0 <= place < @header.totals.square_count
  claim never panics
  claim result.remaining() == @list_at(place)
  claim every number in result.remaining() { 0 <= number < @header.string_count }

  gaps.read(@bytes, @list_start(place), @list_start(place + 1))
}

fn Image.list_start(self, place: Int) -> Int {
  proved require 0 <= place <= @header.totals.square_count
  claim never panics
  claim result == @list_start_at(place)

  @layout.lists_start + @layout.offsets.read(@bytes, place)
}
