// What an index's bytes stand for, in words for claims. None of this is compiled.

part of image

// The string that has this number. For an importer's sake, this can't call `Segment.new` (see the
// top of harborlines.stet).
pub spec fn Image.recorded(self, number: Int) -> Segment {
  opaque

  (x, y, dx, dy) = fields_at(@bytes, @header, @layout, number)
  Segment {
    start: Point { x: i32.wrap(x), y: i32.wrap(y) },
    end: Point { x: i32.wrap(x + dx), y: i32.wrap(y + dy) },
  }
}

// The berth that the string with this number has.
pub spec fn Image.berth_at(self, number: Int) -> Int {
  opaque

  claim result >= 0

  berth_field(@bytes, @header, @layout, number)
}

// The string that has this number, with its berth. Only a malformed image has one that's too wide.
pub spec fn Image.gear_at(self, number: Int) -> Gear {
  Gear { string: @recorded(number), berth: min(@berth_at(number), widest_berth) }
}

// This and `fields_at` work out their own positions, so that they check the Layout's methods.
spec fn berth_field(bytes: [u8], header: Header, places: Layout, number: Int) -> Int {
  position_at = places.strings_start + number * places.string_width
  bits.field(
    bytes,
    position_at + 2 * (places.position_width + places.delta_width),
    header.berth_width,
  )
}

// A string's start, and how far it runs along each axis.
spec fn fields_at(
  bytes: [u8],
  header: Header,
  places: Layout,
  number: Int,
) -> (Int, Int, Int, Int) {
  position_at = places.strings_start + number * places.string_width
  delta_at = position_at + 2 * places.position_width
  (
    header.grid.west + bits.field(bytes, position_at, places.position_width),
    header.grid.south
      + bits.field(bytes, position_at + places.position_width, places.position_width),
    bits.field(bytes, delta_at, places.delta_width) - header.longest,
    bits.field(bytes, delta_at + places.delta_width, places.delta_width) - header.longest,
  )
}

// The first key of the square at this place in the sorted list. After the last, it's the end of the
// keys.
pub spec fn Image.key_at(self, place: Int) -> Int {
  opaque

  if place < @header.totals.square_count {
    @layout.keys.field(@bytes, place)
  } else {
    1 << (2 * @header.totals.depth)
  }
}

spec fn Image.list_start_at(self, place: Int) -> Int {
  @layout.lists_start + @layout.offsets.field(@bytes, place)
}

// The numbers of the strings that the square at this place lists.
pub spec fn Image.list_at(self, place: Int) -> [Int] {
  opaque

  gaps.list_at(@bytes, @list_start_at(place), @list_start_at(place + 1))
}

// The total length of the squares' lists.
pub spec fn Image.listing_count(self) -> Int {
  opaque

  range_list(0, @header.totals.square_count).sum(place => @list_at(place).size)
}

// All that a query relies on to stay in bounds.
pub spec fn Image.is_well_formed(self) -> Bool {
  @strings_are_on_the_grid()
    and @keys_rise_from_zero()
    and @lists_are_in_order()
    and @berths_are_in_range()
}

pub spec fn Image.berths_are_in_range(self) -> Bool {
  opaque

  every number in 0..@header.string_count { @berth_at(number) <= widest_berth }
}

pub proof fn other_berths_are_usual(image: Image, number: Int) {
  require 0 <= number < image.header.string_count
  claim image.berth_at(number) <= image.wide_berths.usual
    or image.wide_berths.numbers.has(u32(number))
}

pub spec fn Image.strings_are_on_the_grid(self) -> Bool {
  opaque

  every number in 0..@header.string_count {
    (x, y, dx, dy) = fields_at(@bytes, @header, @layout, number)
    is_on_grid(@header.grid, x, y) and is_on_grid(@header.grid, x + dx, y + dy)
  }
}

spec fn is_on_grid(grid: Grid, x: Int, y: Int) -> Bool {
  grid.has_spot(Spot { x, y }) and x < 1 << 31 and y < 1 << 31
}

pub spec fn Image.keys_rise_from_zero(self) -> Bool {
  opaque

  @key_at(0) == 0
    and every place in 1..@header.totals.square_count { @key_at(place - 1) < @key_at(place) }
}

pub spec fn Image.lists_are_in_order(self) -> Bool {
  opaque

  @list_start_at(0) == @layout.lists_start
    and @list_start_at(@header.totals.square_count)
      == @layout.lists_start + @header.totals.list_bits
    and every place in 0..@header.totals.square_count { @list_is_valid(place) }
}

spec fn Image.list_is_valid(self, place: Int) -> Bool {
  start = @list_start_at(place)
  end = @list_start_at(place + 1)
  start <= end <= @layout.lists_start + @header.totals.list_bits
    and gaps.is_whole(@bytes, start, end)
    and every number in @list_at(place) { 0 <= number < @header.string_count }
}

// Whether each string is listed in every square that it passes through.
pub spec fn Image.is_complete(self) -> Bool {
  opaque

  every place in 0..@header.totals.square_count {
    every number in 0..@header.string_count {
      every spot: Spot {
        if passes_through(@recorded(number), spot) and @has_spot(place, spot) {
          @list_at(place).has(number)
        }
      }
    }
  }
}

pub spec fn Image.has_spot(self, place: Int, spot: Spot) -> Bool {
  @header.grid.has_spot(spot) and @key_at(place) <= @key_of(spot) < @key_at(place + 1)
}

pub spec fn Image.key_of(self, spot: Spot) -> Int {
  @header.grid.key_of(spot, @header.totals.depth)
}

// Whether the bytes start with this signature and their own checksum.
spec fn is_sealed(bytes: [u8], signature: u32) -> Bool {
  bytes.size >= layout.plain_header_size
    and bytes.load_le32(0) == signature
    and bytes.load_le32(layout.checksum_at) == crc.crc32_of(0, bytes[layout.checked_from..])
}

// The berth that `build` was given for a string. One that's shared without a berth has 0.
pub spec fn berth_of(berths: [Berth], number: Int) -> Int {
  if 0 <= number < berths.size { berths[number] } else { 0 }
}
