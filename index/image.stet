// An index as the bytes that a plotter holds, and how queries read their parts in place.
//
// An image comes from building.stet, which has writing.stet encode it, or from loading.stet.

part building, writing, loading, wide_berths, meaning, encoding_proof, damage_proof

import crc
import ./berths { Berth, Gear, widest_berth }
import ./bits
import ./gaps
import ./geometry { Point, Segment }
import ./grid { Depth, Grid }
import ./layout { Header, Layout, Table }
import ./spots { Spot, passes_through }
import ./tree { Leaf, Totals, Tree }

// The other fields are worked out from the bytes once, so that no query has to.
pub type Image {
  pub readonly bytes: List<u8>,
  pub readonly header: Header,
  layout: Layout,
  pub readonly wide_berths: WideBerths,
}
  claim is_sealed(@bytes, @header.signature()), @header.is_possible(), @header.is_in(@bytes)
  claim @layout == @header.layout(), @bytes.size == @layout.size
  claim @wide_berths == find_wide_berths(@bytes, @header, @layout)
  claim @wide_berths.are_right_for(@bytes, @header, @layout)

pub inline fn Image.string(self, number: Int) -> Segment {
  proved require @strings_are_on_the_grid(), 0 <= number < @header.string_count
  claim never panics
  claim result == @recorded(number)

  (x, y, dx, dy) = @string_fields(number)
  Segment(i32(x), i32(y), i32(x + dx), i32(y + dy))
}

inline fn Image.string_fields(self, number: Int) -> (Int, Int, Int, Int) {
  proved require 0 <= number < @header.string_count
  claim never panics
  claim result == fields_at(@bytes, @header, @layout, number)

  position_width = @layout.position_width
  delta_width = @layout.delta_width
  position_at = @layout.record_start(number)
  delta_at = position_at + 2 * position_width
  x = @header.grid.west + bits.read(@bytes, position_at, position_width)
  y = @header.grid.south + bits.read(@bytes, position_at + position_width, position_width)
  dx = bits.read(@bytes, delta_at, delta_width) - @header.longest
  dy = bits.read(@bytes, delta_at + delta_width, delta_width) - @header.longest
  (x, y, dx, dy)
}

pub inline fn Image.berth(self, number: Int) -> Berth {
  proved require @berths_are_in_range(), 0 <= number < @header.string_count
  claim never panics
  claim result == @berth_at(number)

  read_berth(@bytes, @header, @layout, number)
}

pub inline fn Image.gear(self, number: Int) -> Gear {
  proved require @strings_are_on_the_grid(),
    @berths_are_in_range(),
    0 <= number < @header.string_count
  claim never panics
  claim result == @gear_at(number)

  Gear { string: @string(number), berth: @berth(number) }
}

inline fn read_berth(bytes: [u8], header: Header, places: Layout, number: Int) -> BerthField {
  proved require places.has_room_for_strings(header), bytes.size == places.size
  proved require 0 <= number < header.string_count
  claim never panics
  claim result == berth_field(bytes, header, places, number)

  bits.read(bytes, places.berth_start(number), header.berth_width)
}

// The key of the square at this place in the sorted list.
pub inline fn Image.key(self, place: Int) -> Int {
  proved require 0 <= place < @header.totals.square_count
  claim never panics
  claim result == @key_at(place)

  @layout.keys.read(@bytes, place)
}

// The numbers of the strings in the square at this place.
pub inline fn Image.listed(self, place: Int) -> gaps.Reader {
  proved require @lists_are_in_order(), 0 <= place < @header.totals.square_count
  claim never panics
  claim result.remaining() == @list_at(place)
  claim every number in result.remaining() { 0 <= number < @header.string_count }

  gaps.read(@bytes, @list_start(place), @list_start(place + 1))
}

fn Image.list_start(self, place: Int) -> Int {
  proved require 0 <= place <= @header.totals.square_count
  claim never panics
  claim result == @list_start_at(place)

  @layout.lists_start + @layout.offsets.read(@bytes, place)
}
