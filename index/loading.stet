// Checks the bytes that a plotter is given, and makes an image of them.

part of image

pub type Damaged = not_an_index | wrong_size | wrong_checksum | malformed

Damaged is Shown {
  fn text(self) -> Text {
    match self {
      :not_an_index => "this isn't an index, or is in another version of the format"
      :wrong_size => "the index isn't the size that its header gives"
      :wrong_checksum => "the index doesn't match its checksum"
      :malformed => "the index has a number that's out of range or out of order"
    }
  }
}

// Checks all that a query relies on to stay in bounds. It doesn't check that each string is listed
// in the right squares, which is left to the checksum.
pub fn load(take bytes: List<u8>) -> Image fails Damaged {
  claim if succeeds { result.bytes == bytes and result.is_well_formed() }
  claim every sent: Image {
    if sent.is_well_formed() and sent.bytes == bytes { succeeds and result == sent }
  }

  claim if succeeds {
    every sent: Image { not is_damaged_copy(bytes, sent.bytes) }
  } by {
    damage_shows(result, sent)
  }

  signature = bytes.le32(layout.signature_at) else fail :not_an_index
  if signature != layout.plain_signature and signature != layout.berths_signature {
    fail :not_an_index
  }

  if bytes.size < layout.header_size(signature) { fail :wrong_size }
  header = Header.read(bytes) else fail :malformed
  places = header.layout()
  if bytes.size != places.size { fail :wrong_size }
  if bytes.load_le32(layout.checksum_at) != checksum(bytes) { fail :wrong_checksum }

  wide_berths = find_wide_berths(bytes, header, places)
  image = Image { bytes, header, layout: places, wide_berths }
  if not (image.has_valid_strings()
      and image.has_valid_keys()
      and image.has_valid_lists()
      and image.has_valid_berths()) {
    fail :malformed
  }

  image
}

fn Image.has_valid_strings(self) -> Bool {
  claim result == @strings_are_on_the_grid()

  grid = @header.grid
  for number in 0..@header.string_count {
    (x, y, dx, dy) = @string_fields(number)
    if not (grid.has_point(x, y) and grid.has_point(x + dx, y + dy)) { return false }
  }

  true
}

fn Image.has_valid_berths(self) -> Bool {
  claim result == @berths_are_in_range()

  // A narrower field can't hold too much.
  if 1 << @header.berth_width <= widest_berth { return true }
  for number in 0..@header.string_count {
    if read_berth(@bytes, @header, @layout, number) > widest_berth { return false }
  }

  true
}

fn Image.has_valid_keys(self) -> Bool {
  claim result == @keys_rise_from_zero()

  for place in 1..@header.totals.square_count {
    if @key(place - 1) >= @key(place) { return false }
  }

  @key(0) == 0
}

fn Image.has_valid_lists(self) -> Bool {
  claim result == @lists_are_in_order()

  lists_end = @layout.lists_start + @header.totals.list_bits
  for place in 0..@header.totals.square_count {
    invariant every earlier in 0..place { @list_is_valid(earlier) }

    start = @list_start(place)
    end = @list_start(place + 1)
    if not (start <= end <= lists_end and gaps.is_valid(@bytes, start, end, @header.string_count)) {
      return false
    }
  }

  @list_start(0) == @layout.lists_start and @list_start(@header.totals.square_count) == lists_end
}
