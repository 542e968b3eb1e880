// Writes a header, its strings and its squares as bytes, in the format that layout.stet describes.

part of image

fn encode(header: Header, strings: [Segment], berths: [Berth], leaves: [Leaf]) -> List<u8> {
  proved require header.is_possible(), header.string_count == strings.size
  proved require header.totals.square_count == leaves.size
  proved require header.totals.list_bits == tree.list_bits_of(leaves)
  proved require every string in strings { fits_fields(header, string) }
  proved require every berth in berths { berth < 1 << header.berth_width }
  proved require every leaf in leaves { leaf.square.depth <= header.totals.depth }
  claim never panics
  claim is_sealed(result, header.signature()),
    header.is_in(result),
    result.size == header.layout().size
  claim has_tables(result, header, header.layout(), strings, berths, leaves)

  places = header.layout()
  var writer = bits.Writer(blank_size: layout.checked_from)
  header.write(edit writer)
  write_strings(edit writer, header, places, strings, berths)
  write_keys(edit writer, places.keys, header.totals.depth, leaves)
  write_offsets(edit writer, places.offsets, leaves)
  write_lists(edit writer, leaves)

  var bytes = writer.finish()
  seal(edit bytes, header.signature())
  bytes
}

fn write_strings(
  edit writer: bits.Writer,
  header: Header,
  places: Layout,
  strings: [Segment],
  berths: [Berth],
) {
  proved require writer.position() == places.strings_start
  proved require every berth in berths { berth < 1 << header.berth_width }
  proved require places.has_room_for_strings(header),
    every string in strings { fits_fields(header, string) }
  claim never panics
  claim writer.follows(old writer)
  claim writer.position() == places.strings_start + strings.size * places.string_width
  claim every finished: List<u8> {
    if writer.leads_to(finished) { has_strings(finished, header, places, strings, berths) }
  }

  for number, string in strings {
    invariant writer.position() == places.strings_start + number * places.string_width
    invariant every finished: List<u8> {
      if writer.leads_to(finished) {
        has_strings(finished, header, places, strings[..number], berths)
      }
    }

    writer.put(Int(string.start.x) - header.grid.west, places.position_width)
    writer.put(Int(string.start.y) - header.grid.south, places.position_width)
    writer.put(string.dx() + header.longest, places.delta_width)
    writer.put(string.dy() + header.longest, places.delta_width)
    writer.put(berths.get(number) else 0, header.berth_width)
  }
}

fn write_keys(edit writer: bits.Writer, keys: Table, depth: Depth, leaves: [Leaf]) {
  proved require writer.position() == keys.start, keys.width == 2 * depth
  proved require every leaf in leaves { leaf.square.depth <= depth }
  claim never panics
  claim writer.follows(old writer), writer.position() == keys.start + leaves.size * keys.width
  claim every finished: List<u8> {
    if writer.leads_to(finished) { has_keys(finished, keys, depth, leaves) }
  }

  for place, leaf in leaves {
    invariant writer.follows(old writer), writer.position() == keys.start + place * keys.width
    invariant every finished: List<u8> {
      if writer.leads_to(finished) { has_keys(finished, keys, depth, leaves[..place]) }
    }

    proof grid.keys_are_in_range(leaf.square, depth)
    writer.put(leaf.square.key(depth), keys.width)
  }
}

fn write_offsets(edit writer: bits.Writer, offsets: Table, leaves: [Leaf]) {
  proved require writer.position() == offsets.start, tree.list_bits_of(leaves) < 1 << offsets.width
  claim never panics
  claim writer.follows(old writer)
  claim writer.position() == offsets.start + (leaves.size + 1) * offsets.width
  claim every finished: List<u8> {
    if writer.leads_to(finished) { has_offsets(finished, offsets, leaves, leaves.size + 1) }
  }

  var offset = 0
  proof offsets_add_up(leaves)
  for place, leaf in leaves {
    invariant writer.follows(old writer), writer.position() == offsets.start + place * offsets.width
    invariant offset == offset_of(leaves, place)
    invariant every finished: List<u8> {
      if writer.leads_to(finished) { has_offsets(finished, offsets, leaves, place) }
    }

    writer.put(offset, offsets.width)
    offset += gaps.size_in_bits(leaf.numbers)
  }

  writer.put(offset, offsets.width)
}

fn write_lists(edit writer: bits.Writer, leaves: [Leaf]) {
  spec start = (old writer).position()

  claim never panics
  claim writer.follows(old writer)
  claim writer.position() == start + tree.list_bits_of(leaves)
  claim every finished: List<u8> {
    if writer.leads_to(finished) { has_lists(finished, start, leaves, leaves.size) }
  }

  for place, leaf in leaves {
    invariant writer.follows(old writer), writer.position() == start + offset_of(leaves, place)
    invariant every finished: List<u8> {
      if writer.leads_to(finished) { has_lists(finished, start, leaves, place) }
    }

    gaps.write(edit writer, leaf.numbers)
  }
}

fn seal(edit bytes: List<u8>, signature: u32) {
  require bytes.size >= layout.plain_header_size
  claim is_sealed(bytes, signature), bytes.size == old bytes.size
  claim bytes[layout.checked_from..] == (old bytes)[layout.checked_from..]

  bytes.store_le32(layout.signature_at, signature)
  bytes.store_le32(layout.checksum_at, checksum(bytes))
}

fn checksum(bytes: [u8]) -> u32 {
  proved require bytes.size >= layout.checked_from

  crc.crc32(0, bytes[layout.checked_from..])
}
