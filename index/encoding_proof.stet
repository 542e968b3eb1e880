// Why an image that's written from a tree is well formed and complete, and has the same strings.

part of image

// The header counts these strings and this tree.
spec fn describes(header: Header, strings: [Segment], grown: Tree) -> Bool {
  header.string_count == strings.size
    and header.totals == grown.totals
    and grown.is_right_for(strings, header.grid)
    and every string in strings { header.grid.holds(string) }
}

// Whether the header's fields can hold the string. For an importer's sake, this can't call
// `extent`, `dx` or `dy` (see the top of harborlines.stet).
spec fn fits_fields(header: Header, string: Segment) -> Bool {
  header.grid.holds(string)
    and -header.longest <= string.end.x - string.start.x <= header.longest
    and -header.longest <= string.end.y - string.start.y <= header.longest
}

spec fn has_strings(
  bytes: [u8],
  header: Header,
  places: Layout,
  strings: [Segment],
  berths: [Berth],
) -> Bool {
  every number, string in strings {
    fields_at(bytes, header, places, number)
        == (string.start.x, string.start.y, string.dx(), string.dy())
      and berth_field(bytes, header, places, number) == berth_of(berths, number)
  }
}

spec fn has_keys(bytes: [u8], keys: Table, depth: Depth, leaves: [Leaf]) -> Bool {
  every place, leaf in leaves { keys.field(bytes, place) == leaf.square.first_key(depth) }
}

// The bits that the lists before this place take.
spec fn offset_of(leaves: [Leaf], place: Int) -> Int {
  claim result >= 0

  if not (0 < place <= leaves.size) { return 0 }
  offset_of(leaves, place - 1) + gaps.size_of(leaves[place - 1].numbers)
}

proof fn offsets_add_up(leaves: [Leaf]) {
  claim offset_of(leaves, leaves.size) == tree.list_bits_of(leaves)
  claim every place in 0..=leaves.size { offset_of(leaves, place) <= tree.list_bits_of(leaves) }
}

spec fn has_offsets(bytes: [u8], offsets: Table, leaves: [Leaf], count: Int) -> Bool {
  every place in 0..count { offsets.field(bytes, place) == offset_of(leaves, place) }
}

spec fn has_lists(bytes: [u8], start: Int, leaves: [Leaf], count: Int) -> Bool {
  require count <= leaves.size

  every place in 0..count {
    gaps.spells(
      bytes,
      start + offset_of(leaves, place),
      start + offset_of(leaves, place + 1),
      leaves[place].numbers,
    )
  }
}

spec fn has_tables(
  bytes: [u8],
  header: Header,
  places: Layout,
  strings: [Segment],
  berths: [Berth],
  leaves: [Leaf],
) -> Bool {
  has_strings(bytes, header, places, strings, berths)
    and has_keys(bytes, places.keys, header.totals.depth, leaves)
    and has_offsets(bytes, places.offsets, leaves, leaves.size + 1)
    and has_lists(bytes, places.lists_start, leaves, leaves.size)
}

proof fn squares_fit_their_keys(leaves: [Leaf], depth: Depth) {
  require tree.tile_the_keys(leaves, depth), every leaf in leaves { leaf.square.depth <= depth }
  claim leaves.size <= 1 << (2 * depth)

  prove every place in 0..leaves.size { place < leaves[place].square.end_key(depth) }
}

proof fn written_image_is_right(image: Image, strings: [Segment], berths: [Berth], grown: Tree) {
  require describes(image.header, strings, grown)
  require has_tables(image.bytes, image.header, image.layout, strings, berths, grown.leaves)
  claim every number, string in strings { image.recorded(number) == string }
  claim every number in 0..strings.size { image.berth_at(number) == berth_of(berths, number) }
  claim image.is_well_formed(), image.is_complete()
  claim image.listing_count() == tree.listings_of(grown.leaves)

  depth = grown.totals.depth
  offsets_add_up(grown.leaves)
  prove every place, leaf in grown.leaves {
    image.key_at(place) == leaf.square.first_key(depth)
      and image.key_at(place + 1) == leaf.square.end_key(depth)
  }

  prove every place, leaf in grown.leaves { image.list_at(place) == leaf.numbers }
  prove every place, leaf in grown.leaves { image.key_at(place) < image.key_at(place + 1) } by {
    grid.keys_are_in_range(leaf.square, depth)
  }

  prove every place in 0..grown.leaves.size { image.list_is_valid(place) } by {
    prove grown.leaves[place].lists_its_strings(strings, image.header.grid)
  }

  prove image.lists_are_in_order()
  prove every place, leaf in grown.leaves {
    every number, string in strings {
      every spot: Spot {
        if passes_through(string, spot) and image.has_spot(place, spot) {
          image.list_at(place).has(number)
        }
      }
    }
  } by {
    grid.has_the_keys_that_it_covers(image.header.grid, leaf.square, spot, depth)
    prove tree.is_listed(leaf.numbers, number)
  }
}
