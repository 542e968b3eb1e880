// Builds an image of the strings, with as many squares as its budget allows.

part of image

pub type Cap = Size where it <= layout.max_size

// Even with no square split, the strings take `needed` bytes.
pub data TooLarge { needed: Int, allowed: Int }

TooLarge is Shown {
  fn text(self) -> Text {
    "the index needs at least {@needed} bytes, and may have only {@allowed}"
  }
}

// There's a berth for each string, or there are none. Only a test lowers the cap, so that it
// needn't build 512 MiB to reach it.
pub fn build(
  strings: [Segment],
  max_bytes: Size,
  berths: [Berth] = [],
  cap: Cap = layout.max_size,
) -> Image fails TooLarge {
  proved require berths.is_empty() or berths.size == strings.size
  claim never panics
  claim if fails refusal {
    min(max_bytes, cap) == refusal.allowed < refusal.needed <= 53 + 19 * strings.size
  }

  claim if fails refusal and berths.all(berth => berth == 0) {
    refusal.needed <= 52 + 17 * strings.size
  }

  claim if succeeds { result.bytes.size <= min(max_bytes, cap) }
  claim if succeeds { result.header.string_count == strings.size }
  claim if succeeds {
    every number, string in strings { result.recorded(number) == string }
  }

  claim if succeeds {
    every number in 0..strings.size { result.berth_at(number) == berth_of(berths, number) }
  }

  claim if succeeds { result.is_well_formed() and result.is_complete() }
  claim if succeeds {
    result.listing_count() <= tree.listings_per_string * strings.size
  }

  allowed = min(max_bytes, cap)
  smallest = smallest_header(strings, berths)
  needed = smallest.layout().size
  if needed > allowed { fail TooLarge { needed, allowed } }

  grown = tree.grow(
    strings,
    smallest.grid,
    tried => Header { ..smallest, totals: tried }.layout().size <= allowed,
  )
  header = Header { ..smallest, totals: grown.totals }
  places = header.layout()
  proof squares_fit_their_keys(grown.leaves, grown.totals.depth)
  bytes = encode(header, strings, berths, grown.leaves)
  wide_berths = find_wide_berths(bytes, header, places)
  image = Image { bytes, header, layout: places, wide_berths }
  proof written_image_is_right(image, strings, berths, grown)
  image
}

// The header of an index in which no square is split. Don't claim its totals, since an importer's
// `stet prove` then fails at the call of `grow`.
fn smallest_header(strings: [Segment], berths: [Berth]) -> Header {
  claim never panics
  claim result.string_count == strings.size
  claim every string in strings { result.grid.holds(string) }
  claim every string in strings { string.extent() <= result.longest }
  claim every berth in berths { berth < 1 << result.berth_width }
  claim if berths.all(berth => berth == 0) { result.berth_width == 0 }

  var longest = 0
  for done, string in strings {
    invariant 0 <= longest < 1 << 32,
      every earlier in strings[..done] { earlier.extent() <= longest }

    longest = max(longest, string.extent())
  }

  Header {
    grid: Grid.around(strings),
    longest: u32(longest),
    string_count: strings.size,
    totals: Totals.of_one_square(strings.size),
    berth_width: bits.width_of(berths.max() else 0),
  }
}
