// Sets the few widest berths apart from the rest.
//
// A string is only listed in the squares that it touches, so a search has to look as far around as
// any berth reaches. It tests the few widest one by one instead, so that they don't make it look
// through the whole harbor.

part of image

// Each of these costs every search one more test.
const most_wide = 32

// No string has a wider berth than `usual`, apart from those that have these numbers.
pub data WideBerths { numbers: List<u32>, usual: bits.Field }

pub spec fn WideBerths.are_right_for(
  self,
  bytes: [u8],
  header: Header,
  places: Layout,
  count: Int,
) -> Bool {
  (every number in @numbers { number < count }) and every number in 0..count {
    berth_field(bytes, header, places, number) <= @usual or @numbers.has(u32.wrap(number))
  }
}

fn find_wide_berths(bytes: [u8], header: Header, places: Layout) -> WideBerths {
  proved require header.is_possible(), places == header.layout(), bytes.size == places.size
  claim never panics
  claim terminates
  claim result.are_right_for(bytes, header, places, header.string_count)

  var wide = WideBerths { numbers: [], usual: 0 }
  if header.berth_width == 0 { return wide }
  for number in 0..header.string_count {
    invariant wide.are_right_for(bytes, header, places, number)

    if read_berth(bytes, header, places, number) <= wide.usual { continue }
    wide.numbers.push(u32(number))
    if wide.numbers.size > most_wide {
      // The narrowest of them now counts as usual.
      usual = wide.numbers.map(kept => read_berth(bytes, header, places, kept)).min() else never
      wide.numbers.retain(kept => read_berth(bytes, header, places, kept) > usual)
      wide.usual = usual
    }
  }

  wide
}
