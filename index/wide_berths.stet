// Sets the few widest berths apart from the rest.
//
// A string is only listed in the squares that it touches, so a search has to look as far around as
// any berth reaches. It tests the few widest one by one instead, so that they don't make it look
// through the whole harbor.

part of image

// Each of these costs every search one more test.
const most_wide = 32

// What a berth's field can hold, which is a little more than any berth.
pub type BerthField = Int where 0 <= it < 1 << 20

// No string has a wider berth than `usual`, apart from those that have these numbers.
pub data WideBerths { numbers: List<u32>, usual: BerthField }

pub spec fn WideBerths.are_right_for(self, bytes: [u8], header: Header, places: Layout) -> Bool {
  (every number in @numbers { number < header.string_count })
    and every number in 0..header.string_count {
      berth_field(bytes, header, places, number) <= @usual or @numbers.has(u32.wrap(number))
    }
}

type Candidate { number: u32, berth: BerthField }

fn find_wide_berths(bytes: [u8], header: Header, places: Layout) -> WideBerths {
  proved require header.is_possible(),
    places.has_room_for_strings(header),
    bytes.size == places.size
  claim never panics
  claim terminates
  claim result.are_right_for(bytes, header, places)

  if header.berth_width == 0 { return WideBerths { numbers: [], usual: 0 } }
  var widest = List<Candidate>(), usual: BerthField = 0
  for number in 0..header.string_count {
    invariant widest.size <= number
    invariant every kept in widest { kept.number < number and kept.berth > usual }
    invariant every earlier in 0..number {
      berth = berth_field(bytes, header, places, earlier)
      berth <= usual or any kept in widest { kept.number == earlier and kept.berth == berth }
    }

    berth = read_berth(bytes, header, places, number)
    if berth <= usual { continue }
    widest.push(Candidate { number: u32(number), berth })
    if widest.size > most_wide {
      // The narrowest of them now counts as usual.
      narrowest = widest.min_by(kept => kept.berth) else never
      usual = narrowest.berth
      widest.retain(kept => kept.berth > usual)
    }
  }

  WideBerths { numbers: widest.map(kept => kept.number), usual }
}
