// Each test spoils one thing in an index and gives it a new checksum, so that only one of load's
// other checks can refuse it.
import ../index/berths { Berth }
import ../index/geometry { Segment }
import ../index/image
import ../index/layout { Header, Layout }
import ./charts { roomy, with_new_checksum }
import ./samples { highest }

// A copy of an index that's being changed.
type Forgery { bytes: List<u8>, places: Layout }

fn Forgery.new(strings: [Segment], berths: [Berth] = []) -> Forgery {
  built = image.build(strings, roomy, berths)
  Forgery { bytes: built.bytes, places: built.header.layout() }
}

fn Forgery.set(edit self, start: Int, width: Int, value: Int) {
  for bit in 0..width {
    at = start + bit
    mask = u8(1) << (at % 8)
    if (value >> bit) & 1 == 1 { @bytes[at / 8] |= mask } else { @bytes[at / 8] &= ~mask }
  }
}

fn Forgery.set_key(edit self, place: Int, key: Int) {
  @set(@places.keys.start + place * @places.keys.width, @places.keys.width, key)
}

fn Forgery.set_offset(edit self, place: Int, offset: Int) {
  @set(@places.offsets.start + place * @places.offsets.width, @places.offsets.width, offset)
}

fn Forgery.is_accepted(self) -> Bool {
  _ = image.load(with_new_checksum(@bytes)) catch damage {
    expect damage == :malformed
    return false
  }

  true
}

// One trap in the southwest and 33 in the northeast, which alone is split again. The keys are 0, 4,
// 8, 12, 13, 14 and 15, and the offsets are 0, 6, 6, 6, 27, 27, 27 and 117.
fn two_corners() -> Forgery {
  Forgery(
    [Segment(0, 0, 0, 0)]
      + List.filled(16, Segment(5, 5, 5, 5))
      + List.filled(17, Segment(7, 7, 7, 7))
  )
}

test "the sample is as it's described, and is accepted" {
  sample = two_corners()
  expect List.filled_by(7, i => sample.places.keys.read(sample.bytes, i))
    == [0, 4, 8, 12, 13, 14, 15]
  expect List.filled_by(8, i => sample.places.offsets.read(sample.bytes, i))
    == [0, 6, 6, 6, 27, 27, 27, 117]
  expect sample.is_accepted()
}

test "the first key has to be 0, even if the keys rise" {
  var forgery = two_corners()
  forgery.set_key(0, 1)
  expect not forgery.is_accepted()
}

test "no key may equal the one before it, or be lower" {
  var forgery = two_corners()
  (place, key) = each((1, 0), (2, 4), (2, 3), (6, 14))
  forgery.set_key(place, key)
  expect not forgery.is_accepted()
}

test "the lists have to fill their table, in order" {
  var forgery = two_corners()
  (place, offset) = each((0, 6), (2, 0), (7, 112), (7, 122), (4, 127))
  forgery.set_offset(place, offset)
  expect not forgery.is_accepted()
}

test "a list can't name a string past the last" {
  var forgery = two_corners()

  // The last list is 17 to 33, in gaps of 5 bits. This makes its last number 34.
  forgery.set(forgery.places.lists_start + 112, 5, 1)
  expect not forgery.is_accepted()
}

test "a string has to end on the grid" {
  // Each field has 2 bits for a position, or 3 for a difference plus 3.
  var forgery = Forgery([Segment(0, 0, 3, 3)])
  forgery.set(forgery.places.strings_start + each(4, 7), 3, each(2, 7))
  expect not forgery.is_accepted()
}

test "a string has to start within the range of coordinates" {
  // The grid reaches one unit past that range. This starts the string there, and ends it inside.
  var forgery = Forgery([Segment(highest, highest, highest - 2, highest - 2)])
  forgery.set(forgery.places.strings_start + each(0, 2), 2, 3)
  expect not forgery.is_accepted()
}

test "a tree can't be deeper than its grid, or have no squares or too many" {
  var bytes = two_corners().bytes
  expect Header.read(bytes) is not none
  (at, value) = each((33, u8(4)), (24, u8(0)), (24, u8(17)), (32, u8(33)))
  bytes[at] = value
  expect Header.read(bytes) is none
}

test "a berth can't be over a million, though its field has room" {
  // A lone trap's position takes no bits.
  var forgery = Forgery([Segment(0, 0, 0, 0)], [600_000])
  berth = each(1_000_000, 1_000_001, (1 << 20) - 1)
  forgery.set(forgery.places.strings_start, 20, berth)
  expect forgery.is_accepted() == (berth == 1_000_000)
}

test "an index with berths has to give them from 1 to 20 bits" {
  var bytes = Forgery([Segment(0, 0, 0, 0)], [1]).bytes
  expect Header.read(bytes) is not none
  bytes[34] = each(0, 21, 255)
  expect Header.read(bytes) is none
}
