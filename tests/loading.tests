import codec
import harborlines { Gear, Segment, TooLarge, build, build_with_berths, load }
import random
import ./charts { least_room, roomy, with_new_checksum }
import ./plain
import ./samples { Waters, all_waters, highest, lowest }

// At the top of the range, a string that's moved a little has no valid coordinates.
const waters = Waters { low: highest - 200, high: highest, longest: 12 }

// A test that calls this runs twice, without berths and with them.
fn sample_bytes() -> List<u8> {
  var rng = random.new(1)
  chart = if each(false, true) {
    build_with_berths(waters.draw_gear(140, edit rng), 4096)
  } else {
    build(waters.draw_many(140, edit rng), 4096)
  }

  expect chart.square_count() > 4
  copy chart.bytes()
}

fn with_bit_flipped(take bytes: List<u8>, bit: Int) -> List<u8> {
  bytes[bit / 8] ^= u8(1) << (bit % 8)
  bytes
}

// Returns whether the bytes were accepted. If so, no query may panic, report a string falsely or
// disagree with another.
fn try_queries(take bytes: List<u8>) -> Bool {
  chart = load(bytes) catch _ { return false }
  strings =
    List.filled_by(chart.string_count(), number => chart.string(number) else panic("it's counted"))
  for proposed in [Segment(lowest, lowest, highest, highest)] + strings.first_items(3) {
    crossed = chart.crossings(proposed)
    expect crossed.all(number => plain.share_a_point(strings[number], proposed))
    expect chart.is_clear(proposed) == crossed.is_empty()
    if chart.find_clear_shift(proposed, step: 3, max_distance: 6) is some(shift) {
      expect chart.is_clear(shift.string)
    }

    if chart.find_shift_with_berth(proposed, berth: 2, step: 3, max_distance: 6) is some(shift) {
      expect chart.keeps_berth(shift.string, berth: 2)
    }

    neighbors = chart.too_close(proposed, berth: 2)
    expect chart.keeps_berth(proposed, berth: 2) == neighbors.is_empty()
    for neighbor in neighbors {
      berth = chart.berth(neighbor.number) else panic("it's reported")
      theirs = Gear { string: strings[neighbor.number], berth }
      expect plain.are_too_close(theirs, Gear { string: proposed, berth: 2 })
    }
  }

  true
}

test "a loaded chart has the same strings and gives the same answers" (seed: Int) {
  var rng = random.new(seed)
  for source in all_waters {
    strings = source.draw_many(rng.below(300), edit rng)
    chart = load(build(strings, roomy).bytes())
    expect chart.string_count() == strings.size
    for number, string in strings { expect chart.string(number) == string }
    for proposed in source.draw_many(5, edit rng) {
      expect chart.crossings(proposed) == plain.crossings(strings, proposed)
    }
  }
}

test "every berth comes back, in any room that will do, and no less will" (seed: Int) {
  var rng = random.new(seed)
  for source in all_waters {
    shared = source.draw_gear(rng.below(200), edit rng)
    least = least_room(room => build_with_berths(shared, room))
    expect build_with_berths(shared, least - 1) fails TooLarge { needed: least, allowed: least - 1 }
    for room in [least, least + rng.below(200)] {
      chart = load(build_with_berths(shared, room).bytes())
      expect chart.bytes().size <= room
      expect chart.berth(-1) is none and chart.berth(shared.size) is none
      for number, gear in shared {
        expect chart.string(number) == gear.string and chart.berth(number) == gear.berth
      }
    }
  }
}

test "berths of 0 leave a chart's bytes as they were" (strings: List<Segment>) {
  shared = strings.map(string => Gear { string })
  expect build_with_berths(shared, roomy).bytes() == build(strings, roomy).bytes()
}

test "a chart that was saved before there were berths loads, and is still built the same" {
  saved = codec.from_hex(
    "48424c31dc31ab3e00000000000000006400000002000000010000000700000007000000321980824c8603000000000000000000"
  ) else panic("it's hex")
  chart = load(saved)
  expect chart.berth(0) == 0 and chart.berth(1) == 0
  expect chart.find_shift_with_berth(Segment(90, -10, 90, 50), 5, 5, 50)?.distance == 20

  shared = [Gear { string: Segment(0, 0, 100, 0) }, Gear { string: Segment(0, 20, 100, 20) }]
  expect build_with_berths(shared, 52).bytes() == saved
}

test "a chart that was saved with berths loads, and is still built the same" {
  saved = codec.from_hex(
    "48424c3247b676ef000000000000000064000000020000000100000007000000070004000032190028c8648a03000000000000000000"
  ) else panic("it's hex")
  chart = load(saved)
  expect chart.berth(0) == 0 and chart.berth(1) == 10

  shared = [
    Gear { string: Segment(0, 0, 100, 0) },
    Gear { string: Segment(0, 20, 100, 20), berth: 10 },
  ]

  expect build_with_berths(shared, 54).bytes() == saved
  expect build_with_berths(shared, 53) fails TooLarge { needed: 54, allowed: 53 }
}

test "an index that's given the other version's signature is refused" {
  var bytes = sample_bytes()
  bytes[3] = if bytes[3] == '1' { '2' } else { '1' }
  expect not try_queries(bytes)
}

test "charts whose fields have no bits load" {
  expect load(build([], 100).bytes()).string_count() == 0
  spot = Segment(5, 5, 5, 5)
  expect load(build([spot, spot], 100).bytes()).crossings(spot) == [0, 1]
}

test "a failure says what's wrong" {
  bytes = sample_bytes()
  expect load("a tide table".bytes) fails :not_an_index
  expect load(bytes + [0]) fails :wrong_size
  expect load(with_bit_flipped(bytes, 8 * 100)) fails :wrong_checksum
  expect load(with_new_checksum(with_bit_flipped(bytes, 8 * 32 + 7))) fails :malformed
}

test "an index that's cut short anywhere is refused" {
  bytes = sample_bytes()
  for size in 0..4 { expect load(bytes[..size]) fails :not_an_index }
  for size in 4..bytes.size { expect load(bytes[..size]) fails :wrong_size }
}

test "an index with any one bit flipped is refused" {
  bytes = sample_bytes()
  for bit in 0..8 * bytes.size { expect not try_queries(with_bit_flipped(bytes, bit)) }
}

test "a flipped bit under a forged checksum can't crash a query" {
  bytes = sample_bytes()
  var accepted = 0
  for bit in 64..8 * bytes.size {
    accepted += Int(try_queries(with_new_checksum(with_bit_flipped(bytes, bit))))
  }

  expect 0 < accepted < 8 * bytes.size - 64
}

test "nor can several changed bytes" (changes: List<(u16, u8)>) {
  var bytes = sample_bytes()
  for (at, value) in changes { bytes[bytes.size - 1 - at % bytes.size] = value }
  _ = try_queries(with_new_checksum(bytes))
}

test "nor can a flipped bit in an index of any other shape" (seed: Int) {
  var rng = random.new(seed)
  for source in all_waters {
    chart = build(source.draw_many(rng.below(120), edit rng), roomy)
    for _ in 0..4 {
      bit = rng.between(64, 8 * chart.bytes().size - 1)
      _ = try_queries(with_new_checksum(with_bit_flipped(chart.bytes(), bit)))
    }
  }
}

test "a tiny index can't stand for billions of strings or squares" {
  var bytes = copy build([], 100).bytes()
  bytes.store_le32(each(20, 24), 0xffff_ffff)
  expect load(with_new_checksum(bytes)) fails :malformed
}
