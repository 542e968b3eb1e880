import random
import ../tests/charts { no_limit, roomy }
import ../tests/samples { Waters, all_waters, highest, lowest }

test "an index of one string, worked by hand" {
  bytes = build([Segment(-1, 5, 2, 4)], 100).bytes
  expect bytes[..4] == "HBL1".bytes and bytes.load_le32(4) == crc.crc32(0, bytes[8..])
  expect bytes[8..32].load_le32s(word => word) == [0xffff_ffff, 4, 3, 1, 1, 6]
  expect bytes[32..34] == [2, 0]

  // The string is 0, 1, 3 + 3 and -1 + 3. The one key has no bits, the offsets are 0 and 6, and the
  // list is six zero bits.
  expect bytes.load_le16(34) == 0b110_000_010_110_01_00
  expect bytes[36..] == [0; 9]
}

test "the same string with a berth, worked by hand" {
  bytes = build([Segment(-1, 5, 2, 4)], 100, berths: [5]).bytes
  expect bytes[..4] == "HBL2".bytes and bytes.load_le32(4) == crc.crc32(0, bytes[8..])
  expect bytes[8..32].load_le32s(word => word) == [0xffff_ffff, 4, 3, 1, 1, 6]
  expect bytes[32..35] == [2, 0, 3]

  // The berth comes between the rest of the string and the offsets.
  expect bytes.load_le32(35) == 0b110_000_101_010_110_01_00
  expect bytes[39..] == [0; 8]
}

test "every string, key and list reads back" (seed: Int) {
  var rng = random.new(seed)
  for waters in all_waters {
    strings = waters.draw_many(rng.below(300), edit rng)
    image = build(strings, roomy)
    expect image.bytes.size == image.layout.size
    for number, string in strings { expect image.string(number) == string }
    for place, leaf in tree.grow(strings, Grid.around(strings), _ => true).leaves {
      expect image.listed(place).map(number => u32(number)) == leaf.numbers
      expect image.key(place) == leaf.square.key(image.header.totals.depth)
    }
  }
}

test "the longest strings read back" {
  strings = [Segment(lowest, highest, highest, lowest), Segment(highest, lowest, lowest, highest)]
  image = build(strings, 100)
  expect image.string(0) == strings[0] and image.string(1) == strings[1]
}

test "every budget is kept, and only one that's too small for a single square is refused" {
  var rng = random.new(1)
  strings = Waters { low: 0, high: 1023, longest: 15 }.draw_many(100, edit rng)

  // The header, 30 bits for each string, two offsets, a list of 1-bit gaps, and the padding.
  needed = 34 + (100 * 30 + 2 * 7 + 5 + 100).ceil_div(8) + 8
  expect build(strings, 0) fails TooLarge { needed, allowed: 0 }
  expect build(strings, needed - 1) fails TooLarge { needed, allowed: needed - 1 }
  expect build(strings, needed).header.totals.square_count == 1

  full = build(strings, roomy).bytes
  expect full.size > needed and build(strings, full.size).bytes == full
  for budget in needed..full.size { expect build(strings, budget).bytes.size <= budget }
}

test "the cap holds however large the budget is" {
  var rng = random.new(1)
  strings = Waters { low: 0, high: 1023, longest: 15 }.draw_many(100, edit rng)
  full = build(strings, no_limit).bytes.size
  expect build(strings, no_limit, cap: full - 1).bytes.size < full
  expect build(strings, no_limit, cap: 100) fails TooLarge { allowed: 100, .. }
}

test "the strings that are set apart are those with wider berths than the 33rd widest" (seed: Int) {
  var rng = random.new(seed)
  shared = all_waters[rng.below(all_waters.size)].draw_gear(rng.below(200), edit rng)
  drawn = shared.map(gear => gear.berth)
  berths = each(drawn, drawn.sorted())
  usual = berths.sorted().reversed().get(32) else 0
  numbers = List.filled_by(berths.size, i => u32(i)).filter(number => berths[number] > usual)

  image = build(shared.map(gear => gear.string), roomy, berths)
  expect image.wide_berths == WideBerths { numbers, usual }
  expect load(image.bytes).wide_berths == image.wide_berths
}

test "failures explain themselves" {
  too_large = TooLarge { needed: 64, allowed: 50 }
  expect "{too_large}" == "the index needs at least 64 bytes, and may have only 50"
  expect Damaged.all.map(damage => "{damage}") == [
    "this isn't an index, or is in another version of the format",
    "the index isn't the size that its header gives",
    "the index doesn't match its checksum",
    "the index has a number that's out of range or out of order",
  ]
}
