fn coded(numbers: [u32]) -> List<u8> {
  var writer = bits.Writer()
  write(edit writer, numbers)
  writer.finish()
}

fn round_trip(numbers: [u32]) -> List<u32> {
  read(coded(numbers), 0, size_in_bits(numbers)).map(number => u32(number))
}

test "a list, worked by hand" {
  // The gaps are 2, 0 and 5, which take three bits each.
  expect coded([2, 3, 9])[..2] == [0b010_00010, 0b101_000]
  expect size_in_bits([2, 3, 9]) == 14
}

test "the narrowest and widest gaps read back" {
  expect size_in_bits([]) == 0 and round_trip([]) == []
  expect size_in_bits([0, 1, 2]) == 8 and round_trip([0, 1, 2]) == [0, 1, 2]
  expect round_trip([0xffff_ffff]) == [0xffff_ffff]
}

test "any rising list reads back, and takes the size that was promised" (drawn: List<u32>) {
  var numbers = drawn.sorted()
  numbers.dedup()
  expect round_trip(numbers) == numbers
  expect coded(numbers).size == bits.packed_size(size_in_bits(numbers))
}

test "a search stops at the first number that passes" {
  var last_seen = 0
  found = read(coded([2, 3, 9]), 0, 14).any(number => {
    last_seen = number
    number == 3
  })

  expect found and last_seen == 3
}

test "a list is valid only if it's whole, and its numbers are below the limit" {
  bytes = coded([2, 3, 9])
  expect is_valid(bytes, 0, 14, limit: 10) and is_valid(bytes, 0, 0, limit: 0)
  expect not is_valid(bytes, 0, 14, limit: 9)
  for end in [3, 5, 13] { expect not is_valid(bytes, 0, end, limit: 10) }
}
