test "fields are packed lowest bit first" {
  var writer = Writer()
  writer.put(0b110, 3)
  writer.put(0, 0)
  writer.put(0b1_00001, 6)
  expect writer.finish() == [0b00001_110, 0b1, 0, 0, 0, 0, 0, 0, 0, 0]
}

test "a field of any width reads back from any place in a byte" {
  before = each(0..8)
  width = each(0..=max_width)
  ones = (1 << width) - 1
  for value in [0, ones / 3, ones] {
    var writer = Writer()
    writer.put((1 << before) - 1, before)
    writer.put(value, width)
    writer.put(1, 1)
    bytes = writer.finish()
    expect bytes.size == packed_size(before + width + 1)
    expect read(bytes, before, width) == value and read(bytes, before + width, 1) == 1
  }
}

test "the fields start after the blank bytes" {
  var writer = Writer(blank_size: 2)
  writer.put(7, 3)
  expect writer.finish() == [0, 0, 7, 0, 0, 0, 0, 0, 0, 0, 0]
}
