// Builds two charts in the room that it's given, and writes the one with berths for aboard.stet.
// Between them, the two programs make every call that README.md lists.

must not panic

import harborlines { Gear, Segment }

fn main() -> u8 {
  [room] = Env.args() else return 2
  max_bytes = Size.of(room.to_int() else return 2) else return 2
  shared = [
    Gear { string: Segment(-1000, 0, 1000, 0) },
    Gear { string: Segment(0, 30, 100, 30), berth: 10 },
  ]

  plain = harborlines.build(shared.map(gear => gear.string), max_bytes)
  chart = harborlines.build_with_berths(shared, max_bytes)
  Log.line("{plain.bytes().size} bytes without berths, and {chart.bytes().size} with them")
  Stdout.write(chart.bytes())
  0
}
