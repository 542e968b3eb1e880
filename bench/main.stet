// Times the package on made-up harbors, beside a test of every string.
import harborlines { Segment }
import math { pi }
import random
import extra/timing

// One unit is a decimeter. Strings of 50 to 300 m lie on beds of good bottom, roughly along each
// bed's tide, and there are 100 to a bed. They're listed in no order, which is the worst for gaps.
fn harbor(string_count: Size, edit rng: random.Rng) -> List<Segment> {
  bed_count = string_count / 100
  side = 20_000.0 * F64(bed_count).sqrt()
  beds = List.filled_by(bed_count, _ => (side * rng.float(), side * rng.float(), pi * rng.float()))
  List.filled_by(string_count, _ => {
    (bed_x, bed_y, tide) = beds[rng.below(bed_count)]
    x = bed_x + 3_000.0 * rng.normal()
    y = bed_y + 3_000.0 * rng.normal()
    heading = tide + 0.2 * rng.normal()
    length = 500.0 + 2_500.0 * rng.float()
    Segment(
      whole(x),
      whole(y),
      whole(x + length * heading.cos()),
      whole(y + length * heading.sin()),
    )
  })
}

fn whole(coordinate: F64) -> i32 {
  i32(coordinate.to_int() else panic("a coordinate is finite"))
}

fn measure(string_count: Size, max_bytes: Size) {
  // Each proposed string is within 50 m of a recorded one, so queries fall where it is crowded.
  var rng = random.new(1)
  strings = harbor(string_count, edit rng)
  proposals = timing.inputs(List.filled_by(4096, _ => {
    near = strings[rng.below(strings.size)]
    dx = i32(rng.between(-500, 500))
    dy = i32(rng.between(-500, 500))
    Segment(near.start.x + dx, near.start.y + dy, near.end.x + dx, near.end.y + dy)
  }))

  start = Clock.monotonic()
  chart = harborlines.build(strings, max_bytes)
  Console.print(
    "{string_count} strings: {chart.bytes().size} bytes, {chart.square_count()} squares, built in {Clock.monotonic() - start}"
  )

  report = timing.run((edit bench) => {
    bench.time(
      "every string",
      proposals,
      proposed => strings.count(string => string.crosses(proposed)),
    )
    bench.time("crossings", proposals, proposed => chart.crossings(proposed))
    bench.time("is_clear", proposals, proposed => chart.is_clear(proposed))
    bench.time(
      "shift",
      proposals,
      proposed => chart.find_clear_shift(proposed, step: 50, max_distance: 2_000),
    )
  })

  Console.print(report.text())
}

fn main() {
  measure(2_000, 32 * 1024)
  measure(20_000, 256 * 1024)
  measure(20_000, 180 * 1024)
  measure(1_000_000, 16 * 1024 * 1024)
}
