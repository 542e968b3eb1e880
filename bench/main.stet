// Times the package on made-up harbors, beside a test of every string.
import harborlines { Berth, Gear, Segment }
import math { pi }
import random
import extra/timing

// One unit is a decimeter. Strings of 50 to 300 m lie on beds of good bottom, roughly along each
// bed's tide, and there are 100 to a bed. They're listed in no order, which is the worst for gaps.
fn harbor(string_count: Size, edit rng: random.Rng) -> List<Segment> {
  bed_count = string_count / 100
  side = 20_000.0 * F64(bed_count).sqrt()
  beds = List.filled_by(bed_count, _ => (side * rng.float(), side * rng.float(), pi * rng.float()))
  List.filled_by(string_count, _ => {
    (bed_x, bed_y, tide) = beds[rng.below(bed_count)]
    x = bed_x + 3_000.0 * rng.normal()
    y = bed_y + 3_000.0 * rng.normal()
    heading = tide + 0.2 * rng.normal()
    length = 500.0 + 2_500.0 * rng.float()
    Segment(
      whole(x),
      whole(y),
      whole(x + length * heading.cos()),
      whole(y + length * heading.sin()),
    )
  })
}

fn whole(coordinate: F64) -> i32 {
  i32(coordinate.to_int() else panic("a coordinate is finite"))
}

// Each is within 50 m of a recorded string, so queries fall where it is crowded.
fn proposals_among(strings: [Segment], edit rng: random.Rng) -> List<Segment> {
  List.filled_by(4096, _ => {
    near = strings[rng.below(strings.size)]
    dx = i32(rng.between(-500, 500))
    dy = i32(rng.between(-500, 500))
    Segment(near.start.x + dx, near.start.y + dy, near.end.x + dx, near.end.y + dy)
  })
}

fn measure(string_count: Size, max_bytes: Size) {
  var rng = random.new(1)
  strings = harbor(string_count, edit rng)
  proposals = timing.inputs(proposals_among(strings, edit rng))

  start = Clock.monotonic()
  chart = harborlines.build(strings, max_bytes)
  Console.print(
    "{string_count} strings: {chart.bytes().size} bytes, {chart.square_count()} squares, built in {Clock.monotonic() - start}"
  )

  report = timing.run((edit bench) => {
    bench.time(
      "every string",
      proposals,
      proposed => strings.count(string => string.crosses(proposed)),
    )
    bench.time("crossings", proposals, proposed => chart.crossings(proposed))
    bench.time("is_clear", proposals, proposed => chart.is_clear(proposed))
    bench.time(
      "shift",
      proposals,
      proposed => chart.find_clear_shift(proposed, step: 50, max_distance: 2_000),
    )
    bench.time(
      "shift to a mark",
      proposals,
      proposed => chart.find_clear_shift(proposed, step: 50, max_distance: 2_000, spacing: 100),
    )
  })

  Console.print(report.text())
}

// Mine has a berth of 5 m. The first few strings have the wide ones, and the rest 2 to 10 m.
fn measure_berths(string_count: Size, max_bytes: Size, wide: [Berth] = []) {
  var rng = random.new(1)
  strings = harbor(string_count, edit rng)
  proposals = timing.inputs(proposals_among(strings, edit rng))
  var shared = strings.map(string => Gear { string, berth: rng.between(20, 100) })
  for number, berth in wide { shared[number].berth = berth }

  chart = harborlines.build_with_berths(shared, max_bytes)
  Console.print(
    "{string_count} strings, {wide.size} with a berth of {wide.max() else 0}: {chart.bytes().size} bytes, {chart.square_count()} squares"
  )

  report = timing.run((edit bench) => {
    bench.time(
      "every string",
      proposals,
      string => shared.count(theirs => theirs.is_too_close(Gear { string, berth: 50 })),
    )
    bench.time("too_close", proposals, proposed => chart.too_close(proposed, berth: 50))
    bench.time("keeps_berth", proposals, proposed => chart.keeps_berth(proposed, berth: 50))
    bench.time(
      "shift",
      proposals,
      proposed => chart.find_shift_with_berth(proposed, berth: 50, step: 50, max_distance: 2_000),
    )
    bench.time(
      "shift to a mark",
      proposals,
      proposed => chart.find_shift_with_berth(
        proposed,
        berth: 50,
        step: 50,
        max_distance: 2_000,
        spacing: 100,
      ),
    )
  })

  Console.print(report.text())
}

fn main() {
  measure(2_000, 32 * 1024)
  measure(20_000, 256 * 1024)
  measure(20_000, 180 * 1024)
  measure(1_000_000, 16 * 1024 * 1024)

  measure_berths(2_000, 32 * 1024)
  measure_berths(20_000, 320 * 1024)
  measure_berths(20_000, 320 * 1024, wide: [20_000])
  measure_berths(20_000, 320 * 1024, wide: [1_000_000])
  measure_berths(20_000, 320 * 1024, wide: List.filled(33, 20_000))
  measure_berths(20_000, 320 * 1024, wide: List.filled(33, 1_000_000))
  measure_berths(1_000_000, 16 * 1024 * 1024)
  measure_berths(1_000_000, 16 * 1024 * 1024, wide: [1_000_000])
}
