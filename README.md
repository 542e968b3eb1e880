# harborlines
Tells a small chart plotter which strings of lobster traps a new string would cross, and finds a parallel shift that's clear.

It packs the shared strings and a linear quadtree of them into one run of bytes, within a size that you choose. The quadtree has no pointers. It's a sorted list of squares, split where strings crowd, and each square has a gap-coded list of string numbers. Queries read those bytes in place.

## Using it
Add it to your program with `stet add PATH/TO/THIS/FOLDER harbor/harborlines`. Your first `stet prove` then takes a minute or two longer, since it checks the conditions that the package's functions put on each other.

```stet
import harbor/harborlines { Segment }

fn main() {
  // Ashore: index the shared strings. Each one's number is its position in the list.
  shared = [Segment(0, 0, 100, 0), Segment(0, 20, 100, 20)]
  bytes = copy harborlines.build(shared, max_bytes: 32 * 1024).bytes()

  // Aboard: check a new string, and look for a clear place beside it.
  chart = harborlines.load(bytes)
  proposed = Segment(90, -10, 90, 50)
  Console.print("crosses {chart.crossings(proposed)}")  // crosses [0, 1]
  if chart.find_clear_shift(proposed, step: 5, max_distance: 50) is some(shift) {
    Console.print("move {shift.distance} to starboard")  // move 15 to starboard
  }
}
```

A string is a straight `Segment` between two points. Coordinates are any `i32`, in a unit of your choice, with x to the east and y to the north. Touching and overlapping count as crossing. `step` has to be at least 1 and `max_bytes` at least 0, or the call panics in your code, so check a number that someone typed.

| Call | What it does |
|-|-|
| `build(strings, max_bytes)` | Makes a chart. Less room makes queries slower, and never changes an answer. It fails with `TooLarge`, which says how many bytes are needed, only if the strings don't fit in a single square. |
| `chart.bytes()`, `load(bytes)` | Carry a chart to the plotter. `load` fails with `Damaged`. |
| `chart.crossings(proposed)` | Returns the numbers of the strings that it would cross, once each and in rising order. |
| `chart.is_clear(proposed)` | Says whether it would cross none. |
| `chart.find_clear_shift(proposed, step, max_distance)` | Tries the string where it is, and then sideways at each multiple of `step`, starboard before port. Returns the first that's clear, as the moved `string` and its `distance` (negative to port), or none. |
| `chart.string(number)`, `string_count()`, `square_count()` | Read the chart back. |
| `a.crosses(b)` | Tests two segments, with no chart. |

A chart knows only the strings that were shared, and nothing of land, depth or drift. To add or haul a string, build a new one. Its checksum catches accidents, and not forgery.

demo/main.stet is a longer example, which `stet build demo/main.stet -o tmp/demo` builds. index/layout.stet describes the format.

## Size and speed
These are from bench/main.stet, on one core of an x86-64 server. Its strings are 50 to 300 m long, in decimeters, and its queries fall where they're crowded. The sizes include the strings, which would take 16 bytes each unpacked.

| Strings | Budget | Bytes used | Build | `crossings` | `find_clear_shift` | Testing every string |
|-:|-:|-:|-:|-:|-:|-:|
| 2,000 | 32 KiB | 19,862 | 0.5 ms | 0.6 µs | 1.0 µs | 4.7 µs |
| 20,000 | 256 KiB | 224,378 | 6 ms | 0.7 µs | 1.2 µs | 45 µs |
| 20,000 | 180 KiB | 184,314 | 3 ms | 3.6 µs | 5.5 µs | 45 µs |
| 1,000,000 | 16 MiB | 13,077,345 | 0.7 s | 1 to 3 µs | 2 to 3 µs | 2.2 ms |

The budget covers the index. Building took about 100 bytes of memory a string in most trials, and 650 where dozens of traps share each spot. `crossings` needs up to 48 bytes for each string that it reports, and 1 KiB more.

If many long strings share a channel or meet at one point, a query there can be slower than testing every string. It was 30 times slower in the worst trial.

`find_clear_shift` can take time for every multiple of `step` up to `max_distance`, so keep that count modest. A step of 1 across the whole range of coordinates took two minutes.

## What's proved
These hold for all strings, coordinates and budgets, short of running out of memory. The claims are in harborlines.stet, and proved.stet follows them from `build`, through `load`, to an answer.

- **Crossing is exact.** `crosses` is true exactly when two segments share a point, even one between whole numbers.
- **No crossing is missed or made up.** On a chart that `build` made, or one loaded from its bytes, `crossings` reports just the strings given to `build` that share a point with the proposed one, once each and in rising order. `is_clear` is true exactly when there are none.
- **A suggested shift crosses none of those strings,** is parallel to the proposed one and just as long, and reports a multiple of `step` that's within `max_distance`. It's the first clear one of the shifts that are to be tried, and the answer is none only if each is blocked or out of range.
- **A shift goes at right angles, to the side and by the distance that it reports.** Its direction is right to 13 decimal places, and its x and y are each rounded by at most 0.50001. These claims are in index/shifts.stet.
- **The index keeps to its budget and to 512 MiB,** and every string reads back as it was given. `build` succeeds whenever those allow 17 bytes a string and 52 more.
- **The squares' lists hold at most 16 numbers a string between them,** in any chart that `build` makes, however the strings lie and however large the budget is.
- **A chart that arrives whole is accepted,** and is the same chart. One that's cut short, has bytes added to its end or has any one byte changed is refused.
- **Nothing can crash it.** `build`, `load` and the three queries always end, and neither they nor `string` can panic, even on forged bytes.
- `is_clear` and `find_clear_shift` use no heap.

### Where the proofs stop
- **A forged index can hide a string.** `load` doesn't check that each string is listed in the right squares. On bytes that `build` didn't make, a reported string is still one that the chart has, and really crosses. But one may be missed, and so a shift may not be clear.
- **Wider damage is left to the CRC-32,** which lets about one random change in four billion through. It isn't proved to be refused.
- Nothing is proved about time, or about the memory that `build` and `crossings` use.

## What's only tested
- That `build` succeeds on a smaller budget if a single square fits, and that `TooLarge` gives the least that would do.
- That the bytes follow the format in index/layout.stet, and that `Damaged` names the right cause.
- That crowded squares are split, fullest first. This affects only size and speed.
- That the memory which `crossings` uses is in step with its answer.

The tests also compare each query with a plain version that tests every string and uses no floats, and test/largest.stet builds, loads and queries an index of 512 MiB.
