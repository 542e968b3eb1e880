# harborlines
Tells a small chart plotter which strings of lobster traps a new string would cross or lie too close to, and finds a parallel shift that's clear.

It packs the shared strings and a linear quadtree of them into one run of bytes, within a size that you choose. The quadtree has no pointers. It's a sorted list of squares, split where strings crowd, and each square has a gap-coded list of string numbers. Queries read those bytes in place.

## Using it
Add it to your program with `stet add PATH/TO/THIS/FOLDER harbor/harborlines`. That and your first `stet prove` take a minute or two, since they check the package's guards and the conditions that its functions put on each other.

```stet
import harbor/harborlines { Gear, Move, Segment }

fn main() {
  // Ashore: index the shared strings. Each one's number is its position in the list.
  shared = [
    Gear { string: Segment(0, 0, 100, 0) },
    Gear { string: Segment(0, 20, 100, 20), berth: 10 },
  ]

  bytes = copy harborlines.build_with_berths(shared, max_bytes: 32 * 1024).bytes()

  // Aboard: check a new string that needs a berth of 5, and look for a place beside it.
  chart = harborlines.load(bytes)
  proposed = Segment(90, -10, 90, 10)
  Console.print("crosses {chart.crossings(proposed)}")  // crosses [0]
  for neighbor in chart.too_close(proposed, berth: 5) {
    // string 0 is 0 away, and then string 1 is 10 away
    Console.print("string {neighbor.number} is {neighbor.gap} away")
  }

  if chart.find_shift_with_berth(proposed, berth: 5, step: 5, max_distance: 50) is some(shift) {
    Console.print(advice(shift.move_from(proposed)))  // move 25 east and 0 north, to starboard
  }

  // Ask for a start on round figures, which here are multiples of 10.
  rounded = chart.find_shift_with_berth(proposed, berth: 5, step: 5, max_distance: 50, spacing: 10)
  if rounded is some(shift) {
    start = shift.string.start
    Console.print(advice(shift.move_from(proposed)))  // move 30 east and 0 north, to starboard
    Console.print("start at ({start.x}, {start.y})")  // start at (120, -10)
  }
}

fn advice(move: Move) -> Text {
  side = match move.side {
    :unmoved => return "stay put"
    :starboard => "to starboard"
    :port => "to port"
    :along => "along its own line"
  }

  "move {move.east} east and {move.north} north, {side}"
}
```

A string is a straight `Segment` between two points. Coordinates are any `i32`, in a unit of your choice, with x to the east and y to the north. Touching and overlapping count as crossing.

A berth is the room that a string needs on every side, ends included, in the same unit. `Gear` is a string with its berth, which is 0 if you leave it out. Two strings are too close when the least distance between them is at most their two berths added together.

A berth has to be from 0 to 1,000,000, `spacing` from 1 to 1,000,000, `step` at least 1 and `max_bytes` at least 0, or the call panics in your code, so check a number that someone typed.

A program that says `must not panic` can make every call below, and be released, once it has shown that those numbers are in range. `Berth.of(n)`, `Spacing.of(n)`, `Step.of(n)` and `Size.of(n)` do that, and return none for one that isn't. slow/aboard.stet is such a program.

A package of your own that queries a `Chart` should also call `load` somewhere, with that line or without. One that's only handed its charts fails `stet prove`, at a claim in index/image.stet.

| Call | What it does |
|-|-|
| `build(strings, max_bytes)` | Makes a chart. Less room makes queries slower, and never changes an answer. It fails with `TooLarge`, which says how many bytes are needed, only if the strings don't fit in a single square. |
| `build_with_berths(shared, max_bytes)` | Does the same for a list of `Gear`. The berths count toward `max_bytes`, and none is narrowed to fit. |
| `chart.bytes()`, `load(bytes)` | Carry a chart to the plotter. `load` fails with `Damaged`. |
| `chart.crossings(proposed)` | Returns the numbers of the strings that it would cross, once each and in rising order. |
| `chart.is_clear(proposed)` | Says whether it would cross none. |
| `chart.find_clear_shift(proposed, step, max_distance, spacing)` | Tries the string where it is, and then sideways at each multiple of `step`, starboard before port. Returns the first that's clear, as the moved `string` and its `distance` (negative to port), or none. A single trap and `spacing`, which you can leave out, are explained below. |
| `chart.too_close(proposed, berth)` | Returns a `Neighbor` for each string that it would be too close to, with its `number`, its `gap` and whether it `crosses`. The gap is the least distance, rounded down, with no berth taken off. Those that cross come first, then the smaller gap, then the lower number. |
| `chart.keeps_berth(proposed, berth)` | Says whether it would be too close to none. |
| `chart.find_shift_with_berth(proposed, berth, step, max_distance, spacing)` | Tries the same places as `find_clear_shift`, and returns the first that keeps its berth, or none. |
| `shift.move_from(proposed)` | Says how a suggestion from either search really lies from the string that you proposed. The `Move` has `east` and `north`, which are negative for west and south, and a `side`: `:unmoved`, `:starboard`, `:port` or `:along` its own line, ahead or astern. For this a single trap heads north. |
| `chart.string(number)`, `berth(number)`, `string_count()`, `square_count()` | Read the chart back. |
| `a.crosses(b)`, `a.is_too_close(b)` | Test two segments, or two of `Gear`, with no chart. |

`crossings`, `is_clear` and `find_clear_shift` ignore berths. Charts that were saved before there were berths still load, with berths of 0. A plotter from before then can load a new chart only if its berths are all 0, and refuses any other as being in another version of the format.

A chart knows only the strings that were shared, and nothing of land, depth or drift. To add or haul a string, build a new one. Its checksum catches accidents, and not forgery.

demo/main.stet is a longer example, which `stet build demo/main.stet -o tmp/demo` builds. index/layout.stet describes the format.

### A single trap
A string of no length is a single trap. Both searches try it where it is, and then at each multiple of `step` to the east, west, north and south, in that order. Its `distance` is that multiple, positive for east or north and negative for west or south. So **a trap's `distance` doesn't name its direction,** and `move_from` does.

### Starting on round figures
Give either search a `spacing`, in the unit of the coordinates, and its suggestion starts on a *mark*. That's a point whose x and y are both multiples of the spacing, counted from (0,0). In decimeters, a spacing of 100 gives a start that you can read off a screen that shows 10 m. With no spacing, or a spacing of 1, every point is a mark and nothing more is moved.

The same shifts are tried, in the same order. Each is moved, whole, to start at the nearest mark, with a tie going east or north, and it's there that it has to be clear or keep its berth. It's skipped if an end would be out of range, before or after that move. The string keeps its heading and length, so its far end needn't be on a mark.

`distance` is still the multiple of `step`, and `max_distance` still limits that. The move to the mark adds up to half the spacing along each axis, so **tell the skipper what `move_from` says, and don't steer by `distance`.** A distance to port can end on a mark that lies to starboard. A distance of 0 says that the nearest mark is clear, and only `:unmoved` says that your string is clear where you proposed it. And a string that is clear there may get a longer shift, or none, if its mark isn't.

## Limits
- **A bent string has to be shared as legs,** each with its own number. A search moves one leg at a time, so legs that are shifted may no longer join.
- **Clear only means not touching.** A suggestion from `find_clear_shift` can lie a tiny fraction of a unit from another string. With a spacing, the move to a mark can even take it into a berth that it was keeping. Only `find_shift_with_berth` keeps strings apart.
- **One crew's berth can close the harbor.** If it covers every place that's tried, `find_shift_with_berth` returns none, and `too_close` names the cause.
- **None doesn't mean that there's no room.** A search can step over a gap that's narrower than `step`.
- **A search never gives up early, and can't be stopped,** even if it has billions of steps to try. Near the edge of the range, a spacing can turn a search that would end at once into one that tries them all.

## Size and speed
These are from bench/main.stet, on one core of an x86-64 server. Its strings are 50 to 300 m long, in decimeters, and its queries fall where they're crowded. The sizes include the strings, which would take 16 bytes each unpacked.

| Strings | Budget | Bytes used | Build | `crossings` | `find_clear_shift` | Testing every string |
|-:|-:|-:|-:|-:|-:|-:|
| 2,000 | 32 KiB | 19,862 | 0.5 ms | 0.6 µs | 1.0 µs | 4.7 µs |
| 20,000 | 256 KiB | 224,378 | 6 ms | 0.7 µs | 1.2 µs | 45 µs |
| 20,000 | 180 KiB | 184,314 | 3 ms | 3.6 µs | 5.5 µs | 45 µs |
| 1,000,000 | 16 MiB | 13,077,345 | 0.7 s | 1 to 3 µs | 2 to 3 µs | 2.2 ms |

The budget covers the index. Building took about 100 bytes of memory a string in most trials, and 650 where dozens of traps share each spot. `crossings` needs up to 48 bytes for each string that it reports, and 1 KiB more.

If many long strings share a channel or meet at one point, a query there can be slower than testing every string. It was 30 times slower in the worst trial.

Either search for a shift can take time for every multiple of `step` up to `max_distance`, so keep that count modest. A step of 1 across the whole range of coordinates took two minutes, and three for a single trap. A spacing added up to a tenth to most searches in these trials, and 0.6 µs to one that tried every place.

### With berths
These are the same harbors, with berths of 2 to 10 m, and 5 m for the proposed string. The widest possible berth is 100 km here, which covers the whole of a smaller harbor and leaves no place to shift to. The last column is for one place, and a search for a shift tries up to 81.

| Strings | Wide berths | Budget | Bytes used | `too_close` | `keeps_berth` | `find_shift_with_berth` | Testing every string |
|-:|-|-:|-:|-:|-:|-:|-:|
| 2,000 | None | 32 KiB | 21,613 | 1.3 µs | 0.5 µs | 3.4 µs | 5.9 µs |
| 20,000 | None | 320 KiB | 241,879 | 1.3 µs | 0.4 µs | 2.9 µs | 55 µs |
| 20,000 | One of 2 km | 320 KiB | 261,879 | 1.2 µs | 0.4 µs | 2.7 µs | 55 µs |
| 20,000 | One of 100 km | 320 KiB | 274,379 | 1.3 µs | 0.02 µs | 1.4 µs | 55 µs |
| 20,000 | 33 of 2 km | 320 KiB | 261,879 | 12 µs | 5.6 µs | 23 µs | 55 µs |
| 20,000 | 33 of 100 km | 320 KiB | 274,379 | 340 µs | 10 µs | 12 µs | 55 µs |
| 1,000,000 | None | 16 MiB | 13,952,346 | 2 to 4 µs | 1 µs | 4 to 6 µs | 2.7 ms |
| 1,000,000 | One of 100 km | 16 MiB | 15,577,346 | 2 to 4 µs | 0.5 µs | 3 to 4 µs | 2.7 ms |

Every berth takes as many bits as the widest does, which is at most 20, and none if they're all 0. So one very wide berth makes the chart larger, and on a tight budget leaves less room for squares.

It doesn't slow a query, since a chart sets its 32 widest berths apart and tests those strings one by one. Their numbers take 4 bytes each, outside the budget. For the rest, a query looks as far around as its own berth and the widest of theirs. So if more than 32 are very wide, or your own is, a query can be slower than testing every string.

`too_close` needs up to 88 bytes for each string that it reports, and 1 KiB more.

## What's proved
These hold for all strings, coordinates, berths, spacings and budgets, short of running out of memory. What's said of a query's answer is for a chart that this package built, or one loaded from its bytes. Most of the claims are in harborlines.stet, and proved.stet follows them from `build`, through `load`, to an answer.

- **Crossing is exact.** `crosses` is true exactly when two segments share a point, even one between whole numbers.
- **No crossing is missed or made up.** `crossings` reports just the shared strings that the proposed one crosses, once each and in rising order. `is_clear` is true exactly when there are none.
- **Too close is exact.** `is_too_close` is true exactly when the least distance between two strings is at most their berths added together. With both berths 0, that's the same as crossing.
- **No string that's too close is missed or made up.** `too_close` reports just those strings, once each and in the order above, each with its gap and whether it crosses. `keeps_berth` is true exactly when that report is empty.
- **A suggested string crosses no shared string,** and is parallel to the proposed one and just as long. One from `find_shift_with_berth` is also too close to none.
- **A search suggests the first place that's clear, or that keeps its berth.** It goes through the multiples of `step` within `max_distance`, from 0 outward. At each it has a place to starboard and then one to port, or for a single trap, places to the east, west, north and south. The answer is none only if each is blocked or out of range. There may still be room between those places.
- **A shift goes at right angles, to the side and by the distance that it reports,** before it goes to any mark. Its direction is right to 13 decimal places, and then its x and y are each rounded by at most 0.50001. A single trap goes exactly its distance along one axis. These claims are in index/shifts.stet.
- **With a spacing, a suggestion starts on the mark nearest to its shift's start,** with a tie going east or north. Each place is tested on its mark, and only there. The move to the mark isn't counted in `distance`, and can take the string past `max_distance`.
- **A move says how the suggestion really lies,** mark included. Both ends have moved by its `east` and `north`. It's `:unmoved` exactly when the suggestion is the proposed string. Otherwise both ends lie to the side that it names, however slightly, or on the proposed string's line for `:along`. You have to give `move_from` the string that you gave the search.
- **With no spacing, or a spacing of 1, nothing is moved to a mark.**
- **The index keeps to its budget and to 512 MiB,** and every string and berth reads back as it was given. `build` succeeds whenever those allow 17 bytes a string and 52 more, and `build_with_berths` whenever they allow 19 and 53.
- **A string is listed in at most 16 squares on average,** in any chart that's built, however the strings lie and however large the budget is.
- **A chart that arrives whole is accepted,** and is the same chart. One that's cut short, has bytes added to its end or has any one byte changed is refused.
- **No strings or bytes can crash it.** No call can panic, even on forged bytes, and building, `load` and the six queries always end. A berth, `spacing`, `step` or `max_bytes` that's out of range still panics, in your code.
- `is_clear`, `keeps_berth`, both searches for a shift and `move_from` use no heap.

### Where the proofs stop
- **A forged index can hide a string.** `load` doesn't check that each string is listed in the right squares. On bytes that this package didn't build, a reported string is still one that the chart has, and really crosses or is too close. But one may be missed, and so a shift may not be clear.
- **Wider damage is left to the CRC-32,** which lets about one random change in four billion through. It isn't proved to be refused.
- Nothing is proved about time, or about the memory that building, `load`, `crossings` and `too_close` use.

## What's only tested
- That building succeeds on a smaller budget if a single square fits, and that `TooLarge` gives the least that would do.
- That the bytes follow the format in index/layout.stet, and that `Damaged` names the right cause.
- That a chart whose berths are all 0 has the same bytes as before there were berths, and that one saved then still loads.
- That crowded squares are split, fullest first, and that it's the widest berths that are set apart. These affect only size and speed.
- That an importer which says `must not panic` can be released. Its own release then proves that it can't panic.
- That the memory which `crossings` and `too_close` use is in step with their answers.

The tests also compare each query with a plain version that tests every string and is exact, and the scripts in test/ build, load and query an index of 512 MiB, with berths and without. slow/importer.sh, which you run by hand, releases and runs the example above as an importer would, with `must not panic` and without, and two programs with that line which make every call.
