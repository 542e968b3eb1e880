# harborlines
Lobster traps are set in long strings, and laying one string across another tangles both. This package tells a small chart plotter which strings a new one would cross or lie too close to, and finds a clear place beside it.

You build a chart ashore from the strings that a harbor's crews have shared. The chart is one run of bytes, no larger than the room that you give it, and the plotter loads those bytes and asks its questions.

## Checking a string and finding it a place
Add the package to your program with `stet add PATH/TO/THIS/FOLDER harbor/harborlines`. This program then runs as shown.

```stet
import harbor/harborlines { Gear, Move, Segment }

fn main() {
  // Ashore: index the shared strings. Each one's number is its position in the list.
  shared = [
    Gear { string: Segment(0, 0, 100, 0) },
    Gear { string: Segment(0, 20, 100, 20), berth: 10 },
  ]

  bytes = copy harborlines.build_with_berths(shared, max_bytes: 32 * 1024).bytes()

  // Aboard: check a new string that needs a berth of 5, and look for a place beside it.
  chart = harborlines.load(bytes)
  proposed = Segment(90, -10, 90, 10)
  Console.print("crosses {chart.crossings(proposed)}")  // crosses [0]
  for neighbor in chart.too_close(proposed, berth: 5) {
    // string 0 is 0 away, and then string 1 is 10 away
    Console.print("string {neighbor.number} is {neighbor.gap} away")
  }

  if chart.find_shift_with_berth(proposed, berth: 5, step: 5, max_distance: 50) is some(shift) {
    Console.print(advice(shift.move_from(proposed)))  // move 25 east and 0 north, to starboard
  }

  // Ask for a start on round figures, which here are multiples of 10.
  rounded = chart.find_shift_with_berth(proposed, berth: 5, step: 5, max_distance: 50, spacing: 10)
  if rounded is some(shift) {
    start = shift.string.start
    Console.print(advice(shift.move_from(proposed)))  // move 30 east and 0 north, to starboard
    Console.print("start at ({start.x}, {start.y})")  // start at (120, -10)
  }
}

fn advice(move: Move) -> Text {
  side = match move.side {
    :unmoved => return "stay put"
    :starboard => "to starboard"
    :port => "to port"
    :along => "along its own line"
  }

  "move {move.east} east and {move.north} north, {side}"
}
```

A *string* is a straight `Segment` between two points. Coordinates are any `i32`, in a unit of your choice, with x to the east and y to the north. Strings that touch or overlap count as crossing.

A *berth* is the room that a string needs on every side, ends included. `Gear` is a string with its berth, which is 0 if you leave it out. Two strings are too close when the least distance between them is at most their two berths added together.

A *mark* is a point whose x and y are both multiples of a `spacing`, counted from (0,0). Give a search a spacing if you want its suggestion to start on round figures.

| Call | What it does |
|-|-|
| `build(strings, max_bytes)` | It makes a chart. If there's too little room, it fails with `TooLarge`, which says how many bytes are needed. |
| `build_with_berths(shared, max_bytes)` | It does the same for a list of `Gear`. |
| `chart.bytes()`, `load(bytes)` | These carry a chart to the plotter. `load` fails with `Damaged`. |
| `chart.crossings(proposed)` | It returns the numbers of the strings that the proposed one would cross, in rising order. |
| `chart.is_clear(proposed)` | It says whether the string would cross none. |
| `chart.too_close(proposed, berth)` | It returns a `Neighbor` for each string that's too close, with its `number`, its `gap` and whether it `crosses`. The gap is the least distance, rounded down, with no berth taken off. Those that cross come first, then the smaller gap, then the lower number. |
| `chart.keeps_berth(proposed, berth)` | It says whether the string would be too close to none. |
| `chart.find_clear_shift(proposed, step, max_distance, spacing)` | It searches for a place where the string crosses nothing, and returns a `Shift`, with the moved `string` and its `distance`, or none. You can leave out `spacing`. |
| `chart.find_shift_with_berth(proposed, berth, step, max_distance, spacing)` | It makes the same search for a place where the string keeps its berth. |
| `shift.move_from(proposed)` | It says how a suggestion lies from the string that you gave the search. The `Move` has `east` and `north`, which are negative for west and south, and a `side`, which is `:unmoved`, `:starboard`, `:port` or `:along` the string's own line. |
| `chart.string(number)`, `berth(number)`, `string_count()`, `square_count()` | These read the chart back. |
| `a.crosses(b)`, `a.is_too_close(b)` | These test two segments, or two of `Gear`, with no chart. |

demo/main.stet is a longer example, which `stet build demo/main.stet -o tmp/demo` builds.

## What's proved
These hold for all strings, coordinates, berths, spacings and budgets, short of running out of memory. What's said of a query's answer is for a chart that this package built, or one loaded from its bytes. Most of the claims are in harborlines.stet, and proved.stet follows them from `build`, through `load`, to an answer.

- **No crossing is missed or made up.** `crosses` is true exactly when two segments share a point, even one between whole numbers. `crossings` reports just those strings, once each and in order, and `is_clear` is true exactly when there are none.
- **No string that's too close is missed or made up.** `is_too_close` is exact, and with both berths 0 it's the same as crossing. `too_close` reports just those strings, once each and in order, with the right `gap` and `crosses`. `keeps_berth` is true exactly when there are none.
- **A suggested string crosses no shared string,** and is parallel to the proposed one and just as long. One from `find_shift_with_berth` is also too close to none.
- **A search suggests the first place that will do,** in the order under "How a search goes". It returns none only if every one of those places is blocked or out of range.
- **A shift goes at right angles, to the side and by the distance that it reports,** before it goes to any mark. Its direction is right to 13 decimal places, and then its x and y are each rounded by at most 0.50001. A single trap goes exactly its distance along one axis.
- **With a spacing, a suggestion starts on the mark nearest to its shift's start.** With no spacing, or a spacing of 1, nothing is moved to a mark.
- **A move says how the suggestion really lies,** mark included. Both ends have moved by its `east` and `north`, and lie to the side that it names, however slightly, or on the proposed string's line for `:along`. It's `:unmoved` exactly when the suggestion is the proposed string.
- **A chart keeps to its budget and to 512 MiB,** and every string and berth reads back as it was given. `build` succeeds whenever those allow 17 bytes a string and 52 more, and `build_with_berths` whenever they allow 19 and 53. A string is listed in at most 16 of the chart's squares on average.
- **A chart that arrives whole is accepted,** and is the same chart. One that's cut short, has bytes added to its end or has any one byte changed is refused.
- **No strings or bytes can crash it.** No call whose numbers are in range can panic, even on forged bytes, and building, `load` and the six queries always end.
- **Some calls use no heap.** They are `is_clear`, `keeps_berth`, both searches and `move_from`.

## What's only tested
- Building succeeds on a smaller budget than those above if the strings fit in a single square, and `TooLarge` gives the least that would do.
- The bytes follow the format in index/layout.stet, charts that were saved earlier still load, and `Damaged` names the right cause.
- Crowded squares are split, fullest first, and it's the widest berths that are set apart. These affect only size and speed.
- `crossings` needs up to 48 bytes of memory for each string that it reports, and `too_close` up to 88. Each needs 1 KiB more.
- A program that says `must not panic` can make every call and be released. slow/importer.sh tests that by hand, and runs the example above.

The tests also compare each query with a plain version that tries every string, and the scripts in test/ build, load and query a chart of 512 MiB. Nothing is proved about time, or about the memory that building and `load` use.

## Finer points
### How a search goes
A search tries the string where it is, and then sideways at each multiple of `step` up to `max_distance`, starboard before port. The `distance` that it reports is that multiple, and is negative to port.

A string of no length is a single trap. At each multiple, a trap goes east, west, north and south, in that order, and its `distance` is negative for west or south. `move_from` takes a trap to be heading north.

With a spacing, each shift, even one of 0, is moved whole to start at the nearest mark, with a tie going east or north. It's tested there, and only there, so a string that's clear where you proposed it may get a longer shift, or none. Its far end needn't be on a mark. A shift is skipped if an end would be out of range, before or after it goes to its mark.

**Tell the skipper what `move_from` says, and don't steer by `distance`.** A trap's distance doesn't name its direction. The move to a mark adds up to half the spacing along each axis, which `distance` doesn't count and `max_distance` doesn't limit. So a string can move at a distance of 0, and a distance to port can end to starboard.

### Numbers that have to be in range
A berth has to be from 0 to 1,000,000, `spacing` from 1 to 1,000,000, `step` at least 1 and `max_bytes` at least 0, or the call panics in your code. Check a number that someone typed with `Berth.of(n)`, `Spacing.of(n)`, `Step.of(n)` or `Size.of(n)`, which return none for one that's out of range. A program that says `must not panic` has to, as slow/aboard.stet does.

### What's in a chart
A chart holds the strings, their berths and a linear quadtree, which has no pointers. That's a sorted list of squares, split where strings crowd, and each square has a gap-coded list of string numbers. Queries read those bytes in place. Less room means fewer squares and slower queries, and never changes an answer.

Every berth takes as many bits as the widest does, which is at most 20, so one very wide berth leaves less room for squares. A chart whose berths are all 0 has the same bytes as before there were berths. A plotter from before then refuses any other, as being in another version of the format.

## Limits
- **A chart knows only the strings that were shared,** and nothing of land, depth or drift. To add or haul a string, build a new one.
- **A bent string has to be shared as legs,** each with its own number. A search moves one leg at a time, so legs that are shifted may no longer join.
- **Clear only means not touching.** `crossings`, `is_clear` and `find_clear_shift` ignore berths, so that search can leave a string a tiny fraction of a unit from another. With a spacing, it can even move a string into a berth that it was keeping.
- **One crew's berth can close the harbor.** If it covers every place that's tried, `find_shift_with_berth` returns none, and `too_close` names the cause.
- **None doesn't mean that there's no room.** A search can step over a gap that's narrower than `step`.
- **A search never gives up early, and can't be stopped,** so keep its count of steps modest. A step of 1 across the whole range of coordinates took two minutes, and three for a single trap. Near the edge of the range, a spacing can turn a search that would end at once into one that tries every step.
- **The checksum catches accidents, and not forgery.** It's a CRC-32, so damage to several bytes gets through about one time in four billion. A forged chart can hide a string, and then a suggestion may not be clear. A string that it does report really crosses or is too close.
- **A package of yours that's only handed a `Chart` fails `stet prove`,** at a claim in index/image.stet. It passes if it also calls `load` somewhere.
- **Your own `claim never panics` isn't proved over `build_with_berths`.** The prover stops at a conversion in index/tree.stet. `must not panic` does pass there, so use that.

## Size and speed
Adding the package and your first `stet prove` take a minute or two, since they check the package's guards.

The times below are from bench/main.stet, on one core of an x86-64 server. Its strings are 50 to 300 m long, in decimeters, and its queries fall where they're crowded. The sizes include the strings, which would take 16 bytes each unpacked.

| Strings | Budget | Bytes used | Build | `crossings` | `find_clear_shift` | Testing every string |
|-:|-:|-:|-:|-:|-:|-:|
| 2,000 | 32 KiB | 19,862 | 0.5 ms | 0.6 µs | 1.0 µs | 4.7 µs |
| 20,000 | 256 KiB | 224,378 | 6 ms | 0.7 µs | 1.2 µs | 45 µs |
| 20,000 | 180 KiB | 184,314 | 3 ms | 3.6 µs | 5.5 µs | 45 µs |
| 1,000,000 | 16 MiB | 13,077,345 | 0.7 s | 1 to 3 µs | 2 to 3 µs | 2.2 ms |

The budget covers only the chart. Building took about 100 bytes of memory a string in most trials, and 650 where dozens of traps share each spot. A spacing added up to a tenth to most searches, and 0.6 µs to one that tried every place. If many long strings share a channel or meet at one point, a query there can be slower than testing every string, by 30 times in the worst trial.

The next table has the same harbors, with berths of 2 to 10 m, and 5 m for the proposed string. The widest possible berth is 100 km here. The last column is for one place, and a search tries up to 81.

| Strings | Wide berths | Budget | Bytes used | `too_close` | `keeps_berth` | `find_shift_with_berth` | Testing every string |
|-:|-|-:|-:|-:|-:|-:|-:|
| 2,000 | None | 32 KiB | 21,613 | 1.3 µs | 0.5 µs | 3.4 µs | 5.9 µs |
| 20,000 | None | 320 KiB | 241,879 | 1.3 µs | 0.4 µs | 2.9 µs | 55 µs |
| 20,000 | One of 2 km | 320 KiB | 261,879 | 1.2 µs | 0.4 µs | 2.7 µs | 55 µs |
| 20,000 | One of 100 km | 320 KiB | 274,379 | 1.3 µs | 0.02 µs | 1.4 µs | 55 µs |
| 20,000 | 33 of 2 km | 320 KiB | 261,879 | 12 µs | 5.6 µs | 23 µs | 55 µs |
| 20,000 | 33 of 100 km | 320 KiB | 274,379 | 340 µs | 10 µs | 12 µs | 55 µs |
| 1,000,000 | None | 16 MiB | 13,952,346 | 2 to 4 µs | 1 µs | 4 to 6 µs | 2.7 ms |
| 1,000,000 | One of 100 km | 16 MiB | 15,577,346 | 2 to 4 µs | 0.5 µs | 3 to 4 µs | 2.7 ms |

A chart sets its 32 widest berths apart and tests those strings one by one, so a few wide berths don't slow a query. Their numbers take 4 bytes each, outside the budget. If more than 32 are very wide, or your own is, a query can be slower than testing every string.
