// Tells a small chart plotter which strings of lobster traps a new string would cross or lie too
// close to, and finds a parallel shift that's free of them.
//
// A string is a straight segment, and its number is its position in the list that the chart was
// built from. The strings, their berths and a linear quadtree of them are packed into one run of
// bytes, which queries read in place.

pub module

// An importer that has this line too proves the package's guards again, by a stricter rule. It
// can't use a `proved require` that calls ordinary code, even through a spec function. So a few
// conditions in index/ spell out what a call would say more simply, and their comments point here.
//
// The gate passes if you simplify one, but such an importer can no longer be released. Only
// slow/importer.sh shows that. Run it after you change a `proved require`, a spec function that one
// uses, anything else whose comment mentions an importer, or README.md's example.
must not panic

import ./index/berths { are_too_close }
import ./index/gaps
import ./index/geometry { share_a_point }
import ./index/image { Image, is_damaged_copy }
import ./index/marks
import ./index/neighbors { has_no_repeats, is_reported_before }
import ./index/search
import ./index/shifts { placed, skips_no_place }

pub type Point = geometry.Point
pub type Segment = geometry.Segment
pub type Berth = berths.Berth
pub type Gear = berths.Gear
pub type Neighbor = neighbors.Neighbor
pub type Shift = shifts.Shift
pub type Move = shifts.Move
pub type Side = shifts.Side
pub type Step = shifts.Step
pub type Spacing = marks.Spacing
pub type TooLarge = image.TooLarge
pub type Damaged = image.Damaged

// Only the searches' claims use these.
pub type Aim = shifts.Aim
pub type Way = shifts.Way

// The strings that a harbor's crews have shared. To add or remove one, build a new chart.
pub type Chart { image: Image }
  claim @image.is_well_formed()

// Makes a chart of at most max_bytes. Less room means fewer squares and slower queries, but never a
// different answer. It fails only if there's no room for the strings in a single square.
pub fn build(strings: [Segment], max_bytes: Size) -> Chart fails TooLarge {
  claim never panics
  claim terminates

  // It fits the plotter and the format, and no string is dropped or moved to make it fit.
  claim if succeeds { result.bytes().size <= min(max_bytes, 512 * 1024 * 1024) }
  claim if succeeds { result.strings() == strings and result.is_complete() }
  claim if succeeds {
    every recorded in result.gear() { recorded.berth == 0 }
  }

  // However the strings lie, and however much room there is, the lists grow in step with them.
  claim if succeeds { result.listing_count() <= 16 * strings.size }

  // There's always room in 17 bytes a string and 52 more.
  claim if 52 + 17 * strings.size <= min(max_bytes, 512 * 1024 * 1024) { succeeds }

  Chart { image: image.build(strings, max_bytes) }
}

// Makes a chart as `build` does, of strings that may have berths. Those count toward max_bytes, and
// take no room if they're all 0.
pub fn build_with_berths(shared: [Gear], max_bytes: Size) -> Chart fails TooLarge {
  claim never panics
  claim terminates

  // It fits the plotter and the format, and no berth is narrowed or dropped to make it fit.
  claim if succeeds { result.bytes().size <= min(max_bytes, 512 * 1024 * 1024) }
  claim if succeeds { result.gear() == shared and result.is_complete() }
  claim if succeeds { result.listing_count() <= 16 * shared.size }

  // There's always room in 19 bytes a string and 53 more.
  claim if 53 + 19 * shared.size <= min(max_bytes, 512 * 1024 * 1024) { succeeds }

  strings = shared.map(gear => gear.string)
  Chart { image: image.build(strings, max_bytes, berths: shared.map(gear => gear.berth)) }
}

// Makes a chart from another's bytes, and keeps them as they are.
pub fn load(take bytes: List<u8>) -> Chart fails Damaged {
  claim never panics
  claim terminates
  claim if succeeds { result.bytes() == bytes }

  // A chart that arrives whole is accepted, and is the same chart.
  claim every sent: Chart {
    if sent.bytes() == bytes { succeeds and identical(result, sent) }
  }

  // One that's cut short, added to or changed in any one byte is refused.
  claim every sent: Chart {
    if is_damaged_copy(bytes, sent.bytes()) { fails }
  }

  Chart { image: image.load(bytes) }
}

// The whole index, with its strings, to save or send to a plotter.
pub fn Chart.bytes(self) -> [u8] { @image.bytes }

pub fn Chart.string_count(self) -> Size {
  claim result == @strings().size

  @image.header.string_count
}

pub fn Chart.square_count(self) -> Int { @image.header.totals.square_count }

// The recorded strings, in order of their numbers.
pub spec fn Chart.strings(self) -> [Segment] {
  range_list(0, @image.header.string_count).map(number => @image.recorded(number))
}

// The recorded strings with their berths, in order of their numbers.
pub spec fn Chart.gear(self) -> [Gear] {
  range_list(0, @image.header.string_count).map(number => @image.gear_at(number))
}

// Whether each string is listed in every square that it passes through. That's true of any chart
// that `build` made, but `load` doesn't check it, so it may be false of a forged one.
pub spec fn Chart.is_complete(self) -> Bool { @image.is_complete() }

// The total length of the squares' lists. A string counts once for each square that lists it.
pub spec fn Chart.listing_count(self) -> Int { @image.listing_count() }

pub fn Chart.string(self, number: Int) -> Segment? {
  claim never panics
  claim result == @strings().get(number)

  if 0 <= number < @string_count() { @image.string(number) } else { none }
}

pub fn Chart.berth(self, number: Int) -> Berth? {
  claim never panics
  claim result == @gear().get(number)?.berth

  if 0 <= number < @string_count() { @image.berth(number) } else { none }
}

// The numbers of the strings that the proposed one would cross, touch or overlap, in rising order.
pub fn Chart.crossings(self, proposed: Segment) -> List<u32> {
  claim never panics
  claim terminates
  claim every i in 1..result.size { result[i - 1] < result[i] }
  claim every number in result {
    number < @strings().size and share_a_point(@strings()[number], proposed)
  }

  claim every number, string in @strings() {
    if @is_complete() and share_a_point(string, proposed) { result.has(u32(number)) }
  }

  @blockers(proposed, :cross_nothing)
}

inline fn Chart.blockers(self, proposed: Segment, rule: search.Rule) -> List<u32> {
  claim gaps.is_rising(result)
  claim search.are_blockers(@image, proposed, rule, result)
  claim every number in 0..@image.header.string_count {
    if @is_complete() and search.blocks(@image.gear_at(number), proposed, rule) {
      result.has(u32(number))
    }
  }

  // The search's own sort has no proof of its order. This one has, and takes no memory for a list
  // that's in order already.
  var numbers = search.list_blockers(@image, proposed, rule)
  numbers.sort()
  numbers.dedup()
  numbers
}

pub spec fn Chart.crosses_nothing(self, segment: Segment) -> Bool {
  every string in @strings() { not share_a_point(string, segment) }
}

// Whether the proposed string would cross nothing. This stops at the first crossing.
pub fn Chart.is_clear(self, proposed: Segment) -> Bool {
  claim never panics
  claim terminates
  claim never allocates
  claim if @crosses_nothing(proposed) { result }
  claim if result and @is_complete() { @crosses_nothing(proposed) }

  search.find_blocker(@image, proposed, :cross_nothing) is none
}

// The first place that's tried where the proposed string is clear, or none if there isn't one.
// It tries the string where it is, and then each multiple of step up to max_distance, to starboard
// and then to port. A shift is at right angles to the string, rounded to whole coordinates.
// A single trap goes east, west, north and then south, so its distance doesn't name its direction.
// With a spacing, each shift, even one of 0, is moved to start at the nearest mark, and is tested
// there, so a place that's tried later may be nearer than the answer. A mark is a point whose x and
// y are both multiples of the spacing.
pub fn Chart.find_clear_shift(
  self,
  proposed: Segment,
  step: Step,
  max_distance: u32,
  spacing: Spacing = 1,
) -> Shift? {
  claim never panics
  claim terminates
  claim never allocates
  claim if result is some(shift) { is_parallel_copy(shift.string, proposed) }
  claim if result is some(shift) { is_mark(shift.string.start, spacing) }
  claim if result is some(shift) { -Int(max_distance) <= shift.distance <= max_distance }
  claim if result is some(shift) and @is_complete() { @crosses_nothing(shift.string) }

  // It's one of the shifts that are to be tried, and no clear one comes before it.
  claim if result is some(shift) {
    shift.distance % step == 0
      and placed(proposed, shift.aim(proposed, spacing), spacing) == shift.string
  }

  claim skips_no_place(
    result,
    proposed,
    step,
    max_distance,
    spacing,
    string => @crosses_nothing(string),
  )

  shifts.find_free(@image, proposed, :cross_nothing, step, max_distance, spacing)
}

// The strings that the proposed one would be too close to, if it had this berth. Those that it
// crosses come first, then the smaller gap, then the lower number.
pub fn Chart.too_close(self, proposed: Segment, berth: Berth) -> List<Neighbor> {
  spec mine = Gear { string: proposed, berth }

  claim never panics
  claim terminates
  claim every i in 1..result.size { is_reported_before(result[i - 1], result[i]) }
  claim has_no_repeats(result)
  claim every neighbor in result {
    neighbor.number < @gear().size
      and are_too_close(@gear()[neighbor.number], mine)
      and neighbor.describes(@gear()[neighbor.number].string, proposed)
  }

  claim every number, theirs in @gear() {
    if @is_complete() and are_too_close(theirs, mine) {
      any neighbor in result { neighbor.number == number }
    }
  }

  numbers = @blockers(proposed, :keep_berth(berth))
  neighbors.report(@image, Gear { string: proposed, berth }, numbers)
}

pub spec fn Chart.is_too_close_to_nothing(self, segment: Segment, berth: Berth) -> Bool {
  every theirs in @gear() { not are_too_close(theirs, Gear { string: segment, berth }) }
}

// Whether `too_close` would report nothing. This stops at the first string that's too close.
pub fn Chart.keeps_berth(self, proposed: Segment, berth: Berth) -> Bool {
  claim never panics
  claim terminates
  claim never allocates
  claim if @is_too_close_to_nothing(proposed, berth) { result }
  claim if result and @is_complete() { @is_too_close_to_nothing(proposed, berth) }

  search.find_blocker(@image, proposed, :keep_berth(berth)) is none
}

// The first place that's tried where the proposed string keeps its berth, or none. It tries the
// same shifts as `find_clear_shift`, in the same order and on the same marks. The berth may reach
// outside the range of coordinates.
pub fn Chart.find_shift_with_berth(
  self,
  proposed: Segment,
  berth: Berth,
  step: Step,
  max_distance: u32,
  spacing: Spacing = 1,
) -> Shift? {
  claim never panics
  claim terminates
  claim never allocates
  claim if result is some(shift) { is_parallel_copy(shift.string, proposed) }
  claim if result is some(shift) { is_mark(shift.string.start, spacing) }
  claim if result is some(shift) { -Int(max_distance) <= shift.distance <= max_distance }
  claim if result is some(shift) and @is_complete() {
    @is_too_close_to_nothing(shift.string, berth)
  }

  // It's one of the shifts that are to be tried, and none that keeps the berth comes before it.
  claim if result is some(shift) {
    shift.distance % step == 0
      and placed(proposed, shift.aim(proposed, spacing), spacing) == shift.string
  }

  claim skips_no_place(
    result,
    proposed,
    step,
    max_distance,
    spacing,
    string => @is_too_close_to_nothing(string, berth),
  )

  shifts.find_free(@image, proposed, :keep_berth(berth), step, max_distance, spacing)
}

pub spec fn is_mark(point: Point, spacing: Spacing) -> Bool {
  Int(point.x) % spacing == 0 and Int(point.y) % spacing == 0
}

// Both ends have moved by the same amount, so the string has kept its heading and its length.
pub spec fn is_parallel_copy(moved: Segment, original: Segment) -> Bool {
  Int(moved.start.x) - original.start.x == Int(moved.end.x) - original.end.x
    and Int(moved.start.y) - original.start.y == Int(moved.end.y) - original.end.y
}
