// Finds the squares that a segment passes through or near, with no pointers, stack or heap.
//
// The search starts from the four squares of about the route's own size that cover it, and goes
// through them and their quarters in key order. So it only moves forward in the sorted list.

part search_proof

import sorted
import ./berths { Berth, Gear, are_too_close }
import ./geometry { Segment, share_a_point }
import ./grid { Margin, Square, depth_limit, whole_harbor }
import ./image { Image, other_berths_are_usual }
import ./spots { Spot, passes_near, passes_through }

// What a proposed string has to do. A recorded string that stops it from doing so is a blocker.
pub type Rule = cross_nothing | keep_berth(Berth)

pub spec fn blocks(recorded: Gear, segment: Segment, rule: Rule) -> Bool {
  match rule {
    :cross_nothing => share_a_point(recorded.string, segment)
    :keep_berth(berth) => are_too_close(recorded, Gear { string: segment, berth })
  }
}

pub inline fn is_blocker(recorded: Gear, segment: Segment, rule: Rule) -> Bool {
  claim result == blocks(recorded, segment, rule)

  match rule {
    :cross_nothing => recorded.string.crosses(segment)
    :keep_berth(berth) => recorded.is_too_close(Gear { string: segment, berth })
  }
}

// Reading a berth that the rule ignores would slow a search by up to a tenth.
inline fn is_blocker_at(image: Image, number: Int, segment: Segment, rule: Rule) -> Bool {
  proved require image.is_well_formed(), 0 <= number < image.header.string_count
  claim result == blocks(image.gear_at(number), segment, rule)

  berth = if rule is :cross_nothing { 0 } else { image.berth(number) }
  is_blocker(Gear { string: image.string(number), berth }, segment, rule)
}

pub spec fn is_recorded(image: Image, gear: Gear) -> Bool {
  any number in 0..image.header.string_count { image.gear_at(number) == gear }
}

// Whether no recorded string blocks the segment.
pub spec fn is_unblocked(image: Image, segment: Segment, rule: Rule) -> Bool {
  every number in 0..image.header.string_count { not blocks(image.gear_at(number), segment, rule) }
}

// Whether each of these is the number of a string that blocks the segment.
pub spec fn are_blockers(image: Image, segment: Segment, rule: Rule, numbers: [u32]) -> Bool {
  every number in numbers {
    number < image.header.string_count and blocks(image.gear_at(number), segment, rule)
  }
}

// Every blocker is in a square on this route, or else is one of those that are set apart.
inline fn route_for(image: Image, segment: Segment, rule: Rule) -> Route {
  match rule {
    :cross_nothing => Route { segment, margin: 0 }
    :keep_berth(berth) => Route { segment, margin: berth + image.wide_berths.usual }
  }
}

inline fn set_apart(image: Image, rule: Rule) -> [u32] {
  claim every number in result { number < image.header.string_count }

  match rule {
    :cross_nothing => []
    :keep_berth(_) => image.wide_berths.numbers
  }
}

// One of the strings that block the segment, if there are any.
pub inline fn find_blocker(image: Image, segment: Segment, rule: Rule) -> Gear? {
  proved require image.is_well_formed()
  claim if result is some(gear) { is_recorded(image, gear) and blocks(gear, segment, rule) }
  claim if result is none and image.is_complete() { is_unblocked(image, segment, rule) }

  for done, number in set_apart(image, rule) {
    invariant every tested in set_apart(image, rule)[..done] {
      not blocks(image.gear_at(tested), segment, rule)
    }

    if is_blocker_at(image, number, segment, rule) { return image.gear(number) }
  }

  proof blockers_are_met(image, segment, rule)
  for place in Walk(image, route_for(image, segment, rule)) {
    decreases key_limit(image) - _rest.searched_to
    invariant every number in 0..image.header.string_count {
      if image.is_complete() and blocks(image.gear_at(number), segment, rule) {
        _rest.will_meet(number)
      }
    }

    for number in image.listed(place) {
      invariant every left in _rest.remaining() { 0 <= left < image.header.string_count }
      invariant every listed in image.list_at(place) {
        if blocks(image.gear_at(listed), segment, rule) { _rest.remaining().has(listed) }
      }

      if is_blocker_at(image, number, segment, rule) { return image.gear(number) }
    }
  }

  none
}

// A list of up to this many numbers is too short for its repeats to matter.
const few = 32

// The numbers of the strings that block the segment.
pub inline fn list_blockers(image: Image, segment: Segment, rule: Rule) -> List<u32> {
  proved require image.is_well_formed()
  claim are_blockers(image, segment, rule, result)
  claim every number in 0..image.header.string_count {
    if image.is_complete() and blocks(image.gear_at(number), segment, rule) {
      result.has(u32(number))
    }
  }

  var numbers = List<u32>(), distinct_count: Size = 0
  for done, number in set_apart(image, rule) {
    invariant every tested in set_apart(image, rule)[..done] {
      if blocks(image.gear_at(tested), segment, rule) { numbers.has(tested) }
    }

    if is_blocker_at(image, number, segment, rule) { numbers.push(number) }
  }

  proof blockers_are_met(image, segment, rule)
  for place in Walk(image, route_for(image, segment, rule)) {
    decreases key_limit(image) - _rest.searched_to
    invariant every number in 0..image.header.string_count {
      if image.is_complete() and blocks(image.gear_at(number), segment, rule) {
        numbers.has(u32(number)) or _rest.will_meet(number)
      }
    }

    spec earlier = numbers
    for number in image.listed(place) {
      invariant are_blockers(image, segment, rule, numbers), earlier.is_prefix_of(numbers)
      invariant every left in _rest.remaining() { 0 <= left < image.header.string_count }
      invariant every listed in image.list_at(place) {
        if blocks(image.gear_at(listed), segment, rule) {
          numbers.has(u32(listed)) or _rest.remaining().has(listed)
        }
      }

      if is_blocker_at(image, number, segment, rule) { numbers.push(u32(number)) }
    }

    // A long string is found again in each square, so repeats could far outgrow the answer.
    if numbers.size > 2 * distinct_count + few {
      drop_repeats(edit numbers)
      distinct_count = numbers.size
    }
  }

  drop_repeats(edit numbers)
  numbers
}

// This sorts in place, where `sort` would take up to 9 times the list's memory.
fn drop_repeats(edit numbers: List<u32>) {
  claim every number in numbers { (old numbers).has(number) }
  claim every number in old numbers { numbers.has(number) }

  sorted.sort_unstable(edit numbers, (a, b) => a < b)
  numbers.dedup()
}

// A segment, and all that's within a margin of it along each axis.
type Route { segment: Segment, margin: Margin }

// Gives the place in the sorted list of each square on a route.
type Walk {
  image: read Image,
  route: Route,
  starts: [Square; 4],
  starts_done: Int,
  square: Square,  // The next to try, which is within the first start that isn't done.
  cursor: Cursor = Cursor { place: -1, end_key: 0 },
  searched_to: Int = 0,
} where 0 <= starts_done <= 4
  claim @image.is_well_formed(), @cursor.is_on(@image), 0 <= @searched_to <= key_limit(@image)
  claim @starts_done == 4 or are_starts(@starts, @image, @route)
  claim @starts_done == 4
    or (@square.is_within(@starts[@starts_done]) and @square.depth <= @image.header.totals.depth)
  // Nothing has been skipped, by the walk or by its cursor.
  claim route_avoids(@image, @route, @searched_to, @next_key())
  claim @starts_done == 4
    or @cursor.place < 0
    or @image.key_at(@cursor.place) <= max(@searched_to, @next_key())

spec fn Walk.next_key(self) -> Int {
  if @starts_done < 4 { @square.first_key(@image.header.totals.depth) } else { key_limit(@image) }
}

// Each step finishes a start, moves to a later key, or goes deeper at the same one.
spec fn Walk.work_left(self) -> Int {
  keys_left = key_limit(@image) - @next_key()
  ((4 - @starts_done) << 64) + 32 * keys_left + (depth_limit - @square.depth)
}

// Whether the string passes through a spot on the route, in a square that's still to come.
spec fn Walk.will_meet(self, number: Int) -> Bool {
  meets_from(@image, @route, number, @searched_to)
}

inline fn Walk.new(image: Image, route: Route) -> Walk {
  proved require image.is_well_formed()
  claim result.image == image, result.route == route, result.searched_to == 0

  starts = starting_squares(image, route) else return Walk {
    image,
    route,
    starts: [whole_harbor; 4],
    starts_done: 4,
    square: whole_harbor,
  }

  Walk { image, route, starts, starts_done: 0, square: starts[0] }
}

Walk is Iterator {
  inline fn next(edit self) -> Int? {
    claim never panics
    claim terminates
    claim result is none or @searched_to > old @searched_to
    claim @image == old @image, @route == old @route
    claim if result is some(place) { 0 <= place < @image.header.totals.square_count }
    claim every number in 0..@image.header.string_count {
      if @image.is_complete() and (old self).will_meet(number) {
        result is some(place) and (@image.list_at(place).has(number) or @will_meet(number))
      }
    }

    spec from = @searched_to
    while @starts_done < 4 {
      decreases @work_left()
      invariant @image == old @image, @route == old @route, @searched_to >= from
      invariant route_avoids(@image, @route, from, @searched_to)

      if @step() {
        proof if @image.is_complete() { met_here_or_later(@image, @route, from, @cursor.place) }
        return @cursor.place
      }
    }

    none
  }
}

// Tries one square, and returns true if that brings the cursor to a new place on the route.
inline fn Walk.step(edit self) -> Bool {
  proved require @starts_done < 4
  claim never panics
  claim @work_left() < (old self).work_left(), @searched_to >= old @searched_to + Int(result)
  claim @image == old @image, @route == old @route
  claim if result {
    @cursor.place >= 0
      and route_avoids(@image, @route, old @searched_to, @image.key_at(@cursor.place))
      and @searched_to == @cursor.end_key
  } else {
    route_avoids(@image, @route, old @searched_to, @searched_to)
  }

  depth = @image.header.totals.depth
  square = @square
  key = square.key(depth)
  end_key = key + square.key_count(depth)
  proof grid.keys_are_in_range(square, depth)
  is_met =
    end_key > @searched_to and @image.header.grid.touches(square, @route.segment, @route.margin)
  if is_met {
    @cursor.advance(@image, key)
    if @cursor.end_key < end_key {
      // The list has more than one square inside this one.
      @square = square.quarter(0)
      return false
    }

    @searched_to = @cursor.end_key
  } else {
    proof if end_key > @searched_to { route_avoids_untouched_square(@image, @route, square) }
    @searched_to = max(@searched_to, end_key)
  }

  if square.next_within(@starts[@starts_done]) is some(next) {
    @square = next
  } else {
    @starts_done += 1
    proof route_skips_between_starts(@starts, @image, @route, @starts_done)
    if @starts_done < 4 { @square = @starts[@starts_done] }
  }

  is_met
}

// Squares that cover all of the route that's on the grid, in key order and perhaps with repeats.
inline fn starting_squares(image: Image, route: Route) -> [Square; 4]? {
  claim if result is some(starts) {
    are_starts(starts, image, route)
  } else {
    route_avoids(image, route, 0, key_limit(image))
  }

  Route { segment, margin } = route
  prove every spot: Spot {
    if passes_near(segment, margin, spot) {
      segment.west() - margin <= spot.x <= segment.east() + margin
        and segment.south() - margin <= spot.y <= segment.north() + margin
    }
  } by {
    // An importer's proof needs this, though the package's own can do without it.
    spots.stays_near_its_box(segment, margin, spot)
  }

  grid = image.header.grid
  last = (1 << grid.level) - 1
  west = max(segment.west() - margin - grid.west, 0)
  east = min(segment.east() + margin - grid.west, last)
  south = max(segment.south() - margin - grid.south, 0)
  north = min(segment.north() + margin - grid.south, last)
  if west > east or south > north { return none }

  extent = max(east - west, north - south)
  depth = min(grid.level - u64(extent).bit_width(), image.header.totals.depth)
  level = grid.level - depth
  proof spans_two_columns(west, east, level)
  proof spans_two_columns(south, north, level)

  // Each spot on the route is in one of two columns, and in one of two rows.
  prove every spot: Spot {
    if is_on_route(image, route, spot) {
      is_beside_an_end(spot.x - grid.west, west, east, level)
        and is_beside_an_end(spot.y - grid.south, south, north, level)
    }
  }

  southwest = Square(u32(west >> level), u32(south >> level), depth)
  northeast = Square(u32(east >> level), u32(north >> level), depth)
  southeast = Square(northeast.column, southwest.row, depth)
  northwest = Square(southwest.column, northeast.row, depth)

  // So it's in one of the four squares.
  prove every spot: Spot {
    if is_on_route(image, route, spot) {
      grid.covers(southwest, spot)
        or grid.covers(southeast, spot)
        or grid.covers(northwest, spot)
        or grid.covers(northeast, spot)
    }
  }

  proof corners_are_starts(image, route, southwest, southeast, northwest, northeast)

  // At their own depth, the squares' keys are their paths.
  prove southeast.first_key(depth) == southeast.path(),
    northwest.first_key(depth) == northwest.path()
  if southeast.key(depth) < northwest.key(depth) {
    [southwest, southeast, northwest, northeast]
  } else {
    [southwest, northwest, southeast, northeast]
  }
}

// A place in the sorted list of squares, and the key at which the square there ends.
type Cursor { place: Int, end_key: Int }

spec fn Cursor.is_on(self, image: Image) -> Bool {
  -1 <= @place < image.header.totals.square_count and @end_key == image.key_at(@place + 1)
}

// Moves forward to the square that has this key in it.
inline fn Cursor.advance(edit self, image: Image, key: Int) {
  proved require image.keys_rise_from_zero(), @is_on(image), 0 <= key < key_limit(image)
  claim never panics
  claim @is_on(image), @place >= 0, key < @end_key <= key_limit(image)
  claim self == old self or image.key_at(@place) <= key

  proof keys_keep_rising(image, @place + 1)
  if key < @end_key { return }
  totals = image.header.totals

  // Each square has at least one key, which limits how far ahead this one can be.
  var place = @place + 1
  var count = min(key - @end_key + 1, totals.square_count - place)
  while count > 1 {
    invariant 0 <= place, 1 <= count, place + count <= totals.square_count
    invariant image.key_at(place) <= key < image.key_at(place + count)

    half = count >> 1
    place += half * Int(image.key(place + half) <= key)
    count -= half
  }

  @place = place
  @end_key = if place + 1 < totals.square_count {
    image.key(place + 1)
  } else {
    1 << (2 * totals.depth)
  }
}
