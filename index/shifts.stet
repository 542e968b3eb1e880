// Moves a proposed string sideways, or a single trap any of four ways, until it's clear.

part shifts_proof

import ./berths { Gear }
import ./geometry { Delta, Point, Segment, side_of }
import ./image { Image }
import ./search { Rule }

pub type Step = u32 where it >= 1

// A mark is a point whose x and y are both multiples of the spacing. At 1, every point is a mark.
pub type Spacing = Int where 1 <= it <= 1_000_000

// The distance is positive to starboard, which is to the right as you go from the string's start to
// its end, with x to the east and y to the north. For a single trap, it's positive to the east or
// the north. It leaves out the move to a mark, so use `move_from` to tell a skipper where to go.
pub data Shift { distance: Int, string: Segment }

// A string that has moved along its own line has gone ahead or astern.
pub type Side = unmoved | starboard | port | along

// East and north are negative for a move to the west or the south.
pub data Move { east: Int, north: Int, side: Side }

// How the suggestion really lies from the string that was proposed, with the move to its mark
// included. The side is exact, however slight. A single trap is taken to head north.
pub fn Shift.move_from(self, proposed: Segment) -> Move {
  spec to_starboard = starboard_of_line(proposed, @string.start)

  claim never panics
  claim never allocates
  claim result.east == @string.start.x - proposed.start.x
  claim result.north == @string.start.y - proposed.start.y
  claim (result.side is :unmoved) == (@string.start == proposed.start)
  claim (result.side is :starboard) == (to_starboard > 0)
  claim (result.side is :port) == (to_starboard < 0)

  east = Int(@string.start.x) - proposed.start.x
  north = Int(@string.start.y) - proposed.start.y
  leftward = if proposed.is_trap() { i128(-east) } else { side_of(proposed, @string.start) }
  side: Side = if leftward > 0 {
    :port
  } else if leftward < 0 {
    :starboard
  } else if east == 0 and north == 0 {
    :unmoved
  } else {
    :along
  }

  Move { east, north, side }
}

// How far the point lies to starboard of the string's line, times the length of its heading.
pub spec fn starboard_of_line(string: Segment, point: Point) -> Int {
  east = string.end.x - string.start.x
  north = if string.start == string.end { 1 } else { string.end.y - string.start.y }

  // A quarter turn to the right takes the heading (east, north) to (north, -east).
  north * (point.x - string.start.x) - east * (point.y - string.start.y)
}

// Any string is shifted sideways. A single trap, which heads north, is shifted lengthways too.
pub spec type Way = sideways | lengthways

// A shift to try. The distance is positive to starboard, or to the north.
pub spec data Aim { way: Way, distance: Int }

spec fn sideways(distance: Int) -> Aim { Aim { way: :sideways, distance } }

// The shifted string, or none if an end would be out of range or it isn't to go that way. This
// shares three helpers with the code, and each has its own claim.
pub spec fn shifted(string: Segment, aim: Aim) -> Segment? {
  opaque

  size = try u32.of(aim.distance.abs())
  if string.start == string.end {
    return match aim.way {
      :sideways => moved(string, aim.distance, 0)
      :lengthways => moved(string, 0, aim.distance)
    }
  }

  if aim.way is :lengthways { return none }
  if aim.distance == 0 { return string }
  dx = part_of(size, starboard_of(string).x)
  dy = part_of(size, starboard_of(string).y)
  if aim.distance > 0 { moved(string, dx, dy) } else { moved(string, -dx, -dy) }
}

// The shifted string once it has gone to its mark, or none if an end would be out of range before
// or after that.
pub spec fn placed(string: Segment, aim: Aim, spacing: Spacing) -> Segment? {
  to_mark(try shifted(string, aim), spacing)
}

// The shift that a suggestion came from. If both ways lead to its mark, it's the one tried first.
pub spec fn Shift.aim(self, proposed: Segment, spacing: Spacing) -> Aim {
  if placed(proposed, sideways(@distance), spacing) == @string { return sideways(@distance) }
  Aim { way: :lengthways, distance: @distance }
}

// Shifts are tried from the nearest out: to starboard, to port, to the north and to the south.
pub spec fn is_tried_before(a: Aim, b: Aim) -> Bool {
  a.distance.abs() < b.distance.abs()
    or (a.distance.abs() == b.distance.abs() and turn_of(a) < turn_of(b))
}

spec fn turn_of(aim: Aim) -> Int {
  match aim.way {
    :sideways => if aim.distance >= 0 { 0 } else { 1 }
    :lengthways => if aim.distance >= 0 { 2 } else { 3 }
  }
}

spec fn is_free(image: Image, proposed: Segment, rule: Rule, aim: Aim, spacing: Spacing) -> Bool {
  opaque

  placed(proposed, aim, spacing) is some(string) and search.is_unblocked(image, string, rule)
}

// This and a string's search are inlined, so that each rule gets code of its own.
pub inline fn find_clear(
  image: Image,
  proposed: Segment,
  rule: Rule,
  step: Step,
  max_distance: u32,
  spacing: Spacing,
) -> Shift? {
  spec most = Int(max_distance / step)

  proved require image.is_well_formed()
  claim if result is some(shift) {
    placed(proposed, shift.aim(proposed, spacing), spacing) == shift.string
  }

  claim if result is some(shift) { is_allowed(shift, image, rule, step, max_distance) }
  claim every steps in -most..=most {
    every way: Way {
      aim = Aim { way, distance: steps * step }
      if is_free(image, proposed, rule, aim, spacing) {
        result is some(shift) and not is_tried_before(aim, shift.aim(proposed, spacing))
      }
    }
  }

  // One loop for both would slow a string's search by up to a sixth.
  if proposed.is_trap() {
    return find_around(image, proposed, rule, step, max_distance, spacing)
  }

  prove every aim: Aim {
    aim.way is :sideways or not is_free(image, proposed, rule, aim, spacing)
  }

  find_beside(image, proposed, rule, step, max_distance, spacing)
}

// Whether the shift is a whole number of steps, is within the limit and is unblocked.
spec fn is_allowed(shift: Shift, image: Image, rule: Rule, step: Step, max_distance: u32) -> Bool {
  shift.distance % step == 0
    and shift.distance.abs() <= max_distance
    and (not image.is_complete() or search.is_unblocked(image, shift.string, rule))
}

// The search for a string that has a length.
inline fn find_beside(
  image: Image,
  proposed: Segment,
  rule: Rule,
  step: Step,
  max_distance: u32,
  spacing: Spacing,
) -> Shift? {
  spec most = Int(max_distance / step)

  proved require image.is_well_formed(), proposed.start != proposed.end
  claim if result is some(shift) {
    placed(proposed, sideways(shift.distance), spacing) == shift.string
  }

  claim if result is some(shift) { is_allowed(shift, image, rule, step, max_distance) }
  claim every steps in -most..=most {
    if is_free(image, proposed, rule, sideways(steps * step), spacing) {
      result is some(shift)
        and not is_tried_before(sideways(steps * step), sideways(shift.distance))
    }
  }

  var starboard_blocker: Gear? = none
  if clear_place(image, proposed, rule, spacing, edit starboard_blocker) is some(string) {
    return Shift { distance: 0, string }
  }

  var port_blocker = copy starboard_blocker
  direction = starboard_of(proposed)
  for count in 1..=Int(max_distance / step) {
    // A blocker is always a recorded string, so a shift that it rules out really is blocked.
    invariant is_none_or_recorded(image, starboard_blocker),
      is_none_or_recorded(image, port_blocker)
    invariant every steps in 1 - count..count {
      not is_free(image, proposed, rule, sideways(steps * step), spacing)
    }

    distance = count * step
    dx = part_of(u32(distance), direction.x)
    dy = part_of(u32(distance), direction.y)
    to_starboard = moved(proposed, dx, dy)
    if clear_place(image, to_starboard, rule, spacing, edit starboard_blocker) is some(string) {
      return Shift { distance, string }
    }

    to_port = moved(proposed, -dx, -dy)
    if clear_place(image, to_port, rule, spacing, edit port_blocker) is some(string) {
      return Shift { distance: -distance, string }
    }

    // Both sides have run out of coordinates. It isn't enough that their marks have, since a
    // farther shift may go to a mark that's in range.
    if to_starboard is none and to_port is none {
      prove every steps in count..=most {
        shifted(proposed, sideways(steps * step)) is none
          and shifted(proposed, sideways(-steps * step)) is none
      } by {
        stays_out_of_range(proposed, u32(distance), u32(steps * step))
      }

      break
    }
  }

  none
}

// The search for a single trap. At a count of 0, all four places are the trap's own.
fn find_around(
  image: Image,
  trap: Segment,
  rule: Rule,
  step: Step,
  max_distance: u32,
  spacing: Spacing,
) -> Shift? {
  spec most = Int(max_distance / step)

  proved require image.is_well_formed(), trap.start == trap.end
  claim if result is some(shift) {
    placed(trap, shift.aim(trap, spacing), spacing) == shift.string
  }

  claim if result is some(shift) { is_allowed(shift, image, rule, step, max_distance) }
  claim every steps in -most..=most {
    every way: Way {
      aim = Aim { way, distance: steps * step }
      if is_free(image, trap, rule, aim, spacing) {
        result is some(shift) and not is_tried_before(aim, shift.aim(trap, spacing))
      }
    }
  }

  var blockers: [Gear?; 4] = [none; 4]
  for count in 0..=Int(max_distance / step) {
    found = first_of_four(image, trap, rule, count * step, spacing, edit blockers)
    if found is not none { return found }
  }

  none
}

// The first free place that's this far east, west, north or south. Each has its own last blocker.
fn first_of_four(
  image: Image,
  trap: Segment,
  rule: Rule,
  distance: Int,
  spacing: Spacing,
  edit blockers: [Gear?; 4],
) -> Shift? {
  proved require image.is_well_formed(), trap.start == trap.end, 0 <= distance < 1 << 32
  proved require every blocker in blockers { is_none_or_recorded(image, blocker) }
  claim every blocker in blockers { is_none_or_recorded(image, blocker) }
  claim if result is some(shift) {
    shift.distance.abs() == distance
      and placed(trap, shift.aim(trap, spacing), spacing) == shift.string
      and (not image.is_complete() or search.is_unblocked(image, shift.string, rule))
  }

  claim every aim: Aim {
    if aim.distance.abs() == distance and is_free(image, trap, rule, aim, spacing) {
      result is some(shift) and not is_tried_before(aim, shift.aim(trap, spacing))
    }
  }

  for which, (east, north) in [(1, 0), (-1, 0), (0, 1), (0, -1)] {
    invariant every aim: Aim {
      if aim.distance.abs() == distance and turn_of(aim) < which {
        not is_free(image, trap, rule, aim, spacing)
      }
    }

    shift = moved(trap, east * distance, north * distance)
    signed = (east + north) * distance
    spec tried = Aim { way: if north == 0 { :sideways } else { :lengthways }, distance: signed }
    prove shift == shifted(trap, tried), distance == 0 or turn_of(tried) == which
    if clear_place(image, shift, rule, spacing, edit blockers[which]) is some(string) {
      return Shift { distance: signed, string }
    }
  }

  none
}

spec fn is_none_or_recorded(image: Image, blocker: Gear?) -> Bool {
  if blocker is some(gear) { search.is_recorded(image, gear) }
}

// The shifted string on its mark, if it's in range and clear there. It goes to the mark before it's
// tested, since that move could lay it across another.
inline fn clear_place(
  image: Image,
  shift: Segment?,
  rule: Rule,
  spacing: Spacing,
  edit blocker: Gear?,
) -> Segment? {
  proved require image.is_well_formed(), is_none_or_recorded(image, blocker)

  string = try to_mark(try shift, spacing)
  if is_clear(image, string, rule, edit blocker) { string } else { none }
}

// What blocked the last shift on a side usually blocks the next, so it's tried before any search.
inline fn is_clear(image: Image, string: Segment, rule: Rule, edit blocker: Gear?) -> Bool {
  proved require image.is_well_formed(), is_none_or_recorded(image, blocker)
  claim is_none_or_recorded(image, blocker)
  claim if search.is_unblocked(image, string, rule) { result }
  claim if result and image.is_complete() { search.is_unblocked(image, string, rule) }

  if blocker is some(gear) and search.is_blocker(gear, string, rule) { return false }
  blocker = search.find_blocker(image, string, rule)
  blocker is none
}

// A vector of length 1. Floats only choose which shifts to try, and each is then tested exactly.
type Direction { x: F64, y: F64 }
  claim @x.abs() <= 2.0, @y.abs() <= 2.0

// Whether (x, y) has a length of 1, is at right angles to the heading (east, north), and is to its
// right. The margins are for the rounding of floats.
spec fn is_to_starboard(x: F64, y: F64, east: F64, north: F64) -> Bool {
  (x * x + y * y - 1.0).abs() <= 1e-14
    and (x * east + y * north).abs() <= 1e-14 * (east.abs() + north.abs())
    and x * north - y * east > 0.0
}

fn starboard_of(string: Segment) -> Direction {
  proved require string.start != string.end
  claim never panics
  claim is_to_starboard(result.x, result.y, F64(string.dx()), F64(string.dy()))

  dx = F64(string.dx())
  dy = F64(string.dy())
  length = (dx * dx + dy * dy).sqrt()
  proof turning_right_gives_starboard(string.dx(), string.dy())
  Direction { x: dy / length, y: -dx / length }
}

type Offset = Int where -(1 << 34) <= it <= 1 << 34

// The part of a distance that's along one axis, to the nearest whole number.
fn part_of(distance: u32, fraction: F64) -> Offset {
  proved require fraction.abs() <= 2.0
  claim never panics
  claim (F64(result) - fraction * F64(distance)).abs() <= 0.50001

  offset = (fraction * F64(distance)).round()
  prove offset.abs() <= 1e10
  offset.to_int() else never
}

// The string moved so that it starts at the nearest mark, or none if an end would be out of range.
inline fn to_mark(string: Segment, spacing: Spacing) -> Segment? {
  // This spares a search with no spacing two divisions at each place.
  if spacing == 1 { return string }
  moved(string, offset_to_mark(string.start.x, spacing), offset_to_mark(string.start.y, spacing))
}

// How far it is to the nearest multiple of the spacing, or to the higher if two are as near.
fn offset_to_mark(coordinate: i32, spacing: Spacing) -> Offset {
  claim (coordinate + result) % spacing == 0
  claim -spacing < 2 * result <= spacing

  past = Int(coordinate).floor_mod(spacing)
  if 2 * past < spacing { -past } else { spacing - past }
}

// Both ends move alike, so rounding can't turn the string or change its length. Returns none if an
// end would be out of range.
fn moved(string: Segment, dx: Offset, dy: Offset) -> Segment? {
  claim if result is some(shift) {
    shift.start.x == string.start.x + dx and shift.start.y == string.start.y + dy
  } else {
    min(string.west() + dx, string.south() + dy) < -(1 << 31)
      or max(string.east() + dx, string.north() + dy) >= 1 << 31
  }

  Segment(
    try i32.of(string.start.x + dx),
    try i32.of(string.start.y + dy),
    try i32.of(string.end.x + dx),
    try i32.of(string.end.y + dy),
  )
}
