// Searches for a free place: sideways for a string, and any of four ways for a single trap.
//
// A place is a shifted string on its mark. It's free if it's in range, and no recorded string
// blocks it under the search's rule, which is either to cross nothing or to keep a berth.

part moves, aims, shifts_proof

import ./berths { Gear }
import ./direction { part_of, starboard_direction }
import ./geometry { Point, Segment, moved, side_of }
import ./image { Image }
import ./marks { Spacing, to_mark }
import ./search { Rule }

pub type Step = u32 where it >= 1

// The distance is positive to starboard, which is to the right as you go from the string's start to
// its end, with x to the east and y to the north. For a single trap, it's positive to the east or
// the north. It leaves out the move to a mark, so use `move_from` to tell a skipper where to go.
pub data Shift { distance: Int, string: Segment }

// This and a string's search are inlined, so that each rule gets code of its own.
pub inline fn find_free(
  image: Image,
  proposed: Segment,
  rule: Rule,
  step: Step,
  max_distance: u32,
  spacing: Spacing,
) -> Shift? {
  proved require image.is_well_formed()
  claim is_first_free(result, image, proposed, rule, step, max_distance, spacing)

  // One loop for both would slow a string's search by up to a sixth.
  if proposed.is_trap() {
    return find_around(image, proposed, rule, step, max_distance, spacing)
  }

  find_beside(image, proposed, rule, step, max_distance, spacing)
}

// The search for a string that has a length. For an importer's sake, its precondition and
// `find_around`'s can't call `is_trap` (see the top of harborlines.stet).
inline fn find_beside(
  image: Image,
  proposed: Segment,
  rule: Rule,
  step: Step,
  max_distance: u32,
  spacing: Spacing,
) -> Shift? {
  spec most = Int(max_distance / step)

  proved require image.is_well_formed(), proposed.start != proposed.end
  claim is_first_free(result, image, proposed, rule, step, max_distance, spacing)

  prove every aim: Aim {
    aim.way is :sideways or not is_free(image, proposed, rule, aim, spacing)
  }

  var starboard_blocker: Gear? = none
  if free_place(image, proposed, rule, spacing, edit starboard_blocker) is some(string) {
    return Shift { distance: 0, string }
  }

  var port_blocker = copy starboard_blocker
  direction = starboard_direction(proposed)
  for count in 1..=Int(max_distance / step) {
    // A blocker is always a recorded string, so a shift that it rules out really is blocked.
    invariant is_none_or_recorded(image, starboard_blocker),
      is_none_or_recorded(image, port_blocker)
    invariant every steps in 1 - count..count {
      not is_free(image, proposed, rule, sideways(steps * step), spacing)
    }

    distance = count * step
    dx = part_of(u32(distance), direction.x)
    dy = part_of(u32(distance), direction.y)
    to_starboard = moved(proposed, dx, dy)
    prove to_starboard == shifted(proposed, sideways(distance))
    if free_place(image, to_starboard, rule, spacing, edit starboard_blocker) is some(string) {
      return Shift { distance, string }
    }

    to_port = moved(proposed, -dx, -dy)
    prove to_port == shifted(proposed, sideways(-distance))
    if free_place(image, to_port, rule, spacing, edit port_blocker) is some(string) {
      return Shift { distance: -distance, string }
    }

    // Both sides have run out of coordinates. It isn't enough that their marks have, since a
    // farther shift may go to a mark that's in range.
    if to_starboard is none and to_port is none {
      prove every steps in count..=most {
        shifted(proposed, sideways(steps * step)) is none
          and shifted(proposed, sideways(-steps * step)) is none
      } by {
        stays_out_of_range(proposed, u32(distance), u32(steps * step))
      }

      break
    }
  }

  prove every steps in -most..=most {
    not is_free(image, proposed, rule, sideways(steps * step), spacing)
  }

  none
}

// The ways that a single trap goes, in the order that they're tried. The sign is for the distance
// that's reported, which is positive to the east and the north.
table Bearing | dx: Unit | dy: Unit | sign: Unit {
  east        | 1        | 0        | 1
  west        | -1       | 0        | -1
  north       | 0        | 1        | 1
  south       | 0        | -1       | -1
}

type Unit = Int where -1 <= it <= 1

// The search for a single trap. At a count of 0, all four places are the trap's own.
fn find_around(
  image: Image,
  trap: Segment,
  rule: Rule,
  step: Step,
  max_distance: u32,
  spacing: Spacing,
) -> Shift? {
  proved require image.is_well_formed(), trap.start == trap.end
  claim is_first_free(result, image, trap, rule, step, max_distance, spacing)

  // Each bearing has its own last blocker.
  var blockers: [Gear?; 4] = [none; 4]
  for count in 0..=Int(max_distance / step) {
    invariant every steps in 1 - count..count {
      every way: Way {
        not is_free(image, trap, rule, Aim { way, distance: steps * step }, spacing)
      }
    }

    distance = count * step
    for turn, bearing in Bearing.all {
      invariant every aim: Aim {
        if aim.distance.abs() == distance and turn_of(aim) < turn {
          not is_free(image, trap, rule, aim, spacing)
        }
      }

      shift = moved(trap, bearing.dx * distance, bearing.dy * distance)
      spec way: Way = if bearing.dy == 0 { :sideways } else { :lengthways }
      spec tried = Aim { way, distance: bearing.sign * distance }
      prove shift == shifted(trap, tried), distance == 0 or turn_of(tried) == turn
      if free_place(image, shift, rule, spacing, edit blockers[turn]) is some(string) {
        return Shift { distance: bearing.sign * distance, string }
      }
    }
  }

  none
}

spec fn is_none_or_recorded(image: Image, blocker: Gear?) -> Bool {
  if blocker is some(gear) { search.is_recorded(image, gear) }
}

// The shifted string on its mark, if it's free there. It goes to the mark before it's tested,
// since that move could lay it across another.
inline fn free_place(
  image: Image,
  shift: Segment?,
  rule: Rule,
  spacing: Spacing,
  edit blocker: Gear?,
) -> Segment? {
  proved require image.is_well_formed(), is_none_or_recorded(image, blocker)

  string = try to_mark(try shift, spacing)
  if follows_rule(image, string, rule, edit blocker) { string } else { none }
}

// What blocked the last shift on a side usually blocks the next, so it's tried before any search.
inline fn follows_rule(image: Image, string: Segment, rule: Rule, edit blocker: Gear?) -> Bool {
  proved require image.is_well_formed(), is_none_or_recorded(image, blocker)
  claim is_none_or_recorded(image, blocker)
  claim if search.is_unblocked(image, string, rule) { result }
  claim if result and image.is_complete() { search.is_unblocked(image, string, rule) }

  if blocker is some(gear) and search.is_blocker(gear, string, rule) { return false }
  blocker = search.find_blocker(image, string, rule)
  blocker is none
}
