// Which places a search tries, and in what order, in words for claims. None of this is compiled.

part of shifts

// Any string is shifted sideways. A single trap, which heads north, is shifted lengthways too.
pub spec type Way = sideways | lengthways

// A shift to try. The distance is positive to starboard, or to the north.
pub spec data Aim { way: Way, distance: Int }

spec fn sideways(distance: Int) -> Aim { Aim { way: :sideways, distance } }

// The shifted string, or none if an end would be out of range or it isn't to go that way. This
// shares three helpers with the code, and each has its own claim.
pub spec fn shifted(string: Segment, aim: Aim) -> Segment? {
  opaque

  size = try u32.of(aim.distance.abs())
  if string.start == string.end {
    return match aim.way {
      :sideways => moved(string, aim.distance, 0)
      :lengthways => moved(string, 0, aim.distance)
    }
  }

  if aim.way is :lengthways { return none }
  if aim.distance == 0 { return string }
  dx = part_of(size, starboard_direction(string).x)
  dy = part_of(size, starboard_direction(string).y)
  if aim.distance > 0 { moved(string, dx, dy) } else { moved(string, -dx, -dy) }
}

// The shifted string once it has gone to its mark, or none if an end would be out of range before
// or after that.
pub spec fn placed(string: Segment, aim: Aim, spacing: Spacing) -> Segment? {
  to_mark(try shifted(string, aim), spacing)
}

// The shift that a suggestion came from. If both ways lead to its mark, it's the one tried first.
pub spec fn Shift.aim(self, proposed: Segment, spacing: Spacing) -> Aim {
  if placed(proposed, sideways(@distance), spacing) == @string { return sideways(@distance) }
  Aim { way: :lengthways, distance: @distance }
}

// Shifts are tried from the nearest out: to starboard, to port, to the north and to the south.
pub spec fn is_tried_before(a: Aim, b: Aim) -> Bool {
  a.distance.abs() < b.distance.abs()
    or (a.distance.abs() == b.distance.abs() and turn_of(a) < turn_of(b))
}

spec fn turn_of(aim: Aim) -> Int {
  match aim.way {
    :sideways => if aim.distance >= 0 { 0 } else { 1 }
    :lengthways => if aim.distance >= 0 { 2 } else { 3 }
  }
}

// Whether no place that will do is tried before the answer. So the answer can be none only if there
// is no such place.
pub spec fn skips_no_place(
  answer: Shift?,
  proposed: Segment,
  step: Step,
  max_distance: u32,
  spacing: Spacing,
  will_do: fn(Segment) -> Bool,
) -> Bool {
  most = Int(max_distance / step)
  every steps in -most..=most {
    every way: Way {
      aim = Aim { way, distance: steps * step }
      if placed(proposed, aim, spacing) is some(string) and will_do(string) {
        answer is some(shift) and not is_tried_before(aim, shift.aim(proposed, spacing))
      }
    }
  }
}

// All that a search promises. Only a forged index can make it take a blocked place for a free one.
spec fn is_first_free(
  answer: Shift?,
  image: Image,
  proposed: Segment,
  rule: Rule,
  step: Step,
  max_distance: u32,
  spacing: Spacing,
) -> Bool {
  skips_no_place(
    answer,
    proposed,
    step,
    max_distance,
    spacing,
    string => search.is_unblocked(image, string, rule),
  )
    and if answer is some(shift) {
      shift.distance % step == 0
        and shift.distance.abs() <= max_distance
        and placed(proposed, shift.aim(proposed, spacing), spacing) == shift.string
        and (not image.is_complete() or search.is_unblocked(image, shift.string, rule))
    }
}

spec fn is_free(image: Image, proposed: Segment, rule: Rule, aim: Aim, spacing: Spacing) -> Bool {
  opaque

  placed(proposed, aim, spacing) is some(string) and search.is_unblocked(image, string, rule)
}
