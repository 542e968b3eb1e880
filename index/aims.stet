// Which places a search tries, and in what order, in words for claims. None of this is compiled.

part of shifts

// Any string is shifted sideways. A single trap, which heads north, is shifted lengthways too.
pub spec type Way = sideways | lengthways

// A shift to try. The distance is positive to starboard, or to the north.
pub spec data Aim { way: Way, distance: Int }

spec fn sideways(distance: Int) -> Aim { Aim { way: :sideways, distance } }

// The shifted string, or none if an end would be out of range or it isn't to go that way. This
// shares three helpers with the code, and each has its own claim.
pub spec fn shifted(string: Segment, aim: Aim) -> Segment? {
  opaque

  size = try u32.of(aim.distance.abs())
  if string.start == string.end {
    return match aim.way {
      :sideways => moved(string, aim.distance, 0)
      :lengthways => moved(string, 0, aim.distance)
    }
  }

  if aim.way is :lengthways { return none }
  if aim.distance == 0 { return string }
  dx = part_of(size, starboard_direction(string).x)
  dy = part_of(size, starboard_direction(string).y)
  if aim.distance > 0 { moved(string, dx, dy) } else { moved(string, -dx, -dy) }
}

// The shifted string once it has gone to its mark, or none if an end would be out of range before
// or after that.
pub spec fn placed(string: Segment, aim: Aim, spacing: Spacing) -> Segment? {
  to_mark(try shifted(string, aim), spacing)
}

// The shift that a suggestion came from. If both ways lead to its mark, it's the one tried first.
pub spec fn Shift.aim(self, proposed: Segment, spacing: Spacing) -> Aim {
  if placed(proposed, sideways(@distance), spacing) == @string { return sideways(@distance) }
  Aim { way: :lengthways, distance: @distance }
}

// Shifts are tried from the nearest out: to starboard, to port, to the north and to the south.
pub spec fn is_tried_before(a: Aim, b: Aim) -> Bool {
  a.distance.abs() < b.distance.abs()
    or (a.distance.abs() == b.distance.abs() and turn_of(a) < turn_of(b))
}

spec fn turn_of(aim: Aim) -> Int {
  match aim.way {
    :sideways => if aim.distance >= 0 { 0 } else { 1 }
    :lengthways => if aim.distance >= 0 { 2 } else { 3 }
  }
}

spec fn is_free(image: Image, proposed: Segment, rule: Rule, aim: Aim, spacing: Spacing) -> Bool {
  opaque

  placed(proposed, aim, spacing) is some(string) and search.is_unblocked(image, string, rule)
}
