// Tells a skipper how a suggestion lies from the string that was proposed.

part of shifts

// A string that has moved along its own line has gone ahead or astern.
pub type Side = unmoved | starboard | port | along

// East and north are negative for a move to the west or the south.
pub data Move { east: Int, north: Int, side: Side }

// How the suggestion really lies from the string that was proposed, with the move to its mark
// included. The side is exact, however slight. A single trap is taken to head north.
pub fn Shift.move_from(self, proposed: Segment) -> Move {
  spec to_starboard = how_far_to_starboard(proposed, @string.start)

  claim never panics
  claim never allocates
  claim result.east == @string.start.x - proposed.start.x
  claim result.north == @string.start.y - proposed.start.y
  claim (result.side is :unmoved) == (@string.start == proposed.start)
  claim (result.side is :starboard) == (to_starboard > 0)
  claim (result.side is :port) == (to_starboard < 0)

  east = Int(@string.start.x) - proposed.start.x
  north = Int(@string.start.y) - proposed.start.y
  leftward = if proposed.is_trap() { i128(-east) } else { side_of(proposed, @string.start) }
  side: Side = if leftward > 0 {
    :port
  } else if leftward < 0 {
    :starboard
  } else if east == 0 and north == 0 {
    :unmoved
  } else {
    :along
  }

  Move { east, north, side }
}

// How far the point lies to starboard of the string's line, times the length of its heading.
pub spec fn how_far_to_starboard(string: Segment, point: Point) -> Int {
  east = string.end.x - string.start.x
  north = if string.start == string.end { 1 } else { string.end.y - string.start.y }

  // A quarter turn to the right takes the heading (east, north) to (north, -east).
  north * (point.x - string.start.x) - east * (point.y - string.start.y)
}
