// Moves a proposed string sideways until it's clear.

import ./geometry { Segment }
import ./image { Image }
import ./search

pub type Step = u32 where it >= 1

// The distance is positive to starboard, which is to the right as you go from the string's start to
// its end, with x to the east and y to the north.
pub data Shift { distance: Int, string: Segment }

pub fn find_clear(image: Image, proposed: Segment, step: Step, max_distance: u32) -> Shift? {
  proved require image.is_well_formed()

  var starboard_blocker = search.find_crossed(image, proposed)
    else return Shift { distance: 0, string: proposed }

  var port_blocker = copy starboard_blocker
  direction = starboard_of(proposed)
  for count in 1..=Int(max_distance / step) {
    distance = count * step
    dx = nearest_whole(direction.x * F64(distance))
    dy = nearest_whole(direction.y * F64(distance))
    to_starboard = moved(proposed, dx, dy)
    if to_starboard is some(string) and is_clear(image, string, edit starboard_blocker) {
      return Shift { distance, string }
    }

    to_port = moved(proposed, -dx, -dy)
    if to_port is some(string) and is_clear(image, string, edit port_blocker) {
      return Shift { distance: -distance, string }
    }

    // Both sides have run out of coordinates.
    if to_starboard is none and to_port is none { break }
  }

  none
}

// What blocked the last shift on a side usually blocks the next, so it's tried before any search.
fn is_clear(image: Image, string: Segment, edit blocker: Segment) -> Bool {
  proved require image.is_well_formed()

  if blocker.crosses(string) { return false }
  blocker = search.find_crossed(image, string) else return true
  false
}

// A vector of length 1. Floats only choose which shifts to try, and each is then tested exactly.
type Direction { x: F64, y: F64 }

// A string of no length is taken to head north.
fn starboard_of(string: Segment) -> Direction {
  if string.start == string.end { return Direction { x: 1.0, y: 0.0 } }
  dx = F64(string.dx())
  dy = F64(string.dy())
  length = (dx * dx + dy * dy).sqrt()
  Direction { x: dy / length, y: -dx / length }
}

fn nearest_whole(offset: F64) -> Int {
  offset.round().to_int() else panic("an offset is no longer than its distance")
}

// Both ends move alike, so rounding can't turn the string or change its length. Returns none if an
// end would be out of range.
fn moved(string: Segment, dx: Int, dy: Int) -> Segment? {
  Segment(
    try i32.of(string.start.x + dx),
    try i32.of(string.start.y + dy),
    try i32.of(string.end.x + dx),
    try i32.of(string.end.y + dy),
  )
}
