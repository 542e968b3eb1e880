// Works out how far east and north a shift to starboard goes. These are the package's only floats.

part direction_proof

import ./geometry { Delta, Offset, Segment }

// A vector of length 1. Floats only choose which shifts to try, and each is then tested exactly.
pub type Direction { pub readonly x: F64, pub readonly y: F64 }
  claim @x.abs() <= 2.0, @y.abs() <= 2.0

// Whether (x, y) has a length of 1, is at right angles to the heading (east, north), and is to its
// right. The margins are for the rounding of floats.
spec fn is_to_starboard(x: F64, y: F64, east: F64, north: F64) -> Bool {
  (x * x + y * y - 1.0).abs() <= 1e-14
    and (x * east + y * north).abs() <= 1e-14 * (east.abs() + north.abs())
    and x * north - y * east > 0.0
}

pub fn starboard_direction(string: Segment) -> Direction {
  proved require string.start != string.end
  claim never panics
  claim is_to_starboard(result.x, result.y, F64(string.dx()), F64(string.dy()))

  dx = F64(string.dx())
  dy = F64(string.dy())
  length = (dx * dx + dy * dy).sqrt()
  proof turning_right_gives_starboard(string.dx(), string.dy())
  Direction { x: dy / length, y: -dx / length }
}

// The part of a distance that's along one axis, to the nearest whole number.
pub fn part_of(distance: u32, fraction: F64) -> Offset {
  proved require fraction.abs() <= 2.0
  claim never panics
  claim (F64(result) - fraction * F64(distance)).abs() <= 0.50001

  offset = (fraction * F64(distance)).round()
  prove offset.abs() <= 1e10
  offset.to_int() else never
}
