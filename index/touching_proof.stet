// Why Grid.touches passes every segment that has a point in the square.

part of grid

// Twice the cross product of the segment with the line from its start to the square's center.
spec fn off_center_of(segment: Segment, west: Int, south: Int, side: Int) -> Int {
  segment.dx() * (2 * (south - segment.start.y) + side)
    - segment.dy() * (2 * (west - segment.start.x) + side)
}

spec fn reaches_square(segment: Segment, west: Int, south: Int, side: Int) -> Bool {
  opaque

  segment.south() <= south + side
    and south <= segment.north()
    and segment.west() <= west + side
    and west <= segment.east()
    and off_center_of(segment, west, south, side).abs()
      <= (segment.dx().abs() + segment.dy().abs()) * side
}

proof fn covered_spot_is_reached(
  grid: Grid,
  square: Square,
  segment: Segment,
  margin: Margin,
  spot: Spot,
) {
  require grid.covers(square, spot), passes_near(segment, margin, spot)

  spec side = 1 << (grid.level - square.depth)
  spec west = grid.west + square.column * side
  spec south = grid.south + square.row * side
  claim reaches_square(segment, west - margin, south - margin, side + 2 * margin)

  prove west <= spot.x < west + side, south <= spot.y < south + side
  prove every passed: Spot {
    if passes_through(segment, passed) and spots.are_near(passed, spot, margin) {
      reaches_square(segment, west - margin, south - margin, side + 2 * margin)
    }
  } by {
    inner_spot_is_reached(segment, passed, west - margin, south - margin, side + 2 * margin)
  }
}

proof fn inner_spot_is_reached(segment: Segment, spot: Spot, west: Int, south: Int, side: Int) {
  require passes_through(segment, spot),
    west <= spot.x < west + side,
    south <= spot.y < south + side
  claim reaches_square(segment, west, south, side)

  prove every at: Fraction {
    if spots.is_in_spot(segment, at, spot) { reaches_square(segment, west, south, side) }
  } by {
    x = mix(segment.start.x, segment.end.x, at.along, at.whole)
    y = mix(segment.start.y, segment.end.y, at.along, at.whole)
    to_center_x = (2 * west + side) * at.whole - 2 * x
    to_center_y = (2 * south + side) * at.whole - 2 * y
    off_center = off_center_of(segment, west, south, side)

    // The cross product is the same from any point of the segment, such as this one.
    prove off_center * at.whole == segment.dx() * to_center_y - segment.dy() * to_center_x
    cross_product_is_small(
      off_center,
      segment.dx(),
      segment.dy(),
      to_center_x,
      to_center_y,
      side,
      at.whole,
    )
  }
}

proof fn cross_product_is_small(
  cross: Int,
  dx: Int,
  dy: Int,
  x: Int,
  y: Int,
  side: Int,
  whole: Int,
) {
  require whole > 0,
    x.abs() <= side * whole,
    y.abs() <= side * whole,
    cross * whole == dx * y - dy * x
  claim cross.abs() <= (dx.abs() + dy.abs()) * side

  prove (dx * y).abs() <= dx.abs() * (side * whole)
  prove (dy * x).abs() <= dy.abs() * (side * whole)
}
