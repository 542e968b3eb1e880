// Why a shift goes to starboard, and why a longer one goes at least as far along each axis.

part of direction

pub proof fn parts_grow(nearer: u32, farther: u32, fraction: F64) {
  require nearer <= farther, fraction.abs() <= 2.0

  spec near = part_of(nearer, fraction)
  spec far = part_of(farther, fraction)
  claim 0 <= near <= far or far <= near <= 0

  if fraction.abs() < 1e-12 {
    prove (fraction * F64(nearer)).abs() <= 0.1, (fraction * F64(farther)).abs() <= 0.1
    prove near == 0, far == 0
  } else if nearer < farther {
    products_grow(nearer, farther, fraction)
    rounding_keeps_order(fraction * F64(nearer), fraction * F64(farther))
  }
}

proof fn products_grow(nearer: u32, farther: u32, fraction: F64) {
  require nearer < farther, 1e-12 <= fraction.abs() <= 2.0

  spec near = fraction * F64(nearer)
  spec far = fraction * F64(farther)
  claim if fraction >= 0.0 { 0.0 <= near <= far <= 1e10 }
  claim if fraction < 0.0 { near <= 0.0 }
  claim if fraction < 0.0 { far <= near }
  claim if fraction < 0.0 { -1e10 <= far }
}

proof fn rounding_keeps_order(near: F64, far: F64) {
  claim if 0.0 <= near <= far <= 1e10 { 0.0 <= near.round() <= far.round() <= 2e10 }
  claim if -1e10 <= far <= near <= 0.0 { -2e10 <= far.round() <= near.round() <= 0.0 }
}

proof fn turning_right_gives_starboard(across: Delta, up: Delta) {
  require across != 0 or up != 0

  spec dx = F64(across)
  spec dy = F64(up)
  spec length = (dx * dx + dy * dy).sqrt()
  claim (dy / length).abs() <= 2.0, (-dx / length).abs() <= 2.0
  claim is_to_starboard(dy / length, -dx / length, dx, dy)

  parts_of_a_unit(dx, dy)
}

proof fn parts_of_a_unit(dx: F64, dy: F64) {
  require dx.abs() <= 5e9, dy.abs() <= 5e9, dx.abs() >= 1.0 or dy.abs() >= 1.0

  spec length = (dx * dx + dy * dy).sqrt()
  spec x = dy / length
  spec y = -dx / length
  claim x.abs() <= 2.0, y.abs() <= 2.0
  claim is_to_starboard(x, y, dx, dy)
}
