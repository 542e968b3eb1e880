// Slow and obvious versions of the package's answers, which call none of its code.
import ../index/geometry { Point, Segment }

pub fn crossings(strings: [Segment], proposed: Segment) -> List<u32> {
  var numbers = List<u32>()
  for number, string in strings {
    if share_a_point(string, proposed) { numbers.push(u32(number)) }
  }

  numbers
}

// Solves for the place where the two lines meet, and asks whether that's within both segments.
pub fn share_a_point(a: Segment, b: Segment) -> Bool {
  along_a = between(a.start, a.end)
  along_b = between(b.start, b.end)
  apart = between(a.start, b.start)
  divisor = determinant(along_a, along_b)

  // Parallel segments can only meet where one of them has an end.
  if divisor == 0 {
    return lies_on(a.start, b) or lies_on(a.end, b) or lies_on(b.start, a) or lies_on(b.end, a)
  }

  is_from_0_to_1(determinant(apart, along_b), divisor)
    and is_from_0_to_1(determinant(apart, along_a), divisor)
}

type Vector { x: i128, y: i128 }

fn between(from: Point, to: Point) -> Vector {
  Vector { x: i128(to.x) - from.x, y: i128(to.y) - from.y }
}

fn determinant(u: Vector, v: Vector) -> i128 { u.x * v.y - u.y * v.x }

fn is_from_0_to_1(numerator: i128, divisor: i128) -> Bool {
  0 <= numerator <= divisor or divisor <= numerator <= 0
}

// From a point on a segment, its two ends lie in opposite directions.
fn lies_on(point: Point, segment: Segment) -> Bool {
  u = between(point, segment.start)
  v = between(point, segment.end)
  determinant(u, v) == 0 and u.x * v.x + u.y * v.y <= 0
}
