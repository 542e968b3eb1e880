// Slow and obvious versions of the package's answers, which call none of its code.
import ../index/berths { Gear }
import ../index/geometry { Point, Segment }
import ../index/shifts { Shift }

pub fn crossings(strings: [Segment], proposed: Segment) -> List<u32> {
  var numbers = List<u32>()
  for number, string in strings {
    if share_a_point(string, proposed) { numbers.push(u32(number)) }
  }

  numbers
}

// The number, the gap and whether it crosses, of each string that's too close, in order.
pub fn too_close(shared: [Gear], mine: Gear) -> List<(Int, Int, Bool)> {
  var crossed = List<(Int, Int, Bool)>(), missed = List<(Int, Int, Bool)>()
  for number, theirs in shared {
    if share_a_point(theirs.string, mine.string) {
      crossed.push((number, 0, true))
    } else if are_too_close(theirs, mine) {
      missed.push((number, gap(theirs.string, mine.string), false))
    }
  }

  // This sort is stable, so equal gaps stay in order of their numbers.
  crossed + missed.sorted_by(each => each.1)
}

// Every place that's in range, in the order that they're to be tried.
pub fn places(proposed: Segment, step: Int, limit: Int, spacing: Int = 1) -> List<Shift> {
  var tried: List<(Int, Segment?)> = [(0, proposed)]
  for far in 1..=limit {
    if far % step != 0 { continue }
    if proposed.start == proposed.end {
      tried.extend([(far, moved(proposed, far, 0)), (-far, moved(proposed, -far, 0))])
      tried.extend([(far, moved(proposed, 0, far)), (-far, moved(proposed, 0, -far))])
    } else {
      tried.extend([(far, shifted(proposed, far)), (-far, shifted(proposed, -far))])
    }
  }

  tried.filter_map(((distance, string)) => Shift {
    distance,
    string: try on_mark(try string, spacing),
  })
}

// The segment moved to its right, or to its left if the distance is negative. This uses no floats.
fn shifted(segment: Segment, distance: Int) -> Segment? {
  along = heading(segment)
  length_squared = along.x * along.x + along.y * along.y
  dx = over_root(along.y * distance, length_squared)
  dy = over_root(-along.x * distance, length_squared)
  moved(segment, dx, dy)
}

// The segment moved to start at the nearest of the marks around it, with a tie going east or north.
fn on_mark(segment: Segment, spacing: Int) -> Segment? {
  dx = nearest_multiple(segment.start.x, spacing) - segment.start.x
  dy = nearest_multiple(segment.start.y, spacing) - segment.start.y
  moved(segment, dx, dy)
}

fn moved(segment: Segment, dx: Int, dy: Int) -> Segment? {
  start = Point { x: try i32.of(segment.start.x + dx), y: try i32.of(segment.start.y + dy) }
  end = Point { x: try i32.of(segment.end.x + dx), y: try i32.of(segment.end.y + dy) }
  Segment { start, end }
}

// How a parallel copy lies from the proposed string: "unmoved", "starboard", "port" or "along". It
// lies to starboard if it's nearer to a point off the starboard beam than to one off the port beam.
pub fn side(proposed: Segment, suggested: Segment) -> Str {
  if suggested == proposed { return "unmoved" }
  ahead = heading(proposed)
  at = between(proposed.start, suggested.start)
  from_starboard = Vector { x: at.x - ahead.y, y: at.y + ahead.x }
  from_port = Vector { x: at.x + ahead.y, y: at.y - ahead.x }
  lead = dot(from_port, from_port) - dot(from_starboard, from_starboard)
  if lead > 0 { "starboard" } else if lead < 0 { "port" } else { "along" }
}

fn heading(segment: Segment) -> Vector {
  if segment.start == segment.end { return Vector { x: 0, y: 1 } }
  between(segment.start, segment.end)
}

fn nearest_multiple(number: Int, spacing: Int) -> Int {
  around = [-1, 0, 1].map(i => (number / spacing + i) * spacing)
  around.min_by(multiple => ((multiple - number).abs(), -multiple)) else panic("there are three")
}

// The whole number that's nearest to numerator / sqrt(square).
fn over_root(numerator: i128, square: i128) -> Int {
  var nearest = 0
  while square * (2 * nearest + 1) * (2 * nearest + 1) <= 4 * numerator * numerator { nearest += 1 }
  if numerator < 0 { -nearest } else { nearest }
}

// Solves for the place where the two lines meet, and asks whether that's within both segments.
pub fn share_a_point(a: Segment, b: Segment) -> Bool {
  along_a = between(a.start, a.end)
  along_b = between(b.start, b.end)
  apart = between(a.start, b.start)
  divisor = determinant(along_a, along_b)

  // Parallel segments can only meet where one of them has an end.
  if divisor == 0 {
    return lies_on(a.start, b) or lies_on(a.end, b) or lies_on(b.start, a) or lies_on(b.end, a)
  }

  is_from_0_to_1(determinant(apart, along_b), divisor)
    and is_from_0_to_1(determinant(apart, along_a), divisor)
}

pub fn are_too_close(a: Gear, b: Gear) -> Bool {
  reach = a.berth + b.berth
  least_squared_distance(a.string, b.string, :ceiling) <= reach * reach
}

// The least distance, rounded down. It has to be under three billion.
pub fn gap(a: Segment, b: Segment) -> Int { Int(least_squared_distance(a, b, :floor)).isqrt() }

// The nearest points are a shared one, two ends, or an end and the point that's abeam of it.
fn least_squared_distance(a: Segment, b: Segment, rounding: Round) -> i128 {
  if share_a_point(a, b) { return 0 }
  var least = i128.max_value()
  for (point, segment) in [(a.start, b), (a.end, b), (b.start, a), (b.end, a)] {
    u = between(segment.start, point)
    v = between(segment.end, point)
    along = between(segment.start, segment.end)
    least = min(least, min(dot(u, u), dot(v, v)))
    if dot(u, along) > 0 and dot(v, along) < 0 {
      area = determinant(u, v)
      abeam = area.mul_div(area, dot(along, along), rounding) else panic("it's at most u squared")
      least = min(least, abeam)
    }
  }

  least
}

type Vector { x: i128, y: i128 }

fn between(from: Point, to: Point) -> Vector {
  Vector { x: i128(to.x) - from.x, y: i128(to.y) - from.y }
}

fn determinant(u: Vector, v: Vector) -> i128 { u.x * v.y - u.y * v.x }

fn dot(u: Vector, v: Vector) -> i128 { u.x * v.x + u.y * v.y }

fn is_from_0_to_1(numerator: i128, divisor: i128) -> Bool {
  0 <= numerator <= divisor or divisor <= numerator <= 0
}

// From a point on a segment, its two ends lie in opposite directions.
fn lies_on(point: Point, segment: Segment) -> Bool {
  u = between(point, segment.start)
  v = between(point, segment.end)
  determinant(u, v) == 0 and u.x * v.x + u.y * v.y <= 0
}
