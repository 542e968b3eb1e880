// Why the distances from four ends settle how near two segments come.

part of berths

// A point and a segment's end, as they're seen from the segment's start.
spec data View { x: Int, y: Int, dx: Int, dy: Int }

spec fn view_of(point: Point, segment: Segment) -> View {
  View {
    x: Int(point.x) - segment.start.x,
    y: Int(point.y) - segment.start.y,
    dx: segment.dx(),
    dy: segment.dy(),
  }
}

spec fn square(n: Int) -> Int {
  claim result >= 0

  n * n
}

spec fn View.ahead(self) -> Int { @x * @dx + @y * @dy }
spec fn View.length_squared(self) -> Int { square(@dx) + square(@dy) }

// The square of the distance from the point to the segment, as a numerator and a denominator.
spec fn View.squared_parts(self) -> (Int, Int) {
  opaque

  claim result.0 >= 0, result.1 >= 1

  if @ahead() <= 0 { return (square(@x) + square(@y), 1) }
  if @ahead() >= @length_squared() { return (square(@x - @dx) + square(@y - @dy), 1) }
  (square(@dx * @y - @dy * @x), @length_squared())
}

// Positive if the point is more than this distance from the segment, and negative if it's less.
spec fn View.least_excess(self, distance: Int) -> Int {
  @squared_parts().0 - @squared_parts().1 * (distance * distance)
}

spec fn point_excess(point: Point, segment: Segment, distance: Int) -> Int {
  view_of(point, segment).least_excess(distance)
}

spec fn ends_excess(a: Segment, b: Segment, distance: Int) -> Int {
  min(
    min(point_excess(a.start, b, distance), point_excess(a.end, b, distance)),
    min(point_excess(b.start, a, distance), point_excess(b.end, a, distance)),
  )
}

// Whether one excess is as clearly within its distance as another is.
spec fn is_no_farther(first: Int, second: Int) -> Bool {
  (second > 0 or first <= 0) and (second >= 0 or first < 0)
}

proof fn ends_settle_it(a: Segment, b: Segment, distance: Int) {
  require distance >= 0
  claim come_within(a, b, distance) == (share_a_point(a, b) or ends_excess(a, b, distance) <= 0)
  claim come_nearer_than(a, b, distance)
    == if share_a_point(a, b) { distance > 0 } else { ends_excess(a, b, distance) < 0 }

  if share_a_point(a, b) {
    crossing_is_no_distance(a, b, distance)
  } else {
    an_end_is_that_near(a, b, distance)
    prove every at: Fractions {
      if is_on_both(at) {
        is_no_farther(ends_excess(a, b, distance), excess(a, b, at, distance))
      }
    } by {
      no_points_are_nearer(a, b, at, distance)
    }
  }
}

pub proof fn crossing_is_no_distance(a: Segment, b: Segment, distance: Int) {
  require share_a_point(a, b), distance >= 0
  claim come_within(a, b, distance), come_nearer_than(a, b, distance) == (distance > 0)
}

// From a point to a segment.

// The excess from the point to the one that's along/whole of the way along the segment.
spec fn View.excess_at(self, along: Int, whole: Int, distance: Int) -> Int {
  opaque

  square(@x * whole - @dx * along) + square(@y * whole - @dy * along) - square(distance * whole)
}

// How far along the segment its nearest point is, as a numerator and a denominator.
spec fn View.nearest(self) -> (Int, Int) {
  claim 0 <= result.0 <= result.1, result.1 > 0

  if @ahead() <= 0 { return (0, 1) }
  if @ahead() >= @length_squared() { return (1, 1) }
  (@ahead(), @length_squared())
}

// How much farther than the nearest point another one is, in units that depend on the case.
spec fn View.detour(self, along: Int, whole: Int) -> Int {
  back = whole - along
  if @ahead() <= 0 {
    return along * (along * @length_squared() - 2 * whole * @ahead())
  }

  if @ahead() >= @length_squared() {
    return back * (back * @length_squared() + 2 * whole * (@ahead() - @length_squared()))
  }

  square(@ahead() * whole - @length_squared() * along)
}

proof fn excess_is_least_plus_detour(view: View, along: Int, whole: Int, distance: Int) {
  spec here = view.excess_at(along, whole, distance) * view.squared_parts().1
  spec least = view.least_excess(distance) * (whole * whole)
  claim here == least + view.detour(along, whole)
}

proof fn nearest_point_is_that_near(view: View, distance: Int) {
  spec at = view.nearest()
  claim is_no_farther(view.excess_at(at.0, at.1, distance), view.least_excess(distance))

  excess_is_least_plus_detour(view, at.0, at.1, distance)
  prove view.detour(at.0, at.1) == 0
}

proof fn no_point_is_nearer(view: View, along: Int, whole: Int, distance: Int) {
  require 0 <= along <= whole, whole > 0
  claim is_no_farther(view.least_excess(distance), view.excess_at(along, whole, distance))

  excess_is_least_plus_detour(view, along, whole, distance)
  detours_are_not_negative(
    whole - along,
    whole,
    view.length_squared(),
    view.ahead() - view.length_squared(),
  )
}

proof fn detours_are_not_negative(along: Int, whole: Int, length_squared: Int, beyond: Int) {
  require along >= 0, whole >= 0, length_squared >= 0
  claim if beyond >= 0 { along * (along * length_squared + 2 * whole * beyond) >= 0 }
}

// From a segment to a segment.

proof fn an_end_is_that_near(a: Segment, b: Segment, distance: Int) {
  claim if ends_excess(a, b, distance) <= 0 { come_within(a, b, distance) }
  claim if ends_excess(a, b, distance) < 0 { come_nearer_than(a, b, distance) }

  this_end_is_that_near(a, b, a.start, distance)
  this_end_is_that_near(a, b, a.end, distance)
  this_end_is_that_near(b, a, b.start, distance)
  this_end_is_that_near(b, a, b.end, distance)
}

proof fn this_end_is_that_near(a: Segment, b: Segment, end: Point, distance: Int) {
  require end == a.start or end == a.end
  claim if point_excess(end, b, distance) <= 0 {
    come_within(a, b, distance) and come_within(b, a, distance)
  }

  claim if point_excess(end, b, distance) < 0 {
    come_nearer_than(a, b, distance) and come_nearer_than(b, a, distance)
  }

  (along_b, whole) = view_of(end, b).nearest()
  at = Fractions { along_a: if end == a.start { 0 } else { whole }, along_b, whole }
  nearest_point_is_that_near(view_of(end, b), distance)
  excess_from_an_end(a, b, at, distance)
  either_way_around(a, b, at, distance)
}

spec fn swapped(at: Fractions) -> Fractions {
  Fractions { along_a: at.along_b, along_b: at.along_a, whole: at.whole }
}

proof fn either_way_around(a: Segment, b: Segment, at: Fractions, distance: Int) {
  claim excess(a, b, at, distance) == excess(b, a, swapped(at), distance)
}

proof fn excess_from_an_end(a: Segment, b: Segment, at: Fractions, distance: Int) {
  claim if at.along_a == 0 {
    excess(a, b, at, distance) == view_of(a.start, b).excess_at(at.along_b, at.whole, distance)
  }

  claim if at.along_a == at.whole {
    excess(a, b, at, distance) == view_of(a.end, b).excess_at(at.along_b, at.whole, distance)
  }
}

// Two points can slide along their segments without getting farther apart, until one is at an end.
// They head for where the two lines meet, or if those are parallel, they go side by side.
proof fn no_points_are_nearer(a: Segment, b: Segment, at: Fractions, distance: Int) {
  require not share_a_point(a, b), is_on_both(at)
  claim is_no_farther(ends_excess(a, b, distance), excess(a, b, at, distance))

  (x, y) = apart(a, b, at)
  slant = a.dx() * b.dy() - a.dy() * b.dx()
  on_a = y * b.dx() - x * b.dy()
  on_b = y * a.dx() - x * a.dy()
  if slant > 0 {
    slide_to_an_end(a, b, at, Slide { on_a, on_b, closing: slant }, distance)
  } else if slant < 0 {
    slide_to_an_end(a, b, at, Slide { on_a: -on_a, on_b: -on_b, closing: -slant }, distance)
  } else if a.dx() != 0 or b.dx() != 0 {
    slide_to_an_end(a, b, at, Slide { on_a: b.dx(), on_b: a.dx(), closing: 0 }, distance)
  } else if a.dy() != 0 or b.dy() != 0 {
    slide_to_an_end(a, b, at, Slide { on_a: b.dy(), on_b: a.dy(), closing: 0 }, distance)
  } else {
    slide_to_an_end(a, b, at, Slide { on_a: 1, on_b: 0, closing: 0 }, distance)
  }
}

// How fast each point slides, and how fast the distance between them shrinks.
spec data Slide { on_a: Int, on_b: Int, closing: Int }

spec fn Slide.closes_in(self, a: Segment, b: Segment, at: Fractions) -> Bool {
  @closing >= 0
    and @on_a * a.dx() - @on_b * b.dx() == -@closing * apart(a, b, at).0
    and @on_a * a.dy() - @on_b * b.dy() == -@closing * apart(a, b, at).1
}

// Where the points are after a time of time/scale.
spec fn Slide.after(self, at: Fractions, time: Int, scale: Int) -> Fractions {
  Fractions {
    along_a: at.along_a * scale + @on_a * time,
    along_b: at.along_b * scale + @on_b * time,
    whole: at.whole * scale,
  }
}

// When the first of the points comes to an end, as a numerator and a denominator.
spec fn Slide.time_to_an_end(self, at: Fractions) -> (Int, Int) {
  opaque

  require is_on_both(at), @on_a != 0 or @on_b != 0
  claim result.0 >= 0, result.1 > 0
  claim is_on_both(@after(at, result.0, result.1)), is_at_an_end(@after(at, result.0, result.1))

  (room_a, speed_a) = if @on_a > 0 { (at.whole - at.along_a, @on_a) } else { (at.along_a, -@on_a) }
  (room_b, speed_b) = if @on_b > 0 { (at.whole - at.along_b, @on_b) } else { (at.along_b, -@on_b) }
  if speed_a > 0 and room_a * speed_b <= room_b * speed_a {
    (room_a, speed_a)
  } else {
    (room_b, speed_b)
  }
}

spec fn is_at_an_end(at: Fractions) -> Bool {
  at.along_a == 0 or at.along_a == at.whole or at.along_b == 0 or at.along_b == at.whole
}

proof fn slide_to_an_end(a: Segment, b: Segment, at: Fractions, slide: Slide, distance: Int) {
  require not share_a_point(a, b), is_on_both(at)
  require slide.closes_in(a, b, at), slide.on_a != 0 or slide.on_b != 0
  claim is_no_farther(ends_excess(a, b, distance), excess(a, b, at, distance))

  (time, scale) = slide.time_to_an_end(at)
  if slide.closing * time >= scale {
    // They would have met on the way, which segments that don't cross can't do.
    stays_between(at.along_a, at.whole, slide.on_a, time, scale, slide.closing)
    stays_between(at.along_b, at.whole, slide.on_b, time, scale, slide.closing)
    sliding_closes_in(a, b, at, slide, 1, slide.closing)

    // This is where.
    prove meet_at(a, b, slide.after(at, 1, slide.closing))
  } else {
    sliding_closes_in(a, b, at, slide, time, scale)
    closing_in_is_no_farther(
      a,
      b,
      at,
      slide.after(at, time, scale),
      scale - slide.closing * time,
      scale,
      distance,
    )
    ends_are_no_nearer(a, b, slide.after(at, time, scale), distance)
  }
}

proof fn stays_between(along: Int, whole: Int, speed: Int, time: Int, scale: Int, closing: Int) {
  require 0 <= along <= whole, 0 <= along * scale + speed * time <= whole * scale
  require time >= 0, closing >= 0, closing * time >= scale > 0
  claim 0 <= along * closing + speed <= whole * closing
}

proof fn sliding_closes_in(
  a: Segment,
  b: Segment,
  at: Fractions,
  slide: Slide,
  time: Int,
  scale: Int,
) {
  require slide.closes_in(a, b, at)

  spec left = scale - slide.closing * time
  claim apart(a, b, slide.after(at, time, scale)).0 == left * apart(a, b, at).0
  claim apart(a, b, slide.after(at, time, scale)).1 == left * apart(a, b, at).1
}

// The points at `later` are left/scale as far apart as those at `at`.
proof fn closing_in_is_no_farther(
  a: Segment,
  b: Segment,
  at: Fractions,
  later: Fractions,
  left: Int,
  scale: Int,
  distance: Int,
) {
  require 0 < left <= scale, later.whole == at.whole * scale
  require apart(a, b, later).0 == left * apart(a, b, at).0,
    apart(a, b, later).1 == left * apart(a, b, at).1
  claim is_no_farther(excess(a, b, later, distance), excess(a, b, at, distance))

  (x, y) = apart(a, b, at)
  (later_x, later_y) = apart(a, b, later)
  shrinking_is_no_farther(
    x,
    y,
    distance * at.whole,
    later_x,
    later_y,
    distance * later.whole,
    left,
    scale,
  )
}

proof fn shrinking_is_no_farther(
  x: Int,
  y: Int,
  limit: Int,
  later_x: Int,
  later_y: Int,
  later_limit: Int,
  left: Int,
  scale: Int,
) {
  require 0 < left <= scale, later_x == left * x, later_y == left * y, later_limit == limit * scale
  claim is_no_farther(overshoot(later_x, later_y, later_limit), overshoot(x, y, limit))

  // The limit grows at least as much as the distance does.
  prove (left * left) * (x * x + y * y) <= (scale * scale) * (x * x + y * y)

  later = overshoot(later_x, later_y, later_limit)
  prove later == (left * left) * (x * x + y * y) - (scale * scale) * (limit * limit)
  prove (scale * scale) * overshoot(x, y, limit)
    == (scale * scale) * (x * x + y * y) - (scale * scale) * (limit * limit)
  scaling_keeps_signs(later, overshoot(x, y, limit), scale * scale)
}

proof fn scaling_keeps_signs(first: Int, second: Int, scale: Int) {
  require scale > 0, first <= scale * second
  claim is_no_farther(first, second)
}

proof fn ends_are_no_nearer(a: Segment, b: Segment, at: Fractions, distance: Int) {
  require is_on_both(at), is_at_an_end(at)
  claim is_no_farther(ends_excess(a, b, distance), excess(a, b, at, distance))

  either_way_around(a, b, at, distance)
  excess_from_an_end(a, b, at, distance)
  excess_from_an_end(b, a, swapped(at), distance)
  no_point_is_nearer(view_of(a.start, b), at.along_b, at.whole, distance)
  no_point_is_nearer(view_of(a.end, b), at.along_b, at.whole, distance)
  no_point_is_nearer(view_of(b.start, a), at.along_a, at.whole, distance)
  no_point_is_nearer(view_of(b.end, a), at.along_a, at.whole, distance)
}

// Near points are in near boxes.

pub proof fn near_along_each_axis(a: Segment, b: Segment, at: Fractions, distance: Int) {
  require at.whole > 0, distance >= 0, excess(a, b, at, distance) <= 0
  claim -distance * at.whole <= apart(a, b, at).0 <= distance * at.whole
  claim -distance * at.whole <= apart(a, b, at).1 <= distance * at.whole

  legs_are_shorter(apart(a, b, at).0, apart(a, b, at).1, distance * at.whole)
}

proof fn legs_are_shorter(x: Int, y: Int, limit: Int) {
  require limit >= 0, x * x + y * y <= limit * limit
  claim -limit <= x <= limit, -limit <= y <= limit
}

proof fn near_segments_have_near_boxes(a: Segment, b: Segment, reach: Reach) {
  claim if come_within(a, b, reach) { boxes_are_within(a, b, reach) }

  prove every at: Fractions {
    if is_on_both(at) and excess(a, b, at, reach) <= 0 { boxes_are_within(a, b, reach) }
  } by {
    near_along_each_axis(a, b, at, reach)
    near_mixes(a.start.x, a.end.x, b.start.x, b.end.x, at, reach)

    // The same goes for the other axis.
    near_mixes(a.start.y, a.end.y, b.start.y, b.end.y, at, reach)
  }
}

proof fn near_mixes(a: Int, b: Int, c: Int, d: Int, at: Fractions, reach: Int) {
  require is_on_both(at)
  require -reach * at.whole
    <= mix(a, b, at.along_a, at.whole) - mix(c, d, at.along_b, at.whole)
    <= reach * at.whole
  claim min(a, b) <= max(c, d) + reach, min(c, d) <= max(a, b) + reach
}
