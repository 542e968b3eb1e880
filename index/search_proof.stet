// Why a walk comes to every square on its route.

part of search

// The spots that a search has to look at.
spec fn is_on_route(image: Image, route: Route, spot: Spot) -> Bool {
  passes_near(route.segment, route.margin, spot) and image.header.grid.has_spot(spot)
}

// The starts are in key order, and between them have the key of every spot on the route.
spec fn are_starts(starts: [Square; 4], image: Image, route: Route) -> Bool {
  opaque

  depth = image.header.totals.depth
  (every start in starts { start.depth <= depth })
    and (every i in 1..4 {
      starts[i - 1].first_key(depth) <= starts[i].first_key(depth)
        and starts[i - 1].end_key(depth) <= starts[i].end_key(depth)
    })
    and every spot: Spot {
      if is_on_route(image, route, spot) {
        any start in starts { start.has_key(image.key_of(spot), depth) }
      }
    }
}

// Whether no spot on the route has a key in from..to.
spec fn route_avoids(image: Image, route: Route, from: Int, to: Int) -> Bool {
  every spot: Spot {
    if is_on_route(image, route, spot) { not (from <= image.key_of(spot) < to) }
  }
}

spec fn key_limit(image: Image) -> Int { 1 << (2 * image.header.totals.depth) }

// The route has nothing in the gap that follows a start.
proof fn route_skips_between_starts(starts: [Square; 4], image: Image, route: Route, done: Int) {
  require are_starts(starts, image, route), 0 <= done <= 4

  spec depth = image.header.totals.depth
  spec from = if done > 0 { starts[done - 1].end_key(depth) } else { 0 }
  spec to = if done < 4 { starts[done].first_key(depth) } else { key_limit(image) }
  claim route_avoids(image, route, from, to)
  claim every start in starts { start.depth <= depth }
}

proof fn route_avoids_untouched_square(image: Image, route: Route, square: Square) {
  spec depth = image.header.totals.depth

  require square.depth <= depth
  require every spot: Spot {
    not (image.header.grid.covers(square, spot) and passes_near(route.segment, route.margin, spot))
  }

  claim route_avoids(image, route, square.first_key(depth), square.end_key(depth))

  prove every spot: Spot {
    if is_on_route(image, route, spot) { not square.has_key(image.key_of(spot), depth) }
  } by {
    grid.has_the_keys_that_it_covers(image.header.grid, square, spot, depth)
  }
}

// Whether the string passes through a spot on the route, at this key or a later one.
spec fn meets_from(image: Image, route: Route, number: Int, key: Int) -> Bool {
  opaque

  any spot: Spot {
    is_on_route(image, route, spot)
      and passes_through(image.recorded(number), spot)
      and key <= image.key_of(spot) < key_limit(image)
  }
}

proof fn blockers_are_met(image: Image, segment: Segment, rule: Rule) {
  require image.is_well_formed()

  spec route = route_for(image, segment, rule)
  claim every number in 0..image.header.string_count {
    if blocks(image.gear_at(number), segment, rule) {
      set_apart(image, rule).has(u32(number)) or meets_from(image, route, number, 0)
    }
  } by {
    theirs = image.gear_at(number)
    if rule is :keep_berth(berth) {
      // A string with a wider berth than usual is set apart.
      other_berths_are_usual(image, number)
      if theirs.berth <= image.wide_berths.usual {
        near_string_is_met(image, route, number, theirs.berth + berth)
      }
    } else {
      near_string_is_met(image, route, number, 0)
    }
  }
}

proof fn near_string_is_met(image: Image, route: Route, number: Int, distance: Int) {
  spec string = image.recorded(number)

  require image.is_well_formed(), 0 <= number < image.header.string_count
  require berths.come_within(string, route.segment, distance), 0 <= distance <= route.margin

  claim meets_from(image, route, number, 0)

  spots.near_points_are_in_near_spots(string, route.segment, distance, route.margin)

  prove every spot: Spot {
    if passes_through(string, spot) and passes_near(route.segment, route.margin, spot) {
      meets_from(image, route, number, 0)
    }
  } by {
    spots.stays_in_its_box(string, spot)
    grid.has_the_keys_that_it_covers(
      image.header.grid, whole_harbor, spot, image.header.totals.depth,
    )
  }
}

// A string that's met from one key on is in the next square on the route, or else is met after it.
proof fn met_here_or_later(image: Image, route: Route, from: Int, place: Int) {
  require image.is_complete(), 0 <= place < image.header.totals.square_count
  require route_avoids(image, route, from, image.key_at(place))
  claim every number in 0..image.header.string_count {
    if meets_from(image, route, number, from) {
      image.list_at(place).has(number) or meets_from(image, route, number, image.key_at(place + 1))
    }
  }
}

// Each key is at least one more than the key before it.
proof fn keys_keep_rising(image: Image, from: Int) {
  require image.keys_rise_from_zero(), 0 <= from <= image.header.totals.square_count
  claim image.key_at(0) == 0, image.key_at(image.header.totals.square_count) == key_limit(image)
  claim every place in from..=image.header.totals.square_count {
    image.key_at(place) >= image.key_at(from) + (place - from)
  }

  prove image.key_at(image.header.totals.square_count - 1) < key_limit(image)
}

// Two offsets that are less than a square's side apart are in the same column, or in neighbors.
proof fn spans_two_columns(low: Int, high: Int, level: Int) {
  require 0 <= low <= high < 1 << 32, 0 <= level <= 32, high - low < 1 << level
  claim low >> level <= high >> level
  claim every offset in low..=high { is_beside_an_end(offset, low, high, level) }
}

// Whether the offset is in the same column as low, or as high.
spec fn is_beside_an_end(offset: Int, low: Int, high: Int, level: Int) -> Bool {
  opaque

  require level >= 0

  offset >> level == low >> level or offset >> level == high >> level
}

proof fn corners_are_starts(
  image: Image,
  route: Route,
  southwest: Square,
  southeast: Square,
  northwest: Square,
  northeast: Square,
) {
  spec corners = [southwest, southeast, northwest, northeast]
  spec depth = image.header.totals.depth

  require every corner in corners {
    corner.depth == corners[0].depth <= depth
      and corners[0].column <= corner.column <= corners[3].column
      and corners[0].row <= corner.row <= corners[3].row
  }

  require every spot: Spot {
    if is_on_route(image, route, spot) {
      grid = image.header.grid
      grid.covers(southwest, spot)
        or grid.covers(southeast, spot)
        or grid.covers(northwest, spot)
        or grid.covers(northeast, spot)
    }
  }

  claim if southeast.path() < northwest.path() {
    are_starts([southwest, southeast, northwest, northeast], image, route)
  } else {
    are_starts([southwest, northwest, southeast, northeast], image, route)
  }

  // At one depth, the order of paths is the order of keys.
  prove every a in corners {
    every b in corners {
      if a.path() <= b.path() {
        a.first_key(depth) <= b.first_key(depth) and a.end_key(depth) <= b.end_key(depth)
      }
    }
  }

  prove every corner in corners { corners[0].path() <= corner.path() <= corners[3].path() } by {
    grid.paths_rise_to_the_northeast(corners[0], corner)
    grid.paths_rise_to_the_northeast(corner, corners[3])
  }

  prove every corner in corners {
    every spot: Spot {
      if image.header.grid.covers(corner, spot) { corner.has_key(image.key_of(spot), depth) }
    }
  } by {
    grid.has_the_keys_that_it_covers(image.header.grid, corner, spot, depth)
  }
}
