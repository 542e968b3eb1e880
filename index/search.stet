// Finds the squares that a segment passes through, with no pointers, stack or heap.
//
// The search starts from the four squares of about the segment's own size that cover it, and goes
// through them and their quarters in key order. So it only moves forward in the sorted list.

import ./geometry { Segment }
import ./grid { Square }
import ./image { Image }

// One of the strings that the segment crosses, if there are any.
pub fn find_crossed(image: Image, segment: Segment) -> Segment? {
  var latest = segment
  is_found = any_nearby(image, segment, number => {
    latest = image.string(number)
    latest.crosses(segment)
  })

  if is_found { latest } else { none }
}

// Whether any string that shares a square with the segment passes the test, which is given the
// string's number. A string is tested once for each square that they share.
pub inline fn any_nearby(image: Image, segment: Segment, passes: fn(Int) -> Bool) -> Bool {
  depth = image.header.totals.depth
  starts = starting_squares(image, segment) else return false
  var cursor = Cursor { place: -1, end_key: 0 }, searched_to = 0
  for start in starts {
    var square = start
    loop {
      invariant square.is_within(start)

      key = square.key(depth)
      end_key = key + square.key_count(depth)
      if end_key > searched_to and image.header.grid.touches(square, segment) {
        cursor.advance(image, key)
        if cursor.end_key < end_key {
          // The list has more than one square inside this one.
          square = square.quarter(0)
          continue
        }

        if image.any_listed(cursor.place, passes) { return true }
        searched_to = cursor.end_key
      }

      square = square.next_within(start) else break
    }

    searched_to = max(searched_to, start.key(depth) + start.key_count(depth))
  }

  false
}

// Squares that cover all of the segment that's on the grid, in key order and perhaps with repeats.
fn starting_squares(image: Image, segment: Segment) -> [Square; 4]? {
  harbor = image.header.grid
  last = (1 << harbor.level) - 1
  west = max(Int(segment.west()) - harbor.west, 0)
  east = min(Int(segment.east()) - harbor.west, last)
  south = max(Int(segment.south()) - harbor.south, 0)
  north = min(Int(segment.north()) - harbor.south, last)
  if west > east or south > north { return none }

  extent = max(east - west, north - south)
  depth = min(harbor.level - u64(extent).bit_width(), image.header.totals.depth)
  level = harbor.level - depth
  southwest = Square(u32(west >> level), u32(south >> level), depth)
  northeast = Square(u32(east >> level), u32(north >> level), depth)
  southeast = Square(northeast.column, southwest.row, depth)
  northwest = Square(southwest.column, northeast.row, depth)
  if southeast.key(depth) < northwest.key(depth) {
    [southwest, southeast, northwest, northeast]
  } else {
    [southwest, northwest, southeast, northeast]
  }
}

// A place in the sorted list of squares, and the key at which the square there ends.
type Cursor { place: Int, end_key: Int }

// Moves forward to the square that has this key in it.
inline fn Cursor.advance(edit self, image: Image, key: Int) {
  if key < @end_key { return }
  totals = image.header.totals

  // Each square has at least one key, which limits how far ahead this one can be.
  var place = @place + 1
  var count = min(key - @end_key + 1, totals.square_count - place)
  while count > 1 {
    half = count >> 1
    place += half * Int(image.key(place + half) <= key)
    count -= half
  }

  @place = place
  @end_key = if place + 1 < totals.square_count {
    image.key(place + 1)
  } else {
    1 << (2 * totals.depth)
  }
}
