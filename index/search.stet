// Finds the squares that a segment passes through, with no pointers, stack or heap.
//
// The search starts from the four squares of about the segment's own size that cover it, and goes
// through them and their quarters in key order. So it only moves forward in the sorted list.

import ./geometry { Segment, share_a_point }
import ./grid { Square, whole_harbor }
import ./image { Image }

// One of the strings that the segment crosses, if there are any.
pub fn find_crossed(image: Image, segment: Segment) -> Segment? {
  for place in Walk(image, segment) {
    for number in image.listed(place) {
      string = image.string(number)
      if string.crosses(segment) { return string }
    }
  }

  none
}

// The numbers of the strings that the segment crosses, each once for every square that they share.
pub inline fn list_crossed(image: Image, segment: Segment) -> List<u32> {
  claim every number in result { share_a_point(image.recorded(number), segment) }

  var numbers = List<u32>()
  for place in Walk(image, segment) {
    for number in image.listed(place) {
      if image.string(number).crosses(segment) { numbers.push(u32(number)) }
    }
  }

  numbers
}

// Gives the place in the sorted list of each square that a segment passes through.
type Walk {
  image: read Image,
  segment: Segment,
  starts: [Square; 4],
  starts_done: Int,
  square: Square,  // The next to try, which is within the first start that isn't done.
  cursor: Cursor = Cursor { place: -1, end_key: 0 },
  searched_to: Int = 0,
} where 0 <= starts_done <= 4
  claim @starts_done == 4 or @square.is_within(@starts[@starts_done])

inline fn Walk.new(image: Image, segment: Segment) -> Walk {
  starts = starting_squares(image, segment) else return Walk {
    image,
    segment,
    starts: [whole_harbor; 4],
    starts_done: 4,
    square: whole_harbor,
  }

  Walk { image, segment, starts, starts_done: 0, square: starts[0] }
}

Walk is Iterator {
  inline fn next(edit self) -> Int? {
    depth = @image.header.totals.depth
    while @starts_done < 4 {
      square = @square
      key = square.key(depth)
      end_key = key + square.key_count(depth)
      is_met = end_key > @searched_to and @image.header.grid.touches(square, @segment)
      if is_met {
        @cursor.advance(@image, key)
        if @cursor.end_key < end_key {
          // The list has more than one square inside this one.
          @square = square.quarter(0)
          continue
        }
      }

      @searched_to = if is_met { @cursor.end_key } else { max(@searched_to, end_key) }
      if square.next_within(@starts[@starts_done]) is some(next) {
        @square = next
      } else {
        @starts_done += 1
        if @starts_done < 4 { @square = @starts[@starts_done] }
      }

      if is_met { return @cursor.place }
    }

    none
  }
}

// Squares that cover all of the segment that's on the grid, in key order and perhaps with repeats.
fn starting_squares(image: Image, segment: Segment) -> [Square; 4]? {
  harbor = image.header.grid
  last = (1 << harbor.level) - 1
  west = max(Int(segment.west()) - harbor.west, 0)
  east = min(Int(segment.east()) - harbor.west, last)
  south = max(Int(segment.south()) - harbor.south, 0)
  north = min(Int(segment.north()) - harbor.south, last)
  if west > east or south > north { return none }

  extent = max(east - west, north - south)
  depth = min(harbor.level - u64(extent).bit_width(), image.header.totals.depth)
  level = harbor.level - depth
  southwest = Square(u32(west >> level), u32(south >> level), depth)
  northeast = Square(u32(east >> level), u32(north >> level), depth)
  southeast = Square(northeast.column, southwest.row, depth)
  northwest = Square(southwest.column, northeast.row, depth)
  if southeast.key(depth) < northwest.key(depth) {
    [southwest, southeast, northwest, northeast]
  } else {
    [southwest, northwest, southeast, northeast]
  }
}

// A place in the sorted list of squares, and the key at which the square there ends.
type Cursor { place: Int, end_key: Int }

// Moves forward to the square that has this key in it.
inline fn Cursor.advance(edit self, image: Image, key: Int) {
  if key < @end_key { return }
  totals = image.header.totals

  // Each square has at least one key, which limits how far ahead this one can be.
  var place = @place + 1
  var count = min(key - @end_key + 1, totals.square_count - place)
  while count > 1 {
    half = count >> 1
    place += half * Int(image.key(place + half) <= key)
    count -= half
  }

  @place = place
  @end_key = if place + 1 < totals.square_count {
    image.key(place + 1)
  } else {
    1 << (2 * totals.depth)
  }
}
