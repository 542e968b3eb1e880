// Segments for the tests to try.
import ../index/geometry { Segment }

pub const lowest: i32 = -0x8000_0000
pub const highest: i32 = 0x7fff_ffff

// Every segment whose ends have these coordinates, including those of no length.
pub fn every_segment(coordinates: [i32]) -> List<Segment> {
  var segments = List<Segment>()
  for start_x in coordinates {
    for start_y in coordinates {
      for end_x in coordinates {
        for end_y in coordinates { segments.push(Segment(start_x, start_y, end_x, end_y)) }
      }
    }
  }

  segments
}
