// Segments for the tests to try.
import random
import ../index/berths { Berth, Gear, widest_berth }
import ../index/geometry { Segment }

pub const lowest: i32 = -0x8000_0000
pub const highest: i32 = 0x7fff_ffff

pub fn trap(x: i32, y: i32) -> Segment { Segment(x, y, x, y) }

// Every segment whose ends have these coordinates, including those of no length.
pub fn every_segment(coordinates: [i32]) -> List<Segment> {
  var segments = List<Segment>()
  for start_x in coordinates {
    for start_y in coordinates {
      for end_x in coordinates {
        for end_y in coordinates { segments.push(Segment(start_x, start_y, end_x, end_y)) }
      }
    }
  }

  segments
}

// A box of water, and how far a string in it may run along each axis.
pub data Waters { low: Int, high: Int, longest: Int }

// In the small ones, strings often touch, overlap and lie on the edges of squares.
pub const all_waters = [
  Waters { low: 0, high: 15, longest: 2 },
  Waters { low: -40, high: 40, longest: 6 },
  Waters { low: 0, high: 63, longest: 63 },
  Waters { low: 1_000_000, high: 1_020_000, longest: 900 },
  Waters { low: highest - 100, high: highest, longest: 9 },
  Waters { low: lowest, high: highest, longest: 1 << 28 },
  Waters { low: lowest, high: highest, longest: 1 << 32 },
]

pub fn Waters.draw(self, edit rng: random.Rng) -> Segment {
  x = rng.between(@low, @high)
  y = rng.between(@low, @high)
  Segment(i32(x), i32(y), @near(x, edit rng), @near(y, edit rng))
}

pub fn Waters.draw_many(self, count: Size, edit rng: random.Rng) -> List<Segment> {
  List.filled_by(count, _ => @draw(edit rng))
}

// A berth in proportion to the strings, or now and then one of any width.
pub fn Waters.draw_berth(self, edit rng: random.Rng) -> Berth {
  widest = if rng.below(40) == 0 { 1 << rng.below(22) } else { @longest >> rng.below(4) }
  min(rng.between(0, widest), widest_berth)
}

pub fn Waters.draw_gear(self, count: Size, edit rng: random.Rng) -> List<Gear> {
  List.filled_by(count, _ => Gear { string: @draw(edit rng), berth: @draw_berth(edit rng) })
}

fn Waters.near(self, coordinate: Int, edit rng: random.Rng) -> i32 {
  i32(rng.between(max(coordinate - @longest, @low), min(coordinate + @longest, @high)))
}

// Strings of two very different lengths, in no order. The long ones run between two patches of
// water, and the short ones lie in knots along them, so the long ones pass through many squares.
pub fn draw_channel(count: Size, edit rng: random.Rng) -> List<Segment> {
  length = 1 << rng.between(8, 30)
  width = length >> rng.below(31)
  rise = rng.below(2)
  long_count = rng.between(count / 8, count - count / 8)
  var strings = List.filled_by(long_count, _ => {
    Segment(0, i32(rng.below(width + 1)), i32(length), i32(rise * length - rng.below(width + 1)))
  })

  while strings.size < count {
    x = rng.below(length)
    knot = Segment(i32(x), i32(rise * x), i32(x + rng.below(3)), i32(rise * x))
    strings.grow_by(min(rng.between(1, 80), count - strings.size), knot)
  }

  rng.shuffle(edit strings)
  strings
}
