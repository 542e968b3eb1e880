// Moves a string so that it starts on round figures.

import ./geometry { Offset, Segment, moved }

// A mark is a point whose x and y are both multiples of the spacing. At 1, every point is a mark.
pub type Spacing = Int where 1 <= it <= 1_000_000

// The string moved so that it starts at the nearest mark, or none if an end would be out of range.
pub inline fn to_mark(string: Segment, spacing: Spacing) -> Segment? {
  // This spares a search with no spacing two divisions at each place.
  if spacing == 1 { return string }
  moved(string, offset_to_mark(string.start.x, spacing), offset_to_mark(string.start.y, spacing))
}

// How far it is to the nearest multiple of the spacing, or to the higher if two are as near.
fn offset_to_mark(coordinate: i32, spacing: Spacing) -> Offset {
  claim (coordinate + result) % spacing == 0
  claim -spacing < 2 * result <= spacing

  past = Int(coordinate).floor_mod(spacing)
  if 2 * past < spacing { -past } else { spacing - past }
}
