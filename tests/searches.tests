// Puts one question to both searches.
import harborlines { Chart, Gear, Move, Segment, Shift, Spacing, Step, build }
import ./charts { roomy }
import ./plain

// What both searches suggest, on a chart with no berths.
pub fn suggestion(
  strings: [Segment],
  proposed: Segment,
  step: Step,
  limit: u32,
  spacing: Spacing = 1,
) -> Shift? {
  chart = build(strings, roomy)
  found = chart.find_clear_shift(proposed, step, limit, spacing)
  expect chart.find_shift_with_berth(proposed, 0, step, limit, spacing) == found
  found
}

// That suggestion's distance, its string and its move.
pub fn advice(
  strings: [Segment],
  proposed: Segment,
  step: Step,
  limit: u32,
  spacing: Spacing = 1,
) -> (Int, Segment, Move)? {
  shift = try suggestion(strings, proposed, step, limit, spacing)
  (shift.distance, shift.string, shift.move_from(proposed))
}

// On a chart of the shared gear, each search suggests the first of the plain version's places that
// will do, or none if none will.
pub fn expect_plain_shifts(
  chart: Chart,
  shared: [Gear],
  mine: Gear,
  step: Int,
  limit: Int,
  spacing: Spacing = 1,
) {
  strings = shared.map(gear => gear.string)
  places = plain.places(mine.string, step, limit, spacing)
  expect chart.find_clear_shift(mine.string, u32(step), u32(limit), spacing)
    == places.first_where(place => plain.crossings(strings, place.string).is_empty())
  expect chart.find_shift_with_berth(mine.string, mine.berth, u32(step), u32(limit), spacing)
    == places.first_where(
      place => plain.too_close(shared, Gear { ..mine, string: place.string }).is_empty()
    )
}
