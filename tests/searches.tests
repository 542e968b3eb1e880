// Puts one question to both searches, on a chart with no berths.
import harborlines { Move, Segment, Spacing, Step, build }

// The distance, the string and the move that both searches suggest.
pub fn advice(
  strings: [Segment],
  proposed: Segment,
  step: Step,
  limit: u32,
  spacing: Spacing = 1,
) -> (Int, Segment, Move)? {
  chart = build(strings, 1 << 20)
  found = chart.find_clear_shift(proposed, step, limit, spacing)
  expect chart.find_shift_with_berth(proposed, 0, step, limit, spacing) == found
  found.map(shift => (shift.distance, shift.string, shift.move_from(proposed)))
}
