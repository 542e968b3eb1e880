// What the scripts in this folder share.
import harborlines { Segment }

// The most bytes that the format allows, and a budget that's beyond it.
pub const cap = 512 * 1024 * 1024
pub const no_limit = 1 << 40

const lowest: i32 = -0x8000_0000
pub const highest: i32 = 0x7fff_ffff

// A string that runs from west to east, across the whole range of coordinates.
pub fn string_across(y: Int) -> Segment { Segment(lowest, i32(y), highest, i32(y)) }

pub fn insist(is_true: Bool, rule: Str) {
  if not is_true { panic("expected that {rule}") }
}
