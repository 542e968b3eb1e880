// Helpers for building charts, and for forging them.
import crc
import harborlines { Chart, TooLarge }

// A budget that's enough for any ordinary test's chart.
pub const roomy = 1 << 20

// A budget that's beyond the format's own cap.
pub const no_limit = 1 << 40

// The least budget that building says it needs.
pub fn least_room(build_in: fn(Size) -> Chart fails TooLarge) -> Size {
  build_in(0).bytes().size catch too_large { too_large.needed }
}

pub fn with_new_checksum(take bytes: List<u8>) -> List<u8> {
  bytes.store_le32(4, crc.crc32(0, bytes[8..]))
  bytes
}
