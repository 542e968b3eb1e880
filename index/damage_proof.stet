// Why an image that's been cut short, added to or changed in one byte isn't an image any more.

part of image

// Whether the bytes are the original cut short, with more at the end, or with one byte changed.
pub spec fn is_damaged_copy(bytes: [u8], original: [u8]) -> Bool {
  if bytes.size != original.size {
    return bytes.is_prefix_of(original) or original.is_prefix_of(bytes)
  }

  any at, byte in bytes {
    byte != original[at] and bytes == original.with_item_at(at, byte)
  }
}

proof fn damage_shows(copied: Image, original: Image) {
  claim not is_damaged_copy(copied.bytes, original.bytes)

  if copied.bytes.is_prefix_of(original.bytes) or original.bytes.is_prefix_of(copied.bytes) {
    same_fields_make_same_header(copied, original)
    prove copied.header == original.header by {
      bits.byte_is_field(copied.bytes, layout.berth_width_at)
      bits.byte_is_field(original.bytes, layout.berth_width_at)
    }
  } else if copied.bytes.size == original.bytes.size {
    prove every at, byte in copied.bytes {
      if copied.bytes == original.bytes.with_item_at(at, byte) { byte == original.bytes[at] }
    } by {
      if at < layout.checksum_at {
        // The checksum doesn't cover the signature, but an index with berths is larger.
        same_fields_make_same_header(copied, original)
        berths_take_room(copied.header)

        // Either of the two may be the one with berths.
        berths_take_room(original.header)
      }

      change_breaks_seal(original.bytes, original.header.signature(), at, byte)
    }
  }
}

proof fn same_fields_make_same_header(a: Image, b: Image) {
  require a.bytes[layout.west_at..layout.plain_header_size]
    == b.bytes[layout.west_at..layout.plain_header_size]
  claim Header { ..a.header, berth_width: 0 } == Header { ..b.header, berth_width: 0 }

  prove every at in layout.west_at..=layout.list_bits_at {
    bits.field(a.bytes, 8 * at, 32) == bits.field(b.bytes, 8 * at, 32)
  } by {
    bits.word_is_field(a.bytes, at)
    bits.word_is_field(b.bytes, at)
  }

  prove every at in layout.level_at..layout.plain_header_size {
    bits.field(a.bytes, 8 * at, 8) == bits.field(b.bytes, 8 * at, 8)
  }
}

proof fn berths_take_room(header: Header) {
  claim if header.berth_width > 0 {
    header.layout().size > Header { ..header, berth_width: 0 }.layout().size
  }
}

proof fn change_breaks_seal(bytes: [u8], signature: u32, at: Int, byte: u8) {
  require is_sealed(bytes, signature), 0 <= at < bytes.size

  spec changed = bytes.with_item_at(at, byte)
  claim if is_sealed(changed, signature) { byte == bytes[at] }

  from = layout.checked_from

  // An earlier byte is part of the signature or the checksum, and leaves the rest as it was.
  if at >= from { crc.crc32_shows_change(0, bytes[from..], at - from, byte) }
}
