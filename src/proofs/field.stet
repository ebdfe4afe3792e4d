part of field

// A field's digits without the lowest `words` words of them.
spec fn digits_from(bytes: [u8], words: Int) -> Int {
  claim result >= 0

  if 0 <= 8 * words < bytes.size { packed_digits(bytes[..bytes.size - 8 * words]) } else { 0 }
}

proof fn pairs_are_decimal(bytes: [u8]) {
  decreases bytes.size
  claim is_decimal(big_endian(bytes))
    == every at in 0..bytes.size { bytes[at] / 16 <= 9 and bytes[at] % 16 <= 9 }

  if bytes.size > 0 {
    pairs_are_decimal(bytes[..bytes.size - 1])
    bcd.join(big_endian(bytes[..bytes.size - 1]), bytes[bytes.size - 1], 2)
  }
}

pub proof fn digits_are_decimal(field: Field, record: [u8]) {
  require field.is_number_in(record)
  claim is_decimal(packed_digits(record[field.offset..field.offset + field.digits / 2 + 1]))

  pairs_are_decimal(record[field.offset..field.offset + field.digits / 2])
}

// One step of reading: a word is shifted by some places, and what falls out waits for the next.
proof fn shift_splits(higher: Int, word: u64, spilled: u64, places: Int) {
  require higher >= 0, 0 <= places < 16, spilled < pow16(places)

  spec before = (higher * (1 << 64) + word) * pow16(places) + spilled
  spec limb = (word <<% (4 * places)) | spilled
  spec spills = word >> 1 >> (63 - 4 * places)
  spec after = higher * pow16(places) + spills
  claim spills < pow16(places)
  claim decimal(before) == decimal(after) * bcd.base + decimal(limb)
  claim if is_decimal(before) { is_decimal(after) and decimal(limb) < bcd.base }

  prove before == after * (1 << 64) + limb and spills < pow16(places) by { cases places }
  bcd.join(after, limb, 16)
  if is_decimal(limb) { bcd.same_length(limb, 16) }
}

// The lowest 16 digits are in the last byte, and in all but the first half byte of the eight
// before.
proof fn word_of_digits(bytes: [u8], loaded: u64) {
  spec last = bytes.size - 1

  require last >= 0, loaded == big_endian(bytes[max(last - 8, 0)..last])

  claim packed_digits(bytes)
    == digits_from(bytes, 1) * (1 << 64) + ((loaded <<% 4) | u64(bytes[last] >> 4))

  prove ((loaded <<% 4) | u64(bytes[last] >> 4)) == loaded % (1 << 60) * 16 + bytes[last] / 16
  prove packed_digits(bytes) == big_endian(bytes[..last]) * 16 + bytes[last] / 16
  if last >= 8 {
    big_endian_join(bytes[..last - 7], bytes[last - 7..last])
    big_endian_join([bytes[last - 8]], bytes[last - 7..last])
    prove loaded == bytes[last - 8] * (1 << 56) + big_endian(bytes[last - 7..last])
    prove big_endian(bytes[..last])
      == big_endian(bytes[..last - 7]) * (1 << 56) + big_endian(bytes[last - 7..last])
    prove big_endian(bytes[..last - 7]) == big_endian(bytes[..last - 8]) * 256 + bytes[last - 8]
  } else {
    prove pow256(last) <= 1 << 56 by { cases last }
  }
}
