part of short_field

// Byte 0 is the lowest.
spec fn byte_of(word: u64, index: Int) -> u64 {
  if 0 <= index < 8 { (word >> (8 * index)) & 0xFF } else { 0 }
}

// Describes one byte of the word that ends at `end`, once that's masked.
proof fn masked_byte(records: [u8], end: Int, half_bytes: Int, index: Int) {
  require 8 <= end <= records.size, 0 <= index < 8, 2 * index < half_bytes <= 32

  spec masks = masks_for(half_bytes)
  spec loaded = records.load_be64(end - 8)
  spec word = loaded & masks.present
  spec byte = records[end - 1 - index]
  claim if bcd.bad_digits(word) == 0 { byte / 16 <= 9 and byte % 16 <= 9 }
  claim if bcd.bad_digits(word >> 4) == 0 { byte / 16 <= 9 and (index == 0 or byte % 16 <= 9) }
  claim if (word & ~masks.allowed) == 0 and half_bytes == 2 * index + 1 { byte / 16 == 0 }
  claim if index == 0 { (word & 0xF) == byte % 16 }

  prove byte_of(loaded, index) == byte
  prove byte_of(word, index) == byte_of(loaded, index)
}

// A masked word is the last `count` of the bytes that were loaded.
proof fn masked_word(records: [u8], end: Int, half_bytes: Int, count: Int) {
  require 8 <= end <= records.size, half_bytes <= 32, count == min(max(half_bytes + 1, 0) / 2, 8)
  claim (records.load_be64(end - 8) & masks_for(half_bytes).present)
    == big_endian(records[end - count..end])

  loaded = records.load_be64(end - 8)
  prove loaded == big_endian(records[end - 8..end])
  big_endian_join(records[end - 8..end - count], records[end - count..end])
  prove masks_for(half_bytes).present == lowest_half_bytes(2 * count)
  prove (loaded & lowest_half_bytes(2 * count)) == big_endian(records[end - count..end]) by {
    cases count
  }
}

proof fn words_hold_the_digits(short: ShortField, records: [u8], start: Int, high: u64, low: u64) {
  spec end = start + short.end

  require start >= 0, 16 <= end <= records.size
  require low == records.load_be64(end - 8) & short.low.present
  require high == records.load_be64(end - 16) & short.high.present

  claim short.field.magnitude_in(records[start..])
    == bcd.decimal(high) * low_word_limit + bcd.decimal(low >> 4)

  size = short.field.size()
  masked_word(records, end, short.field.digits + 1, min(size, 8))
  masked_word(records, end - 8, short.field.digits - 15, max(size - 8, 0))
  if size > 8 {
    big_endian_join(records[end - size..end - 8], records[end - 8..end])
  }

  prove big_endian(records[end - size..end]) == high * (1 << 64) + low
  bcd.join(high, low >> 4, 15)
}

proof fn words_spell(magnitude: Int, high: u64, low: u64, sign: u8) {
  require bcd.is_decimal(high), bcd.is_decimal(low), bcd.decimal(low) < low_word_limit, sign < 16
  require magnitude == bcd.decimal(high) * low_word_limit + bcd.decimal(low)
  claim high * (1 << 64) + ((low <<% 4) | u64(sign)) == bcd.packed(magnitude) * 16 + sign

  prove ((low <<% 4) | u64(sign)) == low * 16 + sign

  bcd.join(high, low, 15)
  bcd.packs_one_way(high * (1 << 60) + low)
}
