part of field

// A field's digits without the lowest `words` words of them.
spec fn digits_from(bytes: [u8], words: Int) -> Int {
  claim result >= 0

  if 0 <= 8 * words < bytes.size { packed_digits(bytes[..bytes.size - 8 * words]) } else { 0 }
}

proof fn pairs_are_decimal(bytes: [u8]) {
  decreases bytes.size
  claim is_decimal(big_endian(bytes))
    == every at in 0..bytes.size { bytes[at] / 16 <= 9 and bytes[at] % 16 <= 9 }

  if bytes.size > 0 { pairs_are_decimal(bytes[..bytes.size - 1]) }
}

pub proof fn digits_are_decimal(field: Field, record: [u8]) {
  require field.is_number_in(record)
  claim is_decimal(packed_digits(record[field.offset..field.end()]))

  pairs_are_decimal(record[field.offset..field.sign_offset()])
}

// One step of reading: a word is shifted by some places, and what falls out waits for the next.
proof fn shift_splits(higher: Int, word: u64, spilled: u64, places: Int) {
  require higher >= 0, 0 <= places < 16, spilled < pow16(places)

  spec before = (higher * (1 << 64) + word) * pow16(places) + spilled
  spec limb = (word <<% (4 * places)) | spilled
  spec spills = word >> 1 >> (63 - 4 * places)
  spec after = higher * pow16(places) + spills
  claim spills < pow16(places)
  claim decimal(before) == decimal(after) * bcd.base + decimal(limb)
  claim if is_decimal(before) { is_decimal(after) and decimal(limb) < bcd.base }

  prove before == after * (1 << 64) + limb and spills < pow16(places)
  bcd.join(after, limb, 16)
  if is_decimal(limb) { bcd.same_length(limb, 16) }
}

// The lowest 16 digits are in the last byte, and in all but the first half byte of the eight
// before.
proof fn word_of_digits(bytes: [u8], loaded: u64) {
  spec last = bytes.size - 1

  require last >= 0, loaded == big_endian(bytes[max(last - 8, 0)..last])

  claim packed_digits(bytes)
    == digits_from(bytes, 1) * (1 << 64) + ((loaded <<% 4) | u64(bytes[last] >> 4))

  prove ((loaded <<% 4) | u64(bytes[last] >> 4)) == loaded % (1 << 60) * 16 + bytes[last] / 16
  prove packed_digits(bytes) == big_endian(bytes[..last]) * 16 + bytes[last] / 16
  if last >= 8 {
    big_endian_join(bytes[..last - 7], bytes[last - 7..last])
    prove loaded == bytes[last - 8] * (1 << 56) + big_endian(bytes[last - 7..last])
    prove big_endian(bytes[..last])
      == big_endian(bytes[..last - 7]) * (1 << 56) + big_endian(bytes[last - 7..last])
  }
}

// The half bytes of a number's limbs, without the lowest `words` of them.
spec fn packed_from(limbs: [u64], words: Int) -> Int {
  if 0 <= words <= limbs.size { bcd.packed(natural.value_of(limbs[words..])) } else { 0 }
}

// What `store_ending_at` does, to a word that has room.
pub spec fn is_stored(before: [u8], after: [u8], end: Int, word: Int) -> Bool {
  start = max(end - 8, 0)
  0 <= end <= before.size
    and after.size == before.size
    and after[end..] == before[end..]
    and (word >= pow256(end - start) or big_endian(after[start..end]) == word)
}

proof fn bytes_make_word(bytes: [u8], word: u64) {
  require bytes.size < 8
  require every at in 0..bytes.size { bytes[at] == u8.wrap(word >> (8 * (bytes.size - 1 - at))) }
  decreases bytes.size
  claim word >= pow256(bytes.size) or big_endian(bytes) == word

  if bytes.size > 0 { bytes_make_word(bytes[..bytes.size - 1], word >> 8) }
}

proof fn next_word(limbs: [u64], index: Int, word: u64, carried: u64) {
  require are_limbs(limbs), index >= 0, carried < 16, is_decimal(word)
  require decimal(word) == (limbs.get(index) else 0)
  claim packed_from(limbs, index) * 16 + carried
    == (packed_from(limbs, index + 1) * 16 + (word >> 60)) * (1 << 64) + ((word <<% 4) | carried)

  if index < limbs.size {
    natural.splits_at(limbs[index..], 1)
    bcd.join(packed_from(limbs, index + 1), word, 16)
    bcd.packs_one_way(packed_from(limbs, index + 1) * (1 << 64) + word)
  }
}

// One step of writing: the lowest word of what's unwritten joins the bytes from `end` on.
pub proof fn word_is_stored(before: [u8], after: [u8], end: Int, higher: Int, word: u64) {
  spec start = max(end - 8, 0)
  spec unwritten = higher * (1 << 64) + word

  require higher >= 0, is_stored(before, after, end, word)

  claim if unwritten < pow256(end) {
    higher < pow256(start)
      and higher * pow256(after.size - start) + big_endian(after[start..])
        == unwritten * pow256(after.size - end) + big_endian(before[end..])
  }

  big_endian_join(after[start..end], after[end..])
  if end >= 8 { unfold pow256(after.size - start) 9 }
}

proof fn two_half_bytes_each(size: Int) {
  require size >= 0
  decreases size
  claim pow256(size) == pow16(2 * size)

  if size > 0 { two_half_bytes_each(size - 1) }
}

pub proof fn fits_its_bytes(field: Field, magnitude: Int) {
  require field.digits >= 1, 0 <= magnitude < pow10(field.digits)
  claim (bcd.packed(magnitude) + 1) * 16 <= pow256(field.byte_count())
  claim if field.digits % 2 == 0 { bcd.packed(magnitude) < pow256(field.byte_count() - 1) }

  bcd.same_length(bcd.packed(magnitude), field.digits)
  two_half_bytes_each(field.byte_count() - 1)
}

pub proof fn spells(field: Field, bytes: [u8], units: Int) {
  require field.digits >= 1, field.misfit(units) is none, bytes.size == field.byte_count()
  require big_endian(bytes) == bcd.packed(units.abs()) * 16 + field.sign_of(units)
  claim field.is_spelled_by(bytes, units)

  last = bytes.size - 1
  prove big_endian(bytes) == big_endian(bytes[..last]) * 256 + bytes[last]
  prove packed_digits(bytes) == bcd.packed(units.abs()) and bytes[last] % 16 == field.sign_of(units)
  pairs_are_decimal(bytes[..last])
  fits_its_bytes(field, units.abs())
  big_endian_join([bytes[0]], bytes[1..])
  if bytes[0] >= 16 { mul_monotonic(16, bytes[0], pow256(last)) }
}

pub proof fn has_room_for_its_number(field: Field, record: [u8]) {
  claim if field.is_number_in(record) { field.magnitude_in(record) < pow10(field.digits) }

  if field.is_number_in(record) {
    bytes = record[field.offset..field.end()]
    last = bytes.size - 1
    digits_are_decimal(field, record)
    two_half_bytes_each(last)
    big_endian_join([bytes[0]], bytes[1..])
    mul_monotonic(bytes[0], if field.digits % 2 == 0 { 15 } else { 255 }, pow256(last))
    bcd.same_length(packed_digits(bytes), field.digits)
  }
}

// A field means the same wherever it's put, and whatever is around it.
pub proof fn only_its_bytes_matter(a: Field, a_record: [u8], b: Field, b_record: [u8]) {
  require a.digits == b.digits >= 1, a.signedness == b.signedness
  require a.is_inside(a_record.size), b.is_inside(b_record.size)
  require a_record[a.offset..a.end()] == b_record[b.offset..b.end()]

  claim a.is_number_in(a_record) == b.is_number_in(b_record)
  claim a.units_in(a_record) == b.units_in(b_record) and a.sign_in(a_record) == b.sign_in(b_record)
}

// There's only one way for a field to hold a number.
pub proof fn is_written_one_way(field: Field, before: [u8], after: [u8], units: Int) {
  require field.holds(after, units), after.size == before.size
  require every at in 0..after.size { field.covers(at) or after[at] == before[at] }
  claim after == field.written_to(before, units)

  bytes = after[field.offset..field.end()]
  digits_are_decimal(field, after)
  bcd.packs_one_way(packed_digits(bytes))
  big_endian_order(bytes, big_endian_bytes(big_endian(bytes), field.byte_count()))
}

pub proof fn holds_what_is_written(field: Field, before: [u8], units: Int) {
  require field.is_inside(before.size), field.misfit(units) is none
  claim field.holds(field.written_to(before, units), units)

  bytes = big_endian_bytes(bcd.packed(units.abs()) * 16 + field.sign_of(units), field.byte_count())
  fits_its_bytes(field, units.abs())
  spells(field, bytes, units)
}
