// The packed decimal format. Each byte has two digits, most significant first, apart from the last,
// which has a digit and then the sign. So -123.45 is the bytes 12 34 5D.

part proofs/field

import ./bcd { decimal, digits_per_word, is_decimal, pow16 }
import ./natural { Natural, are_limbs, weight }
import ./problem { Problem }
import ./rounding { Rational, with_sign }

// Whether a field may hold a number below zero, as the S of a COBOL picture says.
pub type Signedness = signed | unsigned

// Where a number is in each record. PIC S9(13)V99 COMP-3 has 15 digits and a scale of 2.
pub data Field {
  // The position of its first byte in the record, from 0.
  offset: Int,
  // How many digits it has in all, which is at least 1. It takes digits / 2 + 1 bytes.
  digits: Int,
  // How many decimal places it has. With -3 it counts thousands, and it may be more than `digits`.
  scale: i32,
  signedness: Signedness = :signed,
}

const plus: u8 = 0xC
const minus: u8 = 0xD
const no_sign: u8 = 0xF
const alternate_minus: u8 = 0xB

// How many bytes it takes. Claims use this and not `size`, so that a slip in one isn't in both.
pub spec fn Field.byte_count(self) -> Int { @digits / 2 + 1 }

// The offset just after its last byte.
pub spec fn Field.end(self) -> Int { @offset + @byte_count() }

// The offset of its last byte, which has the sign.
pub spec fn Field.sign_offset(self) -> Int { @end() - 1 }

pub inline fn Field.size(self) -> Int {
  claim result == @byte_count()

  @digits / 2 + 1
}

// Whether it has a digit, and all of its bytes are in a record of this size.
pub spec fn Field.is_inside(self, record_size: Int) -> Bool {
  @digits >= 1 and @offset >= 0 and @end() <= record_size
}

pub fn Field.fits_in(self, record_size: Int) -> Bool {
  claim result == @is_inside(record_size)

  @digits >= 1 and 0 <= @offset <= record_size and @size() <= record_size - @offset
}

// Whether the byte at this offset in a record belongs to the field.
pub spec fn Field.covers(self, offset: Int) -> Bool { @offset <= offset < @end() }

inline fn Field.bytes_in(self, record: [u8]) -> [u8] { record[@offset..@offset + @size()] }

// Whether the field's bytes in this record are a packed decimal number.
pub spec fn Field.is_number_in(self, record: [u8]) -> Bool {
  if not @is_inside(record.size) { return false }

  last = @sign_offset()
  sign = record[last] % 16
  (every at in @offset..last { record[at] / 16 <= 9 and record[at] % 16 <= 9 })
    and record[last] / 16 <= 9
    and (@digits % 2 == 1 or record[@offset] / 16 == 0)
    and (sign is 0xA | 0xC | 0xE | 0xF or (sign is 0xB | 0xD and @signedness == :signed))
}

// Whether this is the leftmost thing that's wrong with the field in this record.
pub spec fn Field.has_problem(self, record: [u8], problem: Problem) -> Bool {
  match problem {
    :bad_digit(at) => @has_bad_digit(record, at) and @has_digits_before(record, at)
    :bad_sign(at) =>
      at == @sign_offset() and @has_digits_before(record, @end()) and not @is_number_in(record)
    else => false
  }
}

pub spec fn Field.has_digits_before(self, record: [u8], end: Int) -> Bool {
  every at in @offset..end { not @has_bad_digit(record, at) }
}

pub spec fn Field.has_bad_digit(self, record: [u8], at: Int) -> Bool {
  if not @covers(at) or not 0 <= at < record.size { return false }

  highest = if at == @offset and @digits % 2 == 0 { 0 } else { 9 }
  record[at] / 16 > highest or (at < @sign_offset() and record[at] % 16 > 9)
}

// The field's digits in this record, as a whole number.
pub spec fn Field.magnitude_in(self, record: [u8]) -> Int {
  claim result >= 0

  bytes = record.slice(@offset, @end()) else return 0
  decimal(packed_digits(bytes))
}

// The field's number in this record, in units of its last decimal place.
pub spec fn Field.units_in(self, record: [u8]) -> Int {
  with_sign(@sign_in(record) is 0xB | 0xD, @magnitude_in(record))
}

// What that many units of its last decimal place come to.
pub spec fn Field.exact_value(self, units: Int) -> Rational {
  Rational { top: units, bottom: 1 }.shifted(-Int(@scale))
}

pub spec fn Field.sign_in(self, record: [u8]) -> Int { (record.get(@sign_offset()) else 0) % 16 }

// Whether the field is valid and has this number, with the sign code that a result should have.
pub spec fn Field.holds(self, record: [u8], units: Int) -> Bool {
  @is_number_in(record) and @units_in(record) == units and @sign_in(record) == @sign_of(units)
}

pub spec fn Field.sign_of(self, units: Int) -> Int {
  if @signedness == :unsigned { 0xF } else if units < 0 { 0xD } else { 0xC }
}

// The same, for the field's bytes by themselves.
pub spec fn Field.is_spelled_by(self, bytes: [u8], units: Int) -> Bool {
  bytes.size == @byte_count() and Field { ..self, offset: 0 }.holds(bytes, units)
}

// The record with this number in the field, and its other bytes as they were.
pub spec fn Field.written_to(self, record: [u8], units: Int) -> [u8] {
  claim result.size == record.size
  claim every at in 0..record.size { @covers(at) or result[at] == record[at] }

  if not @is_inside(record.size) { return record }
  bytes = big_endian_bytes(bcd.packed(units.abs()) * 16 + @sign_of(units), @byte_count())
  record[..@offset] + bytes + record[@end()..]
}

// Why the field can't hold this number, if it can't.
pub spec fn Field.misfit(self, units: Int) -> Problem? {
  if units.abs() >= pow10(@digits) { return :overflow }
  if units < 0 and @signedness == :unsigned { :negative_result } else { none }
}

// All of the half bytes before the sign, as one number. For 12 34 5D, that's 0x12345.
pub spec fn packed_digits(bytes: [u8]) -> Int { big_endian(bytes) / 16 }

// Fails with the leftmost half byte that's wrong.
pub inline fn Field.validate(self, record: [u8]) fails Problem {
  require @fits_in(record.size)
  claim succeeds == @is_number_in(record)
  claim if fails problem { @has_problem(record, problem) }

  bytes = @bytes_in(record)
  last = bytes.size - 1
  if @digits % 2 == 0 and bytes[0] >> 4 != 0 { fail :bad_digit(@offset) }
  if find_bad_pair(bytes[..last]) is some(at) { fail :bad_digit(@offset + at) }
  if bytes[last] >> 4 > 9 { fail :bad_digit(@offset + last) }
  if bytes[last] & 0xF <= 9 or (@signedness == :unsigned) & @is_negative_in(record) {
    fail :bad_sign(@offset + last)
  }
}

pub inline fn Field.is_negative_in(self, record: [u8]) -> Bool {
  sign = record[@offset + @size() - 1] & 0xF
  (sign == minus) | (sign == alternate_minus)
}

// Sets `magnitude` to a valid field's digits, followed by `zeros` zeros.
pub inline fn Field.read(self, record: [u8], zeros: Size, edit magnitude: Natural) {
  proved require @is_number_in(record)
  claim magnitude.is_normal() and magnitude.value() == @magnitude_in(record) * pow10(zeros)

  magnitude.limbs.clear()
  for index in 0..zeros / digits_per_word {
    invariant magnitude.limbs.size == index
      and magnitude.value() == 0
      and are_limbs(magnitude.limbs)

    magnitude.limbs.push(0)
  }

  // While the digits are still packed, adding zeros is just a shift.
  bytes = @bytes_in(record)
  shift = zeros % digits_per_word * 4
  var spilled = u64(0)
  spec places = zeros % digits_per_word
  proof {
    digits_are_decimal(self, record)
    bcd.join(packed_digits(bytes), 0, places)
    natural.weight_in_digits(zeros / 16)
    pow10_of_sum(places, zeros / 16 * 16)
  }

  for index in 0..@digits.ceil_div(digits_per_word) {
    spec unread = digits_from(bytes, index) * pow16(places) + spilled

    invariant are_limbs(magnitude.limbs) and spilled < pow16(places) and is_decimal(unread)
    invariant magnitude.value() + decimal(unread) * weight(magnitude.limbs.size)
      == @magnitude_in(record) * pow10(zeros)

    word = load_digits(bytes, index)
    proof shift_splits(digits_from(bytes, index + 1), word, spilled, places)
    magnitude.limbs.push(bcd.to_number((word <<% shift) | spilled))
    spilled = word >> 1 >> (63 - shift)
  }

  prove digits_from(bytes, @digits.ceil_div(16)) == 0
  proof { bcd.same_length(spilled, 16) }
  if spilled != 0 { magnitude.limbs.push(bcd.to_number(spilled)) } else { magnitude.trim() }
}

// Fills `bytes` with a number in this field's format, or fails if any of it would be lost.
pub inline fn Field.write(self, magnitude: Natural, is_negative: Bool, edit bytes: [u8])
    fails Problem {
  spec units = with_sign(is_negative, magnitude.value())
  require bytes.size == @size()
  proved require @digits >= 1, magnitude.is_normal()
  claim if succeeds { @misfit(units) is none and @is_spelled_by(bytes, units) }
  claim if fails problem { @misfit(units) == problem }

  if not magnitude.fits_digits(@digits) { fail :overflow }

  proof natural.size_limits_value(magnitude, 0)
  var carried = u64(@sign_for(is_negative & (not magnitude.is_zero())))
  spec whole = bcd.packed(magnitude.value()) * 16 + carried
  proof fits_its_bytes(self, magnitude.value())
  for index in 0..bytes.size.ceil_div(8) {
    spec end = max(bytes.size - 8 * index, 0)
    spec unwritten = packed_from(magnitude.limbs, index) * 16 + carried

    invariant carried < 16 and unwritten < pow256(end)
    invariant unwritten * pow256(bytes.size - end) + big_endian(bytes[end..]) == whole

    word = if magnitude.limbs.get(index) is some(limb) { bcd.from_number(limb) } else { 0 }
    proof next_word(magnitude.limbs, index, word, carried)
    spec (before, stored) = (bytes, (word <<% 4) | carried)
    store_ending_at(edit bytes, bytes.size - 8 * index, (word <<% 4) | carried)
    carried = word >> 60
    proof word_is_stored(
      before,
      bytes,
      bytes.size - 8 * index,
      packed_from(magnitude.limbs, index + 1) * 16 + carried,
      stored,
    )
  }

  proof spells(self, bytes, units)
}

pub inline fn Field.sign_for(self, is_negative: Bool) -> u8 fails Problem {
  if @signedness == :signed { return plus + u8(is_negative) * (minus - plus) }

  if is_negative { fail :negative_result }
  no_sign
}

// Returns 16 of a field's digits. Index 0 has the lowest.
inline fn load_digits(bytes: [u8], index: Int) -> u64 {
  proved require 0 <= 8 * index < bytes.size
  claim digits_from(bytes, index) == digits_from(bytes, index + 1) * (1 << 64) + result

  last = bytes.size - 1 - 8 * index
  proof word_of_digits(bytes[..last + 1], load_ending_at(bytes, last))
  (load_ending_at(bytes, last) <<% 4) | u64(bytes[last] >> 4)
}

// Returns the eight bytes before `end` as a word, with zeros for any that are before the start.
inline fn load_ending_at(bytes: [u8], end: Int) -> u64 {
  proved require 0 <= end <= bytes.size
  claim result == big_endian(bytes[max(end - 8, 0)..end])

  if end >= 8 { return bytes.load_be64(end - 8) }
  if bytes.size >= 8 { return bytes.load_be64(0) >> 1 >> (63 - 8 * end) }

  var word = u64(0)
  for byte in bytes[..end] { word = (word <<% 8) | u64(byte) }

  word
}

// Stores a word in the eight bytes before `end`, apart from any that are before the start.
pub inline fn store_ending_at(edit bytes: [u8], end: Int, word: u64) {
  proved require 0 <= end <= bytes.size
  claim is_stored(old bytes, bytes, end, word)

  if end >= 8 {
    bytes.store_be64(end - 8, word)
  } else if end >= 4 {
    bytes.store_be32(0, u32.wrap(word >> (8 * (end - 4))))
    bytes.store_be32(end - 4, u32.wrap(word))
  } else {
    for at in 0..end {
      invariant every done in 0..at { bytes[done] == u8.wrap(word >> (8 * (end - 1 - done))) }

      bytes[at] = u8.wrap(word >> (8 * (end - 1 - at)))
    }
  }

  prove if end < 8 {
    every at in 0..end { bytes[at] == u8.wrap(word >> (8 * (end - 1 - at))) }
  }

  proof if end < 8 { bytes_make_word(bytes[..end], word) }
}

// Returns the position of the first byte that isn't two digits.
inline fn find_bad_pair(bytes: [u8]) -> Int? {
  claim (result is none)
    == every at in 0..bytes.size { bytes[at] / 16 <= 9 and bytes[at] % 16 <= 9 }
  claim if result is some(first) {
    0 <= first < bytes.size
      and (bytes[first] / 16 > 9 or bytes[first] % 16 > 9)
      and every at in 0..first { bytes[at] / 16 <= 9 and bytes[at] % 16 <= 9 }
  }

  var at = 0
  while at + 8 <= bytes.size and bcd.bad_digits(bytes.load_be64(at)) == 0 { at += 8 }

  // One more word covers what's left, by overlapping the last.
  if bytes.size >= 8
      and at + 8 > bytes.size
      and bcd.bad_digits(bytes.load_be64(bytes.size - 8)) == 0 {
    return none
  }

  for rest in at..bytes.size {
    if bcd.bad_digits(bytes[rest]) != 0 { return rest }
  }

  none
}
