// The packed decimal format. Each byte has two digits, most significant first, apart from the last,
// which has a digit and then the sign. So -123.45 is the bytes 12 34 5D.

import ./bcd
import ./problem { Problem }

// Whether a field may hold a number below zero, as the S of a COBOL picture says.
pub type Signedness = signed | unsigned

// Where a number is in each record. PIC S9(13)V99 COMP-3 has 15 digits and a scale of 2.
pub data Field {
  // The position of its first byte in the record, from 0.
  offset: Int,
  // How many digits it has in all, which is at least 1. It takes digits / 2 + 1 bytes.
  digits: Int,
  // How many decimal places it has. With -3 it counts thousands, and it may be more than `digits`.
  scale: i32,
  signedness: Signedness = :signed,
}

const minus: u8 = 0xD
const alternate_minus: u8 = 0xB

pub inline fn Field.size(self) -> Int { @digits / 2 + 1 }

pub fn Field.fits_in(self, record_size: Int) -> Bool {
  @digits >= 1 and 0 <= @offset <= record_size and @size() <= record_size - @offset
}

inline fn Field.bytes_in(self, record: [u8]) -> [u8] { record[@offset..@offset + @size()] }

// Whether the field's bytes in this record are a packed decimal number.
pub spec fn Field.is_number_in(self, record: [u8]) -> Bool {
  if @digits < 1 or @offset < 0 or @offset + @digits / 2 >= record.size { return false }

  last = @offset + @digits / 2
  sign = record[last] % 16
  (every at in @offset..last { record[at] / 16 <= 9 and record[at] % 16 <= 9 })
    and record[last] / 16 <= 9
    and (@digits % 2 == 1 or record[@offset] / 16 == 0)
    and (sign is 0xA | 0xC | 0xE | 0xF or (sign is 0xB | 0xD and @signedness == :signed))
}

// Fails with the leftmost half byte that's wrong.
pub inline fn Field.validate(self, record: [u8]) fails Problem {
  require @fits_in(record.size)
  claim succeeds == @is_number_in(record)

  bytes = @bytes_in(record)
  last = bytes.size - 1
  if @digits % 2 == 0 and bytes[0] >> 4 != 0 { fail :bad_digit(@offset) }
  if find_bad_pair(bytes[..last]) is some(at) { fail :bad_digit(@offset + at) }
  if bytes[last] >> 4 > 9 { fail :bad_digit(@offset + last) }
  if bytes[last] & 0xF <= 9 or (@signedness == :unsigned) & @is_negative_in(record) {
    fail :bad_sign(@offset + last)
  }
}

pub inline fn Field.is_negative_in(self, record: [u8]) -> Bool {
  sign = record[@offset + @size() - 1] & 0xF
  (sign == minus) | (sign == alternate_minus)
}

// Returns the position of the first byte that isn't two digits.
inline fn find_bad_pair(bytes: [u8]) -> Int? {
  claim (result is none)
    == every at in 0..bytes.size { bytes[at] / 16 <= 9 and bytes[at] % 16 <= 9 }

  var at = 0
  while at + 8 <= bytes.size and bcd.bad_digits(bytes.load_be64(at)) == 0 { at += 8 }

  // One more word covers what's left, by overlapping the last.
  if bytes.size >= 8
      and at + 8 > bytes.size
      and bcd.bad_digits(bytes.load_be64(bytes.size - 8)) == 0 {
    return none
  }

  for rest in at..bytes.size {
    if bcd.bad_digits(bytes[rest]) != 0 { return rest }
  }

  none
}
