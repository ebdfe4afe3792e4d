// Reads and writes a field of up to 31 digits as two words, with no loops. The low word has 15
// digits and the sign. Neither direction says what's wrong with a number: it just declines.

import ./bcd { powers_of_ten }
import ./field { Field, store_ending_at }

const max_digits = 31
const low_word_limit = 1_000_000_000_000_000

// These have a bit for each sign code.
const plus_signs: u64 = (1 << 0xA) | (1 << 0xC) | (1 << 0xE) | (1 << 0xF)
const minus_signs: u64 = (1 << 0xB) | (1 << 0xD)

pub data Number { is_negative: Bool, magnitude: i128 }

// Which bits of a word are in the field's bytes, and which of those may be set.
data Masks { present: u64, allowed: u64 }

pub type ShortField {
  pub readonly field: Field,
  end: Int,
  high: Masks,
  low: Masks,
  signs: u64,
  limit: i128,
}
  claim 1 <= @field.digits <= max_digits
    and @field.offset >= 0
    and @end == @field.offset + @field.size()
  claim @high == masks_for(@field.digits - 15) and @low == masks_for(@field.digits + 1)
  claim @signs == signs_of(@field)

// Returns none if the field is too long.
pub fn ShortField.of(field: Field) -> ShortField? {
  require field.digits >= 1, field.offset >= 0
  claim if result is some(short) { short.field == field }

  if field.digits > max_digits { return none }
  ShortField {
    field,
    end: field.offset + field.size(),
    high: masks_for(field.digits - 15),
    low: masks_for(field.digits + 1),
    signs: signs_of(field),
    limit: powers_of_ten[field.digits],
  }
}

fn signs_of(field: Field) -> u64 {
  if field.signedness == :signed { plus_signs | minus_signs } else { plus_signs }
}

// Takes how many half bytes of the field reach this word or beyond it, which may be below 0.
fn masks_for(half_bytes: Int) -> Masks {
  is_padded = 0 < half_bytes < 16 and half_bytes % 2 == 1
  Masks {
    present: lowest_half_bytes(half_bytes + Int(is_padded)),
    allowed: lowest_half_bytes(half_bytes),
  }
}

fn lowest_half_bytes(count: Int) -> u64 {
  if count <= 0 { 0 } else if count >= 16 { u64.max_value() } else { (u64(1) << (4 * count)) - 1 }
}

// Reads the field from the record at `start`. It loads the 16 bytes that end with the field, so it
// returns none if the batch doesn't have that many, as well as for bad data.
pub inline fn ShortField.read(self, records: [u8], start: Size) -> Number? {
  claim if result is not none {
    start <= records.size and @field.is_number_in(records[start..])
  }

  end = start + @end
  if not 16 <= end <= records.size { return none }

  low = records.load_be64(end - 8) & @low.present
  high = records.load_be64(end - 16) & @high.present
  sign = low & 0xF
  if (bcd.bad_digits(low >> 4) | (low & ~@low.allowed) | (~(@signs >> sign) & 1)) != 0 {
    return none
  }

  var magnitude = i128(bcd.to_number(low >> 4))
  if high != 0 {
    if (bcd.bad_digits(high) | (high & ~@high.allowed)) != 0 { return none }
    magnitude += i128(bcd.to_number(high)) * low_word_limit
  }

  // Each of the field's bytes is in one of the two words that passed.
  prove every at in end - @field.size()..end - 1 {
    records[at] / 16 <= 9 and records[at] % 16 <= 9
  } by {
    if at >= end - 8 {
      masked_byte(records, end, @field.digits + 1, end - 1 - at)
    } else {
      masked_byte(records, end - 8, @field.digits - 15, end - 9 - at)
    }
  }

  prove @field.digits % 2 == 1 or records[end - @field.size()] / 16 == 0 by {
    if @field.size() <= 8 {
      masked_byte(records, end, @field.digits + 1, @field.size() - 1)
    } else {
      masked_byte(records, end - 8, @field.digits - 15, @field.size() - 9)
    }
  }

  proof masked_byte(records, end, @field.digits + 1, 0)
  Number { is_negative: (minus_signs >> sign) & 1 == 1, magnitude }
}

// Fills `bytes` with the number, or returns false if any of it would be lost.
pub inline fn ShortField.write(self, number: Number, edit bytes: [u8]) -> Bool {
  if number.magnitude >= @limit { return false }
  sign = @field.sign_for(number.is_negative & (number.magnitude != 0)) catch _ { return false }

  var high_word = u64(0), low = u64.wrap(number.magnitude)
  if number.magnitude >= low_word_limit {
    (high, rest) = u64(number.magnitude >> 64).div_wide(low, low_word_limit)
    (high_word, low) = (bcd.from_number(high), rest)
  }

  store_ending_at(edit bytes, bytes.size, (bcd.from_number(low) <<% 4) | u64(sign))
  if bytes.size > 8 { store_ending_at(edit bytes, bytes.size - 8, high_word) }
  true
}

// Byte 0 is the lowest.
spec fn byte_of(word: u64, index: Int) -> u64 {
  if 0 <= index < 8 { (word >> (8 * index)) & 0xFF } else { 0 }
}

// Describes one byte of the word that ends at `end`, once that's masked.
proof fn masked_byte(records: [u8], end: Int, half_bytes: Int, index: Int) {
  require 8 <= end <= records.size, 0 <= index < 8, 2 * index < half_bytes <= 32

  spec masks = masks_for(half_bytes)
  spec loaded = records.load_be64(end - 8)
  spec word = loaded & masks.present
  spec byte = records[end - 1 - index]
  claim if bcd.bad_digits(word) == 0 { byte / 16 <= 9 and byte % 16 <= 9 }
  claim if bcd.bad_digits(word >> 4) == 0 { byte / 16 <= 9 and (index == 0 or byte % 16 <= 9) }
  claim if (word & ~masks.allowed) == 0 and half_bytes == 2 * index + 1 { byte / 16 == 0 }
  claim if index == 0 { (word & 0xF) == byte % 16 }

  prove byte_of(loaded, index) == byte by { cases index }
  prove byte_of(word, index) == byte_of(loaded, index)
}
