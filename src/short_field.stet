// Reads and writes a field of up to 31 digits as two words, with no loops. The low word has 15
// digits and the sign. Neither direction says what's wrong with a number: it just declines.

part proofs/short_field

import ./bcd { powers_of_ten }
import ./field { Field, store_ending_at }
import ./rounding { with_sign }

const max_digits = 31
const low_word_limit = 1_000_000_000_000_000

// These have a bit for each sign code.
const plus_signs: u64 = (1 << 0xA) | (1 << 0xC) | (1 << 0xE) | (1 << 0xF)
const minus_signs: u64 = (1 << 0xB) | (1 << 0xD)

pub data Number { is_negative: Bool, magnitude: i128 }

pub spec fn Number.units(self) -> Int { with_sign(@is_negative, @magnitude) }

// Which bits of a word are in the field's bytes, and which of those may be set.
data Masks { present: u64, allowed: u64 }

pub type ShortField {
  pub readonly field: Field,
  end: Int,
  high: Masks,
  low: Masks,
  signs: u64,
  limit: i128,
}
  claim 1 <= @field.digits <= max_digits
    and 0 <= @field.offset <= 1 << 56
    and @end == @field.offset + @field.size()
  claim @high == masks_for(@field.digits - 15) and @low == masks_for(@field.digits + 1)
  claim @signs == signs_of(@field) and @limit == pow10(@field.digits)

// Returns none if the field is too long.
pub fn ShortField.of(field: Field) -> ShortField? {
  require field.digits >= 1, field.offset >= 0
  proved require field.offset <= 1 << 56
  claim if result is some(short) { short.field == field }

  if field.digits > max_digits { return none }
  ShortField {
    field,
    end: field.offset + field.size(),
    high: masks_for(field.digits - 15),
    low: masks_for(field.digits + 1),
    signs: signs_of(field),
    limit: powers_of_ten[field.digits],
  }
}

fn signs_of(field: Field) -> u64 {
  if field.signedness == :signed { plus_signs | minus_signs } else { plus_signs }
}

// Takes how many half bytes of the field reach this word or beyond it, which may be below 0.
fn masks_for(half_bytes: Int) -> Masks {
  is_padded = 0 < half_bytes < 16 and half_bytes % 2 == 1
  Masks {
    present: lowest_half_bytes(half_bytes + Int(is_padded)),
    allowed: lowest_half_bytes(half_bytes),
  }
}

fn lowest_half_bytes(count: Int) -> u64 {
  if count <= 0 { 0 } else if count >= 16 { u64.max_value() } else { (u64(1) << (4 * count)) - 1 }
}

// Reads the field from the record at `start`. It loads the 16 bytes that end with the field, so it
// returns none if the batch doesn't have that many, as well as for bad data.
pub inline fn ShortField.read(self, records: [u8], start: Size) -> Number? {
  claim if result is not none {
    start <= records.size and @field.is_number_in(records[start..])
  }

  claim if result is some(number) {
    0 <= number.magnitude < pow10(max_digits)
      and number.units() == @field.units_in(records[start..])
  }

  end = start + @end
  if not 16 <= end <= records.size { return none }

  low = records.load_be64(end - 8) & @low.present
  high = records.load_be64(end - 16) & @high.present
  sign = low & 0xF
  if (bcd.bad_digits(low >> 4) | (low & ~@low.allowed) | (~(@signs >> sign) & 1)) != 0 {
    return none
  }

  var magnitude = i128(bcd.to_number(low >> 4))
  if high != 0 {
    if (bcd.bad_digits(high) | (high & ~@high.allowed)) != 0 { return none }
    magnitude += i128(bcd.to_number(high)) * low_word_limit
  }

  // Each of the field's bytes is in one of the two words that passed.
  prove every at in end - @field.size()..end - 1 {
    records[at] / 16 <= 9 and records[at] % 16 <= 9
  } by {
    if at >= end - 8 {
      masked_byte(records, end, @field.digits + 1, end - 1 - at)
    } else {
      masked_byte(records, end - 8, @field.digits - 15, end - 9 - at)
    }
  }

  prove @field.digits % 2 == 1 or records[end - @field.size()] / 16 == 0 by {
    if @field.size() <= 8 {
      masked_byte(records, end, @field.digits + 1, @field.size() - 1)
    } else {
      masked_byte(records, end - 8, @field.digits - 15, @field.size() - 9)
    }
  }

  proof masked_byte(records, end, @field.digits + 1, 0)
  proof {
    words_hold_the_digits(self, records, start, high, low)
    field.has_room_for_its_number(@field, records[start..])
    pow10_grows(@field.digits, max_digits)
  }

  Number { is_negative: (minus_signs >> sign) & 1 == 1, magnitude }
}

// Fills `bytes` with the number, or returns false if any of it would be lost.
pub inline fn ShortField.write(self, number: Number, edit bytes: [u8]) -> Bool {
  proved require number.magnitude >= 0, bytes.size == @field.size()
  claim if result {
    @field.misfit(number.units()) is none and @field.is_spelled_by(bytes, number.units())
  }

  proof pow10_grows(@field.digits, max_digits)
  if number.magnitude >= @limit { return false }
  sign = @field.sign_for(number.is_negative & (number.magnitude != 0)) catch _ { return false }

  var high_word = u64(0), low = u64.wrap(number.magnitude)
  if number.magnitude >= low_word_limit {
    (high, rest) = u64(number.magnitude >> 64).div_wide(low, low_word_limit)
    (high_word, low) = (bcd.from_number(high), rest)
  }

  low_word = (bcd.from_number(low) <<% 4) | u64(sign)
  proof words_spell(number.magnitude, high_word, bcd.from_number(low), sign)
  store_ending_at(edit bytes, bytes.size, low_word)
  spec halfway = bytes
  if bytes.size > 8 { store_ending_at(edit bytes, bytes.size - 8, high_word) }
  proof {
    field.fits_its_bytes(@field, number.magnitude)
    field.word_is_stored(old bytes, halfway, bytes.size, high_word, low_word)
    if bytes.size > 8 {
      field.word_is_stored(halfway, bytes, bytes.size - 8, 0, high_word)
    }

    field.spells(@field, bytes, number.units())
  }

  true
}
