part of bcd

// Writing `count` half bytes after a number is writing that many digits after it.
pub proof fn join(high: Int, low: Int, count: Int) {
  require high >= 0, count >= 0, 0 <= low < pow16(count)
  decreases count
  claim decimal(high * pow16(count) + low) == decimal(high) * pow10(count) + decimal(low)
  claim is_decimal(high * pow16(count) + low) == (is_decimal(high) and is_decimal(low))

  if count > 0 { join(high, low / 16, count - 1) }
}

// A number has as many digits as it has half bytes.
pub proof fn same_length(packed: Int, count: Int) {
  require packed >= 0, count >= 0, is_decimal(packed)
  decreases count
  claim (decimal(packed) < pow10(count)) == (packed < pow16(count))

  if count > 0 { same_length(packed / 16, count - 1) }
}

// One of the groups of `bits` bits in a word, counting from the right.
spec fn lane(word: u64, bits: Int, at: Int) -> u64 {
  require 0 < bits <= 32, 0 <= at, bits * at < 64

  (word >> (bits * at)) & ((u64(1) << bits) - 1)
}

proof fn steps_join_digits(word: u64, twos: u64, fours: u64, eights: u64) {
  require twos == word -% ((word >> 4) & 0x0F0F_0F0F_0F0F_0F0F) *% (0x10 - 10)
  require fours == twos -% ((twos >> 8) & 0x00FF_00FF_00FF_00FF) *% (0x100 - 100)
  require eights == fours -% ((fours >> 16) & 0x0000_FFFF_0000_FFFF) *% (0x1_0000 - 10_000)
  claim (eights >> 32) * 100_000_000 + eights % (1 << 32) == decimal(word)

  prove every at in 0..8 {
    lane(twos, 8, at) == 10 * lane(word, 4, 2 * at + 1) + lane(word, 4, 2 * at)
  } by bits

  prove every at in 0..4 {
    lane(fours, 16, at) == 100 * lane(twos, 8, 2 * at + 1) + lane(twos, 8, 2 * at)
  } by bits

  // Likewise, each group of eight digits is made of two groups of four.
  prove every at in 0..2 {
    lane(eights, 32, at) == 10_000 * lane(fours, 16, 2 * at + 1) + lane(fours, 16, 2 * at)
  } by bits

  prove every at in 0..8 {
    decimal(word >> (8 * at)) == 100 * decimal(word >> (8 * at) >> 8) + lane(twos, 8, at)
  }

  prove every at in 0..4 {
    decimal(word >> (16 * at)) == 10_000 * decimal(word >> (16 * at) >> 16) + lane(fours, 16, at)
  }
}

proof fn table_entry(number: Int) {
  require 0 <= number < 10_000
  claim is_decimal(four_digits[number]) and decimal(four_digits[number]) == number
}

// The opposite of `decimal`, so 1234 gives 0x1234.
pub spec fn packed(number: Int) -> Int {
  claim result >= 0 and is_decimal(result) and decimal(result) == max(number, 0)

  if number <= 0 { 0 } else { 16 * packed(number / 10) + number % 10 }
}

pub proof fn packs_one_way(digits: Int) {
  require digits >= 0, is_decimal(digits)
  decreases digits
  claim packed(decimal(digits)) == digits

  if digits > 0 { packs_one_way(digits / 16) }
}
