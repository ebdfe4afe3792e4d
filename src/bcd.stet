// Works on 16 decimal digits at once. A word has one digit in each half byte, so that the number
// 1234 is the word 0x1234.

part proofs/bcd

pub const digits_per_word = 16
pub const base = 10_000_000_000_000_000

// An i128 holds any number of this many digits.
pub const max_wide_digits = 38
pub const powers_of_ten: List<i128> = List.filled_by(max_wide_digits + 1, power_of_ten)

fn power_of_ten(n: Int) -> i128 {
  var power = i128(1)
  for _ in 0..n { power *= 10 }
  power
}

// The number that a word of digits stands for.
pub type Limb = u64 where it < base

const low_bit_of_each_digit: u64 = 0x1111_1111_1111_1111

// Reads a number's half bytes as decimal digits, however many there are. So 0x1234 gives 1234.
pub spec fn decimal(packed: Int) -> Int {
  claim result >= 0 and (result == 0) == (packed <= 0)

  if packed <= 0 { 0 } else { 10 * decimal(packed / 16) + packed % 16 }
}

// Whether each of a number's half bytes is a digit.
pub spec fn is_decimal(packed: Int) -> Bool {
  packed <= 0 or (packed % 16 <= 9 and is_decimal(packed / 16))
}

pub spec fn pow16(n: Int) -> Int {
  claim result >= 1

  if n <= 0 { 1 } else { 16 * pow16(n - 1) }
}

// Returns the half byte that's `place` places from the right.
pub spec fn half_byte(word: u64, place: Int) -> u64 {
  require 0 <= place < 16

  (word >> (4 * place)) & 0xF
}

// Returns a word that's zero exactly if every half byte is a digit.
pub inline fn bad_digits(word: u64) -> u64 {
  claim (result == 0) == every place in 0..16 { half_byte(word, place) <= 9 } by bits

  // A half byte is over 9 if it has the 8 bit, along with the 4 bit or the 2 bit.
  (word >> 3) & ((word >> 2) | (word >> 1)) & low_bit_of_each_digit
}

// Returns the number that a word of digits stands for.
pub inline fn to_number(word: u64) -> u64 {
  claim result == decimal(word)

  // Each step joins neighbors. A pair of digits reads as 16 * high + low, and should be
  // 10 * high + low, so 6 * high comes off. The same goes for groups of four, eight and sixteen.
  twos = word -% ((word >> 4) & 0x0F0F_0F0F_0F0F_0F0F) *% (0x10 - 10)
  fours = twos -% ((twos >> 8) & 0x00FF_00FF_00FF_00FF) *% (0x100 - 100)
  eights = fours -% ((fours >> 16) & 0x0000_FFFF_0000_FFFF) *% (0x1_0000 - 10_000)
  proof steps_join_digits(word, twos, fours, eights)
  eights -% (eights >> 32) *% (0x1_0000_0000 - 100_000_000)
}

const four_digits: List<u16> = List.filled_by(10_000, n => {
  u16(n / 1000 * 0x1000 + n / 100 % 10 * 0x100 + n / 10 % 10 * 0x10 + n % 10)
})

// Returns the word of a number's digits.
pub inline fn from_number(number: Limb) -> u64 {
  claim is_decimal(result) and decimal(result) == number

  proof join(eight_digits(u32(number / 100_000_000)), eight_digits(u32(number % 100_000_000)), 8)
  (eight_digits(u32(number / 100_000_000)) << 32) | eight_digits(u32(number % 100_000_000))
}

inline fn eight_digits(number: u32) -> u64 {
  proved require number < 100_000_000
  claim result < 1 << 32 and is_decimal(result) and decimal(result) == number

  proof {
    table_entry(number / 10_000)
    table_entry(number % 10_000)
    join(four_digits[number / 10_000], four_digits[number % 10_000], 4)
  }

  (u64(four_digits[number / 10_000]) << 16) | u64(four_digits[number % 10_000])
}
