test from_number {
  0                     => 0
  1_234_567_890_123_456 => 0x1234_5678_9012_3456
  9_999_999_999_999_999 => 0x9999_9999_9999_9999
}

test "a word printed in hexadecimal is its number printed in decimal" (number: Limb) {
  word = from_number(number)
  expect word.hex(16) == number.zero_pad(16)
  expect to_number(word) == number
}

// The groups don't affect each other, so this reaches every value that a step can see.
test "every group of four digits, in every position" {
  for group in 0..10_000 {
    for place in 0..16 by 4 {
      number = u64(group) * u64(10).pow(place)
      word = from_number(number)
      expect word.hex(16) == number.zero_pad(16) and to_number(word) == number
    }
  }
}

test "only 0 to 9 are digits, in every position" {
  for place in 0..16 {
    for half in 0..16 {
      expect (bad_digits(u64(half) << (4 * place)) == 0) == (half <= 9)
    }
  }
}
