import codec

fn problem_with(bytes: [u8], digits: Int, signedness: Signedness) -> Problem? {
  Field { offset: 2, digits, scale: 0, signedness }.validate(concat(["ab", bytes, "z"])) catch e {
    return e
  }

  none
}

test problem_with {
  [0x12, 0x3C], 3, :signed   => none
  [0x02, 0x3C], 2, :signed   => none
  [0x12, 0x3C], 2, :signed   => :bad_digit(2)
  [0x1A, 0x31], 3, :signed   => :bad_digit(2)
  [0x12, 0xA1], 3, :signed   => :bad_digit(3)
  [0x40, 0x40], 3, :signed   => :bad_sign(3)
  [0x00, 0x00], 3, :signed   => :bad_sign(3)
  [0x00, 0x0D], 3, :unsigned => :bad_sign(3)
}

test "the signs that each kind of field accepts" {
  halves = List.filled_by(16, n => u8(n))
  expect halves.filter(sign => problem_with([sign], 1, :signed) is none) == [10, 11, 12, 13, 14, 15]
  expect halves.filter(sign => problem_with([sign], 1, :unsigned) is none) == [10, 12, 14, 15]
}

test "a bad digit is found wherever it is, at each length" {
  for size in 1..=26 {
    for place in 0..2 * size - 1 {
      var bytes = List.filled(size, u8(0x99))
      bytes[size - 1] = 0x9C
      bytes[place / 2] += if place % 2 == 0 { 0x10 } else { 0x01 }
      expect problem_with(bytes, 2 * size - 1, :signed) == :bad_digit(2 + place / 2)
    }
  }
}

test "a field has to be wholly inside the record" {
  fits = [(0, 7), (1, 5), (3, 1), (0, 8), (1, 6), (4, 1), (-1, 1), (0, 0), (0, -1)].map(
    ((offset, digits)) => Field { offset, digits, scale: 0 }.fits_in(4)
  )

  expect fits == [true, true, true, false, false, false, false, false, false]
  expect not Field { offset: Int.max_value(), digits: Int.max_value(), scale: 0 }.fits_in(4)
}

fn natural(digits: Str) -> Natural {
  var number = Natural {}
  for step in 0..digits.size.ceil_div(16) {
    end = digits.size - 16 * step
    number.limbs.push(digits[max(end - 16, 0)..end].to_u64() else panic("not digits"))
  }

  number.trim()
  number
}

fn written(number: Str, digits: Int, signedness: Signedness) -> Text {
  field = Field { offset: 0, digits, scale: 0, signedness }
  var bytes = List.filled(field.size(), u8(0xEE))
  field.write(natural(number.trim_prefix("-")), number.starts_with("-"), edit bytes)
  codec.hex(bytes)
}

test written {
  "123", 3, :signed   => "123c"
  "-12", 4, :signed   => "00012d"
  "123", 3, :unsigned => "123f"
  "-0", 1, :signed    => "0c"
  "-0", 1, :unsigned  => "0f"
}

test "neither a leading digit nor a minus sign is dropped" {
  expect written("-1", 3, :unsigned) fails :negative_result
  for digits in 1..=50 {
    expect written("9".repeat(digits), digits, :signed) succeeds
    expect written("1" + "0".repeat(digits), digits, :signed) fails :overflow
    expect written("1" + "0".repeat(digits + 16), digits, :signed) fails :overflow
  }
}

test "fields of each length are written, and read back with any number of zeros" {
  for digits in 1..=50 {
    number = "9876543210123".repeat(4)[..digits]
    hex = written(number, digits, :signed)
    expect hex == "{number}c".pad_start(digits / 2 * 2 + 2, '0')

    record = codec.from_hex("ff{hex}ff") else panic("not hexadecimal")
    for zeros in 0..=33 {
      var magnitude = natural("77")
      Field { offset: 1, digits, scale: 0 }.read(record, zeros, edit magnitude)
      expect magnitude == natural("{number}{"0".repeat(zeros)}")
    }
  }
}
