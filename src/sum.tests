import codec
import ./model { bytes_of }

const three_digits = Field { offset: 0, digits: 3, scale: 0 }
const unsigned = Field { ..three_digits, signedness: :unsigned }

// Each amount fills a signed field of its own.
fn sum_of(amounts: [Str], field: Field = three_digits) -> Text fails Problem {
  var sum = Sum {}
  for hex in amounts {
    sum.add(Field { offset: 0, digits: hex.size - 1, scale: 0 }, bytes_of(hex))
  }

  codec.hex(sum.into_bytes(field))
}

test "every sign code is read, and the usual ones are written" {
  expect sum_of(["1a", "2c", "3e", "4f"]) == "010c"
  expect sum_of(["1b", "2d", "1c"]) == "002d"
  expect sum_of(["5c"], unsigned) == "005f"
}

test "zero is never negative" {
  expect sum_of([]) == "000c"
  expect sum_of(["0d"]) == "000c"
  expect sum_of(["3d", "3c"], unsigned) == "000f"
}

test "a carry or a borrow can run through any number of digits" {
  digits = each(15, 17, 31, 33, 65)
  (nines, power) = ("9".repeat(digits), "01{"0".repeat(digits)}")
  field = Field { offset: 0, digits: digits + 1, scale: 0 }
  expect sum_of(["{nines}c", "1c"], field) == "{power}c"
  expect sum_of(["1c", "{power}d"], field) == "00{nines}d"
}

test "only the final sum has to fit" {
  expect sum_of(["999c", "999c", "999d"]) == "999c"
  expect sum_of(["999c", "1c"]) fails :overflow
  expect sum_of(["999d", "1d"], each(three_digits, unsigned)) fails :overflow
  expect sum_of(["2d", "3c"], unsigned) == "001f"
  expect sum_of(["3d", "2c"], unsigned) fails :negative_result
}
