import codec
import random
import ./field { Field }
import ./job { Operation }
import ./model
import ./samples

// Lays out a number such as "-1.50" in a field that just holds it.
fn add_operand(edit record: List<u8>, number: Str) -> Field {
  (whole, fraction) = number.trim_prefix("-").cut('.')
  places = fraction else ""
  field = Field { offset: record.size, digits: whole.size + places.size, scale: i32(places.size) }
  hex = "{whole}{places}{if number.starts_with("-") { "d" } else { "c" }}"
  record.append(model.bytes_of(hex.pad_start(2 * field.size(), '0')))
  field
}

fn add_operands(edit record: List<u8>, left: Str, right: Str) -> Operands {
  Operands { left: add_operand(edit record, left), right: add_operand(edit record, right) }
}

// Returns the result in hexadecimal, or else the problem.
fn outcome(edit calculator: Calculator, job: Job, record: [u8]) -> Text {
  var output = List.filled(job.destination.size(), u8(0xEE))
  calculator.run(job, record, edit output) catch e { return "{e}" }
  codec.hex(output)
}

fn expected_outcome(job: Job, record: [u8]) -> Text {
  codec.hex(model.result_for(job, record)) catch e { "{e}" }
}

fn calculate(sum: Str, digits: Int, scale: i32, rounding: Round) -> Text {
  var record = List<u8>()
  operation: Operation = match sum.words().list() {
    [left, "+", right] => :add(add_operands(edit record, left, right))
    [left, "*", right] => :multiply(add_operands(edit record, left, right))
    [left, "/", right] => :divide(add_operands(edit record, left, right))
    [number] => :rescale(add_operand(edit record, number))
    else => panic("not a sum")
  }

  job = Job { operation, destination: Field { offset: 0, digits, scale }, rounding }
  var calculator = Calculator.new(job)
  outcome(edit calculator, job, record)
}

const overflow = "the result has too many digits for its field"

test "rescaling" {
  expect calculate("1.5", 5, 3, :down) == "01500c"
  expect calculate("-2.345", 3, 2, :half_even) == "234d"
  expect calculate("-2.345000000000000000000000000000000001", 3, 2, :half_even) == "235d"
  expect calculate("1500", 1, -3, :half_up) == "2c"
  expect calculate("-0.004", 3, 2, :half_up) == "000c"

  // Rounding one place at a time would give 3.
  expect calculate("2.4449", 1, 0, :half_up) == "2c"

  // It's the rounded result that has to fit.
  expect calculate("9.995", 3, 2, :half_down) == "999c"
  expect calculate("9.995", 3, 2, :half_up) == overflow
}

test "adding" {
  expect calculate("1.5 + 0.025", 5, 3, :down) == "01525c"
  expect calculate("1.5 + -2.25", 3, 2, :down) == "075d"
  expect calculate("-7 + 7.00", 1, 0, :floor) == "0c"
  expect calculate("999 + 1", 3, 0, :down) == overflow

  // Rounding each operand first would give 0.
  expect calculate("0.4 + 0.4", 1, 0, :half_up) == "1c"

  // The operands needn't fit the destination.
  nines = "9".repeat(40)
  expect calculate("{nines}9 + -{nines}2", 1, 0, :down) == "7c"
  expect calculate("{nines} + 1", 41, 0, :down) == "1{"0".repeat(40)}c"
}

test "multiplying" {
  expect calculate("1000.00 * 0.04125", 5, 2, :down) == "04125c"
  expect calculate("-0.5 * 0.05", 3, 2, :half_even) == "002d"
  expect calculate("-0.5 * -0.07", 3, 2, :half_even) == "004c"
  expect calculate("-5 * 0", 1, 0, :floor) == "0c"

  nines = "9".repeat(31)
  expect calculate("{nines} * {nines}", 62, 0, :down) == "0{"9".repeat(30)}8{"0".repeat(30)}1c"
  expect calculate("{nines} * {nines}", 61, 0, :down) == overflow
  expect calculate("0.{nines} * 0.{nines}", 3, 2, :down) == "099c"
}

test "dividing" {
  expect calculate("2 / 3", 41, 40, :half_up) == "0{"6".repeat(39)}7c"
  expect calculate("-1 / 8", 3, 2, :half_even) == "012d"
  expect calculate("1 / -0.001", 5, 0, :up) == "01000d"
  expect calculate("1 / 0.001", 3, 0, :down) == overflow
  expect calculate("1 / -0.00", 3, 0, :down) == "division by zero"
  expect calculate("0 / 0", 3, 0, :down) == "division by zero"

  // A tie, and the nearest misses on each side, with a divisor of several limbs.
  zeros = "0".repeat(40)
  expect calculate("5{zeros}5 / 2{zeros}2", 1, 0, :half_down) == "2c"
  expect calculate("5{zeros}5 / 2{zeros}2", 1, 0, :half_up) == "3c"
  expect calculate("5{zeros}6 / 2{zeros}2", 1, 0, :half_down) == "3c"
  expect calculate("5{zeros}4 / 2{zeros}2", 1, 0, :half_up) == "2c"
}

// These gaps are on both sides of the width at which they're narrowed.
test "a sum's decimal points can be any distance apart" {
  for (left, right) in [("9", "9"), ("1", "-9"), ("-9", "1"), ("5", "-5"), ("0", "-1")] {
    var record = List<u8>()
    both = add_operands(edit record, left, right)
    for left_scale in -12..=12 {
      for right_scale in -12..=12 {
        operation = Operation.add(Operands {
          left: Field { ..both.left, scale: i32(left_scale) },
          right: Field { ..both.right, scale: i32(right_scale) },
        })

        for rounding in [Round.up, :half_down] {
          job = Job { operation, destination: Field { offset: 0, digits: 1, scale: 0 }, rounding }
          var calculator = Calculator.new(job)
          expect outcome(edit calculator, job, record) == expected_outcome(job, record)
        }
      }
    }
  }
}

test "the calculator refuses bad data itself" {
  field = Field { offset: 0, digits: 3, scale: 2 }
  job = Job { operation: :rescale(field), destination: Field { ..field, scale: 0 }, rounding: :up }
  var calculator = Calculator.new(job)
  expect outcome(edit calculator, job, [0xFF, 0xFC]) == "bad digit at offset 0"
}

test "the furthest scales cost nothing" {
  expect calculate("1", 3, i32.max_value(), :up) == overflow
  expect calculate("0", 3, i32.max_value(), :up) == "000c"
  expect calculate("-999", 3, i32.min_value(), :floor) == "001d"
  expect calculate("-999", 3, i32.min_value(), :half_up) == "000c"
}

test "every result agrees with the model" (seed: Int) {
  var rng = random.new(seed)
  for _ in 0..10 {
    (job, size) = samples.any_job(edit rng)
    var calculator = Calculator.new(job)
    for _ in 0..10 {
      record = samples.any_record(edit rng, job, size)
      expect outcome(edit calculator, job, record) == expected_outcome(job, record)
    }
  }
}
