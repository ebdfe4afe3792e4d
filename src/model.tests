// A slow, plain version of the calculation, for other tests to compare with. It spells numbers out
// as text, and leaves the arithmetic and the rounding to the package `big`.

import big { Integer }
import codec
import ./field { Field }
import ./formula { Term }
import ./job { Job }
import ./problem { Problem }
import ./step { Step }
import ./total { Total }

pub data Ratio { top: Integer, bottom: Integer }

fn power_of_ten(n: Int) -> Integer { Integer.from_int(10).pow(max(n, 0)) }

pub fn value_of(field: Field, record: [u8]) -> Ratio fails Problem {
  hex = codec.hex(record[field.offset..field.offset + field.digits / 2 + 1])
  digits = hex[..hex.size - 1]
  sign = hex[hex.size - 1..]
  if digits.size > field.digits and digits[0] != '0' { fail :bad_digit(field.offset) }
  for at, digit in digits.bytes {
    if not digit.is_digit() { fail :bad_digit(field.offset + at / 2) }
  }

  allowed = if field.signedness == :signed { "abcdef" } else { "acef" }
  if not allowed.contains(sign) { fail :bad_sign(field.offset + field.digits / 2) }

  magnitude = Integer.parse_decimal(digits) else panic("too long for the model")
  whole = if "bd".contains(sign) { magnitude.neg() } else { magnitude }
  Ratio { top: whole.mul(power_of_ten(-field.scale)), bottom: power_of_ten(field.scale) }
}

pub fn value_of_constant(text: [u8]) -> Ratio {
  top = Integer.parse_decimal(text.utf8_lossy().replace(".", "")) else panic("not a constant")
  Ratio { top, bottom: power_of_ten(text.size - 1 - text.find_or_end('.')) }
}

pub fn Ratio.plus(self, other: Ratio) -> Ratio {
  Ratio {
    top: @top.mul(other.bottom).add(other.top.mul(@bottom)),
    bottom: @bottom.mul(other.bottom),
  }
}

pub fn Ratio.minus(self, other: Ratio) -> Ratio { @plus(Ratio { ..other, top: other.top.neg() }) }

pub fn Ratio.times(self, other: Ratio) -> Ratio {
  Ratio { top: @top.mul(other.top), bottom: @bottom.mul(other.bottom) }
}

pub fn Ratio.over(self, other: Ratio) -> Ratio {
  Ratio { top: @top.mul(other.bottom), bottom: @bottom.mul(other.top) }
}

fn exact_answer(job: Job, record: [u8]) -> Ratio fails Problem {
  match job.operation {
    :add(both) => value_of(both.left, record).plus(value_of(both.right, record))
    :multiply(both) => value_of(both.left, record).times(value_of(both.right, record))
    :divide(both) => value_of(both.left, record).over(value_of(both.right, record))
    :rescale(source) => value_of(source, record)
  }
}

// Returns the bytes that the destination should get.
pub fn result_for(job: Job, record: [u8]) -> List<u8> fails Problem {
  rounded_bytes(exact_answer(job, record), job.destination, job.rounding)
}

pub fn rounded_bytes(exact: Ratio, field: Field, rule: Round) -> List<u8> fails Problem {
  top = exact.top.mul(power_of_ten(field.scale))
  bottom = exact.bottom.mul(power_of_ten(-field.scale))
  rounded = top.div_rounded(bottom, rule) else fail :division_by_zero

  digits = rounded.abs().decimal()
  if digits.size > field.digits { fail :overflow }
  if rounded.negative and field.signedness == :unsigned { fail :negative_result }
  sign = if field.signedness == :unsigned { "f" } else if rounded.negative { "d" } else { "c" }
  bytes_of("{digits}{sign}".pad_start(field.digits / 2 * 2 + 2, '0'))
}

// Returns the record as the step should leave it.
pub fn after_step(step: Step, record: [u8]) -> List<u8> fails Problem {
  for term in step.formula {
    if term is :field(field) { _ = value_of(field, record) }
  }

  var end = step.formula.size
  exact = formula_ending_at(step.formula, edit end, record)
  rule = Round.from_name(step.rounding.name) else panic("the step has no rule")
  bytes = rounded_bytes(exact, step.destination, rule)
  concat([record[..step.destination.offset], bytes, record[step.destination.offset + bytes.size..]])
}

// Returns the lowest step that's the last to write some of its destination's bytes, but not all.
pub fn first_partly_overwritten(steps: [Step], record_size: Int) -> Int? {
  var writers = List.filled(record_size, -1)
  for at, step in steps {
    field = step.destination
    writers[field.offset..field.offset + field.digits / 2 + 1].fill(at)
  }

  for at, step in steps {
    if 0 < writers.count(writer => writer == at) < step.destination.digits / 2 + 1 { return at }
  }

  none
}

// Returns the total's buffer as a posting of these good records should leave it.
pub fn after_total(total: Total, buffer: [u8], steps: [Step], records: [List<u8>]) -> List<u8>
    fails Problem {
  field = total.field
  var sum = value_of(field, buffer)
  for before in records {
    var record = copy before
    for step in steps[..total.step + 1] { record = after_step(step, record) }

    // They have the same scale, and so the same bottom.
    sum.top = sum.top.add(value_of(steps[total.step].destination, record).top)
  }

  bytes = rounded_bytes(sum, field, :down)
  concat([buffer[..field.offset], bytes, buffer[field.offset + bytes.size..]])
}

// Reads the terms backward as a tree, and moves `end` to where that began.
fn formula_ending_at(terms: [Term], edit end: Int, record: [u8]) -> Ratio fails Problem {
  end -= 1
  term = terms[end]
  if term is :field(field) { return value_of(field, record) }
  if term is :constant(text) { return value_of_constant(text) }

  right = formula_ending_at(terms, edit end, record)
  left = formula_ending_at(terms, edit end, record)
  match term {
    :add => left.plus(right)
    :subtract => left.minus(right)
    :multiply => left.times(right)
    else => if right.top.is_zero() { fail :division_by_zero } else { left.over(right) }
  }
}

pub fn bytes_of(hex: Str) -> List<u8> { codec.from_hex(hex) else panic("not hexadecimal") }
