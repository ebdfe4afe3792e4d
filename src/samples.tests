// Makes jobs and records that favor the hard cases: ties, long carries, and results that only just
// fit.

import random { Rng }
import ./field { Field, Signedness }
import ./job { Job, Operands, Operation }
import ./model

// Returns a job, and the size of its records. The destination may overlap the operands.
pub fn any_job(edit rng: Rng) -> (Job, Int) {
  longest = [3, 9, 18, 31, 40, 70][rng.below(6)]
  left = any_field(edit rng, rng.below(3), longest)
  right = any_field(edit rng, left.offset + left.size() + rng.below(2), longest)
  end = right.offset + right.size()
  destination = any_field(edit rng, rng.below(end + 2), longest * (1 + rng.below(2)))
  both = Operands { left, right }
  operations: List<Operation> = [:add(both), :multiply(both), :divide(both), :rescale(left)]
  operation = operations[rng.below(operations.size)]
  job = Job { operation, destination, rounding: Round.all[rng.below(Round.all.size)] }
  (job, max(end, destination.offset + destination.size()) + rng.below(3))
}

fn any_field(edit rng: Rng, offset: Int, longest: Int) -> Field {
  digits = if rng.below(3) == 0 { longest } else { 1 + rng.below(longest) }
  scale = match rng.below(8) {
    0 => rng.below(8 * longest) - 4 * longest
    1 | 2 | 3 => rng.below(digits + 1)
    else => rng.below(4)
  }

  signedness: Signedness = if rng.below(8) == 0 { :unsigned } else { :signed }
  Field { offset, digits, scale: i32(scale), signedness }
}

// Returns a record whose operands are valid, and whose other bytes are anything.
pub fn any_record(edit rng: Rng, job: Job, size: Int) -> List<u8> {
  var record = List.filled_by(size, _ => u8(rng.below(256)))
  fields: List<Field> = match job.operation {
    :add(both) | :multiply(both) | :divide(both) => [both.left, both.right]
    :rescale(source) => [source]
  }

  for field in fields {
    signs = if field.signedness == :signed { "abccddef" } else { "acef" }
    hex = "{any_digits(edit rng, field.digits)}{Char(signs[rng.below(signs.size)])}"
    bytes = model.bytes_of(hex.pad_start(2 * field.size(), '0'))
    record[field.offset..field.offset + bytes.size].copy_from(bytes)
  }

  record
}

pub fn any_constant(edit rng: Rng, longest: Int) -> Text {
  sign = if rng.below(3) == 0 { "-" } else { "" }
  whole = any_digits(edit rng, longest).pad_start(1, '0')
  decimals = any_digits(edit rng, longest)
  if decimals.is_empty() { "{sign}{whole}" } else { "{sign}{whole}.{decimals}" }
}

fn any_digits(edit rng: Rng, longest: Int) -> Text {
  size = if rng.below(3) == 0 { longest } else { rng.below(longest + 1) }
  var digits = ""
  while digits.size < size {
    match rng.below(6) {
      0 => digits.add("9".repeat(1 + rng.below(size)))
      1 => digits.add("5{"0".repeat(rng.below(size))}")
      2 => digits.add("{1 + rng.below(4)}{"0".repeat(rng.below(size))}")
      else => digits.add("{rng.below(1_000_000)}")
    }
  }

  digits[..size]
}
