// Makes jobs, steps and records that favor the hard cases: ties, long carries, and results that
// only just fit.

import random { Rng }
import ./field { Field, Signedness }
import ./formula { Term }
import ./job { Job, Operands, Operation }
import ./model
import ./request
import ./step { Step }
import ./total { Total }

// Returns a job, and the size of its records. The destination may overlap the operands.
pub fn any_job(edit rng: Rng) -> (Job, Int) {
  longest = [3, 9, 18, 31, 40, 70][rng.below(6)]
  left = any_field(edit rng, rng.below(3), longest)
  right = any_field(edit rng, left.offset + left.size() + rng.below(2), longest)
  end = right.offset + right.size()
  destination = any_field(edit rng, rng.below(end + 2), longest * (1 + rng.below(2)))
  both = Operands { left, right }
  operations: List<Operation> = [:add(both), :multiply(both), :divide(both), :rescale(left)]
  operation = operations[rng.below(operations.size)]
  job = Job { operation, destination, rounding: Round.all[rng.below(Round.all.size)] }
  (job, max(end, destination.offset + destination.size()) + rng.below(3))
}

fn any_field(edit rng: Rng, offset: Int, longest: Int) -> Field {
  digits = if rng.below(3) == 0 { longest } else { 1 + rng.below(longest) }
  scale = match rng.below(8) {
    0 => rng.below(8 * longest) - 4 * longest
    1 | 2 | 3 => rng.below(digits + 1)
    else => rng.below(4)
  }

  signedness: Signedness = if rng.below(8) == 0 { :unsigned } else { :signed }
  Field { offset, digits, scale: i32(scale), signedness }
}

// Returns a record whose operands are valid, and whose other bytes are anything.
pub fn any_record(edit rng: Rng, job: Job, size: Int) -> List<u8> {
  fields: List<Field> = match job.operation {
    :add(both) | :multiply(both) | :divide(both) => [both.left, both.right]
    :rescale(source) => [source]
  }

  record_with(edit rng, fields, size)
}

fn record_with(edit rng: Rng, fields: [Field], size: Int) -> List<u8> {
  var record = List.filled_by(size, _ => u8(rng.below(256)))
  for field in fields {
    signs = if field.signedness == :signed { "abccddef" } else { "acef" }
    hex = "{any_digits(edit rng, field.digits)}{Char(signs[rng.below(signs.size)])}"
    bytes = model.bytes_of(hex.pad_start(2 * field.size(), '0'))
    record[field.offset..field.offset + bytes.size].copy_from(bytes)
  }

  record
}

// What the steps of a posting are made from.
pub data Ingredients { fields: List<Field>, constants: List<Text>, record_size: Int }

pub fn any_ingredients(edit rng: Rng) -> Ingredients {
  longest = [1, 3, 9, 18, 40][rng.below(5)]
  var fields = List<Field>(), end = 0
  for _ in 0..4 {
    field = any_field(edit rng, end + rng.below(2), longest * (1 + rng.below(3)))
    fields.push(field)
    end = field.offset + field.size()
  }

  Ingredients {
    fields,
    constants: List.filled_by(3, _ => any_constant(edit rng, longest)),
    record_size: end + rng.below(3),
  }
}

// Now and then, a byte is damaged.
pub fn Ingredients.any_record(self, edit rng: Rng) -> List<u8> {
  var record = record_with(edit rng, @fields, @record_size)
  if rng.below(6) == 0 { record[rng.below(@record_size)] = u8(rng.below(256)) }
  record
}

// Now and then, it's moved so that it overlaps the others.
pub fn Ingredients.any_field(self, edit rng: Rng) -> Field {
  field = @fields[rng.below(@fields.size)]
  if rng.below(12) > 0 { return field }
  Field { ..field, offset: rng.below(@record_size - field.size() + 1) }
}

pub fn Ingredients.any_formula(self, edit rng: Rng) -> List<Term> {
  var terms = List<Term>(), operands_left = 1 + rng.below(6), depth = 0
  while operands_left > 0 or depth > 1 {
    if depth > 1 and (operands_left == 0 or rng.below(2) == 0) {
      terms.push([Term.add, :subtract, :multiply, :divide][rng.below(4)])
      depth -= 1
    } else {
      text = @constants[rng.below(@constants.size)]
      terms.push(if rng.below(3) == 0 { :constant(text) } else { :field(@any_field(edit rng)) })
      operands_left -= 1
      depth += 1
    }
  }

  terms
}

pub fn Ingredients.any_formulas(self, edit rng: Rng, most: Int) -> List<List<Term>> {
  List.filled_by(1 + rng.below(most), _ => @any_formula(edit rng))
}

pub fn Ingredients.any_step(self, edit rng: Rng, terms: [Term]) -> Step {
  Step {
    formula: terms,
    destination: @any_field(edit rng),
    rounding: request.Round.all[1 + rng.below(Round.all.size)],
  }
}

// Returns a step for each formula. They only borrow the formulas, so the caller has to keep those.
pub fn Ingredients.any_steps(self, edit rng: Rng, formulas: [List<Term>]) -> List<Step> {
  var steps = List<Step>()
  for terms in formulas { steps.push(@any_step(edit rng, terms)) }
  steps
}

// Returns a total of one of the steps, and its buffer. Now and then, a byte is damaged.
pub fn any_total(edit rng: Rng, steps: [Step]) -> (Total, List<u8>) {
  step = rng.below(steps.size)
  destination = steps[step].destination
  field = Field {
    ..any_field(edit rng, rng.below(3), destination.digits + rng.below(20)),
    scale: destination.scale,
  }

  var buffer = record_with(edit rng, [field], field.offset + field.size() + rng.below(3))
  if rng.below(10) == 0 { buffer[rng.below(buffer.size)] = u8(rng.below(256)) }
  (Total { step, field }, buffer)
}

pub fn any_constant(edit rng: Rng, longest: Int) -> Text {
  sign = if rng.below(3) == 0 { "-" } else { "" }
  whole = any_digits(edit rng, longest).pad_start(1, '0')
  decimals = any_digits(edit rng, longest)
  if decimals.is_empty() { "{sign}{whole}" } else { "{sign}{whole}.{decimals}" }
}

fn any_digits(edit rng: Rng, longest: Int) -> Text {
  size = if rng.below(3) == 0 { longest } else { rng.below(longest + 1) }
  var digits = ""
  while digits.size < size {
    match rng.below(6) {
      0 => digits.add("9".repeat(1 + rng.below(size)))
      1 => digits.add("5{"0".repeat(rng.below(size))}")
      2 => digits.add("{1 + rng.below(4)}{"0".repeat(rng.below(size))}")
      else => digits.add("{rng.below(1_000_000)}")
    }
  }

  digits[..size]
}
