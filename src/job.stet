// What's to be done to each record, and how its decimal points line up.

part proofs/job

import ./field { Field }
import ./problem { Problem }
import ./rounding { Rational, with_sign }

pub data Operands { left: Field, right: Field }

// A calculation that the caller has chosen, with the fields that it reads. See request.stet.
pub type Operation = add(Operands) | multiply(Operands) | divide(Operands) | rescale(Field)

pub data Job { operation: Operation, destination: Field, rounding: Round }

// Whether each field that it reads is inside the record.
pub spec fn Operation.is_inside(self, record_size: Int) -> Bool {
  match self {
    :add(both) | :multiply(both) | :divide(both) =>
      both.left.is_inside(record_size) and both.right.is_inside(record_size)
    :rescale(source) => source.is_inside(record_size)
  }
}

pub fn Operation.fits_in(self, record_size: Int) -> Bool {
  claim result == @is_inside(record_size)

  match self {
    :add(both) | :multiply(both) | :divide(both) =>
      both.left.fits_in(record_size) and both.right.fits_in(record_size)
    :rescale(source) => source.fits_in(record_size)
  }
}

pub spec fn Operation.has_numbers_in(self, record: [u8]) -> Bool {
  match self {
    :add(both) | :multiply(both) | :divide(both) =>
      both.left.is_number_in(record) and both.right.is_number_in(record)
    :rescale(source) => source.is_number_in(record)
  }
}

// Whether this is the first thing that's wrong with the operands in this record.
pub spec fn Operation.has_problem(self, record: [u8], problem: Problem) -> Bool {
  culprit = match self {
    :add(both) | :multiply(both) | :divide(both) => if both.left.is_number_in(record) {
      both.right
    } else {
      both.left
    }
    :rescale(source) => source
  }

  culprit.has_problem(record, problem)
}

pub inline fn Operation.validate(self, record: [u8]) fails Problem {
  require @fits_in(record.size)
  claim succeeds == @has_numbers_in(record)
  claim if fails problem { @has_problem(record, problem) }

  match self {
    :add(both) | :multiply(both) | :divide(both) => {
      both.left.validate(record)
      both.right.validate(record)
    }
    :rescale(source) => source.validate(record)
  }
}

// The operands of one record, each in units of its own last decimal place.
pub spec data Units { left: Int, right: Int }

pub spec fn Operation.units_in(self, record: [u8]) -> Units {
  match self {
    :add(both) | :multiply(both) | :divide(both) => Units {
      left: both.left.units_in(record),
      right: both.right.units_in(record),
    }
    :rescale(source) => Units { left: source.units_in(record), right: 0 }
  }
}

// The answer of school arithmetic on fractions, with nothing rounded or left out.
pub spec fn Operation.exact_answer(self, units: Units) -> Rational {
  match self {
    :add(both) => both.left.exact_value(units.left).plus(both.right.exact_value(units.right))
    :multiply(both) => both.left.exact_value(units.left).times(both.right.exact_value(units.right))
    :divide(both) => both.left.exact_value(units.left).over(both.right.exact_value(units.right))
    :rescale(source) => source.exact_value(units.left)
  }
}

pub spec fn Operation.divides_by_zero(self, units: Units) -> Bool {
  self is :divide(_) and units.right == 0
}

// The exact answer, rounded once, in units of the destination's last decimal place.
pub spec fn Job.answer(self, units: Units) -> Int {
  opaque

  @operation.exact_answer(units).shifted(@destination.scale).rounded(@rounding)
}

pub spec fn Job.answer_in(self, record: [u8]) -> Int { @answer(@operation.units_in(record)) }

// Whether the record can be given a result.
pub spec fn Job.accepts(self, record: [u8]) -> Bool {
  @operation.has_numbers_in(record)
    and not @operation.divides_by_zero(@operation.units_in(record))
    and @destination.misfit(@answer_in(record)) is none
}

// Whether this is the first reason why it can't.
pub spec fn Job.has_problem(self, record: [u8], problem: Problem) -> Bool {
  if not @operation.has_numbers_in(record) { return @operation.has_problem(record, problem) }
  if @operation.divides_by_zero(@operation.units_in(record)) { return problem == :division_by_zero }
  @destination.misfit(@answer_in(record)) == problem
}

// The harm that mustn't be done, whatever the rule. Nobody gains or loses a whole unit of the last
// place, so no leading digit is lost and an exact answer is left alone. No debt becomes a credit,
// and no credit a debt.
pub proof fn keeps_the_amount(job: Job, before: [u8], after: [u8]) {
  require job.accepts(before), job.destination.holds(after, job.answer_in(before))

  spec exact =
    job.operation.exact_answer(job.operation.units_in(before)).shifted(job.destination.scale)
  spec written = job.destination.units_in(after)
  claim -exact.bottom < written * exact.bottom - exact.top < exact.bottom
  claim written == 0 or written.sign() == exact.top.sign()

  // A rule that rounds to the nearest is never out by more than half a unit.
  claim if job.rounding is :half_up | :half_down | :half_even {
    2 * (written * exact.bottom - exact.top).abs() <= exact.bottom
  }

  magnitude = exact.top.abs()
  rounding.follows_each_rule(
    job.rounding,
    exact.top < 0,
    magnitude / exact.bottom,
    magnitude % exact.bottom,
    exact.bottom,
  )
}

// Turns a job into one on whole numbers. Each operand's digits get some zeros after them, and the
// answer's last `extra_places` digits are then rounded off.
pub data Alignment { left_zeros: Size, right_zeros: Size = 0, extra_places: Size = 0 }

// The answer of the job on whole numbers, in units of the destination's last decimal place.
pub spec fn Alignment.answer(self, operation: Operation, units: Units) -> Rational {
  left = units.left * pow10(@left_zeros)
  right = units.right * pow10(@right_zeros)
  match operation {
    :add(_) => Rational { top: left + right, bottom: pow10(@extra_places) }
    :multiply(_) => Rational { top: left * units.right, bottom: pow10(@extra_places) }
    :divide(_) => Rational { top: with_sign(right < 0, left), bottom: right.abs() }
    :rescale(_) => Rational { top: left, bottom: pow10(@extra_places) }
  }
}

// Whether it gives the job's own answer for all operands that the fields can hold, or else one that
// overflows as that does.
pub spec fn Alignment.suits(self, job: Job) -> Bool {
  opaque

  (job.operation is not :multiply(_) or @right_zeros == 0)
    and (job.operation is not :divide(_) or @extra_places == 0)
    and every units: Units {
      if job.operation.can_hold(units) and not job.operation.divides_by_zero(units) {
        are_alike(
          @answer(job.operation, units).rounded(job.rounding),
          job.answer(units),
          pow10(job.destination.digits),
        )
      }
    }
}

pub spec fn Operation.can_hold(self, units: Units) -> Bool {
  match self {
    :add(both) | :multiply(both) | :divide(both) =>
      units.left.abs() < pow10(both.left.digits) and units.right.abs() < pow10(both.right.digits)
    :rescale(source) => units.left.abs() < pow10(source.digits)
  }
}

pub spec fn are_alike(a: Int, b: Int, limit: Int) -> Bool {
  a == b or (a.abs() >= limit and b.abs() >= limit)
}

// Whether a record that's small enough to be in memory could have all of its fields.
pub spec fn Job.is_possible(self) -> Bool {
  @operation.is_inside(1 << 56) and @destination.is_inside(1 << 56)
}

pub fn Job.alignment(self) -> Alignment {
  proved require @is_possible()
  claim result.suits(self) by {
    prove every units: Units {
      if @operation.can_hold(units) and not @operation.divides_by_zero(units) {
        are_alike(
          result.answer(@operation, units).rounded(@rounding),
          @answer(units),
          pow10(@destination.digits),
        )
      }
    } by {
      narrowing_is_harmless(self, result, units)
    }
  }

  places = Int(@destination.scale)
  match @operation {
    :add(Operands { left, right }) => {
      // Each gap is measured from the middle one of the three decimal points.
      all_digits = left.digits + right.digits + @destination.digits
      middle = places.clamp(min(left.scale, right.scale), max(left.scale, right.scale))
      left_places = limit_gap(left.scale - middle, all_digits)
      right_places = limit_gap(right.scale - middle, all_digits)
      kept_places = limit_gap(places - middle, all_digits)
      finest = max(max(left_places, right_places), kept_places)
      Alignment {
        left_zeros: finest - left_places,
        right_zeros: finest - right_places,
        extra_places: finest - kept_places,
      }
    }
    :multiply(Operands { left, right }) => {
      all_digits = left.digits + right.digits + @destination.digits
      shift = limit_gap(places - left.scale - right.scale, all_digits)
      Alignment { left_zeros: max(shift, 0), extra_places: max(-shift, 0) }
    }
    :divide(Operands { left, right }) => {
      all_digits = left.digits + right.digits + @destination.digits
      shift = limit_gap(places - left.scale + right.scale, all_digits)
      Alignment { left_zeros: max(shift, 0), right_zeros: max(-shift, 0) }
    }
    :rescale(source) => {
      shift = limit_gap(places - source.scale, source.digits + @destination.digits)
      Alignment { left_zeros: max(shift, 0), extra_places: max(-shift, 0) }
    }
  }
}

// Once two decimal points are further apart than all of a job's digits can span, the higher number
// either overflows or leaves the lower one only to tip the rounding. A wider gap would change
// nothing, so it's narrowed. That makes time and memory depend on the digits, and not on the
// scales. `Job.alignment` claims that no answer changes, and proofs/job.stet has the reasons.
fn limit_gap(gap: Int, all_digits: Int) -> Int { gap.clamp(-all_digits - 2, all_digits + 2) }
