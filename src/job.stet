// What's to be done to each record, and how its decimal points line up.

import ./field { Field }
import ./problem { Problem }

pub data Operands { left: Field, right: Field }

// A calculation, with the fields that it reads.
pub type Operation =
  // left + right
  | add(Operands)
  // left * right
  | multiply(Operands)
  // left / right
  | divide(Operands)
  // The same number, with the destination's digits and decimal places.
  | rescale(Field)

pub data Job { operation: Operation, destination: Field, rounding: Round }

// Whether each field that it reads is inside the record.
pub fn Operation.fits_in(self, record_size: Int) -> Bool {
  match self {
    :add(both) | :multiply(both) | :divide(both) =>
      both.left.fits_in(record_size) and both.right.fits_in(record_size)
    :rescale(source) => source.fits_in(record_size)
  }
}

pub spec fn Operation.has_numbers_in(self, record: [u8]) -> Bool {
  match self {
    :add(both) | :multiply(both) | :divide(both) =>
      both.left.is_number_in(record) and both.right.is_number_in(record)
    :rescale(source) => source.is_number_in(record)
  }
}

// Whether this is the first thing that's wrong with the operands in this record.
pub spec fn Operation.has_problem(self, record: [u8], problem: Problem) -> Bool {
  match self {
    :add(both) | :multiply(both) | :divide(both) => (if both.left.is_number_in(record) {
      both.right
    } else {
      both.left
    }).has_problem(record, problem)
    :rescale(source) => source.has_problem(record, problem)
  }
}

pub inline fn Operation.validate(self, record: [u8]) fails Problem {
  require @fits_in(record.size)
  claim succeeds == @has_numbers_in(record)
  claim if fails problem { @has_problem(record, problem) }

  match self {
    :add(both) | :multiply(both) | :divide(both) => {
      both.left.validate(record)
      both.right.validate(record)
    }
    :rescale(source) => source.validate(record)
  }
}

// Turns a job into one on whole numbers. Each operand's digits get some zeros after them, and the
// answer's last `extra_places` digits are then rounded off.
pub data Alignment { left_zeros: Size, right_zeros: Size = 0, extra_places: Size = 0 }

pub fn Job.alignment(self) -> Alignment {
  places = Int(@destination.scale)
  match @operation {
    :add(Operands { left, right }) => {
      // Each gap is measured from the middle one of the three decimal points.
      all_digits = left.digits + right.digits + @destination.digits
      middle = places.clamp(min(left.scale, right.scale), max(left.scale, right.scale))
      left_places = limit_gap(left.scale - middle, all_digits)
      right_places = limit_gap(right.scale - middle, all_digits)
      kept_places = limit_gap(places - middle, all_digits)
      finest = max(max(left_places, right_places), kept_places)
      Alignment {
        left_zeros: finest - left_places,
        right_zeros: finest - right_places,
        extra_places: finest - kept_places,
      }
    }
    :multiply(Operands { left, right }) => {
      all_digits = left.digits + right.digits + @destination.digits
      shift = limit_gap(places - left.scale - right.scale, all_digits)
      Alignment { left_zeros: max(shift, 0), extra_places: max(-shift, 0) }
    }
    :divide(Operands { left, right }) => {
      all_digits = left.digits + right.digits + @destination.digits
      shift = limit_gap(places - left.scale + right.scale, all_digits)
      Alignment { left_zeros: max(shift, 0), right_zeros: max(-shift, 0) }
    }
    :rescale(source) => {
      shift = limit_gap(places - source.scale, source.digits + @destination.digits)
      Alignment { left_zeros: max(shift, 0), extra_places: max(-shift, 0) }
    }
  }
}

// Once two decimal points are further apart than all of a job's digits can span, the higher number
// either overflows or leaves the lower one only to tip the rounding. A wider gap would change
// nothing, so it's narrowed. That makes time and memory depend on the digits, and not on the
// scales.
fn limit_gap(gap: Int, all_digits: Int) -> Int { gap.clamp(-all_digits - 2, all_digits + 2) }
