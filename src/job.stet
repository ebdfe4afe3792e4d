// What's to be done to each record, and how its decimal points line up.

import ./field { Field }
import ./problem { Problem }

// A calculation, with the fields that it reads.
pub type Operation =
  // The same number, with the destination's digits and decimal places.
  | rescale(Field)

pub data Job { operation: Operation, destination: Field, rounding: Round }

// Whether each field that it reads is inside the record.
pub fn Operation.fits_in(self, record_size: Int) -> Bool {
  match self {
    :rescale(source) => source.fits_in(record_size)
  }
}

pub spec fn Operation.has_numbers_in(self, record: [u8]) -> Bool {
  match self {
    :rescale(source) => source.is_number_in(record)
  }
}

pub inline fn Operation.validate(self, record: [u8]) fails Problem {
  require @fits_in(record.size)
  claim succeeds == @has_numbers_in(record)

  match self {
    :rescale(source) => source.validate(record)
  }
}

// Turns a job into one on whole numbers. Each operand's digits get some zeros after them, and the
// answer's last `extra_places` digits are then rounded off.
pub data Alignment { left_zeros: Size, right_zeros: Size = 0, extra_places: Size = 0 }

pub fn Job.alignment(self) -> Alignment {
  places = Int(@destination.scale)
  match @operation {
    :rescale(source) => {
      shift = limit_gap(places - source.scale, source.digits + @destination.digits)
      Alignment { left_zeros: max(shift, 0), extra_places: max(-shift, 0) }
    }
  }
}

// Once two decimal points are further apart than all of a job's digits can span, the higher number
// either overflows or leaves the lower one only to tip the rounding. A wider gap would change
// nothing, so it's narrowed. That makes time and memory depend on the digits, and not on the
// scales.
fn limit_gap(gap: Int, all_digits: Int) -> Int { gap.clamp(-all_digits - 2, all_digits + 2) }
