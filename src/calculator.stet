// Works out one record's result, for fields of any length.

import ./bcd { digits_per_word }
import ./job { Job, Operands }
import ./natural { Natural }
import ./problem { Problem }
import ./rounding { Fraction, rounds_away }

// The numbers are scratch space, kept so that a batch doesn't allocate for each record.
pub type Calculator {
  left_zeros: Size,
  right_zeros: Size,
  dropped_limbs: Size,
  left: Natural = Natural {},
  right: Natural = Natural {},
  answer: Natural = Natural {},
}

pub fn Calculator.new(job: Job) -> Calculator {
  // With a few more zeros, the places to round off are whole limbs, and need no division.
  alignment = job.alignment()
  dropped_limbs = alignment.extra_places.ceil_div(digits_per_word)
  padding = dropped_limbs * digits_per_word - alignment.extra_places
  Calculator {
    left_zeros: alignment.left_zeros + padding,
    right_zeros: alignment.right_zeros + padding,
    dropped_limbs,
  }
}

// Puts the destination's new bytes in `output`. The job has to be the one that `new` was given.
pub fn Calculator.run(edit self, job: Job, record: [u8], edit output: [u8]) fails Problem {
  require job.operation.fits_in(record.size)
  proved require job.destination.digits >= 1
  claim if succeeds { job.operation.has_numbers_in(record) }

  job.operation.validate(record)
  (is_negative, fraction) = @set_truncated_answer(job, record)
  if rounds_away(job.rounding, fraction, is_negative, @answer.is_odd()) { @answer.increment() }
  job.destination.write(@answer, is_negative, edit output)
}

// Sets `answer` to the exact magnitude, cut down to the destination's last place. Returns whether
// the exact answer is negative, and what was cut off.
inline fn Calculator.set_truncated_answer(edit self, job: Job, record: [u8]) -> (Bool, Fraction)
    fails Problem {
  match job.operation {
    :add(Operands { left, right }) => {
      left.read(record, @left_zeros, edit @answer)
      right.read(record, @right_zeros, edit @right)
      var is_negative = left.is_negative_in(record)
      if is_negative == right.is_negative_in(record) {
        @answer.add(@right)
      } else {
        if @answer.is_below(@right) {
          swap(edit @answer, edit @right)
          is_negative = not is_negative
        }

        @answer.subtract(@right)
      }

      (is_negative, @answer.drop_limbs(@dropped_limbs))
    }
    :multiply(Operands { left, right }) => {
      left.read(record, @left_zeros, edit @left)
      right.read(record, 0, edit @right)
      @answer.set_to_product(@left, @right)
      is_negative = left.is_negative_in(record) != right.is_negative_in(record)
      (is_negative, @answer.drop_limbs(@dropped_limbs))
    }
    :divide(Operands { left, right }) => {
      left.read(record, @left_zeros, edit @left)
      right.read(record, @right_zeros, edit @right)
      if @right.is_zero() { fail :division_by_zero }
      @left.divide(edit @right, edit @answer)
      is_negative = left.is_negative_in(record) != right.is_negative_in(record)
      (is_negative, @left.into_fraction_of(@right))
    }
    :rescale(source) => {
      source.read(record, @left_zeros, edit @answer)
      (source.is_negative_in(record), @answer.drop_limbs(@dropped_limbs))
    }
  }
}
