// Works out one record's result, for fields of any length.

part proofs/calculator

import ./bcd { digits_per_word }
import ./job { Alignment, Job, Operands, aligned_answer_serves }
import ./natural { Natural }
import ./problem { Problem }
import ./rounding { Leftover, Rational, rounds_away, rounds_to, with_sign }

// The numbers are scratch space, kept so that a batch doesn't allocate for each record.
pub type Calculator {
  left_zeros: Size,
  right_zeros: Size,
  dropped_limbs: Size,
  alignment: ProofOnly<Alignment>,
  left: Natural = Natural {},
  right: Natural = Natural {},
  answer: Natural = Natural {},
}

// Whether its zeros are those of an alignment for this job, padded to whole limbs.
pub spec fn Calculator.is_for(self, job: Job) -> Bool {
  padding = @dropped_limbs * digits_per_word - @alignment.extra_places
  @alignment.suits(job)
    and 0 <= padding < digits_per_word
    and @left_zeros == @alignment.left_zeros + padding
    and @right_zeros == @alignment.right_zeros + padding
}

pub fn Calculator.new(job: Job) -> Calculator {
  proved require job.is_possible()
  claim result.is_for(job)

  // With a few more zeros, the places to round off are whole limbs, and need no division.
  alignment = job.alignment()
  dropped_limbs = alignment.extra_places.ceil_div(digits_per_word)
  padding = dropped_limbs * digits_per_word - alignment.extra_places
  Calculator {
    left_zeros: alignment.left_zeros + padding,
    right_zeros: alignment.right_zeros + padding,
    dropped_limbs,
    alignment: proof_only(alignment),
  }
}

// Puts the destination's new bytes in `output`.
pub fn Calculator.run(edit self, job: Job, record: [u8], edit output: [u8]) fails Problem {
  require job.operation.fits_in(record.size)
  proved require job.is_possible(), output.size == job.destination.size(), @is_for(job)
  claim succeeds == job.accepts(record)
  claim if succeeds { job.destination.is_spelled_by(output, job.answer_in(record)) }
  claim if fails problem { job.has_problem(record, problem) }

  job.operation.validate(record)
  proof aligned_answer_serves(job, @alignment, record)
  (is_negative, leftover) = @set_truncated_answer(job, record)
  if rounds_away(job.rounding, leftover, is_negative, @answer.is_odd()) { @answer.increment() }
  job.destination.write(@answer, is_negative, edit output)
}

// Sets `answer` to the exact magnitude, cut down to the destination's last place. Returns whether
// the exact answer is negative, and what was cut off.
inline fn Calculator.set_truncated_answer(edit self, job: Job, record: [u8]) -> (Bool, Leftover)
    fails Problem {
  spec units = job.operation.units_in(record)
  proved require job.operation.has_numbers_in(record), @is_for(job)
  claim fails == job.operation.divides_by_zero(units)
  claim if fails { fails :division_by_zero }
  claim if succeeds {
    @answer.is_normal()
      and rounds_to(
        result.0,
        @answer.value(),
        result.1,
        @alignment.answer(job.operation, units),
        job.rounding,
      )
  }

  spec aligned = @alignment.answer(job.operation, units)
  spec padding = @dropped_limbs * digits_per_word - @alignment.extra_places
  proof {
    aligned_answer_serves(job, @alignment, record)
    pow10_of_sum(@alignment.left_zeros, padding)
    pow10_of_sum(@alignment.right_zeros, padding)
    pow10_of_sum(@alignment.extra_places, padding)
    natural.weight_in_digits(@dropped_limbs)
  }

  match job.operation {
    :add(Operands { left, right }) => {
      left.read(record, @left_zeros, edit @answer)
      right.read(record, @right_zeros, edit @right)
      var is_negative = left.is_negative_in(record)
      if is_negative == right.is_negative_in(record) {
        @answer.add(@right)
      } else {
        if @answer.is_below(@right) {
          swap(edit @answer, edit @right)
          is_negative = not is_negative
        }

        @answer.subtract(@right)
      }

      proof drops_to(
        is_negative,
        @answer.value(),
        natural.weight(@dropped_limbs),
        aligned,
        pow10(padding),
        job.rounding,
      )
      (is_negative, @answer.drop_limbs(@dropped_limbs))
    }
    :multiply(Operands { left, right }) => {
      left.read(record, @left_zeros, edit @left)
      right.read(record, 0, edit @right)
      @answer.set_to_product(@left, @right)
      proof product_is_padded(
        left.magnitude_in(record),
        right.magnitude_in(record),
        @alignment.left_zeros,
        padding,
      )
      is_negative = left.is_negative_in(record) != right.is_negative_in(record)
      proof drops_to(
        is_negative,
        @answer.value(),
        natural.weight(@dropped_limbs),
        aligned,
        pow10(padding),
        job.rounding,
      )
      (is_negative, @answer.drop_limbs(@dropped_limbs))
    }
    :divide(Operands { left, right }) => {
      left.read(record, @left_zeros, edit @left)
      right.read(record, @right_zeros, edit @right)
      proof { natural.size_limits_value(@right, 0) }

      if @right.is_zero() { fail :division_by_zero }
      spec (top, bottom) = (@left.value(), @right.value())
      @left.divide(edit @right, edit @answer)
      is_negative = left.is_negative_in(record) != right.is_negative_in(record)
      proof rounding.divides_to(
        is_negative,
        top,
        bottom,
        @answer.value(),
        @left.value(),
        @right.value(),
        job.rounding,
      )
      (is_negative, @left.into_leftover_of(@right))
    }
    :rescale(source) => {
      source.read(record, @left_zeros, edit @answer)
      proof drops_to(
        source.is_negative_in(record),
        @answer.value(),
        natural.weight(@dropped_limbs),
        aligned,
        pow10(padding),
        job.rounding,
      )
      (source.is_negative_in(record), @answer.drop_limbs(@dropped_limbs))
    }
  }
}
