// Arithmetic on the packed decimal fields of a batch of records, for programs in C.

import ./src/batch { record_at }
import ./src/field { Field }
import ./src/posting { PostingRefusal }
import ./src/problem { Problem }
import ./src/request { Operation, Request, Round }
import ./src/single_operation { Refusal }
import ./src/step { Step, is_written }
import ./src/total { Total }

// Sets the destination field of every record to the exact result of the operation, rounded once.
// If any record would fail, it changes nothing. The destination may overlap the operands, and what
// it held before doesn't matter.
export fn apply(
  edit records: [u8],
  record_size: Int,
  operation: Operation,
  destination: Field,
  rounding: Round,
) fails Refusal {
  spec request = Request { operation, destination, rounding }

  // No amount is written by an operation or a rule that the caller didn't choose.
  claim if operation is :unset or rounding is :unset { fails and records == old records }

  // Each record gets a valid number, which is its exact answer rounded once.
  claim if succeeds {
    request.job() is some(job) and every index in 0..records.size / record_size {
      destination.holds(
        record_at(records, record_size, index),
        job.answer_in(record_at(old records, record_size, index)),
      )
    }
  }

  // A batch is refused exactly when something is wrong with it, and the refusal says what.
  claim succeeds == single_operation.is_good(old records, record_size, request)
  claim if fails refusal {
    single_operation.is_refused_for(refusal, old records, record_size, request)
  }

  // A refused batch is unchanged.
  claim if fails { records == old records }

  // No byte outside the destination field changes.
  claim if succeeds {
    every at in 0..records.size {
      destination.covers(at % record_size) or records[at] == (old records)[at]
    }
  }

  // Whatever the layout and the bytes, it comes to one of those ends.
  claim never panics
  claim terminates

  // A dry run gives the same answer.
  claim if check(old records, record_size, operation, destination, rounding) succeeds { succeeds }
  claim if check(old records, record_size, operation, destination, rounding) fails refusal {
    fails refusal
  }

  results =
    single_operation.stage(records, record_size, Request { operation, destination, rounding })
  single_operation.commit(edit records, record_size, destination, results)
  proof {
    if request.job() is some(job) {
      prove every index in 0..records.size / record_size {
        destination.holds(
          record_at(records, record_size, index),
          job.answer_in(record_at(old records, record_size, index)),
        )
      } by {
        single_operation.result_is_in_place(old records, records, record_size, job, results, index)
      }
    }
  }
}

// Gives the answer that `apply` would, and writes nothing. A job whose file is too large for one
// buffer can check every part of it before applying any.
export fn check(
  records: [u8],
  record_size: Int,
  operation: Operation,
  destination: Field,
  rounding: Round,
) fails Refusal {
  spec request = Request { operation, destination, rounding }
  claim succeeds == single_operation.is_good(records, record_size, request)
  claim if fails refusal {
    single_operation.is_refused_for(refusal, records, record_size, request)
  }

  claim never panics
  claim terminates

  _ = single_operation.stage(records, record_size, Request { operation, destination, rounding })
}

// Runs the steps in order on every record. Each sets its destination to the exact value of its
// formula, rounded once, and reads the record as the earlier steps left it. If any step would fail
// on any record, it changes nothing. Later steps may overwrite all of a destination, but not just
// part of it. Fields that are read may overlap anything.
export fn post(edit records: [u8], record_size: Int, steps: [Step]) fails PostingRefusal {
  // Each record is as its steps leave it.
  claim if succeeds {
    every index in 0..records.size / record_size {
      record_at(records, record_size, index)
        == posting.after_steps(steps, record_at(old records, record_size, index))
    }
  }

  // No step's amount is left in pieces.
  claim if succeeds {
    every index in 0..records.size / record_size {
      posting.has_whole_amounts(
        steps,
        record_at(old records, record_size, index),
        record_at(records, record_size, index),
      )
    }
  }

  // A posting is refused exactly when something is wrong with it, and the refusal says what.
  claim succeeds == posting.is_good(old records, record_size, steps)
  claim if fails refusal {
    posting.is_refused_for(refusal, old records, record_size, steps)
  }

  // A refused batch is unchanged.
  claim if fails { records == old records }

  // No byte outside the destinations changes.
  claim if succeeds {
    every at in 0..records.size {
      is_written(steps, at % record_size) or records[at] == (old records)[at]
    }
  }

  claim never panics
  claim terminates

  // A dry run gives the same answer.
  claim if check_posting(old records, record_size, steps) succeeds { succeeds }
  claim if check_posting(old records, record_size, steps) fails refusal { fails refusal }

  changes = posting.stage(records, record_size, steps)
  changes.commit(edit records, record_size)
  proof posting.changes_are_in_place(changes, steps, old records, records, record_size)
  proof posting.amounts_are_whole(steps, old records, record_size)
}

// Gives the answer that `post` would, and writes nothing.
export fn check_posting(records: [u8], record_size: Int, steps: [Step]) fails PostingRefusal {
  claim succeeds == posting.is_good(records, record_size, steps)
  claim if fails refusal { posting.is_refused_for(refusal, records, record_size, steps) }
  claim never panics
  claim terminates

  _ = posting.stage(records, record_size, steps)
}

// Does what `post` does, and adds the amounts that one step wrote to what a field of `buffer`
// already holds. The buffer has to be apart from the batch. A refused call changes neither.
export fn post_with_total(
  edit records: [u8],
  record_size: Int,
  steps: [Step],
  total: Total,
  edit buffer: [u8],
) fails PostingRefusal {
  // The total moves by exactly the sum of the amounts that the step wrote.
  claim if succeeds {
    total.field.holds(buffer, total.answer(old records, record_size, steps, old buffer))
  }

  // Unless a later step overwrites them, a job that adds up the posted amounts gets the same.
  claim if succeeds and posting.is_kept(steps, total.step) {
    total.field.units_in(buffer) - total.field.units_in(old buffer) == posting.column_sum(
      steps[total.step].destination,
      records,
      record_size,
      records.size / record_size,
    )
  }

  // It's refused exactly when something is wrong, and the refusal says what.
  claim succeeds == total.is_good(old records, record_size, steps, old buffer)
  claim if fails refusal {
    total.is_refused_for(refusal, old records, record_size, steps, old buffer)
  }

  // The records get what they would with no total.
  claim if succeeds {
    every index in 0..records.size / record_size {
      record_at(records, record_size, index)
        == posting.after_steps(steps, record_at(old records, record_size, index))
    }
  }

  // No step's amount is left in pieces.
  claim if succeeds {
    every index in 0..records.size / record_size {
      posting.has_whole_amounts(
        steps,
        record_at(old records, record_size, index),
        record_at(records, record_size, index),
      )
    }
  }

  // A refused call changes nothing, and no other byte of the buffer ever changes.
  claim if fails { records == old records and buffer == old buffer }
  claim every at in 0..buffer.size { total.field.covers(at) or buffer[at] == (old buffer)[at] }

  claim never panics
  claim terminates

  (changes, new_total) = total.stage(records, record_size, steps, buffer)
  changes.commit(edit records, record_size)
  total.commit(new_total, edit buffer)
  proof posting.changes_are_in_place(changes, steps, old records, records, record_size)
  proof posting.amounts_are_whole(steps, old records, record_size)
  proof if posting.is_kept(steps, total.step) {
    posting.sum_is_of_the_column(
      steps,
      total.step,
      old records,
      records,
      record_size,
      records.size / record_size,
    )
  }
}

// Gives the answer that `post_with_total` would, and adds to the total in the same way. It leaves
// the batch alone.
export fn check_posting_with_total(
  records: [u8],
  record_size: Int,
  steps: [Step],
  total: Total,
  edit buffer: [u8],
) fails PostingRefusal {
  // The total moves by exactly the sum of the amounts that the step would write.
  claim if succeeds {
    total.field.holds(buffer, total.answer(records, record_size, steps, old buffer))
  }

  // It's refused exactly when something is wrong, and the refusal says what.
  claim succeeds == total.is_good(records, record_size, steps, old buffer)
  claim if fails refusal {
    total.is_refused_for(refusal, records, record_size, steps, old buffer)
  }

  claim if fails { buffer == old buffer }
  claim every at in 0..buffer.size { total.field.covers(at) or buffer[at] == (old buffer)[at] }

  claim never panics
  claim terminates

  (_, new_total) = total.stage(records, record_size, steps, buffer)
  total.commit(new_total, edit buffer)
}

// Returns a problem in words, for an operator.
export fn describe(problem: Problem) -> Text { "{problem}" }
