// Arithmetic on the packed decimal fields of a batch of records, for programs in C.

part src/proofs/packed

import ./src/batch { is_whole_records, record_at }
import ./src/calculator { Calculator }
import ./src/field { Field }
import ./src/job { Job }
import ./src/posting { PostingRefusal }
import ./src/problem { Problem }
import ./src/request { Operation, Request, Round }
import ./src/shortcut { Shortcut }
import ./src/step { Step, is_written }
import ./src/total { Total }

// A record that can't be given a result. `record` is its position in the batch, from 0.
pub data Failure { record: Int, problem: Problem }

// Why a batch was left as it was.
pub type Refusal =
  // Every record that would fail, in order, each with its first problem.
  | bad_records(List<Failure>)
  // The record size is below 1, or the buffer isn't a whole number of records.
  | bad_record_size
  // An operand has no digits, or isn't wholly inside the record.
  | bad_operand
  // The destination has no digits, or isn't wholly inside the record.
  | bad_destination
  // The operation's kind was left as zero.
  | no_operation
  // The rounding rule was left as zero.
  | no_rounding

// Sets the destination field of every record to the exact result of the operation, rounded once.
// If any record would fail, it changes nothing. The destination may overlap the operands, and what
// it held before doesn't matter.
export fn apply(
  edit records: [u8],
  record_size: Int,
  operation: Operation,
  destination: Field,
  rounding: Round,
) fails Refusal {
  spec request = Request { operation, destination, rounding }

  // No amount is written by an operation or a rule that the caller didn't choose.
  claim if operation is :unset or rounding is :unset { fails and records == old records }

  // Each record gets a valid number, which is its exact answer rounded once.
  claim if succeeds {
    request.job() is some(job) and every index in 0..records.size / record_size {
      destination.holds(
        record_at(records, record_size, index),
        job.answer_in(record_at(old records, record_size, index)),
      )
    }
  }

  // A batch is refused exactly when something is wrong with it, and the refusal says what.
  claim succeeds == is_good(old records, record_size, request)
  claim if fails refusal { is_refused_for(refusal, old records, record_size, request) }

  // A refused batch is unchanged.
  claim if fails { records == old records }

  // No byte outside the destination field changes.
  claim if succeeds {
    every at in 0..records.size {
      destination.covers(at % record_size) or records[at] == (old records)[at]
    }
  }

  // Whatever the layout and the bytes, it comes to one of those ends.
  claim never panics
  claim terminates

  // A dry run gives the same answer.
  claim if check(old records, record_size, operation, destination, rounding) succeeds { succeeds }
  claim if check(old records, record_size, operation, destination, rounding) fails refusal {
    fails refusal
  }

  results = stage(records, record_size, Request { operation, destination, rounding })
  commit(edit records, record_size, destination, results)
  proof {
    if request.job() is some(job) {
      prove every index in 0..records.size / record_size {
        destination.holds(
          record_at(records, record_size, index),
          job.answer_in(record_at(old records, record_size, index)),
        )
      } by {
        result_is_in_place(old records, records, record_size, job, results, index)
      }
    }
  }
}

// Gives the answer that `apply` would, and writes nothing. A job whose file is too large for one
// buffer can check every part of it before applying any.
export fn check(
  records: [u8],
  record_size: Int,
  operation: Operation,
  destination: Field,
  rounding: Round,
) fails Refusal {
  spec request = Request { operation, destination, rounding }
  claim succeeds == is_good(records, record_size, request)
  claim if fails refusal { is_refused_for(refusal, records, record_size, request) }
  claim never panics
  claim terminates

  _ = stage(records, record_size, Request { operation, destination, rounding })
}

// Runs the steps in order on every record. Each sets its destination to the exact value of its
// formula, rounded once, and reads the record as the earlier steps left it. If any step would fail
// on any record, it changes nothing. Later steps may overwrite all of a destination, but not just
// part of it. Fields that are read may overlap anything.
export fn post(edit records: [u8], record_size: Int, steps: [Step]) fails PostingRefusal {
  // Each record is as its steps leave it.
  claim if succeeds {
    every index in 0..records.size / record_size {
      record_at(records, record_size, index)
        == posting.after_steps(steps, record_at(old records, record_size, index))
    }
  }

  // No step's amount is left in pieces.
  claim if succeeds {
    every index in 0..records.size / record_size {
      posting.has_whole_amounts(
        steps,
        record_at(old records, record_size, index),
        record_at(records, record_size, index),
      )
    }
  }

  // A posting is refused exactly when something is wrong with it, and the refusal says what.
  claim succeeds == posting.is_good(old records, record_size, steps)
  claim if fails refusal {
    posting.is_refused_for(refusal, old records, record_size, steps)
  }

  // A refused batch is unchanged.
  claim if fails { records == old records }

  // No byte outside the destinations changes.
  claim if succeeds {
    every at in 0..records.size {
      is_written(steps, at % record_size) or records[at] == (old records)[at]
    }
  }

  claim never panics
  claim terminates

  // A dry run gives the same answer.
  claim if check_posting(old records, record_size, steps) succeeds { succeeds }
  claim if check_posting(old records, record_size, steps) fails refusal { fails refusal }

  changes = posting.stage(records, record_size, steps)
  changes.commit(edit records, record_size)
  proof posting.changes_are_in_place(changes, steps, old records, records, record_size)
  proof posting.amounts_are_whole(steps, old records, record_size)
}

// Gives the answer that `post` would, and writes nothing.
export fn check_posting(records: [u8], record_size: Int, steps: [Step]) fails PostingRefusal {
  claim succeeds == posting.is_good(records, record_size, steps)
  claim if fails refusal { posting.is_refused_for(refusal, records, record_size, steps) }
  claim never panics
  claim terminates

  _ = posting.stage(records, record_size, steps)
}

// Does what `post` does, and adds the amounts that one step wrote to what a field of `buffer`
// already holds. The buffer has to be apart from the batch. A refused call changes neither.
export fn post_with_total(
  edit records: [u8],
  record_size: Int,
  steps: [Step],
  total: Total,
  edit buffer: [u8],
) fails PostingRefusal {
  // The total moves by exactly the sum of the amounts that the step wrote.
  claim if succeeds {
    total.field.holds(buffer, total.answer(old records, record_size, steps, old buffer))
  }

  // Unless a later step overwrites them, a job that adds up the posted amounts gets the same.
  claim if succeeds and posting.is_kept(steps, total.step) {
    total.field.units_in(buffer) - total.field.units_in(old buffer) == posting.column_sum(
      steps[total.step].destination,
      records,
      record_size,
      records.size / record_size,
    )
  }

  // It's refused exactly when something is wrong, and the refusal says what.
  claim succeeds == total.is_good(old records, record_size, steps, old buffer)
  claim if fails refusal {
    total.is_refused_for(refusal, old records, record_size, steps, old buffer)
  }

  // The records get what they would with no total.
  claim if succeeds {
    every index in 0..records.size / record_size {
      record_at(records, record_size, index)
        == posting.after_steps(steps, record_at(old records, record_size, index))
    }
  }

  // No step's amount is left in pieces.
  claim if succeeds {
    every index in 0..records.size / record_size {
      posting.has_whole_amounts(
        steps,
        record_at(old records, record_size, index),
        record_at(records, record_size, index),
      )
    }
  }

  // A refused call changes nothing, and no other byte of the buffer ever changes.
  claim if fails { records == old records and buffer == old buffer }
  claim every at in 0..buffer.size { total.field.covers(at) or buffer[at] == (old buffer)[at] }

  claim never panics
  claim terminates

  (changes, new_total) = total.stage(records, record_size, steps, buffer)
  changes.commit(edit records, record_size)
  total.commit(new_total, edit buffer)
  proof posting.changes_are_in_place(changes, steps, old records, records, record_size)
  proof posting.amounts_are_whole(steps, old records, record_size)
  proof if posting.is_kept(steps, total.step) {
    posting.sum_is_of_the_column(
      steps,
      total.step,
      old records,
      records,
      record_size,
      records.size / record_size,
    )
  }
}

// Gives the answer that `post_with_total` would, and adds to the total in the same way. It leaves
// the batch alone.
export fn check_posting_with_total(
  records: [u8],
  record_size: Int,
  steps: [Step],
  total: Total,
  edit buffer: [u8],
) fails PostingRefusal {
  // The total moves by exactly the sum of the amounts that the step would write.
  claim if succeeds {
    total.field.holds(buffer, total.answer(records, record_size, steps, old buffer))
  }

  // It's refused exactly when something is wrong, and the refusal says what.
  claim succeeds == total.is_good(records, record_size, steps, old buffer)
  claim if fails refusal {
    total.is_refused_for(refusal, records, record_size, steps, old buffer)
  }

  claim if fails { buffer == old buffer }
  claim every at in 0..buffer.size { total.field.covers(at) or buffer[at] == (old buffer)[at] }

  claim never panics
  claim terminates

  (_, new_total) = total.stage(records, record_size, steps, buffer)
  total.commit(new_total, edit buffer)
}

// Returns a problem in words, for an operator.
export fn describe(problem: Problem) -> Text { "{problem}" }

// Returns each record's new destination field, end to end.
fn stage(records: [u8], record_size: Int, request: Request) -> List<u8> fails Refusal {
  claim if succeeds {
    is_whole_records(records, record_size)
      and request.destination.fits_in(record_size)
      and result.size == records.size / record_size * request.destination.size()
  }

  claim if succeeds {
    request.job() is some(job) and every index in 0..records.size / record_size {
      is_staged(records, record_size, job, result, index)
    }
  }

  claim succeeds == is_good(records, record_size, request)
  claim if fails refusal { is_refused_for(refusal, records, record_size, request) }

  operation = request.operation.chosen() else fail :no_operation
  rounding = request.rounding.chosen() else fail :no_rounding
  job = Job { operation, destination: request.destination, rounding }
  if record_size < 1 or records.size % record_size != 0 { fail :bad_record_size }
  if not job.operation.fits_in(record_size) { fail :bad_operand }
  if not job.destination.fits_in(record_size) { fail :bad_destination }

  // With no records, nothing shows that the fields are of a size that could be worked on.
  if records.is_empty() { return [] }

  count = records.size / record_size
  width = job.destination.size()
  var results = List.filled(count * width, u8(0)), failures = List<Failure>()
  var calculator = Calculator.new(job)
  shortcut = Shortcut.of(job)
  for index in 0..count {
    invariant calculator.is_for(job) and results.size == count * width
    invariant is_in_order(failures, index)
    invariant every failure in failures { is_real(failure, records, record_size, job) }
    invariant every done in 0..index {
      is_staged(records, record_size, job, results, done)
        or failures.any(failure => failure.record == done)
    }

    start = index * record_size
    spec before = results
    proof later_bytes_are_ignored(records, record_size, job, index)
    edit output = results[index * width..(index + 1) * width]
    if shortcut is some(quick) and quick.try_run(records, start, edit output) {
      proof output_is_staged(records, record_size, job, before, results, index)
      continue
    }

    calculator.run(job, records[start..start + record_size], edit output) catch problem {
      failures.push(Failure { record: index, problem })
    }

    proof output_is_staged(records, record_size, job, before, results, index)
  }

  if not failures.is_empty() { fail :bad_records(failures) }
  results
}

// Copies each result into its record.
fn commit(edit records: [u8], record_size: Int, destination: Field, results: [u8]) {
  proved require is_whole_records(records, record_size), destination.fits_in(record_size)
  proved require results.size == records.size / record_size * destination.size()

  // Once it has begun to write, only the end of the process can stop it halfway.
  claim never panics
  claim never allocates

  claim every at in 0..records.size {
    records[at] == committed_byte(old records, record_size, destination, results, at)
  }

  width = destination.size()
  for index in 0..records.size / record_size {
    invariant every at in index * record_size..records.size { records[at] == (old records)[at] }

    start = index * record_size + destination.offset
    records[start..start + width].copy_from(results[index * width..(index + 1) * width])
  }
}

spec fn has_sound_layout(records: [u8], record_size: Int, job: Job) -> Bool {
  is_whole_records(records, record_size)
    and job.operation.is_inside(record_size)
    and job.destination.is_inside(record_size)
}

spec fn is_good(records: [u8], record_size: Int, request: Request) -> Bool {
  job = request.job() else return false
  has_sound_layout(records, record_size, job) and every index in 0..records.size / record_size {
    job.accepts(record_at(records, record_size, index))
  }
}

// Whether the refusal is the right one. A list has every record that would fail, once, in order and
// with its first problem, and has no other.
spec fn is_refused_for(
  refusal: Refusal,
  records: [u8],
  record_size: Int,
  request: Request,
) -> Bool {
  if request.operation is :unset { return refusal is :no_operation }
  job = request.job() else return refusal is :no_rounding
  if not is_whole_records(records, record_size) { return refusal is :bad_record_size }
  if not job.operation.is_inside(record_size) { return refusal is :bad_operand }
  if not job.destination.is_inside(record_size) { return refusal is :bad_destination }

  refusal is :bad_records(failures)
    and is_in_order(failures, records.size / record_size)
    and (every failure in failures { is_real(failure, records, record_size, job) })
    and every index in 0..records.size / record_size {
      job.accepts(record_at(records, record_size, index))
        or failures.any(failure => failure.record == index)
    }
}

spec fn is_real(failure: Failure, records: [u8], record_size: Int, job: Job) -> Bool {
  record = record_at(records, record_size, failure.record)
  not job.accepts(record) and job.has_problem(record, failure.problem)
}

spec fn committed_byte(
  records: [u8],
  record_size: Int,
  destination: Field,
  results: [u8],
  at: Int,
) -> u8? {
  if record_size < 1 { return none }
  if not destination.covers(at % record_size) { return records.get(at) }
  results.get(at / record_size * destination.size() + at % record_size - destination.offset)
}

// Whether they name some of the first `count` records, in order, and none twice.
spec fn is_in_order(failures: [Failure], count: Int) -> Bool {
  (every failure in failures { 0 <= failure.record < count })
    and every at in 1..failures.size { failures[at - 1].record < failures[at].record }
}
