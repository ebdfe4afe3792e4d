// Runs one operation on every record of a batch, or says why it can't.

part proofs/single_operation

import ./batch { is_whole_records, record_at }
import ./calculator { Calculator }
import ./field { Field }
import ./job { Job }
import ./problem { Problem }
import ./request { Request }
import ./shortcut { Shortcut }

// A record that can't be given a result. `record` is its position in the batch, from 0.
pub data Failure { record: Int, problem: Problem }

// Why a batch was left as it was.
pub type Refusal =
  // Every record that would fail, in order, each with its first problem.
  | bad_records(List<Failure>)
  // The record size is below 1, or the buffer isn't a whole number of records.
  | bad_record_size
  // An operand has no digits, or isn't wholly inside the record.
  | bad_operand
  // The destination has no digits, or isn't wholly inside the record.
  | bad_destination
  // The operation's kind was left as zero.
  | no_operation
  // The rounding rule was left as zero.
  | no_rounding

spec fn has_sound_layout(records: [u8], record_size: Int, job: Job) -> Bool {
  is_whole_records(records, record_size)
    and job.operation.is_inside(record_size)
    and job.destination.is_inside(record_size)
}

pub spec fn is_good(records: [u8], record_size: Int, request: Request) -> Bool {
  job = request.job() else return false
  has_sound_layout(records, record_size, job) and every index in 0..records.size / record_size {
    job.accepts(record_at(records, record_size, index))
  }
}

// Whether the refusal is the right one. A list has every record that would fail, once, in order and
// with its first problem, and has no other.
pub spec fn is_refused_for(
  refusal: Refusal,
  records: [u8],
  record_size: Int,
  request: Request,
) -> Bool {
  if request.operation is :unset { return refusal is :no_operation }
  job = request.job() else return refusal is :no_rounding
  if not is_whole_records(records, record_size) { return refusal is :bad_record_size }
  if not job.operation.is_inside(record_size) { return refusal is :bad_operand }
  if not job.destination.is_inside(record_size) { return refusal is :bad_destination }

  refusal is :bad_records(failures)
    and is_in_order(failures, records.size / record_size)
    and (every failure in failures { is_real(failure, records, record_size, job) })
    and every index in 0..records.size / record_size {
      job.accepts(record_at(records, record_size, index))
        or failures.any(failure => failure.record == index)
    }
}

spec fn is_real(failure: Failure, records: [u8], record_size: Int, job: Job) -> Bool {
  record = record_at(records, record_size, failure.record)
  not job.accepts(record) and job.has_problem(record, failure.problem)
}

// Whether they name some of the first `count` records, in order, and none twice.
spec fn is_in_order(failures: [Failure], count: Int) -> Bool {
  (every failure in failures { 0 <= failure.record < count })
    and every at in 1..failures.size { failures[at - 1].record < failures[at].record }
}

// Returns each record's new destination field, end to end.
pub fn stage(records: [u8], record_size: Int, request: Request) -> List<u8> fails Refusal {
  claim if succeeds {
    is_whole_records(records, record_size)
      and request.destination.fits_in(record_size)
      and result.size == records.size / record_size * request.destination.size()
  }

  claim if succeeds {
    request.job() is some(job) and every index in 0..records.size / record_size {
      is_staged(records, record_size, job, result, index)
    }
  }

  claim succeeds == is_good(records, record_size, request)
  claim if fails refusal { is_refused_for(refusal, records, record_size, request) }

  operation = request.operation.chosen() else fail :no_operation
  rounding = request.rounding.chosen() else fail :no_rounding
  job = Job { operation, destination: request.destination, rounding }
  if record_size < 1 or records.size % record_size != 0 { fail :bad_record_size }
  if not job.operation.fits_in(record_size) { fail :bad_operand }
  if not job.destination.fits_in(record_size) { fail :bad_destination }

  // With no records, nothing shows that the fields are of a size that could be worked on.
  if records.is_empty() { return [] }

  count = records.size / record_size
  width = job.destination.size()
  var results = List.filled(count * width, u8(0)), failures = List<Failure>()
  var calculator = Calculator.new(job)
  shortcut = Shortcut.of(job)
  for index in 0..count {
    invariant calculator.is_for(job) and results.size == count * width
    invariant is_in_order(failures, index)
    invariant every failure in failures { is_real(failure, records, record_size, job) }
    invariant every done in 0..index {
      is_staged(records, record_size, job, results, done)
        or failures.any(failure => failure.record == done)
    }

    start = index * record_size
    spec before = results
    proof later_bytes_are_ignored(records, record_size, job, index)
    edit output = results[index * width..(index + 1) * width]
    if shortcut is some(quick) and quick.try_run(records, start, edit output) {
      proof output_is_staged(records, record_size, job, before, results, index)
      continue
    }

    calculator.run(job, records[start..start + record_size], edit output) catch problem {
      failures.push(Failure { record: index, problem })
    }

    proof output_is_staged(records, record_size, job, before, results, index)
  }

  if not failures.is_empty() { fail :bad_records(failures) }
  results
}

// Copies each result into its record.
pub fn commit(edit records: [u8], record_size: Int, destination: Field, results: [u8]) {
  proved require is_whole_records(records, record_size), destination.fits_in(record_size)
  proved require results.size == records.size / record_size * destination.size()

  // Once it has begun to write, only the end of the process can stop it halfway.
  claim never panics
  claim never allocates

  claim every at in 0..records.size {
    records[at] == committed_byte(old records, record_size, destination, results, at)
  }

  width = destination.size()
  for index in 0..records.size / record_size {
    invariant every at in index * record_size..records.size { records[at] == (old records)[at] }

    start = index * record_size + destination.offset
    records[start..start + width].copy_from(results[index * width..(index + 1) * width])
  }
}
