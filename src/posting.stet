// Runs a list of steps on every record of a batch, or says why it can't.

part proofs/posting

import ./batch { is_whole_records, record_at }
import ./changes { Changes }
import ./evaluator { Evaluator }
import ./field { Field }
import ./formula
import ./overlap
import ./problem { Problem }
import ./step { Step, is_left_alone, is_wholly_written, is_written }
import ./tally { Tally }

// A record that can't be posted to, with its first failing step. Both count from 0.
pub data StepFailure { record: Int, step: Int, problem: Problem }

// Why a posting was refused. A name that a Refusal has too has the same number here.
pub type Reason =
  // Every record that would fail, in order, each with its first problem.
  | bad_records(List<StepFailure>)
  // The record size is below 1, or the buffer isn't a whole number of records.
  | bad_record_size
  // A formula's field has no digits, isn't wholly inside the record, or is past the scale limit.
  | bad_operand
  // The same, of a destination.
  | bad_destination
  // There are no steps, or a formula has no terms.
  | no_operation
  // A rounding rule was left as zero.
  | no_rounding
  // The terms don't make one formula, or there are too many, or one is unset or a bad constant.
  | bad_formula
  // The total's step doesn't exist, or its field has no digits, isn't wholly inside its buffer, or
  // doesn't have the scale of that step's destination.
  | bad_total
  // Every record is good, but the total's field has bad data or can't hold the new total. An offset
  // is in the total's buffer.
  | total_failed(Problem)
  // The later steps, taken together, write some of the bytes of a step's destination but not all.
  | partly_overwritten

// `step` is the lowest that the reason applies to. It's 0 for a bad record size, for no steps, for
// a total, and for bad records, which each have their own.
pub data PostingRefusal { reason: Reason, step: Int = 0 }

// The record as the steps leave it, one after another.
pub spec fn after_steps(steps: [Step], record: [u8]) -> [u8] {
  claim result.size == record.size
  claim every at in 0..record.size { is_written(steps, at) or result[at] == record[at] }

  last = steps.last() else return record
  last.applied_to(after_steps(steps[..steps.size - 1], record))
}

// Whether each step accepts the record, as the earlier ones left it.
pub spec fn accepts(steps: [Step], record: [u8]) -> Bool {
  every at, step in steps { step.accepts(after_steps(steps[..at], record)) }
}

// The rounded amount that the step at this position writes, in units of its last place.
pub spec fn amount_of(steps: [Step], at: Int, record: [u8]) -> Int {
  step = steps.get(at) else return 0
  step.answer_in(after_steps(steps[..at], record))
}

// Whether each step's amount is whole in the posted record, or was wholly overwritten by later
// steps.
pub spec fn has_whole_amounts(steps: [Step], before: [u8], after: [u8]) -> Bool {
  every at, step in steps {
    step.destination.holds(after, amount_of(steps, at, before))
      or is_wholly_written(steps[at + 1..], step.destination)
  }
}

// What one step's amounts come to, over the first `count` records.
pub spec fn sum_of(steps: [Step], at: Int, records: [u8], record_size: Int, count: Int) -> Int {
  if count <= 0 { return 0 }
  sum_of(steps, at, records, record_size, count - 1)
    + amount_of(steps, at, record_at(records, record_size, count - 1))
}

// What the next job gets by adding up a field of the first `count` records.
pub spec fn column_sum(column: Field, records: [u8], record_size: Int, count: Int) -> Int {
  range_list(0, count).sum(index => column.units_in(record_at(records, record_size, index)))
}

// Whether no later step writes to any byte of this one's destination.
pub spec fn is_kept(steps: [Step], at: Int) -> Bool {
  0 <= at < steps.size and is_left_alone(steps[at + 1..], steps[at].destination)
}

pub spec fn has_sound_settings(records: [u8], record_size: Int, steps: [Step]) -> Bool {
  steps.size > 0
    and is_whole_records(records, record_size)
    and (every step in steps { step.is_sound(record_size) })
    and overlap.none_partly_overwritten(steps, steps.size)
}

pub spec fn is_good(records: [u8], record_size: Int, steps: [Step]) -> Bool {
  has_sound_settings(records, record_size, steps) and every index in 0..records.size / record_size {
    accepts(steps, record_at(records, record_size, index))
  }
}

// Whether the refusal is the right one. A list has every record that would fail, once, in order and
// with its first problem, and has no other.
pub spec fn is_refused_for(
  refusal: PostingRefusal,
  records: [u8],
  record_size: Int,
  steps: [Step],
) -> Bool {
  (reason, at) = (refusal.reason, refusal.step)
  if steps.size == 0 { return reason is :no_operation and at == 0 }
  if steps.find_where(step => step.formula.size == 0) is some(first) {
    return reason is :no_operation and at == first
  }

  if steps.find_where(step => not formula.is_formula(step.formula)) is some(first) {
    return reason is :bad_formula and at == first
  }

  if steps.find_where(step => step.rounding is :unset) is some(first) {
    return reason is :no_rounding and at == first
  }

  if not is_whole_records(records, record_size) { return reason is :bad_record_size and at == 0 }
  if steps.find_where(step => not formula.has_usable_fields(step.formula, record_size))
      is some(first) {
    return reason is :bad_operand and at == first
  }

  if steps.find_where(step => not formula.is_usable(step.destination, record_size)) is some(first) {
    return reason is :bad_destination and at == first
  }

  if not overlap.none_partly_overwritten(steps, steps.size) {
    return reason is :partly_overwritten
      and overlap.is_partly_overwritten(steps, at)
      and overlap.none_partly_overwritten(steps, at)
  }

  reason is :bad_records(failures)
    and at == 0
    and lists(failures, records, record_size, steps, records.size / record_size)
}

// Whether they're the failures of the first `count` records.
spec fn lists(
  failures: [StepFailure],
  records: [u8],
  record_size: Int,
  steps: [Step],
  count: Int,
) -> Bool {
  (every failure in failures {
    0 <= failure.record < count
      and is_first_problem(failure, steps, record_at(records, record_size, failure.record))
  })
    and (every at in 1..failures.size { failures[at - 1].record < failures[at].record })
    and every index in 0..count {
      accepts(steps, record_at(records, record_size, index))
        or failures.any(failure => failure.record == index)
    }
}

// Whether it has the record's first failing step, and that step's first problem.
spec fn is_first_problem(failure: StepFailure, steps: [Step], record: [u8]) -> Bool {
  step = steps.get(failure.step) else return false
  earlier = steps[..failure.step]
  seen = after_steps(earlier, record)
  accepts(earlier, record) and not step.accepts(seen) and step.has_problem(seen, failure.problem)
}

// Runs the steps on a copy of each record, and returns what's to be written.
pub fn stage(records: [u8], record_size: Int, steps: [Step]) -> Changes fails PostingRefusal {
  claim if succeeds {
    is_staged(result, records, record_size, steps, records.size / record_size)
  }

  claim succeeds == is_good(records, record_size, steps)
  claim if fails refusal { is_refused_for(refusal, records, record_size, steps) }

  check_settings(records, record_size, steps)
  (changes, _) = run_records(records, record_size, steps, none)
  changes
}

// The same, once the settings are known to be sound. If it's given a tally, it returns that too,
// with each of its step's amounts added.
pub fn run_records(
  records: [u8],
  record_size: Int,
  steps: [Step],
  take tally: Tally?,
) -> (Changes, Tally?) fails PostingRefusal {
  require record_size >= 1
  proved require has_sound_settings(records, record_size, steps)
  claim if succeeds {
    is_staged(result.0, records, record_size, steps, records.size / record_size)
  }

  claim succeeds == is_good(records, record_size, steps)
  claim if fails refusal { is_refused_for(refusal, records, record_size, steps) }
  claim if succeeds and old tally is some(start) {
    start.grows_to(
      result.1,
      sum_of(steps, start.step, records, record_size, records.size / record_size),
    )
  }

  // With no records, nothing shows that one would fit in memory.
  if records.is_empty() { return (Changes {}, tally) }

  count = records.size / record_size
  var changes = Changes.new(steps, record_size, count)
  var evaluator = Evaluator.new(), record = List<u8>(), failures = List<StepFailure>()
  for index in 0..count {
    // The list is right so far. Once it has a failure, the changes will never be used.
    invariant lists(failures, records, record_size, steps, index)
    invariant failures.size > 0 or is_staged(changes, records, record_size, steps, index)
    invariant if failures.size == 0 and old tally is some(start) {
      start.grows_to(tally, sum_of(steps, start.step, records, record_size, index))
    }

    record.clear()
    record.extend(records[index * record_size..(index + 1) * record_size])
    prove record == record_at(records, record_size, index)
    run_steps(edit evaluator, steps, index, edit record, edit tally) catch failure {
      failures.push(failure)
    }

    changes.add(record, proof_only(index))
  }

  if not failures.is_empty() { fail PostingRefusal { reason: :bad_records(failures) } }
  (changes, tally)
}

// Gives the refusals that don't depend on the data.
pub fn check_settings(records: [u8], record_size: Int, steps: [Step]) fails PostingRefusal {
  claim succeeds == has_sound_settings(records, record_size, steps)
  claim if fails refusal { is_refused_for(refusal, records, record_size, steps) }

  if steps.is_empty() { fail PostingRefusal { reason: :no_operation } }
  if steps.find_where(step => step.formula.is_empty()) is some(at) {
    fail PostingRefusal { reason: :no_operation, step: at }
  }

  if steps.find_where(step => not formula.is_well_formed(step.formula)) is some(at) {
    fail PostingRefusal { reason: :bad_formula, step: at }
  }

  if steps.find_where(step => step.rounding is :unset) is some(at) {
    fail PostingRefusal { reason: :no_rounding, step: at }
  }

  if record_size < 1 or records.size % record_size != 0 {
    fail PostingRefusal { reason: :bad_record_size }
  }

  if steps.find_where(step => not formula.fits_in(step.formula, record_size)) is some(at) {
    fail PostingRefusal { reason: :bad_operand, step: at }
  }

  if steps.find_where(step => not formula.can_use(step.destination, record_size)) is some(at) {
    fail PostingRefusal { reason: :bad_destination, step: at }
  }

  if overlap.find_partly_overwritten(steps) is some(at) {
    fail PostingRefusal { reason: :partly_overwritten, step: at }
  }
}

// `index` is the record's position in the batch.
fn run_steps(
  edit evaluator: Evaluator,
  steps: [Step],
  index: Int,
  edit record: [u8],
  edit tally: Tally?,
) fails StepFailure {
  proved require every step in steps { step.is_sound(record.size) }
  claim succeeds == accepts(steps, old record)
  claim if succeeds { record == after_steps(steps, old record) }
  claim if fails failure {
    failure.record == index and is_first_problem(failure, steps, old record)
  }

  claim if succeeds and old tally is some(start) {
    start.grows_to(tally, amount_of(steps, start.step, old record))
  }

  for at, step in steps {
    invariant record == after_steps(steps[..at], old record) and accepts(steps[..at], old record)

    // The tally gets one amount from this record, once its step has run.
    invariant if old tally is some(start) {
      start.grows_to(
        tally,
        if start.step < at { amount_of(steps, start.step, old record) } else { 0 },
      )
    }

    // allow(slow-guard): It passes over the terms once, which is little beside working them out.
    evaluator.run(step, edit record) catch problem {
      fail StepFailure { record: index, step: at, problem }
    }

    proof field.holds_what_is_written(
      step.destination,
      after_steps(steps[..at], old record),
      amount_of(steps, at, old record),
    )

    // A later step may overwrite the amount, so it's read back now.
    if edit tally is some(running) and running.step == at { running.add(step.destination, record) }
  }
}
