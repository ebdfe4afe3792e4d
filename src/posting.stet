// Runs a list of steps on every record of a batch, or says why it can't.

import ./changes { Changes }
import ./evaluator { Evaluator }
import ./formula
import ./problem { Problem }
import ./step { Step }

// A record that can't be posted to, with its first failing step. Both count from 0.
pub data StepFailure { record: Int, step: Int, problem: Problem }

// Why a posting was refused. A name that a Refusal has too has the same number here.
pub type Reason =
  // Every record that would fail, in order, each with its first problem.
  | bad_records(List<StepFailure>)
  // The record size is below 1, or the buffer isn't a whole number of records.
  | bad_record_size
  // A formula's field has no digits, isn't wholly inside the record, or is past the scale limit.
  | bad_operand
  // The same, of a destination.
  | bad_destination
  // There are no steps, or a formula has no terms.
  | no_operation
  // A rounding rule was left as zero.
  | no_rounding
  // The terms don't make one formula, or there are too many, or one is unset or a bad constant.
  | bad_formula

// `step` is the lowest that the reason applies to. It's 0 for a bad record size, for no steps, and
// for bad records, which each have their own.
pub data PostingRefusal { reason: Reason, step: Int = 0 }

// Runs the steps on a copy of each record, and returns what's to be written.
pub fn stage(records: [u8], record_size: Int, steps: [Step]) -> Changes fails PostingRefusal {
  check_settings(records.size, record_size, steps)

  // With no records, nothing shows that one would fit in memory.
  if records.is_empty() { return Changes {} }

  count = records.size / record_size
  var changes = Changes.new(steps, record_size, count)
  var evaluator = Evaluator.new(), record = List<u8>(), failures = List<StepFailure>()
  for index in 0..count {
    record.clear()
    record.extend(records[index * record_size..(index + 1) * record_size])
    run_steps(edit evaluator, steps, index, edit record) catch failure { failures.push(failure) }
    changes.add(record)
  }

  if not failures.is_empty() { fail PostingRefusal { reason: :bad_records(failures) } }
  changes
}

// Gives the refusals that don't depend on the data.
fn check_settings(batch_size: Size, record_size: Int, steps: [Step]) fails PostingRefusal {
  if steps.is_empty() { fail PostingRefusal { reason: :no_operation } }
  if steps.find_where(step => step.formula.is_empty()) is some(at) {
    fail PostingRefusal { reason: :no_operation, step: at }
  }

  if steps.find_where(step => not formula.is_well_formed(step.formula)) is some(at) {
    fail PostingRefusal { reason: :bad_formula, step: at }
  }

  if steps.find_where(step => step.rounding is :unset) is some(at) {
    fail PostingRefusal { reason: :no_rounding, step: at }
  }

  if record_size < 1 or batch_size % record_size != 0 {
    fail PostingRefusal { reason: :bad_record_size }
  }

  if steps.find_where(step => not formula.fits_in(step.formula, record_size)) is some(at) {
    fail PostingRefusal { reason: :bad_operand, step: at }
  }

  if steps.find_where(step => not formula.can_use(step.destination, record_size)) is some(at) {
    fail PostingRefusal { reason: :bad_destination, step: at }
  }
}

// `index` is the record's position in the batch.
fn run_steps(edit evaluator: Evaluator, steps: [Step], index: Int, edit record: [u8])
    fails StepFailure {
  for at, step in steps {
    evaluator.run(step, edit record) catch problem {
      fail StepFailure { record: index, step: at, problem }
    }
  }
}
