// One step of a posting, and what it does to a record.

import ./field { Field }
import ./formula { Term }
import ./job { Job }
import ./problem { Problem }
import ./request { Round }
import ./rounding { Rational }

// Sets a field to the exact value of a formula, rounded once.
pub data Step {
  // In postfix order, so (a + b) / 2 is a, b, add, 2, divide.
  formula: [Term],
  destination: Field,
  rounding: Round,
}

// Whether it can be tried on a record of this size.
pub spec fn Step.is_sound(self, record_size: Int) -> Bool {
  formula.is_formula(@formula)
    and @rounding is not :unset
    and formula.has_usable_fields(@formula, record_size)
    and formula.is_usable(@destination, record_size)
}

// The formula's exact value, in units of the destination's last decimal place.
pub spec fn Step.exact_answer_in(self, record: [u8]) -> Rational {
  formula.value_in(@formula, record).shifted(@destination.scale)
}

// The same, rounded once.
pub spec fn Step.answer_in(self, record: [u8]) -> Int {
  rule = @rounding.chosen() else return 0
  @exact_answer_in(record).rounded(rule)
}

// Whether the record can be given that amount.
pub spec fn Step.accepts(self, record: [u8]) -> Bool {
  formula.has_numbers_in(@formula, record)
    and not formula.divides_by_zero(@formula, record)
    and @destination.misfit(@answer_in(record)) is none
}

// Whether this is the first reason why it can't.
pub spec fn Step.has_problem(self, record: [u8], problem: Problem) -> Bool {
  if not formula.has_numbers_in(@formula, record) {
    return formula.has_problem(@formula, record, problem)
  }

  if formula.divides_by_zero(@formula, record) { return problem == :division_by_zero }
  @destination.misfit(@answer_in(record)) == problem
}

// The record as the step leaves it.
pub spec fn Step.applied_to(self, record: [u8]) -> [u8] {
  @destination.written_to(record, @answer_in(record))
}

// Whether the byte at this offset in a record belongs to any of the destinations.
pub spec fn is_written(steps: [Step], offset: Int) -> Bool {
  any step in steps { step.destination.covers(offset) }
}

// Whether the steps, taken together, write every byte of the field.
pub spec fn is_wholly_written(steps: [Step], field: Field) -> Bool {
  every offset in field.offset..field.end() { is_written(steps, offset) }
}

// Whether they write none of its bytes.
pub spec fn is_left_alone(steps: [Step], field: Field) -> Bool {
  every offset in field.offset..field.end() { not is_written(steps, offset) }
}

// Whether they write some of its bytes, but not all.
pub spec fn is_partly_written(steps: [Step], field: Field) -> Bool {
  not is_left_alone(steps, field) and not is_wholly_written(steps, field)
}

// The harm that mustn't be done, whatever the formula and the rule. The destination gets a valid
// number, nobody gains or loses a whole unit of its last place, and no debt becomes a credit or
// credit a debt.
pub proof fn keeps_the_amount(step: Step, before: [u8]) {
  require step.is_sound(before.size), step.accepts(before)

  spec exact = step.exact_answer_in(before)
  spec written = step.destination.units_in(step.applied_to(before))
  claim step.destination.holds(step.applied_to(before), step.answer_in(before))
  claim -exact.bottom < written * exact.bottom - exact.top < exact.bottom
  claim written == 0 or written.sign() == exact.top.sign()

  // A rule that rounds to the nearest is never out by more than half a unit.
  claim if step.rounding is :half_up | :half_down | :half_even {
    2 * (written * exact.bottom - exact.top).abs() <= exact.bottom
  }

  formula.bottoms_are_positive(step.formula, before)
  field.holds_what_is_written(step.destination, before, step.answer_in(before))
  magnitude = exact.top.abs()
  if step.rounding.chosen() is some(rule) {
    rounding.follows_each_rule(
      rule,
      exact.top < 0,
      magnitude / exact.bottom,
      magnitude % exact.bottom,
      exact.bottom,
    )
  }
}

// Whether it asks for just what one call of `apply` does.
spec fn Step.spells(self, job: Job) -> Bool {
  @destination == job.destination and @rounding.chosen() == job.rounding and match job.operation {
    :add(both) => @formula == [:field(both.left), :field(both.right), :add]
    :multiply(both) => @formula == [:field(both.left), :field(both.right), :multiply]
    :divide(both) => @formula == [:field(both.left), :field(both.right), :divide]
    :rescale(source) => @formula == [:field(source)]
  }
}

// Such a step accepts the same records as that call. If `after` is as `apply` claims to leave the
// record, the step leaves the same bytes.
pub proof fn agrees_with_its_job(step: Step, job: Job, before: [u8], after: [u8]) {
  require step.spells(job), after.size == before.size

  spec is_applied = job.destination.holds(after, job.answer_in(before))
    and every at in 0..after.size { job.destination.covers(at) or after[at] == before[at] }
  claim step.accepts(before) == job.accepts(before)
  claim if is_applied { step.applied_to(before) == after }

  prove formula.value_in(step.formula, before)
      == job.operation.exact_answer(job.operation.units_in(before)) by {
    unfold formula.values_in(step.formula, before) 4
  }

  prove step.answer_in(before) == job.answer_in(before)
  if is_applied {
    field.is_written_one_way(job.destination, before, after, job.answer_in(before))
  }
}
