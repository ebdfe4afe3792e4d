// One step of a posting, and what it does to a record.

import ./field { Field }
import ./formula { Term }
import ./problem { Problem }
import ./request { Round }
import ./rounding { Rational }

// Sets a field to the exact value of a formula, rounded once.
pub data Step {
  // In postfix order, so (a + b) / 2 is a, b, add, 2, divide.
  formula: [Term],
  destination: Field,
  rounding: Round,
}

// Whether it can be tried on a record of this size.
pub spec fn Step.is_sound(self, record_size: Int) -> Bool {
  formula.is_formula(@formula)
    and @rounding is not :unset
    and formula.has_usable_fields(@formula, record_size)
    and formula.is_usable(@destination, record_size)
}

// The formula's exact value, in units of the destination's last decimal place.
pub spec fn Step.exact_answer_in(self, record: [u8]) -> Rational {
  formula.value_in(@formula, record).shifted(@destination.scale)
}

// The same, rounded once.
pub spec fn Step.answer_in(self, record: [u8]) -> Int {
  rule = @rounding.chosen() else return 0
  @exact_answer_in(record).rounded(rule)
}

// Whether the record can be given that amount.
pub spec fn Step.accepts(self, record: [u8]) -> Bool {
  formula.has_numbers_in(@formula, record)
    and not formula.divides_by_zero(@formula, record)
    and @destination.misfit(@answer_in(record)) is none
}

// Whether this is the first reason why it can't.
pub spec fn Step.has_problem(self, record: [u8], problem: Problem) -> Bool {
  if not formula.has_numbers_in(@formula, record) {
    return formula.has_problem(@formula, record, problem)
  }

  if formula.divides_by_zero(@formula, record) { return problem == :division_by_zero }
  @destination.misfit(@answer_in(record)) == problem
}

// The record as the step leaves it.
pub spec fn Step.applied_to(self, record: [u8]) -> [u8] {
  @destination.written_to(record, @answer_in(record))
}

// Whether the byte at this offset in a record belongs to any of the destinations.
pub spec fn is_written(steps: [Step], offset: Int) -> Bool {
  any step in steps { step.destination.covers(offset) }
}
