// Works out one step of a posting on one record.

import ./constant { Constant }
import ./exact { Exact }
import ./field
import ./formula { Term }
import ./natural { Natural }
import ./problem { Problem }
import ./step { Step }

// This is all scratch space, kept so that a batch doesn't allocate for each record. For that reason
// nothing is popped from the stack.
pub type Evaluator {
  stack: List<Exact> = [],
  answer: Natural = Natural {},
  spare: Natural = Natural {},
}

pub fn Evaluator.new() -> Evaluator { Evaluator {} }

// Writes the step's amount to its destination.
pub fn Evaluator.run(edit self, step: Step, edit record: [u8]) fails Problem {
  require formula.fits_in(step.formula, record.size), step.destination.fits_in(record.size)
  proved require step.is_sound(record.size)
  claim succeeds == step.accepts(old record)
  claim if succeeds { record == step.applied_to(old record) }
  claim if fails problem { step.has_problem(old record, problem) }

  rule = step.rounding.chosen() else panic("a step with no rule is refused")
  destination = step.destination
  formula.validate(step.formula, record)
  @evaluate(step.formula, record)
  @stack[0].round(destination.scale, rule, edit @answer, edit @spare)
  destination.write(
    @answer,
    @stack[0].is_negative,
    edit record[destination.offset..destination.offset + destination.size()],
  )
  proof field.is_written_one_way(destination, old record, record, step.answer_in(old record))
}

// Leaves the formula's exact value at the bottom of the stack.
fn Evaluator.evaluate(edit self, terms: [Term], record: [u8]) fails Problem {
  proved require formula.is_formula(terms), formula.has_numbers_in(terms, record)
  claim fails == formula.divides_by_zero(terms, record)
  claim if fails { fails :division_by_zero }
  claim if succeeds {
    @stack.size > 0 and @stack[0].holds(formula.value_in(terms, record))
  }

  var depth = 0
  for at, term in terms {
    spec values = formula.values_in(terms[..at], record)

    invariant depth == values.size
      and depth == formula.formula_count(terms[..at])
      and depth <= @stack.size
    invariant every slot in 0..depth { @stack[slot].holds(values[slot]) }

    if depth == @stack.size { @stack.push(Exact {}) }
    match term {
      :field(source) => {
        @stack[depth].set_to_field(source, record)
        depth += 1
      }
      :constant(text) => {
        @stack[depth].set_to_constant(Constant.of(text), edit @spare)
        depth += 1
      }
      else => {
        depth -= 1
        combine(term, edit @stack[depth - 1], edit @stack[depth], edit @spare)
      }
    }
  }
}

// Leaves the answer in `left`, and uses up `right`.
fn combine(operator: Term, edit left: Exact, edit right: Exact, edit spare: Natural) fails Problem {
  proved require operator is :add | :subtract | :multiply | :divide
  proved require left.is_normal(), right.is_normal()
  claim fails == (operator is :divide and (old right).value().top == 0)
  claim if fails { fails :division_by_zero }
  claim if succeeds {
    left.holds(operator.applied_to((old left).value(), (old right).value()))
  }

  match operator {
    :add => left.add(edit right, edit spare)
    :subtract => {
      right.negate()
      left.add(edit right, edit spare)
    }
    :multiply => left.multiply(right, edit spare)
    :divide => {
      if right.top.is_zero() { fail :division_by_zero }
      left.divide(right, edit spare)
    }
    :unset | :field(_) | :constant(_) => panic("that isn't an operator")
  }
}
