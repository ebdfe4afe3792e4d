// Works out one step of a posting on one record.

import ./constant { Constant }
import ./exact { Exact }
import ./formula { Term }
import ./natural { Natural }
import ./problem { Problem }
import ./step { Step }

// This is all scratch space, kept so that a batch doesn't allocate for each record. For that reason
// nothing is popped from the stack.
pub type Evaluator {
  stack: List<Exact> = [],
  answer: Natural = Natural {},
  spare: Natural = Natural {},
}

pub fn Evaluator.new() -> Evaluator { Evaluator {} }

// Writes the step's amount to its destination.
pub fn Evaluator.run(edit self, step: Step, edit record: [u8]) fails Problem {
  rule = step.rounding.chosen() else panic("a step with no rule is refused")
  field = step.destination
  formula.validate(step.formula, record)
  @evaluate(step.formula, record)
  @stack[0].round(field.scale, rule, edit @answer, edit @spare)
  field.write(
    @answer,
    @stack[0].is_negative,
    edit record[field.offset..field.offset + field.size()],
  )
}

// Leaves the formula's exact value at the bottom of the stack.
fn Evaluator.evaluate(edit self, terms: [Term], record: [u8]) fails Problem {
  var depth = 0
  for term in terms {
    if depth == @stack.size { @stack.push(Exact {}) }
    match term {
      :field(field) => {
        @stack[depth].set_to_field(field, record)
        depth += 1
      }
      :constant(text) => {
        @stack[depth].set_to_constant(Constant.of(text), edit @spare)
        depth += 1
      }
      else => {
        depth -= 1
        combine(term, edit @stack[depth - 1], edit @stack[depth], edit @spare)
      }
    }
  }
}

// Leaves the answer in `left`, and uses up `right`.
fn combine(operator: Term, edit left: Exact, edit right: Exact, edit spare: Natural) fails Problem {
  match operator {
    :add => left.add(edit right, edit spare)
    :subtract => {
      right.negate()
      left.add(edit right, edit spare)
    }
    :multiply => left.multiply(right, edit spare)
    :divide => {
      if right.top.is_zero() { fail :division_by_zero }
      left.divide(right, edit spare)
    }
    :unset | :field(_) | :constant(_) => panic("that isn't an operator")
  }
}
