// A job as a C caller gives it. C fills whatever is left out with zero, which is a variant's first
// case, so `unset` has to stay first in the two types here. A `Job` has no such cases, so nothing
// can be calculated until both have been chosen. The types' names are those of the C header.

import ./field { Field }
import ./job { Job, Operands }

// A calculation, with the fields that it reads.
pub type Operation =
  // What a kind that's left as zero means. It's refused.
  | unset
  // left + right
  | add(Operands)
  // left * right
  | multiply(Operands)
  // left / right
  | divide(Operands)
  // The same number, with the destination's digits and decimal places.
  | rescale(Field)

// A rounding rule. One that's left as zero is `unset`, and is refused.
pub type Round = unset | up | down | ceiling | floor | half_up | half_down | half_even

pub data Request { operation: Operation, destination: Field, rounding: Round }

// The job that the caller chose, or none if its operation or its rule was left out.
pub spec fn Request.job(self) -> Job? {
  Job {
    operation: try @operation.chosen(),
    destination: @destination,
    rounding: try @rounding.chosen(),
  }
}

pub fn Operation.chosen(self) -> job.Operation? {
  // The claims of `apply` rely on this, so it mustn't swap one operation or field for another.
  claim (result is none) == (self is :unset)
  claim if result is some(:add(both)) { self == :add(both) }
  claim if result is some(:multiply(both)) { self == :multiply(both) }
  claim if result is some(:divide(both)) { self == :divide(both) }
  claim if result is some(:rescale(source)) { self == :rescale(source) }

  match self {
    :unset => none
    :add(both) => :add(both)
    :multiply(both) => :multiply(both)
    :divide(both) => :divide(both)
    :rescale(source) => :rescale(source)
  }
}

pub fn Round.chosen(self) -> prelude.Round? {
  claim (result is none) == (self is :unset)
  claim if result is some(rule) { rule.name == @name }

  match self {
    :unset => none
    :up => :up
    :down => :down
    :ceiling => :ceiling
    :floor => :floor
    :half_up => :half_up
    :half_down => :half_down
    :half_even => :half_even
  }
}
