// A formula is a list of terms in postfix order, so (a + b) / 2 is a, b, add, 2, divide. Unlike a
// tree, a list is something that C can write out in place, and nothing that reads it has to
// recurse.

part proofs/formula

import ./constant { Constant }
import ./field { Field }
import ./problem { Problem }
import ./rounding { Rational }

// One term of a formula. An operator comes after its left formula and its right one.
pub type Term =
  // What a kind that's left as zero means. It's refused.
  | unset
  | field(Field)
  // Decimal text such as 365 or -0.25. Its size doesn't count a zero byte.
  | constant([u8])
  // left + right
  | add
  // left - right
  | subtract
  // left * right
  | multiply
  // left / right
  | divide

// The most fields and constants that one formula can have.
export const max_operands = 200

// In a posting, every field's scale is from minus this to this.
export const max_scale = 1000

pub spec fn Term.is_operand(self) -> Bool { self is :field(_) | :constant(_) }

pub spec fn Term.is_valid(self) -> Bool {
  if self is :constant(text) { Constant.of(text).is_valid() } else { self is not :unset }
}

// How many formulas the terms make, one after another. Each operator joins two into one.
pub spec fn formula_count(terms: [Term]) -> Int {
  2 * terms.count(term => term.is_operand()) - terms.size
}

// Whether the terms make exactly one formula, which isn't too long.
pub spec fn is_formula(terms: [Term]) -> Bool {
  (every term in terms { term.is_valid() })
    and (every end in 1..=terms.size { formula_count(terms[..end]) >= 1 })
    and formula_count(terms) == 1
    and terms.count(term => term.is_operand()) <= 200
}

// The exact value of each formula that the terms make, by school arithmetic on fractions.
pub spec fn values_in(terms: [Term], record: [u8]) -> [Rational] {
  term = terms.last() else return []
  before = values_in(terms[..terms.size - 1], record)
  if term is :field(field) { return before + [field.exact_value(field.units_in(record))] }
  if term is :constant(text) { return before + [Constant.of(text).value()] }

  left = before.size - 2
  if left < 0 {
    []
  } else {
    before[..left] + [term.applied_to(before[left], before[left + 1])]
  }
}

pub spec fn Term.applied_to(self, left: Rational, right: Rational) -> Rational {
  match self {
    :add => left.plus(right)
    :subtract => left.plus(Rational { ..right, top: -right.top })
    :multiply => left.times(right)
    else => left.over(right)
  }
}

// The value of the formula that ends with the last term.
pub spec fn value_in(terms: [Term], record: [u8]) -> Rational {
  values_in(terms, record).last() else Rational { top: 0, bottom: 1 }
}

// The order of the terms means what a caller expects, however the two formulas are nested.
pub proof fn operator_joins_its_formulas(
  left: [Term],
  right: [Term],
  operator: Term,
  record: [u8],
) {
  require is_formula(left), is_formula(right), not operator.is_operand()
  claim value_in(left + right + [operator], record)
    == operator.applied_to(value_in(left, record), value_in(right, record))

  earlier_values_stay([], left, record)
  earlier_values_stay(left, right, record)
}

pub spec fn divides_by_zero(terms: [Term], record: [u8]) -> Bool {
  any at, term in terms { term is :divide and value_in(terms[..at], record).top == 0 }
}

// Whether a posting can read or write this field.
pub spec fn is_usable(field: Field, record_size: Int) -> Bool {
  field.is_inside(record_size) and -1000 <= field.scale <= 1000
}

pub spec fn has_usable_fields(terms: [Term], record_size: Int) -> Bool {
  every term in terms {
    if term is :field(field) { is_usable(field, record_size) }
  }
}

pub spec fn has_numbers_in(terms: [Term], record: [u8]) -> Bool {
  every term in terms {
    if term is :field(field) { field.is_number_in(record) }
  }
}

// Whether this is the first problem of the leftmost field that has one.
pub spec fn has_problem(terms: [Term], record: [u8], problem: Problem) -> Bool {
  any at, term in terms {
    term is :field(field)
      and field.has_problem(record, problem)
      and has_numbers_in(terms[..at], record)
  }
}

pub fn is_well_formed(terms: [Term]) -> Bool {
  claim result == is_formula(terms)

  if terms.size >= 2 * max_operands { return false }

  var depth = 0
  for at, term in terms {
    invariant depth == formula_count(terms[..at])
    invariant every done in terms[..at] { done.is_valid() }
    invariant every end in 1..=at { formula_count(terms[..end]) >= 1 }

    match term {
      :unset => return false
      :constant(text) if not Constant.of(text).is_valid() => return false
      :field(_) | :constant(_) => depth += 1
      :add | :subtract | :multiply | :divide => depth -= 1
    }

    if depth < 1 { return false }
  }

  depth == 1
}

pub fn can_use(field: Field, record_size: Int) -> Bool {
  claim result == is_usable(field, record_size)

  field.fits_in(record_size) and -max_scale <= field.scale <= max_scale
}

pub fn fits_in(terms: [Term], record_size: Int) -> Bool {
  claim result == has_usable_fields(terms, record_size)

  terms.all(term => if term is :field(field) { can_use(field, record_size) } else { true })
}

pub fn validate(terms: [Term], record: [u8]) fails Problem {
  require fits_in(terms, record.size)
  proved require has_usable_fields(terms, record.size)
  claim succeeds == has_numbers_in(terms, record)
  claim if fails problem { has_problem(terms, record, problem) }

  for term in terms {
    if term is :field(field) { field.validate(record) }
  }
}
