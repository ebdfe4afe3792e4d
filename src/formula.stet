// A formula is a list of terms in postfix order, so (a + b) / 2 is a, b, add, 2, divide. Unlike a
// tree, a list is something that C can write out in place, and nothing that reads it has to
// recurse.

import ./constant { Constant }
import ./field { Field }
import ./problem { Problem }

// One term of a formula. An operator comes after its left formula and its right one.
pub type Term =
  // What a kind that's left as zero means. It's refused.
  | unset
  | field(Field)
  // Decimal text such as 365 or -0.25. Its size doesn't count a zero byte.
  | constant([u8])
  // left + right
  | add
  // left - right
  | subtract
  // left * right
  | multiply
  // left / right
  | divide

// The most fields and constants that one formula can have.
export const max_operands = 200

// In a posting, every field's scale is from minus this to this.
export const max_scale = 1000

// Whether the terms make exactly one formula, which isn't too long.
pub fn is_well_formed(terms: [Term]) -> Bool {
  if terms.size >= 2 * max_operands { return false }

  var depth = 0
  for term in terms {
    match term {
      :unset => return false
      :constant(text) if not Constant.of(text).is_valid() => return false
      :field(_) | :constant(_) => depth += 1
      :add | :subtract | :multiply | :divide => depth -= 1
    }

    if depth < 1 { return false }
  }

  depth == 1
}

// Whether a posting can read or write this field.
pub fn can_use(field: Field, record_size: Int) -> Bool {
  field.fits_in(record_size) and -max_scale <= field.scale <= max_scale
}

pub fn fits_in(terms: [Term], record_size: Int) -> Bool {
  terms.all(term => if term is :field(field) { can_use(field, record_size) } else { true })
}

// Fails with the first problem of the leftmost field that has one.
pub fn validate(terms: [Term], record: [u8]) fails Problem {
  for term in terms {
    if term is :field(field) { field.validate(record) }
  }
}
