part of formula

// A formula's operators never reach back to the terms before it.
proof fn earlier_values_stay(earlier: [Term], terms: [Term], record: [u8]) {
  require every end in 1..=terms.size { formula_count(terms[..end]) >= 1 }
  decreases terms.size
  claim values_in(terms, record).size == formula_count(terms)
  claim values_in(earlier + terms, record) == values_in(earlier, record) + values_in(terms, record)

  if terms.size > 0 {
    earlier_values_stay(earlier, terms[..terms.size - 1], record)
  }
}

pub proof fn bottoms_are_positive(terms: [Term], record: [u8]) {
  require not divides_by_zero(terms, record), every term in terms { term is not :unset }
  decreases terms.size
  claim every value in values_in(terms, record) { value.bottom > 0 }

  if terms.size > 0 { bottoms_are_positive(terms[..terms.size - 1], record) }
}
