const digit = Field { offset: 0, digits: 1, scale: 0 }

test "a formula is an operand, or two formulas and then an operator" {
  a = Term.field(digit)
  expect is_well_formed([a])
  expect is_well_formed([a, :constant("365"), each(Term.add, :subtract, :multiply, :divide)])
  expect is_well_formed([a, a, :add, a, a, :subtract, :divide])
}

test "a formula with a part missing or left over is malformed" {
  a = Term.field(digit)
  expect not is_well_formed([])
  expect not is_well_formed([:add])
  expect not is_well_formed([a, a])
  expect not is_well_formed([a, :add, a])
  expect not is_well_formed([a, a, :add, :add])
  expect not is_well_formed([:unset])
  expect not is_well_formed([a, :unset, :add])
  expect not is_well_formed([a, a, :unset])
  expect not is_well_formed([a, :constant(""), :add])
}

test "a formula can have 200 operands, and no more" {
  count = each(200, 201)
  terms = List.filled(count, Term.field(digit)) + List.filled(count - 1, Term.add)
  expect is_well_formed(terms) == (count == 200)
}

test "every field has to be inside the record, with a scale from -1000 to 1000" {
  expect fits_in([:field(Field { ..digit, scale: each(-1000, 1000) })], 1)
  scale = each(-1001, 1001, i32.min_value(), i32.max_value())
  expect not fits_in([:field(digit), :field(Field { ..digit, scale }), :add], 1)
  expect not fits_in([:constant("1"), :field(Field { ..digit, offset: 1 }), :add], 1)
}

test "bad data is found in the formula's order, and not the record's" {
  terms: List<Term> = [:field(Field { ..digit, offset: 1 }), :field(digit), :add]
  expect validate(terms, [0xAC, 0x34]) fails :bad_sign(1)
  expect validate(terms, [0xAC, 0x3C]) fails :bad_digit(0)
  expect validate(terms, [0x1C, 0x3C, 0x40]) succeeds
}
