part of calculator

// Whether a sign, a whole part and a leftover are all that it takes to round an exact number.
pub spec fn rounds_to(
  is_negative: Bool,
  whole: Int,
  leftover: Leftover,
  exact: Rational,
  rule: Round,
) -> Bool {
  goes_up = rounds_away(rule, leftover, is_negative, whole % 2 == 1)
  with_sign(is_negative, whole + Int(goes_up)) == exact.rounded(rule)
}

// Padding multiplies the top and the bottom by the same factor.
proof fn drops_to(
  is_negative: Bool,
  top: Int,
  bottom: Int,
  exact: Rational,
  factor: Int,
  rule: Round,
) {
  require top >= 0, exact.bottom > 0, factor > 0
  require with_sign(is_negative, top) == exact.top * factor, bottom == exact.bottom * factor
  claim bottom > 0
    and rounds_to(is_negative, top / bottom, Leftover.exactly(top % bottom, bottom), exact, rule)

  rounding.common_factor_cancels(exact, factor, rule)
  rounding.follows_each_rule(rule, is_negative, top / bottom, top % bottom, bottom)
}

// Long division multiplies the remainder and the divisor by the same factor.
pub proof fn divides_to(
  is_negative: Bool,
  top: Int,
  bottom: Int,
  whole: Int,
  rest: Int,
  unit: Int,
  rule: Round,
) {
  require bottom > 0, whole >= 0, 0 <= rest < unit, rest * bottom == (top - whole * bottom) * unit

  spec exact = Rational { top: with_sign(is_negative, top), bottom }
  claim rounds_to(is_negative, whole, Leftover.exactly(rest, unit), exact, rule)

  scaled = Rational { top: with_sign(is_negative, whole * unit + rest), bottom: unit }
  rounding.follows_each_rule(rule, is_negative, whole, rest, unit)
  rounding.common_factor_cancels(exact, unit, rule)
  rounding.common_factor_cancels(scaled, bottom, rule)
}
