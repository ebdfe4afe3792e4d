part of calculator

// Padding multiplies the top and the bottom by the same factor.
proof fn drops_to(
  is_negative: Bool,
  top: Int,
  bottom: Int,
  exact: Rational,
  factor: Int,
  rule: Round,
) {
  require top >= 0, exact.bottom > 0, factor > 0
  require with_sign(is_negative, top) == exact.top * factor, bottom == exact.bottom * factor
  claim bottom > 0
    and rounds_to(is_negative, top / bottom, Leftover.exactly(top % bottom, bottom), exact, rule)

  rounding.common_factor_cancels(exact, factor, rule)
  rounding.follows_each_rule(rule, is_negative, top / bottom, top % bottom, bottom)
}

// Padding the left factor's digits pads their product by as much.
proof fn product_is_padded(left: Int, right: Int, zeros: Int, padding: Int) {
  require zeros >= 0, padding >= 0
  claim left * pow10(zeros + padding) * right == left * pow10(zeros) * right * pow10(padding)
}
