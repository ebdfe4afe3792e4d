part of rounding

proof fn floor_is_unique(exact: Rational, below: Int) {
  require below * exact.bottom <= exact.top < (below + 1) * exact.bottom
  claim exact.top.floor_div(exact.bottom) == below
}

pub proof fn common_factor_cancels(exact: Rational, factor: Int, rule: Round) {
  require exact.bottom > 0, factor > 0

  spec scaled = Rational { top: exact.top * factor, bottom: exact.bottom * factor }
  claim scaled.rounded(rule) == exact.rounded(rule)

  below = exact.top.floor_div(exact.bottom)
  distance = exact.top - below * exact.bottom
  keeps_order(0, distance, factor)
}

pub proof fn keeps_order(a: Int, b: Int, factor: Int) {
  require factor > 0
  claim if a < b { a * factor + factor <= b * factor }
  claim if a == b { a * factor == b * factor }
  claim if a > b { a * factor >= b * factor + factor }
}

// Rounding never brings a number back below a whole limit.
pub proof fn stays_large(exact: Rational, limit: Int, rule: Round) {
  require exact.bottom > 0, limit > 0, exact.top.abs() >= limit * exact.bottom
  claim exact.rounded(rule).abs() >= limit
}

// In (head + tail / gap) / unit, a tail of less than half the gap only matters for its sign.
pub proof fn small_tail_only_tips(head: Int, tail: Int, gap: Int, unit: Int, rule: Round) {
  require unit > 0, 2 * tail.abs() < gap

  spec exact = Rational { top: head * gap + tail, bottom: unit * gap }
  spec tipped = Rational { top: 4 * head + tail.sign(), bottom: 4 * unit }
  claim exact.rounded(rule) == tipped.rounded(rule)

  below = tipped.top.floor_div(tipped.bottom)
  floor_is_unique(exact, below)
}

// Whether a sign, a whole part and a leftover are all that it takes to round an exact number.
pub spec fn rounds_to(
  is_negative: Bool,
  whole: Int,
  leftover: Leftover,
  exact: Rational,
  rule: Round,
) -> Bool {
  goes_up = rounds_away(rule, leftover, is_negative, whole % 2 == 1)
  with_sign(is_negative, whole + Int(goes_up)) == exact.rounded(rule)
}

// Long division multiplies the remainder and the divisor by the same factor.
pub proof fn divides_to(
  is_negative: Bool,
  top: Int,
  bottom: Int,
  whole: Int,
  rest: Int,
  unit: Int,
  rule: Round,
) {
  require bottom > 0, whole >= 0, 0 <= rest < unit, rest * bottom == (top - whole * bottom) * unit

  spec exact = Rational { top: with_sign(is_negative, top), bottom }
  claim rounds_to(is_negative, whole, Leftover.exactly(rest, unit), exact, rule)

  scaled = Rational { top: with_sign(is_negative, whole * unit + rest), bottom: unit }
  follows_each_rule(rule, is_negative, whole, rest, unit)
  common_factor_cancels(exact, unit, rule)
  common_factor_cancels(scaled, bottom, rule)
}
