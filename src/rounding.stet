// Decides which way a result is rounded.

part proofs/rounding

// An exact number, for claims. Its bottom is above zero, unless it comes from dividing by zero.
pub spec data Rational { top: Int, bottom: Int }

pub spec fn Rational.plus(self, other: Rational) -> Rational {
  Rational { top: @top * other.bottom + other.top * @bottom, bottom: @bottom * other.bottom }
}

pub spec fn Rational.times(self, other: Rational) -> Rational {
  Rational { top: @top * other.top, bottom: @bottom * other.bottom }
}

pub spec fn Rational.over(self, other: Rational) -> Rational {
  Rational { top: with_sign(other.top < 0, @top * other.bottom), bottom: @bottom * other.top.abs() }
}

// Multiplies by 10 to the power `places`, which may be negative. pow10 is 1 below zero.
pub spec fn Rational.shifted(self, places: Int) -> Rational {
  Rational { top: @top * pow10(places), bottom: @bottom * pow10(-places) }
}

// The whole number that a rule picks, from the two on either side of an exact one.
pub spec fn Rational.rounded(self, rule: Round) -> Int {
  opaque

  if @bottom <= 0 { return 0 }
  below = @top.floor_div(@bottom)
  above = below + 1
  distance = @top - below * @bottom
  if distance == 0 { return below }

  (inward, outward) = if @top > 0 { (below, above) } else { (above, below) }
  nearest = if 2 * distance < @bottom { below } else { above }
  is_tie = 2 * distance == @bottom
  match rule {
    :up => outward
    :down => inward
    :ceiling => above
    :floor => below
    :half_up => if is_tie { outward } else { nearest }
    :half_down => if is_tie { inward } else { nearest }
    :half_even => if not is_tie { nearest } else if below % 2 == 0 { below } else { above }
  }
}

pub spec fn with_sign(is_negative: Bool, magnitude: Int) -> Int {
  if is_negative { -magnitude } else { magnitude }
}

// What's left over when a magnitude is cut down to whole units of its last place.
pub type Leftover = zero | below_half | half | above_half

pub spec fn Leftover.exactly(rest: Int, unit: Int) -> Leftover {
  if rest == 0 { return :zero }
  if 2 * rest < unit { :below_half } else if 2 * rest == unit { :half } else { :above_half }
}

// Classifies `rest` / `unit`.
pub inline fn Leftover.of(rest: u64, unit: u64) -> Leftover {
  require rest < unit
  claim result == Leftover.exactly(rest, unit)

  lack = unit - rest
  Leftover.all[Int(rest > 0) + Int(rest >= lack) + Int(rest > lack)]
}

// Whether a magnitude that was cut down goes up by one. It only branches on the rule, since the
// processor can't predict the rest.
pub inline fn rounds_away(
  rule: Round,
  leftover: Leftover,
  is_negative: Bool,
  is_odd: Bool,
) -> Bool {
  match rule {
    :up => leftover != :zero
    :down => false
    :ceiling => (leftover != :zero) & (not is_negative)
    :floor => (leftover != :zero) & is_negative
    :half_up => (leftover == :above_half) | (leftover == :half)
    :half_down => leftover == :above_half
    :half_even => (leftover == :above_half) | ((leftover == :half) & is_odd)
  }
}

// Takes any exact answer, as (whole + rest / unit) with a sign, and measures the error of rounding
// it. That's in `unit`ths of the last place.
pub proof fn follows_each_rule(rule: Round, is_negative: Bool, whole: Int, rest: Int, unit: Int) {
  require whole >= 0, 0 <= rest < unit

  spec goes_up = rounds_away(rule, Leftover.exactly(rest, unit), is_negative, whole % 2 == 1)
  spec rounded = if goes_up { whole + 1 } else { whole }
  spec growth = rounded * unit - (whole * unit + rest)
  spec gain = if is_negative { -growth } else { growth }

  spec exact = Rational { top: with_sign(is_negative, whole * unit + rest), bottom: unit }
  claim with_sign(is_negative, rounded) == exact.rounded(rule)

  // Whatever the rule, nobody gains or loses a whole unit, so an exact answer is left alone.
  claim -unit < gain < unit

  claim match rule {
    :up => growth >= 0
    :down => growth <= 0
    :ceiling => gain >= 0
    :floor => gain <= 0
    :half_up => -unit < 2 * growth <= unit
    :half_down => -unit <= 2 * growth < unit
    :half_even => -unit < 2 * growth < unit or (-unit <= 2 * growth <= unit and rounded % 2 == 0)
  }
}
