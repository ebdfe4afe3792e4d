// Decides which way a result is rounded.

// What's left over when a magnitude is cut down to whole units of its last place.
pub type Fraction = zero | below_half | half | above_half

pub spec fn Fraction.exactly(rest: Int, unit: Int) -> Fraction {
  if rest == 0 { return :zero }
  if 2 * rest < unit { :below_half } else if 2 * rest == unit { :half } else { :above_half }
}

// Classifies `rest` / `unit`.
pub inline fn Fraction.of(rest: u64, unit: u64) -> Fraction {
  require rest < unit
  claim result == Fraction.exactly(rest, unit)

  lack = unit - rest
  Fraction.all[Int(rest > 0) + Int(rest >= lack) + Int(rest > lack)]
}

// Whether a magnitude that was cut down goes up by one. It only branches on the rule, since the
// processor can't predict the rest.
pub inline fn rounds_away(
  rule: Round,
  fraction: Fraction,
  is_negative: Bool,
  is_odd: Bool,
) -> Bool {
  match rule {
    :up => fraction != :zero
    :down => false
    :ceiling => (fraction != :zero) & (not is_negative)
    :floor => (fraction != :zero) & is_negative
    :half_up => (fraction == :above_half) | (fraction == :half)
    :half_down => fraction == :above_half
    :half_even => (fraction == :above_half) | ((fraction == :half) & is_odd)
  }
}

// Takes any exact answer, as (whole + rest / unit) with a sign, and measures the error of rounding
// it. That's in `unit`ths of the last place.
pub proof fn follows_each_rule(rule: Round, is_negative: Bool, whole: Int, rest: u64, unit: u64) {
  require whole >= 0, rest < unit

  spec goes_up = rounds_away(rule, Fraction.of(rest, unit), is_negative, whole % 2 == 1)
  spec rounded = if goes_up { whole + 1 } else { whole }
  spec growth = rounded * unit - (whole * unit + rest)
  spec gain = if is_negative { -growth } else { growth }

  // Whatever the rule, nobody gains or loses a whole unit, so an exact answer is left alone.
  claim -unit < gain < unit

  claim match rule {
    :up => growth >= 0
    :down => growth <= 0
    :ceiling => gain >= 0
    :floor => gain <= 0
    :half_up => -unit < 2 * growth <= unit
    :half_down => -unit <= 2 * growth < unit
    :half_even => -unit < 2 * growth < unit or (-unit <= 2 * growth <= unit and rounded % 2 == 0)
  }
}
