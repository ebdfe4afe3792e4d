// Decides which way a result is rounded.

// What's left over when a magnitude is cut down to whole units of its last place.
pub type Fraction = zero | below_half | half | above_half

// Classifies `rest` / `unit`.
pub inline fn Fraction.of(rest: i128, unit: i128) -> Fraction {
  require 0 <= rest < unit

  if rest == 0 { return :zero }
  if rest < unit - rest { :below_half } else if rest == unit - rest { :half } else { :above_half }
}

// Whether a magnitude that was cut down goes up by one.
pub table rounds_away(rule: Round, fraction: Fraction, is_negative: Bool, is_odd: Bool) -> Bool {
  _          | :zero       | _ | _ => false
  :up        | _           | _ | _ => true
  :down      | _           | _ | _ => false
  :ceiling   | _           | _ | _ => not is_negative
  :floor     | _           | _ | _ => is_negative
  _          | :below_half | _ | _ => false
  _          | :above_half | _ | _ => true
  :half_up   | :half       | _ | _ => true
  :half_down | :half       | _ | _ => false
  :half_even | :half       | _ | _ => is_odd
}

// Takes any exact answer, as (whole + rest / unit) with a sign, and measures the error of rounding
// it. That's in `unit`ths of the last place.
pub proof fn follows_each_rule(rule: Round, is_negative: Bool, whole: Int, rest: i128, unit: i128) {
  require whole >= 0, 0 <= rest < unit

  spec goes_up = rounds_away(rule, Fraction.of(rest, unit), is_negative, whole % 2 == 1)
  spec rounded = if goes_up { whole + 1 } else { whole }
  spec growth = rounded * unit - (whole * unit + rest)
  spec gain = if is_negative { -growth } else { growth }

  // Whatever the rule, nobody gains or loses a whole unit, so an exact answer is left alone.
  claim -unit < gain < unit

  claim match rule {
    :up => growth >= 0
    :down => growth <= 0
    :ceiling => gain >= 0
    :floor => gain <= 0
    :half_up => -unit < 2 * growth <= unit
    :half_down => -unit <= 2 * growth < unit
    :half_even => -unit < 2 * growth < unit or (-unit <= 2 * growth <= unit and rounded % 2 == 0)
  }
}
