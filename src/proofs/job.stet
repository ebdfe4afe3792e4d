part of job

// Why `Job.alignment` changes no answer. First the exact answer is put in terms of the gaps between
// the decimal points. Then each gap is narrowed in turn.

proof fn narrowing_is_harmless(job: Job, alignment: Alignment, units: Units) {
  require job.is_possible(), is_narrowed(job, alignment)
  require job.operation.can_hold(units), not job.operation.divides_by_zero(units)
  claim are_alike(
    alignment.answer(job.operation, units).rounded(job.rounding),
    job.answer(units),
    pow10(job.destination.digits),
  )

  (left, right, rule) = (units.left, units.right, job.rounding)
  (places, digits) = (Int(job.destination.scale), job.destination.digits)
  if job.operation is :add(both) {
    (left_places, right_places) = (Int(both.left.scale), Int(both.right.scale))
    widest = both.left.digits + both.right.digits + digits + 2
    widest_gap(both.left.digits, both.right.digits, digits)
    exact_sum(units, both, places, rule)
    if left_places <= right_places {
      sum_narrows(left, left_places, right, right_places, places, widest, pow10(digits), rule)
    } else {
      sum_narrows(right, right_places, left, left_places, places, widest, pow10(digits), rule)
    }
  } else if job.operation is :multiply(both) {
    widest_gap(both.left.digits, both.right.digits, digits)
    exact_product(units, both, places, rule)
    shift_narrows(
      Rational { top: left * right, bottom: 1 },
      places - both.left.scale - both.right.scale,
      both.left.digits + both.right.digits + digits + 2,
      pow10(digits),
      rule,
    )
  } else if job.operation is :divide(both) {
    widest_gap(both.left.digits, both.right.digits, digits)
    exact_quotient(units, both, places, rule)
    shift_narrows(
      Rational { top: with_sign(right < 0, left), bottom: right.abs() },
      places - both.left.scale + both.right.scale,
      both.left.digits + both.right.digits + digits + 2,
      pow10(digits),
      rule,
    )
  } else if job.operation is :rescale(source) {
    widest_gap(source.digits, 0, digits)
    shifts_add_up(Rational { top: left, bottom: 1 }, -Int(source.scale), 0, places, rule)
    shift_narrows(
      Rational { top: left, bottom: 1 },
      places - source.scale,
      source.digits + digits + 2,
      pow10(digits),
      rule,
    )
  }
}

// How far `Job.alignment` moves each decimal point.
spec fn is_narrowed(job: Job, alignment: Alignment) -> Bool {
  (places, digits) = (Int(job.destination.scale), job.destination.digits)
  (left, right, extra) = (alignment.left_zeros, alignment.right_zeros, alignment.extra_places)
  match job.operation {
    :add(both) => {
      widest = both.left.digits + both.right.digits + digits + 2
      middle = median(both.left.scale, both.right.scale, places)
      kept = narrowed(places - middle, widest)
      min(min(left, right), extra) == 0
        and left - extra == kept - narrowed(both.left.scale - middle, widest)
        and right - extra == kept - narrowed(both.right.scale - middle, widest)
    }
    :multiply(both) => min(left, extra) == 0
      and left - extra == narrowed(
        places - both.left.scale - both.right.scale,
        both.left.digits + both.right.digits + digits + 2,
      )
    :divide(both) => min(left, right) == 0
      and left - right == narrowed(
        places - both.left.scale + both.right.scale,
        both.left.digits + both.right.digits + digits + 2,
      )
    :rescale(source) => min(left, extra) == 0
      and left - extra == narrowed(places - source.scale, source.digits + digits + 2)
  }
}

spec fn narrowed(gap: Int, widest: Int) -> Int { max(-widest, min(gap, widest)) }

spec fn median(a: Int, b: Int, c: Int) -> Int { max(min(a, b), min(max(a, b), c)) }

// The widest gap dwarfs any operand, any product and any result that fits.
proof fn widest_gap(left: Int, right: Int, destination: Int) {
  require left >= 0, right >= 0, destination >= 0

  spec widest = pow10(left + right + destination + 2)
  claim 100 * pow10(left) <= widest and 100 * pow10(right) <= widest
  claim 100 * pow10(destination) <= widest
  claim 100 * pow10(left) * pow10(right) <= widest and pow10(right) * pow10(destination) <= widest

  all = left + right + destination
  pow10_of_sum(left, right)
  pow10_of_sum(right, destination)
  pow10_grows(left + right, all)
  pow10_grows(right + destination, all)
}

proof fn three_powers(a: Int, b: Int, c: Int) {
  claim pow10(a) * pow10(b) * pow10(c) == pow10(max(a, 0) + max(b, 0) + max(c, 0))

  pow10_of_sum(max(a, 0), max(b, 0))
  pow10_of_sum(max(a, 0) + max(b, 0), max(c, 0))
}

proof fn shifts_add_up(start: Rational, a: Int, b: Int, c: Int, rule: Round) {
  require start.bottom > 0
  claim start.shifted(a).shifted(b).shifted(c).rounded(rule)
    == start.shifted(a + b + c).rounded(rule)

  shift = a + b + c
  common = max(a, 0) + max(b, 0) + max(c, 0) - max(shift, 0)
  three_powers(a, b, c)
  three_powers(-a, -b, -c)
  three_powers(shift, common, 0)
  three_powers(-shift, common, 0)
  multiply_both_sides(pow10(a) * pow10(b) * pow10(c), pow10(shift) * pow10(common), start.top)
  rounding.common_factor_cancels(start.shifted(shift), pow10(common), rule)
}

proof fn exact_product(units: Units, both: Operands, places: Int, rule: Round) {
  spec start = Rational { top: units.left * units.right, bottom: 1 }
  claim Operation.multiply(both).exact_answer(units).shifted(places).rounded(rule)
    == start.shifted(places - both.left.scale - both.right.scale).rounded(rule)

  shifts_add_up(start, -Int(both.left.scale), -Int(both.right.scale), places, rule)
}

proof fn exact_quotient(units: Units, both: Operands, places: Int, rule: Round) {
  require units.right != 0

  spec start = Rational { top: with_sign(units.right < 0, units.left), bottom: units.right.abs() }
  claim Operation.divide(both).exact_answer(units).shifted(places).rounded(rule)
    == start.shifted(places - both.left.scale + both.right.scale).rounded(rule)

  shifts_add_up(start, -Int(both.left.scale), both.right.scale, places, rule)
}

// A sum, with all three decimal points moved to the finest one.
spec fn lined_up(
  left: Int,
  left_places: Int,
  right: Int,
  right_places: Int,
  places: Int,
) -> Rational {
  finest = max(max(left_places, right_places), places)
  Rational {
    top: left * pow10(finest - left_places) + right * pow10(finest - right_places),
    bottom: pow10(finest - places),
  }
}

proof fn exact_sum(units: Units, both: Operands, places: Int, rule: Round) {
  spec a = Int(both.left.scale)
  spec b = Int(both.right.scale)
  spec lined = lined_up(units.left, a, units.right, b, places)
  claim Operation.add(both).exact_answer(units).shifted(places).rounded(rule) == lined.rounded(rule)

  finest = max(max(a, b), places)
  common = max(a, 0) + max(b, 0) + max(-places, 0) - (finest - places)
  three_powers(-a, b, places)
  three_powers(a, -b, places)
  three_powers(a, b, -places)
  pow10_of_sum(finest - a, common)
  pow10_of_sum(finest - b, common)
  pow10_of_sum(finest - places, common)
  multiply_both_sides(
    pow10(-a) * pow10(b) * pow10(places),
    pow10(finest - a) * pow10(common),
    units.left,
  )
  multiply_both_sides(
    pow10(a) * pow10(-b) * pow10(places),
    pow10(finest - b) * pow10(common),
    units.right,
  )
  rounding.common_factor_cancels(lined, pow10(common), rule)
}

// Past the widest gap, a number is zero, or overflows, or only tips the rounding.
proof fn shift_narrows(start: Rational, shift: Int, widest: Int, limit: Int, rule: Round) {
  require start.bottom > 0, widest > 0, limit > 0
  require 100 * start.top.abs() <= pow10(widest), start.bottom * limit <= pow10(widest)

  spec wide = start.shifted(shift)
  spec narrow = start.shifted(narrowed(shift, widest))
  claim are_alike(narrow.rounded(rule), wide.rounded(rule), limit)

  if shift > widest and start.top != 0 {
    pow10_grows(widest, shift)
    rounding.stays_large(wide, limit, rule)
    rounding.stays_large(narrow, limit, rule)
  } else if shift < -widest {
    pow10_grows(widest, -shift)

    // Both are less than half a unit, so only their sign matters.
    rounding.small_tail_only_tips(0, start.top, wide.bottom, 1, rule)

    // The narrowed one has the same sign, so it rounds the same way.
    rounding.small_tail_only_tips(0, start.top, narrow.bottom, 1, rule)
  }
}

// `high` has no more decimal places than `low`.
proof fn sum_narrows(
  high: Int,
  high_places: Int,
  low: Int,
  low_places: Int,
  places: Int,
  widest: Int,
  limit: Int,
  rule: Round,
) {
  require high_places <= low_places, widest > 0, 0 < 100 * limit <= pow10(widest)
  require 100 * high.abs() <= pow10(widest), 100 * low.abs() <= pow10(widest)

  spec middle = median(high_places, low_places, places)
  spec wide = lined_up(high, high_places, low, low_places, places)
  spec narrow = lined_up(
    high,
    narrowed(high_places - middle, widest),
    low,
    narrowed(low_places - middle, widest),
    narrowed(places - middle, widest),
  )
  claim are_alike(narrow.rounded(rule), wide.rounded(rule), limit)

  if places <= high_places {
    both_are_finer(high, low, low_places - high_places, high_places - places, widest, rule)
  } else if places <= low_places {
    one_is_finer(high, low, places - high_places, low_places - places, widest, limit, rule)
  } else {
    neither_is_finer(high, low, low_places - high_places, places - low_places, widest, limit, rule)
  }
}

// (high + low / 10^apart) / 10^dropped
spec fn finer_sum(high: Int, low: Int, apart: Int, dropped: Int) -> Rational {
  Rational { top: high * pow10(apart) + low, bottom: pow10(apart + dropped) }
}

proof fn both_are_finer(high: Int, low: Int, apart: Int, dropped: Int, widest: Int, rule: Round) {
  require apart >= 0, dropped >= 0, widest > 0
  require 100 * high.abs() <= pow10(widest), 100 * low.abs() <= pow10(widest)

  spec near = min(apart, widest)
  claim finer_sum(high, low, near, min(dropped, widest)).rounded(rule)
    == finer_sum(high, low, apart, dropped).rounded(rule)

  tail_narrows(high, low, apart, dropped, widest, rule)
  if dropped > widest {
    top = high * pow10(near) + low
    pow10_of_sum(near, widest)
    rounding.small_tail_only_tips(0, top, pow10(near + widest), 1, rule)
    rounding.small_tail_only_tips(0, top, pow10(near + dropped), 1, rule)
  }
}

proof fn tail_narrows(high: Int, low: Int, apart: Int, dropped: Int, widest: Int, rule: Round) {
  require apart >= 0, dropped >= 0, widest > 0, 100 * low.abs() <= pow10(widest)
  claim finer_sum(high, low, min(apart, widest), dropped).rounded(rule)
    == finer_sum(high, low, apart, dropped).rounded(rule)

  if apart > widest {
    pow10_grows(widest, apart)
    pow10_of_sum(apart, dropped)
    pow10_of_sum(widest, dropped)
    rounding.small_tail_only_tips(high, low, pow10(apart), pow10(dropped), rule)
    rounding.small_tail_only_tips(high, low, pow10(widest), pow10(dropped), rule)
  }
}

// high * 10^zeros + low / 10^dropped
spec fn split_sum(high: Int, low: Int, zeros: Int, dropped: Int) -> Rational {
  Rational { top: high * pow10(zeros + dropped) + low, bottom: pow10(dropped) }
}

proof fn one_is_finer(
  high: Int,
  low: Int,
  zeros: Int,
  dropped: Int,
  widest: Int,
  limit: Int,
  rule: Round,
) {
  require zeros >= 0, dropped >= 0, widest > 0
  require 0 < 100 * limit <= pow10(widest), 100 * low.abs() <= pow10(widest)

  spec wide = split_sum(high, low, zeros, dropped)
  spec narrow = split_sum(high, low, min(zeros, widest), min(dropped, widest))
  claim are_alike(narrow.rounded(rule), wide.rounded(rule), limit)

  // Either both sums overflow, or `high` is worth the same in both.
  if zeros > widest and high != 0 {
    high_overflows(high, low, zeros, dropped, widest, limit)
    high_overflows(high, low, widest, min(dropped, widest), widest, limit)
    rounding.stays_large(wide, limit, rule)
    rounding.stays_large(narrow, limit, rule)
  } else {
    pow10_of_sum(zeros, dropped)
    pow10_of_sum(zeros, min(dropped, widest))
    tail_narrows(high * pow10(zeros), low, dropped, 0, widest, rule)
  }
}

// Across the widest gap, `low` can't cancel enough of `high` for the sum to fit.
proof fn high_overflows(high: Int, low: Int, zeros: Int, dropped: Int, widest: Int, limit: Int) {
  require high != 0, zeros >= widest > 0, dropped >= 0
  require 0 < 100 * limit <= pow10(widest), 100 * low.abs() <= pow10(widest)
  claim split_sum(high, low, zeros, dropped).top.abs() >= limit * pow10(dropped)

  pow10_of_sum(zeros, dropped)
  pow10_grows(widest, zeros)
}

// (high * 10^apart + low) * 10^zeros
spec fn coarser_sum(high: Int, low: Int, apart: Int, zeros: Int) -> Rational {
  Rational { top: high * pow10(apart + zeros) + low * pow10(zeros), bottom: 1 }
}

proof fn neither_is_finer(
  high: Int,
  low: Int,
  apart: Int,
  zeros: Int,
  widest: Int,
  limit: Int,
  rule: Round,
) {
  require apart >= 0, zeros >= 0, widest > 0
  require 0 < 100 * limit <= pow10(widest), 100 * low.abs() <= pow10(widest)

  spec wide = coarser_sum(high, low, apart, zeros)
  spec narrow = coarser_sum(high, low, min(apart, widest), min(zeros, widest))
  claim are_alike(narrow.rounded(rule), wide.rounded(rule), limit)

  (far, near) = (high * pow10(apart) + low, high * pow10(min(apart, widest)) + low)
  pow10_of_sum(apart, zeros)
  pow10_of_sum(min(apart, widest), min(zeros, widest))

  // Either both sums overflow, or they differ only in the zeros at their ends.
  if apart > widest and high != 0 {
    high_overflows(high, low, apart, 0, widest, limit)
    high_overflows(high, low, widest, 0, widest, limit)
    mul_monotonic(1, pow10(zeros), far.abs())
    mul_monotonic(1, pow10(min(zeros, widest)), near.abs())
    rounding.stays_large(wide, limit, rule)
    rounding.stays_large(narrow, limit, rule)
  } else {
    overflows_or_is_zero(far, zeros, widest, limit, rule)
  }
}

proof fn overflows_or_is_zero(whole: Int, zeros: Int, widest: Int, limit: Int, rule: Round) {
  require widest > 0, 0 < limit <= pow10(widest)

  spec wide = Rational { top: whole * pow10(zeros), bottom: 1 }
  spec narrow = Rational { top: whole * pow10(min(zeros, widest)), bottom: 1 }
  claim are_alike(narrow.rounded(rule), wide.rounded(rule), limit)
}

// What an alignment that suits a job means for one record.
pub proof fn aligned_answer_serves(job: Job, alignment: Alignment, record: [u8]) {
  spec units = job.operation.units_in(record)
  spec aligned = alignment.answer(job.operation, units).rounded(job.rounding)

  require alignment.suits(job)

  claim job.operation is not :multiply(_) or alignment.right_zeros == 0
  claim job.operation is not :divide(_) or alignment.extra_places == 0
  claim if job.operation.has_numbers_in(record) and not job.operation.divides_by_zero(units) {
    are_alike(aligned, job.answer_in(record), pow10(job.destination.digits))
  }

  unfold alignment.suits(job)

  // A valid operand has no more digits than its field.
  if job.operation is :add(both) | :multiply(both) | :divide(both) {
    field.has_room_for_its_number(both.left, record)
    field.has_room_for_its_number(both.right, record)
  } else if job.operation is :rescale(source) {
    field.has_room_for_its_number(source, record)
  }
}
