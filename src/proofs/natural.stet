part of natural

pub proof fn weight_in_digits(position: Int) {
  require position >= 0
  decreases position
  claim weight(position) == pow10(16 * position)

  if position > 0 {
    weight_in_digits(position - 1)
    pow10_of_sum(16 * (position - 1), 16)
  }
}

proof fn weight_of_sum(a: Int, b: Int) {
  require a >= 0, b >= 0
  decreases b
  claim weight(a + b) == weight(a) * weight(b) and weight(a + b) >= weight(a)

  if b > 0 { weight_of_sum(a, b - 1) }
}

proof fn is_below_weight(limbs: [u64]) {
  require are_limbs(limbs)
  decreases limbs.size
  claim value_of(limbs) < weight(limbs.size)

  top = limbs.size - 1
  if top >= 0 { is_below_weight(limbs[..top]) }
}

// A number has no more limbs than it needs.
pub proof fn size_limits_value(number: Natural, size: Int) {
  require number.is_normal()
  claim if size >= 0 {
    (number.value() < weight(size)) == (number.limbs.size <= size)
  }

  is_below_weight(number.limbs)
}

proof fn top_limb_decides(a: [u64], b: [u64]) {
  spec top = a.size - 1

  require a.size == b.size, top >= 0, are_limbs(a), are_limbs(b)

  claim if a[top] < b[top] { value_of(a) < value_of(b) }
  claim if a[top] > b[top] { value_of(a) > value_of(b) }

  is_below_weight(a[..top])
}

proof fn one_limb_changes(before: [u64], after: [u64], at: Int) {
  require 0 <= at < before.size, after.size == before.size
  require every other in 0..before.size { other == at or after[other] == before[other] }
  decreases before.size
  claim value_of(after) - value_of(before) == (Int(after[at]) - before[at]) * weight(at)

  top = before.size - 1
  if at < top { one_limb_changes(before[..top], after[..top], at) }
}

proof fn is_normal_if_large(number: Natural) {
  require are_limbs(number.limbs)
  claim if number.value() >= weight(number.limbs.size - 1) { number.is_normal() }

  if number.limbs.size > 0 { is_below_weight(number.limbs[..number.limbs.size - 1]) }
}

pub proof fn splits_at(limbs: [u64], at: Int) {
  require 0 <= at <= limbs.size
  decreases limbs.size
  claim value_of(limbs) == value_of(limbs[..at]) + value_of(limbs[at..]) * weight(at)

  top = limbs.size - 1
  if at <= top {
    splits_at(limbs[..top], at)
    weight_of_sum(at, top - at)
  }
}

proof fn factor_leaves_no_carry(divisor: [u64], factor: Int) {
  spec top = divisor.size - 1

  require top >= 0, are_limbs(divisor), divisor[top] > 0, factor == base / (divisor[top] + 1)

  claim 1 <= factor < base
  claim value_of(divisor) <= value_of(divisor) * factor < weight(divisor.size)

  is_below_weight(divisor[..top])
  mul_monotonic(factor * (divisor[top] + 1), base, weight(top))
}

proof fn top_limb_is_no_larger(window: [u64], divisor: [u64]) {
  spec top = divisor.size

  require top > 0, window.size == top + 1, are_limbs(divisor)
  require value_of(window) < base * value_of(divisor)

  claim window[top] <= divisor[top - 1]

  is_below_weight(divisor[..top - 1])
}

proof fn guess_is_not_too_small(window: [u64], divisor: [u64], ratio: Int) {
  spec top = divisor.size

  require top > 0, window.size == top + 1, are_limbs(window), ratio >= 0
  require window[top] * base + window[top - 1] < (ratio + 1) * divisor[top - 1]

  claim value_of(window) < (ratio + 1) * value_of(divisor)

  is_below_weight(window[..top - 1])
  mul_monotonic(
    window[top] * base + window[top - 1] + 1,
    (ratio + 1) * divisor[top - 1],
    weight(top - 1),
  )
}

// In long division, there's nothing left above the window.
proof fn window_is_small(limbs: [u64], at: Int, divisor: [u64]) {
  spec end = at + divisor.size + 1

  require 0 <= at, end <= limbs.size, are_limbs(divisor)
  require value_of(limbs) < value_of(divisor) * weight(at + 1)

  claim value_of(limbs[end..]) == 0 and value_of(limbs[at..end]) < base * value_of(divisor)

  splits_at(limbs, at)
  splits_at(limbs[at..], divisor.size + 1)
  is_below_weight(divisor)
  prove value_of(limbs[at..]) < base * value_of(divisor)
}

proof fn window_changes(before: [u64], after: [u64], at: Int, divisor: [u64], times: Int) {
  spec end = at + divisor.size + 1

  require 0 <= at, end <= before.size, after.size == before.size, are_limbs(before)
  require after[..at] == before[..at], after[end..] == before[end..], value_of(before[end..]) == 0
  require times * value_of(divisor) + value_of(after[at..end]) == value_of(before[at..end])
  require value_of(after[at..end]) < value_of(divisor)

  claim value_of(after) < value_of(divisor) * weight(at)
  claim value_of(before) - value_of(after) == times * weight(at) * value_of(divisor)

  splits_at(before, end)
  splits_at(before[..end], at)
  splits_at(after, end)
  splits_at(after[..end], at)
  is_below_weight(before[..at])
}

proof fn is_zero_if_all_are(limbs: [u64]) {
  decreases limbs.size
  claim (value_of(limbs) == 0) == every limb in limbs { limb == 0 }

  if limbs.size > 0 { is_zero_if_all_are(limbs[..limbs.size - 1]) }
}

// What's kept and what's dropped when the lowest `count` limbs are removed.
proof fn lowest_limbs(number: Natural, count: Int) {
  require number.is_normal(), count >= 0

  spec limbs = number.limbs
  spec kept = number.value() / weight(count)
  spec dropped = Leftover.exactly(number.value() % weight(count), weight(count))
  claim if count == 0 or limbs.size == 0 { kept == number.value() and dropped == :zero }
  claim if count > limbs.size > 0 { kept == 0 and dropped == :below_half }
  claim if 0 < count <= limbs.size {
    kept == value_of(limbs[count..])
      and dropped == Leftover.exactly(
        2 * limbs[count - 1] + Int(any limb in limbs[..count - 1] { limb != 0 }),
        2 * base,
      )
  }

  if 0 < count <= limbs.size {
    splits_at(limbs, count)
    is_below_weight(limbs[..count])
    is_below_weight(limbs[..count - 1])
    is_zero_if_all_are(limbs[..count - 1])
  }
}

proof fn top_limb_has_the_digits(number: Natural, full: Int, spare: Int) {
  require number.is_normal(), full >= 0, 0 <= spare < 16
  claim (number.value() < pow10(16 * full + spare))
    == (number.limbs.size <= full
      or (number.limbs.size == full + 1 and number.limbs[full] < pow10(spare)))

  weight_in_digits(full)
  pow10_of_sum(16 * full, spare)
  size_limits_value(number, full)
  size_limits_value(number, full + 1)
  if number.limbs.size == full + 1 { is_below_weight(number.limbs[..full]) }
}

proof fn digits_split_at(text: [u8], at: Int) {
  require 0 <= at <= text.size
  decreases text.size
  claim value_of_digits(text)
    == value_of_digits(text[..at]) * pow10(text.size - at) + value_of_digits(text[at..])

  if at < text.size { digits_split_at(text[..text.size - 1], at) }
}
