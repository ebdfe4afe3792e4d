part of natural

pub proof fn weight_in_digits(position: Int) {
  require position >= 0
  decreases position
  claim weight(position) == pow10(16 * position)

  if position > 0 {
    weight_in_digits(position - 1)
    pow10_of_sum(16 * (position - 1), 16)
  }
}

proof fn weight_of_sum(a: Int, b: Int) {
  require a >= 0, b >= 0
  decreases b
  claim weight(a + b) == weight(a) * weight(b) and weight(a + b) >= weight(a)

  if b > 0 { weight_of_sum(a, b - 1) }
}

proof fn is_below_weight(limbs: [u64]) {
  require are_limbs(limbs)
  decreases limbs.size
  claim value_of(limbs) < weight(limbs.size)

  top = limbs.size - 1
  if top >= 0 {
    is_below_weight(limbs[..top])
    mul_monotonic(limbs[top], base - 1, weight(top))
  }
}

// A number has no more limbs than it needs.
pub proof fn size_limits_value(number: Natural, size: Int) {
  require number.is_normal()
  claim if size >= 0 {
    (number.value() < weight(size)) == (number.limbs.size <= size)
  }

  top = number.limbs.size - 1
  is_below_weight(number.limbs)
  if 0 <= size <= top {
    weight_of_sum(size, top - size)
    mul_monotonic(1, number.limbs[top], weight(top))
  }

  if size > top { weight_of_sum(top + 1, size - top - 1) }
}

proof fn top_limb_decides(a: [u64], b: [u64]) {
  spec top = a.size - 1

  require a.size == b.size, top >= 0, are_limbs(a), are_limbs(b)

  claim if a[top] < b[top] { value_of(a) < value_of(b) }
  claim if a[top] > b[top] { value_of(a) > value_of(b) }

  is_below_weight(a[..top])
  is_below_weight(b[..top])
  if a[top] < b[top] { mul_monotonic(a[top] + 1, b[top], weight(top)) }
  if a[top] > b[top] { mul_monotonic(b[top] + 1, a[top], weight(top)) }
}

proof fn one_limb_changes(before: [u64], after: [u64], at: Int) {
  require 0 <= at < before.size, after.size == before.size
  require every other in 0..before.size { other == at or after[other] == before[other] }
  decreases before.size
  claim value_of(after) - value_of(before) == (Int(after[at]) - before[at]) * weight(at)

  top = before.size - 1
  if at < top {
    one_limb_changes(before[..top], after[..top], at)
  } else {
    prove after[..top] == before[..top]
  }
}
