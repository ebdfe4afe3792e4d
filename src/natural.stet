// Whole numbers of any length, in base 10^16. With that base, a limb is eight bytes of a field, and
// dropping decimal places is dropping limbs. Each operation works in place, so that a batch can
// reuse the same few numbers for all of its records.

part proofs/natural

import ./bcd { base, digits_per_word, powers_of_ten }
import ./rounding { Leftover }

// The lowest limb is first. Each is below `base`, and the last is never 0, so zero has no limbs.
pub data Natural { limbs: List<u64> = [] }

pub spec fn Natural.value(self) -> Int { value_of(@limbs) }

// Whether its limbs are as described above.
pub spec fn Natural.is_normal(self) -> Bool {
  are_limbs(@limbs) and (@limbs.size == 0 or @limbs[@limbs.size - 1] != 0)
}

pub spec fn are_limbs(limbs: [u64]) -> Bool {
  every limb in limbs { limb < base }
}

pub spec fn value_of(limbs: [u64]) -> Int {
  claim result >= 0

  top = limbs.size - 1
  if top < 0 { 0 } else { value_of(limbs[..top]) + limbs[top] * weight(top) }
}

// What a 1 is worth in the limb at this position.
pub spec fn weight(position: Int) -> Int {
  claim result >= 1

  if position <= 0 { 1 } else { base * weight(position - 1) }
}

pub spec fn are_digits(text: [u8]) -> Bool {
  every byte in text { '0' <= byte <= '9' }
}

// The number that some digits spell, as text.
pub spec fn value_of_digits(text: [u8]) -> Int {
  last = text.size - 1
  if last < 0 { 0 } else { 10 * value_of_digits(text[..last]) + text[last] - '0' }
}

pub inline fn Natural.is_zero(self) -> Bool { @limbs.is_empty() }

pub inline fn Natural.is_odd(self) -> Bool {
  claim result == (@value() % 2 == 1)

  proof if @limbs.size > 0 { splits_at(@limbs, 1) }
  not @is_zero() and @limbs[0] % 2 == 1
}

// Whether it has at most this many digits.
pub inline fn Natural.fits_digits(self, digits: Size) -> Bool {
  proved require @is_normal()
  claim result == (@value() < pow10(digits))

  proof top_limb_has_the_digits(self, digits / 16, digits % 16)
  full = digits / digits_per_word
  if @limbs.size <= full { return true }
  @limbs.size == full + 1 and @limbs[full] < powers_of_ten[digits % digits_per_word]
}

// Removes leading zeros.
pub inline fn Natural.trim(edit self) {
  claim @value() == (old self).value()
  claim if are_limbs(old @limbs) { @is_normal() }

  var size = @limbs.size
  while size > 0 and @limbs[size - 1] == 0 { size -= 1 }

  @limbs.truncate(size)
}

pub inline fn Natural.is_below(self, other: Natural) -> Bool {
  proved require @is_normal(), other.is_normal()
  claim result == (@value() < other.value())

  proof {
    size_limits_value(self, other.limbs.size)
    size_limits_value(other, @limbs.size)
    is_below_weight(@limbs)
  }

  if @limbs.size != other.limbs.size { return @limbs.size < other.limbs.size }
  for at, limb in reverse @limbs {
    invariant @value() - other.value() == value_of(@limbs[..at]) - value_of(other.limbs[..at])

    proof top_limb_decides(@limbs[..at + 1], other.limbs[..at + 1])
    if limb != other.limbs[at] { return limb < other.limbs[at] }
  }

  false
}

pub inline fn Natural.increment(edit self) {
  proved require @is_normal()
  claim @is_normal() and @value() == (old self).value() + 1

  for at, edit limb in @limbs {
    invariant @value() + weight(at) == (old self).value() + 1

    spec before = @limbs
    limb += 1
    proof one_limb_changes(before, @limbs, at)
    if limb < base { return }
    limb = 0
    proof one_limb_changes(before, @limbs, at)
  }

  @limbs.push(1)
}

pub inline fn Natural.add(edit self, other: Natural) {
  proved require @is_normal(), other.is_normal()
  claim @is_normal() and @value() == (old self).value() + other.value()

  while @limbs.size < other.limbs.size {
    invariant are_limbs(@limbs) and @value() == (old self).value()

    @limbs.push(0)
  }

  if add_limbs(edit @limbs, other.limbs) { @limbs.push(1) }
  proof is_normal_if_large(self)
}

pub inline fn Natural.subtract(edit self, other: Natural) {
  proved require @is_normal(), other.is_normal(), other.value() <= @value()
  claim @is_normal() and @value() == (old self).value() - other.value()

  proof {
    is_below_weight(@limbs)
    size_limits_value(other, @limbs.size)
  }

  var borrow = u64(0)
  for at in 0..@limbs.size {
    invariant borrow <= 1 and are_limbs(@limbs) and @limbs[at..] == (old @limbs)[at..]
    invariant value_of(@limbs[..at]) - borrow * weight(at)
      == value_of((old @limbs)[..at]) - value_of(other.limbs[..min(at, other.limbs.size)])

    taken = (other.limbs.get(at) else 0) + borrow
    borrow = u64(@limbs[at] < taken)
    @limbs[at] = @limbs[at] + borrow * base - taken
  }

  proof is_below_weight(@limbs)
  @trim()
}

pub inline fn Natural.set_to_product(edit self, left: Natural, right: Natural) {
  proved require left.is_normal(), right.is_normal()
  claim @is_normal() and @value() == left.value() * right.value()

  @limbs.clear()
  for at, _ in right.limbs {
    invariant @limbs.size == at and are_limbs(@limbs) and @value() == 0

    @limbs.push(0)
  }

  for row, factor in left.limbs {
    invariant @limbs.size == row + right.limbs.size and are_limbs(@limbs)
    invariant @value() == value_of(left.limbs[..row]) * right.value()

    // Lining up the decimal points can put any number of zeros after the left factor.
    if factor == 0 {
      @limbs.push(0)
      continue
    }

    spec so_far = @value()
    var carry = u64(0)
    for column, limb in right.limbs {
      invariant carry < base and are_limbs(@limbs)
      invariant @value() + carry * weight(row + column)
        == so_far + factor * weight(row) * value_of(right.limbs[..column])

      spec before = @limbs
      (carry, @limbs[row + column]) = multiply_add(factor, limb, @limbs[row + column] + carry)
      proof {
        one_limb_changes(before, @limbs, row + column)
        weight_of_sum(row, column)
      }
    }

    @limbs.push(carry)
  }

  @trim()
}

// The product is built in `spare`, which is left with the old limbs for next time. The factor's
// zeros are skipped, so a power of ten should be the factor.
pub fn Natural.multiply(edit self, factor: Natural, edit spare: Natural) {
  proved require @is_normal(), factor.is_normal()
  claim @is_normal() and @value() == (old self).value() * factor.value()

  spare.set_to_product(factor, self)
  swap(edit self, edit spare)
}

pub fn Natural.set_to_power_of_ten(edit self, zeros: Size) {
  claim @is_normal() and @value() == pow10(zeros)

  proof {
    weight_in_digits(zeros / 16)
    pow10_of_sum(zeros % 16, zeros / 16 * 16)
  }

  @limbs.clear()
  for index in 0..zeros / digits_per_word {
    invariant @limbs.size == index and @value() == 0 and are_limbs(@limbs)

    @limbs.push(0)
  }

  @limbs.push(u64(powers_of_ten[zeros % digits_per_word]))
}

// Reads text that has nothing but digits.
pub fn Natural.set_to_digits(edit self, digits: [u8]) {
  proved require are_digits(digits)
  claim @is_normal() and @value() == value_of_digits(digits)

  @limbs.clear()
  for index in 0..digits.size.ceil_div(digits_per_word) {
    spec unread = digits[..max(digits.size - index * 16, 0)]

    invariant @limbs.size == index and are_limbs(@limbs)
    invariant @value() + value_of_digits(unread) * weight(index) == value_of_digits(digits)

    end = digits.size - index * digits_per_word
    proof digits_split_at(digits[..end], max(end - 16, 0))
    @limbs.push(limb_of(digits[max(end - digits_per_word, 0)..end]))
  }

  @trim()
}

fn limb_of(digits: [u8]) -> u64 {
  proved require are_digits(digits), digits.size <= digits_per_word
  claim result == value_of_digits(digits) and result < base

  var limb = u64(0)
  for at, digit in digits {
    invariant limb == value_of_digits(digits[..at]) and limb < pow10(at)

    proof pow10_grows(at + 1, 16)
    limb = 10 * limb + u64(digit - '0')
  }

  limb
}

// Removes the lowest `count` limbs, and returns what they came to.
pub inline fn Natural.drop_limbs(edit self, count: Size) -> Leftover {
  proved require @is_normal()
  claim @is_normal() and @value() == (old self).value() / weight(count)
  claim result == Leftover.exactly((old self).value() % weight(count), weight(count))

  proof lowest_limbs(self, count)
  if count == 0 or @is_zero() { return :zero }
  if count > @limbs.size {
    @limbs.clear()
    return :below_half
  }

  // The lower limbs can only break a tie, so they count as half of one if any isn't zero.
  halves = 2 * @limbs[count - 1] + u64(@limbs[..count - 1].any(limb => limb != 0))
  for at in count..@limbs.size { @limbs[at - count] = @limbs[at] }

  @limbs.truncate(@limbs.size - count)
  Leftover.of(halves, 2 * base)
}

// Divides, and leaves the remainder in self. The remainder and the divisor may both end up
// multiplied by the same factor, which doesn't affect rounding.
pub inline fn Natural.divide(edit self, edit divisor: Natural, edit quotient: Natural) {
  spec top = (old self).value()
  spec bottom = (old divisor).value()
  proved require @is_normal(), divisor.is_normal(), divisor.value() > 0
  claim @is_normal() and divisor.is_normal() and quotient.is_normal()
  claim @value() < divisor.value()
  claim @value() * bottom == (top - quotient.value() * bottom) * divisor.value()

  quotient.limbs.clear()
  proof {
    size_limits_value(divisor, @limbs.size)
    size_limits_value(divisor, divisor.limbs.size - 1)
  }

  if @limbs.size < divisor.limbs.size { return }

  for size in divisor.limbs.size..@limbs.size + 1 {
    invariant quotient.limbs.size == size - divisor.limbs.size and quotient.value() == 0

    quotient.limbs.push(0)
  }

  if divisor.limbs is [only] {
    var rest = u64(0)
    for at, limb in reverse @limbs {
      invariant rest < only and are_limbs(quotient.limbs)
      invariant every lower in 0..at { quotient.limbs[lower] == 0 }
      invariant quotient.value() * only + rest * weight(at) + value_of(@limbs[..at]) == top

      spec before = quotient.limbs
      (quotient.limbs[at], rest) = divide_product(rest, base, limb, only)
      proof { one_limb_changes(before, quotient.limbs, at) }
    }

    @limbs.clear()
    @limbs.push(rest)
  } else {
    // A guess at a limb of the quotient is only close if the divisor begins with a large limb.
    factor = base / (divisor.limbs[divisor.limbs.size - 1] + 1)
    proof factor_leaves_no_carry(divisor.limbs, factor)
    _ = multiply_limbs(edit divisor.limbs, factor)  // The factor is too small to leave a carry.
    prove divisor.value() == bottom * factor
    proof is_normal_if_large(divisor)
    carry = multiply_limbs(edit @limbs, factor)
    @limbs.push(carry)
    proof {
      weight_of_sum(divisor.limbs.size - 1, quotient.limbs.size)
      mul_monotonic(top + 1, bottom * weight(quotient.limbs.size), factor)
    }

    // Lining up the decimal points can put any number of zeros after the divisor. They'd take
    // nothing away, so each step leaves them out.
    zeros = divisor.limbs.find_where(limb => limb != 0) else panic("the divisor isn't zero")
    significant = divisor.limbs[zeros..]
    proof {
      is_zero_if_all_are(divisor.limbs[..zeros])
      splits_at(divisor.limbs, zeros)
    }

    for at in reverse 0..quotient.limbs.size {
      invariant every lower in 0..at { quotient.limbs[lower] == 0 }
      invariant quotient.value() * divisor.value() + @value() == top * factor

      // What's left is too small to change the limbs of the quotient that are already there.
      invariant @value() < divisor.value() * weight(at)

      spec (rest, before) = (@limbs, quotient.limbs)
      proof {
        weight_of_sum(at, zeros)
        window_is_small(@limbs, at + zeros, significant)
      }

      quotient.limbs[at] =
        divide_window(edit @limbs[at + zeros..at + divisor.limbs.size + 1], significant)
      proof {
        one_limb_changes(before, quotient.limbs, at)
        window_changes(rest, @limbs, at + zeros, significant, quotient.limbs[at])
      }
    }

    proof multiply_both_sides(quotient.value() * divisor.value() + @value(), top * factor, bottom)
  }

  @trim()
  quotient.trim()
}

// Returns what part of `unit` this is, which has to be less than all of it. Self is used up.
pub inline fn Natural.into_leftover_of(edit self, unit: Natural) -> Leftover {
  proved require @is_normal(), unit.is_normal(), @value() < unit.value()
  claim result == Leftover.exactly((old self).value(), unit.value())

  if @is_zero() { return :zero }
  proof is_below_weight(@limbs)

  if multiply_limbs(edit @limbs, 2) != 0 { @limbs.push(1) }
  prove @value() == 2 * (old self).value()
  proof is_normal_if_large(self)
  if @is_below(unit) { :below_half } else if unit.is_below(self) { :above_half } else { :half }
}

// One step of long division (Knuth's algorithm D). It returns how many times the divisor goes into
// the window, which is one limb longer, and leaves the remainder there.
inline fn divide_window(edit window: [u64], divisor: [u64]) -> u64 {
  require divisor.size > 0, window.size == divisor.size + 1
  proved require are_limbs(window), are_limbs(divisor), divisor[divisor.size - 1] > 0
  proved require value_of(window) < base * value_of(divisor)
  claim result < base and are_limbs(window) and value_of(window) < value_of(divisor)
  claim result * value_of(divisor) + value_of(window) == value_of(old window)

  // The guess is never too small, and is at most 2 too large.
  top = divisor.size
  proof top_limb_is_no_larger(window, divisor)
  (ratio, _) = divide_product(window[top], base, window[top - 1], divisor[top - 1])
  var guess = min(ratio, base - 1), owed = u64(0)
  proof guess_is_not_too_small(window, divisor, ratio)
  for at, limb in divisor {
    invariant owed < base and are_limbs(window) and window[at..] == (old window)[at..]
    invariant value_of(window[..at]) - owed * weight(at)
      == value_of((old window)[..at]) - guess * value_of(divisor[..at])

    spec owed_before = owed
    (high, low) = multiply_add(guess, limb, owed)
    borrow = u64(window[at] < low)
    window[at] = window[at] + borrow * base - low
    owed = high + borrow
    proof multiply_both_sides(high * base + low, guess * limb + owed_before, weight(at))
  }

  while owed > window[top] {
    spec rest = value_of(window[..top]) + (Int(window[top]) - owed) * weight(top)

    invariant are_limbs(window) and guess < base and rest < value_of(divisor)
    invariant rest == value_of(old window) - guess * value_of(divisor)

    proof is_below_weight(window[..top])

    guess -= 1
    owed -= u64(add_limbs(edit window[..top], divisor))
  }

  window[top] -= owed
  guess
}

// Multiplies by a single limb, and returns the carry out of the top.
inline fn multiply_limbs(edit limbs: [u64], factor: u64) -> u64 {
  proved require are_limbs(limbs), factor < base
  claim result < base and are_limbs(limbs)
  claim value_of(limbs) + result * weight(limbs.size) == value_of(old limbs) * factor

  var carry = u64(0)
  for at, edit limb in limbs {
    invariant value_of(limbs[..at]) + carry * weight(at) == value_of((old limbs)[..at]) * factor

    (carry, limb) = multiply_add(limb, factor, carry)
  }

  carry
}

// Adds `other`, and returns whether there's a carry out of the top.
inline fn add_limbs(edit limbs: [u64], other: [u64]) -> Bool {
  proved require other.size <= limbs.size, are_limbs(limbs), are_limbs(other)
  claim are_limbs(limbs)
  claim value_of(limbs) + Int(result) * weight(limbs.size) == value_of(old limbs) + value_of(other)

  var carry = u64(0)
  for at in 0..limbs.size {
    invariant carry <= 1 and are_limbs(limbs) and limbs[at..] == (old limbs)[at..]
    invariant value_of(limbs[..at]) + carry * weight(at)
      == value_of((old limbs)[..at]) + value_of(other[..min(at, other.size)])

    sum = limbs[at] + (other.get(at) else 0) + carry
    carry = u64(sum >= base)
    limbs[at] = sum - carry * base
  }

  carry == 1
}

// Returns the high and low limbs of a * b + extra.
inline fn multiply_add(a: u64, b: u64, extra: u64) -> (u64, u64) {
  divide_product(a, b, extra, base)
}

// Returns the quotient and remainder of (a * b + extra) / divisor.
inline fn divide_product(a: u64, b: u64, extra: u64, divisor: u64) -> (u64, u64) {
  proved require a * b + extra < divisor * (1 << 64)
  claim result.0 * divisor + result.1 == a * b + extra and result.1 < divisor

  low = a *% b +% extra
  high = a.mul_high(b) + u64(low < extra)
  high.div_wide(low, divisor)
}
