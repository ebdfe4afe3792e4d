// Whole numbers of any length, in base 10^16. With that base, a limb is eight bytes of a field, and
// dropping decimal places is dropping limbs. Each operation works in place, so that a batch can
// reuse the same few numbers for all of its records.

part proofs/natural

import ./bcd { base, digits_per_word, powers_of_ten }
import ./rounding { Fraction }

// The lowest limb is first. Each is below `base`, and the last is never 0, so zero has no limbs.
pub data Natural { limbs: List<u64> = [] }

pub spec fn Natural.value(self) -> Int { value_of(@limbs) }

// Whether its limbs are as described above.
pub spec fn Natural.is_normal(self) -> Bool {
  are_limbs(@limbs) and (@limbs.size == 0 or @limbs[@limbs.size - 1] != 0)
}

pub spec fn are_limbs(limbs: [u64]) -> Bool {
  every limb in limbs { limb < base }
}

pub spec fn value_of(limbs: [u64]) -> Int {
  claim result >= 0

  top = limbs.size - 1
  if top < 0 { 0 } else { value_of(limbs[..top]) + limbs[top] * weight(top) }
}

// What a 1 is worth in the limb at this position.
pub spec fn weight(position: Int) -> Int {
  claim result >= 1

  if position <= 0 { 1 } else { base * weight(position - 1) }
}

pub inline fn Natural.is_zero(self) -> Bool { @limbs.is_empty() }

pub inline fn Natural.is_odd(self) -> Bool { not @is_zero() and @limbs[0] % 2 == 1 }

// Whether it has at most this many digits.
pub inline fn Natural.fits_digits(self, digits: Size) -> Bool {
  full = digits / digits_per_word
  if @limbs.size <= full { return true }
  @limbs.size == full + 1 and @limbs[full] < powers_of_ten[digits % digits_per_word]
}

// Removes leading zeros.
pub inline fn Natural.trim(edit self) {
  claim @value() == (old self).value()
  claim if are_limbs(old @limbs) { @is_normal() }

  var size = @limbs.size
  while size > 0 and @limbs[size - 1] == 0 {
    invariant value_of(@limbs[..size]) == @value()

    size -= 1
  }

  @limbs.truncate(size)
}

pub inline fn Natural.is_below(self, other: Natural) -> Bool {
  proved require @is_normal(), other.is_normal()
  claim result == (@value() < other.value())

  proof {
    size_limits_value(self, other.limbs.size)
    size_limits_value(other, @limbs.size)
    is_below_weight(@limbs)
    is_below_weight(other.limbs)
  }

  if @limbs.size != other.limbs.size { return @limbs.size < other.limbs.size }
  for at, limb in reverse @limbs {
    invariant @value() - other.value() == value_of(@limbs[..at]) - value_of(other.limbs[..at])

    proof top_limb_decides(@limbs[..at + 1], other.limbs[..at + 1])
    if limb != other.limbs[at] { return limb < other.limbs[at] }
  }

  false
}

pub inline fn Natural.increment(edit self) {
  for edit limb in @limbs {
    limb += 1
    if limb < base { return }
    limb = 0
  }

  @limbs.push(1)
}

pub inline fn Natural.add(edit self, other: Natural) {
  proved require @is_normal(), other.is_normal()
  claim @is_normal() and @value() == (old self).value() + other.value()

  while @limbs.size < other.limbs.size {
    invariant are_limbs(@limbs) and @value() == (old self).value()
    invariant @limbs.size <= max((old self).limbs.size, other.limbs.size)

    @limbs.push(0)
  }

  if add_limbs(edit @limbs, other.limbs) { @limbs.push(1) }
  proof {
    size_limits_value(old self, @limbs.size - 1)
    size_limits_value(other, @limbs.size - 1)
    if @limbs.size > 0 { is_below_weight(@limbs[..@limbs.size - 1]) }
  }
}

pub inline fn Natural.subtract(edit self, other: Natural) {
  proved require @is_normal(), other.is_normal(), other.value() <= @value()
  claim @is_normal() and @value() == (old self).value() - other.value()

  proof {
    is_below_weight(@limbs)
    size_limits_value(other, @limbs.size)
  }

  var borrow = u64(0)
  for at in 0..@limbs.size {
    invariant borrow <= 1 and are_limbs(@limbs) and @limbs[at..] == (old @limbs)[at..]
    invariant value_of(@limbs[..at]) - borrow * weight(at)
      == value_of((old @limbs)[..at]) - value_of(other.limbs[..min(at, other.limbs.size)])

    taken = (other.limbs.get(at) else 0) + borrow
    borrow = u64(@limbs[at] < taken)
    @limbs[at] = @limbs[at] + borrow * base - taken
  }

  proof is_below_weight(@limbs)
  @trim()
}

pub inline fn Natural.set_to_product(edit self, left: Natural, right: Natural) {
  proved require left.is_normal(), right.is_normal()
  claim @is_normal() and @value() == left.value() * right.value()

  @limbs.clear()
  for at, _ in right.limbs {
    invariant @limbs.size == at and are_limbs(@limbs) and @value() == 0

    @limbs.push(0)
  }

  for row, factor in left.limbs {
    invariant @limbs.size == row + right.limbs.size and are_limbs(@limbs)
    invariant @value() == value_of(left.limbs[..row]) * right.value()

    spec so_far = @value()
    var carry = u64(0)
    for column, limb in right.limbs {
      invariant carry < base and are_limbs(@limbs)
      invariant @value() + carry * weight(row + column)
        == so_far + factor * weight(row) * value_of(right.limbs[..column])

      spec before = @limbs
      proof product_grows(factor, limb, base - 1, base - 1)
      (carry, @limbs[row + column]) = multiply_add(factor, limb, @limbs[row + column] + carry)
      proof {
        one_limb_changes(before, @limbs, row + column)
        weight_of_sum(row, column)
      }
    }

    @limbs.push(carry)
  }

  @trim()
}

// Removes the lowest `count` limbs, and returns what they came to.
pub inline fn Natural.drop_limbs(edit self, count: Size) -> Fraction {
  if count == 0 or @is_zero() { return :zero }
  if count > @limbs.size {
    @limbs.clear()
    return :below_half
  }

  // The lower limbs can only break a tie, so they count as half of one if any isn't zero.
  halves = 2 * @limbs[count - 1] + u64(@limbs[..count - 1].any(limb => limb != 0))
  for at in count..@limbs.size { @limbs[at - count] = @limbs[at] }
  @limbs.truncate(@limbs.size - count)
  Fraction.of(halves, 2 * base)
}

// Divides by a `divisor` that isn't zero, and leaves the remainder in self. The remainder and the
// divisor may both end up multiplied by the same factor, which doesn't affect rounding.
pub inline fn Natural.divide(edit self, edit divisor: Natural, edit quotient: Natural) {
  quotient.limbs.clear()
  if @limbs.size < divisor.limbs.size { return }

  for _ in divisor.limbs.size..=@limbs.size { quotient.limbs.push(0) }
  if divisor.limbs is [only] {
    var rest = u64(0)
    for at, limb in reverse @limbs {
      (quotient.limbs[at], rest) = divide_product(rest, base, limb, only)
    }

    @limbs.clear()
    @limbs.push(rest)
  } else {
    // A guess at a limb of the quotient is only close if the divisor begins with a large limb.
    factor = base / (divisor.limbs[divisor.limbs.size - 1] + 1)
    _ = multiply_limbs(edit divisor.limbs, factor)  // The factor is too small to leave a carry.
    carry = multiply_limbs(edit @limbs, factor)
    @limbs.push(carry)
    for at in reverse 0..quotient.limbs.size {
      quotient.limbs[at] =
        divide_window(edit @limbs[at..at + divisor.limbs.size + 1], divisor.limbs)
    }
  }

  @trim()
  quotient.trim()
}

// Returns what part of `unit` this is, which has to be less than all of it. Self is used up.
pub inline fn Natural.into_fraction_of(edit self, unit: Natural) -> Fraction {
  if @is_zero() { return :zero }
  if multiply_limbs(edit @limbs, 2) != 0 { @limbs.push(1) }
  if @is_below(unit) { :below_half } else if unit.is_below(self) { :above_half } else { :half }
}

// One step of long division (Knuth's algorithm D). It returns how many times the divisor goes into
// the window, which is one limb longer, and leaves the remainder there.
fn divide_window(edit window: [u64], divisor: [u64]) -> u64 {
  require divisor.size > 0, window.size == divisor.size + 1

  // The guess is never too small, and is at most 2 too large.
  top = divisor.size
  (ratio, _) = divide_product(window[top], base, window[top - 1], divisor[top - 1])
  var guess = min(ratio, base - 1), owed = u64(0)
  for at, limb in divisor {
    (high, low) = multiply_add(guess, limb, owed)
    borrow = u64(window[at] < low)
    window[at] = window[at] + borrow * base - low
    owed = high + borrow
  }

  while owed > window[top] {
    guess -= 1
    owed -= u64(add_limbs(edit window[..top], divisor))
  }

  window[top] -= owed
  guess
}

// Multiplies by a single limb, and returns the carry out of the top.
inline fn multiply_limbs(edit limbs: [u64], factor: u64) -> u64 {
  var carry = u64(0)
  for edit limb in limbs { (carry, limb) = multiply_add(limb, factor, carry) }
  carry
}

// Adds `other`, and returns whether there's a carry out of the top.
inline fn add_limbs(edit limbs: [u64], other: [u64]) -> Bool {
  proved require other.size <= limbs.size, are_limbs(limbs), are_limbs(other)
  claim are_limbs(limbs)
  claim value_of(limbs) + Int(result) * weight(limbs.size) == value_of(old limbs) + value_of(other)

  var carry = u64(0)
  for at in 0..limbs.size {
    invariant carry <= 1 and are_limbs(limbs) and limbs[at..] == (old limbs)[at..]
    invariant value_of(limbs[..at]) + carry * weight(at)
      == value_of((old limbs)[..at]) + value_of(other[..min(at, other.size)])

    sum = limbs[at] + (other.get(at) else 0) + carry
    carry = u64(sum >= base)
    limbs[at] = sum - carry * base
  }

  carry == 1
}

// Returns the high and low limbs of a * b + extra.
inline fn multiply_add(a: u64, b: u64, extra: u64) -> (u64, u64) {
  divide_product(a, b, extra, base)
}

// Returns the quotient and remainder of (a * b + extra) / divisor. The quotient has to fit a u64.
inline fn divide_product(a: u64, b: u64, extra: u64, divisor: u64) -> (u64, u64) {
  claim result.0 * divisor + result.1 == a * b + extra and result.1 < divisor

  low = a *% b +% extra
  high = a.mul_high(b) + u64(low < extra)
  high.div_wide(low, divisor)
}
