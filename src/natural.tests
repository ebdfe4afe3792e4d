import big

// Carries and borrows only go wrong on limbs near 0, half the base or the base.
type Shape = near_zero(u8) | near_half(u8) | near_base(u8) | anything(u64)
type Shapes = List<Shape> where it.size <= 6

fn natural(shapes: Shapes) -> Natural {
  var number = Natural {
    limbs: shapes.map(shape => match shape {
      :near_zero(n) => u64(n % 3)
      :near_half(n) => base / 2 - 1 + u64(n % 3)
      :near_base(n) => base - 1 - u64(n % 3)
      :anything(n) => (n *% 0x9E37_79B9_7F4A_7C15) % base
    }),
  }

  number.trim()
  number
}

fn Natural.exact(self) -> big.Integer {
  expect @limbs.all(limb => limb < base) and @limbs.last() != 0
  var value = big.Integer.from_int(0)
  for limb in reverse @limbs { value = value.mul_int(base).add_int(Int(limb)) }
  value
}

test "comparing, adding and subtracting agree with big integers" (a: Shapes, b: Shapes) {
  left = natural(a)
  right = natural(b)
  expect left.is_below(right) == (left.exact().compare(right.exact()) < 0)

  var number = copy left
  number.add(right)
  expect number.exact() == left.exact().add(right.exact())
  number.subtract(left)
  expect number == right
  number.increment()
  expect number.exact() == right.exact().add_int(1)
  expect number.is_odd() == number.exact().magnitude.is_odd()
}

test "multiplying agrees with big integers" (a: Shapes, b: Shapes, stale: Shapes) {
  var product = natural(stale)
  product.set_to_product(natural(a), natural(b))
  expect product.exact() == natural(a).exact().mul(natural(b).exact())
}

fn expect_exact_division(dividend: Natural, divisor: Natural) {
  expected = dividend.exact().div_rem_truncated(divisor.exact()) else return
  var rest = copy dividend, scaled_divisor = copy divisor, quotient = Natural { limbs: [7] }
  rest.divide(edit scaled_divisor, edit quotient)
  expect quotient.exact() == expected.quotient
  expect not scaled_divisor.is_zero()
  expect rest.exact().mul(divisor.exact()) == expected.remainder.mul(scaled_divisor.exact())
}

test "dividing agrees with big integers" (a: Shapes, b: Shapes) {
  expect_exact_division(natural(a), natural(b))
}

// These include guesses that are 1 and 2 too large, and ones that don't fit in a limb.
test "every division of three awkward limbs by two" {
  awkward: [u64; 5] = [0, 1, base / 2 - 1, base / 2, base - 1]
  for n in 0..3125 {
    limbs = [1, 5, 25, 125, 625].map(step => awkward[n / step % 5])
    var dividend = Natural { limbs: limbs[..3] }, divisor = Natural { limbs: limbs[3..] }
    dividend.trim()
    divisor.trim()
    expect_exact_division(dividend, divisor)
  }
}

test "a power of ten replaces whatever was there" (shapes: Shapes, zeros: u8) {
  var number = natural(shapes)
  number.set_to_power_of_ten(zeros)
  expect number.exact() == big.Integer.from_int(10).pow(zeros)
}
