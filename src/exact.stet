// Fractions of any length, which hold what a formula has come to so far. Like a Natural, each one
// works in place. `spare` is scratch space, and what it holds doesn't matter.

import ./constant { Constant }
import ./field { Field }
import ./natural { Natural }
import ./rounding { Rational, rounds_away, with_sign }

// The bottom is above zero. A fraction isn't kept in its lowest terms, and zero may be negative.
pub data Exact {
  is_negative: Bool = false,
  top: Natural = Natural {},
  bottom: Natural = Natural { limbs: [1] },
}

pub spec fn Exact.is_normal(self) -> Bool {
  @top.is_normal() and @bottom.is_normal() and @bottom.value() > 0
}

pub spec fn Exact.value(self) -> Rational {
  Rational { top: with_sign(@is_negative, @top.value()), bottom: @bottom.value() }
}

pub spec fn Exact.holds(self, value: Rational) -> Bool { @is_normal() and @value() == value }

// Takes the value of a valid field.
pub fn Exact.set_to_field(edit self, field: Field, record: [u8]) {
  require field.fits_in(record.size)
  proved require field.is_number_in(record)
  claim @holds(field.exact_value(field.units_in(record)))

  @is_negative = field.is_negative_in(record)
  field.read(record, max(-Int(field.scale), 0), edit @top)
  @bottom.set_to_power_of_ten(max(Int(field.scale), 0))
}

// Takes the value of a valid constant, in time that's in proportion to its length.
pub fn Exact.set_to_constant(edit self, constant: Constant, edit spare: Natural) {
  proved require constant.is_valid()
  claim @holds(constant.value())

  decimals = constant.decimals else []
  @is_negative = constant.is_negative
  @bottom.set_to_power_of_ten(decimals.size)
  spare.set_to_digits(constant.whole)
  @top.set_to_product(@bottom, spare)
  spare.set_to_digits(decimals)
  @top.add(spare)
}

pub fn Exact.negate(edit self) { @is_negative = not @is_negative }

// `other` is used up.
pub fn Exact.add(edit self, edit other: Exact, edit spare: Natural) {
  proved require @is_normal(), other.is_normal()
  claim @holds((old self).value().plus((old other).value()))

  @top.multiply(other.bottom, edit spare)
  other.top.multiply(@bottom, edit spare)
  @bottom.multiply(other.bottom, edit spare)
  if @is_negative == other.is_negative { return @top.add(other.top) }

  if @top.is_below(other.top) {
    swap(edit @top, edit other.top)
    @negate()
  }

  @top.subtract(other.top)
}

pub fn Exact.multiply(edit self, other: Exact, edit spare: Natural) {
  proved require @is_normal(), other.is_normal()
  claim @holds((old self).value().times(other.value()))

  @is_negative = @is_negative != other.is_negative
  @top.multiply(other.top, edit spare)
  @bottom.multiply(other.bottom, edit spare)
}

pub fn Exact.divide(edit self, other: Exact, edit spare: Natural) {
  require not other.top.is_zero()
  proved require @is_normal(), other.is_normal(), other.value().top != 0
  claim @holds((old self).value().over(other.value()))

  @is_negative = @is_negative != other.is_negative
  @top.multiply(other.bottom, edit spare)

  // The bottom is often a power of ten, and only the left factor's zeros are skipped.
  spare.set_to_product(@bottom, other.top)
  swap(edit @bottom, edit spare)
}

// Sets `magnitude` to that of the rounded number, in units of its last place. Self is used up,
// apart from its sign.
pub fn Exact.round(
  edit self,
  places: i32,
  rule: Round,
  edit magnitude: Natural,
  edit spare: Natural,
) {
  proved require @is_normal()
  claim magnitude.is_normal()
  claim with_sign(@is_negative, magnitude.value())
    == (old self).value().shifted(places).rounded(rule)

  magnitude.set_to_power_of_ten(Int(places).abs())
  if places < 0 {
    @bottom.multiply(magnitude, edit spare)
  } else {
    @top.multiply(magnitude, edit spare)
  }

  spec (top, bottom) = (@top.value(), @bottom.value())
  prove @value() == (old self).value().shifted(places)
  @top.divide(edit @bottom, edit magnitude)
  proof rounding.divides_to(
    @is_negative,
    top,
    bottom,
    magnitude.value(),
    @top.value(),
    @bottom.value(),
    rule,
  )
  leftover = @top.into_leftover_of(@bottom)
  if rounds_away(rule, leftover, @is_negative, magnitude.is_odd()) { magnitude.increment() }
}
