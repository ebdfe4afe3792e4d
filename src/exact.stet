// Fractions of any length, which hold what a formula has come to so far. Like a Natural, each one
// works in place. `spare` is scratch space, and what it holds doesn't matter.

import ./constant { Constant }
import ./field { Field }
import ./natural { Natural }
import ./rounding { rounds_away }

// The bottom is above zero. A fraction isn't kept in its lowest terms, and zero may be negative.
pub data Exact {
  is_negative: Bool = false,
  top: Natural = Natural {},
  bottom: Natural = Natural { limbs: [1] },
}

// Takes the value of a valid field.
pub fn Exact.set_to_field(edit self, field: Field, record: [u8]) {
  @is_negative = field.is_negative_in(record)
  field.read(record, max(-Int(field.scale), 0), edit @top)
  @bottom.set_to_power_of_ten(max(Int(field.scale), 0))
}

// Takes the value of a valid constant, in time that's in proportion to its length.
pub fn Exact.set_to_constant(edit self, constant: Constant, edit spare: Natural) {
  decimals = constant.decimals else []
  @is_negative = constant.is_negative
  @bottom.set_to_power_of_ten(decimals.size)
  spare.set_to_digits(constant.whole)
  @top.set_to_product(@bottom, spare)
  spare.set_to_digits(decimals)
  @top.add(spare)
}

pub fn Exact.negate(edit self) { @is_negative = not @is_negative }

// `other` is used up.
pub fn Exact.add(edit self, edit other: Exact, edit spare: Natural) {
  @top.multiply(other.bottom, edit spare)
  other.top.multiply(@bottom, edit spare)
  @bottom.multiply(other.bottom, edit spare)
  if @is_negative == other.is_negative { return @top.add(other.top) }

  if @top.is_below(other.top) {
    swap(edit @top, edit other.top)
    @negate()
  }

  @top.subtract(other.top)
}

pub fn Exact.multiply(edit self, other: Exact, edit spare: Natural) {
  @is_negative = @is_negative != other.is_negative
  @top.multiply(other.top, edit spare)
  @bottom.multiply(other.bottom, edit spare)
}

pub fn Exact.divide(edit self, other: Exact, edit spare: Natural) {
  require not other.top.is_zero()

  @is_negative = @is_negative != other.is_negative
  @top.multiply(other.bottom, edit spare)

  // The bottom is often a power of ten, and only the left factor's zeros are skipped.
  spare.set_to_product(@bottom, other.top)
  swap(edit @bottom, edit spare)
}

// Sets `magnitude` to that of the rounded number, in units of its last place. Self is used up,
// apart from its sign.
pub fn Exact.round(
  edit self,
  places: i32,
  rule: Round,
  edit magnitude: Natural,
  edit spare: Natural,
) {
  magnitude.set_to_power_of_ten(Int(places).abs())
  if places < 0 {
    @bottom.multiply(magnitude, edit spare)
  } else {
    @top.multiply(magnitude, edit spare)
  }

  @top.divide(edit @bottom, edit magnitude)
  fraction = @top.into_fraction_of(@bottom)
  if rounds_away(rule, fraction, @is_negative, magnitude.is_odd()) { magnitude.increment() }
}
