// Works out the usual record's result in 128-bit integers, in about half of the calculator's time.
// It declines any record that would fail or that gets too large on the way, and the calculator then
// has the last word.

part proofs/shortcut

import ./bcd { max_wide_digits, powers_of_ten }
import ./field { Field }
import ./job { Alignment, Job, Operands, Operation, aligned_answer_serves }
import ./rounding { Leftover, Rational, rounds_away }
import ./short_field { Number, ShortField }

// No aligned operand has more digits than this, so that the sum of two still fits.
const max_aligned_digits = max_wide_digits - 1

// An operand, which is aligned by multiplying it by `factor`. That's only done below `limit`.
type AlignedOperand { source: ShortField, factor: i128, limit: i128 }
  claim @factor >= 1 and @factor * @limit == pow10(max_aligned_digits)

fn AlignedOperand.of(field: Field, zeros: Size) -> AlignedOperand? {
  proved require field.is_inside(1 << 56)
  claim if result is some(right) { right.source.field == field and right.factor == pow10(zeros) }

  if zeros > max_aligned_digits { return none }
  AlignedOperand {
    source: try ShortField.of(field),
    factor: powers_of_ten[zeros],
    limit: powers_of_ten[max_aligned_digits - zeros],
  }
}

inline fn AlignedOperand.read(self, records: [u8], start: Size) -> Number? {
  claim if result is not none {
    start <= records.size and @source.field.is_number_in(records[start..])
  }

  claim if result is some(number) {
    0 <= number.magnitude < pow10(max_aligned_digits)
      and number.units() == @source.field.units_in(records[start..]) * @factor
  }

  number = try @source.read(records, start)
  if @factor == 1 { return number }
  if number.magnitude >= @limit { return none }
  proof rounding.keeps_order(number.magnitude, @limit, @factor)
  Number { ..number, magnitude: number.magnitude *% @factor }
}

// What is done to the left operand, with the right one if there is one.
type Action = add(AlignedOperand) | multiply(AlignedOperand) | divide(AlignedOperand) | rescale

// Dividing by `unit` drops the extra places.
pub type Shortcut {
  left: AlignedOperand,
  action: Action,
  unit: u64,
  rounding: Round,
  destination: ShortField,
  alignment: ProofOnly<Alignment>,
}
  claim @alignment.suits(@job()) and @unit == pow10(@alignment.extra_places)
  claim @left.factor == pow10(@alignment.left_zeros)
  claim if @action is :add(right) | :multiply(right) | :divide(right) {
    right.factor == pow10(@alignment.right_zeros)
  }

// The job that it was made for.
pub spec fn Shortcut.job(self) -> Job {
  Job { operation: @operation(), destination: @destination.field, rounding: @rounding }
}

pub spec fn Shortcut.operation(self) -> Operation {
  left = @left.source.field
  match @action {
    :add(right) => :add(Operands { left, right: right.source.field })
    :multiply(right) => :multiply(Operands { left, right: right.source.field })
    :divide(right) => :divide(Operands { left, right: right.source.field })
    :rescale => :rescale(left)
  }
}

// Returns none if the job's fields are too long, or its decimal points too far apart.
pub fn Shortcut.of(job: Job) -> Shortcut? {
  proved require job.is_possible()
  claim if result is some(shortcut) { shortcut.job() == job }

  alignment = job.alignment()
  zeros = alignment.right_zeros
  (left, action) = match job.operation {
    :add(Operands { left, right }) => (left, Action.add(try AlignedOperand.of(right, zeros)))
    :multiply(Operands { left, right }) =>
      (left, Action.multiply(try AlignedOperand.of(right, zeros)))
    :divide(Operands { left, right }) => (left, Action.divide(try AlignedOperand.of(right, zeros)))
    :rescale(source) => (source, Action.rescale)
  }

  Shortcut {
    left: try AlignedOperand.of(left, alignment.left_zeros),
    action,
    unit: try u64.of(try powers_of_ten.get(alignment.extra_places)),
    rounding: job.rounding,
    destination: try ShortField.of(job.destination),
    alignment: proof_only(alignment),
  }
}

// Puts the destination's new bytes in `output`, for the record at `start`, or else returns false.
pub inline fn Shortcut.try_run(self, records: [u8], start: Size, edit output: [u8]) -> Bool {
  proved require output.size == @job().destination.size()
  claim if result {
    start <= records.size
      and @job().accepts(records[start..])
      and @job().destination.is_spelled_by(output, @job().answer_in(records[start..]))
  }

  Ratio { top, bottom } = @exact_answer(records, start) else return false
  proof {
    aligned_answer_serves(@job(), @alignment, records[start..])
    rounding.follows_each_rule(@rounding, top.is_negative, top.magnitude, 0, 1)
  }

  @destination.write(if bottom == 1 { top } else { round(top, bottom, @rounding) }, edit output)
}

data Ratio { top: Number, bottom: u64 }

// Returns the answer in units of the destination's last place.
inline fn Shortcut.exact_answer(self, records: [u8], start: Size) -> Ratio? {
  claim if result is some(ratio) {
    start <= records.size
      and @operation().has_numbers_in(records[start..])
      and not @operation().divides_by_zero(@operation().units_in(records[start..]))
      and 0 <= ratio.top.magnitude < 1 << 126
      and Rational { top: ratio.top.units(), bottom: ratio.bottom }
        == @alignment.answer(@operation(), @operation().units_in(records[start..]))
  }

  left = try @left.read(records, start)
  match @action {
    :add(right) => Ratio { top: sum(left, try right.read(records, start)), bottom: @unit }
    :multiply(right) => Ratio {
      top: try product(left, try right.read(records, start)),
      bottom: @unit,
    }
    :divide(right) => quotient(left, try right.read(records, start))
    :rescale => Ratio { top: left, bottom: @unit }
  }
}

inline fn sum(left: Number, right: Number) -> Number {
  proved require left.magnitude >= 0, right.magnitude >= 0
  claim result.magnitude >= 0 and result.units() == left.units() + right.units()

  total = left.magnitude + negate_if(left.is_negative != right.is_negative, right.magnitude)
  Number { is_negative: left.is_negative != (total < 0), magnitude: negate_if(total < 0, total) }
}

// Signs can't be predicted. With no overflow to test for, the compiler needs no branch here.
inline fn negate_if(is_negative: Bool, number: i128) -> i128 {
  proved require number > i128.min_value()
  claim result == rounding.with_sign(is_negative, number)

  if is_negative { 0 -% number } else { number }
}

inline fn product(left: Number, right: Number) -> Number? {
  proved require left.magnitude >= 0
  claim if result is some(number) {
    0 <= number.magnitude < 1 << 126 and number.units() == left.units() * right.units()
  }

  // This keeps the product below 2^126.
  factor = try u64.of(right.magnitude)
  if u64(left.magnitude >> 64).bit_width() + factor.bit_width() > 62 { return none }
  proof widths_add_up(u64(left.magnitude >> 64), factor)
  proof product_grows(left.magnitude, factor, ((left.magnitude >> 64) + 1) * (1 << 64) - 1, factor)
  Number {
    is_negative: left.is_negative != right.is_negative,
    magnitude: left.magnitude *% i128(factor),
  }
}

inline fn quotient(left: Number, right: Number) -> Ratio? {
  bottom = try u64.of(right.magnitude)
  if bottom == 0 { return none }
  Ratio { top: Number { ..left, is_negative: left.is_negative != right.is_negative }, bottom }
}

inline fn round(top: Number, bottom: u64, rule: Round) -> Number {
  proved require 0 <= top.magnitude < 1 << 126, bottom > 0
  claim result.magnitude >= 0
  claim result.units() == Rational { top: top.units(), bottom }.rounded(rule)

  var high = u64(0), carried = u64(top.magnitude >> 64)
  if carried >= bottom { (high, carried) = (carried / bottom, carried % bottom) }
  (low, rest) = carried.div_wide(u64.wrap(top.magnitude), bottom)
  spec whole = high * (1 << 64) + low
  prove ((i128(high) <<% 64) | i128(low)) == whole
  goes_up = rounds_away(rule, Leftover.of(rest, bottom), top.is_negative, low % 2 == 1)
  proof rounding.follows_each_rule(rule, top.is_negative, whole, rest, bottom)
  Number { ..top, magnitude: ((i128(high) <<% 64) | i128(low)) + Int(goes_up) }
}
