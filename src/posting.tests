import codec
import random
import ../packed { check_posting, post }
import ./field { Field }
import ./fixtures { a, b, c, fee, month_end, p, posted, q, refusal_of }
import ./formula { Term }
import ./model { bytes_of }
import ./request { Round }
import ./samples

fn set(destination: Field, terms: [Term]) -> Step {
  Step { formula: terms, destination, rounding: :down }
}

fn expect_refusal(hex: Str, record_size: Int, steps: [Step], reason: Reason, step: Int = 0) {
  refusal = PostingRefusal { reason, step }
  var records = bytes_of(hex)
  expect refusal_of(() => check_posting(records, record_size, steps)) == refusal
  expect refusal_of(() => post(edit records, record_size, steps)) == refusal
  expect codec.hex(records) == hex
}

test "a month's interest and fee are posted" {
  expect posted(p + q, 14, month_end())
    == "0100132c04500c031c250c00382c" + "0025409d19900c030c000c00409d"
}

test "each failing record is listed once, with its step, and the good one isn't written" {
  hex = [
    "9999999c04500c031c250c404040",
    p,
    "9999999c19900c031c2a0c404040",
    "0100000c04500c031c2a0c404040",
  ]

  expect_refusal(
    hex.join(""),
    14,
    month_end(),
    :bad_records([
      StepFailure { record: 0, step: 1, problem: :overflow },
      StepFailure { record: 2, step: 0, problem: :overflow },
      StepFailure { record: 3, step: 1, problem: :bad_digit(9) },
    ]),
  )
}

test "blanks are caught only where they make an invalid number" {
  expect posted("4040400c04500c031c250c404040", 14, month_end()) == "4055592c04500c031c250c15442c"
  failure = StepFailure { record: 0, step: 0, problem: :bad_sign(3) }
  expect_refusal("4040404004500c031c250c404040", 14, month_end(), :bad_records([failure]))
}

test "a step reads the bytes as the earlier ones left them" {
  expect posted("404040", 3, [
    set(Field { ..a, digits: 3 }, [:constant("-123")]),
    set(c, [:field(b), :constant("2"), :multiply]),
  ]) == "123d6d"
}

test "a record fails at its first failing step, even if a later one would overwrite that" {
  unsigned = Field { ..c, signedness: :unsigned }
  expect_refusal(
    "1c3c0c",
    3,
    [set(unsigned, [:field(a), :field(b), :subtract]), set(unsigned, [:constant("0")])],
    :bad_records([StepFailure { record: 0, step: 0, problem: :negative_result }]),
  )
}

test "a step can spoil a field that a later one reads" {
  expect_refusal(
    "404040",
    3,
    [
      set(Field { ..a, digits: 3 }, [:constant("-123")]),
      set(c, [:field(a), :constant("2"), :multiply]),
    ],
    :bad_records([StepFailure { record: 0, step: 1, problem: :bad_sign(0) }]),
  )
}

test "a posting needs a step, and each step needs a formula" {
  expect_refusal("", each(3, 0), [], :no_operation)
  expect_refusal("", 3, [set(c, [:unset]), set(c, []), set(c, [])], :no_operation, 1)
}

test "a bad formula comes before an earlier step's missing rule" {
  terms: List<Term> = [:field(a)]
  no_rule = Step { formula: terms, destination: c, rounding: :unset }
  expect_refusal(
    "",
    3,
    [no_rule, set(c, [:constant(each("1e3", ".5", "5.", "1,000"))])],
    :bad_formula,
    1,
  )
  expect_refusal("", each(3, 0), [no_rule, set(c, [:constant("1")])], :no_rounding)
}

test "a bad record size is no step's fault" {
  size = each(0, -3, 2, 4, Int.min_value(), Int.max_value())
  expect_refusal("1c3c0c", size, [set(a, [:field(a)]), set(c, [:field(c)])], :bad_record_size)
}

test "a bad operand comes before an earlier step's bad destination" {
  outside = Field { ..c, offset: 3 }
  expect_refusal(
    "",
    3,
    [set(outside, [:field(a)]), set(c, [:field(Field { ..a, scale: 1001 })])],
    :bad_operand,
    1,
  )
  expect_refusal(
    "",
    3,
    [set(outside, [:field(a)]), set(c, [:field(Field { ..a, scale: 1000 })])],
    :bad_destination,
  )
}

test "a destination's scale has the same limit" {
  far = Field { ..c, scale: each(-1001, 1001, i32.min_value()) }
  expect_refusal("", 3, [set(c, [:field(a)]), set(far, [:field(a)])], :bad_destination, 1)
}

test "a constant may have more places than the scale limit" {
  tiny = "0.{"0".repeat(1000)}1"
  expect posted_constant(tiny, :ceiling) == "1c"
  expect posted_constant(tiny, :floor) == "0c"
  expect posted_constant("-{tiny}", :ceiling) == "0c"
  expect posted_constant("-{tiny}", :floor) == "1d"
}

fn posted_constant(text: Str, rounding: Round) -> Text {
  posted("40", 1, [Step { formula: [:constant(text)], destination: a, rounding }])
}

test "an empty batch has no record to fail, however long its fields are" {
  expect check_posting([], 3, [set(c, [:field(a), :constant("0"), :divide])]) succeeds
  huge = Field { ..a, digits: Int.max_value() }
  expect check_posting([], Int.max_value(), [set(huge, [:field(huge)])]) succeeds
}

test "a step that clears the fee can't spill into the interest" {
  zero: List<Term> = [:constant("0")]
  var steps = month_end()
  steps.push(set(fee, zero))
  expect posted(p, 14, steps) == "0100132c04500c031c000c00382c"
  steps[2].destination.offset = 10
  expect_refusal(p, 14, steps, :partly_overwritten)
}

// These overlap each other, and a, b and c.
const w = Field { offset: 0, digits: 5, scale: 0 }
const x = Field { offset: 0, digits: 3, scale: 0 }
const y = Field { offset: 1, digits: 3, scale: 0 }

test "a destination that's partly overwritten is refused, whatever the data" {
  hex = each("404040", "")
  seven: List<Term> = [:constant("7")]
  expect_refusal(hex, 3, [set(x, [:constant("123")]), set(y, seven)], :partly_overwritten)
  expect_refusal(hex, 3, [set(w, [:constant("12345")]), set(y, seven)], :partly_overwritten)
  expect_refusal(hex, 3, [set(x, [:field(a)]), set(y, seven)], :partly_overwritten)
  expect_refusal(
    hex,
    3,
    [set(c, [:constant("1")]), set(x, [:constant("123")]), set(y, seven)],
    :partly_overwritten,
    1,
  )
}

test "a destination may be repeated, or wholly overwritten by one step or by several" {
  expect posted("404040", 3, [set(y, [:constant("7")]), set(w, [:constant("12345")])]) == "12345c"
  expect posted("404040", 3, [
    set(x, [:constant("123")]),
    set(x, [:field(x), :constant("1"), :add]),
  ]) == "124c40"
  expect posted("404040", 3, [
    set(w, [:constant("12345")]),
    set(y, [:field(w), :constant("100"), :divide]),
    set(a, [:constant("9")]),
  ]) == "9c123c"
}

test "writing part of a destination is refused, even if that byte wouldn't change" {
  expect_refusal(
    "404040",
    3,
    [set(w, [:constant("12345")]), set(c, [:constant("5")])],
    :partly_overwritten,
  )
}

test "a field of another length, scale and signedness may overwrite the same bytes" {
  tenths = Field { offset: 0, digits: 2, scale: 1, signedness: :unsigned }
  expect posted("404040", 3, [
    set(x, [:constant("123")]),
    set(tenths, [:field(x), :constant("100"), :divide]),
  ]) == "012f40"
}

test "one byte is enough to partly overwrite the longest destination" {
  size = Int.max_value()
  huge = Field { offset: size / 2, digits: size, scale: 0 }
  last = Field { ..a, offset: size - 1 }
  expect_refusal("", size, [set(huge, [:field(a)]), set(last, [:field(a)])], :partly_overwritten)
  expect check_posting([], size, [set(last, [:field(a)]), set(huge, [:field(a)])]) succeeds
}

test "a bad destination comes before an earlier one that's partly overwritten" {
  outside = Field { ..c, offset: 3 }
  expect_refusal(
    "404040",
    3,
    [set(x, [:constant("123")]), set(y, [:constant("7")]), set(outside, [:constant("1")])],
    :bad_destination,
    2,
  )
}

test "a whole posting agrees with the model" (seed: Int) {
  var rng = random.new(seed)
  for _ in 0..10 {
    ingredients = samples.any_ingredients(edit rng)
    size = ingredients.record_size
    formulas = ingredients.any_formulas(edit rng, 4)
    steps = ingredients.any_steps(edit rng, formulas)

    wants_failures = rng.below(2) == 0
    var before = List<u8>(), after = List<u8>(), failures = List<StepFailure>()
    for _ in 0..rng.below(8) {
      record = ingredients.any_record(edit rng)
      after.extend(modeled(steps, before.size / size, record)) catch failure {
        if not wants_failures { continue }
        failures.push(failure)
      }

      before.extend(record)
    }

    if model.first_partly_overwritten(steps, size) is some(at) {
      expect_refusal(codec.hex(before), size, steps, :partly_overwritten, at)
    } else if failures.is_empty() {
      expect posted(codec.hex(before), size, steps) == codec.hex(after)
    } else {
      expect_refusal(codec.hex(before), size, steps, :bad_records(failures))
    }
  }
}

fn modeled(steps: [Step], index: Int, before: [u8]) -> List<u8> fails StepFailure {
  var record = copy before
  for at, step in steps {
    record = model.after_step(step, record) catch problem {
      fail StepFailure { record: index, step: at, problem }
    }
  }

  record
}
