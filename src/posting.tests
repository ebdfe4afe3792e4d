import ../packed { check_posting }
import ./field { Field }
import ./formula { Term }
import ./model { bytes_of }

const a = Field { offset: 0, digits: 1, scale: 0 }
const b = Field { offset: 1, digits: 1, scale: 0 }
const c = Field { offset: 2, digits: 1, scale: 0 }

fn set(destination: Field, terms: [Term]) -> Step {
  Step { formula: terms, destination, rounding: :down }
}

fn refusal_of(call: fn() fails PostingRefusal) -> PostingRefusal? {
  call() catch e { return e }
  none
}

fn expect_refusal(hex: Str, record_size: Int, steps: [Step], reason: Reason, step: Int = 0) {
  expect refusal_of(() => check_posting(bytes_of(hex), record_size, steps))
    == PostingRefusal { reason, step }
}

test "a record fails at its first failing step, even if a later one would overwrite that" {
  unsigned = Field { ..c, signedness: :unsigned }
  expect_refusal(
    "1c3c0c",
    3,
    [set(unsigned, [:field(a), :field(b), :subtract]), set(unsigned, [:constant("0")])],
    :bad_records([StepFailure { record: 0, step: 0, problem: :negative_result }]),
  )
}

test "a step can spoil a field that a later one reads" {
  expect_refusal(
    "404040",
    3,
    [
      set(Field { ..a, digits: 3 }, [:constant("-123")]),
      set(c, [:field(a), :constant("2"), :multiply]),
    ],
    :bad_records([StepFailure { record: 0, step: 1, problem: :bad_sign(0) }]),
  )
}

test "a posting needs a step, and each step needs a formula" {
  expect_refusal("", each(3, 0), [], :no_operation)
  expect_refusal("", 3, [set(c, [:unset]), set(c, []), set(c, [])], :no_operation, 1)
}

test "a bad formula comes before an earlier step's missing rule" {
  terms: List<Term> = [:field(a)]
  no_rule = Step { formula: terms, destination: c, rounding: :unset }
  expect_refusal(
    "",
    3,
    [no_rule, set(c, [:constant(each("1e3", ".5", "5.", "1,000"))])],
    :bad_formula,
    1,
  )
  expect_refusal("", each(3, 0), [no_rule, set(c, [:constant("1")])], :no_rounding)
}

test "a bad record size is no step's fault" {
  size = each(0, -3, 2, 4, Int.min_value(), Int.max_value())
  expect_refusal("1c3c0c", size, [set(a, [:field(a)]), set(c, [:field(c)])], :bad_record_size)
}

test "a bad operand comes before an earlier step's bad destination" {
  outside = Field { ..c, offset: 3 }
  expect_refusal(
    "",
    3,
    [set(outside, [:field(a)]), set(c, [:field(Field { ..a, scale: 1001 })])],
    :bad_operand,
    1,
  )
  expect_refusal(
    "",
    3,
    [set(outside, [:field(a)]), set(c, [:field(Field { ..a, scale: 1000 })])],
    :bad_destination,
  )
}

test "a destination's scale has the same limit" {
  far = Field { ..c, scale: each(-1001, 1001, i32.min_value()) }
  expect_refusal("", 3, [set(c, [:field(a)]), set(far, [:field(a)])], :bad_destination, 1)
}

test "an empty batch has no record to fail, however long its fields are" {
  expect check_posting([], 3, [set(c, [:field(a), :constant("0"), :divide])]) succeeds
  huge = Field { ..a, digits: Int.max_value() }
  expect check_posting([], Int.max_value(), [set(huge, [:field(huge)])]) succeeds
}
