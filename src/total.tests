import codec
import random
import ../packed { check_posting, check_posting_with_total, post, post_with_total }
import ./fixtures { a, b, c, month_end, p, posted, q, refusal_of }
import ./formula { Term }
import ./model { bytes_of }
import ./posting { Reason, StepFailure }
import ./samples

// Returns the total's buffer as both calls leave it. The records get what they would with no total.
fn totaled(batch: Str, record_size: Int, steps: [Step], total: Total, before: Str) -> Text {
  var records = bytes_of(batch), buffer = bytes_of(before)
  var plain = bytes_of(batch), dry = bytes_of(before)
  check_posting_with_total(records, record_size, steps, total, edit dry)
  post_with_total(edit records, record_size, steps, total, edit buffer)
  post(edit plain, record_size, steps)
  expect records == plain and buffer == dry
  codec.hex(buffer)
}

fn expect_refusal(
  batch: Str,
  record_size: Int,
  steps: [Step],
  total: Total,
  before: Str,
  reason: Reason,
  step: Int = 0,
) {
  refusal = PostingRefusal { reason, step }
  var records = bytes_of(batch), buffer = bytes_of(before)
  expect refusal_of(() => check_posting_with_total(records, record_size, steps, total, edit buffer))
    == refusal
  expect refusal_of(() => post_with_total(edit records, record_size, steps, total, edit buffer))
    == refusal
  expect codec.hex(records) == batch and codec.hex(buffer) == before
}

const of_interest = Total { step: 0, field: Field { offset: 1, digits: 9, scale: 2 } }

test "a total is of the step that it names" {
  expect totaled(p + q, 14, month_end(), of_interest, "ee000000000cee") == "ee000000027dee"
  expect totaled(p + q, 14, month_end(), Total { ..of_interest, step: 1 }, "ee000000000cee")
    == "ee000074723cee"
}

test "each call adds to what the field holds" {
  expect totaled(p, 14, month_end(), of_interest, "ee000010000fee") == "ee000010382cee"
  expect totaled(q, 14, month_end(), of_interest, "ee000010382cee") == "ee000009973cee"
}

test "a posting that's given the dry run's total counts the amounts twice" {
  total = Total { step: 0, field: Field { offset: 0, digits: 5, scale: 2 } }
  expect totaled(p + q, 14, month_end(), total, "00000c") == "00027d"
  expect totaled(p + q, 14, month_end(), total, "00027d") == "00054d"
}

const q_with_bad_fee = "0025000d19900c030c2a0c404040"

test "a record that fails at a later step leaves the total as it was" {
  failure = StepFailure { record: 1, step: 1, problem: :bad_digit(9) }
  expect_refusal(p + q_with_bad_fee, 14, month_end(), of_interest, "ee000010000fee", :bad_records([
    failure,
  ]))
}

const quotient: List<Term> = [:field(a), :field(b), :divide]
const zero: List<Term> = [:constant("0")]
const whole = Field { offset: 0, digits: 3, scale: 0 }
const of_quotients = Total { step: 0, field: whole }

// c = a / b, and then c = 0
fn divide_and_clear() -> List<Step> {
  [
    Step { formula: quotient, destination: c, rounding: :half_up },
    Step { formula: zero, destination: c, rounding: :half_up },
  ]
}

test "the rounded amounts are added, even if a later step overwrites them" {
  expect totaled("1c2c9c".repeat(3), 3, divide_and_clear(), of_quotients, "000c") == "003c"
  expect totaled("1c2c9c".repeat(3), 3, divide_and_clear(), of_quotients, "003d") == "000c"

  var records = bytes_of("1c2c9c".repeat(3)), buffer = bytes_of("000c")
  post_with_total(edit records, 3, divide_and_clear(), of_quotients, edit buffer)
  expect codec.hex(records) == "1c2c0c".repeat(3)
}

test "an empty batch adds zero, and writes the usual sign" {
  expect totaled("", 3, divide_and_clear(), Total { step: 1, field: whole }, "012f") == "012c"
  expect totaled("", 3, divide_and_clear(), Total { step: 1, field: whole }, "000d") == "000c"
}

test "a total's step has to exist" {
  total = Total { step: each(2, -1, Int.min_value(), Int.max_value()), field: whole }
  expect_refusal("", 3, divide_and_clear(), total, "012f", :bad_total)
}

test "a total's field has digits, is inside its buffer, and has its step's scale" {
  field = each(
    Field { ..whole, scale: 1 },
    Field { ..whole, scale: -1 },
    Field { ..whole, offset: 1 },
    Field { ..whole, offset: -1 },
    Field { ..whole, offset: Int.max_value() },
    Field { ..whole, digits: 0 },
    Field { ..whole, digits: 4 },
    Field { ..whole, digits: Int.max_value() },
  )
  expect_refusal("", 3, divide_and_clear(), Total { step: 1, field }, "012f", :bad_total)
  expect_refusal("", 3, divide_and_clear(), of_quotients, "", :bad_total)
}

test "a bad total comes after a bad step, and before bad records" {
  total = Total { step: 2, field: whole }
  var steps = divide_and_clear()
  expect_refusal("1c0c9c", 3, steps, total, "012f", :bad_total)
  steps[1].destination.offset = 3
  expect_refusal("", 3, steps, total, "012f", :bad_destination, 1)
  steps[1].rounding = :unset
  expect_refusal("", 3, steps, total, "012f", :no_rounding, 1)
}

test "a destination that's partly overwritten comes before a bad total" {
  first: List<Term> = [:constant("123")]
  second: List<Term> = [:constant("7")]
  steps = [
    Step { formula: first, destination: whole, rounding: :down },
    Step { formula: second, destination: Field { ..whole, offset: 1 }, rounding: :down },
  ]

  total = Total { step: each(5, 0), field: whole }
  expect_refusal(each("404040", ""), 3, steps, total, "000c", :partly_overwritten)
}

test "an amount is added if several later steps overwrite all of it" {
  wide = Field { ..whole, digits: 5 }
  steps: [Step] = [
    Step { formula: [:constant("12345")], destination: wide, rounding: :down },
    Step {
      formula: [:field(wide), :constant("100"), :divide],
      destination: Field { ..whole, offset: 1 },
      rounding: :down,
    },
    Step { formula: [:constant("9")], destination: a, rounding: :down },
  ]

  expect totaled("404040", 3, steps, Total { step: 0, field: wide }, "00000c") == "12345c"
}

test "a total of thousands has to count thousands too" {
  amount = Field { offset: 0, digits: 5, scale: 0 }
  thousands = Field { offset: 3, digits: 3, scale: -3 }
  steps: [Step] = [Step { formula: [:field(amount)], destination: thousands, rounding: :half_up }]
  total = Total { step: 0, field: Field { ..thousands, offset: 0 } }
  batch = "12500c4040" + "13500c4040"
  expect posted(batch, 5, steps) == "12500c013c" + "13500c014c"
  expect totaled(batch, 5, steps, total, "000c") == "027c"
  expect_refusal(batch, 5, steps, Total { step: 0, field: whole }, "000c", :bad_total)
}

test "a total can be longer than any machine integer" {
  amount = Field { offset: 0, digits: 31, scale: 0 }
  terms: List<Term> = [:field(amount)]
  step = Step { formula: terms, destination: amount, rounding: :down }
  total = Total { step: 0, field: Field { ..amount, digits: 41 } }
  nines = "9".repeat(31)
  expect totaled("{nines}c".repeat(1000), 16, [step], total, "{"0".repeat(41)}c")
    == "0000000{nines}000c"
}

test "bad data in a total is never taken for a number" {
  (batch, steps) = (each("", p), month_end())
  expect_refusal(batch, 14, steps, of_interest, "ee00000a000cee", :total_failed(:bad_digit(3)))
  expect_refusal(
    batch,
    14,
    steps,
    of_interest,
    each("40404040404040", "00000000000000"),
    :total_failed(:bad_sign(5)),
  )
}

test "a total never loses a leading digit" {
  expect totaled("1c1c9c", 3, divide_and_clear(), of_quotients, "998c") == "999c"
  expect_refusal("1c1c9c", 3, divide_and_clear(), of_quotients, "999c", :total_failed(:overflow))
  expect_refusal("1d1c9c", 3, divide_and_clear(), of_quotients, "999d", :total_failed(:overflow))
}

test "an unsigned total never loses a minus sign" {
  total = Total { step: 0, field: Field { ..whole, signedness: :unsigned } }
  expect totaled("1d1c9c", 3, divide_and_clear(), total, "001c") == "000f"
  expect_refusal("1d1c9c", 3, divide_and_clear(), total, "000f", :total_failed(:negative_result))
  expect_refusal("5c1c9c", 3, divide_and_clear(), total, "001d", :total_failed(:bad_sign(1)))
}

test "only the total at the end of a call has to fit" {
  total = Total { step: 0, field: Field { ..a, signedness: :unsigned } }
  batch = each("9c1c0c9c1c0c9d1c0c9d1c0c", "9d1c0c9d1c0c9c1c0c9c1c0c")
  expect totaled(batch, 3, divide_and_clear(), total, "5f") == "5f"
}

test "a batch that's accepted whole can be refused in pieces" {
  steps: [Step] = [Step { formula: [:field(a)], destination: a, rounding: :down }]
  total = Total { step: 0, field: a }
  expect posted("9f9f9d", 1, steps) == "9c9c9d"
  expect totaled("9f9f9d", 1, steps, total, "0c") == "9c"

  expect posted("9f", 1, steps) == "9c"
  expect totaled("9f", 1, steps, total, "0c") == "9c"
  expect_refusal("9f", 1, steps, total, "9c", :total_failed(:overflow))
}

test "bad records are listed, whatever the total holds" {
  failure = StepFailure { record: 1, step: 0, problem: :division_by_zero }
  expect_refusal(
    "1c1c9c1c0c9c",
    3,
    divide_and_clear(),
    of_quotients,
    each("999c", "4040"),
    :bad_records([failure]),
  )
}

test "a total agrees with the model, wherever the batch is split" (seed: Int) {
  var rng = random.new(seed)
  for _ in 0..10 {
    ingredients = samples.any_ingredients(edit rng)
    size = ingredients.record_size
    formulas = ingredients.any_formulas(edit rng, 3)
    steps = ingredients.any_steps(edit rng, formulas)

    candidates = List.filled_by(rng.below(20), _ => ingredients.any_record(edit rng))
    records =
      candidates.filter(record => refusal_of(() => check_posting(record, size, steps)) is none)
    (total, buffer) = samples.any_total(edit rng, steps)
    (batch, before) = (codec.hex(records.join([])), codec.hex(buffer))
    if model.first_partly_overwritten(steps, size) is some(at) {
      expect_refusal(batch, size, steps, total, before, :partly_overwritten, at)
      continue
    }

    expected = model.after_total(total, buffer, steps, records) catch problem {
      expect_refusal(batch, size, steps, total, before, :total_failed(problem))
      continue
    }

    expect totaled(batch, size, steps, total, before) == codec.hex(expected)

    // The first part's total has to fit as well.
    count = rng.below(records.size + 1)
    (first, rest) = (batch[..2 * size * count], batch[2 * size * count..])
    _ = model.after_total(total, buffer, steps, records[..count]) catch problem {
      expect_refusal(first, size, steps, total, before, :total_failed(problem))
      continue
    }

    subtotal = totaled(first, size, steps, total, before)
    expect totaled(rest, size, steps, total, subtotal) == codec.hex(expected)
  }
}
