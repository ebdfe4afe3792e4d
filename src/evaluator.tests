import codec
import random
import ./field { Field }
import ./fixtures { a, b, c }
import ./model { bytes_of }
import ./request { Round }
import ./samples

fn after(step: Step, hex: Str) -> Text fails Problem {
  var evaluator = Evaluator.new(), record = bytes_of(hex)
  evaluator.run(step, edit record)
  codec.hex(record)
}

fn set_c(terms: [Term], rounding: Round = :down) -> Step {
  Step { formula: terms, destination: c, rounding }
}

test "a division is exact, whatever the rule" {
  expect after(
    set_c([:field(a), :field(b), :divide, :field(b), :multiply], each(Round.all[1..])),
    "1c3c0c",
  ) == "1c3c1c"
}

test "a third and a sixth are exactly a half" {
  half: List<Term> = [:field(a), :field(b), :divide, :field(a), :constant("6"), :divide, :add]
  expect after(set_c(half, :half_up), "1c3c0c") == "1c3c1c"
  expect after(set_c(half, each(:half_down, :half_even)), "1c3c0c") == "1c3c0c"
}

test "a constant by itself is rounded" {
  expect after(set_c([:constant("-2.5")], :half_even), "1c3c0c") == "1c3c2d"
  expect after(set_c([:constant("-2.5")], :floor), "1c3c0c") == "1c3c3d"
}

test "only the final result can be too long, or negative" {
  huge = "1{"0".repeat(60)}"
  terms: List<Term> = [:field(a), :constant(huge), :subtract, :constant(huge), :add]
  step = Step { ..set_c(terms), destination: Field { ..c, signedness: :unsigned } }
  expect after(step, "1c3c0c") == "1c3c1f"
}

test "a division by zero counts wherever it is, but comes after bad data" {
  terms: List<Term> = [
    :constant("0"),
    :constant("1"),
    :field(b),
    :constant("3"),
    :subtract,
    :divide,
    :multiply,
    :field(a),
    :add,
  ]
  expect after(set_c(terms), "1c3c0c") fails :division_by_zero
  expect after(set_c(terms), "ac3c0c") fails :bad_digit(0)
  expect after(set_c(terms), "ac340c") fails :bad_sign(1)
  expect after(set_c(terms), "1c4c0c") == "1c4c1c"
  expect after(
    set_c([:field(a), :field(a), :field(b), :divide, :divide]),
    "1c0d0c",
  ) fails :division_by_zero
}

test "a step agrees with the model, whatever the last one left behind" (seed: Int) {
  var rng = random.new(seed), evaluator = Evaluator.new()
  for _ in 0..20 {
    ingredients = samples.any_ingredients(edit rng)
    terms = ingredients.any_formula(edit rng)
    step = ingredients.any_step(edit rng, terms)
    var record = ingredients.any_record(edit rng)
    expected = model.after_step(step, record) catch problem {
      expect evaluator.run(step, edit record) fails problem
      continue
    }

    evaluator.run(step, edit record)
    expect record == expected
  }
}
