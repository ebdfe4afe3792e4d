import codec
import random
import sim
import ./src/fixtures { refusal_of }
import ./src/formula { Term }
import ./src/job { Job }
import ./src/model { bytes_of }
import ./src/samples
import ./src/single_operation { Failure }

const amount = Field { offset: 1, digits: 5, scale: 3 }
const rounded = Field { offset: 4, digits: 3, scale: 2 }

test "a good batch gets its results, and keeps its other bytes" {
  var records = bytes_of("aa01235c4040bb" + "cc09994d4040dd")
  apply(edit records, 7, :rescale(amount), rounded, :half_even)
  expect codec.hex(records) == "aa01235c124cbb" + "cc09994d999ddd"
}

test "bad records are all listed, and the good ones aren't written" {
  before = bytes_of("aa01235c4040bb" + "aa01a35c4040bb" + "aa01235c4040bb" + "aa10000c4040bb")
  var records = copy before
  expect apply(edit records, 7, :rescale(amount), rounded, :down) fails :bad_records([
    Failure { record: 1, problem: :bad_digit(2) },
    Failure { record: 3, problem: :overflow },
  ])

  expect records == before
}

test "each kind of problem stops the batch, and is listed once" {
  left = Field { offset: 0, digits: 3, scale: 0 }
  ratio = Operation.divide(job.Operands { left, right: Field { offset: 2, digits: 3, scale: 1 } })
  share = Field { offset: 4, digits: 3, scale: 0, signedness: :unsigned }
  hex = [
    "100c020c4040",  // 100 / 2.0 is fine.
    "1a0c02044040",  // Both operands are bad.
    "100c02044040",
    "000c000d4040",
    "100d001c4040",  // -1000 is both too long and negative.
    "001d020c4040",  // -0.5 rounds to -1.
    "001d030c4040",  // -0.33 rounds to 0, which is fine.
  ]

  before = bytes_of(hex.join(""))
  var records = copy before
  expect apply(edit records, 6, ratio, share, :half_up) fails :bad_records([
    Failure { record: 1, problem: :bad_digit(0) },
    Failure { record: 2, problem: :bad_sign(3) },
    Failure { record: 3, problem: :division_by_zero },
    Failure { record: 4, problem: :overflow },
    Failure { record: 5, problem: :negative_result },
  ])

  expect records == before
}

// The shortcut can't read the first few records, so they go to the calculator.
test "a record's place in the batch doesn't change its result" {
  price = Field { offset: 0, digits: 3, scale: 2 }
  square = Operation.multiply(job.Operands { left: price, right: Field { ..price, scale: 3 } })
  var records = bytes_of("150d".repeat(12))
  apply(edit records, 2, square, price, :half_even)
  expect codec.hex(records) == "022c".repeat(12)
}

// The answers are the same either way, but only the calculator allocates room for its numbers.
test "a batch of everyday amounts never needs the calculator" {
  count = 64
  balance = Field { offset: 0, digits: 31, scale: 2 }
  both = job.Operands { left: balance, right: Field { offset: 16, digits: 7, scale: 6 } }
  for operation in [Operation.add(both), :multiply(both), :divide(both), :rescale(balance)] {
    var records = bytes_of(("0000000123456789012345678901234d" + "1050000c").repeat(count))
    allocated = sim.bytes_allocated(() => apply(edit records, 20, operation, balance, :half_even))
    expect allocated == count * balance.size()
  }
}

test "a layout that doesn't fit is refused" {
  var records = bytes_of("aa01235c4040bb")
  for size in [0, -7, 6, 8, Int.min_value(), Int.max_value()] {
    expect apply(edit records, size, :rescale(amount), rounded, :down) fails :bad_record_size
  }

  outside = Field { ..amount, offset: 5 }
  expect apply(edit records, 7, :rescale(outside), rounded, :down) fails :bad_operand
  expect apply(edit records, 7, :rescale(amount), outside, :down) fails :bad_destination
  expect codec.hex(records) == "aa01235c4040bb"
}

test "a missing operation is refused first, and then a missing rule" {
  var records = bytes_of("aa01235c4040bb")
  size = each(7, 0)
  expect apply(edit records, size, :unset, rounded, each(Round.all)) fails :no_operation
  expect apply(edit records, size, :rescale(amount), rounded, :unset) fails :no_rounding
  expect codec.hex(records) == "aa01235c4040bb"
}

test "an empty batch succeeds, however long its fields are" {
  var records = List<u8>()
  huge = Field { offset: 0, digits: Int.max_value(), scale: 0 }
  expect apply(edit records, Int.max_value(), :rescale(huge), huge, :down) succeeds
}

test "a whole batch agrees with the model" (seed: Int) {
  var rng = random.new(seed)
  for _ in 0..10 {
    (job, size) = samples.any_job(edit rng)
    wants_failures = rng.below(2) == 0
    var before = List<u8>(), after = List<u8>(), failures = List<Failure>()
    for _ in 0..rng.below(12) {
      var record = samples.any_record(edit rng, job, size)
      if rng.below(4) == 0 { record[rng.below(size)] = u8(rng.below(256)) }
      result = model.result_for(job, record) catch problem {
        if wants_failures {
          failures.push(Failure { record: before.size / size, problem })
          before.extend(record)
        }

        continue
      }

      before.extend(record)
      record[job.destination.offset..job.destination.offset + result.size].copy_from(result)
      after.extend(record)
    }

    Request { operation, destination, rounding } = request_for(job)
    refusal: Refusal? = if failures.is_empty() { none } else { :bad_records(failures) }
    var records = copy before
    expect refusal_of(() => check(records, size, operation, destination, rounding)) == refusal
    expect refusal_of(() => apply(edit records, size, operation, destination, rounding)) == refusal
    expect records == if failures.is_empty() { after } else { before }
  }
}

fn request_for(job: Job) -> Request {
  operation: Operation = match job.operation {
    :add(both) => :add(both)
    :multiply(both) => :multiply(both)
    :divide(both) => :divide(both)
    :rescale(source) => :rescale(source)
  }

  rounding = Round.from_name(job.rounding.name) else panic("C has no name for this rule")
  Request { operation, destination: job.destination, rounding }
}

test describe {
  :bad_digit(12)   => "bad digit at offset 12"
  :bad_sign(3)     => "bad sign at offset 3"
  :negative_result => "the result is negative, and its field is unsigned"
}

test "a posting does what single operations would, one after another" (seed: Int) {
  var rng = random.new(seed)
  for _ in 0..20 {
    ingredients = samples.any_ingredients(edit rng)
    size = ingredients.record_size
    before = List
      .filled_by(1 + rng.below(2), _ => ingredients.any_record(edit rng))
      .flat_map(record => record)
    var applied = copy before, all_succeed = true
    var formulas = List<List<Term>>(), requests = List<Request>()
    for _ in 0..1 + rng.below(3) {
      both = job.Operands {
        left: ingredients.any_field(edit rng),
        right: ingredients.any_field(edit rng),
      }

      operation =
        [Operation.add(both), :multiply(both), :divide(both), :rescale(both.left)][rng.below(4)]
      Step { destination, rounding, .. } = ingredients.any_step(edit rng, [])
      apply(edit applied, size, operation, destination, rounding) catch _ { all_succeed = false }
      formulas.push(formula_for(operation))
      requests.push(Request { operation, destination, rounding })
    }

    var steps = List<Step>(), records = copy before
    for at, request in requests {
      steps.push(Step {
        formula: formulas[at],
        destination: request.destination,
        rounding: request.rounding,
      })
    }

    if model.first_partly_overwritten(steps, size) is some(at) {
      expect refusal_of(() => post(edit records, size, steps))
        == PostingRefusal { reason: :partly_overwritten, step: at }
    } else if all_succeed {
      post(edit records, size, steps)
      expect records == applied
    } else {
      expect post(edit records, size, steps) fails PostingRefusal { reason: :bad_records(_), .. }
    }
  }
}

fn formula_for(operation: Operation) -> List<Term> {
  match operation {
    :unset => []
    :add(both) => [:field(both.left), :field(both.right), :add]
    :multiply(both) => [:field(both.left), :field(both.right), :multiply]
    :divide(both) => [:field(both.left), :field(both.right), :divide]
    :rescale(source) => [:field(source)]
  }
}
