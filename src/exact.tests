import random
import ./model
import ./problem { Problem }
import ./samples

fn exact_value(field: Field, record: [u8]) -> Exact {
  var number = Exact {}
  number.set_to_field(field, record)
  number
}

fn Exact.written(take self, field: Field, rule: Round) -> List<u8> fails Problem {
  var magnitude = Natural {}, spare = Natural {}, bytes = List.filled(field.size(), u8(0))
  @round(field.scale, rule, edit magnitude, edit spare)
  field.write(magnitude, @is_negative, edit bytes)
  bytes
}

test "a third of one, times three, is one under every rule" {
  digit = Field { offset: 0, digits: 1, scale: 0 }
  var number = exact_value(digit, [0x1C]), spare = Natural {}
  number.divide(exact_value(digit, [0x3C]), edit spare)
  number.multiply(exact_value(digit, [0x3C]), edit spare)
  expect number.written(digit, each(Round.all)) == [0x1C]
}

test "each operation agrees with the model" (seed: Int) {
  var rng = random.new(seed), spare = Natural {}
  for _ in 0..20 {
    (job, size) = samples.any_job(edit rng)
    record = samples.any_record(edit rng, job, size)
    :add(both) | :multiply(both) | :divide(both) = job.operation else continue
    (a, b) = (model.value_of(both.left, record), model.value_of(both.right, record))
    var number = exact_value(both.left, record), other = exact_value(both.right, record)
    exact = match rng.below(4) {
      0 => {
        number.add(edit other, edit spare)
        a.plus(b)
      }
      1 => {
        other.negate()
        number.add(edit other, edit spare)
        a.minus(b)
      }
      2 if not b.top.is_zero() => {
        number.divide(other, edit spare)
        a.over(b)
      }
      else => {
        number.multiply(other, edit spare)
        a.times(b)
      }
    }

    expected = model.rounded_bytes(exact, job.destination, job.rounding) catch problem {
      expect number.written(job.destination, job.rounding) fails problem
      continue
    }

    expect number.written(job.destination, job.rounding) == expected
  }
}

test "a constant keeps all of its digits" (seed: Int) {
  var rng = random.new(seed), number = Exact {}, spare = Natural {}
  wide = Field { offset: 0, digits: 100, scale: 50 }
  for _ in 0..10 {
    text = samples.any_constant(edit rng, 50)
    number.set_to_constant(Constant.of(text), edit spare)
    expect number.written(wide, :up)
      == model.rounded_bytes(model.value_of_constant(text), wide, :down)
  }
}
