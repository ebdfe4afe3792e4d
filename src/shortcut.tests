import random
import ./job { Operation }
import ./model
import ./samples

// Returns the shortcut's result for a record that has other bytes before it, if it gives one.
fn quick_result(job: Job, record: [u8]) -> List<u8>? {
  shortcut = try Shortcut.of(job)
  var output = List.filled(job.destination.size(), u8(0xEE))
  if shortcut.try_run(concat([[u8(0x99); 16], record]), 16, edit output) { output } else { none }
}

test "whatever the shortcut answers, the model does too" (seed: Int) {
  var rng = random.new(seed)
  for _ in 0..20 {
    (job, size) = samples.any_job(edit rng)
    for _ in 0..10 {
      var record = samples.any_record(edit rng, job, size)
      if rng.below(4) == 0 { record[rng.below(size)] = u8(rng.below(256)) }
      if quick_result(job, record) is some(bytes) { expect bytes == model.result_for(job, record) }
    }
  }
}

test "everyday amounts take the shortcut" {
  record = model.bytes_of("0000000123456789012345678901234d" + "1050000c")
  left = Field { offset: 0, digits: 31, scale: 2 }
  both = Operands { left, right: Field { offset: 16, digits: 7, scale: 6 } }
  operations: List<Operation> = [:add(both), :multiply(both), :divide(both), :rescale(left)]
  for operation in operations {
    job = Job { operation, destination: Field { ..left, scale: 1 }, rounding: :half_even }
    expect quick_result(job, record) == model.result_for(job, record)
  }
}

// Each is beside a limit of 64 or 128 bits, or of a word of digits.
const edges: List<Text> = [
  "1",
  "999999999999999",
  "1000000000000000",
  "4611686018427387903",
  "4611686018427387904",
  "18446744073709551615",
  "18446744073709551616",
  "1267650600228229401496703205375",
  "9999999999999999999999999999999",
]

test "numbers at the limits of the machine's words" {
  left = Field { offset: 0, digits: 31, scale: 0 }
  for a in edges {
    for b in edges + ["67108863", "268435455"] {
      record = model.bytes_of("{a.pad_start(31, '0')}c{b.pad_start(31, '0')}c")
      for scale in [i32(0), 6, 7, 8, 19, 20] {
        both = Operands { left, right: Field { ..left, offset: 16, scale } }
        for operation in [Operation.add(both), :multiply(both), :divide(both)] {
          job = Job { operation, destination: left, rounding: :half_up }
          if quick_result(job, record) is some(bytes) {
            expect bytes == model.result_for(job, record)
          }
        }
      }
    }
  }
}

test "a sum that wouldn't fit 128 bits is declined" {
  field = Field { offset: 0, digits: 31, scale: 0 }
  operation = Operation.add(Operands { left: field, right: field })
  job = Job { operation, destination: Field { ..field, scale: 7 }, rounding: :down }
  expect quick_result(job, model.bytes_of("{"9".repeat(31)}c")) is none
}
