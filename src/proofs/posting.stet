part of posting

// Whether the changes are those of the first `count` records.
pub spec fn is_staged(
  changes: Changes,
  records: [u8],
  record_size: Int,
  steps: [Step],
  count: Int,
) -> Bool {
  changes.fits(record_size, count)
    and (count == 0
      or every at in 0..record_size { changes.offsets.has(at) == is_written(steps, at) })
    and every index in 0..count {
      changes.matches(index, after_steps(steps, record_at(records, record_size, index)))
    }
}

pub proof fn changes_are_in_place(
  changes: Changes,
  steps: [Step],
  before: [u8],
  after: [u8],
  record_size: Int,
) {
  require is_whole_records(before, record_size), after.size == before.size
  require is_staged(changes, before, record_size, steps, before.size / record_size)
  require every index in 0..before.size / record_size {
    changes.is_made(before, after, record_size, index)
  }

  claim every index in 0..before.size / record_size {
    record_at(after, record_size, index)
      == after_steps(steps, record_at(before, record_size, index))
  }

  claim every at in 0..after.size {
    is_written(steps, at % record_size) or after[at] == before[at]
  } by {
    prove after[at] == record_at(after, record_size, at / record_size).get(at % record_size)
  }
}

// Two good batches make a good one, whose sum is that of both.
pub proof fn batches_join(first: [u8], second: [u8], record_size: Int, steps: [Step], at: Int) {
  require is_good(first, record_size, steps), is_good(second, record_size, steps)

  spec whole = first + second
  spec (front, back) = (first.size / record_size, second.size / record_size)
  claim is_good(whole, record_size, steps)
  claim sum_of(steps, at, whole, record_size, whole.size / record_size)
    == sum_of(steps, at, first, record_size, front) + sum_of(steps, at, second, record_size, back)

  sums_move(steps, at, whole, first, record_size, 0, front)

  // The second batch's records carry on from where the first's end.
  sums_move(steps, at, whole, second, record_size, front, back)
}

// Some records add the same to a sum wherever they are in a batch.
proof fn sums_move(
  steps: [Step],
  at: Int,
  whole: [u8],
  part: [u8],
  record_size: Int,
  start: Int,
  count: Int,
) {
  require start >= 0, count >= 0
  require every index in start..start + count {
    record_at(whole, record_size, index) == record_at(part, record_size, index - start)
  }

  decreases count
  claim sum_of(steps, at, whole, record_size, start + count)
    == sum_of(steps, at, whole, record_size, start) + sum_of(steps, at, part, record_size, count)

  if count > 0 {
    sums_move(steps, at, whole, part, record_size, start, count - 1)
  }
}

// The finished record still has the amount of a step that's kept.
pub proof fn amount_stays(steps: [Step], at: Int, record: [u8]) {
  require is_kept(steps, at),
    accepts(steps, record),
    every step in steps { step.is_sound(record.size) }
  decreases steps.size

  spec destination = steps[at].destination
  claim destination.holds(after_steps(steps, record), amount_of(steps, at, record))

  earlier = steps[..steps.size - 1]
  if at == earlier.size {
    field.holds_what_is_written(
      destination,
      after_steps(earlier, record),
      amount_of(steps, at, record),
    )
  } else {
    amount_stays(earlier, at, record)
  }
}

// In a good posting, a destination that isn't wholly overwritten isn't touched again.
pub proof fn amounts_are_whole(steps: [Step], records: [u8], record_size: Int) {
  require is_good(records, record_size, steps)
  claim every index in 0..records.size / record_size {
    record = record_at(records, record_size, index)
    has_whole_amounts(steps, record, after_steps(steps, record))
  } by {
    amounts_are_whole_in(steps, record_at(records, record_size, index))
  }
}

proof fn amounts_are_whole_in(steps: [Step], record: [u8]) {
  require accepts(steps, record), every step in steps { step.is_sound(record.size) }
  require overlap.none_partly_overwritten(steps, steps.size)
  claim has_whole_amounts(steps, record, after_steps(steps, record))

  prove every at, step in steps {
    step.destination.holds(after_steps(steps, record), amount_of(steps, at, record))
      or is_wholly_written(steps[at + 1..], step.destination)
  } by {
    if is_kept(steps, at) { amount_stays(steps, at, record) }
  }
}

pub proof fn sum_is_of_the_column(
  steps: [Step],
  at: Int,
  before: [u8],
  after: [u8],
  record_size: Int,
  count: Int,
) {
  require is_good(before, record_size, steps),
    is_kept(steps, at),
    0 <= count <= before.size / record_size
  require every index in 0..count {
    record_at(after, record_size, index)
      == after_steps(steps, record_at(before, record_size, index))
  }

  decreases count
  claim sum_of(steps, at, before, record_size, count)
    == column_sum(steps[at].destination, after, record_size, count)

  if count > 0 {
    sum_is_of_the_column(steps, at, before, after, record_size, count - 1)
    amount_stays(steps, at, record_at(before, record_size, count - 1))
  }
}
