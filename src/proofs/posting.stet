part of posting

// Whether the changes are those of the first `count` records.
pub spec fn is_staged(
  changes: Changes,
  records: [u8],
  record_size: Int,
  steps: [Step],
  count: Int,
) -> Bool {
  changes.fits(record_size, count)
    and (count == 0
      or every at in 0..record_size { changes.offsets.has(at) == is_written(steps, at) })
    and every index in 0..count {
      changes.matches(index, after_steps(steps, record_at(records, record_size, index)))
    }
}

pub proof fn changes_are_in_place(
  changes: Changes,
  steps: [Step],
  before: [u8],
  after: [u8],
  record_size: Int,
) {
  require is_whole_records(before, record_size), after.size == before.size
  require is_staged(changes, before, record_size, steps, before.size / record_size)
  require every index in 0..before.size / record_size {
    changes.is_made(before, after, record_size, index)
  }

  claim every index in 0..before.size / record_size {
    record_at(after, record_size, index)
      == after_steps(steps, record_at(before, record_size, index))
  }

  claim every at in 0..after.size {
    is_written(steps, at % record_size) or after[at] == before[at]
  } by {
    prove after[at] == record_at(after, record_size, at / record_size).get(at % record_size)
  }
}
