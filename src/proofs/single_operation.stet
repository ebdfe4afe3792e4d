part of single_operation

// Whether a record is good, and its answer is in its place among the results.
pub spec fn is_staged(
  records: [u8],
  record_size: Int,
  job: Job,
  results: [u8],
  index: Int,
) -> Bool {
  record = record_at(records, record_size, index)
  job.accepts(record)
    and job.destination.is_spelled_by(
      record_at(results, job.destination.byte_count(), index),
      job.answer_in(record),
    )
}

// The byte at this position in the batch, once the results have been copied in.
pub spec fn committed_byte(
  records: [u8],
  record_size: Int,
  destination: Field,
  results: [u8],
  at: Int,
) -> u8? {
  if record_size < 1 { return none }
  if not destination.covers(at % record_size) { return records.get(at) }
  results.get(at / record_size * destination.byte_count() + at % record_size - destination.offset)
}

// The shortcut is given the rest of the batch, and not just one record.
proof fn later_bytes_are_ignored(records: [u8], record_size: Int, job: Job, index: Int) {
  require has_sound_layout(records, record_size, job), 0 <= index < records.size / record_size

  spec record = record_at(records, record_size, index)
  spec rest = records[index * record_size..]
  claim 0 <= index * record_size and (index + 1) * record_size <= records.size
  claim job.accepts(rest) == job.accepts(record) and job.answer_in(rest) == job.answer_in(record)

  // Each operand is inside the record, so it has the same bytes in both.
  if job.operation is :add(both) | :multiply(both) | :divide(both) {
    field.only_its_bytes_matter(both.left, record, both.left, rest)
    field.only_its_bytes_matter(both.right, record, both.right, rest)
  } else if job.operation is :rescale(source) {
    field.only_its_bytes_matter(source, record, source, rest)
  }
}

// Writing one result leaves the earlier ones alone.
proof fn output_is_staged(
  records: [u8],
  record_size: Int,
  job: Job,
  before: [u8],
  after: [u8],
  index: Int,
) {
  spec width = job.destination.byte_count()

  require width > 0, index >= 0, before.size == after.size, index * width <= after.size
  require after[..index * width] == before[..index * width]

  claim every done in 0..index {
    is_staged(records, record_size, job, after, done)
      == is_staged(records, record_size, job, before, done)
  }
}

pub proof fn result_is_in_place(
  before: [u8],
  after: [u8],
  record_size: Int,
  job: Job,
  results: [u8],
  index: Int,
) {
  spec width = job.destination.byte_count()

  require has_sound_layout(before, record_size, job), after.size == before.size
  require 0 <= index < before.size / record_size,
    is_staged(before, record_size, job, results, index)
  require every at in 0..after.size {
    after[at] == committed_byte(before, record_size, job.destination, results, at)
  }

  claim job.destination.holds(
    record_at(after, record_size, index),
    job.answer_in(record_at(before, record_size, index)),
  )

  (record, output) = (record_at(after, record_size, index), record_at(results, width, index))
  offset = job.destination.offset
  prove every at in 0..width { record[offset + at] == output[at] }
}
