// How claims speak of a batch, which is records of one size, end to end.

pub spec fn record_at(records: [u8], record_size: Int, index: Int) -> [u8] {
  records.slice(index * record_size, (index + 1) * record_size) else []
}

pub spec fn is_whole_records(records: [u8], record_size: Int) -> Bool {
  record_size >= 1 and records.size % record_size == 0
}

pub proof fn earlier_records_stay(before: [u8], after: [u8], record_size: Int, index: Int) {
  spec end = index * record_size

  require record_size >= 0, index >= 0, end <= before.size, end <= after.size
  require before[..end] == after[..end]

  claim every done in 0..index {
    record_at(after, record_size, done) == record_at(before, record_size, done)
  }
}
