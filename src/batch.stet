// How claims speak of a batch, which is records of one size, end to end.

pub spec fn record_at(records: [u8], record_size: Int, index: Int) -> [u8] {
  records.slice(index * record_size, (index + 1) * record_size) else []
}

pub spec fn is_whole_records(records: [u8], record_size: Int) -> Bool {
  record_size >= 1 and records.size % record_size == 0
}
