// Holds a posting's new bytes until every record is known to be good. A byte is held once for each
// record however many steps write it, so they never take more room than the batch does.

import ./step { Step }

// For each record in turn, `bytes` has what belongs at each of the `offsets`.
pub data Changes { offsets: List<Int> = [], bytes: List<u8> = [] }

// Makes room for the steps' destinations in `count` records.
pub fn Changes.new(steps: [Step], record_size: Size, count: Size) -> Changes {
  var is_written = List.filled(record_size, false)
  for step in steps {
    field = step.destination
    for at in field.offset..field.offset + field.size() { is_written[at] = true }
  }

  var changes = Changes {}
  for at in 0..record_size {
    if is_written[at] { changes.offsets.push(at) }
  }

  changes.bytes.reserve(count * changes.offsets.size)
  changes
}

// Keeps the destinations of the next record.
pub fn Changes.add(edit self, record: [u8]) {
  for offset in @offsets { @bytes.push(record[offset]) }
}

pub fn Changes.commit(self, edit records: [u8], record_size: Int) {
  width = @offsets.size
  for index in 0..records.size / record_size {
    edit record = records[index * record_size..(index + 1) * record_size]
    scatter(@bytes[index * width..(index + 1) * width], @offsets, edit record)
  }
}

fn scatter(bytes: [u8], offsets: [Int], edit record: [u8]) {
  for at, offset in offsets { record[offset] = bytes[at] }
}
