// Holds a posting's new bytes until every record is known to be good. A byte is held once for each
// record however many steps write it, so they never take more room than the batch does.

import ./batch { is_whole_records, record_at }
import ./step { Step, is_written }

// For each record in turn, `bytes` has what belongs at each of the `offsets`.
pub data Changes { offsets: List<Int> = [], bytes: List<u8> = [] }

// Whether they're offsets in a record, in order, and none twice.
spec fn are_offsets(offsets: [Int], record_size: Int) -> Bool {
  (every offset in offsets { 0 <= offset < record_size }) and every later in 0..offsets.size {
    every at in 0..later { offsets[at] < offsets[later] }
  }
}

pub spec fn Changes.fits(self, record_size: Int, count: Int) -> Bool {
  are_offsets(@offsets, record_size) and @bytes.size == count * @offsets.size
}

// Whether this record has the bytes that are held for the one at `index`.
pub spec fn Changes.matches(self, index: Int, record: [u8]) -> Bool {
  has_bytes(record, @offsets, record_at(@bytes, @offsets.size, index))
}

spec fn has_bytes(record: [u8], offsets: [Int], bytes: [u8]) -> Bool {
  bytes.size == offsets.size and every at, offset in offsets { record.get(offset) == bytes[at] }
}

// Whether the record at `index` was given its new bytes, and kept its others.
pub spec fn Changes.is_made(self, before: [u8], after: [u8], record_size: Int, index: Int) -> Bool {
  record = record_at(after, record_size, index)
  @matches(index, record)
    and differ_only_at(@offsets, record, record_at(before, record_size, index))
}

spec fn differ_only_at(offsets: [Int], a: [u8], b: [u8]) -> Bool {
  a.size == b.size and every at in 0..a.size { offsets.has(at) or a[at] == b[at] }
}

// Makes room for the steps' destinations in `count` records.
pub fn Changes.new(steps: [Step], record_size: Size, count: Size) -> Changes {
  proved require every step in steps { step.destination.is_inside(record_size) }
  claim result.fits(record_size, 0)
  claim every at in 0..record_size { result.offsets.has(at) == is_written(steps, at) }

  var is_marked = List.filled(record_size, false)
  for index, step in steps {
    invariant every at in 0..record_size { is_marked[at] == is_written(steps[..index], at) }

    field = step.destination
    is_marked[field.offset..field.offset + field.size()].fill(true)
  }

  var changes = Changes {}
  for at in 0..record_size {
    if is_marked[at] { changes.offsets.push(at) }
  }

  changes.bytes.reserve(count * changes.offsets.size)
  changes
}

// Keeps the destinations of the next record.
pub fn Changes.add(edit self, record: [u8], index: ProofOnly<Int>) {
  proved require index >= 0, @fits(record.size, index)
  claim @offsets == old @offsets and @fits(record.size, index + 1) and @matches(index, record)
  claim every done in 0..index {
    record_at(@bytes, @offsets.size, done) == record_at(old @bytes, @offsets.size, done)
  }

  for offset in @offsets { @bytes.push(record[offset]) }
}

pub fn Changes.commit(self, edit records: [u8], record_size: Int) {
  proved require is_whole_records(records, record_size),
    @fits(record_size, records.size / record_size)

  // Once it has begun to write, only the end of the process can stop it halfway.
  claim never panics
  claim never allocates

  claim every index in 0..records.size / record_size {
    @is_made(old records, records, record_size, index)
  }

  width = @offsets.size
  for index in 0..records.size / record_size {
    invariant records[index * record_size..] == (old records)[index * record_size..]
    invariant every done in 0..index { @is_made(old records, records, record_size, done) }

    edit record = records[index * record_size..(index + 1) * record_size]
    scatter(@bytes[index * width..(index + 1) * width], @offsets, edit record)
  }
}

fn scatter(bytes: [u8], offsets: [Int], edit record: [u8]) {
  proved require are_offsets(offsets, record.size), bytes.size == offsets.size
  claim has_bytes(record, offsets, bytes) and differ_only_at(offsets, record, old record)

  for at, offset in offsets { record[offset] = bytes[at] }
}
