// Rules about a control total that take more than one call to state. Each function makes the real
// calls, and its claim says that it always returns true.

import ./packed { check_posting_with_total, post_with_total }
import ./src/field
import ./src/posting { PostingRefusal }
import ./src/step { Step }
import ./src/total { Total }

// A file that's posted in two buffers ends with the total that one call would give it. So it does
// in any number of them, since they can be joined two at a time.
pub fn splitting_keeps_the_total(
  first: [u8],
  second: [u8],
  record_size: Int,
  steps: [Step],
  total: Total,
  buffer: [u8],
) -> Bool {
  claim result

  var front = copy first, back = copy second, in_parts = copy buffer
  post_with_total(edit front, record_size, steps, total, edit in_parts) catch _ { return true }
  post_with_total(edit back, record_size, steps, total, edit in_parts) catch _ { return true }

  var whole = copy first, at_once = copy buffer
  whole.extend(second)
  proof posting.batches_join(first, second, record_size, steps, total.step)
  post_with_total(edit whole, record_size, steps, total, edit at_once) catch _ { return false }
  proof {
    spec units = total.field.units_in(at_once)
    field.is_written_one_way(total.field, buffer, in_parts, units)
    field.is_written_one_way(total.field, buffer, at_once, units)
  }

  in_parts == at_once
}

// What an operator approves is what's then booked.
pub fn the_dry_run_agrees(
  records: [u8],
  record_size: Int,
  steps: [Step],
  total: Total,
  buffer: [u8],
) -> Bool {
  claim result

  var batch = copy records, approved = copy buffer, booked = copy buffer
  var foreseen: PostingRefusal? = none, given: PostingRefusal? = none
  check_posting_with_total(records, record_size, steps, total, edit approved) catch refusal {
    foreseen = refusal
  }

  post_with_total(edit batch, record_size, steps, total, edit booked) catch refusal {
    given = refusal
  }

  foreseen == given and approved == booked
}
