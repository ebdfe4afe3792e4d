// A posting's control total, which adds up what one of its steps wrote.

import ./changes { Changes }
import ./field { Field }
import ./posting { PostingRefusal }
import ./problem { Problem }
import ./step { Step }
import ./sum { Sum }

// Asks for the amounts that one step writes to be added to a field outside the batch.
pub data Total {
  // The step's position in the posting, from 0.
  step: Int,
  // Where the total is in its own buffer. It has the scale of that step's destination.
  field: Field,
}

// Runs the steps on a copy of each record. Returns what's to be written to the batch, and the new
// bytes of the total's field.
pub fn Total.stage(
  self,
  records: [u8],
  record_size: Int,
  steps: [Step],
  buffer: [u8],
) -> (Changes, List<u8>) fails PostingRefusal {
  posting.check_settings(records, record_size, steps)
  if not @suits(steps, buffer.size) { fail PostingRefusal { reason: :bad_total } }

  var sum = Sum {}
  changes = posting.run_records(records, record_size, steps, @step, edit sum)
  new_total = @plus(sum, buffer) catch problem {
    fail PostingRefusal { reason: :total_failed(problem) }
  }

  (changes, new_total)
}

fn Total.suits(self, steps: [Step], buffer_size: Int) -> Bool {
  step = steps.get(@step) else return false
  @field.fits_in(buffer_size) and @field.scale == step.destination.scale
}

// Returns the field's bytes, with the sum added to what it holds.
fn Total.plus(self, take sum: Sum, buffer: [u8]) -> List<u8> fails Problem {
  require @field.fits_in(buffer.size)
  proved require sum.is_normal()

  @field.validate(buffer)
  sum.add(@field, buffer)
  sum.into_bytes(@field)
}

// Copies the field's new bytes into its buffer.
pub fn Total.commit(self, bytes: [u8], edit buffer: [u8]) {
  proved require @field.is_inside(buffer.size), bytes.size == @field.size()

  buffer[@field.offset..@field.offset + bytes.size].copy_from(bytes)
}
