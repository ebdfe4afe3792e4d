// A posting's control total, which adds up what one of its steps wrote.

import ./changes { Changes }
import ./field { Field }
import ./posting { PostingRefusal }
import ./problem { Problem }
import ./step { Step }
import ./sum { Sum }
import ./tally { Tally }

// Asks for the amounts that one step writes to be added to a field outside the batch.
pub data Total {
  // The step's position in the posting, from 0.
  step: Int,
  // Where the total is in its own buffer. It has the scale of that step's destination.
  field: Field,
}

// Whether it can be asked of these steps, with a buffer of this size.
pub spec fn Total.is_sound(self, steps: [Step], buffer_size: Int) -> Bool {
  0 <= @step < steps.size
    and @field.is_inside(buffer_size)
    and @field.scale == steps[@step].destination.scale
}

// What the field holds, plus the amounts that the step writes to all of the records.
pub spec fn Total.answer(
  self,
  records: [u8],
  record_size: Int,
  steps: [Step],
  buffer: [u8],
) -> Int {
  count = if record_size >= 1 { records.size / record_size } else { 0 }
  @field.units_in(buffer) + posting.sum_of(steps, @step, records, record_size, count)
}

pub spec fn Total.is_good(
  self,
  records: [u8],
  record_size: Int,
  steps: [Step],
  buffer: [u8],
) -> Bool {
  posting.is_good(records, record_size, steps)
    and @is_sound(steps, buffer.size)
    and @field.is_number_in(buffer)
    and @field.misfit(@answer(records, record_size, steps, buffer)) is none
}

// Whether the refusal is the right one.
pub spec fn Total.is_refused_for(
  self,
  refusal: PostingRefusal,
  records: [u8],
  record_size: Int,
  steps: [Step],
  buffer: [u8],
) -> Bool {
  if posting.has_sound_settings(records, record_size, steps) and not @is_sound(steps, buffer.size) {
    return refusal.reason is :bad_total and refusal.step == 0
  }

  if not posting.is_good(records, record_size, steps) {
    return posting.is_refused_for(refusal, records, record_size, steps)
  }

  refusal.step == 0
    and refusal.reason is :total_failed(problem)
    and if @field.is_number_in(buffer) {
      @field.misfit(@answer(records, record_size, steps, buffer)) == problem
    } else {
      @field.has_problem(buffer, problem)
    }
}

// Runs the steps on a copy of each record. Returns what's to be written to the batch, and the new
// bytes of the total's field.
pub fn Total.stage(
  self,
  records: [u8],
  record_size: Int,
  steps: [Step],
  buffer: [u8],
) -> (Changes, List<u8>) fails PostingRefusal {
  claim if succeeds {
    posting.is_staged(result.0, records, record_size, steps, records.size / record_size)
      and @field.is_spelled_by(result.1, @answer(records, record_size, steps, buffer))
  }

  claim succeeds == @is_good(records, record_size, steps, buffer)
  claim if fails refusal {
    @is_refused_for(refusal, records, record_size, steps, buffer)
  }

  posting.check_settings(records, record_size, steps)
  if not @suits(steps, buffer.size) { fail PostingRefusal { reason: :bad_total } }

  (changes, tally) = posting.run_records(records, record_size, steps, Tally.new(@step))
  some(finished) = take tally else panic("a tally is always given back")
  new_total = @plus(finished.into_sum(), buffer) catch problem {
    fail PostingRefusal { reason: :total_failed(problem) }
  }

  (changes, new_total)
}

fn Total.suits(self, steps: [Step], buffer_size: Int) -> Bool {
  claim result == @is_sound(steps, buffer_size)

  step = steps.get(@step) else return false
  @field.fits_in(buffer_size) and @field.scale == step.destination.scale
}

// Returns the field's bytes, with the sum added to what it holds.
fn Total.plus(self, take sum: Sum, buffer: [u8]) -> List<u8> fails Problem {
  require @field.fits_in(buffer.size)
  proved require sum.is_normal()

  @field.validate(buffer)
  sum.add(@field, buffer)
  sum.into_bytes(@field)
}

// Copies the field's new bytes into its buffer.
pub fn Total.commit(self, bytes: [u8], edit buffer: [u8]) {
  proved require @field.is_inside(buffer.size), bytes.size == @field.size()

  // The batch has been written by now, so nothing may stop this.
  claim never panics
  claim never allocates

  spec alone = Field { ..@field, offset: 0 }
  claim if alone.is_number_in(bytes) {
    @field.is_number_in(buffer)
      and @field.units_in(buffer) == alone.units_in(bytes)
      and @field.sign_in(buffer) == alone.sign_in(bytes)
  }

  claim every at in 0..buffer.size { @field.covers(at) or buffer[at] == (old buffer)[at] }

  buffer[@field.offset..@field.offset + bytes.size].copy_from(bytes)
}
