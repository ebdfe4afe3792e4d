// Adds up the numbers in packed fields, however long their sum grows.

import ./field { Field }
import ./natural { Natural }
import ./problem { Problem }

// The credits and the debits are kept apart, so that only the last step has to compare them.
// `amount` is scratch space, kept so that a batch doesn't allocate for each record.
pub data Sum {
  credits: Natural = Natural {},
  debits: Natural = Natural {},
  amount: Natural = Natural {},
}

pub spec fn Sum.is_normal(self) -> Bool { @credits.is_normal() and @debits.is_normal() }

// In units of the fields' last decimal place, which has to be the same for them all.
pub spec fn Sum.value(self) -> Int { @credits.value() - @debits.value() }

// Adds the number in a valid field.
pub fn Sum.add(edit self, field: Field, record: [u8]) {
  require field.fits_in(record.size)
  proved require @is_normal(), field.is_number_in(record)
  claim @is_normal() and @value() == (old self).value() + field.units_in(record)

  field.read(record, 0, edit @amount)
  if field.is_negative_in(record) { @debits.add(@amount) } else { @credits.add(@amount) }
}

// Returns the sum in this field's format, or fails if any of it would be lost.
pub fn Sum.into_bytes(take self, field: Field) -> List<u8> fails Problem {
  proved require @is_normal(), field.digits >= 1
  claim if succeeds {
    field.misfit(@value()) is none and field.is_spelled_by(result, @value())
  }

  claim if fails problem { field.misfit(@value()) == problem }

  is_negative = @credits.is_below(@debits)
  if is_negative { swap(edit @credits, edit @debits) }
  @credits.subtract(@debits)

  var bytes = List.filled(field.size(), u8(0))
  field.write(@credits, is_negative, edit bytes)
  bytes
}
