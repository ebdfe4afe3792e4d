// The fields, accounts and steps that several modules' tests use. Random ones are in samples.tests.

import codec
import ../packed { check_posting, post }
import ./field { Field }
import ./formula { Term }
import ./model { bytes_of }
import ./step { Step }

// A record of three digits, each in a byte of its own.
pub const a = Field { offset: 0, digits: 1, scale: 0 }
pub const b = Field { offset: 1, digits: 1, scale: 0 }
pub const c = Field { offset: 2, digits: 1, scale: 0 }

// An account, which takes 14 bytes.
const balance = Field { offset: 0, digits: 7, scale: 2 }
const rate = Field { offset: 4, digits: 5, scale: 5 }
const days = Field { offset: 7, digits: 3, scale: 0 }
pub const fee = Field { offset: 9, digits: 3, scale: 2 }
const interest = Field { offset: 11, digits: 5, scale: 2 }

// Two accounts that haven't been posted to. They earn 3.82 and -4.09.
pub const p = "0100000c04500c031c250c404040"
pub const q = "0025000d19900c030c000c404040"

const earned: List<Term> = [
  :field(balance),
  :field(rate),
  :multiply,
  :field(days),
  :multiply,
  :constant("365"),
  :divide,
]

const carried: List<Term> = [:field(balance), :field(interest), :add, :field(fee), :subtract]

pub fn month_end() -> List<Step> {
  [
    Step { formula: earned, destination: interest, rounding: :half_even },
    Step { formula: carried, destination: balance, rounding: :half_even },
  ]
}

// Returns the batch as it's left by a posting, which has to pass its dry run too.
pub fn posted(hex: Str, record_size: Int, steps: [Step]) -> Text {
  var records = bytes_of(hex)
  check_posting(records, record_size, steps)
  post(edit records, record_size, steps)
  codec.hex(records)
}

pub fn refusal_of<Refusal>(call: fn() fails Refusal) -> Refusal? {
  call() catch refusal { return refusal }
  none
}
