// Adds up the amounts that one step of a posting writes, as they're written.

import ./field { Field }
import ./sum { Sum }

// `step` is the step's position in the posting, from 0.
pub type Tally { pub readonly step: Int, pub readonly sum: Sum }
  claim @sum.is_normal()

// Whether `later` is this tally, with the amount added.
pub spec fn Tally.grows_to(self, later: Tally?, amount: Int) -> Bool {
  later is some(tally) and tally.step == @step and tally.sum.value() == @sum.value() + amount
}

pub fn Tally.new(step: Int) -> Tally { Tally { step, sum: Sum {} } }

// Adds the amount that the step has just written.
pub fn Tally.add(edit self, destination: Field, record: [u8]) {
  proved require destination.is_number_in(record)
  claim @sum.value() == (old @sum).value() + destination.units_in(record)

  @sum.add(destination, record)
}

pub fn Tally.into_sum(take self) -> Sum { @sum }
