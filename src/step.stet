// One step of a posting, and what it does to a record.

import ./field { Field }
import ./formula { Term }
import ./request { Round }

// Sets a field to the exact value of a formula, rounded once.
pub data Step {
  // In postfix order, so (a + b) / 2 is a, b, add, 2, divide.
  formula: [Term],
  destination: Field,
  rounding: Round,
}
