# Notes

## Rules that must always hold
1. **Every result is exact, and rounded once** by the rule that the job chose. In a posting, a step's result is its formula's value on the record as the earlier steps left it.
2. **No leading digit or minus sign is ever lost.** A result that doesn't fit fails its record, and a total that doesn't fit at the end of a call refuses that call.
3. **Bad data is never taken for a number.** A bad digit or sign in an operand fails its record, as does a division by zero. A bad digit or sign in a total refuses the call.
4. **A call is all or nothing, and writes only where it was asked to.** If it's refused, or memory runs out, no byte of the batch or the total changes. Otherwise only the destinations and any total's field are written. A job that's killed during a call can leave those partly written, so it should work on a copy of its file.
5. **Operators get the whole list:** every record that would fail, once, in order, and no other. They get it even if the total can't be added to.
6. **No amount is ever written by an operation or a rounding rule that the caller left as zero.**
7. **A posting agrees with the single operations.** Steps that `packed_apply` could make one after another succeed exactly when those calls all would, and leave the same bytes. The only exceptions are the scale limit and `partly_overwritten`.
8. **After an accepted posting, each step's amount is either there whole, or wholly overwritten by later steps.** Any other layout is refused, whatever the data.
9. **A total moves by exactly the sum of the amounts that its step wrote,** even if a later step overwrites them, and however the records are split among calls. A dry run moves it in the same way. Asking for a total doesn't change what the records get.
10. **A job that's written as README.md shows posts the steps that it built, and never takes a skipped call for an accepted one.**

## Other rules
- The sign codes are IBM's. A, C, E and F are read as plus, and B and D as minus. C or D is written to a signed field, and F to an unsigned one.
- Blanks are caught only where they make an invalid number. A field that's all blanks (`40 40 40 40`) or all zero bytes has a bad sign. But three blanks and a valid last byte (`40 40 40 0C`) are a valid number, and with 2 places are read as 40404.00.
- A field with an even number of digits begins with a spare half byte. Anything but 0 there is a bad digit, since ignoring it could lose a leading digit.
- A minus sign in an operand that's declared unsigned is a bad sign, even on a zero.
- Minus zero is read as zero. A result that's zero after rounding is written with a plus sign, and fits an unsigned field.
- Zero divided by zero is a division by zero.
- A record is listed with its first problem, in this order: bad data in the operands from left to right, a division by zero anywhere in the calculation, overflow, and a negative result in an unsigned field. Within an operand, it's the leftmost bad half byte.
- A step that fails stops its record, even if a later step would overwrite that result.
- A posting's bytes need to be valid only when a step reads them.
- An empty batch is accepted if nothing else is wrong with the call.
- A total is read and written as any other field is, even for an empty batch.
- A value that the header doesn't have stops the call ahead of any refusal. But an operation whose kind is zero has no operands, so whatever they hold is ignored.
- Only the bytes that a step covers count toward `partly_overwritten`. So a later step may overwrite a whole destination with a field of another scale, signedness or length, and writing part of one is refused even if those bytes wouldn't change.
- A formula whose only term has a kind of zero is a `bad_formula`, and not `no_operation`.
- A constant may have leading zeros, and `-0` is zero. The scale limit doesn't apply to its places.
