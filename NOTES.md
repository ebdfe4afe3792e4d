# Notes

## Open questions
None.

## Rules that must always hold
1. **Every result is exact, and rounded once** by the rule that the job chose.
2. **No leading digit or minus sign is ever lost.** A result that doesn't fit fails its record, and a total that doesn't fit refuses the call.
3. **Bad data is never taken for a number.** A bad digit or sign in an operand fails its record, as does a division by zero. One in a total refuses the call.
4. **All or nothing.** If any record fails, no byte of the batch changes. That holds only while the job lives. One that's killed during a single operation or a posting can leave a mapped file partly written, even within a record or a field, and its total out of step. So a job should work on a copy, and replace the file, with its trailer, once the whole run is accepted.
5. **Nothing outside the destination field is ever written,** apart from a total that the caller asked for.
6. **Operators get the whole list:** every record that would fail, once, in order, and no other.
7. **No amount is ever written by an operation or a rounding rule that the caller left as zero.**
8. **The header's names keep their meanings,** though their numbers may change. A call that names its operation and its rule gets the answer that it always did.
9. **Each step's amount is its formula's exact value,** on the record as the earlier steps left it, rounded once.
10. **A posting is never half made, unless the job is killed during it** (see rule 4). If any step fails on any record, or memory runs out, no byte changes. Otherwise only the steps' destinations and any total are written.
11. **A posting agrees with the single operations.** Steps that `packed_apply` could make one after another succeed exactly when those calls all would, and leave the same bytes. The only exceptions are the scale limit and `partly_overwritten`.
12. **A total moves by exactly the sum of the amounts that its step wrote,** even if a later step overwrites them, and however the records are split among calls. A dry run moves it in the same way.
13. **A refused call leaves the total as it was,** and no other byte of its buffer ever changes.
14. **Asking for a total doesn't change what the records get.**
15. **A total that can't be added to refuses the whole call,** with `total_failed`. That's for bad data in its field, a new total with too many digits, or a negative one in an unsigned field. It comes after `bad_records`, so operators still get their list. Only the total at the end of each call has to fit.
16. **A job that's written as README.md shows posts the steps that it built, and never takes a skipped call for an accepted one.**
17. **After an accepted posting, each step's amount is either there whole, or wholly overwritten by later steps.** Any other layout is refused with `partly_overwritten`, whatever the data.

## Other rules
- The sign codes are IBM's. A, C, E and F are read as plus, and B and D as minus. C or D is written to a signed field, and F to an unsigned one.
- A negative result in an unsigned field fails its record. COBOL would drop the sign, which turns a debt into a credit.
- A field of blanks or of zero bytes is bad data, since it has no sign.
- There are seven rounding rules, and no default.
- A field with an even number of digits begins with a spare half byte. Anything but 0 there is a bad digit, since ignoring it could lose a leading digit.
- A minus sign in an operand that's declared unsigned is a bad sign, even on a zero.
- Minus zero is read as zero. A result that's zero after rounding is written with a plus sign, and fits an unsigned field.
- Zero divided by zero is a division by zero.
- A record is listed with its first problem, in this order: the left operand, the right operand, division by zero, overflow, a negative result in an unsigned field. Within an operand, it's the leftmost bad half byte.
- An empty batch succeeds, if it has an operation, a rule and a sound layout.
- A value that isn't zero or one of the header's constants stops the call, ahead of any refusal. But an operation whose kind is zero has no operands, so whatever they hold is ignored.
- In a posting, a record fails at its first failing step, even if a later one would overwrite that result. Within a step, bad data comes first, taking the formula's fields from left to right. Then comes a division by zero anywhere in it, then overflow, then a negative result.
- Only the bytes that a step covers count toward `partly_overwritten`. So a later step may overwrite a whole destination with a field of another scale, signedness or length, and writing part of one is refused even if those bytes wouldn't change.
- A posting's bytes need to be valid only when a step reads them.
- A formula with no terms was left out, which is `no_operation`. A term whose kind is zero is a part that was left out, which is `bad_formula` even if it's the only term.
- A constant may have leading zeros, and `-0` is zero. The scale limit doesn't apply to its places. Any other byte in it, such as a plus, a blank, a zero byte or one that isn't ASCII, makes a `bad_formula`.
- A total is read and written as any other field is. So it has to begin as a valid number, even for an empty batch, and blanks or zero bytes aren't zero.
- Partway through a call, a sum may be too long for the total's field, or negative. So a file that's split among calls can be refused at a subtotal that a single call would have passed through.
