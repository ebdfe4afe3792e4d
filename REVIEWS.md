# Reviews

## 2027-01-08, after control totals (5b61e56)
**No bug was found.**

### What was tried
All of it was on the released C library.
- 700,000 random calls, across all six arithmetic calls, against a new model on Python's fractions. They had ties, runs of nines, values near 2^64 and 2^128, every sign code, damaged bytes, overlapping fields, malformed constants, 200 and 201 operands, scales at and past the limit, and extreme offsets and sizes. Every byte, refusal, list and total agreed.
- A total's buffer, and then the batch, laid over each other argument. Null and empty buffers, tags that the header doesn't have, rising heap limits, and four threads with neighboring totals. Each did what README.md says, and no call that stopped had changed anything.
- A batch of 4.5 GB (1.3 s), a million bad records, 100,000 steps, a record of 200 MB, and fields and constants of 400,000 digits. A million accounts took 0.32 s, and 0.33 s with a total.
- The ticket's cases 1 and 6, README.md's first example, and the demo, also under valgrind.

### For the owner to decide
These follow from what README.md, NOTES.md or the ticket says, but could hurt a job. P and Q are the records of the ticket's cases, which earn 3.82 and -4.09, and the total is of that interest.
1. **A file that passes a dry run as a whole can stop halfway when it's posted in pieces.** With an unsigned total that begins as zero, the dry run of P, Q, P is accepted and gives 3.55. Posted a record at a time, P is written and then Q is refused with `total_failed` (`negative_result`). The same happens with a signed total of 3 digits: P, P, P, Q gives 7.37 as a whole, but after P, P the next P is refused with `overflow`. The total still matches what was posted. Is it enough to leave room, and to dry-run the same pieces that will be posted?
2. **A dry run and then a posting on the same trailer count the interest twice,** with no warning. For P alone, the trailer ends at 7.64 while the record earned 3.82. The ticket asks for the dry run to add, and README.md says to give it a copy, but the demo doesn't show that.
3. **Destinations that partly overlap can leave a field that isn't a number.** Writing 123 to 3 digits at offset 0, and then 7 to 3 digits at offset 1, is accepted and leaves `12 00 7C`. The first field now has no sign, and a total of that step still moves by 123. So an offset that's out by one can damage every record. Should that layout be refused?
4. **Freeing a refusal in the usual way crashes the job if the call was inside `packed_TRY(&heap, …)`.** `packed_drop_Refusal` aborted with "free(): invalid pointer". It takes a bad record to show the mistake, so a job could pass its trials on clean data.
5. **Two very long operands take a long time, even if the result can't fit.** Multiplying two numbers of a million digits into 5 digits took 24 s for one record, and then reported `overflow`. Real accounts are unlikely to meet this.
