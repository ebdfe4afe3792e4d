# Reviews

## 2027-01-08, after control totals (5b61e56)
**No bug was found.**

### What was tried
All of it was on the released C library.
- 700,000 random calls, across all six arithmetic calls, against a new model on Python's fractions. They had ties, runs of nines, values near 2^64 and 2^128, every sign code, damaged bytes, overlapping fields, malformed constants, 200 and 201 operands, scales at and past the limit, and extreme offsets and sizes. Every byte, refusal, list and total agreed.
- A total's buffer, and then the batch, laid over each other argument. Null and empty buffers, tags that the header doesn't have, rising heap limits, and four threads with neighboring totals. Each did what README.md says, and no call that stopped had changed anything.
- A batch of 4.5 GB (1.3 s), a million bad records, 100,000 steps, a record of 200 MB, and fields and constants of 400,000 digits. A million accounts took 0.32 s, and 0.33 s with a total.
- The ticket's cases 1 and 6, README.md's first example, and the demo, also under valgrind.

### For the owner to decide
These follow from what README.md, NOTES.md or the ticket says, but could hurt a job. P and Q are the records of the ticket's cases, which earn 3.82 and -4.09, and the total is of that interest.
1. **A file that passes a dry run as a whole can stop halfway when it's posted in pieces.** With an unsigned total that begins as zero, the dry run of P, Q, P is accepted and gives 3.55. Posted a record at a time, P is written and then Q is refused with `total_failed` (`negative_result`). The same happens with a signed total of 3 digits: P, P, P, Q gives 7.37 as a whole, but after P, P the next P is refused with `overflow`. The total still matches what was posted. Is it enough to leave room, and to dry-run the same pieces that will be posted?
2. **A dry run and then a posting on the same trailer count the interest twice,** with no warning. For P alone, the trailer ends at 7.64 while the record earned 3.82. The ticket asks for the dry run to add, and README.md says to give it a copy, but the demo doesn't show that.
3. **Destinations that partly overlap can leave a field that isn't a number.** Writing 123 to 3 digits at offset 0, and then 7 to 3 digits at offset 1, is accepted and leaves `12 00 7C`. The first field now has no sign, and a total of that step still moves by 123. So an offset that's out by one can damage every record. Should that layout be refused?
4. **Freeing a refusal in the usual way crashes the job if the call was inside `packed_TRY(&heap, …)`.** `packed_drop_Refusal` aborted with "free(): invalid pointer". It takes a bad record to show the mistake, so a job could pass its trials on clean data.
5. **Two very long operands take a long time, even if the result can't fit.** Multiplying two numbers of a million digits into 5 digits took 24 s for one record, and then reported `overflow`. Real accounts are unlikely to meet this.

## 2027-01-08, a second look (37f5055)
**No bug was found.** One of README.md's figures for memory says too much (gap 9).

### What was tried
All of it was on the released C library, and the first three were run both with and without packed_rt.c.
- Every pair of signed 3-digit numbers, added, multiplied and divided under all seven rules and four sets of scales. That's 336 million records, through `packed_apply` and through a posting with a total, with garbage in the structs' padding. All agreed with plain integers.
- Every byte value at every position of fields of 1 to 300 digits, signed and unsigned. Each list, problem and offset was right.
- 300,000 long divisions built from a known quotient and remainder, at and beside ties, with runs of zeros and nines on the 16-digit boundaries. Single operations and postings both agreed with Python's `decimal`.
- The demo and C tests from before the ticket, which pass unchanged against today's library. The old and new libraries took the same time, within the machine's noise.
- The demo as C99 to C2x, from `-O0` to `-O3 -flto`, linked statically, and under three sanitizers. The header doesn't compile as C89, nor `packed_FORMULA` as C++, and neither is promised.
- A million one-record calls on one heap and one total (1.2 s, and no leak), eight threads that mix good, refused and stopped calls, a file cut at each byte of its last record, 31 days' compounding in one formula, and `packed_describe` at extreme offsets.

### For the owner to decide
These go on from the list above.

6. **After `packed_free_heap`, every later call with that heap is skipped.** Loop over a file's pieces with `packed_TRY(&heap, outcome = packed_apply(…))` and then `packed_free_heap(&heap)`. Only the first piece is written, and `outcome` still says `ok` for the rest. The only sign is that `packed_TRY` gives `packed_HEAP_LOST`. A posting that's run again after its refusal was freed, as README.md says to, is skipped too. Zeroing the heap before each call mends it. README.md says neither to do that nor to look at the status.
7. **A job that's killed while it posts to a mapped file leaves it half posted.** On a million copies of P in a `MAP_SHARED` file, a SIGTERM timed for the final copying left 502,564 posted, and the trailer still at zero. Running it again was accepted, and those accounts were posted twice: 1002.65 in place of 1001.32. The spec leaves files to the job, but NOTES.md says "A posting is never half made", and nothing warns against working in place on a file.
8. **Steps that are built in a loop with `packed_FORMULA` can post the wrong amounts.** Take `for (…) steps[i] = (packed_Step){packed_FORMULA(packed_field(f[i]), packed_constant("1"), packed_ADD), f[i], packed_Round_down};` on fields of 100 and 500. At `-O0` it's accepted and writes 501 to both, and at `-O2` it's a `bad_formula`. gcc 12 gave no warning with `-Wall -Wextra`. It's the caller's mistake, since a formula ends with its block, but only a comment in packed_formula.h says so.
9. **A long constant in a deep formula can take 420 MB.** README.md lists as tested that formulas "with constants of two million digits take no more than about 64 MB". `1 + (1 + (… + c))`, where c is 7.777… to two million digits, took 106 MB with 50 operands and 420 MB with 200, for one record. Real accounts are unlikely to meet this. Formulas of 200 one-digit fields at the scale limit stayed under 53 MB over 500 records.
10. **A field that's partly overwritten with EBCDIC blanks is taken for a number.** P with a balance of `40 40 40 0C` is read as 40404.00, and earns 154.42. Those bytes are a valid number, so only a job's own check on the range can catch them. NOTES.md's rule about blanks holds only if they reach the sign.
