# packed
A library that C programs call to add, multiply, divide and rescale the packed decimal (COMP-3) fields in a batch of records. Fields can be of any length. Each result is the exact answer, rounded once. Either every record gets its result, or nothing changes and you get a list of the records that would fail.

## Build it, and run the demo

    stet release packed.stet --lib c -o out
    cc -O2 -iquote out hosts/c/interest.c out/libpacked.a -pthread -o out/interest
    out/interest

[The demo](hosts/c/interest.c) is a small interest job, whose first run meets two bad records:

    record 1 (BANERJI): bad digit at offset 18
    record 2 (CENTRAL): the result has too many digits for its field
    Nothing was changed. Mending those records, and running again.
    ALVAREZ +1001.00 earns +45.04
    BANERJI -250.00 earns -49.75
    CENTRAL +987654321098765432109.99 earns +2469135802746913580.27

## Call it
```c
#include <stdio.h>
#include "packed.h"

int main(void) {
  uint8_t records[2][5] = {{0x10, 0x00, 0x0C, 0x00, 0x3C}, {0x00, 0x12, 0x5D, 0x00, 0x2C}};
  packed_Field amount = {.offset = 0, .digits = 5, .scale = 2};  // 100.00 and -1.25
  packed_Field shares = {.offset = 3, .digits = 3, .scale = 0};  // 3 and 2

  // amount = amount / shares, which gives 33.33 and -0.62
  packed_Operation split = {.kind = packed_Operation_divide, .divide = {amount, shares}};
  packed_MutableBytes batch = {(uint8_t *)records, sizeof records};
  packed_NothingOrRefusal outcome = packed_apply(batch, 5, &split, &amount, packed_Round_half_even);
  if (outcome.kind == packed_NothingOrRefusal_failed) {
    if (outcome.failed.kind == packed_Refusal_bad_records) {
      printf("%zu records would fail\n", outcome.failed.bad_records.size);
    }
    packed_drop_Refusal(&outcome.failed);
    return 1;
  }

  for (int i = 0; i < 2; i++) printf("%02X %02X %02X\n", records[i][0], records[i][1], records[i][2]);
}
```

| Call | What it does |
|-|-|
| `packed_apply` | Rewrites the destination of every record, or refuses the batch. Free a refusal with `packed_drop_Refusal`. |
| `packed_check` | Gives the same answer, and writes nothing. |
| `packed_describe` | Puts a record's problem in words. The text has a size and no zero byte. Free it with `packed_drop_Text`. |

- **A field** takes `digits / 2 + 1` bytes, and `scale` is its number of decimal places, which may be negative. It's signed unless you set `.signedness = packed_Signedness_unsigned`. The destination may overlap the operands, and what it held before doesn't matter.
- **An operation** is `add`, `multiply` or `divide` with two fields, or `rescale` with one.
- **A rounding rule** is `up` (away from zero), `down` (truncation), `ceiling`, `floor`, or to the nearest with ties going away from zero (`half_up`, COBOL's ROUNDED), toward zero (`half_down`) or to the even digit (`half_even`).
- **A record fails** with a `bad_digit`, a `bad_sign`, `division_by_zero`, `overflow`, or a `negative_result` in an unsigned field. Records and offsets count from 0. A layout that doesn't fit is refused before any record is read.
- **Running out of memory aborts the process,** as does an operation or a rule that isn't one of the header's constants. Either happens before anything is written. To carry on instead, make the call inside `packed_TRY` (see packed_rt.h).

Threads may work on different batches at once. NOTES.md has the sign codes and the other fine points.

## Speed
On one core of a busy 2.1 GHz Xeon, [the benchmark](hosts/c/benchmark.c) took 45 to 95 ns a record for everyday amounts in fields of up to 31 digits, and about 300 ns to divide 30 digits by 31. Multiplying and dividing take time in the square of the length: half a second for 100,000 digits, and 40 seconds for a million. A call holds all of the new destination fields, and any failures, in memory until it ends.

## What's proved
- A refused batch is unchanged, and an accepted one is unchanged outside the destination field.
- Once writing has begun, it can't panic or run out of memory, and each record gets the result that was set aside for it.
- A batch with a bad digit or sign in any operand is never accepted. A list of bad records has every such record, is in order, and names none twice.
- Given an answer's sign, its whole part and how the rest compares with a half, the choice of which way to round follows each of the seven rules. Working those out is only tested.

## What's only tested
- The arithmetic: that each result is exact and rounded once, and is written with the right digits and sign.
- That an overflow, a division by zero or a lost minus sign fails its record, that each problem is the right one, and that no good record or sound layout is refused.
- That no call panics while it calculates. Indexes and ordinary sums are checked as it runs, so a slip in one would stop the call before it wrote anything.

The tests compare the library with a plain model on big integers, and the built library with Python's `decimal` on 100,000 jobs of up to 40,000 digits. Tests in C cover ten million records, read-only and guarded memory, running out of memory, and threads. test/hosts.sh runs the ones that need C or Python.
