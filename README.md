# packed
A library that C programs call to add, multiply, divide and rescale the packed decimal (COMP-3) fields in a batch of records, or to post several formulas to it at once. Fields can be of any length. Each result is the exact answer, rounded once. Either every record gets its result, or nothing changes and you get a list of the records that would fail. That doesn't cover a job that's killed during a call, so [work on a copy of a file](#work-on-a-copy-of-a-file).

## Build it, and run the demo

    stet release packed.stet --lib c -o out
    cc -O2 -iquote out hosts/c/interest.c out/libpacked.a -pthread -o out/interest
    out/interest

[The demo](hosts/c/interest.c) is a small interest job, whose first run meets two bad records. It then posts a month's interest and fee with a control total, and meets a third:

    record 1 (BANERJI): bad digit at offset 18
    record 2 (CENTRAL): the result has too many digits for its field
    Nothing was changed. Mending those records, and running again.
    ALVAREZ +1001.00 earns +45.04
    BANERJI -250.00 earns -49.75
    CENTRAL +987654321098765432109.99 earns +2469135802746913580.27
    Posting the month.
    record 1 (BANERJI), step 1: bad sign at offset 38
    Nothing was changed, so running again won't pay anyone twice.
    ALVAREZ earned +3.83, and now has +1002.33
    BANERJI earned -4.09, and now has -254.09
    CENTRAL earned +209707424342888550.65, and now has +987864028523108320650.65
    The month's total interest is +209707424342888550.39

## Call it
```c file=split.c
#include <stdio.h>
#include "packed.h"

int main(void) {
  uint8_t records[2][5] = {{0x10, 0x00, 0x0C, 0x00, 0x3C}, {0x00, 0x12, 0x5D, 0x00, 0x2C}};
  packed_Field amount = {.offset = 0, .digits = 5, .scale = 2};  // 100.00 and -1.25
  packed_Field shares = {.offset = 3, .digits = 3, .scale = 0};  // 3 and 2

  // amount = amount / shares, which gives 33.33 and -0.62
  packed_Operation split = {.kind = packed_Operation_divide, .divide = {amount, shares}};
  packed_MutableBytes batch = {(uint8_t *)records, sizeof records};
  packed_NothingOrRefusal outcome = packed_apply(batch, 5, &split, &amount, packed_Round_half_even);
  if (outcome.kind == packed_NothingOrRefusal_failed) {
    if (outcome.failed.kind == packed_Refusal_bad_records) {
      printf("%zu records would fail\n", outcome.failed.bad_records.size);
    }
    packed_drop_Refusal(&outcome.failed);
    return 1;
  }

  for (int i = 0; i < 2; i++) printf("%02X %02X %02X\n", records[i][0], records[i][1], records[i][2]);
}
```
```text file=split.expected
03 33 3C
00 06 2D
```

| Call | What it does |
|-|-|
| `packed_apply` | Rewrites the destination of every record, or refuses the batch. Free a refusal with `packed_drop_Refusal`. |
| `packed_check` | Gives the same answer, and writes nothing. |
| `packed_post` | Runs a list of steps on every record, or refuses the batch ([below](#post-several-formulas)). Free a refusal with `packed_drop_PostingRefusal`. |
| `packed_check_posting` | Gives the same answer as `packed_post`, and writes nothing. |
| `packed_post_with_total` | Does what `packed_post` does, and adds one step's amounts to a total ([below](#ask-for-a-control-total)). |
| `packed_check_posting_with_total` | Gives the same answer and adds to the total in the same way, but leaves the batch alone. |
| `packed_describe` | Puts a record's or a total's problem in words. The text has a size and no zero byte. Free it with `packed_drop_Text`. |

- **A field** takes `digits / 2 + 1` bytes, and `scale` is its number of decimal places, which may be negative. It's signed if `.signedness` is left as zero, and unsigned with `packed_Signedness_unsigned`. The destination may overlap the operands, and what it held before doesn't matter.
- **An operation** is `add`, `multiply` or `divide` with two fields, or `rescale` with one.
- **A rounding rule** is `up` (away from zero), `down` (truncation), `ceiling`, `floor`, or to the nearest with ties going away from zero (`half_up`, COBOL's ROUNDED), toward zero (`half_down`) or to the even digit (`half_even`).
- **Zero is no operation and no rounding rule.** An operation whose `.kind` is left as zero is refused with `no_operation`, and a rule that's left as zero with `no_rounding`, even if the batch is empty or nothing needs rounding. These are ordinary refusals, which need no `packed_TRY` and are dropped as usual. No record is read or changed.
- **If several things are wrong,** the refusal is the first of `no_operation`, `no_rounding`, `bad_record_size`, `bad_operand`, `bad_destination` and `bad_records`.
- **A record fails** with a `bad_digit`, a `bad_sign`, `division_by_zero`, `overflow`, or a `negative_result` in an unsigned field. Records and offsets count from 0. A layout that doesn't fit is refused before any record is read.
- **Running out of memory aborts the process,** as does an operation, a rule or a signedness that isn't zero or one of the header's constants, or a `packed_Operation` or destination `packed_Field` that's itself stored inside the batch. Each happens before anything is written.
- **To carry on instead,** make the call inside `packed_TRY`, as [shown below](#carry-on-after-a-stop).

Threads may work on different batches at once. NOTES.md has the sign codes and the other fine points.

## Post several formulas
A posting is a list of steps, each with a formula, a destination and a rounding rule. This one is `interest = balance * rate * days / 365`, and then `balance = balance + interest - fee`:

```c
#include "packed_formula.h"

packed_Step steps[] = {
  {packed_FORMULA(packed_field(balance), packed_field(rate), packed_MULTIPLY, packed_field(days), packed_MULTIPLY,
                  packed_constant("365"), packed_DIVIDE),
   interest, packed_Round_half_even},
  {packed_FORMULA(packed_field(balance), packed_field(interest), packed_ADD, packed_field(fee), packed_SUBTRACT),
   balance, packed_Round_half_even},
};
packed_NothingOrPostingRefusal outcome = packed_post(batch, record_size, (packed_StepSlice){steps, 2});
```

- **A formula** is an array of `packed_Term` in postfix order: an operator comes after its two operands, so `a * (b - c)` is `a, b, c, SUBTRACT, MULTIPLY`. Copy [packed_formula.h](hosts/c/packed_formula.h) for the shorthand above, or fill in the structs of packed.h yourself.
- **A `packed_FORMULA` lasts only until the end of its block.** So in a loop, a branch, or a routine that returns before the call, [copy it](#build-steps-from-a-table).
- **A constant** is decimal text of any length: an optional minus, one or more digits, and optionally a point with one or more digits after it.
- **The whole formula is worked exactly,** divisions included, and rounded once. Only that result can overflow or be a `negative_result`.
- **The steps run in order** on each record, and each sees the rounded amounts that the earlier ones wrote. Fields that are read may overlap anything.
- **A destination may be repeated, or wholly overwritten** by one later step or by several. But if they'd write only some of its bytes, the posting is refused, whatever the data. Separate calls know nothing of each other, so they have no such protection.
- **There are two limits.** A formula has at most 200 operands (`packed_max_operands`), and each field's scale is from -1000 to 1000 (`packed_max_scale`).
- **What aborts the process** is as above: running out of memory, a term's kind, a rule or a signedness that the header doesn't have, or giving `packed_post` a step, a term or a constant that's stored inside the batch. Nothing has been written then.

A refusal's `reason.kind` is the first of these that applies to any step, and its `step` is the lowest step that it applies to, or 0 if no step is at fault. None needs `packed_TRY`. A reason has the same number as the `packed_Refusal` of its name.

| `packed_Reason_…` | When |
|-|-|
| `no_operation` | There are no steps, or a formula has no terms. |
| `bad_formula` | The terms don't make exactly one formula, a term's kind was left as zero, a constant is malformed, or there are over 200 operands. |
| `no_rounding` | A rule was left as zero. |
| `bad_record_size` | The size is below 1, or the batch isn't a whole number of records. |
| `bad_operand` | A formula's field has no digits, isn't inside the record, or is past the scale limit. |
| `bad_destination` | The same, of a destination. |
| `partly_overwritten` | The later steps, taken together, write some of the bytes of a step's destination but not all of them. `step` is the one whose destination would be left so. |
| `bad_total` | A total's step doesn't exist, or its field has no digits, isn't inside its buffer, or doesn't have the scale of that step's destination. `step` is 0. |
| `bad_records` | `reason.bad_records` lists each failing `record` once, in order, with its own first failing `step` and that step's first `problem`. |
| `total_failed` | `reason.total_failed` is a total's first problem: a `bad_digit` or `bad_sign` at an offset in its buffer, an `overflow`, or a `negative_result` in an unsigned field. `step` is 0. |

## Build steps from a table
A step only points to its formula, and a constant to its text. **Both have to last, unchanged, until the last call that uses the step has returned.** The library keeps neither after a call, and can't tell if one has ended too soon. It may then post the wrong amounts.

| What | How long it lasts |
|-|-|
| `packed_FORMULA(…)` | Until the end of the block that it's written in. One pass of a loop is a block, and so is a branch of an `if`, even without braces. |
| The text of a `packed_constant(text)` | It isn't copied. A string literal lasts for the whole run, but a buffer only until it's reused, freed or out of scope. |
| `packed_copy_formula(formula)` | Until you call `packed_free_formula`. It has its own copies of the constants' texts, so those only have to last until it's made. |

So copy each formula that's built in a loop, or in a routine that returns before the call:

```c file=table.c
#include <stdio.h>
#include "packed_formula.h"

typedef struct { packed_Field field; const char *amount; } Adjustment;

// Makes the step field = field + amount for each row.
static void build_steps(packed_Step *steps, const Adjustment *table, size_t count) {
  for (size_t i = 0; i < count; i++) {
    packed_TermSlice sum = packed_FORMULA(packed_field(table[i].field), packed_constant(table[i].amount), packed_ADD);
    steps[i] = (packed_Step){packed_copy_formula(sum), table[i].field, packed_Round_down};
  }
}

static void free_steps(packed_Step *steps, size_t count) {
  for (size_t i = 0; i < count; i++) packed_free_formula(&steps[i].formula);
}

int main(void) {
  uint8_t record[4] = {0x10, 0x0C, 0x50, 0x0C};  // 100 and 500
  Adjustment table[2] = {{{.offset = 0, .digits = 3}, "1"}, {{.offset = 2, .digits = 3}, "1"}};
  packed_Step steps[2];
  build_steps(steps, table, 2);
  packed_NothingOrPostingRefusal outcome = packed_post((packed_MutableBytes){record, 4}, 4, (packed_StepSlice){steps, 2});
  free_steps(steps, 2);
  if (outcome.kind == packed_NothingOrPostingRefusal_failed) {
    packed_drop_PostingRefusal(&outcome.failed);
    return 1;
  }

  printf("%02X %02X %02X %02X\n", record[0], record[1], record[2], record[3]);
  return 0;
}
```
```text file=table.expected
10 1C 50 1C
```

A copy comes from `malloc`, and belongs to no `packed_Heap`. If there's no memory for one, or it has been freed through its step, it has no terms, so the posting is refused with `no_operation`.

## Ask for a control total
This adds the interest, which step 0 writes, to a field of the trailer:

```c
uint8_t trailer[7] = {'T', 0x00, 0x00, 0x00, 0x00, 0x0C, '\n'};
packed_Total total = {.step = 0, .field = {.offset = 1, .digits = 9, .scale = 2}};
packed_NothingOrPostingRefusal outcome = packed_post_with_total(
  batch, record_size, (packed_StepSlice){steps, 2}, &total, (packed_MutableBytes){trailer, sizeof trailer});
```

- **The sum is of the rounded amounts that the step wrote,** even if a later step overwrites them.
- **It's added to what the field holds,** so begin with a packed zero, and pass the same field for each buffer of a file. An empty batch adds zero.
- **The dry run adds to its total too.** Give it a copy, or the real posting will count the amounts a second time.
- **If the total can't be added to, nothing is posted.** That's `total_failed`. Only the total at the end of each call has to fit, so leave room for a split file's subtotals, and make the field signed if one could be negative.
- **The buffer has to be apart from the batch,** though it may be right next to it. If it overlaps the batch, the steps or the `packed_Total`, either call aborts the process before anything is written. So does a `packed_Total` that's stored inside a batch that's being posted to.

## Carry on after a stop
A call that would abort the process only stops if it's inside `packed_TRY`. Each of these routines makes one call in that way, and says how it ended:

```c file=piece_calls.h
#include <stdio.h>
#include "packed.h"

// Only ACCEPTED changes a piece. STOPPED is for a call that stopped, or wasn't made.
typedef enum { STOPPED, REFUSED, ACCEPTED } Ending;

// Describing takes memory too. It has a heap of its own, since a stop frees all that's in a heap.
static inline void print_problem(const packed_Problem *problem) {
  packed_Heap heap = {0};
  packed_Text why;
  if (packed_TRY(&heap, why = packed_describe(problem)) == packed_RETURNED) {
    printf("%.*s\n", (int)why.size, why.data);
  } else {
    printf("problem %d\n", problem->kind);
  }
  packed_free_heap(&heap);
}

// The call stops if it needs more than max_bytes of memory. With 0, there's no limit.
static inline Ending post_piece(packed_MutableBytes piece, int64_t record_size, packed_StepSlice steps,
                                size_t max_bytes) {
  packed_Heap heap = {.limit = max_bytes};  // Every call needs a new heap.
  packed_NothingOrPostingRefusal outcome;
  Ending ending;
  if (packed_TRY(&heap, outcome = packed_post(piece, record_size, steps)) != packed_RETURNED) {
    ending = STOPPED;  // There's no outcome to look at.
  } else if (outcome.kind == packed_NothingOrPostingRefusal_ok) {
    ending = ACCEPTED;
  } else {
    ending = REFUSED;
    packed_Reason *reason = &outcome.failed.reason;
    if (reason->kind == packed_Reason_bad_records) {
      for (size_t i = 0; i < reason->bad_records.size; i++) {
        packed_StepFailure *failure = &reason->bad_records.data[i];
        printf("record %lld, step %lld: ", (long long)failure->record, (long long)failure->step);
        print_problem(&failure->problem);
      }
    } else {
      printf("reason %d, at step %lld\n", reason->kind, (long long)outcome.failed.step);
    }
  }
  packed_free_heap(&heap);  // This frees any refusal, so it comes last.
  return ending;
}

// The same, for a single operation.
static inline Ending apply_piece(packed_MutableBytes piece, int64_t record_size, const packed_Operation *operation,
                                 const packed_Field *destination, packed_Round rounding, size_t max_bytes) {
  packed_Heap heap = {.limit = max_bytes};
  packed_NothingOrRefusal outcome;
  Ending ending;
  if (packed_TRY(&heap, outcome = packed_apply(piece, record_size, operation, destination, rounding)) != packed_RETURNED) {
    ending = STOPPED;
  } else if (outcome.kind == packed_NothingOrRefusal_ok) {
    ending = ACCEPTED;
  } else {
    ending = REFUSED;
    if (outcome.failed.kind == packed_Refusal_bad_records) {
      for (size_t i = 0; i < outcome.failed.bad_records.size; i++) {
        packed_Failure *failure = &outcome.failed.bad_records.data[i];
        printf("record %lld: ", (long long)failure->record);
        print_problem(&failure->problem);
      }
    } else {
      printf("refusal %d\n", outcome.failed.kind);
    }
  }
  packed_free_heap(&heap);
  return ending;
}
```

- **Look at `packed_TRY`'s status before the outcome.** Unless it's `packed_RETURNED`, the outcome was never set, and an old or zeroed one can say `ok`. `packed_HEAP_LOST` and `packed_HEAP_BUSY` mean that the call wasn't made. Any other means that it stopped, and `packed_stopped()` says why. Either way, the piece and any total are unchanged.
- **Give every call a new heap.** Once a heap has been freed, or one of its calls has stopped, every later call with it is skipped.
- **A refusal belongs to its heap.** Read it, or copy what you need, before `packed_free_heap`. Don't drop it, since a plain `packed_drop_Refusal` or `packed_drop_PostingRefusal` would crash.
- **Dry runs and calls with a total** are made in the same way, with just the call changed.

This job posts a month to three pieces. The second has a bad fee, and the third is first given too little memory:

```c file=month.c
#include "packed_formula.h"
#include "piece_calls.h"

int main(void) {
  enum { PIECES = 3, SIZE = 14 };
  uint8_t pieces[PIECES][SIZE] = {
    {0x01, 0x00, 0x00, 0x0C, 0x04, 0x50, 0x0C, 0x03, 0x1C, 0x25, 0x0C, 0x40, 0x40, 0x40},
    {0x01, 0x00, 0x00, 0x0C, 0x04, 0x50, 0x0C, 0x03, 0x1C, 0x2A, 0x0C, 0x40, 0x40, 0x40},
    {0x01, 0x00, 0x00, 0x0C, 0x04, 0x50, 0x0C, 0x03, 0x1C, 0x25, 0x0C, 0x40, 0x40, 0x40},
  };
  size_t max_bytes[PIECES] = {1 << 20, 1 << 20, 1};

  packed_Field balance = {.offset = 0, .digits = 7, .scale = 2}, rate = {.offset = 4, .digits = 5, .scale = 5};
  packed_Field days = {.offset = 7, .digits = 3}, fee = {.offset = 9, .digits = 3, .scale = 2};
  packed_Field interest = {.offset = 11, .digits = 5, .scale = 2};
  packed_Step month[] = {
    {packed_FORMULA(packed_field(balance), packed_field(rate), packed_MULTIPLY, packed_field(days), packed_MULTIPLY,
                    packed_constant("365"), packed_DIVIDE),
     interest, packed_Round_half_even},
    {packed_FORMULA(packed_field(balance), packed_field(interest), packed_ADD, packed_field(fee), packed_SUBTRACT),
     balance, packed_Round_half_even},
  };
  packed_StepSlice steps = {month, 2};

  for (int i = 0; i < PIECES; i++) {
    packed_MutableBytes piece = {pieces[i], SIZE};
    Ending ending = post_piece(piece, SIZE, steps, max_bytes[i]);
    if (ending == REFUSED) {
      printf("Piece %d was refused. Mending it, and running again.\n", i);
      pieces[i][fee.offset] = 0x25;  // This stands in for an operator's correction.
      ending = post_piece(piece, SIZE, steps, max_bytes[i]);
    }
    if (ending == STOPPED) {
      printf("Piece %d stopped, and is unchanged. Running again with no limit.\n", i);
      ending = post_piece(piece, SIZE, steps, 0);
    }
    if (ending != ACCEPTED) return 1;

    printf("Piece %d is posted:", i);
    for (int at = 0; at < SIZE; at++) printf(" %02X", pieces[i][at]);
    printf("\n");
  }
}
```
```text file=month.expected
Piece 0 is posted: 01 00 13 2C 04 50 0C 03 1C 25 0C 00 38 2C
record 0, step 1: bad digit at offset 9
Piece 1 was refused. Mending it, and running again.
Piece 1 is posted: 01 00 13 2C 04 50 0C 03 1C 25 0C 00 38 2C
Piece 2 stopped, and is unchanged. Running again with no limit.
Piece 2 is posted: 01 00 13 2C 04 50 0C 03 1C 25 0C 00 38 2C
```

## Work on a copy of a file
**A call is all or nothing only if the job lives to see it end.** That goes for single operations as well as postings. A call ends by copying its results into the batch, and then writes any total. If the job is killed then, or the machine fails, a file that's mapped in place is left partly written. A record can have its new balance but not its interest, a field can be half written, and the trailer can lack amounts that were posted. Nothing shows how far it got, so a rerun would pay some accounts twice. A job that's killed between two pieces leaves a file partly posted too.

Files are the job's business, so it should:
1. **Work on a copy,** in the same folder, and leave the file itself alone.
2. **Make every call on that copy,** and keep the total in the copy's trailer.
3. **Replace the file, with its trailer, once the whole run is accepted.** Flush the copy (`msync` if it's mapped, and then `fsync`), `rename` it over the file, and `fsync` the folder.
4. **If the run didn't finish,** throw the copy away, and begin again from the file.

A job can also be killed just after the `rename`. So put the run's date or number in the copy's trailer, and have a rerun look for it first.

## Speed
On one core of a busy 2.1 GHz Xeon, [the benchmark](test/c/benchmark.c) took 45 to 95 ns a record for everyday amounts in fields of up to 31 digits, and about 300 ns to divide 30 digits by 31. Multiplying two long numbers, or dividing by a long one, can take time in the square of the length, even if the result then overflows: half a second for 100,000 digits, and 40 seconds for a million. With a short factor or divisor, the time is in proportion to the fields' lengths, whatever their scales. A call holds all of the new destination fields, and any failures, in memory until it ends.

The posting above took 0.4 to 0.6 seconds for a million accounts ([posting_costs.c](test/c/posting_costs.c)), and a total adds a few percent. A formula's fractions aren't reduced, so they can grow as long as all of its operands' digits and scales together. With 200 one-digit operands at the scale limit, the slowest formula that was tried took 0.2 seconds a record. A posting also holds a copy of one record. One of 100,000 short steps took 0.04 seconds on one record.

## A formula's memory
**It grows with the formula's length times its depth.** Allow `2 * length * (depth + 2)` bytes and 1 MB more, on top of what the call holds for the batch.
- **The length** is all of its operands' digits, plus the scales of its fields and its destination, ignoring their signs.
- **The depth** is the most values that are waiting for an operator at once. It's 2 for `((a + b) + c) + d`, and 4 for `a + (b + (c + d))`.

The steps and the records share that memory, so for a posting, take the greatest length and the greatest depth among its steps.

If K is a constant of two million digits, `1 + (1 + (… + K))` with 199 ones takes about 420 MB, and runs within a limit of 450 MB. Room is added by doubling, so a slightly longer K can take twice that. Written as `((K + 1) + 1) + …`, the same sum takes about 4 MB.

## What's proved
**All six calls that take a batch always end, and never panic,** once their arguments pass the [checks at run time](#whats-checked-at-run-time). They can still run out of memory. The code that copies results into the batch and the total is proved to need none, but that running out leaves both unchanged is only tested.

### Of a single operation
These hold for every batch, every layout and every scale, and for fields of any length. The claims are on `apply` and `check` in packed.stet, `keeps_the_amount` in src/job.stet, and the two `chosen` functions in src/request.stet.

- **Each result is the exact answer, rounded once by the chosen rule.** It's worked out from the operands as they were before the call, and written as a valid number with the right sign code. A record's place in the batch makes no difference.
- **Nobody gains or loses a whole unit of the last place,** so no leading digit is lost, and a debt never becomes a credit or a credit a debt. Under the three rules that round to the nearest, the error is at most half a unit.
- **A batch is refused exactly when something is wrong with it:** no operation, no rounding rule, a layout that doesn't fit, or a record with a bad digit, a bad sign, a division by zero, an overflow or a negative result in an unsigned field. Every other batch is accepted.
- **The refusal is the right one,** which is the first in the order under [Call it](#call-it). A list of bad records has every record that would fail, once and in order, and no other. Each has its first problem, in the order that NOTES.md gives, and a bad digit or sign has its offset.
- **A refused batch is unchanged,** and an accepted one is unchanged outside the destination field.
- **`packed_check` gives the answer that `packed_apply` would.**

### Of a posting
These hold for every batch and every list of steps. The claims are on `post` and `check_posting` in packed.stet, and `keeps_the_amount` and `agrees_with_its_job` in src/step.stet.

- **Each step's amount is its formula's exact value,** on the record as the earlier steps left it, rounded once by its rule. It's written as a valid number with the right sign code.
- **No amount is left in pieces.** After an accepted posting, with or without a total, each step's amount is either whole in its destination, or later steps have overwritten every byte of it.
- **No step gains or loses a whole unit of its last place,** or turns a debt into a credit or a credit into a debt. Under the three rules that round to the nearest, its error is at most half a unit.
- **A posting is refused exactly when the [table of reasons](#post-several-formulas) says,** with the right reason and step. So any formula of up to 200 operands works, however it's nested. A list has every failing record, once and in order, and no other, each with its first failing step and that step's first problem.
- **A refused batch is unchanged,** and an accepted one is unchanged outside the steps' destinations.
- **`packed_check_posting` gives the answer that `packed_post` would.**
- **Within the scale limit, a step gives the same result as the matching `packed_apply`.** It accepts the same records, and leaves the same bytes. That's proved of one step on one record. Comparing a whole posting with a run of calls is only tested, and there `partly_overwritten` is the one other exception.

### Of a control total
These hold for every batch, every list of steps and every total. The claims are on `post_with_total` and `check_posting_with_total` in packed.stet, and those about splitting and the dry run are in proved.stet.

- **The total moves by exactly the sum of the rounded amounts that its step wrote.** It's written as a valid number with the right sign code.
- **It reconciles with the batch.** If no later step writes to any byte of that destination, the total moves by what a job would get by adding up that field of the posted records.
- **If every piece of a split file is accepted, the total is the one that a single call would give.** But a file that's accepted whole can be refused in pieces, where a subtotal doesn't fit, and the earlier pieces stay posted. So make the dry run on the same pieces that you'll post.
- **The records get what they would with no total.**
- **A call is refused exactly when the table of reasons says,** with the right reason, step, list or problem. So bad data in a total is never taken for a number, and no total loses a leading digit or a minus sign.
- **A refused call changes neither the batch nor the total,** and no other byte of the total's buffer ever changes.
- **The dry run gives the same answer and the same total,** if it starts from the same total.

## Where the proofs stop
- They rest on a few short definitions, which are what to read in a review: `is_good` and `is_refused_for` in src/single_operation.stet, `Request.job` in src/request.stet, `Job.answer`, `Job.accepts` and `Job.has_problem` in src/job.stet, `Rational.rounded` in src/rounding.stet, and `Field.covers`, `Field.is_number_in`, `Field.units_in` and `Field.holds` in src/field.stet. That these mean what other decimal software means is only tested. No sample of the bank's real files has been tried.
- A posting's also rest on `after_steps`, `has_whole_amounts`, `is_good` and `is_refused_for` in src/posting.stet, `is_partly_overwritten` in src/overlap.stet, the spec functions of src/step.stet and src/formula.stet, and `Constant.value`, `Constant.of` and `Constant.is_valid` in src/constant.stet. The code shares those last two, so which texts count as constants is only tested.
- A total's also rest on `amount_of`, `sum_of`, `column_sum` and `is_kept` in src/posting.stet, and the spec functions of src/total.stet.
- They're about the Stet code, and trust its compiler and standard library. The C caller has to pass true sizes, and leave the batch and any total alone during a call. They're about calls that end, and not about [a job that's killed](#work-on-a-copy-of-a-file) during one.
- They say nothing about how long a call takes or how much memory it needs, or about which records get the fast 128-bit shortcut.

## What's checked at run time
That each operation, term, rule and signedness from C is zero or one of the header's constants, and that the structs and constants given to `packed_apply`, `packed_post` or `packed_post_with_total` lie outside the batch, and that a total's buffer overlaps no other argument. Otherwise the call stops before it writes anything.

## What's only tested
- That a kind or a rule that C leaves as zero arrives as `unset`, which is the case that's proved to be refused, and that no record is read then.
- That bytes outside the destination and a total's field aren't even stored to with the values that they had, and that nothing outside the batch and that field is read.
- That nothing is allocated once the writing has begun, so that running out of memory inside `packed_TRY` changes nothing.
- That the routines under [Carry on after a stop](#carry-on-after-a-stop) say truly how each call ended, whatever came before it, and leak nothing. They and this page's whole programs are compiled from this page, at `-O0` and `-O2`.
- That threads can work on neighboring batches.
- That everyday amounts take the shortcut.
- That a sum, a rescaling, or a job with a short factor or divisor stays quick and small, however far apart its decimal points are.
- That the posting above takes at most two seconds on a million accounts, with or without a total, and that a long total adds nothing to each record's cost.
- That formulas keep to [the bound on their memory](#a-formulas-memory), that the deep one there takes no more than 450 MB, and that formulas of 200 one-digit operands at the scale limit take no more than about 64 MB.
- That a posting of 100,000 short steps takes under a second on one record, and that looking for overlaps is as quick for long ones.
- That deep formulas fit on a small stack, and that packed_formula.h spells the terms that it should.
- That steps that are [built from a table](#build-steps-from-a-table) post what its rows say, even once the table and its texts are gone.
- The words that `packed_describe` gives.

The tests compare the library with a plain model on big integers, and the built library with Python's `decimal` on 100,000 jobs of up to 40,000 digits. Tests in C cover settings that are left as zero, ten million records, read-only and guarded memory, running out of memory, leaks, threads, and the cost of million-digit fields. Postings are compared with the model and with runs of `packed_apply`, and totals with the model, but neither with Python. test/hosts.sh runs the ones that need C, valgrind or Python.
