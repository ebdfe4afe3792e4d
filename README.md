# packed
This library does arithmetic on the packed decimal (COMP-3) fields in a batch of records, for overnight jobs that are written in C. A job keeps its own files and business rules, and passes in a buffer of records, the positions of their fields, and the formulas to work out. Fields can be of any length, and each result is the exact answer, rounded once. Either every record gets its result, or nothing changes and the job gets a list of the records that would fail.

That promise doesn't cover a job that's killed during a call, so [work on a copy of a file](#work-on-a-copy-of-a-file).

## Post a month with a control total
First build the library, in this project's folder:

```sh
stet release packed.stet --lib c -o out
export PACKED="$PWD"
```

Then save this program as month_end.c, in any folder. It posts a month's interest and fee to two accounts, and adds up the interest in a control total. It makes a dry run first, so that an operator can see the total before anything is posted.

```c file=month_end.c
#include <stdio.h>
#include <string.h>
#include "packed_formula.h"

// Returns whether the call was accepted. If it wasn't, this says why and frees the refusal.
static bool was_accepted(packed_NothingOrPostingRefusal outcome) {
  if (outcome.kind == packed_NothingOrPostingRefusal_ok) return true;

  packed_Reason *reason = &outcome.failed.reason;
  printf("Nothing was changed, for reason %d.\n", reason->kind);
  if (reason->kind == packed_Reason_bad_records) {
    for (size_t i = 0; i < reason->bad_records.size; i++) {
      packed_StepFailure *failure = &reason->bad_records.data[i];
      packed_Text why = packed_describe(&failure->problem);
      printf("record %lld: %.*s\n", (long long)failure->record, (int)why.size, why.data);
      packed_drop_Text(&why);
    }
  }
  packed_drop_PostingRefusal(&outcome.failed);
  return false;
}

static void print_bytes(const char *label, const uint8_t *bytes, size_t size) {
  printf("%s:", label);
  for (size_t i = 0; i < size; i++) printf(" %02X", bytes[i]);
  printf("\n");
}

int main(void) {
  // A byte has two digits, and a field ends with C for plus or D for minus. The interest is still blank.
  enum { SIZE = 14 };
  uint8_t accounts[2][SIZE] = {
    // 1000.00 at 4.5% for 31 days, with a fee of 2.50
    {0x01, 0x00, 0x00, 0x0C, 0x04, 0x50, 0x0C, 0x03, 0x1C, 0x25, 0x0C, 0x40, 0x40, 0x40},
    // -250.00 at 19.9% for 30 days, with no fee
    {0x00, 0x25, 0x00, 0x0D, 0x19, 0x90, 0x0C, 0x03, 0x0C, 0x00, 0x0C, 0x40, 0x40, 0x40},
  };
  packed_Field balance = {.offset = 0, .digits = 7, .scale = 2}, rate = {.offset = 4, .digits = 5, .scale = 5};
  packed_Field days = {.offset = 7, .digits = 3}, fee = {.offset = 9, .digits = 3, .scale = 2};
  packed_Field interest = {.offset = 11, .digits = 5, .scale = 2};

  // interest = balance * rate * days / 365, and then balance = balance + interest - fee
  packed_Step month[] = {
    {packed_FORMULA(packed_field(balance), packed_field(rate), packed_MULTIPLY, packed_field(days), packed_MULTIPLY,
                    packed_constant("365"), packed_DIVIDE),
     interest, packed_Round_half_even},
    {packed_FORMULA(packed_field(balance), packed_field(interest), packed_ADD, packed_field(fee), packed_SUBTRACT),
     balance, packed_Round_half_even},
  };
  packed_StepSlice steps = {month, 2};

  // The total is of the interest, which step 0 writes. It begins as a packed zero.
  uint8_t trailer[3] = {0x00, 0x00, 0x0C};
  packed_Total total = {.step = 0, .field = {.offset = 0, .digits = 5, .scale = 2}};

  // A dry run adds to its total too. It gets a copy, or the posting would count the interest twice.
  uint8_t copy[sizeof trailer];
  memcpy(copy, trailer, sizeof trailer);
  packed_Bytes view = {(uint8_t *)accounts, sizeof accounts};
  packed_MutableBytes foreseen = {copy, sizeof copy};
  if (!was_accepted(packed_check_posting_with_total(view, SIZE, steps, &total, foreseen))) return 1;
  print_bytes("The dry run's total", copy, sizeof copy);

  packed_MutableBytes batch = {(uint8_t *)accounts, sizeof accounts}, booked = {trailer, sizeof trailer};
  if (!was_accepted(packed_post_with_total(batch, SIZE, steps, &total, booked))) return 1;
  print_bytes("Account 0", accounts[0], SIZE);
  print_bytes("Account 1", accounts[1], SIZE);
  print_bytes("The posted total", trailer, sizeof trailer);
}
```

Compile it and run it, in that folder:

```sh file=month_end.sh
cc -O2 -iquote "$PACKED/out" -iquote "$PACKED/hosts/c" month_end.c "$PACKED/out/libpacked.a" -pthread -o month_end
./month_end
```

It prints these lines. The accounts earned 3.82 and -4.09, their balances are now 1001.32 and -254.09, and the total is -0.27.

```text file=month_end.expected
The dry run's total: 00 02 7D
Account 0: 01 00 13 2C 04 50 0C 03 1C 25 0C 00 38 2C
Account 1: 00 25 40 9D 19 90 0C 03 0C 00 0C 00 40 9D
The posted total: 00 02 7D
```

This page's other programs are compiled in the same way. So is [the demo](hosts/c/interest.c), a longer job that meets bad records, shows them to the operator, and runs again once they're mended.

## What's proved
A job can make a *posting*, which is a list of steps like the one above, with or without a total. It can also make a *single operation*, such as one multiplication. These rules are proved for all three, for every batch and layout, and for fields of any length.

- **Each result is the exact answer, rounded once by the chosen rule,** and is written as a valid number with the right sign code. A single operation reads the record as it was before the call, and a step reads it as the earlier steps left it. A record's place in the batch makes no difference.
- **No result gains or loses a whole unit of its last place,** so no leading digit is lost, and a debt never becomes a credit or a credit a debt. Under the three rules that round to the nearest, the error is at most half a unit.
- **A call is refused exactly when the [table of refusals](#refusals) says,** with the reason, the step and the list of bad records that it describes. Every other call is accepted.
- **A refused call changes nothing,** and an accepted one changes nothing outside its destinations and its total's field.
- **A dry run gives the answer that the real call would,** and the same total if it starts from the same one.
- **A call that takes a batch always ends, and never panics,** once its arguments pass the [checks at run time](#what-stops-a-call). It can still run out of memory, though the code that copies results into the batch and the total needs none.

These are proved as well, of postings and their totals.

- **No amount is left in pieces.** After an accepted posting, each step's amount is either whole in its destination, or later steps have overwritten every byte of it.
- **Within the scale limit, one step agrees with the matching single operation.** It accepts the same records, and leaves the same bytes.
- **A total moves by exactly the sum of the rounded amounts that its step wrote,** even if a later step overwrites them. If no later step touches that destination, a job gets the same sum by adding up that field of the posted records.
- **The records get what they would with no total.**
- **If every piece of a split file is accepted, the total is the one that a single call would give.**

The proofs are about the Stet code, and trust its compiler, its standard library and [a few short definitions](#where-the-proofs-and-tests-are). The C caller has to pass true sizes, and leave the batch and any total alone during a call. The proofs say nothing about a job that's killed, or about how much time or memory a call takes.

## What's only tested
- The proofs' definitions agree with other decimal software. Every kind of call is compared with a plain model on big integers. Single operations are also compared with Python's `decimal`, on 100,000 jobs of up to 40,000 digits. No sample of the bank's real files has been tried.
- A whole posting agrees with a run of single operations, apart from the scale limit and `partly_overwritten`.
- The right texts count as constants, packed_formula.h spells the terms that it should, and `packed_describe` gives the right words.
- The header's operations, rules, problems and refusals keep their numbers. A kind or a rule that C leaves as zero arrives as `unset`, which is the case that's proved to be refused, and no record is read then.
- Bytes outside the destinations and a total's field aren't even stored to with the values that they had, and nothing outside the batch and that field is read.
- Running out of memory inside `packed_TRY` changes nothing, and calls leak nothing.
- Threads can work on neighboring batches at once, and deep formulas fit on a small stack.
- This page's programs print what it shows. The routines that [carry on after a stop](#carry-on-after-a-stop) say truly how each call ended, whatever came before it. Steps that are [built from a table](#build-steps-from-a-table) post what its rows say, even once the table and its texts are gone.
- A single operation takes a fast 128-bit shortcut on everyday amounts. A sum, a rescaling, or an operation with a short factor or divisor stays quick and small, however far apart its decimal points are.
- The month's posting takes at most two seconds on a million accounts, with or without a total, and a long total adds nothing to each record's cost. A posting of 100,000 short steps takes under a second on one record, and looking for overlaps is as quick for long ones.
- Formulas keep to [the bounds on their memory](#memory).

# Reference
[NOTES.md](NOTES.md) has the sign codes, which of a record's problems comes first, and the other fine points.

## The calls
| Job | Call | Its dry run, which leaves the batch alone | What frees a refusal |
|-|-|-|-|
| A posting with a total | `packed_post_with_total` | `packed_check_posting_with_total` | `packed_drop_PostingRefusal` |
| A posting | `packed_post` | `packed_check_posting` | `packed_drop_PostingRefusal` |
| A single operation | `packed_apply` | `packed_check` | `packed_drop_Refusal` |

`packed_describe` puts a record's or a total's problem in words. Its text has a size and no zero byte, and `packed_drop_Text` frees it.

- **A field** takes `digits / 2 + 1` bytes, and `scale` is its number of decimal places, which may be negative. It's signed if `.signedness` is left as zero, and unsigned with `packed_Signedness_unsigned`. Fields that are read may overlap anything, and what a destination held before doesn't matter.
- **A rounding rule** is `up` (away from zero), `down` (truncation), `ceiling`, `floor`, or to the nearest with ties going away from zero (`half_up`, COBOL's ROUNDED), toward zero (`half_down`) or to the even digit (`half_even`). There's no default.

## Postings
A posting's steps run in order on each record. Each has a formula, a destination and a rounding rule.

- **A formula** is an array of `packed_Term` in postfix order: an operator comes after its two operands, so `a * (b - c)` is `a, b, c, SUBTRACT, MULTIPLY`. Use the shorthand of [packed_formula.h](hosts/c/packed_formula.h), or fill in the structs of packed.h yourself. Before you build one in a loop, a branch or another routine, see [how long it lasts](#build-steps-from-a-table).
- **A constant** is decimal text of any length: an optional minus, one or more digits, and optionally a point with one or more digits after it.
- **The whole formula is worked exactly,** divisions included, and rounded once. Only that result can overflow or be a `negative_result`.
- **A destination may be repeated, or wholly overwritten** by one later step or by several. But if they'd write only some of its bytes, the posting is refused, whatever the data. Separate calls know nothing of each other, so they have no such protection.
- **There are two limits.** A formula has at most 200 operands (`packed_max_operands`), however it's nested, and each field's scale is from -1000 to 1000 (`packed_max_scale`).

## Control totals
- **The sum is added to what the field holds,** so pass the same field for each piece of a file. An empty batch adds zero.
- **Only the total at the end of each call has to fit.** So a file that's accepted whole can be refused in pieces, where a subtotal doesn't fit, and the earlier pieces stay posted. Leave room for the subtotals, make the field signed if one could be negative, and make the dry run on the same pieces that you'll post.
- **The total's buffer has to be apart from the batch,** though it may be right next to it.

## Single operations
An operation is `add`, `multiply` or `divide` with two fields, or `rescale` with one. A posting's limit on scales doesn't apply. This program divides one field by another:

```c file=split.c
#include <stdio.h>
#include "packed.h"

int main(void) {
  uint8_t records[2][5] = {{0x10, 0x00, 0x0C, 0x00, 0x3C}, {0x00, 0x12, 0x5D, 0x00, 0x2C}};
  packed_Field amount = {.offset = 0, .digits = 5, .scale = 2};  // 100.00 and -1.25
  packed_Field shares = {.offset = 3, .digits = 3, .scale = 0};  // 3 and 2

  // amount = amount / shares, which gives 33.33 and -0.62
  packed_Operation split = {.kind = packed_Operation_divide, .divide = {amount, shares}};
  packed_MutableBytes batch = {(uint8_t *)records, sizeof records};
  packed_NothingOrRefusal outcome = packed_apply(batch, 5, &split, &amount, packed_Round_half_even);
  if (outcome.kind == packed_NothingOrRefusal_failed) {
    if (outcome.failed.kind == packed_Refusal_bad_records) {
      printf("%zu records would fail\n", outcome.failed.bad_records.size);
    }
    packed_drop_Refusal(&outcome.failed);
    return 1;
  }

  for (int i = 0; i < 2; i++) printf("%02X %02X %02X\n", records[i][0], records[i][1], records[i][2]);
}
```
```text file=split.expected
03 33 3C
00 06 2D
```

## Refusals
A refusal is an ordinary outcome, and needs no `packed_TRY`. It gives the first reason in this table that applies. Records, steps and offsets count from 0.

| Reason | When it's given |
|-|-|
| `no_operation` | An operation's `.kind` was left as zero, there are no steps, or a formula has no terms. |
| `bad_formula` | The terms don't make exactly one formula, a term's kind was left as zero, a constant is malformed, or there are over 200 operands. |
| `no_rounding` | A rule was left as zero, even if the batch is empty or nothing needs rounding. |
| `bad_record_size` | The size is below 1, or the batch isn't a whole number of records. |
| `bad_operand` | A field that's read has no digits, isn't inside the record, or is past a posting's scale limit. |
| `bad_destination` | The same is true of a destination. |
| `partly_overwritten` | The later steps, taken together, write some of the bytes of a step's destination but not all of them. The step at fault is the one whose destination would be left so. |
| `bad_total` | A total's step doesn't exist, or its field has no digits, isn't inside its buffer, or doesn't have the scale of that step's destination. |
| `bad_records` | Some records have a `bad_digit`, a `bad_sign`, a `division_by_zero`, an `overflow`, or a `negative_result` in an unsigned field. The list has each such `record` once, in order, and no other. Each has its first `problem`, with the offset of a bad digit or sign, and in a posting its first failing `step`. |
| `total_failed` | The total has a `bad_digit` or a `bad_sign` at an offset in its buffer, or the new total is an `overflow`, or a `negative_result` in an unsigned field. `reason.total_failed` is its first problem. |

A posting's refusal has a `reason.kind`, such as `packed_Reason_bad_operand`. Its `step` is the lowest step that the reason applies to, and is 0 for no steps, a bad record size, a total or bad records. A single operation's refusal has a `kind`, such as `packed_Refusal_bad_operand`, with the same number as the reason of its name. It's never `bad_formula`, `partly_overwritten`, `bad_total` or `total_failed`. No record is read before the reasons above `bad_records` have been ruled out.

## What stops a call
These are checked at run time. Each aborts the process before anything is written, unless the call is [inside `packed_TRY`](#carry-on-after-a-stop).
- Memory runs out.
- An operation's or a term's kind, a rule or a signedness isn't zero or one of the header's constants.
- A call that writes to the batch is given an operation, a destination, a step, a term, a constant or a `packed_Total` that's itself stored inside that batch.
- A total's buffer overlaps any other argument, even in a dry run.

## Carry on after a stop
Each of these routines makes one call inside `packed_TRY`, and says how it ended. Save them as piece_calls.h.

```c file=piece_calls.h
#include <stdio.h>
#include "packed.h"

// Only ACCEPTED changes a piece. STOPPED is for a call that stopped, or wasn't made.
typedef enum { STOPPED, REFUSED, ACCEPTED } Ending;

// Describing takes memory too. It has a heap of its own, since a stop frees all that's in a heap.
static inline void print_problem(const packed_Problem *problem) {
  packed_Heap heap = {0};
  packed_Text why;
  if (packed_TRY(&heap, why = packed_describe(problem)) == packed_RETURNED) {
    printf("%.*s\n", (int)why.size, why.data);
  } else {
    printf("problem %d\n", problem->kind);
  }
  packed_free_heap(&heap);
}

// The call stops if it needs more than max_bytes of memory. With 0, there's no limit.
static inline Ending post_piece(packed_MutableBytes piece, int64_t record_size, packed_StepSlice steps,
                                size_t max_bytes) {
  packed_Heap heap = {.limit = max_bytes};  // Every call needs a new heap.
  packed_NothingOrPostingRefusal outcome;
  Ending ending;
  if (packed_TRY(&heap, outcome = packed_post(piece, record_size, steps)) != packed_RETURNED) {
    ending = STOPPED;  // There's no outcome to look at.
  } else if (outcome.kind == packed_NothingOrPostingRefusal_ok) {
    ending = ACCEPTED;
  } else {
    ending = REFUSED;
    packed_Reason *reason = &outcome.failed.reason;
    if (reason->kind == packed_Reason_bad_records) {
      for (size_t i = 0; i < reason->bad_records.size; i++) {
        packed_StepFailure *failure = &reason->bad_records.data[i];
        printf("record %lld, step %lld: ", (long long)failure->record, (long long)failure->step);
        print_problem(&failure->problem);
      }
    } else {
      printf("reason %d, at step %lld\n", reason->kind, (long long)outcome.failed.step);
    }
  }
  packed_free_heap(&heap);  // This frees any refusal, so it comes last.
  return ending;
}

// The same, for a single operation.
static inline Ending apply_piece(packed_MutableBytes piece, int64_t record_size, const packed_Operation *operation,
                                 const packed_Field *destination, packed_Round rounding, size_t max_bytes) {
  packed_Heap heap = {.limit = max_bytes};
  packed_NothingOrRefusal outcome;
  Ending ending;
  if (packed_TRY(&heap, outcome = packed_apply(piece, record_size, operation, destination, rounding)) != packed_RETURNED) {
    ending = STOPPED;
  } else if (outcome.kind == packed_NothingOrRefusal_ok) {
    ending = ACCEPTED;
  } else {
    ending = REFUSED;
    if (outcome.failed.kind == packed_Refusal_bad_records) {
      for (size_t i = 0; i < outcome.failed.bad_records.size; i++) {
        packed_Failure *failure = &outcome.failed.bad_records.data[i];
        printf("record %lld: ", (long long)failure->record);
        print_problem(&failure->problem);
      }
    } else {
      printf("refusal %d\n", outcome.failed.kind);
    }
  }
  packed_free_heap(&heap);
  return ending;
}
```

- **Look at `packed_TRY`'s status before the outcome.** Unless it's `packed_RETURNED`, the outcome was never set, and an old or zeroed one can say `ok`. `packed_HEAP_LOST` and `packed_HEAP_BUSY` mean that the call wasn't made. Any other means that it stopped, and `packed_stopped()` says why. Either way, the piece and any total are unchanged.
- **Give every call a new heap.** Once a heap has been freed, or one of its calls has stopped, every later call with it is skipped.
- **A refusal belongs to its heap.** Read it, or copy what you need, before `packed_free_heap`. Don't drop it, since a plain `packed_drop_Refusal` or `packed_drop_PostingRefusal` would crash.
- **Dry runs and calls with a total** are made in the same way, with just the call changed.

This job posts to three pieces. The second has a bad fee, and the third is first given too little memory:

```c file=rerun.c
#include "packed_formula.h"
#include "piece_calls.h"

int main(void) {
  enum { PIECES = 3, SIZE = 3 };
  uint8_t pieces[PIECES][SIZE] = {{0x10, 0x0C, 0x2C}, {0x20, 0x0C, 0xAC}, {0x30, 0x0C, 0x2C}};
  size_t max_bytes[PIECES] = {1 << 20, 1 << 20, 1};

  packed_Field balance = {.offset = 0, .digits = 3}, fee = {.offset = 2, .digits = 1};
  packed_Step bonus_and_fee[] = {
    {packed_FORMULA(packed_field(balance), packed_constant("5"), packed_ADD), balance, packed_Round_down},
    {packed_FORMULA(packed_field(balance), packed_field(fee), packed_SUBTRACT), balance, packed_Round_down},
  };
  packed_StepSlice steps = {bonus_and_fee, 2};

  for (int i = 0; i < PIECES; i++) {
    packed_MutableBytes piece = {pieces[i], SIZE};
    Ending ending = post_piece(piece, SIZE, steps, max_bytes[i]);
    if (ending == REFUSED) {
      printf("Piece %d was refused. Mending it, and running again.\n", i);
      pieces[i][fee.offset] = 0x2C;  // This stands in for an operator's correction.
      ending = post_piece(piece, SIZE, steps, max_bytes[i]);
    }
    if (ending == STOPPED) {
      printf("Piece %d stopped, and is unchanged. Running again with no limit.\n", i);
      ending = post_piece(piece, SIZE, steps, 0);
    }
    if (ending != ACCEPTED) return 1;

    printf("Piece %d is posted:", i);
    for (int at = 0; at < SIZE; at++) printf(" %02X", pieces[i][at]);
    printf("\n");
  }
}
```
```text file=rerun.expected
Piece 0 is posted: 10 3C 2C
record 0, step 1: bad digit at offset 2
Piece 1 was refused. Mending it, and running again.
Piece 1 is posted: 20 3C 2C
Piece 2 stopped, and is unchanged. Running again with no limit.
Piece 2 is posted: 30 3C 2C
```

## Build steps from a table
A step only points to its formula, and a constant to its text. **Both have to last, unchanged, until the last call that uses the step has returned.** The library keeps neither after a call, and can't tell if one has ended too soon. It may then post the wrong amounts.

| What | How long it lasts |
|-|-|
| `packed_FORMULA(…)` | Until the end of the block that it's written in. One pass of a loop is a block, and so is a branch of an `if`, even without braces. |
| The text of a `packed_constant(text)` | It isn't copied. A string literal lasts for the whole run, but a buffer only until it's reused, freed or out of scope. |
| `packed_copy_formula(formula)` | Until you call `packed_free_formula`. It has its own copies of the constants' texts, so those only have to last until it's made. |

So copy each formula that's built in a loop, or in a routine that returns before the call:

```c file=table.c
#include <stdio.h>
#include "packed_formula.h"

typedef struct { packed_Field field; const char *amount; } Adjustment;

// Makes the step field = field + amount for each row.
static void build_steps(packed_Step *steps, const Adjustment *table, size_t count) {
  for (size_t i = 0; i < count; i++) {
    packed_TermSlice sum = packed_FORMULA(packed_field(table[i].field), packed_constant(table[i].amount), packed_ADD);
    steps[i] = (packed_Step){packed_copy_formula(sum), table[i].field, packed_Round_down};
  }
}

static void free_steps(packed_Step *steps, size_t count) {
  for (size_t i = 0; i < count; i++) packed_free_formula(&steps[i].formula);
}

int main(void) {
  uint8_t record[4] = {0x10, 0x0C, 0x50, 0x0C};  // 100 and 500
  Adjustment table[2] = {{{.offset = 0, .digits = 3}, "1"}, {{.offset = 2, .digits = 3}, "1"}};
  packed_Step steps[2];
  build_steps(steps, table, 2);
  packed_NothingOrPostingRefusal outcome = packed_post((packed_MutableBytes){record, 4}, 4, (packed_StepSlice){steps, 2});
  free_steps(steps, 2);
  if (outcome.kind == packed_NothingOrPostingRefusal_failed) {
    packed_drop_PostingRefusal(&outcome.failed);
    return 1;
  }

  printf("%02X %02X %02X %02X\n", record[0], record[1], record[2], record[3]);
  return 0;
}
```
```text file=table.expected
10 1C 50 1C
```

A copy comes from `malloc`, and belongs to no `packed_Heap`. If there's no memory for one, or it has been freed through its step, it has no terms, so the posting is refused with `no_operation`.

## Work on a copy of a file
**A call is all or nothing only if the job lives to see it end.** That goes for single operations as well as postings. A call ends by copying its results into the batch, and then writes any total. If the job is killed then, or the machine fails, a file that's mapped in place is left partly written. A record can have its new balance but not its interest, a field can be half written, and the trailer can lack amounts that were posted. Nothing shows how far it got, so a rerun would pay some accounts twice. A job that's killed between two pieces leaves a file partly posted too.

Files are the job's business, so it should:
1. **Work on a copy,** in the same folder, and leave the file itself alone.
2. **Make every call on that copy,** and keep the total in the copy's trailer.
3. **Replace the file, with its trailer, once the whole run is accepted.** Flush the copy (`msync` if it's mapped, and then `fsync`), `rename` it over the file, and `fsync` the folder.
4. **If the run didn't finish,** throw the copy away, and begin again from the file.

A job can also be killed just after the `rename`. So put the run's date or number in the copy's trailer, and have a rerun look for it first.

## Speed
On one core of a busy 2.1 GHz Xeon, [the benchmark](test/c/benchmark.c) took 45 to 95 ns a record for everyday amounts in fields of up to 31 digits, and about 300 ns to divide 30 digits by 31. Multiplying two long numbers, or dividing by a long one, can take time in the square of the length, even if the result then overflows: half a second for 100,000 digits, and 40 seconds for a million. With a short factor or divisor, the time is in proportion to the fields' lengths, whatever their scales.

The month's posting took 0.4 to 0.6 seconds for a million accounts ([posting_costs.c](test/c/posting_costs.c)), and a total adds a few percent. A formula's fractions aren't reduced, so they can grow as long as all of its operands' digits and scales together. With 200 one-digit operands at the scale limit, the slowest formula that was tried took 0.2 seconds a record. One of 100,000 short steps took 0.04 seconds on one record.

## Memory
A call holds all of the new destination fields, and any failures, in memory until it ends. A posting also holds a copy of one record.

**A formula's memory grows with its length times its depth.** Allow `2 * length * (depth + 2)` bytes and 1 MB more, on top of what the call holds for the batch.
- **The length** is all of its operands' digits, plus the scales of its fields and its destination, ignoring their signs.
- **The depth** is the most values that are waiting for an operator at once. It's 2 for `((a + b) + c) + d`, and 4 for `a + (b + (c + d))`.

The steps and the records share that memory, so for a posting, take the greatest length and the greatest depth among its steps.

If K is a constant of two million digits, `1 + (1 + (… + K))` with 199 ones takes about 420 MB, and runs within a limit of 450 MB. Room is added by doubling, so a slightly longer K can take twice that. Written as `((K + 1) + 1) + …`, the same sum takes about 4 MB. Formulas of 200 one-digit operands at the scale limit take no more than about 64 MB.

## Where the proofs and tests are
The claims are on the calls in packed.stet, and those that take several calls to state are in proved.stet. The limits on rounding are `keeps_the_amount` in src/job.stet and src/step.stet, and a step's agreement with a single operation is `agrees_with_its_job` in src/step.stet. They rest on these definitions, which are what to read in a review:

| For | File in src/ | Definitions |
|-|-|-|
| Every call | field.stet, rounding.stet and batch.stet | Their spec functions |
| | request.stet | `Request.job`, and the claims of the two `chosen` functions |
| A single operation | single_operation.stet | Its spec functions |
| | job.stet | `Job.answer`, `Job.accepts` and `Job.has_problem` |
| A posting | posting.stet, step.stet and formula.stet | Their spec functions |
| | overlap.stet | `is_partly_overwritten` |
| | constant.stet | `Constant.value`, and `Constant.of` and `Constant.is_valid`, which the code shares |
| A total | total.stet | Its spec functions |

`stet prove` checks the claims, and `stet test --scripts` runs the tests. Those in Stet are in the .tests file beside each module. Those in test/c need a C compiler, valgrind and Python, and are run by test/hosts.sh, which also compiles this page's code at `-O0` and `-O2`.
