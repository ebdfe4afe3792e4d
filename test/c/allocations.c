// Tests each block that a call allocates. It replaces the allocator of the whole library, since a
// heap's own allocator isn't asked for every small block.
#include <stdlib.h>
#include <string.h>
#include "expect.h"
#include "packed_formula.h"

enum { UNLIMITED = -1 };
static int blocks_left = UNLIMITED, blocks_held;

static bool may_allocate(void) {
  if (blocks_left == 0) return false;
  if (blocks_left != UNLIMITED) blocks_left--;
  return true;
}

static void *hold(void *block) {
  blocks_held += block != NULL;
  return block;
}

static void release(void *block) {
  blocks_held -= block != NULL;
  free(block);
}

static void *allocate(size_t size) { return may_allocate() ? hold(malloc(size)) : NULL; }
static void *allocate_zeros(size_t size) { return may_allocate() ? hold(calloc(1, size)) : NULL; }
static void *resize(void *block, size_t size) { return may_allocate() ? realloc(block, size) : NULL; }

static const packed_Allocator rationed = {allocate, allocate_zeros, resize, release};

// Each record is one field, which is both of the operands and the destination.
enum { COUNT = 100, MAX_DIGITS = 70 };
static uint8_t records[COUNT * (MAX_DIGITS / 2 + 1)], before[sizeof records];

static void fill_with_threes(int digits) {
  size_t size = digits / 2 + 1;
  memset(records, 0, sizeof records);
  for (size_t i = 1; i <= COUNT; i++) records[i * size - 1] = 0x3F;
  memcpy(before, records, sizeof records);
}

// Every operation changes every record, if only its sign from F to C.
static packed_NothingOrRefusal apply(uint8_t kind, int digits) {
  size_t size = digits / 2 + 1;
  packed_Field field = {.digits = digits};
  packed_Operation operation = {.kind = kind, .add = {field, field}};  // The cases share a union.
  return packed_apply((packed_MutableBytes){records, COUNT * size}, size, &operation, &field, packed_Round_down);
}

// The second step needs more room than the first, so it allocates after that has its result.
static packed_NothingOrPostingRefusal post(void) {
  packed_Field field = {.digits = MAX_DIGITS};
  packed_Term amount = packed_field(field);
  packed_Step steps[] = {
    {packed_FORMULA(amount, packed_constant("123456789012345678901234567890.5"), packed_ADD), field, packed_Round_down},
    {packed_FORMULA(amount, amount, amount, packed_MULTIPLY, packed_MULTIPLY, amount, packed_DIVIDE), field,
     packed_Round_down},
  };
  return packed_post((packed_MutableBytes){records, sizeof records}, MAX_DIGITS / 2 + 1, (packed_StepSlice){steps, 2});
}

// It starts as zero, and has room for any sum of the records.
static uint8_t trailer[MAX_DIGITS], zero_trailer[MAX_DIGITS] = {[MAX_DIGITS - 1] = 0x0F};

static packed_NothingOrPostingRefusal post_with_total(bool is_dry_run) {
  packed_Field field = {.digits = MAX_DIGITS};
  packed_Step step = {packed_FORMULA(packed_constant("-123456789012345678901234567890")), field, packed_Round_down};
  packed_StepSlice steps = {&step, 1};
  packed_Total total = {.field = {.digits = 2 * sizeof trailer - 1}};
  packed_MutableBytes buffer = {trailer, sizeof trailer};
  size_t size = MAX_DIGITS / 2 + 1;
  return is_dry_run ? packed_check_posting_with_total((packed_Bytes){records, sizeof records}, size, steps, &total, buffer)
                    : packed_post_with_total((packed_MutableBytes){records, sizeof records}, size, steps, &total, buffer);
}

// One of the three calls above, with its arguments.
typedef struct {
  enum { APPLY, POST, POST_WITH_TOTAL } name;
  int digits;
  uint8_t kind;
  bool is_dry_run;
} Call;

static packed_TryStatus call_with_blocks(int blocks, Call call) {
  blocks_left = blocks;
  packed_TryStatus status = packed_TRY(NULL, call.name == APPLY  ? (void)apply(call.kind, call.digits)
                                             : call.name == POST ? (void)post()
                                                                 : (void)post_with_total(call.is_dry_run));
  blocks_left = UNLIMITED;
  return status;
}

// Makes the call on a new batch and trailer, with one more block each time, until it returns. Until then it must
// change nothing. It has to get by on fewer blocks than there are records.
static void fail_each_allocation(Call call) {
  fill_with_threes(call.digits);
  memcpy(trailer, zero_trailer, sizeof trailer);
  for (int blocks = 0;; blocks++) {
    packed_TryStatus status = call_with_blocks(blocks, call);
    if (status == packed_RETURNED) return;
    EXPECT(status == packed_OUT_OF_MEMORY && blocks < COUNT);
    EXPECT(!memcmp(records, before, sizeof records) && !memcmp(trailer, zero_trailer, sizeof trailer));
  }
}

static void test_no_failed_allocation_changes_the_batch(void) {
  for (uint8_t kind = packed_Operation_add; kind <= packed_Operation_rescale; kind++) {
    for (int digits = 1; digits <= MAX_DIGITS; digits++) {
      fail_each_allocation((Call){.name = APPLY, .digits = digits, .kind = kind});
      EXPECT(memcmp(records, before, sizeof records));
    }
  }
}

static void test_a_plain_call_leaks_nothing(void) {
  for (uint8_t kind = packed_Operation_add; kind <= packed_Operation_rescale; kind++) {
    int held_before = blocks_held;
    fill_with_threes(MAX_DIGITS);
    EXPECT(apply(kind, MAX_DIGITS).kind == packed_NothingOrRefusal_ok && blocks_held == held_before);

    records[sizeof records - 1] = 0xFF;
    packed_NothingOrRefusal outcome = apply(kind, MAX_DIGITS);
    EXPECT(outcome.kind == packed_NothingOrRefusal_failed && blocks_held > held_before);
    packed_Text why = packed_describe(&outcome.failed.bad_records.data[0].problem);
    packed_drop_Text(&why);
    packed_drop_Refusal(&outcome.failed);
    EXPECT(blocks_held == held_before);
  }
}

// This is what README.md tells a caller of packed_TRY to do.
static void test_a_heap_keeps_its_refusal_until_it_is_freed(void) {
  static packed_NothingOrRefusal outcome;
  int held_before = blocks_held;
  memset(records, 0xFF, sizeof records);
  packed_Heap heap = {0};
  EXPECT(packed_TRY(&heap, outcome = apply(packed_Operation_add, MAX_DIGITS)) == packed_RETURNED);
  EXPECT(outcome.kind == packed_NothingOrRefusal_failed && outcome.failed.bad_records.size == COUNT);
  for (int i = 0; i < COUNT; i++) EXPECT(outcome.failed.bad_records.data[i].record == i);
  packed_free_heap(&heap);
  EXPECT(blocks_held == held_before);
}

static void test_no_failed_allocation_leaves_half_a_posting(void) {
  fail_each_allocation((Call){.name = POST, .digits = MAX_DIGITS});
  EXPECT(memcmp(records, before, sizeof records));
}

static void test_a_posting_leaks_nothing(void) {
  int held_before = blocks_held;
  fill_with_threes(MAX_DIGITS);
  EXPECT(post().kind == packed_NothingOrPostingRefusal_ok && blocks_held == held_before);

  packed_NothingOrPostingRefusal overflowed = post();
  EXPECT(overflowed.kind == packed_NothingOrPostingRefusal_failed && blocks_held > held_before);
  packed_drop_PostingRefusal(&overflowed.failed);
  EXPECT(blocks_held == held_before);
}

static void test_no_failed_allocation_parts_a_total_from_its_batch(bool is_dry_run) {
  fail_each_allocation((Call){.name = POST_WITH_TOTAL, .digits = MAX_DIGITS, .is_dry_run = is_dry_run});
  EXPECT(!memcmp(records, before, sizeof records) == is_dry_run && memcmp(trailer, zero_trailer, sizeof trailer));
}

static void test_a_total_leaks_nothing(bool is_dry_run) {
  int held_before = blocks_held;
  memcpy(trailer, zero_trailer, sizeof trailer);
  EXPECT(post_with_total(is_dry_run).kind == packed_NothingOrPostingRefusal_ok && blocks_held == held_before);

  trailer[0] = 0xFF;
  EXPECT(post_with_total(is_dry_run).failed.reason.kind == packed_Reason_total_failed && blocks_held == held_before);
}

int main(void) {
  packed_use_allocator(&rationed);
  test_no_failed_allocation_changes_the_batch();
  test_a_plain_call_leaks_nothing();
  test_a_heap_keeps_its_refusal_until_it_is_freed();
  test_no_failed_allocation_leaves_half_a_posting();
  test_a_posting_leaks_nothing();
  for (int is_dry_run = 0; is_dry_run <= 1; is_dry_run++) {
    test_no_failed_allocation_parts_a_total_from_its_batch(is_dry_run);
    test_a_total_leaks_nothing(is_dry_run);
  }
}
