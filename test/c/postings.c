// Tests what only a C caller can see of a posting: its zeros, its memory, its stack and its threads.
#include <pthread.h>
#include <sys/mman.h>
#include <unistd.h>
#include "expect.h"
#include "outcomes.h"
#include "packed_formula.h"

#define STEPS(array) ((packed_StepSlice){array, sizeof array / sizeof *array})

enum { RECORD_SIZE = 3 };
static const packed_Field a = {.offset = 0, .digits = 1}, b = {.offset = 1, .digits = 1}, c = {.offset = 2, .digits = 1};

// Makes both calls on a record with a = 1 and b = 3, and returns the byte of c.
static uint8_t expect_posting(packed_StepSlice steps, int reason, int step) {
  uint8_t record[] = {0x1C, 0x3C, 0x0C};
  expect_outcome(packed_check_posting((packed_Bytes){record, RECORD_SIZE}, RECORD_SIZE, steps), reason, step);
  expect_outcome(packed_post((packed_MutableBytes){record, RECORD_SIZE}, RECORD_SIZE, steps), reason, step);
  EXPECT(reason == ACCEPTED || !memcmp(record, "\x1C\x3C\x0C", RECORD_SIZE));
  return record[c.offset];
}

// The formula comes after a step that's good.
static void expect_refused(packed_TermSlice formula, int reason) {
  packed_Step steps[] = {{packed_FORMULA(packed_field(a)), c, packed_Round_down}, {formula, c, packed_Round_down}};
  expect_posting(STEPS(steps), reason, 1);
}

static void expect_numbered_from_zero(const int *constants, size_t size) {
  for (size_t i = 0; i < size / sizeof *constants; i++) EXPECT(constants[i] == (int)i);
}

#define EXPECT_NUMBERED(...) expect_numbered_from_zero((int[]){__VA_ARGS__}, sizeof((int[]){__VA_ARGS__}))

// Callers keep these numbers in their settings and their logs.
static void test_the_constants_keep_their_numbers(void) {
  EXPECT_NUMBERED(packed_Operation_unset, packed_Operation_add, packed_Operation_multiply, packed_Operation_divide,
                  packed_Operation_rescale);
  EXPECT_NUMBERED(packed_Round_unset, packed_Round_up, packed_Round_down, packed_Round_ceiling, packed_Round_floor,
                  packed_Round_half_up, packed_Round_half_down, packed_Round_half_even);
  EXPECT_NUMBERED(packed_Problem_bad_digit, packed_Problem_bad_sign, packed_Problem_division_by_zero,
                  packed_Problem_overflow, packed_Problem_negative_result);
  EXPECT_NUMBERED(packed_Refusal_bad_records, packed_Refusal_bad_record_size, packed_Refusal_bad_operand,
                  packed_Refusal_bad_destination, packed_Refusal_no_operation, packed_Refusal_no_rounding);
  EXPECT_NUMBERED(packed_Reason_bad_records, packed_Reason_bad_record_size, packed_Reason_bad_operand,
                  packed_Reason_bad_destination, packed_Reason_no_operation, packed_Reason_no_rounding,
                  packed_Reason_bad_formula, packed_Reason_bad_total, packed_Reason_total_failed,
                  packed_Reason_partly_overwritten);
}

static void test_zeroed_steps_are_refused_one_setting_at_a_time(void) {
  expect_posting((packed_StepSlice){0}, packed_Reason_no_operation, 0);
  packed_Term terms[3] = {0};
  packed_Step steps[2] = {{packed_FORMULA(packed_field(a)), c, packed_Round_down}};
  expect_posting(STEPS(steps), packed_Reason_no_operation, 1);
  steps[1].formula = (packed_TermSlice){terms, 3};
  expect_posting(STEPS(steps), packed_Reason_bad_formula, 1);
  terms[0].kind = terms[1].kind = packed_Term_field;
  expect_posting(STEPS(steps), packed_Reason_bad_formula, 1);
  terms[2] = packed_SUBTRACT;
  expect_posting(STEPS(steps), packed_Reason_no_rounding, 1);
  steps[1].rounding = packed_Round_down;
  expect_posting(STEPS(steps), packed_Reason_bad_operand, 1);
  terms[0].field = c;
  terms[1].field = b;
  expect_posting(STEPS(steps), packed_Reason_bad_destination, 1);
  steps[1].destination = c;
  EXPECT(expect_posting(STEPS(steps), ACCEPTED, 0) == 0x2D);
}

// The last is 365 in EBCDIC, which isn't UTF-8.
static void test_a_missing_or_garbled_constant_is_an_ordinary_refusal(void) {
  expect_refused(packed_FORMULA({.kind = packed_Term_constant}), packed_Reason_bad_formula);
  expect_refused(packed_FORMULA(packed_constant(NULL)), packed_Reason_bad_formula);
  expect_refused(packed_FORMULA(packed_constant("\xF3\xF6\xF5")), packed_Reason_bad_formula);
}

// Posts 8 - (a - (a - ...)), or ((206 - a) - a) - ..., which are both 7 with 200 operands.
static uint8_t post_nested(size_t operands, bool leans_right, int reason) {
  size_t size = 2 * operands - 1;
  packed_Term *terms = malloc(size * sizeof *terms);
  EXPECT(terms);
  for (size_t i = 0; i < size; i++) {
    bool is_operand = leans_right ? i < operands : i == 0 || i % 2;
    terms[i] = is_operand ? packed_field(a) : packed_SUBTRACT;
  }
  terms[0] = packed_constant(leans_right ? "8" : "206");
  packed_Step steps[] = {{{terms, size}, c, packed_Round_down}};
  uint8_t result = expect_posting(STEPS(steps), reason, 0);
  free(terms);
  return result;
}

static void *post_deep_formulas(void *unused) {
  for (int leans_right = 0; leans_right <= 1; leans_right++) {
    for (int i = 0; i < 100; i++) EXPECT(post_nested(200, leans_right, ACCEPTED) == 0x7C);
    post_nested(packed_max_operands + 1, leans_right, packed_Reason_bad_formula);
    post_nested(1000000, leans_right, packed_Reason_bad_formula);
  }
  return unused;
}

static void test_threads_with_small_stacks_can_post_any_formula(void) {
  enum { THREADS = 4 };
  pthread_t threads[THREADS];
  pthread_attr_t small;
  EXPECT(pthread_attr_init(&small) == 0 && pthread_attr_setstacksize(&small, 128 * 1024) == 0);
  for (int i = 0; i < THREADS; i++) EXPECT(pthread_create(&threads[i], &small, post_deep_formulas, NULL) == 0);
  for (int i = 0; i < THREADS; i++) pthread_join(threads[i], NULL);
}

// Each record has a read-only page between its two destinations, so a store there crashes the test.
// Then the whole batch is read-only, for a dry run and for a posting whose last step fails.
static void test_only_the_destinations_of_a_good_posting_are_stored_to(void) {
  size_t page = sysconf(_SC_PAGESIZE), record_size = 3 * page, size = 4 * record_size;
  uint8_t *records = mmap(NULL, size, PROT_READ | PROT_WRITE, MAP_PRIVATE | MAP_ANONYMOUS, -1, 0);
  EXPECT(records != MAP_FAILED);
  for (size_t at = 0; at < size; at += record_size) EXPECT(mprotect(records + at + page, page, PROT_READ) == 0);
  packed_Field first = {.offset = page - 1, .digits = 1}, second = {.offset = 2 * page, .digits = 1};
  packed_Step steps[] = {
    {packed_FORMULA(packed_constant("-7")), first, packed_Round_down},
    {packed_FORMULA(packed_field(first)), second, packed_Round_down},
  };
  packed_MutableBytes batch = {records, size};
  expect_outcome(packed_post(batch, record_size, STEPS(steps)), ACCEPTED, 0);
  for (size_t at = 0; at < size; at += record_size) {
    EXPECT(records[at + first.offset] == 0x7D && records[at + second.offset] == 0x7D);
  }

  EXPECT(mprotect(records, size, PROT_READ) == 0);
  expect_outcome(packed_check_posting((packed_Bytes){records, size}, record_size, STEPS(steps)), ACCEPTED, 0);
  steps[1].destination.signedness = packed_Signedness_unsigned;
  expect_outcome(packed_post(batch, record_size, STEPS(steps)), packed_Reason_bad_records, 0);
  munmap(records, size);
}

static void test_an_unknown_term_or_one_inside_the_batch_stops_the_call(void) {
  static uint8_t record[] = {'1', '1', '1'};
  packed_MutableBytes batch = {record, RECORD_SIZE};
  packed_Step unknown[] = {{packed_FORMULA({.kind = packed_Term_divide + 1}), a, packed_Round_down}};
  packed_Step inside[] = {{packed_FORMULA({.kind = packed_Term_constant, .constant = {record, 1}}), a, packed_Round_down}};
  EXPECT(packed_TRY(NULL, packed_post(batch, RECORD_SIZE, STEPS(unknown))) == packed_PANICKED);
  EXPECT(packed_TRY(NULL, packed_post(batch, RECORD_SIZE, STEPS(inside))) == packed_PANICKED);
  EXPECT(!memcmp(record, "111", RECORD_SIZE));
}

int main(void) {
  test_the_constants_keep_their_numbers();
  test_zeroed_steps_are_refused_one_setting_at_a_time();
  test_a_missing_or_garbled_constant_is_an_ordinary_refusal();
  test_threads_with_small_stacks_can_post_any_formula();
  test_only_the_destinations_of_a_good_posting_are_stored_to();
  test_an_unknown_term_or_one_inside_the_batch_stops_the_call();
}
