// Tests README.md's way of building steps from a table.
#include "expect.h"
#include "fixtures.h"
#include "outcomes.h"
#include "packed_formula.h"

// test/hosts.sh takes this from README.md.
#define main run_the_example
#include "table.c"
#undef main

// The batch is one record.
static void expect_accepted(uint8_t *record, size_t size, packed_StepSlice steps) {
  expect_outcome(packed_check_posting((packed_Bytes){record, size}, size, steps), ACCEPTED, 0);
  expect_outcome(packed_post((packed_MutableBytes){record, size}, size, steps), ACCEPTED, 0);
}

static void test_each_field_gets_its_own_step(void) {
  uint8_t record[] = {0x10, 0x0C, 0x50, 0x0C};
  Adjustment table[] = {{{.offset = 0, .digits = 3}, "1"}, {{.offset = 2, .digits = 3}, "1"}};
  packed_Step steps[2];
  for (size_t i = 0; i < 2; i++) {
    packed_Field field = table[i].field;
    packed_TermSlice sum = packed_FORMULA(packed_field(field), packed_constant("1"), packed_ADD);
    steps[i] = (packed_Step){packed_copy_formula(sum), field, packed_Round_down};
  }
  expect_accepted(record, sizeof record, (packed_StepSlice){steps, 2});
  EXPECT(!memcmp(record, "\x10\x1C\x50\x1C", sizeof record));
  free_steps(steps, 2);

  // This time the loop is in a routine that has returned.
  memcpy(record, "\x10\x0C\x50\x0C", sizeof record);
  build_steps(steps, table, 2);
  expect_accepted(record, sizeof record, (packed_StepSlice){steps, 2});
  EXPECT(!memcmp(record, "\x10\x1C\x50\x1C", sizeof record));
  free_steps(steps, 2);
}

// A record here is a row of whole numbers of 3 digits.
static packed_Field field_at(int position) { return (packed_Field){.offset = 2 * position, .digits = 3}; }

// The table and its texts are wiped before the call, so the steps have to stand by themselves.
static void test_any_table_posts_what_its_rows_say(void) {
  enum { FIELDS = 8, MAX_ROWS = 50 };
  for (int trial = 0; trial < 200; trial++) {
    int numbers[FIELDS];
    uint8_t record[2 * FIELDS], expected[2 * FIELDS];
    for (int i = 0; i < FIELDS; i++) store(record, field_at(i), numbers[i] = rand() % 1000 - 500);

    size_t count = 1 + rand() % MAX_ROWS;
    static Adjustment table[MAX_ROWS];
    static char texts[MAX_ROWS][4];
    for (size_t row = 0; row < count; row++) {
      int chosen = rand() % FIELDS, amount = rand() % 19 - 9;
      snprintf(texts[row], sizeof *texts, "%d", amount);
      table[row] = (Adjustment){field_at(chosen), texts[row]};
      numbers[chosen] += amount;
    }
    for (int i = 0; i < FIELDS; i++) store(expected, field_at(i), numbers[i]);

    packed_Step steps[MAX_ROWS];
    build_steps(steps, table, count);
    memset(table, 0, sizeof table);
    memset(texts, '0', sizeof texts);
    expect_accepted(record, sizeof record, (packed_StepSlice){steps, count});
    EXPECT(!memcmp(record, expected, sizeof record));
    free_steps(steps, count);
  }
}

static void test_a_copy_has_every_constant(void) {
  char whole[] = "1000", rate[] = "-0.125", fee[] = "7";
  packed_Step step = {.destination = {.digits = 3}, .rounding = packed_Round_down};
  step.formula = packed_copy_formula(
    packed_FORMULA(packed_constant(whole), packed_constant(rate), packed_MULTIPLY, packed_constant(fee), packed_SUBTRACT));
  whole[0] = rate[0] = fee[0] = '9';
  uint8_t record[2] = {0};
  expect_accepted(record, sizeof record, (packed_StepSlice){&step, 1});
  EXPECT(!memcmp(record, "\x13\x2D", sizeof record));
  packed_free_formula(&step.formula);
}

// Then frees the copy.
static void expect_refused(packed_TermSlice copy, int reason) {
  uint8_t record[1] = {0};
  packed_Step step = {copy, {.digits = 1}, packed_Round_down};
  expect_outcome(packed_post((packed_MutableBytes){record, 1}, 1, (packed_StepSlice){&step, 1}), reason, 0);
  packed_free_formula(&copy);
}

static void test_a_copy_that_is_freed_or_failed_or_malformed_is_refused(void) {
  packed_TermSlice freed = packed_copy_formula(packed_FORMULA(packed_constant("1")));
  packed_free_formula(&freed);
  expect_refused(freed, packed_Reason_no_operation);

  // No machine has room for one of these, and the size of four overflows.
  packed_Term huge = packed_constant("1");
  huge.constant.size = SIZE_MAX / 4;
  expect_refused(packed_copy_formula(packed_FORMULA(huge)), packed_Reason_no_operation);
  expect_refused(packed_copy_formula(packed_FORMULA(huge, huge, huge, huge)), packed_Reason_no_operation);

  expect_refused(packed_copy_formula((packed_TermSlice){0}), packed_Reason_no_operation);
  expect_refused(packed_copy_formula(packed_FORMULA(packed_constant(NULL))), packed_Reason_bad_formula);
}

int main(void) {
  test_any_table_posts_what_its_rows_say();
  test_each_field_gets_its_own_step();
  test_a_copy_has_every_constant();
  test_a_copy_that_is_freed_or_failed_or_malformed_is_refused();
}
