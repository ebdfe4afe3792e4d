// Tests how much time and memory a single operation takes on fields of a million digits.
#include <stdio.h>
#include <stdlib.h>
#include <string.h>
#include <time.h>
#include "packed.h"

enum { SHORT = 1, LONG = 999999, FIELD_SIZE = LONG / 2 + 1, RECORD_SIZE = 3 * FIELD_SIZE };

// A few passes over the record take milliseconds. A pass for each word of it takes many seconds.
static const double max_seconds = 0.5;
static const size_t max_bytes = 16 * RECORD_SIZE;

typedef struct { int digits, scale; } Picture;

// Fills one of the record's three fields with sevens.
static packed_Field place(uint8_t *record, int slot, Picture picture) {
  packed_Field field = {.offset = slot * FIELD_SIZE, .digits = picture.digits, .scale = picture.scale};
  memset(record + field.offset, 0x77, field.digits / 2);
  record[field.offset + field.digits / 2] = 0x7C;
  return field;
}

// The result may overflow, since finding that out has to be cheap too.
static bool works_out(packed_MutableBytes batch, const packed_Operation *operation, const packed_Field *destination) {
  packed_NothingOrRefusal outcome = packed_apply(batch, RECORD_SIZE, operation, destination, packed_Round_half_even);
  if (outcome.kind == packed_NothingOrRefusal_ok) return true;

  bool overflows = outcome.failed.kind == packed_Refusal_bad_records &&
                   outcome.failed.bad_records.data[0].problem.kind == packed_Problem_overflow;
  packed_drop_Refusal(&outcome.failed);
  return overflows;
}

static void expect_cheap(uint8_t kind, Picture left, Picture right, Picture result) {
  static uint8_t record[RECORD_SIZE];
  packed_Operands both = {place(record, 0, left), place(record, 1, right)};
  packed_Field destination = place(record, 2, result);
  packed_Operation operation = {.kind = kind};
  switch (kind) {
    case packed_Operation_add: operation.add = both; break;
    case packed_Operation_multiply: operation.multiply = both; break;
    case packed_Operation_divide: operation.divide = both; break;
    case packed_Operation_rescale: operation.rescale = both.left; break;
  }

  packed_MutableBytes batch = {record, RECORD_SIZE};
  packed_Heap heap = {.limit = max_bytes};
  volatile bool was_worked_out = false;
  clock_t start = clock();
  packed_TRY(&heap, was_worked_out = works_out(batch, &operation, &destination));
  double seconds = (double)(clock() - start) / CLOCKS_PER_SEC;
  packed_free_heap(&heap);
  if (was_worked_out && seconds <= max_seconds) return;

  printf("operation %d of (%d, %d) and (%d, %d) into (%d, %d) %s after %.1f s\n", kind, left.digits, left.scale,
         right.digits, right.scale, result.digits, result.scale, was_worked_out ? "ended" : "gave up", seconds);
  exit(EXIT_FAILURE);
}

static void test_a_short_factor_is_cheap_when_places_are_added(void) {
  expect_cheap(packed_Operation_multiply, (Picture){SHORT, 0}, (Picture){LONG / 2, 0}, (Picture){LONG, LONG / 2});
}

static void test_a_short_divisor_is_cheap_when_places_are_dropped(void) {
  expect_cheap(packed_Operation_divide, (Picture){LONG, LONG / 2}, (Picture){SHORT, 0}, (Picture){LONG, 0});
}

// Only a product of two long numbers, or a long quotient by a long divisor, needs more than a few
// passes. The gaps here are inside the long fields, as wide as they are, and far beyond them.
static void test_no_scale_makes_a_cheap_job_costly(void) {
  static const struct { uint8_t kind; int left, right, result; } jobs[] = {
    {packed_Operation_add, LONG, LONG, LONG},       {packed_Operation_rescale, LONG, SHORT, LONG},
    {packed_Operation_multiply, SHORT, LONG, LONG}, {packed_Operation_multiply, LONG, SHORT, LONG},
    {packed_Operation_divide, LONG, SHORT, LONG},   {packed_Operation_divide, SHORT, LONG, SHORT},
  };
  static const int scales[] = {0, LONG / 2, LONG, INT32_MAX, INT32_MIN};
  enum { SCALES = sizeof scales / sizeof *scales };
  for (size_t i = 0; i < sizeof jobs / sizeof *jobs; i++) {
    for (int choice = 0; choice < SCALES * SCALES * SCALES; choice++) {
      Picture left = {jobs[i].left, scales[choice % SCALES]};
      Picture right = {jobs[i].right, scales[choice / SCALES % SCALES]};
      Picture result = {jobs[i].result, scales[choice / SCALES / SCALES]};
      expect_cheap(jobs[i].kind, left, right, result);
    }
  }
}

int main(void) {
  test_a_short_factor_is_cheap_when_places_are_added();
  test_a_short_divisor_is_cheap_when_places_are_dropped();
  test_no_scale_makes_a_cheap_job_costly();
}
