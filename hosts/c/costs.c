// Tests how much time a call takes on fields of a million digits.
#include <stdio.h>
#include <stdlib.h>
#include <string.h>
#include <time.h>
#include "packed.h"

enum { SHORT = 1, LONG = 999999, FIELD_SIZE = LONG / 2 + 1, RECORD_SIZE = 3 * FIELD_SIZE };

// A few passes over the record take milliseconds. A pass for each word of it takes many seconds.
static const double max_seconds = 0.5;

typedef struct { int digits, scale; } Picture;

// Fills one of the record's three fields with sevens.
static packed_Field place(uint8_t *record, int slot, Picture picture) {
  packed_Field field = {.offset = slot * FIELD_SIZE, .digits = picture.digits, .scale = picture.scale};
  memset(record + field.offset, 0x77, field.digits / 2);
  record[field.offset + field.digits / 2] = 0x7C;
  return field;
}

// The result may overflow, since finding that out has to be cheap too.
static void expect_cheap(uint8_t kind, Picture left, Picture right, Picture result) {
  static uint8_t record[RECORD_SIZE];
  packed_Operands both = {place(record, 0, left), place(record, 1, right)};
  packed_Field destination = place(record, 2, result);
  packed_Operation operation = {.kind = kind};
  switch (kind) {
    case packed_Operation_add: operation.add = both; break;
    case packed_Operation_multiply: operation.multiply = both; break;
    case packed_Operation_divide: operation.divide = both; break;
    case packed_Operation_rescale: operation.rescale = both.left; break;
  }

  packed_MutableBytes batch = {record, RECORD_SIZE};
  clock_t start = clock();
  packed_NothingOrRefusal outcome = packed_apply(batch, RECORD_SIZE, &operation, &destination, packed_Round_half_even);
  double seconds = (double)(clock() - start) / CLOCKS_PER_SEC;
  bool was_worked_out = outcome.kind == packed_NothingOrRefusal_ok ||
                        (outcome.failed.kind == packed_Refusal_bad_records &&
                         outcome.failed.bad_records.data[0].problem.kind == packed_Problem_overflow);
  if (outcome.kind == packed_NothingOrRefusal_failed) packed_drop_Refusal(&outcome.failed);
  if (was_worked_out && seconds <= max_seconds) return;

  printf("operation %d of (%d, %d) and (%d, %d) into (%d, %d) %s after %.1f s\n", kind, left.digits, left.scale,
         right.digits, right.scale, result.digits, result.scale, was_worked_out ? "ended" : "gave up", seconds);
  exit(EXIT_FAILURE);
}

static void test_a_short_factor_is_cheap_when_places_are_added(void) {
  expect_cheap(packed_Operation_multiply, (Picture){SHORT, 0}, (Picture){LONG / 2, 0}, (Picture){LONG, LONG / 2});
}

static void test_a_short_divisor_is_cheap_when_places_are_dropped(void) {
  expect_cheap(packed_Operation_divide, (Picture){LONG, LONG / 2}, (Picture){SHORT, 0}, (Picture){LONG, 0});
}

int main(void) {
  test_a_short_factor_is_cheap_when_places_are_added();
  test_a_short_divisor_is_cheap_when_places_are_dropped();
}
