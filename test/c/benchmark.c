// Times each operation on batches of 64-byte records, for several lengths of field and of number.
// Usage: benchmark [RECORDS]
#include <stdio.h>
#include <stdlib.h>
#include <time.h>
#include "packed.h"

enum { RECORD_SIZE = 64, ROUNDS = 5 };

static void fill_field(uint8_t *record, packed_Field field, int digits) {
  uint8_t *last = record + field.offset + field.digits / 2;
  *last = rand() % 2 ? 0xC : 0xD;
  for (int place = 1; place <= digits; place++) {
    int digit = place == digits ? 1 + rand() % 9 : rand() % 10;
    last[-(place / 2)] |= place % 2 ? digit << 4 : digit;
  }
}

static double seconds(void) {
  struct timespec now;
  clock_gettime(CLOCK_MONOTONIC, &now);
  return now.tv_sec + now.tv_nsec / 1e9;
}

// Returns the nanoseconds for each record, in the best round.
static double time_job(packed_MutableBytes batch, packed_Operation operation, packed_Field destination) {
  double best = 1e9;
  for (int round = 0; round < ROUNDS; round++) {
    double start = seconds();
    packed_NothingOrRefusal outcome = packed_apply(batch, RECORD_SIZE, &operation, &destination, packed_Round_half_even);
    double taken = seconds() - start;
    if (outcome.kind != packed_NothingOrRefusal_ok) exit(EXIT_FAILURE);
    if (taken < best) best = taken;
  }
  return best * 1e9 / (batch.size / RECORD_SIZE);
}

// The left operand is an amount with 2 decimal places, and the right is a rate from 1 to 10.
static void time_operations(size_t count, int width, int left_digits, int right_digits) {
  packed_Field left = {.offset = 0, .digits = width, .scale = 2};
  packed_Field right = {.offset = 20, .digits = right_digits, .scale = right_digits - 1};
  packed_Field result = {.offset = 40, .digits = width, .scale = 2};
  packed_Field whole = {.offset = 40, .digits = width, .scale = 0};
  packed_MutableBytes batch = {calloc(count, RECORD_SIZE), count * RECORD_SIZE};
  if (!batch.data) exit(EXIT_FAILURE);
  for (size_t i = 0; i < count; i++) {
    fill_field(batch.data + i * RECORD_SIZE, left, left_digits);
    fill_field(batch.data + i * RECORD_SIZE, right, right_digits);
  }

  packed_Operands both = {left, right};
  printf("%5d %5d %5d", width, left_digits, right_digits);
  printf("%9.1f", time_job(batch, (packed_Operation){.kind = packed_Operation_add, .add = both}, result));
  printf("%9.1f", time_job(batch, (packed_Operation){.kind = packed_Operation_multiply, .multiply = both}, result));
  printf("%9.1f", time_job(batch, (packed_Operation){.kind = packed_Operation_divide, .divide = both}, result));
  printf("%9.1f\n", time_job(batch, (packed_Operation){.kind = packed_Operation_rescale, .rescale = left}, whole));
  free(batch.data);
}

int main(int argc, char **argv) {
  size_t count = argc > 1 ? strtoul(argv[1], NULL, 10) : 1000000;
  puts("field  left right      add multiply   divide  rescale   (digits, and then ns a record)");
  time_operations(count, 11, 9, 5);
  time_operations(count, 31, 12, 7);
  time_operations(count, 31, 25, 9);
  time_operations(count, 31, 30, 31);
}
