// Tests calls that leave something out, which C fills with zero.
#include <string.h>
#include <sys/mman.h>
#include "expect.h"
#include "outcomes.h"
#include "packed.h"

typedef struct {
  int64_t record_size;
  packed_Operation operation;
  packed_Field destination;
  packed_Round rounding;
} Settings;

#define BATCH(...) ((packed_MutableBytes){(uint8_t[]){__VA_ARGS__}, sizeof((uint8_t[]){__VA_ARGS__})})

enum { MAX_BATCH_SIZE = 64 };

// Most records here are three fields of one digit.
static const packed_Field left = {.offset = 0, .digits = 1};
static const packed_Field right = {.offset = 1, .digits = 1};
static const packed_Field result = {.offset = 2, .digits = 1};

static packed_NothingOrRefusal check(Settings job, packed_MutableBytes batch) {
  packed_Bytes view = {batch.data, batch.size};
  return packed_check(view, job.record_size, &job.operation, &job.destination, job.rounding);
}

static packed_NothingOrRefusal apply(Settings job, packed_MutableBytes batch) {
  return packed_apply(batch, job.record_size, &job.operation, &job.destination, job.rounding);
}

// Applies a job, and expects that a dry run agrees and that a refusal changes nothing.
static int run(Settings job, packed_MutableBytes batch) {
  uint8_t before[MAX_BATCH_SIZE];
  EXPECT(batch.size <= sizeof before);
  memcpy(before, batch.data, batch.size);
  int verdict = verdict_of(check(job, batch));
  EXPECT(verdict_of(apply(job, batch)) == verdict);
  EXPECT(verdict == ACCEPTED || !memcmp(batch.data, before, batch.size));
  return verdict;
}

static void test_an_operation_needs_its_kind(void) {
  packed_MutableBytes batch = BATCH(0x6C, 0x2C, 0x0C);
  Settings job = {3, {.divide = {left, right}}, result, packed_Round_half_even};
  EXPECT(run(job, batch) == packed_Refusal_no_operation);
  job.operation.kind = packed_Operation_divide;
  EXPECT(run(job, batch) == ACCEPTED && !memcmp(batch.data, "\x6C\x2C\x3C", 3));
  job.operation.kind = packed_Operation_add;
  EXPECT(run(job, batch) == ACCEPTED && !memcmp(batch.data, "\x6C\x2C\x8C", 3));
}

static void test_a_job_needs_its_rule(void) {
  packed_MutableBytes batch = BATCH(0x01, 0x00, 0x1C, 0x00, 0x00);
  Settings job = {
    .record_size = 5,
    .operation = {.kind = packed_Operation_rescale, .rescale = {.offset = 0, .digits = 5, .scale = 3}},
    .destination = {.offset = 3, .digits = 3, .scale = 2},
  };
  EXPECT(run(job, batch) == packed_Refusal_no_rounding);
  job.rounding = packed_Round_up;
  EXPECT(run(job, batch) == ACCEPTED && !memcmp(batch.data, "\x01\x00\x1C\x10\x1C", 5));
  job.rounding = packed_Round_half_even;
  EXPECT(run(job, batch) == ACCEPTED && !memcmp(batch.data, "\x01\x00\x1C\x10\x0C", 5));
}

static void test_an_exact_answer_needs_a_rule_too(void) {
  Settings job = {3, {.kind = packed_Operation_add, .add = {left, right}}, result, 0};
  EXPECT(run(job, BATCH(0x6C, 0x2C, 0x0C)) == packed_Refusal_no_rounding);
}

static void test_an_empty_batch_needs_both(void) {
  packed_MutableBytes empty = {(uint8_t[1]){0}, 0};
  packed_Operation no_kind = {.add = {left, right}}, sum = {.kind = packed_Operation_add, .add = {left, right}};
  EXPECT(run((Settings){3, no_kind, result, packed_Round_down}, empty) == packed_Refusal_no_operation);
  EXPECT(run((Settings){3, sum, result, 0}, empty) == packed_Refusal_no_rounding);
  EXPECT(run((Settings){3, sum, result, packed_Round_down}, empty) == ACCEPTED);
}

static void test_zeroed_settings_are_refused_one_at_a_time(void) {
  packed_MutableBytes batch = BATCH(0x6C, 0x2C, 0x0C);
  Settings job = {0};
  EXPECT(run(job, batch) == packed_Refusal_no_operation);
  job.operation.kind = packed_Operation_add;
  EXPECT(run(job, batch) == packed_Refusal_no_rounding);
  job.rounding = packed_Round_down;
  EXPECT(run(job, batch) == packed_Refusal_bad_record_size);
  job.record_size = 3;
  EXPECT(run(job, batch) == packed_Refusal_bad_operand);
}

static void test_a_missing_rule_comes_before_a_bad_record(void) {
  packed_MutableBytes batch = BATCH(0xAC, 0x2C, 0x0C);
  Settings job = {3, {.kind = packed_Operation_divide, .divide = {left, right}}, result, 0};
  EXPECT(run(job, batch) == packed_Refusal_no_rounding);
  job.rounding = packed_Round_down;
  EXPECT(run(job, batch) == packed_Refusal_bad_records);

  packed_NothingOrRefusal outcomes[] = {check(job, batch), apply(job, batch)};
  for (int i = 0; i < 2; i++) {
    packed_FailureList list = outcomes[i].failed.bad_records;
    EXPECT(list.size == 1 && list.data[0].record == 0);
    EXPECT(list.data[0].problem.kind == packed_Problem_bad_digit && list.data[0].problem.bad_digit == 0);
    packed_drop_Refusal(&outcomes[i].failed);
  }
}

// The fields' signedness is left as zero, which is signed.
static void test_each_named_rule_rounds_its_own_way(void) {
  static const struct { packed_Round rule; uint8_t wholes[5]; } cases[] = {
    {packed_Round_up, {0x3C, 0x3D, 0x4C, 0x3C, 0x3C}},
    {packed_Round_down, {0x2C, 0x2D, 0x3C, 0x2C, 0x2C}},
    {packed_Round_ceiling, {0x3C, 0x2D, 0x4C, 0x3C, 0x3C}},
    {packed_Round_floor, {0x2C, 0x3D, 0x3C, 0x2C, 0x2C}},
    {packed_Round_half_up, {0x3C, 0x3D, 0x4C, 0x2C, 0x3C}},
    {packed_Round_half_down, {0x2C, 0x2D, 0x3C, 0x2C, 0x3C}},
    {packed_Round_half_even, {0x2C, 0x2D, 0x4C, 0x2C, 0x3C}},
  };
  packed_Operation tenths = {.kind = packed_Operation_rescale, .rescale = {.digits = 2, .scale = 1}};
  for (size_t i = 0; i < sizeof cases / sizeof *cases; i++) {
    // 2.5, -2.5, 3.5, 2.1 and 2.6
    uint8_t records[5][3] = {{0x02, 0x5C}, {0x02, 0x5D}, {0x03, 0x5C}, {0x02, 0x1C}, {0x02, 0x6C}};
    packed_MutableBytes batch = {(uint8_t *)records, sizeof records};
    EXPECT(run((Settings){3, tenths, result, cases[i].rule}, batch) == ACCEPTED);
    for (int record = 0; record < 5; record++) EXPECT(records[record][2] == cases[i].wholes[record]);
  }
}

// The batch is unreadable, so a load or a store crashes the test.
static void test_no_record_is_read_without_both(void) {
  size_t size = 3000;
  packed_MutableBytes batch = {mmap(NULL, size, PROT_NONE, MAP_PRIVATE | MAP_ANONYMOUS, -1, 0), size};
  EXPECT(batch.data != MAP_FAILED);
  Settings no_kind = {3, {.add = {left, right}}, result, packed_Round_down};
  Settings no_rule = {3, {.kind = packed_Operation_add, .add = {left, right}}, result, 0};
  EXPECT(verdict_of(check(no_kind, batch)) == packed_Refusal_no_operation);
  EXPECT(verdict_of(apply(no_kind, batch)) == packed_Refusal_no_operation);
  EXPECT(verdict_of(check(no_rule, batch)) == packed_Refusal_no_rounding);
  EXPECT(verdict_of(apply(no_rule, batch)) == packed_Refusal_no_rounding);
  munmap(batch.data, size);
}

// An unknown kind or rule stops the call even if the other is zero.
static void test_only_a_value_past_the_constants_stops_the_call(void) {
  for (volatile int pair = 0; pair < 256 * 256; pair++) {
    Settings job = {3, {.kind = pair / 256, .add = {left, right}}, result, pair % 256};
    packed_MutableBytes batch = BATCH(0x4C, 0x2C, 0x0C);
    if (job.operation.kind <= packed_Operation_rescale && job.rounding <= packed_Round_half_even) {
      EXPECT((run(job, batch) == ACCEPTED) == (job.operation.kind != 0 && job.rounding != 0));
    } else {
      EXPECT(packed_TRY(NULL, check(job, batch)) == packed_PANICKED);
      EXPECT(packed_TRY(NULL, apply(job, batch)) == packed_PANICKED && !memcmp(batch.data, "\x4C\x2C\x0C", 3));
    }
  }
}

static void test_an_operation_with_no_kind_may_hold_anything(void) {
  Settings job = {.record_size = 3, .destination = result, .rounding = packed_Round_down};
  memset(&job.operation.add, 0xFF, sizeof job.operation.add);
  EXPECT(run(job, BATCH(0x6C, 0x2C, 0x0C)) == packed_Refusal_no_operation);
}

// Each thing that a call can leave as zero, in the order of their refusals.
enum { KIND = 1, RULE = 2, RECORD_SIZE = 4, OPERANDS = 8, DESTINATION = 16, EVERYTHING = 31 };

static Settings leave_out(int parts, Settings job) {
  if (parts & KIND) job.operation.kind = 0;
  if (parts & RULE) job.rounding = 0;
  if (parts & RECORD_SIZE) job.record_size = 0;
  if (parts & OPERANDS) job.operation.add = (packed_Operands){0};
  if (parts & DESTINATION) job.destination = (packed_Field){0};
  return job;
}

static int refusal_for(int parts) {
  if (parts & KIND) return packed_Refusal_no_operation;
  if (parts & RULE) return packed_Refusal_no_rounding;
  if (parts & RECORD_SIZE) return packed_Refusal_bad_record_size;
  if (parts & OPERANDS) return packed_Refusal_bad_operand;
  return packed_Refusal_bad_destination;
}

static void test_whatever_is_left_out_is_refused(void) {
  packed_MutableBytes exact = BATCH(0x4C, 0x2C, 0x0C), inexact = BATCH(0x7C, 0x3D, 0x0C, 0x1C, 0x8C, 0x0C);
  packed_MutableBytes bad = BATCH(0xAC, 0x2C, 0x0C), empty = {exact.data, 0};
  for (uint8_t kind = packed_Operation_add; kind <= packed_Operation_rescale; kind++) {
    for (packed_Round rule = packed_Round_up; rule <= packed_Round_half_even; rule++) {
      Settings whole = {3, {.kind = kind, .add = {left, right}}, result, rule};  // The cases share a union.
      for (int parts = 1; parts <= EVERYTHING; parts++) {
        Settings job = leave_out(parts, whole);
        int refusal = refusal_for(parts);
        EXPECT(run(job, exact) == refusal && run(job, inexact) == refusal);
        EXPECT(run(job, bad) == refusal && run(job, empty) == refusal);
      }
      EXPECT(run(whole, BATCH(0x4C, 0x2C, 0x0C)) == ACCEPTED && run(whole, empty) == ACCEPTED);
      EXPECT(run(whole, bad) == packed_Refusal_bad_records);
    }
  }
}

int main(void) {
  test_an_operation_needs_its_kind();
  test_a_job_needs_its_rule();
  test_an_exact_answer_needs_a_rule_too();
  test_an_empty_batch_needs_both();
  test_zeroed_settings_are_refused_one_at_a_time();
  test_a_missing_rule_comes_before_a_bad_record();
  test_each_named_rule_rounds_its_own_way();
  test_no_record_is_read_without_both();
  test_only_a_value_past_the_constants_stops_the_call();
  test_an_operation_with_no_kind_may_hold_anything();
  test_whatever_is_left_out_is_refused();
}
