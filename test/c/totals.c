// Tests what only a C caller can see of a control total: its zeros, and the memory around it.
#include <sys/mman.h>
#include <unistd.h>
#include "expect.h"
#include "outcomes.h"
#include "packed_formula.h"

// Each record is one digit, which the only step sets to 7.
static const packed_Term seven = {.kind = packed_Term_constant, .constant = {(const uint8_t *)"7", 1}};
static const packed_Step step = {{&seven, 1}, {.digits = 1}, packed_Round_down};

static packed_NothingOrPostingRefusal post(uint8_t *records, size_t count, packed_Total total, packed_MutableBytes buffer) {
  return packed_post_with_total((packed_MutableBytes){records, count}, 1, (packed_StepSlice){&step, 1}, &total, buffer);
}

static packed_NothingOrPostingRefusal check(uint8_t *records, size_t count, packed_Total total, packed_MutableBytes buffer) {
  return packed_check_posting_with_total((packed_Bytes){records, count}, 1, (packed_StepSlice){&step, 1}, &total, buffer);
}

static void test_a_zeroed_total_is_refused_one_setting_at_a_time(void) {
  uint8_t record[1] = {0}, bytes[2] = {0};
  packed_MutableBytes buffer = {bytes, 2};
  packed_Total total = {0};
  expect_outcome(post(record, 1, total, buffer), packed_Reason_bad_total, 0);
  total.field.digits = 3;
  expect_outcome(post(record, 1, total, (packed_MutableBytes){0}), packed_Reason_bad_total, 0);
  expect_outcome(post(record, 1, total, buffer), packed_Reason_total_failed, 0);
  EXPECT(record[0] == 0 && bytes[0] == 0 && bytes[1] == 0);
  bytes[1] = 0x0C;
  expect_outcome(post(record, 1, total, buffer), ACCEPTED, 0);
  EXPECT(record[0] == 0x7C && !memcmp(bytes, "\x00\x7C", 2));
}

// The buffer is three pages, and the field is at one end of the middle one. The other two can't be
// touched, so a stray read or store crashes the test. The dry run's batch is read-only, and for the
// refused calls so is the field.
static void test_only_the_field_of_a_good_total_is_stored_to(int digits, bool is_at_the_end) {
  size_t page = sysconf(_SC_PAGESIZE), size = digits / 2 + 1;
  uint8_t *bytes = mmap(NULL, 4 * page, PROT_NONE, MAP_PRIVATE | MAP_ANONYMOUS, -1, 0);
  EXPECT(bytes != MAP_FAILED && mprotect(bytes + page, page, PROT_READ | PROT_WRITE) == 0);
  packed_MutableBytes buffer = {bytes, 3 * page};
  packed_Total total = {.field = {.offset = is_at_the_end ? 2 * page - size : page, .digits = digits}};
  uint8_t *last = bytes + total.field.offset + size - 1, *read_only = bytes + 3 * page, record[1];
  EXPECT(mprotect(read_only, page, PROT_READ) == 0);

  *last = 0x9D;
  expect_outcome(check(read_only, 1, total, buffer), ACCEPTED, 0);
  EXPECT(*last == 0x2D);
  expect_outcome(post(record, 1, total, buffer), ACCEPTED, 0);
  EXPECT(*last == 0x5C);

  memset(last + 1 - size, 0x99, size);
  *last = 0x9F;
  EXPECT(mprotect(bytes + page, page, PROT_READ) == 0);
  expect_outcome(check(read_only, 1, total, buffer), packed_Reason_total_failed, 0);
  expect_outcome(post(read_only, 1, total, buffer), packed_Reason_total_failed, 0);
  munmap(bytes, 4 * page);
}

static void test_a_buffer_may_be_next_to_the_batch_but_not_overlap_it(void) {
  static uint8_t file[] = {0x1C, 0x1C, 0x00, 0x0C};
  packed_Total total = {.field = {.digits = 3}};
  packed_MutableBytes trailer = {file + 2, 2};
  EXPECT(packed_TRY(NULL, post(file, 3, total, trailer)) == packed_PANICKED);
  EXPECT(packed_TRY(NULL, check(file, 3, total, trailer)) == packed_PANICKED);
  EXPECT(!memcmp(file, "\x1C\x1C\x00\x0C", 4));

  expect_outcome(post(trailer.data, 0, total, trailer), ACCEPTED, 0);
  expect_outcome(post(file, 2, total, trailer), ACCEPTED, 0);
  EXPECT(!memcmp(file, "\x7C\x7C\x01\x4C", 4));
}

int main(void) {
  test_a_zeroed_total_is_refused_one_setting_at_a_time();
  for (int digits = 1; digits <= 41; digits += 2) {
    test_only_the_field_of_a_good_total_is_stored_to(digits, false);
    test_only_the_field_of_a_good_total_is_stored_to(digits, true);
  }
  test_a_buffer_may_be_next_to_the_batch_but_not_overlap_it();
}
