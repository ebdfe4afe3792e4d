// Tests what only a C caller can see of a single operation: its memory, its threads, and calls that stop.
#include <pthread.h>
#include <stdio.h>
#include <stdlib.h>
#include <string.h>
#include <sys/mman.h>
#include <unistd.h>
#include "expect.h"
#include "packed.h"

// Most tests square the first two bytes of a five-byte record into the other three.
enum { RECORD_SIZE = 5 };
static const packed_Field source = {.offset = 0, .digits = 3, .scale = 1};
static const packed_Field square = {.offset = 2, .digits = 5, .scale = 1};
static const uint8_t before[RECORD_SIZE] = {0x01, 0x5D, 0x40, 0x40, 0x40};
static const uint8_t after[RECORD_SIZE] = {0x01, 0x5D, 0x00, 0x02, 0x3C};

static packed_NothingOrRefusal set_squares(packed_MutableBytes batch) {
  packed_Operation product = {.kind = packed_Operation_multiply, .multiply = {source, source}};
  return packed_apply(batch, RECORD_SIZE, &product, &square, packed_Round_half_up);
}

static packed_MutableBytes new_batch(size_t count) {
  packed_MutableBytes batch = {malloc(count * RECORD_SIZE), count * RECORD_SIZE};
  EXPECT(batch.data);
  for (size_t i = 0; i < count; i++) memcpy(batch.data + i * RECORD_SIZE, before, RECORD_SIZE);
  return batch;
}

static bool all_are(const uint8_t *record, const uint8_t *records, size_t count) {
  for (size_t i = 0; i < count; i++) {
    if (memcmp(records + i * RECORD_SIZE, record, RECORD_SIZE)) return false;
  }
  return true;
}

static void test_the_last_of_ten_million_records_stops_them_all(void) {
  size_t count = 10000000;
  packed_MutableBytes batch = new_batch(count);
  uint8_t *last = batch.data + batch.size - RECORD_SIZE;
  last[1] = 0x55;
  packed_NothingOrRefusal outcome = set_squares(batch);
  EXPECT(outcome.kind == packed_NothingOrRefusal_failed && outcome.failed.kind == packed_Refusal_bad_records);
  packed_FailureList list = outcome.failed.bad_records;
  EXPECT(list.size == 1 && list.data[0].record == (int64_t)count - 1);
  EXPECT(list.data[0].problem.kind == packed_Problem_bad_sign && list.data[0].problem.bad_sign == 1);
  packed_drop_Refusal(&outcome.failed);

  last[1] = before[1];
  EXPECT(all_are(before, batch.data, count));
  EXPECT(set_squares(batch).kind == packed_NothingOrRefusal_ok && all_are(after, batch.data, count));
  free(batch.data);
}

static void test_a_million_bad_records_are_all_listed(void) {
  size_t count = 1000000;
  packed_MutableBytes batch = new_batch(count);
  memset(batch.data, 0xFF, batch.size);
  packed_NothingOrRefusal outcome = set_squares(batch);
  EXPECT(outcome.kind == packed_NothingOrRefusal_failed && outcome.failed.bad_records.size == count);
  for (size_t i = 0; i < count; i++) EXPECT(outcome.failed.bad_records.data[i].record == (int64_t)i);
  packed_drop_Refusal(&outcome.failed);
  free(batch.data);
}

// The pages on both sides are unreadable, so a stray load crashes the test. So does any store while
// the batch is read-only, even one of the byte that was already there.
static void test_no_stray_loads_or_stores(void) {
  size_t page = sysconf(_SC_PAGESIZE);
  uint8_t *pages = mmap(NULL, 3 * page, PROT_NONE, MAP_PRIVATE | MAP_ANONYMOUS, -1, 0);
  EXPECT(pages != MAP_FAILED);
  uint8_t *middle = pages + page;
  for (int digits = 1; digits <= 70; digits++) {
    size_t size = digits / 2 + 1;
    packed_Field field = {.digits = digits}, tiny = {.digits = digits, .scale = digits};
    packed_Operation sum = {.kind = packed_Operation_add, .add = {field, field}};
    for (int is_at_end = 0; is_at_end <= 1; is_at_end++) {
      uint8_t *record = is_at_end ? middle + page - size : middle;
      packed_MutableBytes batch = {record, size};
      EXPECT(mprotect(middle, page, PROT_READ | PROT_WRITE) == 0);
      memset(record, 0, size);
      record[size - 1] = 0x2C;
      EXPECT(packed_apply(batch, size, &sum, &field, packed_Round_down).kind == packed_NothingOrRefusal_ok);
      EXPECT(record[size - 1] == 0x4C);

      EXPECT(mprotect(middle, page, PROT_READ) == 0);
      packed_Bytes view = {record, size};
      EXPECT(packed_check(view, size, &sum, &field, packed_Round_down).kind == packed_NothingOrRefusal_ok);
      packed_NothingOrRefusal outcome = packed_apply(batch, size, &sum, &tiny, packed_Round_down);
      EXPECT(outcome.kind == packed_NothingOrRefusal_failed);
      EXPECT(outcome.failed.bad_records.data[0].problem.kind == packed_Problem_overflow);
      packed_drop_Refusal(&outcome.failed);
    }
  }
  munmap(pages, 3 * page);
}

// The proofs say that the other bytes keep their values, which storing them again wouldn't break.
// Here they're read-only, first on one side of the destination and then on the other.
static void test_the_rest_of_a_record_is_never_stored_to(void) {
  size_t page = sysconf(_SC_PAGESIZE), record_size = 3 * page, batch_size = 4 * record_size;
  uint8_t *records = mmap(NULL, batch_size, PROT_READ | PROT_WRITE, MAP_PRIVATE | MAP_ANONYMOUS, -1, 0);
  EXPECT(records != MAP_FAILED);
  uint8_t *end = records + batch_size;
  packed_Operation move = {.kind = packed_Operation_rescale, .rescale = {.offset = 100, .digits = 1}};
  for (uint8_t *record = records; record < end; record += record_size) {
    record[100] = 0x7D;
    EXPECT(mprotect(record, page, PROT_READ) == 0 && mprotect(record + 2 * page, page, PROT_READ) == 0);
  }
  for (int digits = 1; digits <= 70; digits++) {
    size_t size = digits / 2 + 1;
    for (int is_at_end = 0; is_at_end <= 1; is_at_end++) {
      packed_Field field = {.offset = is_at_end ? 2 * page - size : page, .digits = digits};
      for (uint8_t *record = records; record < end; record += record_size) memset(record + page, 0x40, page);
      packed_MutableBytes batch = {records, batch_size};
      EXPECT(packed_apply(batch, record_size, &move, &field, packed_Round_down).kind == packed_NothingOrRefusal_ok);
      for (uint8_t *record = records; record < end; record += record_size) {
        EXPECT(record[field.offset + size - 1] == 0x7D);
      }
    }
  }
  munmap(records, batch_size);
}

// The same for a batch of short records, each of which is a destination with a one-byte operand on
// one side. The batch is placed so that the operand at its very start or end is read-only.
static void test_the_rest_of_a_short_record_is_never_stored_to(void) {
  size_t page = sysconf(_SC_PAGESIZE), count = 20;
  uint8_t *pages = mmap(NULL, 3 * page, PROT_READ | PROT_WRITE, MAP_PRIVATE | MAP_ANONYMOUS, -1, 0);
  EXPECT(pages != MAP_FAILED);
  memset(pages, 0x7B, 3 * page);
  EXPECT(mprotect(pages, page, PROT_READ) == 0 && mprotect(pages + 2 * page, page, PROT_READ) == 0);
  for (int digits = 1; digits <= 70; digits++) {
    size_t size = digits / 2 + 1, record_size = size + 1, batch_size = count * record_size;
    for (int is_at_end = 0; is_at_end <= 1; is_at_end++) {
      packed_Field field = {.offset = is_at_end ? 0 : 1, .digits = digits};
      packed_Field operand = {.offset = is_at_end ? size : 0, .digits = 1};
      packed_Operation move = {.kind = packed_Operation_rescale, .rescale = operand};
      memset(pages + page, 0x7B, page);
      packed_MutableBytes batch = {is_at_end ? pages + 2 * page + 1 - batch_size : pages + page - 1, batch_size};
      EXPECT(packed_apply(batch, record_size, &move, &field, packed_Round_down).kind == packed_NothingOrRefusal_ok);
      for (size_t i = 0; i < count; i++) EXPECT(batch.data[i * record_size + field.offset + size - 1] == 0x7D);
    }
  }
  munmap(pages, 3 * page);
}

static void test_an_empty_batch_needs_no_buffer(void) {
  EXPECT(set_squares((packed_MutableBytes){NULL, 0}).kind == packed_NothingOrRefusal_ok);
}

static void test_an_unknown_rule_or_operation_stops_the_call(void) {
  packed_MutableBytes batch = new_batch(1);
  packed_Operation known = {.kind = packed_Operation_rescale, .rescale = source}, unknown = {.kind = 9};
  EXPECT(packed_TRY(NULL, packed_apply(batch, RECORD_SIZE, &known, &square, 9)) == packed_PANICKED);
  EXPECT(packed_TRY(NULL, packed_apply(batch, RECORD_SIZE, &unknown, &square, packed_Round_up)) == packed_PANICKED);
  EXPECT(all_are(before, batch.data, 1));
  free(batch.data);
}

// The proofs only know of signed and unsigned fields, but C can pass any byte.
static void test_an_unknown_signedness_stops_the_call(void) {
  packed_MutableBytes batch = new_batch(1);
  packed_Field odd_source = source, odd_square = square;
  odd_source.signedness = odd_square.signedness = 2;
  packed_Operation known = {.kind = packed_Operation_add, .add = {source, source}};
  packed_Operation unknown = {.kind = packed_Operation_add, .add = {source, odd_source}};
  EXPECT(packed_TRY(NULL, packed_apply(batch, RECORD_SIZE, &known, &odd_square, packed_Round_up)) == packed_PANICKED);
  EXPECT(packed_TRY(NULL, packed_apply(batch, RECORD_SIZE, &unknown, &square, packed_Round_up)) == packed_PANICKED);
  EXPECT(all_are(before, batch.data, 1));
  free(batch.data);
}

// Otherwise a result could overwrite the layout while the call was still using it.
static void test_a_layout_inside_the_batch_stops_the_call(void) {
  static struct { uint8_t bytes[RECORD_SIZE]; packed_Operation operation; packed_Field destination; } record;
  packed_Operation operation = {.kind = packed_Operation_rescale, .rescale = source};
  memcpy(record.bytes, before, RECORD_SIZE);
  record.operation = operation;
  record.destination = square;
  packed_MutableBytes batch = {(uint8_t *)&record, sizeof record};
  packed_Round rule = packed_Round_up;
  EXPECT(packed_TRY(NULL, packed_apply(batch, sizeof record, &record.operation, &square, rule)) == packed_PANICKED);
  EXPECT(packed_TRY(NULL, packed_apply(batch, sizeof record, &operation, &record.destination, rule)) == packed_PANICKED);
  EXPECT(all_are(before, record.bytes, 1));
}

static void test_running_out_of_memory_changes_nothing(void) {
  size_t count = 100000;
  packed_MutableBytes batch = new_batch(count);
  for (size_t limit = 1000;; limit += 1000) {
    packed_Heap heap = {.limit = limit};
    packed_TryStatus status = packed_TRY(&heap, set_squares(batch));
    packed_free_heap(&heap);
    if (status == packed_RETURNED) break;
    EXPECT(status == packed_OUT_OF_MEMORY && limit < batch.size && all_are(before, batch.data, count));
  }
  EXPECT(all_are(after, batch.data, count));
  free(batch.data);
}

static void *square_often(void *part) {
  for (int i = 0; i < 20; i++) EXPECT(set_squares(*(packed_MutableBytes *)part).kind == packed_NothingOrRefusal_ok);
  return NULL;
}

static void test_threads_can_take_neighboring_batches(void) {
  enum { THREADS = 4, COUNT = 10001 };
  packed_MutableBytes batch = new_batch(THREADS * COUNT), parts[THREADS];
  pthread_t threads[THREADS];
  for (int i = 0; i < THREADS; i++) {
    parts[i] = (packed_MutableBytes){batch.data + i * COUNT * RECORD_SIZE, COUNT * RECORD_SIZE};
    EXPECT(pthread_create(&threads[i], NULL, square_often, &parts[i]) == 0);
  }
  for (int i = 0; i < THREADS; i++) pthread_join(threads[i], NULL);
  EXPECT(all_are(after, batch.data, THREADS * COUNT));
  free(batch.data);
}

int main(void) {
  test_the_last_of_ten_million_records_stops_them_all();
  test_a_million_bad_records_are_all_listed();
  test_no_stray_loads_or_stores();
  test_the_rest_of_a_record_is_never_stored_to();
  test_the_rest_of_a_short_record_is_never_stored_to();
  test_an_empty_batch_needs_no_buffer();
  test_an_unknown_rule_or_operation_stops_the_call();
  test_an_unknown_signedness_stops_the_call();
  test_a_layout_inside_the_batch_stops_the_call();
  test_running_out_of_memory_changes_nothing();
  test_threads_can_take_neighboring_batches();
}
