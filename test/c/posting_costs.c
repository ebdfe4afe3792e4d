// Times postings, and tests that they keep to their limits of time and memory.
#include <time.h>
#include "expect.h"
#include "fixtures.h"
#include "packed_formula.h"

typedef struct { packed_Total total; packed_MutableBytes buffer; } Trailer;

static double seconds_since(clock_t start) { return (double)(clock() - start) / CLOCKS_PER_SEC; }

// Returns the processor's seconds for a posting that has to succeed. It has no total if the trailer is NULL.
static double time_posting(packed_MutableBytes batch, size_t record_size, packed_StepSlice steps, const Trailer *trailer,
                           size_t max_bytes) {
  static packed_NothingOrPostingRefusal outcome;
  packed_Heap heap = {.limit = max_bytes};
  clock_t start = clock();
  packed_TryStatus status =
    packed_TRY(&heap, outcome = trailer ? packed_post_with_total(batch, record_size, steps, &trailer->total, trailer->buffer)
                                        : packed_post(batch, record_size, steps));
  double seconds = seconds_since(start);
  EXPECT(status == packed_RETURNED && outcome.kind == packed_NothingOrPostingRefusal_ok);
  packed_free_heap(&heap);
  return seconds;
}

static void test_a_million_accounts_take_two_seconds_at_most(void) {
  enum { COUNT = 1000000, RECORD_SIZE = 64 };
  packed_Field balance = {.offset = 0, .digits = 15, .scale = 2}, rate = {.offset = 8, .digits = 5, .scale = 5};
  packed_Field days = {.offset = 11, .digits = 3}, fee = {.offset = 13, .digits = 3, .scale = 2};
  packed_Field interest = {.offset = 15, .digits = 11, .scale = 2};
  packed_Step steps[] = MONTH_STEPS(balance, rate, days, fee, interest);
  packed_MutableBytes batch = {calloc(COUNT, RECORD_SIZE), COUNT * RECORD_SIZE};
  EXPECT(batch.data);
  for (uint8_t *record = batch.data; record < batch.data + batch.size; record += RECORD_SIZE) {
    store(record, balance, rand() % 200000000 - 50000000);
    store(record, rate, rand() % 25000);
    store(record, days, 28 + rand() % 4);
    store(record, fee, rand() % 1000);
  }

  // Only the destinations are held, and they're less than a quarter of a record.
  double seconds = time_posting(batch, RECORD_SIZE, (packed_StepSlice){steps, 2}, NULL, batch.size / 4);
  printf("a million accounts: %.2f s\n", seconds);
  EXPECT(seconds <= 2);

  // The next month has a total, which has to reconcile with the records.
  uint8_t buffer[9] = {[8] = 0x0C};
  Trailer trailer = {{.step = 0, .field = {.digits = 17, .scale = 2}}, {buffer, sizeof buffer}};
  seconds = time_posting(batch, RECORD_SIZE, (packed_StepSlice){steps, 2}, &trailer, batch.size / 4);
  printf("a million accounts with a total: %.2f s\n", seconds);
  int64_t sum = 0;
  for (size_t at = 0; at < batch.size; at += RECORD_SIZE) sum += load(batch.data + at, interest);
  EXPECT(seconds <= 2 && load(buffer, trailer.total.field) == sum);
  free(batch.data);
}

static void test_a_long_total_adds_nothing_to_each_record(void) {
  enum { COUNT = 100000, SIZE = 1000000 };
  static uint8_t records[COUNT], buffer[SIZE];
  memset(buffer + 1, 0x99, SIZE - 1);
  buffer[SIZE - 1] = 0x9C;
  packed_Step step = {packed_FORMULA(packed_constant("1")), {.digits = 1}, packed_Round_up};
  Trailer trailer = {{.field = {.digits = 2 * SIZE - 1}}, {buffer, SIZE}};
  double seconds = time_posting((packed_MutableBytes){records, COUNT}, 1, (packed_StepSlice){&step, 1}, &trailer, 16 * SIZE);
  printf("a total of two million digits: %.2f s\n", seconds);
  EXPECT(seconds <= 1 && buffer[0] == 0x01 && !memcmp(buffer + SIZE - 4, "\x00\x99\x99\x9C", 4));
}

enum { MANY = 100000 };
typedef enum { REPEATED, RISING, FALLING, SCATTERED, GROWING, SHRINKING, SLIDING } Layout;

static packed_StepSlice many_steps(Layout layout) {
  static packed_Step steps[MANY];
  static packed_Term seven;
  seven = packed_constant("7");
  for (int64_t i = 0; i < MANY; i++) {
    packed_Field destinations[] = {
      [REPEATED] = {.digits = 1},
      [RISING] = {.offset = 2 * i, .digits = 1},
      [FALLING] = {.offset = 2 * (MANY - 1 - i), .digits = 1},
      [SCATTERED] = {.offset = 2 * (i * 61803 % MANY), .digits = 1},
      [GROWING] = {.offset = MANY - 1 - i, .digits = 4 * i + 1},
      [SHRINKING] = {.offset = i, .digits = 4 * (MANY - 1 - i) + 1},
      [SLIDING] = {.offset = MANY - 1 - i, .digits = 2 * MANY},
    };
    steps[i] = (packed_Step){{&seven, 1}, destinations[layout], packed_Round_down};
  }
  return (packed_StepSlice){steps, MANY};
}

static void test_100000_steps_take_under_a_second(void) {
  static uint8_t record[2 * MANY];
  for (Layout layout = REPEATED; layout <= SCATTERED; layout++) {
    double seconds = time_posting((packed_MutableBytes){record, sizeof record}, sizeof record, many_steps(layout), NULL, 8 << 20);
    printf("100,000 short steps in layout %d: %.3f s\n", layout, seconds);
    EXPECT(seconds < 1);
  }

  // These come to ten billion bytes, so the batch is empty, and only their overlaps are looked at.
  for (Layout layout = GROWING; layout <= SLIDING; layout++) {
    clock_t start = clock();
    packed_NothingOrPostingRefusal outcome = packed_check_posting((packed_Bytes){0}, sizeof record, many_steps(layout));
    double seconds = seconds_since(start);
    printf("100,000 long steps in layout %d: %.3f s\n", layout, seconds);
    EXPECT(seconds < 1 && (outcome.kind == packed_NothingOrPostingRefusal_ok) == (layout == GROWING));
    EXPECT(layout == GROWING || (outcome.failed.reason.kind == packed_Reason_partly_overwritten && outcome.failed.step == 0));
  }
}

typedef enum { LEANS_LEFT, LEANS_RIGHT, BALANCED } Shape;

// The operands take the two scales in turn. The innermost operators are of one kind, and the rest of another.
typedef struct { Shape shape; int scales[2]; uint8_t inner, outer; } Recipe;

// Writes the terms for some of the operands, and returns where they end.
static packed_Term *spell(Recipe recipe, int first, int count, packed_Term *next) {
  if (count == 1) {
    *next = packed_field((packed_Field){.offset = first % 2, .digits = 1, .scale = recipe.scales[first % 2]});
    return next + 1;
  }

  int left = recipe.shape == LEANS_LEFT ? count - 1 : recipe.shape == LEANS_RIGHT ? 1 : count / 2;
  next = spell(recipe, first + left, count - left, spell(recipe, first, left, next));
  *next = (packed_Term){.kind = count == 2 ? recipe.inner : recipe.outer};
  return next + 1;
}

static double time_longest_formula(Recipe recipe) {
  enum { RECORD_SIZE = 101000 };  // That has room for any of the results.
  static uint8_t record[RECORD_SIZE] = {0x7C, 0x3C};
  packed_Term terms[2 * packed_max_operands - 1];
  packed_TermSlice formula = {terms, spell(recipe, 0, packed_max_operands, terms) - terms};
  packed_Field result = {.offset = 2, .digits = 2 * (RECORD_SIZE - 3), .scale = packed_max_scale};
  packed_Step step = {formula, result, packed_Round_up};
  return time_posting((packed_MutableBytes){record, RECORD_SIZE}, RECORD_SIZE, (packed_StepSlice){&step, 1}, NULL, 64 << 20);
}

static void test_no_scale_makes_the_longest_formula_eat_all_memory(void) {
  static const int scales[][2] = {{2, 2}, {1000, 1000}, {-1000, -1000}, {-1000, 1000}};
  for (size_t i = 0; i < sizeof scales / sizeof *scales; i++) {
    double slowest = 0;
    for (int choice = 0; choice < 3 * 4 * 4; choice++) {
      uint8_t inner = packed_Term_add + choice / 4 % 4, outer = packed_Term_add + choice % 4;
      double seconds = time_longest_formula((Recipe){choice / 16, {scales[i][0], scales[i][1]}, inner, outer});
      if (seconds > slowest) slowest = seconds;
    }
    printf("200 operands with scales of %d and %d: %.3f s at most\n", scales[i][0], scales[i][1], slowest);
    EXPECT(slowest <= 5);
  }
}

static void test_a_constant_of_two_million_digits_is_cheap(void) {
  enum { HALF = 1000000 };
  static char text[2 * HALF + 2];
  memset(text, '7', 2 * HALF + 1);
  text[HALF] = '.';
  uint8_t record[1];
  packed_Term huge = packed_constant(text);

  // huge / huge + (huge - huge)
  packed_Step step = {
    packed_FORMULA(huge, huge, packed_DIVIDE, huge, huge, packed_SUBTRACT, packed_ADD), {.digits = 1}, packed_Round_up};
  double seconds = time_posting((packed_MutableBytes){record, 1}, 1, (packed_StepSlice){&step, 1}, NULL, 32 * sizeof text);
  printf("constants of two million digits: %.2f s\n", seconds);
  EXPECT(seconds <= 1 && record[0] == 0x1C);
}

// Returns 7.777..., which lasts until the next call.
static packed_Term sevens(size_t digits) {
  static char text[2000002];
  EXPECT(2 <= digits && digits + 2 <= sizeof text);
  memset(text, '7', digits + 1);
  text[1] = '.';
  text[digits + 1] = 0;
  return packed_constant(text);
}

// 1 + (1 + (... + 7.777...))
static void test_a_long_constant_in_a_deep_formula_keeps_to_its_figure(void) {
  enum { ONES = 199, MAX_BYTES = 450 * 1000 * 1000 };  // That's README.md's figure.
  packed_Term terms[2 * ONES + 1];
  for (int i = 0; i < ONES; i++) {
    terms[i] = packed_constant("1");
    terms[ONES + 1 + i] = packed_ADD;
  }
  terms[ONES] = sevens(2000000);
  uint8_t record[3] = {0x40, 0x40, 0x40};
  packed_Step step = {{terms, 2 * ONES + 1}, {.digits = 5, .scale = 2}, packed_Round_half_up};
  time_posting((packed_MutableBytes){record, 3}, 3, (packed_StepSlice){&step, 1}, NULL, MAX_BYTES);
  EXPECT(!memcmp(record, "\x20\x67\x8C", 3));
}

// What README.md says that a formula takes at most.
static size_t max_bytes_for(size_t length, size_t depth) {
  return 2 * length * (depth + 2) + 1000 * 1000;
}

// Each formula has one long constant among one-digit fields, and is nested in any way.
static void test_any_formula_keeps_to_its_bound_on_memory(void) {
  for (int trial = 0; trial < 60; trial++) {
    int operands = 1 + rand() % (packed_max_operands - 1), long_one = rand() % 2 ? operands - 1 : rand() % operands;
    int eagerness = rand() % 4, digits = 2 + rand() % (1999999 >> rand() % 12);
    size_t size = 0, depth = 1, deepest = 0, length = 1;
    packed_Term terms[2 * packed_max_operands - 1];

    // It's multiplied by zero, so that the result fits.
    terms[size++] = packed_constant("0");
    for (int done = 0; done < operands || depth > 2;) {
      if (depth > 2 && (done == operands || rand() % 3 < eagerness)) {
        terms[size++] = (packed_Term[]){packed_ADD, packed_MULTIPLY, packed_DIVIDE}[rand() % 3];
        depth--;
      } else {
        int scale = digits < 10000 ? rand() % 201 - 100 : 0;
        terms[size++] = done == long_one ? sevens(digits) : packed_field((packed_Field){.digits = 1, .scale = scale});
        length += done++ == long_one ? digits : 1 + abs(scale);
        if (++depth > deepest) deepest = depth;
      }
    }
    terms[size++] = packed_MULTIPLY;

    uint8_t record[1] = {0x3C};
    packed_Step step = {{terms, size}, {.digits = 1}, packed_Round_up};
    time_posting((packed_MutableBytes){record, 1}, 1, (packed_StepSlice){&step, 1}, NULL, max_bytes_for(length, deepest));
    EXPECT(record[0] == 0x0C);
  }
}

int main(void) {
  test_a_million_accounts_take_two_seconds_at_most();
  test_a_long_total_adds_nothing_to_each_record();
  test_100000_steps_take_under_a_second();
  test_no_scale_makes_the_longest_formula_eat_all_memory();
  test_a_constant_of_two_million_digits_is_cheap();
  test_any_formula_keeps_to_its_bound_on_memory();
  test_a_long_constant_in_a_deep_formula_keeps_to_its_figure();
}
