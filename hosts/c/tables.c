// Tests README.md's way of building steps from a table.
#include "expect.h"
#include "packed_formula.h"

// README.md has no code for this, so this puts its shorthand in a loop.
typedef struct { packed_Field field; const char *amount; } Adjustment;

static void build_steps(packed_Step *steps, const Adjustment *table, size_t count) {
  for (size_t i = 0; i < count; i++) {
    packed_TermSlice sum = packed_FORMULA(packed_field(table[i].field), packed_constant(table[i].amount), packed_ADD);
    steps[i] = (packed_Step){sum, table[i].field, packed_Round_down};
  }
}

// The batch is one record.
static void expect_accepted(uint8_t *record, size_t size, packed_StepSlice steps) {
  EXPECT(packed_check_posting((packed_Bytes){record, size}, size, steps).kind == packed_NothingOrPostingRefusal_ok);
  EXPECT(packed_post((packed_MutableBytes){record, size}, size, steps).kind == packed_NothingOrPostingRefusal_ok);
}

static void test_each_field_gets_its_own_step(void) {
  uint8_t record[] = {0x10, 0x0C, 0x50, 0x0C};
  Adjustment table[] = {{{.offset = 0, .digits = 3}, "1"}, {{.offset = 2, .digits = 3}, "1"}};
  packed_Step steps[2];
  for (size_t i = 0; i < 2; i++) {
    packed_Field field = table[i].field;
    packed_TermSlice sum = packed_FORMULA(packed_field(field), packed_constant("1"), packed_ADD);
    steps[i] = (packed_Step){sum, field, packed_Round_down};
  }
  expect_accepted(record, sizeof record, (packed_StepSlice){steps, 2});
  EXPECT(!memcmp(record, "\x10\x1C\x50\x1C", sizeof record));

  // This time the loop is in a routine that has returned.
  memcpy(record, "\x10\x0C\x50\x0C", sizeof record);
  build_steps(steps, table, 2);
  expect_accepted(record, sizeof record, (packed_StepSlice){steps, 2});
  EXPECT(!memcmp(record, "\x10\x1C\x50\x1C", sizeof record));
}

// Writes a whole number of 3 digits.
static void store(uint8_t *bytes, int number) {
  bytes[0] = abs(number) / 100 << 4 | abs(number) / 10 % 10;
  bytes[1] = abs(number) % 10 << 4 | (number < 0 ? 0xD : 0xC);
}

// The table and its texts are wiped before the call, so the steps have to stand by themselves.
static void test_any_table_posts_what_its_rows_say(void) {
  enum { FIELDS = 8, MAX_ROWS = 50 };
  for (int trial = 0; trial < 200; trial++) {
    int numbers[FIELDS];
    uint8_t record[2 * FIELDS], expected[2 * FIELDS];
    for (int i = 0; i < FIELDS; i++) store(record + 2 * i, numbers[i] = rand() % 1000 - 500);

    size_t count = 1 + rand() % MAX_ROWS;
    static Adjustment table[MAX_ROWS];
    static char texts[MAX_ROWS][4];
    for (size_t row = 0; row < count; row++) {
      int chosen = rand() % FIELDS, amount = rand() % 19 - 9;
      snprintf(texts[row], sizeof *texts, "%d", amount);
      table[row] = (Adjustment){{.offset = 2 * chosen, .digits = 3}, texts[row]};
      numbers[chosen] += amount;
    }
    for (int i = 0; i < FIELDS; i++) store(expected + 2 * i, numbers[i]);

    packed_Step steps[MAX_ROWS];
    build_steps(steps, table, count);
    memset(table, 0, sizeof table);
    memset(texts, '0', sizeof texts);
    expect_accepted(record, sizeof record, (packed_StepSlice){steps, count});
    EXPECT(!memcmp(record, expected, sizeof record));
  }
}

int main(void) {
  test_any_table_posts_what_its_rows_say();
  test_each_field_gets_its_own_step();
}
