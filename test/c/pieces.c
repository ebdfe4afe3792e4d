// Tests README.md's way of carrying on after a stop.
#include "expect.h"
#include "fixtures.h"
#include "packed_formula.h"
#include "piece_calls.h"  // test/hosts.sh takes this from README.md.

enum { ENOUGH = 1 << 20, TOO_LITTLE = 1, ACCOUNT_SIZE = 14 };

#define UNPOSTED "\x01\x00\x00\x0C\x04\x50\x0C\x03\x1C\x25\x0C\x40\x40\x40"
#define BAD_FEE "\x01\x00\x00\x0C\x04\x50\x0C\x03\x1C\x2A\x0C\x40\x40\x40"
#define POSTED "\x01\x00\x13\x2C\x04\x50\x0C\x03\x1C\x25\x0C\x00\x38\x2C"

// Adds a whole number of 3 digits to itself.
static Ending double_number(uint8_t *bytes, size_t max_bytes) {
  packed_Field number = {.digits = 3};
  packed_Operation sum = {.kind = packed_Operation_add, .add = {number, number}};
  return apply_piece((packed_MutableBytes){bytes, 2}, 2, &sum, &number, packed_Round_down, max_bytes);
}

static Ending post_month(uint8_t *account, size_t max_bytes) {
  packed_Field balance = {.offset = 0, .digits = 7, .scale = 2}, rate = {.offset = 4, .digits = 5, .scale = 5};
  packed_Field days = {.offset = 7, .digits = 3}, fee = {.offset = 9, .digits = 3, .scale = 2};
  packed_Field interest = {.offset = 11, .digits = 5, .scale = 2};
  packed_Step steps[] = MONTH_STEPS(balance, rate, days, fee, interest);
  return post_piece((packed_MutableBytes){account, ACCOUNT_SIZE}, ACCOUNT_SIZE, (packed_StepSlice){steps, 2}, max_bytes);
}

static void test_every_piece_is_written(void) {
  uint8_t pieces[3][2] = {{0x10, 0x0C}, {0x20, 0x0C}, {0x30, 0x0C}};
  for (int i = 0; i < 3; i++) EXPECT(double_number(pieces[i], ENOUGH) == ACCEPTED);
  EXPECT(!memcmp(pieces, "\x20\x0C\x40\x0C\x60\x0C", sizeof pieces));
}

static void test_a_refusal_then_a_rerun_then_a_stop(void) {
  uint8_t account[] = BAD_FEE, fresh[] = UNPOSTED;
  EXPECT(post_month(account, ENOUGH) == REFUSED && !memcmp(account, BAD_FEE, ACCOUNT_SIZE));
  account[9] = 0x25;
  EXPECT(post_month(account, ENOUGH) == ACCEPTED && !memcmp(account, POSTED, ACCOUNT_SIZE));
  EXPECT(post_month(fresh, TOO_LITTLE) == STOPPED && !memcmp(fresh, UNPOSTED, ACCOUNT_SIZE));
}

// Whatever came before a call, its ending says what became of its piece. It stops only if it's short of memory.
static void test_any_run_of_calls_is_reported_truly(void) {
  int counts[3] = {0};
  for (int call = 0; call < 3000; call++) {
    bool is_bad = rand() % 3 == 0;
    size_t max_bytes = rand() % 2 ? ENOUGH : TOO_LITTLE + rand() % (1 << rand() % 20);
    Ending ending;
    if (rand() % 2) {
      const char *before = is_bad ? BAD_FEE : UNPOSTED;
      uint8_t account[ACCOUNT_SIZE];
      ending = post_month(memcpy(account, before, sizeof account), max_bytes);
      EXPECT(!memcmp(account, ending == ACCEPTED ? POSTED : before, sizeof account));
    } else {
      const char *before = is_bad ? "\x50\x0C" : "\x10\x0C";
      uint8_t number[2];
      ending = double_number(memcpy(number, before, sizeof number), max_bytes);
      EXPECT(!memcmp(number, ending == ACCEPTED ? "\x20\x0C" : before, sizeof number));
    }
    EXPECT(ending == STOPPED ? max_bytes < ENOUGH : ending == (is_bad ? REFUSED : ACCEPTED));
    counts[ending]++;
  }
  EXPECT(counts[STOPPED] && counts[REFUSED] && counts[ACCEPTED]);
}

int main(void) {
  test_any_run_of_calls_is_reported_truly();
  test_every_piece_is_written();
  test_a_refusal_then_a_rerun_then_a_stop();
}
