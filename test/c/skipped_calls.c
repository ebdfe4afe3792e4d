// Tests that README.md's routines never take a call that wasn't made for an accepted one. The library has no
// cause to skip a call on their new heaps, so they're given a packed_TRY that can be told to.
#include <string.h>
#include "expect.h"
#include "packed.h"

static packed_TryStatus next_status;
#undef packed_TRY
#define packed_TRY(heap, ...) (next_status == packed_RETURNED ? ((void)(__VA_ARGS__), packed_RETURNED) : next_status)

#include "packed_formula.h"
#include "piece_calls.h"  // test/hosts.sh takes this from README.md.

// Each routine doubles the digit 1, if its call is made.
static void expect_ending(packed_TryStatus status, Ending ending, const char *after) {
  uint8_t pieces[2] = {0x1C, 0x1C};
  packed_Field digit = {.digits = 1};
  packed_Operation sum = {.kind = packed_Operation_add, .add = {digit, digit}};
  packed_Step step = {packed_FORMULA(packed_field(digit), packed_field(digit), packed_ADD), digit, packed_Round_down};
  next_status = status;
  EXPECT(apply_piece((packed_MutableBytes){&pieces[0], 1}, 1, &sum, &digit, packed_Round_down, 0) == ending);
  EXPECT(post_piece((packed_MutableBytes){&pieces[1], 1}, 1, (packed_StepSlice){&step, 1}, 0) == ending);
  EXPECT(!memcmp(pieces, after, sizeof pieces));
}

int main(void) {
  expect_ending(packed_RETURNED, ACCEPTED, "\x2C\x2C");
  expect_ending(packed_HEAP_LOST, STOPPED, "\x1C\x1C");
  expect_ending(packed_HEAP_BUSY, STOPPED, "\x1C\x1C");
}
