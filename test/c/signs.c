// Tests the demo's print_field on each sign code that the library accepts. A line has the code, the
// balance as it was given, and the same balance once the library has rewritten it.
#define main run_demo
#include "interest.c"
#undef main

int main(void) {
  packed_Operation copy = {.kind = packed_Operation_rescale, .rescale = balance};
  for (int sign = 0; sign <= 0xF; sign++) {
    Account account = {.balance = {[10] = 0x12, 0x30 | sign}};
    packed_MutableBytes batch = {(uint8_t *)&account, sizeof account};
    packed_NothingOrRefusal outcome = packed_apply(batch, sizeof account, &copy, &interest, packed_Round_down);
    if (outcome.kind == packed_NothingOrRefusal_failed) {
      packed_drop_Refusal(&outcome.failed);
      continue;
    }

    printf("%X ", sign);
    print_field(&account, balance);
    putchar(' ');
    print_field(&account, interest);
    putchar('\n');
  }
}
