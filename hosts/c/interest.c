// A small overnight job. It works out each account's interest for a year, shows the operator the
// records that stop the batch, and runs again once they're mended. Then it posts a month's interest
// and fee to each balance, and adds up that interest in the file's trailer.
#include <inttypes.h>
#include <stdio.h>
#include <stdlib.h>
#include "packed_formula.h"

typedef struct {
  char name[8];
  uint8_t balance[12];  // PIC S9(21)V99 COMP-3
  uint8_t rate[4];      // PIC SV9(7) COMP-3
  uint8_t interest[11]; // PIC S9(19)V99 COMP-3
  uint8_t days[2];      // PIC S999 COMP-3
  uint8_t fee[2];       // PIC S9V99 COMP-3
} Account;

typedef struct {
  char tag[8];
  uint8_t interest[13]; // PIC S9(23)V99 COMP-3
} Trailer;

static const packed_Field balance = {.offset = offsetof(Account, balance), .digits = 23, .scale = 2};
static const packed_Field rate = {.offset = offsetof(Account, rate), .digits = 7, .scale = 7};
static const packed_Field interest = {.offset = offsetof(Account, interest), .digits = 21, .scale = 2};
static const packed_Field days = {.offset = offsetof(Account, days), .digits = 3};
static const packed_Field fee = {.offset = offsetof(Account, fee), .digits = 3, .scale = 2};
static const packed_Field total_interest = {.offset = offsetof(Trailer, interest), .digits = 25, .scale = 2};

// Returns whether every account was given its interest. If not, none was.
static bool set_interest(Account *accounts, size_t count) {
  packed_MutableBytes batch = {(uint8_t *)accounts, count * sizeof *accounts};
  packed_Operation product = {.kind = packed_Operation_multiply, .multiply = {balance, rate}};
  packed_NothingOrRefusal outcome =
    packed_apply(batch, sizeof *accounts, &product, &interest, packed_Round_half_even);
  if (outcome.kind == packed_NothingOrRefusal_ok) return true;

  if (outcome.failed.kind == packed_Refusal_bad_records) {
    packed_FailureList failures = outcome.failed.bad_records;
    for (size_t i = 0; i < failures.size; i++) {
      packed_Failure *failure = &failures.data[i];
      packed_Text why = packed_describe(&failure->problem);
      printf("record %" PRId64 " (%.8s): %.*s\n", failure->record, accounts[failure->record].name,
             (int)why.size, why.data);
      packed_drop_Text(&why);
    }
  } else {
    puts("the fields don't fit the records");
  }

  packed_drop_Refusal(&outcome.failed);
  return false;
}

// Returns whether both steps were posted to every account, and the interest was added to the trailer.
// If not, nothing was.
static bool post_month(Account *accounts, size_t count, Trailer *trailer) {
  // interest = balance * rate * days / 365, and then balance = balance + interest - fee
  packed_Step steps[] = {
    {packed_FORMULA(packed_field(balance), packed_field(rate), packed_MULTIPLY, packed_field(days), packed_MULTIPLY,
                    packed_constant("365"), packed_DIVIDE),
     interest, packed_Round_half_even},
    {packed_FORMULA(packed_field(balance), packed_field(interest), packed_ADD, packed_field(fee), packed_SUBTRACT),
     balance, packed_Round_half_even},
  };
  packed_MutableBytes batch = {(uint8_t *)accounts, count * sizeof *accounts};
  packed_Total total = {.step = 0, .field = total_interest};
  packed_NothingOrPostingRefusal outcome =
    packed_post_with_total(batch, sizeof *accounts, (packed_StepSlice){steps, sizeof steps / sizeof *steps}, &total,
                           (packed_MutableBytes){(uint8_t *)trailer, sizeof *trailer});
  if (outcome.kind == packed_NothingOrPostingRefusal_ok) return true;

  if (outcome.failed.reason.kind == packed_Reason_bad_records) {
    packed_StepFailureList failures = outcome.failed.reason.bad_records;
    for (size_t i = 0; i < failures.size; i++) {
      packed_StepFailure *failure = &failures.data[i];
      packed_Text why = packed_describe(&failure->problem);
      printf("record %" PRId64 " (%.8s), step %" PRId64 ": %.*s\n", failure->record, accounts[failure->record].name,
             failure->step, (int)why.size, why.data);
      packed_drop_Text(&why);
    }
  } else if (outcome.failed.reason.kind == packed_Reason_total_failed) {
    packed_Text why = packed_describe(&outcome.failed.reason.total_failed);
    printf("the trailer: %.*s\n", (int)why.size, why.data);
    packed_drop_Text(&why);
  } else {
    printf("the posting is set up wrongly, at step %" PRId64 "\n", outcome.failed.step);
  }

  packed_drop_PostingRefusal(&outcome.failed);
  return false;
}

// Prints a valid field whose decimal point is among its digits.
static void print_field(const void *record, packed_Field field) {
  const uint8_t *bytes = (const uint8_t *)record + field.offset;
  int last = field.digits / 2, count = 2 * last + 1, sign = bytes[last] & 0xF;
  putchar(sign == 0xB || sign == 0xD ? '-' : '+');
  bool has_begun = false;
  for (int i = 0; i < count; i++) {
    int digit = i % 2 ? bytes[i / 2] & 0xF : bytes[i / 2] >> 4;
    has_begun |= digit != 0 || i >= count - field.scale - 1;
    if (i == count - field.scale) putchar('.');
    if (has_begun) putchar('0' + digit);
  }
}

int main(void) {
  Account accounts[] = {
    {"ALVAREZ", {[8] = 0x01, 0x00, 0x10, 0x0C}, {0x04, 0x50, 0x00, 0x0C}, {0}, {0x03, 0x1C}, {0x25, 0x0C}},
    {"BANERJI", {[9] = 0x25, 0x0A, 0x0B}, {0x19, 0x90, 0x00, 0x0C}, {0}, {0x03, 0x0C}, {0x40, 0x40}},
    {"CENTRAL", {0x98, 0x76, 0x54, 0x32, 0x10, 0x98, 0x76, 0x54, 0x32, 0x10, 0x99, 0x9C},
     {0x31, 0x25, 0x00, 0x0C}, {0}, {0x03, 0x1C}, {0x99, 0x9C}},
  };
  size_t count = sizeof accounts / sizeof *accounts;

  if (!set_interest(accounts, count)) {
    puts("Nothing was changed. Mending those records, and running again.");
    accounts[1].balance[10] = 0x00;
    accounts[2].rate[0] = 0x00;
    if (!set_interest(accounts, count)) return EXIT_FAILURE;
  }

  for (size_t i = 0; i < count; i++) {
    printf("%-8.8s", accounts[i].name);
    print_field(&accounts[i], balance);
    printf(" earns ");
    print_field(&accounts[i], interest);
    putchar('\n');
  }

  puts("Posting the month.");
  Trailer trailer = {"TRAILER", {[12] = 0x0C}};  // A total begins as a packed zero, which has a sign.
  if (!post_month(accounts, count, &trailer)) {
    puts("Nothing was changed, so running again won't pay anyone twice.");
    accounts[1].fee[0] = 0x00;
    accounts[1].fee[1] = 0x0C;
    if (!post_month(accounts, count, &trailer)) return EXIT_FAILURE;
  }

  for (size_t i = 0; i < count; i++) {
    printf("%-8.8searned ", accounts[i].name);
    print_field(&accounts[i], interest);
    printf(", and now has ");
    print_field(&accounts[i], balance);
    putchar('\n');
  }

  printf("The month's total interest is ");
  print_field(&trailer, total_interest);
  putchar('\n');
  return EXIT_SUCCESS;
}
