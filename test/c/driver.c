// Runs the jobs that reference.py writes to its input, each on a batch of one record. A job is an
// operation, a rounding rule, three fields, the record's size, and its bytes in hexadecimal. The
// answer is a line with the record's bytes, and then the problem if there was one.
#include <inttypes.h>
#include <stdio.h>
#include <stdlib.h>
#include "packed.h"

static bool read_field(packed_Field *field) {
  return scanf("%" SCNd64 " %" SCNd64 " %" SCNd32 " %" SCNu8, &field->offset, &field->digits, &field->scale,
               &field->signedness) == 4;
}

int main(void) {
  packed_Operation operation;
  packed_Round rounding;
  while (scanf("%" SCNu8 " %" SCNu8, &operation.kind, &rounding) == 2) {
    packed_Field left, right, destination;
    size_t size;
    if (!read_field(&left) || !read_field(&right) || !read_field(&destination)) return EXIT_FAILURE;
    switch (operation.kind) {
      case packed_Operation_add: operation.add = (packed_Operands){left, right}; break;
      case packed_Operation_multiply: operation.multiply = (packed_Operands){left, right}; break;
      case packed_Operation_divide: operation.divide = (packed_Operands){left, right}; break;
      case packed_Operation_rescale: operation.rescale = left; break;
    }

    uint8_t *record;
    if (scanf("%zu", &size) != 1 || !(record = malloc(size))) return EXIT_FAILURE;
    for (size_t i = 0; i < size; i++) {
      if (scanf("%2" SCNx8, &record[i]) != 1) return EXIT_FAILURE;
    }

    packed_NothingOrRefusal outcome =
      packed_apply((packed_MutableBytes){record, size}, size, &operation, &destination, rounding);
    for (size_t i = 0; i < size; i++) printf("%02x", record[i]);
    if (outcome.kind == packed_NothingOrRefusal_failed) {
      if (outcome.failed.kind != packed_Refusal_bad_records) return EXIT_FAILURE;
      packed_Text why = packed_describe(&outcome.failed.bad_records.data[0].problem);
      printf(" %.*s", (int)why.size, why.data);
      packed_drop_Text(&why);
      packed_drop_Refusal(&outcome.failed);
    }
    putchar('\n');
    free(record);
  }
}
