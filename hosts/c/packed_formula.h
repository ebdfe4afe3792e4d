// Shorthand for the formulas of packed_post. Copy this file into your job. An operator comes after
// its two operands, so (a + b) / 2 is
//
//   packed_FORMULA(packed_field(a), packed_field(b), packed_ADD, packed_constant("2"), packed_DIVIDE)
#ifndef packed_FORMULA_H
#define packed_FORMULA_H
#include <string.h>
#include "packed.h"

// Like a local array, a formula lasts until the end of the block that it's written in.
#define packed_FORMULA(...) \
  ((packed_TermSlice){(packed_Term[]){__VA_ARGS__}, sizeof((packed_Term[]){__VA_ARGS__}) / sizeof(packed_Term)})

#define packed_ADD ((packed_Term){.kind = packed_Term_add})
#define packed_SUBTRACT ((packed_Term){.kind = packed_Term_subtract})
#define packed_MULTIPLY ((packed_Term){.kind = packed_Term_multiply})
#define packed_DIVIDE ((packed_Term){.kind = packed_Term_divide})

static inline packed_Term packed_field(packed_Field field) {
  return (packed_Term){.kind = packed_Term_field, .field = field};
}

// The text isn't copied. NULL is a constant that was left out, which a call refuses.
static inline packed_Term packed_constant(const char *text) {
  return (packed_Term){.kind = packed_Term_constant, .constant = {(const uint8_t *)text, text ? strlen(text) : 0}};
}

#endif
