// Shorthand for the formulas of packed_post. Copy this file into your job. An operator comes after
// its two operands, so (a + b) / 2 is
//
//   packed_FORMULA(packed_field(a), packed_field(b), packed_ADD, packed_constant("2"), packed_DIVIDE)
#ifndef packed_FORMULA_H
#define packed_FORMULA_H
#include <string.h>
#include "packed.h"

// Like a local array, a formula lasts until the end of the block that it's written in, such as one
// pass of a loop. To keep it for longer, use packed_copy_formula.
#define packed_FORMULA(...) \
  ((packed_TermSlice){(packed_Term[]){__VA_ARGS__}, sizeof((packed_Term[]){__VA_ARGS__}) / sizeof(packed_Term)})

#define packed_ADD ((packed_Term){.kind = packed_Term_add})
#define packed_SUBTRACT ((packed_Term){.kind = packed_Term_subtract})
#define packed_MULTIPLY ((packed_Term){.kind = packed_Term_multiply})
#define packed_DIVIDE ((packed_Term){.kind = packed_Term_divide})

static inline packed_Term packed_field(packed_Field field) {
  return (packed_Term){.kind = packed_Term_field, .field = field};
}

// The text isn't copied. NULL is a constant that was left out, which a call refuses.
static inline packed_Term packed_constant(const char *text) {
  return (packed_Term){.kind = packed_Term_constant, .constant = {(const uint8_t *)text, text ? strlen(text) : 0}};
}

// Returns a copy of a formula and of its constants' texts, which lasts until packed_free_formula. If
// there's no memory, the copy has no terms, which a call refuses with no_operation.
static inline packed_TermSlice packed_copy_formula(packed_TermSlice formula) {
  const packed_TermSlice no_terms = {NULL, 0};
  size_t size = formula.size * sizeof(packed_Term);
  for (size_t i = 0; i < formula.size; i++) {
    if (formula.data[i].kind != packed_Term_constant) continue;
    if (__builtin_add_overflow(size, formula.data[i].constant.size, &size)) return no_terms;
  }

  // This does without stdlib.h, whose names, such as div, could clash with a job's own.
  packed_Term *terms = (packed_Term *)__builtin_malloc(size);
  if (!terms) return no_terms;

  uint8_t *text = (uint8_t *)(terms + formula.size);
  for (size_t i = 0; i < formula.size; i++) {
    terms[i] = formula.data[i];
    if (terms[i].kind != packed_Term_constant || terms[i].constant.size == 0) continue;
    memcpy(text, terms[i].constant.data, terms[i].constant.size);
    terms[i].constant.data = text;
    text += terms[i].constant.size;
  }
  return (packed_TermSlice){terms, formula.size};
}

// Frees what packed_copy_formula returned. That's left with no terms, so a later call refuses it.
static inline void packed_free_formula(packed_TermSlice *formula) {
  __builtin_free((void *)(uintptr_t)formula->data);
  *formula = (packed_TermSlice){NULL, 0};
}

#endif
