// Steps and records that several tests make.
#pragma once
#include <stdlib.h>
#include "packed_formula.h"

// Initializes an array with interest = balance * rate * days / 365, and then balance = balance + interest - fee.
// It's a macro so that the formulas last as long as the caller's array does.
#define MONTH_STEPS(balance, rate, days, fee, interest) { \
  {packed_FORMULA(packed_field(balance), packed_field(rate), packed_MULTIPLY, packed_field(days), packed_MULTIPLY, \
                  packed_constant("365"), packed_DIVIDE), \
   interest, packed_Round_half_even}, \
  {packed_FORMULA(packed_field(balance), packed_field(interest), packed_ADD, packed_field(fee), packed_SUBTRACT), \
   balance, packed_Round_half_even}, \
}

// Writes a number that fits a signed field, in units of its last place.
static inline void store(uint8_t *record, packed_Field field, int units) {
  uint8_t *last = record + field.offset + field.digits / 2;
  memset(record + field.offset, 0, field.digits / 2);
  *last = units < 0 ? 0xD : 0xC;
  for (int place = 1, rest = abs(units); rest; place++, rest /= 10) last[-(place / 2)] |= rest % 10 << place % 2 * 4;
}

// Reads a field whose sign is C or D, in the same units.
static inline int64_t load(const uint8_t *record, packed_Field field) {
  const uint8_t *last = record + field.offset + field.digits / 2;
  int64_t units = 0;
  for (int place = field.digits; place >= 1; place--) units = 10 * units + (last[-(place / 2)] >> place % 2 * 4 & 0xF);
  return (*last & 0xF) == 0xD ? -units : units;
}
