// Reads how a call ended.
#pragma once
#include "expect.h"
#include "packed.h"

// This stands in place of a refusal's kind, when there was no refusal.
enum { ACCEPTED = -1 };

// Returns ACCEPTED or the kind of a single operation's refusal, which it drops.
static inline int verdict_of(packed_NothingOrRefusal outcome) {
  if (outcome.kind == packed_NothingOrRefusal_ok) return ACCEPTED;
  int kind = outcome.failed.kind;
  packed_drop_Refusal(&outcome.failed);
  return kind;
}

// Expects a posting to be ACCEPTED, or else refused for this reason at this step. It drops any refusal.
static inline void expect_outcome(packed_NothingOrPostingRefusal outcome, int reason, int step) {
  EXPECT((outcome.kind == packed_NothingOrPostingRefusal_ok) == (reason == ACCEPTED));
  if (reason == ACCEPTED) return;
  EXPECT(outcome.failed.reason.kind == reason && outcome.failed.step == step);
  packed_drop_PostingRefusal(&outcome.failed);
}
