// math's exact sums have no claims, so a proof knows nothing of their values. What the proofs need
// to know of one is checked here instead. Only a bug can fail these, and no input should.

import math

// For a sum of numbers that aren't negative.
pub inline fn not_negative(sum: F64) -> F64 {
  if not sum >= 0.0 { panic("an exact sum should have been at least 0") }
  sum
}

// For a sum of numbers that aren't negative, and aren't all 0.
pub inline fn positive(sum: F64) -> F64 {
  if not sum > 0.0 { panic("an exact sum should have been positive") }
  sum
}

// A pass's rounding is under 1e-14 in all (bound.stet). A NaN or an infinity fails this too.
pub fn adds_up_to_one(scores: [F64]) -> Bool { math.exact_sum(scores).is_near(1.0, 1e-14) }

pub fn check_total(scores: [F64]) {
  if not adds_up_to_one(scores) { panic("a pass lost more to rounding than the bound allows") }
}
