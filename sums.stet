// math's exact sums have no claims, so a proof knows nothing of their values. What the proofs need
// to know of one is checked here instead, at the cost of a comparison. No input can fail these.

// For a sum of numbers that aren't negative.
pub inline fn not_negative(sum: F64) -> F64 {
  require sum >= 0.0

  sum
}

// For a sum of numbers that aren't negative, and aren't all 0.
pub inline fn positive(sum: F64) -> F64 {
  require sum > 0.0

  sum
}
