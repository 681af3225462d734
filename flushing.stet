// Keeps a pass clear of subnormal floats, which a processor may take fifty times as long to
// multiply.
//
// So a score or a chance under the flush limit becomes 0. Any other is large enough that the
// product of two is a normal float.

// The square of this is a normal float. Callers need their scores' digits down to 1e-100, and even
// this much from every link in every pass would add up to far less than the last of those.
const flush_limit = 1e-150

pub inline fn is_under_flush_limit(x: F64) -> Bool { 0.0 < x < flush_limit }

// Returns 0 in place of a number that's under the limit.
pub inline fn flush(x: F64) -> F64 {
  claim not is_under_flush_limit(result)
  claim identical(result, x) or (result == 0.0 and x.abs() < 1e-140)

  // One comparison needs no branch. Two would, and scattered zeros make that one hard to predict.
  if x.abs() < flush_limit { 0.0 } else { x }
}

// The claims here and in other modules use this definition.

pub spec fn are_flushed(values: [F64]) -> Bool {
  every value in values { not is_under_flush_limit(value) }
}

pub proof fn products_are_normal(a: F64, b: F64) {
  require a > 0.0, b > 0.0, not is_under_flush_limit(a), not is_under_flush_limit(b)

  claim a * b > F64.smallest_normal()

  products_rise(flush_limit, a, b)
  products_rise(flush_limit, b, flush_limit)
}

pub proof fn products_rise(lower: F64, higher: F64, factor: F64) {
  require 0.0 < lower <= higher, factor > 0.0

  claim 0.0 <= lower * factor <= higher * factor
}
