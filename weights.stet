// Turns weights into probabilities. Links, restarts and warm starts all go through here.

import math
import ./flushing { are_flushed, flush }
import ./sums

pub fn is_weight(x: F64) -> Bool {
  claim result == (0.0 <= x <= F64.max_value())

  x.is_finite() and x >= 0.0
}

// Scales weights so that they add up to one. Returns false, and leaves them alone, if none of them
// is positive.
//
// However many weights there are, each result is within four roundings of its exact value: one in
// its numerator, two in its denominator, and the division. The error bound counts on that. The
// exception is a share under the flush limit, which becomes 0.
pub fn normalize(edit weights: [F64]) -> Bool {
  claim result == any weight in old weights { weight > 0.0 }
  claim if none_negative(old weights) { none_negative(weights) }
  claim are_flushed(weights)
  claim every at, weight in old weights {
    if weight == 0.0 { weights[at] == 0.0 }
  }

  var largest = 0.0
  for weight in weights {
    if weight > largest { largest = weight }
  }

  if largest == 0.0 { return false }

  // Dividing by the largest comes first, since the sum of the weights themselves could overflow.
  divide(edit weights, largest)
  total = sums.positive(math.exact_sum(weights))
  divide(edit weights, total)
  true
}

inline fn divide(edit weights: [F64], divisor: F64) {
  proved require divisor > 0.0

  claim every at, weight in old weights { keeps_sign(weight, weights[at]) }
  claim are_flushed(weights)

  for edit weight in weights { weight = flush(weight / divisor) }
}

spec fn keeps_sign(before: F64, after: F64) -> Bool {
  (before < 0.0 or not after < 0.0) and (before != 0.0 or after == 0.0)
}

// A NaN passes this. `walk.run` rules those out by checking the scores' total.
pub spec fn none_negative(values: [F64]) -> Bool {
  every value in values { not value < 0.0 }
}
