// Turns weights into probabilities. Links, restarts and warm starts all go through here.

import cost
import math

pub fn is_weight(x: F64) -> Bool {
  claim result == (0.0 <= x <= F64.max_value())

  x.is_finite() and x >= 0.0
}

// Scales weights so that they add up to one. Returns false, and leaves them alone, if none of them
// is positive.
//
// However many weights there are, each result is within four roundings of its exact value: one in
// its numerator, two in its denominator, and the division. The error bound counts on that.
pub fn normalize(edit weights: [F64]) -> Bool {
  claim result == any weight in old weights { weight > 0.0 }
  claim cost.steps() <= 110 * weights.size + 1000

  var largest = 0.0
  for weight in weights {
    if weight > largest { largest = weight }
  }

  if largest == 0.0 { return false }

  // Dividing by the largest comes first, since the sum of the weights themselves could overflow.
  for edit weight in weights { weight /= largest }
  total = math.exact_sum(weights)
  for edit weight in weights { weight /= total }
  true
}
