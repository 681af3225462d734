// Compares boosted scores, which may be too small for a float, and says when one is surely higher.

// Stands for a boosted score. Only the order of heights means anything.
pub type Height = Int where it > Int.min_value()

// Two factors of this bring the product of any two positive floats up to where no digit is lost.
const lift = (2.0).powi(600)

// A higher height always means a higher exact product, since rounding never swaps two numbers. An
// overflow doesn't either. Only one score can be above 1, so it can't make two of them tie.
pub inline fn height(score: F64, boost: F64) -> Height {
  product = score * boost
  if product > F64.smallest_normal() { return bits_of(product) }

  // These all go below the others. A boost that's too large to lift only gets here with a 0.
  lifted = if score > 0.0 { (score * lift) * (boost * lift) } else { 0.0 }
  bits_of(lifted) - Int.max_value()
}

// Floats that aren't negative are in the same order as their bits, once -0 is taken as 0.
pub inline fn bits_of(x: F64) -> Int { Int(x.abs().bits()) }

// A boosted score, and how low and how high it would be if all of the error were in that one score.
pub data Span { low: Height, height: Height, high: Height }

// Either of these moves a rounded sum past the exact one.
const downward = 1.0 - F64.epsilon()
const upward = 1.0 + F64.epsilon()

pub inline fn Span.new(score: F64, boost: F64, bound: F64) -> Span {
  Span {
    low: height((score - bound) * downward, boost),
    height: height(score, boost),
    high: height((score + bound) * upward, boost),
  }
}

// The bound is on the total of all the errors, and they do the most harm if they're all in one of
// the two scores. So the spans may overlap, as long as neither reaches the other's own height.
pub inline fn Span.is_above(self, other: Span) -> Bool {
  @low > other.height and @height > other.high
}
