// Compares boosted scores, which may be too small for a float, and says when one is surely higher.
//
// No claim ties `Span.is_above` to the rule for "clearly ahead" in theory.stet, so the proofs alone
// would let a boosted list settle too soon. heights.tests judges it in big integers.

import ../flushing { is_under_flush_limit, products_rise }

// Stands for a boosted score. Only the order of heights means anything.
pub type Height = Int where it > Int.min_value()

// Two factors of this bring the product of any two positive floats up to where no digit is lost.
const lift = (2.0).powi(600)
const lifted_smallest = 5e-324 * lift

// A product is lifted unless it's above this. It's the second normal float and not the first, so
// that a product that's a rounding short of it isn't subnormal. It's far below the flush limit,
// which is for scores: a boosted score is never flushed.
const lift_limit = F64.smallest_normal() * (1.0 + F64.epsilon())

// A higher height always means a higher exact product, since rounding never swaps two numbers. An
// overflow doesn't either. Only one score can be above 1, so it can't make two of them tie.
//
// Heights are found in every pass, so they keep clear of subnormal floats too (flushing.stet).
pub fn height(score: F64, boost: F64) -> Height {
  claim never panics

  // A run's scores are flushed, so only a boost under that limit can make the product subnormal.
  if not (is_under_flush_limit(boost) and surely_needs_lift(score, boost)) {
    product = score * boost
    if product > lift_limit { return bits_of(product) }
  }

  // These all go below the others. A boost that's too large to lift only gets here with a 0.
  lifted = if score > 0.0 { (score * lift) * lift_boost(boost) } else { 0.0 }
  bits_of(lifted) - Int.max_value()
}

// Spares a subnormal product, by trying a larger boost whose product is only just normal.
fn surely_needs_lift(score: F64, boost: F64) -> Bool {
  proved require boost > 0.0

  claim if result { not score * boost > lift_limit }

  if not score > 0.0 { return true }
  larger = lift_limit / score
  boost <= larger and score * larger <= lift_limit
}

// Returns boost * lift. A subnormal float's bits say how many times the smallest float it is.
inline fn lift_boost(boost: F64) -> F64 {
  claim if boost > 0.0 { result > 0.0 }

  if boost < F64.smallest_normal() { F64(bits_of(boost)) * lifted_smallest } else { boost * lift }
}

// Floats that aren't negative are in the same order as their bits, once -0 is taken as 0.
pub inline fn bits_of(x: F64) -> Int { Int(x.bits() & 0x7fff_ffff_ffff_ffff) }

// A boosted score, and how low and how high it would be if all of the error were in that one score.
pub data Span { low: Height, height: Height, high: Height }

// Either of these moves a rounded sum past the exact one.
const downward = 1.0 - F64.epsilon()
const upward = 1.0 + F64.epsilon()

pub fn Span.new(score: F64, boost: F64, bound: F64) -> Span {
  claim never panics
  claim result.height == height(score, boost)
  claim if score >= 0.0 and is_boost(boost) and bound >= 0.0 { result.is_proper() }

  prove if score >= 0.0 and bound >= 0.0 { not (score - bound) * downward > score }
  prove if score >= 0.0 and bound >= 0.0 { (score + bound) * upward >= score }
  proof heights_rise((score - bound) * downward, score, boost)
  proof heights_rise(score, (score + bound) * upward, boost)
  Span {
    low: height((score - bound) * downward, boost),
    height: height(score, boost),
    high: height((score + bound) * upward, boost),
  }
}

// The bound is on the total of all the errors, and they do the most harm if they're all in one of
// the two scores. So the spans may overlap, as long as neither reaches the other's own height.
pub inline fn Span.is_above(self, other: Span) -> Bool {
  @low > other.height and @height > other.high
}

// The claims above use these definitions.

pub spec fn is_boost(boost: F64) -> Bool { 0.0 < boost <= F64.max_value() }

pub spec fn Span.is_proper(self) -> Bool { @low <= @height <= @high }

proof fn heights_rise(lower: F64, higher: F64, boost: F64) {
  claim if not lower > higher and higher >= 0.0 and is_boost(boost) {
    height(lower, boost) <= height(higher, boost)
  }

  if 0.0 < lower <= higher and is_boost(boost) {
    products_rise(lower, higher, boost)
    prove lower * lift > 0.0 and lift_boost(boost) > 0.0
  }
}

// Where the products fit in a float, heights order them just as multiplying by hand does.
pub proof fn heights_follow_products(a: F64, a_boost: F64, b: F64, b_boost: F64) {
  require a * a_boost > lift_limit, b * b_boost >= 0.0

  claim (height(a, a_boost) > height(b, b_boost)) == (a * a_boost > b * b_boost)
  claim (height(a, a_boost) == height(b, b_boost)) == (a * a_boost == b * b_boost)
}
