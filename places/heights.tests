import big { Integer }
import random

const smallest = 5e-324

test "products that are equal as floats have the same height" {
  expect height(0.3, 0.5) == height(0.15, 1.0) and height(0.75, 1.0 / 3.0) == height(0.25, 1.0)
  expect height(smallest, 0.5) == height(0.5, smallest)
}

test "products that are too small for a float keep their order" {
  expect height(0.3571, smallest) > height(0.3568, smallest)
  expect height(smallest, smallest) > height(each(0.0, -0.0), each(1.0, F64.max_value()))
}

test "no boost lifts a score of 0" {
  expect height(each(0.0, -0.0), each(smallest, F64.max_value())) == height(0.0, 1.0)
}

test "a score that rounding put above 1 can take the largest boost" {
  expect Span(1.0 + F64.epsilon(), F64.max_value(), 1e-9).is_above(Span(0.0, F64.max_value(), 1e-9))
}

test "a span is only above another if it leads by more than the bound times the larger boost" {
  // The boosted scores are 1 and 1/2 in both pairs, and the larger boost is 4.
  for (first, second) in [((0.25, 4.0), (0.5, 1.0)), ((0.5, 2.0), (0.125, 4.0))] {
    expect Span(first.0, first.1, 0.1249).is_above(Span(second.0, second.1, 0.1249))
    expect not Span(first.0, first.1, 0.125).is_above(Span(second.0, second.1, 0.125))
  }
}

// Returns x * 2^1126, which is whole for any float.
fn whole(x: F64) -> Integer {
  (fraction, exponent) = x.frexp()
  (Integer.from_float(fraction.ldexp(53)) else panic("x is finite")).shl(exponent + 1073)
}

// Moves a float by up to three steps either way, and keeps it finite and above 0.
fn nudged(edit rng: random.Rng, x: F64) -> F64 {
  (x * (1.0 + F64(rng.between(-3, 3)) * F64.epsilon())).clamp(smallest, F64.max_value())
}

fn any_boost(edit rng: random.Rng) -> F64 { (1.0 + rng.float()).ldexp(rng.between(-1074, 1023)) }

test "a higher height is a higher product, and equal ones are within a rounding" (seed: u32) {
  var rng = random.new(seed)
  for _ in 0..20 {
    (score, other) = (rng.float().ldexp(-rng.below(1075)), rng.float().ldexp(-rng.below(900)))
    boost = any_boost(edit rng)
    rival = if rng.below(4) == 0 {
      any_boost(edit rng)
    } else {
      nudged(edit rng, score / other * boost)
    }

    (product, other_product) = (whole(score).mul(whole(boost)), whole(other).mul(whole(rival)))
    if height(score, boost) == height(other, rival) {
      expect product.sub(other_product).abs().shl(52).compare(product) <= 0
    } else {
      expect (height(score, boost) > height(other, rival)) == (product.compare(other_product) > 0)
    }
  }
}

test "rounding never makes a lead look sure, and costs it little" (seed: u32) {
  var rng = random.new(seed)
  for _ in 0..20 {
    (score, other, boost) = (rng.float(), rng.float(), any_boost(edit rng))
    rival = nudged(edit rng, boost * rng.float().ldexp(rng.between(-3, 3)))
    larger = max(boost, rival)

    // This bound is about as large as the lead can bear.
    bound = nudged(edit rng, score * (boost / larger) - other * (rival / larger))
    lead = whole(score).mul(whole(boost)).sub(whole(other).mul(whole(rival)))
    if Span(score, boost, bound).is_above(Span(other, rival, bound)) {
      expect lead.compare(whole(bound).mul(whole(larger))) > 0
    } else {
      expect lead.compare(whole(bound + 1e-15).mul(whole(larger))) <= 0
    }
  }
}

test "a boost under the flush limit gives the height that plain multiplying does" (seed: u32) {
  var rng = random.new(seed)
  for _ in 0..20 {
    score = (1.0 + rng.float()).ldexp(-rng.between(-4, 490))
    edge = nudged(edit rng, F64.smallest_normal() / score)
    boost = if rng.below(2) == 0 {
      edge
    } else {
      (1.0 + rng.float()).ldexp(-rng.between(500, 1074))
    }

    // Only such a boost is multiplied with care, so swapping the two takes the plain way.
    expect height(score, boost) == height(boost, score)
  }
}

test "products keep their order on each side of the smallest normal float" {
  (score, other) = (each(1.0, 0.5, (0.5).powi(600)), each(1.0, (0.5).powi(600)))
  product = F64.smallest_normal() + F64(each(-3..=3)) * smallest
  expect height(score, product / score) == height(other, product / other)
  expect height(score, (product + smallest) / score) > height(other, product / other)
}
