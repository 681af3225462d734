// Judges scores in whole numbers of any size. It's written from the spec, and shares nothing with
// the package. `solve` solves a small graph's equations, and never iterates or rounds.

import big { Integer }

// Node i's exact score is numerators[i] / denominator, and the denominator is positive.
pub data Exact { numerators: List<Integer>, denominator: Integer }

// Let w[j][i] be the weight from j to i, where a dead end has the restart weights r. Let W[j] and R
// be their totals, and write each score as W[j] z[j]. Then for each node i,
//
//     W[i] z[i] - damping * (the sum of w[j][i] z[j]) = (1 - damping) r[i] / R
pub fn solve(links: [(Int, Int, F64)], restart: [F64], damping: F64) -> Exact {
  size = restart.size
  places = binary_places(links.map(link => link.2) + restart + [damping])
  (one, d) = (scaled(1.0, places), scaled(damping, places))
  r = restart.map(weight => scaled(weight, places))

  var w = List.filled(size, List.filled(size, zero()))
  for (from, to, weight) in links { w[from][to] = w[from][to].add(scaled(weight, places)) }
  for edit row in w {
    if total(row).is_zero() { row = r }
  }

  var left = List.filled_by(size, i => List.filled_by(size, j => d.mul(w[j][i]).neg()))
  for i in 0..size { left[i][i] = left[i][i].add(one.mul(total(w[i]))) }
  right = r.map(weight => one.sub(d).mul(weight))

  // This is Cramer's rule.
  numerators = List.filled_by(size, node => {
    var replaced = copy left
    for i in 0..size { replaced[i][node] = right[i] }
    total(w[node]).mul(determinant(replaced))
  })

  Exact { numerators, denominator: determinant(left).mul(total(r)) }
}

// Whether the scores' total absolute distance from the exact ones is at most `bound`.
pub fn Exact.is_within(self, bound: F64, scores: [F64]) -> Bool {
  require scores.size == @numerators.size

  places = binary_places(scores + [bound])
  var distance = zero()
  for node, score in scores {
    gap = scaled(score, places).mul(@denominator).sub(@numerators[node].shl(places))
    distance = distance.add(gap.abs())
  }

  distance.compare(scaled(bound, places).mul(@denominator)) <= 0
}

// Returns each node's exact score times its boost, all scaled alike.
pub fn Exact.boosted(self, boosts: [F64]) -> List<Integer> {
  places = binary_places(boosts)
  List.filled_by(boosts.size, node => @numerators[node].mul(scaled(boosts[node], places)))
}

// Whether the scores are within `bound` of the exact answer, on a graph that's too large to solve.
// A step shrinks their error by the damping, so if it moves them by m, their error is at most
// m / (1 - damping). This may say no of scores that are within the bound, but never the reverse.
pub fn vouches_for(
  links: [(Int, Int, F64)],
  restart: [F64],
  damping: F64,
  scores: [F64],
  bound: F64,
) -> Bool {
  require scores.size == restart.size

  // The step is worked out in units of 2^-places, and each quotient loses less than one of those.
  places = binary_places(links.map(link => link.2) + restart + scores + [damping, bound]) + 64
  lost = Integer.from_int(links.size + 2 * scores.size + 1)
  (one, d) = (scaled(1.0, places), scaled(damping, places))
  (x, r) = (scores.map(score => scaled(score, places)), restart.map(w => scaled(w, places)))

  var outgoing = List.filled(x.size, zero()), arriving = List.filled(x.size, zero())
  for (from, _, weight) in links { outgoing[from] = outgoing[from].add(scaled(weight, places)) }
  for (from, to, weight) in links {
    if weight == 0.0 { continue }
    arriving[to] = arriving[to].add(share(x[from], scaled(weight, places), outgoing[from]))
  }

  stranded = total(List.filled_by(x.size, i => if outgoing[i].is_zero() { x[i] } else { zero() }))
  (jumping, all_restarts) = (share(stranded, d, one).add(one.sub(d)), total(r))
  moved = total(List.filled_by(x.size, i => {
    share(arriving[i], d, one).add(share(jumping, r[i], all_restarts)).sub(x[i]).abs()
  }))

  moved.add(lost).mul(one).compare(scaled(bound, places).mul(one.sub(d))) <= 0
}

// Returns amount * part / whole, rounded down.
fn share(amount: Integer, part: Integer, whole: Integer) -> Integer {
  (amount.mul(part).div_rem_floor(whole) else panic("the whole is positive")).quotient
}

fn determinant(rows: [List<Integer>]) -> Integer {
  if rows.size == 1 { return rows[0][0] }
  var sum = zero()
  for at, row in rows {
    if row[0].is_zero() { continue }
    minor = (rows[..at] + rows[at + 1..]).map(other => copy other[1..])
    term = row[0].mul(determinant(minor))
    sum = if at % 2 == 0 { sum.add(term) } else { sum.sub(term) }
  }

  sum
}

// Returns a power of two that makes all of these floats whole.
fn binary_places(xs: [F64]) -> Size { max(xs.map(x => 53 - x.frexp().1).max() else 0, 53) }

// Returns x * 2^places.
fn scaled(x: F64, places: Size) -> Integer {
  (fraction, exponent) = x.frexp()
  digits = Integer.from_float(fraction.ldexp(53)) else panic("x is finite")
  digits.shl(exponent - 53 + places)
}

fn total(xs: [Integer]) -> Integer {
  var sum = zero()
  for x in xs { sum = sum.add(x) }
  sum
}

fn zero() -> Integer { Integer.from_int(0) }

test "the model agrees with a case that was solved by hand" {
  exact = solve([(0, 1, 3.0)], [1.0, 1.0], 0.5)
  expect exact.numerators[0].mul_int(5) == exact.denominator.mul_int(2)
  expect exact.numerators[1].mul_int(5) == exact.denominator.mul_int(3)
  expect exact.is_within(0.2000001, [0.5, 0.5]) and not exact.is_within(0.1999999, [0.5, 0.5])

  // Neither 2/5 nor 3/5 is a float, and the model can tell.
  expect exact.is_within(1e-16, [0.4, 0.6]) and not exact.is_within(1e-17, [0.4, 0.6])
}

test "scores are only vouched for within a bound that's true" {
  // The error is 1/5, and a step moves the scores by 1/4.
  expect vouches_for([(0, 1, 3.0)], [1.0, 1.0], 0.5, [0.5, 0.5], 0.5000001)
  expect not vouches_for([(0, 1, 3.0)], [1.0, 1.0], 0.5, [0.5, 0.5], 0.4999999)
  expect vouches_for([(0, 1, 3.0)], [1.0, 1.0], 0.5, [0.4, 0.6], 1e-15)
  expect not vouches_for([(0, 1, 3.0)], [1.0, 1.0], 0.5, [0.4, 0.6], 1e-17)
}
