// Proves the inequality behind the bound, in exact arithmetic, for every graph.
//
// This is about the walk that the spec describes, and no code runs it. What ties it to the code is
// the count of roundings in bound.stet, which is on paper.
//
// Every float is a fraction, so whole numbers are enough. A chance is written as a multiple of
// 1 / `one`, and a score as a multiple of 1 / `unit`, and both of those can be as large as needed.

pub spec data Walk {
  one: Int,
  damping: Int,
  restart: List<Int>,
  // links[from][to] is the chance that a walker who follows a link takes that one.
  links: List<List<Int>>,
}

pub spec fn Walk.nodes(self) -> [Int] { range_list(0, @restart.size) }

spec fn Walk.is_shared_out(self, chances: [Int]) -> Bool {
  chances.size == @restart.size
    and (every chance in chances { chance >= 0 })
    and @nodes().sum(node => entry(chances, node)) == @one
}

spec fn is_dead_end(row: [Int]) -> Bool {
  every chance in row { chance == 0 }
}

pub spec fn Walk.is_valid(self) -> Bool {
  0 <= @damping < @one
    and @is_shared_out(@restart)
    and every row in @links { is_dead_end(row) or @is_shared_out(row) }
}

spec fn entry(xs: [Int], at: Int) -> Int { xs.get(at) else 0 }

// A walker at a dead end jumps as it would on a restart.
spec fn Walk.chance(self, from: Int, to: Int) -> Int {
  opaque
  if @links.get(from) is some(row) and not is_dead_end(row) { return entry(row, to) }
  entry(@restart, to)
}

// A node's score after one step, as a multiple of 1 / (unit * one * one).
pub spec fn Walk.step(self, unit: Int, scores: [Int], to: Int) -> Int {
  @damping * @inflow(scores, to) + (@one - @damping) * entry(@restart, to) * unit
}

spec fn Walk.inflow(self, scores: [Int], to: Int) -> Int {
  opaque
  @nodes().sum(from => @chance(from, to) * entry(scores, from))
}

spec fn gap(a: Int, b: Int) -> Int { max(a - b, b - a) }

pub spec fn Walk.distance(self, a: [Int], b: [Int]) -> Int {
  @nodes().sum(node => gap(entry(a, node), entry(b, node)))
}

// How far `after` is from an exact step from `before`, as a multiple of 1 / (unit * one * one).
pub spec fn Walk.miss(self, unit: Int, before: [Int], after: [Int]) -> Int {
  @nodes().sum(node => gap(@one * @one * entry(after, node), @step(unit, before, node)))
}

// The exact answer is the scores that a step leaves as they are.
pub spec fn Walk.is_answer(self, unit: Int, scores: [Int]) -> Bool {
  every node in 0..@restart.size {
    @step(unit, scores, node) == @one * @one * entry(scores, node)
  }
}

// Say that a pass is given x, aims at a step from n, and returns y. Whatever those three are,
//
//     (1 - d) |y - answer| <= d |x - y| + d |x - n| + |y - step(n)|
//
// The last two terms are rounding. With x = n = y, it's the rule that `vouches_for` tests by.
pub proof fn the_bound_holds(walk: Walk, unit: Int, answer: [Int], x: [Int], n: [Int], y: [Int]) {
  require walk.is_valid(), walk.is_answer(unit, answer)

  claim (walk.one - walk.damping) * walk.one * walk.distance(y, answer)
    <= walk.damping * walk.one * (walk.distance(x, y) + walk.distance(x, n)) + walk.miss(unit, n, y)

  a_step_shrinks_distance(walk, unit, n, answer)
  prove every node in walk.nodes() {
    walk.one * walk.one * gap(entry(y, node), entry(answer, node))
      <= gap(walk.one * walk.one * entry(y, node), walk.step(unit, n, node))
        + gap(walk.step(unit, n, node), walk.step(unit, answer, node))
  }

  sum_scaled(
    walk.nodes(),
    walk.one * walk.one,
    node => gap(entry(y, node), entry(answer, node)),
    node => walk.one * walk.one * gap(entry(y, node), entry(answer, node)),
  )
  prove walk.one * walk.one * walk.distance(y, answer)
    <= walk.miss(unit, n, y) + walk.distance_after_step(unit, n, answer)
  prove walk.distance(n, answer)
    <= walk.distance(x, n) + walk.distance(x, y) + walk.distance(y, answer)
}

// These definitions give the answer that tests/exact.tests works out by hand, 2/5 and 3/5, for one
// link into a dead end at a damping of 1/2.
pub proof fn one_link_has_its_answer() {
  spec walk = Walk { one: 2, damping: 1, restart: [1, 1], links: [[0, 2], [0, 0]] }

  claim walk.is_valid() and walk.is_answer(5, [2, 3])
}

// So a warm start has no other answer to approach.
pub proof fn there_is_one_answer(walk: Walk, unit: Int, a: [Int], b: [Int]) {
  require walk.is_valid(), walk.is_answer(unit, a), walk.is_answer(unit, b)

  claim walk.distance(a, b) == 0

  the_bound_holds(walk, unit, b, a, a, a)
  prove walk.miss(unit, a, a) == 0
  prove walk.distance(a, a) == 0
}

// If the scores are within the bound, a candidate's true place is between its best and worst ones,
// whether it wins every exact tie or loses every one. A node that's beyond `boosts` has a boost
// of 1.
pub proof fn the_places_hold(
  walk: Walk,
  scores: [Int],
  answer: [Int],
  boosts: [Int],
  bound: Int,
  candidates: [Int],
  node: Int,
) {
  require walk.distance(scores, answer) <= bound, candidates.has(node)
  require every other in candidates { 0 <= other < walk.restart.size }
  require every boost in boosts { boost > 0 }

  spec best = 1 + candidates.count(other => leads(scores, boosts, bound, other, node))
  spec worst = candidates.count(other => not leads(scores, boosts, bound, node, other))
  spec truth = boosted(answer, boosts, node)
  claim best <= 1 + candidates.count(other => boosted(answer, boosts, other) > truth)
  claim worst >= candidates.count(other => boosted(answer, boosts, other) >= truth)

  prove every other in candidates {
    (if leads(scores, boosts, bound, other, node) { boosted(answer, boosts, other) > truth })
      and if leads(scores, boosts, bound, node, other) { truth > boosted(answer, boosts, other) }
  } by {
    a_lead_is_real(walk, scores, answer, boosts, bound, other, node)
    a_lead_is_real(walk, scores, answer, boosts, bound, node, other)
  }
}

spec fn boost_of(boosts: [Int], node: Int) -> Int { boosts.get(node) else 1 }

spec fn boosted(scores: [Int], boosts: [Int], node: Int) -> Int {
  boost_of(boosts, node) * entry(scores, node)
}

spec fn leads(scores: [Int], boosts: [Int], bound: Int, a: Int, b: Int) -> Bool {
  boosted(scores, boosts, a) - boosted(scores, boosts, b)
    > max(boost_of(boosts, a), boost_of(boosts, b)) * bound
}

proof fn a_lead_is_real(
  walk: Walk,
  scores: [Int],
  answer: [Int],
  boosts: [Int],
  bound: Int,
  a: Int,
  b: Int,
) {
  require walk.distance(scores, answer) <= bound,
    0 <= a < walk.restart.size,
    0 <= b < walk.restart.size
  require every boost in boosts { boost > 0 }

  claim if leads(scores, boosts, bound, a, b) {
    boosted(answer, boosts, a) > boosted(answer, boosts, b)
  }

  if a != b {
    two_errors_fit(walk.restart.size, scores, answer, min(a, b), max(a, b))
    (a_error, b_error) =
      (gap(entry(scores, a), entry(answer, a)), gap(entry(scores, b), entry(answer, b)))
    larger = max(boost_of(boosts, a), boost_of(boosts, b))
    prove larger * a_error + larger * b_error <= larger * bound
  }
}

proof fn two_errors_fit(size: Int, a: [Int], b: [Int], first: Int, second: Int) {
  require 0 <= first < second < size

  claim gap(entry(a, first), entry(b, first)) + gap(entry(a, second), entry(b, second))
    <= range_list(0, size).sum(node => gap(entry(a, node), entry(b, node)))

  range_list_join(0, second, size)
  prove gap(entry(a, first), entry(b, first))
    <= range_list(0, second).sum(node => gap(entry(a, node), entry(b, node)))
  prove gap(entry(a, second), entry(b, second))
    <= range_list(second, size).sum(node => gap(entry(a, node), entry(b, node)))
}

spec fn Walk.distance_after_step(self, unit: Int, a: [Int], b: [Int]) -> Int {
  @nodes().sum(node => gap(@step(unit, a, node), @step(unit, b, node)))
}

// A step hands on at most the fraction d of any difference.
proof fn a_step_shrinks_distance(walk: Walk, unit: Int, a: [Int], b: [Int]) {
  require walk.is_valid()

  claim walk.distance_after_step(unit, a, b) <= walk.damping * walk.one * walk.distance(a, b)

  nodes = walk.nodes()
  prove every from in nodes {
    nodes.sum(to => walk.carried(a, b, from, to)) == walk.one * gap(entry(a, from), entry(b, from))
  } by {
    no_walker_is_lost(walk, from)
    sum_scaled(
      nodes,
      gap(entry(a, from), entry(b, from)),
      to => walk.chance(from, to),
      to => walk.carried(a, b, from, to),
    )
  }

  prove every to in nodes {
    gap(walk.inflow(a, to), walk.inflow(b, to)) <= nodes.sum(from => walk.carried(a, b, from, to))
  } by {
    inflows_differ_by_what_is_carried(walk, a, b, to)
  }

  sum_by_rows_or_columns(
    nodes,
    nodes,
    (from, to) => walk.carried(a, b, from, to),
    from => walk.one * gap(entry(a, from), entry(b, from)),
    to => nodes.sum(from => walk.carried(a, b, from, to)),
  )
  prove nodes.sum(to => gap(walk.inflow(a, to), walk.inflow(b, to)))
    <= walk.one * walk.distance(a, b)

  sum_scaled(
    nodes,
    walk.damping,
    to => gap(walk.inflow(a, to), walk.inflow(b, to)),
    to => gap(walk.step(unit, a, to), walk.step(unit, b, to)),
  )
}

// The part of the difference at `from` that goes to `to`.
spec fn Walk.carried(self, a: [Int], b: [Int], from: Int, to: Int) -> Int {
  @chance(from, to) * gap(entry(a, from), entry(b, from))
}

proof fn no_walker_is_lost(walk: Walk, from: Int) {
  require walk.is_valid()

  claim walk.nodes().sum(to => walk.chance(from, to)) == walk.one
}

proof fn inflows_differ_by_what_is_carried(walk: Walk, a: [Int], b: [Int], to: Int) {
  require walk.is_valid()

  claim gap(walk.inflow(a, to), walk.inflow(b, to))
    <= walk.nodes().sum(from => walk.carried(a, b, from, to))

  prove every from in walk.nodes() { walk.chance(from, to) >= 0 }
}
