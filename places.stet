// Picks the candidates with the highest scores, and works out which places each could really hold.

// The nodes that may be listed, in ascending order, and how many of them are.
pub type Contest { pub readonly candidates: List<u32>, pub readonly length: Size }
  claim is_ascending(@candidates) and @length <= @candidates.size

pub data Placing { node: u32, best: Int, worst: Int }

pub fn Contest.new(is_candidate: [Bool], length: Int) -> Contest {
  proved require length >= 0, is_candidate.size <= u32.max_value()

  claim result.candidates.map(node => Int(node))
    == range_list(0, is_candidate.size).filter(node => is_candidate[node])
  claim every node in result.candidates { node < is_candidate.size and is_candidate[node] }
  claim result.length == min(length, result.candidates.size)

  var candidates = List<u32>()
  for node, may_be_listed in is_candidate {
    invariant candidates.map(other => Int(other))
      == range_list(0, node).filter(other => is_candidate[other])

    if may_be_listed { candidates.push(u32(node)) }
  }

  Contest { length: min(length, candidates.size), candidates }
}

// Returns the list, with the highest score first.
pub fn Contest.placings(self, scores: [F64], bound: F64) -> List<Placing> {
  proved require have_scores(@candidates, scores)

  claim terminates
  claim never panics
  claim result.size == @length and every placing in result { @candidates.has(placing.node) }
  claim result.map(placing => placing.node) == in_order(@candidates, scores)[..@length]
  claim if are_numbers(scores) and bound >= 0.0 {
    every placing in result { @is_counted(scores, bound, placing) }
  }

  claim if are_numbers(scores) {
    is_top(result.map(placing => placing.node), @candidates, scores)
  }

  listed = leaders(@candidates, scores, @length)
  proof the_first_are_top(@candidates, in_order(@candidates, scores), scores, @length)
  last = listed.last() else return []

  // Every entry is clearly ahead of the other candidates, so they can't affect its places.
  near = @candidates.filter(node => not is_clearly_ahead(scores[last], scores[node], bound))
  prove is_ascending(near)
  spec kept = near
  rivals = in_order(near, scores)
  prove is_in_order(rivals, scores) and have_scores(rivals, scores)
  prove kept == @candidates.filter(other => not leads(scores, bound, last, other))
  prove every node in listed {
    if are_numbers(scores) and bound >= 0.0 {
      best_place(rivals, scores, bound, node) == best_place(@candidates, scores, bound, node)
        and worst_place(rivals, scores, bound, node)
          == worst_place(@candidates, scores, bound, node)
    }
  } by {
    prove score_at(scores, node) >= score_at(scores, last)
    only_rivals_count(@candidates, kept, rivals, scores, bound, last, node)
  }

  listed.map(node => place(node, rivals, scores, bound))
}

fn place(node: u32, rivals: [u32], scores: [F64], bound: F64) -> Placing {
  proved require node < scores.size, have_scores(rivals, scores), is_in_order(rivals, scores)

  claim terminates
  claim never panics
  claim result.node == node
  claim if are_numbers(scores) {
    result.best == best_place(rivals, scores, bound, node)
      and result.worst == worst_place(rivals, scores, bound, node)
  }

  proof leads_are_partitioned(rivals, scores, bound, node)
  ahead = rivals.partition_point(rival => is_clearly_ahead(scores[rival], scores[node], bound))
  worst = rivals.partition_point(rival => not is_clearly_ahead(scores[node], scores[rival], bound))
  Placing { node, best: 1 + ahead, worst }
}

// Whether each entry's best and worst places are the same. That's so when each is clearly ahead of
// the next candidate, which is much quicker to find out than the places are.
pub fn Contest.is_settled(self, scores: [F64], bound: F64) -> Bool {
  proved require have_scores(@candidates, scores)

  claim terminates
  claim never panics
  claim if are_numbers(scores) and bound >= 0.0 {
    result == every node in in_order(@candidates, scores)[..@length] {
      is_sure(@candidates, scores, bound, node)
    }
  }

  front = leaders(@candidates, scores, @length + 1)
  spec order = in_order(@candidates, scores)
  prove every at in 0..@length {
    if are_numbers(scores) and bound >= 0.0 {
      is_sure(@candidates, scores, bound, order[at]) == stands_clear(order, scores, bound, at)
    }
  } by {
    neighbors_decide(@candidates, order, scores, bound, at)
  }

  for at in 1..front.size {
    if not is_clearly_ahead(scores[front[at - 1]], scores[front[at]], bound) { return false }
  }

  true
}

// The bound is on the total of all the errors, so it covers both scores at once. Rounding can't
// lift a gap above the bound, which is a float itself.
fn is_clearly_ahead(score: F64, other: F64, bound: F64) -> Bool { score - other > bound }

// This is a prime, so that a sample is unlikely to keep step with a pattern in the nodes.
const sample_spacing = 61

// Returns the first `count` nodes of `in_order`, or all if there are fewer. It runs after every
// pass, so it only sorts a sample, and then the nodes that beat the sample's own first `count`.
fn leaders(nodes: [u32], scores: [F64], count: Int) -> List<u32> {
  proved require count >= 0, is_ascending(nodes), have_scores(nodes, scores)

  claim terminates
  claim never panics
  claim result == in_order(nodes, scores)[..min(count, nodes.size)]

  floor = floor_for(nodes, scores, count)
  spec order = in_order(nodes, scores)
  var found = in_order(nodes.filter(node => height(scores[node]) > floor), scores)
  prove is_front(found, nodes, scores, floor + 1)
  proof front_comes_first(found, nodes, order, scores, floor + 1)
  if found.size < count {
    level = nodes.filter(node => height(scores[node]) == floor)
    prove is_ascending(level)
    prove found.size + level.size == nodes.count(node => height_at(scores, node) >= floor)
    found += level
    prove is_front(found, nodes, scores, floor)
    proof front_comes_first(found, nodes, order, scores, floor)
  }

  found.truncate(count)
  found
}

// Returns a height that at least `count` of the nodes reach, or else all of them.
fn floor_for(nodes: [u32], scores: [F64], count: Int) -> Int {
  proved require count >= 0, have_scores(nodes, scores)

  claim terminates
  claim never panics
  claim nodes.count(node => height_at(scores, node) >= result) >= min(count, nodes.size)

  sample = List.filled_by(nodes.size / sample_spacing, at => nodes[at * sample_spacing])
  spec drawn = sample
  ranked = in_order(sample, scores)
  marker = ranked.get(count) else return 0
  floor = height(scores[marker])
  prove ranked.count(node => height_at(scores, node) >= floor) >= count
  proof a_sample_counts_no_more(nodes, drawn, scores, floor)
  floor
}

// Sorts by score, highest first, and equal scores keep their order. Unlike a sort that compares,
// `sort_by_int` takes linear time, so a pass is linear however long the list is.
fn in_order(take nodes: List<u32>, scores: [F64]) -> List<u32> {
  proved require have_scores(nodes, scores)

  claim terminates
  claim never panics
  claim is_permutation(result, old nodes)
    and result.size == old nodes.size
    and have_scores(result, scores)
  claim result.sorted((a, b) => height_at(scores, a) > height_at(scores, b))
  claim if is_ascending(old nodes) { is_in_order(result, scores) }

  var order = take nodes
  order.sort_by_int(node => -height(scores[node]))
  order
}

// Scores aren't negative, so their bits are in the same order as they are, once -0 is taken as 0.
inline fn height(score: F64) -> Int { Int(score.abs().bits()) }

// The claims above use these definitions.

spec fn is_ascending(nodes: [u32]) -> Bool {
  every j in 0..nodes.size {
    every i in 0..j { nodes[i] < nodes[j] }
  }
}

pub spec fn have_scores(nodes: [u32], scores: [F64]) -> Bool {
  every node in nodes { node < scores.size }
}

// None is negative or a NaN.
pub spec fn are_numbers(scores: [F64]) -> Bool {
  every score in scores { score >= 0.0 }
}

spec fn score_at(scores: [F64], node: Int) -> F64 { scores.get(node) else 0.0 }

spec fn height_at(scores: [F64], node: Int) -> Int { height(score_at(scores, node)) }

spec fn precedes(scores: [F64], a: u32, b: u32) -> Bool {
  height_at(scores, a) > height_at(scores, b)
    or (height_at(scores, a) == height_at(scores, b) and a < b)
}

spec fn outranks(scores: [F64], a: u32, b: u32) -> Bool {
  score_at(scores, a) > score_at(scores, b)
    or (score_at(scores, a) == score_at(scores, b) and a < b)
}

// Each listed node outranks the later ones, and all the nodes that aren't listed.
spec fn is_top(listed: [u32], nodes: [u32], scores: [F64]) -> Bool {
  every at, node in listed {
    (every later in at + 1..listed.size { outranks(scores, node, listed[later]) })
      and every other in nodes { listed.has(other) or outranks(scores, node, other) }
  }
}

spec fn leads(scores: [F64], bound: F64, a: u32, b: u32) -> Bool {
  score_at(scores, a) - score_at(scores, b) > bound
}

spec fn best_place(nodes: [u32], scores: [F64], bound: F64, node: u32) -> Int {
  1 + nodes.count(other => leads(scores, bound, other, node))
}

spec fn worst_place(nodes: [u32], scores: [F64], bound: F64, node: u32) -> Int {
  nodes.count(other => not leads(scores, bound, node, other))
}

spec fn Contest.is_counted(self, scores: [F64], bound: F64, placing: Placing) -> Bool {
  placing.best == best_place(@candidates, scores, bound, placing.node)
    and placing.worst == worst_place(@candidates, scores, bound, placing.node)
}

spec fn is_sure(nodes: [u32], scores: [F64], bound: F64, node: u32) -> Bool {
  best_place(nodes, scores, bound, node) == worst_place(nodes, scores, bound, node)
}

spec fn stands_clear(order: [u32], scores: [F64], bound: F64, at: Int) -> Bool {
  0 <= at < order.size
    and (at == 0 or leads(scores, bound, order[at - 1], order[at]))
    and (at + 1 == order.size or leads(scores, bound, order[at], order[at + 1]))
}

spec fn is_falling(nodes: [u32], scores: [F64]) -> Bool {
  every j in 0..nodes.size {
    every i in 0..j { score_at(scores, nodes[i]) >= score_at(scores, nodes[j]) }
  }
}

spec fn is_in_order(nodes: [u32], scores: [F64]) -> Bool {
  every j in 0..nodes.size {
    every i in 0..j { precedes(scores, nodes[i], nodes[j]) }
  }
}

// These are just the nodes that reach the floor, in order.
spec fn is_front(front: [u32], nodes: [u32], scores: [F64], floor: Int) -> Bool {
  is_in_order(front, scores)
    and (every node in front { nodes.has(node) and height_at(scores, node) >= floor })
    and every node in nodes {
      if height_at(scores, node) >= floor { front.has(node) }
    }
}

proof fn front_comes_first(front: [u32], nodes: [u32], order: [u32], scores: [F64], floor: Int) {
  require is_front(front, nodes, scores, floor),
    is_in_order(order, scores),
    is_permutation(order, nodes)

  claim front.is_prefix_of(order)

  end = order.find_where(node => height_at(scores, node) < floor) else order.size
  same_members_sorted(front, order[..end], (a, b) => precedes(scores, a, b))
}

proof fn a_sample_counts_no_more(nodes: [u32], sample: [u32], scores: [F64], floor: Int) {
  require sample.size * sample_spacing <= nodes.size
  require every at, node in sample { node == nodes[at * sample_spacing] }

  claim sample.count(node => height_at(scores, node) >= floor)
    <= nodes.count(node => height_at(scores, node) >= floor)
  decreases sample.size

  if sample.size > 0 {
    last = sample.size - 1
    a_sample_counts_no_more(nodes[..last * sample_spacing], sample[..last], scores, floor)
  }
}

proof fn only_rivals_count(
  nodes: [u32],
  near: [u32],
  rivals: [u32],
  scores: [F64],
  bound: F64,
  last: u32,
  node: u32,
) {
  require are_numbers(scores), bound >= 0.0, score_at(scores, node) >= score_at(scores, last)
  require near == nodes.filter(other => not leads(scores, bound, last, other)),
    is_permutation(rivals, near)

  claim best_place(rivals, scores, bound, node) == best_place(nodes, scores, bound, node)
  claim worst_place(rivals, scores, bound, node) == worst_place(nodes, scores, bound, node)

  prove every other in nodes {
    if leads(scores, bound, last, other) {
      leads(scores, bound, node, other) and not leads(scores, bound, other, node)
    }
  }
}

proof fn neighbors_decide(nodes: [u32], order: [u32], scores: [F64], bound: F64, at: Int) {
  require are_numbers(scores), bound >= 0.0, 0 <= at < order.size
  require is_permutation(order, nodes), is_in_order(order, scores)

  claim is_sure(nodes, scores, bound, order[at]) == stands_clear(order, scores, bound, at)

  node = order[at]
  prove is_falling(order, scores)
  prove best_place(nodes, scores, bound, node) == best_place(order, scores, bound, node)
  prove worst_place(nodes, scores, bound, node) == worst_place(order, scores, bound, node)
  prove every other in order[at..] { not leads(scores, bound, other, node) }
  prove best_place(order, scores, bound, node) == best_place(order[..at], scores, bound, node)
  prove every other in order[..at + 1] { not leads(scores, bound, node, other) }
  prove worst_place(order, scores, bound, node)
    == at + 1 + worst_place(order[at + 1..], scores, bound, node)
  prove if at > 0 and leads(scores, bound, order[at - 1], node) {
    every other in order[..at] { leads(scores, bound, other, node) }
  }

  prove if at + 1 < order.size and leads(scores, bound, node, order[at + 1]) {
    every other in order[at + 1..] { leads(scores, bound, node, other) }
  }

  prove (worst_place(order[at + 1..], scores, bound, node) == 0)
    == (at + 1 == order.size or leads(scores, bound, node, order[at + 1]))
}

proof fn the_first_are_top(nodes: [u32], order: [u32], scores: [F64], length: Int) {
  require is_permutation(order, nodes), is_in_order(order, scores), 0 <= length <= order.size

  claim if are_numbers(scores) { is_top(order[..length], nodes, scores) }
}

proof fn leads_are_partitioned(order: [u32], scores: [F64], bound: F64, node: u32) {
  require is_in_order(order, scores)

  claim if are_numbers(scores) {
    order.is_partitioned(other => leads(scores, bound, other, node))
  }

  claim if are_numbers(scores) {
    order.is_partitioned(other => not leads(scores, bound, node, other))
  }

  if are_numbers(scores) { prove is_falling(order, scores) }
}

pub proof fn settled_means_sure(contest: Contest, scores: [F64], bound: F64, list: [Placing]) {
  require have_scores(contest.candidates, scores), list == contest.placings(scores, bound)

  claim if are_numbers(scores) and bound >= 0.0 {
    contest.is_settled(scores, bound) == every placing in list { placing.best == placing.worst }
  }
}
