// Picks the candidates with the highest scores, and works out which places each could really hold.

// The nodes that may be listed, in ascending order, and how many of them are.
pub type Contest { candidates: List<u32>, length: Size }

pub data Placing { node: u32, best: Int, worst: Int }

pub fn Contest.new(is_candidate: [Bool], length: Int) -> Contest {
  require length >= 0

  var candidates = List<u32>()
  for node, may_be_listed in is_candidate {
    if may_be_listed { candidates.push(u32(node)) }
  }

  Contest { length: min(length, candidates.size), candidates }
}

// Returns the list, with the highest score first.
pub fn Contest.placings(self, scores: [F64], bound: F64) -> List<Placing> {
  listed = leaders(@candidates, scores, @length)
  last = listed.last() else return []

  // Every entry is clearly ahead of the other candidates, so they can't affect its places.
  near = @candidates.filter(node => not is_clearly_ahead(scores[last], scores[node], bound))
  rivals = in_order(near, scores)
  listed.map(node => {
    ahead = rivals.partition_point(rival => is_clearly_ahead(scores[rival], scores[node], bound))
    worst =
      rivals.partition_point(rival => not is_clearly_ahead(scores[node], scores[rival], bound))
    Placing { node, best: 1 + ahead, worst }
  })
}

// Whether each entry's best and worst places are the same. That's so when each is clearly ahead of
// the next candidate, which is much quicker to find out than the places are.
pub fn Contest.is_settled(self, scores: [F64], bound: F64) -> Bool {
  front = leaders(@candidates, scores, @length + 1)
  for at in 1..front.size {
    if not is_clearly_ahead(scores[front[at - 1]], scores[front[at]], bound) { return false }
  }

  true
}

// The bound is on the total of all the errors, so it covers both scores at once. Rounding can't
// lift a gap above the bound, which is a float itself.
fn is_clearly_ahead(score: F64, other: F64, bound: F64) -> Bool { score - other > bound }

// This is a prime, so that a sample is unlikely to keep step with a pattern in the nodes.
const sample_spacing = 61

// Returns the first `count` nodes of `in_order`, or all if there are fewer. It runs after every
// pass, so it only sorts a sample, and then the nodes that beat the sample's own first `count`.
fn leaders(nodes: [u32], scores: [F64], count: Int) -> List<u32> {
  sample = List.filled_by(nodes.size / sample_spacing, at => nodes[at * sample_spacing])
  floor = if in_order(sample, scores).get(count) is some(node) { height(scores[node]) } else { -1 }

  var found = in_order(nodes.filter(node => height(scores[node]) > floor), scores)
  if found.size < count { found += nodes.filter(node => height(scores[node]) == floor) }
  found.truncate(count)
  found
}

// Sorts by score, highest first, and equal scores keep their order. Unlike a sort that compares,
// `sort_by_int` takes linear time, so a pass is linear however long the list is.
fn in_order(take nodes: List<u32>, scores: [F64]) -> List<u32> {
  var order = take nodes
  order.sort_by_int(node => -height(scores[node]))
  order
}

// Scores aren't negative, so their bits are in the same order as they are, once -0 is taken as 0.
inline fn height(score: F64) -> Int { Int(score.abs().bits()) }
