// Picks the candidates with the highest boosted scores, and works out which places each could
// really hold.

import ./heights { Span, bits_of, height, is_boost }
import ./sweep { heights_fall }

// The nodes that may be listed, in ascending order, how many of them are, and every node's boost.
pub type Contest {
  pub readonly candidates: List<u32>,
  pub readonly length: Size,
  pub readonly boosts: List<F64>?,
}
  claim is_ascending(@candidates) and @length <= @candidates.size
  claim @candidates.size <= u32.max_value()
  claim if @boosts is some(given) { are_boosts(given) and are_below(@candidates, given.size) }
  // Boosted scores round differently from plain ones. So if every candidate's boost is 1, the
  // contest has none, and is just the one that a call without boosts would have.
  claim (@boosts is none) == every node in @candidates { boost_in(@boosts, node) == 1.0 }

pub data Placing { node: u32, best: Int, worst: Int }

// What the nodes are compared by after a pass: their plain scores, or their scores times boosts.
type Field = plain([F64]) | boosted(Boosted)

data Boosted { scores: [F64], boosts: [F64] }

pub fn Contest.new(is_candidate: [Bool], length: Int, take boosts: List<F64>? = none) -> Contest {
  proved require length >= 0, is_candidate.size <= u32.max_value()
  proved require if boosts is some(given) { are_boosts(given) and given.size == is_candidate.size }

  claim result.candidates.map(node => Int(node))
    == range_list(0, is_candidate.size).filter(node => is_candidate[node])
  claim every node in result.candidates { node < is_candidate.size and is_candidate[node] }
  claim result.length == min(length, result.candidates.size)
  claim every node in result.candidates {
    boost_in(result.boosts, node) == boost_in(old boosts, node)
  }

  var candidates = List<u32>()
  for node, may_be_listed in is_candidate {
    invariant candidates.map(other => Int(other))
      == range_list(0, node).filter(other => is_candidate[other])

    if may_be_listed { candidates.push(u32(node)) }
  }

  is_boosted = boosts is some(given) and candidates.any(node => given[node] != 1.0)
  Contest {
    length: min(length, candidates.size),
    candidates,
    boosts: if is_boosted { boosts } else { none },
  }
}

fn Contest.field(self, scores: [F64]) -> Field {
  if @boosts is some(boosts) { :boosted(Boosted { scores, boosts }) } else { :plain(scores) }
}

// Returns the list, with the highest boosted score first.
pub fn Contest.placings(self, scores: [F64], bound: F64) -> List<Placing> {
  proved require are_below(@candidates, scores.size)

  claim terminates
  claim never panics
  claim result.size == @length and every placing in result { @candidates.has(placing.node) }
  claim result.map(placing => placing.node) == in_order(@candidates, @field(scores))[..@length]
  claim if are_at_least_zero(scores) and bound >= 0.0 {
    every placing in result { is_counted(@candidates, @field(scores), bound, placing) }
  }

  claim if are_at_least_zero(scores) {
    is_top(result.map(placing => placing.node), @candidates, @field(scores))
  }

  field = @field(scores)
  prove are_below(@candidates, field.node_count())
  listed = leaders(@candidates, field, @length)
  proof the_first_are_top(@candidates, in_order(@candidates, field), field, @length)
  if listed.is_empty() { return [] }
  match field {
    :plain(_) => plain_places(listed, @candidates, scores, bound)
    :boosted(boosted) => boosted_places(listed, @candidates, boosted, bound)
  }
}

fn plain_places(listed: [u32], candidates: [u32], scores: [F64], bound: F64) -> List<Placing> {
  proved require not listed.is_empty(), are_below(listed, scores.size)
  proved require is_in_order(listed, :plain(scores))
  proved require is_ascending(candidates), are_below(candidates, scores.size)

  claim terminates
  claim never panics
  claim result.map(placing => placing.node) == listed
  claim if is_sound(:plain(scores), bound) {
    every placing in result { is_counted(candidates, :plain(scores), bound, placing) }
  }

  // Every entry is clearly ahead of the other candidates, so they can't affect its places.
  (field, last) = (Field.plain(scores), listed[listed.size - 1])
  near = candidates.filter(node => not field.is_clearly_ahead(last, node, bound))
  prove is_ascending(near)
  spec kept = near
  rivals = in_order(near, field)
  prove is_in_order(rivals, field) and are_below(rivals, scores.size)
  prove kept == candidates.filter(other => not leads(field, bound, last, other))
  prove every node in listed {
    if is_sound(field, bound) {
      best_place(rivals, field, bound, node) == best_place(candidates, field, bound, node)
        and worst_place(rivals, field, bound, node) == worst_place(candidates, field, bound, node)
    }
  } by {
    prove score_at(field, node) >= score_at(field, last)
    only_rivals_count(candidates, kept, rivals, field, bound, last, node)
  }

  listed.map(node => place(node, rivals, field, bound))
}

// With no boosts, the rivals that are clearly ahead of a node come first, and those behind it last.
fn place(node: u32, rivals: [u32], field: Field, bound: F64) -> Placing {
  proved require field is :plain(_)
  proved require node < field.node_count(),
    are_below(rivals, field.node_count()),
    is_in_order(rivals, field)

  claim terminates
  claim never panics
  claim result.node == node
  claim if are_at_least_zero(field.scores()) { is_counted(rivals, field, bound, result) }

  proof leads_are_partitioned(rivals, field, bound, node)
  ahead = rivals.partition_point(rival => field.is_clearly_ahead(rival, node, bound))
  worst = rivals.partition_point(rival => not field.is_clearly_ahead(node, rival, bound))
  Placing { node, best: 1 + ahead, worst }
}

// With boosts they can be anywhere, so it takes a sweep to count them.
fn boosted_places(listed: [u32], candidates: [u32], boosted: Boosted, bound: F64) -> List<Placing> {
  proved require are_boosts(boosted.boosts)
  proved require not listed.is_empty(),
    are_below(listed, boosted.node_count()),
    is_in_order(listed, :boosted(boosted))
  proved require is_ascending(candidates),
    are_below(candidates, boosted.node_count()),
    candidates.size <= u32.max_value()

  claim terminates
  claim never panics
  claim result.map(placing => placing.node) == listed
  claim if is_sound(:boosted(boosted), bound) {
    every placing in result { is_counted(candidates, :boosted(boosted), bound, placing) }
  }

  field = Field.boosted(boosted)
  entries = boosted.spans(listed, bound)

  // Every entry is above the other candidates, so they can't affect its places.
  weakest = weakest_of(entries)
  prove every node in candidates { boosted.span(node, bound) == span_at(boosted, bound, node) }
  near = candidates.filter(node => not weakest.is_above(boosted.span(node, bound)))
  prove is_ascending(near)
  spec kept = near
  prove kept == candidates.filter(other => not weakest.is_above(span_at(boosted, bound, other)))
  order = in_order(near, field)
  rivals = boosted.spans(order, bound)
  prove every at, node in listed {
    if is_sound(field, bound) {
      1 + rivals.count(rival => rival.is_above(entries[at]))
          == best_place(candidates, field, bound, node)
        and rivals.size - rivals.count(rival => entries[at].is_above(rival))
          == worst_place(candidates, field, bound, node)
    }
  } by {
    only_near_spans_count(candidates, kept, order, boosted, bound, weakest, node)
  }

  (above, below) = (sweep.count_above(entries, rivals), sweep.count_below(entries, rivals))
  List.filled_by(listed.size, at => {
    Placing { node: listed[at], best: 1 + above[at], worst: rivals.size - below[at] }
  })
}

// Returns a span that's only above what all of these are above.
fn weakest_of(entries: [Span]) -> Span {
  proved require not entries.is_empty(), heights_fall(entries)

  claim never panics
  claim every entry in entries { result.low <= entry.low and result.height <= entry.height }

  var weakest = entries[entries.size - 1]
  for entry in entries { weakest.low = min(weakest.low, entry.low) }
  weakest
}

// Whether each entry's best and worst places are the same. That's so when each is clearly ahead of
// the next, and the last of all the rest, which is much quicker to find out than the places are.
pub fn Contest.is_settled(self, scores: [F64], bound: F64) -> Bool {
  proved require are_below(@candidates, scores.size)

  claim terminates
  claim never panics
  claim if are_at_least_zero(scores) and bound >= 0.0 {
    result == every node in in_order(@candidates, @field(scores))[..@length] {
      is_sure(@candidates, @field(scores), bound, node)
    }
  }

  field = @field(scores)
  front = leaders(@candidates, field, @length + 1)
  spec order = in_order(@candidates, field)
  prove front == order[..min(@length + 1, order.size)]
  prove if is_sound(field, bound) and @length > 0 {
    (every node in order[..@length] { is_sure(@candidates, field, bound, node) })
      == stands_clear(order, field, bound, @length)
  } by {
    what_settles(@candidates, order, field, bound, @length)
  }

  for at in 1..front.size {
    invariant every done in 1..at { leads(field, bound, order[done - 1], order[done]) }

    prove field.is_clearly_ahead(front[at - 1], front[at], bound)
      == leads(field, bound, order[at - 1], order[at])
    if not field.is_clearly_ahead(front[at - 1], front[at], bound) { return false }
  }

  prove if is_sound(field, bound) and @length > 0 {
    (if field is :plain(_) { leads_the_rest(order, field, bound, @length - 1) })
      and leads_the_rest(order, field, bound, @length - 1)
        == leads_all_lower(@candidates, field, bound, order[@length - 1])
  } by {
    the_last_decides(@candidates, order, field, bound, @length - 1)
  }

  if @length == 0 { return true }
  match field {
    // None of the rest is closer than the first of them.
    :plain(_) => true
    // One from far down may be closer, since its error is multiplied too.
    :boosted(boosted) => is_above_all_lower(front[@length - 1], @candidates, boosted, bound)
  }
}

fn is_above_all_lower(node: u32, candidates: [u32], boosted: Boosted, bound: F64) -> Bool {
  proved require node < boosted.node_count(), are_below(candidates, boosted.node_count())

  claim terminates
  claim never panics
  claim result == leads_all_lower(candidates, :boosted(boosted), bound, node)

  span = boosted.span(node, bound)
  candidates.all(other => {
    rival = boosted.span(other, bound)
    rival.height >= span.height or span.is_above(rival)
  })
}

// Returns what the nodes are sorted by. That's a plain score's bits, or a boosted score's height.
inline fn Field.standing(self, node: u32) -> Int {
  match self {
    :plain(scores) => bits_of(scores[node])
    :boosted(Boosted { scores, boosts }) => height(scores[node], boosts[node])
  }
}

inline fn Field.is_clearly_ahead(self, node: u32, other: u32, bound: F64) -> Bool {
  match self {
    // The bound is on the total of all the errors, so it covers both scores at once. Rounding can't
    // lift a gap above the bound, which is a float itself.
    :plain(scores) => scores[node] - scores[other] > bound
    :boosted(boosted) => boosted.span(node, bound).is_above(boosted.span(other, bound))
  }
}

fn Boosted.span(self, node: u32, bound: F64) -> Span {
  claim result == span_at(self, bound, node)

  Span(@scores[node], @boosts[node], bound)
}

fn Boosted.spans(self, nodes: [u32], bound: F64) -> List<Span> {
  proved require are_below(nodes, @node_count()), is_in_order(nodes, :boosted(self))

  claim never panics
  claim result == nodes.map(node => span_at(self, bound, node)) and heights_fall(result)

  nodes.map(node => @span(node, bound))
}

// This is a prime, so that a sample is unlikely to keep step with a pattern in the nodes.
const sample_spacing = 61

// Returns the first `count` nodes of `in_order`, or all if there are fewer. It runs after every
// pass, so it only sorts a sample, and then the nodes that beat the sample's own first `count`.
fn leaders(nodes: [u32], field: Field, count: Int) -> List<u32> {
  proved require count >= 0, is_ascending(nodes), are_below(nodes, field.node_count())

  claim terminates
  claim never panics
  claim result == in_order(nodes, field)[..min(count, nodes.size)]

  prove every node in nodes { field.standing(node) == standing_at(field, node) }
  cutoff = cutoff_for(nodes, field, count)
  spec order = in_order(nodes, field)
  prove order.size == nodes.size
  above = nodes.filter(node => field.standing(node) > cutoff)
  prove above == nodes.filter(node => standing_at(field, node) > cutoff)
  var found = in_order(above, field)
  prove found.size == nodes.count(node => standing_at(field, node) > cutoff)
  prove is_front(found, nodes, field, cutoff + 1)
  proof front_comes_first(found, nodes, order, field, cutoff + 1)
  if found.size < count {
    level = nodes.filter(node => field.standing(node) == cutoff)
    prove level == nodes.filter(node => standing_at(field, node) == cutoff)
    prove is_ascending(level)
    prove level.size == nodes.count(node => standing_at(field, node) == cutoff)
    prove found.size + level.size == nodes.count(node => standing_at(field, node) >= cutoff)
    found += level
    prove is_front(found, nodes, field, cutoff)
    proof front_comes_first(found, nodes, order, field, cutoff)
  }

  found.truncate(count)
  found
}

// Returns a standing that at least `count` of the nodes reach, or else all of them.
fn cutoff_for(nodes: [u32], field: Field, count: Int) -> Int {
  proved require count >= 0, are_below(nodes, field.node_count())

  claim terminates
  claim never panics
  claim nodes.count(node => standing_at(field, node) >= result) >= min(count, nodes.size)

  sample = List.filled_by(nodes.size / sample_spacing, at => nodes[at * sample_spacing])
  spec drawn = sample
  order = in_order(sample, field)
  marker = order.get(count) else return -Int.max_value()
  cutoff = field.standing(marker)
  prove order.count(node => standing_at(field, node) >= cutoff) >= count
  proof a_sample_counts_no_more(nodes, drawn, field, cutoff)
  cutoff
}

// Sorts by standing, highest first, and equal ones keep their order. Unlike a sort that compares,
// `sort_by_int` takes linear time, so a pass is linear however long the list is.
fn in_order(take nodes: List<u32>, field: Field) -> List<u32> {
  proved require are_below(nodes, field.node_count())

  claim terminates
  claim never panics
  claim is_permutation(result, old nodes)
    and result.size == old nodes.size
    and are_below(result, field.node_count())
  claim result.sorted((a, b) => standing_at(field, a) > standing_at(field, b))
  claim if is_ascending(old nodes) { is_in_order(result, field) }

  var order = take nodes
  order.sort_by_int(node => -field.standing(node))
  order
}

// The claims above use these definitions.

spec fn is_ascending(nodes: [u32]) -> Bool {
  every j in 0..nodes.size {
    every i in 0..j { nodes[i] < nodes[j] }
  }
}

pub spec fn are_below(nodes: [u32], limit: Int) -> Bool {
  every node in nodes { node < limit }
}

spec fn Field.scores(self) -> [F64] {
  match self {
    :plain(scores) => scores
    :boosted(boosted) => boosted.scores
  }
}

// The nodes below this can be compared.
spec fn Field.node_count(self) -> Int {
  match self {
    :plain(scores) => scores.size
    :boosted(boosted) => boosted.node_count()
  }
}

spec fn Boosted.node_count(self) -> Int { min(@scores.size, @boosts.size) }

// Unlike `weights.none_negative`, this rules out a NaN too.
pub spec fn are_at_least_zero(scores: [F64]) -> Bool {
  every score in scores { score >= 0.0 }
}

pub spec fn are_boosts(boosts: [F64]) -> Bool {
  every boost in boosts { is_boost(boost) }
}

spec fn is_sound(field: Field, bound: F64) -> Bool {
  are_at_least_zero(field.scores())
    and bound >= 0.0
    and if field is :boosted(boosted) { are_boosts(boosted.boosts) }
}

spec fn score_at(field: Field, node: Int) -> F64 { field.scores().get(node) else 0.0 }

pub spec fn boost_in(boosts: [F64]?, node: Int) -> F64 { boosts?.get(node) else 1.0 }

spec fn standing_at(field: Field, node: Int) -> Int {
  opaque

  claim Int.min_value() < result <= Int.max_value()

  match field {
    :plain(_) => bits_of(score_at(field, node))
    :boosted(boosted) => height(score_at(field, node), boost_in(boosted.boosts, node))
  }
}

spec fn span_at(boosted: Boosted, bound: F64, node: Int) -> Span {
  Span(boosted.scores.get(node) else 0.0, boost_in(boosted.boosts, node), bound)
}

spec fn precedes(field: Field, a: u32, b: u32) -> Bool {
  standing_at(field, a) > standing_at(field, b)
    or (standing_at(field, a) == standing_at(field, b) and a < b)
}

spec fn outranks(field: Field, a: u32, b: u32) -> Bool {
  match field {
    :plain(_) => {
      score_at(field, a) > score_at(field, b)
        or (score_at(field, a) == score_at(field, b) and a < b)
    }
    :boosted(_) => precedes(field, a, b)
  }
}

// Each listed node outranks the later ones, and all the nodes that aren't listed.
spec fn is_top(listed: [u32], nodes: [u32], field: Field) -> Bool {
  every at, node in listed {
    (every later in at + 1..listed.size { outranks(field, node, listed[later]) })
      and every other in nodes { listed.has(other) or outranks(field, node, other) }
  }
}

spec fn leads(field: Field, bound: F64, a: u32, b: u32) -> Bool {
  opaque
  match field {
    :plain(_) => score_at(field, a) - score_at(field, b) > bound
    :boosted(boosted) => span_at(boosted, bound, a).is_above(span_at(boosted, bound, b))
  }
}

spec fn best_place(nodes: [u32], field: Field, bound: F64, node: u32) -> Int {
  1 + nodes.count(other => leads(field, bound, other, node))
}

spec fn worst_place(nodes: [u32], field: Field, bound: F64, node: u32) -> Int {
  nodes.count(other => not leads(field, bound, node, other))
}

spec fn is_counted(nodes: [u32], field: Field, bound: F64, placing: Placing) -> Bool {
  placing.best == best_place(nodes, field, bound, placing.node)
    and placing.worst == worst_place(nodes, field, bound, placing.node)
}

spec fn is_sure(nodes: [u32], field: Field, bound: F64, node: u32) -> Bool {
  best_place(nodes, field, bound, node) == worst_place(nodes, field, bound, node)
}

spec fn leads_the_rest(order: [u32], field: Field, bound: F64, at: Int) -> Bool {
  0 <= at < order.size
    and every later in at + 1..order.size { leads(field, bound, order[at], order[later]) }
}

spec fn leads_all_lower(nodes: [u32], field: Field, bound: F64, node: u32) -> Bool {
  every other in nodes {
    standing_at(field, other) >= standing_at(field, node) or leads(field, bound, node, other)
  }
}

spec fn stands_clear(order: [u32], field: Field, bound: F64, length: Int) -> Bool {
  leads_the_rest(order, field, bound, length - 1)
    and every at in 1..length { leads(field, bound, order[at - 1], order[at]) }
}

spec fn scores_fall(nodes: [u32], field: Field) -> Bool {
  every j in 0..nodes.size {
    every i in 0..j { score_at(field, nodes[i]) >= score_at(field, nodes[j]) }
  }
}

spec fn is_in_order(nodes: [u32], field: Field) -> Bool {
  every j in 0..nodes.size {
    every i in 0..j { precedes(field, nodes[i], nodes[j]) }
  }
}

// These are just the nodes that reach the cutoff, in order.
spec fn is_front(front: [u32], nodes: [u32], field: Field, cutoff: Int) -> Bool {
  is_in_order(front, field)
    and (every node in front { nodes.has(node) and standing_at(field, node) >= cutoff })
    and every node in nodes {
      if standing_at(field, node) >= cutoff { front.has(node) }
    }
}

proof fn front_comes_first(front: [u32], nodes: [u32], order: [u32], field: Field, cutoff: Int) {
  require is_front(front, nodes, field, cutoff),
    is_in_order(order, field),
    is_permutation(order, nodes)

  claim front.is_prefix_of(order)

  end = order.find_where(node => standing_at(field, node) < cutoff) else order.size
  same_members_sorted(front, order[..end], (a, b) => precedes(field, a, b))
}

proof fn a_sample_counts_no_more(nodes: [u32], sample: [u32], field: Field, cutoff: Int) {
  require sample.size * sample_spacing <= nodes.size
  require every at, node in sample { node == nodes[at * sample_spacing] }

  claim sample.count(node => standing_at(field, node) >= cutoff)
    <= nodes.count(node => standing_at(field, node) >= cutoff)
  decreases sample.size

  if sample.size > 0 {
    last = sample.size - 1
    a_sample_counts_no_more(nodes[..last * sample_spacing], sample[..last], field, cutoff)
  }
}

proof fn only_rivals_count(
  nodes: [u32],
  near: [u32],
  rivals: [u32],
  field: Field,
  bound: F64,
  last: u32,
  node: u32,
) {
  require is_sound(field, bound), field is :plain(_), score_at(field, node) >= score_at(field, last)
  require near == nodes.filter(other => not leads(field, bound, last, other)),
    is_permutation(rivals, near)

  claim best_place(rivals, field, bound, node) == best_place(nodes, field, bound, node)
  claim worst_place(rivals, field, bound, node) == worst_place(nodes, field, bound, node)

  prove every other in nodes {
    if leads(field, bound, last, other) {
      leads(field, bound, node, other) and not leads(field, bound, other, node)
    }
  }
}

proof fn only_near_spans_count(
  nodes: [u32],
  near: [u32],
  rivals: [u32],
  boosted: Boosted,
  bound: F64,
  weakest: Span,
  node: u32,
) {
  require is_sound(:boosted(boosted), bound)
  require weakest.low <= span_at(boosted, bound, node).low,
    weakest.height <= span_at(boosted, bound, node).height
  require near == nodes.filter(other => not weakest.is_above(span_at(boosted, bound, other))),
    is_permutation(rivals, near)

  spec field = Field.boosted(boosted)
  spec entry = span_at(boosted, bound, node)
  spec spans = rivals.map(other => span_at(boosted, bound, other))
  claim 1 + spans.count(rival => rival.is_above(entry)) == best_place(nodes, field, bound, node)
  claim spans.size - spans.count(rival => entry.is_above(rival))
    == worst_place(nodes, field, bound, node)

  prove every other in nodes {
    if weakest.is_above(span_at(boosted, bound, other)) {
      leads(field, bound, node, other) and not leads(field, bound, other, node)
    }
  } by {
    a_leader_stands_higher(field, bound, node, other)
    a_leader_stands_higher(field, bound, other, node)
  }

  prove best_place(rivals, field, bound, node) == best_place(nodes, field, bound, node)
  prove worst_place(rivals, field, bound, node) == worst_place(nodes, field, bound, node)
}

proof fn a_leader_stands_higher(field: Field, bound: F64, a: u32, b: u32) {
  require is_sound(field, bound)

  claim if leads(field, bound, a, b) { standing_at(field, a) > standing_at(field, b) }
}

proof fn leads_carry_on(field: Field, bound: F64, a: u32, b: u32, c: u32) {
  require is_sound(field, bound), leads(field, bound, a, b)

  claim if leads(field, bound, b, c) { leads(field, bound, a, c) }
  claim if field is :plain(_) and standing_at(field, b) >= standing_at(field, c) {
    leads(field, bound, a, c)
  }

  a_leader_stands_higher(field, bound, a, b)
  a_leader_stands_higher(field, bound, b, c)
  if field is :plain(_) and standing_at(field, b) >= standing_at(field, c) {
    prove score_at(field, b) >= score_at(field, c)
  }
}

proof fn sure_means_clear(nodes: [u32], order: [u32], field: Field, bound: F64, at: Int) {
  require is_sound(field, bound), 0 <= at < order.size
  require is_permutation(order, nodes), is_in_order(order, field)

  claim is_sure(nodes, field, bound, order[at])
    == (leads_the_rest(order, field, bound, at)
      and every earlier in 0..at { leads(field, bound, order[earlier], order[at]) })

  node = order[at]
  prove best_place(nodes, field, bound, node) == best_place(order, field, bound, node)
  prove worst_place(nodes, field, bound, node) == worst_place(order, field, bound, node)
  prove every other in order[at..] { not leads(field, bound, other, node) } by {
    a_leader_stands_higher(field, bound, other, node)
  }

  prove best_place(order, field, bound, node) == best_place(order[..at], field, bound, node)

  prove worst_place(order, field, bound, node)
    == at + 1 + worst_place(order[at + 1..], field, bound, node)
  prove (best_place(order[..at], field, bound, node) == at + 1)
    == every earlier in 0..at { leads(field, bound, order[earlier], node) }
}

proof fn neighbors_decide(order: [u32], field: Field, bound: F64, length: Int) {
  require is_sound(field, bound),
    0 < length <= order.size,
    leads_the_rest(order, field, bound, length - 1)
  require every at in 1..length { leads(field, bound, order[at - 1], order[at]) }

  claim every at in 0..length { leads_the_rest(order, field, bound, at) }
  decreases length

  if length > 1 {
    prove every later in length..order.size {
      leads(field, bound, order[length - 2], order[later])
    } by {
      leads_carry_on(field, bound, order[length - 2], order[length - 1], order[later])
    }

    neighbors_decide(order, field, bound, length - 1)
  }
}

proof fn what_settles(nodes: [u32], order: [u32], field: Field, bound: F64, length: Int) {
  require is_sound(field, bound), 0 < length <= order.size
  require is_permutation(order, nodes), is_in_order(order, field)

  claim (every node in order[..length] { is_sure(nodes, field, bound, node) })
    == stands_clear(order, field, bound, length)

  if stands_clear(order, field, bound, length) {
    neighbors_decide(order, field, bound, length)
    prove every at in 0..length { is_sure(nodes, field, bound, order[at]) } by {
      sure_means_clear(nodes, order, field, bound, at)
    }
  } else {
    prove every at in 0..length {
      if is_sure(nodes, field, bound, order[at]) { leads_the_rest(order, field, bound, at) }
    }
  }
}

// What's left to ask of the last entry, once it's known to lead the next candidate.
proof fn the_last_decides(nodes: [u32], order: [u32], field: Field, bound: F64, at: Int) {
  require is_sound(field, bound), 0 <= at < order.size
  require is_permutation(order, nodes), is_in_order(order, field)
  require at + 1 == order.size or leads(field, bound, order[at], order[at + 1])

  claim if field is :plain(_) { leads_the_rest(order, field, bound, at) }
  claim leads_the_rest(order, field, bound, at) == leads_all_lower(nodes, field, bound, order[at])

  if at + 1 < order.size {
    a_leader_stands_higher(field, bound, order[at], order[at + 1])
  }

  prove every later in at + 1..order.size {
    nodes.has(order[later])
      and standing_at(field, order[later]) < standing_at(field, order[at])
      and if field is :plain(_) { leads(field, bound, order[at], order[later]) }
  } by {
    leads_carry_on(field, bound, order[at], order[at + 1], order[later])
  }
}

proof fn the_first_are_top(nodes: [u32], order: [u32], field: Field, length: Int) {
  require is_permutation(order, nodes), is_in_order(order, field), 0 <= length <= order.size

  claim if are_at_least_zero(field.scores()) { is_top(order[..length], nodes, field) }
}

proof fn leads_are_partitioned(order: [u32], field: Field, bound: F64, node: u32) {
  require is_in_order(order, field), field is :plain(_)

  claim if are_at_least_zero(field.scores()) {
    order.is_partitioned(other => leads(field, bound, other, node))
  }

  claim if are_at_least_zero(field.scores()) {
    order.is_partitioned(other => not leads(field, bound, node, other))
  }

  if are_at_least_zero(field.scores()) { prove scores_fall(order, field) }
}

pub proof fn settled_means_sure(contest: Contest, scores: [F64], bound: F64, list: [Placing]) {
  require are_below(contest.candidates, scores.size), list == contest.placings(scores, bound)

  claim if are_at_least_zero(scores) and bound >= 0.0 {
    contest.is_settled(scores, bound) == every placing in list { placing.best == placing.worst }
  }
}
