// Picks the candidates with the highest boosted scores, and works out which places each could
// really hold.

import ./boosted_places
import ./comparing {
  Boosted, Field, Placing, a_leader_stands_higher, are_at_least_zero, are_below, are_boosts,
  best_place, boost_in, is_counted, is_sound, leads, score_at, standing_at, worst_place,
}
import ./leaders { in_order, is_ascending, is_in_order, is_top, leaders, the_first_are_top }
import ./plain_places

// The nodes that may be listed, in ascending order, how many of them are, and every node's boost.
pub type Contest {
  pub readonly candidates: List<u32>,
  pub readonly length: Size,
  pub readonly boosts: List<F64>?,
}
  claim is_ascending(@candidates) and @length <= @candidates.size
  claim @candidates.size <= u32.max_value()
  claim if @boosts is some(given) { are_boosts(given) and are_below(@candidates, given.size) }
  // Boosted scores round differently from plain ones. So if every candidate's boost is 1, the
  // contest has none, and is just the one that a call without boosts would have.
  claim (@boosts is none) == every node in @candidates { boost_in(@boosts, node) == 1.0 }

pub fn Contest.new(is_candidate: [Bool], length: Int, take boosts: List<F64>? = none) -> Contest {
  proved require length >= 0, is_candidate.size <= u32.max_value()
  proved require if boosts is some(given) { are_boosts(given) and given.size == is_candidate.size }

  claim result.candidates.map(node => Int(node))
    == range_list(0, is_candidate.size).filter(node => is_candidate[node])
  claim every node in result.candidates { node < is_candidate.size and is_candidate[node] }
  claim result.length == min(length, result.candidates.size)
  claim every node in result.candidates {
    boost_in(result.boosts, node) == boost_in(old boosts, node)
  }

  var candidates = List<u32>()
  for node, may_be_listed in is_candidate {
    invariant candidates.map(other => Int(other))
      == range_list(0, node).filter(other => is_candidate[other])

    if may_be_listed { candidates.push(u32(node)) }
  }

  is_boosted = boosts is some(given) and candidates.any(node => given[node] != 1.0)
  Contest {
    length: min(length, candidates.size),
    candidates,
    boosts: if is_boosted { boosts } else { none },
  }
}

fn Contest.field(self, scores: [F64]) -> Field {
  if @boosts is some(boosts) { :boosted(Boosted { scores, boosts }) } else { :plain(scores) }
}

// Returns the list, with the highest boosted score first.
pub fn Contest.placings(self, scores: [F64], bound: F64) -> List<Placing> {
  proved require are_below(@candidates, scores.size)

  claim terminates
  claim never panics
  claim result.size == @length and every placing in result { @candidates.has(placing.node) }
  claim result.map(placing => placing.node) == in_order(@candidates, @field(scores))[..@length]
  claim if are_at_least_zero(scores) and bound >= 0.0 {
    every placing in result { is_counted(@candidates, @field(scores), bound, placing) }
  }

  claim if are_at_least_zero(scores) {
    is_top(result.map(placing => placing.node), @candidates, @field(scores))
  }

  field = @field(scores)
  prove are_below(@candidates, field.node_count())
  listed = leaders(@candidates, field, @length)
  proof the_first_are_top(@candidates, in_order(@candidates, field), field, @length)
  if listed.is_empty() { return [] }
  match field {
    :plain(_) => plain_places.count(listed, @candidates, scores, bound)
    :boosted(boosted) => boosted_places.count(listed, @candidates, boosted, bound)
  }
}

// Whether each entry's best and worst places are the same. That's so when each is clearly ahead of
// the next, and the last of all the rest, which is much quicker to find out than the places are.
pub fn Contest.is_settled(self, scores: [F64], bound: F64) -> Bool {
  proved require are_below(@candidates, scores.size)

  claim terminates
  claim never panics
  claim if are_at_least_zero(scores) and bound >= 0.0 {
    result == every node in in_order(@candidates, @field(scores))[..@length] {
      is_sure(@candidates, @field(scores), bound, node)
    }
  }

  field = @field(scores)
  front = leaders(@candidates, field, @length + 1)
  spec order = in_order(@candidates, field)
  prove front == order[..min(@length + 1, order.size)]
  prove if is_sound(field, bound) and @length > 0 {
    (every node in order[..@length] { is_sure(@candidates, field, bound, node) })
      == stands_clear(order, field, bound, @length)
  } by {
    what_settles(@candidates, order, field, bound, @length)
  }

  for at in 1..front.size {
    invariant every done in 1..at { leads(field, bound, order[done - 1], order[done]) }

    prove field.is_clearly_ahead(front[at - 1], front[at], bound)
      == leads(field, bound, order[at - 1], order[at])
    if not field.is_clearly_ahead(front[at - 1], front[at], bound) { return false }
  }

  prove if is_sound(field, bound) and @length > 0 {
    (if field is :plain(_) { leads_the_rest(order, field, bound, @length - 1) })
      and leads_the_rest(order, field, bound, @length - 1)
        == leads_all_lower(@candidates, field, bound, order[@length - 1])
  } by {
    the_last_decides(@candidates, order, field, bound, @length - 1)
  }

  if @length == 0 { return true }
  match field {
    // None of the rest is closer than the first of them.
    :plain(_) => true
    // One from far down may be closer, since its error is multiplied too.
    :boosted(boosted) => is_above_all_lower(front[@length - 1], @candidates, boosted, bound)
  }
}

fn is_above_all_lower(node: u32, candidates: [u32], boosted: Boosted, bound: F64) -> Bool {
  proved require node < boosted.node_count(), are_below(candidates, boosted.node_count())

  claim terminates
  claim never panics
  claim result == leads_all_lower(candidates, :boosted(boosted), bound, node)

  span = boosted.span(node, bound)
  candidates.all(other => {
    rival = boosted.span(other, bound)
    rival.height >= span.height or span.is_above(rival)
  })
}

// The claims above use these definitions.

spec fn is_sure(nodes: [u32], field: Field, bound: F64, node: u32) -> Bool {
  best_place(nodes, field, bound, node) == worst_place(nodes, field, bound, node)
}

spec fn leads_the_rest(order: [u32], field: Field, bound: F64, at: Int) -> Bool {
  0 <= at < order.size
    and every later in at + 1..order.size { leads(field, bound, order[at], order[later]) }
}

spec fn leads_all_lower(nodes: [u32], field: Field, bound: F64, node: u32) -> Bool {
  every other in nodes {
    standing_at(field, other) >= standing_at(field, node) or leads(field, bound, node, other)
  }
}

spec fn stands_clear(order: [u32], field: Field, bound: F64, length: Int) -> Bool {
  leads_the_rest(order, field, bound, length - 1)
    and every at in 1..length { leads(field, bound, order[at - 1], order[at]) }
}

proof fn leads_carry_on(field: Field, bound: F64, a: u32, b: u32, c: u32) {
  require is_sound(field, bound), leads(field, bound, a, b)

  claim if leads(field, bound, b, c) { leads(field, bound, a, c) }
  claim if field is :plain(_) and standing_at(field, b) >= standing_at(field, c) {
    leads(field, bound, a, c)
  }

  a_leader_stands_higher(field, bound, a, b)
  a_leader_stands_higher(field, bound, b, c)
  if field is :plain(_) and standing_at(field, b) >= standing_at(field, c) {
    prove score_at(field, b) >= score_at(field, c)
  }
}

proof fn sure_means_clear(nodes: [u32], order: [u32], field: Field, bound: F64, at: Int) {
  require is_sound(field, bound), 0 <= at < order.size
  require is_permutation(order, nodes), is_in_order(order, field)

  claim is_sure(nodes, field, bound, order[at])
    == (leads_the_rest(order, field, bound, at)
      and every earlier in 0..at { leads(field, bound, order[earlier], order[at]) })

  node = order[at]
  prove best_place(nodes, field, bound, node) == best_place(order, field, bound, node)
  prove worst_place(nodes, field, bound, node) == worst_place(order, field, bound, node)
  prove every other in order[at..] { not leads(field, bound, other, node) } by {
    a_leader_stands_higher(field, bound, other, node)
  }

  prove best_place(order, field, bound, node) == best_place(order[..at], field, bound, node)

  prove worst_place(order, field, bound, node)
    == at + 1 + worst_place(order[at + 1..], field, bound, node)
  prove (best_place(order[..at], field, bound, node) == at + 1)
    == every earlier in 0..at { leads(field, bound, order[earlier], node) }
}

proof fn neighbors_decide(order: [u32], field: Field, bound: F64, length: Int) {
  require is_sound(field, bound),
    0 < length <= order.size,
    leads_the_rest(order, field, bound, length - 1)
  require every at in 1..length { leads(field, bound, order[at - 1], order[at]) }

  claim every at in 0..length { leads_the_rest(order, field, bound, at) }
  decreases length

  if length > 1 {
    prove every later in length..order.size {
      leads(field, bound, order[length - 2], order[later])
    } by {
      leads_carry_on(field, bound, order[length - 2], order[length - 1], order[later])
    }

    neighbors_decide(order, field, bound, length - 1)
  }
}

proof fn what_settles(nodes: [u32], order: [u32], field: Field, bound: F64, length: Int) {
  require is_sound(field, bound), 0 < length <= order.size
  require is_permutation(order, nodes), is_in_order(order, field)

  claim (every node in order[..length] { is_sure(nodes, field, bound, node) })
    == stands_clear(order, field, bound, length)

  if stands_clear(order, field, bound, length) {
    neighbors_decide(order, field, bound, length)
    prove every at in 0..length { is_sure(nodes, field, bound, order[at]) } by {
      sure_means_clear(nodes, order, field, bound, at)
    }
  } else {
    prove every at in 0..length {
      if is_sure(nodes, field, bound, order[at]) { leads_the_rest(order, field, bound, at) }
    }
  }
}

// What's left to ask of the last entry, once it's known to lead the next candidate.
proof fn the_last_decides(nodes: [u32], order: [u32], field: Field, bound: F64, at: Int) {
  require is_sound(field, bound), 0 <= at < order.size
  require is_permutation(order, nodes), is_in_order(order, field)
  require at + 1 == order.size or leads(field, bound, order[at], order[at + 1])

  claim if field is :plain(_) { leads_the_rest(order, field, bound, at) }
  claim leads_the_rest(order, field, bound, at) == leads_all_lower(nodes, field, bound, order[at])

  if at + 1 < order.size {
    a_leader_stands_higher(field, bound, order[at], order[at + 1])
  }

  prove every later in at + 1..order.size {
    nodes.has(order[later])
      and standing_at(field, order[later]) < standing_at(field, order[at])
      and if field is :plain(_) { leads(field, bound, order[at], order[later]) }
  } by {
    leads_carry_on(field, bound, order[at], order[at + 1], order[later])
  }
}

pub proof fn settled_means_sure(contest: Contest, scores: [F64], bound: F64, list: [Placing]) {
  require are_below(contest.candidates, scores.size), list == contest.placings(scores, bound)

  claim if are_at_least_zero(scores) and bound >= 0.0 {
    contest.is_settled(scores, bound) == every placing in list { placing.best == placing.worst }
  }
}
