// Holds a short list's candidates, and asks the other modules here about them after a pass:
//
//     comparing       which of two nodes stands higher, and whether it's clearly ahead
//     leaders         which candidates are on the list
//     plain_places    which places each could really hold, if there are no boosts
//     boosted_places  the same if there are, by way of heights, sweep and tally
//     settling        whether those places are sure

import ./boosted_places
import ./comparing {
  Boosted, Field, Placing, are_at_least_zero, are_below, are_boosts, boost_in, is_counted,
}
import ./leaders { in_order, is_ascending, is_top, leaders, the_first_are_top }
import ./plain_places
import ./settling { is_sure }

// The nodes that may be listed, in ascending order, how many of them are, and every node's boost.
pub type Contest {
  pub readonly candidates: List<u32>,
  pub readonly length: Size,
  pub readonly boosts: List<F64>?,
}
  claim is_ascending(@candidates) and @length <= @candidates.size
  claim @candidates.size <= u32.max_value()
  claim if @boosts is some(given) { are_boosts(given) and are_below(@candidates, given.size) }
  // Boosted scores round differently from plain ones. So if every candidate's boost is 1, the
  // contest has none, and is just the one that a call without boosts would have.
  claim (@boosts is none) == every node in @candidates { boost_in(@boosts, node) == 1.0 }

pub fn Contest.new(is_candidate: [Bool], length: Int, take boosts: List<F64>? = none) -> Contest {
  proved require length >= 0, is_candidate.size <= u32.max_value()
  proved require if boosts is some(given) { are_boosts(given) and given.size == is_candidate.size }

  claim result.candidates.map(node => Int(node))
    == range_list(0, is_candidate.size).filter(node => is_candidate[node])
  claim every node in result.candidates { node < is_candidate.size and is_candidate[node] }
  claim result.length == min(length, result.candidates.size)
  claim every node in result.candidates {
    boost_in(result.boosts, node) == boost_in(old boosts, node)
  }

  var candidates = List<u32>()
  for node, may_be_listed in is_candidate {
    invariant candidates.map(other => Int(other))
      == range_list(0, node).filter(other => is_candidate[other])

    if may_be_listed { candidates.push(u32(node)) }
  }

  is_boosted = boosts is some(given) and candidates.any(node => given[node] != 1.0)
  Contest {
    length: min(length, candidates.size),
    candidates,
    boosts: if is_boosted { boosts } else { none },
  }
}

fn Contest.field(self, scores: [F64]) -> Field {
  if @boosts is some(boosts) { :boosted(Boosted { scores, boosts }) } else { :plain(scores) }
}

// Returns the list, with the highest boosted score first.
pub fn Contest.placings(self, scores: [F64], bound: F64) -> List<Placing> {
  proved require are_below(@candidates, scores.size)

  claim terminates
  claim never panics
  claim result.size == @length and every placing in result { @candidates.has(placing.node) }
  claim result.map(placing => placing.node) == in_order(@candidates, @field(scores))[..@length]
  claim if are_at_least_zero(scores) and bound >= 0.0 {
    every placing in result { is_counted(@candidates, @field(scores), bound, placing) }
  }

  claim if are_at_least_zero(scores) {
    is_top(result.map(placing => placing.node), @candidates, @field(scores))
  }

  field = @field(scores)
  listed = leaders(@candidates, field, @length)
  proof the_first_are_top(@candidates, in_order(@candidates, field), field, @length)
  if listed.is_empty() { return [] }
  match field {
    :plain(_) => plain_places.count(listed, @candidates, scores, bound)
    :boosted(boosted) => boosted_places.count(listed, @candidates, boosted, bound)
  }
}

// Whether each entry's best and worst places are the same. A run asks after every pass.
pub fn Contest.is_settled(self, scores: [F64], bound: F64) -> Bool {
  proved require are_below(@candidates, scores.size)

  claim terminates
  claim never panics
  claim if are_at_least_zero(scores) and bound >= 0.0 {
    result == every node in in_order(@candidates, @field(scores))[..@length] {
      is_sure(@candidates, @field(scores), bound, node)
    }
  }

  settling.is_settled(@candidates, @field(scores), bound, @length)
}

// The two calls above agree, so a run says "settled" just when its list shows no doubt.
pub proof fn settled_means_sure(contest: Contest, scores: [F64], bound: F64, list: [Placing]) {
  require are_below(contest.candidates, scores.size), list == contest.placings(scores, bound)

  claim if are_at_least_zero(scores) and bound >= 0.0 {
    contest.is_settled(scores, bound) == every placing in list { placing.best == placing.worst }
  }
}
