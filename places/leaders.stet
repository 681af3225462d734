// Selects the nodes that stand highest, in linear time. It works alike for plain and boosted
// scores.

import ./comparing { Field, are_at_least_zero, are_below, score_at, standing_at }
import ./heights { bits_of }

// This is a prime, so that a sample is unlikely to keep step with a pattern in the nodes.
const sample_spacing = 61

// Returns the first `count` nodes of `in_order`, or all if there are fewer. It runs after every
// pass, so it only sorts a sample, and then the nodes that beat the sample's own first `count`.
internal fn leaders(nodes: [u32], field: Field, count: Int) -> List<u32> {
  proved require count >= 0, is_ascending(nodes), are_below(nodes, field.node_count())

  claim terminates
  claim never panics
  claim result == in_order(nodes, field)[..min(count, nodes.size)]

  cutoff = cutoff_for(nodes, field, count)
  spec order = in_order(nodes, field)
  var found = in_order(above(cutoff, nodes, field), field)
  prove found.size == nodes.count(node => standing_at(field, node) > cutoff)
  prove is_front(found, nodes, field, cutoff + 1)
  proof front_comes_first(found, nodes, order, field, cutoff + 1)
  if found.size < count {
    // These all tie, so they need no sorting, however many there are.
    level = level_with(cutoff, nodes, field)
    prove is_ascending(level)
    prove level.size == nodes.count(node => standing_at(field, node) == cutoff)
    prove found.size + level.size == nodes.count(node => standing_at(field, node) >= cutoff)
    found += level
    prove is_front(found, nodes, field, cutoff)
    proof front_comes_first(found, nodes, order, field, cutoff)
  }

  found.truncate(count)
  found
}

fn above(cutoff: Int, nodes: [u32], field: Field) -> List<u32> {
  proved require are_below(nodes, field.node_count())

  claim never panics
  claim result == nodes.filter(node => standing_at(field, node) > cutoff)

  prove every node in nodes { field.standing(node) == standing_at(field, node) }
  nodes.filter(node => field.standing(node) > cutoff)
}

fn level_with(cutoff: Int, nodes: [u32], field: Field) -> List<u32> {
  proved require are_below(nodes, field.node_count())

  claim never panics
  claim result == nodes.filter(node => standing_at(field, node) == cutoff)

  prove every node in nodes { field.standing(node) == standing_at(field, node) }
  nodes.filter(node => field.standing(node) == cutoff)
}

// These are just the nodes that reach the cutoff, in order.
spec fn is_front(front: [u32], nodes: [u32], field: Field, cutoff: Int) -> Bool {
  is_in_order(front, field)
    and (every node in front { nodes.has(node) and standing_at(field, node) >= cutoff })
    and every node in nodes {
      if standing_at(field, node) >= cutoff { front.has(node) }
    }
}

// So sorting only the nodes that reach a cutoff gives the start of the whole order.
proof fn front_comes_first(front: [u32], nodes: [u32], order: [u32], field: Field, cutoff: Int) {
  require is_front(front, nodes, field, cutoff),
    is_in_order(order, field),
    is_permutation(order, nodes)

  claim front.is_prefix_of(order)

  end = order.find_where(node => standing_at(field, node) < cutoff) else order.size
  same_members_sorted(front, order[..end], (a, b) => precedes(field, a, b))
}

// Returns a standing that at least `count` of the nodes reach, or else all of them.
fn cutoff_for(nodes: [u32], field: Field, count: Int) -> Int {
  proved require count >= 0, are_below(nodes, field.node_count())

  claim terminates
  claim never panics
  claim nodes.count(node => standing_at(field, node) >= result) >= min(count, nodes.size)

  sample = List.filled_by(nodes.size / sample_spacing, at => nodes[at * sample_spacing])
  spec drawn = sample
  order = in_order(sample, field)
  marker = order.get(count) else return -Int.max_value()
  cutoff = field.standing(marker)
  prove order.count(node => standing_at(field, node) >= cutoff) >= count
  proof a_sample_counts_no_more(nodes, drawn, field, cutoff)
  cutoff
}

// So if enough of the sample reach a cutoff, enough of all the nodes do.
proof fn a_sample_counts_no_more(nodes: [u32], sample: [u32], field: Field, cutoff: Int) {
  require sample.size * sample_spacing <= nodes.size
  require every at, node in sample { node == nodes[at * sample_spacing] }

  claim sample.count(node => standing_at(field, node) >= cutoff)
    <= nodes.count(node => standing_at(field, node) >= cutoff)
  decreases sample.size

  if sample.size > 0 {
    last = sample.size - 1
    a_sample_counts_no_more(nodes[..last * sample_spacing], sample[..last], field, cutoff)
  }
}

// Sorts by standing, highest first, and equal ones keep their order. Unlike a sort that compares,
// `sort_by_int` takes linear time, so a pass is linear however long the list is.
internal fn in_order(take nodes: List<u32>, field: Field) -> List<u32> {
  proved require are_below(nodes, field.node_count())

  claim terminates
  claim never panics
  claim is_permutation(result, old nodes)
    and result.size == old nodes.size
    and are_below(result, field.node_count())
  claim result.sorted((a, b) => standing_at(field, a) > standing_at(field, b))
  claim if is_ascending(old nodes) { is_in_order(result, field) }

  var order = take nodes

  // The prover can only see that this returns if the match is outside the sort.
  match field {
    :plain(scores) => order.sort_by_int(node => -bits_of(scores[node]))
    :boosted(boosted) => order.sort_by_int(node => -boosted.height(node))
  }

  order
}

// These definitions say what the order is.

internal spec fn is_ascending(nodes: [u32]) -> Bool {
  every j in 0..nodes.size {
    every i in 0..j { nodes[i] < nodes[j] }
  }
}

// The higher standing comes first, or else the node that was added first.
spec fn precedes(field: Field, a: u32, b: u32) -> Bool {
  standing_at(field, a) > standing_at(field, b)
    or (standing_at(field, a) == standing_at(field, b) and a < b)
}

internal spec fn is_in_order(nodes: [u32], field: Field) -> Bool {
  every j in 0..nodes.size {
    every i in 0..j { precedes(field, nodes[i], nodes[j]) }
  }
}

// The order that callers are promised. For plain scores it goes by the scores, and not their bits.
spec fn outranks(field: Field, a: u32, b: u32) -> Bool {
  match field {
    :plain(_) => {
      score_at(field, a) > score_at(field, b)
        or (score_at(field, a) == score_at(field, b) and a < b)
    }
    :boosted(_) => precedes(field, a, b)
  }
}

// Each listed node outranks the later ones, and all the nodes that aren't listed.
internal spec fn is_top(listed: [u32], nodes: [u32], field: Field) -> Bool {
  every at, node in listed {
    (every later in at + 1..listed.size { outranks(field, node, listed[later]) })
      and every other in nodes { listed.has(other) or outranks(field, node, other) }
  }
}

// So the start of the order by standing is the list that callers are promised.
internal proof fn the_first_are_top(nodes: [u32], order: [u32], field: Field, length: Int) {
  require is_permutation(order, nodes), is_in_order(order, field), 0 <= length <= order.size

  claim if are_at_least_zero(field.scores()) { is_top(order[..length], nodes, field) }
}
