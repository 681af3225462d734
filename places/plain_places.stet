// Counts the places of a list that has no boosts.
//
// Every score has the same room for error. So in the order of the scores, the rivals that are
// clearly ahead of a node come first and those clearly behind it last, and a binary search finds
// each.

import ./comparing {
  Field, Placing, are_at_least_zero, are_below, best_place, is_counted, is_sound, leads, score_at,
  worst_place,
}
import ./leaders { in_order, is_ascending, is_in_order }

// Returns the places of the listed nodes, which are in order, among all the candidates.
internal fn count(listed: [u32], candidates: [u32], scores: [F64], bound: F64) -> List<Placing> {
  proved require not listed.is_empty(), are_below(listed, scores.size)
  proved require is_in_order(listed, :plain(scores))
  proved require is_ascending(candidates), are_below(candidates, scores.size)

  claim terminates
  claim never panics
  claim result.map(placing => placing.node) == listed
  claim if is_sound(:plain(scores), bound) {
    every placing in result { is_counted(candidates, :plain(scores), bound, placing) }
  }

  // Every entry is clearly ahead of the other candidates, so they can't affect its places.
  (field, last) = (Field.plain(scores), listed[listed.size - 1])
  near = candidates.filter(node => not field.is_clearly_ahead(last, node, bound))
  spec kept = near
  rivals = in_order(near, field)
  prove kept == candidates.filter(other => not leads(field, bound, last, other))
  prove every node in listed {
    if is_sound(field, bound) {
      best_place(rivals, field, bound, node) == best_place(candidates, field, bound, node)
        and worst_place(rivals, field, bound, node) == worst_place(candidates, field, bound, node)
    }
  } by {
    only_rivals_count(candidates, kept, rivals, field, bound, last, node)
  }

  listed.map(node => place(node, rivals, field, bound))
}

// Leaving out the nodes that the last entry is clearly ahead of changes no entry's places.
proof fn only_rivals_count(
  nodes: [u32],
  near: [u32],
  rivals: [u32],
  field: Field,
  bound: F64,
  last: u32,
  node: u32,
) {
  require is_sound(field, bound), field is :plain(_), score_at(field, node) >= score_at(field, last)
  require near == nodes.filter(other => not leads(field, bound, last, other)),
    is_permutation(rivals, near)

  claim best_place(rivals, field, bound, node) == best_place(nodes, field, bound, node)
  claim worst_place(rivals, field, bound, node) == worst_place(nodes, field, bound, node)

  prove every other in nodes {
    if leads(field, bound, last, other) {
      leads(field, bound, node, other) and not leads(field, bound, other, node)
    }
  }
}

// Returns one node's places among its rivals, which are in order.
fn place(node: u32, rivals: [u32], field: Field, bound: F64) -> Placing {
  proved require field is :plain(_)
  proved require node < field.node_count(),
    are_below(rivals, field.node_count()),
    is_in_order(rivals, field)

  claim terminates
  claim never panics
  claim result.node == node
  claim if are_at_least_zero(field.scores()) { is_counted(rivals, field, bound, result) }

  proof leads_are_partitioned(rivals, field, bound, node)
  ahead = rivals.partition_point(rival => field.is_clearly_ahead(rival, node, bound))
  worst = rivals.partition_point(rival => not field.is_clearly_ahead(node, rival, bound))
  Placing { node, best: 1 + ahead, worst }
}

// This is what the two binary searches need.
proof fn leads_are_partitioned(order: [u32], field: Field, bound: F64, node: u32) {
  require is_in_order(order, field), field is :plain(_)

  claim if are_at_least_zero(field.scores()) {
    order.is_partitioned(other => leads(field, bound, other, node))
  }

  claim if are_at_least_zero(field.scores()) {
    order.is_partitioned(other => not leads(field, bound, node, other))
  }

  if are_at_least_zero(field.scores()) { prove scores_fall(order, field) }
}

spec fn scores_fall(nodes: [u32], field: Field) -> Bool {
  every j in 0..nodes.size {
    every i in 0..j { score_at(field, nodes[i]) >= score_at(field, nodes[j]) }
  }
}
