// Counts the places of a list that has boosts.
//
// A boost multiplies its score's error too. So the rivals that are clearly ahead of a node can be
// anywhere before it in the order, and it takes a sweep over their spans to count them.

import ./comparing {
  Boosted, Field, Placing, a_leader_stands_higher, are_below, are_boosts, best_place, is_counted,
  is_sound, leads, span_at, worst_place,
}
import ./heights { Span }
import ./leaders { in_order, is_ascending, is_in_order }
import ./sweep { heights_fall }

// Returns the places of the listed nodes, which are in order, among all the candidates.
internal fn count(listed: [u32], candidates: [u32], boosted: Boosted, bound: F64) -> List<Placing> {
  proved require are_boosts(boosted.boosts)
  proved require not listed.is_empty(),
    are_below(listed, boosted.node_count()),
    is_in_order(listed, :boosted(boosted))
  proved require is_ascending(candidates),
    are_below(candidates, boosted.node_count()),
    candidates.size <= u32.max_value()

  claim terminates
  claim never panics
  claim result.map(placing => placing.node) == listed
  claim if is_sound(:boosted(boosted), bound) {
    every placing in result { is_counted(candidates, :boosted(boosted), bound, placing) }
  }

  field = Field.boosted(boosted)
  entries = spans_of(listed, boosted, bound)

  // Every entry is above the other candidates, so they can't affect its places.
  weakest = weakest_of(entries)
  prove every node in candidates { boosted.span(node, bound) == span_at(boosted, bound, node) }
  near = candidates.filter(node => not weakest.is_above(boosted.span(node, bound)))
  prove is_ascending(near)
  spec kept = near
  prove kept == candidates.filter(other => not weakest.is_above(span_at(boosted, bound, other)))
  order = in_order(near, field)
  rivals = spans_of(order, boosted, bound)
  prove every at, node in listed {
    if is_sound(field, bound) {
      1 + rivals.count(rival => rival.is_above(entries[at]))
          == best_place(candidates, field, bound, node)
        and rivals.size - rivals.count(rival => entries[at].is_above(rival))
          == worst_place(candidates, field, bound, node)
    }
  } by {
    only_near_spans_count(candidates, kept, order, boosted, bound, weakest, node)
  }

  (above, below) = (sweep.count_above(entries, rivals), sweep.count_below(entries, rivals))
  List.filled_by(listed.size, at => {
    Placing { node: listed[at], best: 1 + above[at], worst: rivals.size - below[at] }
  })
}

// Leaving out the nodes that `weakest` is above changes no entry's places, and counting the spans
// of the rest gives those places.
proof fn only_near_spans_count(
  nodes: [u32],
  near: [u32],
  rivals: [u32],
  boosted: Boosted,
  bound: F64,
  weakest: Span,
  node: u32,
) {
  require is_sound(:boosted(boosted), bound)
  require weakest.low <= span_at(boosted, bound, node).low,
    weakest.height <= span_at(boosted, bound, node).height
  require near == nodes.filter(other => not weakest.is_above(span_at(boosted, bound, other))),
    is_permutation(rivals, near)

  spec field = Field.boosted(boosted)
  spec entry = span_at(boosted, bound, node)
  spec spans = rivals.map(other => span_at(boosted, bound, other))
  claim 1 + spans.count(rival => rival.is_above(entry)) == best_place(nodes, field, bound, node)
  claim spans.size - spans.count(rival => entry.is_above(rival))
    == worst_place(nodes, field, bound, node)

  prove every other in nodes {
    if weakest.is_above(span_at(boosted, bound, other)) {
      leads(field, bound, node, other) and not leads(field, bound, other, node)
    }
  } by {
    a_leader_stands_higher(field, bound, node, other)
    a_leader_stands_higher(field, bound, other, node)
  }

  prove best_place(rivals, field, bound, node) == best_place(nodes, field, bound, node)
  prove worst_place(rivals, field, bound, node) == worst_place(nodes, field, bound, node)
}

fn spans_of(nodes: [u32], boosted: Boosted, bound: F64) -> List<Span> {
  proved require are_below(nodes, boosted.node_count()), is_in_order(nodes, :boosted(boosted))

  claim never panics
  claim result == nodes.map(node => span_at(boosted, bound, node)) and heights_fall(result)

  nodes.map(node => boosted.span(node, bound))
}

// Returns a span that's only above what all of these are above.
fn weakest_of(entries: [Span]) -> Span {
  proved require not entries.is_empty(), heights_fall(entries)

  claim never panics
  claim every entry in entries { result.low <= entry.low and result.height <= entry.height }

  var weakest = entries[entries.size - 1]
  for entry in entries { weakest.low = min(weakest.low, entry.low) }
  weakest
}
