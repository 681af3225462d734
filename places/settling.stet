// Decides whether a list is settled, without counting its places.
//
// Each entry's best and worst places are the same just when each is clearly ahead of the next, and
// the last of all the rest. That's much quicker to find out than the places are.

import ./comparing {
  Boosted, Field, a_leader_stands_higher, are_below, best_place, is_sound, leads, score_at,
  standing_at, worst_place,
}
import ./leaders { in_order, is_ascending, is_in_order, leaders }

// Whether the first `length` of the candidates each have a sure place.
internal fn is_settled(candidates: [u32], field: Field, bound: F64, length: Size) -> Bool {
  proved require is_ascending(candidates), are_below(candidates, field.node_count())
  proved require length <= candidates.size

  claim terminates
  claim never panics
  claim if is_sound(field, bound) {
    result == every node in in_order(candidates, field)[..length] {
      is_sure(candidates, field, bound, node)
    }
  }

  front = leaders(candidates, field, length + 1)
  spec order = in_order(candidates, field)
  prove front == order[..min(length + 1, order.size)]
  prove if is_sound(field, bound) and length > 0 {
    (every node in order[..length] { is_sure(candidates, field, bound, node) })
      == stands_clear(order, field, bound, length)
  } by {
    what_settles(candidates, order, field, bound, length)
  }

  for at in 1..front.size {
    invariant every done in 1..at { leads(field, bound, order[done - 1], order[done]) }

    prove field.is_clearly_ahead(front[at - 1], front[at], bound)
      == leads(field, bound, order[at - 1], order[at])
    if not field.is_clearly_ahead(front[at - 1], front[at], bound) { return false }
  }

  prove if is_sound(field, bound) and length > 0 {
    (if field is :plain(_) { leads_the_rest(order, field, bound, length - 1) })
      and leads_the_rest(order, field, bound, length - 1)
        == leads_all_lower(candidates, field, bound, order[length - 1])
  } by {
    the_last_decides(candidates, order, field, bound, length - 1)
  }

  if length == 0 { return true }
  match field {
    // None of the rest is closer than the first of them.
    :plain(_) => true
    // One from far down may be closer, since its error is multiplied too.
    :boosted(boosted) => is_above_all_lower(front[length - 1], candidates, boosted, bound)
  }
}

// Whether a node is clearly ahead of every candidate whose boosted score is lower.
fn is_above_all_lower(node: u32, candidates: [u32], boosted: Boosted, bound: F64) -> Bool {
  proved require node < boosted.node_count(), are_below(candidates, boosted.node_count())

  claim terminates
  claim never panics
  claim result == leads_all_lower(candidates, :boosted(boosted), bound, node)

  span = boosted.span(node, bound)
  candidates.all(other => {
    rival = boosted.span(other, bound)
    rival.height >= span.height or span.is_above(rival)
  })
}

// The claims above use these definitions.

internal spec fn is_sure(nodes: [u32], field: Field, bound: F64, node: u32) -> Bool {
  best_place(nodes, field, bound, node) == worst_place(nodes, field, bound, node)
}

// Whether the node at this position is clearly ahead of all those after it.
spec fn leads_the_rest(order: [u32], field: Field, bound: F64, at: Int) -> Bool {
  0 <= at < order.size
    and every later in at + 1..order.size { leads(field, bound, order[at], order[later]) }
}

// The same for nodes that aren't in order, but it passes over any that tie with this one.
spec fn leads_all_lower(nodes: [u32], field: Field, bound: F64, node: u32) -> Bool {
  every other in nodes {
    standing_at(field, other) >= standing_at(field, node) or leads(field, bound, node, other)
  }
}

// Whether each entry is clearly ahead of the next, and the last of all the rest.
spec fn stands_clear(order: [u32], field: Field, bound: F64, length: Int) -> Bool {
  leads_the_rest(order, field, bound, length - 1)
    and every at in 1..length { leads(field, bound, order[at - 1], order[at]) }
}

// `is_settled` rests on the first two of these lemmas, and they rest on the others.

// Every entry's place is sure just when the list stands clear.
proof fn what_settles(nodes: [u32], order: [u32], field: Field, bound: F64, length: Int) {
  require is_sound(field, bound), 0 < length <= order.size
  require is_permutation(order, nodes), is_in_order(order, field)

  claim (every node in order[..length] { is_sure(nodes, field, bound, node) })
    == stands_clear(order, field, bound, length)

  if stands_clear(order, field, bound, length) {
    neighbors_decide(order, field, bound, length)
    prove every at in 0..length { is_sure(nodes, field, bound, order[at]) } by {
      sure_means_clear(nodes, order, field, bound, at)
    }
  } else {
    prove every at in 0..length {
      if is_sure(nodes, field, bound, order[at]) { leads_the_rest(order, field, bound, at) }
    }
  }
}

// What's left to ask of the last entry, once it's known to lead the next candidate.
proof fn the_last_decides(nodes: [u32], order: [u32], field: Field, bound: F64, at: Int) {
  require is_sound(field, bound), 0 <= at < order.size
  require is_permutation(order, nodes), is_in_order(order, field)
  require at + 1 == order.size or leads(field, bound, order[at], order[at + 1])

  claim if field is :plain(_) { leads_the_rest(order, field, bound, at) }
  claim leads_the_rest(order, field, bound, at) == leads_all_lower(nodes, field, bound, order[at])

  if at + 1 < order.size {
    a_leader_stands_higher(field, bound, order[at], order[at + 1])
  }

  prove every later in at + 1..order.size {
    nodes.has(order[later])
      and standing_at(field, order[later]) < standing_at(field, order[at])
      and if field is :plain(_) { leads(field, bound, order[at], order[later]) }
  } by {
    leads_carry_on(field, bound, order[at], order[at + 1], order[later])
  }
}

// A node's place is sure just when all before it lead it, and it leads all after it.
proof fn sure_means_clear(nodes: [u32], order: [u32], field: Field, bound: F64, at: Int) {
  require is_sound(field, bound), 0 <= at < order.size
  require is_permutation(order, nodes), is_in_order(order, field)

  claim is_sure(nodes, field, bound, order[at])
    == (leads_the_rest(order, field, bound, at)
      and every earlier in 0..at { leads(field, bound, order[earlier], order[at]) })

  node = order[at]
  prove best_place(nodes, field, bound, node) == best_place(order, field, bound, node)
  prove worst_place(nodes, field, bound, node) == worst_place(order, field, bound, node)
  prove every other in order[at..] { not leads(field, bound, other, node) } by {
    a_leader_stands_higher(field, bound, other, node)
  }

  prove best_place(order, field, bound, node) == best_place(order[..at], field, bound, node)

  prove worst_place(order, field, bound, node)
    == at + 1 + worst_place(order[at + 1..], field, bound, node)
  prove (best_place(order[..at], field, bound, node) == at + 1)
    == every earlier in 0..at { leads(field, bound, order[earlier], node) }
}

// In a list that stands clear, each entry leads all after it, and not only the next.
proof fn neighbors_decide(order: [u32], field: Field, bound: F64, length: Int) {
  require is_sound(field, bound),
    0 < length <= order.size,
    leads_the_rest(order, field, bound, length - 1)
  require every at in 1..length { leads(field, bound, order[at - 1], order[at]) }

  claim every at in 0..length { leads_the_rest(order, field, bound, at) }
  decreases length

  if length > 1 {
    prove every later in length..order.size {
      leads(field, bound, order[length - 2], order[later])
    } by {
      leads_carry_on(field, bound, order[length - 2], order[length - 1], order[later])
    }

    neighbors_decide(order, field, bound, length - 1)
  }
}

// If a leads b, it leads whatever b does. With plain scores, it leads anything that's no higher
// than b.
proof fn leads_carry_on(field: Field, bound: F64, a: u32, b: u32, c: u32) {
  require is_sound(field, bound), leads(field, bound, a, b)

  claim if leads(field, bound, b, c) { leads(field, bound, a, c) }
  claim if field is :plain(_) and standing_at(field, b) >= standing_at(field, c) {
    leads(field, bound, a, c)
  }

  a_leader_stands_higher(field, bound, a, b)
  a_leader_stands_higher(field, bound, b, c)
  if field is :plain(_) and standing_at(field, b) >= standing_at(field, c) {
    prove score_at(field, b) >= score_at(field, c)
  }
}
