// Compares the nodes after a pass: which stands higher, and which is clearly ahead. It also defines
// the places that follow from that, which the other modules here claim to count.

import ./heights { Span, bits_of, height, is_boost }

// What the nodes are compared by after a pass: their plain scores, or their scores times boosts.
internal type Field = plain([F64]) | boosted(Boosted)

internal data Boosted { scores: [F64], boosts: [F64] }

// A listed node, with the best and worst places that it could really hold.
pub data Placing { node: u32, best: Int, worst: Int }

// Returns what the nodes are sorted by. That's a plain score's bits, or a boosted score's height.
internal inline fn Field.standing(self, node: u32) -> Int {
  match self {
    :plain(scores) => bits_of(scores[node])
    :boosted(boosted) => boosted.height(node)
  }
}

// Whether a node would still be ahead of the other, wherever an error of `bound` lay.
internal inline fn Field.is_clearly_ahead(self, node: u32, other: u32, bound: F64) -> Bool {
  match self {
    // The bound is on the total of all the errors, so it covers both scores at once. Rounding can't
    // lift a gap above the bound, which is a float itself.
    :plain(scores) => scores[node] - scores[other] > bound
    :boosted(boosted) => boosted.span(node, bound).is_above(boosted.span(other, bound))
  }
}

internal inline fn Boosted.height(self, node: u32) -> Int { height(@scores[node], @boosts[node]) }

internal fn Boosted.span(self, node: u32, bound: F64) -> Span {
  claim result == span_at(self, bound, node)

  Span(@scores[node], @boosts[node], bound)
}

// These definitions say what a comparison needs.

pub spec fn are_below(nodes: [u32], limit: Int) -> Bool {
  every node in nodes { node < limit }
}

// Unlike `weights.none_negative`, this rules out a NaN too.
pub spec fn are_at_least_zero(scores: [F64]) -> Bool {
  every score in scores { score >= 0.0 }
}

pub spec fn are_boosts(boosts: [F64]) -> Bool {
  every boost in boosts { is_boost(boost) }
}

// What the claims about places suppose. Without it the code still returns, but may miscount.
internal spec fn is_sound(field: Field, bound: F64) -> Bool {
  are_at_least_zero(field.scores())
    and bound >= 0.0
    and if field is :boosted(boosted) { are_boosts(boosted.boosts) }
}

internal spec fn Field.scores(self) -> [F64] {
  match self {
    :plain(scores) => scores
    :boosted(boosted) => boosted.scores
  }
}

// The nodes below this can be compared.
internal spec fn Field.node_count(self) -> Int {
  match self {
    :plain(scores) => scores.size
    :boosted(boosted) => boosted.node_count()
  }
}

internal spec fn Boosted.node_count(self) -> Int { min(@scores.size, @boosts.size) }

// These say what the comparisons above should give. They're kept apart from that code on purpose.

internal spec fn score_at(field: Field, node: Int) -> F64 { field.scores().get(node) else 0.0 }

pub spec fn boost_in(boosts: [F64]?, node: Int) -> F64 { boosts?.get(node) else 1.0 }

internal spec fn standing_at(field: Field, node: Int) -> Int {
  opaque

  claim Int.min_value() < result <= Int.max_value()

  match field {
    :plain(_) => bits_of(score_at(field, node))
    :boosted(boosted) => height(score_at(field, node), boost_in(boosted.boosts, node))
  }
}

internal spec fn span_at(boosted: Boosted, bound: F64, node: Int) -> Span {
  Span(boosted.scores.get(node) else 0.0, boost_in(boosted.boosts, node), bound)
}

// Whether a is clearly ahead of b.
internal spec fn leads(field: Field, bound: F64, a: u32, b: u32) -> Bool {
  opaque
  match field {
    :plain(_) => score_at(field, a) - score_at(field, b) > bound
    :boosted(boosted) => span_at(boosted, bound, a).is_above(span_at(boosted, bound, b))
  }
}

// So sorting by standing never puts a node before one that's clearly ahead of it.
internal proof fn a_leader_stands_higher(field: Field, bound: F64, a: u32, b: u32) {
  require is_sound(field, bound)

  claim if leads(field, bound, a, b) { standing_at(field, a) > standing_at(field, b) }
}

// These say what the places are.

internal spec fn best_place(nodes: [u32], field: Field, bound: F64, node: u32) -> Int {
  1 + nodes.count(other => leads(field, bound, other, node))
}

// A node never leads itself, so it's counted too.
internal spec fn worst_place(nodes: [u32], field: Field, bound: F64, node: u32) -> Int {
  nodes.count(other => not leads(field, bound, node, other))
}

// Whether a placing has its node's true counts among these nodes.
internal spec fn is_counted(nodes: [u32], field: Field, bound: F64, placing: Placing) -> Bool {
  placing.best == best_place(nodes, field, bound, placing.node)
    and placing.worst == worst_place(nodes, field, bound, placing.node)
}
