// The links between numbered nodes, arranged so that a pass can read them in order.

import math
import ./weights { normalize }

// A plain sum of n terms can be off by n roundings, so a node with millions of incoming links would
// loosen everyone's bound. Plain sums are kept to this many terms, and their results are added
// exactly.
pub const block_size = 32

pub data Link { source: u32, target: u32, weight: F64 }

// A sparse matrix. Row i is the part of both lists from starts[i] up to starts[i + 1].
type Rows { starts: List<Size>, columns: List<u32>, values: List<F64> }

pub type Transitions {
  // A node's row has the nodes that link to it, and the chance that a walker there takes that link.
  incoming: Rows,
  // The nodes that have no outgoing link of positive weight.
  dead_ends: List<u32>,
}

// Every link has to have a valid weight, and both its ends below node_count.
pub fn Transitions.new(node_count: Size, links: [Link]) -> Transitions {
  var outgoing = Rows.by_source(node_count, links), dead_ends = List<u32>()
  for node in 0..node_count {
    (from, to) = (outgoing.starts[node], outgoing.starts[node + 1])
    if not normalize(edit outgoing.values[from..to]) { dead_ends.push(u32(node)) }
  }

  Transitions { incoming: outgoing.transposed(), dead_ends }
}

// Returns how much of the scores would arrive at a node if every walker followed a link.
pub inline fn Transitions.inflow(self, node: Size, scores: [F64]) -> F64 {
  (from, to) = (@incoming.starts[node], @incoming.starts[node + 1])
  if to - from <= block_size { return @incoming.plain_dot(from, to, scores) }
  @incoming.blocked_dot(from, to, scores)
}

// Returns how much of the scores is at dead ends, rounded once.
pub fn Transitions.stranded(self, scores: [F64]) -> F64 {
  var total = math.ExactSum.new()
  for node in @dead_ends { total.add(scores[node]) }
  total.value()
}

inline fn Rows.plain_dot(self, from: Size, to: Size, scores: [F64]) -> F64 {
  values = @values[from..to]
  var sum = 0.0
  for at, column in @columns[from..to] { sum += values[at] * scores[column] }
  sum
}

fn Rows.blocked_dot(self, from: Size, to: Size, scores: [F64]) -> F64 {
  var total = math.ExactSum.new()
  for block in from..to by block_size {
    total.add(@plain_dot(block, min(block + block_size, to), scores))
  }

  total.value()
}

fn Rows.by_source(node_count: Size, links: [Link]) -> Rows {
  var rows = Rows.with_room(node_count, links, link => link.source), next = copy rows.starts
  for link in links { rows.place(edit next[link.source], link.target, link.weight) }
  rows
}

fn Rows.transposed(self) -> Rows {
  node_count = @starts.size - 1
  var rows = Rows.with_room(node_count, @columns, column => column), next = copy rows.starts
  for node in 0..node_count {
    for at in @starts[node]..@starts[node + 1] {
      rows.place(edit next[@columns[at]], u32(node), @values[at])
    }
  }

  rows
}

// Returns blank rows that have a place for each item. This is the first half of a counting sort.
fn Rows.with_room<T>(row_count: Size, items: [T], row_of: fn(T) -> u32) -> Rows {
  var starts = List<Size>.filled(row_count + 1, 0)
  for item in items { starts[Int(row_of(item)) + 1] += 1 }
  for row in 0..row_count { starts[row + 1] += starts[row] }
  Rows { starts, columns: List.filled(items.size, u32(0)), values: List.filled(items.size, 0.0) }
}

// Fills a row's next free place, and moves past it.
fn Rows.place(edit self, edit next: Size, column: u32, value: F64) {
  @columns[next] = column
  @values[next] = value
  next += 1
}
