// The links between numbered nodes, arranged so that a pass can read them in order.

import math
import ./flushing { are_flushed }
import ./sums
import ./weights { none_negative, normalize }

// A plain sum of n terms can be off by n roundings, so a node with millions of incoming links would
// loosen everyone's bound. Plain sums are kept to this many terms, and their results are added
// exactly.
pub const block_size = 32

pub data Link { source: u32, target: u32, weight: F64 }

// A sparse matrix. Row i is the part of both lists from starts[i] up to starts[i + 1].
type Rows { starts: List<Size>, columns: List<u32>, values: List<F64> }
  claim @starts.size > 0 and @columns.size == @values.size
  claim @starts[0] == 0 and @starts[@starts.size - 1] == @columns.size
  claim every j in 0..@starts.size {
    every i in 0..j { @starts[i] <= @starts[j] }
  }

// The links again, by their source. A node's are the part of both lists from starts[node] up to
// starts[node + 1]. A chance can round to 0, so it's the weight that says whether a link is open.
type Exits { starts: List<Size>, targets: List<u32>, is_open: List<Bool> }
  claim @is_open.size == @targets.size

pub type Transitions {
  // A node's row has the nodes that link to it, and the chance that a walker there takes that link.
  incoming: Rows,
  // The nodes that have no outgoing link of positive weight.
  dead_ends: List<u32>,
  // No pass reads these. They're for finding where a walker can get to.
  exits: Exits,
  // The links that these were made from. Only proofs have them, so they take no memory.
  pub readonly links: ProofOnly<List<Link>>,
}
  claim @incoming.columns.size == @links.size
  claim none_negative(@incoming.values) and are_flushed(@incoming.values)
  claim every source in @incoming.columns { source < @node_count() }
  claim @dead_ends.size <= @node_count()
  // The dead ends are all listed, once each, and no other node is.
  claim @dead_ends.map(node => Int(node)) == dead_ends_of(@links, @node_count())
  // No link is made up for a node that has none.
  claim every node in 0..@node_count() {
    if not leads_to(@links, node) { @incoming.starts[node] == @incoming.starts[node + 1] }
  }

  // The exits are just the links that were given.
  claim @node_count() <= u32.max_value() and @exits.starts.size == @incoming.starts.size
  claim every link in @links { link.source < @node_count() and link.target < @node_count() }
  claim every node in 0..@node_count() { @exits.lists(node, links_from(@links, node)) }

pub fn Transitions.new(node_count: Size, links: [Link]) -> Transitions {
  proved require every link in links { link.weight >= 0.0 }
  proved require every link in links { link.source < node_count and link.target < node_count }
  proved require node_count <= u32.max_value()

  claim never panics except [sums.positive]
  claim result.node_count() == node_count and identical(result.links, links)

  var outgoing = Rows.by_source(node_count, links), dead_ends = List<u32>()
  is_open = outgoing.values.map(weight => weight > 0.0)
  spec unscaled = outgoing
  for node in 0..node_count {
    invariant every at in outgoing.starts[node]..links.size {
      identical(outgoing.values[at], unscaled.values[at])
    }

    invariant are_flushed(outgoing.values[..outgoing.starts[node]])
    invariant dead_ends.map(end => Int(end)) == dead_ends_of(links, node)

    (from, to) = (outgoing.starts[node], outgoing.starts[node + 1])
    prove unscaled.holds(from, links_from(links, node))
    prove is_dead_end(links, node) == not any link in links_from(links, node) { link.weight > 0.0 }

    if not normalize(edit outgoing.values[from..to]) { dead_ends.push(u32(node)) }
  }

  prove every node in 0..=node_count {
    every at in 0..unscaled.starts[node] { leads_to(links, unscaled.columns[at]) }
  }

  incoming = outgoing.transposed()
  exits = Exits { starts: take outgoing.starts, targets: take outgoing.columns, is_open }
  Transitions { incoming, dead_ends, exits, links: proof_only(links) }
}

// Says for each node whether it's one of the origins, or links of positive weight lead there from
// one. It takes time in proportion to the nodes and links.
pub fn Transitions.reachable(self, origins: [Bool]) -> List<Bool> {
  proved require origins.size == @node_count()

  claim terminates
  claim never panics
  claim result.size == origins.size
  claim every node in 0..result.size { result[node] == is_reachable(@links, origins, node) }

  var reached = copy origins, queue = List<u32>(), done = 0
  for node, is_origin in origins {
    invariant queue.size == origins[..node].count(it => it)

    if is_origin { queue.push(u32(node)) }
  }

  // Once every node is reached, the links that are left can add nothing.
  while done < queue.size < reached.size {
    decreases reached.size - done
    invariant 0 <= done <= queue.size and holds_just(queue, reached)
    invariant every node in 0..reached.size {
      if reached[node] { is_within(@links, origins, node, done) } else { not origins[node] }
    }

    invariant every earlier in 0..done { has_targets(reached, links_from(@links, queue[earlier])) }

    node = Int(queue[done])
    spec (from, exits) = (@exits.starts[node], links_from(@links, node))
    prove @exits.lists(node, exits) and is_within(@links, origins, node, done)
    prove every link in exits {
      if link.weight > 0.0 { is_within(@links, origins, link.target, done + 1) }
    }

    for at in @exits.starts[node]..@exits.starts[node + 1] {
      invariant done < queue.size and queue[done] == node and holds_just(queue, reached)
      invariant every other in 0..reached.size {
        if reached[other] {
          is_within(@links, origins, other, done + 1)
        } else {
          not origins[other]
        }
      }

      invariant every earlier in 0..done {
        has_targets(reached, links_from(@links, queue[earlier]))
      }

      invariant has_targets(reached, exits[..at - from])

      target = @exits.targets[at]
      if not reached[target] and @exits.is_open[at] {
        reached[target] = true
        queue.push(target)
      }
    }

    done += 1
  }

  prove is_closed(@links, reached)
  prove every node in 0..reached.size { reached[node] == is_reachable(@links, origins, node) } by {
    prove every steps: Size {
      if is_within(@links, origins, node, steps) { reached[node] }
    } by {
      nobody_leaves(@links, origins, reached, node, steps)
    }
  }

  reached
}

// Returns how much of the scores would arrive at a node if every walker followed a link.
//
// Its claims would let it ignore a link, or count one twice. transitions.tests and the exact
// answers in tests/ are what rule that out.
pub inline fn Transitions.inflow(self, node: Size, scores: [F64]) -> F64 {
  claim if not leads_to(@links, node) { identical(result, 0.0) }
  claim if none_negative(scores) { not result < 0.0 }

  (from, to) = (@incoming.starts[node], @incoming.starts[node + 1])
  if to - from <= block_size { return @incoming.plain_dot(from, to, scores) }
  @incoming.blocked_dot(from, to, scores)
}

// Returns how much of the scores is at dead ends, rounded once.
pub fn Transitions.stranded(self, scores: [F64]) -> F64 {
  claim identical(result, exact_total(dead_ends_of(@links, @node_count()), scores).value())
  claim result >= 0.0

  var total = math.ExactSum.new()
  for at, node in @dead_ends {
    invariant identical(total, exact_total(dead_ends_of(@links, @node_count())[..at], scores))

    total.add(scores[node])
  }

  sums.not_negative(total.value())
}

inline fn Rows.plain_dot(self, from: Size, to: Size, scores: [F64]) -> F64 {
  claim if none_negative(@values) and none_negative(scores) { not result < 0.0 }

  values = @values[from..to]
  var sum = 0.0
  for at, column in @columns[from..to] { sum += values[at] * scores[column] }
  sum
}

fn Rows.blocked_dot(self, from: Size, to: Size, scores: [F64]) -> F64 {
  claim result >= 0.0

  var total = math.ExactSum.new()
  for block in from..to by block_size {
    total.add(@plain_dot(block, min(block + block_size, to), scores))
  }

  sums.not_negative(total.value())
}

fn Rows.by_source(node_count: Size, links: [Link]) -> Rows {
  proved require node_count <= u32.max_value(), every link in links { link.source < node_count }

  claim never panics
  claim result.starts.size == node_count + 1 and result.columns.size == links.size
  claim if every link in links { link.weight >= 0.0 } { none_negative(result.values) }
  claim every node in 0..node_count {
    result.starts[node + 1] == result.starts[node] + links_from(links, node).size
      and result.holds(result.starts[node], links_from(links, node))
  }

  var rows = Rows.with_room(node_count, links, link => link.source), next = copy rows.starts
  spec starts = rows.starts
  prove every node in 0..node_count {
    starts[node + 1] == starts[node] + links_from(links, node).size
  }

  for at, link in links {
    invariant rows.starts == starts and next.size == starts.size
    invariant every node in 0..node_count {
      next[node] == starts[node] + links_from(links[..at], node).size
    }

    invariant every node in 0..node_count {
      rows.holds(starts[node], links_from(links[..at], node))
    }

    prove every node in 0..node_count { next[node] <= starts[node + 1] }
    prove link.source < node_count and next[link.source] < starts[link.source + 1]
    prove every node in 0..node_count {
      identical(
        links_from(links[..at + 1], node),
        links_from(links[..at], node) + if link.source == node { [link] } else { [] },
      )
    }

    rows.place(edit next[link.source], link.target, link.weight)
  }

  rows
}

fn Rows.transposed(self) -> Rows {
  proved require @starts.size - 1 <= u32.max_value()
  proved require every column in @columns { column < @starts.size - 1 }

  claim never panics
  claim result.starts.size == @starts.size and result.columns.size == @columns.size
  claim if none_negative(@values) { none_negative(result.values) }
  claim if are_flushed(@values) { are_flushed(result.values) }
  claim every column in result.columns { column < @starts.size - 1 }
  claim every row in 0..@starts.size - 1 {
    result.starts[row + 1] == result.starts[row] + @columns.count(column => column == row)
  }

  node_count = @starts.size - 1
  var rows = Rows.with_room(node_count, @columns, column => column), next = copy rows.starts
  spec starts = rows.starts
  prove every row in 0..node_count {
    starts[row + 1] == starts[row] + @columns.count(column => column == row)
  }

  for node in 0..node_count {
    for at in @starts[node]..@starts[node + 1] {
      invariant every row in 0..node_count {
        next[row] == starts[row] + @columns[..at].count(column => column == row)
      }

      prove next[@columns[at]] < starts[Int(@columns[at]) + 1]
      rows.place(edit next[@columns[at]], u32(node), @values[at])
    }
  }

  rows
}

// Returns blank rows that have a place for each item. This is the first half of a counting sort.
fn Rows.with_room<T>(row_count: Size, items: [T], row_of: fn(T) -> u32) -> Rows {
  proved require row_count <= u32.max_value(), every item in items { row_of(item) < row_count }

  claim result.starts.size == row_count + 1 and result.columns.size == items.size
  claim none_negative(result.values) and are_flushed(result.values)
  claim every column in result.columns { column == 0 }
  claim every row in 0..=row_count {
    result.starts[row] == items.count(item => row_of(item) < row)
  }

  var starts = List<Size>.filled(row_count + 1, 0)
  for at, item in items {
    invariant every row in 0..=row_count {
      starts[row] == items[..at].count(other => row_of(other) == row - 1)
    }

    starts[Int(row_of(item)) + 1] += 1
  }

  for row in 0..row_count {
    invariant every done in 0..=row { starts[done] == items.count(item => row_of(item) < done) }
    invariant every later in row + 1..=row_count {
      starts[later] == items.count(item => row_of(item) == later - 1)
    }

    starts[row + 1] += starts[row]
  }

  Rows { starts, columns: List.filled(items.size, u32(0)), values: List.filled(items.size, 0.0) }
}

// Fills a row's next free place, and moves past it.
fn Rows.place(edit self, edit next: Size, column: u32, value: F64) {
  @columns[next] = column
  @values[next] = value
  next += 1
}

// The claims above use these definitions.

pub spec fn Transitions.node_count(self) -> Int { @incoming.starts.size - 1 }

spec fn is_dead_end(links: [Link], node: Int) -> Bool {
  not any link in links { link.source == node and link.weight > 0.0 }
}

spec fn dead_ends_of(links: [Link], node_count: Int) -> [Int] {
  range_list(0, node_count).filter(node => is_dead_end(links, node))
}

pub spec fn leads_to(links: [Link], node: Int) -> Bool {
  any link in links { link.target == node }
}

// The scores of these nodes, added up with no rounding.
spec fn exact_total(nodes: [Int], scores: [F64]) -> math.ExactSum {
  node = nodes.last() else return math.ExactSum.new()
  var total = exact_total(nodes[..nodes.size - 1], scores)
  total.add(scores.get(node) else 0.0)
  total
}

spec fn links_from(links: [Link], node: Int) -> [Link] { links.filter(link => link.source == node) }

// Whether these links' targets and weights are stored in order, starting at `from`.
spec fn Rows.holds(self, from: Int, links: [Link]) -> Bool {
  0 <= from and from + links.size <= @columns.size and every at in from..from + links.size {
    @columns[at] == links[at - from].target and identical(@values[at], links[at - from].weight)
  }
}

// Whether some path of links of positive weight leads to a node from one of the origins.
pub spec fn is_reachable(links: [Link], origins: [Bool], node: Int) -> Bool {
  any steps: Size { is_within(links, origins, node, steps) }
}

spec fn is_within(links: [Link], origins: [Bool], node: Int, steps: Int) -> Bool {
  decreases steps

  if steps <= 0 { return is_marked(origins, node) }
  is_within(links, origins, node, steps - 1) or any link in links {
    link.target == node and link.weight > 0.0 and is_within(links, origins, link.source, steps - 1)
  }
}

spec fn is_marked(marks: [Bool], node: Int) -> Bool { 0 <= node < marks.size and marks[node] }

spec fn Exits.lists(self, node: Int, links: [Link]) -> Bool {
  if not 0 <= node < @starts.size - 1 { return false }
  (from, to) = (@starts[node], @starts[node + 1])
  to == from + links.size and to <= @targets.size and every at in from..to {
    @targets[at] == links[at - from].target and @is_open[at] == (links[at - from].weight > 0.0)
  }
}

spec fn holds_just(queue: [u32], marks: [Bool]) -> Bool {
  queue.size == marks.count(it => it)
    and (every node in queue { is_marked(marks, node) })
    and every node in 0..marks.size {
      if marks[node] {
        any queued in queue { queued == node }
      }
    }
}

spec fn has_targets(marks: [Bool], links: [Link]) -> Bool {
  every link in links {
    if link.weight > 0.0 { is_marked(marks, link.target) }
  }
}

spec fn is_closed(links: [Link], marks: [Bool]) -> Bool {
  every link in links {
    if link.weight > 0.0 and is_marked(marks, link.source) { is_marked(marks, link.target) }
  }
}

proof fn nobody_leaves(links: [Link], origins: [Bool], marks: [Bool], node: Int, steps: Int) {
  require is_closed(links, marks), marks.size == origins.size
  require every origin in 0..origins.size {
    if origins[origin] { marks[origin] }
  }

  claim if is_within(links, origins, node, steps) { is_marked(marks, node) }
  decreases steps

  if steps > 0 {
    nobody_leaves(links, origins, marks, node, steps - 1)
    prove every link in links {
      if is_within(links, origins, link.source, steps - 1) { is_marked(marks, link.source) }
    } by {
      nobody_leaves(links, origins, marks, link.source, steps - 1)
    }
  }
}
