// Finds the nodes that a short list may offer.

part of pagerank

// Says for each node whether a walker may restart there, or returns none if there are no restart
// weights. It needs the weights as they were given, since a small one's share may round to 0. It
// takes them so that they're freed before the run.
fn origins_of(take weights: List<F64>?) -> List<Bool>? {
  weights.map(given => given.map(weight => weight > 0.0))
}

// `origins` comes from `origins_of`.
fn Graph.contest(
  self,
  length: Int,
  damping: F64,
  take origins: List<Bool>?,
  leave_out: [K],
  among: [K]?,
  take boosts: List<F64>?,
) -> Contest {
  proved require length >= 0, if origins is some(marks) { marks.size == @nodes.size }
  proved require if boosts is some(given) { are_boosts(given) and given.size == @nodes.size }

  claim result.candidates.map(node => Int(node))
    == @candidates(damping, old origins, leave_out, among)
  claim result.length == min(length, result.candidates.size)
  claim every node in result.candidates {
    node < @nodes.size
      and is_allowed(@nodes.key_at(node), leave_out, among)
      and @is_visited(node, damping, old origins)
  }

  claim every node in result.candidates {
    boost_in(result.boosts, node) == boost_in(old boosts, node)
  }

  (visited, allowed) = (@visited(damping, origins), @allowed(leave_out, among))
  Contest(List.filled_by(@nodes.size, node => visited[node] and allowed[node]), length, boosts)
}

// Says for each node whether its exact score is above 0, which a run's scores can't tell.
fn Graph.visited(self, damping: F64, take origins: List<Bool>?) -> List<Bool> {
  proved require if origins is some(marks) { marks.size == @nodes.size }

  claim result.size == @nodes.size
  claim every node in 0..@nodes.size { result[node] == @is_visited(node, damping, old origins) }

  marks = take origins else return List.filled(@nodes.size, true)
  if damping > 0.0 { @moves.reachable(marks) } else { marks }
}

// Says for each node whether the caller allows it to be listed.
fn Graph.allowed(self, leave_out: [K], among: [K]?) -> List<Bool> {
  claim result.size == @nodes.size
  claim every node in 0..@nodes.size {
    result[node] == is_allowed(@nodes.key_at(node), leave_out, among)
  }

  var marks = List.filled(@nodes.size, among is none)
  if among is some(keys) { @mark(keys, true, edit marks) }
  @mark(leave_out, false, edit marks)
  marks
}

// Sets the marks of these keys' nodes, and ignores a key that isn't in the graph.
fn Graph.mark(self, keys: [K], value: Bool, edit marks: [Bool]) {
  proved require marks.size == @nodes.size

  claim every node in 0..marks.size {
    marks[node] == if keys.has(@nodes.key_at(node)) { value } else { (old marks)[node] }
  }

  for key in keys {
    if @nodes.position(key) is some(node) { marks[node] = value }
  }
}
