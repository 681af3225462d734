// Finds the nodes that a short list may offer.

part of pagerank

fn Graph.contest(
  self,
  length: Int,
  damping: F64,
  restart: read Map<K, F64>?,
  leave_out: [K],
  among: [K]?,
  take boosts: List<F64>?,
) -> Contest fails RankError<K> {
  proved require length >= 0
  proved require if boosts is some(given) { are_boosts(given) and given.size == @nodes.size }

  claim if @accepts(restart, none) { succeeds }
  claim if succeeds {
    result.candidates.map(node => Int(node)) == @candidates(damping, restart, leave_out, among)
      and result.length == min(length, result.candidates.size)
      and every node in result.candidates {
        node < @nodes.size
          and is_allowed(@nodes.key_at(node), leave_out, among)
          and @is_visited(node, damping, restart)
      }
  }

  claim if succeeds {
    every node in result.candidates { boost_in(result.boosts, node) == boost_in(old boosts, node) }
  }

  (visited, allowed) = (@visited(damping, restart), @allowed(leave_out, among))
  Contest(List.filled_by(@nodes.size, node => visited[node] and allowed[node]), length, boosts)
}

// Says for each node whether its exact score is above 0. A run's scores can't tell, and nor can the
// normalized restart weights, since a small share may round to 0.
fn Graph.visited(self, damping: F64, restart: read Map<K, F64>?) -> List<Bool> fails RankError<K> {
  claim if @accepts(restart, none) { succeeds }
  claim if succeeds {
    result.size == @nodes.size
      and every node in 0..@nodes.size { result[node] == @is_visited(node, damping, restart) }
  }

  chosen = restart else return List.filled(@nodes.size, true)
  origins = @restart_weights(chosen).map(weight => weight > 0.0)
  if damping > 0.0 { @moves.reachable(origins) } else { origins }
}

// Says for each node whether the caller allows it to be listed.
fn Graph.allowed(self, leave_out: [K], among: [K]?) -> List<Bool> {
  claim result.size == @nodes.size
  claim every node in 0..@nodes.size {
    result[node] == is_allowed(@nodes.key_at(node), leave_out, among)
  }

  var marks = List.filled(@nodes.size, among is none)
  if among is some(keys) { @mark(keys, true, edit marks) }
  @mark(leave_out, false, edit marks)
  marks
}

// Sets the marks of these keys' nodes, and ignores a key that isn't in the graph.
fn Graph.mark(self, keys: [K], value: Bool, edit marks: [Bool]) {
  proved require marks.size == @nodes.size

  claim every node in 0..marks.size {
    marks[node] == if keys.has(@nodes.key_at(node)) { value } else { (old marks)[node] }
  }

  for key in keys {
    if @nodes.position(key) is some(node) { marks[node] = value }
  }
}
