// Turns what a run found by node back into keys.

part of pagerank

fn Graph.by_key(self, scores: [F64]) -> Map<K, F64> {
  require scores.size == @nodes.size

  claim every key: K { result.has(key) == @nodes.has(key) }
  claim result.keys() == @nodes.keys() and identical(result.values(), scores)

  var keyed = Map<K, F64>()
  keyed.reserve(scores.size)
  for node, score in scores {
    invariant every key: K {
      keyed.has(key) == (@nodes.position(key) is some(at) and at < node)
    }

    invariant keyed.keys() == @nodes.keys()[..node] and identical(keyed.values(), scores[..node])

    keyed.set(@nodes.key_at(node), score)
  }

  keyed
}

fn Graph.entries(self, contest: Contest, found: walk.Run) -> List<Entry<K>> {
  proved require found.scores.size == @nodes.size, are_below(contest.candidates, found.scores.size)

  claim terminates
  claim never panics
  claim @names(result, contest.placings(found.scores, found.error_bound), found.scores)
  claim if are_at_least_zero(found.scores) and found.error_bound >= 0.0 {
    contest.is_settled(found.scores, found.error_bound) == are_sure(result)
  }

  placings = contest.placings(found.scores, found.error_bound)

  // The run judged "settled" without counting any places, and this is why the two agree.
  proof settled_means_sure(contest, found.scores, found.error_bound, placings)
  placings.map(placing => Entry {
    key: copy @nodes.key_at(placing.node),
    score: found.scores[placing.node],
    best_place: placing.best,
    worst_place: placing.worst,
  })
}
