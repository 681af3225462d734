// Checks a call's arguments, and turns its Maps of keys into lists by node.

part of pagerank

// Refuses a graph or settings that no run can be made with.
fn Graph.check_run(self, settings: Settings) fails RankError<K> {
  if @nodes.is_empty() { fail :no_nodes }
  if not 0.0 <= settings.damping < 1.0 { fail :bad_damping }
  if not settings.tolerance >= 0.0 { fail :bad_tolerance }
  if settings.max_passes < 1 { fail :bad_max_passes }
}

// Returns every node's restart weight, just as it was given.
fn Graph.restart_weights(self, restart: Map<K, F64>) -> List<F64> fails RankError<K> {
  claim succeeds == every key, weight in restart { @has(key) and is_weight(weight) }
  claim if succeeds {
    result.size == @nodes.size and every node, weight in result {
      identical(weight, restart.get(@nodes.key_at(node)) else 0.0)
    }
  }

  var weights = List.filled(@nodes.size, 0.0)
  for key, weight in restart {
    invariant every node in 0..@nodes.size {
      spec seen = @nodes.key_at(node)
      identical(weights[node], if _rest.has(seen) { 0.0 } else { restart.get(seen) else 0.0 })
    }

    if not is_weight(weight) { fail :bad_restart_weight(key) }

    // Skipping this key would silently answer a different question.
    node = @nodes.position(key) else fail :unknown_restart_node(key)
    weights[node] = weight
  }

  weights
}

// Returns where a run's walkers jump to, and the scores that it starts from. With no restart
// weights, they jump to every node alike.
fn Graph.prepare(self, take weights: List<F64>?, start: read Map<K, F64>?) -> (List<F64>, List<F64>)
    fails RankError<K> {
  proved require if weights is some(given) { given.size == @nodes.size }

  claim if succeeds {
    result.0.size == @nodes.size and result.1.size == @nodes.size
  }

  var jumps = take weights else List.filled(@nodes.size, 1.0)
  if not normalize(edit jumps) { fail :nowhere_to_restart }
  warm = if start is some(earlier) { @warm_start(earlier) } else { none }
  first_scores = warm else copy jumps
  (jumps, first_scores)
}

// Returns none if no node of this graph has a positive score to start from.
fn Graph.warm_start(self, start: Map<K, F64>) -> List<F64>? fails RankError<K> {
  claim succeeds == every _, score in start { is_weight(score) }
  claim if succeeds and result is some(scores) {
    scores.size == @nodes.size and none_negative(scores) and are_flushed(scores)
  }

  var scores = List.filled(@nodes.size, 0.0)
  for key, score in start {
    if not is_weight(score) { fail :bad_start_score(key) }

    // The node may have left the graph since, and skipping it can't change the answer.
    if @nodes.position(key) is some(node) { scores[node] = score }
  }

  if normalize(edit scores) { scores } else { none }
}

// Returns every node's boost, or none if no boosts were given.
fn Graph.boosts_by_node(self, boosts: read Map<K, F64>?) -> List<F64>? fails BadBoost<K> {
  claim succeeds == accepts_boosts(boosts)
  claim if fails BadBoost { key } { not is_boost(boost_for(key, boosts)) }
  claim if succeeds {
    (if result is some(by_node) { are_boosts(by_node) and by_node.size == @nodes.size })
      and every node in 0..@nodes.size {
        boost_in(result, node) == boost_for(@nodes.key_at(node), boosts)
      }
  }

  given = try boosts
  var by_node = List.filled(@nodes.size, 1.0)
  for key, boost in given {
    invariant every node in 0..@nodes.size {
      spec seen = @nodes.key_at(node)
      by_node[node] == if _rest.has(seen) { 1.0 } else { given.get(seen) else 1.0 }
    }

    if not (boost.is_finite() and boost > 0.0) { fail BadBoost { key } }
    if @nodes.position(key) is some(node) { by_node[node] = boost }
  }

  by_node
}
