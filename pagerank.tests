// Rankings whose scores can be worked out by hand: global ones, personalised ones, warm starts and
// very small scores, and then `top`. The other tests of the public calls are in tests/.

import ./tests/helpers { converged, graph_of, has_scores, keyed, seesaw }

test "links are followed in proportion to their weights" {
  graph = graph_of([("a", "b", 3.0), ("a", "c", 1.0), ("b", "a", 1.0), ("c", "a", 9.0)])
  ranking = converged(graph.rank(Settings { damping: 0.5 }))
  expect ranking.scores.keys() == ["a", "b", "c"] and ranking.error_bound <= 1e-9
  expect has_scores(ranking, [4.0 / 9.0, 3.0 / 9.0, 2.0 / 9.0])
}

test "a node with no links is ranked, and adding a node twice changes nothing" {
  var builder = Builder<Text>.new()
  builder.add_link("a", "b")
  builder.add_node("alone")
  builder.add_node("a")
  graph = builder.build()
  expect graph.node_count() == 3 and graph.has("alone") and not graph.has("other")
  ranking = converged(graph.rank(Settings { damping: 0.5 }))
  expect has_scores(ranking, [2.0 / 7.0, 3.0 / 7.0, 2.0 / 7.0])
}

test "a single node gets the whole score" {
  var builder = Builder<(Int, Bool)>.new()
  builder.add_node((7, true))
  expect builder.build().rank().best_effort().scores[(7, true)] == 1.0
}

test "with no damping, links don't matter" {
  ranking = converged(graph_of([("a", "b", 1.0)]).rank(Settings { damping: 0.0 }))
  expect ranking.scores.values() == [0.5, 0.5] and ranking.passes == 1
}

test "restarts and dead ends both lead to the chosen nodes" {
  graph = graph_of([("a", "b", 1.0), ("c", "a", 1.0)])
  ranking = converged(graph.rank(Settings { damping: 0.5 }, restart: keyed([("a", 5.0)])))
  expect has_scores(ranking, [2.0 / 3.0, 1.0 / 3.0, 0.0])

  // No walker ever reaches c.
  expect ranking.scores["c"] == 0.0
}

test "even restart weights give the global scores" {
  graph = graph_of([("a", "b", 1.0), ("c", "a", 1.0)])
  expect graph.rank(restart: keyed([("c", 3.0), ("a", 3.0), ("b", 3.0)])) == graph.rank()
}

test "starting from the answer takes one pass" {
  graph = seesaw()
  earlier = converged(graph.rank())
  expect earlier.passes > 100 and converged(graph.rank(start: earlier.scores)).passes == 1
}

test "scores from before the graph changed lead to the new answer" {
  earlier = converged(graph_of([("a", "gone", 1.0), ("gone", "a", 1.0)]).rank())
  later = graph_of([("a", "new", 1.0)]).rank(Settings { damping: 0.5 }, start: earlier.scores)
  expect later is :converged(ranking) and has_scores(ranking, [0.4, 0.6])
}

test "a start with nothing to go on is a cold one" {
  graph = seesaw()
  for start in [keyed([]), keyed([("a", 0.0)]), keyed([("gone", 1.0)])] {
    expect graph.rank(start: start) == graph.rank()
  }
}

// The score is just over 1e-100, and its last digit comes from 1,024 scores of 1e-118.
test "a small score keeps its last digit, even if that comes from far smaller ones" {
  var builder = Builder<Int>.new()
  builder.add_link(0, 0)
  builder.add_link(0, 1, (1.0).ldexp(-331))
  builder.add_link(2, 1)
  for node in 3..3 + 1024 {
    builder.add_link(0, node, (1.0).ldexp(-391))
    builder.add_link(node, 2)
  }

  // Each run takes one pass, and the longest path has three links.
  (graph, restart) = (builder.build(), Map<Int, F64>.of_pairs([(0, 1.0)]))
  var scores = Map<Int, F64>.of_pairs([(0, 1.0), (3, each(0.0, 1e-200, 5e-324))])
  for _ in 0..3 {
    scores = graph.rank(Settings { damping: 0.5 }, restart, scores).best_effort().scores
  }

  expect scores[1] == (1.0 + F64.epsilon()).ldexp(-332)
}

test "scores fall along a chain as they should, down to 1e-100" {
  var builder = Builder<Int>.new()
  for node in 0..120 {
    builder.add_link(node, 0)
    builder.add_link(node, node + 1, 1e-3)
  }

  // The tolerance is soon met, so only carrying on takes a score to the end of the chain.
  (graph, restart) = (builder.build(), Map<Int, F64>.of_pairs([(0, 1.0)]))
  var scores = copy restart
  for _ in 0..200 {
    scores = graph.rank(restart: restart, start: scores).best_effort().scores
  }

  step = 0.85 * 1e-3 / 1.001
  for node, score in scores {
    expected = (1.0 - step) * step.powi(node)
    if expected >= 1e-100 {
      expect score.is_near(expected, 1e-13 * expected)
    } else {
      expect score < 1e-100
    }
  }
}

test "the top scores come highest first, and ties keep their order" {
  scores = keyed([("low", 0.1), ("y", 0.2), ("high", 0.5), ("x", 0.2)])
  ranking = Ranking { scores, error_bound: 0.0, passes: 1 }
  expect ranking.top(2) == [("high", 0.5), ("y", 0.2)]
  expect ranking.top(9).map(entry => entry.0) == ["high", "y", "x", "low"]
  expect ranking.top(0).is_empty()
}

type Level = Int where 0 <= it <= 4

test "the top scores are the first of them all, however many tie" (levels: List<Level>, count: u8) {
  scores = Map.of_pairs(List.filled_by(levels.size, at => (-at, F64(levels[at]) / 4.0)))
  var expected = List<(Int, F64)>()
  for level in [1.0, 0.75, 0.5, 0.25, 0.0] {
    for key, score in scores {
      if score == level and expected.size < count { expected.push((key, score)) }
    }
  }

  expect Ranking { scores, error_bound: 0.0, passes: 1 }.top(count) == expected
}
