import ./tests/helpers { converged, graph_of, has_scores, keyed, listed, seesaw }

test "links are followed in proportion to their weights" {
  graph = graph_of([("a", "b", 3.0), ("a", "c", 1.0), ("b", "a", 1.0), ("c", "a", 9.0)])
  ranking = converged(graph.rank(Settings { damping: 0.5 }))
  expect ranking.scores.keys() == ["a", "b", "c"] and ranking.error_bound <= 1e-9
  expect has_scores(ranking, [4.0 / 9.0, 3.0 / 9.0, 2.0 / 9.0])
}

test "a node with no links is ranked, and adding a node twice changes nothing" {
  var builder = Builder<Text>.new()
  builder.add_link("a", "b")
  builder.add_node("alone")
  builder.add_node("a")
  graph = builder.build()
  expect graph.node_count() == 3 and graph.has("alone") and not graph.has("other")
  ranking = converged(graph.rank(Settings { damping: 0.5 }))
  expect has_scores(ranking, [2.0 / 7.0, 3.0 / 7.0, 2.0 / 7.0])
}

test "a single node gets the whole score" {
  var builder = Builder<(Int, Bool)>.new()
  builder.add_node((7, true))
  expect builder.build().rank().best_effort().scores[(7, true)] == 1.0
}

test "with no damping, links don't matter" {
  ranking = converged(graph_of([("a", "b", 1.0)]).rank(Settings { damping: 0.0 }))
  expect ranking.scores.values() == [0.5, 0.5] and ranking.passes == 1
}

test "higher damping needs more passes" {
  graph = seesaw()
  passes = [0.5, 0.85, 0.99].map(damping => converged(graph.rank(Settings { damping })).passes)
  expect passes[0] < passes[1] < passes[2]
}

test "a result says when the budget ran out, and its bound still holds" {
  outcome = graph_of([("a", "b", 1.0)]).rank(Settings { damping: 0.5, max_passes: 2 })
  expect outcome is :out_of_passes(_)
  ranking = outcome.best_effort()
  expect ranking.passes == 2 and ranking.error_bound > 1e-9 and has_scores(ranking, [0.4, 0.6])
}

test "a link with a bad weight adds nothing" {
  var builder = Builder<Text>.new()
  expect builder.add_link("a", "b", each(-1.0, F64.nan(), F64.infinity())) fails BadWeight {}
  expect builder.build().rank() fails :no_nodes
}

test "settings that have no meaning are refused" {
  graph = graph_of([("a", "b", 1.0)])
  for damping in [1.0, 1.5, -0.1, F64.nan()] {
    expect graph.rank(Settings { damping }) fails :bad_damping
  }

  for tolerance in [-1e-9, F64.nan()] {
    expect graph.rank(Settings { tolerance }) fails :bad_tolerance
  }

  for max_passes in [0, -1] {
    expect graph.rank(Settings { max_passes }) fails :bad_max_passes
  }
}

test "restarts and dead ends both lead to the chosen nodes" {
  graph = graph_of([("a", "b", 1.0), ("c", "a", 1.0)])
  ranking = converged(graph.rank(Settings { damping: 0.5 }, restart: keyed([("a", 5.0)])))
  expect has_scores(ranking, [2.0 / 3.0, 1.0 / 3.0, 0.0])

  // No walker ever reaches c.
  expect ranking.scores["c"] == 0.0
}

test "even restart weights give the global scores" {
  graph = graph_of([("a", "b", 1.0), ("c", "a", 1.0)])
  expect graph.rank(restart: keyed([("c", 3.0), ("a", 3.0), ("b", 3.0)])) == graph.rank()
}

test "restart weights that have no meaning are refused" {
  graph = graph_of([("a", "b", 1.0)])
  for bad in [-1.0, F64.nan(), F64.infinity()] {
    expect graph.rank(restart: keyed([("a", 1.0), ("b", bad)])) fails :bad_restart_weight("b")
  }

  expect graph.rank(restart: keyed([("a", 1.0), ("z", 1.0)])) fails :unknown_restart_node("z")
  expect graph.rank(restart: keyed([("a", 0.0)])) fails :nowhere_to_restart
  expect graph.rank(restart: keyed([])) fails :nowhere_to_restart
}

test "starting from the answer takes one pass" {
  graph = seesaw()
  earlier = converged(graph.rank())
  expect earlier.passes > 100 and converged(graph.rank(start: earlier.scores)).passes == 1
}

test "a run that was out of passes can be carried on" {
  graph = seesaw()
  earlier = graph.rank(Settings { max_passes: 50 }).best_effort()
  later = converged(graph.rank(start: earlier.scores))
  expect earlier.passes + later.passes == converged(graph.rank()).passes
}

test "scores from before the graph changed lead to the new answer" {
  earlier = converged(graph_of([("a", "gone", 1.0), ("gone", "a", 1.0)]).rank())
  later = graph_of([("a", "new", 1.0)]).rank(Settings { damping: 0.5 }, start: earlier.scores)
  expect later is :converged(ranking) and has_scores(ranking, [0.4, 0.6])
}

test "a start with nothing to go on is a cold one" {
  graph = seesaw()
  for start in [keyed([]), keyed([("a", 0.0)]), keyed([("gone", 1.0)])] {
    expect graph.rank(start: start) == graph.rank()
  }
}

test "a score that has no meaning is refused as a start" {
  start = keyed([("a", each(-1.0, F64.nan(), F64.infinity()))])
  expect seesaw().rank(start: start) fails :bad_start_score("a")
}

test "a tolerance that rounding rules out doesn't use up the budget" {
  outcome = seesaw().rank(Settings { tolerance: each(0.0, 9e-14) })
  expect outcome is :rounding_limit(ranking)
    and ranking.passes < 250
    and ranking.error_bound < 2e-13
}

test "a caller who carries on one pass at a time is told when to stop" {
  graph = seesaw()
  settings = Settings { tolerance: 0.0, max_passes: 1 }
  var outcome = graph.rank(settings)
  for _ in 0..250 {
    :out_of_passes(so_far) = outcome else break
    outcome = graph.rank(settings, start: so_far.scores)
  }

  expect outcome is :rounding_limit(_)
}

test "a tolerance that rounding just allows is met" {
  expect seesaw().rank(Settings { tolerance: 1e-13 }) is :converged(_)
}

// At these dampings, rounding keeps the seesaw swinging for ever, unless the run steadies it.
test "a seesaw comes to rest at the rounding limit" {
  settings = Settings { damping: each(0.99, 0.999), tolerance: 0.0, max_passes: 5_000_000 }
  expect seesaw().rank(settings) is :rounding_limit(ranking)
    and F64(ranking.passes) < 35.0 / (1.0 - settings.damping)
    and ranking.error_bound < 2.0 * 1.43e-14 / (1.0 - settings.damping)
}

test "a seesaw meets the default tolerance at a damping of 0.9999" {
  ranking = converged(seesaw().rank(Settings { damping: 0.9999, max_passes: 5_000_000 }))
  expect ranking.passes < 350_000

  // c only gets its restarts, and a = c + d (b + c), where b = c + d a.
  (d, c) = (0.9999, (1.0 - 0.9999) / 3.0)
  a = (1.0 + 2.0 * d) / (3.0 * (1.0 + d))
  expect has_scores(ranking, [a, c + d * a, c])
}

test "the top scores come highest first, and ties keep their order" {
  scores = keyed([("low", 0.1), ("y", 0.2), ("high", 0.5), ("x", 0.2)])
  ranking = Ranking { scores, error_bound: 0.0, passes: 1 }
  expect ranking.top(2) == [("high", 0.5), ("y", 0.2)]
  expect ranking.top(9).map(entry => entry.0) == ["high", "y", "x", "low"]
  expect ranking.top(0).is_empty()
}

type Level = Int where 0 <= it <= 4

test "the top scores are the first of them all, however many tie" (levels: List<Level>, count: u8) {
  scores = Map.of_pairs(List.filled_by(levels.size, at => (-at, F64(levels[at]) / 4.0)))
  var expected = List<(Int, F64)>()
  for level in [1.0, 0.75, 0.5, 0.25, 0.0] {
    for key, score in scores {
      if score == level and expected.size < count { expected.push((key, score)) }
    }
  }

  expect Ranking { scores, error_bound: 0.0, passes: 1 }.top(count) == expected
}

test "a failure's message says what was wanted, and leaves out the key" {
  expect "{BadWeight {}}" == "a link's weight has to be finite, and at least 0"
  unknown: RankError<Text> = :unknown_restart_node("ann@example.com")
  expect "{unknown}" == "a restart weight is for a node that isn't in the graph"
}

// The score is just over 1e-100, and its last digit comes from 1,024 scores of 1e-118.
test "a small score keeps its last digit, even if that comes from far smaller ones" {
  var builder = Builder<Int>.new()
  builder.add_link(0, 0)
  builder.add_link(0, 1, (1.0).ldexp(-331))
  builder.add_link(2, 1)
  for node in 3..3 + 1024 {
    builder.add_link(0, node, (1.0).ldexp(-391))
    builder.add_link(node, 2)
  }

  // Each run takes one pass, and the longest path has three links.
  (graph, restart) = (builder.build(), Map<Int, F64>.of_pairs([(0, 1.0)]))
  var scores = Map<Int, F64>.of_pairs([(0, 1.0), (3, each(0.0, 1e-200, 5e-324))])
  for _ in 0..3 {
    scores = graph.rank(Settings { damping: 0.5 }, restart, scores).best_effort().scores
  }

  expect scores[1] == (1.0 + F64.epsilon()).ldexp(-332)
}

test "scores fall along a chain as they should, down to 1e-100" {
  var builder = Builder<Int>.new()
  for node in 0..120 {
    builder.add_link(node, 0)
    builder.add_link(node, node + 1, 1e-3)
  }

  // The tolerance is soon met, so only carrying on takes a score to the end of the chain.
  (graph, restart) = (builder.build(), Map<Int, F64>.of_pairs([(0, 1.0)]))
  var scores = copy restart
  for _ in 0..200 {
    scores = graph.rank(restart: restart, start: scores).best_effort().scores
  }

  step = 0.85 * 1e-3 / 1.001
  for node, score in scores {
    expected = (1.0 - step) * step.powi(node)
    if expected >= 1e-100 {
      expect score.is_near(expected, 1e-13 * expected)
    } else {
      expect score < 1e-100
    }
  }
}

// The seesaw again, but each of its two links is given in 19 parts, whose roundings pile up.
fn lumpy_seesaw() -> Graph<Text> {
  var builder = Builder<Text>.new()
  for (source, target) in [("a", "b"), ("b", "a")] {
    builder.add_link(source, target, 120.0)
    for _ in 0..18 { builder.add_link(source, target) }
  }

  builder.add_link("c", "a")
  builder.build()
}

test "a run whose bound sticks just above its tolerance stops, even on the budget's last pass" {
  settings = Settings { tolerance: 1e-13, max_passes: each(334, 10_000_000) }
  outcome = lumpy_seesaw().rank(settings)
  expect outcome is :rounding_limit(_)
  ranking = outcome.best_effort()
  expect ranking.passes == 334 and 1e-13 < ranking.error_bound < 1.9e-13
  expect ranking.scores.values().map(score => score.to_fixed(6))
    == ["0.486486", "0.463514", "0.050000"]
}

test "until it has had its 334 passes, such a run ends as any other does" {
  graph = lumpy_seesaw()
  expect graph.rank(Settings { tolerance: 1e-13, max_passes: 333 }) is :out_of_passes(_)
  expect graph.rank(Settings { tolerance: 1.3e-13 }) is :converged(met) and met.passes == 202
  expect graph.rank(Settings { tolerance: 0.0 }) is :rounding_limit(finest) and finest.passes == 193
}

test "a list with a true tie stops when such a ranking does" {
  boosts = keyed([("a", 343.0), ("b", 360.0)])
  outcome = lumpy_seesaw().shortlist(2, Settings { tolerance: 1e-13 }, boosts: boosts)
  expect outcome is :rounding_limit(list) and list.passes == 334
  expect ["a 1-2, b 1-2", "b 1-2, a 1-2"].has(listed(outcome))
}
