// When a run stops, and how it says that it ended. tests/shapes.tests tries that on generated
// graphs, and tests/shortlist.tests has the lists that stop because they're settled.

import pagerank { Builder, Graph, Settings }
import ./helpers { converged, graph_of, has_scores, keyed, listed, scored, seesaw }

test "higher damping needs more passes" {
  graph = seesaw()
  passes = [0.5, 0.85, 0.99].map(damping => converged(graph.rank(Settings { damping })).passes)
  expect passes[0] < passes[1] < passes[2]
}

test "an infinite tolerance is met after one pass" {
  (graph, settings) = (graph_of([("a", "b", 1.0)]), Settings { tolerance: F64.infinity() })
  ranking = converged(graph.rank(settings))
  expect scored(ranking) == "a 0.287500, b 0.712500"
  expect ranking.passes == 1 and ranking.error_bound.to_fixed(6) == "2.408333"

  outcome = graph.shortlist(2, settings)
  expect listed(outcome) == "b 1-2, a 1-2" and outcome is :converged(list) and list.passes == 1
}

test "a tolerance that rounding just allows is met" {
  expect seesaw().rank(Settings { tolerance: 1e-13 }) is :converged(_)
}

test "a seesaw meets the default tolerance at a damping of 0.9999" {
  ranking = converged(seesaw().rank(Settings { damping: 0.9999, max_passes: 5_000_000 }))
  expect ranking.passes < 350_000

  // c only gets its restarts, and a = c + d (b + c), where b = c + d a.
  (d, c) = (0.9999, (1.0 - 0.9999) / 3.0)
  a = (1.0 + 2.0 * d) / (3.0 * (1.0 + d))
  expect has_scores(ranking, [a, c + d * a, c])
}

test "a result says when the budget ran out, and its bound still holds" {
  outcome = graph_of([("a", "b", 1.0)]).rank(Settings { damping: 0.5, max_passes: 2 })
  expect outcome is :out_of_passes(_)
  ranking = outcome.best_effort()
  expect ranking.passes == 2 and ranking.error_bound > 1e-9 and has_scores(ranking, [0.4, 0.6])
}

test "a run that was out of passes can be carried on" {
  graph = seesaw()
  earlier = graph.rank(Settings { max_passes: 50 }).best_effort()
  later = converged(graph.rank(start: earlier.scores))
  expect earlier.passes + later.passes == converged(graph.rank()).passes
}

test "a tolerance that rounding rules out doesn't use up the budget" {
  outcome = seesaw().rank(Settings { tolerance: each(0.0, 9e-14) })
  expect outcome is :rounding_limit(ranking)
    and ranking.passes < 250
    and ranking.error_bound < 2e-13
}

test "a caller who carries on one pass at a time is told when to stop" {
  graph = seesaw()
  settings = Settings { tolerance: 0.0, max_passes: 1 }
  var outcome = graph.rank(settings)
  for _ in 0..250 {
    :out_of_passes(so_far) = outcome else break
    outcome = graph.rank(settings, start: so_far.scores)
  }

  expect outcome is :rounding_limit(_)
}

// At these dampings, rounding keeps the seesaw swinging for ever, unless the run steadies it.
test "a seesaw comes to rest at the rounding limit" {
  settings = Settings { damping: each(0.99, 0.999), tolerance: 0.0, max_passes: 5_000_000 }
  expect seesaw().rank(settings) is :rounding_limit(ranking)
    and F64(ranking.passes) < 35.0 / (1.0 - settings.damping)
    and ranking.error_bound < 2.0 * 1.43e-14 / (1.0 - settings.damping)
}

// The seesaw again, but each of its two links is given in 19 parts, whose roundings pile up.
fn lumpy_seesaw() -> Graph<Text> {
  var builder = Builder<Text>.new()
  for (source, target) in [("a", "b"), ("b", "a")] {
    builder.add_link(source, target, 120.0)
    for _ in 0..18 { builder.add_link(source, target) }
  }

  builder.add_link("c", "a")
  builder.build()
}

test "a run whose bound sticks just above its tolerance stops, even on the budget's last pass" {
  settings = Settings { tolerance: 1e-13, max_passes: each(334, 10_000_000) }
  outcome = lumpy_seesaw().rank(settings)
  expect outcome is :rounding_limit(_)
  ranking = outcome.best_effort()
  expect ranking.passes == 334 and 1e-13 < ranking.error_bound < 1.9e-13
  expect scored(ranking) == "a 0.486486, b 0.463514, c 0.050000"
}

test "before pass 334, a run whose bound sticks ends as any other run does" {
  graph = lumpy_seesaw()
  expect graph.rank(Settings { tolerance: 1e-13, max_passes: 333 }) is :out_of_passes(_)
  expect graph.rank(Settings { tolerance: 1.3e-13 }) is :converged(met) and met.passes == 202
  expect graph.rank(Settings { tolerance: 0.0 }) is :rounding_limit(finest) and finest.passes == 193
}

// 50 / (1 - damping) is worked out in floats, and the float 0.9 is just above nine tenths.
test "at a damping of 0.9, a run whose bound sticks stops at pass 501" {
  settings = Settings { damping: 0.9, tolerance: 1.43e-13, max_passes: each(10_000, 501) }
  outcome = lumpy_seesaw().rank(settings)
  expect outcome is :rounding_limit(ranking) and ranking.passes == 501
  expect scored(outcome.best_effort()) == "a 0.491228, b 0.475439, c 0.033333"
  expect lumpy_seesaw().rank(Settings { ..settings, max_passes: 500 }) is :out_of_passes(_)
}

test "a list with a true tie stops at pass 334 if its bound sticks just above its tolerance" {
  boosts = keyed([("a", 343.0), ("b", 360.0)])
  outcome = lumpy_seesaw().shortlist(2, Settings { tolerance: 1e-13 }, boosts: boosts)
  expect outcome is :rounding_limit(list) and list.passes == 334
  expect ["a 1-2, b 1-2", "b 1-2, a 1-2"].has(listed(outcome))
}
