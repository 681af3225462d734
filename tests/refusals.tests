// The input that's refused, and which refusal it gets.

import pagerank { BadBoost, BadLength, BadWeight, Builder, RankError, Settings }
import ./helpers { budget, graph_of, keyed, only, seesaw, shop }

test "a link with a bad weight adds nothing" {
  var builder = Builder<Text>.new()
  expect builder.add_link("a", "b", each(-1.0, F64.nan(), F64.infinity())) fails BadWeight {}
  expect builder.build().rank() fails :no_nodes
}

test "settings that have no meaning are refused" {
  graph = graph_of([("a", "b", 1.0)])
  for damping in [1.0, 1.5, -0.1, F64.nan()] {
    expect graph.rank(Settings { damping }) fails :bad_damping
  }

  for tolerance in [-1e-9, F64.nan()] {
    expect graph.rank(Settings { tolerance }) fails :bad_tolerance
  }

  for max_passes in [0, -1] {
    expect graph.rank(Settings { max_passes }) fails :bad_max_passes
  }
}

test "restart weights that have no meaning are refused" {
  graph = graph_of([("a", "b", 1.0)])
  for bad in [-1.0, F64.nan(), F64.infinity()] {
    expect graph.rank(restart: keyed([("a", 1.0), ("b", bad)])) fails :bad_restart_weight("b")
  }

  expect graph.rank(restart: keyed([("a", 1.0), ("z", 1.0)])) fails :unknown_restart_node("z")
  expect graph.rank(restart: keyed([("a", 0.0)])) fails :nowhere_to_restart
  expect graph.rank(restart: keyed([])) fails :nowhere_to_restart
}

test "a score that has no meaning is refused as a start" {
  start = keyed([("a", each(-1.0, F64.nan(), F64.infinity()))])
  expect seesaw().rank(start: start) fails :bad_start_score("a")
}

test "a key that isn't in the graph is refused with a restart weight of 0, or a bad start score" {
  graph = graph_of([("a", "b", 1.0)])
  (restart, start) = (keyed([("a", 1.0), ("z", 0.0)]), keyed([("a", 1.0), ("z", -1.0)]))
  expect graph.rank(restart: restart) fails :unknown_restart_node("z")
  expect graph.shortlist(2, restart: restart) fails :unknown_restart_node("z")
  expect graph.rank(start: start) fails :bad_start_score("z")
  expect graph.shortlist(2, start: start) fails :bad_start_score("z")
}

test "a negative length is refused" {
  expect shop().shortlist(each(-1, Int.min_value())) fails BadLength {}
  expect "{BadLength {}}" == "a short list's length has to be at least 0"
}

test "a boost that isn't finite and above 0 is refused, with its key" {
  bad = each(0.0, -0.0, -1.0, F64.infinity(), -F64.infinity(), F64.nan())
  (culprit, length) = (each("lamp", "canoe"), each(3, 0))
  boosts = keyed([("tea", 2.0), (culprit, bad), ("mug", 0.0)])
  expect shop().shortlist(length, boosts: boosts) fails BadBoost { key: culprit }
  expect "{BadBoost { key: 1 }}" == "a boost has to be finite, and above 0"
}

test "a short list of any length refuses what a ranking does, in the same way" {
  length = each(0, 3, -1)
  (negative, zero) = (keyed([("tea", -1.0)]), keyed([("tea", 0.0)]))
  expect shop().shortlist(length, restart: only("canoe")) fails :unknown_restart_node("canoe")
  expect shop().shortlist(length, restart: negative) fails :bad_restart_weight("tea")
  expect shop().shortlist(length, restart: zero) fails :nowhere_to_restart
  expect shop().shortlist(length, start: negative) fails :bad_start_score("tea")
  expect shop().shortlist(length, Settings { damping: 1.0 }) fails :bad_damping
  expect shop().shortlist(length, Settings { tolerance: -1.0 }) fails :bad_tolerance
  expect shop().shortlist(length, budget(0)) fails :bad_max_passes
  expect graph_of([]).shortlist(length) fails :no_nodes
}

test "a call that would be refused anyway isn't refused for its boosts" {
  boosts = keyed([("lamp", 0.0)])
  expect shop().shortlist(-1, boosts: boosts) fails BadLength {}
  expect shop().shortlist(3, budget(0), boosts: boosts) fails :bad_max_passes
  expect shop().shortlist(3, restart: only("canoe"), boosts: boosts) fails :unknown_restart_node(
    "canoe"
  )
  expect shop().shortlist(3, start: keyed([("tea", -1.0)]), boosts: boosts) fails :bad_start_score(
    "tea"
  )
}

test "a call is refused for its settings first, then its restart, and then its start" {
  (graph, start, boosts) = (graph_of([("a", "b", 1.0)]), keyed([("a", -1.0)]), keyed([("a", 0.0)]))
  var settings = Settings { damping: 1.0, tolerance: -1.0, max_passes: 0 }, restart = only("z")
  expect graph.rank(settings, restart, start) fails :bad_damping
  expect graph.shortlist(-1, settings, restart, start, boosts: boosts) fails :bad_damping

  settings.damping = 0.85
  expect graph.rank(settings, restart, start) fails :bad_tolerance
  expect graph.shortlist(-1, settings, restart, start, boosts: boosts) fails :bad_tolerance

  settings.tolerance = 1e-9
  expect graph.rank(settings, restart, start) fails :bad_max_passes
  expect graph.shortlist(-1, settings, restart, start, boosts: boosts) fails :bad_max_passes

  settings.max_passes = 10_000
  expect graph.rank(settings, restart, start) fails :unknown_restart_node("z")
  expect graph.shortlist(-1, settings, restart, start, boosts: boosts) fails :unknown_restart_node(
    "z"
  )

  restart = only("a")
  expect graph.rank(settings, restart, start) fails :bad_start_score("a")
  expect graph.shortlist(-1, settings, restart, start, boosts: boosts) fails :bad_start_score("a")
}

test "a failure's message says what was wanted, and leaves out the key" {
  expect "{BadWeight {}}" == "a link's weight has to be finite, and at least 0"
  unknown: RankError<Text> = :unknown_restart_node("ann@example.com")
  expect "{unknown}" == "a restart weight is for a node that isn't in the graph"
}
