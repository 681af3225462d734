// Short lists, on graphs that are small enough to follow by hand.

import pagerank { Graph, Settings }
import ./helpers { budget, graph_of, keyed, listed, only, shop }

test "a list stops when it's settled, even on the budget's last pass" {
  outcome = shop().shortlist(3, budget(each(10_000, 39)), only("tent"), leave_out: ["tent"])
  expect listed(outcome, decimals: 4) == "stove 0.1908 1-1, fuel 0.1757 2-2, tea 0.1159 3-3"
  expect outcome is :settled(list) and list.passes == 39
  expect shop().rank(restart: only("tent")).best_effort().passes == 116
}

test "a list of two close scores takes a while to settle" {
  outcome = shop().shortlist(2)
  expect listed(outcome, decimals: 4) == "tea 0.3598 1-1, mug 0.3573 2-2"
  expect outcome is :settled(list) and list.passes == 27
}

test "a list that's cut short says which places are doubtful, even beyond its end" {
  (two, one) = (shop().shortlist(2, budget(10)), shop().shortlist(1, budget(10)))
  expect listed(two, decimals: 4) == "mug 0.3571 1-2, tea 0.3568 1-2"
  expect two is :out_of_passes(list) and list.error_bound.to_fixed(4) == "0.0449"
  expect listed(one, decimals: 4) == "mug 0.3571 1-2" and one is :out_of_passes(_)
}

test "a trace from a warm start doesn't make a candidate" {
  (restart, start) = (only("kettle"), shop().rank().best_effort().scores)
  outcome = shop().shortlist(5, Settings {}, restart, start, leave_out: ["kettle"])
  expect listed(outcome, decimals: 4) == "tea 0.4292 1-1, mug 0.4208 2-2"
  expect outcome is :settled(list) and list.passes == 18

  hurried = shop().shortlist(5, budget(1), restart, start, leave_out: ["kettle"])
  expect listed(hurried, decimals: 4) == "tea 0.3255 1-2, mug 0.3232 1-2"
    and hurried is :out_of_passes(_)
  traces = shop().rank(budget(1), restart, start).best_effort().scores
  expect traces["stove"] > 0.0 and traces["lamp"] > 0.0 and traces["fuel"] > 0.0
}

fn fork() -> Graph<Text> {
  graph_of([("a", "c", 2.0), ("a", "b", 2.0), ("a", "d", 1.0)])
}

test "a list with a true tie ends as the ranking does" {
  expected = "a 0.5405 1-1, c 0.1838 2-3, b 0.1838 2-3, d 0.0919 4-4"
  outcome = fork().shortlist(4, restart: only("a"))
  expect listed(outcome, decimals: 4) == expected
    and outcome is :converged(list)
    and list.passes == 143
  expect fork().rank(restart: only("a")) is :converged(ranking) and ranking.passes == 143

  finest = fork().shortlist(4, Settings { tolerance: 0.0 }, only("a"))
  expect listed(finest, decimals: 4) == expected and finest is :rounding_limit(_)
}

test "a true tie goes by the scores that the run found, so a warm start can tip it" {
  graph = graph_of([("a", "b", 1.0), ("a", "c", 1.0), ("b", "b", 1.0), ("c", "c", 1.0)])
  cold = graph.shortlist(1, restart: only("a"))
  expect listed(cold, decimals: 6) == "b 0.425000 1-2"
  expect cold is :converged(list) and list.passes == 2

  warm = graph.shortlist(1, restart: only("a"), start: only("c"))
  expect listed(warm, decimals: 6) == "c 0.425000 1-2"
  expect warm is :converged(list) and list.passes == 128
}

test "a tie with a node that's left out doesn't keep a list from settling" {
  outcome = fork().shortlist(4, restart: only("a"), leave_out: ["c"])
  expect listed(outcome, decimals: 4) == "a 0.5440 1-1, b 0.1824 2-2, d 0.0912 3-3"
  expect outcome is :settled(list) and list.passes == 30
}

test "leaving out wins over choosing among, and unknown keys are ignored" {
  outcome = shop()
    .shortlist(Int.max_value(), restart: only("tent"), leave_out: ["fuel", "paddle"], among: [
      "lamp", "kettle", "fuel", "canoe",
    ])

  expect listed(outcome, decimals: 4) == "lamp 0.0639 1-1, kettle 0.0405 2-2"
  expect outcome is :settled(list) and list.passes == 28
}

test "a key that's left out or chosen twice counts once" {
  among: List<Text> = ["kettle", "lamp", "kettle", "fuel"]
  outcome = shop().shortlist(5, restart: only("tent"), leave_out: ["fuel", "fuel"], among: among)
  expect listed(outcome, decimals: 6) == "lamp 0.063905 1-1, kettle 0.040480 2-2"
  expect outcome is :settled(list) and list.passes == 28
}

fn chain() -> Graph<Text> {
  graph_of([("a", "b", 1.0), ("b", "c", 1.0), ("c", "d", 1.0), ("a", "e", 0.0)])
}

test "a node that a walker can reach is a candidate before any score gets there" {
  outcome = chain().shortlist(9, budget(1), only("a"))
  expect listed(outcome, decimals: 4) == "b 0.8500 1-4, a 0.1500 1-4, c 0.0000 1-4, d 0.0000 1-4"
  expect outcome is :out_of_passes(_)
}

test "with no damping, a walker only reaches where it restarts" {
  outcome = chain().shortlist(9, Settings { damping: each(0.0, -0.0) }, only("a"))
  expect listed(outcome, decimals: 4) == "a 1.0000 1-1"
    and outcome is :settled(list)
    and list.passes == 1
}

test "a damping that's too small to move any score still makes candidates" {
  outcome = graph_of([("a", "b", 1.0)]).shortlist(5, Settings { damping: 1e-200 }, only("a"))
  expect listed(outcome) == "a 1-1, b 2-2" and outcome is :settled(list) and list.passes == 1
  expect outcome.best_effort().entries.map(entry => entry.score) == [1.0, 0.0]
}

test "a share that's too small for a float still makes a candidate" {
  graph =
    graph_of([("a", "a", F64.max_value()), ("a", "b", 5e-324), ("c", "d", 1.0), ("e", "a", 1.0)])
  restart = keyed([("a", F64.max_value()), ("c", 5e-324), ("e", 0.0)])
  expect listed(graph.shortlist(9, restart: restart), decimals: 4)
    == "a 1.0000 1-1, b 0.0000 2-4, c 0.0000 2-4, d 0.0000 2-4"
}

test "a node whose score is too small to keep still has its place" {
  outcome = graph_of([("a", "b", 1.0), ("a", "c", 1e-310)]).shortlist(5, restart: only("a"))
  expect listed(outcome) == "a 1-1, b 2-2, c 3-3"
  expect outcome is :settled(list) and list.passes == 30
}

test "an empty list is settled after one pass" {
  for outcome in [shop().shortlist(0), shop().shortlist(5, among: [])] {
    expect outcome is :settled(list) and list.entries.is_empty() and list.passes == 1
  }
}
