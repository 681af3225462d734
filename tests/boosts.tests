// Short lists with boosts, on graphs that are small enough to follow by hand.

import pagerank { Builder, Settings, ShortlistOutcome }
import ./helpers { budget, graph_of, keyed, listed, only, shop }

fn after_tent(boosts: read Map<Text, F64>?) -> ShortlistOutcome<Text> {
  shop().shortlist(3, restart: only("tent"), leave_out: ["tent"], boosts: boosts)
}

test "a boost below 1 can take a key off the list" {
  outcome = after_tent(keyed([("stove", 0.5)]))
  expect listed(outcome) == "fuel 1-1, tea 2-2, mug 3-3" and outcome is :settled(_)
}

test "a boost can bring a key onto the list, where it shows its plain score" {
  outcome = after_tent(keyed([("lamp", 2.0)]))
  expect listed(outcome) == "stove 1-1, fuel 2-2, lamp 3-3"
  expect outcome is :settled(list) and list.entries[2].score.to_fixed(2) == "0.06"
}

test "boosts of 1, and those for keys that aren't candidates, make no difference" {
  outcome = after_tent(keyed([("stove", 1.0), ("tent", 0.5), ("canoe", 4.0)]))
  expect listed(outcome, decimals: 4) == "stove 0.1908 1-1, fuel 0.1757 2-2, tea 0.1159 3-3"
  expect outcome is :settled(list) and list.passes == 39
  expect outcome == after_tent(none) and outcome == after_tent(keyed([]))
  expect after_tent(keyed([("lamp", 2.0), ("tent", 1e300)])) == after_tent(keyed([("lamp", 2.0)]))
}

test "a boost doesn't make a candidate" {
  boosts = keyed([("tea", 0.9), ("stove", 5.0)])
  outcome = shop().shortlist(5, restart: only("kettle"), leave_out: ["kettle"], boosts: boosts)
  expect listed(outcome) == "mug 1-1, tea 2-2" and outcome is :settled(_)
}

test "a boost can make a true tie" {
  graph = graph_of([("a", "c", 2.0), ("a", "b", 1.0)])
  outcome = graph.shortlist(3, restart: only("a"), boosts: keyed([("c", 0.5)]))
  expect listed(outcome, decimals: 4) == "a 0.5405 1-1, c 0.3063 2-3, b 0.1532 2-3"
  expect outcome is :converged(list) and list.passes == 143
  expect graph.rank(restart: only("a")) is :converged(ranking) and ranking.passes == 143
}

test "a boosted list that's cut short states the ranking's bound" {
  outcome = shop().shortlist(2, budget(10), boosts: keyed([("mug", 0.99)]))
  expect listed(outcome, decimals: 4) == "tea 0.3568 1-2, mug 0.3571 1-2"
  expect outcome is :out_of_passes(list) and list.error_bound.to_fixed(4) == "0.0449"
}

test "the largest and smallest boosts don't blur the other places" {
  boosts = keyed([("lamp", F64.max_value()), ("stove", 5e-324), ("fuel", 5e-324), ("tea", 5e-324)])
  outcome = shop().shortlist(7, boosts: boosts)
  expect listed(outcome) == "lamp 1-1, mug 2-2, kettle 3-3, tent 4-4, tea 5-5, fuel 6-6, stove 7-7"
  expect outcome is :settled(_)
}

test "a boosted node that no score has reached yet could still come first" {
  graph = graph_of([("a", "b", 1.0), ("b", "c", 1.0), ("c", "d", 1.0)])
  (settings, boosts) = (Settings { damping: 0.01 }, keyed([("d", 1e9)]))
  hurried = graph.shortlist(1, Settings { ..settings, max_passes: 2 }, only("a"), boosts: boosts)
  expect listed(hurried) == "a 1-2"
  expect listed(graph.shortlist(1, settings, only("a"), boosts: boosts)) == "d 1-1"
}

test "a list with a huge boost can converge before it finds its true winner" {
  var builder = Builder<Text>.new()
  for node in 0..200 { builder.add_link("{node}", "{node + 1}") }
  (graph, boosts) = (builder.build(), keyed([("150", 1e12)]))

  usual = graph.shortlist(1, restart: only("0"), boosts: boosts)
  expect listed(usual) == "0 1-2" and usual is :converged(list) and list.passes == 143

  finest = graph.shortlist(1, Settings { tolerance: 0.0 }, only("0"), boosts: boosts)
  expect listed(finest) == "150 1-1" and finest is :settled(list) and list.passes == 178
}
