// Ranks and shortlists graphs of a million nodes whose exact answers have a formula.
import math
import pagerank { Builder, Ranking, Settings }

const node_count = 1_000_000
const damping = 0.875

// Near the finest that this damping allows. Summing a hub's links plainly would miss it.
const tolerance = 1e-12

fn main() {
  check_star()
  check_ring()
  check_no_links()
  check_short_lists()
  check_boosted_lists()
}

// Every node links to node 0, which is a dead end.
fn check_star() {
  var builder = Builder<Int>.new()
  builder.add_node(0)
  for node in 1..node_count { builder.add_link(node, 0, F64(node)) }
  outcome = builder.build().rank(Settings { damping, tolerance })
  :converged(ranking) = outcome else panic("the star didn't converge")

  cited = damping * F64(node_count - 1)
  leaf = 1.0 / (F64(node_count) + cited)
  check(ranking, node => if node == 0 { leaf * (1.0 + cited) } else { leaf })
}

// Each node links to the next, and the walker restarts at node 0.
fn check_ring() {
  var builder = Builder<Int>.new()
  for node in 0..node_count { builder.add_link(node, (node + 1) % node_count) }
  restart = Map<Int, F64>.of_pairs([(0, 1.0)])
  outcome = builder.build().rank(Settings { damping, tolerance }, restart)
  :converged(ranking) = outcome else panic("the ring didn't converge")

  // The walkers who get all the way round are far too few for a float to hold.
  check(ranking, node => (1.0 - damping) * damping.pow(F64(node)))
}

// Every node is a dead end. Summing their scores plainly gives ten times the error that's stated.
fn check_no_links() {
  var builder = Builder<Int>.new()
  for node in 0..node_count { builder.add_node(node) }
  outcome = builder.build().rank(Settings { damping: 0.85, tolerance })
  :converged(ranking) = outcome else panic("the graph with no links didn't converge")

  check(ranking, _ => 1.0 / F64(node_count))
}

// Each node links to the one before it, and the walker restarts at the last but one. So the exact
// scores fall from there, however far below the smallest float, and only the last node's is 0.
fn check_short_lists() {
  var builder = Builder<Int>.new()
  for node in 1..node_count { builder.add_link(node, node - 1) }
  (graph, first) = (builder.build(), node_count - 2)
  (settings, restart) = (Settings { damping, tolerance }, Map<Int, F64>.of_pairs([(first, 1.0)]))

  :settled(ten) = graph.shortlist(10, settings, restart) else panic("the ten didn't settle")
  :converged(all) =
    graph.shortlist(Int.max_value(), settings, restart) else panic("the whole list didn't converge")
  Console.print("{ten.passes} passes for ten, and {all.passes} for all")
  if ten.entries.size != 10 or all.entries.size != node_count - 1 {
    panic("a list's size is wrong")
  }

  if ten.passes >= all.passes { panic("the ten didn't stop early") }
  for entry in ten.entries + all.entries {
    place = 1 + first - entry.key
    if not entry.best_place <= place <= entry.worst_place { panic("a true place is left out") }
  }
}

// Every exact score is the same, so the boosts alone decide the order. They're a shuffle of the
// numbers from 1 to a million, times a scale that may take some products below the normal floats.
fn check_boosted_lists() {
  var builder = Builder<Int>.new()
  for node in 0..node_count { builder.add_link(node, (node + 1) % node_count) }
  graph = builder.build()
  start = Map.of_pairs(List.filled_by(node_count, node => (Int(node), 1.0 + F64(node % 7) / 1e3)))
  hurried = Settings { damping, max_passes: 1 }

  for scale in [1.0, 1e-305] {
    boosts = Map.of_pairs(List.filled_by(node_count, node => {
      (Int(node), F64(1 + node_count - true_place(node)) * scale)
    }))

    :settled(ten) = graph.shortlist(10, Settings { damping, tolerance }, boosts: boosts)
      else panic("the boosted ten didn't settle")
    all = graph.shortlist(Int.max_value(), Settings { damping, tolerance }, boosts: boosts)
      .best_effort()
    rough = graph.shortlist(Int.max_value(), hurried, start: start, boosts: boosts).best_effort()
    Console.print("{ten.passes} passes for the boosted ten, and {all.passes} for all")
    if [ten, all, rough].map(list => list.entries.size) != [10, node_count, node_count] {
      panic("a boosted list's size is wrong")
    }

    for entry in ten.entries + all.entries + rough.entries {
      if not entry.best_place <= true_place(entry.key) <= entry.worst_place {
        panic("a true boosted place is left out")
      }
    }
  }
}

fn true_place(node: Int) -> Int { 1 + node * 7919 % node_count }

fn check(ranking: Ranking<Int>, exact: fn(Int) -> F64) {
  scores = ranking.scores.values()
  error = math.exact_sum(List.filled_by(node_count, node => (scores[node] - exact(node)).abs()))
  Console.print("{ranking.passes} passes, error {error}, bound {ranking.error_bound}")
  if not error <= ranking.error_bound <= tolerance { panic("the bound doesn't hold") }
  if not math.exact_sum(scores).is_near(1.0, 1e-14) { panic("the scores don't add up to one") }
}
