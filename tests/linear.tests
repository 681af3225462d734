// The functions whose work test/linear.sh counts. Each ends with a size, and a number of passes or
// of times to ask. A graph's nodes and links grow in step with the size.

import ../pagerank { Builder, Graph, Settings }
import ../places/contest { Contest }

type Shape = ring | hub | dead_ends | repeated_links | scattered

fn build(shape: Shape, size: Size) -> Graph<Int> {
  var builder = Builder<Int>.new()
  for node in 0..size {
    match shape {
      :ring => builder.add_link(node, (node + 1) % size)
      :hub => {
        builder.add_link(0, node + 1)
        builder.add_link(node + 1, 0)
      }
      :dead_ends => builder.add_link(0, node + 1)
      :repeated_links => builder.add_link(node % 25, (node + 1) % 25)
      :scattered => for step in 1..=4 { builder.add_link(node, (node * 7 + step) % size) }
    }
  }

  builder.build()
}

// Builds a graph and ranks it, and returns the number of passes. At the higher damping, some of
// the runs stall almost at once.
fn build_and_rank(shape: Shape, damping: F64, size: Size, max_passes: Int) -> Int {
  restart = Map<Int, F64>.of_pairs([(0, 1.0)])
  settings = Settings { damping, tolerance: 0.0, max_passes }
  build(shape, size).rank(settings, restart).best_effort().passes
}

// The same for a short list. It starts from jumbled scores, so that there's something to sort.
fn build_and_list(
  shape: Shape,
  length: Int,
  size: Size,
  max_passes: Int,
  boosts: read Map<Int, F64>? = none,
) -> Int {
  restart = Map<Int, F64>.of_pairs([(0, 1.0)])
  start = Map.of_pairs(List.filled_by(size, node => (Int(node), F64(node * 7919 % size))))
  outcome =
    build(shape, size).shortlist(length, Settings { max_passes }, restart, start, boosts: boosts)
  outcome.best_effort().passes
}

// The same with jumbled boosts of very different sizes, so that narrow and wide spans are mixed.
fn build_and_boost(shape: Shape, length: Int, size: Size, max_passes: Int) -> Int {
  boosts = Map.of_pairs(List.filled_by(size, node => (Int(node), (1.1).powi(node * 31 % 101))))
  build_and_list(shape, length, size, max_passes, boosts)
}

type Answer = settled | in_doubt

// Asks whether a boosted list is settled, as a run does after a pass, and counts the times it is.
fn ask_boosted(answer: Answer, length: Int, size: Size, times: Size) -> Int {
  scores = List.filled_by(size, node => F64(size + node * 7919 % size).sqrt())
  boosts = List.filled_by(size, node => (F64(node * 31 % 101) / 10.0).exp())
  contest = Contest(List.filled(size, true), length, boosts)
  bound = if answer is :settled { 1e-12 } else { 1.0 }
  List.filled(times, bound).count(same => contest.is_settled(scores, same))
}

test "the rankings whose work is counted take all their passes" {
  expect build_and_rank(each(Shape.all), each(0.85, 0.9999999999999999), 1000, 5) == 5
}

test "the short lists whose work is counted take all their passes" {
  expect build_and_list(each(Shape.all), each(10, 1_000_000), each(1000, 8000), 5) == 5
}

test "the boosted lists whose work is counted take all their passes" {
  expect build_and_boost(each(Shape.all), each(10, 1_000_000), each(1000, 8000), 5) == 5
}

test "the hub whose work is counted stalls, and is steadied within five passes" {
  expect build_and_rank(:hub, 0.9999999999999999, 1000, 100) == 5
}

test "the boosted lists whose asking is counted are settled or in doubt, as they're meant to be" {
  (length, size) = (each(10, 1_000_000), each(32_000, 512_000))
  expect ask_boosted(:settled, length, size, 1) == 1
    and ask_boosted(:in_doubt, length, size, 1) == 0
}
