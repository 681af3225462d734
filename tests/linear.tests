// The runs whose work test/linear.sh counts. Each graph's nodes and links grow in step with `size`.

import pagerank { Builder, Graph, Settings }

type Shape = ring | hub | dead_ends | repeated_links | scattered

fn build(shape: Shape, size: Size) -> Graph<Int> {
  var builder = Builder<Int>.new()
  for node in 0..size {
    match shape {
      :ring => builder.add_link(node, (node + 1) % size)
      :hub => {
        builder.add_link(0, node + 1)
        builder.add_link(node + 1, 0)
      }
      :dead_ends => builder.add_link(0, node + 1)
      :repeated_links => builder.add_link(node % 25, (node + 1) % 25)
      :scattered => for step in 1..=4 { builder.add_link(node, (node * 7 + step) % size) }
    }
  }

  builder.build()
}

// Builds a graph and ranks it, and returns the number of passes. At the higher damping, some of
// the runs stall almost at once.
fn build_and_rank(shape: Shape, damping: F64, size: Size, max_passes: Int) -> Int {
  restart = Map<Int, F64>.of_pairs([(0, 1.0)])
  settings = Settings { damping, tolerance: 0.0, max_passes }
  build(shape, size).rank(settings, restart).best_effort().passes
}

// The same for a short list. It starts from jumbled scores, so that there's something to sort.
fn build_and_list(
  shape: Shape,
  length: Int,
  size: Size,
  max_passes: Int,
  boosts: read Map<Int, F64>? = none,
) -> Int {
  restart = Map<Int, F64>.of_pairs([(0, 1.0)])
  start = Map.of_pairs(List.filled_by(size, node => (Int(node), F64(node * 7919 % size))))
  outcome =
    build(shape, size).shortlist(length, Settings { max_passes }, restart, start, boosts: boosts)
  outcome.best_effort().passes
}

// The same with jumbled boosts of very different sizes, so that narrow and wide spans are mixed.
fn build_and_boost(shape: Shape, length: Int, size: Size, max_passes: Int) -> Int {
  boosts = Map.of_pairs(List.filled_by(size, node => (Int(node), (1.1).powi(node * 31 % 101))))
  build_and_list(shape, length, size, max_passes, boosts)
}

test "the rankings whose work is counted take all their passes" {
  expect build_and_rank(each(Shape.all), each(0.85, 0.9999999999999999), 1000, 5) == 5
}

test "the short lists whose work is counted take all their passes" {
  expect build_and_list(each(Shape.all), each(10, 1_000_000), each(1000, 8000), 5) == 5
}

test "the boosted lists whose work is counted take all their passes" {
  expect build_and_boost(each(Shape.all), each(10, 1_000_000), each(1000, 8000), 5) == 5
}

test "the hub whose work is counted stalls, and is steadied within five passes" {
  expect build_and_rank(:hub, 0.9999999999999999, 1000, 100) == 5
}
