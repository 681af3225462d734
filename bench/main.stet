// Times a random graph that has ten links for each node, some hubs, and a tenth dead ends. The
// argument is the number of nodes. On one core, where a ranking takes 21 passes, it has given:
//
//     nodes        links         add    build   rank    peak memory
//     1 million    10 million    2 s    0.6 s   0.7 s   0.4 GB
//     10 million   100 million   23 s   7 s     18 s    4.3 GB
//
// A graph keeps 17 bytes for each link, and needs about 40 while it's built.
//
// On the smaller graph, a personalised ranking takes 26 passes and 0.9 s, and its best ten take 17
// passes and 0.7 s. A pass for ten costs up to 3 ms more than a ranking's 30 ms, and one for a list
// of every node about 25 ms more. Finding the nodes that a walker can reach costs about two passes.
// With a boost on every node, a pass for ten takes about as long as without, and a list of every
// node takes a quarter to a third longer.
import pagerank { Builder, Graph }
import random

fn main() -> u8 {
  node_count = Env.args().first()?.to_int() else 0
  if node_count < 10 {
    Log.line("give the number of nodes, which is at least 10")
    return 2
  }

  started = Clock.monotonic()
  var rng = random.new(1), builder = Builder<Int>.new()
  for node in 0..node_count { builder.add_node(node) }
  for _ in 0..10 * node_count {
    source = rng.between(node_count / 10, node_count - 1)
    target = rng.below(1 + rng.below(1 + rng.below(node_count)))
    builder.add_link(source, node_count - 1 - target, rng.float())
  }

  added = Clock.monotonic()
  graph = builder.build()
  built = Clock.monotonic()
  ranking = graph.rank().best_effort()
  ranked = Clock.monotonic()

  Console.print("add {added - started}, build {built - added}, rank {ranked - built}")
  Console.print("{ranking.passes} passes, with an error bound of {ranking.error_bound}")

  // This customer bought the node that most links lead to.
  bought = node_count - 1
  restart = Map<Int, F64>.of_pairs([(bought, 1.0)])
  asked = Clock.monotonic()
  personal = graph.rank(restart: restart).best_effort()
  answered = Clock.monotonic()
  list = graph.shortlist(10, restart: restart, leave_out: [bought]).best_effort()
  listed = Clock.monotonic()

  Console.print("a personal ranking {answered - asked}, in {personal.passes} passes")
  Console.print("its best ten {listed - answered}, in {list.passes} passes")

  margins = Map.of_pairs(List.filled_by(node_count, node => (Int(node), 0.5 + rng.float())))
  for length in [10, node_count] {
    time_list("a plain", graph, length, restart, none)
    time_list("a boosted", graph, length, restart, margins)
  }

  0
}

fn time_list(
  kind: Str,
  graph: Graph<Int>,
  length: Int,
  restart: Map<Int, F64>,
  boosts: read Map<Int, F64>?,
) {
  asked = Clock.monotonic()
  list = graph.shortlist(length, restart: restart, boosts: boosts).best_effort()
  Console.print("{kind} list of {length} {Clock.monotonic() - asked}, in {list.passes} passes")
}
