// A shop ranks its goods, recommends some to one customer, and ranks again after more sales.
import pagerank { Builder, Graph, Ranking, Settings, Shortlist }

// Each row says how many buyers of the first item went on to buy the second.
const sales: [(Str, Str, F64)] = [
  ("tent", "stove", 30.0),
  ("tent", "lamp", 10.0),
  ("stove", "fuel", 45.0),
  ("stove", "kettle", 15.0),
  ("kettle", "mug", 20.0),
  ("kettle", "tea", 25.0),
  ("tea", "mug", 12.0),
  ("mug", "tea", 8.0),
  ("lamp", "fuel", 5.0),
]

data NotConverged {}

fn graph_of(rows: [(Str, Str, F64)]) -> Graph<Text> {
  var builder = Builder<Text>.new()
  for (first, second, buyers) in rows { builder.add_link(first, second, buyers) }
  builder.build()
}

fn show(title: Str, ranking: Ranking<Text>) {
  best = ranking.top(3).map(((item, score)) => "{item} {score.to_fixed(4)}")
  Console.print("{title}: {best.join(", ")} ({ranking.passes} passes)")
}

fn show_list(title: Str, list: Shortlist<Text>) {
  best = list.entries.map(entry => {
    if entry.best_place == entry.worst_place {
      "{entry.key} in place {entry.best_place}"
    } else {
      "{entry.key} in place {entry.best_place} to {entry.worst_place}"
    }
  })

  Console.print("{title}: {best.join(", ")} ({list.passes} passes)")
}

fn main() {
  graph = graph_of(sales)
  :converged(overall) = graph.rank() else fail NotConverged {}
  show("Overall", overall)

  // The walker keeps coming back to what this customer bought, which isn't offered again.
  purchases = Map<Text, F64>.of_pairs([("tent", 1.0)])
  suggestions = graph.shortlist(3, restart: purchases, leave_out: purchases.keys())
  show_list("After a tent", suggestions.best_effort())

  // The shop earns twice as much on a lamp.
  margins = Map<Text, F64>.of_pairs([("lamp", 2.0)])
  boosted = graph.shortlist(3, restart: purchases, leave_out: purchases.keys(), boosts: margins)
  show_list("With lamps boosted", boosted.best_effort())

  // Earlier scores are a head start when the graph has hardly changed.
  updated = graph_of(sales + [("tent", "lamp", 1.0)])
  :converged(warm) = updated.rank(start: overall.scores) else fail NotConverged {}
  show("One sale later", warm)

  // A run that's cut short still says how wrong it can be.
  rough = graph.rank(Settings { max_passes: 10 }).best_effort()
  show("In a hurry", rough)
  Console.print("Its error bound is {rough.error_bound.to_fixed(3)}")
  show_list("As a short list", graph.shortlist(3, Settings { max_passes: 10 }).best_effort())
}
