// The graphs, arguments and texts that several files of tests use.

import pagerank { Builder, Graph, Outcome, Ranking, Settings, ShortlistOutcome }

pub fn graph_of(links: [(Str, Str, F64)]) -> Graph<Text> {
  var builder = Builder<Text>.new()
  for (source, target, weight) in links { builder.add_link(source, target, weight) }
  builder.build()
}

// The score that c hands on swings between a and b, and only fades by the damping.
pub fn seesaw() -> Graph<Text> {
  graph_of([("a", "b", 1.0), ("b", "a", 1.0), ("c", "a", 1.0)])
}

pub fn shop() -> Graph<Text> {
  graph_of([
    ("tent", "stove", 30.0),
    ("tent", "lamp", 10.0),
    ("stove", "fuel", 45.0),
    ("stove", "kettle", 15.0),
    ("kettle", "mug", 20.0),
    ("kettle", "tea", 25.0),
    ("tea", "mug", 12.0),
    ("mug", "tea", 8.0),
    ("lamp", "fuel", 5.0),
  ])
}

// These three make restart weights, starting scores or boosts.
pub fn keyed(pairs: [(Str, F64)]) -> Map<Text, F64> { Map.of(pairs, ((key, x)) => (copy key, x)) }

pub fn only(key: Str) -> Map<Text, F64> { keyed([(key, 1.0)]) }

pub fn numbered(values: [F64]) -> Map<Int, F64> {
  Map.of_pairs(List.filled_by(values.size, node => (Int(node), values[node])))
}

pub fn budget(max_passes: Int) -> Settings { Settings { max_passes } }

pub fn converged(take outcome: Outcome<Text>) -> Ranking<Text> {
  :converged(ranking) = take outcome else panic("it should have converged")
  ranking
}

// Whether these are the scores, in this order, to within the ranking's own bound.
pub fn has_scores(ranking: Ranking<Text>, expected: [F64]) -> Bool {
  var distance = 0.0
  for at, score in ranking.scores.values() { distance += (score - expected[at]).abs() }
  ranking.scores.size == expected.size and distance <= ranking.error_bound
}

// Writes a ranking as "a 0.287500, b 0.712500".
pub fn scored(ranking: Ranking<Text>) -> Text {
  ranking.scores.map((key, score) => "{key} {score.to_fixed(6)}").join(", ")
}

// Writes a list as "tea 1-1, mug 2-3". With `decimals`, each entry has its score too, as in
// "tea 0.36 1-1".
pub fn listed(outcome: ShortlistOutcome<Text>, decimals: u8? = none) -> Text {
  outcome.best_effort().entries
    .map(entry => {
      score = if decimals is some(count) { " {entry.score.to_fixed(count)}" } else { "" }
      "{entry.key}{score} {entry.best_place}-{entry.worst_place}"
    })
    .join(", ")
}
