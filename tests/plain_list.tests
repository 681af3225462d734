// The slow model of a short list. It only uses the package's rankings, and shares no code with its
// lists. It ranks with a budget of one pass, then two, and so on, and follows these rules:
// - The entries are the candidates with the highest scores times boosts. Ties keep their order.
// - One candidate is clearly ahead of another if it leads by more than the bound times the larger
//   of their two boosts.
// - An entry's best place is 1 plus the number that are clearly ahead of it. Its worst is the
//   number that it isn't clearly ahead of, itself included.
// - The run is settled once each entry's two places are the same. Until then it goes on, and ends
//   as the ranking does.

import pagerank { Entry, Outcome, Ranking, Shortlist, ShortlistOutcome }

// `candidates` are in the order that they were added, and `rank` ranks within a budget of passes.
pub fn shortlist(
  candidates: [Int],
  length: Size,
  boosts: Map<Int, F64>,
  max_passes: Int,
  rank: fn(Int) -> Outcome<Int>,
) -> ShortlistOutcome<Int> {
  for passes in 1..=max_passes {
    outcome = rank(passes)
    list = sift(outcome.best_effort(), candidates, length, boosts)
    if list.entries.all(entry => entry.best_place == entry.worst_place) { return :settled(list) }
    match outcome {
      :converged(_) => return :converged(list)
      :rounding_limit(_) => return :rounding_limit(list)
      :out_of_passes(_) => if passes == max_passes { return :out_of_passes(list) }
    }
  }

  panic("the budget is at least 1")
}

fn sift(
  ranking: Ranking<Int>,
  candidates: [Int],
  length: Size,
  boosts: Map<Int, F64>,
) -> Shortlist<Int> {
  field = candidates.map(key => Runner {
    key,
    score: ranking.scores[key],
    boost: boosts.get(key) else 1.0,
  })

  bound = ranking.error_bound
  entries = field.sorted_by(runner => runner.sort_key()).first_items(length).map(runner => Entry {
    key: runner.key,
    score: runner.score,
    best_place: 1 + field.count(other => other.lead_over(runner) > bound),
    worst_place: field.count(other => not runner.lead_over(other) > bound),
  })

  Shortlist { entries, error_bound: bound, passes: ranking.passes }
}

data Runner { key: Int, score: F64, boost: F64 }

// This falls as the boosted score rises. The exponents are added apart, so that nothing underflows.
fn Runner.sort_key(self) -> (Bool, Int, F64) {
  if @score == 0.0 { return (true, 0, 0.0) }
  (score, boost) = (@score.frexp(), @boost.frexp())
  (fraction, exponent) = (score.0 * boost.0).frexp()
  (false, -(score.1 + boost.1 + exponent), -fraction)
}

// Returns the gap between the boosted scores, divided by the larger boost.
fn Runner.lead_over(self, other: Runner) -> F64 {
  larger = max(@boost, other.boost)
  @score * (@boost / larger) - other.score * (other.boost / larger)
}
