// A slow, plain short list, written from the ticket's words. It only uses the package's rankings.

import pagerank { Entry, Outcome, Ranking, Shortlist, ShortlistOutcome }

// `candidates` are in the order that they were added, and `rank` ranks within a budget of passes.
pub fn shortlist(
  candidates: [Int],
  length: Size,
  max_passes: Int,
  rank: fn(Int) -> Outcome<Int>,
) -> ShortlistOutcome<Int> {
  for passes in 1..=max_passes {
    outcome = rank(passes)
    list = sift(outcome.best_effort(), candidates, length)
    if list.entries.all(entry => entry.best_place == entry.worst_place) { return :settled(list) }
    match outcome {
      :converged(_) => return :converged(list)
      :rounding_limit(_) => return :rounding_limit(list)
      :out_of_passes(_) => if passes == max_passes { return :out_of_passes(list) }
    }
  }

  panic("the budget is at least 1")
}

fn sift(ranking: Ranking<Int>, candidates: [Int], length: Size) -> Shortlist<Int> {
  (scores, bound) = (candidates.map(key => ranking.scores[key]), ranking.error_bound)
  entries = candidates.sorted_by(key => -ranking.scores[key]).first_items(length).map(key => {
    score = ranking.scores[key]
    best_place = 1 + scores.count(other => other - score > bound)
    Entry { key, score, best_place, worst_place: scores.count(other => not score - other > bound) }
  })

  Shortlist { entries, error_bound: bound, passes: ranking.passes }
}
