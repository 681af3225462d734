# Notes

## Open questions
None.

## Rules that must always hold
1. The scores are never further from the exact answer than the result says, however small they are,
   wherever the run started and however it ended.
2. In a ranking, every node gets a score, none is negative, and they add up to one, up to rounding.
3. A walker at a dead end jumps just as it would on a restart.
4. Input that has no meaning is refused and changes nothing. All other input is ranked.
5. I'm told "converged" exactly when the bound is within my tolerance, unless I asked for a short
   list and it's settled. My budget is never overspent, and passes that a run doesn't need make no
   difference to its result, or to how it says it ended.
6. Whatever my tolerance, a run with a large enough budget stops by itself, since the bound keeps
   coming within twice the rounding limit, on any graph.
7. A pass takes time in proportion to the nodes and links, for a short list of any length too. Where
   I start from, and how small my weights or boosts are, never make it much slower.
8. However the run ended, each entry's true place, by the candidates' exact scores times their
   boosts, lies between its best and worst places, whichever way exact ties are broken.
9. I'm never offered a node that I ruled out or that no walker can reach, whatever its boost, and a
   list is short only when candidates run out.
10. A short list never takes more passes than the ranking would, and has just the scores and the
    bound that the ranking has after as many. Boosts never change those, and boosts that are 1 for
    every candidate change nothing at all.

## Other rules
### Scores
- The "exact answer" is that for the weights and the damping as the F64s that were passed in.
- Repeated links add up, a node may link to itself, and one whose links all weigh 0 is a dead end.
- Neither `restart` nor `start` has to add up to one, and a node that's left out of either has 0.
- A cold start begins at the restart weights, so a node that no walker can reach scores exactly 0.
  After a warm start it may keep a trace of its earlier score, which the bound covers. If no node of
  the graph has a positive score in `start`, the start is cold.
- A score below 1e-150 becomes 0, and so does a damping, or a link's, a restart's or a starting
  score's share of its total. Scores of 1e-100 and above keep their digits, though a sum that lay just
  halfway between two floats but for such a trace may round the other way.

### Stopping
- The bound is (damping * the last pass's total change + 1.42e-14) / (1 - damping). With no change,
  that's the *rounding limit*.
- A bound that misses the tolerance, but is within twice the limit, ends the run as `:rounding_limit`
  if the tolerance is below the limit, or if the run has taken 50 / (1 - damping) passes. That holds on
  the budget's last pass too. The passes are counted from the start of each run, warm or cold, and the
  quotient is a float, so it's pass 334 at a damping of 0.85, and 501 at 0.9.
- A list that's settled says so, whether or not it met the tolerance. An empty one is settled after
  one pass.

### Short lists
- A walker can take any link or restart whose weight is above 0, and follows links at any damping
  above 0, however small those are. So a node may be a candidate though its score stays at 0.
- Walkers still pass through the nodes that aren't candidates, and no score is rescaled.
- `leave_out` wins over `among`, an empty `among` allows nothing, and a key that's given twice counts
  once. No length is too large.
- A key with no boost has 1, and a valid boost for a key that isn't a candidate is ignored.
- One candidate is *clearly ahead* of another if its boosted score is higher by more than the bound
  times the larger of their two boosts. That's judged in floats, whose rounding can only make a place
  less sure.
- An entry's best place is 1 plus the number of candidates that are clearly ahead of it. Its worst is
  the number that it isn't clearly ahead of, itself included, so it may be beyond the list's end.
- A boosted score is rounded as a product of floats is, and two that round alike are equal. But one
  that's too small for a float keeps all its digits, and so its place in the order.

### Refusals
- A key that isn't in the graph is ignored in `start`, `leave_out`, `among` and `boosts`, but a bad
  score or boost for it is still refused.
- A call with several faults is refused for the first of these: an empty graph, the damping, the
  tolerance, the budget, `restart`, `start`, the length and `boosts`. Within a Map, it's the first bad
  entry in the Map's order.
