# Notes

## Open questions
None.

## Rules that must always hold
1. The scores are never further from the exact answer than the result says, however small they are
   and however the run ended.
2. In a ranking, every node gets a score, none is negative, and they add up to one, up to rounding.
3. I'm told "converged" exactly when the bound is within my tolerance, unless I asked for a short
   list and it's settled. My budget of passes is never overspent.
4. A walker at a dead end jumps just as it would on a restart.
5. Where I start from changes how long it takes, and never the answer that's approached.
6. Input that has no meaning is refused and changes nothing. All other input is ranked.
7. A pass takes time in proportion to the nodes and links, for a short list of any length too, with
   or without boosts. Where I start from, and how small my weights are, never make it much slower.
8. Whatever my tolerance, a run with a large enough budget stops by itself, since the bound keeps
   coming within twice the rounding limit, on any graph. A tolerance below the limit ends
   `:rounding_limit`, one of twice the limit or more is met, and one between them ends either way.
   A short list that settles stops there instead.
9. Passes that a run doesn't need make no difference to its result, or to how it says it ended.
10. However the run ended, each entry's true place, by the candidates' exact scores times their
    boosts, lies between its best and worst places, whichever way exact ties are broken.
11. I'm never offered a node that I ruled out or that no walker can reach, whatever its boost, and a
    list is short only when candidates run out.
12. A short list never takes more passes than the ranking would. Its scores and its bound are just
    what that ranking has after as many passes, whatever the boosts.
13. If no candidate has a boost other than 1, I get just the list that I'd get with no boosts.

## Other rules
- The "exact answer" is that for the weights and the damping as the F64s that were passed in.
- A cold start begins at the restart weights, so a node that no walker can reach scores exactly 0.
  After a warm start it may keep a trace of its earlier score, which the bound covers.
- A score below 1e-150 becomes 0, and so does a link's, a restart's or a starting score's share of
  its total. That's far enough below 1e-100 that larger scores keep their digits, though a sum that
  lay just halfway between two floats but for such a trace may round the other way.
- The 50 / (1 - damping) passes after which a run may give up on its tolerance are worked out in
  floats. So they're 501 at a damping of 0.9, whose float is just above nine tenths. They're counted
  from the start of each run, warm or cold.
- Earlier scores are only a hint, so they may come from a graph that has since changed. New nodes
  start at 0, and if no positive score is left, the start is cold.
- A restart weight for a key that isn't in the graph is refused even if it's 0, as the key may be a
  mistake.
- A walker can take any link or restart whose weight is above 0, even if its share is too small for
  a float. So the node that it leads to is a candidate, though its score may stay at 0.
- Two candidates are compared in floats, whose rounding can only make a place less sure.
- A boost multiplies a score's error too. So one candidate is clearly ahead of another if its boosted
  score is higher by more than the bound times the larger of their two boosts.
- A boosted score is rounded as a product of floats is, and two that round alike are equal. But one
  that's too small for a float keeps all its digits, and so its place in the order.
- If a short list has a negative length and a fault that a ranking refuses, it's refused as the
  ranking is.
- If several boosts are bad, the refusal names the first in the Map's order.
