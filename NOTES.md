# Notes

## Open questions
- **What if the tolerance is finer than floats can vouch for?** The spec names only two endings: the
  tolerance is met, or the budget runs out. Such a tolerance (0, say) is accepted here, and has a
  third ending, `:rounding_limit`, once more passes stop helping. Its bound still holds.
- **What if the tolerance is only just above that limit?** Meeting it takes a pass that happens to
  change next to nothing, so the run keeps trying, and may spend its whole budget. That can happen
  to a tolerance of 1e-13 at the default damping, on three nodes. It could instead give up with
  `:rounding_limit`, but that would no longer mean that no pass could meet the tolerance. Or the
  bound could let its spare allowance for rounding cover a change that small, but that spends the
  margin of an argument that isn't proved.
- **Should many short runs get as far as one long one?** Only the scores pass from one run to the
  next, so at a high damping, runs of a few passes each may never meet a tolerance that one run
  would. Mending that takes a new call, which resumes a run with all of its state.
- **Should a restart weight of 0 be refused for a key that isn't in the graph?** It is, like any
  other weight for such a key, as the key may be a mistake. It can't change the answer, so it could
  be ignored.
- **What if earlier scores come from a graph that has since changed?** They're taken as a hint, since
  they can't change the answer. Keys that are gone are ignored and new nodes start at 0. If no
  positive score is left, the start is cold.

## Rules that must always hold
1. The scores are never further from the exact answer than the result says, however the run ended.
2. Every node gets a score, none is negative, and they add up to one, up to rounding.
3. I'm told "converged" exactly when the bound is within my tolerance, and my budget of passes is
   never overspent.
4. A walker at a dead end jumps just as it would on a restart.
5. Where I start from changes how long it takes, and never the answer that's approached.
6. Input that has no meaning is refused and changes nothing. All other input is ranked.
7. A pass takes time in proportion to the nodes and links.
8. Given enough passes in one run, the bound comes within twice the rounding limit, on any graph. So
   a tolerance below the limit ends `:rounding_limit`, and one of twice the limit or more is met.
9. Passes that a run doesn't need make no difference to its result, or to how it says it ended.

## Other rules
- The "exact answer" is that for the weights and the damping as the F64s that were passed in.
- A cold start begins at the restart weights, so a node that no walker can reach scores exactly 0.
  After a warm start it may keep a trace of its earlier score, which the bound covers.
