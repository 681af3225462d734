# Reviews

## 2027-01-06, at a218b5b
**No bug found.**

### What I tried
All of it was done from separate programs that added the package, as a user would.
- README.md's three examples, the ticket's cases 1 to 6, and each kind of refusal in its case 7.
- 18,000 random graphs of up to 9 nodes, against exact fractions, with extreme weights, dampings and
  boosts, ties, warm starts, tiny budgets, `leave_out` and `among`. The bound, the candidates, the
  order, the places and "settled" were right in all of them.
- 2,500 graphs of cycles, with repeated links and slow leaks, at dampings up to 0.9999. Each met its
  tolerance or reached the rounding limit within 33 / (1 - damping) passes.
- A graph of 200,000 nodes with a hub, built from a known answer. The bound held.
- Times on seven shapes of 300,000 nodes, changing one argument at a time. No call took over 3.3 s.
- Tuples, records, odd texts and multiples of 2^44 as keys, and a builder that's used again.

### For the owner to decide
The bound and the places held in each of these.
1. **A true tie doesn't always keep the order that its nodes were added in.** Take a→b 5, a→c 1,
   length 1, restarting at a and leaving it out, with a boost of 5 for c. The exact boosted scores are
   equal and b was added first, but the list is c 1-2. With 3 for both 5s, it's b 1-2. A warm start
   can do it too: on a→b, a→c, b→b, c→c, a list of one is b 1-2 from cold, and c 1-2 when it starts
   from c. Is it enough that ties go by the computed scores, as NOTES.md has it?
2. **A list can say `:converged` and miss the true winner by far.** On the chain 0→1→…→200, restarting
   at 0 with a boost of 1e12 for 150, a list of one is 0, at 1-2. Its boosted score is 0.15, and that
   of 150 is 3.88. A tolerance of 0 settles on 150. README.md warns of large boosts, but a caller who
   takes `:converged` for success has only the places to tell them otherwise.
3. **A tolerance just above the rounding limit can spend any budget,** as README.md says. Give a→b one
   link of 120 and then 18 of 1, give b→a the same, and add c→a. At the default damping, 1e-13 ends
   `:out_of_passes` after ten million passes, with a bound of 1.32e-13. That invites the caller to
   carry on. Should it say `:rounding_limit`?

README.md also warns that runs of 10 passes at 0.9999 may never converge. On a→b, b→a, c→a, the one
graph that I tried, they did, in 265,115 passes.
