# Reviews

## 2027-01-06, at a218b5b
**No bug found.**

### What I tried
All of it was done from separate programs that added the package, as a user would.
- README.md's three examples, the ticket's cases 1 to 6, and each kind of refusal in its case 7.
- 18,000 random graphs of up to 9 nodes, against exact fractions, with extreme weights, dampings and
  boosts, ties, warm starts, tiny budgets, `leave_out` and `among`. The bound, the candidates, the
  order, the places and "settled" were right in all of them.
- 2,500 graphs of cycles, with repeated links and slow leaks, at dampings up to 0.9999. Each met its
  tolerance or reached the rounding limit within 33 / (1 - damping) passes.
- A graph of 200,000 nodes with a hub, built from a known answer. The bound held.
- Times on seven shapes of 300,000 nodes, changing one argument at a time. No call took over 3.3 s.
- Tuples, records, odd texts and multiples of 2^44 as keys, and a builder that's used again.

### For the owner to decide
The bound and the places held in each of these.
1. **A true tie doesn't always keep the order that its nodes were added in.** Take a→b 5, a→c 1,
   length 1, restarting at a and leaving it out, with a boost of 5 for c. The exact boosted scores are
   equal and b was added first, but the list is c 1-2. With 3 for both 5s, it's b 1-2. A warm start
   can do it too: on a→b, a→c, b→b, c→c, a list of one is b 1-2 from cold, and c 1-2 when it starts
   from c. Is it enough that ties go by the computed scores, as NOTES.md has it?
2. **A list can say `:converged` and miss the true winner by far.** On the chain 0→1→…→200, restarting
   at 0 with a boost of 1e12 for 150, a list of one is 0, at 1-2. Its boosted score is 0.15, and that
   of 150 is 3.88. A tolerance of 0 settles on 150. README.md warns of large boosts, but a caller who
   takes `:converged` for success has only the places to tell them otherwise.
3. **A tolerance just above the rounding limit can spend any budget,** as README.md says. Give a→b one
   link of 120 and then 18 of 1, give b→a the same, and add c→a. At the default damping, 1e-13 ends
   `:out_of_passes` after ten million passes, with a bound of 1.32e-13. That invites the caller to
   carry on. Should it say `:rounding_limit`?

README.md also warns that runs of 10 passes at 0.9999 may never converge. On a→b, b→a, c→a, the one
graph that I tried, they did, in 265,115 passes.

## 2027-01-06, again, at 4c2cb55
**One bug, of speed.** I found no wrong answer.

### Bug: after a series of warm starts, each call takes about 25 times as long, and stays that slow
**Input.** A shop has a million goods in aisles of 100, and ten million links, as many as in
README.md's smaller benchmark. Each good mostly sells with one partner. The shop ranks for one
customer after another, at the default settings, and starts each run from the last one's scores.

```stet
var builder = Builder<Int>.new()
for good in 0..1_000_000 {
  builder.add_link(good, good ^ 1, 30.0)
  for step in 2..=10 { builder.add_link(good, good / 100 * 100 + (good + step) % 100) }
}

graph = builder.build()
var warm = graph.rank().best_effort()
for customer in 1..=40 {
  bought = Map<Int, F64>.of_pairs([(100 * customer, 1.0)])
  warm = graph.rank(restart: bought, start: warm.scores).best_effort()  // Time this call.
}
```

**The right answer** is 3 or 4 seconds for every customer. Each takes the same 132 passes over the
same graph, and a pass should take time in proportion to the nodes and links (SPEC.md, and rule 7 in
NOTES.md). Rule 5 lets a start change how long a run takes, but nothing warns that it can change what
a pass costs, and each of these starts is the package's own output.

**What it did,** in a release build on an Intel Xeon:

| Call | Passes | Time |
|-|-:|-:|
| Customers 1 to 31, each | 132 | 2.7 to 4.2 s |
| Customer 32 | 132 | 8.7 s |
| **Customers 33 to 40, each** | 132 | **77 to 110 s** |
| Customer 40, from cold, straight afterward | 114 | 2.1 s |
| **A list of ten for customer 41, from 40's scores** | 55 | **35 s** |
| The same list, from cold | 43 | 0.8 s |

Customer 40's warm and cold scores agree within their bounds, and the two lists have the same keys.
- For a quick try, use 10,000 goods. A call then goes from 25 ms to 600 ms. I tried only this one
  processor, and another may differ.
- The score of the last good, which none of these walkers can reach, is 7e-305 after customer 32 and
  4e-314 after 33. From 34 on it stays at 1.14e-322.
- One warm start can be enough at a damping of 0.99. Take 50,000 nodes, with 0→1 and 1→0. Give each
  other node i a link of 30 to itself, one of 20 to 0, and one of 1 to each of the next eight nodes,
  wrapping round. Restarting at 0 takes 3.3 s from cold (2,589 passes), and 22 s from the global
  scores (2,081 passes).

### What else I tried
All of it was done from separate programs that added the package.
- 2,100 random graphs of 60 to 40,000 nodes, against 70-digit answers, with hubs, trees, many ties,
  weights and dampings of -0, boosts of every size, and lengths on each side of a 61st of the nodes.
  The bound, `top`, the candidates, the order, "settled" and a sample of each list's places were right,
  and the lists had the scores and the bound of a ranking with as many passes.
- 20,000 random graphs with no boosts, against the package before the ticket (5ab5f24). Their lists
  and each ranking's top nine were identical, and times on a million nodes were about the same.
- Optionals (`none` too), variants, lists, bytes, arrays, i128s, Chars, ranged Ints and Decimals as
  keys, and `stet release` of a caller that uses them all.
- 64 tasks that ask one graph for boosted lists. They got what they'd get one at a time.
- Times on five shapes of 100,000 nodes, cold, warm and boosted, at 0.85 and 0.99. That found the bug.
- Carrying on in runs of 1 to 10,000 passes, on rings of 2 to 365 nodes, at dampings up to 0.9999.

### For the owner to decide
**Carrying on in short runs may not converge,** as README.md warns. The last review didn't meet a
case, so here is one. On the ring 0→1→…→6→0, restarting at 0, at 0.9999 and the default tolerance, runs
of 10 passes still have a bound of 2e-9 after a million passes in all. It happens at 0.99 too, on 0→1,
1→0, restarting at 0, with runs of one pass and a tolerance of 3e-12 (10,000 passes tried). Runs of 20
or more converged on every ring. Is the warning enough?
