import random

fn everyone(scores: [F64], length: Int) -> Contest { Contest(scores.map(_ => true), length) }

fn placed(node: u32, best: Int, worst: Int) -> Placing { Placing { node, best, worst } }

test "a gap has to be more than the bound" {
  scores = [0.25, 0.5, 0.125]
  expect everyone(scores, 2).placings(scores, 0.125) == [placed(1, 1, 1), placed(0, 2, 3)]
  expect everyone(scores, 1).is_settled(scores, 0.125)
  expect not everyone(scores, 2).is_settled(scores, 0.125)
  expect everyone(scores, 3).is_settled(scores, 0.1249)
}

test "a node that isn't a candidate takes no place" {
  contest = Contest([true, false, true], Int.max_value())
  expect contest.placings([0.3, 0.3, 0.4], 0.01) == [placed(2, 1, 1), placed(0, 2, 2)]
  expect contest.is_settled([0.3, 0.3, 0.4], 0.01)
}

test "an empty list is settled" {
  contest = each(Contest([true, true], 0), Contest([false, false], 2))
  expect contest.placings([0.5, 0.5], 9.0).is_empty() and contest.is_settled([0.5, 0.5], 9.0)
}

test "a score of -0 ties with 0" {
  scores = [0.0, -0.0, 1.0, 0.0]
  expect everyone(scores, 4).placings(scores, 0.1).map(placing => placing.node) == [2, 0, 1, 3]
}

type NodeCount = Int where 1 <= it <= 1000
type Length = Int where 0 <= it <= 12

// With this many nodes, a short list comes by way of a sample, and a long one doesn't.
test "the list and its places are what counting gives" (
  count: NodeCount,
  length: Length,
  seed: u32,
) {
  var rng = random.new(seed)
  levels = [2, 30, 100_000][rng.below(3)]
  scores = List.filled_by(count, _ => F64(rng.below(1 + rng.below(levels))))
  is_candidate = scores.map(_ => rng.below(8) > 0)
  bound = [0.5, 1.0, 300.0][rng.below(3)]

  candidates = List.filled_by(count, node => u32(node)).filter(node => is_candidate[node])
  expected = candidates.sorted_by(node => -scores[node]).first_items(length).map(node => {
    best = 1 + candidates.count(other => scores[other] > scores[node] + bound)
    placed(node, best, candidates.count(other => scores[node] <= scores[other] + bound))
  })

  contest = Contest(is_candidate, length)
  expect contest.placings(scores, bound) == expected
  expect contest.is_settled(scores, bound) == expected.all(entry => entry.best == entry.worst)
}
