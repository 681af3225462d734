import random

fn everyone(scores: [F64], length: Int) -> Contest { Contest(scores.map(_ => true), length) }

fn placed(node: u32, best: Int, worst: Int) -> Placing { Placing { node, best, worst } }

test "to be clearly ahead, a plain score has to lead by more than the bound" {
  scores = [0.25, 0.5, 0.125]
  expect everyone(scores, 2).placings(scores, 0.125) == [placed(1, 1, 1), placed(0, 2, 3)]
  expect everyone(scores, 1).is_settled(scores, 0.125)
  expect not everyone(scores, 2).is_settled(scores, 0.125)
  expect everyone(scores, 3).is_settled(scores, 0.1249)
}

test "a node that isn't a candidate takes no place" {
  contest = Contest([true, false, true], Int.max_value())
  expect contest.placings([0.3, 0.3, 0.4], 0.01) == [placed(2, 1, 1), placed(0, 2, 2)]
  expect contest.is_settled([0.3, 0.3, 0.4], 0.01)
}

test "an empty list is settled" {
  contest = each(Contest([true, true], 0), Contest([false, false], 2))
  expect contest.placings([0.5, 0.5], 9.0).is_empty() and contest.is_settled([0.5, 0.5], 9.0)
}

test "a score of -0 ties with 0" {
  scores = [0.0, -0.0, 1.0, 0.0]
  expect everyone(scores, 4).placings(scores, 0.1).map(placing => placing.node) == [2, 0, 1, 3]
}

type NodeCount = Int where 1 <= it <= 1000
type Length = Int where 0 <= it <= 12

// With this many nodes, a short list comes by way of a sample, and a long one doesn't.
test "a plain list and its places are what comparing every pair gives" (
  count: NodeCount,
  length: Length,
  seed: u32,
) {
  var rng = random.new(seed)
  levels = [2, 30, 100_000][rng.below(3)]
  scores = List.filled_by(count, _ => F64(rng.below(1 + rng.below(levels))))
  is_candidate = scores.map(_ => rng.below(8) > 0)
  bound = [0.5, 1.0, 300.0][rng.below(3)]

  candidates = List.filled_by(count, node => u32(node)).filter(node => is_candidate[node])
  expected = candidates.sorted_by(node => -scores[node]).first_items(length).map(node => {
    best = 1 + candidates.count(other => scores[other] > scores[node] + bound)
    placed(node, best, candidates.count(other => scores[node] <= scores[other] + bound))
  })

  contest = Contest(is_candidate, length)
  expect contest.placings(scores, bound) == expected
  expect contest.is_settled(scores, bound) == expected.all(entry => entry.best == entry.worst)
}

test "a boost reorders the list, and multiplies its score's error" {
  (scores, contest) = ([0.5, 0.25, 0.125], Contest([true; 3], 3, [1.0, 1.0, 3.0]))
  expect contest.placings(scores, 0.04) == [placed(0, 1, 1), placed(2, 2, 2), placed(1, 3, 3)]
  expect contest.placings(scores, 0.05) == [placed(0, 1, 2), placed(2, 1, 3), placed(1, 2, 3)]
  expect contest.is_settled(scores, 0.04) and not contest.is_settled(scores, 0.05)
}

test "a large boost far down the order keeps a list from settling" {
  (scores, contest) = ([0.6, 0.3, 0.1, 0.0], Contest([true; 4], 1, [1.0, 1.0, 1.0, 100.0]))
  expect contest.placings(scores, 0.01) == [placed(0, 1, 2)]
    and not contest.is_settled(scores, 0.01)
  expect contest.placings(scores, 0.001) == [placed(0, 1, 1)] and contest.is_settled(scores, 0.001)
}

test "a large boost on the list may fall behind nodes that the other entries are clear of" {
  (scores, contest) = ([0.6, 0.3, 0.09, 0.01], Contest([true; 4], 2, [1.0, 1.0, 1.0, 100.0]))
  expect contest.placings(scores, 0.01) == [placed(3, 1, 4), placed(0, 1, 2)]
}

test "boosts that lift no candidate don't change how a gap is rounded" {
  (scores, bound) = ([0.5, 0.25, 0.25], (0.25).nextafter(0.0))
  boosts: List<F64>? = each(none, [1.0, 1.0, 1.0], [1.0, 1.0, 9.0])
  contest = Contest([true, true, false], 2, boosts)
  expect contest.placings(scores, bound) == [placed(0, 1, 1), placed(1, 2, 2)]
  expect contest.is_settled(scores, bound)
}

// The products are exact, and no gap is just equal to a bound times a boost.
test "a boosted list and its places are what comparing every pair gives" (
  count: NodeCount,
  length: Length,
  seed: u32,
) {
  var rng = random.new(seed)
  (levels, rarity) = ([2, 30, 100_000][rng.below(3)], [1, 10, 300][rng.below(3)])
  scores = List.filled_by(count, _ => F64(rng.below(1 + rng.below(levels))))
  boosts =
    scores.map(_ => if rng.below(rarity) == 0 { [0.25, 3.0, 1024.0][rng.below(3)] } else { 1.0 })
  is_candidate = scores.map(_ => rng.below(8) > 0)
  bound = [0.0001, 0.7001, 300.0001][rng.below(3)]

  boosted = List.filled_by(count, node => scores[node] * boosts[node])
  candidates = List.filled_by(count, node => u32(node)).filter(node => is_candidate[node])
  expected = candidates.sorted_by(node => -boosted[node]).first_items(length).map(node => {
    leads =
      candidates.map(other => (boosted[node] - boosted[other]) / max(boosts[node], boosts[other]))
    placed(node, 1 + leads.count(lead => -lead > bound), leads.count(lead => lead <= bound))
  })

  // Scaling every boost alike changes nothing, even if that takes the products below any float.
  contest =
    Contest(is_candidate, length, boosts.map(boost => boost.ldexp([0, -1072, 900][seed % 3])))
  expect contest.placings(scores, bound) == expected
  expect contest.is_settled(scores, bound) == expected.all(entry => entry.best == entry.worst)
}
