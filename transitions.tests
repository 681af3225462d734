fn link(source: u32, target: u32, weight: F64) -> Link { Link { source, target, weight } }

fn Transitions.inflows(self, scores: [F64]) -> List<F64> {
  List.filled_by(scores.size, node => @inflow(node, scores))
}

test "a node's score is split among its links by weight" {
  moves = Transitions(3, [link(2, 0, 7.0), link(0, 1, 1.0), link(1, 1, 2.0), link(0, 2, 3.0)])
  expect moves.inflows([4.0, 10.0, 100.0]) == [100.0, 11.0, 3.0]
  expect moves.stranded([4.0, 10.0, 100.0]) == 0.0
}

test "repeated links add up" {
  moves = Transitions(2, [link(0, 1, 1.0), link(0, 0, 1.0), link(0, 1, 2.0)])
  expect moves.inflows([4.0, 0.0]) == [1.0, 3.0]
}

test "a node with no links, or only weightless ones, is a dead end" {
  moves = Transitions(3, [link(0, 1, 1.0), link(1, 0, 0.0)])
  expect moves.inflows([1.0, 2.0, 4.0]) == [0.0, 1.0, 0.0]
  expect moves.stranded([1.0, 2.0, 4.0]) == 6.0
}

test "every link into a hub counts once, wherever the blocks end" {
  count = each(31, 32, 33, 64, 65, 100)
  moves = Transitions(count, List.filled_by(count, node => link(u32(node), 1, 1.0)))
  scores = List.filled_by(count, node => F64(node + 1))
  expect moves.inflow(1, scores) == F64(count * (count + 1) / 2)
}

test "a hub's rounding doesn't grow with its links" {
  // A plain sum would lose all 4,096 of the small scores, and be off by 2,048 epsilons.
  moves = Transitions(4097, List.filled_by(4097, node => link(u32(node), 0, 1.0)))
  scores = List.filled_by(4097, node => if node == 0 { 1.0 } else { F64.epsilon() / 2.0 })
  expect moves.inflow(0, scores).is_near(math.exact_sum(scores), 16.0 * F64.epsilon())
}

test "no row is too short to be summed in blocks" {
  // Only the 31 small scores that share a block with the large one may be lost.
  count = each(33, 34, 64, 257)
  moves = Transitions(count, List.filled_by(count, node => link(u32(node), 0, 1.0)))
  scores = List.filled_by(count, node => if node == 0 { 1.0 } else { F64.epsilon() / 2.0 })
  expect moves.inflow(0, scores) == 1.0 + F64(count - 32) * F64.epsilon() / 2.0
}

test "small scores at dead ends aren't lost beside a large one" {
  scores = List.filled_by(4097, node => if node == 0 { 1.0 } else { F64.epsilon() / 2.0 })
  expect Transitions(4097, []).stranded(scores) == 1.0 + 2048.0 * F64.epsilon()
}

test "links of positive weight are followed forward, however far" {
  links = [link(3, 1, 1.0), link(1, 0, 2.0), link(0, 3, 1.0), link(0, 2, 0.0), link(4, 3, 1.0)]
  moves = Transitions(5, links)
  expect moves.reachable([false, false, false, true, false]) == [true, true, false, true, false]
  expect moves.reachable([false, false, true, false, false]) == [false, false, true, false, false]
  expect moves.reachable([false, false, true, false, true]) == [true; 5]
}

test "a link whose chance rounds to 0 can still be followed" {
  moves = Transitions(3, [link(0, 1, F64.max_value()), link(0, 2, 5e-324)])
  expect moves.inflows([1.0, 0.0, 0.0]) == [0.0, 1.0, 0.0]
  expect moves.reachable([true, false, false]) == [true; 3]
}
