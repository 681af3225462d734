import ./transitions { Link }

// Node 0 links to node 1, which is a dead end.
fn one_link() -> Transitions { Transitions(2, [Link { source: 0, target: 1, weight: 1.0 }]) }

// The exact answer for that graph, with a damping of 1/2 and even restarts, is 2/5 and 3/5.
fn run_one_link(tolerance: F64, max_passes: Int) -> Run {
  run(one_link(), [0.5, 0.5], [0.5, 0.5], Settings { damping: 0.5, tolerance, max_passes })
}

fn true_error(found: Run) -> F64 {
  (found.scores[0] - 0.4).abs() + (found.scores[1] - 0.6).abs()
}

test "a walker at a dead end jumps by the restart weights" {
  var next = [0.0, 0.0]
  pass(one_link(), [0.75, 0.25], 0.5, [0.0, 1.0], edit next)
  expect next == [0.75, 0.25]
}

test "a pass doesn't hand on a total that has drifted" {
  var next = [0.0, 0.0]
  pass(one_link(), [0.5, 0.5], 0.5, [2.0, 2.0], edit next)
  expect next == [0.375, 0.625]
}

test "a run stops at the first pass that meets the tolerance" {
  found = run_one_link(1e-6, 100)
  expect found.ending == :converged and true_error(found) <= found.error_bound <= 1e-6
  expect run_one_link(1e-6, found.passes - 1).error_bound > 1e-6
}

test "a run that converges on its last pass has converged" {
  found = run_one_link(1e-6, 100)
  expect run_one_link(found.error_bound, found.passes) == found
}

test "a run that's out of passes says so, and its bound holds" {
  found = run_one_link(1e-6, 1)
  expect found.ending == :out_of_passes and found.passes == 1 and found.scores == [0.375, 0.625]
  expect true_error(found) <= found.error_bound and found.error_bound.is_near(0.25, 1e-13)
}

test "a run stops at the first pass that settles its contest, whatever else would end it" {
  // The gap is 1/4 after one pass, which is just under the bound, and 3/16 after two.
  settings = Settings { damping: 0.5, tolerance: each(0.0, 0.1), max_passes: each(2, 100) }
  found = run(one_link(), [0.5, 0.5], [0.5, 0.5], settings, Contest([true, true], 1))
  expect found == Run { ..run_one_link(0.0, 2), ending: :settled }
}

// A half, and then 4,096 scores that a plain sum would round away one by one.
fn half_and_dust() -> List<F64> {
  List.filled_by(4097, node => if node == 0 { 0.5 } else { F64.epsilon() / 4.0 })
}

test "small changes aren't lost beside a large one" {
  var earlier = List.filled(4097, 0.0)
  expect consume_distance(half_and_dust(), edit earlier) == 0.5 + 1024.0 * F64.epsilon()
}

test "small scores count toward the total that a pass divides by" {
  // Each node links to itself, so only the division by the total brings the scores up to one.
  links = List.filled_by(4097, node => Link { source: u32(node), target: u32(node), weight: 1.0 })
  restart = List.filled_by(4097, node => if node == 0 { 1.0 } else { 0.0 })
  var next = List.filled(4097, 0.0)
  pass(Transitions(4097, links), restart, 0.5, half_and_dust(), edit next)
  expect math.exact_sum(next).is_near(1.0, 2.0 * F64.epsilon())
}

// Node 0 gets all the restarts, and each node links to the next.
test "scores that go round a ring come to rest, however long it is" {
  (size, damping) = (each(2, 3, 7, 64, 101), 0.999)
  links =
    List.filled_by(size, at => Link { source: u32(at), target: u32((at + 1) % size), weight: 1.0 })
  restart = List.filled_by(size, node => if node == 0 { 1.0 } else { 0.0 })
  settings = Settings { damping, tolerance: 0.0, max_passes: 35_000 }
  expect run(Transitions(size, links), restart, restart, settings).ending == :rounding_limit
}
