test has_stalled {
  0.5, 1.0, 0.5                => false
  0.5, 1.0, 0.74               => false
  0.5, 1.0, 0.75               => true
  0.5, 1.0, 2.0                => true
  0.5, F64.infinity(), 2.0     => false
  0.9999999999999999, 1.0, 1.0 => true
}

// Returns what a stretch leaves of each pass's scores.
fn steadied(origin: [F64], passes: [[F64; 2]], change: F64) -> List<List<F64>> {
  var stretch = Stretch(origin), left = List<List<F64>>()
  for given in passes {
    var scores: List<F64> = copy given[..]
    stretch.steady(edit scores, change)
    left.push(scores)
  }

  left
}

test "scores that swing to and fro are replaced by their mean" {
  expect steadied([0.25, 0.75], [[0.75, 0.25], [0.25, 0.75]], 1.0) == [[0.75, 0.25], [0.5, 0.5]]
}

test "scores that are heading somewhere are left alone" {
  expect steadied([0.0, 1.0], [[0.5, 0.5], [0.75, 0.25]], 0.5) == [[0.5, 0.5], [0.75, 0.25]]
}

test "each stretch is twice as long as the last" {
  left = steadied([0.0, 1.0], List.filled_by(14, at => [F64(1 - at % 2), F64(at % 2)]), 2.0)
  expect every at, scores in left { (scores == [0.5, 0.5]) == [1, 5, 13].has(at) }
}
