fn normalized(take weights: List<F64>) -> List<F64>? {
  var shares = take weights
  if normalize(edit shares) { shares } else { none }
}

test is_weight {
  0.0             => true
  -0.0            => true
  5e-324          => true
  F64.max_value() => true
  -5e-324         => false
  F64.infinity()  => false
  F64.nan()       => false
}

test "shares are in proportion to weights" {
  expect normalized([2.0, 0.0, 4.0, 2.0]) == [0.25, 0.0, 0.5, 0.25]
}

test "weights of any size can be shared out" {
  weight = each(5e-324, 1e-310, F64.max_value())
  expect normalized([weight, weight]) == [0.5, 0.5]
}

test "there are no shares without a positive weight" {
  expect normalized([]) is none
  expect normalized([0.0, -0.0]) is none
}

test "small weights aren't lost beside a large one" {
  // A plain sum would round each of these away. Together they come to 2^-50.
  var weights: List<F64> = [1.0]
  weights.grow_by(1024, (1.0).ldexp(-60))
  expect normalize(edit weights)
  expect weights[0] == 1.0 - (1.0).ldexp(-50)
}

test "shares add up to one" (numbers: List<F64>) {
  weights = numbers.map(x => x.abs()).filter(is_weight)
  shares = normalized(weights) else return
  expect shares.all(share => 0.0 <= share <= 1.0)
  expect math.exact_sum(shares).is_near(1.0, 2.0 * F64.epsilon())
}

test "a share under the flush limit is 0, however large its weight is" {
  expect normalized([1.0, 1e-149, 1e-151, 5e-324]) == [1.0, 1e-149, 0.0, 0.0]
  expect normalized([1e300, 1e100]) == [1.0, 0.0]
}
