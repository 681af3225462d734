test "the bound covers every change that's still to come" {
  // Later changes are at most 1/2 + 1/4 + ... of this one.
  expect 1.0 < error_bound(0.5, 1.0) < 1.0 + 1e-13
  expect 0.9 < error_bound(0.9, 0.1) < 0.9 + 1e-12
}

test "a pass that changes nothing still leaves the rounding" {
  expect 1.4e-14 < error_bound(0.0, 0.0) < 1.5e-14
  expect 9e-14 < error_bound(0.85, 0.0) < 1e-13
}

test "the bound is finite for the highest damping" {
  expect error_bound((1.0).nextafter(0.0), 2.0).is_finite()
}
