test "only scores within 1e-14 of a total of one pass the check" {
  expect adds_up_to_one([0.25, 0.75 + each(0.0, 9e-15, -9e-15)])
  expect not adds_up_to_one([0.25, 0.75 + each(1.1e-14, -1.1e-14)])
}

test "a NaN or an infinity among the scores fails the check" {
  expect not adds_up_to_one([1.0, each(F64.nan(), F64.infinity())])
}
