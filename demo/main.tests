import system { FakeLog, FakeStdout }

test "the demo recommends what goes with a tent" {
  var stdout = FakeStdout.new()
  code = with Console = edit stdout, Log = FakeLog.new() { main() }
  expect code == 0
  expect stdout.out.utf8_lossy().lines() == [
    "Overall: tea 0.3597, mug 0.3574, fuel 0.1051 (117 passes)",
    "After a tent: stove in place 1, fuel in place 2, tea in place 3 (39 passes)",
    "With lamps boosted: stove in place 1, fuel in place 2, lamp in place 3 (34 passes)",
    "One sale later: tea 0.3596, mug 0.3573, fuel 0.1053 (72 passes)",
    "In a hurry: mug 0.3571, tea 0.3568, fuel 0.1066 (10 passes)",
    "Its error bound is 0.045",
    "As a short list: mug in place 1 to 2, tea in place 1 to 2, fuel in place 3 (10 passes)",
  ]
}
