import system { FakeLog, FakeStdout }

// This also pins the points that a seed gives, which users may have saved.
test "the trials cover every pair, and Halton points beat random ones" {
  var stdout = FakeStdout.new()
  code = with Console = edit stdout, Log = FakeLog.new() { main() }
  expect code == 0
  expect stdout.out.utf8_lossy().lines() == [
    "trial 0: 220 C, 20 min, 6.1 g of salt",
    "trial 1: 180 C, 30 min, 12.1 g of salt",
    "trial 2: 220 C, 40 min, 8.1 g of salt",
    "trial 3: 180 C, 20 min, 10.1 g of salt",
    "trial 4: 220 C, 30 min, 14.1 g of salt",
    "trial 5: 180 C, 40 min, 5.3 g of salt",
    "mean error in a ball's volume, from 4000 points:",
    "  Halton 0.010",
    "  random 0.048",
  ]
}
