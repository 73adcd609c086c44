import system { FakeLog, FakeStdout }

test "the demo lists, compares and narrows" {
  var stdout = FakeStdout.new()
  code = with Console = edit stdout, Log = FakeLog.new() { main() }
  expect code == 0
  expect stdout.out.utf8_lossy().lines() == [
    "The gifts are:",
    "  candle: 120",
    "  apron: 80",
    "  blue mug: 200",
    "Gifts and sale brought in 850 together, and not 1050:",
    "  under just 'sale': 450 in 1 item",
    "  under just 'gifts': 200 in 2 items",
    "  under just 'gifts', 'sale': 200 in 1 item",
    "What's in the kitchen but not on sale brought in 80:",
    "  apron: 80",
  ]
}
