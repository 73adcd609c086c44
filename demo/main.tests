import system { FakeLog, FakeStdout }

test "the demo says why the store's children don't add up" {
  var stdout = FakeStdout.new()
  code = with Console = edit stdout, Log = FakeLog.new() { main() }
  expect code == 0
  expect stdout.out.utf8_lossy().lines().last_items(3) == [
    "The store's children add up to 1130, but its total is 850:",
    "  the category 'mugs' (200) is counted 2 times: through 'gifts', 'kitchen'",
    "  the item 'apron' (80) is counted 2 times: through 'gifts', 'kitchen'",
  ]
}
