import system { FakeLog, FakeStdout }

test "the demo shows the tree, and says why the store's children don't add up" {
  var stdout = FakeStdout.new()
  code = with Console = edit stdout, Log = FakeLog.new() { main() }
  expect code == 0
  expect stdout.out.utf8_lossy() == """
    total  exclusive  overlap
      850        850      280  store
      400        120        0    gifts
      120                          - candle
       80                          - apron
      200        200        0      mugs
      200                            - blue mug
      730        450        0    kitchen
      450                          - pan
       80                          - apron (see under gifts)
      200                          mugs (see under gifts)
      850        850        0  (everything)

    The store's children add up to 1130, but its total is 850:
      the category 'mugs' (200) is counted 2 times: through 'gifts', 'kitchen'
      the item 'apron' (80) is counted 2 times: through 'gifts', 'kitchen'

    """
}
