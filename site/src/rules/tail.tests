expect Tail(0, 35).retries() == 0
expect Tail(69, 35).retries() == 1
expect Tail(70, 35).retries() == 2

test "each cut costs what a retry lost at the time" {
  var tail = Tail(200, 35)
  tail.cut()
  tail.remeasure(160, 50)
  tail.cut()
  expect (tail.left, tail.spent, tail.retries()) == (110, 85, 2)
}
