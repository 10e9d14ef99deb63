test "a range closes in on the total from both ends" {
  var range = Range(2, 5)
  range.learn(4, true)
  expect range == Range(4, 3) and range.is_open()
  range.learn(5, false)
  expect range == Range(4, 0) and not range.is_open()
}

test "ranges that have crossed have no overlap" {
  expect Range(0, 3).overlap(Range(3, 2)) == Range(3, 0)
  expect Range(0, 3).overlap(Range(4, 2)) is none
  expect Range(4, 2).overlap(Range(0, 3)) is none
}
