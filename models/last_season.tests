test "the last season repeats, from wherever the history ends" {
  expect predict([9.0, 1.0, 2.0, 3.0], 3, 7) == [1.0, 2.0, 3.0, 1.0, 2.0, 3.0, 1.0]
}

test "an out-of-stock day is taken from an earlier season" {
  expect predict([1.0, 7.0, 2.0, none, 3.0, none], 2, 2) == [3.0, 7.0]
}

test "a day that was never in stock gets the mean of the others" {
  expect predict([2.0, none, 4.0, none], 2, 2) == [4.0, 3.0]
}
