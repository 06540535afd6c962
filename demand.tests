test "an out-of-stock day is unknown, and a day without sales is zero" {
  demand = from_sales([4.0, 0.0, 0.0, 9.0], [false, true, false, true])
  expect demand == [some(4.0), none, some(0.0), none]
  expect known_days(demand) == 2
  expect mean(demand) == 2.0
}

test "a figure that can't be worked with only matters on an in-stock day" {
  bad = each(F64.nan(), F64.infinity(), -F64.infinity(), 1e101, -1e101)
  expect not is_usable(from_sales([1.0, bad], [false, false]))
  expect is_usable(from_sales([1.0, bad], [false, true]))
}

expect is_usable([some(-3.0), some(1e100), some(-1e100)])

test "the last known days reach back past a stock-out" {
  demand: List<F64?> = [1.0, 2.0, none, 3.0, none, none]
  expect start_of_last(demand, 1) == 3
  expect start_of_last(demand, 2) == 1
  expect start_of_last(demand, 3) == 0
}
