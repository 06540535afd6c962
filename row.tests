const pairs = Plan { season: 2, withheld: 2, horizon: 3 }

fn made(history: [F64?], plan: Plan) -> Forecast {
  :made(found) = forecast(history, plan) else panic("the row was flagged")
  found
}

test "a row needs two seasons of in-stock days besides the withheld ones" {
  expect forecast([], pairs) is :too_little_history
  expect forecast([1.0, 2.0, 1.0, 2.0, 1.0], pairs) is :too_little_history
  expect forecast([1.0, 2.0, none, none, 1.0, 2.0, 1.0], pairs) is :too_little_history
  expect forecast([1.0, 2.0, 1.0, 2.0, 1.0, 2.0], pairs) is :made(_)
}

expect forecast([1.0, 2.0, F64.nan(), 2.0, 1.0, 2.0], pairs) is :bad_sales

test "the error is the root mean square of the misses on withheld in-stock days" {
  // The first four days predict 10, 20, 10, 20, which miss by 1 and by 7.
  history: List<F64?> = [0.0, 0.0, 10.0, 20.0, 11.0, none, none, 27.0, none]
  expect withheld_error(:last_season, history, pairs) == 5.0
}

test "a day of returns is forecast at zero" {
  expect made([5.0, -2.0, 5.0, -2.0, 5.0, -2.0], pairs).units == [5.0, 0.0, 5.0]
}
