import ./helpers { largest_figures }

test "the error is the root mean square of the misses on withheld in-stock days" {
  // The first four days predict 10, 20, 10, 20, which miss by 1 and by 7.
  history: List<F64?> = [0.0, 0.0, 10.0, 20.0, 11.0, none, none, 27.0, none]
  expect withheld_error(:last_season, history, pairs) == 5.0
}

test "the models are judged without seeing the withheld days, and the forecast then uses them" {
  found = made(List.filled_by(70, day => some(if day < 42 { 10.0 } else { 30.0 })), weeks)
  expect found == Forecast { model: :last_season, typical_error: 20.0, units: [30.0; 14] }
}

test "the withheld days are predicted by the calendar, across a stock-out among them" {
  history = ramp(10, 1, 80) + stock_out(10) + ramp(100, 1, 20)
  expect summary(history) == "trend 7.9365: 119.7416 120.6122 121.4653"
}

test "the error is finite on the largest figures" (signs: List<Bool?>, season: Few, withheld: Few) {
  days = largest_figures(signs)
  found = made(List.filled(9, some(1e100)) + days, Plan { season, withheld, horizon: 4 })
  expect 0.0 <= found.typical_error < 2.1e100
}
