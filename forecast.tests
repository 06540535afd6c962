const settings = Settings { days: 6, season: 2, withheld: 2, horizon: 3 }

// No forecast or error is negative, so this marks an item that wasn't written.
const blank = -1.0

data Output { forecasts: List<F64>, errors: List<F64>, chosen: List<Model>, statuses: List<Status> }

fn blank_output(rows: Size) -> Output {
  Output {
    forecasts: List.filled(rows * 3, blank),
    errors: List.filled(rows, blank),
    chosen: List.filled(rows, Model.last_season),
    statuses: List.filled(rows, Status.too_little_history),
  }
}

fn Output.run(edit self, given: Settings, sales: [F64], out_of_stock: [Bool]) {
  run(given, sales, out_of_stock, edit @forecasts, edit @errors, edit @chosen, edit @statuses)
}

test "flagged rows are left unwritten between the rows that are forecast" {
  rows: List<List<F64>> = [
    [1.0, 2.0, 1.0, 2.0, 1.0, 2.0],
    [3.0, 3.0, 3.0, 3.0, 3.0, 3.0],
    [3.0, 3.0, F64.nan(), 3.0, 3.0, 3.0],
    [8.0, 0.0, 8.0, 0.0, 8.0, 0.0],
  ]

  var output = blank_output(4)
  output.run(settings, rows.flatten(), List.filled_by(24, at => at == 7))
  expect output.statuses == [:written, :too_little_history, :bad_sales, :written]
  expect output.forecasts == [1.0, 2.0, 1.0] + List.filled(6, blank) + [8.0, 0.0, 8.0]
  expect output.errors == [0.0, blank, blank, 0.0]
}

test "each setting is used for its own purpose" {
  // The first four days predict 10, 20, 10, 20, which miss only the first withheld day, by 6.
  sales = [0.0, 0.0, 10.0, 20.0, 16.0, 20.0, 10.0, 20.0]
  var output = blank_output(1)
  output.run(Settings { days: 8, season: 2, withheld: 4, horizon: 3 }, sales, [false; 8])
  expect output.forecasts == [10.0, 20.0, 10.0]
  expect output.errors == [3.0]
}

test "no rows, or rows without days, aren't a mistake" {
  var output = blank_output(each(0, 2))
  output.run(Settings { ..settings, days: 0 }, [], [])
  expect output.statuses.all(status => status is :too_little_history)
}

test "a setting that's out of range is refused" {
  bad = each(
    Settings { ..settings, days: -1 },
    Settings { ..settings, season: 0 },
    Settings { ..settings, withheld: 0 },
    Settings { ..settings, horizon: 0 },
    Settings { ..settings, season: Int.max_value() },
  )

  var output = blank_output(1)
  expect output.run(bad, [1.0; 6], [false; 6]) fails :bad_settings
  expect output == blank_output(1)
}

test "a slice of the wrong size is refused" {
  var sales = List.filled(6, 1.0), mask = List.filled(6, false), output = blank_output(1)
  match each(0..6) {
    0 => sales.push(1.0)
    1 => mask.truncate(5)
    2 => output.forecasts.push(blank)
    3 => output.errors.clear()
    4 => output.chosen.clear()
    else => output.statuses.push(:bad_sales)
  }

  before = copy output
  expect output.run(settings, sales, mask) fails :wrong_size
  expect output == before
}

test "a matrix whose size would overflow is refused" {
  var output = blank_output(256)
  expect output.run(Settings { ..settings, days: 1 << 56 }, [], []) fails :wrong_size
}

expect model_name(:last_season) == "last_season"
