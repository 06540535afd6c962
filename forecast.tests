const settings = Settings { days: 6, season: 2, withheld: 2, horizon: 3 }

// No forecast or error is negative, so an item that still has this wasn't written.
const blank = -1.0

data Output {
  forecasts: List<F64>,
  errors: List<F64>,
  chosen: List<Model>,
  statuses: List<Status>,
  factors: List<F64>,
  counts: List<Int>,
}

fn blank_output(rows: Size, kinds: Size = 0) -> Output {
  Output {
    forecasts: List.filled(rows * 3, blank),
    errors: List.filled(rows, blank),
    chosen: List.filled(rows, Model.last_season),
    statuses: List.filled(rows, Status.too_little_history),
    factors: List.filled(rows * kinds, blank),
    counts: List.filled(rows * kinds, -1),
  }
}

fn Output.run(
  edit self,
  given: Settings,
  sales: [F64],
  out_of_stock: [Bool],
  kinds: Int = 0,
  marks: [u8] = [],
  last_models: List<u8>? = none,
  allowance: Int = 0,
) {
  run(
    given,
    sales,
    out_of_stock,
    kinds,
    marks,
    last_models else List.filled(@statuses.size, u8(255)),
    allowance,
    edit @forecasts,
    edit @errors,
    edit @chosen,
    edit @statuses,
    edit @factors,
    edit @counts,
  )
}

test "flagged rows are left unwritten between the rows that are forecast" {
  rows: List<List<F64>> = [
    [1.0, 2.0, 1.0, 2.0, 1.0, 2.0],
    [3.0, 3.0, 3.0, 3.0, 3.0, 3.0],
    [3.0, 3.0, F64.nan(), 3.0, 3.0, 3.0],
    [8.0, 0.0, 8.0, 0.0, 8.0, 0.0],
  ]

  var output = blank_output(4)
  output.run(settings, rows.flatten(), List.filled_by(24, at => at == 7))
  expect output.statuses == [:written, :too_little_history, :bad_sales, :written]
  expect output.forecasts == [1.0, 2.0, 1.0] + List.filled(6, blank) + [8.0, 0.0, 8.0]
  expect output.errors == [0.0, blank, blank, 0.0]
}

test "each setting is used for its own purpose" {
  // The first four days predict 10, 20, 10, 20, which miss only the first withheld day, by 6.
  sales = [0.0, 0.0, 10.0, 20.0, 16.0, 20.0, 10.0, 20.0]
  var output = blank_output(1)
  output.run(Settings { days: 8, season: 2, withheld: 4, horizon: 3 }, sales, [false; 8])
  expect output.forecasts == [10.0, 20.0, 10.0]
  expect output.errors == [3.0]
}

test "no rows, or rows without days, aren't a mistake" {
  var output = blank_output(each(0, 2))
  output.run(Settings { ..settings, days: 0 }, [], [])
  expect output.statuses.all(status => status is :too_little_history)
}

test "a setting that's out of range is refused" {
  bad = each(
    Settings { ..settings, days: -1 },
    Settings { ..settings, season: 0 },
    Settings { ..settings, withheld: 0 },
    Settings { ..settings, horizon: 0 },
    Settings { ..settings, season: Int.max_value() },
  )

  var output = blank_output(1)
  expect output.run(bad, [1.0; 6], [false; 6]) fails :bad_settings
  expect output == blank_output(1)
}

test "a slice of the wrong size is refused" {
  var sales = List.filled(6, 1.0), mask = List.filled(6, false), output = blank_output(1)
  match each(0..6) {
    0 => sales.push(1.0)
    1 => mask.truncate(5)
    2 => output.forecasts.push(blank)
    3 => output.errors.clear()
    4 => output.chosen.clear()
    else => output.statuses.push(:bad_sales)
  }

  before = copy output
  expect output.run(settings, sales, mask) fails :wrong_size
  expect output == before
}

test "a matrix whose size would overflow is refused" {
  var output = blank_output(256)
  expect output.run(Settings { ..settings, days: 1 << 56 }, [], []) fails :wrong_size
}

expect model_name(:last_season) == "last_season"
expect [Status.too_little_history, :bad_sales, :written].map(status => Int(status)) == [0, 1, 2]

const ten_weeks = Settings { days: 70, season: 7, withheld: 28, horizon: 3 }

// Returns the sales and marks of a row that sells 10 a day, and 30 in a promotion from `first` on.
fn promoted_from(first: Size) -> (List<F64>, List<u8>) {
  past = List.filled_by(70, day => u8(if day < first { 0 } else { 1 }))
  (past.map(mark => if mark == 0 { 10.0 } else { 30.0 }), past + [0, 1, 2])
}

test "the figures of a promotion's out-of-stock days don't count against its lift" {
  (sales, marks) = promoted_from(63)
  is_out = List.filled_by(70, day => day >= 67)
  var output = blank_output(1, 2)
  output.run(ten_weeks, sales[..67] + [0.0, F64.nan(), 500.0], is_out, 2, marks)
  expect output == Output {
    forecasts: [10.0, 30.0, 10.0],
    errors: [0.0],
    chosen: [:last_season],
    statuses: [:written],
    factors: [3.0, 1.0],
    counts: [4, 0],
  }
}

test "a flagged row keeps its lifts and counts too" {
  (sales, marks) = promoted_from(42)
  (short_sales, short_marks) = promoted_from(41)
  all_sales = sales + short_sales + sales[..69] + [F64.nan()] + short_sales
  all_marks = marks + short_marks + marks + short_marks[..72] + [3]
  var output = Output { ..blank_output(4, 2), chosen: List.filled(4, Model.trend) }
  output.run(ten_weeks, all_sales, [false; 280], 2, all_marks)
  expect output == Output {
    forecasts: [10.0, 30.0, 10.0] + List.filled(9, blank),
    errors: [0.0, blank, blank, blank],
    chosen: [:last_season, :trend, :trend, :trend],
    statuses: [:written, :too_little_history, :bad_sales, :bad_events],
    factors: [3.0, 1.0] + List.filled(6, blank),
    counts: [28, 0] + List.filled(6, -1),
  }
}

test "a number of kinds that's out of range is refused" {
  (sales, marks) = promoted_from(63)
  var output = blank_output(1, 2)
  expect output.run(ten_weeks, sales, [false; 70], each(256, -1), marks) fails :bad_settings
  expect output == blank_output(1, 2)
}

test "marks, lifts or counts of the wrong size are refused" {
  var marks = promoted_from(63).1, output = blank_output(1, 2)
  match each(0..5) {
    0 => marks.truncate(70)
    1 => marks.clear()
    2 => output.factors.truncate(1)
    3 => output.counts.truncate(1)
    else => output = blank_output(1, 1)
  }

  before = copy output
  expect output.run(ten_weeks, promoted_from(63).0, [false; 70], 2, marks) fails :wrong_size
  expect output == before
}

test "with no kinds, marks or room for lifts are refused" {
  (marks, room) = each((9, 0), (0, 1))
  var output = blank_output(1, room)
  expect output.run(settings, [1.0; 6], [false; 6], 0, List.filled(marks, 0)) fails :wrong_size
  expect output == blank_output(1, room)
}

const elevens = List.filled_by(70, day => F64(10 + day % 11))

fn number_of(model: Model) -> u8 { u8(Int(model)) }

// Forecasts a row of `elevens` for each of the output's rows, with every day in stock.
fn Output.keep(edit self, last_models: List<u8>, allowance: Int) {
  sales = List.filled(@statuses.size, elevens).flatten()
  @run(ten_weeks, sales, List.filled(sales.size, false), 0, [], last_models, allowance)
}

test "each row keeps its own model from last night" {
  var output = blank_output(3)
  output.keep([number_of(:last_season), 255, number_of(:season)], 28)
  expect output.chosen == [:last_season, :trend, :season]
  expect output.errors.map(error => error.to_fixed(4)) == ["4.2720", "3.3510", "4.0975"]
  expect output.forecasts[..3] == [18.0, 19.0, 20.0]
}

test "a model that isn't tried, or a number that names none, gets the winner" {
  var output = blank_output(2), usual = blank_output(2)
  output.keep([number_of(:intermittent), each(6, 200, 255)], 100)
  usual.run(ten_weeks, elevens + elevens, [false; 140])
  expect output == usual and output.chosen == [:trend, :trend]
}

test "an allowance that's out of range is refused" {
  var output = blank_output(1)
  expect output.keep([number_of(:season)], each(101, -1)) fails :bad_settings
  expect output == blank_output(1)
}

test "last night's models are refused unless there's one for each row" {
  var output = blank_output(1)
  expect output.keep(List.filled(each(0, 2), number_of(:season)), 8) fails :wrong_size
  expect output == blank_output(1)
}
