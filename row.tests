// Tests one product's forecast as a whole, and has what the tests of row.stet's parts share. A test
// of a rule goes beside the rule, in row_scoring.tests, row_choice.tests or row_keeping.tests, and
// one of a limit that README.md gives goes in limits.tests.

import ./helpers { figures_of, noisy }

// ---- Plans and helpers ----

const pairs = Plan { season: 2, withheld: 2, horizon: 3 }
const weeks = Plan { season: 7, withheld: 28, horizon: 14 }
const three_days = Plan { ..weeks, horizon: 3 }
const one_week = Plan { ..weeks, horizon: 7 }
const four_weeks = Plan { ..weeks, horizon: 28 }

type Few = Int where 1 <= it <= 3

fn made(
  history: [F64?],
  plan: Plan,
  last_model: Model? = none,
  allowance: Percent = 0,
) -> Forecast {
  :made(found) = forecast(history, plan, LastNight { model: last_model, allowance })
    else panic("the row was flagged")
  found
}

fn describe(found: Forecast) -> Text {
  days = found.units.map(units => units.to_fixed(4)).join(" ")
  "{found.model.name} {found.typical_error.to_fixed(4)}: {days}"
}

// Returns the model, its typical error and its forecast, to four places.
fn summary(history: [F64?]) -> Text { describe(made(history, three_days)) }

// Sells `first` units on the first day, and `step` more on each day after it.
fn ramp(first: Int, step: Int, days: Size) -> List<F64?> {
  List.filled_by(days, day => some(F64(first + step * day)))
}

// Sells 100 for four weeks, `settled` for nearly two years, and `later` on the withheld days. One
// day of the week is out of stock in between, so last season does worse than the level and trend.
fn settled_long_ago(settled: F64, later: F64) -> List<F64?> {
  List.filled_by(700, day => {
    if day < 28 { return some(100.0) }
    if day >= 672 { return some(later) }
    if day % 7 == 0 { none } else { some(settled) }
  })
}

// Seven of these can be added up, but eight can't.
const huge = F64(2).powi(1021)

fn overflowing_on_a_refit() -> List<F64?> {
  var history = List.filled(8, some(huge))
  history[5] = huge * (1.0 + F64.epsilon())
  history
}

// ---- Flags ----

const first_night = LastNight { model: none, allowance: 0 }

test "a row needs two seasons of in-stock days besides the withheld ones" {
  expect forecast([], pairs, first_night) is :too_little_history
  expect forecast([1.0, 2.0, 1.0, 2.0, 1.0], pairs, first_night) is :too_little_history
  expect forecast([1.0, 2.0, none, none, 1.0, 2.0, 1.0], pairs, first_night) is :too_little_history
  expect forecast([1.0, 2.0, 1.0, 2.0, 1.0, 2.0], pairs, first_night) is :made(_)
}

expect forecast([1.0, 2.0, F64.nan(), 2.0, 1.0, 2.0], pairs, first_night) is :bad_sales

// ---- Any forecast ----

test "a day of returns is forecast at zero" {
  expect made([5.0, -2.0, 5.0, -2.0, 5.0, -2.0], pairs).units == [5.0, 0.0, 5.0]
}

// The claims about the coming days are of a fit of their own, which this ties to what's written.
test "the horizon changes neither the model nor any day of its forecast" (
  days: List<i8?>,
  season: Few,
  withheld: Few,
  allowance: Percent,
) {
  history = List.filled(9, some(1.0)) + figures_of(days)
  (model, horizon) = (each(Model.all), each(1, 2, 3))
  long = made(history, Plan { season, withheld, horizon: 9 }, model, allowance)
  expect made(history, Plan { season, withheld, horizon }, model, allowance)
    == Forecast { ..long, units: long.units[..horizon] }
}

// ---- Stock-outs ----

fn stock_out(days: Size) -> List<F64?> { List.filled(days, none) }

test "six weeks out of stock don't pull the forecast down" {
  var history = noisy(_ => 20.0)
  for day in 168..210 { history[day] = none }
  expect made(history, weeks).units.all(units => 17.0 <= units <= 23.0)
}

test "a stock-out doesn't run a falling item down to zero" {
  expect summary(ramp(109, -1, 100) + stock_out(60)) == "trend 4.3829: 9.8689 9.6043 9.3450"
  expect summary(ramp(109, -1, 100) + stock_out(600)) == "trend 4.3829: 10.1389 10.1389 10.1389"
}

test "a rising item doesn't grow while it's out of stock" {
  expect summary(ramp(10, 1, 100) + stock_out(60)) == "trend 4.3829: 109.1311 109.3957 109.6550"
}

test "a stock-out before the withheld days holds the level in both fits" {
  history = ramp(10, 1, 40) + stock_out(20) + ramp(50, 1, 60)
  expect summary(history) == "trend 4.3840: 109.7685 110.6578 111.5293"
}

test "an out-of-stock day takes its place in the season" {
  history = List.filled_by(70, day => some(F64(105 - day + 5 * (day % 7)))) + stock_out(10)
  expect summary(history) == "trend_season 5.6318: 50.5789 54.9080 59.2581"
}

test "a trend carries on into the forecast, and days before the launch don't affect it" {
  history = stock_out(each(0, 30)) + ramp(129, -1, 100)
  expect summary(history) == "trend 4.3829: 29.2315 28.3422 27.4707"
}

test "a day that was out of stock all through the quiet weeks keeps its older sale" {
  history = List.filled_by(70, day => {
    if day % 7 != 0 { some(0.0) } else if day < 35 { some(5.0) } else { none }
  })

  expect summary(history) == "last_season 0.0000: 5.0000 0.0000 0.0000"
}

// ---- A season on top of sales that rise or fall ----

// Returns the largest miss of the forecast that follows `history`, for an item that sells `units`.
fn worst_miss(history: [F64?], plan: Plan, units: fn(Int) -> Int) -> F64 {
  found = made(history, plan)
  misses = List.filled_by(plan.horizon, ahead => {
    (found.units[ahead] - F64(units(history.size + ahead))).abs()
  })

  misses.max() else panic("the horizon is at least a day")
}

fn on_saturday(day: Int, units: Int) -> Int {
  if day % 7 == 5 { units } else { 0 }
}

// Changes by `step` every ten days, and sells `busy` more on Saturdays.
fn drifting(day: Int, first: Int, step: Int, busy: Int) -> Int {
  first + step * (day / 10) + on_saturday(day, busy)
}

// Two years in which the only Sunday in stock is the last day.
fn until_the_first_sunday(units: fn(Int) -> Int) -> List<F64?> {
  List.filled_by(728, day => if day % 7 == 6 and day < 727 { none } else { some(F64(units(day))) })
}

test "with a yearly season, a falling or rising item carries on from what it sells now" {
  (first, step) = each((130, -1), (20, 1))
  left_out = each(0, 14, 100)
  history = List.filled_by(1092, day => some(F64(drifting(day, first, step, 100))))
  plan = Plan { season: 364, withheld: 28, horizon: 21 }
  expect worst_miss(history[left_out..], plan, day => drifting(left_out + day, first, step, 100))
    <= 3.0
}

test "a shop's first Sunday leaves the week as it was, a year after sales dropped" {
  history = until_the_first_sunday(day => {
    (if day < 364 { 100 } else { 20 }) + day % 3 + on_saturday(day, 20)
  })

  expect worst_miss(history, one_week, day => 21 + on_saturday(day, 20)) <= 3.0
}

test "a shop's first Sunday leaves the week as it was, after a steady decline" {
  history = until_the_first_sunday(day => drifting(day, 100, -1, 30))
  expect worst_miss(history, one_week, day => drifting(day, 100, -1, 30)) <= 3.0
}
