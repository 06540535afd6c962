import random
import ./helpers { after_high_season, ending_in_a_large_return, figures_of, largest_figures, noisy }

const pairs = Plan { season: 2, withheld: 2, horizon: 3 }
const first_night = LastNight { model: none, allowance: 0 }

fn made(
  history: [F64?],
  plan: Plan,
  last_model: Model? = none,
  allowance: Percent = 0,
) -> Forecast {
  :made(found) = forecast(history, plan, LastNight { model: last_model, allowance })
    else panic("the row was flagged")
  found
}

test "a row needs two seasons of in-stock days besides the withheld ones" {
  expect forecast([], pairs, first_night) is :too_little_history
  expect forecast([1.0, 2.0, 1.0, 2.0, 1.0], pairs, first_night) is :too_little_history
  expect forecast([1.0, 2.0, none, none, 1.0, 2.0, 1.0], pairs, first_night) is :too_little_history
  expect forecast([1.0, 2.0, 1.0, 2.0, 1.0, 2.0], pairs, first_night) is :made(_)
}

expect forecast([1.0, 2.0, F64.nan(), 2.0, 1.0, 2.0], pairs, first_night) is :bad_sales

test "the error is the root mean square of the misses on withheld in-stock days" {
  // The first four days predict 10, 20, 10, 20, which miss by 1 and by 7.
  history: List<F64?> = [0.0, 0.0, 10.0, 20.0, 11.0, none, none, 27.0, none]
  expect withheld_error(:last_season, history, pairs) == 5.0
}

test "a day of returns is forecast at zero" {
  expect made([5.0, -2.0, 5.0, -2.0, 5.0, -2.0], pairs).units == [5.0, 0.0, 5.0]
}

const weeks = Plan { season: 7, withheld: 28, horizon: 14 }
const weekend = [0.0, 0.0, 0.0, 0.0, 10.0, 40.0, 30.0]

test "each shape of sales gets the model that's made for it" {
  expect made(noisy(day => 20.0 + F64(day)), weeks).model is :trend
  expect made(noisy(day => 20.0 + F64(day) + weekend[day % 7]), weeks).model is :trend_season

  // Without a trend the two seasonal models nearly tie, and the noise decides between them.
  expect made(noisy(day => 20.0 + weekend[day % 7]), weeks).model is :season | :trend_season
}

test "a level wins where last season was a fluke" {
  found = made([5.0, 5.0, 4.0, 6.0, 6.0, 4.0, 5.0, 5.0], pairs)
  expect found.model is :level
  expect found.typical_error < 0.01
}

test "an item that now sells in larger lots, and as rarely, gets the intermittent model" {
  history = List.filled_by(210, day => {
    some(if day % 4 != 0 { 0.0 } else if day < 100 { 2.0 } else { 20.0 })
  })

  found = made(history, weeks)
  expect found.model is :intermittent
  expect found.units.all(units => 4.5 < units < 5.5)
}

test "a tie goes to repeating last season" {
  units = each(0.0, 7.0)
  found = made(List.filled(60, some(units)), weeks)
  expect found == Forecast { model: :last_season, typical_error: 0.0, units: [units; 14] }
}

test "a standing order that has doubled is repeated, since the seasonal models only tie" {
  history = List.filled_by(70, day => {
    some(if day % 7 != 0 { 0.0 } else if day < 42 { 1.0 } else { 2.0 })
  })

  found = made(history, weeks)
  expect found.model is :last_season
  expect found.units[..7] == [2.0, 0.0, 0.0, 0.0, 0.0, 0.0, 0.0]
}

test "the models are judged without seeing the withheld days, and the forecast then uses them" {
  found = made(List.filled_by(70, day => some(if day < 42 { 10.0 } else { 30.0 })), weeks)
  expect found == Forecast { model: :last_season, typical_error: 20.0, units: [30.0; 14] }
}

test "six weeks out of stock don't pull the forecast down" {
  var history = noisy(_ => 20.0)
  for day in 168..210 { history[day] = none }
  expect made(history, weeks).units.all(units => 17.0 <= units <= 23.0)
}

const three_days = Plan { ..weeks, horizon: 3 }

// Sells `first` units on the first day, and `step` more on each day after it.
fn ramp(first: Int, step: Int, days: Size) -> List<F64?> {
  List.filled_by(days, day => some(F64(first + step * day)))
}

fn stock_out(days: Size) -> List<F64?> { List.filled(days, none) }

// Returns the model, its typical error and its forecast, to four places.
fn summary(history: [F64?]) -> Text { describe(made(history, three_days)) }

fn describe(found: Forecast) -> Text {
  days = found.units.map(units => units.to_fixed(4)).join(" ")
  "{found.model.name} {found.typical_error.to_fixed(4)}: {days}"
}

test "a stock-out doesn't run a falling item down to zero" {
  expect summary(ramp(109, -1, 100) + stock_out(60)) == "trend 4.3829: 9.8689 9.6043 9.3450"
  expect summary(ramp(109, -1, 100) + stock_out(600)) == "trend 4.3829: 10.1389 10.1389 10.1389"
}

test "a rising item doesn't grow while it's out of stock" {
  expect summary(ramp(10, 1, 100) + stock_out(60)) == "trend 4.3829: 109.1311 109.3957 109.6550"
}

test "a stock-out before the withheld days holds the level in both fits" {
  history = ramp(10, 1, 40) + stock_out(20) + ramp(50, 1, 60)
  expect summary(history) == "trend 4.3840: 109.7685 110.6578 111.5293"
}

test "the withheld days are predicted by the calendar, across a stock-out among them" {
  history = ramp(10, 1, 80) + stock_out(10) + ramp(100, 1, 20)
  expect summary(history) == "trend 7.9365: 119.7416 120.6122 121.4653"
}

test "an out-of-stock day takes its place in the season" {
  history = List.filled_by(70, day => some(F64(105 - day + 5 * (day % 7)))) + stock_out(10)
  expect summary(history) == "trend_season 5.6318: 50.5789 54.9080 59.2581"
}

test "a trend carries on into the forecast, and days before the launch don't affect it" {
  history = stock_out(each(0, 30)) + ramp(129, -1, 100)
  expect summary(history) == "trend 4.3829: 29.2315 28.3422 27.4707"
}

const four_weeks = Plan { ..weeks, horizon: 28 }

test "four weeks after its sales drop, an item gets its level, whatever the horizon" {
  horizon = each(1, 28)
  found = made(after_high_season(122), Plan { ..weeks, horizon })
  expect describe(found) == "level 89.7516:" + " 7.9045".repeat(horizon)
}

test "an item gets about what it sells on each night, three to four weeks after a drop" {
  expect 140.0 <= made(after_high_season(each(114..=123)), four_weeks).units.sum() <= 560.0
}

test "a trend that's sliding to nothing neither wins nor is kept" {
  found = made(
    ramp(109, -1, 100),
    three_days,
    each(none, some(Model.trend), some(Model.trend_season)),
    100,
  )
  expect describe(found) == "level 16.6953: 10.1111 10.1111 10.1111"
}

// Returns the largest miss of the forecast that follows `history`, for an item that sells `units`.
fn worst_miss(history: [F64?], plan: Plan, units: fn(Int) -> Int) -> F64 {
  found = made(history, plan)
  misses = List.filled_by(plan.horizon, ahead => {
    (found.units[ahead] - F64(units(history.size + ahead))).abs()
  })

  misses.max() else panic("the horizon is at least a day")
}

fn on_saturday(day: Int, units: Int) -> Int {
  if day % 7 == 5 { units } else { 0 }
}

// Changes by `step` every ten days, and sells `busy` more on Saturdays.
fn drifting(day: Int, first: Int, step: Int, busy: Int) -> Int {
  first + step * (day / 10) + on_saturday(day, busy)
}

test "with a yearly season, a falling or rising item carries on from what it sells now" {
  (first, step) = each((130, -1), (20, 1))
  left_out = each(0, 14, 100)
  history = List.filled_by(1092, day => some(F64(drifting(day, first, step, 100))))
  plan = Plan { season: 364, withheld: 28, horizon: 21 }
  expect worst_miss(history[left_out..], plan, day => drifting(left_out + day, first, step, 100))
    <= 3.0
}

// Two years in which the only Sunday in stock is the last day.
fn until_the_first_sunday(units: fn(Int) -> Int) -> List<F64?> {
  List.filled_by(728, day => if day % 7 == 6 and day < 727 { none } else { some(F64(units(day))) })
}

const one_week = Plan { ..weeks, horizon: 7 }

test "a shop's first Sunday leaves the week as it was, a year after sales dropped" {
  history = until_the_first_sunday(day => {
    (if day < 364 { 100 } else { 20 }) + day % 3 + on_saturday(day, 20)
  })

  expect worst_miss(history, one_week, day => 21 + on_saturday(day, 20)) <= 3.0
}

test "a shop's first Sunday leaves the week as it was, after a steady decline" {
  history = until_the_first_sunday(day => drifting(day, 100, -1, 30))
  expect worst_miss(history, one_week, day => drifting(day, 100, -1, 30)) <= 3.0
}

test "an item that sold nothing lately is forecast at zero, and more withheld days help it" {
  // It sells every tenth day, until the last five weeks.
  history = List.filled_by(210, day => some(if day % 10 == 4 and day < 175 { 5.0 } else { 0.0 }))
  expect made(history, weeks)
    == Forecast { model: :last_season, typical_error: 0.0, units: [0.0; 14] }
  expect made(history, Plan { ..weeks, withheld: 84 }).units.any(units => units > 0.0)
}

test "a day that was out of stock all through the quiet weeks keeps its older sale" {
  history = List.filled_by(70, day => {
    if day % 7 != 0 { some(0.0) } else if day < 35 { some(5.0) } else { none }
  })

  expect summary(history) == "last_season 0.0000: 5.0000 0.0000 0.0000"
}

test "one large return is used as it stands, and can take the forecast to zero" {
  expect made(noisy(_ => 5.0), weeks).units.all(units => units > 2.0)
  expect made(ending_in_a_large_return(), weeks).units.all(units => units == 0.0)
}

type Few = Int where 1 <= it <= 3

fn trend_is_under_both_halves(history: [F64?], plan: Plan) -> Bool {
  trend = models.predict(:trend, history, plan.season, plan.withheld) else return false
  repeated = models.predict(:last_season, history, plan.season, plan.withheld) else return false
  sold = history.filter_map(day => day).last_items(plan.withheld).sum()
  2.0 * trend.sum() < min(sold, repeated.sum())
}

test "the winner is the best of the models" (days: List<i8?>, season: Few, withheld: Few) {
  // If the steady days come last, last season is perfect on them and no other model can win.
  (drawn, steady) = (figures_of(days), List.filled(9, some(1.0)))
  history = each(steady + drawn, drawn + steady)
  plan = Plan { season, withheld, horizon: 4 }
  found = made(history, plan)
  baseline = withheld_error(:last_season, history, plan)
  expect if found.model is :last_season {
    found.typical_error == baseline
  } else {
    found.typical_error < baseline
  }

  // A rival can lead by a trillionth of the largest figure, which is at most 128.
  rival = each(Model.level, :trend)
  expect found.typical_error <= withheld_error(rival, history, plan) + 128e-12
    or (rival is :trend and trend_is_under_both_halves(history, plan))
  expect history.has(some(0.0)) or found.model is not :intermittent
  expect season > 1 or found.model is not :season | :trend_season
}

// Sells 100 for four weeks, then `settled` for nearly two years, and `later` in the last four
// weeks. One day of the week is out of stock in between, so last season still repeats the 100
// there.
fn settled_long_ago(settled: F64, later: F64) -> List<F64?> {
  List.filled_by(700, day => {
    if day < 28 { return some(100.0) }
    if day >= 672 { return some(later) }
    if day % 7 == 0 { none } else { some(settled) }
  })
}

// These two build their ties from the sales, and don't look at the errors, which are rounded.
test "no seasonal model beats a season that repeated exactly" (pattern: [i8; 7], later: [i8; 7]) {
  (unit, seasons) = (each(1.0, 0.1, 1e-9, 1e9), each(2, 6, 100))
  figures = List.filled_by(7 * seasons, day => pattern[day % 7]) + later
  history = figures.map(units => some(unit * F64(units)))
  expect made(history, Plan { ..weeks, withheld: 7 }).model is not :season | :trend_season
}

test "no trend beats the level of sales that settled long ago" (settled: u8, later: u8) {
  history = settled_long_ago(0.1 * F64(settled), 0.1 * F64(later))
  expect made(history, weeks).model is not :trend
}

test "the error is finite on the largest figures" (signs: List<Bool?>, season: Few, withheld: Few) {
  days = largest_figures(signs)
  found = made(List.filled(9, some(1e100)) + days, Plan { season, withheld, horizon: 4 })
  expect 0.0 <= found.typical_error < 2.1e100
}

// Seven of these can be added up, but eight can't.
const huge = F64(2).powi(1021)

fn overflowing_on_a_refit() -> List<F64?> {
  var history = List.filled(8, some(huge))
  history[5] = huge * (1.0 + F64.epsilon())
  history
}

// No short row of usable figures overflows, so these two tests go in below the check for those.
test "a model that overflows before the withheld days loses" {
  history = List.filled(6, some(1e308))
  expect withheld_error(:level, history, pairs) == F64.infinity()
  expect best_forecast(history, pairs, baseline_of(history, pairs))
    == Forecast { model: :last_season, typical_error: 0.0, units: [1e308; 3] }
}

test "a winner that overflows when it's fitted again gives way" {
  history = overflowing_on_a_refit()
  expect choose(history, pairs, baseline_of(history, pairs), []) == (Model.level, 0.0)

  found = best_forecast(history, pairs, baseline_of(history, pairs))
  expect found.model is :last_season and found.units == [huge; 3]
}

test "the next best model takes the place of one that overflowed" {
  history = noisy(day => 20.0 + F64(day))
  expect choose(history, weeks, baseline_of(history, weeks), []).0 is :trend
  expect choose(history, weeks, baseline_of(history, weeks), [:trend]).0 is :trend_season
}

const elevens = List.filled_by(70, day => some(F64(10 + day % 11)))
const usual_answer = "trend 3.3510: 14.7911 14.7920 14.7930"

test "a product with no model from last night gets the winner" {
  expect summary(elevens) == usual_answer
  expect made(elevens, three_days, none, each(0, 10, 100)) == made(elevens, three_days)
}

test "last night's model is kept just when its error is within the allowance" {
  expect describe(made(elevens, three_days, :season, 23))
    == "season 4.0975: 15.1819 14.8692 14.5469"
  expect describe(made(elevens, three_days, :season, 22)) == usual_answer
}

test "last season can be kept too" {
  expect describe(made(elevens, three_days, :last_season, 28))
    == "last_season 4.2720: 18.0000 19.0000 20.0000"
  expect describe(made(elevens, three_days, :last_season, 27)) == usual_answer
}

test "a model that isn't tried tonight isn't kept" {
  expect describe(made(elevens, three_days, :intermittent, 100)) == usual_answer
  daily = Plan { ..three_days, season: 1 }
  expect made(elevens, daily, each(Model.season, :trend_season), 100) == made(elevens, daily)
}

test "a rare item keeps the intermittent model" {
  history = List.filled_by(70, day => some(if day % 4 == 0 { 6.0 } else { 0.0 }))
  expect describe(made(history, three_days, :intermittent, 1))
    == "intermittent 2.5990: 1.5418 1.5418 1.5418"
  expect describe(made(history, three_days, :intermittent, 0))
    == "level 2.5981: 1.5117 1.5117 1.5117"
}

// Sells 5 on every tenth day of 70, from day `first` on.
fn every_tenth_day(first: Int) -> List<F64?> {
  List.filled_by(70, day => some(if day % 10 == first { 5.0 } else { 0.0 }))
}

test "a model that forecasts nothing isn't kept when the winner forecasts something" {
  expect describe(made(every_tenth_day(2), three_days, :last_season, 10))
    == "level 1.5465: 0.5233 0.5233 0.5233"
}

test "a model whose only sale is on a coming day past the horizon is kept" {
  expect describe(made(every_tenth_day(9), three_days, :last_season, 100))
    == "last_season 2.5000: 0.0000 0.0000 0.0000"
}

test "a model that forecasts nothing is kept when the winner does too" {
  history = ending_in_a_large_return()
  (winner, kept) = (made(history, four_weeks), made(history, four_weeks, :level, 100))
  expect winner.model is :trend and winner.units == [0.0; 28]
  expect kept.model is :level and kept.units == [0.0; 28]
}

test "a model that only ties with last season isn't kept" {
  history = List.filled(70, some(each(0.0, 0.1, 7.0)))
  expect made(history, three_days, each(Model.all), each(0, 100)).model is :last_season
}

test "a model that's within the allowance isn't kept if last season did better" {
  history = List.filled_by(70, day => some(F64(10 + day % 11 + 2 * (day % 7))))
  (winner, level) = (made(history, three_days), withheld_error(:level, history, three_days))
  expect winner.model is not :last_season
  expect withheld_error(:last_season, history, three_days) < level < 2.0 * winner.typical_error
  expect made(history, three_days, :level, 100) == winner
}

test "an allowance of 0 keeps a model that's behind only by rounding" {
  // A trend is all but gone after sales have been settled for so long.
  history = settled_long_ago(0.2, 0.2)
  (winner, kept) = (made(history, three_days), made(history, three_days, :trend, 0))
  expect winner.model is :level and kept.model is :trend
  expect kept.typical_error > winner.typical_error
}

// Like the other tests of overflow, this goes in below the check for usable figures.
test "a model that overflows when it's fitted again isn't kept" {
  history = overflowing_on_a_refit()
  expect withheld_error(:level, history, pairs) == 0.0

  last_night = LastNight { model: :level, allowance: 100 }
  expect kept_forecast(
    history,
    pairs,
    baseline_of(history, pairs),
    last_night,
    best_forecast(history, pairs, baseline_of(history, pairs)),
  ) is none
}

test "a kept model costs no more than the allowance" (
  days: List<i8?>,
  season: Few,
  withheld: Few,
  allowance: Percent,
) {
  history = List.filled(9, some(1.0)) + figures_of(days)
  (plan, model) = (Plan { season, withheld, horizon: 4 }, each(Model.all))
  (winner, found) = (made(history, plan), made(history, plan, model, allowance))
  expect found == winner or found.model == model
  expect some(found.units) == models.predict(found.model, history, season, 4)
  expect found.typical_error == withheld_error(found.model, history, plan)
  expect found.model is :last_season
    or found.typical_error < withheld_error(:last_season, history, plan)

  // The margin is a trillionth of the largest figure, which is at most 128. The rest is rounding.
  expect 100.0 * (found.typical_error - 129e-12) <= F64(100 + allowance) * winner.typical_error
}

// This looks only at the sales and the forecast that's written, whichever model gives it.
test "an item that sells every day gets at least half of that, however far it dropped" (seed: u32) {
  var rng = random.new(seed)
  (days, days_since, times) = (100 + rng.below(100), 21 + rng.below(30), 2 + rng.below(30))
  week = List.filled_by(7, _ => F64(10 + rng.below(10)))
  history = List.filled_by(days, day => {
    some(week[day % 7] * if day < days - days_since { F64(times) } else { 1.0 })
  })

  found = made(history, four_weeks, Model.all.get(rng.below(7)), rng.below(101))
  expect found.units.sum() >= 4.0 * week.sum() / 2.0
}

test "keeping a model never takes a rare seller from something to nothing" (seed: u32) {
  var rng = random.new(seed)
  one_in = 5 + rng.below(30)
  history = List.filled_by(70, _ => {
    some(if rng.below(one_in) == 0 { F64(rng.below(8) - 2) } else { 0.0 })
  })

  found = made(history, four_weeks, each(Model.all), rng.below(101))
  expect found.units.sum() > 0.0 or made(history, four_weeks).units.sum() == 0.0
}

// The claims about the coming days are of a fit of their own, which this ties to what's written.
test "the horizon changes neither the model nor any day of its forecast" (
  days: List<i8?>,
  season: Few,
  withheld: Few,
  allowance: Percent,
) {
  history = List.filled(9, some(1.0)) + figures_of(days)
  (model, horizon) = (each(Model.all), each(1, 2, 3))
  long = made(history, Plan { season, withheld, horizon: 9 }, model, allowance)
  expect made(history, Plan { season, withheld, horizon }, model, allowance)
    == Forecast { ..long, units: long.units[..horizon] }
}
