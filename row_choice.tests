import random
import ./helpers { after_high_season, figures_of, noisy }

// ---- The least error wins ----

const weekend = [0.0, 0.0, 0.0, 0.0, 10.0, 40.0, 30.0]

test "each shape of sales gets the model that's made for it" {
  expect made(noisy(day => 20.0 + F64(day)), weeks).model is :trend
  expect made(noisy(day => 20.0 + F64(day) + weekend[day % 7]), weeks).model is :trend_season

  // Without a trend the two seasonal models nearly tie, and the noise decides between them.
  expect made(noisy(day => 20.0 + weekend[day % 7]), weeks).model is :season | :trend_season
}

test "a level wins where last season was a fluke" {
  found = made([5.0, 5.0, 4.0, 6.0, 6.0, 4.0, 5.0, 5.0], pairs)
  expect found.model is :level
  expect found.typical_error < 0.01
}

test "an item that now sells in larger lots, and as rarely, gets the intermittent model" {
  history = List.filled_by(210, day => {
    some(if day % 4 != 0 { 0.0 } else if day < 100 { 2.0 } else { 20.0 })
  })

  found = made(history, weeks)
  expect found.model is :intermittent
  expect found.units.all(units => 4.5 < units < 5.5)
}

fn trend_is_under_both_halves(history: [F64?], plan: Plan) -> Bool {
  trend = models.predict(:trend, history, plan.season, plan.withheld) else return false
  repeated = models.predict(:last_season, history, plan.season, plan.withheld) else return false
  sold = history.filter_map(day => day).last_items(plan.withheld).sum()
  2.0 * trend.sum() < min(sold, repeated.sum())
}

test "the winner is the best of the models" (days: List<i8?>, season: Few, withheld: Few) {
  // If the steady days come last, last season is perfect on them and no other model can win.
  (drawn, steady) = (figures_of(days), List.filled(9, some(1.0)))
  history = each(steady + drawn, drawn + steady)
  plan = Plan { season, withheld, horizon: 4 }
  found = made(history, plan)
  baseline = withheld_error(:last_season, history, plan)
  expect if found.model is :last_season {
    found.typical_error == baseline
  } else {
    found.typical_error < baseline
  }

  // A rival can lead by a trillionth of the largest figure, which is at most 128.
  rival = each(Model.level, :trend)
  expect found.typical_error <= withheld_error(rival, history, plan) + 128e-12
    or (rival is :trend and trend_is_under_both_halves(history, plan))
  expect history.has(some(0.0)) or found.model is not :intermittent
  expect season > 1 or found.model is not :season | :trend_season
}

// ---- Ties, and the margin for rounding ----

test "a tie goes to repeating last season" {
  units = each(0.0, 7.0)
  found = made(List.filled(60, some(units)), weeks)
  expect found == Forecast { model: :last_season, typical_error: 0.0, units: [units; 14] }
}

test "a standing order that has doubled is repeated, since the seasonal models only tie" {
  history = List.filled_by(70, day => {
    some(if day % 7 != 0 { 0.0 } else if day < 42 { 1.0 } else { 2.0 })
  })

  found = made(history, weeks)
  expect found.model is :last_season
  expect found.units[..7] == [2.0, 0.0, 0.0, 0.0, 0.0, 0.0, 0.0]
}

// These two build their ties from the sales, and don't look at the errors, which are rounded.
test "no seasonal model beats a season that repeated exactly" (pattern: [i8; 7], later: [i8; 7]) {
  (unit, seasons) = (each(1.0, 0.1, 1e-9, 1e9), each(2, 6, 100))
  figures = List.filled_by(7 * seasons, day => pattern[day % 7]) + later
  history = figures.map(units => some(unit * F64(units)))
  expect made(history, Plan { ..weeks, withheld: 7 }).model is not :season | :trend_season
}

test "no trend beats the level of sales that settled long ago" (settled: u8, later: u8) {
  history = settled_long_ago(0.1 * F64(settled), 0.1 * F64(later))
  expect made(history, weeks).model is not :trend
}

// ---- A trend that gives too little is passed over ----

test "four weeks after its sales drop, an item gets its level, whatever the horizon" {
  horizon = each(1, 28)
  found = made(after_high_season(122), Plan { ..weeks, horizon })
  expect describe(found) == "level 89.7516:" + " 7.9045".repeat(horizon)
}

test "an item gets about what it sells on each night, three to four weeks after a drop" {
  expect 140.0 <= made(after_high_season(each(114..=123)), four_weeks).units.sum() <= 560.0
}

test "a trend that's sliding to nothing neither wins nor is kept" {
  found = made(
    ramp(109, -1, 100),
    three_days,
    each(none, some(Model.trend), some(Model.trend_season)),
    100,
  )
  expect describe(found) == "level 16.6953: 10.1111 10.1111 10.1111"
}

// This looks only at the sales and the forecast that's written, whichever model gives it.
test "an item that sells every day gets at least half of that, however far it dropped" (seed: u32) {
  var rng = random.new(seed)
  (days, days_since, times) = (100 + rng.below(100), 21 + rng.below(30), 2 + rng.below(30))
  week = List.filled_by(7, _ => F64(10 + rng.below(10)))
  history = List.filled_by(days, day => {
    some(week[day % 7] * if day < days - days_since { F64(times) } else { 1.0 })
  })

  found = made(history, four_weeks, Model.all.get(rng.below(7)), rng.below(101))
  expect found.units.sum() >= 4.0 * week.sum() / 2.0
}

// ---- A model that overflows is passed over ----

// No short row of usable figures overflows, so these two tests go in below the check for those.
test "a model that overflows before the withheld days loses" {
  history = List.filled(6, some(1e308))
  expect withheld_error(:level, history, pairs) == F64.infinity()
  expect best_forecast(history, pairs, baseline_of(history, pairs))
    == Forecast { model: :last_season, typical_error: 0.0, units: [1e308; 3] }
}

test "a winner that overflows when it's fitted again gives way" {
  history = overflowing_on_a_refit()
  expect choose(history, pairs, baseline_of(history, pairs), []) == (Model.level, 0.0)

  found = best_forecast(history, pairs, baseline_of(history, pairs))
  expect found.model is :last_season and found.units == [huge; 3]
}

test "the next best model takes the place of one that overflowed" {
  history = noisy(day => 20.0 + F64(day))
  expect choose(history, weeks, baseline_of(history, weeks), []).0 is :trend
  expect choose(history, weeks, baseline_of(history, weeks), [:trend]).0 is :trend_season
}
