// Forecasts one product.

import ./demand
import ./models { Model }
import ./overflow

part row_keeping

pub type Days = Int where 1 <= it <= 1 << 56

pub data Plan { season: Days, withheld: Days, horizon: Days }

pub data Forecast { model: Model, typical_error: F64, units: List<F64> }

pub type Outcome = too_little_history | bad_sales | made(Forecast)

pub fn forecast(history: [F64?], plan: Plan) -> Outcome {
  spec is_short = history.count(day => day is not none) < plan.withheld + 2 * plan.season
  spec has_bad_figure = any day in history { day is some(sold) and not (sold.abs() <= 1e100) }

  claim never panics
  claim terminates
  claim (result is :too_little_history) == is_short
  claim (result is :bad_sales) == (not is_short and has_bad_figure)
  claim if result is :made(made) {
    made.units.size == plan.horizon
      and every units in made.units { units >= 0.0 and units.is_finite() }
  }

  claim if result is :made(made) { made.typical_error >= 0.0 and made.typical_error.is_finite() }

  // A trend never leaves an item that's still selling with next to nothing.
  claim if result is :made(made) and made.model is :trend | :trend_season {
    gives_half(made.model, history, plan)
  }

  // The forecast and the error are those of the model that's named.
  claim if result is :made(made) {
    identical(some(made.units), models.predict(made.model, history, plan.season, plan.horizon))
      and identical(made.typical_error, withheld_error(made.model, history, plan))
  }

  // Last season is only set aside for a model that did better, and not just by rounding. No model
  // did better still.
  claim if result is :made(made) and made.model != :last_season {
    made.typical_error < withheld_error(:last_season, history, plan)
      and beats(made.typical_error, withheld_error(:last_season, history, plan), history)
  }

  claim if result is :made(made) {
    every model: Model {
      if is_tried(model, history, plan.season) and has_forecast(model, history, plan) {
        not beats(withheld_error(model, history, plan), made.typical_error, history)
      }
    }
  }

  // A model that doesn't fit the case is never named, and a tie goes to the one listed first.
  claim if result is :made(made) {
    is_tried(made.model, history, plan.season) and every model: Model {
      if is_tried(model, history, plan.season)
          and has_forecast(model, history, plan)
          and Int(model) < Int(made.model) {
        withheld_error(model, history, plan) != made.typical_error
      }
    }
  }

  if not has_enough_history(history, plan) { return :too_little_history }
  if not demand.is_usable(history) { return :bad_sales }

  best = best_forecast(history, plan)
  proof margin_decides(best.typical_error, withheld_error(:last_season, history, plan), history)
  prove every model: Model {
    error = withheld_error(model, history, plan)
    beats(error, best.typical_error, history)
      == (error + rounding_margin(history) < best.typical_error)
  } by {
    margin_decides(withheld_error(model, history, plan), best.typical_error, history)
  }

  :made(best)
}

// The winner is fitted again with the withheld days, since they're the most recent. If it's then
// passed over, the next best model takes its place, so that one row can't fail the night.
inline fn best_forecast(history: [F64?], plan: Plan) -> Forecast {
  require has_enough_history(history, plan)

  var passed_over = List<Model>()
  loop {
    invariant every model in passed_over { not has_forecast(model, history, plan) }
    invariant passed_over.size <= Model.all.count(model => passed_over.has(model))
    decreases Model.all.size - passed_over.size

    (model, typical_error) = choose(history, plan, passed_over)
    if refit(model, history, plan) is some(units) {
      return Forecast { model, typical_error, units }
    }

    if model is :last_season { panic("last season can't overflow on usable figures") }
    passed_over.push(model)
  }
}

// Fits the model to the whole row, and returns its forecast, or none if it's passed over.
fn refit(model: Model, history: [F64?], plan: Plan) -> List<F64>? {
  require has_enough_history(history, plan)

  claim (result is not none) == has_forecast(model, history, plan)
  claim result is none
    or identical(result, models.predict(model, history, plan.season, plan.horizon))

  if model is :trend | :trend_season and not keeps_selling(model, history, plan) { return none }
  models.predict(model, history, plan.season, plan.horizon)
}

// A trend takes a drop in sales for a slide, and carries it on to nothing. The withheld days can't
// show that, since the fit that they judge may not have seen the drop.
fn keeps_selling(model: Model, history: [F64?], plan: Plan) -> Bool {
  require has_enough_history(history, plan)

  claim result == gives_half(model, history, plan)

  coming = coming_days(model, history, plan) else return false
  start = demand.start_of_last(history, plan.withheld)
  proof demand.known_splits(history, start)
  coming.sum() >= demand.total(history[start..]) / 2.0
    or (coming_days(:last_season, history, plan) is some(repeated)
      and coming.sum() >= repeated.sum() / 2.0)
}

// The coming days are as many as the withheld ones, so that the horizon doesn't affect the choice.
fn coming_days(model: Model, history: [F64?], plan: Plan) -> List<F64>? {
  models.predict(model, history, plan.season, plan.withheld)
}

// The claims give the margin's size for themselves, so that they'd catch a slip in `margin_share`.
spec fn trillionth_of(units: F64) -> F64 { 1e-12 * units.abs() }

// Says that `error` is less than `other` by more than a trillionth of each of the row's figures.
spec fn beats(error: F64, other: F64, history: [F64?]) -> Bool {
  every day in history {
    if day is some(units) { error + trillionth_of(units) < other }
  }
}

// Says that the model's forecast for the coming days is at least half of what the withheld days
// sold, or half of what repeating last season would give.
spec fn gives_half(model: Model, history: [F64?], plan: Plan) -> Bool {
  coming = models.predict(model, history, plan.season, plan.withheld) else return false
  sold = demand.total_of(demand.known(history).last_items(plan.withheld))
  coming.sum() >= sold / 2.0
    or (models.predict(:last_season, history, plan.season, plan.withheld) is some(repeated)
      and coming.sum() >= repeated.sum() / 2.0)
}

// Says that the model isn't passed over, for an overflow or for a trend that gives too little.
spec fn has_forecast(model: Model, history: [F64?], plan: Plan) -> Bool {
  models.predict(model, history, plan.season, plan.horizon) is not none
    and (model is not :trend | :trend_season or gives_half(model, history, plan))
}

// The models that a row is owed a try of, stated apart from `models.is_challenger`.
spec fn is_tried(model: Model, history: [F64?], season: Int) -> Bool {
  match model {
    :last_season | :level | :trend => true
    :season | :trend_season => season >= 2
    :intermittent => {
      without_a_sale = history.count(day => day is some(units) and units == 0.0)
      4 * without_a_sale >= history.count(day => day is not none)
    }
  }
}

// Returns the model with the least error on the withheld days, and that error. A tie goes to
// repeating last season, and otherwise to the model that's listed first.
fn choose(history: [F64?], plan: Plan, passed_over: [Model]) -> (Model, F64) {
  require has_enough_history(history, plan)

  claim identical(result.1, withheld_error(result.0, history, plan))
  claim if demand.is_in_range(history) { result.1 >= 0.0 and result.1.is_finite() }
  claim result.0 is :last_season
    or is_tried(result.0, history, plan.season)
      and not passed_over.has(result.0)
      and result.1 + rounding_margin(history) < withheld_error(:last_season, history, plan)
  claim every model: Model {
    if is_tried(model, history, plan.season) and not passed_over.has(model) {
      error = withheld_error(model, history, plan)
      not (error + rounding_margin(history) < result.1)
        and (Int(model) >= Int(result.0) or error != result.1)
    }
  }

  margin = rounding_margin(history)
  var best = Model.last_season, least = withheld_error(:last_season, history, plan)
  for at, model in Model.all {
    invariant identical(least, withheld_error(best, history, plan)) and Int(best) <= at
    invariant best is :last_season or least + margin < withheld_error(:last_season, history, plan)
    invariant every other: Model {
      if (Int(other) < at or other is :last_season)
          and is_tried(other, history, plan.season)
          and not passed_over.has(other) {
        not (withheld_error(other, history, plan) + margin < least)
          and (Int(other) >= Int(best) or withheld_error(other, history, plan) != least)
      }
    }

    if passed_over.has(model) or not models.is_challenger(model, history, plan.season) { continue }
    error = withheld_error(model, history, plan)
    if error + margin < least { (best, least) = (model, error) }
  }

  (best, least)
}

// Two models can reach the same predictions by different sums, which round differently, by around
// 1e-16 of the largest figure in them. The margin is this share of that figure.
const margin_share = 1e-12

// Errors that are no further apart than this are tied.
fn rounding_margin(history: [F64?]) -> F64 {
  claim result >= 0.0
  claim every day in history {
    if day is some(units) { not (trillionth_of(units) > result) }
  }

  claim result == 0.0
    or any day in history { day is some(units) and trillionth_of(units) == result }

  var margin = 0.0
  for day in history {
    if day is some(units) and margin_share * units.abs() > margin {
      margin = margin_share * units.abs()
    }
  }

  margin
}

proof fn margin_decides(error: F64, other: F64, history: [F64?]) {
  require demand.is_in_range(history), demand.known_days(history) >= 1

  claim beats(error, other, history) == (error + rounding_margin(history) < other)
  claim if beats(error, other, history) { error < other }
}

// It takes two seasons to tell a seasonal pattern from chance.
fn has_enough_history(history: [F64?], plan: Plan) -> Bool {
  demand.known_days(history) >= plan.withheld + 2 * plan.season
}

// Fits the model without the withheld days, and returns its root mean square error on them. The
// mean absolute error would reward a forecast of zero for anything that sells on under half of
// days. A model that overflows gets an infinite error, so it never wins.
pub fn withheld_error(model: Model, history: [F64?], plan: Plan) -> F64 {
  require has_enough_history(history, plan)

  // There's a first withheld day, and the model is given only the days before it.
  claim any first in 0..history.size { demand.begins_last(history, plan.withheld, first) }
  claim every first in 0..history.size {
    if demand.begins_last(history, plan.withheld, first) {
      expected = models.predict(model, history[..first], plan.season, history.size - first)
      identical(result, error_of(history[first..], expected))
    }
  }

  claim result >= 0.0 or result.is_nan()
  claim if model is :last_season and demand.is_in_range(history) { result.is_finite() }

  start = demand.start_of_last(history, plan.withheld)
  withheld = history[start..]
  prove demand.known(history[..start]).size >= 1
  prove if demand.is_in_range(history) { demand.is_in_range(history[..start]) }
  predicted =
    models.predict(model, history[..start], plan.season, withheld.size) else return F64.infinity()
  spec is_bounded = demand.is_in_range(history)
    and every expected in predicted { expected <= demand.max_total }
  prove if model is :last_season and demand.is_in_range(history) { is_bounded }

  var squares = 0.0
  for day, actual in withheld {
    invariant identical(squares, demand.total_of(squared_misses(withheld[..day], predicted)))
    invariant squares >= 0.0 or squares.is_nan()
    invariant if is_bounded { squares <= max_squares }

    units = actual else continue
    prove if is_bounded { squares + (units - predicted[day]).powi(2) <= max_squares } by {
      squares_are_bounded(squares, units, predicted[day])
    }

    squares += (units - predicted[day]).powi(2)
  }

  (squares / F64(plan.withheld)).sqrt()
}

spec fn error_of(actual: [F64?], predicted: List<F64>?) -> F64 {
  days = predicted else return F64.infinity()
  demand.mean_of(squared_misses(actual, days)).sqrt()
}

// Has an item for each known day, which is set against that same day's prediction.
spec fn squared_misses(actual: [F64?], predicted: [F64]) -> [F64] {
  require actual.size <= predicted.size

  claim result.size == actual.count(day => day is not none)

  last = actual.last() else return []
  at = actual.size - 1
  before = squared_misses(actual[..at], predicted)
  units = last else return before
  before + [(units - predicted[at]) * (units - predicted[at])]
}

// If `b` is `a` with other figures on the withheld days, it's scored against the predictions that
// were made for `a`. So no model can see the answers.
pub proof fn withheld_figures_are_unseen(
  model: Model,
  a: [F64?],
  b: [F64?],
  plan: Plan,
  first: Size,
) {
  require a.size == b.size, has_enough_history(b, plan)
  require demand.begins_last(a, plan.withheld, first), identical(a[..first], b[..first])
  require every day in first..a.size { (a[day] is none) == (b[day] is none) }

  claim if withheld_error(model, b, plan) returns error {
    predicted = models.predict(model, a[..first], plan.season, a.size - first)
    identical(error, error_of(b[first..], predicted))
  }

  prove demand.begins_last(b, plan.withheld, first)
}

// Adding one of last season's squared misses to a float of this size changes nothing.
const max_squares = 1e260

proof fn squares_are_bounded(squares: F64, units: F64, predicted: F64) {
  require 0.0 <= squares <= max_squares
  require units.abs() <= demand.max_units, 0.0 <= predicted <= demand.max_total

  claim squares + (units - predicted).powi(2) <= max_squares

  miss = units - predicted
  prove -demand.max_units - demand.max_total <= -demand.max_units - predicted <= miss <= units
  overflow.square_is_bounded(miss, demand.max_total)
  overflow.sum_is_bounded(squares, miss * miss, max_squares, demand.max_total * demand.max_total)
}
