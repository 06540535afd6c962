// Scores a model on the withheld days.

part of row

// Fits the model without the withheld days, and returns its root mean square error on them. The
// mean absolute error would reward a forecast of zero for anything that sells on under half of
// days. A model that overflows gets an infinite error, so it never wins.
pub fn withheld_error(model: Model, history: [F64?], plan: Plan) -> F64 {
  require has_enough_history(history, plan)

  // There's a first withheld day, and the model is given only the days before it.
  claim any first in 0..history.size { demand.begins_last(history, plan.withheld, first) }
  claim every first in 0..history.size {
    if demand.begins_last(history, plan.withheld, first) {
      expected = models.predict(model, history[..first], plan.season, history.size - first)
      identical(result, error_of(history[first..], expected))
    }
  }

  claim result >= 0.0 or result.is_nan()
  claim if model is :last_season and demand.is_in_range(history) { result.is_finite() }

  start = demand.start_of_last(history, plan.withheld)
  withheld = history[start..]
  prove demand.known(history[..start]).size >= 1
  prove if demand.is_in_range(history) { demand.is_in_range(history[..start]) }
  predicted =
    models.predict(model, history[..start], plan.season, withheld.size) else return F64.infinity()
  spec is_bounded = demand.is_in_range(history)
    and every expected in predicted { expected <= demand.max_total }
  prove if model is :last_season and demand.is_in_range(history) { is_bounded }

  var squares = 0.0
  for day, actual in withheld {
    invariant identical(squares, demand.total_of(squared_misses(withheld[..day], predicted)))
    invariant squares >= 0.0 or squares.is_nan()
    invariant if is_bounded { squares <= max_squares }

    units = actual else continue
    prove if is_bounded { squares + (units - predicted[day]).powi(2) <= max_squares } by {
      squares_are_bounded(squares, units, predicted[day])
    }

    squares += (units - predicted[day]).powi(2)
  }

  (squares / F64(plan.withheld)).sqrt()
}

spec fn error_of(actual: [F64?], predicted: List<F64>?) -> F64 {
  days = predicted else return F64.infinity()
  demand.mean_of(squared_misses(actual, days)).sqrt()
}

// Has an item for each known day, which is set against that same day's prediction.
spec fn squared_misses(actual: [F64?], predicted: [F64]) -> [F64] {
  require actual.size <= predicted.size

  claim result.size == actual.count(day => day is not none)

  last = actual.last() else return []
  at = actual.size - 1
  before = squared_misses(actual[..at], predicted)
  units = last else return before
  before + [(units - predicted[at]) * (units - predicted[at])]
}

// If `b` is `a` with other figures on the withheld days, it's scored against the predictions that
// were made for `a`. So no model can see the answers.
pub proof fn withheld_figures_are_unseen(
  model: Model,
  a: [F64?],
  b: [F64?],
  plan: Plan,
  first: Size,
) {
  require a.size == b.size, has_enough_history(b, plan)
  require demand.begins_last(a, plan.withheld, first), identical(a[..first], b[..first])
  require every day in first..a.size { (a[day] is none) == (b[day] is none) }

  claim if withheld_error(model, b, plan) returns error {
    predicted = models.predict(model, a[..first], plan.season, a.size - first)
    identical(error, error_of(b[first..], predicted))
  }

  prove demand.begins_last(b, plan.withheld, first)
}

// Adding one of last season's squared misses to a float of this size changes nothing.
const max_squares = 1e260

proof fn squares_are_bounded(squares: F64, units: F64, predicted: F64) {
  require 0.0 <= squares <= max_squares
  require units.abs() <= demand.max_units, 0.0 <= predicted <= demand.max_total

  claim squares + (units - predicted).powi(2) <= max_squares

  miss = units - predicted
  prove -demand.max_units - demand.max_total <= -demand.max_units - predicted <= miss <= units
  overflow.square_is_bounded(miss, demand.max_total)
  overflow.sum_is_bounded(squares, miss * miss, max_squares, demand.max_total * demand.max_total)
}
