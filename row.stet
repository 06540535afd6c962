// Forecasts one product.

import ./demand
import ./models { Model }

pub type Days = Int where 1 <= it <= 1 << 56

pub data Plan { season: Days, withheld: Days, horizon: Days }

pub data Forecast { model: Model, typical_error: F64, units: List<F64> }

pub type Outcome = too_little_history | bad_sales | made(Forecast)

pub fn forecast(history: [F64?], plan: Plan) -> Outcome {
  if not has_enough_history(history, plan) { return :too_little_history }
  if not demand.is_usable(history) { return :bad_sales }

  // The winner is fitted again with the withheld days, since they're the most recent.
  (model, typical_error) = choose(history, plan)
  units = models.predict(model, history, plan.season, plan.horizon)
  :made(Forecast { model, typical_error, units })
}

// Returns the model with the least error on the withheld days, and that error. A tie goes to
// repeating last season, and otherwise to the model that's listed first.
fn choose(history: [F64?], plan: Plan) -> (Model, F64) {
  require has_enough_history(history, plan)

  var best = Model.last_season, least = withheld_error(:last_season, history, plan)
  for model in Model.all {
    if not models.is_challenger(model, history, plan.season) { continue }
    error = withheld_error(model, history, plan)
    if error < least { (best, least) = (model, error) }
  }

  (best, least)
}

// It takes two seasons to tell a seasonal pattern from chance.
fn has_enough_history(history: [F64?], plan: Plan) -> Bool {
  demand.known_days(history) >= plan.withheld + 2 * plan.season
}

// Fits the model without the withheld days, and returns its root mean square error on them. The
// mean absolute error would reward a forecast of zero for anything that sells on under half of
// days.
pub fn withheld_error(model: Model, history: [F64?], plan: Plan) -> F64 {
  require has_enough_history(history, plan)

  start = demand.start_of_last(history, plan.withheld)
  withheld = history[start..]
  predicted = models.predict(model, history[..start], plan.season, withheld.size)
  var squares = 0.0
  for day, actual in withheld {
    if actual is some(units) { squares += (units - predicted[day]).powi(2) }
  }

  (squares / F64(plan.withheld)).sqrt()
}
