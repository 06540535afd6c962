// Stays with last night's model until another is clearly better, so that orders don't jump about.

part of row

pub type Percent = Int where 0 <= it <= 100

// The allowance is how far the model's error may be above tonight's winner's, if it's to be kept.
pub data LastNight { model: Model?, allowance: Percent }

// Is `forecast`, except that last night's model takes the winner's place if it's nearly as good.
pub fn forecast_keeping(history: [F64?], plan: Plan, last_night: LastNight) -> Outcome {
  outcome = forecast(history, plan)
  if outcome is :made(winner) and kept_forecast(history, plan, last_night, winner) is some(kept) {
    return :made(kept)
  }

  outcome
}

// Returns last night's model's forecast, or none if the winner stands.
fn kept_forecast(
  history: [F64?],
  plan: Plan,
  last_night: LastNight,
  winner: Forecast,
) -> Forecast? {
  require has_enough_history(history, plan)

  model = try last_night.model
  if model == winner.model { return none }
  if model != :last_season and not models.is_challenger(model, history, plan.season) { return none }

  (error, margin) = (withheld_error(model, history, plan), rounding_margin(history))
  allowed = winner.typical_error * (1.0 + F64(last_night.allowance) / 100.0) + margin
  if not (error <= allowed) { return none }

  // No allowance excuses a model from beating last season.
  if model != :last_season and not (error + margin < withheld_error(:last_season, history, plan)) {
    return none
  }

  units = try models.predict(model, history, plan.season, plan.horizon)
  Forecast { model, typical_error: error, units }
}
