// Stays with last night's model until another is clearly better, so that orders don't jump about.

part of row

pub type Percent = Int where 0 <= it <= 100

// The allowance is how far the model's error may be above tonight's winner's, if it's to be kept.
pub data LastNight { model: Model?, allowance: Percent }

// Returns last night's model's forecast, or none if the winner stands.
fn kept_forecast(
  history: [F64?],
  plan: Plan,
  baseline: Baseline,
  last_night: LastNight,
  winner: Forecast,
) -> Forecast? {
  require has_enough_history(history, plan)

  spec checked = is_checked(history, plan, baseline)

  claim if checked {
    (result is not none)
      == (last_night.model is some(model)
        and model != winner.model
        and can_be_kept(model, history, plan, winner, last_night.allowance))
  }

  claim if checked and result is some(kept) {
    last_night.model == kept.model
      and identical(
        some(kept.units),
        models.predict(kept.model, history, plan.season, plan.horizon),
      )
      and identical(kept.typical_error, withheld_error(kept.model, history, plan))
  }

  claim if checked and result is some(kept) {
    kept.typical_error >= 0.0
      and kept.typical_error.is_finite()
      and (kept.model is :last_season
        or kept.typical_error < withheld_error(:last_season, history, plan))
  }

  model = try last_night.model
  if model == winner.model { return none }

  // No allowance excuses a model from beating last season.
  error = try eligible_error(model, history, plan, baseline)
  if not is_within(error, winner, last_night.allowance, baseline.margin) { return none }

  // An item that's forecast at zero is never ordered, which the errors don't allow for.
  if gives_nothing(model, history, plan) and not gives_nothing(winner.model, history, plan) {
    return none
  }

  units = try refit(model, history, plan)
  Forecast { model, typical_error: error, units }
}

fn is_within(error: F64, winner: Forecast, allowance: Percent, margin: F64) -> Bool {
  error <= winner.typical_error * (1.0 + F64(allowance) / 100.0) + margin
}

fn gives_nothing(model: Model, history: [F64?], plan: Plan) -> Bool {
  claim result == gives_nothing_spec(model, history, plan)

  coming_days(model, history, plan) is some(coming) and coming.all(units => units == 0.0)
}
