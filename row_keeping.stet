// Stays with last night's model until another is clearly better, so that orders don't jump about.

part of row

pub type Percent = Int where 0 <= it <= 100

// The allowance is how far the model's error may be above tonight's winner's, if it's to be kept.
pub data LastNight { model: Model?, allowance: Percent }

// Is `forecast`, except that last night's model takes the winner's place if it's nearly as good.
pub fn forecast_keeping(history: [F64?], plan: Plan, last_night: LastNight) -> Outcome {
  spec usual = forecast(history, plan)

  claim never panics
  claim terminates
  claim (result is :too_little_history) == (usual is :too_little_history)
  claim (result is :bad_sales) == (usual is :bad_sales)
  claim if last_night.model is none { identical(result, usual) }

  // The model is kept just when it can_be_kept, and otherwise the answer is the winner's.
  claim if result is :made(made) and usual is :made(winner) {
    if last_night.model is some(model)
        and can_be_kept(model, history, plan, winner, last_night.allowance) {
      made.model == model
    } else {
      identical(made, winner)
    }
  }

  // The forecast and the error are those of the model that's named.
  claim if result is :made(made) {
    identical(some(made.units), models.predict(made.model, history, plan.season, plan.horizon))
      and identical(made.typical_error, withheld_error(made.model, history, plan))
  }

  claim if result is :made(made) { made.typical_error >= 0.0 and made.typical_error.is_finite() }

  // Keeping a model never costs more than the allowance, or does worse than repeating last season.
  claim if result is :made(made) and usual is :made(winner) {
    is_within(made.typical_error, winner, last_night.allowance, history)
  }

  claim if result is :made(made) and made.model != :last_season {
    made.typical_error < withheld_error(:last_season, history, plan)
      and beats(made.typical_error, withheld_error(:last_season, history, plan), history)
  }

  // Nor does it leave an item that's still selling with next to nothing.
  claim if result is :made(made) and made.model is :trend | :trend_season {
    gives_half_spec(made.model, history, plan)
  }

  // It never gives nothing for the coming days when the winner would give something.
  claim if result is :made(made) and usual is :made(winner) {
    not gives_nothing_spec(made.model, history, plan)
      or gives_nothing_spec(winner.model, history, plan)
  }

  outcome = forecast(history, plan)
  prove if outcome is :made(best) {
    is_within(best.typical_error, best, last_night.allowance, history)
  } by {
    if outcome is :made(best) {
      allowance_only_adds(best.typical_error, last_night.allowance, rounding_margin(history))
    }
  }

  if outcome is :made(winner) and kept_forecast(history, plan, last_night, winner) is some(kept) {
    return :made(kept)
  }

  outcome
}

// Returns last night's model's forecast, or none if the winner stands.
fn kept_forecast(
  history: [F64?],
  plan: Plan,
  last_night: LastNight,
  winner: Forecast,
) -> Forecast? {
  require has_enough_history(history, plan)

  claim if demand.is_in_range(history) {
    (result is not none)
      == (last_night.model is some(model)
        and model != winner.model
        and can_be_kept(model, history, plan, winner, last_night.allowance))
  }

  claim if result is some(kept) {
    last_night.model == kept.model
      and identical(
        some(kept.units),
        models.predict(kept.model, history, plan.season, plan.horizon),
      )
      and identical(kept.typical_error, withheld_error(kept.model, history, plan))
  }

  claim if demand.is_in_range(history) and result is some(kept) {
    kept.typical_error >= 0.0
      and kept.typical_error.is_finite()
      and (kept.model is :last_season
        or kept.typical_error < withheld_error(:last_season, history, plan))
  }

  model = try last_night.model
  if model == winner.model { return none }
  if model != :last_season and not models.is_challenger(model, history, plan.season) { return none }

  (error, margin) = (withheld_error(model, history, plan), rounding_margin(history))
  allowed = winner.typical_error * (1.0 + F64(last_night.allowance) / 100.0) + margin
  if not (error <= allowed) { return none }

  prove if demand.is_in_range(history) {
    baseline = withheld_error(:last_season, history, plan)
    beats(error, baseline, history) == (error + margin < baseline)
      and (not (error + margin < baseline) or error < baseline)
  } by {
    margin_decides(error, withheld_error(:last_season, history, plan), history)
  }

  // No allowance excuses a model from beating last season.
  if model != :last_season and not (error + margin < withheld_error(:last_season, history, plan)) {
    return none
  }

  // An item that's forecast at zero is never ordered, which the errors don't allow for.
  if gives_nothing(model, history, plan) and not gives_nothing(winner.model, history, plan) {
    return none
  }

  units = try refit(model, history, plan)
  Forecast { model, typical_error: error, units }
}

fn gives_nothing(model: Model, history: [F64?], plan: Plan) -> Bool {
  claim result == gives_nothing_spec(model, history, plan)

  coming_days(model, history, plan) is some(coming) and coming.all(units => units == 0.0)
}
