// The rules that choose tonight's winner.

part of row

// The winner is fitted again with the withheld days, since they're the most recent. If it's then
// passed over, the next best model takes its place, so that one row can't fail the night.
inline fn best_forecast(history: [F64?], plan: Plan) -> Forecast {
  require has_enough_history(history, plan)

  var passed_over = List<Model>()
  loop {
    invariant every model in passed_over { not survives_refit(model, history, plan) }
    invariant passed_over.size <= Model.all.count(model => passed_over.has(model))
    decreases Model.all.size - passed_over.size

    (model, typical_error) = choose(history, plan, passed_over)
    if refit(model, history, plan) is some(units) {
      return Forecast { model, typical_error, units }
    }

    if model is :last_season { panic("last season can't overflow on usable figures") }
    passed_over.push(model)
  }
}

// Returns the model with the least error on the withheld days, and that error. A tie goes to
// repeating last season, and otherwise to the model that's listed first.
fn choose(history: [F64?], plan: Plan, passed_over: [Model]) -> (Model, F64) {
  require has_enough_history(history, plan)

  claim identical(result.1, withheld_error(result.0, history, plan))
  claim if demand.is_in_range(history) { result.1 >= 0.0 and result.1.is_finite() }
  claim result.0 is :last_season
    or is_tried_spec(result.0, history, plan.season)
      and not passed_over.has(result.0)
      and result.1 + rounding_margin(history) < withheld_error(:last_season, history, plan)
  claim every model: Model {
    if is_tried_spec(model, history, plan.season) and not passed_over.has(model) {
      error = withheld_error(model, history, plan)
      not (error + rounding_margin(history) < result.1)
        and (Int(model) >= Int(result.0) or error != result.1)
    }
  }

  margin = rounding_margin(history)
  var best = Model.last_season, least = withheld_error(:last_season, history, plan)
  for at, model in Model.all {
    invariant identical(least, withheld_error(best, history, plan)) and Int(best) <= at
    invariant best is :last_season or least + margin < withheld_error(:last_season, history, plan)
    invariant every other: Model {
      if (Int(other) < at or other is :last_season)
          and is_tried_spec(other, history, plan.season)
          and not passed_over.has(other) {
        not (withheld_error(other, history, plan) + margin < least)
          and (Int(other) >= Int(best) or withheld_error(other, history, plan) != least)
      }
    }

    if passed_over.has(model) or not models.is_challenger(model, history, plan.season) { continue }
    error = withheld_error(model, history, plan)
    if error + margin < least { (best, least) = (model, error) }
  }

  (best, least)
}

// Two models can reach the same predictions by different sums, which round differently, by around
// 1e-16 of the largest figure in them. The margin is this share of that figure.
const margin_share = 1e-12

// Errors that are no further apart than this are tied.
fn rounding_margin(history: [F64?]) -> F64 {
  claim result >= 0.0
  claim every day in history {
    if day is some(units) { not (trillionth_of(units) > result) }
  }

  claim result == 0.0
    or any day in history { day is some(units) and trillionth_of(units) == result }

  var margin = 0.0
  for day in history {
    if day is some(units) and margin_share * units.abs() > margin {
      margin = margin_share * units.abs()
    }
  }

  margin
}

// Fits the model to the whole row, and returns its forecast, or none if it's passed over.
fn refit(model: Model, history: [F64?], plan: Plan) -> List<F64>? {
  require has_enough_history(history, plan)

  claim (result is not none) == survives_refit(model, history, plan)
  claim result is none
    or identical(result, models.predict(model, history, plan.season, plan.horizon))

  if model is :trend | :trend_season and not gives_half(model, history, plan) { return none }
  models.predict(model, history, plan.season, plan.horizon)
}

// A trend takes a drop in sales for a slide, and carries it on to nothing. The withheld days can't
// show that, since the fit that they judge may not have seen the drop.
fn gives_half(model: Model, history: [F64?], plan: Plan) -> Bool {
  require has_enough_history(history, plan)

  claim result == gives_half_spec(model, history, plan)

  coming = coming_days(model, history, plan) else return false
  start = demand.start_of_last(history, plan.withheld)
  proof demand.known_splits(history, start)
  coming.sum() >= demand.total(history[start..]) / 2.0
    or (coming_days(:last_season, history, plan) is some(repeated)
      and coming.sum() >= repeated.sum() / 2.0)
}

// The coming days are as many as the withheld ones, so that the horizon doesn't affect the choice.
fn coming_days(model: Model, history: [F64?], plan: Plan) -> List<F64>? {
  models.predict(model, history, plan.season, plan.withheld)
}
