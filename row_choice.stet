// The rules that choose tonight's winner.

part of row

// What a row's models are measured against. It's worked out once, for choosing and for keeping.
data Baseline { last_season_error: F64, margin: F64 }

// Returns the winner's forecast. It's fitted again with the withheld days, since they're the most
// recent. If it's then passed over, the next best model takes its place, so that one row can't fail
// the night.
fn best_forecast(history: [F64?], plan: Plan, baseline: Baseline) -> Forecast {
  require has_enough_history(history, plan)

  spec checked = is_checked(history, plan, baseline)

  claim terminates
  claim if checked { is_eligible(result.model, history, plan) }
  claim survives_refit(result.model, history, plan)
  claim if checked {
    result.typical_error >= 0.0 and result.typical_error.is_finite()
  }

  // The forecast and the error are those of the model that's named.
  claim identical(
    some(result.units),
    models.predict(result.model, history, plan.season, plan.horizon),
  )
  claim if checked {
    identical(result.typical_error, withheld_error(result.model, history, plan))
  }

  // No model did better, and a tie goes to the one listed first.
  claim every model: Model {
    if checked
        and is_tried_spec(model, history, plan.season)
        and survives_refit(model, history, plan) {
      error = withheld_error(model, history, plan)
      not beats_spec(error, result.typical_error, history)
        and (Int(model) >= Int(result.model) or error != result.typical_error)
    }
  }

  var passed_over = List<Model>()
  loop {
    invariant every model in passed_over { not survives_refit(model, history, plan) }
    invariant passed_over.size <= Model.all.count(model => passed_over.has(model))
    decreases Model.all.size - passed_over.size

    (model, typical_error) = choose(history, plan, baseline, passed_over)
    if refit(model, history, plan) is some(units) {
      return Forecast { model, typical_error, units }
    }

    if model is :last_season { panic("last season can't overflow on usable figures") }
    passed_over.push(model)
  }
}

// Returns the model with the least error on the withheld days, and that error. A tie goes to
// repeating last season, and otherwise to the model that's listed first.
fn choose(history: [F64?], plan: Plan, baseline: Baseline, passed_over: [Model]) -> (Model, F64) {
  require has_enough_history(history, plan)

  spec checked = is_checked(history, plan, baseline)

  claim result.0 is :last_season or not passed_over.has(result.0)
  claim if checked { is_eligible(result.0, history, plan) }
  claim if checked { identical(result.1, withheld_error(result.0, history, plan)) }
  claim if checked { result.1 >= 0.0 and result.1.is_finite() }
  claim every model: Model {
    if checked and is_tried_spec(model, history, plan.season) and not passed_over.has(model) {
      error = withheld_error(model, history, plan)
      not beats_spec(error, result.1, history)
        and (Int(model) >= Int(result.0) or error != result.1)
    }
  }

  var best = Model.last_season, least = baseline.last_season_error
  for at, model in Model.all {
    invariant Int(best) <= at
    invariant if checked { identical(least, withheld_error(best, history, plan)) }
    invariant best is :last_season or beats(least, baseline.last_season_error, baseline.margin)
    invariant every other: Model {
      if checked
          and (Int(other) < at or other is :last_season)
          and is_tried_spec(other, history, plan.season)
          and not passed_over.has(other) {
        not beats(withheld_error(other, history, plan), least, baseline.margin)
          and (Int(other) >= Int(best) or withheld_error(other, history, plan) != least)
      }
    }

    if passed_over.has(model) { continue }
    error = eligible_error(model, history, plan, baseline) else continue
    if beats(error, least, baseline.margin) { (best, least) = (model, error) }
  }

  (best, least)
}

// Returns the model's error, or none if the model may neither win nor be kept. It has to be tried
// for this row, and any model but last season has to beat last season.
fn eligible_error(model: Model, history: [F64?], plan: Plan, baseline: Baseline) -> F64? {
  require has_enough_history(history, plan)

  claim if is_checked(history, plan, baseline) {
    error = withheld_error(model, history, plan)
    identical(result, if is_eligible(model, history, plan) { some(error) } else { none })
  }

  if model is :last_season { return baseline.last_season_error }
  if not models.is_tried(model, history, plan.season) { return none }
  error = withheld_error(model, history, plan)
  if beats(error, baseline.last_season_error, baseline.margin) { error } else { none }
}

fn baseline_of(history: [F64?], plan: Plan) -> Baseline {
  require has_enough_history(history, plan)

  claim if demand.is_in_range(history) { is_checked(history, plan, result) }

  Baseline {
    last_season_error: withheld_error(:last_season, history, plan),
    margin: rounding_margin(history),
  }
}

fn beats(error: F64, other: F64, margin: F64) -> Bool { error + margin < other }

// Two models can reach the same predictions by different sums, which round differently, by around
// 1e-16 of the largest figure in them. The margin is this share of that figure.
const margin_share = 1e-12

// Errors that are no further apart than this are tied.
fn rounding_margin(history: [F64?]) -> F64 {
  claim result >= 0.0
  claim every day in history {
    if day is some(units) { not (trillionth_of(units) > result) }
  }

  claim result == 0.0
    or any day in history { day is some(units) and trillionth_of(units) == result }

  // So with this margin `beats` agrees with its twin, and only a smaller error can beat another.
  claim if demand.is_in_range(history) and demand.known_days(history) >= 1 {
    every error: F64 {
      every other: F64 {
        beats(error, other, result) == beats_spec(error, other, history)
          and (error < other or not beats(error, other, result))
      }
    }
  }

  var margin = 0.0
  for day in history {
    if day is some(units) and margin_share * units.abs() > margin {
      margin = margin_share * units.abs()
    }
  }

  margin
}

// Fits the model to the whole row, and returns its forecast, or none if it's passed over.
fn refit(model: Model, history: [F64?], plan: Plan) -> List<F64>? {
  require has_enough_history(history, plan)

  claim (result is not none) == survives_refit(model, history, plan)
  claim result is none
    or identical(result, models.predict(model, history, plan.season, plan.horizon))

  if model is :trend | :trend_season and not gives_half(model, history, plan) { return none }
  models.predict(model, history, plan.season, plan.horizon)
}

// A trend takes a drop in sales for a slide, and carries it on to nothing. The withheld days can't
// show that, since the fit that they judge may not have seen the drop.
fn gives_half(model: Model, history: [F64?], plan: Plan) -> Bool {
  require has_enough_history(history, plan)

  claim result == gives_half_spec(model, history, plan)

  coming = coming_days(model, history, plan) else return false
  start = demand.start_of_last(history, plan.withheld)
  proof demand.known_splits(history, start)
  coming.sum() >= demand.total(history[start..]) / 2.0
    or (coming_days(:last_season, history, plan) is some(repeated)
      and coming.sum() >= repeated.sum() / 2.0)
}

// The coming days are as many as the withheld ones, so that the horizon doesn't affect the choice.
fn coming_days(model: Model, history: [F64?], plan: Plan) -> List<F64>? {
  models.predict(model, history, plan.season, plan.withheld)
}
