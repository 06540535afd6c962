// Forecasts one product. This file flags a row that can't be forecast, and says what's promised of
// one that can. The work is in its parts:
// - row_scoring.stet works out a model's error on the withheld days.
// - row_choice.stet has the rules that choose tonight's winner.
// - row_keeping.stet has the rules that keep last night's model in its place.
// - row_spec.stet states the rules of those two again, for the claims.

import ./demand
import ./models { Model }
import ./overflow

part row_choice, row_keeping, row_scoring, row_spec

pub type Days = Int where 1 <= it <= 1 << 56

pub data Plan { season: Days, withheld: Days, horizon: Days }

pub data Forecast { model: Model, typical_error: F64, units: List<F64> }

pub type Outcome = too_little_history | bad_sales | made(Forecast)

// Returns tonight's winner's forecast, or that of last night's model if it's nearly as good.
pub fn forecast(history: [F64?], plan: Plan, last_night: LastNight) -> Outcome {
  spec is_short = history.count(day => day is not none) < plan.withheld + 2 * plan.season
  spec has_bad_figure = any day in history { day is some(sold) and not (sold.abs() <= 1e100) }
  spec winner = best_forecast(history, plan, baseline_of(history, plan))

  claim never panics
  claim terminates
  claim (result is :too_little_history) == is_short
  claim (result is :bad_sales) == (not is_short and has_bad_figure)
  claim if result is :made(made) {
    made.units.size == plan.horizon
      and every units in made.units { units >= 0.0 and units.is_finite() }
  }

  claim if result is :made(made) { made.typical_error >= 0.0 and made.typical_error.is_finite() }

  // A model that doesn't fit the case is never named.
  claim if result is :made(made) { is_tried_spec(made.model, history, plan.season) }

  // A trend never leaves an item that's still selling with next to nothing.
  claim if result is :made(made) and made.model is :trend | :trend_season {
    gives_half_spec(made.model, history, plan)
  }

  // The forecast and the error are those of the model that's named.
  claim if result is :made(made) {
    identical(some(made.units), models.predict(made.model, history, plan.season, plan.horizon))
      and identical(made.typical_error, withheld_error(made.model, history, plan))
  }

  // Last season is only set aside for a model that did better, and not just by rounding.
  claim if result is :made(made) and made.model != :last_season {
    made.typical_error < withheld_error(:last_season, history, plan)
      and beats_spec(made.typical_error, withheld_error(:last_season, history, plan), history)
  }

  // Last night's model is kept just when it can be, and otherwise the answer is the winner's. The
  // claims of `best_forecast` say what makes that the winner.
  claim if result is :made(made) and last_night.model is none { identical(made, winner) }
  claim if result is :made(made) and last_night.model is some(model) {
    if can_be_kept(model, history, plan, winner, last_night.allowance) {
      made.model == model
    } else {
      identical(made, winner)
    }
  }

  // Keeping a model never costs more than the allowance.
  claim if result is :made(made) {
    is_within_spec(made.typical_error, winner, last_night.allowance, history)
  }

  // Nor does it give nothing for the coming days when the winner would give something.
  claim if result is :made(made) {
    not gives_nothing_spec(made.model, history, plan)
      or gives_nothing_spec(winner.model, history, plan)
  }

  if not has_enough_history(history, plan) { return :too_little_history }
  if not demand.is_usable(history) { return :bad_sales }

  baseline = baseline_of(history, plan)
  best = best_forecast(history, plan, baseline)
  proof allowance_only_adds(best.typical_error, last_night.allowance, baseline.margin)
  :made(kept_forecast(history, plan, baseline, last_night, best) else best)
}

// It takes two seasons to tell a seasonal pattern from chance.
fn has_enough_history(history: [F64?], plan: Plan) -> Bool {
  demand.known_days(history) >= plan.withheld + 2 * plan.season
}
