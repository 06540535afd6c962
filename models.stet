// The models that a row can be forecast by.

import ./demand
import ./models/intermittent
import ./models/last_season
import ./models/smoothing

pub type Model = last_season | level | trend | season | trend_season | intermittent

// Says whether to try the model on this row. One that doesn't fit the case could still win by
// chance, and its name would then mislead.
pub fn is_tried(model: Model, history: [F64?], season: Size) -> Bool {
  match model {
    :last_season | :level | :trend => true
    :season | :trend_season => season > 1
    :intermittent => intermittent.is_rare(history)
  }
}

// Fits `model` to the history, which needs a known day, and returns the days that follow it.
// Returns none if they overflow, as smoothing could if its weights were unstable over a very long
// history.
pub fn predict(model: Model, history: [F64?], season: Size, horizon: Size) -> List<F64>? {
  require season >= 1

  claim (result is not none)
    == every units in extrapolate(model, history, season, horizon) { units.is_finite() }
  claim if result is some(days) {
    days.size == horizon and every units in days { units >= 0.0 and units.is_finite() }
  }

  claim if result is some(days) {
    every ahead, units in extrapolate(model, history, season, horizon) {
      days[ahead] == max(units, 0.0)
    }
  }

  // There's always last season to fall back on.
  claim if model is :last_season
      and demand.is_in_range(history)
      and demand.known(history).size >= 1 {
    result is some(days) and every units in days { units <= demand.max_total }
  }

  unbounded = extrapolate(model, history, season, horizon)
  if not unbounded.all(units => units.is_finite()) { return none }

  // A falling trend or a run of returns can point below zero, where there's no demand.
  unbounded.map(units => if units > 0.0 { units } else { 0.0 })
}

fn extrapolate(model: Model, history: [F64?], season: Size, horizon: Size) -> List<F64> {
  require season >= 1

  claim result.size == horizon

  // Each name stands for its own model.
  claim match model {
    :last_season => every ahead, units in result {
      identical(units, last_season.repeated(history, season, history.size + ahead))
    }
    :level => smoothing.is_forecast(smoothing.level_family, history, season, result)
    :trend => smoothing.is_forecast(smoothing.trend_family, history, season, result)
    :season => smoothing.is_forecast(smoothing.season_family, history, season, result)
    :trend_season => smoothing.is_forecast(smoothing.trend_season_family, history, season, result)
    :intermittent => every units in result { intermittent.is_rate_of(demand.known(history), units) }
  }

  match model {
    :last_season => last_season.predict(history, season, horizon)
    :level => smoothing.predict(smoothing.level_family, history, season, horizon)
    :trend => smoothing.predict(smoothing.trend_family, history, season, horizon)
    :season => smoothing.predict(smoothing.season_family, history, season, horizon)
    :trend_season => smoothing.predict(smoothing.trend_season_family, history, season, horizon)
    :intermittent => intermittent.predict(history, horizon)
  }
}
