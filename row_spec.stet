// The rules for choosing and keeping a model as the claims state them, apart from the code, with
// the lemmas for their proofs. None of this is built.
//
// A name that ends in `_spec` is the twin of the code's function without that ending. The others
// that have a twin say when it returns a value, as `survives_refit` does for `refit`.

part of row

// The claims give the margin's size for themselves, so that they'd catch a slip in `margin_share`.
spec fn trillionth_of(units: F64) -> F64 { 1e-12 * units.abs() }

// Says that `error` is less than `other` by more than a trillionth of each of the row's figures.
spec fn beats_spec(error: F64, other: F64, history: [F64?]) -> Bool {
  every day in history {
    if day is some(units) { error + trillionth_of(units) < other }
  }
}

// Says that the model's forecast for the coming days is at least half of what the withheld days
// sold, or half of what repeating last season would give.
spec fn gives_half_spec(model: Model, history: [F64?], plan: Plan) -> Bool {
  coming = models.predict(model, history, plan.season, plan.withheld) else return false
  sold = demand.total_of(demand.known(history).last_items(plan.withheld))
  coming.sum() >= sold / 2.0
    or (models.predict(:last_season, history, plan.season, plan.withheld) is some(repeated)
      and coming.sum() >= repeated.sum() / 2.0)
}

// Says that the model isn't passed over, for an overflow or for a trend that gives too little.
spec fn survives_refit(model: Model, history: [F64?], plan: Plan) -> Bool {
  models.predict(model, history, plan.season, plan.horizon) is not none
    and (model is not :trend | :trend_season or gives_half_spec(model, history, plan))
}

// The models that a row is owed a try of. Its twin is `models.is_tried`.
spec fn is_tried_spec(model: Model, history: [F64?], season: Int) -> Bool {
  match model {
    :last_season | :level | :trend => true
    :season | :trend_season => season >= 2
    :intermittent => {
      without_a_sale = history.count(day => day is some(units) and units == 0.0)
      4 * without_a_sale >= history.count(day => day is not none)
    }
  }
}

// Says that the row's figures are usable and the baseline is theirs, as `forecast` makes sure. It's
// a condition in claims, and not a `require`, since the tests of overflow use larger figures.
spec fn is_checked(history: [F64?], plan: Plan, baseline: Baseline) -> Bool {
  require has_enough_history(history, plan)

  demand.is_in_range(history)
    and identical(baseline.last_season_error, withheld_error(:last_season, history, plan))
    and identical(baseline.margin, rounding_margin(history))
}

// Says that the model is tried, and either is last season or beats it.
spec fn is_eligible(model: Model, history: [F64?], plan: Plan) -> Bool {
  require has_enough_history(history, plan)

  if not is_tried_spec(model, history, plan.season) { return false }
  error = withheld_error(model, history, plan)
  model is :last_season or beats_spec(error, withheld_error(:last_season, history, plan), history)
}

spec fn can_be_kept(
  model: Model,
  history: [F64?],
  plan: Plan,
  winner: Forecast,
  allowance: Percent,
) -> Bool {
  require has_enough_history(history, plan)

  is_eligible(model, history, plan)
    and survives_refit(model, history, plan)
    and is_within_spec(withheld_error(model, history, plan), winner, allowance, history)
    and (not gives_nothing_spec(model, history, plan)
      or gives_nothing_spec(winner.model, history, plan))
}

spec fn gives_nothing_spec(model: Model, history: [F64?], plan: Plan) -> Bool {
  models.predict(model, history, plan.season, plan.withheld) is some(coming)
    and every units in coming { units == 0.0 }
}

spec fn is_within_spec(error: F64, winner: Forecast, allowance: Percent, history: [F64?]) -> Bool {
  error <= winner.typical_error * (1.0 + F64(allowance) / 100.0) + rounding_margin(history)
}

proof fn allowance_only_adds(error: F64, allowance: Percent, margin: F64) {
  require error >= 0.0, error.is_finite(), margin >= 0.0

  claim error <= error * (1.0 + F64(allowance) / 100.0) + margin

  factor = 1.0 + F64(allowance) / 100.0
  prove 1.0 <= factor <= 2.0
  prove error * 1.0 <= error * factor
}
