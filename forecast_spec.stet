// What `run` promises, in terms of its caller's own slices and apart from the code. None of this is
// built.

part of forecast

spec data Inputs {
  settings: Settings,
  sales: List<F64>,
  out_of_stock: List<Bool>,
  kinds: Int,
  marks: List<u8>,
  last_models: List<u8>,
  allowance: Int,
}

spec data Outputs {
  forecasts: List<F64>,
  typical_errors: List<F64>,
  chosen: List<Model>,
  statuses: List<Status>,
  lift_factors: List<F64>,
  lift_days: List<Int>,
}

// What the outputs hold for one row, apart from its status.
spec data Answer {
  units: List<F64>,
  typical_error: F64,
  model: Model,
  factors: List<F64>,
  counts: List<Int>,
}

spec fn Inputs.has_good_settings(self) -> Bool {
  0 <= @settings.days <= 1 << 56
    and 1 <= @settings.season <= 1 << 56
    and 1 <= @settings.withheld <= 1 << 56
    and 1 <= @settings.horizon <= 1 << 56
    and 0 <= @kinds <= 255
    and 0 <= @allowance <= 100
}

spec fn Inputs.has_good_sizes(self, outputs: Outputs) -> Bool {
  rows = outputs.statuses.size
  @sales.size == rows * @settings.days
    and @out_of_stock.size == @sales.size
    and @marks.size == rows * @marks_width()
    and @last_models.size == rows
    and outputs.forecasts.size == rows * @settings.horizon
    and outputs.typical_errors.size == rows
    and outputs.chosen.size == rows
    and outputs.lift_factors.size == rows * @kinds
    and outputs.lift_days.size == rows * @kinds
}

spec fn Inputs.marks_width(self) -> Int {
  if @kinds == 0 { 0 } else { @settings.days + @settings.horizon }
}

// The first status that applies to the row, as in README.md's table.
spec fn Inputs.status_for(self, at: Int) -> Status {
  figures = row_of_spec(@sales, at, @settings.days)
  is_out = row_of_spec(@out_of_stock, at, @settings.days)
  marks = row_of_spec(@marks, at, @marks_width())
  if any mark in marks { mark > @kinds } { return :bad_events }
  if ordinary_days(is_out, marks) < @settings.withheld + 2 * @settings.season {
    return :too_little_history
  }

  is_usable = every day in 0..@settings.days { is_out[day] or figures[day].abs() <= 1e100 }
  if is_usable { :written } else { :bad_sales }
}

spec fn ordinary_days(is_out: [Bool], marks: [u8]) -> Int {
  range_list(0, is_out.size).count(day => not is_out[day] and events.mark_on(marks, day) == 0)
}

// The row's outcome from its own sales, marks and last model alone, by the caller's settings.
spec fn Inputs.outcome_for(self, at: Int) -> LiftedOutcome {
  plan = Plan { season: @settings.season, withheld: @settings.withheld, horizon: @settings.horizon }
  last_night = LastNight { model: model_numbered(@last_models[at]), allowance: @allowance }
  figures = row_of_spec(@sales, at, @settings.days)
  history = demand.from_sales(figures, row_of_spec(@out_of_stock, at, @settings.days))
  events.forecast(history, row_of_spec(@marks, at, @marks_width()), @kinds, plan, last_night)
}

spec fn Outputs.answer_at(self, at: Int, inputs: Inputs) -> Answer {
  Answer {
    units: row_of_spec(@forecasts, at, inputs.settings.horizon),
    typical_error: @typical_errors[at],
    model: @chosen[at],
    factors: row_of_spec(@lift_factors, at, inputs.kinds),
    counts: row_of_spec(@lift_days, at, inputs.kinds),
  }
}

// Is none for a flagged row.
spec fn answer_of(outcome: LiftedOutcome) -> Answer? {
  :made(made, learned) = outcome else return none
  Answer {
    units: made.units,
    typical_error: made.typical_error,
    model: made.model,
    factors: learned.map(lift => lift.factor),
    counts: learned.map(lift => lift.days),
  }
}

spec fn Answer.is_in_range(self) -> Bool {
  (every units in @units { units >= 0.0 and units.is_finite() })
    and @typical_error >= 0.0
    and @typical_error.is_finite()
    and every factor in @factors { 0.0 <= factor <= 100.0 }
}

spec fn row_of_spec<T: Exact>(matrix: [T], at: Int, width: Int) -> [T] {
  matrix[at * width..(at + 1) * width]
}

// Two matrices get the same outcome for a row if they agree on its in-stock days, whatever they
// hold for its other days and in other rows.
pub proof fn only_in_stock_days_count(
  a: [F64],
  b: [F64],
  out_of_stock: [Bool],
  own_marks: [u8],
  at: Size,
  days: Size,
  kinds: Kinds,
  plan: Plan,
  last_night: LastNight,
) {
  require a.size == out_of_stock.size, b.size == out_of_stock.size, (at + 1) * days <= a.size
  require every day in at * days..(at + 1) * days { out_of_stock[day] or identical(a[day], b[day]) }
  require own_marks.size == events.marks_in_a_row(kinds, days, plan)

  spec is_out = row_of_spec(out_of_stock, at, days)

  claim identical(
    events.forecast(
      demand.from_sales(row_of_spec(a, at, days), is_out),
      own_marks,
      kinds,
      plan,
      last_night,
    ),
    events.forecast(
      demand.from_sales(row_of_spec(b, at, days), is_out),
      own_marks,
      kinds,
      plan,
      last_night,
    ),
  )
}
