// Forecasts every row of a sales matrix. This is what Go calls.

must only panic explicitly

import parallel
import ./demand
import ./events { LiftedOutcome }
import ./lifts { Kinds }
import ./models { Model }
import ./row { Days, LastNight, Percent, Plan }

part forecast_spec

// Each is a number of days.
pub data Settings {
  // The width of the sales matrix and the mask.
  days: Int,
  // How often the pattern of sales repeats, such as 7.
  season: Int,
  // How many of a row's latest unmarked in-stock days the models are judged on, such as 28.
  withheld: Int,
  // The width of the forecast matrix.
  horizon: Int,
}

// `written` isn't first, so that a zeroed status is never taken for a forecast. Callers may have
// saved these as numbers, so a new one goes last.
pub type Status = too_little_history | bad_sales | written | bad_events

pub type Refusal = bad_settings | wrong_size

// Forecasts as many rows as there are statuses. The matrices are stored row after row, with the
// oldest day first. A row whose status isn't `written` keeps its other outputs.
//
// A row has a mark for each past day and then each forecast day, or none if there are no kinds. It
// has a lift's factor for each kind, and the number of days that it rests on.
//
// `last_models` has the number of each row's model from last night, or any other number for none.
// That model is kept if its error is within `allowance_percent` of the winner's.
export fn run(
  settings: Settings,
  sales: [F64],
  out_of_stock: [Bool],
  event_kinds: Int,
  marks: [u8],
  last_models: [u8],
  allowance_percent: Int,
  edit forecasts: [F64],
  edit typical_errors: [F64],
  edit chosen: [Model],
  edit statuses: [Status],
  edit lift_factors: [F64],
  edit lift_days: [Int],
) fails Refusal {
  spec inputs = Inputs {
    settings,
    sales,
    out_of_stock,
    kinds: event_kinds,
    marks,
    last_models,
    allowance: allowance_percent,
  }

  spec before = old Outputs { forecasts, typical_errors, chosen, statuses, lift_factors, lift_days }

  // No row can fail the night, whatever its figures and marks.
  claim never panics
  claim terminates

  // A call is refused just when its settings or sizes are wrong, and then it writes nothing.
  claim succeeds == (inputs.has_good_settings() and inputs.has_good_sizes(before))
  claim if fails {
    identical(
      Outputs { forecasts, typical_errors, chosen, statuses, lift_factors, lift_days },
      before,
    )
  }

  // A row is flagged just when it should be.
  claim if succeeds {
    every at, status in statuses { status == inputs.status_for(at) }
  }

  // What's written is finite and not negative, and no lift is over 100.
  claim if succeeds {
    after = Outputs { forecasts, typical_errors, chosen, statuses, lift_factors, lift_days }
    every at, status in statuses {
      status is not :written or after.answer_at(at, inputs).is_in_range()
    }
  }

  // Each row gets the answer for its own inputs, and a flagged row keeps the one that it had.
  claim if succeeds {
    after = Outputs { forecasts, typical_errors, chosen, statuses, lift_factors, lift_days }
    every at, status in statuses {
      own = answer_of(inputs.outcome_for(at))
      (status is :written) == (own is not none)
        and identical(after.answer_at(at, inputs), own else before.answer_at(at, inputs))
    }
  }

  rows = statuses.size
  days = Size.of(settings.days) else fail :bad_settings
  plan = plan_of(settings) else fail :bad_settings
  kinds = Kinds.of(event_kinds) else fail :bad_settings
  allowance = Percent.of(allowance_percent) else fail :bad_settings
  if not is_matrix(sales.size, rows, days) or out_of_stock.size != sales.size { fail :wrong_size }
  if not is_matrix(forecasts.size, rows, plan.horizon) { fail :wrong_size }
  if typical_errors.size != rows or chosen.size != rows { fail :wrong_size }
  if not is_matrix(marks.size, rows, events.marks_in_a_row(kinds, days, plan)) { fail :wrong_size }
  if last_models.size != rows { fail :wrong_size }
  if not is_matrix(lift_factors.size, rows, kinds) { fail :wrong_size }
  if not is_matrix(lift_days.size, rows, kinds) { fail :wrong_size }

  // Every row is worked out before any is written, so a call that's stopped writes nothing.
  night = Night { sales, out_of_stock, marks, last_models, days, kinds, plan, allowance }
  outcomes = parallel.filled_by(rows, at => night.forecast_row(at))
  prove every at, outcome in outcomes { identical(outcome, inputs.outcome_for(at)) }

  for at, outcome in outcomes {
    invariant every row in 0..rows {
      now = Outputs { forecasts, typical_errors, chosen, statuses, lift_factors, lift_days }
      written = if row < at { answer_of(outcomes[row]) } else { none }
      identical(now.answer_at(row, inputs), written else before.answer_at(row, inputs))
    }

    statuses[at] = status_of(outcome)
    if outcome is :made(made, learned) {
      write_row(edit forecasts, at, plan.horizon, made.units)
      typical_errors[at] = made.typical_error
      chosen[at] = made.model
      write_row(edit lift_factors, at, kinds, learned.map(lift => lift.factor))
      write_row(edit lift_days, at, kinds, learned.map(lift => lift.days))
    }
  }
}

export fn model_name(model: Model) -> Str { model.name }

fn model_numbered(number: u8) -> Model? {
  claim every model: Model { (result == model) == (Int(model) == number) }

  Model.all.get(number)
}

fn plan_of(settings: Settings) -> Plan? {
  Plan {
    season: try Days.of(settings.season),
    withheld: try Days.of(settings.withheld),
    horizon: try Days.of(settings.horizon),
  }
}

fn is_matrix(size: Size, rows: Size, width: Int) -> Bool { rows.checked_mul(width) == size }

fn row_of<T>(matrix: [T], at: Size, width: Int) -> edit [T] { matrix[at * width..(at + 1) * width] }

fn write_row<T: Plain>(edit matrix: [T], at: Size, width: Size, items: [T]) {
  require items.size == width, (at + 1) * width <= matrix.size

  claim identical(row_of_spec(matrix, at, width), items)
  claim every other: Size {
    if other != at and (other + 1) * width <= matrix.size {
      identical(row_of_spec(matrix, other, width), row_of_spec(old matrix, other, width))
    }
  }

  row_of(edit matrix, at, width).copy_from(items)
}

// A call's inputs, once its settings are known to be in range.
data Night {
  sales: [F64],
  out_of_stock: [Bool],
  marks: [u8],
  last_models: [u8],
  days: Size,
  kinds: Kinds,
  plan: Plan,
  allowance: Percent,
}

fn Night.forecast_row(self, at: Size) -> LiftedOutcome {
  require @out_of_stock.size == @sales.size, (at + 1) * @days <= @sales.size, at < @last_models.size
  require (at + 1) * events.marks_in_a_row(@kinds, @days, @plan) <= @marks.size

  history = demand.from_sales(row_of(@sales, at, @days), row_of(@out_of_stock, at, @days))
  marks = row_of(@marks, at, events.marks_in_a_row(@kinds, @days, @plan))
  last_night = LastNight { model: model_numbered(@last_models[at]), allowance: @allowance }
  events.forecast(history, marks, @kinds, @plan, last_night)
}

fn status_of(outcome: LiftedOutcome) -> Status {
  claim (result is :written) == (outcome is :made(_, _))
  claim (result is :bad_events) == (outcome is :bad_events)
  claim (result is :bad_sales) == (outcome is :bad_sales)

  match outcome {
    :bad_events => :bad_events
    :too_little_history => :too_little_history
    :bad_sales => :bad_sales
    :made(_, _) => :written
  }
}
