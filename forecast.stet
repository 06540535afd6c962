// Forecasts every row of a sales matrix. This is what Go calls.

import parallel
import ./demand
import ./models { Model }
import ./row { Days, Outcome, Plan }

// Each is a number of days.
pub data Settings {
  // The width of the sales matrix and the mask.
  days: Int,
  // How often the pattern of sales repeats, such as 7.
  season: Int,
  // How many of a row's latest in-stock days the models are judged on, such as 28.
  withheld: Int,
  // The width of the forecast matrix.
  horizon: Int,
}

// `written` isn't first, so that a zeroed status is never taken for a forecast.
pub type Status = too_little_history | bad_sales | written

pub type Refusal = bad_settings | wrong_size

// Forecasts as many rows as there are statuses. The matrices are stored row after row, with the
// oldest day first. A row whose status isn't `written` keeps its forecast, error and model.
export fn run(
  settings: Settings,
  sales: [F64],
  out_of_stock: [Bool],
  edit forecasts: [F64],
  edit typical_errors: [F64],
  edit chosen: [Model],
  edit statuses: [Status],
) fails Refusal {
  rows = statuses.size
  days = Size.of(settings.days) else fail :bad_settings
  plan = plan_of(settings) else fail :bad_settings
  if not is_matrix(sales.size, rows, days) or out_of_stock.size != sales.size { fail :wrong_size }
  if not is_matrix(forecasts.size, rows, plan.horizon) { fail :wrong_size }
  if typical_errors.size != rows or chosen.size != rows { fail :wrong_size }

  // Every row is worked out before any is written, so a call that's stopped writes nothing.
  outcomes = parallel.filled_by(rows, at => forecast_row(sales, out_of_stock, at, days, plan))
  for at, outcome in outcomes {
    statuses[at] = status_of(outcome)
    if outcome is :made(made) {
      forecasts[at * plan.horizon..(at + 1) * plan.horizon].copy_from(made.units)
      typical_errors[at] = made.typical_error
      chosen[at] = made.model
    }
  }
}

export fn model_name(model: Model) -> Str { model.name }

fn plan_of(settings: Settings) -> Plan? {
  Plan {
    season: try Days.of(settings.season),
    withheld: try Days.of(settings.withheld),
    horizon: try Days.of(settings.horizon),
  }
}

fn is_matrix(size: Size, rows: Size, width: Size) -> Bool { rows.checked_mul(width) == size }

fn forecast_row(sales: [F64], out_of_stock: [Bool], at: Size, days: Size, plan: Plan) -> Outcome {
  (start, end) = (at * days, (at + 1) * days)
  row.forecast(demand.from_sales(sales[start..end], out_of_stock[start..end]), plan)
}

fn status_of(outcome: Outcome) -> Status {
  match outcome {
    :too_little_history => :too_little_history
    :bad_sales => :bad_sales
    :made(_) => :written
  }
}
