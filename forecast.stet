// Forecasts every row of a sales matrix. This is what Go calls.

must only panic explicitly

import parallel
import ./demand
import ./events { LiftedOutcome }
import ./lifts { Kinds }
import ./models { Model }
import ./row { Days, LastNight, Percent, Plan }

// Each is a number of days.
pub data Settings {
  // The width of the sales matrix and the mask.
  days: Int,
  // How often the pattern of sales repeats, such as 7.
  season: Int,
  // How many of a row's latest unmarked in-stock days the models are judged on, such as 28.
  withheld: Int,
  // The width of the forecast matrix.
  horizon: Int,
}

// `written` isn't first, so that a zeroed status is never taken for a forecast. Callers may have
// saved these as numbers, so a new one goes last.
pub type Status = too_little_history | bad_sales | written | bad_events

pub type Refusal = bad_settings | wrong_size

// Forecasts as many rows as there are statuses. The matrices are stored row after row, with the
// oldest day first. A row whose status isn't `written` keeps its other outputs.
//
// A row has a mark for each past day and then each forecast day, or none if there are no kinds. It
// has a lift's factor for each kind, and the number of days that it rests on.
//
// `last_models` has the number of each row's model from last night, or any other number for none.
// That model is kept if its error is within `allowance_percent` of the winner's.
export fn run(
  settings: Settings,
  sales: [F64],
  out_of_stock: [Bool],
  event_kinds: Int,
  marks: [u8],
  last_models: [u8],
  allowance_percent: Int,
  edit forecasts: [F64],
  edit typical_errors: [F64],
  edit chosen: [Model],
  edit statuses: [Status],
  edit lift_factors: [F64],
  edit lift_days: [Int],
) fails Refusal {
  spec has_good_settings = 0 <= settings.days <= 1 << 56
    and 1 <= settings.season <= 1 << 56
    and 1 <= settings.withheld <= 1 << 56
    and 1 <= settings.horizon <= 1 << 56
    and 0 <= event_kinds <= 255
    and 0 <= allowance_percent <= 100
  spec marks_width = if event_kinds == 0 { 0 } else { settings.days + settings.horizon }
  spec has_good_sizes = sales.size == statuses.size * settings.days
    and out_of_stock.size == sales.size
    and forecasts.size == statuses.size * settings.horizon
    and typical_errors.size == statuses.size
    and chosen.size == statuses.size
    and marks.size == statuses.size * marks_width
    and last_models.size == statuses.size
    and lift_factors.size == statuses.size * event_kinds
    and lift_days.size == statuses.size * event_kinds

  // No row can fail the night, whatever its figures and marks.
  claim never panics
  claim terminates
  claim succeeds == (has_good_settings and has_good_sizes)
  claim if fails {
    identical(forecasts, old forecasts)
      and identical(typical_errors, old typical_errors)
      and chosen == old chosen
      and statuses == old statuses
      and identical(lift_factors, old lift_factors)
      and lift_days == old lift_days
  }

  // What the planner relies on, in terms of its own slices.
  claim if succeeds {
    every at in 0..statuses.size {
      has_unknown_kind = any mark in row_of(marks, at, marks_width) { mark > event_kinds }
      (statuses[at] is :bad_events) == has_unknown_kind
    }
  }

  claim if succeeds {
    every at in 0..statuses.size {
      is_out = row_of(out_of_stock, at, settings.days)
      ordinary = ordinary_days(is_out, row_of(marks, at, marks_width))
      is_short = ordinary < settings.withheld + 2 * settings.season
      statuses[at] is :bad_events or (statuses[at] is :too_little_history) == is_short
    }
  }

  claim if succeeds {
    every at in 0..statuses.size {
      figures = row_of(sales, at, settings.days)
      is_out = row_of(out_of_stock, at, settings.days)
      is_usable = every day in 0..settings.days { is_out[day] or figures[day].abs() <= 1e100 }
      statuses[at] is :bad_events | :too_little_history or (statuses[at] is :written) == is_usable
    }
  }

  claim if succeeds {
    every at in 0..statuses.size {
      if statuses[at] is :written {
        every units in row_of(forecasts, at, settings.horizon) {
          units >= 0.0 and units.is_finite()
        }
      }
    }
  }

  claim if succeeds {
    every at in 0..statuses.size {
      if statuses[at] is :written { typical_errors[at] >= 0.0 and typical_errors[at].is_finite() }
    }
  }

  claim if succeeds {
    every at in 0..statuses.size {
      if statuses[at] is :written {
        every factor in row_of(lift_factors, at, event_kinds) { 0.0 <= factor <= 100.0 }
      }
    }
  }

  // Each row is forecast from its own sales, marks and last model by the caller's settings. Its
  // outcome goes into that row's places, and a flagged row's are left alone.
  claim if succeeds {
    plan = Plan { season: settings.season, withheld: settings.withheld, horizon: settings.horizon }
    every at in 0..statuses.size {
      figures = row_of(sales, at, settings.days)
      is_out = row_of(out_of_stock, at, settings.days)
      own_marks = row_of(marks, at, marks_width)
      last_night = LastNight {
        model: model_numbered(last_models[at]),
        allowance: allowance_percent,
      }

      history = demand.from_sales(figures, is_out)
      outcome = events.forecast(history, own_marks, event_kinds, plan, last_night)
      units = row_of(forecasts, at, plan.horizon)
      factors = row_of(lift_factors, at, event_kinds)
      counts = row_of(lift_days, at, event_kinds)
      (statuses[at] is :written) == (outcome is :made(_, _))
        and if outcome is :made(made, learned) {
          identical(units, made.units)
            and identical(typical_errors[at], made.typical_error)
            and chosen[at] == made.model
            and identical(factors, learned.map(lift => lift.factor))
            and counts == learned.map(lift => lift.days)
        } else {
          identical(units, row_of(old forecasts, at, plan.horizon))
            and identical(typical_errors[at], (old typical_errors)[at])
            and chosen[at] == (old chosen)[at]
            and identical(factors, row_of(old lift_factors, at, event_kinds))
            and counts == row_of(old lift_days, at, event_kinds)
        }
    }
  }

  rows = statuses.size
  days = Size.of(settings.days) else fail :bad_settings
  plan = plan_of(settings) else fail :bad_settings
  kinds = Kinds.of(event_kinds) else fail :bad_settings
  allowance = Percent.of(allowance_percent) else fail :bad_settings
  if not is_matrix(sales.size, rows, days) or out_of_stock.size != sales.size { fail :wrong_size }
  if not is_matrix(forecasts.size, rows, plan.horizon) { fail :wrong_size }
  if typical_errors.size != rows or chosen.size != rows { fail :wrong_size }
  if not is_matrix(marks.size, rows, events.marks_in_a_row(kinds, days, plan)) { fail :wrong_size }
  if last_models.size != rows { fail :wrong_size }
  if not is_matrix(lift_factors.size, rows, kinds) { fail :wrong_size }
  if not is_matrix(lift_days.size, rows, kinds) { fail :wrong_size }

  // Every row is worked out before any is written, so a call that's stopped writes nothing.
  outcomes = parallel.filled_by(rows, at => {
    last_night = LastNight { model: model_numbered(last_models[at]), allowance }
    forecast_row(sales, out_of_stock, marks, at, days, kinds, plan, last_night)
  })

  for at, outcome in outcomes {
    statuses[at] = status_of(outcome)
    if outcome is :made(made, learned) {
      forecasts[at * plan.horizon..(at + 1) * plan.horizon].copy_from(made.units)
      typical_errors[at] = made.typical_error
      chosen[at] = made.model
      lift_factors[at * kinds..(at + 1) * kinds].copy_from(learned.map(lift => lift.factor))
      lift_days[at * kinds..(at + 1) * kinds].copy_from(learned.map(lift => lift.days))
    }
  }
}

export fn model_name(model: Model) -> Str { model.name }

fn model_numbered(number: u8) -> Model? {
  claim every model: Model { (result == model) == (Int(model) == number) }

  Model.all.get(number)
}

fn plan_of(settings: Settings) -> Plan? {
  Plan {
    season: try Days.of(settings.season),
    withheld: try Days.of(settings.withheld),
    horizon: try Days.of(settings.horizon),
  }
}

fn is_matrix(size: Size, rows: Size, width: Int) -> Bool { rows.checked_mul(width) == size }

fn forecast_row(
  sales: [F64],
  out_of_stock: [Bool],
  marks: [u8],
  at: Size,
  days: Size,
  kinds: Kinds,
  plan: Plan,
  last_night: LastNight,
) -> LiftedOutcome {
  require out_of_stock.size == sales.size, (at + 1) * days <= sales.size
  require (at + 1) * events.marks_in_a_row(kinds, days, plan) <= marks.size

  (start, end) = (at * days, (at + 1) * days)
  history = demand.from_sales(sales[start..end], out_of_stock[start..end])
  width = events.marks_in_a_row(kinds, days, plan)
  events.forecast(history, marks[at * width..(at + 1) * width], kinds, plan, last_night)
}

// Two matrices get the same outcome for a row if they agree on its in-stock days, whatever they
// hold for its other days and in other rows.
pub proof fn only_in_stock_days_count(
  a: [F64],
  b: [F64],
  out_of_stock: [Bool],
  own_marks: [u8],
  at: Size,
  days: Size,
  kinds: Kinds,
  plan: Plan,
  last_night: LastNight,
) {
  require a.size == out_of_stock.size, b.size == out_of_stock.size, (at + 1) * days <= a.size
  require every day in at * days..(at + 1) * days { out_of_stock[day] or identical(a[day], b[day]) }
  require own_marks.size == events.marks_in_a_row(kinds, days, plan)

  spec is_out = row_of(out_of_stock, at, days)

  claim identical(
    events.forecast(
      demand.from_sales(row_of(a, at, days), is_out),
      own_marks,
      kinds,
      plan,
      last_night,
    ),
    events.forecast(
      demand.from_sales(row_of(b, at, days), is_out),
      own_marks,
      kinds,
      plan,
      last_night,
    ),
  )
}

spec fn row_of<T: Exact>(matrix: [T], at: Int, width: Int) -> [T] {
  matrix[at * width..(at + 1) * width]
}

spec fn ordinary_days(is_out: [Bool], marks: [u8]) -> Int {
  range_list(0, is_out.size).count(day => not is_out[day] and events.mark_on(marks, day) == 0)
}

fn status_of(outcome: LiftedOutcome) -> Status {
  claim (result is :written) == (outcome is :made(_, _))
  claim (result is :bad_events) == (outcome is :bad_events)
  claim (result is :bad_sales) == (outcome is :bad_sales)

  match outcome {
    :bad_events => :bad_events
    :too_little_history => :too_little_history
    :bad_sales => :bad_sales
    :made(_, _) => :written
  }
}
