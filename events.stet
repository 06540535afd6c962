// Forecasts one product, allowing for its promotions and holidays. A day's mark is 0 for no event,
// or else the event's kind.

import ./demand
import ./lifts { Kinds, Lift }
import ./row { Forecast, LastNight, Plan }

part events_rules

// Is a `row.Outcome` with the planned days lifted, the lifts themselves and a flag for bad marks.
pub type LiftedOutcome = bad_events | too_little_history | bad_sales | made(Forecast, List<Lift>)

// A row has a mark for each past day and then each forecast day, unless there are no kinds.
pub fn marks_in_a_row(kinds: Kinds, days: Size, plan: Plan) -> Int {
  if kinds == 0 { 0 } else { days + plan.horizon }
}

// A row without marks has no events.
pub spec fn mark_on(marks: [u8], day: Int) -> Int { marks.get(day) else 0 }

pub fn forecast(
  history: [F64?],
  marks: [u8],
  kinds: Kinds,
  plan: Plan,
  last_night: LastNight,
) -> LiftedOutcome {
  require marks.size == marks_in_a_row(kinds, history.size, plan)

  spec has_unknown_kind = any mark in marks { mark > kinds }
  spec is_short = range_list(0, history.size)
      .count(day => history[day] is not none and mark_on(marks, day) == 0)
    < plan.withheld + 2 * plan.season
  spec has_bad_figure = any day in history { day is some(sold) and not (sold.abs() <= 1e100) }

  claim never panics
  claim terminates
  claim (result is :bad_events) == has_unknown_kind
  claim (result is :too_little_history) == (not has_unknown_kind and is_short)
  claim (result is :bad_sales) == (not has_unknown_kind and not is_short and has_bad_figure)
  claim if result is :made(made, _) {
    made.units.size == plan.horizon
      and every units in made.units { units >= 0.0 and units.is_finite() }
  }

  claim if result is :made(made, _) { made.typical_error >= 0.0 and made.typical_error.is_finite() }
  claim if result is :made(_, learned) {
    learned.size == kinds and every lift in learned { 0.0 <= lift.factor <= 100.0 }
  }

  // The lifts are learned from the past days.
  claim if result is :made(_, learned) {
    every at, lift in learned {
      past = marks[..history.size]
      lifts.is_lift_of(lifts.totals_before(history, past, plan.season, at + 1, history.size), lift)
    }
  }

  // It's the ordinary forecast, with each marked day multiplied by its own kind's lift.
  claim if result is :made(made, learned) {
    ordinary_forecast(history, marks, plan, last_night) is :made(ordinary)
      and made.model == ordinary.model
      and identical(made.typical_error, ordinary.typical_error)
      and every ahead, units in ordinary.units {
        kind = mark_on(marks, history.size + ahead)
        if kind == 0 {
          identical(made.units[ahead], units)
        } else {
          identical(made.units[ahead], min(units * learned[kind - 1].factor, F64.max_value()))
        }
      }
  }

  if marks.any(mark => mark > kinds) { return :bad_events }
  ordinary = match ordinary_forecast(history, marks, plan, last_night) {
    :too_little_history => return :too_little_history
    :bad_sales => return :bad_sales
    :made(made) => made
  }

  if kinds == 0 { return :made(ordinary, []) }

  // The ordinary forecast hasn't seen the marked days' figures.
  if not demand.is_usable(history) { return :bad_sales }

  learned = lifts.learn(history, marks[..history.size], kinds, plan.season)
  units = List.filled_by(plan.horizon, ahead => {
    lifted(ordinary.units[ahead], marks[history.size + ahead], learned)
  })

  :made(Forecast { ..ordinary, units }, learned)
}

// The forecast that the row would get if its marked days were out of stock.
fn ordinary_forecast(
  history: [F64?],
  marks: [u8],
  plan: Plan,
  last_night: LastNight,
) -> row.Outcome {
  require marks.is_empty() or marks.size >= history.size

  if marks.is_empty() { return row.forecast(history, plan, last_night) }
  ordinary = List.filled_by(history.size, day => if marks[day] == 0 { history[day] } else { none })
  row.forecast(ordinary, plan, last_night)
}

fn lifted(units: F64, mark: u8, learned: [Lift]) -> F64 {
  require mark <= learned.size

  claim if units >= 0.0
      and units.is_finite()
      and every lift in learned { 0.0 <= lift.factor <= 100.0 } {
    result >= 0.0 and result.is_finite()
  }

  if mark == 0 { units } else { min(units * learned[mark - 1].factor, F64.max_value()) }
}
