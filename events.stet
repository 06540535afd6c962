// Forecasts one product, allowing for its promotions and holidays. A day's mark is 0 for no event,
// or else the event's kind.

import ./demand
import ./lifts { Kinds, Lift }
import ./row { Forecast, Plan }

pub type Outcome = bad_events | too_little_history | bad_sales | made(Forecast, List<Lift>)

// A row has a mark for each past day and then each forecast day, unless there are no kinds.
pub fn marks_in_a_row(kinds: Kinds, days: Size, plan: Plan) -> Int {
  if kinds == 0 { 0 } else { days + plan.horizon }
}

// A row without marks has no events.
pub spec fn mark_on(marks: [u8], day: Int) -> Int { marks.get(day) else 0 }

pub fn forecast(history: [F64?], marks: [u8], kinds: Kinds, plan: Plan) -> Outcome {
  require marks.size == marks_in_a_row(kinds, history.size, plan)

  if marks.any(mark => mark > kinds) { return :bad_events }
  ordinary = match ordinary_forecast(history, marks, plan) {
    :too_little_history => return :too_little_history
    :bad_sales => return :bad_sales
    :made(made) => made
  }

  if kinds == 0 { return :made(ordinary, []) }

  // The ordinary forecast hasn't seen the marked days' figures.
  if not demand.is_usable(history) { return :bad_sales }

  learned = lifts.learn(history, marks[..history.size], kinds, plan.season)
  units = List.filled_by(plan.horizon, ahead => {
    lifted(ordinary.units[ahead], marks[history.size + ahead], learned)
  })

  :made(Forecast { ..ordinary, units }, learned)
}

// The forecast that the row would get if its marked days were out of stock.
fn ordinary_forecast(history: [F64?], marks: [u8], plan: Plan) -> row.Outcome {
  require marks.is_empty() or marks.size >= history.size

  if marks.is_empty() { return row.forecast(history, plan) }
  ordinary = List.filled_by(history.size, day => if marks[day] == 0 { history[day] } else { none })
  row.forecast(ordinary, plan)
}

fn lifted(units: F64, mark: u8, learned: [Lift]) -> F64 {
  require mark <= learned.size

  if mark == 0 { units } else { min(units * learned[mark - 1].factor, F64.max_value()) }
}
