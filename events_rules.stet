// The rules about events that compare two forecasts.

part of events

// `without` is the history with its marked days out of stock.
pub proof fn marked_days_are_as_if_out_of_stock(
  history: [F64?],
  without: [F64?],
  marks: [u8],
  plan: Plan,
  last_night: LastNight,
) {
  require without.size == history.size, marks.is_empty() or marks.size >= history.size
  require every day, units in without {
    if mark_on(marks, day) == 0 { identical(units, history[day]) } else { units is none }
  }

  claim identical(
    ordinary_forecast(history, marks, plan, last_night),
    row.forecast(without, plan, last_night),
  )
}

// `b` is `a` with other good figures on its marked days.
pub proof fn marked_figures_only_change_lifts(
  a: [F64?],
  b: [F64?],
  marks: [u8],
  kinds: Kinds,
  plan: Plan,
  last_night: LastNight,
) {
  require kinds >= 1, a.size == b.size, marks.size == a.size + plan.horizon, demand.is_in_range(b)
  require every day in 0..a.size { marks[day] != 0 or identical(a[day], b[day]) }

  claim if forecast(a, marks, kinds, plan, last_night) is :made(from_a, _) {
    forecast(b, marks, kinds, plan, last_night) is :made(from_b, _)
      and from_a.model == from_b.model
      and identical(from_a.typical_error, from_b.typical_error)
      and every ahead in 0..plan.horizon {
        marks[a.size + ahead] != 0 or identical(from_a.units[ahead], from_b.units[ahead])
      }
  }
}

// The marks `b` are `a` with other events planned for the forecast days.
pub proof fn plans_only_change_their_own_days(
  history: [F64?],
  a: [u8],
  b: [u8],
  kinds: Kinds,
  plan: Plan,
  last_night: LastNight,
) {
  require kinds >= 1, a.size == history.size + plan.horizon, b.size == a.size
  require a[..history.size] == b[..history.size], every mark in b { mark <= kinds }

  claim if forecast(history, a, kinds, plan, last_night) is :made(from_a, lifts_a) {
    forecast(history, b, kinds, plan, last_night) is :made(from_b, lifts_b)
      and from_a.model == from_b.model
      and identical(from_a.typical_error, from_b.typical_error)
      and identical(lifts_a, lifts_b)
      and every ahead in 0..plan.horizon {
        day = history.size + ahead
        a[day] != b[day] or identical(from_a.units[ahead], from_b.units[ahead])
      }
  }
}

// The marks `b` are `a` with other marks on out-of-stock days. So a promotion that sold out has the
// lift that it would have had if it had ended then.
pub proof fn stock_outs_never_count_against_a_lift(
  history: [F64?],
  a: [u8],
  b: [u8],
  kinds: Kinds,
  plan: Plan,
  last_night: LastNight,
) {
  require kinds >= 1, a.size == history.size + plan.horizon, b.size == a.size
  require every day, units in history { units is none or a[day] == b[day] }
  require every mark in b { mark <= kinds }

  claim if forecast(history, a, kinds, plan, last_night) is :made(_, lifts_a) {
    forecast(history, b, kinds, plan, last_night) is :made(_, lifts_b)
      and identical(lifts_a, lifts_b)
  }

  (past_a, past_b) = (a[..history.size], b[..history.size])
  prove every kind in 1..=kinds {
    identical(
      lifts.totals_before(history, past_a, plan.season, kind, history.size),
      lifts.totals_before(history, past_b, plan.season, kind, history.size),
    )
  } by {
    lifts.totals_ignore_unknown_days(history, past_a, past_b, plan.season, kind, history.size)
  }
}
