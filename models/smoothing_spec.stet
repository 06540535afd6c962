// The smoothing models as the claims state them, one lane at a time, with the lemmas for their
// proofs. None of this is built.

part of smoothing

// Says that `days` carry on from the lane that best predicted the known days.
pub spec fn is_forecast(family: Family, history: [F64?], season: Int, days: [F64]) -> Bool {
  require 1 <= season <= 1 << 56, history.size <= 1 << 56

  any best in 0..lanes {
    is_best_lane(family, best, history, season)
      and carries_on(fitted(family, best, history, season), history.size, days)
  }
}

spec fn is_best_lane(family: Family, best: Int, history: [F64?], season: Int) -> Bool {
  require 0 <= best < lanes, 1 <= season <= 1 << 56, history.size <= 1 << 56

  every k in 0..lanes {
    other = fitted(family, k, history, season).squared_error
    other.is_nan() or fitted(family, best, history, season).squared_error <= other
  }
}

spec fn carries_on(lane: Lane, first_day: Int, days: [F64]) -> Bool {
  require first_day >= 0, lane.amounts.size >= 1

  every ahead, units in days {
    amount = lane.amounts[(first_day + ahead) % lane.amounts.size]
    identical(units, days_later(lane, ahead + 1).level + amount)
  }
}

spec data Lane { level: F64, trend: F64, amounts: List<F64>, mean_miss: F64, squared_error: F64 }

spec fn fitted(family: Family, k: Int, history: [F64?], season: Int) -> Lane {
  require 0 <= k < lanes, 1 <= season <= 1 << 56, history.size <= 1 << 56

  claim result.amounts.size >= 1

  // Without a season, every day has the same seasonal amount, which is zero.
  amounts = if family.is_seasonal { amounts_of(history, season) } else { [0.0] }
  lane_after(family, k, history, level_of(history, amounts), amounts)
}

// Where one lane stands after the history. An unknown day only fades its trend.
spec fn lane_after(
  family: Family,
  k: Int,
  history: [F64?],
  first_level: F64,
  first_amounts: [F64],
) -> Lane {
  require 0 <= k < lanes, 1 <= first_amounts.size <= 1 << 56

  claim result.amounts.size == first_amounts.size

  last = history.last() else return Lane {
    level: first_level,
    trend: 0.0,
    amounts: first_amounts,
    mean_miss: 0.0,
    squared_error: 0.0,
  }

  day = history.size - 1
  before = lane_after(family, k, history[..day], first_level, first_amounts)
  units = last else return Lane { ..before, trend: before.trend * damping }

  lane = a_day_later(before)
  phase = day % first_amounts.size
  miss = units - lane.amounts[phase] - lane.level
  after = Lane {
    ..lane,
    level: lane.level + family.level_weights[k] * miss,
    trend: lane.trend + family.trend_weights[k] * miss,
    squared_error: lane.squared_error + miss * miss,
  }

  if not family.is_seasonal { return after }
  amount = lane.amounts[phase] + family.amount_weights[k] * (miss - lane.mean_miss)
  Lane {
    ..after,
    amounts: lane.amounts.with_item_at(phase, amount),
    mean_miss: lane.mean_miss + 1.0 / F64(first_amounts.size) * (miss - lane.mean_miss),
  }
}

spec fn a_day_later(lane: Lane) -> Lane {
  Lane { ..lane, level: lane.level + lane.trend * damping, trend: lane.trend * damping }
}

spec fn days_later(lane: Lane, days: Int) -> Lane {
  if days <= 0 { lane } else { a_day_later(days_later(lane, days - 1)) }
}

spec fn level_of(history: [F64?], amounts: [F64]) -> F64 {
  require amounts.size >= 1

  mean_of(adjusted(history, amounts).first_items(opening_days))
}

// The known days' figures, each without what its day of the season adds.
spec fn adjusted(history: [F64?], amounts: [F64]) -> [F64] {
  require amounts.size >= 1

  last = history.last() else return []
  day = history.size - 1
  before = adjusted(history[..day], amounts)
  if last is some(units) { before + [units - amounts[day % amounts.size]] } else { before }
}

spec fn has_lane(fit: Fit, k: Int, lane: Lane) -> Bool {
  require 0 <= k < lanes

  identical(lane.level, fit.level[k])
    and identical(lane.trend, fit.trend[k])
    and identical(lane.mean_miss, fit.mean_miss[k])
    and identical(lane.squared_error, fit.squared_error[k])
    and lane.amounts.size == fit.amounts.size
    and every phase in 0..fit.amounts.size { identical(lane.amounts[phase], fit.amounts[phase][k]) }
}

// Says that the history ends in a stock-out that begins on day `first`.
spec fn is_out_from(history: [F64?], first: Int) -> Bool {
  0 <= first <= history.size and every day in first..history.size { history[day] is none }
}

// However long a stock-out is, every lane leaves it with the level, the seasonal amounts and the
// error that it went in with. A fit goes day by day, so this covers one in the middle too.
pub proof fn a_stock_out_moves_no_level(
  family: Family,
  history: [F64?],
  first: Size,
  first_level: F64,
  first_amounts: [F64],
) {
  require first_amounts.size >= 1, is_out_from(history, first)

  claim every k in 0..lanes {
    before = smooth(family, history[..first], first_level, first_amounts)
    after = smooth(family, history, first_level, first_amounts)
    identical(after.level[k], before.level[k])
      and identical(after.squared_error[k], before.squared_error[k])
      and every phase in 0..first_amounts.size {
        identical(after.amounts[phase][k], before.amounts[phase][k])
      }
  }

  prove every k in 0..lanes {
    before = lane_after(family, k, history[..first], first_level, first_amounts)
    after = lane_after(family, k, history, first_level, first_amounts)
    identical(after, Lane { ..before, trend: after.trend })
  }
}

proof fn later_days_come_after(history: [F64?], amounts: [F64], days: Int) {
  require amounts.size >= 1, 0 <= days <= history.size

  spec earlier = adjusted(history[..days], amounts)
  claim identical(adjusted(history, amounts).first_items(earlier.size), earlier)

  if days < history.size {
    later_days_come_after(history[..history.size - 1], amounts, days)
  }
}
