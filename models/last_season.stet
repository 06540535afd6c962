// The forecast to beat: each day sells what it did a season earlier.

import ../demand { known, mean_of }

// A day that was out of stock is taken from the latest season that had it in stock. If none did,
// it gets the mean of the other days.
pub fn predict(history: [F64?], season: Size, horizon: Size) -> List<F64> {
  require season >= 1

  claim result.size == horizon
  claim every ahead, units in result {
    identical(units, repeated(history, season, history.size + ahead))
  }

  // Unlike the other models, this one can't overflow.
  claim if demand.is_in_range(history) and known(history).size >= 1 {
    every units in result { units.abs() <= demand.max_total }
  }

  mean = demand.mean(history)
  prove if demand.is_in_range(history) and known(history).size >= 1 {
    mean.abs() <= demand.max_total
  } by {
    demand.total_is_bounded(history)
  }

  var latest = List.filled(season, mean), phase = 0
  for at, day in history {
    invariant phase == at % season
    invariant every other, units in latest {
      identical(units, latest_on(history[..at], season, other) else mean)
    }

    if day is some(units) { latest[phase] = units }
    phase = if phase + 1 == season { 0 } else { phase + 1 }
  }

  List.filled_by(horizon, ahead => latest[(phase + ahead) % season])
}

// What's repeated on a later day, which is counted from the history's first.
pub spec fn repeated(history: [F64?], season: Int, day: Int) -> F64 {
  require season >= 1

  latest_on(history, season, day % season) else mean_of(known(history))
}

// The figure of the latest known day that falls on this day of the season.
spec fn latest_on(history: [F64?], season: Int, phase: Int) -> F64? {
  require season >= 1

  claim if result is some(units) and demand.is_in_range(history) { units.abs() <= demand.max_units }

  last = history.last() else return none
  day = history.size - 1
  if day % season == phase and last is not none { return last }
  latest_on(history[..day], season, phase)
}
