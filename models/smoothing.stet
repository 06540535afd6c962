// Exponential smoothing of a level, with an optional damped trend and an optional additive season.
// A model is fitted by running 16 choices of weights side by side, one in each vector lane, and
// keeping the one whose predictions of the next day had the least squared error.

part smoothing_spec

import ../demand { mean_of, total_of }
import ./offsets { offsets_of, opening_offsets }

const lanes = 16

type Lanes = [F64; lanes]

// Each weight is the share of a day's miss that goes into that part. Smaller weights come first,
// so that a tie goes to the steadier fit.
pub type Family { is_seasonal: Bool, level: Lanes, trend: Lanes, season: Lanes }

pub const level = family(
  [0.005, 0.01, 0.02, 0.03, 0.05, 0.07, 0.1, 0.13, 0.17, 0.22, 0.3, 0.4, 0.5, 0.6, 0.75, 0.9],
  [0.0],
  [0.0],
)

pub const trend = family([0.02, 0.05, 0.15, 0.4], [0.01, 0.03, 0.1, 0.2], [0.0])
pub const season = family([0.01, 0.05, 0.15, 0.4], [0.0], [0.005, 0.03, 0.1, 0.3])
pub const trend_season = family([0.02, 0.05, 0.15, 0.4], [0.02, 0.1], [0.01, 0.1])

// Has a lane for each combination. A trend's weight is given as a share of the level's.
fn family(levels: [F64], trend_shares: [F64], seasons: [F64]) -> Family {
  require levels.size <= lanes, trend_shares.size <= lanes, seasons.size <= lanes
  require levels.size * trend_shares.size * seasons.size == lanes

  var made = Family {
    is_seasonal: seasons.any(weight => weight > 0.0),
    level: [0.0; lanes],
    trend: [0.0; lanes],
    season: [0.0; lanes],
  }

  for k in 0..lanes {
    made.level[k] = levels[k / seasons.size / trend_shares.size]
    made.trend[k] = made.level[k] * trend_shares[k / seasons.size % trend_shares.size]
    made.season[k] = seasons[k % seasons.size]
  }

  made
}

// A trend fades by this much a day, so it never adds more than 49 days' growth, however long the
// horizon is.
const damping = 0.98

// The level starts at the mean of this many known days.
const opening_days = 28

// Where each lane stands after the history. `offsets` has what each day of the season adds, and
// `lag` is the mean miss over about the last season of known days.
type Fit { level: Lanes, trend: Lanes, offsets: List<Lanes>, lag: Lanes, squared_error: Lanes }

pub fn predict(weights: Family, history: [F64?], season_days: Size, horizon: Size) -> List<F64> {
  require season_days >= 1

  claim result.size == horizon
  claim is_forecast(weights, history, season_days, result)

  offsets = if weights.is_seasonal { opening_offsets(history, season_days) } else { [0.0] }
  fit = smooth(weights, history, opening_level(history, offsets), offsets)
  best = fit.squared_error.find_min_by(error => error) else panic("there are 16 lanes")
  spec lane = fitted(weights, best, history, season_days)
  prove every k in 0..lanes { has_lane(fit, k, fitted(weights, k, history, season_days)) }
  prove every other in fit.squared_error { other.is_nan() or fit.squared_error[best] <= other }
  prove is_best_lane(weights, best, history, season_days)

  var days = List<F64>(), base = fit.level[best], slope = fit.trend[best]
  for ahead in 0..horizon {
    invariant identical(base, days_later(lane, ahead).level)
    invariant identical(slope, days_later(lane, ahead).trend)
    invariant days.size == ahead and carries_on(lane, history.size, days)

    slope *= damping
    base += slope
    days.push(base + fit.offsets[(history.size + ahead) % offsets.size][best])
  }

  days
}

fn opening_level(history: [F64?], offsets: [F64]) -> F64 {
  require offsets.size >= 1

  claim identical(result, level_of(history, offsets))

  var total = 0.0, count = 0
  for day, actual in history {
    invariant count < opening_days and count == adjusted(history[..day], offsets).size
    invariant identical(total, total_of(adjusted(history[..day], offsets)))

    proof later_days_come_after(history, offsets, day + 1)
    units = actual else continue
    total += units - offsets[day % offsets.size]
    count += 1
    if count == opening_days { break }
  }

  total / F64(count)
}

// An unknown day fades the trend and takes its place in the season, but doesn't move the level,
// since nobody saw whether the trend went on.
//
// An offset learns only from how its day's miss differs from the lag. Otherwise the offsets would
// take up part of each change in the level, and leave behind a day that was out of stock meanwhile.
simd fn smooth(weights: Family, history: [F64?], first_level: F64, first_offsets: [F64]) -> Fit {
  require first_offsets.size >= 1

  claim result.offsets.size == first_offsets.size
  claim every k in 0..lanes {
    has_lane(result, k, lane_after(weights, k, history, first_level, first_offsets))
  }

  var levels = [first_level; lanes], trends = [0.0; lanes], squared_error = [0.0; lanes]
  var offsets = first_offsets.map(offset => [offset; lanes]), phase = 0
  var lags = [0.0; lanes]
  lag_weight = 1.0 / F64(first_offsets.size)
  for at, day in history {
    invariant offsets.size == first_offsets.size and phase == at % offsets.size
    invariant every k in 0..lanes {
      fit = Fit { level: levels, trend: trends, offsets, lag: lags, squared_error }
      has_lane(fit, k, lane_after(weights, k, history[..at], first_level, first_offsets))
    }

    for k in 0..lanes { trends[k] *= damping }

    if day is some(units) {
      var today = offsets[phase], misses = [0.0; lanes]
      for k in 0..lanes {
        levels[k] += trends[k]
        misses[k] = units - today[k] - levels[k]
        squared_error[k] += misses[k] * misses[k]
        levels[k] += weights.level[k] * misses[k]
        trends[k] += weights.trend[k] * misses[k]
      }

      if weights.is_seasonal {
        for k in 0..lanes {
          today[k] += weights.season[k] * (misses[k] - lags[k])
          lags[k] += lag_weight * (misses[k] - lags[k])
        }

        offsets[phase] = today
      }
    }

    phase = if phase + 1 == offsets.size { 0 } else { phase + 1 }
  }

  Fit { level: levels, trend: trends, offsets, lag: lags, squared_error }
}
