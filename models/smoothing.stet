// Exponential smoothing of a level, with an optional damped trend and an optional additive season.
// A model is fitted by running 16 choices of weights side by side, one in each vector lane, and
// keeping the one whose predictions of the next day had the least squared error.

part smoothing_spec

import ../demand { mean_of, total_of }
import ./amounts { amounts_of, opening_amounts }

const lanes = 16

type Lanes = [F64; lanes]

// One model's weights, with a choice of them in each lane. The level and the trend each take their
// share of a day's miss. A seasonal amount takes its share of the miss less the recent mean miss.
// Smaller weights come first, so that a tie goes to the steadier fit.
pub type Family {
  is_seasonal: Bool,
  level_weights: Lanes,
  trend_weights: Lanes,
  amount_weights: Lanes,
}

pub const level_family = family_of(
  [0.005, 0.01, 0.02, 0.03, 0.05, 0.07, 0.1, 0.13, 0.17, 0.22, 0.3, 0.4, 0.5, 0.6, 0.75, 0.9],
  [0.0],
  [0.0],
)

pub const trend_family = family_of([0.02, 0.05, 0.15, 0.4], [0.01, 0.03, 0.1, 0.2], [0.0])
pub const season_family = family_of([0.01, 0.05, 0.15, 0.4], [0.0], [0.005, 0.03, 0.1, 0.3])
pub const trend_season_family = family_of([0.02, 0.05, 0.15, 0.4], [0.02, 0.1], [0.01, 0.1])

// Has a lane for each combination. A trend's weight is given as a share of the level's.
fn family_of(for_level: [F64], trend_shares: [F64], for_amounts: [F64]) -> Family {
  require for_level.size <= lanes, trend_shares.size <= lanes, for_amounts.size <= lanes
  require for_level.size * trend_shares.size * for_amounts.size == lanes

  var made = Family {
    is_seasonal: for_amounts.any(weight => weight > 0.0),
    level_weights: [0.0; lanes],
    trend_weights: [0.0; lanes],
    amount_weights: [0.0; lanes],
  }

  for k in 0..lanes {
    trend_share = trend_shares[k / for_amounts.size % trend_shares.size]
    made.level_weights[k] = for_level[k / for_amounts.size / trend_shares.size]
    made.trend_weights[k] = made.level_weights[k] * trend_share
    made.amount_weights[k] = for_amounts[k % for_amounts.size]
  }

  made
}

// A trend fades by this much a day, so it never adds more than 49 days' growth, however long the
// horizon is.
const damping = 0.98

// The level starts at the mean of this many known days.
const opening_days = 28

// Where each lane stands after the history. `amounts` has what each day of the season adds, and
// `mean_miss` is taken over about the last season of known days.
type Fit {
  level: Lanes,
  trend: Lanes,
  amounts: List<Lanes>,
  mean_miss: Lanes,
  squared_error: Lanes,
}

pub fn predict(family: Family, history: [F64?], season: Size, horizon: Size) -> List<F64> {
  require season >= 1

  claim result.size == horizon
  claim is_forecast(family, history, season, result)

  // A model without a season is given a season of one day that adds nothing. The same fit then
  // serves all four models.
  amounts = if family.is_seasonal { opening_amounts(history, season) } else { [0.0] }
  fit = smooth(family, history, opening_level(history, amounts), amounts)
  best = fit.squared_error.find_min_by(error => error) else panic("there are 16 lanes")
  spec lane = fitted(family, best, history, season)
  prove every k in 0..lanes { has_lane(fit, k, fitted(family, k, history, season)) }
  prove every other in fit.squared_error { other.is_nan() or fit.squared_error[best] <= other }

  // So this is the lane that `is_forecast` asks for.
  prove is_best_lane(family, best, history, season)

  var days = List<F64>(), base = fit.level[best], slope = fit.trend[best]
  for ahead in 0..horizon {
    invariant identical(base, days_later(lane, ahead).level)
    invariant identical(slope, days_later(lane, ahead).trend)
    invariant days.size == ahead and carries_on(lane, history.size, days)

    slope *= damping
    base += slope
    days.push(base + fit.amounts[(history.size + ahead) % amounts.size][best])
  }

  days
}

fn opening_level(history: [F64?], amounts: [F64]) -> F64 {
  require amounts.size >= 1

  claim identical(result, level_of(history, amounts))

  var total = 0.0, count = 0
  for day, actual in history {
    invariant count < opening_days and count == adjusted(history[..day], amounts).size
    invariant identical(total, total_of(adjusted(history[..day], amounts)))

    proof later_days_come_after(history, amounts, day + 1)
    units = actual else continue
    total += units - amounts[day % amounts.size]
    count += 1
    if count == opening_days { break }
  }

  total / F64(count)
}

// An unknown day fades the trend and counts as a day of the season, but doesn't move the level,
// since nobody saw whether the trend went on.
//
// A seasonal amount learns only from how its day's miss differs from the mean miss. Otherwise the
// amounts would take up part of each change in the level, and leave behind a day that was out of
// stock meanwhile.
simd fn smooth(family: Family, history: [F64?], first_level: F64, first_amounts: [F64]) -> Fit {
  require first_amounts.size >= 1

  claim result.amounts.size == first_amounts.size
  claim every k in 0..lanes {
    has_lane(result, k, lane_after(family, k, history, first_level, first_amounts))
  }

  var levels = [first_level; lanes], trends = [0.0; lanes], squared_error = [0.0; lanes]
  var amounts = first_amounts.map(amount => [amount; lanes]), phase = 0
  var mean_misses = [0.0; lanes]
  mean_miss_weight = 1.0 / F64(first_amounts.size)
  for at, day in history {
    invariant amounts.size == first_amounts.size and phase == at % amounts.size
    invariant every k in 0..lanes {
      fit = Fit { level: levels, trend: trends, amounts, mean_miss: mean_misses, squared_error }
      has_lane(fit, k, lane_after(family, k, history[..at], first_level, first_amounts))
    }

    for k in 0..lanes { trends[k] *= damping }

    if day is some(units) {
      var today = amounts[phase], misses = [0.0; lanes]
      for k in 0..lanes {
        levels[k] += trends[k]
        misses[k] = units - today[k] - levels[k]
        squared_error[k] += misses[k] * misses[k]
        levels[k] += family.level_weights[k] * misses[k]
        trends[k] += family.trend_weights[k] * misses[k]
      }

      if family.is_seasonal {
        for k in 0..lanes {
          today[k] += family.amount_weights[k] * (misses[k] - mean_misses[k])
          mean_misses[k] += mean_miss_weight * (misses[k] - mean_misses[k])
        }

        amounts[phase] = today
      }
    }

    phase = if phase + 1 == amounts.size { 0 } else { phase + 1 }
  }

  Fit { level: levels, trend: trends, amounts, mean_miss: mean_misses, squared_error }
}
