// The method of Teunter, Syntetos and Babai, for an item that rarely sells. It smooths the chance
// of a sale and the size of a sale apart, and forecasts their product. Unlike in Croston's method,
// the forecast fades when an item stops selling. It's fitted in lanes, as in smoothing.stet.

import ../demand { known, mean_of }

const lanes = 16

// There's a lane for each pair of these.
const chance_weights = [0.005, 0.02, 0.05, 0.15]
const size_weights = [0.02, 0.05, 0.15, 0.3]

// Says whether at least a quarter of the known days had no sale. That's about where Syntetos and
// Boylan draw the line, at 1.32 days between sales.
pub fn is_rare(history: [F64?]) -> Bool {
  4 * history.count(day => day == 0.0) >= demand.known_days(history)
}

pub fn predict(history: [F64?], horizon: Size) -> List<F64> {
  claim result.size == horizon
  claim every units in result { is_rate_of(known(history), units) }

  proof sales_are_on_known_days(history)
  sales = history.count(day => day is some(units) and units != 0.0)
  if sales == 0 { return List.filled(horizon, 0.0) }

  chance = F64(sales) / F64(demand.known_days(history))
  List.filled(horizon, best_rate(history, chance, demand.mean(history) / chance))
}

// Returns the units a day of the lane that best predicted each next day. An unknown day isn't a day
// without a sale, so it leaves the chance as it is.
simd fn best_rate(history: [F64?], first_chance: F64, first_size: F64) -> F64 {
  claim is_best_rate(known(history), first_chance, first_size, result)

  var chances = [first_chance; lanes], sizes = [first_size; lanes], squared_error = [0.0; lanes]
  for at, day in history {
    invariant every k in 0..lanes {
      lane = lane_after(known(history[..at]), k, first_chance, first_size)
      identical(lane, Lane { chance: chances[k], size: sizes[k], squared_error: squared_error[k] })
    }

    units = day else continue
    sold = if units != 0.0 { 1.0 } else { 0.0 }
    for k in 0..lanes {
      miss = units - chances[k] * sizes[k]
      squared_error[k] += miss * miss
      chances[k] += chance_weights[k / 4] * (sold - chances[k])
      sizes[k] += sold * size_weights[k % 4] * (units - sizes[k])
    }
  }

  best = squared_error.find_min_by(error => error) else panic("there are 16 lanes")
  prove every other in squared_error { other.is_nan() or squared_error[best] <= other }
  prove is_best_lane(known(history), best, first_chance, first_size)
  chances[best] * sizes[best]
}

// The model, stated from the known days' figures alone, so that a stock-out can't affect it.
pub spec fn is_rate_of(figures: [F64], rate: F64) -> Bool {
  sales = figures.count(units => units != 0.0)
  if sales == 0 { return rate == 0.0 }
  chance = F64(sales) / F64(figures.size)
  is_best_rate(figures, chance, mean_of(figures) / chance, rate)
}

spec fn is_best_rate(figures: [F64], first_chance: F64, first_size: F64, rate: F64) -> Bool {
  any best in 0..lanes {
    lane = lane_after(figures, best, first_chance, first_size)
    is_best_lane(figures, best, first_chance, first_size)
      and identical(rate, lane.chance * lane.size)
  }
}

spec fn is_best_lane(figures: [F64], best: Int, first_chance: F64, first_size: F64) -> Bool {
  require 0 <= best < lanes

  every k in 0..lanes {
    other = lane_after(figures, k, first_chance, first_size).squared_error
    other.is_nan() or lane_after(figures, best, first_chance, first_size).squared_error <= other
  }
}

spec data Lane { chance: F64, size: F64, squared_error: F64 }

spec fn lane_after(figures: [F64], k: Int, first_chance: F64, first_size: F64) -> Lane {
  require 0 <= k < lanes

  units = figures.last()
    else return Lane { chance: first_chance, size: first_size, squared_error: 0.0 }
  before = lane_after(figures[..figures.size - 1], k, first_chance, first_size)
  sold = if units == 0.0 { 0.0 } else { 1.0 }
  miss = units - before.chance * before.size
  Lane {
    chance: before.chance + chance_weights[k / 4] * (sold - before.chance),
    size: before.size + sold * size_weights[k % 4] * (units - before.size),
    squared_error: before.squared_error + miss * miss,
  }
}

proof fn sales_are_on_known_days(history: [F64?]) {
  claim history.count(day => day is some(units) and units != 0.0)
    == known(history).count(units => units != 0.0)
}
