// The method of Teunter, Syntetos and Babai, for an item that rarely sells. It smooths the chance
// of a sale and the size of a sale apart, and forecasts their product. Unlike in Croston's method,
// the forecast fades when an item stops selling. It's fitted in lanes, as in smoothing.stet.

import ../demand

const lanes = 16

// There's a lane for each pair of these.
const chance_weights = [0.005, 0.02, 0.05, 0.15]
const size_weights = [0.02, 0.05, 0.15, 0.3]

// Says whether at least a quarter of the known days had no sale. That's about where Syntetos and
// Boylan draw the line, at 1.32 days between sales.
pub fn is_rare(history: [F64?]) -> Bool {
  4 * history.count(day => day == 0.0) >= demand.known_days(history)
}

pub fn predict(history: [F64?], horizon: Size) -> List<F64> {
  claim result.size == horizon

  sales = history.count(day => day is some(units) and units != 0.0)
  if sales == 0 { return List.filled(horizon, 0.0) }

  chance = F64(sales) / F64(demand.known_days(history))
  List.filled(horizon, best_rate(history, chance, demand.mean(history) / chance))
}

// Returns the units a day of the lane that best predicted each next day. An unknown day isn't a day
// without a sale, so it leaves the chance as it is.
simd fn best_rate(history: [F64?], first_chance: F64, first_size: F64) -> F64 {
  var chances = [first_chance; lanes], sizes = [first_size; lanes], squared_error = [0.0; lanes]
  for day in history {
    units = day else continue
    sold = if units != 0.0 { 1.0 } else { 0.0 }
    for k in 0..lanes {
      miss = units - chances[k] * sizes[k]
      squared_error[k] += miss * miss
      chances[k] += chance_weights[k / 4] * (sold - chances[k])
      sizes[k] += sold * size_weights[k % 4] * (units - sizes[k])
    }
  }

  best = squared_error.find_min_by(error => error) else panic("there are 16 lanes")
  chances[best] * sizes[best]
}
