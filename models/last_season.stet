// The forecast to beat: each day sells what it did a season earlier.

import ../demand

// A day that was out of stock is taken from the latest season that had it in stock. If none did,
// it gets the mean of the other days.
pub fn predict(history: [F64?], season: Size, horizon: Size) -> List<F64> {
  require season >= 1

  claim result.size == horizon

  var latest = List.filled(season, demand.mean(history)), phase = 0
  for day in history {
    if day is some(units) { latest[phase] = units }
    phase = if phase + 1 == season { 0 } else { phase + 1 }
  }

  List.filled_by(horizon, ahead => latest[(phase + ahead) % season])
}
