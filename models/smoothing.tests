import random
import ../helpers { figures_of }

fn days(count: Size, units: fn(Int) -> F64) -> List<F64?> {
  List.filled_by(count, day => some(units(day)))
}

fn are_near(actual: [F64], wanted: [F64], tolerance: F64) -> Bool {
  actual.size == wanted.size
    and every at in 0..actual.size { (actual[at] - wanted[at]).abs() <= tolerance }
}

// The claims and the plain fit both take their weights from the families, so they'd miss a slip
// there.
test "a family has a lane for each combination of weights" {
  made = family_of([0.125, 0.25, 0.5, 1.0], [0.25, 0.5], [0.0, 0.75])
  (weight, share, seasonal) = (each(0.125, 0.25, 0.5, 1.0), each(0.25, 0.5), each(0.0, 0.75))
  expect any k in 0..lanes {
    (made.level_weights[k], made.trend_weights[k], made.amount_weights[k])
      == (weight, weight * share, seasonal)
  }
}

test "a family learns just the parts that it's named for" {
  (family, has_trend, has_season) = each(
    (level_family, false, false),
    (trend_family, true, false),
    (season_family, false, true),
    (trend_season_family, true, true),
  )

  expect family.is_seasonal == has_season
  expect family.level_weights.all(weight => 0.0 < weight < 1.0)
  expect family.trend_weights.all(weight => if has_trend {
    0.0 < weight < 1.0
  } else {
    weight == 0.0
  })

  expect family.amount_weights.all(weight => if has_season {
    0.0 < weight < 1.0
  } else {
    weight == 0.0
  })
}

test "steady sales are forecast as they are, across a stock-out" {
  var history = days(60, _ => 12.0)
  for day in 45..60 { history[day] = none }
  expect predict(
    each(level_family, trend_family, season_family, trend_season_family),
    history,
    7,
    3,
  ) == [12.0; 3]
}

test "the level follows a step" {
  expect are_near(
    predict(level_family, days(60, day => if day < 40 { 5.0 } else { 50.0 }), 7, 2),
    [50.0; 2],
    0.01,
  )
}

test "the trend carries growth on, and fades" {
  predicted = predict(trend_family, days(100, day => F64(day)), 7, 2000)
  expect are_near(predicted[..3], [100.0, 101.0, 102.0], 0.5)
  expect 130.0 < predicted[1999] < 149.0
}

test "the season keeps its phase when the history isn't whole seasons" {
  var history = days(31, day => [10.0, 20.0, 60.0][day % 3])
  history[29] = none
  expect are_near(
    predict(each(season_family, trend_season_family), history, 3, 4),
    [20.0, 60.0, 10.0, 20.0],
    1e-9,
  )
}

// The textbook's recurrences, in their weighted-average form, for one choice of weights. They skip
// an out-of-stock day, which only fades the trend, and keep the recent mean miss out of the season.
// Returns the squared error and the forecast.
fn plain_fit(
  history: [F64?],
  season: Size,
  is_seasonal: Bool,
  alpha: F64,
  beta: F64,
  gamma: F64,
  horizon: Size,
) -> (F64, List<F64>) {
  var known = List<(Int, F64)>()
  for day, actual in history {
    if actual is some(units) { known.push((day, units)) }
  }

  var s = if is_seasonal { plain_amounts(known, season) } else { List.filled(season, 0.0) }
  var l = plain_mean(known.first_items(28).map(((day, units)) => units - s[day % season]))
  var b = 0.0, mean_miss = 0.0, error = 0.0, forecast = List<F64>()
  for day in 0..history.size + horizon {
    if day < history.size and history[day] is none {
      b *= 0.98
      continue
    }

    base = l + 0.98 * b
    expected = base + s[day % season]
    y = if history.get(day) is some(some(units)) { units } else { expected }
    if day >= history.size { forecast.push(expected) }
    error += (y - expected).powi(2)
    next = alpha * (y - s[day % season]) + (1.0 - alpha) * base
    b = beta * (next - l) + (1.0 - beta) * 0.98 * b
    if day < history.size {
      s[day % season] = gamma * (y - base - mean_miss) + (1.0 - gamma) * s[day % season]
      mean_miss = (y - expected + F64(season - 1) * mean_miss) / F64(season)
    }

    l = next
  }

  (error, forecast)
}

// Works from the README's words, on each in-stock day and its figure.
fn plain_amounts(known: [(Int, F64)], season: Size) -> List<F64> {
  // A day's age leaves out the whole seasons of each stock-out since.
  var ages = List.filled(known.size, 0)
  for at in reverse 1..known.size {
    ages[at - 1] = ages[at] + (known[at].0 - known[at - 1].0 - 1) % season + 1
  }

  // A season's level is a newer one's, plus the mean change since then on the days that they share.
  var levels = List<F64>()
  for number in 0..=ages[0] / season {
    var changed = List<F64>()
    for at, age in ages {
      newer = ages.find_where(other => other < age and other % season == age % season) else continue
      if age / season == number {
        changed.push(levels[ages[newer] / season] + known[at].1 - known[newer].1)
      }
    }

    levels.push(if changed.is_empty() { levels.last() else 0.0 } else { plain_mean(changed) })
  }

  // Each day's excess is listed as many times as its weight.
  var excesses = List.filled(season, List<F64>())
  for at, age in ages {
    position = (F64(age) - F64(season - 1) / 2.0) / F64(season)
    from = position.to_int_clamped(0, max(levels.size - 2, 0))
    rise = levels[min(from + 1, levels.size - 1)] - levels[from]
    excess = known[at].1 - levels[from] - (position - F64(from)) * rise
    excesses[known[at].0 % season].grow_by(min(1 + min(age, ages[0] - age), season), excess)
  }

  center = plain_mean(excesses.flatten())
  excesses.map(own => if own.is_empty() { 0.0 } else { plain_mean(own) - center })
}

fn plain_mean(xs: [F64]) -> F64 {
  var total = 0.0
  for x in xs { total += x }
  total / F64(xs.size)
}

type Season = Int where 1 <= it <= 9

test "the lanes agree with the best plain fit" (first: u8, rest: List<u8?>, season: Season) {
  family = each(level_family, trend_family, season_family, trend_season_family)
  history = figures_of(rest) + [some(F64(first))]
  fits = List.filled_by(lanes, k => {
    (alpha, beta) = (family.level_weights[k], family.trend_weights[k] / family.level_weights[k])
    plain_fit(history, season, family.is_seasonal, alpha, beta, family.amount_weights[k], 10)
  })

  // The two forms round differently, so any of the fits that tie for best will do.
  predicted = predict(family, history, season, 10)
  expect fits.any(((error, forecast)) => {
    fits.all(((other, _)) => error <= other + 1e-6) and are_near(predicted, forecast, 1e-6)
  })
}

// This looks only at forecasts. The stock-out lasts whole seasons, so that all three of the days
// that are compared fall on the same day of the season.
test "a stock-out of any length moves tomorrow's forecast by at most a day's trend" (
  first: u8,
  rest: List<u8?>,
  season: Season,
  seasons_out: u8,
) {
  family = each(level_family, trend_family, season_family, trend_season_family)
  history = [some(F64(first))] + figures_of(rest)
  before = predict(family, history, season, season + 1)
  after = predict(family, history + List<F64?>.filled(season * seasons_out, none), season, 1)

  // A season of the forecast adds at least one day's trend, faded once more than tomorrow's.
  most_trend = (before[season] - before[0]).abs() / 0.98
  expect (after[0] - before[0]).abs() <= most_trend + 1e-9
}

test "whole seasons out of stock change no seasonal forecast, wherever they fall" (
  before: List<u8?>,
  after: List<u8?>,
  season: Season,
  seasons_out: u8,
) {
  (start, end) = (figures_of(before), [some(1.0)] + figures_of(after))
  stock_out = List<F64?>.filled(season * seasons_out, none)
  usual = predict(season_family, start + end, season, 10)
  expect predict(season_family, start + stock_out + end, season, 10) == usual
  expect predict(season_family, List<F64?>.filled(seasons_out, none) + start + end, season, 10)
    == usual
}

test "a change of level reaches a day of the season that was out of stock all through it" {
  var history = days(200, day => if day < 100 { 200.0 } else { 20.0 })
  for day in 1..198 by 2 { history[day] = none }
  expect are_near(
    predict(each(season_family, trend_season_family), history, 2, 2),
    [20.0, 20.0],
    1.0,
  )
}

// The next two tests make up sales from a level and a pattern, and look only at the forecast.
test "a level that drifts puts no step in the forecast, wherever the history begins" (seed: u32) {
  var rng = random.new(seed)
  season = 100 + rng.below(300)
  size = 2 * season + rng.below(2 * season)
  pattern = List.filled_by(season, _ => 100.0 * rng.float())

  // The level's slope goes evenly from one of these to the other, so it's never over a unit a day.
  (first_slope, last_slope) = (2.0 * rng.float() - 1.0, 2.0 * rng.float() - 1.0)
  history = days(size, day => {
    mean_slope = first_slope + (last_slope - first_slope) * F64(day) / F64(2 * size)
    2000.0 + mean_slope * F64(day) + pattern[day % season]
  })

  // Over a whole season, the forecast passes the anniversary of the first day.
  predicted = predict(each(season_family, trend_season_family), history, season, season)
  var previous = history[size - 1].map(units => units - pattern[(size - 1) % season]) else 0.0
  for ahead, units in predicted {
    base = units - pattern[(size + ahead) % season]
    expect (base - previous).abs() <= 10.0
    previous = base
  }
}

test "a day of the season gets its own amount, whenever it was in stock" (seed: u32) {
  var rng = random.new(seed)
  (season, seasons) = (2 + rng.below(13), 100)
  pattern = List.filled_by(season, _ => 50.0 * rng.float())
  (before, after, change) = (200.0 * rng.float(), 200.0 * rng.float(), rng.below(30 * season))
  var history = days(seasons * season, day => {
    pattern[day % season] + if day < 40 * season + change { before } else { after }
  })

  // Each day but one is always in stock, or only for a few seasons at the start or at the end.
  for phase in 1..season {
    (few, when) = (1 + rng.below(5), rng.below(3))
    for at in 0..seasons {
      if (when == 1 and at >= few) or (when == 2 and at < seasons - few) {
        history[at * season + phase] = none
      }
    }
  }

  predicted = predict(each(season_family, trend_season_family), history, season, season)
  expect are_near(predicted, pattern.map(amount => after + amount), 3.0)
}
