// Works out the seasonal amounts that the seasonal models start from. Each known day is compared
// with the level of its own time. Against one mean of the whole history, a day of the season would
// look busy just because it was seen while the item sold more.
//
// `season` is the season's length in days. A day of the season is counted in two ways:
// - Its `phase` counts forward from the history's first day, as in the models.
// - Its `place` counts back from the last known day. So does a season's `number`, from 0.
//
// A known day's `excess` is how far it's above the level of its time. A phase's seasonal amount is
// the mean excess of its days, less that of all the days.

part amounts_spec

data Mean { total: F64 = 0.0, weight: F64 = 0.0 }

fn Mean.add(edit self, figure: F64, weight: F64) {
  @total += weight * figure
  @weight += weight
}

fn Mean.value(self) -> F64? {
  if @weight > 0.0 { @total / @weight } else { none }
}

// Returns the seasonal amount of each phase, or 0 for one that's never known.
pub fn opening_amounts(history: [F64?], season: Size) -> List<F64> {
  require season >= 1

  claim result.size == season
  claim identical(result, amounts_of(history, season))

  last = history.find_last_where(day => day is not none) else return List.filled(season, 0.0)
  days = newest_first(history[..last + 1], season)
  levels = season_levels(days, season)
  rises = rises_of(levels)
  mean_excesses =
    List.filled_by(season, place => mean_excess_at(place, days, season, levels, rises))
  prove identical(mean_excesses, mean_excesses_of(days, season))
  center = overall_mean(mean_excesses)
  List.filled_by(season, phase => {
    place = (last - phase).floor_mod(season)
    if mean_excesses[place].value() is some(mean) { mean - center } else { 0.0 }
  })
}

// Returns the days back to the first known one. A stock-out loses its whole seasons, so that how
// long it lasted changes nothing. Places and seasons' numbers are counted in this list.
fn newest_first(history: [F64?], season: Size) -> List<F64?> {
  require season >= 1

  claim identical(result, walk_back(history, season).days)

  var days = List<F64?>(), gap = 0
  days.reserve(history.size)
  for at, day in reverse history {
    invariant identical(Walk { days, gap }, walk_back(history[at..], season))

    if day is none {
      gap += 1
    } else {
      if gap > 0 { days.grow_by(gap % season, none) }
      days.push(day)
      gap = 0
    }
  }

  days
}

// Returns each season's level, less the newest one's. A day is compared with its own place in a
// newer season, so the level doesn't depend on which days were in stock.
fn season_levels(days: [F64?], season: Size) -> List<F64> {
  require season >= 1

  claim identical(result, chain_of(days, season, days.size.ceil_div(season)).levels)

  var level = 0.0, newer_excesses = List<F64?>.filled(season, none)
  var levels = List<F64>()
  seasons = days.size.ceil_div(season)
  levels.reserve(seasons)
  for number in 0..seasons {
    invariant identical(Chain { levels, newer_excesses }, chain_of(days, season, number))
    invariant identical(level, levels.last() else 0.0)

    figures = days[number * season..].first_items(season)
    level = level_without(figures, newer_excesses).value() else level
    levels.push(level)
    note_excesses(figures, level, edit newer_excesses)
  }

  levels
}

// Returns the mean of one season's known figures, each without its place's excess in the nearest
// newer season that has one.
fn level_without(figures: [F64?], newer_excesses: [F64?]) -> Mean {
  require figures.size <= newer_excesses.size

  claim identical(result, level_by(figures, newer_excesses))

  var level = Mean {}
  for place, day in figures {
    if day is some(units) and newer_excesses[place] is some(excess) {
      level.add(units - excess, 1.0)
    }
  }

  level
}

fn note_excesses(figures: [F64?], level: F64, edit newer_excesses: [F64?]) {
  require figures.size <= newer_excesses.size

  for place, day in figures {
    if day is some(units) { newer_excesses[place] = units - level }
  }
}

// Returns how the level changes from the middle of one season to the next. The first item leads
// into the first season and the last leads out of the last, so those two repeat their neighbors.
fn rises_of(levels: [F64]) -> List<F64> {
  if levels.size < 2 { return List.filled(levels.size + 1, 0.0) }
  List.filled_by(levels.size + 1, number => {
    nearest = number.clamp(1, levels.size - 1)
    levels[nearest] - levels[nearest - 1]
  })
}

// Returns the mean excess of the known days at this place. Their weights fade out over a season at
// each end, so neither end's time of year puts a step in the amounts.
fn mean_excess_at(place: Size, days: [F64?], season: Size, levels: [F64], rises: [F64]) -> Mean {
  require place < season, rises.size == levels.size + 1
  require levels.size == days.size.ceil_div(season)
  proved require every number, rise in rises { identical(rise, rise_into(levels, number)) }

  claim identical(result, mean_excess_of(place, days, season, levels, levels.size))

  // A place in the first half of a season is on the line that leads into that season's middle,
  // `rises[number]`. One in the second half is on the line that leads out, `rises[number + 1]`.
  past_middle = (F64(place) + 0.5) / F64(season) - 0.5
  half = if past_middle < 0.0 { 0 } else { 1 }
  var mean = Mean {}, at: Int = place
  for number, middle in levels {
    invariant at == number * season + place

    if at < days.size and days[at] is some(units) {
      level = middle + past_middle * rises[number + half]
      mean.add(units - level, F64(min(min(at + 1, days.size - at), season)))
    }

    at += season
  }

  mean
}

fn overall_mean(means: [Mean]) -> F64 {
  claim identical(result, pooled(means).total / pooled(means).weight)

  var total = 0.0, weight = 0.0
  for at, mean in means {
    invariant identical(Mean { total, weight }, pooled(means[..at]))

    total += mean.total
    weight += mean.weight
  }

  total / weight
}
