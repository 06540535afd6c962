// Works out what each day of the season adds, for the seasonal models to start from. Each known day
// is compared with the level of its own time. Against one mean of the whole history, a day of the
// season would look busy just because it was seen while the item sold more.

part offsets_spec

data Mean { total: F64 = 0.0, weight: F64 = 0.0 }

fn Mean.add(edit self, figure: F64, weight: F64) {
  @total += weight * figure
  @weight += weight
}

fn Mean.value(self) -> F64? {
  if @weight > 0.0 { @total / @weight } else { none }
}

// Returns how far each day of the season is above the level, or 0 for one that's never known.
pub fn opening_offsets(history: [F64?], season_days: Size) -> List<F64> {
  require season_days >= 1

  claim result.size == season_days
  claim identical(result, offsets_of(history, season_days))

  last = history.find_last_where(day => day is not none) else return List.filled(season_days, 0.0)
  days = newest_first(history[..last + 1], season_days)
  levels = season_levels(days, season_days)
  rises = rises_of(levels)
  excesses =
    List.filled_by(season_days, place => excess_at(place, days, season_days, levels, rises))
  prove identical(excesses, excesses_of(days, season_days))
  center = overall_mean(excesses)
  List.filled_by(season_days, phase => {
    excess = excesses[(last - phase).floor_mod(season_days)]
    if excess.value() is some(mean) { mean - center } else { 0.0 }
  })
}

// Returns the days back to the first known one. A stock-out loses its whole seasons, so that how
// long it lasted changes nothing. From here on, seasons and places are counted in this list.
fn newest_first(history: [F64?], season_days: Size) -> List<F64?> {
  require season_days >= 1

  claim identical(result, walk_back(history, season_days).days)

  var days = List<F64?>(), gap = 0
  days.reserve(history.size)
  for at, day in reverse history {
    invariant identical(Walk { days, gap }, walk_back(history[at..], season_days))

    if day is none {
      gap += 1
    } else {
      if gap > 0 { days.grow_by(gap % season_days, none) }
      days.push(day)
      gap = 0
    }
  }

  days
}

// Returns each season's level, less the newest one's. A day is compared with its own place in a
// newer season, so the level doesn't depend on which days were in stock.
fn season_levels(days: [F64?], season_days: Size) -> List<F64> {
  require season_days >= 1

  claim identical(result, chain_of(days, season_days, days.size.ceil_div(season_days)).levels)

  var level = 0.0, excesses = List<F64?>.filled(season_days, none)
  var levels = List<F64>()
  seasons = days.size.ceil_div(season_days)
  levels.reserve(seasons)
  for at in 0..seasons {
    invariant identical(Chain { levels, excesses }, chain_of(days, season_days, at))
    invariant identical(level, levels.last() else 0.0)

    season = days[at * season_days..].first_items(season_days)
    level = level_without(season, excesses).value() else level
    levels.push(level)
    note_excesses(season, level, edit excesses)
  }

  levels
}

// `excesses` has how far each place was above its season's level, when it was last known.
fn level_without(season: [F64?], excesses: [F64?]) -> Mean {
  require season.size <= excesses.size

  claim identical(result, level_by(season, excesses))

  var level = Mean {}
  for place, day in season {
    if day is some(units) and excesses[place] is some(excess) { level.add(units - excess, 1.0) }
  }

  level
}

fn note_excesses(season: [F64?], level: F64, edit excesses: [F64?]) {
  require season.size <= excesses.size

  for place, day in season {
    if day is some(units) { excesses[place] = units - level }
  }
}

// Returns how the level changes from the middle of one season to the next. The first item leads
// into the first season and the last leads out of the last, so those two repeat their neighbors.
fn rises_of(levels: [F64]) -> List<F64> {
  if levels.size < 2 { return List.filled(levels.size + 1, 0.0) }
  List.filled_by(levels.size + 1, at => {
    season = at.clamp(1, levels.size - 1)
    levels[season] - levels[season - 1]
  })
}

// Returns how far the known days at this place in the season are above the level. Their weights
// fade out over a season at each end, so neither end's time of year puts a step in the offsets.
fn excess_at(place: Size, days: [F64?], season_days: Size, levels: [F64], rises: [F64]) -> Mean {
  require place < season_days, rises.size == levels.size + 1
  require levels.size == days.size.ceil_div(season_days)
  proved require every season, rise in rises { identical(rise, rise_into(levels, season)) }

  claim identical(result, excess_of(place, days, season_days, levels, levels.size))

  past_middle = (F64(place) + 0.5) / F64(season_days) - 0.5
  side = if past_middle < 0.0 { 0 } else { 1 }
  var excess = Mean {}, at: Int = place
  for season, middle in levels {
    invariant at == season * season_days + place

    if at < days.size and days[at] is some(units) {
      level = middle + past_middle * rises[season + side]
      excess.add(units - level, F64(min(min(at + 1, days.size - at), season_days)))
    }

    at += season_days
  }

  excess
}

fn overall_mean(means: [Mean]) -> F64 {
  claim identical(result, pooled(means).total / pooled(means).weight)

  var total = 0.0, weight = 0.0
  for at, mean in means {
    invariant identical(Mean { total, weight }, pooled(means[..at]))

    total += mean.total
    weight += mean.weight
  }

  total / weight
}
