// The opening offsets as the claims state them. No figure is read for an unknown day, and no mean
// gives one any weight. None of this is built.

part of offsets

pub spec fn offsets_of(history: [F64?], season_days: Int) -> [F64] {
  require 1 <= season_days <= 1 << 56, history.size <= 1 << 56

  claim result.size == season_days

  last = history.find_last_where(day => day is not none)
    else return range_list(0, season_days).map(_ => 0.0)
  excesses = excesses_of(walk_back(history[..last + 1], season_days).days, season_days)
  center = pooled(excesses).total / pooled(excesses).weight
  range_list(0, season_days).map(phase => {
    excess = excesses[(last - phase).floor_mod(season_days)]
    if excess.weight > 0.0 { excess.total / excess.weight - center } else { 0.0 }
  })
}

spec fn excesses_of(days: [F64?], season_days: Int) -> [Mean] {
  require 1 <= season_days <= 1 << 56

  levels = chain_of(days, season_days, days.size.ceil_div(season_days)).levels
  range_list(0, season_days).map(place => excess_of(place, days, season_days, levels, levels.size))
}

spec fn pooled(means: [Mean]) -> Mean {
  last = means.last() else return Mean {}
  before = pooled(means[..means.size - 1])
  Mean { total: before.total + last.total, weight: before.weight + last.weight }
}

// `gap` is how many unknown days have been passed since the last of `days`.
spec data Walk { days: List<F64?>, gap: Int }

spec fn walk_back(history: [F64?], season_days: Int) -> Walk {
  require season_days >= 1

  claim result.gap >= 0 and result.days.size + result.gap <= history.size

  first = history.first() else return Walk { days: [], gap: 0 }
  later = walk_back(history[1..], season_days)
  if first is none { return Walk { ..later, gap: later.gap + 1 } }
  Walk { days: later.days + unknown(later.gap % season_days) + [first], gap: 0 }
}

spec fn unknown(count: Int) -> [F64?] { range_list(0, count).map(_ => none) }

// The levels of the first few seasons, and how far above its level each place was when last known.
spec data Chain { levels: List<F64>, excesses: List<F64?> }

spec fn chain_of(days: [F64?], season_days: Int, seasons: Int) -> Chain {
  require 1 <= season_days <= 1 << 56, seasons >= 0

  claim result.levels.size == seasons and result.excesses.size == season_days

  if seasons == 0 { return Chain { levels: [], excesses: unknown(season_days) } }

  before = chain_of(days, season_days, seasons - 1)
  season = days[min((seasons - 1) * season_days, days.size)..].first_items(season_days)
  own = level_by(season, before.excesses)
  level = if own.weight > 0.0 { own.total / own.weight } else { before.levels.last() else 0.0 }
  excesses = range_list(0, season_days).map(place => {
    if season.get(place) is some(some(units)) {
      some(units - level)
    } else {
      before.excesses[place]
    }
  })

  Chain { levels: before.levels + [level], excesses }
}

// The mean of the season's known days that have an excess, each without it.
spec fn level_by(season: [F64?], excesses: [F64?]) -> Mean {
  require season.size <= excesses.size

  last = season.last() else return Mean {}
  place = season.size - 1
  before = level_by(season[..place], excesses)
  units = last else return before
  excess = excesses[place] else return before
  with_figure(before, units - excess, 1.0)
}

spec fn excess_of(place: Int, days: [F64?], season_days: Int, levels: [F64], seasons: Int) -> Mean {
  require 0 <= place < season_days <= 1 << 56, 0 <= seasons <= levels.size

  if seasons == 0 { return Mean {} }
  season = seasons - 1
  before = excess_of(place, days, season_days, levels, season)
  at = season * season_days + place
  if at >= days.size { return before }
  units = days[at] else return before
  past_middle = (F64(place) + 0.5) / F64(season_days) - 0.5
  rise = rise_into(levels, if past_middle < 0.0 { season } else { season + 1 })
  weight = min(min(at + 1, days.size - at), season_days)
  with_figure(before, units - (levels[season] + past_middle * rise), F64(weight))
}

spec fn rise_into(levels: [F64], season: Int) -> F64 {
  if levels.size < 2 { return 0.0 }
  nearest = min(max(season, 1), levels.size - 1)
  levels[nearest] - levels[nearest - 1]
}

spec fn with_figure(mean: Mean, figure: F64, weight: F64) -> Mean {
  Mean { total: mean.total + weight * figure, weight: mean.weight + weight }
}
