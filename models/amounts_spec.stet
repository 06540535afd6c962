// The opening amounts as the claims state them. No figure is read for an unknown day, and no mean
// gives one any weight. None of this is built.

part of amounts

pub spec fn amounts_of(history: [F64?], season: Int) -> [F64] {
  require 1 <= season <= 1 << 56, history.size <= 1 << 56

  claim result.size == season

  last =
    history.find_last_where(day => day is not none) else return range_list(0, season).map(_ => 0.0)
  mean_excesses = mean_excesses_of(walk_back(history[..last + 1], season).days, season)
  center = pooled(mean_excesses).total / pooled(mean_excesses).weight
  range_list(0, season).map(phase => {
    mean = mean_excesses[(last - phase).floor_mod(season)]
    if mean.weight > 0.0 { mean.total / mean.weight - center } else { 0.0 }
  })
}

spec fn mean_excesses_of(days: [F64?], season: Int) -> [Mean] {
  require 1 <= season <= 1 << 56

  levels = chain_of(days, season, days.size.ceil_div(season)).levels
  range_list(0, season).map(place => mean_excess_of(place, days, season, levels, levels.size))
}

spec fn pooled(means: [Mean]) -> Mean {
  last = means.last() else return Mean {}
  before = pooled(means[..means.size - 1])
  Mean { total: before.total + last.total, weight: before.weight + last.weight }
}

// `gap` is how many unknown days have been passed since the last of `days`.
spec data Walk { days: List<F64?>, gap: Int }

spec fn walk_back(history: [F64?], season: Int) -> Walk {
  require season >= 1

  claim result.gap >= 0 and result.days.size + result.gap <= history.size

  first = history.first() else return Walk { days: [], gap: 0 }
  later = walk_back(history[1..], season)
  if first is none { return Walk { ..later, gap: later.gap + 1 } }
  Walk { days: later.days + unknown(later.gap % season) + [first], gap: 0 }
}

spec fn unknown(count: Int) -> [F64?] { range_list(0, count).map(_ => none) }

// The levels of the first few seasons, and each place's excess in the oldest of them that has it.
spec data Chain { levels: List<F64>, newer_excesses: List<F64?> }

spec fn chain_of(days: [F64?], season: Int, seasons: Int) -> Chain {
  require 1 <= season <= 1 << 56, seasons >= 0

  claim result.levels.size == seasons and result.newer_excesses.size == season

  if seasons == 0 { return Chain { levels: [], newer_excesses: unknown(season) } }

  before = chain_of(days, season, seasons - 1)
  figures = days[min((seasons - 1) * season, days.size)..].first_items(season)
  own = level_by(figures, before.newer_excesses)
  level = if own.weight > 0.0 { own.total / own.weight } else { before.levels.last() else 0.0 }
  newer_excesses = range_list(0, season).map(place => {
    if figures.get(place) is some(some(units)) {
      some(units - level)
    } else {
      before.newer_excesses[place]
    }
  })

  Chain { levels: before.levels + [level], newer_excesses }
}

// The mean of the season's known days that have an excess, each without it.
spec fn level_by(figures: [F64?], newer_excesses: [F64?]) -> Mean {
  require figures.size <= newer_excesses.size

  last = figures.last() else return Mean {}
  place = figures.size - 1
  before = level_by(figures[..place], newer_excesses)
  units = last else return before
  excess = newer_excesses[place] else return before
  with_figure(before, units - excess, 1.0)
}

spec fn mean_excess_of(place: Int, days: [F64?], season: Int, levels: [F64], seasons: Int) -> Mean {
  require 0 <= place < season <= 1 << 56, 0 <= seasons <= levels.size

  if seasons == 0 { return Mean {} }
  number = seasons - 1
  before = mean_excess_of(place, days, season, levels, number)
  at = number * season + place
  if at >= days.size { return before }
  units = days[at] else return before
  past_middle = (F64(place) + 0.5) / F64(season) - 0.5
  rise = rise_into(levels, if past_middle < 0.0 { number } else { number + 1 })
  weight = min(min(at + 1, days.size - at), season)
  with_figure(before, units - (levels[number] + past_middle * rise), F64(weight))
}

spec fn rise_into(levels: [F64], number: Int) -> F64 {
  if levels.size < 2 { return 0.0 }
  nearest = min(max(number, 1), levels.size - 1)
  levels[nearest] - levels[nearest - 1]
}

spec fn with_figure(mean: Mean, figure: F64, weight: F64) -> Mean {
  Mean { total: mean.total + weight * figure, weight: mean.weight + weight }
}
