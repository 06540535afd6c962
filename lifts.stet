// Learns how many times its usual sales a product sells on each kind of event.

part lifts_spec

pub type Kinds = Int where 0 <= it <= 255

// `days` is how many marked days the factor rests on.
pub data Lift { factor: F64, days: Int }

const max_factor = 100.0

// A usual figure is the mean of up to this many ordinary days on each side.
const days_each_side = 4

// Usual figures are added up in 840ths of a unit, since every number of days from 1 to 8 divides
// that. The total of whole sales and returns is then exact.
const parts_in_a_unit = 840

// Fractional sales and returns that cancel can leave a speck, which would give the largest lift. So
// usual figures count as totalling zero up to this share of their gross total.
const speck_share = 1e-12

// The totals of one kind's days. `gross_parts` is `usual_parts` with returns taken as positive.
data Tally { sold: F64 = 0.0, usual_parts: F64 = 0.0, gross_parts: F64 = 0.0, days: Int = 0 }

// Returns a lift for each kind, from kind 1 on. There's a mark for each day of the history.
pub fn learn(history: [F64?], marks: [u8], kinds: Kinds, season: Size) -> List<Lift> {
  require season >= 1, marks.size == history.size
  require every mark in marks { mark <= kinds }

  claim never panics
  claim terminates
  claim result.size == kinds
  claim every at, lift in result {
    is_lift_of(totals_before(history, marks, season, at + 1, history.size), lift)
  }

  // Whatever was sold, a lift is in range, and one that rests on no days changes no forecast.
  claim every lift in result {
    0.0 <= lift.factor <= 100.0 and (lift.days > 0 or lift.factor == 1.0)
  }

  // A search outward from each marked day would take quadratic time over a long event. So this
  // keeps its place among the ordinary figures of each day of the season.
  figures = ordinary_figures_by_phase(history, marks, season)
  var passed = List.filled(season, 0), tallies = List.filled(kinds, Tally {})
  for day, mark in marks {
    invariant every other, count in passed {
      count == ordinary_figures(history, marks, season, other, 0, day).size
    }

    invariant every at, tally in tallies {
      tally.has_totals(totals_before(history, marks, season, at + 1, day))
    }

    sold = history[day] else continue
    phase = day % season
    proof figures_split(history, marks, season, phase, day + 1, history.size)
    if mark == 0 {
      passed[phase] += 1
    } else {
      nearby = nearest(figures[phase], passed[phase])
      prove identical(nearby, neighbors(history, marks, season, day))
      tallies[mark - 1].add(sold, nearby)
    }
  }

  tallies.map(tally => tally.lift())
}

fn ordinary_figures_by_phase(history: [F64?], marks: [u8], season: Size) -> List<List<F64>> {
  require season >= 1, marks.size == history.size

  claim result.size == season
  claim every phase, found in result {
    identical(found, ordinary_figures(history, marks, season, phase, 0, history.size))
  }

  var figures = List.filled(season, List<F64>())
  for day, mark in marks {
    if mark == 0 and history[day] is some(units) { figures[day % season].push(units) }
  }

  figures
}

// Returns the figures on both sides of a marked day that comes after `passed` of them.
fn nearest(figures: [F64], passed: Int) -> [F64] {
  require 0 <= passed <= figures.size

  figures[max(passed - days_each_side, 0)..min(passed + days_each_side, figures.size)]
}

// A day that has no ordinary days to be compared with is left out.
fn Tally.add(edit self, sold: F64, nearby: [F64]) {
  if nearby.is_empty() { return }
  @sold += sold
  parts = F64(parts_in_a_unit / nearby.size)
  @usual_parts += nearby.sum() * parts
  @gross_parts += gross(nearby) * parts
  @days += 1
}

fn gross(figures: [F64]) -> F64 {
  claim identical(result, gross_of(figures))

  var total = 0.0
  for units in figures { total += units.abs() }

  total
}

fn Tally.lift(self) -> Lift {
  if @usual_parts <= speck_share * @gross_parts { return Lift { factor: 1.0, days: 0 } }
  ratio = @sold * F64(parts_in_a_unit) / @usual_parts
  Lift { factor: if ratio > 0.0 { min(ratio, max_factor) } else { 0.0 }, days: @days }
}
