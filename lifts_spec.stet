// What a lift is, stated a day at a time for the claims in lifts.stet. It shares none of the code's
// constants or helpers.

part of lifts

// The figures of the ordinary days in `start..end` that fall on this day of the season.
spec fn ordinary_figures(
  history: [F64?],
  marks: [u8],
  season: Int,
  phase: Int,
  start: Int,
  end: Int,
) -> [F64] {
  require season >= 1, marks.size == history.size, 0 <= start <= end <= history.size

  claim result.size <= end - start

  if end == start { return [] }
  day = end - 1
  before = ordinary_figures(history, marks, season, phase, start, day)
  units = history[day] else return before
  if marks[day] == 0 and day % season == phase { before + [units] } else { before }
}

// The figures whose mean is the day's usual figure.
spec fn neighbors(history: [F64?], marks: [u8], season: Int, day: Int) -> [F64] {
  require season >= 1, marks.size == history.size, 0 <= day < history.size

  before = ordinary_figures(history, marks, season, day % season, 0, day)
  after = ordinary_figures(history, marks, season, day % season, day + 1, history.size)
  before[max(before.size - 4, 0)..] + after[..min(after.size, 4)]
}

spec fn gross_of(figures: [F64]) -> F64 {
  last = figures.last() else return 0.0
  gross_of(figures[..figures.size - 1]) + last.abs()
}

// The usual figures are in 840ths of a unit, and the gross ones take each return as positive.
pub spec data Totals { sold: F64, usual_parts: F64, gross_parts: F64, days: Int }

// Adds up the kind's in-stock days before `end` that have a usual figure.
pub spec fn totals_before(
  history: [F64?],
  marks: [u8],
  season: Int,
  kind: Int,
  end: Int,
) -> Totals {
  require season >= 1, marks.size == history.size, 0 <= end <= history.size

  claim 0 <= result.days <= end
  claim result.days > 0 or (result.usual_parts == 0.0 and result.gross_parts == 0.0)

  if end == 0 {
    return Totals { sold: 0.0, usual_parts: 0.0, gross_parts: 0.0, days: 0 }
  }

  day = end - 1
  before = totals_before(history, marks, season, kind, day)
  sold = history[day] else return before
  nearby = neighbors(history, marks, season, day)
  if marks[day] != kind or nearby.size == 0 { return before }
  Totals {
    sold: before.sold + sold,
    usual_parts: before.usual_parts + nearby.sum() * F64(840 / nearby.size),
    gross_parts: before.gross_parts + gross_of(nearby) * F64(840 / nearby.size),
    days: before.days + 1,
  }
}

pub spec fn is_lift_of(totals: Totals, lift: Lift) -> Bool {
  counts_as_zero = totals.usual_parts <= 1e-12 * totals.gross_parts
  if counts_as_zero { return identical(lift.factor, 1.0) and lift.days == 0 }

  ratio = totals.sold * 840.0 / totals.usual_parts
  identical(lift.factor, if ratio > 0.0 { min(ratio, 100.0) } else { 0.0 })
    and lift.days == totals.days
}

spec fn Tally.has_totals(self, totals: Totals) -> Bool {
  identical(totals, Totals {
    sold: @sold,
    usual_parts: @usual_parts,
    gross_parts: @gross_parts,
    days: @days,
  })
}

proof fn figures_split(
  history: [F64?],
  marks: [u8],
  season: Int,
  phase: Int,
  middle: Int,
  end: Int,
) {
  require season >= 1, marks.size == history.size, 0 <= middle <= end <= history.size

  claim identical(
    ordinary_figures(history, marks, season, phase, 0, end),
    ordinary_figures(history, marks, season, phase, 0, middle)
      + ordinary_figures(history, marks, season, phase, middle, end),
  )
}

pub proof fn totals_ignore_unknown_days(
  history: [F64?],
  a: [u8],
  b: [u8],
  season: Int,
  kind: Int,
  end: Int,
) {
  require season >= 1, a.size == history.size, b.size == history.size, 0 <= end <= history.size
  require every day, units in history { units is none or a[day] == b[day] }

  claim identical(
    totals_before(history, a, season, kind, end),
    totals_before(history, b, season, kind, end),
  )

  if end > 0 {
    day = end - 1
    totals_ignore_unknown_days(history, a, b, season, kind, day)
    figures_ignore_unknown_days(history, a, b, season, day % season, 0, day)
    figures_ignore_unknown_days(history, a, b, season, day % season, end, history.size)
  }
}

proof fn figures_ignore_unknown_days(
  history: [F64?],
  a: [u8],
  b: [u8],
  season: Int,
  phase: Int,
  start: Int,
  end: Int,
) {
  require season >= 1, a.size == history.size, b.size == history.size
  require 0 <= start <= end <= history.size
  require every day, units in history { units is none or a[day] == b[day] }

  claim identical(
    ordinary_figures(history, a, season, phase, start, end),
    ordinary_figures(history, b, season, phase, start, end),
  )
}
