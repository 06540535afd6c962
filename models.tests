import ./helpers { largest_figures }

type Season = Int where 1 <= it <= 256

test "a falling trend stops at zero" {
  predicted = predict(:trend, List.filled_by(50, day => some(F64(100 - 2 * day))), 7, 20)
    else panic("it overflowed")
  expect predicted[5..] == [0.0; 15]
}

test "no model overflows on the largest figures" (signs: List<Bool?>, season: Season) {
  history = largest_figures(signs) + [some(1e100)]
  predicted = predict(each(Model.all), history, season, 30) else panic("it overflowed")
  expect predicted.all(units => 0.0 <= units < 1e105)
}

// This doesn't look at how the models work. Any weight on a made-up zero would show here.
test "a steady seller is forecast as steady, wherever it ran out" (
  is_out: List<Bool>,
  season: Season,
) {
  days = is_out.map(was_out => if was_out { none } else { some(12.0) })
  history = days + [some(12.0)] + days.reversed()
  expect predict(each(Model.all), history, season, 9) == some(List.filled(9, 12.0))
}

test "a model that overflows in either direction has no forecast" {
  history = List.filled(4, some(each(1e308, -1e308)))
  expect predict(each(Model.all[1..]), history, 2, 3) is none
}

// The claim about ties takes its order from the type, so it would miss a slip there.
test "the models are listed in the README's order" {
  expect Model.all == [:last_season, :level, :trend, :season, :trend_season, :intermittent]
}
