import random
import ./helpers { ending_in_a_large_return, figures_of }

const elevens = List.filled_by(70, day => some(F64(10 + day % 11)))
const usual_answer = "trend 3.3510: 14.7911 14.7920 14.7930"

// ---- The allowance ----

test "a product with no model from last night gets the winner" {
  expect summary(elevens) == usual_answer
  expect made(elevens, three_days, none, each(0, 10, 100)) == made(elevens, three_days)
}

test "last night's model is kept just when its error is within the allowance" {
  expect describe(made(elevens, three_days, :season, 23))
    == "season 4.0975: 15.1819 14.8692 14.5469"
  expect describe(made(elevens, three_days, :season, 22)) == usual_answer
}

test "last season can be kept too" {
  expect describe(made(elevens, three_days, :last_season, 28))
    == "last_season 4.2720: 18.0000 19.0000 20.0000"
  expect describe(made(elevens, three_days, :last_season, 27)) == usual_answer
}

test "an allowance of 0 keeps a model that's behind only by rounding" {
  // A trend is all but gone after sales have been settled for so long.
  history = settled_long_ago(0.2, 0.2)
  (winner, kept) = (made(history, three_days), made(history, three_days, :trend, 0))
  expect winner.model is :level and kept.model is :trend
  expect kept.typical_error > winner.typical_error
}

test "a kept model costs no more than the allowance" (
  days: List<i8?>,
  season: Few,
  withheld: Few,
  allowance: Percent,
) {
  history = List.filled(9, some(1.0)) + figures_of(days)
  (plan, model) = (Plan { season, withheld, horizon: 4 }, each(Model.all))
  (winner, found) = (made(history, plan), made(history, plan, model, allowance))
  expect found == winner or found.model == model
  expect some(found.units) == models.predict(found.model, history, season, 4)
  expect found.typical_error == withheld_error(found.model, history, plan)
  expect found.model is :last_season
    or found.typical_error < withheld_error(:last_season, history, plan)

  // The margin is a trillionth of the largest figure, which is at most 128. The rest is rounding.
  expect 100.0 * (found.typical_error - 129e-12) <= F64(100 + allowance) * winner.typical_error
}

// ---- It has to be tried, and not passed over ----

test "a model that isn't tried tonight isn't kept" {
  expect describe(made(elevens, three_days, :intermittent, 100)) == usual_answer
  daily = Plan { ..three_days, season: 1 }
  expect made(elevens, daily, each(Model.season, :trend_season), 100) == made(elevens, daily)
}

test "a rare item keeps the intermittent model" {
  history = List.filled_by(70, day => some(if day % 4 == 0 { 6.0 } else { 0.0 }))
  expect describe(made(history, three_days, :intermittent, 1))
    == "intermittent 2.5990: 1.5418 1.5418 1.5418"
  expect describe(made(history, three_days, :intermittent, 0))
    == "level 2.5981: 1.5117 1.5117 1.5117"
}

// Like the tests of overflow in row_choice.tests, this goes in below the check for usable figures.
test "a model that overflows when it's fitted again isn't kept" {
  history = overflowing_on_a_refit()
  expect withheld_error(:level, history, pairs) == 0.0

  last_night = LastNight { model: :level, allowance: 100 }
  expect kept_forecast(
    history,
    pairs,
    baseline_of(history, pairs),
    last_night,
    best_forecast(history, pairs, baseline_of(history, pairs)),
  ) is none
}

// ---- It has to beat last season ----

test "a model that only ties with last season isn't kept" {
  history = List.filled(70, some(each(0.0, 0.1, 7.0)))
  expect made(history, three_days, each(Model.all), each(0, 100)).model is :last_season
}

test "a model that's within the allowance isn't kept if last season did better" {
  history = List.filled_by(70, day => some(F64(10 + day % 11 + 2 * (day % 7))))
  (winner, level) = (made(history, three_days), withheld_error(:level, history, three_days))
  expect winner.model is not :last_season
  expect withheld_error(:last_season, history, three_days) < level < 2.0 * winner.typical_error
  expect made(history, three_days, :level, 100) == winner
}

// ---- It can't forecast nothing in place of something ----

// Sells 5 on every tenth day of 70, from day `first` on.
fn every_tenth_day(first: Int) -> List<F64?> {
  List.filled_by(70, day => some(if day % 10 == first { 5.0 } else { 0.0 }))
}

test "a model that forecasts nothing isn't kept when the winner forecasts something" {
  expect describe(made(every_tenth_day(2), three_days, :last_season, 10))
    == "level 1.5465: 0.5233 0.5233 0.5233"
}

test "a model whose only sale is on a coming day past the horizon is kept" {
  expect describe(made(every_tenth_day(9), three_days, :last_season, 100))
    == "last_season 2.5000: 0.0000 0.0000 0.0000"
}

test "a model that forecasts nothing is kept when the winner does too" {
  history = ending_in_a_large_return()
  (winner, kept) = (made(history, four_weeks), made(history, four_weeks, :level, 100))
  expect winner.model is :trend and winner.units == [0.0; 28]
  expect kept.model is :level and kept.units == [0.0; 28]
}

test "keeping a model never takes a rare seller from something to nothing" (seed: u32) {
  var rng = random.new(seed)
  one_in = 5 + rng.below(30)
  history = List.filled_by(70, _ => {
    some(if rng.below(one_in) == 0 { F64(rng.below(8) - 2) } else { 0.0 })
  })

  found = made(history, four_weeks, each(Model.all), rng.below(101))
  expect found.units.sum() > 0.0 or made(history, four_weeks).units.sum() == 0.0
}
