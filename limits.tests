// What the library answers at the limits that README.md gives. These aren't the answers that a
// shop would like, so a change that improves one should change its test and README.md too.

import ./events
import ./helpers { after_high_season, ending_in_a_large_return, noisy, rounded }
import ./lifts { Lift }
import ./row { Forecast, LastNight, Plan }

// There's one kind of event. `marked` lists its days, past and planned, counted from the first.
data Product {
  history: List<F64?>,
  marked: List<Int> = [],
  plan: Plan = Plan { season: 7, withheld: 28, horizon: 7 },
  last_night: LastNight = LastNight { model: none, allowance: 0 },
}

fn selling(days: Size, units: fn(Int) -> Int) -> Product {
  Product { history: List.filled_by(days, day => some(F64(units(day)))) }
}

fn Product.outcome(self) -> events.LiftedOutcome {
  days = @history.size + @plan.horizon
  marks = List.filled_by(days, day => u8(if @marked.has(day) { 1 } else { 0 }))
  events.forecast(@history, marks, 1, @plan, @last_night)
}

fn Product.made(self) -> (Forecast, Lift) {
  :made(found, learned) = @outcome() else panic("the row was flagged")
  (found, learned[0])
}

// Returns the model, its typical error and the first week of the forecast.
fn Product.summary(self) -> Text {
  found = @made().0
  "{found.model.name} {rounded(found.typical_error)}: {found.units[..7].map(rounded).join(" ")}"
}

fn Product.total(self) -> Text { rounded(@made().0.units.sum()) }

test "an item that sold nothing lately is forecast at zero, and more withheld days help it" {
  // It sells every tenth day, until the last five weeks.
  var product = selling(210, day => if day % 10 == 4 and day < 175 { 5 } else { 0 })
  product.plan.horizon = 14
  expect product.made().0 == Forecast { model: :last_season, typical_error: 0.0, units: [0.0; 14] }

  product.plan.withheld = 84
  expect product.made().0.units.any(units => units > 0.0)
}

test "one large return is used as it stands, and can take the forecast to zero" {
  var product = Product { history: noisy(_ => 5.0) }
  product.plan.horizon = 14
  expect product.made().0.units.all(units => units > 2.0)

  product.history = ending_in_a_large_return()
  expect product.made().0.units.all(units => units == 0.0)
}

test "a slow seller whose promotion sold nothing gets nothing for the next one" {
  var product = selling(70, day => if day % 4 == 0 { 6 } else { 0 })
  product.marked = [33, 34, 71]
  expect product.made().1 == Lift { factor: 0.0, days: 2 }
  expect product.summary() == "level 2.5982: 1.5244 0 1.5244 1.5244 1.5244 1.5244 1.5244"
}

test "no lift raises an ordinary forecast of zero" {
  var product = selling(70, day => if day == 14 { 30 } else if day < 28 { 10 } else { 0 })
  product.marked = [14, 71]
  expect product.made().1 == Lift { factor: 6.0, days: 1 }
  expect product.summary() == "last_season 0: 0 0 0 0 0 0 0"
}

test "after a sharp drop, the old weekly pattern can leave most days at zero" {
  var product = Product { history: after_high_season(126) }
  product.plan.horizon = 28
  expect product.summary() == "trend_season 10.0151: 0 0 0 0 0 44.8823 0"
  expect product.total() == "154.3885"
}

test "last night's model can be kept though it forecasts next to nothing" {
  var product = selling(70, day => if day % 10 == 2 { 5 } else { 0 })
  product.history[69] = 0.001
  product.last_night = LastNight { model: :last_season, allowance: 10 }
  expect product.summary() == "last_season 1.6366: 0 0 0 0 0 0 0.001"
}

test "a yearly peak is missed unless a whole season is withheld" {
  var product = selling(1428, day => 10 + day % 9 + if 336 <= day % 364 <= 356 { 90 } else { 0 })
  product.plan = Plan { season: 364, withheld: 28, horizon: 21 }
  expect product.summary().starts_with("level 2.5465:")
  expect product.made().0.units.map(rounded) == List<Text>.filled(21, "14.8889")

  product.plan.withheld = 364
  expect product.summary().starts_with("season 2.836:")
  expect product.total() == "2183.7341"
}

test "selling out on a promotion's best day leaves its lift lower" {
  var product = selling(70, _ => 10)
  (product.history[30], product.history[31], product.history[32]) = (20.0, 20.0, 80.0)
  product.marked = [30, 31, 32, 71]
  expect product.made().1 == Lift { factor: 4.0, days: 3 }
  expect product.summary() == "last_season 0: 10 40 10 10 10 10 10"

  product.history[32] = none
  expect product.made().1 == Lift { factor: 2.0, days: 2 }
  expect product.summary() == "last_season 0: 10 20 10 10 10 10 10"
}

test "last season can repeat one huge order" {
  product = selling(70, day => if day == 69 { 500 } else { 10 + day % 11 })
  expect product.summary() == "last_season 91.1847: 18 19 20 10 11 12 500"
}

test "old history counts as enough, however long the item has been out of stock" {
  var product = selling(730, _ => 10)
  for day in 42..730 { product.history[day] = none }
  expect product.summary() == "last_season 0: 10 10 10 10 10 10 10"

  product.history[41] = none
  expect product.outcome() is :too_little_history
}

test "a day when the shop is always shut is forecast, even for an item that has stopped selling" {
  var product = selling(728, day => if day < 364 { 50 } else { 0 })
  for day in 6..728 by 7 { product.history[day] = none }
  expect product.summary() == "last_season 0: 0 0 0 0 0 0 25"
}
