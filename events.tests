import random
import ./helpers { rounded }
import ./models { Model }

const weeks = Plan { season: 7, withheld: 28, horizon: 3 }

data Product {
  history: List<F64?>,
  past: List<u8>,
  planned: List<u8> = [0, 1, 2],
  last_night: LastNight = LastNight { model: none, allowance: 0 },
}

fn selling(days: Size, units: fn(Int) -> Int) -> Product {
  Product {
    history: List.filled_by(days, day => some(F64(units(day)))),
    past: List.filled(days, 0),
  }
}

fn steady() -> Product { selling(70, _ => 10) }

// Marks the days from `first` to `last`, which then sell `units` each.
fn Product.marked(take self, first: Size, last: Size, kind: u8, units: F64?) -> Product {
  for day in first..=last { (@past[day], @history[day]) = (kind, units) }
  self
}

fn Product.outcome(self) -> LiftedOutcome {
  forecast(@history, @past + @planned, 2, weeks, @last_night)
}

fn Product.made(self) -> (Forecast, List<Lift>) {
  :made(found, learned) = @outcome() else panic("the row was flagged")
  (found, learned)
}

// Returns the model, its typical error, the forecast and the lifts.
fn Product.summary(self) -> Text {
  (found, learned) = @made()
  days = found.units.map(rounded).join(" ")
  factors = learned.map(lift => "{rounded(lift.factor)} on {lift.days}").join(", ")
  "{found.model.name} {rounded(found.typical_error)}: {days}; {factors}"
}

test "last week's promotion lifts only the day when another is planned" {
  expect steady().marked(63, 69, 1, 30.0).summary() == "last_season 0: 10 30 10; 3 on 7, 1 on 0"
  expect steady().marked(63, 69, 0, 30.0).made().0.units == [30.0; 3]
}

test "selling out during a promotion leaves its lift on fewer days" {
  product = steady().marked(63, 66, 1, 30.0).marked(67, 69, 1, none)
  expect product.summary() == "last_season 0: 10 30 10; 3 on 4, 1 on 0"
}

test "a marked day is compared with its own day of the week" {
  var product = selling(70, day => 10 * (1 + day % 7))
    .marked(14, 14, 1, 50.0)
    .marked(20, 20, 1, 110.0)
    .marked(30, 30, 2, 0.0)
  product.planned = [1, 2, 1]
  expect product.summary() == "last_season 0: 20 0 60; 2 on 2, 0 on 1"
}

test "a growing item's marked day is compared with the weeks around it" {
  product = selling(110, day => 10 + day).marked(0, 0, 1, 55.0).marked(77, 77, 1, 174.0)
  expect product.summary() == "trend 2.8211: 119.7684 241.3153 121.5292; 2 on 2, 1 on 0"
}

test "a usual figure reaches past a stock-out" {
  product = selling(110, day => 10 + day).marked(70, 70, 0, none).marked(77, 77, 1, 167.0)
  expect product.summary() == "trend 2.3702: 119.7684 241.3155 121.5293; 2 on 1, 1 on 0"
}

test "a lift is held between 0 and 100" {
  product = steady().marked(20, 20, 1, -5.0).marked(30, 30, 2, 50_000.0)
  expect product.summary() == "last_season 0: 10 0 1000; 0 on 1, 100 on 1"
}

test "nothing is learned from a day that usually sells nothing" {
  product = selling(70, day => if day % 7 == 6 { 0 } else { 10 }).marked(20, 20, 1, 6.0)
  expect product.summary() == "last_season 0: 10 10 10; 1 on 0, 1 on 0"
}

// Its day 20 is marked, and that day's usual figure is a sixth of 0.1 + 0.2 + `returned`.
fn with_fractional_sundays(returned: F64) -> Product {
  var product = selling(70, day => if day % 7 == 6 { 0 } else { 10 }).marked(20, 20, 1, 6.0)
  (product.history[6], product.history[13], product.history[27]) = (0.1, 0.2, returned)
  Product { ..product, planned: [0, 1, 0] }
}

test "nothing is learned from a day whose fractional sales and returns cancel" {
  (found, learned) = with_fractional_sundays(-0.3).made()
  expect learned[0] == Lift { factor: 1.0, days: 0 }
  expect found.units.map(rounded) == ["10", "10", "10"]
  expect with_fractional_sundays(-0.29).made().1[0] == Lift { factor: 100.0, days: 1 }
}

test "nothing is learned from an event that happens every season" {
  var product = steady()
  for day in 0..70 by 7 { product = product.marked(day, day, 1, 30.0) }
  expect product.summary() == "last_season 0: 10 10 10; 1 on 0, 1 on 0"
}

test "a mark above the kinds comes first, then too little history, then a bad figure" {
  bad_figure = steady().marked(69, 69, each(0, 1), each(F64.nan(), F64.infinity(), -1e101))
  expect bad_figure.outcome() is :bad_sales
  short = bad_figure.marked(0, 28, 2, 30.0)
  expect short.outcome() is :too_little_history
  expect short.marked(5, 5, each(3, 255), each(some(10.0), none)).outcome() is :bad_events
}

test "a kept model's forecast is lifted" {
  var product = selling(70, day => 10 + day % 11).marked(35, 35, 1, 32.25)
  product.planned = [0, 1, 0]
  expect product.made().0.model is :trend
  product.last_night = LastNight { model: :last_season, allowance: 50 }
  (found, learned) = product.made()
  expect found.model is :last_season and rounded(found.typical_error) == "4.0311"
  expect found.units == [18.0, 38.0, 20.0]
  expect learned[0] == Lift { factor: 2.0, days: 1 }
}

// No short row of usable figures has so large a forecast, so this goes in below the models.
expect lifted(1e307, 1, [Lift { factor: 100.0, days: 1 }]) == F64.max_value()

// Its first six weeks are ordinary, so it always has enough history.
fn drawn(edit rng: random.Rng) -> Product {
  var product = selling(140, day => day / 9 + day % 7 + rng.below(9) - 2)
  for day in 42..140 {
    if rng.below(4) == 0 { product.past[day] = u8(1 + rng.below(2)) }
    if rng.below(8) == 0 { product.history[day] = none }
  }

  product.last_night = LastNight { model: Model.all.get(rng.below(7)), allowance: rng.below(101) }
  product
}

test "whatever the marked days sold, the ordinary forecast is as if they were out" (seed: u32) {
  var rng = random.new(seed), product = drawn(edit rng), without = copy product.history
  product.planned = [0, 0, 0]
  for day, mark in product.past {
    if mark != 0 {
      (product.history[day], without[day]) = (some(1e100 * (rng.float() - 0.5)), none)
    }
  }

  expect row.forecast(without, weeks, product.last_night) == :made(product.made().0)
  product.last_night.model = none
  expect row.forecast(without, weeks, product.last_night) == :made(product.made().0)
}

test "a planned event changes its own day and nothing else" (seed: u32) {
  var rng = random.new(seed), product = drawn(edit rng)
  product.planned = [0, 0, 0]
  var expected = product.made()
  (ahead, kind) = (rng.below(3), 1 + rng.below(2))
  product.planned[ahead] = u8(kind)
  expected.0.units[ahead] *= expected.1[kind - 1].factor
  expect product.made() == expected
}

test "a marked day that's out of stock might as well not be marked" (seed: u32) {
  var rng = random.new(seed), product = drawn(edit rng)
  before = product.made()
  for day, units in product.history {
    if units is none { product.past[day] = 0 }
  }

  expect product.made() == before
}

test "last night's model changes no lift" (seed: u32) {
  var rng = random.new(seed), product = drawn(edit rng)
  learned = product.made().1
  product.last_night.model = none
  expect product.made().1 == learned
}
