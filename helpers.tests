// The conversions and made-up histories that the tests of several modules share.

import random

// Turns drawn days into a history.
pub fn figures_of<N: Number>(days: [N?]) -> List<F64?> {
  days.map(day => day.map(units => F64(units)))
}

// Turns drawn signs into a history of the largest usable sales and returns.
pub fn largest_figures(signs: [Bool?]) -> List<F64?> {
  signs.map(day => day.map(is_up => if is_up { 1e100 } else { -1e100 }))
}

pub fn rounded(figure: F64) -> Text { figure.to_fixed(4).without_trailing_zeros() }

// Returns 30 weeks of sales, each within 3 units of its expected value.
pub fn noisy(expected: fn(Int) -> F64) -> List<F64?> {
  var rng = random.new(1)
  List.filled_by(210, day => some(expected(day) + 6.0 * rng.float() - 3.0))
}

// Sells about 5 a day, until 3,000 come back on the last day.
pub fn ending_in_a_large_return() -> List<F64?> {
  var history = noisy(_ => 5.0)
  history[209] = -3000.0
  history
}

// Sells 70 a week from day 94 on, and ten times that before.
pub fn after_high_season(days: Size) -> List<F64?> {
  week = [7.0, 7.0, 8.0, 9.0, 11.0, 17.0, 11.0]
  List.filled_by(days, day => some(week[day % 7] * if day < 94 { 10.0 } else { 1.0 }))
}
