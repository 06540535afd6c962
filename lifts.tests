import random
import ./helpers { figures_of }

const unlearned = Lift { factor: 1.0, days: 0 }

test "a lift is one total over another, and not a mean of each day's ratio" {
  history: List<F64?> = [10.0, 70.0, 50.0, 110.0]
  expect learn(history, [0, 0, 1, 1], 2, 2) == [Lift { factor: 2.0, days: 2 }, unlearned]
}

test "a usual figure is one mean of both sides, and a short side isn't made up from the other" {
  history: List<F64?> = [900.0, 1.0, 2.0, 3.0, 4.0, 30.0, 40.0]
  expect learn(history, [0, 0, 0, 0, 0, 1, 0], 1, 1) == [Lift { factor: 3.0, days: 1 }]
}

test "a day with no usual figure is left out, but one whose usual figure is zero counts" {
  expect learn([10.0, none, 20.0, 5.0], [0, 0, 1, 1], 1, 2) == [Lift { factor: 2.0, days: 1 }]
  expect learn([10.0, 0.0, 20.0, 5.0], [0, 0, 1, 1], 1, 2) == [Lift { factor: 2.5, days: 2 }]
}

test "nothing is learned where sales and returns cancel" {
  // The usual figures are 1/5, 2/5 and -3/5, and as floats those add up to more than zero.
  history = ([1.0, 2.0, -3.0] + List.filled(12, 0.0) + [1.0, 0.0, 0.0]).map(units => some(units))
  expect learn(history, List.filled(15, u8(0)) + [1, 1, 1], 1, 3) == [unlearned]
}

test "a total counts as zero up to a trillionth of the sales and returns that make it up" {
  expect learn([6e11, 1.0 - 6e11, 2.0], [0, 0, 1], 1, 1) == [unlearned]
  expect learn([4e11, 1.0 - 4e11, 2.0], [0, 0, 1], 1, 1) == [Lift { factor: 4.0, days: 1 }]
}

test "a ratio that overflows is held at 100, and one that underflows isn't a negative zero" {
  expect learn([1e-300, 1e100], [0, 1], 1, 1) == [Lift { factor: 100.0, days: 1 }]
  expect learn([1e100, -1e-300], [0, 1], 1, 1)[0].factor.bits() == 0
}

test "the last of 255 kinds is learned" {
  expect learn([2.0, 3.0], [0, 255], 255, 1)
    == List.filled(254, unlearned) + [Lift { factor: 1.5, days: 1 }]
}

// Works from the README's words, in exact fractions of whole sales.
fn plain_lift(sales: [Int?], marks: [u8], kind: u8, season: Int) -> Lift {
  var sold = 0, numerator = 0, denominator = 1, days = 0
  for day, mark in marks {
    units = sales[day] else continue
    var before = List<Int>(), after = List<Int>()
    for other in day % season..sales.size by season {
      if marks[other] == 0 and sales[other] is some(figure) {
        if other < day { before.push(figure) } else { after.push(figure) }
      }
    }

    nearby = before.last_items(4) + after.first_items(4)
    if mark != kind or nearby.is_empty() { continue }
    sold += units
    days += 1
    (top, bottom) =
      (numerator * nearby.size + nearby.sum() * denominator, denominator * nearby.size)
    (numerator, denominator) = (top / top.gcd(bottom), bottom / top.gcd(bottom))
  }

  if numerator <= 0 { return unlearned }
  Lift { factor: (F64(sold * denominator) / F64(numerator)).clamp(0.0, 100.0), days }
}

test "the lifts are those of a plain search for each day's neighbors" (seed: u32) {
  var rng = random.new(seed)
  (season, days, least) = (each(1, 3, 7), rng.below(120), each(0, -9))
  sales =
    List.filled_by(days, _ => if rng.below(5) == 0 { none } else { some(least + rng.below(20)) })
  marked_in_ten = rng.below(11)
  marks =
    List.filled_by(days, _ => u8(if rng.below(10) < marked_in_ten { 1 + rng.below(3) } else { 0 }))
  expect learn(figures_of(sales), marks, 3, season)
    == List.filled_by(3, at => plain_lift(sales, marks, u8(at + 1), season))
}

// Small figures make totals that cancel common, and whole ones have been checked above.
test "a lift is the same whatever unit the sales are in" (seed: u32) {
  var rng = random.new(seed)
  (season, days, unit) = (each(1, 3), rng.below(40), each(0.1, 1.0 / 3.0, 1e-30, 1e30))
  sales = List.filled_by(days, _ => rng.below(7) - 3)
  marks = List.filled_by(days, _ => u8(if rng.below(4) == 0 { 1 + rng.below(3) } else { 0 }))
  whole = learn(sales.map(units => some(F64(units))), marks, 3, season)
  for at, lift in learn(sales.map(units => some(unit * F64(units))), marks, 3, season) {
    expect lift.days == whole[at].days and (lift.factor - whole[at].factor).abs() <= 1e-9
  }
}
