// A product's demand has an item for each day, oldest first. It's none on a day when the product
// was out of stock, since nobody knows what would have sold. The models see only this form, so they
// can't mistake such a day for one without buyers.

import ./overflow

// Errors are squared and added up, and figures beyond this could overflow there.
pub const max_units = 1e100

pub fn from_sales(sales: [F64], out_of_stock: [Bool]) -> List<F64?> {
  require sales.size == out_of_stock.size

  claim result.size == sales.size
  claim every day in 0..sales.size {
    if out_of_stock[day] {
      result[day] is none
    } else {
      result[day] is some(units) and identical(units, sales[day])
    }
  }

  List.filled_by(sales.size, day => if out_of_stock[day] { none } else { some(sales[day]) })
}

// Returns false if a known day has a NaN, an infinity or a figure too large to work with.
pub fn is_usable(demand: [F64?]) -> Bool {
  demand.all(day => day is none or (day is some(units) and units.abs() <= max_units))
}

pub fn known_days(demand: [F64?]) -> Int { demand.count(day => day is not none) }

// The figures of the known days, in order. An unknown day leaves no trace here, so what's stated in
// terms of these can't count it as zero or as anything else.
pub spec fn known(demand: [F64?]) -> [F64] {
  claim result.size == demand.count(day => day is not none)

  last = demand.last() else return []
  before = known(demand[..demand.size - 1])
  if last is some(units) { before + [units] } else { before }
}

pub proof fn known_splits(demand: [F64?], start: Int) {
  require 0 <= start <= demand.size

  claim identical(known(demand), known(demand[..start]) + known(demand[start..]))

  if start < demand.size { known_splits(demand[..demand.size - 1], start) }
}

pub spec fn total_of(figures: [F64]) -> F64 {
  last = figures.last() else return 0.0
  total_of(figures[..figures.size - 1]) + last
}

pub spec fn mean_of(figures: [F64]) -> F64 { total_of(figures) / F64(figures.size) }

pub fn total(demand: [F64?]) -> F64 {
  claim identical(result, total_of(known(demand)))

  var sum = 0.0
  for day in demand {
    if day is some(units) { sum += units }
  }

  sum
}

// Returns the mean of the known days, of which there has to be one.
pub fn mean(demand: [F64?]) -> F64 {
  claim identical(result, mean_of(known(demand)))

  total(demand) / F64(known_days(demand))
}

// Returns where the last `count` known days begin. Counting only known days leaves something to
// judge the models on, even for a product that has been out of stock for weeks.
pub fn start_of_last(demand: [F64?], count: Int) -> Size {
  require 0 <= count <= known_days(demand)

  claim result <= demand.size and known_days(demand[result..]) == count

  // It's the one known day that has `count` of them from there on.
  claim if count >= 1 { begins_last(demand, count, result) }
  claim every day in 0..demand.size {
    if begins_last(demand, count, day) { day == result }
  }

  var start = demand.size, found = 0
  while found < count {
    start -= 1
    if demand[start] is not none { found += 1 }
  }

  start
}

// Says that `day` is the first of the last `count` known days.
pub spec fn begins_last(demand: [F64?], count: Int, day: Int) -> Bool {
  0 <= day < demand.size
    and demand[day] is not none
    and demand[day..].count(later => later is not none) == count
}

// Adding a usable figure to a float of this size changes nothing, so no total can get past it.
pub const max_total = 1e120

pub spec fn is_in_range(demand: [F64?]) -> Bool {
  every day in demand {
    if day is some(units) { units.abs() <= max_units }
  }
}

pub proof fn total_is_bounded(demand: [F64?]) {
  require is_in_range(demand)

  claim total_of(known(demand)).abs() <= max_total

  if demand.last() is some(last) {
    earlier = demand[..demand.size - 1]
    total_is_bounded(earlier)
    if last is some(units) {
      overflow.sum_is_bounded(total_of(known(earlier)), units, max_total, max_units)
    }
  }
}
