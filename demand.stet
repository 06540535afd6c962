// A product's demand has an item for each day, oldest first. It's none on a day when the product
// was out of stock, since nobody knows what would have sold. The models see only this form, so they
// can't mistake such a day for one without buyers.

// Errors are squared and added up, and figures beyond this could overflow there.
pub const max_units = 1e100

pub fn from_sales(sales: [F64], out_of_stock: [Bool]) -> List<F64?> {
  require sales.size == out_of_stock.size

  claim result.size == sales.size
  claim every day in 0..sales.size {
    if out_of_stock[day] {
      result[day] is none
    } else {
      result[day] is some(units) and identical(units, sales[day])
    }
  }

  List.filled_by(sales.size, day => if out_of_stock[day] { none } else { some(sales[day]) })
}

// Returns false if a known day has a NaN, an infinity or a figure too large to work with.
pub fn is_usable(demand: [F64?]) -> Bool {
  demand.all(day => day is none or (day is some(units) and units.abs() <= max_units))
}

pub fn known_days(demand: [F64?]) -> Int { demand.count(day => day is not none) }

// Returns the mean of the known days, of which there has to be one.
pub fn mean(demand: [F64?]) -> F64 {
  var total = 0.0
  for day in demand {
    if day is some(units) { total += units }
  }

  total / F64(known_days(demand))
}

// Returns where the last `count` known days begin. Counting only known days leaves something to
// judge the models on, even for a product that has been out of stock for weeks.
pub fn start_of_last(demand: [F64?], count: Int) -> Size {
  require 0 <= count <= known_days(demand)

  claim result <= demand.size and known_days(demand[result..]) == count

  var start = demand.size, found = 0
  while found < count {
    start -= 1
    if demand[start] is not none { found += 1 }
  }

  start
}
