import ../helpers { figures_of }

// Sells 10 units every fifth day.
fn every_fifth(days: Size) -> List<F64?> {
  List.filled_by(days, day => some(if day % 5 == 2 { 10.0 } else { 0.0 }))
}

expect is_rare([0.0, 1.0, 1.0, 1.0, none])
expect not is_rare([0.0, 1.0, 1.0, 1.0, 1.0, none, none])
expect predict([0.0, none, 0.0], 2) == [0.0, 0.0]

test "rare sales are spread over the days" {
  expect predict(every_fifth(100), 3).all(units => (units - 2.0).abs() < 0.05)
}

test "the forecast fades over days without sales, but not over a stock-out" {
  expect predict(every_fifth(100) + List.filled(100, some(0.0)), 1)[0] < 0.3
  expect predict(every_fifth(100) + List<F64?>.filled(100, none), 1) == predict(every_fifth(100), 1)
}

// The method as it's published, for one pair of weights. Returns the squared error and the rate.
fn plain_fit(known: [F64], chance_weight: F64, size_weight: F64) -> (F64, F64) {
  sales = known.filter(units => units != 0.0)
  var chance = F64(sales.size) / F64(known.size), size = 0.0, error = 0.0
  for units in sales { size += units / F64(sales.size) }
  for units in known {
    error += (units - chance * size).powi(2)
    chance *= 1.0 - chance_weight
    if units != 0.0 {
      chance += chance_weight
      size = size_weight * units + (1.0 - size_weight) * size
    }
  }

  (error, chance * size)
}

test "the lanes agree with the best plain fit" (days: List<i8?>) {
  history = figures_of(days) + [some(0.0)]
  known = history.filter_map(day => day)
  var fits = List<(F64, F64)>()
  for chance_weight in [0.005, 0.02, 0.05, 0.15] {
    for size_weight in [0.02, 0.05, 0.15, 0.3] {
      fits.push(plain_fit(known, chance_weight, size_weight))
    }
  }

  // The two forms round differently, so any of the fits that tie for best will do.
  predicted = predict(history, 1)[0]
  expect fits.any(((error, rate)) => {
    fits.all(((other, _)) => error <= other + 1e-6) and (predicted - rate).abs() <= 1e-6
  })
}
