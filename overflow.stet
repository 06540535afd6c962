// Lemmas for showing that large floats don't overflow. The prover follows ranges only up to 1e60,
// but it knows that rounding keeps results in order, one operand at a time.

pub proof fn sum_is_bounded(a: F64, b: F64, max_a: F64, max_b: F64) {
  require a.abs() <= max_a, b.abs() <= max_b, max_a.is_finite(), max_b.is_finite()

  claim -max_a + -max_b <= a + b <= max_a + max_b

  prove a + b <= max_a + b <= max_a + max_b
  prove -max_a + -max_b <= -max_a + b <= a + b
}

pub proof fn square_is_bounded(a: F64, limit: F64) {
  require a.abs() <= limit, limit.is_finite()

  claim a * a <= limit * limit or a * a <= -limit * -limit

  // Each factor in turn is moved out to the limit on its own side of zero.
  if a >= 0.0 {
    product_keeps_order(a, limit, a)
    product_keeps_order(a, limit, limit)
  } else {
    product_keeps_order(-limit, a, a)
    product_keeps_order(-limit, a, -limit)
  }
}

proof fn product_keeps_order(low: F64, high: F64, factor: F64) {
  require low.is_finite(), high.is_finite(), factor.is_finite(), low <= high

  claim if factor >= 0.0 { low * factor <= high * factor }
  claim if factor <= 0.0 { low * factor >= high * factor }
}
