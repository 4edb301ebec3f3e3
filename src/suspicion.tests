test "the entropy is always inside its bounds" {
  for step in 1..20_000 {
    // These sweep from even sides to very uneven ones, and then on to the extreme.
    right = if step <= 19_000 { F64(step) / 38_000.0 } else { F64(0.9).powi(step - 19_000) / 2.0 }
    (low, high) = entropy_bounds(1.0 - 2.0 * right)
    expect low + 1e-13 < gain(1.0 - right, right) < high - 1e-13
  }
}
