fn is_exact(thousandths: Int) -> Bool {
  (own, next) = (length(i32(thousandths)), length(i32(thousandths + 1)))
  F64(own) * F64(unit) == F64(thousandths)
    and F64((own + next) * 0.5) * F64(unit) == F64(thousandths) + 0.5
}

// A block whose lengths are this short has no blur. The longest would be the first to go wrong.
test "short lengths, and the middles between them, are exact as floats" {
  for short in 1..=20_000 {
    expect is_exact(max_exact - short) and is_exact(short - max_exact) and is_exact(short - 10_000)
  }
}
