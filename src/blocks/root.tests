test "each polynomial is within its error, over its whole range" {
  (polynomial, known) = (each(Polynomial.all), each(least_known, 0.7, 1.0, 1.9999, 96.0))
  scale: F32 = each(0.005, 1.0, 1_048_576.0)
  terms = terms_near(known, scale, is_cubic: polynomial is :cubic)

  // With the known root as the foot, the last rounding is of a small number, as in a real level.
  start = polynomial.start(known, foot: known, scale: scale, bias: 0.0)
  for step in -1000..=1000 {
    root = known * (1.0 + polynomial.max_change * 1.0001 * F32(step) / 1000.0)
    w = root.mul_add(root, -known * known)
    exact = (F64(known) * F64(known) + F64(w)).sqrt() - F64(known)
    found = F64(polynomial.at(w, start, terms)) / F64(scale)
    expect found.is_near(exact, F64(max_error * known))
  }
}
