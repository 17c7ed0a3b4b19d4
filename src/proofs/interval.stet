// Why a product's or a square's bounds hold the exact answer, for any fractions in the operands.
part of interval

proof fn product_holds(a: Interval, x: Fraction, b: Interval, y: Fraction, answer: Interval) {
  require a.has(x), b.has(y)
  require answer.low <= a.low * b.low <= answer.high, answer.low <= a.low * b.high <= answer.high
  require answer.low <= a.high * b.low <= answer.high, answer.low <= a.high * b.high <= answer.high
  claim answer.has(x.times(y))

  (low, high) = (answer.low, answer.high)
  between_ends(b.low, b.high, y, a.low, low, high)
  between_ends(b.low, b.high, y, a.high, low, high)
  between_ends(a.low, a.high, x, y.top, low * y.bottom, high * y.bottom)
}

proof fn square_holds(a: Interval, x: Fraction, answer: Interval) {
  require a.has(x)
  require answer.low == max(max(a.low, -a.high), 0) * max(max(a.low, -a.high), 0)
  require answer.high == max(-a.low, a.high) * max(-a.low, a.high)
  claim answer.has(x.times(x))

  (nearest, farthest) = (max(max(a.low, -a.high), 0), max(-a.low, a.high))
  size = max(x.top, -x.top)
  prove nearest * x.bottom <= size <= farthest * x.bottom
  squaring_keeps_order(nearest * x.bottom, size)
}

// If a multiple of each end is from low to high, so is that multiple of anything between the ends.
proof fn between_ends(first: Int, last: Int, x: Fraction, factor: Int, low: Int, high: Int) {
  require not x.is_below(first), not x.is_above(last)
  require low <= first * factor <= high, low <= last * factor <= high
  claim low * x.bottom <= x.top * factor <= high * x.bottom
}

proof fn squaring_keeps_order(a: Int, b: Int) {
  require 0 <= a <= b
  claim a * a <= b * b
}
