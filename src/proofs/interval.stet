// Why each operation's result holds the exact answer, for any fractions in its operands.
part of interval

proof fn sum_holds(a: Interval, x: Fraction, b: Interval, y: Fraction, answer: Interval) {
  require a.has(x), b.has(y)
  require answer.low == a.low + b.low, answer.high == a.high + b.high
  claim answer.has(x.plus(y))

  scaling_keeps_order(a.low * x.bottom, x.top, a.high * x.bottom, y.bottom)
  scaling_keeps_order(b.low * y.bottom, y.top, b.high * y.bottom, x.bottom)
}

proof fn difference_holds(a: Interval, x: Fraction, b: Interval, y: Fraction, answer: Interval) {
  require a.has(x), b.has(y)
  require answer.low == a.low - b.high, answer.high == a.high - b.low
  claim answer.has(x.minus(y))

  scaling_keeps_order(a.low * x.bottom, x.top, a.high * x.bottom, y.bottom)
  scaling_keeps_order(b.low * y.bottom, y.top, b.high * y.bottom, x.bottom)
}

proof fn product_holds(a: Interval, x: Fraction, b: Interval, y: Fraction, answer: Interval) {
  require a.has(x), b.has(y)
  require answer.low <= a.low * b.low <= answer.high, answer.low <= a.low * b.high <= answer.high
  require answer.low <= a.high * b.low <= answer.high, answer.low <= a.high * b.high <= answer.high
  claim answer.has(x.times(y))

  (low, high) = (answer.low, answer.high)
  between_ends(b.low, b.high, y, a.low, low, high)
  between_ends(b.low, b.high, y, a.high, low, high)
  between_ends(a.low, a.high, x, y.top, low * y.bottom, high * y.bottom)
}

proof fn square_holds(a: Interval, x: Fraction, answer: Interval) {
  require a.has(x)
  require answer.low == max(max(a.low, -a.high), 0) * max(max(a.low, -a.high), 0)
  require answer.high == max(-a.low, a.high) * max(-a.low, a.high)
  claim answer.has(x.times(x))

  (nearest, farthest) = (max(max(a.low, -a.high), 0), max(-a.low, a.high))
  size = max(x.top, -x.top)
  prove nearest * x.bottom <= size <= farthest * x.bottom
  squaring_keeps_order(nearest * x.bottom, size)
  squaring_keeps_order(size, farthest * x.bottom)
  prove size * size == x.top * x.top
}

proof fn unscaled_holds(a: Interval, x: Fraction, answer: Interval) {
  require a.has(x)
  require answer.low * one <= a.low, a.high <= answer.high * one
  claim answer.has(x.over(one))

  mul_monotonic(answer.low * one, a.low, x.bottom)
  mul_monotonic(a.high, answer.high * one, x.bottom)
}

// Comparing an interval's ends with a limit settles how everything in it compares.
pub proof fn limit_holds(a: Interval, x: Fraction, limit: Int) {
  require a.has(x)
  claim if a.high < limit { x.is_below(limit) }
  claim if a.high <= limit { not x.is_above(limit) }
  claim if a.low > limit { x.is_above(limit) }
  claim if a.low >= limit { not x.is_below(limit) }
}

// If a multiple of each end is from low to high, so is that multiple of anything between the ends.
proof fn between_ends(first: Int, last: Int, x: Fraction, factor: Int, low: Int, high: Int) {
  require not x.is_below(first), not x.is_above(last)
  require low <= first * factor <= high, low <= last * factor <= high
  claim low * x.bottom <= x.top * factor <= high * x.bottom

  scaling_keeps_order(low, first * factor, high, x.bottom)
  scaling_keeps_order(low, last * factor, high, x.bottom)
  scaling_keeps_order(first * x.bottom, x.top, last * x.bottom, max(factor, -factor))
}

proof fn scaling_keeps_order(a: Int, b: Int, c: Int, factor: Int) {
  require a <= b <= c, factor >= 0
  claim a * factor <= b * factor <= c * factor
}

proof fn squaring_keeps_order(a: Int, b: Int) {
  require 0 <= a <= b
  claim a * a <= b * b
}
