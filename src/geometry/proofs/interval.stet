// Why a product's or a square's bounds hold the exact answer, for any fractions in the operands,
// and why they narrow when the operands do.
part of interval

proof fn product_holds(a: Interval, x: Fraction, b: Interval, y: Fraction, answer: Interval) {
  require a.has(x), b.has(y)
  require answer.low <= a.low * b.low <= answer.high, answer.low <= a.low * b.high <= answer.high
  require answer.low <= a.high * b.low <= answer.high, answer.low <= a.high * b.high <= answer.high
  claim answer.has(x.times(y))

  (low, high) = (answer.low, answer.high)
  between_ends(b.low, b.high, y, a.low, low, high)
  between_ends(b.low, b.high, y, a.high, low, high)
  between_ends(a.low, a.high, x, y.top, low * y.bottom, high * y.bottom)
}

proof fn square_holds(a: Interval, x: Fraction, answer: Interval) {
  require a.has(x)
  require answer.low == max(max(a.low, -a.high), 0) * max(max(a.low, -a.high), 0)
  require answer.high == max(-a.low, a.high) * max(-a.low, a.high)
  claim answer.has(x.times(x))

  (nearest, farthest) = (max(max(a.low, -a.high), 0), max(-a.low, a.high))
  size = max(x.top, -x.top)
  prove nearest * x.bottom <= size <= farthest * x.bottom
  squaring_keeps_order(nearest * x.bottom, size)
}

// If a multiple of each end is from low to high, so is that multiple of anything between the ends.
proof fn between_ends(first: Int, last: Int, x: Fraction, factor: Int, low: Int, high: Int) {
  require not x.is_below(first), not x.is_above(last)
  require low <= first * factor <= high, low <= last * factor <= high
  claim low * x.bottom <= x.top * factor <= high * x.bottom
}

proof fn squaring_keeps_order(a: Int, b: Int) {
  require 0 <= a <= b
  claim a * a <= b * b
}

// Narrowing the operands never widens a product or a square.
pub proof fn product_narrows(a: Interval, a_part: Interval, b: Interval, b_part: Interval) {
  require a.includes(a_part), b.includes(b_part)
  claim a.times(b).includes(a_part.times(b_part))

  answer = a.times(b)
  whole_product_holds(a, a_part.low, b, b_part.low, answer)
  whole_product_holds(a, a_part.low, b, b_part.high, answer)
  whole_product_holds(a, a_part.high, b, b_part.low, answer)
  whole_product_holds(a, a_part.high, b, b_part.high, answer)
}

pub proof fn square_narrows(a: Interval, part: Interval) {
  require a.includes(part)
  claim a.squared().includes(part.squared())

  (nearest, farthest) = (max(max(part.low, -part.high), 0), max(-part.low, part.high))
  squaring_keeps_order(max(max(a.low, -a.high), 0), nearest)
  squaring_keeps_order(nearest, farthest)
}

proof fn whole_product_holds(a: Interval, x: Int, b: Interval, y: Int, answer: Interval) {
  require a.low <= x <= a.high, b.low <= y <= b.high
  require answer.low <= a.low * b.low <= answer.high, answer.low <= a.low * b.high <= answer.high
  require answer.low <= a.high * b.low <= answer.high, answer.low <= a.high * b.high <= answer.high
  claim answer.low <= x * y <= answer.high
}

proof fn product_reach(a: Int, ratio: Int) {
  require -one <= ratio <= one
  claim -max(a, -a) * one <= a * ratio <= max(a, -a) * one
}

pub proof fn whole_holds(whole: Interval, part: Interval, x: Fraction) {
  require whole.includes(part), part.has(x)
  claim whole.has(x)
}
