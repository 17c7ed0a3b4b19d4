// Interval arithmetic on integers. A result includes every value that its operands could give.

part proofs/interval

import ./fraction { Fraction }

// All the numbers from low to high, including both and the fractions between them.
pub data Interval { low: Int, high: Int }

pub const fraction_bits = 30

// Sines and cosines are in fixed point, where this stands for 1.
pub const one = 1 << fraction_bits

pub spec fn Interval.has(self, x: Fraction) -> Bool {
  opaque

  not x.is_below(@low) and not x.is_above(@high)
}

// Says whether `part` isn't empty, and has no value that this lacks.
pub spec fn Interval.includes(self, part: Interval) -> Bool {
  @low <= part.low <= part.high <= @high
}

pub spec fn Interval.is_within(self, reach: Int) -> Bool {
  -reach <= @low <= reach and -reach <= @high <= reach
}

// How far from 0 either end is.
pub spec fn Interval.reach(self) -> Int { max(max(-@low, @low), max(-@high, @high)) }

pub inline fn Interval.exactly(value: Int) -> Interval {
  claim result.has(Fraction.whole(value))

  Interval { low: value, high: value }
}

pub inline fn Interval.plus(self, other: Interval) -> Interval {
  claim every x: Fraction, y: Fraction {
    if @has(x) and other.has(y) { result.has(x.plus(y)) }
  }

  Interval { low: @low + other.low, high: @high + other.high }
}

pub inline fn Interval.minus(self, other: Interval) -> Interval {
  claim every x: Fraction, y: Fraction {
    if @has(x) and other.has(y) { result.has(x.minus(y)) }
  }

  Interval { low: @low - other.high, high: @high - other.low }
}

pub inline fn Interval.times(self, other: Interval) -> Interval {
  claim if other.is_within(one) { result.is_within(@reach() * one) } by {
    // The result's ends are among these four products.
    product_reach(@low, other.low)
    product_reach(@low, other.high)
    product_reach(@high, other.low)
    product_reach(@high, other.high)
  }

  claim every x: Fraction, y: Fraction {
    if @has(x) and other.has(y) { result.has(x.times(y)) }
  } by {
    product_holds(self, x, other, y, result)
  }

  (a, b, c, d) = (@low * other.low, @low * other.high, @high * other.low, @high * other.high)
  Interval { low: min(min(a, b), min(c, d)), high: max(max(a, b), max(c, d)) }
}

// This is tighter than `times`, which can't tell that both factors have the same sign.
pub inline fn Interval.squared(self) -> Interval {
  claim if @is_within(one) { result.is_within(one * one) }
  claim every x: Fraction {
    if @has(x) { result.has(x.times(x)) }
  } by {
    square_holds(self, x, result)
  }

  nearest = max(max(@low, -@high), 0)
  farthest = max(-@low, @high)
  Interval { low: nearest * nearest, high: farthest * farthest }
}

// Divides by `one`, rounding both ends outward.
pub inline fn Interval.unscaled(self) -> Interval {
  claim every x: Fraction {
    if @has(x) { result.has(x.over(one)) }
  }

  Interval { low: @low >> fraction_bits, high: (@high + one - 1) >> fraction_bits }
}
