// Exact fractions of any size. Claims use them to speak of a leg's true length, with no rounding.

pub spec data Fraction { top: Int, bottom: Int } where bottom > 0

pub spec fn Fraction.whole(n: Int) -> Fraction { Fraction { top: n, bottom: 1 } }

pub spec fn Fraction.plus(self, other: Fraction) -> Fraction {
  Fraction { top: @top * other.bottom + other.top * @bottom, bottom: @bottom * other.bottom }
}

pub spec fn Fraction.minus(self, other: Fraction) -> Fraction {
  Fraction { top: @top * other.bottom - other.top * @bottom, bottom: @bottom * other.bottom }
}

pub spec fn Fraction.times(self, other: Fraction) -> Fraction {
  Fraction { top: @top * other.top, bottom: @bottom * other.bottom }
}

pub spec fn Fraction.over(self, divisor: Int) -> Fraction {
  require divisor > 0

  Fraction { top: @top, bottom: @bottom * divisor }
}

pub spec fn Fraction.is_below(self, n: Int) -> Bool { @top < n * @bottom }
pub spec fn Fraction.is_above(self, n: Int) -> Bool { @top > n * @bottom }
