type Angle = Int where -half_turn <= it <= half_turn

const precise_bits = 56
const precise_pi: i128 = 226_375_608_064_910_089  // This is pi times 2^56, rounded.

// Sums the Taylor series of the sine (from power 1) or the cosine (from power 0), with no floats.
// It returns 56 bits of fraction, of which the last ten may be wrong.
fn taylor_series(angle: Int, first_power: Int) -> i128 {
  unit = i128(1) << precise_bits
  x = precise_pi * i128(angle) / i128(half_turn)
  var term = if first_power == 1 { x } else { unit }, sum = i128(0), power = first_power
  while term != 0 {
    sum += term
    term = -(term * x / unit * x / unit) / i128((power + 1) * (power + 2))
    power += 2
  }

  sum
}

// The slack covers the series' own error. It's a 65,536th of a step of the fixed point.
fn is_around(bounds: Interval, precise: i128) -> Bool {
  step = i128(1) << (precise_bits - interval.fraction_bits)
  i128(bounds.low) * step - 1024 <= precise <= i128(bounds.high) * step + 1024
}

fn Turn.spans(self, other: Turn) -> Bool {
  hull(@sine, other.sine) == @sine and hull(@cosine, other.cosine) == @cosine
}

test "every angle's bounds are narrow, and hold its true sine and cosine" {
  for angle in -half_turn..=half_turn {
    Turn { sine, cosine } = Turn.over(Interval.exactly(angle))
    expect is_around(sine, taylor_series(angle, 1)) and sine.high - sine.low <= 2
    expect is_around(cosine, taylor_series(angle, 0)) and cosine.high - cosine.low <= 2
  }
}

test "right angles are exact" {
  for (angle, sine, cosine) in [
    (0, 0, one),
    (90_000, one, 0),
    (-90_000, -one, 0),
    (180_000, 0, -one),
  ] {
    expect Turn.over(Interval.exactly(angle))
      == Turn { sine: Interval.exactly(sine), cosine: Interval.exactly(cosine) }
  }
}

test "a range's bounds are the tightest that hold each of its angles' bounds" (a: Angle, b: Angle) {
  (low, high) = (min(a, b), max(a, b))
  var expected = Turn.at(low)
  for angle in low..=high {
    turn = Turn.at(angle)
    expected = Turn {
      sine: hull(expected.sine, turn.sine),
      cosine: hull(expected.cosine, turn.cosine),
    }
  }

  expect Turn.over(Interval { low, high }) == expected
}

test "a range that passes a peak includes it" {
  for peak in [-90_000, 0, 90_000] {
    expect Turn.over(Interval { low: peak - 5000, high: peak + 7000 }).spans(Turn.at(peak))
  }
}
