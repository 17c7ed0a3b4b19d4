// Bounds on the sine and cosine over a range of angles. Angles are in thousandths of a degree.
part proofs/trig

import ./fraction { Fraction }
import ./interval { Interval, one }

const quarter_turn = 90_000
pub const half_turn = 2 * quarter_turn
pub const radian = 57_296

// The sine of each angle from 0 to a quarter turn, to the nearest step of the fixed point. The
// build checks that they never fall, which keeps a part's bounds within its whole's, and that each
// makes a point near the circle with its cosine.
type Sines { by_angle: List<Ratio> }
  where by_angle.size == quarter_turn + 1
    and 0 == by_angle[0] < by_angle[1]
    and by_angle[quarter_turn] == one
    and every angle in 0..quarter_turn { by_angle[angle] <= by_angle[angle + 1] }
    and every angle in 0..=quarter_turn {
      is_near_circle(by_angle[angle], by_angle[quarter_turn - angle])
    }

fn is_near_circle(sine: Ratio, cosine: Ratio) -> Bool {
  (Int(sine) * sine + Int(cosine) * cosine - one * one).abs() <= 2 * one
}

const sines = Sines {
  by_angle: List.filled_by(quarter_turn + 1, angle => {
    sine = (F64(angle) / 1000.0).to_radians().sin()
    i32((sine * F64(one)).round().to_int(0, one) else panic("these sines are from 0 to 1"))
  }),
}

// What's known about a turn around one axis.
pub data Turn { sine: Interval, cosine: Interval }

// Knowing this range lets a leg's offset be worked out in vectors, with no guards.
pub type Ratio = i32 where -one <= it <= one

// A Turn in half the space.
pub data PackedTurn { sine_low: Ratio, sine_high: Ratio, cosine_low: Ratio, cosine_high: Ratio }

pub inline fn PackedTurn.of(turn: Turn) -> PackedTurn {
  PackedTurn {
    sine_low: i32(turn.sine.low),
    sine_high: i32(turn.sine.high),
    cosine_low: i32(turn.cosine.low),
    cosine_high: i32(turn.cosine.high),
  }
}

pub inline fn PackedTurn.turn(self) -> Turn {
  Turn {
    sine: Interval { low: @sine_low, high: @sine_high },
    cosine: Interval { low: @cosine_low, high: @cosine_high },
  }
}

// An angle with its exact sine and cosine, each times `one`.
pub spec data ExactTurn { angle: Fraction, sine: Fraction, cosine: Fraction }

// The prover knows nothing of sines. So claims cover any values that `Turn.over` always allows for
// the angle, and it's left to tests to show that the true ones are among them.
pub spec fn ExactTurn.is_genuine(self) -> Bool {
  every angles: Interval {
    if angles.has(@angle) and -half_turn <= angles.low <= angles.high <= half_turn {
      if Turn.over(angles) returns turn { turn.has(self) }
    }
  }
}

pub spec fn Turn.has(self, exact: ExactTurn) -> Bool {
  @sine.has(exact.sine) and @cosine.has(exact.cosine)
}

pub spec fn Turn.includes(self, part: Turn) -> Bool {
  @sine.includes(part.sine) and @cosine.includes(part.cosine)
}

pub spec fn Turn.is_in_range(self) -> Bool { @sine.is_within(one) and @cosine.is_within(one) }

// These limit how wide one angle's bounds are, and how far their lows' squares are from adding up
// to 1.
pub const max_width = 2
pub const circle_error = 7 * one

pub spec fn Turn.is_on_circle(self) -> Bool {
  excess = @sine.low * @sine.low + @cosine.low * @cosine.low - one * one
  -circle_error <= excess <= circle_error
    and @sine.high - @sine.low <= max_width
    and @cosine.high - @cosine.low <= max_width
}

pub fn Turn.over(angles: Interval) -> Turn {
  require -half_turn <= angles.low <= angles.high <= half_turn
  claim never panics
  claim result.is_in_range()

  // Between its peaks, each function only rises or only falls, so the range's ends bound it.
  (first, last) = (Turn.at(angles.low), Turn.at(angles.high))
  var sine = hull(first.sine, last.sine), cosine = hull(first.cosine, last.cosine)
  if angles.low <= quarter_turn <= angles.high { sine.high = one }
  if angles.low <= -quarter_turn <= angles.high { sine.low = -one }
  if angles.low <= 0 <= angles.high { cosine.high = one }
  Turn { sine, cosine }
}

inline fn Turn.at(angle: Int) -> Turn {
  require -half_turn <= angle <= half_turn

  size = angle.abs()
  sine = small_sine(min(size, half_turn - size))
  cosine = small_sine((quarter_turn - size).abs())
  Turn {
    sine: if angle < 0 { negated(sine) } else { sine },
    cosine: if size > quarter_turn { negated(cosine) } else { cosine },
  }
}

// The bounds are exact at 0 and at a quarter turn, so a level cabin is mapped with no rounding.
inline fn small_sine(angle: Int) -> Interval {
  require 0 <= angle <= quarter_turn

  nearest = Int(sines.by_angle[angle])
  error = Int(0 < angle < quarter_turn)
  Interval { low: nearest - error, high: min(nearest + error, one) }
}

inline fn negated(a: Interval) -> Interval { Interval { low: -a.high, high: -a.low } }

inline fn hull(a: Interval, b: Interval) -> Interval {
  Interval { low: min(a.low, b.low), high: max(a.high, b.high) }
}
