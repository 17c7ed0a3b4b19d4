// Why the bounds on a sine and a cosine never widen when the range of angles narrows.
part of trig

pub proof fn turn_narrows(angles: Interval, part: Interval) {
  require -half_turn <= angles.low, angles.high <= half_turn, angles.includes(part)
  claim Turn.over(angles).includes(Turn.over(part))

  holds_each_angle(angles, part.low)
  holds_each_angle(angles, part.high)
}

proof fn holds_each_angle(angles: Interval, angle: Int) {
  require -half_turn <= angles.low <= angle <= angles.high <= half_turn
  claim Turn.over(angles).includes(Turn.at(angle))

  prove every a in 0..=quarter_turn {
    every b in a..=quarter_turn {
      small_sine(a).low <= small_sine(b).low and small_sine(a).high <= small_sine(b).high
    }
  } by {
    small_sine_rises(a, b)
  }

  // Each is monotonic between its peaks. These cases keep the search short.
  prove Turn.over(angles).cosine.includes(Turn.at(angle).cosine) by { cases angle < 0 }
  prove Turn.over(angles).sine.includes(Turn.at(angle).sine) by {
    cases angle < 0
    cases angle.abs() < quarter_turn
  }
}

proof fn small_sine_rises(a: Int, b: Int) {
  require 0 <= a <= b <= quarter_turn
  decreases b - a
  claim small_sine(a).low <= small_sine(b).low and small_sine(a).high <= small_sine(b).high

  if a < b { small_sine_rises(a + 1, b) }
}

// The claims on verdicts cover only genuine turns. This shows that the true sine and cosine make
// one, given what the tests check: that they're within the bounds for that angle alone.
pub proof fn tested_turns_are_genuine(angle: Int, exact: ExactTurn) {
  require -half_turn <= angle <= half_turn, exact.angle == Fraction.whole(angle)
  require Turn.over(Interval.exactly(angle)).has(exact)
  claim exact.is_genuine()

  prove every angles: Interval {
    if -half_turn <= angles.low <= angle <= angles.high <= half_turn {
      Turn.over(angles).has(exact)
    }
  } by {
    // A range's bounds include the angle's own, and so hold both of its values.
    turn_narrows(angles, Interval.exactly(angle))
    (wide, narrow) = (Turn.over(angles), Turn.over(Interval.exactly(angle)))
    interval.whole_holds(wide.sine, narrow.sine, exact.sine)
    interval.whole_holds(wide.cosine, narrow.cosine, exact.cosine)
  }
}

pub proof fn one_angle_is_on_circle(angle: Interval) {
  require -half_turn <= angle.low <= half_turn, angle.low == angle.high
  claim Turn.over(angle).is_on_circle()

  small = min(angle.low.abs(), half_turn - angle.low.abs())
  (sine, cosine) = (sines.by_angle[small], sines.by_angle[quarter_turn - small])
  prove -2 * one <= sine * sine + cosine * cosine - one * one <= 2 * one

  turn = Turn.over(angle)
  squares_are_near(turn.sine.low.abs(), Int(sine).abs())
  squares_are_near(turn.cosine.low.abs(), Int(cosine).abs())
}

proof fn squares_are_near(a: Int, b: Int) {
  require 0 <= a <= one, 0 <= b <= one, -1 <= a - b <= 1
  claim -2 * one <= a * a - b * b <= 2 * one
}
