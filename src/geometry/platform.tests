import ../tests/model
import ../tests/samples

type Distance = Int where -grid.max_length <= it <= grid.max_length
type Angle = Int where -trig.half_turn <= it <= trig.half_turn

// A range of one of a pose's values, and a value within it.
fn around(a: Int, b: Int, c: Int) -> (Interval, Int) {
  sorted = [a, b, c].sorted()
  (Interval { low: sorted[0], high: sorted[2] }, sorted[1])
}

fn bounds_over(leg: Leg, spans: [Interval]) -> (VectorBounds, VectorBounds) {
  attitude = Attitude {
    roll: Turn.over(spans[3]),
    pitch: Turn.over(spans[4]),
    yaw: Turn.over(spans[5]),
  }

  (leg.offset(attitude), VectorBounds { x: spans[0], y: spans[1], z: spans[2] })
}

// Returns the least and the most that the leg's length can be, in millimeters.
fn length_bounds(leg: Leg, spans: [Interval]) -> (F64, F64) {
  (offset, position) = bounds_over(leg, spans)
  square = squared_length(offset, position)
  (F64(square.low).sqrt() / 1000.0, F64(square.high).sqrt() / 1000.0)
}

test "the bounds hold a leg's length at any pose in the box" (
  leg: Leg,
  positions: [[Distance; 3]; 3],
  angles: [[Angle; 3]; 3],
) {
  axes = positions.map(v => around(v[0], v[1], v[2])) + angles.map(v => around(v[0], v[1], v[2]))
  (least, most) = length_bounds(leg, axes.map(axis => axis.0))
  length = model.length(leg, axes.map(axis => axis.1))
  expect least - model.float_error <= length <= most + model.float_error
}

test "at a single pose, the bounds are within a hundredth of a millimeter" (
  leg: Leg,
  position: [Distance; 3],
  angles: [Angle; 3],
) {
  pose = position.map(v => Int(v)) + angles.map(v => Int(v))
  (least, most) = length_bounds(leg, pose.map(value => Interval.exactly(value)))
  expect least - model.float_error <= model.length(leg, pose) <= most + model.float_error
  expect most - least < model.rounding
}

fn upright_fit(low: Int, high: Int) -> Fit {
  leg = Leg { base: [0, 0, 0], cabin: [0, 0, 0], shortest: 1, longest: 2 }
  var spans = [Interval.exactly(0); 6]
  spans[2] = Interval { low, high }
  (offset, position) = bounds_over(leg, spans)
  leg.fit(offset, position)
}

test upright_fit {
  1000, 2000  => :within
  999, 2000   => :undecided
  1000, 2001  => :undecided
  0, 1000     => :undecided
  2000, 3000  => :undecided
  -1500, 1500 => :undecided
  -999, 999   => :too_short
  2001, 3000  => :too_long
}

fn refusal(from: Str, to: Str) -> Text {
  _ = Platform.parse(samples.trainer_json.replace(from, to)) catch e { return "{e}" }
  "accepted"
}

test "a faulty platform is refused, with the place and the reason" {
  expect refusal("1850", "2851") == `"legs[0]": shortest is more than longest`
  expect refusal("1850", "-1") == `"legs[0].shortest": must be 0 to 100000`
  expect refusal("1850", "1850.0001")
    == `"legs[0].shortest": must have at most 3 digits after the point`
  expect refusal("-2000", "-100001") == `"legs[0].base[2]": must be -100000 to 100000`
  expect refusal(", -2000", "") == `"legs[0].base": has the wrong number of items`
  expect refusal("longest", "longst")
    == `"legs[0]": line 3: longst isn't allowed here. Did you mean longest?`
  expect Platform.parse(`{"legs": []}`) fails json.Error { path: "legs", .. }
}

type Digits = Int where -999_999 <= it <= 999_999
type Exponent = Int where -30 <= it <= -1

// Writes digits times a negative power of ten with no exponent, as in -0.0012.
fn written_out(digits: Int, exponent: Int) -> Text {
  padded = digits.abs().zero_pad(1 - exponent)
  point = padded.size + exponent
  "{if digits < 0 { "-" } else { "" }}{padded[..point]}.{padded[point..]}"
}

test "a number gets the same answer with an exponent as without one" (
  digits: Digits,
  exponent: Exponent,
) {
  (field, mark) = (each("1772.7", "1103.2", "1850", "2850"), each("e", "E"))
  expect refusal(field, "{digits}{mark}{exponent}") == refusal(field, written_out(digits, exponent))
}

test "only a number that's too large is called out of range" {
  for number in ["1e-400", "-1e-99999999999999999999", "1.2345e0", "9.99999999e+4"] {
    expect refusal("1772.7", number)
      == `"legs[0].base[0]": must have at most 3 digits after the point`
  }

  for number in ["1e19", "-1e400", "1.2345e30"] {
    expect refusal("1772.7", number) == `"legs[0].base[0]": is out of range`
  }

  // The reader skips a byte order mark, which mustn't shift where the number is looked for.
  marked = concat(["\u{feff}", samples.trainer_json.replace("1772.7", "1e-4")])
  expect Platform.parse(marked) fails json.Error {
    reason: "must have at most 3 digits after the point",
    ..,
  }

  // Here the fault is that it's a number at all.
  expect refusal("[1772.7, 312.6, -2000]", "1e-4") == refusal("[1772.7, 312.6, -2000]", "1")
}
