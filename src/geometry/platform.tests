import ../tests/model

type Distance = Int where -grid.max_length <= it <= grid.max_length
type Angle = Int where -trig.half_turn <= it <= trig.half_turn

// A range of one of a pose's values, and a value within it.
fn around(a: Int, b: Int, c: Int) -> (Interval, Int) {
  sorted = [a, b, c].sorted()
  (Interval { low: sorted[0], high: sorted[2] }, sorted[1])
}

fn bounds_over(leg: Leg, spans: [Interval]) -> (VectorBounds, VectorBounds) {
  attitude = Attitude {
    roll: Turn.over(spans[3]),
    pitch: Turn.over(spans[4]),
    yaw: Turn.over(spans[5]),
  }

  (leg.offset(attitude), VectorBounds { x: spans[0], y: spans[1], z: spans[2] })
}

// Returns the least and the most that the leg's length can be, in millimeters.
fn length_bounds(leg: Leg, spans: [Interval]) -> (F64, F64) {
  (offset, position) = bounds_over(leg, spans)
  square = squared_length(offset, position)
  (F64(square.low).sqrt() / 1000.0, F64(square.high).sqrt() / 1000.0)
}

test "the bounds hold a leg's length at any pose in the box" (
  leg: Leg,
  positions: [[Distance; 3]; 3],
  angles: [[Angle; 3]; 3],
) {
  axes = positions.map(v => around(v[0], v[1], v[2])) + angles.map(v => around(v[0], v[1], v[2]))
  (least, most) = length_bounds(leg, axes.map(axis => axis.0))
  length = model.length(leg, axes.map(axis => axis.1))
  expect least - model.float_error <= length <= most + model.float_error
}

test "at a single pose, the bounds are within a hundredth of a millimeter" (
  leg: Leg,
  position: [Distance; 3],
  angles: [Angle; 3],
) {
  pose = position.map(v => Int(v)) + angles.map(v => Int(v))
  (least, most) = length_bounds(leg, pose.map(value => Interval.exactly(value)))
  expect least - model.float_error <= model.length(leg, pose) <= most + model.float_error
  expect most - least < model.rounding
}

fn upright_fit(low: Int, high: Int) -> Fit {
  leg = Leg { base: [0, 0, 0], cabin: [0, 0, 0], shortest: 1, longest: 2 }
  var spans = [Interval.exactly(0); 6]
  spans[2] = Interval { low, high }
  (offset, position) = bounds_over(leg, spans)
  leg.fit(offset, position)
}

test upright_fit {
  1000, 2000  => :within
  999, 2000   => :undecided
  1000, 2001  => :undecided
  0, 1000     => :undecided
  2000, 3000  => :undecided
  -1500, 1500 => :undecided
  -999, 999   => :too_short
  2001, 3000  => :too_long
}
