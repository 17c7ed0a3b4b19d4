import random
import ./grid { Axis }

fn past(leg: Leg, stop: Stop, pose: Spans, doubt: Doubt) -> Int {
  square = leg.square_over(pose)
  if doubt is :stops { leg.most_past(stop, square) } else { leg.least_past(stop, square) }
}

// Returns a box that reaches up to some thousandths from a pose, along each axis that it varies on.
fn box_around(edit rng: random.Rng, pose: Spans, most: Int) -> Spans {
  var spans = pose
  for axis in Axis.all {
    if rng.below(3) == 0 { continue }
    edit span = spans[Int(axis)]
    span.low = max(span.low - rng.below(most + 1), -axis.reach)
    span.high = min(span.high + rng.below(most + 1), axis.reach)
  }

  spans
}

fn pose_within(edit rng: random.Rng, position: Int, angle: Int) -> Spans {
  var pose = [Interval.exactly(0); axis_count]
  for axis in Axis.all {
    reach = if axis.is_angle { angle } else { position }
    pose[Int(axis)] = Interval.exactly(rng.below(2 * reach + 1) - reach)
  }

  pose
}

test "no pose of a box is farther past a limit, for any leg and any size of box" (
  leg: Leg,
  seed: u64,
  stop: Stop,
  doubt: Doubt,
) {
  var rng = random.new(seed)
  pose = pose_within(edit rng, each(1000, max_length), trig.half_turn)
  for most in [0, 1, 30, 1000, 100_000, 2 * max_length] {
    spans = box_around(edit rng, pose, most)
    expect past(leg, stop, pose, doubt) <= farthest_past(leg, stop, spans, doubt)
  }
}

// This leg points at the cabin's origin, so it's 2 m long at rest and no turn makes it shorter.
const radial = Leg { base: [1800, 0, -2400], cabin: [600, 0, -800], shortest: 2000, longest: 3000 }

test "they're close where the length hardly changes, and the usual bounds aren't" {
  (still, tenth) = (Interval.exactly(0), Interval { low: -100, high: 100 })
  spans = [still, still, still, tenth, tenth, tenth]

  // The square changes by this much for each thousandth of a millimeter.
  thousandth = 2 * radial.shortest.units
  expect farthest_past(radial, :too_short, spans, each(Doubt.all)) < 20 * thousandth
  expect radial.most_past(:too_short, radial.square_over(spans)) > 1000 * thousandth
}
