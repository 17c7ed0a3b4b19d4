import random
import ../geometry/grid { Range }
import ../tests/generators
import ../tests/model
import ../tests/samples

// Tries each thousandth of the starting range, and then of the way from the end that's nearest to
// `to`. Returns the limits that stop the cabin at each distance.
fn Way.plain_stops(self, start: PoseBox, to: Int, doubt: Doubt) -> List<List<Limit>> {
  poses = model.poses_along(@grid, start, @axis)
  length = poses.map(pose => (to - pose[Int(@axis)]).abs()).min() else panic("there's a pose")
  leading = poses.filter(pose => (to - pose[Int(@axis)]).abs() == length)
  List.filled_by(length + 1, distance => {
    (if distance == 0 { poses } else { leading }).flat_map(pose => {
      var moved = copy pose
      moved[Int(@axis)] += distance * (to - pose[Int(@axis)]).sign()
      model.limits_at(@platform, moved, doubt)
    })
  })
}

fn plain_halt(stops: [List<Limit>], grain: Int) -> Halt? {
  var halts = List<Halt>()
  for distance, limits in stops {
    limit = model.lowest(limits) else continue
    halts.push(Halt { distance: max(distance - 1, 0) / grain * grain, limit })
  }

  halts.min_by(halt => (halt.distance, halt.limit.leg, halt.limit.stop is :too_long))
}

// Shortens an axis's steps, so that a test can try each thousandth of its range.
fn with_short_steps(mapped: Grid, axis: Axis) -> Grid {
  var ranges = mapped.ranges
  edit range = ranges[Int(axis)]
  range = samples.stepped(range.start, range.last, min(range.step, 300))
  Grid(ranges)
}

test "a way halts just where trying every pose does" (seed: u64, axis: Axis, doubt: Doubt) {
  (platform, drawn) =
    each(generators.tiny_case(seed), generators.extreme_block_case(seed, max_poses: 200))
  is_single = each(true, false)
  mapped = if is_single { drawn } else { with_short_steps(drawn, axis) }
  var rng = random.new(seed)
  start = generators.random_box(edit rng, mapped, if is_single { [axis] } else { [] })
  (span, beyond) = (mapped.span(start, axis), rng.below(2001) - 1000)
  to = beyond + if beyond < 0 { span.low } else { span.high }
  way = Way(platform, mapped, start, axis, to)
  stops = way.plain_stops(start, to, doubt)
  for grain in [1, 100] { expect way.halt(doubt, grain) == plain_halt(stops, grain) }
  if doubt is :lets_by { expect way.limit_at_start() == model.lowest(stops[0]) }
}

// Each angle is held within some degrees of 0.
fn angles_within(degrees: [Int], step: Int) -> Grid {
  var ranges = [Range.only(0); 6]
  for i, reach in degrees {
    ranges[3 + i] = samples.range(-1000 * reach, 1000 * reach, step)
  }

  Grid(ranges)
}

// These have up to 10^12 combinations, so a search that can't clear them in bulk runs out of time.
// With a grain of 1, it has to settle the poses that are within rounding of a limit.
test "a way is quick over fine ranges of angles, wherever the cabin's origin is" (
  seed: u64,
  axis: Axis,
  doubt: Doubt,
) {
  var rng = random.new(seed)
  platform = generators.with_any_origin(edit rng)
  degrees = List.filled_by(3, _ => 1 + rng.below(5))
  to = if rng.below(2) == 0 { -axis.reach } else { axis.reach }
  grain = each(1, 100)
  (fine, coarse) = (angles_within(degrees, 1), angles_within(degrees, 500))
  distances = [fine, coarse].map(mapped => {
    way = Way(platform, mapped, mapped.whole(), axis, to)
    way.halt(doubt, grain)?.distance else way.length()
  })

  expect distances[0] <= distances[1]
}

// Half way between these heights, the cabin would be on the floor.
test "the values between a held axis's steps don't count" {
  mapped = samples.grid_of([(:z, -4000, 0, 4000)])
  way = Way(samples.trainer(), mapped, mapped.whole(), :x, 800_000)
  expect way.limit_at_start() is none and way.halt(each(Doubt.all)) is none
}

test "a limit inside the range that it starts from counts, on a step or between two" {
  mapped = samples.grid_of([(:z, -4000, 0, each(2000, 4000))])
  way = Way(samples.trainer(), mapped, mapped.whole(), :z, each(-4_500_000, -4_000_000, 0, 500_000))
  limit = Limit { leg: 0, stop: :too_short }
  expect way.limit_at_start() == limit and way.halt(each(Doubt.all)) == Halt { distance: 0, limit }
}

test "a leg that's too short at one pose and too long at another is named as too short" {
  mapped = samples.grid_of([(:z, each(-6000, -2000), 2000, 4000)])
  expect Way(samples.trainer(), mapped, mapped.whole(), :x, 0).limit_at_start()
    == Limit { leg: 0, stop: :too_short }
}

fn trainer_limit_at(z: Int, pitch: Int) -> Limit? {
  mapped = samples.grid_of([(:z, z, z, 1), (:pitch, pitch, pitch, 1)])
  Way(samples.trainer(), mapped, mapped.whole(), :x, 0).limit_at_start()
}

test "it names the first limit that a pose exceeds" {
  expect trainer_limit_at(582, 0) is none
  expect trainer_limit_at(583, 0) == Limit { leg: 0, stop: :too_long }

  // A positive pitch lowers the cabin's +x side, where legs 1 and 6 are, and lifts legs 3 and 4.
  expect trainer_limit_at(-500, 10) == Limit { leg: 0, stop: :too_short }
  expect trainer_limit_at(500, 10) == Limit { leg: 2, stop: :too_long }
}
