import random
import ./model

// Tries each thousandth of the way from each starting pose, and returns the limits that stop the
// cabin at each distance.
fn Way.plain_stops(self, start: PoseBox, doubt: Doubt) -> List<List<Limit>> {
  poses = model.points_in(start).map(point => model.pose_at(@grid, point))
  List.filled_by((@to - @from).abs() + 1, distance => poses.flat_map(pose => {
    var moved = copy pose
    moved[Int(@axis)] += distance * (@to - @from).sign()
    model.limits_at(@platform, moved, or_in_doubt: doubt is :stops)
  }))
}

fn plain_halt(stops: [List<Limit>], grain: Int) -> Halt? {
  var halts = List<Halt>()
  for distance, limits in stops {
    limit = model.lowest(limits) else continue
    halts.push(Halt { distance: max(distance - 1, 0) / grain * grain, limit })
  }

  halts.min_by(halt => (halt.distance, halt.limit.leg, halt.limit.stop is :too_long))
}

test "a way halts just where trying every pose does" (seed: u64, axis: Axis, doubt: Doubt) {
  (platform, mapped) = each(model.tiny_case(seed), model.extreme_block_case(seed, max_poses: 200))
  var rng = random.new(seed)
  start = model.random_box(edit rng, mapped, [axis])
  to = mapped.span(start, axis).low + rng.below(2001) - 1000
  way = Way(platform, mapped, start, axis, to)
  stops = way.plain_stops(start, doubt)
  for grain in [1, 100] { expect way.halt(doubt, grain) == plain_halt(stops, grain) }
  if doubt is :lets_by { expect way.limit_at_start() == model.lowest(stops[0]) }
}

// Half way between these heights, the cabin would be on the floor.
test "the values between a held axis's steps don't count" {
  mapped = model.grid_of([(:z, -4000, 0, 4000)])
  way = Way(model.trainer(), mapped, mapped.whole(), :x, 800_000)
  expect way.limit_at_start() is none and way.halt(each(Doubt.all)) is none
}

test "a leg that's too short at one pose and too long at another is named as too short" {
  mapped = model.grid_of([(:z, each(-6000, -2000), 2000, 4000)])
  expect Way(model.trainer(), mapped, mapped.whole(), :x, 0).limit_at_start()
    == Limit { leg: 0, stop: :too_short }
}

fn trainer_limit_at(z: Int, pitch: Int) -> Limit? {
  mapped = model.grid_of([(:z, z, z, 1), (:pitch, pitch, pitch, 1)])
  Way(model.trainer(), mapped, mapped.whole(), :x, 0).limit_at_start()
}

test "it names the first limit that a pose exceeds" {
  expect trainer_limit_at(582, 0) is none
  expect trainer_limit_at(583, 0) == Limit { leg: 0, stop: :too_long }

  // A positive pitch lowers the cabin's +x side, where legs 1 and 6 are, and lifts legs 3 and 4.
  expect trainer_limit_at(-500, 10) == Limit { leg: 0, stop: :too_short }
  expect trainer_limit_at(500, 10) == Limit { leg: 2, stop: :too_long }
}
