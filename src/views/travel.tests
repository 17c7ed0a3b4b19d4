import random
import ../geometry/grid { Range }
import ../geometry/platform { Leg }
import ../tests/generators
import ../tests/model
import ../tests/samples { taut }

fn rows(platform: Platform, mapped: Grid, axis: Axis) -> List<Text> {
  table = Travel { axes: [axis], start: mapped.whole() }.table(platform, mapped)
  table.lines()[1..].map(line => "{line}")
}

test "the true lengths keep their limits over a stroke, and its limit comes within a tenth more" (
  seed: u64,
  axis: Axis,
  direction: Direction,
) {
  (platform, mapped) =
    each(generators.random_case(seed), generators.extreme_block_case(seed, max_poses: 200))
  var rng = random.new(seed)
  start = generators.random_box(edit rng, mapped, if each(true, false) { [axis] } else { [] })
  travel = Travel { axes: [axis], start }
  stroke = travel.stroke(platform, mapped, axis, direction)
  end = tenth * stroke.tenths
  span = mapped.span(start, axis)
  from = if direction is :down { span.low } else { span.high }
  var beyond = List<List<Int>>()
  for point in model.points_in(start) {
    var pose = model.pose_at(mapped, point)
    expect end == 0 or model.is_reachable(platform, pose)
    if end == 0 { beyond.push(pose) }
    if pose[Int(axis)] != from { continue }
    for distance in List.filled_by(51, i => end * i / 50) {
      pose[Int(axis)] = from + direction.sign * distance
      expect end == 0 or model.is_reachable(platform, pose)
    }

    for distance in end..=end + tenth {
      pose[Int(axis)] = from + direction.sign * distance
      beyond.push(pose)
    }
  }

  expect match stroke.limit {
    some(limit) => beyond.any(pose => model.is_past(platform, limit, pose, -model.rounding))
    none => beyond.any(pose => pose[Int(axis)].abs() > axis.reach)
  }
}

test "a table says of the moving ranges what trying each thousandth of them does" (
  seed: u64,
  first: Axis,
  second: Axis,
) {
  (platform, mapped) = generators.snug_case(seed, [first, second])
  axes: List<Axis> = if first == second or each(true, false) { [first] } else { [first, second] }
  lines = Travel { axes, start: mapped.whole() }.table(platform, mapped)
    .lines()[1..]
    .map(line => "{line}")
  swept = axes.map(axis => model.poses_along(mapped, mapped.whole(), axis))
  passed = swept.flat_map(poses => poses.flat_map(pose => model.limits_at(platform, pose)))
  if model.lowest(passed) is some(limit) {
    expect lines == ["out of reach: {limit.label()}"]
    return
  }

  expect lines.size == axes.size
  for i, poses in swept {
    expect lines[i].starts_with("{axes[i].name} (")
    if poses.any(pose => not model.limits_at(platform, pose, doubt: :stops).is_empty()) {
      expect lines[i].contains(" -0.0 ") and lines[i].contains(" +0.0 ")
    }
  }
}

test "a limit that's in doubt stops the cabin, even at the start" {
  platform = Platform { legs: [taut; 6] }
  expect rows(platform, samples.grid_of([]), :z) == ["z (mm)            -8.0 1+       +0.0 1+"]
  expect rows(platform, samples.grid_of([]), :yaw) == ["yaw (deg)         -0.0 1+       +0.0 1+"]
  expect rows(platform, samples.grid_of([(:yaw, 0, 30, 30)]), :z)
    == ["z (mm)            -0.0 1+       +0.0 1+"]
}

// Leg 3 is in doubt only at z=0, which is inside the range.
test "doubt inside a moving axis's range leaves no travel, and ties go to the lowest limit" {
  var platform = Platform { legs: [Leg { ..taut, longest: 9 }; 6] }
  platform.legs[2] = Leg { ..taut, base: [0, 0, 0], shortest: 3, longest: 9 }
  mapped = samples.grid_of([(:z, -2, 4, 2), (:yaw, 30, 30, 1)])
  expect rows(platform, mapped, :z) == ["z (mm)            -0.0 3-       +0.0 3-"]

  // Now leg 2 is too long within a tenth above the range.
  platform.legs[1].longest = 8.6
  expect rows(platform, mapped, :z) == ["z (mm)            -0.0 3-       +0.0 2+"]
}

test "doubt between a moving axis's steps stops only its own row, and on a step stops every row" {
  var platform = Platform { legs: [Leg { ..taut, longest: 9 }; 6] }
  platform.legs[2] = Leg { ..taut, base: [0, 0, 0], shortest: 3, longest: 9 }
  for (step, x_row) in [
    (6, "x (mm)            -0.9 3-       +1.2 1+"),
    (2, "x (mm)            -0.0 3-       +0.0 3-"),
  ] {
    mapped = samples.grid_of([(:z, -2, 4, step), (:yaw, 30, 30, 1)])
    table = Travel { axes: [:x, :z], start: mapped.whole() }.table(platform, mapped)
    expect table.lines()[1..] == [x_row, "z (mm)            -0.0 3-       +0.0 3-"]
  }
}

test "a range is out of reach by the lowest limit at any of its values" {
  // Leg 1 is too long at both ends, and too short only at the middle.
  mapped = samples.grid_of([(:z, -6000, 2000, 4000)])
  expect rows(samples.trainer(), mapped, each(Axis.all)) == ["out of reach: 1-"]
}

test "a range may reach either end of its axis" {
  leg = Leg { base: [0, 0, 0], cabin: [0, 0, 0], shortest: 0, longest: 100_000 }
  platform = Platform { legs: [leg; 6] }
  expect rows(platform, samples.grid_of([(:yaw, -180, 180, 90)]), :yaw)
    == ["yaw (deg)         -0.0 --       +0.0 --"]
  expect rows(platform, samples.grid_of([(:x, -100_000, 99_000, 1000)]), :x)
    == ["x (mm)            -0.0 --    +1000.0 --"]
}

test "a start is out of reach only by a limit that's certainly passed" {
  var platform = Platform { legs: [taut; 6] }
  platform.legs[3] = Leg { ..taut, longest: 4 }
  expect rows(platform, samples.grid_of([(:yaw, 30, 30, 1)]), :z) == ["out of reach: 4+"]
}

test "a travel ends at 100 m from zero, where a limit still counts" {
  leg = Leg { base: [0.001, 0, 0], cabin: [0, 0, 0], shortest: 0, longest: 100_000 }
  var ranges = [Range.only(0); 6]
  for (x, expected) in [
    (grid.max_length, "x (mm)       -199999.9 1+       +0.0 --"),
    (-50, "x (mm)        -99999.9 1+  +100000.0 --"),
  ] {
    ranges[0] = Range.only(x)
    expect rows(Platform { legs: [leg; 6] }, Grid(ranges), :x) == [expected]
  }
}

// Leg 5 is too short from about y=-240 to -360, and the grid steps right over that.
test "a limit stops the cabin, though the legs fit again beyond it" {
  mapped = samples.grid_of([(:y, -400, 400, 400), (:z, -200, -200, 1), (:yaw, -30, -30, 1)])
  travel = Travel { axes: [:y], start: mapped.middle() }
  stroke = travel.stroke(samples.trainer(), mapped, :y, :down)
  expect stroke.limit == Limit { leg: 4, stop: :too_short } and 2200 < stroke.tenths < 2600
}

test "the largest platform doesn't overflow" {
  leg = Leg { base: [100_000; 3], cabin: [100_000; 3], shortest: 0, longest: 100_000 }
  axis = each(Axis.all)
  row = rows(Platform { legs: [leg; 6] }, samples.grid_of([]), axis)[0]
  expect row.ends_with(if axis.is_angle { "+41.4 1+" } else { "+100000.0 --" })
}
