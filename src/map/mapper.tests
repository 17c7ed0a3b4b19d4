import random
import ../geometry/grid { Range }
import ../geometry/platform { Leg, Stop }
import ../tests/generators { SmallResolution }
import ../tests/model
import ../tests/samples

fn Mapper.all_boxes(self) -> List<MarkedBox> { @walk(@whole(), Int.max_value()).0.boxes() }

// The plain version bounds all six legs afresh for each box, and has no budget.
fn Mapper.plain_boxes(self, box: PoseBox) -> List<MarkedBox> {
  [x, y, z, roll, pitch, yaw] = Axis.all.map(axis => @grid.span(box, axis)) else panic("six axes")
  attitude = Attitude { roll: Turn.over(roll), pitch: Turn.over(pitch), yaw: Turn.over(yaw) }
  fits = @platform.legs.map(leg => leg.fit(leg.offset(attitude), VectorBounds { x, y, z }))
  if fits.all(fit => fit is :within) { return [MarkedBox { box, verdict: :reachable }] }
  if fits.find_where(fit => fit is :too_short | :too_long) is some(leg) {
    stop: Stop = if fits[leg] is :too_short { :too_short } else { :too_long }
    return [MarkedBox { box, verdict: :impossible(Limit { leg: u8(leg), stop }) }]
  }

  axis = @axis_to_split(box) else return [MarkedBox { box, verdict: :uncertain }]
  (lower, upper) = box.halves(axis)
  @plain_boxes(lower) + @plain_boxes(upper)
}

test "it marks the same boxes as the plain version" (seed: u64, resolution: SmallResolution) {
  (platform, grid) = generators.random_case(seed)
  mapper = Mapper(platform, grid, resolution)
  expect mapper.all_boxes() == mapper.plain_boxes(grid.whole())
}

fn expect_true_verdicts(platform: Platform, grid: Grid, resolution: Int) {
  var seen = Set<Point>()
  for marked in Mapper(platform, grid, resolution).all_boxes() {
    for point in model.points_in(marked.box) {
      expect not seen.has(point)
      seen.add(point)
      pose = model.pose_at(grid, point)
      match marked.verdict {
        :reachable => expect model.is_reachable(platform, pose)
        :impossible(limit) => expect model.is_past(platform, limit, pose, -model.float_error)
        :uncertain => expect marked.box.sides.all(side => side.size() <= resolution)
      }
    }
  }

  expect seen == Set.of(model.points_in(grid.whole()))
}

test "every pose is in one box, whose verdict is true of it" (
  seed: u64,
  resolution: SmallResolution,
) {
  (platform, grid) = generators.random_case(seed)
  expect_true_verdicts(platform, grid, resolution)
}

test "so it is on platforms that are nothing like the trainer" (
  seed: u64,
  resolution: SmallResolution,
) {
  (platform, grid) = generators.extreme_block_case(seed, max_poses: 1000)
  expect_true_verdicts(platform, grid, resolution)
}

test "a single pose is uncertain only within a hundredth of a millimeter of a limit" {
  // These steps of a thousandth of a millimeter cross the top of the envelope at a tilt.
  heights = samples.range(200_000, 500_000, 1)
  var ranges = [Range.only(5000); 6]
  ranges[Int(Axis.z)] = heights
  (platform, grid) = (samples.trainer(), Grid(ranges))
  uncertain = Mapper(platform, grid).all_boxes().filter(marked => marked.verdict is :uncertain)
  expect not uncertain.is_empty()
  for marked in uncertain {
    [point] = model.points_in(marked.box) else panic("it's a single pose")
    pose = model.pose_at(grid, point)
    expect model.limits_passed(platform, pose, -model.rounding)
      != model.limits_passed(platform, pose, model.rounding)
  }
}

test "a leg that's exactly at a limit is within it" {
  leg = Leg { base: [0, 0, 0], cabin: [3, 0, 0], shortest: 5, longest: 5 }
  mapper = Mapper(Platform { legs: [leg; 6] }, samples.grid_of([(:z, 3, 5, 1)]))
  expect mapper.all_boxes().map(marked => marked.verdict) == [
    :impossible(Limit { leg: 0, stop: :too_short }),
    :reachable,
    :impossible(Limit { leg: 0, stop: :too_long }),
  ]
}

test "the largest platform and ranges don't overflow" {
  leg = Leg { base: [-100_000; 3], cabin: [100_000; 3], shortest: 0, longest: 100_000 }
  positions = [Axis.x, :y, :z].map(axis => (axis, -100_000, 100_000, 100_000))
  angles = [Axis.roll, :pitch, :yaw].map(axis => (axis, -180, 180, each(90, 360)))
  grid = samples.grid_of(positions + angles)
  boxes = Mapper(Platform { legs: [leg; 6] }, grid).all_boxes()
  expect boxes.sum(marked => marked.box.pose_count()) == grid.pose_count
}

test "work that runs out of budget can be resumed, to the same boxes" (seed: u64, spare: u8) {
  (platform, grid) = generators.random_case(seed)
  (mapper, budget) = (Mapper(platform, grid), Int(spare) + 1)
  var boxes = List<MarkedBox>(), pieces: List<Piece> = [mapper.whole()]
  while pieces.pop() is some(piece) {
    (marked, unfinished) = mapper.walk(piece, budget)
    progress = Progress { marked: marked.boxes(), unfinished }
    expect 1 <= progress.marked.size <= budget
    expect progress == mapper.split_plainly(piece, budget)
    boxes.extend(progress.marked)
    pieces.extend(progress.unfinished.reversed())
  }

  expect boxes == mapper.all_boxes()
}

test "looking up a pose finds the box that the whole map has" (
  seed: u64,
  resolution: SmallResolution,
) {
  (platform, grid) = generators.random_case(seed)
  mapper = Mapper(platform, grid, resolution)
  var wanted = List<(Point, MarkedBox)>(), rng = random.new(seed)
  for marked in mapper.all_boxes() {
    points = model.points_in(marked.box)
    wanted.extend([(points[0], marked), (points[points.size - 1], marked)])
  }

  if each(false, true) { rng.shuffle(edit wanted) }
  expect mapper.boxes_at(wanted.map(pair => pair.0)) == wanted.map(pair => pair.1)
}

test "a region has the worst verdict of its poses, and the lowest limit of their boxes" (
  seed: u64,
  resolution: SmallResolution,
) {
  (platform, grid) = each(
    generators.random_case(seed),
    generators.random_block_case(seed, max_poses: 5000),
    generators.extreme_block_case(seed, max_poses: 1000),
  )
  mapper = Mapper(platform, grid, resolution)
  var verdicts = Map<Point, Verdict>(), rng = random.new(seed)
  for marked in mapper.all_boxes() {
    for point in model.points_in(marked.box) { verdicts[point] = marked.verdict }
  }

  regions = List.filled_by(10, _ => generators.random_box(edit rng, grid, []))
  for i, found in mapper.verdicts_over(regions) {
    own = model.points_in(regions[i]).map(point => verdicts[point])
    limits = own.filter_map(verdict => if verdict is :impossible(limit) { limit } else { none })
    expect own.has(found)
    expect (found is :impossible(_)) == not limits.is_empty()
    expect (found is :reachable) == own.all(verdict => verdict is :reachable)
    expect mapper.lowest_limit_in(regions[i]) == model.lowest(limits)
  }
}
