// What the tests share: sample platforms and grids, and lengths worked out in the textbook way.
import random
import ./grid { Axis, Grid, Point, PoseBox, Range, Side, Thousandths, max_length, value_text }
import ./interval { Interval }
import ./mapper { Mapper, MarkedBox }
import ./platform { Attitude, Leg, Limit, Platform, VectorBounds, squared_length }
import ./trig { Turn }

pub const trainer_json: [u8] = embed "../examples/trainer.json"

pub fn trainer() -> Platform { Platform.parse(trainer_json) }

// Returns a leg's length in millimeters, by floats and a rotation matrix. The pose is x, y, z,
// roll, pitch and yaw, each in thousandths.
pub fn length(leg: Leg, pose: [Int]) -> F64 {
  [x, y, z, roll, pitch, yaw] = pose.map(value => F64(value) / 1000.0) else panic("six values")
  (sr, cr) = (roll.to_radians().sin(), roll.to_radians().cos())
  (sp, cp) = (pitch.to_radians().sin(), pitch.to_radians().cos())
  (sy, cy) = (yaw.to_radians().sin(), yaw.to_radians().cos())
  matrix = [
    [cy * cp, cy * sp * sr - sy * cr, cy * sp * cr + sy * sr],
    [sy * cp, sy * sp * sr + cy * cr, sy * sp * cr - cy * sr],
    [-sp, cp * sr, cp * cr],
  ]

  var square = 0.0
  for row, position in [x, y, z] {
    var along = position - F64(leg.base[row].units) / 1000.0
    for column in 0..3 {
      along += matrix[row][column] * F64(leg.cabin[column].units) / 1000.0
    }

    square += along * along
  }

  square.sqrt()
}

// This is far more than the floats' error, and a thousandth of the program's own rounding.
pub const float_error = 1e-6

pub fn is_within_limits(leg: Leg, pose: [Int]) -> Bool {
  not is_too_short(leg, pose, float_error) and not is_too_long(leg, pose, float_error)
}

// Says whether the leg is too short by more than a margin in millimeters, which may be negative.
pub fn is_too_short(leg: Leg, pose: [Int], margin: F64) -> Bool {
  length(leg, pose) < F64(leg.shortest.units) / 1000.0 - margin
}

pub fn is_too_long(leg: Leg, pose: [Int], margin: F64) -> Bool {
  length(leg, pose) > F64(leg.longest.units) / 1000.0 + margin
}

// Returns the limits, from the lowest, that the program's bounds at one pose show to be passed.
// With `or_in_doubt`, it adds those that they don't show to be kept.
pub fn limits_at(platform: Platform, pose: [Int], or_in_doubt: Bool = false) -> List<Limit> {
  [x, y, z, roll, pitch, yaw] = pose.map(value => Interval.exactly(value)) else panic("six values")
  attitude = Attitude { roll: Turn.over(roll), pitch: Turn.over(pitch), yaw: Turn.over(yaw) }
  if [x, y, z].any(span => span.low.abs() > max_length) { panic("no pose is that far") }
  var limits = List<Limit>()
  for index, leg in platform.legs {
    Interval { low, high } = squared_length(leg.offset(attitude), VectorBounds { x, y, z })
    (short, long) = if or_in_doubt { (low, high) } else { (high, low) }
    if short < leg.shortest.units.pow(2) { limits.push(Limit { leg: u8(index), stop: :too_short }) }
    if long > leg.longest.units.pow(2) { limits.push(Limit { leg: u8(index), stop: :too_long }) }
  }

  limits
}

pub fn lowest(limits: [Limit]) -> Limit? {
  limits.min_by(limit => (limit.leg, limit.stop is :too_long))
}

// Returns any box of the grid that has just one value along each of the `single` axes.
pub fn random_box(edit rng: random.Rng, mapped: Grid, single: [Axis]) -> PoseBox {
  var box = mapped.whole()
  for axis, edit side in box.sides {
    a = i32(rng.below(side.size()))
    b = if single.has(Axis.all[axis]) { a } else { i32(rng.below(side.size())) }
    side = Side { first: min(a, b), last: max(a, b) }
  }

  box
}

// Returns a platform a few millimeters across, and a grid that usually crosses its envelope. A test
// can try each thousandth of a way, and there are many ties and doubts.
pub fn tiny_case(seed: u64) -> (Platform, Grid) {
  var rng = random.new(seed), platform = random_platform(edit rng)
  for edit leg in platform.legs {
    for edit coordinate in leg.base { coordinate = Thousandths.units(coordinate.units / 1000) }
    for edit coordinate in leg.cabin { coordinate = Thousandths.units(coordinate.units / 1000) }
    leg.shortest = Thousandths.units(leg.shortest.units / 1000)
    leg.longest = Thousandths.units(leg.longest.units / 1000)
  }

  var ranges = [Range.only(0); 6]
  for axis in Axis.all {
    reach = if axis.is_angle { 12_000 } else { 300 }
    (start, steps, step) = (-rng.below(reach), rng.below(4), 1 + rng.below(reach / 2))
    ranges[Int(axis)] = Range.of(start, start + steps * step, step) else panic("that's a range")
  }

  (platform, Grid(ranges))
}

// Returns a grid of up to 9 poses along two axes, and legs that only just fit at those poses. So a
// leg often passes a limit between two steps, or is left in doubt there.
pub fn snug_case(seed: u64, axes: [Axis; 2]) -> (Platform, Grid) {
  var rng = random.new(seed), ranges = [Range.only(0); 6], platform = trainer()
  for axis in axes {
    reach = if axis.is_angle { 4000 } else { 500 }
    (start, steps, step) = (-rng.below(reach), rng.below(3), 1 + rng.below(reach))
    ranges[Int(axis)] = Range.of(start, start + steps * step, step) else panic("that's a range")
  }

  mapped = Grid(ranges)
  for edit leg in platform.legs {
    size = any_size(edit rng, 1_000_000)
    for edit coordinate in leg.base { coordinate = Thousandths.units(signed(edit rng, size)) }
    for edit coordinate in leg.cabin { coordinate = Thousandths.units(signed(edit rng, size)) }
    lengths = points_in(mapped.whole()).map(point => length(leg, pose_at(mapped, point))).sorted()
    least = (1000.0 * lengths[0]).floor().to_int() else panic("that's a length")
    most = (1000.0 * lengths[lengths.size - 1]).ceil().to_int() else panic("that's a length")
    leg.shortest = Thousandths.units(max(least - rng.below(12), 0))
    leg.longest = Thousandths.units(most + rng.below(12))
  }

  (platform, mapped)
}

// Returns each thousandth of a box's range along an axis, at every combination of its other sides.
pub fn poses_along(mapped: Grid, box: PoseBox, axis: Axis) -> List<List<Int>> {
  Interval { low, high } = mapped.span(box, axis)
  points_in(box.with_side(axis, Side.only(0))).flat_map(point => {
    List.filled_by(high - low + 1, i => {
      var pose = pose_at(mapped, point)
      pose[Int(axis)] = low + i
      pose
    })
  })
}

// Makes a grid from each axis's start, end and step, in whole millimeters and degrees.
pub fn grid_of(ranges: [(Axis, Int, Int, Int)]) -> Grid {
  var all = [Range.only(0); 6]
  for (axis, start, end, step) in ranges {
    all[Int(axis)] = Range.of(1000 * start, 1000 * end, 1000 * step) else panic("that's a range")
  }

  Grid(all)
}

pub fn pose_at(grid: Grid, point: Point) -> List<Int> {
  Axis.all.map(axis => grid.range(axis).start + grid.range(axis).step * Int(point[Int(axis)]))
}

pub fn points_in(box: PoseBox) -> List<Point> {
  var points: List<Point> = [[0; 6]]
  for axis, side in box.sides {
    var longer = List<Point>()
    for point in points {
      for index in side.first..=side.last {
        var next = point
        next[axis] = index
        longer.push(next)
      }
    }

    points = longer
  }

  points
}

// Writes boxes as the CSV should have them.
pub fn plain_rows(mapped: Grid, boxes: [MarkedBox]) -> Text {
  var rows = ""
  for marked in boxes {
    for axis in Axis.all {
      span = mapped.span(marked.box, axis)
      rows.add("{value_text(span.low)},{value_text(span.high)},")
    }

    match marked.verdict {
      :reachable => rows.add("reachable,,\n")
      :impossible(limit) => rows.add("impossible,{limit.leg + 1},{limit.stop.name}\n")
      :uncertain => rows.add("uncertain,,\n")
    }
  }

  rows
}

// Returns the trainer with its mounts and limits moved at random, and a grid of up to 4,096 poses
// that usually crosses its envelope. One grid in four has angles from the whole circle.
pub fn random_case(seed: u64) -> (Platform, Grid) {
  var rng = random.new(seed)
  platform = random_platform(edit rng)
  max_angle = if rng.below(4) == 0 { 180_000 } else { 20_000 }
  var ranges = [Range.only(0); 6]
  for axis in Axis.all {
    reach = if axis.is_angle { max_angle } else { 500_000 }
    (start, steps, step) = (-rng.below(reach + 1), rng.below(4), 1 + rng.below(reach / 3))
    ranges[Int(axis)] = Range.of(start, start + steps * step, step) else panic("that's a range")
  }

  (platform, Grid(ranges))
}

// Returns such a platform and a grid with longer sides, which are uneven in their sizes and steps.
// The cabin stays above the base, and the grid usually crosses its envelope.
pub fn random_block_case(seed: u64, max_poses: Int) -> (Platform, Grid) {
  var rng = random.new(seed), axes = copy Axis.all, room = max_poses
  platform = random_platform(edit rng)
  rng.shuffle(edit axes)
  var ranges = [Range.only(0); 6]
  for axis in axes {
    size = 1 + rng.below(min(room, if rng.below(4) == 0 { 63 } else { 9 }))
    room /= size
    reach = if axis.is_angle { 15_000 } else { 600_000 }
    step = 1 + rng.below(2 * reach / size)
    start = -rng.below(reach + 1)
    ranges[Int(axis)] =
      Range.of(start, start + (size - 1) * step, step) else panic("that's a range")
  }

  (platform, Grid(ranges))
}

// Returns a block that's nothing like the trainer's. Its legs are from hundredths of a millimeter
// to tens of meters long, and may be nearly flat. It may be far from the origin, and at any angles.
// Many limits are within a thousandth of a millimeter of the leg's length at one of its poses.
pub fn extreme_block_case(seed: u64, max_poses: Int) -> (Platform, Grid) {
  var rng = random.new(seed), axes = copy Axis.all, room = max_poses
  size = 30 + any_size(edit rng, 12_000_000)
  distance = if rng.below(3) == 0 { 40_000_000 } else { size }
  coarseness = 1 + any_size(edit rng, 100_000)
  rng.shuffle(edit axes)
  var ranges = [Range.only(0); 6]
  for axis in axes {
    count = 1 + rng.below(min(room, if rng.below(4) == 0 { 63 } else { 9 }))
    room /= count
    (reach, width) = if axis.is_angle { (120_000, 59_000) } else { (distance, size) }
    start = signed(edit rng, reach)
    step = 1 + rng.below(1 + width / count / if rng.below(4) == 0 { 1 } else { coarseness })
    ranges[Int(axis)] =
      Range.of(start, start + (count - 1) * step, step) else panic("that's a range")
  }

  (mapped, radius) = (Grid(ranges), any_size(edit rng, size / 2))
  var platform = trainer()
  for edit leg in platform.legs { leg = extreme_leg(edit rng, mapped, size, radius) }
  (platform, mapped)
}

fn extreme_leg(edit rng: random.Rng, mapped: Grid, size: Int, radius: Int) -> Leg {
  var leg = Leg { base: [0; 3], cabin: [0; 3], shortest: 0, longest: 100_000 }
  for edit coordinate in leg.cabin { coordinate = Thousandths.units(signed(edit rng, radius)) }

  // The base's mount is below every place that the cabin's can be, if only just.
  mapper = Mapper(Platform { legs: [leg; 6] }, mapped)
  (offset, position) =
    (leg.offset(mapper.attitude(mapped.whole())), mapper.position(mapped.whole()))
  leg.base = [
    Thousandths.units(offset.x.low + position.x.low + signed(edit rng, size)),
    Thousandths.units(offset.y.low + position.y.low + signed(edit rng, size)),
    Thousandths.units(
      offset.z.low
        + position.z.low
        - 1
        - if rng.below(3) == 0 { any_size(edit rng, size) } else { rng.below(2 * size) }
    ),
  ]

  var ends = [0, 0]
  for edit end in ends {
    pose = mapped.ranges.map(range => range.value(i32(rng.below(range.last + 1))))
    thousandths = (1000.0 * length(leg, pose)).round().to_int() else panic("that's a length")
    end = (thousandths + signed(edit rng, 1)).clamp(0, max_length)
  }

  if rng.below(3) == 0 { leg.shortest = Thousandths.units(min(ends[0], ends[1])) }
  if rng.below(3) == 0 { leg.longest = Thousandths.units(max(ends[0], ends[1])) }
  leg
}

// Returns a number up to `most`, with each number of digits about as likely.
fn any_size(edit rng: random.Rng, most: Int) -> Int {
  rng.below((most >> rng.below(most.to_radix(2, 1).size)) + 1)
}

fn signed(edit rng: random.Rng, reach: Int) -> Int { rng.below(2 * reach + 1) - reach }

// Returns a platform like the trainer, with its cabin's origin anywhere. Half the time that's near
// a leg's line, so that turning hardly changes that leg's length, and the leg is near a limit.
pub fn with_any_origin(edit rng: random.Rng) -> Platform {
  var platform = random_platform(edit rng)
  var origin = List.filled_by(3, _ => signed(edit rng, 2_000_000))
  if rng.below(2) == 0 {
    edit leg = platform.legs[rng.below(6)]
    percent = signed(edit rng, 100)
    for i in 0..3 {
      beyond = (leg.cabin[i].units - leg.base[i].units) * percent / 100
      origin[i] = leg.cabin[i].units + beyond + signed(edit rng, 10_000)
    }

    // If the origin is beyond the cabin's mount, the leg is at its shortest at rest.
    rest = (1000.0 * length(leg, [0; 6])).round().to_int() else panic("that's a length")
    if percent > 0 {
      leg.shortest = Thousandths.units(rest - rng.below(20_000))
    } else {
      leg.longest = Thousandths.units(rest + rng.below(20_000))
    }
  }

  for edit leg in platform.legs {
    for i in 0..3 {
      leg.base[i] -= Thousandths.units(origin[i])
      leg.cabin[i] -= Thousandths.units(origin[i])
    }
  }

  platform
}

fn random_platform(edit rng: random.Rng) -> Platform {
  var platform = trainer()
  for edit leg in platform.legs {
    for edit coordinate in leg.base { coordinate += jitter(edit rng) }
    for edit coordinate in leg.cabin { coordinate += jitter(edit rng) }
    leg.shortest += jitter(edit rng)
    leg.longest += jitter(edit rng)
  }

  platform
}

fn jitter(edit rng: random.Rng) -> Thousandths { Thousandths.units(rng.below(200_001) - 100_000) }
