// The slow, plain model that the tests compare the program with, and that a reader has to trust.
import ../geometry/grid { Axis, Grid, Point, PoseBox, Side, max_length, value_text }
import ../geometry/interval { Interval }
import ../geometry/platform {
  Attitude, Doubt, Leg, Limit, Platform, Stop, VectorBounds, squared_length,
}
import ../geometry/trig { Turn }
import ../map/mapper { MarkedBox }

// Returns a leg's length in millimeters, by floats and a rotation matrix. The pose is x, y, z,
// roll, pitch and yaw, each in thousandths.
pub fn length(leg: Leg, pose: [Int]) -> F64 {
  [x, y, z, roll, pitch, yaw] = pose.map(value => F64(value) / 1000.0) else panic("six values")
  (sr, cr) = (roll.to_radians().sin(), roll.to_radians().cos())
  (sp, cp) = (pitch.to_radians().sin(), pitch.to_radians().cos())
  (sy, cy) = (yaw.to_radians().sin(), yaw.to_radians().cos())
  matrix = [
    [cy * cp, cy * sp * sr - sy * cr, cy * sp * cr + sy * sr],
    [sy * cp, sy * sp * sr + cy * cr, sy * sp * cr - cy * sr],
    [-sp, cp * sr, cp * cr],
  ]

  var square = 0.0
  for row, position in [x, y, z] {
    var along = position - F64(leg.base[row].units) / 1000.0
    for column in 0..3 {
      along += matrix[row][column] * F64(leg.cabin[column].units) / 1000.0
    }

    square += along * along
  }

  square.sqrt()
}

// This is far more than the floats' error, and a thousandth of the program's own rounding.
pub const float_error = 1e-6

// Rounding can hide from the program whether a leg is past a limit, within this many millimeters.
pub const rounding = 0.01

// Says whether a leg is past a limit by more than a margin in millimeters, which may be negative.
pub fn is_past(platform: Platform, limit: Limit, pose: [Int], margin: F64) -> Bool {
  leg = platform.legs[limit.leg]
  match limit.stop {
    :too_short => length(leg, pose) < F64(leg.shortest.units) / 1000.0 - margin
    :too_long => length(leg, pose) > F64(leg.longest.units) / 1000.0 + margin
  }
}

// Returns each limit that `is_past`, from the lowest.
pub fn limits_passed(platform: Platform, pose: [Int], margin: F64) -> List<Limit> {
  var limits = List<Limit>()
  for leg in 0..platform.legs.size {
    for stop in [Stop.too_short, :too_long] {
      limit = Limit { leg: u8(leg), stop }
      if is_past(platform, limit, pose, margin) { limits.push(limit) }
    }
  }

  limits
}

pub fn is_reachable(platform: Platform, pose: [Int]) -> Bool {
  limits_passed(platform, pose, float_error).is_empty()
}

// Returns the limits, from the lowest, that the program's bounds at one pose show to be passed. If
// doubt stops, it adds those that they don't show to be kept. This alone uses the program's bounds,
// so that a search can be checked to the last thousandth.
pub fn limits_at(platform: Platform, pose: [Int], doubt: Doubt = :lets_by) -> List<Limit> {
  [x, y, z, roll, pitch, yaw] = pose.map(value => Interval.exactly(value)) else panic("six values")
  attitude = Attitude { roll: Turn.over(roll), pitch: Turn.over(pitch), yaw: Turn.over(yaw) }
  if [x, y, z].any(span => span.low.abs() > max_length) { panic("no pose is that far") }
  var limits = List<Limit>()
  for index, leg in platform.legs {
    Interval { low, high } = squared_length(leg.offset(attitude), VectorBounds { x, y, z })
    (short, long) = if doubt is :stops { (low, high) } else { (high, low) }
    if short < leg.shortest.units.pow(2) { limits.push(Limit { leg: u8(index), stop: :too_short }) }
    if long > leg.longest.units.pow(2) { limits.push(Limit { leg: u8(index), stop: :too_long }) }
  }

  limits
}

pub fn lowest(limits: [Limit]) -> Limit? {
  limits.min_by(limit => (limit.leg, limit.stop is :too_long))
}

pub fn pose_at(grid: Grid, point: Point) -> List<Int> {
  Axis.all.map(axis => grid.range(axis).start + grid.range(axis).step * Int(point[Int(axis)]))
}

pub fn points_in(box: PoseBox) -> List<Point> {
  var points: List<Point> = [[0; 6]]
  for axis, side in box.sides {
    var longer = List<Point>()
    for point in points {
      for index in side.first..=side.last {
        var next = point
        next[axis] = index
        longer.push(next)
      }
    }

    points = longer
  }

  points
}

// Returns each thousandth of a box's range along an axis, at every combination of its other sides.
pub fn poses_along(mapped: Grid, box: PoseBox, axis: Axis) -> List<List<Int>> {
  Interval { low, high } = mapped.span(box, axis)
  points_in(box.with_side(axis, Side.only(0))).flat_map(point => {
    List.filled_by(high - low + 1, i => {
      var pose = pose_at(mapped, point)
      pose[Int(axis)] = low + i
      pose
    })
  })
}

// Writes boxes as the CSV should have them.
pub fn plain_rows(mapped: Grid, boxes: [MarkedBox]) -> Text {
  var rows = ""
  for marked in boxes {
    for axis in Axis.all {
      span = mapped.span(marked.box, axis)
      rows.add("{value_text(span.low)},{value_text(span.high)},")
    }

    match marked.verdict {
      :reachable => rows.add("reachable,,\n")
      :impossible(limit) => rows.add("impossible,{limit.leg + 1},{limit.stop.name}\n")
      :uncertain => rows.add("uncertain,,\n")
    }
  }

  rows
}
