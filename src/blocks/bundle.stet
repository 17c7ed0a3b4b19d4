// Bounds the legs' offsets for up to 16 boxes of angles at once, with one box in each lane.
import ../geometry/grid { Range, Side, Sides }
import ../geometry/interval { Interval }
import ../geometry/leg_lanes
import ../geometry/platform { Attitude, Leg, VectorBounds, leg_count, limit_count }
import ../geometry/trig { PackedTurn, Ratio, Turn }
import ./column { Bound, Stack, Unit }
import ./gauge { Gauge, Row, lanes }
import ./hull { Ends, Hull }
import ./limit_set { End }

// The turn for every side that splitting makes along one axis.
pub type TurnTable { first: Int, turns: List<PackedTurn> }

pub fn TurnTable.new(range: Range, whole: Side) -> TurnTable {
  turns = List.filled(2 * whole.size(), PackedTurn.of(Turn.over(range.span(whole))))
  var table = TurnTable { first: whole.first, turns }
  table.add(range, whole)
  table
}

fn TurnTable.add(edit self, range: Range, side: Side) {
  @turns[@place(side)] = PackedTurn.of(Turn.over(range.span(side)))
  if side.size() == 1 { return }
  (lower, upper) = side.halves()
  @add(range, lower)
  @add(range, upper)
}

// Single poses get the even places. Any other side gets the odd one where it's split.
inline fn TurnTable.place(self, side: Side) -> Int {
  (side.first + side.last - 2 * @first) | Int(side.size() > 1)
}

pub inline fn TurnTable.get(self, side: Side) -> Turn { @turns[@place(side)].turn() }

// One coordinate of a leg's offset, exactly and in floats.
pub data Along {
  exact_low: [i32; lanes] = [0; lanes],
  exact_high: [i32; lanes] = [0; lanes],
  low: Row = [0.0; lanes],
  high: Row = [0.0; lanes],
  middle: Row = [0.0; lanes],
  ends: Ends = Ends {},
}

// The floats along z are rises at a column's lowest pose. A lane that's not in use repeats the last
// that is, with no weight.
pub type Bundle {
  pub readonly offsets: [[Along; 3]; leg_count] = [[Along {}; 3]; leg_count],
  // The widest that the bounds on any coordinate of an offset are.
  pub readonly width: F32 = 0.0,
  pub readonly weights: [Int; lanes] = [0; lanes],
  turns: [[[Ratio; lanes]; 4]; 3] = [[[0; lanes]; 4]; 3],
}

pub fn Bundle.new() -> Bundle { Bundle {} }

pub fn Bundle.set_angles(edit self, boxes: [Sides], tables: [TurnTable; 3], unit: Unit) {
  require 1 <= boxes.size <= lanes

  for lane in 0..lanes {
    angles = boxes[min(lane, boxes.size - 1)]
    var weight = Int(lane < boxes.size)
    for axis in 0..3 {
      turn = tables[axis].turns[tables[axis].place(angles[axis])]
      (@turns[axis][0][lane], @turns[axis][1][lane]) = (turn.sine_low, turn.sine_high)
      (@turns[axis][2][lane], @turns[axis][3][lane]) = (turn.cosine_low, turn.cosine_high)
      weight *= unit.weight(angles[axis])
    }

    @weights[lane] = weight
  }
}

// Updates the offsets of just the legs whose bits are set.
pub simd fn Bundle.bound_legs(edit self, legs: [Leg; leg_count], wanted: u32, stack: Stack) {
  var remaining = wanted, widths = [i32(0); lanes]
  while remaining != 0 {
    leg = remaining.trailing_zeros()
    (cabin, base) = (legs[leg].cabin, legs[leg].base)
    var ends = [[i32(0); lanes]; 6]
    for k in 0..lanes {
      attitude = Attitude { roll: @turn(0, k), pitch: @turn(1, k), yaw: @turn(2, k) }
      mount =
        leg_lanes.turned(i32(cabin[0].units), i32(cabin[1].units), i32(cabin[2].units), attitude)
      x = mount.x.minus(Interval.exactly(base[0].units))
      y = mount.y.minus(Interval.exactly(base[1].units))
      z = mount.z.minus(Interval.exactly(base[2].units))
      (ends[0][k], ends[1][k]) = (i32(x.low), i32(x.high))
      (ends[2][k], ends[3][k]) = (i32(y.low), i32(y.high))
      (ends[4][k], ends[5][k]) = (i32(z.low), i32(z.high))
    }

    @offsets[leg][0].set(ends[0], ends[1], 0, edit widths)
    @offsets[leg][1].set(ends[2], ends[3], 0, edit widths)
    @offsets[leg][2].set(ends[4], ends[5], i32(stack.lowest), edit widths)
    remaining &= remaining - 1
  }

  var width: i32 = 0
  for k in 0..lanes { width = max(width, widths[k]) }
  @width = gauge.length(width)
}

inline fn Bundle.turn(self, axis: Int, k: Int) -> Turn {
  Turn {
    sine: Interval { low: @turns[axis][0][k], high: @turns[axis][1][k] },
    cosine: Interval { low: @turns[axis][2][k], high: @turns[axis][3][k] },
  }
}

// The floats are moved by `shift`.
inline fn Along.set(
  edit self,
  low: [i32; lanes],
  high: [i32; lanes],
  shift: i32,
  edit widths: [i32; lanes],
) {
  (@exact_low, @exact_high) = (low, high)
  for k in 0..lanes {
    (@low[k], @high[k]) = (gauge.length(low[k] + shift), gauge.length(high[k] + shift))
  }

  for k in 0..lanes { @middle[k] = (@low[k] + @high[k]) * 0.5 }
  for k in 0..lanes { widths[k] = max(widths[k], high[k] - low[k]) }
  (least_low, most_low) = extremes(low)
  (least_high, most_high) = extremes(high)
  @ends = Ends {
    least_low: gauge.length(least_low + shift),
    most_low: gauge.length(most_low + shift),
    least_high: gauge.length(least_high + shift),
    most_high: gauge.length(most_high + shift),
  }
}

inline fn extremes(values: [i32; lanes]) -> (i32, i32) {
  var least = i32.max_value(), most = i32.min_value()
  for k in 0..lanes { least = min(least, values[k]) }
  for k in 0..lanes { most = max(most, values[k]) }
  (least, most)
}

// How far off dx, dy or a foot may be. One estimate for both bounds takes their middle, which is
// off by half of their width, and the margins need a little to spare.
pub inline fn Bundle.blur(self, block: Gauge, bound: Bound) -> F32 {
  block.blur + if bound is :both { 0.51 * @width } else { 0.0 }
}

// Returns a hull for each limit, given the bounds that are compared with each kind.
pub inline fn Bundle.hulls(self, shortest: Bound, longest: Bound) -> [Hull; limit_count] {
  var hulls = [Hull {}; limit_count]
  for leg in 0..leg_count {
    (x, y, z) = (@offsets[leg][0].ends, @offsets[leg][1].ends, @offsets[leg][2].ends)
    hulls[End.top.slot(leg)] = Hull.of(x, y, z, longest)
    hulls[End.bottom.slot(leg)] = Hull.of(x, y, z, shortest)
  }

  hulls
}

pub inline fn Bundle.offset(self, leg: Int, lane: Int) -> VectorBounds {
  VectorBounds {
    x: @offsets[leg][0].exact(lane),
    y: @offsets[leg][1].exact(lane),
    z: @offsets[leg][2].exact(lane),
  }
}

inline fn Along.exact(self, lane: Int) -> Interval {
  Interval { low: @exact_low[lane], high: @exact_high[lane] }
}
