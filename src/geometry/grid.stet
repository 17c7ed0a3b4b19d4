// The grid of poses that's mapped, and boxes of poses within it.
part proofs/grid

import ./fraction { Fraction }
import ./interval { Interval }
import ./trig

// Lengths are in thousandths of a millimeter, and angles in thousandths of a degree.
pub type Thousandths = Decimal(3)

// This is 100 meters, which keeps the square of any leg's length within 64 bits.
pub const max_length = 100_000_000

// Poses are counted in 64 bits.
pub const max_poses = 1_000_000_000_000_000_000

pub const axis_count = 6

// No value of an axis is farther from 0 than its reach.
pub table Axis | is_angle: Bool | unit: Str | reach: Int {
  x            | false          | "mm"      | max_length
  y            | false          | "mm"      | max_length
  z            | false          | "mm"      | max_length
  roll         | true           | "deg"     | trig.half_turn
  pitch        | true           | "deg"     | trig.half_turn
  yaw          | true           | "deg"     | trig.half_turn
}

type Value = Int where -max_length <= it <= max_length
type Step = Int where 1 <= it <= 2 * max_length

// The number of steps from the start of a range.
pub type Index = i32 where 0 <= it <= 2 * max_length

// One pose of the grid, with an index for each axis.
pub type Point = [Index; axis_count]

// The values that some poses span along each axis.
pub type Spans = [Interval; axis_count]

pub inline fn are_in_reach(spans: Spans) -> Bool {
  every axis in 0..axis_count {
    -Axis.all[axis].reach <= spans[axis].low <= spans[axis].high <= Axis.all[axis].reach
  }
}

// The evenly spaced values that the grid has along one axis.
pub type Range { pub readonly start: Value, pub readonly step: Step, pub readonly last: Index }
  claim @start + @step * @last <= max_length

pub fn Range.only(value: Value) -> Range { Range { start: value, step: 1, last: 0 } }

// Returns none unless a whole number of steps leads from start to end.
pub fn Range.of(start: Int, end: Int, step: Int) -> Range? {
  claim never panics

  (from, to, by_step) = (try Value.of(start), try Value.of(end), try Step.of(step))
  if to < from or (to - from) % by_step != 0 { return none }
  Range { start: from, step: by_step, last: i32((to - from) / by_step) }
}

pub inline fn Range.value(self, index: Index) -> Int { @start + @step * Int(index) }

pub inline fn Range.span(self, side: Side) -> Interval {
  claim if @has(side) {
    @start <= result.low <= result.high <= @start + @step * @last
  }

  Interval { low: @value(side.first), high: @value(side.last) }
}

pub inline fn Range.has(self, side: Side) -> Bool { side.first <= side.last <= @last }

pub fn Range.index_of(self, value: Int) -> Index? {
  claim never panics

  if value < @start or value > @value(@last) or (value - @start) % @step != 0 { return none }
  i32((value - @start) / @step)
}

// Writes thousandths as a user would, as in -2.5.
pub fn value_text(value: Int) -> Text {
  claim never panics

  var text = if value < 0 { "-" } else { "" }, fraction = (value % 1000).abs()
  text.add_int((value / 1000).abs())
  if fraction > 0 { text.push('.') }
  while fraction > 0 {
    text.add_int(fraction / 100)
    fraction = fraction % 100 * 10
  }

  text
}

// As in roll=-10:10, or roll=5 if the span has one value.
pub fn span_text(axis: Axis, span: Interval) -> Text {
  first = "{axis.name}={value_text(span.low)}"
  if span.low == span.high { first } else { "{first}:{value_text(span.high)}" }
}

pub fn parse_value(text: Str) -> Int? { Thousandths.read(text)?.units }

pub Range is Shown {
  fn text(self) -> Text {
    if @last == 0 { return value_text(@start) }
    "{value_text(@start)}:{value_text(@value(@last))}:{value_text(@step)}"
  }
}

pub Range is FromText {
  misfit = "must be a number or FROM:TO:STEP, rising in whole steps, within ±100000 and to 0.001"

  fn read(text: Str) -> Range? {
    match text.split(':').list() {
      [value] => Range.only(try Value.of(try parse_value(value)))
      [start, end, step] =>
        Range.of(try parse_value(start), try parse_value(end), try parse_value(step))
      else => none
    }
  }
}

pub type GridError = angle_too_large(Axis) | too_many_poses

pub type Grid { pub readonly ranges: [Range; axis_count], pub readonly pose_count: Int }
  claim every axis in 3..axis_count { is_within_half_turn(@ranges[axis]) }
  claim @pose_count <= max_poses and @pose_count == poses_before(@ranges, axis_count)

spec fn poses_before(ranges: [Range; axis_count], axis: Int) -> Int {
  if 0 < axis <= axis_count {
    poses_before(ranges, axis - 1) * (ranges[axis - 1].last + 1)
  } else {
    1
  }
}

spec fn is_within_half_turn(range: Range) -> Bool {
  -trig.half_turn <= range.start and range.start + range.step * range.last <= trig.half_turn
}

pub fn Grid.new(ranges: [Range; axis_count]) -> Grid {
  claim never panics

  var pose_count = 1
  for i, axis in Axis.all {
    invariant 1 <= pose_count <= max_poses and pose_count == poses_before(ranges, i)

    range = ranges[i]
    if axis.is_angle and max(-range.start, range.value(range.last)) > trig.half_turn {
      fail GridError.angle_too_large(axis)
    }

    size = Int(range.last) + 1
    if pose_count > max_poses / size { fail GridError.too_many_poses }
    pose_count *= size
  }

  Grid { ranges, pose_count }
}

pub inline fn Grid.range(self, axis: Axis) -> Range { @ranges[Int(axis)] }

// Says whether a box has at least one pose, and none that's off the grid.
pub fn Grid.has(self, box: PoseBox) -> Bool {
  every axis in 0..axis_count { @ranges[axis].has(box.sides[axis]) }
}

pub fn Grid.whole(self) -> PoseBox {
  claim @has(result) and result.volume() == @pose_count
  claim every axis in 0..axis_count {
    result.sides[axis] == Side { first: 0, last: @ranges[axis].last }
  }

  claim every point: Point {
    (result.times_covered(point) == 1)
      == every axis in 0..axis_count { point[axis] <= @ranges[axis].last }
  }

  var sides = [Side { first: 0, last: 0 }; axis_count]
  for axis, range in @ranges { sides[axis].last = range.last }
  PoseBox { sides }
}

// The one pose at the middle of each range.
pub fn Grid.middle(self) -> PoseBox {
  claim @has(result)

  var point: Point = [0; axis_count]
  for axis, range in @ranges { point[axis] = range.last / 2 }
  PoseBox.only(point)
}

// Returns the values that a box spans along an axis.
pub inline fn Grid.span(self, box: PoseBox, axis: Axis) -> Interval {
  @range(axis).span(box.side(axis))
}

pub inline fn Grid.spans(self, box: PoseBox) -> Spans {
  claim if @has(box) { are_in_reach(result) }
  claim every axis in 0..axis_count { result[axis] == @ranges[axis].span(box.sides[axis]) }

  [
    @span(box, :x),
    @span(box, :y),
    @span(box, :z),
    @span(box, :roll),
    @span(box, :pitch),
    @span(box, :yaw),
  ]
}

// Says whether a value is in a box's span, at a step or between two.
pub spec fn Grid.covers(self, box: PoseBox, axis: Axis, value: Fraction) -> Bool {
  @span(box, axis).has(value)
}

// The indexes that a box has along one axis, including both ends.
pub data Side { first: Index, last: Index }

pub fn Side.only(index: Index) -> Side { Side { first: index, last: index } }

pub inline fn Side.size(self) -> Int { Int(@last) - Int(@first) + 1 }

// The first half has the lower values, and any odd one out.
pub inline fn Side.halves(self) -> (Side, Side) {
  require @size() > 1

  middle = (@first + @last) / 2
  (Side { first: @first, last: middle }, Side { first: middle + 1, last: @last })
}

pub data PoseBox { sides: [Side; axis_count] }

// A box's sides along x, y and z, or along roll, pitch and yaw.
pub type Sides = [Side; 3]

pub inline fn PoseBox.of(position: Sides, angles: Sides) -> PoseBox {
  PoseBox { sides: [position[0], position[1], position[2], angles[0], angles[1], angles[2]] }
}

pub inline fn PoseBox.side(self, axis: Axis) -> Side { @sides[Int(axis)] }
pub inline fn PoseBox.position(self) -> Sides { [@sides[0], @sides[1], @sides[2]] }
pub inline fn PoseBox.angles(self) -> Sides { [@sides[3], @sides[4], @sides[5]] }

pub fn PoseBox.only(point: Point) -> PoseBox {
  claim every axis in 0..axis_count { result.sides[axis] == Side.only(point[axis]) }

  var sides = [Side.only(0); axis_count]
  for axis, index in point { sides[axis] = Side.only(index) }
  PoseBox { sides }
}

pub fn PoseBox.first_point(self) -> Point {
  claim every axis in 0..axis_count { result[axis] == @sides[axis].first }

  var point: Point = [0; axis_count]
  for axis, side in @sides { point[axis] = side.first }
  point
}

pub inline fn PoseBox.with_side(self, axis: Axis, side: Side) -> PoseBox {
  var sides = @sides
  sides[Int(axis)] = side
  PoseBox { sides }
}

pub fn PoseBox.has(self, point: Point) -> Bool {
  claim result == (@times_covered(point) == 1)

  Axis.all.all(axis => @side(axis).first <= point[Int(axis)] <= @side(axis).last)
}

// Says whether `part` has at least one pose, and none that this box lacks.
pub fn PoseBox.includes(self, part: PoseBox) -> Bool {
  every axis in 0..axis_count {
    @sides[axis].first <= part.sides[axis].first <= part.sides[axis].last <= @sides[axis].last
  }
}

pub inline fn PoseBox.overlaps(self, other: PoseBox) -> Bool {
  every axis in 0..axis_count {
    @sides[axis].first <= other.sides[axis].last and other.sides[axis].first <= @sides[axis].last
  }
}

// This is 1 or 0, so that a claim can add it up over many boxes.
pub spec fn PoseBox.times_covered(self, point: Point) -> Int {
  if every axis in 0..axis_count { @sides[axis].first <= point[axis] <= @sides[axis].last } {
    1
  } else {
    0
  }
}

// A box's number of poses, with no limit on its size.
pub spec fn PoseBox.volume(self) -> Int {
  volume_of(@sides[0], @sides[1], @sides[2]) * volume_of(@sides[3], @sides[4], @sides[5])
}

pub spec fn volume_of(a: Side, b: Side, c: Side) -> Int { a.size() * b.size() * c.size() }

// This is true of any box on a grid.
pub spec fn PoseBox.is_countable(self) -> Bool { @includes(self) and 1 <= @volume() <= max_poses }

pub inline fn PoseBox.pose_count(self) -> Int {
  claim result == @volume()

  poses_in(@position()) * poses_in(@angles())
}

pub inline fn poses_in(sides: Sides) -> Int {
  claim result == volume_of(sides[0], sides[1], sides[2])

  sides[0].size() * sides[1].size() * sides[2].size()
}

// Each split makes this smaller.
pub spec fn PoseBox.extent(self) -> Int { @sides.sum(side => max(side.size(), 0)) }

// Cuts the box across an axis.
pub inline fn PoseBox.halves(self, axis: Axis) -> (PoseBox, PoseBox) {
  require @side(axis).size() > 1
  claim never panics
  claim result.0.volume() + result.1.volume() == @volume() by {
    volume_splits(self, result.0, result.1, Int(axis))
  }

  claim result.0.extent() < @extent() and result.1.extent() < @extent()
  claim if @includes(self) { @includes(result.0) and @includes(result.1) }
  claim every point: Point {
    result.0.times_covered(point) + result.1.times_covered(point) == @times_covered(point)
  }

  var lower = self, upper = self
  (lower.sides[Int(axis)], upper.sides[Int(axis)]) = @side(axis).halves()
  (lower, upper)
}
