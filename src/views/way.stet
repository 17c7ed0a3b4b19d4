// Finds where a limit first stops the cabin as it moves along one axis, from many poses at once.
//
// The legs may fit again beyond a limit, so every thousandth of the way counts. That can be far
// more poses than a grid may have, but the bounds clear most of them a large box at a time.
part proofs/way

import ../geometry/close_bounds
import ../geometry/grid { Axis, Grid, Index, Point, PoseBox, Side, Spans, axis_count }
import ../geometry/inner_bounds
import ../geometry/interval { Interval }
import ../geometry/platform { Doubt, ExactPose, Limit, Platform, leg_count, limit_count }
import ../geometry/trig

// Most searches end within this many splits, and the close bounds would only slow them down.
const usual_splits = 256

// The cabin can go this far, and no farther because of the limit.
pub data Halt { distance: Int, limit: Limit }

// A point of a way has the grid's index for each held axis. The axis that moves may start from a
// range, which ends at `from` and is `start_steps` thousandths long. Its index counts thousandths,
// across that range and then beyond it.
pub type Way {
  pub readonly platform: Platform,
  pub readonly grid: Grid,
  pub readonly axis: Axis,
  pub readonly is_down: Bool,
  pub readonly from: Int,
  pub readonly start_steps: Index,
  pub readonly points: PoseBox,
}
  claim @points.side(@axis).first == 0 and @start_steps <= @points.side(@axis).last
  claim -@axis.reach <= @moved_value(0) <= @axis.reach
  claim -@axis.reach <= @moved_value(@points.side(@axis).last) <= @axis.reach
  claim every held in 0..axis_count {
    held == Int(@axis) or @grid.ranges[held].has(@points.sides[held])
  }

// The way from the end of `start` that's nearer to `to`, until the axis has that value. Each
// thousandth of the axis's range in `start` is on it, at a distance of 0.
pub fn Way.new(platform: Platform, grid: Grid, start: PoseBox, axis: Axis, to: Int) -> Way {
  require grid.has(start), -axis.reach <= to <= axis.reach
  require to <= grid.span(start, axis).low or to >= grid.span(start, axis).high
  claim result.platform == platform and result.grid == grid
  claim result.axis == axis and result.starts_from(start)
  claim to == result.from + if result.is_down { -result.length() } else { result.length() }

  Interval { low, high } = grid.span(start, axis)
  is_down = to < high
  from = if is_down { low } else { high }
  start_steps = i32(high - low)
  points = start.with_side(axis, Side { first: 0, last: i32(start_steps + (to - from).abs()) })
  Way { platform, grid, axis, is_down, from, start_steps, points }
}

pub spec fn Way.starts_from(self, start: PoseBox) -> Bool {
  Interval { low, high } = @grid.span(start, @axis)
  @start_steps == high - low
    and @from == (if @is_down { low } else { high })
    and every held in 0..axis_count {
      held == Int(@axis) or @points.sides[held] == start.sides[held]
    }
}

pub fn Way.length(self) -> Int { @points.side(@axis).last - @start_steps }

pub spec fn Way.distance(self, point: Point) -> Int {
  if point[Int(@axis)] <= @start_steps { 0 } else { point[Int(@axis)] - @start_steps }
}

pub spec fn Way.value(self, point: Point, axis: Axis) -> Int {
  if axis != @axis { return @grid.range(axis).value(point[Int(axis)]) }
  behind = max(@start_steps - point[Int(axis)], 0)
  if @is_down { @from + behind - @distance(point) } else { @from - behind + @distance(point) }
}

inline fn Way.moved_distance(self, index: Index) -> Int { max(Int(index) - @start_steps, 0) }

inline fn Way.moved_value(self, index: Index) -> Int {
  ahead = Int(index) - @start_steps
  if @is_down { @from - ahead } else { @from + ahead }
}

// Says whether a point is on the way, and the bounds at that one pose stop the cabin.
pub spec fn Way.stops(self, point: Point, limit: Limit, doubt: Doubt) -> Bool {
  opaque

  claim if result { @points.has(point) }

  @points.has(point) and @is_stopped_at(point, limit, doubt)
}

// Returns the lowest limit that's certainly passed anywhere in the range that the way starts from.
pub fn Way.limit_at_start(self) -> Limit? {
  claim if result is some(lowest) {
    any point: Point { @stops(point, lowest, :lets_by) and @distance(point) == 0 }
  }

  claim every point: Point, limit: Limit {
    if @stops(point, limit, :lets_by) and @distance(point) == 0 {
      result is some(lowest) and lowest.rank() <= limit.rank()
    }
  }

  for rank in 0..limit_count {
    invariant every point: Point, lower: Limit {
      if @stops(point, lower, :lets_by) and lower.rank() < rank { @distance(point) > 0 }
    }

    limit = Limit.of_rank(rank)
    if @nearest_stop(limit, :lets_by, 0, 1) is not none { return limit }
  }

  none
}

// Returns none if the whole way is clear. The distance is rounded down to a multiple of `grain`,
// and the limit is the lowest of those that allow no more.
pub fn Way.halt(self, doubt: Doubt, grain: Int = 1) -> Halt? {
  require grain >= 1
  claim if result is some(halt) {
    any point: Point {
      @stops(point, halt.limit, doubt) and halt.distance == room_before(@distance(point), grain)
    }
  }

  claim every point: Point, limit: Limit {
    if @stops(point, limit, doubt) {
      result is some(halt) and halt.is_no_later_than(room_before(@distance(point), grain), limit)
    }
  }

  var first: Halt? = none
  for rank in 0..limit_count {
    invariant if first is some(halt) {
      halt.limit.rank() < rank and any point: Point {
        @stops(point, halt.limit, doubt) and halt.distance == room_before(@distance(point), grain)
      }
    }

    invariant every point: Point, lower: Limit {
      if @stops(point, lower, doubt) and lower.rank() < rank {
        first is some(halt) and halt.is_no_later_than(room_before(@distance(point), grain), lower)
      }
    }

    // A higher limit has to allow less, so it has to stop the cabin within the distance so far.
    if first?.distance == 0 { break }
    (limit, reach) = (Limit.of_rank(rank), first?.distance else @length())
    stop = @nearest_stop(limit, doubt, reach, grain) else continue
    first = Halt { distance: room_before(@moved_distance(stop[Int(@axis)]), grain), limit }
  }

  first
}

pub spec fn Halt.is_no_later_than(self, distance: Int, limit: Limit) -> Bool {
  @distance < distance or (@distance == distance and @limit.rank() <= limit.rank())
}

// Returns how far the cabin can go, in whole grains, without getting to a stop.
pub fn room_before(stop: Int, grain: Int) -> Int {
  require stop >= 0, grain >= 1
  claim 0 <= result <= max(stop - 1, 0) < result + grain

  max(stop - 1, 0) / grain * grain
}

// Returns a point within `reach` where the limit stops the cabin, in as few whole grains as any.
fn Way.nearest_stop(self, limit: Limit, doubt: Doubt, reach: Int, grain: Int) -> Point? {
  require grain >= 1
  claim if result is some(stop) { @stops(stop, limit, doubt) and @distance(stop) <= reach }
  claim every point: Point {
    if @stops(point, limit, doubt) and @distance(point) <= reach {
      result is some(stop)
        and room_before(@distance(stop), grain) <= room_before(@distance(point), grain)
    }
  }

  levers = @platform.legs[limit.leg].levers(@spans(@points))
  (step_lengths, narrow) = (@step_lengths(levers), narrow_length(levers))
  var nearest: Point? = none, farthest = reach, pending: List<PoseBox> = [@points]
  var patience = usual_splits
  while pending.pop() is some(next) {
    invariant every other in pending { @points.includes(other) }
    invariant match nearest {
      some(stop) => @stops(stop, limit, doubt)
        and @distance(stop) <= reach
        and farthest == room_before(@distance(stop), grain)
      none => farthest == reach
    }

    invariant every point: Point {
      if @stops(point, limit, doubt) and @distance(point) <= farthest {
        pending.sum(other => other.times_covered(point)) == 1
      }
    }

    box = @cut_short(next, farthest) else continue
    if axis_to_split(box, step_lengths, narrow) is some(axis) {
      (lower, upper) = box.halves(axis)
      is_close = patience == 0
      if not is_close { patience -= 1 }
      below = @risk(lower, limit, doubt, is_close)
      above = @risk(upper, limit, doubt, is_close)
      proof stops_are_foreseen(self, lower, limit, doubt, is_close)
      proof stops_are_foreseen(self, upper, limit, doubt, is_close)

      // The half that's likelier to have the nearest stop is pushed last, to be searched first.
      // Else the search could find a slightly nearer stop at each held combination in turn.
      is_as_near = upper.side(@axis).first <= max(box.side(@axis).first, @start_steps)
      is_upper_likelier = is_as_near and above > below
      if above > 0 and not is_upper_likelier { pending.push(upper) }
      if below > 0 { pending.push(lower) }
      if above > 0 and is_upper_likelier { pending.push(upper) }
    } else if @is_stopped_at(box.first_point(), limit, doubt) {
      nearest = box.first_point()
      farthest = room_before(@moved_distance(box.side(@axis).first), grain)
      if farthest == 0 { break }
    }
  }

  nearest
}

fn Way.is_stopped_at(self, point: Point, limit: Limit, doubt: Doubt) -> Bool {
  proved require @points.has(point)
  claim never panics

  leg = @platform.legs[limit.leg]
  square = leg.square_over(@spans(PoseBox.only(point)))
  match doubt {
    :stops => leg.most_past(limit.stop, square) > 0
    :lets_by => leg.least_past(limit.stop, square) > 0
  }
}

// The limit can stop the cabin in a box only if this is above 0.
fn Way.risk(self, box: PoseBox, limit: Limit, doubt: Doubt, is_close: Bool) -> i128 {
  proved require @points.includes(box)
  claim never panics

  (leg, spans) = (@platform.legs[limit.leg], @spans(box))
  usual = match doubt {
    :stops => leg.most_past(limit.stop, leg.square_over(spans))
    :lets_by => leg.least_past(limit.stop, inner_bounds.square_over(leg, spans, [true; axis_count]))
  }

  if usual <= 0 or not is_close { return usual }
  min(i128(usual), close_bounds.farthest_past(leg, limit.stop, spans, doubt))
}

// Returns the part of a box that's within a distance of the start.
fn Way.cut_short(self, box: PoseBox, farthest: Int) -> PoseBox? {
  Side { first, last } = box.side(@axis)
  if farthest < @moved_distance(first) { return none }
  box.with_side(@axis, Side { first, last: i32(min(Int(last), @start_steps + farthest)) })
}

fn Way.spans(self, box: PoseBox) -> Spans {
  proved require @points.includes(box)
  claim never panics
  claim grid.are_in_reach(result)
  claim every axis in 0..axis_count { result[axis] == @span(box, Axis.all[axis]) }

  [
    @span(box, :x),
    @span(box, :y),
    @span(box, :z),
    @span(box, :roll),
    @span(box, :pitch),
    @span(box, :yaw),
  ]
}

inline fn Way.span(self, box: PoseBox, axis: Axis) -> Interval {
  claim if @points.includes(box) { -axis.reach <= result.low <= result.high <= axis.reach }

  if axis != @axis { return @grid.span(box, axis) }
  (first, last) = (@moved_value(box.side(axis).first), @moved_value(box.side(axis).last))
  if @is_down { Interval { low: last, high: first } } else { Interval { low: first, high: last } }
}

// Returns about how far one step along each axis can move a mount with these levers.
fn Way.step_lengths(self, levers: [Int; axis_count]) -> [Int; axis_count] {
  var lengths = levers
  for axis in Axis.all {
    if axis != @axis {
      lengths[Int(axis)] *= @grid.range(axis).step
    } else if not axis.is_angle {
      // The bounds lose nothing along a slide, so splitting it is left until last.
      lengths[Int(axis)] = 1
    }
  }

  lengths
}

// The close bounds are loose by about the square of a mount's move over its lever. Returns the
// move, in the units of a step's length, for which that's a thousandth.
fn narrow_length(levers: [Int; axis_count]) -> Int {
  trig.radian * max(levers[3], max(levers[4], levers[5])).isqrt()
}

// Picks the side along which the mount moves the farthest, until that's no more than `narrow`.
fn axis_to_split(box: PoseBox, step_lengths: [Int; axis_count], narrow: Int) -> Axis? {
  claim match result {
    some(axis) => box.side(axis).size() > 1
    none => every axis in 0..axis_count { box.sides[axis].size() <= 1 }
  }

  var chosen: Axis? = none, longest = 0
  for axis in Axis.all {
    steps = box.side(axis).size() - 1
    length = steps * step_lengths[Int(axis)]
    if steps > 0 and (chosen is none or length > longest) { (chosen, longest) = (axis, length) }
  }

  // Only rounding can hide whether so small a box has a stop. The close bounds know it exactly for
  // each turn that's down to one value, but only in the order of the turns.
  if longest <= narrow {
    for axis in [Axis.roll, :pitch, :yaw] {
      if box.side(axis).size() > 1 and step_lengths[Int(axis)] > 0 { return axis }
    }
  }

  chosen
}
