// Finds where a limit first stops the cabin as it moves along one axis, from many poses at once.
//
// The legs may fit again beyond a limit, so every thousandth of the way counts. That can be far
// more poses than a grid may have, but search.stet clears most of them a large box at a time.
part search, proofs/way

import ../geometry/close_bounds
import ../geometry/grid { Axis, Grid, Index, Point, PoseBox, Side, Spans, axis_count }
import ../geometry/inner_bounds
import ../geometry/interval { Interval }
import ../geometry/platform { Doubt, ExactPose, Limit, Platform, leg_count, limit_count }
import ./guide { Guide, Half }

// The cabin can go this far, and no farther because of the limit.
pub data Halt { distance: Int, limit: Limit }

// A point of a way has the grid's index for each held axis. The axis that moves may start from a
// range, which ends at `from` and is `start_steps` thousandths long. Its index counts thousandths,
// across that range and then beyond it.
pub type Way {
  pub readonly platform: Platform,
  pub readonly grid: Grid,
  pub readonly axis: Axis,
  pub readonly is_down: Bool,
  pub readonly from: Int,
  pub readonly start_steps: Index,
  pub readonly points: PoseBox,
}
  claim @points.side(@axis).first == 0 and @start_steps <= @points.side(@axis).last
  claim -@axis.reach <= @moved_value(0) <= @axis.reach
  claim -@axis.reach <= @moved_value(@points.side(@axis).last) <= @axis.reach
  claim every held in 0..axis_count {
    held == Int(@axis) or @grid.ranges[held].has(@points.sides[held])
  }

// The way from the end of `start` that's nearer to `to`, until the axis has that value. Each
// thousandth of the axis's range in `start` is on it, at a distance of 0.
pub fn Way.new(platform: Platform, grid: Grid, start: PoseBox, axis: Axis, to: Int) -> Way {
  require grid.has(start), -axis.reach <= to <= axis.reach
  require to <= grid.span(start, axis).low or to >= grid.span(start, axis).high
  claim result.platform == platform and result.grid == grid
  claim result.axis == axis and result.starts_from(start)
  claim to == result.from + if result.is_down { -result.length() } else { result.length() }

  Interval { low, high } = grid.span(start, axis)
  is_down = to < high
  from = if is_down { low } else { high }
  start_steps = i32(high - low)
  points = start.with_side(axis, Side { first: 0, last: i32(start_steps + (to - from).abs()) })
  Way { platform, grid, axis, is_down, from, start_steps, points }
}

pub spec fn Way.starts_from(self, start: PoseBox) -> Bool {
  Interval { low, high } = @grid.span(start, @axis)
  @start_steps == high - low
    and @from == (if @is_down { low } else { high })
    and every held in 0..axis_count {
      held == Int(@axis) or @points.sides[held] == start.sides[held]
    }
}

pub fn Way.length(self) -> Int { @points.side(@axis).last - @start_steps }

pub spec fn Way.distance(self, point: Point) -> Int {
  if point[Int(@axis)] <= @start_steps { 0 } else { point[Int(@axis)] - @start_steps }
}

pub spec fn Way.value(self, point: Point, axis: Axis) -> Int {
  if axis != @axis { return @grid.range(axis).value(point[Int(axis)]) }
  behind = max(@start_steps - point[Int(axis)], 0)
  if @is_down { @from + behind - @distance(point) } else { @from - behind + @distance(point) }
}

inline fn Way.moved_distance(self, index: Index) -> Int { max(Int(index) - @start_steps, 0) }

inline fn Way.moved_value(self, index: Index) -> Int {
  ahead = Int(index) - @start_steps
  if @is_down { @from - ahead } else { @from + ahead }
}

// Says whether a point is on the way, and the bounds at that one pose stop the cabin.
pub spec fn Way.stops(self, point: Point, limit: Limit, doubt: Doubt) -> Bool {
  opaque

  claim if result { @points.has(point) }

  @points.has(point) and @is_stopped_at(point, limit, doubt)
}

// Returns the lowest limit that's certainly passed anywhere in the range that the way starts from.
pub fn Way.limit_at_start(self) -> Limit? {
  claim if result is some(lowest) {
    any point: Point { @stops(point, lowest, :lets_by) and @distance(point) == 0 }
  }

  claim every point: Point, limit: Limit {
    if @stops(point, limit, :lets_by) and @distance(point) == 0 {
      result is some(lowest) and lowest.rank() <= limit.rank()
    }
  }

  for rank in 0..limit_count {
    invariant every point: Point, lower: Limit {
      if @stops(point, lower, :lets_by) and lower.rank() < rank { @distance(point) > 0 }
    }

    limit = Limit.of_rank(rank)
    if @nearest_stop(limit, :lets_by, 0, 1) is not none { return limit }
  }

  none
}

// Returns none if the whole way is clear. The distance is rounded down to a multiple of `grain`,
// and the limit is the lowest of those that allow no more.
pub fn Way.halt(self, doubt: Doubt, grain: Int = 1) -> Halt? {
  require grain >= 1
  claim if result is some(halt) {
    any point: Point {
      @stops(point, halt.limit, doubt) and halt.distance == room_before(@distance(point), grain)
    }
  }

  claim every point: Point, limit: Limit {
    if @stops(point, limit, doubt) {
      result is some(halt) and halt.is_no_later_than(room_before(@distance(point), grain), limit)
    }
  }

  var first: Halt? = none
  for rank in 0..limit_count {
    invariant if first is some(halt) {
      halt.limit.rank() < rank and any point: Point {
        @stops(point, halt.limit, doubt) and halt.distance == room_before(@distance(point), grain)
      }
    }

    invariant every point: Point, lower: Limit {
      if @stops(point, lower, doubt) and lower.rank() < rank {
        first is some(halt) and halt.is_no_later_than(room_before(@distance(point), grain), lower)
      }
    }

    // A higher limit has to allow less, so it has to stop the cabin within the distance so far.
    if first?.distance == 0 { break }
    (limit, reach) = (Limit.of_rank(rank), first?.distance else @length())
    stop = @nearest_stop(limit, doubt, reach, grain) else continue
    first = Halt { distance: room_before(@moved_distance(stop[Int(@axis)]), grain), limit }
  }

  first
}

pub spec fn Halt.is_no_later_than(self, distance: Int, limit: Limit) -> Bool {
  @distance < distance or (@distance == distance and @limit.rank() <= limit.rank())
}

// Returns how far the cabin can go, in whole grains, without getting to a stop.
pub fn room_before(stop: Int, grain: Int) -> Int {
  require stop >= 0, grain >= 1
  claim 0 <= result <= max(stop - 1, 0) < result + grain

  max(stop - 1, 0) / grain * grain
}

fn Way.is_stopped_at(self, point: Point, limit: Limit, doubt: Doubt) -> Bool {
  proved require @points.has(point)
  claim never panics

  leg = @platform.legs[limit.leg]
  square = leg.square_over(@spans(PoseBox.only(point)))
  match doubt {
    :stops => leg.most_past(limit.stop, square) > 0
    :lets_by => leg.least_past(limit.stop, square) > 0
  }
}

inline fn Way.spans(self, box: PoseBox) -> Spans {
  proved require @points.includes(box)
  claim never panics
  claim grid.are_in_reach(result)
  claim every axis in 0..axis_count { result[axis] == @span(box, Axis.all[axis]) }

  [
    @span(box, :x),
    @span(box, :y),
    @span(box, :z),
    @span(box, :roll),
    @span(box, :pitch),
    @span(box, :yaw),
  ]
}

inline fn Way.span(self, box: PoseBox, axis: Axis) -> Interval {
  claim if @points.includes(box) { -axis.reach <= result.low <= result.high <= axis.reach }

  if axis != @axis { return @grid.span(box, axis) }
  (first, last) = (@moved_value(box.side(axis).first), @moved_value(box.side(axis).last))
  if @is_down { Interval { low: last, high: first } } else { Interval { low: first, high: last } }
}
