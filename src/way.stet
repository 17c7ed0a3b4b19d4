// Finds where a limit first stops the cabin as it moves along one axis, from many poses at once.
//
// The legs may fit again beyond a limit, so every thousandth of the way counts. That can be far
// more poses than a grid may have, but the bounds clear most of them a large box at a time.
import ./grid { Axis, Grid, Point, PoseBox, Side, Spans, axis_count }
import ./inner_bounds
import ./interval { Interval }
import ./platform { Limit, Platform, limit_count }

// Says what a limit does at a pose where rounding hides whether it's passed.
pub type Doubt = stops | lets_by

// The cabin can go this far, and no farther because of the limit.
pub data Halt { distance: Int, limit: Limit }

// A point of a way has the grid's index for each held axis, and for the axis that moves, its
// distance from the start in thousandths.
pub type Way { platform: Platform, grid: Grid, axis: Axis, from: Int, to: Int, points: PoseBox }

// The way from each pose of `start`, until the axis has the value `to`.
pub fn Way.new(platform: Platform, grid: Grid, start: PoseBox, axis: Axis, to: Int) -> Way {
  require grid.has(start), start.side(axis).size() == 1, -axis.reach <= to <= axis.reach

  from = grid.span(start, axis).low
  points = start.with_side(axis, Side { first: 0, last: i32((to - from).abs()) })
  Way { platform, grid, axis, from, to, points }
}

pub fn Way.length(self) -> Int { @points.side(@axis).last }

// Returns the lowest limit that's certainly passed at any starting pose.
pub fn Way.limit_at_start(self) -> Limit? {
  for rank in 0..limit_count {
    limit = Limit.of_rank(rank)
    if @nearest_stop(limit, :lets_by, 0) is not none { return limit }
  }

  none
}

// Returns none if the whole way is clear. The distance is rounded down to a multiple of `grain`,
// and the limit is the lowest of those that allow no more.
pub fn Way.halt(self, doubt: Doubt, grain: Int = 1) -> Halt? {
  require grain >= 1

  var distance = @length(), stopped_by: Limit? = none
  for rank in 0..limit_count {
    limit = Limit.of_rank(rank)
    stop = @nearest_stop(limit, doubt, distance) else continue
    clear = max(Int(stop[Int(@axis)]) - 1, 0)
    (distance, stopped_by) = (clear - clear % grain, limit)
    if distance == 0 { break }
  }

  Halt { distance, limit: try stopped_by }
}

// Returns a point where the limit stops the cabin, as near the start as any and within `reach`.
fn Way.nearest_stop(self, limit: Limit, doubt: Doubt, reach: Int) -> Point? {
  step_lengths = @step_lengths(limit)
  var nearest: Point? = none, farthest = reach, pending: List<PoseBox> = [@points]
  while pending.pop() is some(next) {
    box = @cut_short(next, farthest) else continue
    if widest_axis(box, step_lengths) is some(axis) {
      (lower, upper) = box.halves(axis)
      (below, above) = (@overshoot(lower, limit, doubt), @overshoot(upper, limit, doubt))

      // The half that's likelier to have the nearest stop is pushed last, to be searched first.
      // Else the search could find a slightly nearer stop at each held combination in turn.
      is_upper_likelier = axis != @axis and above > below
      if above > 0 and not is_upper_likelier { pending.push(upper) }
      if below > 0 { pending.push(lower) }
      if above > 0 and is_upper_likelier { pending.push(upper) }
    } else if @is_stopped_at(box.first_point(), limit, doubt) {
      (nearest, farthest) = (box.first_point(), Int(box.side(@axis).first) - 1)
    }
  }

  nearest
}

fn Way.is_stopped_at(self, point: Point, limit: Limit, doubt: Doubt) -> Bool {
  leg = @platform.legs[limit.leg]
  square = leg.square_over(@spans(PoseBox.only(point)))
  match doubt {
    :stops => leg.most_past(limit.stop, square) > 0
    :lets_by => leg.least_past(limit.stop, square) > 0
  }
}

// The limit can stop the cabin in a box only if this is above 0.
fn Way.overshoot(self, box: PoseBox, limit: Limit, doubt: Doubt) -> Int {
  (leg, spans) = (@platform.legs[limit.leg], @spans(box))
  match doubt {
    :stops => leg.most_past(limit.stop, leg.square_over(spans))
    :lets_by => leg.least_past(limit.stop, inner_bounds.square_over(leg, spans, [true; axis_count]))
  }
}

// Returns the part of a box that's within a distance of the start.
fn Way.cut_short(self, box: PoseBox, farthest: Int) -> PoseBox? {
  Side { first, last } = box.side(@axis)
  if farthest < first { return none }
  box.with_side(@axis, Side { first, last: i32(min(Int(last), farthest)) })
}

fn Way.spans(self, box: PoseBox) -> Spans {
  [
    @span(box, :x),
    @span(box, :y),
    @span(box, :z),
    @span(box, :roll),
    @span(box, :pitch),
    @span(box, :yaw),
  ]
}

inline fn Way.span(self, box: PoseBox, axis: Axis) -> Interval {
  if axis != @axis { return @grid.span(box, axis) }
  Side { first, last } = box.side(axis)
  if @to < @from { return Interval { low: @from - last, high: @from - first } }
  Interval { low: @from + first, high: @from + last }
}

// Returns about how far one step along each axis can move the mount of a limit's leg.
fn Way.step_lengths(self, limit: Limit) -> [Int; axis_count] {
  var lengths = @platform.legs[limit.leg].levers(@spans(@points))
  for axis in Axis.all {
    if axis != @axis { lengths[Int(axis)] *= @grid.range(axis).step }
  }

  // The bounds are exact along a slide, so splitting it clears nothing, and is left until last.
  if not @axis.is_angle { lengths[Int(@axis)] = 1 }
  lengths
}

// Returns none for a single point.
fn widest_axis(box: PoseBox, step_lengths: [Int; axis_count]) -> Axis? {
  var chosen: Axis? = none, longest = 0
  for axis in Axis.all {
    steps = box.side(axis).size() - 1
    length = steps * step_lengths[Int(axis)]
    if steps > 0 and (chosen is none or length > longest) { (chosen, longest) = (axis, length) }
  }

  chosen
}
