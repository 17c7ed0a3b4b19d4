// Searches a way for the nearest point where one limit stops the cabin.
//
// The answer is right because a box is dropped only if it's beyond a stop that has been found, or
// its bounds show that it has none. Any other is split, down to single poses. The Guide chooses
// which side to split, which half goes first and which bounds to use, and that only affects speed.
part of way

data Search { way: read Way, limit: Limit, doubt: Doubt, guide: Guide, pending: List<PoseBox> }

// Returns a point within `reach` where the limit stops the cabin, in as few whole grains as any.
fn Way.nearest_stop(self, limit: Limit, doubt: Doubt, reach: Int, grain: Int) -> Point? {
  require grain >= 1
  claim if result is some(stop) { @stops(stop, limit, doubt) and @distance(stop) <= reach }
  claim every point: Point {
    if @stops(point, limit, doubt) and @distance(point) <= reach {
      result is some(stop)
        and room_before(@distance(stop), grain) <= room_before(@distance(point), grain)
    }
  }

  guide = Guide(@platform.legs[limit.leg], @spans(@points), @grid, @axis)
  var search = Search { way: self, limit, doubt, guide, pending: [@points] }
  var nearest: Point? = none, farthest = reach
  while search.pending.pop() is some(next) {
    invariant search.way == self and search.limit == limit and search.doubt == doubt
    invariant every other in search.pending { @points.includes(other) }
    invariant match nearest {
      some(stop) => @stops(stop, limit, doubt)
        and @distance(stop) <= reach
        and farthest == room_before(@distance(stop), grain)
      none => farthest == reach
    }

    invariant every point: Point {
      if @stops(point, limit, doubt) and @distance(point) <= farthest {
        search.times_pending(point) == 1
      }
    }

    box = @cut_short(next, farthest) else continue
    if search.guide.axis_to_split(box) is some(axis) {
      search.split(box, axis)
    } else if @is_stopped_at(box.first_point(), limit, doubt) {
      nearest = box.first_point()
      farthest = room_before(@moved_distance(box.side(@axis).first), grain)
      if farthest == 0 { break }
    }
  }

  nearest
}

// Returns the part of a box that's within a distance of the start.
fn Way.cut_short(self, box: PoseBox, farthest: Int) -> PoseBox? {
  Side { first, last } = box.side(@axis)
  if farthest < @moved_distance(first) { return none }
  box.with_side(@axis, Side { first, last: i32(min(Int(last), @start_steps + farthest)) })
}

spec fn Search.times_pending(self, point: Point) -> Int {
  @pending.sum(box => box.times_covered(point))
}

// Adds each half of a box that may have a stop.
inline fn Search.split(edit self, box: PoseBox, axis: Axis) {
  proved require @way.points.includes(box), box.side(axis).size() > 1
  proved require every other in @pending { @way.points.includes(other) }
  claim every other in @pending { @way.points.includes(other) }
  claim every point: Point {
    if @way.stops(point, @limit, @doubt) {
      @times_pending(point) == (old self).times_pending(point) + box.times_covered(point)
    }
  }

  @guide.count_split()
  (lower, upper) = box.halves(axis)
  (first, second) = guide.likelier_first(@half(lower), @half(upper))
  if second.risk > 0 { @pending.push(second.box) }
  if first.risk > 0 { @pending.push(first.box) }
}

inline fn Search.half(self, box: PoseBox) -> Half {
  proved require @way.points.includes(box)
  claim result.box == box
  claim every point: Point {
    if box.times_covered(point) == 1 and @way.stops(point, @limit, @doubt) { result.risk > 0 }
  } by {
    stop_is_foreseen(self, box, point)
  }

  Half { box, distance: @way.moved_distance(box.side(@way.axis).first), risk: @risk(box) }
}

// The limit can stop the cabin in a box only if this is above 0. That's so by either of the bounds.
fn Search.risk(self, box: PoseBox) -> i128 {
  proved require @way.points.includes(box)
  claim never panics

  (leg, stop, spans) = (@way.platform.legs[@limit.leg], @limit.stop, @way.spans(box))
  usual = match @doubt {
    :stops => leg.most_past(stop, leg.square_over(spans))
    :lets_by => leg.least_past(stop, inner_bounds.square_over(leg, spans, [true; axis_count]))
  }

  if usual <= 0 or not @guide.wants_close_bounds() { return usual }
  min(i128(usual), close_bounds.farthest_past(leg, stop, spans, @doubt))
}
