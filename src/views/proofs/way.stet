// Why the boxes that a search drops have no stop, and why the legs fit wherever there's none.
part of way

proof fn stop_is_foreseen(search: Search, box: PoseBox, point: Point) {
  require search.way.points.includes(box), box.has(point)
  require search.way.stops(point, search.limit, search.doubt)
  claim search.risk(box) > 0

  (way, limit, doubt) = (search.way, search.limit, search.doubt)
  (leg, spans, own) = (way.platform.legs[limit.leg], way.spans(box), way.spans(PoseBox.only(point)))
  prove every axis in 0..axis_count { spans[axis].includes(own[axis]) } by {
    span_narrows(way, box, PoseBox.only(point), Axis.all[axis])
  }

  match doubt {
    :stops => platform.square_over_narrows(leg, spans, own)
    :lets_by => inner_bounds.parts_surround(leg, spans, [true; axis_count], own)
  }

  close_bounds.poses_are_covered(leg, limit.stop, spans, doubt, own)
}

proof fn span_narrows(way: Way, box: PoseBox, part: PoseBox, axis: Axis) {
  require way.points.includes(box), box.includes(part)
  claim way.span(box, axis).includes(way.span(part, axis))
}

pub proof fn legs_fit_where_none_stops(way: Way, point: Point, pose: ExactPose) {
  require way.points.has(point), every axis: Axis { pose.is_at(axis, way.value(point, axis)) }
  require pose.is_genuine(), every limit: Limit { not way.stops(point, limit, :stops) }
  claim every leg in 0..leg_count { way.platform.legs[leg].has_fit(pose, :within) }

  spans = way.spans(PoseBox.only(point))
  prove every axis: Axis { spans[Int(axis)].has(pose.value(axis)) } by {
    prove spans[Int(axis)] == Interval.exactly(way.value(point, axis))
  }

  prove every leg in 0..leg_count { way.platform.legs[leg].has_fit(pose, :within) } by {
    prove not way.stops(point, Limit { leg: u8(leg), stop: :too_short }, :stops)
    prove not way.stops(point, Limit { leg: u8(leg), stop: :too_long }, :stops)
    platform.kept_limits_are_true(way.platform.legs[leg], spans, pose)
  }
}
