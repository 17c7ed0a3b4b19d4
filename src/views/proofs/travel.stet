// Why the legs fit all along a stroke.
part of travel

// How far a value is beyond the range that a way starts from. It's negative inside that range.
spec fn ahead(path: Way, value: Int) -> Int {
  if path.is_down { path.from - value } else { value - path.from }
}

// The legs fit at any value that comes before each of a way's stops.
proof fn legs_fit_before_stops(
  path: Way,
  start: PoseBox,
  from: Point,
  value: Int,
  pose: ExactPose,
) {
  spec range = path.grid.span(start, path.axis)

  require path.starts_from(start), start.has(from)
  require range.low - range.high <= ahead(path, value) <= path.length()
  require is_moved(pose, path.grid, from, path.axis, value)
  require every point: Point, limit: Limit {
    if path.stops(point, limit, :stops) { max(ahead(path, value), 0) < path.distance(point) }
  }

  claim every leg in 0..leg_count { path.platform.legs[leg].has_fit(pose, :within) }

  index = i32(path.start_steps + ahead(path, value))
  point = PoseBox.only(from).with_side(path.axis, Side.only(index)).first_point()
  prove path.points.has(point) and path.distance(point) == max(ahead(path, value), 0)
  prove every axis: Axis { pose.is_at(axis, path.value(point, axis)) }
  way.legs_fit_where_none_stops(path, point, pose)
}
