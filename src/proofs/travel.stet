// Why the legs fit all along a stroke.
part of travel

// Counts the grid's steps to a starting pose, from the end of the range that the way leaves behind.
spec fn steps_across(path: Way, start: PoseBox, from: Point) -> Int {
  (side, index) = (start.side(path.axis), Int(from[Int(path.axis)]))
  if path.is_down { side.last - index } else { index - side.first }
}

// The legs fit at any distance that comes before each of a way's stops.
proof fn legs_fit_before_stops(
  path: Way,
  start: PoseBox,
  from: Point,
  distance: Int,
  pose: ExactPose,
) {
  require path.starts_from(start), start.has(from), 0 <= distance <= path.length()
  require distance == 0 or steps_across(path, start, from) == path.start_steps
  require is_moved(
    pose,
    path.grid,
    from,
    path.axis,
    if path.is_down { -distance } else { distance },
  )
  require every point: Point, limit: Limit {
    if path.stops(point, limit, :stops) { distance < path.distance(point) }
  }

  claim every leg in 0..leg_count { path.platform.legs[leg].has_fit(pose, :within) }

  index = i32(steps_across(path, start, from) + distance)
  point = PoseBox.only(from).with_side(path.axis, Side.only(index)).first_point()
  prove path.points.has(point) and path.distance(point) == distance
  prove every axis: Axis { pose.is_at(axis, path.value(point, axis)) }
  way.legs_fit_where_none_stops(path, point, pose)
}
