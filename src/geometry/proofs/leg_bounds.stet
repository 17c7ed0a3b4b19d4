// Why a leg's bounds over part of a box are never wider than those over all of it.
part of platform

pub proof fn offset_narrows(leg: Leg, attitude: Attitude, part: Attitude) {
  require attitude.is_in_range(), attitude.includes(part)
  claim leg.offset(attitude).includes(leg.offset(part))

  (x, y, z) = (exactly(leg.cabin[0]), exactly(leg.cabin[1]), exactly(leg.cabin[2]))
  rotation_narrows(y, y, z, z, attitude.roll, part.roll)
  (rolled, rolled_part) = (rotated(y, z, attitude.roll), rotated(y, z, part.roll))
  rotation_narrows(rolled.1, rolled_part.1, x, x, attitude.pitch, part.pitch)
  pitched = rotated(rolled.1, x, attitude.pitch)
  pitched_part = rotated(rolled_part.1, x, part.pitch)

  // The yaw narrows, just as the roll and the pitch did.
  rotation_narrows(pitched.1, pitched_part.1, rolled.0, rolled_part.0, attitude.yaw, part.yaw)
}

// So whatever the bounds settle for a box, they settle in the same way for any part of it.
pub proof fn fit_stays(
  leg: Leg,
  offset: VectorBounds,
  offset_part: VectorBounds,
  position: VectorBounds,
  position_part: VectorBounds,
) {
  require offset.is_within(max_offset), position.is_within(grid.max_length)
  require offset.includes(offset_part), position.includes(position_part)
  claim squared_length(offset, position).includes(squared_length(offset_part, position_part))
  claim leg.fit(offset, position) is :undecided
    or leg.fit(offset_part, position_part) == leg.fit(offset, position)

  interval.square_narrows(offset.x.plus(position.x), offset_part.x.plus(position_part.x))
  interval.square_narrows(offset.y.plus(position.y), offset_part.y.plus(position_part.y))
  interval.square_narrows(offset.z.plus(position.z), offset_part.z.plus(position_part.z))
}

pub proof fn square_over_narrows(leg: Leg, spans: Spans, part: Spans) {
  require grid.are_in_reach(spans), grid.are_in_reach(part)
  require every axis in 0..axis_count { spans[axis].includes(part[axis]) }
  claim leg.square_over(spans).includes(leg.square_over(part))

  trig.turn_narrows(spans[3], part[3])
  trig.turn_narrows(spans[4], part[4])
  trig.turn_narrows(spans[5], part[5])
  offset_narrows(leg, attitude_over(spans), attitude_over(part))
  (offset, offset_part) = (leg.offset(attitude_over(spans)), leg.offset(attitude_over(part)))
  fit_stays(leg, offset, offset_part, position_over(spans), position_over(part))
}

pub proof fn kept_limits_are_true(leg: Leg, spans: Spans, pose: ExactPose) {
  require grid.are_in_reach(spans), pose.is_genuine()
  require every axis: Axis { spans[Int(axis)].has(pose.value(axis)) }
  require leg.most_past(:too_short, leg.square_over(spans)) <= 0
  require leg.most_past(:too_long, leg.square_over(spans)) <= 0
  claim leg.has_fit(pose, :within)

  prove position_over(spans).has(pose.position)
  prove attitude_over(spans).has(pose.attitude)

  kept_limits_fit(leg, spans)
}

proof fn kept_limits_fit(leg: Leg, spans: Spans) {
  require grid.are_in_reach(spans)
  require leg.most_past(:too_short, leg.square_over(spans)) <= 0
  require leg.most_past(:too_long, leg.square_over(spans)) <= 0
  claim leg.fit(leg.offset(attitude_over(spans)), position_over(spans)) is :within

  square_over_narrows(leg, spans, spans)
}

pub proof fn rotation_narrows(
  u: Interval,
  u_part: Interval,
  v: Interval,
  v_part: Interval,
  turn: Turn,
  turn_part: Turn,
) {
  require u.is_within(max_offset), v.is_within(max_offset), turn.is_in_range()
  require u.includes(u_part), v.includes(v_part), turn.includes(turn_part)
  claim rotated(u, v, turn).0.includes(rotated(u_part, v_part, turn_part).0)
  claim rotated(u, v, turn).1.includes(rotated(u_part, v_part, turn_part).1)

  interval.product_narrows(u, u_part, turn.cosine, turn_part.cosine)
  interval.product_narrows(u, u_part, turn.sine, turn_part.sine)
  interval.product_narrows(v, v_part, turn.cosine, turn_part.cosine)
  interval.product_narrows(v, v_part, turn.sine, turn_part.sine)
}
