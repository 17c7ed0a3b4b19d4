// Why each part's bounds reach at least as far as the box's inner bounds.
part of inner_bounds

// Either may have its low above its high.
pub spec fn surrounds(outer: Interval, core: Interval) -> Bool {
  outer.low <= core.low and core.high <= outer.high
}

spec fn turn_surrounds(outer: Turn, core: Turn) -> Bool {
  outer.includes(outer)
    and surrounds(outer.sine, core.sine)
    and surrounds(outer.cosine, core.cosine)
}

pub proof fn parts_surround(leg: Leg, spans: Spans, splits: Splits, part: Spans) {
  require grid.are_in_reach(spans), grid.are_in_reach(part)
  require every axis in 0..axis_count {
    spans[axis].includes(part[axis]) and (splits[axis] or part[axis] == spans[axis])
  }

  claim surrounds(leg.square_over(part), square_over(leg, spans, splits))

  trig.turn_narrows(spans[3], part[3])
  trig.turn_narrows(spans[4], part[4])
  trig.turn_narrows(spans[5], part[5])
  x = Interval.exactly(leg.cabin[0].units)
  y = Interval.exactly(leg.cabin[1].units)
  z = Interval.exactly(leg.cabin[2].units)

  (roll, core_roll) = (Turn.over(part[3]), turn_over(spans[3], splits[3]))
  rotation_surrounds(y, y, z, z, roll, core_roll)
  (rolled, core_rolled) = (platform.rotated(y, z, roll), rotated(y, z, core_roll))

  (pitch, core_pitch) = (Turn.over(part[4]), turn_over(spans[4], splits[4]))
  rotation_surrounds(rolled.1, core_rolled.1, x, x, pitch, core_pitch)
  pitched = platform.rotated(rolled.1, x, pitch)
  core_pitched = rotated(core_rolled.1, x, core_pitch)

  (yaw, core_yaw) = (Turn.over(part[5]), turn_over(spans[5], splits[5]))
  rotation_surrounds(pitched.1, core_pitched.1, rolled.0, core_rolled.0, yaw, core_yaw)
  yawed = platform.rotated(pitched.1, rolled.0, yaw)
  core_yawed = rotated(core_pitched.1, core_rolled.0, core_yaw)

  prove every mount in [yawed.0, yawed.1, pitched.0, core_yawed.0, core_yawed.1, core_pitched.0] {
    mount.is_within(max_offset)
  }

  offset = leg.offset(platform.Attitude { roll, pitch, yaw })
  prove offset.x == yawed.0.minus(Interval.exactly(leg.base[0].units))
  prove offset.y == yawed.1.minus(Interval.exactly(leg.base[1].units))
  prove offset.z == pitched.0.minus(Interval.exactly(leg.base[2].units))
  square_surrounds(yawed.0, core_yawed.0, leg.base[0].units, part[0], inner(spans[0], splits[0]))
  square_surrounds(yawed.1, core_yawed.1, leg.base[1].units, part[1], inner(spans[1], splits[1]))
  square_surrounds(
    pitched.0,
    core_pitched.0,
    leg.base[2].units,
    part[2],
    inner(spans[2], splits[2]),
  )
}

proof fn rotation_surrounds(
  u: Interval,
  u_core: Interval,
  v: Interval,
  v_core: Interval,
  turn: Turn,
  turn_core: Turn,
) {
  require u.is_within(max_offset), v.is_within(max_offset), turn.is_in_range()
  require u_core.is_within(max_offset), v_core.is_within(max_offset), turn_core.is_in_range()
  require u.includes(u), v.includes(v)
  require surrounds(u, u_core), surrounds(v, v_core), turn_surrounds(turn, turn_core)

  spec outer = platform.rotated(u, v, turn)
  spec core = rotated(u_core, v_core, turn_core)
  claim outer.0.includes(outer.0) and surrounds(outer.0, core.0)
  claim outer.1.includes(outer.1) and surrounds(outer.1, core.1)

  product_surrounds(u, u_core, turn.cosine, turn_core.cosine)
  product_surrounds(u, u_core, turn.sine, turn_core.sine)
  product_surrounds(v, v_core, turn.cosine, turn_core.cosine)
  product_surrounds(v, v_core, turn.sine, turn_core.sine)
}

proof fn product_surrounds(a: Interval, a_core: Interval, b: Interval, b_core: Interval) {
  require a.includes(a), b.includes(b), surrounds(a, a_core), surrounds(b, b_core)
  require a.is_within(max_offset), a_core.is_within(max_offset)
  require b.is_within(one), b_core.is_within(one)
  claim surrounds(a.times(b), times(a_core, b_core))

  products_agree(a, b)

  // Each of the product's eight terms moves its end inward.
  product_grows(a.low, b.low, a_core.low, b_core.low)
  product_grows(-a.high, -b.high, -a_core.high, -b_core.high)
  product_grows(a.low, -b.high, a_core.low, -b_core.high)
  product_grows(-a.high, b.low, -a_core.high, b_core.low)
  product_grows(a_core.high, -b_core.low, a.high, -b.low)
  product_grows(-a_core.low, b_core.high, -a.low, b.high)
  product_grows(a_core.high, b_core.high, a.high, b.high)
  product_grows(-a_core.low, -b_core.low, -a.low, -b.low)
}

proof fn products_agree(a: Interval, b: Interval) {
  require a.includes(a), b.includes(b), a.is_within(max_offset), b.is_within(one)
  claim times(a, b) == a.times(b)
}

proof fn square_surrounds(
  mount: Interval,
  mount_core: Interval,
  base: Int,
  position: Interval,
  position_core: Interval,
) {
  require mount.is_within(max_offset), mount_core.is_within(max_offset)
  require position.is_within(max_length), position_core.is_within(max_length)
  require -max_length <= base <= max_length, mount.includes(mount), position.includes(position)
  require surrounds(mount, mount_core), surrounds(position, position_core)

  spec outer = mount.minus(Interval.exactly(base)).plus(position)
  claim surrounds(outer.squared(), square_along(mount_core, base, position_core))

  // The core's nearest value is no nearer to 0, and its farthest is no farther.
  core = mount_core.minus(Interval.exactly(base)).plus(position_core)
  (near, core_near) = (max(outer.low, -outer.high), max(core.low, -core.high))
  (far, core_far) = (max(-outer.low, outer.high), max(-core.low, core.high))
  product_grows(near, near, core_near, core_near)
  product_grows(core_far, core_far, far, far)
}

proof fn product_grows(a: Int, b: Int, more_a: Int, more_b: Int) {
  require a <= more_a, b <= more_b
  claim max(a, 0) * max(b, 0) <= max(more_a, 0) * max(more_b, 0)
}
