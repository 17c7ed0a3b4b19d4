// Why no pose of a box is farther past a limit than the close bounds say.
part of close_bounds

// The end of a square's bounds that's compared with a limit, negated if less is worse.
spec fn signed(square: Interval, stop: Stop, doubt: Doubt) -> Int {
  match stop {
    :too_short => if doubt is :stops { -square.low } else { -square.high }
    :too_long => if doubt is :stops { square.high } else { square.low }
  }
}

spec fn Weights.sum(self, bounds: Interval) -> Int { @low * bounds.low + @high * bounds.high }

// The sum over a coordinate's bounds, once they've been multiplied by a ratio.
spec fn Weights.sum_times(self, ratio: Int, bounds: Interval) -> Int {
  (low, high) = (bounds.low * ratio, bounds.high * ratio)
  if ratio < 0 { @low * high + @high * low } else { @low * low + @high * high }
}

spec fn Weights.negated(self) -> Weights { Weights { low: -@high, high: -@low } }

pub proof fn poses_are_covered(leg: Leg, stop: Stop, spans: Spans, doubt: Doubt, pose: Spans) {
  require grid.are_in_reach(spans), grid.are_in_reach(pose)
  require every axis in 0..axis_count {
    spans[axis].includes(pose[axis]) and pose[axis].low == pose[axis].high
  }

  spec square = leg.square_over(pose)
  spec past = if doubt is :stops {
    leg.most_past(stop, square)
  } else {
    leg.least_past(stop, square)
  }

  claim past <= farthest_past(leg, stop, spans, doubt)

  x = Interval.exactly(leg.cabin[0].units)
  y = Interval.exactly(leg.cabin[1].units)
  z = Interval.exactly(leg.cabin[2].units)
  (roll, pitch, yaw) = (Turn.over(spans[3]), Turn.over(spans[4]), Turn.over(spans[5]))
  (own_roll, own_pitch, own_yaw) = (Turn.over(pose[3]), Turn.over(pose[4]), Turn.over(pose[5]))
  trig.turn_narrows(spans[3], pose[3])
  trig.turn_narrows(spans[4], pose[4])
  trig.turn_narrows(spans[5], pose[5])
  trig.one_angle_is_on_circle(pose[3])
  trig.one_angle_is_on_circle(pose[4])
  trig.one_angle_is_on_circle(pose[5])

  (rolled, own_rolled) = (platform.rotated(y, z, roll), platform.rotated(y, z, own_roll))
  platform.rotation_narrows(y, y, z, z, roll, own_roll)
  pitched = platform.rotated(rolled.1, x, pitch)
  own_pitched = platform.rotated(own_rolled.1, x, own_pitch)
  platform.rotation_narrows(rolled.1, own_rolled.1, x, x, pitch, own_pitch)
  yawed = platform.rotated(pitched.1, rolled.0, yaw)
  own_yawed = platform.rotated(own_pitched.1, own_rolled.0, own_yaw)
  platform.rotation_narrows(pitched.1, own_pitched.1, rolled.0, own_rolled.0, yaw, own_yaw)

  (base_x, base_y, base_z) = (leg.base[0].units, leg.base[1].units, leg.base[2].units)
  along_x = tangent(yawed.0, base_x, spans[0], stop, doubt)
  along_y = tangent(yawed.1, base_y, spans[1], stop, doubt)
  along_z = tangent(pitched.0, base_z, spans[2], stop, doubt)
  tangent_holds(yawed.0, own_yawed.0, base_x, spans[0], pose[0], stop, doubt)
  tangent_holds(yawed.1, own_yawed.1, base_y, spans[1], pose[1], stop, doubt)
  tangent_holds(pitched.0, own_pitched.0, base_z, spans[2], pose[2], stop, doubt)

  unyawed = unturned(along_x.0, along_y.0, pitched.1, rolled.0, yaw)
  unpitched = unturned(along_z.0, unyawed.0, rolled.1, x, pitch)
  unturning_holds(
    along_x.0, along_y.0, pitched.1, own_pitched.1, rolled.0, own_rolled.0, yaw, own_yaw,
  )
  unturning_holds(along_z.0, unyawed.0, rolled.1, own_rolled.1, x, x, pitch, own_pitch)
  unturning_holds(unyawed.1, unpitched.0, y, y, z, z, roll, own_roll)

  prove if spans[3].low == spans[3].high { own_rolled == rolled }
  prove if spans[3].low == spans[3].high and spans[4].low == spans[4].high {
    own_pitched == pitched
  }

  square_x = own_yawed.0.minus(Interval.exactly(base_x)).plus(pose[0]).squared()
  square_y = own_yawed.1.minus(Interval.exactly(base_y)).plus(pose[1]).squared()
  square_z = own_pitched.0.minus(Interval.exactly(base_z)).plus(pose[2]).squared()
  prove square.low == square_x.low + square_y.low + square_z.low
  prove square.high == square_x.high + square_y.high + square_z.high

  unrolled = unturned(unyawed.1, unpitched.0, y, z, roll)
  spec before_yaw = if spans[3].low < spans[3].high {
    unpitched.1.sum(x) + unrolled.0.sum(y) + unrolled.1.sum(z) + unrolled.2 + unpitched.2
  } else if spans[4].low < spans[4].high {
    unpitched.1.sum(x) + unyawed.1.sum(rolled.0) + unpitched.0.sum(rolled.1) + unpitched.2
  } else {
    unyawed.0.sum(pitched.1) + unyawed.1.sum(rolled.0) + along_z.0.sum(pitched.0)
  }

  spec rests = along_x.1 + along_y.1 + along_z.1
  spec sum = along_x.0.sum(own_yawed.0) + along_y.0.sum(own_yawed.1) + along_z.0.sum(own_pitched.0)
  prove sum <= before_yaw + unyawed.2
  prove farthest_past(leg, stop, spans, doubt)
    == ((before_yaw + unyawed.2) >> weight_bits) + rests + leg.most_past(stop, Interval.exactly(0))
}

proof fn tangent_holds(
  mount: Interval,
  own: Interval,
  base: Int,
  position: Interval,
  at: Interval,
  stop: Stop,
  doubt: Doubt,
) {
  require mount.is_within(max_offset), position.is_within(max_length)
  require -max_length <= base <= max_length
  require mount.includes(own), position.includes(at), at.low == at.high

  spec line = tangent(mount, base, position, stop, doubt)
  spec square = own.minus(Interval.exactly(base)).plus(at).squared()
  claim (signed(square, stop, doubt) - line.1) * (1 << weight_bits) <= line.0.sum(own)

  // The line is above the signed square at each value of the coordinate, and one of those gives the
  // end of the square's bounds.
  along = own.minus(Interval.exactly(base)).plus(at)
  nearest = max(along.low, min(along.high, 0))
  prove square.low == nearest * nearest
  prove square.high == max(along.low * along.low, along.high * along.high)
  prove square.low <= min(along.low * along.low, along.high * along.high)
  line_is_above(mount, own.low, base, position, at.low, stop, doubt)
  line_is_above(mount, own.high, base, position, at.low, stop, doubt)
  line_is_above(mount, nearest + base - at.low, base, position, at.low, stop, doubt)

  spec slope = line.0.low + line.0.high
  spec (at_low, at_high) = (slope * own.low, slope * own.high)
  order_is_kept(max(slope, 0), nearest + base - at.low, own.high)
  order_is_kept(max(-slope, 0), own.low, nearest + base - at.low)
  prove slope * (nearest + base - at.low) <= max(at_low, at_high)
  prove line.0.sum(own) == if doubt is :stops { max(at_low, at_high) } else { min(at_low, at_high) }
}

proof fn line_is_above(
  mount: Interval,
  value: Int,
  base: Int,
  position: Interval,
  at: Int,
  stop: Stop,
  doubt: Doubt,
) {
  require mount.is_within(max_offset), position.is_within(max_length)
  require -max_length <= base <= max_length
  require mount.low <= value <= mount.high, position.low <= at <= position.high

  spec line = tangent(mount, base, position, stop, doubt)
  spec square = (value - base + at) * (value - base + at)
  claim ((if stop is :too_short { -square } else { square }) - line.1) * (1 << weight_bits)
    <= (line.0.low + line.0.high) * value

  center = middle(mount)
  (low, high) = (center - base + position.low, center - base + position.high)
  match stop {
    :too_short => square_is_above_tangent(low, high, center - base + at, value - center)
    :too_long => square_is_below_chord(low, high, center - base + at, value - center, radius(mount))
  }
}

proof fn square_is_above_tangent(low: Int, high: Int, at: Int, shift: Int) {
  require low <= at <= high

  spec nearest = max(low, min(high, 0))
  claim (at + shift) * (at + shift) >= nearest * nearest + 2 * nearest * shift
}

proof fn square_is_below_chord(low: Int, high: Int, at: Int, shift: Int, stray: Int) {
  require low <= at <= high, -stray <= shift <= stray

  spec near = if low + high < 0 { high } else { low }
  spec far = if low + high < 0 { low } else { high }
  claim (at + shift) * (at + shift)
    <= 2 * far * shift + max(far * far, near * near + 2 * (high - low) * stray) + stray * stray
}

proof fn unturning_holds(
  on_u: Weights,
  on_v: Weights,
  u: Interval,
  own_u: Interval,
  v: Interval,
  own_v: Interval,
  turn: Turn,
  own_turn: Turn,
) {
  require on_u.reach() + on_v.reach() <= 1 << 50
  require u.is_within(max_offset), v.is_within(max_offset), turn.is_in_range()
  require u.includes(own_u), v.includes(own_v), turn.includes(own_turn), own_turn.is_on_circle()

  spec after = platform.rotated(own_u, own_v, own_turn)
  spec before = unturned(on_u, on_v, u, v, turn)
  claim on_u.sum(after.0) + on_v.sum(after.1)
    <= before.0.sum(own_u) + before.1.sum(own_v) + before.2

  product_returns(own_u, own_turn.cosine)
  product_returns(own_u, own_turn.sine)
  product_returns(own_v, own_turn.cosine)
  product_returns(own_v, own_turn.sine)
  (u_cosine, u_sine) = (own_u.times(own_turn.cosine), own_u.times(own_turn.sine))
  (v_cosine, v_sine) = (own_v.times(own_turn.cosine), own_v.times(own_turn.sine))
  (fine_u, fine_v) = (u_cosine.minus(v_sine), u_sine.plus(v_cosine))
  rounding_holds(on_u, fine_u)
  rounding_holds(on_v, fine_v)

  // Each of the four products is nearly linear. The one that's subtracted has its weights negated.
  negated = on_u.negated()
  weighted_product_holds(on_u, u, own_u, turn.cosine, own_turn.cosine)
  weighted_product_holds(negated, v, own_v, turn.sine, own_turn.sine)
  weighted_product_holds(on_v, u, own_u, turn.sine, own_turn.sine)
  weighted_product_holds(on_v, v, own_v, turn.cosine, own_turn.cosine)

  (cosine, sine) = (middle(turn.cosine), middle(turn.sine))
  product_is_within(on_u.net(), 1 << 51, middle(u), one)
  product_is_within(on_u.net(), 1 << 51, middle(v), one)
  product_is_within(on_v.net(), 1 << 51, middle(u), one)
  product_is_within(on_v.net(), 1 << 51, middle(v), one)
  on_cosine = on_u.net() * middle(u) + on_v.net() * middle(v)
  on_sine = on_v.net() * middle(u) - on_u.net() * middle(v)
  spec swing = on_cosine * (own_turn.cosine.low - cosine) + on_sine * (own_turn.sine.low - sine)
  spec linear = on_u.sum_times(cosine, own_u)
    + on_v.sum_times(sine, own_u)
    + on_u.sum_times(-sine, own_v)
    + on_v.sum_times(cosine, own_v)
  spec error = on_u.size() * (product_error(u, turn.cosine) + product_error(v, turn.sine))
    + on_v.size() * (product_error(u, turn.sine) + product_error(v, turn.cosine))
  prove negated.sum_times(sine, own_v) == on_u.sum_times(-sine, own_v)
  prove negated.size() == on_u.size() and negated.net() == -on_u.net()
  prove on_u.sum(u_cosine) + negated.sum(v_sine) + on_v.sum(u_sine) + on_v.sum(v_cosine)
    <= linear + swing + error

  arc_holds(on_cosine, on_sine, turn, own_turn)
  mixing_holds(on_u, cosine, on_v, sine, own_u, max(-u.low, u.high))
  mixing_holds(on_u, -sine, on_v, cosine, own_v, max(-v.low, v.high))
}

proof fn rounding_holds(weights: Weights, fine: Interval) {
  require fine.is_within(2 * max_offset * one)
  claim (weights.sum(fine.unscaled()) - weights.outward()) * one <= weights.sum(fine)
}

proof fn mixing_holds(
  a: Weights,
  a_ratio: Bounded,
  b: Weights,
  b_ratio: Bounded,
  own: Interval,
  reach: Int,
) {
  require a.reach() + b.reach() <= 1 << 50, own.is_within(reach)

  spec weights = mixed(a, a_ratio, b, b_ratio)
  claim a.sum_times(a_ratio, own) + b.sum_times(b_ratio, own)
    <= (weights.sum(own) + 2 * reach) * one

  (from_a, from_b) = (a.times(a_ratio), b.times(b_ratio))
  product_is_within(from_a.0 + from_b.0 - weights.low * one, one, own.low, reach)
  product_is_within(from_a.1 + from_b.1 - weights.high * one, one, own.high, reach)
}

proof fn weighted_product_holds(
  weights: Weights,
  a: Interval,
  own_a: Interval,
  ratio: Interval,
  own_ratio: Interval,
) {
  require a.is_within(max_offset), ratio.is_within(one)
  require a.includes(own_a),
    ratio.includes(own_ratio),
    own_ratio.high - own_ratio.low <= trig.max_width
  claim weights.sum(own_a.times(own_ratio))
    <= weights.sum_times(middle(ratio), own_a)
      + weights.net() * middle(a) * (own_ratio.low - middle(ratio))
      + weights.size() * product_error(a, ratio)

  product_returns(own_a, own_ratio)

  product_is_nearly_linear(a, own_a.low, ratio, own_ratio.low, own_ratio.low)
  product_is_nearly_linear(a, own_a.low, ratio, own_ratio.low, own_ratio.high)
  product_is_nearly_linear(a, own_a.high, ratio, own_ratio.low, own_ratio.low)
  product_is_nearly_linear(a, own_a.high, ratio, own_ratio.low, own_ratio.high)

  (product, error) = (own_a.times(own_ratio), product_error(a, ratio))
  swing = middle(a) * (own_ratio.low - middle(ratio))
  (from_low, from_high) = (own_a.low * middle(ratio), own_a.high * middle(ratio))
  (low, high) = if middle(ratio) < 0 { (from_high, from_low) } else { (from_low, from_high) }
  prove low <= high
  product_is_within(weights.low, weights.low.abs(), product.low - low - swing, error)
  product_is_within(weights.high, weights.high.abs(), product.high - high - swing, error)
}

proof fn product_returns(a: Interval, ratio: Interval) {
  require a.is_within(max_offset), ratio.is_within(one)
  claim a.times(ratio) returns _
  claim a.times(ratio).is_within(max_offset * one)
}

proof fn product_is_nearly_linear(
  a: Interval,
  value: Int,
  ratio: Interval,
  least: Int,
  factor: Int,
) {
  require a.is_within(max_offset), ratio.is_within(one), a.low <= value <= a.high
  require ratio.low <= least <= factor <= ratio.high, factor - least <= trig.max_width

  spec linear = value * middle(ratio) + middle(a) * (least - middle(ratio))
  claim -product_error(a, ratio) <= value * factor - linear <= product_error(a, ratio)

  product_is_within(value - middle(a), radius(a), factor - middle(ratio), radius(ratio))
}

proof fn arc_holds(on_cosine: Sum, on_sine: Sum, turn: Turn, own: Turn) {
  require on_cosine.abs() <= 1 << 82, on_sine.abs() <= 1 << 82
  require turn.is_in_range(), turn.includes(own), own.is_on_circle()

  spec across = own.cosine.low - middle(turn.cosine)
  spec up = own.sine.low - middle(turn.sine)
  claim on_cosine * across + on_sine * up <= most_on_arc(on_cosine, on_sine, turn)

  (cosine, sine) = (middle(turn.cosine), middle(turn.sine))
  spec outward = (on_cosine * cosine + on_sine * sine) >> (2 * fraction_bits + 1)
  spec (by_cosine, by_sine) = (on_cosine - 2 * outward * cosine, on_sine - 2 * outward * sine)
  product_is_within(by_cosine, max(by_cosine, -by_cosine), across, radius(turn.cosine))
  product_is_within(by_sine, max(by_sine, -by_sine), up, radius(turn.sine))

  spec radial = 2 * (cosine * across + sine * up)
  spec gap = one * one - cosine * cosine - sine * sine
  spec least = gap
    - trig.circle_error
    - radius(turn.cosine) * radius(turn.cosine)
    - radius(turn.sine) * radius(turn.sine)
  order_is_kept(max(outward, 0), radial, gap + trig.circle_error)
  order_is_kept(max(-outward, 0), least, radial)
}

proof fn order_is_kept(factor: Int, a: Int, b: Int) {
  require factor >= 0, a <= b
  claim factor * a <= factor * b
}

proof fn product_is_within(a: Int, a_reach: Int, b: Int, b_reach: Int) {
  require -a_reach <= a <= a_reach, -b_reach <= b <= b_reach
  claim -a_reach * b_reach <= a * b <= a_reach * b_reach
}
