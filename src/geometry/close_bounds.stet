// Bounds that stay close even where a leg's length hardly changes across a box of angles.
//
// The usual bounds take each coordinate of a mount alone, so they're loose by about as far as the
// mount moves, even if it moves across the leg. These go by how far it moves along the leg. That's
// a weighted sum of its coordinates, which is carried back through the turns to the cabin's own
// mount. What's lost on the way shrinks as the square of the box's size.
//
// They don't bound the true length, but what the usual bounds say of each single pose. So they
// allow for its rounding.
part proofs/close_bounds

import ./grid { Spans, axis_count, max_length }
import ./interval { Interval, fraction_bits, one }
import ./platform { Attitude, Doubt, Leg, Mount, Stop, max_offset }
import ./trig { Turn }

// Weights are in fixed point, with this many bits of fraction.
const weight_bits = 16

// These ranges keep every product and sum within 128 bits.
type Bounded = Int where -one <= it <= one
type Weight = Int where -(1 << 52) <= it <= 1 << 52
type Sum = i128 where -(1 << 88) <= it <= 1 << 88

// What a sum multiplies each end of a coordinate's bounds by, at a single pose.
data Weights { low: Weight, high: Weight }

// No pose's `Leg.least_past` is more than this. If doubt stops, nor is its `Leg.most_past`.
pub fn farthest_past(leg: Leg, stop: Stop, spans: Spans, doubt: Doubt) -> i128 {
  require grid.are_in_reach(spans)
  claim never panics

  attitude = platform.attitude_over(spans)
  Attitude { roll, pitch, yaw } = attitude
  Mount { at_rest, rolled, pitched, yawed } = leg.mount(attitude)

  (on_yawed_x, x_rest) = tangent(yawed.x, leg.base[0].units, spans[0], stop, doubt)
  (on_yawed_y, y_rest) = tangent(yawed.y, leg.base[1].units, spans[1], stop, doubt)
  (on_pitched_z, z_rest) = tangent(yawed.z, leg.base[2].units, spans[2], stop, doubt)
  (on_pitched_x, on_rolled_y, yaw_rest) =
    unturned(on_yawed_x, on_yawed_y, pitched.x, pitched.y, yaw)
  (on_rolled_z, on_x, pitch_rest) = unturned(on_pitched_z, on_pitched_x, rolled.z, rolled.x, pitch)
  (on_y, on_z, roll_rest) = unturned(on_rolled_y, on_rolled_z, at_rest.y, at_rest.z, roll)

  // The box's poses all round alike up to the first turn that varies, so the sum is exact there.
  before_yaw = if spans[3].low < spans[3].high {
    on_x.of(at_rest.x) + on_y.of(at_rest.y) + on_z.of(at_rest.z) + roll_rest + pitch_rest
  } else if spans[4].low < spans[4].high {
    on_x.of(rolled.x) + on_rolled_y.of(rolled.y) + on_rolled_z.of(rolled.z) + pitch_rest
  } else {
    on_pitched_x.of(pitched.x) + on_rolled_y.of(pitched.y) + on_pitched_z.of(pitched.z)
  }

  signed_square = ((before_yaw + yaw_rest) >> weight_bits) + x_rest + y_rest + z_rest
  signed_square + leg.most_past(stop, Interval.exactly(0))
}

// Bounds the square of the leg's length along one axis by a weighted sum of the mount's coordinate,
// plus the rest that's returned. For `too_short`, it bounds minus that square.
fn tangent(
  mount: Interval,
  base: Int,
  position: Interval,
  stop: Stop,
  doubt: Doubt,
) -> (Weights, Int) {
  proved require mount.is_within(max_offset), position.is_within(max_length)
  proved require -max_length <= base <= max_length
  claim never panics
  claim result.0.reach() <= 1 << 47

  (center, stray) = (middle(mount), radius(mount))
  low: Bounded = center - base + position.low
  high: Bounded = center - base + position.high

  // It's taken at the worst position, so it stays close however far the cabin slides.
  worst: Bounded = match stop {
    :too_short => max(low, min(high, 0))
    :too_long => if low + high < 0 { low } else { high }
  }

  (slope, most) = match stop {
    :too_short => (-2 * worst, -worst * worst)
    :too_long => {
      other: Bounded = low + high - worst
      width: Bounded = high - low
      (2 * worst, max(worst * worst, other * other + 2 * width * stray) + stray * stray)
    }
  }

  // A limit is in doubt if the worse end is past it, and certainly passed if the better end is.
  weight = slope * (1 << weight_bits)
  (on_low, on_high) = if (slope >= 0) == (doubt is :stops) { (0, weight) } else { (weight, 0) }
  (Weights { low: on_low, high: on_high }, most - slope * center)
}

// Bounds a weighted sum of what `platform.rotated` gives for a single pose by a weighted sum of
// what it's given there, plus the rest that's returned. The intervals are those of the whole box.
fn unturned(
  on_u: Weights,
  on_v: Weights,
  u: Interval,
  v: Interval,
  turn: Turn,
) -> (Weights, Weights, i128) {
  proved require on_u.reach() + on_v.reach() <= 1 << 50
  proved require u.is_within(max_offset), v.is_within(max_offset), turn.is_in_range()
  claim never panics
  claim max(result.0.reach(), result.1.reach()) <= on_u.reach() + on_v.reach()
  claim -(1 << 91) <= result.2 <= 1 << 91

  (cosine, sine) = (middle(turn.cosine), middle(turn.sine))
  swing = most_on_arc(
    on_u.net() * middle(u) + on_v.net() * middle(v),
    on_v.net() * middle(u) - on_u.net() * middle(v),
    turn,
  )

  u_error = product_error(u, turn.cosine) + product_error(v, turn.sine)
  v_error = product_error(u, turn.sine) + product_error(v, turn.cosine)
  error = on_u.size() * u_error + on_v.size() * v_error
  proof product_is_within(on_u.size(), 1 << 53, u_error, 1 << 63)
  proof product_is_within(on_v.size(), 1 << 53, v_error, 1 << 63)

  // A pose's own bounds are rounded outward, and the new weights are rounded down.
  rounding = on_u.outward() + on_v.outward() + 2 * (max(-u.low, u.high) + max(-v.low, v.high))
  (
    mixed(on_u, cosine, on_v, sine),
    mixed(on_u, -sine, on_v, cosine),
    ((swing + error) >> fraction_bits) + rounding,
  )
}

// Bounds how far a single pose's product is from what's linear in each factor about their middles.
inline fn product_error(a: Interval, ratio: Interval) -> Int {
  radius(a) * radius(ratio) + trig.max_width * middle(a).abs()
}

// Bounds how much a weighted sum of an angle's cosine and sine can be above its value at the
// middles of their bounds. The part of the sum that points outward hardly changes, as they're on a
// circle.
fn most_on_arc(on_cosine: Sum, on_sine: Sum, turn: Turn) -> i128 {
  proved require on_cosine.abs() <= 1 << 82, on_sine.abs() <= 1 << 82, turn.is_in_range()
  claim never panics
  claim -(1 << 120) <= result <= 1 << 120

  (cosine, sine) = (middle(turn.cosine), middle(turn.sine))
  (cosine_stray, sine_stray) = (radius(turn.cosine), radius(turn.sine))
  outward: Weight = Int((on_cosine * cosine + on_sine * sine) >> (2 * fraction_bits + 1))
  gap = one * one - cosine * cosine - sine * sine
  radial = if outward >= 0 {
    gap + trig.circle_error
  } else {
    gap - trig.circle_error - cosine_stray * cosine_stray - sine_stray * sine_stray
  }

  by_cosine: Sum = (on_cosine - i128(2 * outward) * cosine).abs()
  by_sine: Sum = (on_sine - i128(2 * outward) * sine).abs()
  i128(outward) * radial + by_cosine * cosine_stray + by_sine * sine_stray
}

inline fn middle(a: Interval) -> Bounded { (a.low + a.high) >> 1 }
inline fn radius(a: Interval) -> Bounded { a.high - middle(a) }

spec fn Weights.reach(self) -> Int { max(max(-@low, @low), max(-@high, @high)) }

inline fn Weights.of(self, bounds: Interval) -> Sum {
  claim result == @sum(bounds)

  low: Bounded = bounds.low
  high: Bounded = bounds.high
  i128(@low) * low + i128(@high) * high
}

inline fn Weights.net(self) -> i128 { @low + @high }
inline fn Weights.size(self) -> i128 { @low.abs() + @high.abs() }

// The most that the sum gains if each end moves outward by up to 1.
inline fn Weights.outward(self) -> i128 { max(-@low, 0) + max(@high, 0) }

// Returns the weights on a coordinate that goes into two others, each by some ratio.
fn mixed(a: Weights, a_ratio: Bounded, b: Weights, b_ratio: Bounded) -> Weights {
  proved require a.reach() + b.reach() <= 1 << 50
  claim never panics
  claim result.reach() <= a.reach() + b.reach()

  (from_a, from_b) = (a.times(a_ratio), b.times(b_ratio))
  Weights {
    low: Int((from_a.0 + from_b.0) >> fraction_bits),
    high: Int((from_a.1 + from_b.1) >> fraction_bits),
  }
}

// A negative ratio swaps the ends of a coordinate's bounds.
inline fn Weights.times(self, ratio: Bounded) -> (i128, i128) {
  claim every end in [result.0, result.1] { -@reach() * one <= end <= @reach() * one }

  (low, high) = (i128(@low) * ratio, i128(@high) * ratio)
  if ratio < 0 { (high, low) } else { (low, high) }
}
