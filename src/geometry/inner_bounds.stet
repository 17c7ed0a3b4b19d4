// Inner bounds, which can show that no part of a box will be found to be past a limit.
//
// A box's usual bounds are at least as wide as each part's. Its inner bounds are at least as
// narrow: no part's low is higher, and no part's high is lower. So their low is often above their
// high. That spares a search from visiting each part of a wide region where all the parts are in
// doubt.
part proofs/inner_bounds

import ./grid { Spans, axis_count, max_length }
import ./interval { Interval, one }
import ./platform { Leg, max_offset }
import ./trig { Turn }

// Says for each axis whether the parts may be narrower than the box.
pub type Splits = [Bool; axis_count]

// This takes the same steps as `Leg.square_over`, but with a product that allows a low above its
// high.
pub fn square_over(leg: Leg, spans: Spans, splits: Splits) -> Interval {
  require grid.are_in_reach(spans)
  claim never panics
  claim result.is_within(3 * one * one)

  x = Interval.exactly(leg.cabin[0].units)
  y = Interval.exactly(leg.cabin[1].units)
  z = Interval.exactly(leg.cabin[2].units)
  (rolled_y, rolled_z) = rotated(y, z, turn_over(spans[3], splits[3]))
  (pitched_z, pitched_x) = rotated(rolled_z, x, turn_over(spans[4], splits[4]))
  (yawed_x, yawed_y) = rotated(pitched_x, rolled_y, turn_over(spans[5], splits[5]))
  along_x = square_along(yawed_x, leg.base[0].units, inner(spans[0], splits[0]))
  along_y = square_along(yawed_y, leg.base[1].units, inner(spans[1], splits[1]))
  along_z = square_along(pitched_z, leg.base[2].units, inner(spans[2], splits[2]))
  along_x.plus(along_y).plus(along_z)
}

inline fn inner(bounds: Interval, is_split: Bool) -> Interval {
  if is_split { Interval { low: bounds.high, high: bounds.low } } else { bounds }
}

inline fn turn_over(angles: Interval, is_split: Bool) -> Turn {
  turn = Turn.over(angles)
  Turn { sine: inner(turn.sine, is_split), cosine: inner(turn.cosine, is_split) }
}

inline fn rotated(u: Interval, v: Interval, turn: Turn) -> (Interval, Interval) {
  proved require u.is_within(max_offset), v.is_within(max_offset), turn.is_in_range()
  claim never panics
  claim result.0.is_within(u.reach() + v.reach()) and result.1.is_within(u.reach() + v.reach())

  (
    times(u, turn.cosine).minus(times(v, turn.sine)).unscaled(),
    times(u, turn.sine).plus(times(v, turn.cosine)).unscaled(),
  )
}

// This is Kaucher's product. It equals `Interval.times` if each low is below its high.
inline fn times(a: Interval, b: Interval) -> Interval {
  proved require a.is_within(max_offset), b.is_within(one)
  claim never panics
  claim result.is_within(a.reach() * one)

  Interval {
    low: max(positive_product(a.low, b.low), positive_product(-a.high, -b.high))
      - max(positive_product(a.high, -b.low), positive_product(-a.low, b.high)),
    high: max(positive_product(a.high, b.high), positive_product(-a.low, -b.low))
      - max(positive_product(a.low, -b.high), positive_product(-a.high, b.low)),
  }
}

inline fn positive_product(a: Int, b: Int) -> Int {
  claim if b <= one { 0 <= result <= max(a, 0) * one }

  max(a, 0) * max(b, 0)
}

inline fn square_along(mount: Interval, base: Int, position: Interval) -> Interval {
  proved require mount.is_within(max_offset), position.is_within(max_length)
  proved require -max_length <= base <= max_length
  claim never panics
  claim result.is_within(one * one)

  along = mount.minus(Interval.exactly(base)).plus(position)
  (nearest, farthest) = (max(along.low, -along.high), max(-along.low, along.high))
  Interval { low: positive_product(nearest, nearest), high: positive_product(farthest, farthest) }
}
