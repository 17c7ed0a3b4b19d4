// Works out the same bounds as `Leg.offset` and `Leg.fit`, with a lane of a vector for each leg.
part proofs/leg_lanes

import ./grid { max_length }
import ./interval { Interval }
import ./platform { Attitude, Fit, Leg, Platform, VectorBounds, leg_count, max_offset }
import ./trig { PackedTurn }

// The last two repeat the first leg.
const lanes = 8

// These ranges show that nothing here can overflow, so the vectors need no guards.
pub type Coordinate = i32 where -max_length <= it <= max_length
type Offset = i32 where -8 * max_length <= it <= 8 * max_length

pub type LegLanes {
  base: [[Coordinate; lanes]; 3],
  cabin: [[Coordinate; lanes]; 3],
  // The squares of the limits.
  least: [Int; lanes],
  most: [Int; lanes],
}

pub fn LegLanes.new(platform: Platform) -> LegLanes {
  claim result.is_of(platform)

  var all = LegLanes {
    base: [[0; lanes]; 3],
    cabin: [[0; lanes]; 3],
    least: [0; lanes],
    most: [0; lanes],
  }

  for k in 0..lanes {
    leg = platform.legs[if k < leg_count { k } else { 0 }]
    for i in 0..3 {
      (all.base[i][k], all.cabin[i][k]) = (i32(leg.base[i].units), i32(leg.cabin[i].units))
    }

    all.least[k] = leg.shortest.units * leg.shortest.units
    all.most[k] = leg.longest.units * leg.longest.units
  }

  all
}

// Along each axis, the low end of each leg's offset, and the negative of its high end.
pub type Offsets { low: [[Offset; lanes]; 3], minus_high: [[Offset; lanes]; 3] }

pub inline fn attitude_of(turns: [PackedTurn; 3]) -> Attitude {
  Attitude { roll: turns[0].turn(), pitch: turns[1].turn(), yaw: turns[2].turn() }
}

pub simd fn LegLanes.offsets(self, turns: [PackedTurn; 3]) -> Offsets {
  claim never panics
  claim every k in 0..leg_count {
    every leg: Leg {
      if @has_leg(k, leg) { result.of(k) == leg.offset(attitude_of(turns)) }
    }
  }

  attitude = attitude_of(turns)

  // These rows are 64 bytes long, which gets this a version for AVX-512.
  var low = [[0; lanes]; 3], high = [[0; lanes]; 3]
  for k in 0..lanes {
    VectorBounds { x, y, z } = turned(@cabin[0][k], @cabin[1][k], @cabin[2][k], attitude)
    (low[0][k], low[1][k], low[2][k]) = (x.low, y.low, z.low)
    (high[0][k], high[1][k], high[2][k]) = (x.high, y.high, z.high)
  }

  var lows = [[Offset(0); lanes]; 3], minus_highs = [[Offset(0); lanes]; 3]
  for axis in 0..3 {
    for k in 0..lanes { lows[axis][k] = i32(low[axis][k] - @base[axis][k]) }
    for k in 0..lanes { minus_highs[axis][k] = i32(@base[axis][k] - high[axis][k]) }
  }

  Offsets { low: lows, minus_high: minus_highs }
}

// Bounds where a mount on the cabin is after the turns, just as `Leg.mount` does. It has its own
// copy of them so that it can keep each step in 32 bits.
pub inline fn turned(
  x: Coordinate,
  y: Coordinate,
  z: Coordinate,
  attitude: Attitude,
) -> VectorBounds {
  proved require attitude.is_in_range()
  claim never panics
  claim result.is_within(5 * max_length)
  claim every leg: Leg {
    if leg.cabin[0].units == x and leg.cabin[1].units == y and leg.cabin[2].units == z {
      leg.offset(attitude) == VectorBounds {
        x: result.x.minus(Interval.exactly(leg.base[0].units)),
        y: result.y.minus(Interval.exactly(leg.base[1].units)),
        z: result.z.minus(Interval.exactly(leg.base[2].units)),
      }
    }
  }

  (rolled_y, rolled_z) = platform.rotated(Interval.exactly(y), Interval.exactly(z), attitude.roll)
  (pitched_z, pitched_x) = platform.rotated(narrowed(rolled_z), Interval.exactly(x), attitude.pitch)
  (yawed_x, yawed_y) = platform.rotated(narrowed(pitched_x), narrowed(rolled_y), attitude.yaw)
  VectorBounds { x: yawed_x, y: yawed_y, z: pitched_z }
}

// This changes nothing. But a vector multiplies 32-bit numbers in one instruction, and others in 7.
inline fn narrowed(a: Interval) -> Interval { Interval { low: i32(a.low), high: i32(a.high) } }

// The lowest and highest of a box's positions along one axis.
pub data Span { low: Coordinate, high: Coordinate }

// Each has a bit for each leg. A leg that's in none of them is within its limits.
pub data Fits { too_short: u8, too_long: u8, not_within: u8 }

pub inline fn LegLanes.fits(self, offsets: Offsets, position: [Span; 3]) -> Fits {
  claim never panics
  claim every k in 0..leg_count {
    every leg: Leg {
      if @has_leg(k, leg) and can_fit(offsets.of(k), position_of(position)) {
        result.says(k, leg.fit(offsets.of(k), position_of(position)))
      }
    }
  } by {
    lane_has_fit(self, offsets, position, result, k, leg)
  }

  var low = [0; lanes], high = [0; lanes]
  for k in 0..lanes {
    x = squared(offsets, 0, k, position[0])
    y = squared(offsets, 1, k, position[1])
    z = squared(offsets, 2, k, position[2])
    (low[k], high[k]) = (x.low + y.low + z.low, x.high + y.high + z.high)
  }

  Fits {
    too_short: legs_where(k => high[k] < @least[k]),
    too_long: legs_where(k => low[k] > @most[k]),
    not_within: legs_where(k => (low[k] < @least[k]) | (high[k] > @most[k])),
  }
}

inline fn squared(offsets: Offsets, axis: Int, k: Int, position: Span) -> Interval {
  require 0 <= axis < 3, 0 <= k < lanes
  claim never panics
  claim result.is_within(interval.one * interval.one)
  claim result
    == Interval {
      low: Int(offsets.low[axis][k]) + position.low,
      high: Int(position.high) - offsets.minus_high[axis][k],
    }.squared()

  (low, minus_high) =
    (offsets.low[axis][k] + position.low, offsets.minus_high[axis][k] - position.high)
  (nearest, farthest) = (Int(max(max(low, minus_high), 0)), Int(min(low, minus_high)))
  Interval { low: nearest * nearest, high: farthest * farthest }
}

inline fn legs_where(holds: fn(Int) -> Bool) -> u8 {
  claim every k in 0..lanes { ((result >> k) & 1 == 1) == holds(k) }

  var legs: u8 = 0
  for k in 0..lanes {
    legs |= if holds(k) { u8(1) << k } else { 0 }
  }

  legs
}
