// Bounds on a leg's offset over many boxes of angles, which say where its limits can cut a tile.
import ../geometry/interval { Interval }
import ../geometry/platform { VectorBounds }
import ./column { Bound }
import ./gauge { greater }
import ./rise { Distances }

// The range of each end of some intervals.
pub data Ends {
  least_low: F32 = 0.0,
  most_low: F32 = 0.0,
  least_high: F32 = 0.0,
  most_high: F32 = 0.0,
}

// The offsets along x or y that bring a leg's mounts the nearest together and the farthest apart.
pub data Spread {
  near_low: F32 = 0.0,
  near_high: F32 = 0.0,
  far_low: F32 = 0.0,
  far_high: F32 = 0.0,
}

// An upper bound on a distance goes by an interval's far end, and a lower bound by its near one.
inline fn Spread.of(ends: Ends, bound: Bound) -> Spread {
  outer = (ends.least_low, ends.most_high)
  inner = (ends.least_high, ends.most_low)
  (near_low, near_high) = if bound is :upper { inner } else { outer }
  (far_low, far_high) = if bound is :lower { inner } else { outer }
  Spread { near_low, near_high, far_low, far_high }
}

// Returns the least and the most that the distance can be, at any positions from low to high.
pub inline fn Spread.distances(self, low: F32, high: F32) -> Distances {
  Distances {
    near: greater(greater(@near_low + low, -@near_high - high), 0.0),
    far: greater(greater(@far_high + high, -@far_low - low), 0.0),
  }
}

// A foot is the leg's rise at a column's lowest pose.
pub data Hull {
  x: Spread = Spread {},
  y: Spread = Spread {},
  lowest_foot: F32 = 0.0,
  highest_foot: F32 = 0.0,
}

pub inline fn Hull.of(x: Ends, y: Ends, foot: Ends, bound: Bound) -> Hull {
  Hull {
    x: Spread.of(x, bound),
    y: Spread.of(y, bound),
    lowest_foot: if bound is :upper { foot.least_high } else { foot.least_low },
    highest_foot: if bound is :lower { foot.most_low } else { foot.most_high },
  }
}

// This holds both bounds for any offset that's within the one given.
pub fn Hull.around(offset: VectorBounds, lowest: Int) -> Hull {
  Hull.of(
    ends_within(offset.x),
    ends_within(offset.y),
    ends_within(offset.z.plus(Interval.exactly(lowest))),
    :both,
  )
}

fn ends_within(span: Interval) -> Ends {
  (low, high) = (gauge.length(i32(span.low)), gauge.length(i32(span.high)))
  Ends { least_low: low, most_low: high, least_high: low, most_high: high }
}
