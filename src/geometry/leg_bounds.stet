// The usual bounds on a leg's length over a box of poses. Every verdict of the map rests on these.
part of platform

// Bounds on each coordinate of a vector, in thousandths of a millimeter.
pub data VectorBounds { x: Interval, y: Interval, z: Interval }

pub data Attitude { roll: Turn, pitch: Turn, yaw: Turn }

pub spec fn VectorBounds.includes(self, part: VectorBounds) -> Bool {
  @x.includes(part.x) and @y.includes(part.y) and @z.includes(part.z)
}

pub spec fn Attitude.includes(self, part: Attitude) -> Bool {
  @roll.includes(part.roll) and @pitch.includes(part.pitch) and @yaw.includes(part.yaw)
}

// Bounds add up where a turn mixes two coordinates, so an offset's can reach this far from 0.
pub const max_offset = 6 * grid.max_length

pub spec fn VectorBounds.is_within(self, reach: Int) -> Bool {
  @x.is_within(reach) and @y.is_within(reach) and @z.is_within(reach)
}

pub spec fn Attitude.is_in_range(self) -> Bool {
  @roll.is_in_range() and @pitch.is_in_range() and @yaw.is_in_range()
}

// How a leg's length compares with its limits. All but `undecided` hold throughout a box.
pub type Fit = within | too_short | too_long | undecided

// Bounds on a leg's mount on the cabin, before the turns and after each of them.
pub data Mount {
  at_rest: VectorBounds,
  rolled: VectorBounds,
  pitched: VectorBounds,
  yawed: VectorBounds,
}

pub inline fn Leg.mount(self, attitude: Attitude) -> Mount {
  proved require attitude.is_in_range()
  claim never panics

  (x, y, z) = (exactly(@cabin[0]), exactly(@cabin[1]), exactly(@cabin[2]))
  (rolled_y, rolled_z) = rotated(y, z, attitude.roll)
  (pitched_z, pitched_x) = rotated(rolled_z, x, attitude.pitch)
  (yawed_x, yawed_y) = rotated(pitched_x, rolled_y, attitude.yaw)
  Mount {
    at_rest: VectorBounds { x, y, z },
    rolled: VectorBounds { x, y: rolled_y, z: rolled_z },
    pitched: VectorBounds { x: pitched_x, y: rolled_y, z: pitched_z },
    yawed: VectorBounds { x: yawed_x, y: yawed_y, z: pitched_z },
  }
}

// Bounds the vector along the leg while the cabin is at position zero. This is most of the work,
// and boxes that differ only in their positions can share it.
pub inline fn Leg.offset(self, attitude: Attitude) -> VectorBounds {
  proved require attitude.is_in_range()
  claim never panics
  claim result.is_within(max_offset)
  claim every exact: ExactAttitude {
    if attitude.has(exact) { result.has(@exact_offset(exact)) }
  }

  VectorBounds { x, y, z } = @mount(attitude).yawed
  VectorBounds {
    x: x.minus(exactly(@base[0])),
    y: y.minus(exactly(@base[1])),
    z: z.minus(exactly(@base[2])),
  }
}

// Compares squares, so that no root has to be rounded.
pub inline fn Leg.fit(self, offset: VectorBounds, position: VectorBounds) -> Fit {
  proved require offset.is_within(max_offset), position.is_within(grid.max_length)
  claim never panics
  claim every pose: ExactPose {
    if offset.has(@exact_offset(pose.attitude)) and position.has(pose.position) {
      @has_fit(pose, result)
    }
  }

  square = squared_length(offset, position)
  least = @shortest.units * @shortest.units
  most = @longest.units * @longest.units
  if square.high < least { return :too_short }
  if square.low > most { return :too_long }
  if least <= square.low and square.high <= most { :within } else { :undecided }
}

// Bounds the square of the leg's length, over poses that needn't be on any grid.
pub fn Leg.square_over(self, spans: Spans) -> Interval {
  require grid.are_in_reach(spans)
  claim never panics
  claim result.is_within(3 * one * one)

  squared_length(@offset(attitude_over(spans)), position_over(spans))
}

inline fn position_over(spans: Spans) -> VectorBounds {
  VectorBounds { x: spans[0], y: spans[1], z: spans[2] }
}

pub inline fn attitude_over(spans: Spans) -> Attitude {
  Attitude { roll: Turn.over(spans[3]), pitch: Turn.over(spans[4]), yaw: Turn.over(spans[5]) }
}

// The most that a squared length can be past a limit's square. The limit is kept unless it's
// above 0.
pub inline fn Leg.most_past(self, stop: Stop, square: Interval) -> Int {
  match stop {
    :too_short => @shortest.units * @shortest.units - square.low
    :too_long => square.high - @longest.units * @longest.units
  }
}

// The least that it can be. The limit is certainly passed if this is above 0.
pub inline fn Leg.least_past(self, stop: Stop, square: Interval) -> Int {
  match stop {
    :too_short => @shortest.units * @shortest.units - square.high
    :too_long => square.low - @longest.units * @longest.units
  }
}

pub inline fn squared_length(offset: VectorBounds, position: VectorBounds) -> Interval {
  proved require offset.is_within(max_offset), position.is_within(grid.max_length)
  claim never panics
  claim every a: ExactVector, b: ExactVector {
    if offset.has(a) and position.has(b) { result.has(exact_squared_length(a, b)) }
  }

  x = offset.x.plus(position.x).squared()
  y = offset.y.plus(position.y).squared()
  z = offset.z.plus(position.z).squared()
  x.plus(y).plus(z)
}

// Turns a point in a plane, from the u axis toward the v axis.
pub inline fn rotated(u: Interval, v: Interval, turn: Turn) -> (Interval, Interval) {
  proved require u.is_within(max_offset), v.is_within(max_offset), turn.is_in_range()
  claim never panics
  claim result.0.is_within(u.reach() + v.reach()) and result.1.is_within(u.reach() + v.reach())
  claim every a: Fraction, b: Fraction, exact: ExactTurn {
    if u.has(a) and v.has(b) and turn.has(exact) {
      result.0.has(a.times(exact.cosine).minus(b.times(exact.sine)).over(one))
        and result.1.has(a.times(exact.sine).plus(b.times(exact.cosine)).over(one))
    }
  }

  (
    u.times(turn.cosine).minus(v.times(turn.sine)).unscaled(),
    u.times(turn.sine).plus(v.times(turn.cosine)).unscaled(),
  )
}

inline fn exactly(coordinate: Coordinate) -> Interval { Interval.exactly(coordinate.units) }
