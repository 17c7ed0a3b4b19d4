// A leg's true length at a pose, with no rounding. The claims on its bounds refer to this.
part of platform

pub spec data ExactVector { x: Fraction, y: Fraction, z: Fraction }
pub spec data ExactAttitude { roll: ExactTurn, pitch: ExactTurn, yaw: ExactTurn }
pub spec data ExactPose { position: ExactVector, attitude: ExactAttitude }

pub spec fn ExactPose.value(self, axis: Axis) -> Fraction {
  match axis {
    :x => @position.x
    :y => @position.y
    :z => @position.z
    :roll => @attitude.roll.angle
    :pitch => @attitude.pitch.angle
    :yaw => @attitude.yaw.angle
  }
}

pub spec fn ExactPose.is_at(self, axis: Axis, thousandths: Int) -> Bool {
  @value(axis) == Fraction.whole(thousandths)
}

pub spec fn ExactPose.is_genuine(self) -> Bool {
  @attitude.roll.is_genuine() and @attitude.pitch.is_genuine() and @attitude.yaw.is_genuine()
}

pub spec fn VectorBounds.has(self, exact: ExactVector) -> Bool {
  @x.has(exact.x) and @y.has(exact.y) and @z.has(exact.z)
}

pub spec fn Attitude.has(self, exact: ExactAttitude) -> Bool {
  @roll.has(exact.roll) and @pitch.has(exact.pitch) and @yaw.has(exact.yaw)
}

// Says whether a fit is true of the leg at one pose. `undecided` says nothing, so it always is.
pub spec fn Leg.has_fit(self, pose: ExactPose, fit: Fit) -> Bool {
  square = exact_squared_length(@exact_offset(pose.attitude), pose.position)
  is_too_short = square.is_below(@shortest.units * @shortest.units)
  is_too_long = square.is_above(@longest.units * @longest.units)
  match fit {
    :within => not is_too_short and not is_too_long
    :too_short => is_too_short
    :too_long => is_too_long
    :undecided => true
  }
}

pub spec fn Leg.exact_offset(self, attitude: ExactAttitude) -> ExactVector {
  mount = exact_vector(@cabin)
  base = exact_vector(@base)
  turned = yawed(pitched(rolled(mount, attitude.roll), attitude.pitch), attitude.yaw)
  ExactVector { x: turned.x.minus(base.x), y: turned.y.minus(base.y), z: turned.z.minus(base.z) }
}

spec fn exact_squared_length(offset: ExactVector, position: ExactVector) -> Fraction {
  (x, y, z) = (offset.x.plus(position.x), offset.y.plus(position.y), offset.z.plus(position.z))
  x.times(x).plus(y.times(y)).plus(z.times(z))
}

spec fn exact_vector(point: [Coordinate; 3]) -> ExactVector {
  ExactVector {
    x: Fraction.whole(point[0].units),
    y: Fraction.whole(point[1].units),
    z: Fraction.whole(point[2].units),
  }
}

spec fn rolled(v: ExactVector, turn: ExactTurn) -> ExactVector {
  ExactVector {
    x: v.x,
    y: v.y.times(turn.cosine).minus(v.z.times(turn.sine)).over(one),
    z: v.y.times(turn.sine).plus(v.z.times(turn.cosine)).over(one),
  }
}

spec fn pitched(v: ExactVector, turn: ExactTurn) -> ExactVector {
  ExactVector {
    x: v.z.times(turn.sine).plus(v.x.times(turn.cosine)).over(one),
    y: v.y,
    z: v.z.times(turn.cosine).minus(v.x.times(turn.sine)).over(one),
  }
}

spec fn yawed(v: ExactVector, turn: ExactTurn) -> ExactVector {
  ExactVector {
    x: v.x.times(turn.cosine).minus(v.y.times(turn.sine)).over(one),
    y: v.x.times(turn.sine).plus(v.y.times(turn.cosine)).over(one),
    z: v.z,
  }
}
