// What's needed to estimate, in 32-bit floats, where a limit cuts the columns of one block.
import ../geometry/platform { Leg, VectorBounds, leg_count, limit_count }
import ./limit_set { End }

pub const lanes = 16

// One vector.
pub type Row = [F32; lanes]

// The most that one rounding changes a number by, as a share of it.
pub const rounding: F32 = F32.epsilon() / 2.0

// As a float, a length is in units of about a meter, so that its powers stay in range. That's 2^20
// thousandths of a millimeter, so the change of units is exact.
pub const unit = 1 << 20

pub inline fn length(thousandths: i32) -> F32 { F32(thousandths) * (1.0 / F32(unit)) }

pub fn squared(thousandths: Int) -> F32 { F32(thousandths * thousandths) / F32(unit * unit) }

pub fn scale_of(step: Int) -> F32 { F32(F64(unit) / F64(step)) }

// Whole thousandths and their halves are exact floats up to this, which is over 8 meters.
const max_exact = 1 << 23

pub type Gauge {
  // The square of each limit's length.
  pub readonly squares: [F32; limit_count],
  pub readonly levels_per_length: F32,
  // No leg rises by less than this, anywhere in the block.
  pub readonly least_rise: F32,
  // How far off dx, dy or a foot may be, just from being worked out in floats.
  pub readonly blur: F32,
}

// `offsets` and `position` are the bounds over the whole block.
pub fn Gauge.new(
  legs: [Leg; leg_count],
  offsets: [VectorBounds],
  position: VectorBounds,
  step: Int,
) -> Gauge {
  var squares = [F32(0); limit_count], least_rise = Int.max_value(), farthest = 0
  for i, leg in legs {
    squares[End.top.slot(i)] = squared(leg.longest.units)
    squares[End.bottom.slot(i)] = squared(leg.shortest.units)
    least_rise = min(least_rise, offsets[i].z.low + position.z.low)
    farthest = max(farthest, extent(offsets[i]) + extent(position))
  }

  Gauge {
    squares,
    levels_per_length: scale_of(step),
    least_rise: length(i32(least_rise)),
    blur: if farthest < max_exact { 0.0 } else { 4.0 * rounding * length(i32(farthest)) },
  }
}

fn extent(bounds: VectorBounds) -> Int {
  var extent = 0
  for along in [bounds.x, bounds.y, bounds.z] { extent = max(extent, max(-along.low, along.high)) }
  extent
}

// Each of these is one instruction. `min` and `max` take more, to allow for NaNs, which never
// arise.
pub inline fn lesser(a: F32, b: F32) -> F32 {
  if a < b { a } else { b }
}

pub inline fn greater(a: F32, b: F32) -> F32 {
  if a > b { a } else { b }
}

pub inline fn whole_number(x: F32) -> Int { x.to_int() else panic("that's a count") }
