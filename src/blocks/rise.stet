// Estimates where one limit cuts one column, and says how far off that may be. An estimate is
// trusted only if that's too little to change the answer. Each lane of a vector does this.
//
// A leg that's at a limit, with its mounts dx and dy apart, rises by sqrt(limit^2 - dx^2 - dy^2).
// That rise is at a level of (rise - foot) / step + 1.
part true_levels, proofs/margins
part proofs/rise_bounds, proofs/rise_gaps, proofs/rise_levels, proofs/rise_polynomials

import ../geometry/grid { max_length }
import ./column { max_height }
import ./gauge { greater, rounding }
import ./root { Polynomial }

// The least and the most that dx or dy can be in a tile, leaving out its sign.
pub data Distances { near: F32, far: F32 }

// Bounds on a leg's rise at a limit, whether exact or estimated, and on the error in its square.
pub data Rise { low: F32, high: F32, noise: F32 }

// Each of dx and dy may be off by `blur`.
pub inline fn Rise.over(square: F32, x: Distances, y: Distances, blur: F32) -> Rise {
  noise = noise_in(square, x.far + y.far, blur)

  // One share of noise is for these bounds, one for an estimate, and one for adding them in.
  Rise {
    low: root_of(noise.mul_add(-3.0, squared_rise(square, x.far, y.far))),
    high: root_of(noise.mul_add(3.0, squared_rise(square, x.near, y.near))),
    noise,
  }
}

// Bounds the error in a squared rise, if dx and dy add up to at most `across`.
inline fn noise_in(square: F32, across: F32, blur: F32) -> F32 {
  (across + 2.0 * blur).mul_add(2.5 * blur, 9.0 * rounding * square)
}

pub inline fn Rise.middle(self) -> F32 { (@low + @high) * 0.5 }

pub inline fn Rise.suits(self, polynomial: Polynomial) -> Bool {
  (@high - @low <= polynomial.max_change * (@low + @high)) & (@low >= root.least_known)
}

// How far off an estimate of the rise may be, unless it's too low for any pose.
pub inline fn Rise.error(self, least_rise: F32) -> F32 {
  @middle().mul_add(root.max_error + root.max_rounding, @error_from_noise(least_rise))
}

// Two roots differ by the difference of their squares, over their sum.
inline fn Rise.error_from_noise(self, least_rise: F32) -> F32 {
  @noise / (@low + greater(@low, least_rise))
}

// This covers rounding the levels themselves, as far up as they matter.
const slop: F32 = 8.0 * rounding * F32(max_height + 2)

// How far off a level may be, if its rise is off by `error` and its foot by `blur`.
pub inline fn tolerance(error: F32, blur: F32, scale: F32) -> F32 {
  (error + blur).mul_add(scale, slop)
}

// With a bias of 1, this is the level of a rise. `scale` is the number of levels per length.
pub inline fn level(rise: F32, foot: F32, scale: F32, bias: F32) -> F32 {
  (rise - foot).mul_add(scale, bias)
}

pub inline fn by_root(square: F32, dx: F32, dy: F32) -> F32 {
  root_of(squared_rise(square, dx, dy))
}

pub inline fn less_square(from: F32, distance: F32) -> F32 { (-distance).mul_add(distance, from) }

inline fn squared_rise(square: F32, dx: F32, dy: F32) -> F32 {
  less_square(less_square(square, dx), dy)
}

inline fn root_of(square: F32) -> F32 { greater(square, 0.0).sqrt() }
