// What it means for the margins to be wide enough. The exact values are in 64-bit floats, whose own
// error is far smaller than a margin.
part of rise

pub const max_error: F32 = 1e11

// One limit and one column, both exactly and as the vectors have them.
pub data Cut {
  // These are in thousandths of a millimeter.
  limit: i32,
  step: i32,
  least_rise: i32,
  // These are in the floats' units, as are the rest.
  exact_dx: F64,
  exact_dy: F64,
  exact_foot: F64,
  dx: F32,
  dy: F32,
  foot: F32,
  x: Distances,
  y: Distances,
  blur: F32,
}

// The claims suppose this, and a tile's error of at most `max_error`. No distance in a block is
// over 700, which is about 730 m.
pub fn Cut.is_set_up(self) -> Bool {
  0 <= @limit <= max_length
    and 1 <= @step <= 2 * max_length
    and 1 <= @least_rise
    and 0.0 <= @blur <= 1.0
    and 0.0 <= @x.near <= @dx.abs() <= @x.far <= 700.0
    and 0.0 <= @y.near <= @dy.abs() <= @y.far <= 700.0
    and 0.0 <= @foot <= 700.0
    and F64(@least_rise) / F64(gauge.unit) <= @exact_foot
    and stands_for(@dx.abs(), @exact_dx, @blur)
    and stands_for(@dy.abs(), @exact_dy, @blur)
    and stands_for(@foot, @exact_foot, @blur)
}

fn stands_for(float: F32, exact: F64, blur: F32) -> Bool {
  0.0 <= exact <= 700.0 and (F64(float) - exact).abs() <= 0.99 * F64(blur)
}

fn Cut.exact_square(self) -> F64 { F64(@limit) * F64(@limit) / F64(gauge.unit * gauge.unit) }

fn Cut.exact_room(self) -> F64 {
  @exact_square() - @exact_dx * @exact_dx - @exact_dy * @exact_dy
}

fn Cut.exact_rise(self) -> F64 { max(@exact_room(), 0.0).sqrt() }

// How many steps above the column's lowest pose the leg is at its limit.
fn Cut.exact_steps(self) -> F64 {
  (@exact_rise() - @exact_foot) * (F64(gauge.unit) / F64(@step))
}

// These compare a level with the exact one, wherever that could change how many poses are below it.
pub fn Cut.is_below(self, level: F64) -> Bool {
  @exact_rise() < @exact_foot or min(@exact_steps(), F64(max_height)) + 1.0 < level
}

pub fn Cut.is_above(self, level: F64) -> Bool {
  @exact_steps() > F64(max_height) or max(@exact_steps(), 0.0) + 1.0 > level
}

// An estimate is a level plus the tolerance, less a half.
pub fn Cut.is_estimated_by(self, estimate: F32, allowed: F32) -> Bool {
  @is_below(F64(estimate) + 0.5) and @is_above(F64(estimate) + 0.5 - 2.0 * F64(allowed))
}

pub fn Cut.square(self) -> F32 { gauge.squared(@limit) }
pub fn Cut.scale(self) -> F32 { gauge.scale_of(@step) }
pub fn Cut.rise(self) -> Rise { Rise.over(@square(), @x, @y, @blur) }
pub fn Cut.error(self) -> F32 { @rise().error(gauge.length(@least_rise)) }

// A tile allows for the largest error of any of its limits.
pub fn Cut.tolerance(self, error: F32) -> F32 { tolerance(error, @blur, @scale()) }

pub fn Cut.estimate_by_root(self, allowed: F32) -> F32 {
  level(by_root(@square(), @dx, @dy), @foot, @scale(), 0.5 + allowed)
}

pub fn Cut.estimate_by_polynomial(self, polynomial: Polynomial, allowed: F32) -> F32 {
  known = @rise().middle()
  polynomial.at(
    less_square(less_square(less_square(@square(), known), @dx), @dy),
    polynomial.start(known, @foot, @scale(), 0.5 + allowed),
    root.terms_near(known, @scale(), polynomial is :cubic),
  )
}
