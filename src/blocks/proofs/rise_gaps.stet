// Why an estimated rise is near the exact one.
part of rise

// An estimated rise is the root of nearly square - across, or else of 0.
spec fn is_estimated(rise_squared: F64, square: F64, across: F64, noise: F64) -> Bool {
  0.0 <= rise_squared <= 1e5
    and (rise_squared - max(square - across, 0.0)).abs() <= 4.8 * u * square + 0.01 * noise
}

proof fn root_adds_up(rise_squared: F64, room: F64, square: F64, across: F64, noise: F64) {
  require are_sizes(square, across, noise),
    is_rounded_room(room, square, across),
    is_rounded_root(rise_squared, room),
    0.0 <= rise_squared
  claim is_estimated(rise_squared, square, across, noise) by {
    cases room <= 0.0
    cases across <= square
    cases across <= 2.0 * square
  }
}

spec fn is_exact_root(rise_squared: F64, room: F64) -> Bool {
  if room <= 0.0 {
    rise_squared == 0.0
  } else {
    (rise_squared - room).abs() <= 1e-14 * room + 1e-40
  }
}

proof fn exact_root_rounds(room: F64, rise: F64) {
  require -1e7 <= room <= 1e7, rise == max(room, 0.0).sqrt()
  claim 0.0 <= rise <= 20_000.0 and is_exact_root(rise * rise, room) and (room > 0.0 or rise == 0.0)
}

proof fn exact_adds_up(exact: F64, room: F64, square: F64, across: F64, noise: F64) {
  require are_sizes(square, across, noise),
    is_blurred_room(room, square, across, noise),
    is_exact_root(exact, room),
    0.0 <= exact
  claim is_exact(exact, square, across, noise)
  claim room <= 0.0 or exact + 0.5 * noise <= square - across + 2.0 * noise

  if across > 2.0 * square + 2.0 * noise {
    prove room <= 0.0
  } else if room <= 0.0 {
    prove is_exact(exact, square, across, noise) by { cases across <= square }
  } else {
    prove (room - (square - across)).abs() <= 0.815 * noise - 5.0 * u * square
    prove room <= square + noise
    prove (exact - (square - across)).abs() <= 0.818 * noise - 5.0 * u * square
    prove is_exact(exact, square, across, noise) by { cases across <= square }
  }
}

spec fn is_exact(rise_squared: F64, square: F64, across: F64, noise: F64) -> Bool {
  0.0 <= rise_squared <= 1e5
    and (rise_squared - max(square - across, 0.0)).abs() <= 0.82 * noise - 5.0 * u * square
}

proof fn squares_are_near(
  estimated: F64,
  exact: F64,
  low: F32,
  square: F64,
  across: F64,
  noise: F64,
) {
  require are_sizes(square, across, noise),
    is_low(low, square, across, noise),
    0.0 <= low <= 20_000.0
  require is_estimated(estimated, square, across, noise), is_exact(exact, square, across, noise)
  claim (estimated - exact).abs() <= 0.9 * noise
    and estimated <= 1e9 * noise
    and exact <= 1e9 * noise
  claim low == 0.0
    or (squared(low) + 0.5 * noise <= estimated and squared(low) + 0.5 * noise <= exact)

  if across <= square { prove (estimated - exact).abs() <= 0.9 * noise }
}

proof fn roots_keep_order(a: F64, b: F64, noise: F64) {
  require 0.0 <= a <= 20_000.0, 0.0 <= b <= 20_000.0, 1e-20 <= noise <= 4000.0
  require a * a + 0.5 * noise <= b * b, a * a <= 1e9 * noise or b * b <= 1e9 * noise
  claim a <= b

  prove if b < a { b * b <= a * a }
}

proof fn gap_times_sum(a: F64, b: F64, noise: F32, sum: F32) {
  require 0.0 <= b <= a <= 20_000.0,
    1e-20 <= noise <= 4000.0,
    1e-7 <= sum <= 1e5,
    a + b >= 0.99 * F64(sum)
  require a * a - b * b <= 0.901 * F64(noise), a * a <= 1e9 * F64(noise)
  claim (a - b).abs() <= 0.95 * F64(noise / sum) and (b - a).abs() <= 0.95 * F64(noise / sum)

  prove (a - b) * F64(sum) <= 0.92 * F64(noise)
}

proof fn roots_are_near(a: F64, b: F64, bounds: Rise, least: F32) {
  require 0.0 <= bounds.low <= 20_000.0, 1e-7 <= least <= 3000.0, 1e-20 <= bounds.noise <= 4000.0
  require F64(bounds.low) <= a <= 20_000.0,
    F64(bounds.low) <= b <= 20_000.0,
    max(a, b) >= 0.999 * F64(least)
  require (a * a - b * b).abs() <= 0.9 * F64(bounds.noise),
    a * a <= 1e9 * F64(bounds.noise),
    b * b <= 1e9 * F64(bounds.noise)
  claim (a - b).abs() <= 0.95 * F64(bounds.error_from_noise(least))

  sum = bounds.low + greater(bounds.low, least)
  prove 1e-7 <= sum <= 1e5 and a + b >= 0.99 * F64(sum)
  if b <= a {
    gap_times_sum(a, b, bounds.noise, sum)
  } else {
    prove b * b - a * a <= 0.901 * F64(bounds.noise)
    gap_times_sum(b, a, bounds.noise, sum)
  }
}

// An estimated rise is within `gap` of the exact one, unless both are too low for any pose.
spec fn Cut.is_near(self, rise: F64, gap: F64) -> Bool {
  0.0 <= rise <= 400.0
    and 0.0 <= gap <= 1e11
    and ((rise - @exact_rise()).abs() <= gap
      or (rise < @exact_foot and @exact_rise() < @exact_foot))
}

spec fn Cut.gap(self) -> F64 {
  0.95 * F64(@rise().error_from_noise(gauge.length(@least_rise)))
}

proof fn estimate_is_near(cut: Cut, rise: F64) {
  require cut.is_set_up(), cut.limit > 0, 0.0 <= rise <= 400.0
  require is_estimated(rise * rise, F64(cut.square()), cut.across(), F64(cut.rise().noise))
  claim cut.is_near(rise, cut.gap())

  (bounds, exact, square, least) =
    (cut.rise(), cut.exact_rise(), F64(cut.square()), gauge.length(cut.least_rise))
  noise = F64(bounds.noise)
  exact_room_is_near(cut)
  bounds_leave_room(cut)
  exact_root_rounds(cut.exact_room(), exact)
  exact_adds_up(exact * exact, cut.exact_room(), square, cut.across(), noise)
  squares_are_near(rise * rise, exact * exact, bounds.low, square, cut.across(), noise)
  if bounds.low != 0.0 { roots_keep_order(F64(bounds.low), rise, noise) }

  least_is_near(cut.least_rise, cut.exact_foot)
  gap_is_finite(bounds, least)
  if max(rise, exact) >= 0.999 * F64(least) { roots_are_near(rise, exact, bounds, least) }
}

proof fn gap_is_finite(bounds: Rise, least: F32) {
  require 0.0 <= bounds.low <= 20_000.0, 1e-7 <= least <= 3000.0, 1e-20 <= bounds.noise <= 4000.0
  claim 1e-25 <= bounds.error_from_noise(least) <= 5e10
  claim 0.0 <= 0.95 * F64(bounds.error_from_noise(least)) <= 1e11
}

proof fn least_is_near(least_rise: i32, foot: F64) {
  require 1 <= least_rise, F64(least_rise) / F64(gauge.unit) <= foot <= 700.0
  claim 1e-7 <= gauge.length(least_rise) <= 3000.0 and 0.999 * F64(gauge.length(least_rise)) < foot
}

proof fn root_is_estimated(cut: Cut) {
  require cut.is_set_up(), cut.limit > 0
  claim 0.0 <= by_root(cut.square(), cut.dx, cut.dy) <= 400.0
  claim is_estimated(
    squared(by_root(cut.square(), cut.dx, cut.dy)),
    F64(cut.square()),
    cut.across(),
    F64(cut.rise().noise),
  )

  room = squared_rise(cut.square(), cut.dx, cut.dy)
  exact_room_is_near(cut)
  squared_rise_rounds(cut.square(), cut.dx, cut.dy)
  root_rounds(room)
  root_adds_up(
    squared(root_of(room)),
    F64(room),
    F64(cut.square()),
    cut.across(),
    F64(cut.rise().noise),
  )
}

// A limit of 0 has no rise, and no rounding.
proof fn zero_is_exact(cut: Cut) {
  require cut.is_set_up(), cut.limit == 0
  claim cut.exact_rise() == 0.0 and by_root(cut.square(), cut.dx, cut.dy) == 0.0
  claim cut.rise().low == 0.0 and 0.0 <= cut.rise().high <= 400.0 and 0.0 <= cut.error()

  prove cut.square() == 0.0 and cut.exact_square() == 0.0
  prove cut.exact_room() <= 0.0

  nothing_is_left(cut.square(), cut.dx, cut.dy)
  nothing_is_left(cut.square(), cut.x.near, cut.y.near)
  nothing_is_left(cut.square(), cut.x.far, cut.y.far)
  noise = cut.rise().noise
  prove 0.0 <= noise <= 4000.0
  prove noise.mul_add(-3.0, squared_rise(cut.square(), cut.x.far, cut.y.far)) <= 0.0
  prove noise.mul_add(3.0, squared_rise(cut.square(), cut.x.near, cut.y.near)) <= 13_000.0
  prove cut.rise().low == 0.0 and 0.0 <= cut.rise().high <= 400.0
  least_is_near(cut.least_rise, cut.exact_foot)
}

proof fn nothing_is_left(square: F32, dx: F32, dy: F32) {
  require square == 0.0, -700.0 <= dx <= 700.0, -700.0 <= dy <= 700.0
  claim -1e7 <= squared_rise(square, dx, dy) <= 0.0

  prove -1e6 <= less_square(square, dx) <= 0.0
}

proof fn root_is_near(cut: Cut, error: F32) {
  require cut.is_set_up(), cut.limit > 0, cut.error() <= error <= 1e11
  claim cut.is_near(F64(by_root(cut.square(), cut.dx, cut.dy)), cut.gap())
  claim 0.0 <= error and cut.gap() + 0.0 <= 0.98 * F64(error)

  least = gauge.length(cut.least_rise)
  bounds_leave_room(cut)
  root_is_estimated(cut)
  estimate_is_near(cut, F64(by_root(cut.square(), cut.dx, cut.dy)))
  gap_is_finite(cut.rise(), least)
  error_has_parts(cut.rise(), least, error)
}

proof fn bounds_hold_the_rise(cut: Cut) {
  require cut.is_set_up(), cut.limit > 0
  claim 0.0 <= F64(cut.rise().low) <= cut.exact_rise() <= F64(cut.rise().high) <= 400.0

  (bounds, exact, square) = (cut.rise(), cut.exact_rise(), F64(cut.square()))
  (noise, found) = (F64(bounds.noise), by_root(cut.square(), cut.dx, cut.dy))
  exact_room_is_near(cut)
  bounds_leave_room(cut)
  root_is_estimated(cut)
  exact_root_rounds(cut.exact_room(), exact)
  exact_adds_up(exact * exact, cut.exact_room(), square, cut.across(), noise)
  squares_are_near(squared(found), exact * exact, bounds.low, square, cut.across(), noise)
  if bounds.low != 0.0 { roots_keep_order(F64(bounds.low), exact, noise) }
  if cut.exact_room() > 0.0 { roots_keep_order(exact, F64(bounds.high), noise) }
}
