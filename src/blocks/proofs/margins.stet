// The floats' margins are wide enough, for every cut that `is_set_up`.
part of rise

// `error` is the largest of any limit in the tile.
pub proof fn roots_are_within_tolerance(cut: Cut, error: F32) {
  require cut.is_set_up(), cut.error() <= error <= max_error
  claim cut.is_estimated_by(cut.estimate_by_root(cut.tolerance(error)), cut.tolerance(error))

  (found, estimate) =
    (by_root(cut.square(), cut.dx, cut.dy), cut.estimate_by_root(cut.tolerance(error)))
  if cut.limit == 0 { zero_is_exact(cut) } else { root_is_near(cut, error) }
  cut_is_in_range(cut)
  tolerance_is_enough(error, cut.blur, cut.scale())
  level_rounds(found, cut.foot, cut.scale(), 0.5 + cut.tolerance(error))
  if cut.limit == 0 {
    estimate_is_allowed_for(cut, estimate, F64(found), 0.0, 0.0, error)
  } else {
    estimate_is_allowed_for(cut, estimate, F64(found), cut.gap(), 0.0, error)
  }
}

pub proof fn polynomials_are_within_tolerance(cut: Cut, polynomial: Polynomial, error: F32) {
  require cut.is_set_up(), cut.rise().suits(polynomial), cut.error() <= error <= max_error
  claim cut.is_estimated_by(
    cut.estimate_by_polynomial(polynomial, cut.tolerance(error)),
    cut.tolerance(error),
  )

  if cut.limit == 0 { zero_is_exact(cut) }
  prove cut.limit > 0
  (known, w, scale, least) =
    (cut.rise().middle(), cut.change(), cut.scale(), gauge.length(cut.least_rise))
  (bias, first, factor) =
    (0.5 + cut.tolerance(error), polynomial.first(), (1.0 + root.growth(known, w)).sqrt())
  (start, estimate) = (
    polynomial.start(known, cut.foot, scale, bias),
    cut.estimate_by_polynomial(polynomial, cut.tolerance(error)),
  )
  (size, extra) = (F64(scale) * F64(known), polynomial_error * F64(known))
  cut_is_in_range(cut)
  exact_room_is_near(cut)
  bounds_leave_room(cut)
  polynomial_is_estimated(cut, polynomial)
  grown_is_a_root(known, w)
  estimate_is_near(cut, grown(known, w))
  least_is_near(cut.least_rise, cut.exact_foot)
  gap_is_finite(cut.rise(), least)
  error_has_parts(cut.rise(), least, error)
  tolerance_is_enough(error, cut.blur, scale)
  prove 0.999 <= first <= 1.001 and 0.0 <= bias <= 3e17
  start_rounds(known, first, cut.foot, scale, bias)
  steps_regroup(known, first, cut.foot, scale, factor)
  root.polynomial_is_close(polynomial, known, scale, w, start)
  prove 0.0 <= extra <= 1e-3 and (5.4e-7 + 4.4 * u) * size <= extra * F64(scale) <= size
  polynomial_adds_up(
    F64(estimate),
    F64(start),
    (F64(known) * F64(first) - F64(cut.foot)) * F64(scale),
    size * (factor - F64(first)),
    (grown(known, w) - F64(cut.foot)) * F64(scale),
    F64(bias),
    size,
    extra * F64(scale),
  )
  estimate_is_allowed_for(cut, estimate, grown(known, w), cut.gap(), extra, error)
}

// A tile's bounds on a level hold the exact one of each of its columns.
pub proof fn tiles_hold_their_levels(cut: Cut, lowest_foot: F32, highest_foot: F32) {
  require cut.is_set_up(), 0.0 <= lowest_foot <= cut.foot <= highest_foot <= 700.0
  claim cut.is_below(
    F64(level(cut.rise().high, lowest_foot, cut.scale(), 1.0 + cut.tolerance(0.0)))
  )
  claim cut.is_above(
    F64(level(cut.rise().low, highest_foot, cut.scale(), 1.0 - cut.tolerance(0.0)))
  )

  (bounds, scale, allowed, gap) =
    (cut.rise(), cut.scale(), cut.tolerance(0.0), with_blur(0.0, cut.blur))
  (high, low) = (
    level(bounds.high, lowest_foot, scale, 1.0 + allowed),
    level(bounds.low, highest_foot, scale, 1.0 - allowed),
  )
  (most, least) = (F64(bounds.high) - F64(lowest_foot), F64(bounds.low) - F64(highest_foot))
  cut_is_in_range(cut)
  if cut.limit == 0 { zero_is_exact(cut) } else { bounds_hold_the_rise(cut) }
  allowance_adds_up(allowed, 0.0, cut.blur, scale, 0.0, 0.0)
  prove is_allowed_for(F64(allowed), gap * F64(scale), 0.0)
  feet_are_near(bounds.high, cut.exact_rise(), lowest_foot, cut.foot, cut.exact_foot, cut.blur)
  feet_are_near(bounds.low, cut.exact_rise(), highest_foot, cut.foot, cut.exact_foot, cut.blur)
  level_rounds(bounds.high, lowest_foot, scale, 1.0 + allowed)
  level_rounds(bounds.low, highest_foot, scale, 1.0 - allowed)
  bounds_shift(F64(high), most * F64(scale), allowed)
  bounds_shift(F64(low), least * F64(scale), allowed)
  level_is_high_enough(cut, F64(high), most, gap, 0.0, F64(allowed))
  level_is_low_enough(cut, F64(low), least, gap, 0.0, F64(allowed))
}
