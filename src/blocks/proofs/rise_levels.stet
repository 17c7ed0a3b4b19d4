// Why the tolerance covers a rise's error, and the roundings that turn it into a level.
// `length` is a rise less a foot, and `steps` is the same in levels.
part of rise

spec fn are_scales(scale: F32, exact: F64) -> Bool {
  0.005 <= scale <= 1_048_577.0 and (exact - F64(scale)).abs() <= 1.1 * u * F64(scale)
}

proof fn scale_is_near(step: i32) {
  require 1 <= step <= 2 * max_length
  claim are_scales(gauge.scale_of(step), F64(gauge.unit) / F64(step))
}

spec fn is_within(found: F64, exact: F64, error: F64) -> Bool {
  exact - error <= found <= exact + error
}

// `found` was worked out as steps + bias, with some roundings and an error of `extra` levels.
spec fn is_rounded_level(found: F64, steps: F64, bias: F64, extra: F64) -> Bool {
  is_within(found, steps + bias, 3.3 * u * steps.abs() + 2.3 * u * bias.abs() + extra + 20.0 * u)
}

proof fn level_rounds(rise: F32, foot: F32, scale: F32, bias: F32) {
  require 0.0 <= rise <= 400.0,
    0.0 <= foot <= 700.0,
    0.005 <= scale <= 1_048_577.0,
    -1e18 <= bias <= 1e18
  claim is_rounded_level(
    F64(level(rise, foot, scale, bias)),
    (F64(rise) - F64(foot)) * F64(scale),
    F64(bias),
    0.0,
  ) by {
    cases F64(rise) - F64(foot) >= 0.0
    cases bias >= 0.0
  }

  (length, exact) = (rise - foot, F64(rise) - F64(foot))
  prove is_within(F64(length), exact, 1.01 * u * exact.abs() + 4e-13) by {
    cases rise >= foot
    cases exact >= 0.0
  }

  prove -1001.0 <= length <= 1001.0
  scaled_length_rounds(length, exact, 4e-13, scale, bias)
}

// `length` is `exact`, rounded once and then off by `error`.
proof fn scaled_length_rounds(length: F32, exact: F64, error: F64, scale: F32, bias: F32) {
  require -1000.0 <= exact <= 1000.0,
    0.0 <= error <= 1e-12,
    is_within(F64(length), exact, 1.01 * u * exact.abs() + error)
  require -1001.0 <= length <= 1001.0, 0.005 <= scale <= 1_048_577.0, -1e18 <= bias <= 1e18
  claim is_within(
    F64(length.mul_add(scale, bias)),
    exact * F64(scale) + F64(bias),
    2.1 * u * (exact * F64(scale)).abs() + 1.1 * u * F64(bias).abs() + 1.1e6 * error + 1e-20,
  )

  (product, steps) = (F64(length) * F64(scale), exact * F64(scale))
  prove is_within(product, steps, 1.02 * u * steps.abs() + 1.05e6 * error + 1e-30) by {
    cases exact >= 0.0
    cases length >= 0.0
  }

  prove is_within(
    F64(length.mul_add(scale, bias)),
    product + F64(bias),
    1.01 * u * product.abs() + 1.01 * u * F64(bias).abs() + 1e-30,
  ) by {
    cases length >= 0.0
    cases bias >= 0.0
  }

  rounding_adds_up(F64(length.mul_add(scale, bias)), product, steps, F64(bias), error)
}

proof fn rounding_adds_up(found: F64, product: F64, steps: F64, bias: F64, error: F64) {
  require -1e11 <= steps <= 1e11, -1e18 <= bias <= 1e18, 0.0 <= error <= 1e-12
  require is_within(product, steps, 1.02 * u * steps.abs() + 1.05e6 * error + 1e-30)
  require is_within(found, product + bias, 1.01 * u * product.abs() + 1.01 * u * bias.abs() + 1e-30)
  claim is_within(
    found,
    steps + bias,
    2.1 * u * steps.abs() + 1.1 * u * bias.abs() + 1.1e6 * error + 1e-20,
  ) by {
    cases steps >= 0.0
    cases product >= 0.0
    cases bias >= 0.0
  }
}

proof fn tolerance_is_enough(error: F32, blur: F32, scale: F32) {
  require 0.0 <= error <= 1e11, 0.0 <= blur <= 1.0, 0.005 <= scale <= 1_048_577.0
  claim 510.0 * u <= F64(tolerance(error, blur, scale)) <= 2e17
  claim F64(tolerance(error, blur, scale))
    >= 0.999 * (F64(error) + F64(blur)) * F64(scale) + 510.0 * u
}

proof fn lengths_scale(a: F64, b: F64, gap: F64, scale: F64) {
  require -30_000.0 <= a <= 30_000.0,
    -30_000.0 <= b <= 30_000.0,
    0.0 <= gap <= 2e11,
    0.005 <= scale <= 1_048_577.0,
    a <= b + gap
  claim a * scale <= b * scale + 1.001 * (gap * scale) + 1e-14 * (b * scale).abs() + 1e-30 by {
    cases a >= 0.0
  }
}

proof fn scales_agree(length: F64, scale: F32, exact: F64) {
  require -30_000.0 <= length <= 30_000.0, are_scales(scale, exact)
  claim (length * exact - length * F64(scale)).abs()
      <= 1.2 * u * (length * exact).abs() + 1e-30 by {
    cases length >= 0.0
  }

  claim if length < 0.0 { length * exact <= 0.0 } else { length * exact >= 0.0 }
}

// `found` is 1 + steps + shift, but for its roundings and an error of `extra` levels.
spec fn is_shifted_level(found: F64, steps: F64, shift: F64, extra: F64) -> Bool {
  -4e10 <= steps <= 4e10
    and 0.0 <= extra <= 1e4
    and is_within(
      found,
      steps + shift + 1.0,
      3.4 * u * steps.abs() + 4.0 * u * shift.abs() + 1.001 * extra + 25.0 * u,
    )
}

proof fn bounds_shift(found: F64, steps: F64, allowed: F32) {
  require 0.0 <= allowed <= 2e17, -4e10 <= steps <= 4e10
  claim if is_rounded_level(found, steps, F64(1.0 + allowed), 0.0) {
    is_shifted_level(found, steps, F64(allowed), 0.0)
  } by {
    cases steps >= 0.0
  }

  claim if is_rounded_level(found, steps, F64(1.0 - allowed), 0.0) {
    is_shifted_level(found, steps, -F64(allowed), 0.0)
  } by {
    cases steps >= 0.0
    cases allowed >= 1.0
  }
}

proof fn estimate_shifts(found: F64, steps: F64, allowed: F32, extra: F64) {
  require 0.0 <= allowed <= 2e17, -4e10 <= steps <= 4e10, 0.0 <= extra <= 1e4
  require is_rounded_level(found, steps, F64(0.5 + allowed), extra)
  claim is_shifted_level(found + 0.5, steps, F64(allowed), extra) by {
    cases steps >= 0.0
    cases found >= 0.0
  }

  claim is_shifted_level(found + 0.5 - 2.0 * F64(allowed), steps, -F64(allowed), extra) by {
    cases steps >= 0.0
    cases found >= 0.0
  }
}

spec fn is_allowed_for(allowed: F64, gap: F64, extra: F64) -> Bool {
  0.0 <= gap and 1.003 * gap + 1.003 * extra + 370.0 * u <= allowed <= 2e17
}

proof fn high_level_adds_up(
  found: F64,
  steps: F64,
  rough: F64,
  exact: F64,
  gap: F64,
  extra: F64,
  allowed: F64,
) {
  require is_shifted_level(found, steps, allowed, extra), is_allowed_for(allowed, gap, extra)
  require 0.0 <= exact <= 4e10, (exact - rough).abs() <= 1.2 * u * exact.abs() + 1e-30
  require rough <= steps + 1.001 * gap + 1e-14 * steps.abs() + 1e-30
  claim min(exact, F64(max_height)) + 1.0 < found by {
    cases steps >= 0.0
    cases steps <= 64.0
    cases exact <= 63.0
  }
}

proof fn low_level_adds_up(
  found: F64,
  steps: F64,
  rough: F64,
  exact: F64,
  gap: F64,
  extra: F64,
  allowed: F64,
) {
  require is_shifted_level(found, steps, -allowed, extra), is_allowed_for(allowed, gap, extra)
  require 0.0 <= exact <= F64(max_height), (exact - rough).abs() <= 1.2 * u * exact.abs() + 1e-30
  require steps <= rough + 1.001 * gap + 1e-14 * rough.abs() + 1e-30
  claim exact + 1.0 > found by { cases steps >= 0.0 }
}

spec fn Cut.exact_length(self) -> F64 { @exact_rise() - @exact_foot }

proof fn cut_is_in_range(cut: Cut) {
  require cut.is_set_up()
  claim -1e7 <= cut.exact_room() <= 1e7 and 0.0 <= cut.exact_rise() <= 400.0
  claim -21_000.0 <= cut.exact_length() <= 21_000.0
    and (cut.exact_length() < 0.0) == (cut.exact_rise() < cut.exact_foot)
  claim -4e10 <= cut.exact_steps() <= 4e10
    and are_scales(cut.scale(), F64(gauge.unit) / F64(cut.step))

  scale_is_near(cut.step)
  exact_root_rounds(cut.exact_room(), cut.exact_rise())
}

// `length` is how far a rise is above a foot, in floats, and it's at most `gap` short.
proof fn level_is_high_enough(
  cut: Cut,
  found: F64,
  length: F64,
  gap: F64,
  extra: F64,
  allowed: F64,
) {
  require cut.is_set_up(), -30_000.0 <= length <= 30_000.0, 0.0 <= gap <= 2e11
  require cut.exact_rise() < cut.exact_foot or cut.exact_length() <= length + gap
  require is_shifted_level(found, length * F64(cut.scale()), allowed, extra),
    is_allowed_for(allowed, gap * F64(cut.scale()), extra)
  claim cut.is_below(found)

  cut_is_in_range(cut)
  scale = F64(cut.scale())
  if cut.exact_rise() >= cut.exact_foot {
    lengths_scale(cut.exact_length(), length, gap, scale)
    scales_agree(cut.exact_length(), cut.scale(), F64(gauge.unit) / F64(cut.step))
    high_level_adds_up(
      found,
      length * scale,
      cut.exact_length() * scale,
      cut.exact_steps(),
      gap * scale,
      extra,
      allowed,
    )
  }
}

proof fn level_is_low_enough(
  cut: Cut,
  found: F64,
  length: F64,
  gap: F64,
  extra: F64,
  allowed: F64,
) {
  require cut.is_set_up(), -30_000.0 <= length <= 30_000.0, 0.0 <= gap <= 2e11
  require length <= gap or length <= cut.exact_length() + gap
  require is_shifted_level(found, length * F64(cut.scale()), -allowed, extra),
    is_allowed_for(allowed, gap * F64(cut.scale()), extra)
  claim cut.is_above(found)

  cut_is_in_range(cut)
  (scale, exact) = (F64(cut.scale()), cut.exact_length())
  scales_agree(exact, cut.scale(), F64(gauge.unit) / F64(cut.step))
  if exact < 0.0 {
    prove length <= 0.0 + gap
    lengths_scale(length, 0.0, gap, scale)
    low_level_adds_up(found, length * scale, 0.0 * scale, 0.0, gap * scale, extra, allowed)
  } else if cut.exact_steps() <= F64(max_height) {
    prove length <= exact + gap
    lengths_scale(length, exact, gap, scale)
    low_level_adds_up(
      found,
      length * scale,
      exact * scale,
      cut.exact_steps(),
      gap * scale,
      extra,
      allowed,
    )
  }
}

// Adds a foot's blur to the gap in a rise.
spec fn with_blur(gap: F64, blur: F32) -> F64 { 1.001 * gap + 0.991 * F64(blur) + 5e-12 }

proof fn lengths_are_near(
  rise: F64,
  exact_rise: F64,
  foot: F32,
  exact_foot: F64,
  gap: F64,
  blur: F32,
) {
  require 0.0 <= rise <= 400.0, 0.0 <= exact_rise <= 400.0, 0.0 <= gap <= 1e11
  require 0.0 <= blur <= 1.0, 0.0 <= foot <= 700.0, stands_for(foot, exact_foot, blur)
  claim 0.0 <= with_blur(gap, blur) <= 2e11 and -30_000.0 <= rise - F64(foot) <= 30_000.0
  claim if (rise - exact_rise).abs() <= gap {
    exact_rise - exact_foot <= rise - F64(foot) + with_blur(gap, blur)
      and rise - F64(foot) <= exact_rise - exact_foot + with_blur(gap, blur)
  }

  claim if rise < exact_foot { rise - F64(foot) <= with_blur(gap, blur) }
}

// `error` has to cover the gap in the rise, and a polynomial's `extra` length.
proof fn allowance_adds_up(allowed: F32, error: F32, blur: F32, scale: F32, gap: F64, extra: F64) {
  require 0.0 <= error <= 1e11,
    0.0 <= blur <= 1.0,
    0.005 <= scale <= 1_048_577.0,
    allowed == tolerance(error, blur, scale)
  require 0.0 <= gap, 0.0 <= extra <= 1e-3, gap + extra <= 0.98 * F64(error)
  claim 0.0 <= allowed <= 2e17 and 0.0 <= extra * F64(scale) <= 1e4
  claim is_allowed_for(F64(allowed), with_blur(gap, blur) * F64(scale), extra * F64(scale))

  tolerance_is_enough(error, blur, scale)
  prove 1.004 * (with_blur(gap, blur) + extra) <= 0.998 * (F64(error) + F64(blur)) + 6e-12
  prove 1.0035 * (with_blur(gap, blur) * F64(scale) + extra * F64(scale))
    <= 0.9985 * (F64(error) + F64(blur)) * F64(scale) + 120.0 * u
}

// Puts the pieces together, for an estimate that was worked out from some rise.
proof fn estimate_is_allowed_for(
  cut: Cut,
  estimate: F32,
  rise: F64,
  gap: F64,
  extra: F64,
  error: F32,
) {
  require cut.is_set_up(),
    cut.is_near(rise, gap),
    0.0 <= error <= 1e11,
    0.0 <= extra <= 1e-3,
    gap + extra <= 0.98 * F64(error)
  require is_rounded_level(
    F64(estimate),
    (rise - F64(cut.foot)) * F64(cut.scale()),
    F64(0.5 + cut.tolerance(error)),
    extra * F64(cut.scale()),
  )
  claim cut.is_estimated_by(estimate, cut.tolerance(error))

  (allowed, scale, length) = (cut.tolerance(error), F64(cut.scale()), rise - F64(cut.foot))
  cut_is_in_range(cut)
  allowance_adds_up(allowed, error, cut.blur, cut.scale(), gap, extra)
  lengths_are_near(rise, cut.exact_rise(), cut.foot, cut.exact_foot, gap, cut.blur)
  prove -4e10 <= length * scale <= 4e10
  estimate_shifts(F64(estimate), length * scale, allowed, extra * scale)
  level_is_high_enough(
    cut,
    F64(estimate) + 0.5,
    length,
    with_blur(gap, cut.blur),
    extra * scale,
    F64(allowed),
  )
  level_is_low_enough(
    cut,
    F64(estimate) + 0.5 - 2.0 * F64(allowed),
    length,
    with_blur(gap, cut.blur),
    extra * scale,
    F64(allowed),
  )
}

proof fn error_has_parts(bounds: Rise, least: F32, error: F32) {
  require 0.0 <= bounds.low <= 400.0,
    0.0 <= bounds.high <= 400.0,
    1e-25 <= bounds.error_from_noise(least) <= 5e10
  require bounds.error(least) <= error <= 1e11
  claim 0.0 <= bounds.middle() <= 401.0 and 0.0 <= error
  claim 0.95 * F64(bounds.error_from_noise(least)) + 0.0 <= 0.98 * F64(error)
  claim 0.95 * F64(bounds.error_from_noise(least)) + polynomial_error * F64(bounds.middle())
    <= 0.98 * F64(error)
}

const polynomial_error = 5.4e-7 + 4.5 * u

proof fn feet_are_near(
  rise: F32,
  exact_rise: F64,
  outer_foot: F32,
  foot: F32,
  exact_foot: F64,
  blur: F32,
) {
  require 0.0 <= rise <= 400.0, 0.0 <= exact_rise <= 400.0, 0.0 <= outer_foot <= 700.0
  require 0.0 <= blur <= 1.0, 0.0 <= foot <= 700.0, stands_for(foot, exact_foot, blur)
  claim 0.0 <= with_blur(0.0, blur) <= 2.0 and -30_000.0 <= F64(rise) - F64(outer_foot) <= 30_000.0
  claim if exact_rise <= F64(rise) and outer_foot <= foot {
    exact_rise - exact_foot <= F64(rise) - F64(outer_foot) + with_blur(0.0, blur)
  }

  claim if F64(rise) <= exact_rise and foot <= outer_foot {
    F64(rise) - F64(outer_foot) <= exact_rise - exact_foot + with_blur(0.0, blur)
  }
}
