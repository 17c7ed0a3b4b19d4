// The margins' proof can't follow these tricks with a float's bits, so they're tried on the floats
// where they could go wrong.

// Returns the float that's some steps of its last bit away.
fn nudged(x: F32, steps: Int) -> F32 { F32.from_bits(u32(Int(x.bits()) + steps)) }

fn expect_rounding(estimate: F32) {
  whole = rounded(estimate)
  expect whole == whole.floor() and (F64(estimate) - F64(whole)).abs() <= 0.5
  expect F64(excess(estimate)) == F64(estimate) - F64(whole)
  level = gauge.whole_number(whole).clamp(0, column.max_height)
  expect window_of(greater(estimate, 0.0), lesser(estimate, F32(column.max_height)))
    == Window { bottom: level, top: level }
}

test "an estimate is rounded to the nearest level, on either side of each half" {
  for halves in -8..2 * column.max_height + 8 {
    for steps in -50..=50 {
      expect_rounding(
        if halves == 0 { F32(steps) * 1e-9 } else { nudged(F32(halves) / 2.0, steps) }
      )
    }
  }
}

test "so is any other" (eighths: i16, fraction: u16) {
  expect_rounding(F32(eighths) / 8.0 + F32(fraction) / 65_536.0)
}

// The exact level is above estimate + 0.5 - 2 * tolerance, and below estimate + 0.5.
test "an estimate is trusted only if all the levels that it allows have the same poses below them" {
  tolerance: F32 = each(3e-5, 0.001, 0.24, 0.25, 0.49, 0.5, 7.0)
  for level in 0..=column.max_height {
    for steps in -20..=20 {
      estimate = nudged(F32(level) - 0.5 + 2.0 * tolerance + 1e-7, steps)
      is_clear = F64(estimate) + 0.5 - 2.0 * F64(tolerance) >= F64(rounded(estimate))
      expect is_clear or excess(estimate) <= unsure_excess(tolerance)
    }
  }
}
