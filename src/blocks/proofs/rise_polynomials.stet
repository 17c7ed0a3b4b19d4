// Why a polynomial stands for an estimated rise, in any tile that it suits.
part of rise

spec fn spans(polynomial: Polynomial, known: F32, low: F32, high: F32) -> Bool {
  change = F64(polynomial.max_change) + 1e-5
  0.0149 <= known <= 150.0
    and (1.0 - change) * F64(known) <= F64(low)
    and F64(high) <= (1.0 + change) * F64(known)
}

proof fn middle_is_near(bounds: Rise, polynomial: Polynomial) {
  require 0.0 <= bounds.low <= 101.0, bounds.low <= bounds.high <= 400.0, bounds.suits(polynomial)
  claim spans(polynomial, bounds.middle(), bounds.low, bounds.high)
}

// With a low bound above 0, there's less noise than room.
proof fn bounds_are_ordered(low: F32, high: F32, square: F64, across: F64, noise: F64) {
  require are_sizes(square, across, noise), 0.01 <= low <= 400.0, 0.0 <= high <= 400.0
  require is_low(low, square, across, noise), is_high(squared(high), square, across, noise)
  claim low <= 101.0 and low <= high

  prove squared(low) < squared(high)
  prove if high < low { squared(high) <= squared(low) }
}

proof fn middle_is_small(low: F32, high: F32, square: F64, across: F64, noise: F64) {
  require are_sizes(square, across, noise), 0.01 <= low <= high <= 400.0
  require is_low(low, square, across, noise), is_high(squared(high), square, across, noise)
  claim 0.0 <= squared((low + high) * 0.5) <= 1.001 * square + 1.1 * noise
}

// This stands for the squared rise, as known^2 + w.
spec fn is_split_room(room: F64, square: F64, across: F64, noise: F64) -> Bool {
  is_within(room, square - across, 3.2 * u * square + 0.001 * noise)
}

spec fn is_difference(found: F64, from: F64, less: F64) -> Bool {
  -2e7 <= found <= 2e7
    and is_within(found, from - less, 1.002 * u * found.abs() + 2e-14 * from.abs() + 1e-39)
}

proof fn less_square_is_difference(from: F32, distance: F32) {
  require -1e6 <= from <= 1e6, -1000.0 <= distance <= 1000.0
  claim is_difference(F64(less_square(from, distance)), F64(from), squared(distance))
}

proof fn differences_add_up(
  first: F64,
  second: F64,
  w: F64,
  square: F64,
  known: F64,
  x: F64,
  y: F64,
  noise: F64,
) {
  require are_sizes(square, x + y, noise),
    0.0 <= x,
    0.0 <= y,
    x + y <= square,
    0.0 <= known <= 1.001 * square + 1.1 * noise
  require is_difference(first, square, known),
    is_difference(second, first, x),
    is_difference(w, second, y)
  claim -2e4 <= w <= 2e4 and is_split_room(known + w, square, x + y, noise)

  most = 1.01 * square + 1.2 * noise
  prove -most <= square - known <= most
    and -most <= square - known - x <= most
    and -most <= square - known - x - y <= most
  difference_is_close(first, square, square, known, 0.0, most)
  difference_is_close(second, first, square - known, x, 1.02 * u * most, most)
  prove is_within(second, square - known - x, 2.04 * u * most) by {
    cases square - known - x >= 0.0
  }

  difference_is_close(w, second, square - known - x, y, 2.04 * u * most, most)
  prove is_within(w, square - known - x - y, 3.06 * u * most) by {
    cases square - known - x - y >= 0.0
  }

  split_adds_up(w, square, known, x, y, noise)
}

proof fn split_adds_up(w: F64, square: F64, known: F64, x: F64, y: F64, noise: F64) {
  require are_sizes(square, x + y, noise),
    0.0 <= x,
    0.0 <= y,
    x + y <= square,
    0.0 <= known <= 1.001 * square + 1.1 * noise
  require is_within(w, square - known - x - y, 3.06 * u * (1.01 * square + 1.2 * noise))
  claim -2e4 <= w <= 2e4 and is_split_room(known + w, square, x + y, noise) by { cases w >= 0.0 }
}

// Each difference adds one rounding, of a number that's no larger than `most`.
proof fn difference_is_close(found: F64, from: F64, exact: F64, less: F64, error: F64, most: F64) {
  require 1e-13 <= most <= 2e4,
    0.0 <= error <= 1e-6 * most,
    0.0 <= less,
    -most <= exact <= most,
    -most <= exact - less <= most
  require is_difference(found, from, less), is_within(from, exact, error)
  claim is_within(found, exact - less, error + 1.01 * u * most)
  claim error > 0.0 or is_within(found, exact - less, 1.02 * u * most)

  prove -1.001 * most <= from <= 1.001 * most and less <= 2.001 * most
  prove -1.002 * most <= found <= 1.002 * most by {
    cases found >= 0.0
    cases from >= 0.0
  }

  prove is_within(found, from - less, 1.006 * u * most) by {
    cases found >= 0.0
    cases from >= 0.0
  }

  errors_add_up(found, from, exact, less, error, most)
}

proof fn errors_add_up(found: F64, from: F64, exact: F64, less: F64, error: F64, most: F64) {
  require 1e-13 <= most <= 2e4,
    0.0 <= error <= 1e-6 * most,
    0.0 <= less <= 2.001 * most,
    -most <= exact <= most,
    -1.001 * most <= from <= 1.001 * most
  require is_within(found, from - less, 1.006 * u * most), is_within(from, exact, error)
  claim is_within(found, exact - less, error + 1.01 * u * most) by {
    cases from >= 0.0
    cases exact >= 0.0
  }
}

proof fn growth_is_reached(polynomial: Polynomial, known: F32, w: F32, low: F32, high: F32) {
  require spans(polynomial, known, low, high),
    -2e4 <= w <= 2e4,
    0.0 <= low <= 400.0,
    0.0 <= high <= 400.0
  require squared(low) <= squared(known) + F64(w) <= squared(high)
  claim polynomial.reaches(root.growth(known, w))
}

// The rise that a polynomial stands for.
spec fn grown(known: F32, w: F32) -> F64 { F64(known) * (1.0 + root.growth(known, w)).sqrt() }

proof fn grown_is_a_root(known: F32, w: F32) {
  require root.are_in_range(known, 1.0, w), -0.3604 <= root.growth(known, w) <= 0.4405
  claim 0.79 <= (1.0 + root.growth(known, w)).sqrt() <= 1.21 and 0.0 <= grown(known, w) <= 400.0
  claim is_within(
    grown(known, w) * grown(known, w),
    squared(known) + F64(w),
    1e-13 * squared(known),
  )
}

proof fn split_room_is_estimated(
  rise_squared: F64,
  room: F64,
  known: F64,
  square: F64,
  across: F64,
  noise: F64,
  low: F32,
  high: F64,
) {
  require are_sizes(square, across, noise),
    is_split_room(room, square, across, noise),
    0.01 <= low <= 400.0
  require is_low(low, square, across, noise),
    is_high(high, square, across, noise),
    0.0 <= known <= 1.001 * square + 1.1 * noise
  claim squared(low) <= room <= high
  claim if is_within(rise_squared, room, 1e-13 * known) {
    is_estimated(rise_squared, square, across, noise)
  }

  prove across + noise <= square
}

spec fn Cut.change(self) -> F32 {
  less_square(less_square(less_square(@square(), @rise().middle()), @dx), @dy)
}

proof fn polynomial_is_estimated(cut: Cut, polynomial: Polynomial) {
  require cut.is_set_up(), cut.limit > 0, cut.rise().suits(polynomial)
  claim root.are_in_range(cut.rise().middle(), 1.0, cut.change())
  claim polynomial.reaches(root.growth(cut.rise().middle(), cut.change()))
  claim is_estimated(
    grown(cut.rise().middle(), cut.change()) * grown(cut.rise().middle(), cut.change()),
    F64(cut.square()),
    cut.across(),
    F64(cut.rise().noise),
  )

  (bounds, square, w) = (cut.rise(), F64(cut.square()), cut.change())
  (known, noise) = (bounds.middle(), F64(bounds.noise))
  exact_room_is_near(cut)
  bounds_leave_room(cut)
  bounds_are_ordered(bounds.low, bounds.high, square, cut.across(), noise)
  middle_is_near(bounds, polynomial)
  middle_is_small(bounds.low, bounds.high, square, cut.across(), noise)
  first = less_square(cut.square(), known)
  second = less_square(first, cut.dx)
  prove -1e5 <= first <= 1e5
  prove -1e6 <= second <= 1e6
  less_square_is_difference(cut.square(), known)
  less_square_is_difference(first, cut.dx)
  less_square_is_difference(second, cut.dy)
  prove cut.across() <= square
  differences_add_up(
    F64(first),
    F64(second),
    F64(w),
    square,
    squared(known),
    squared(cut.dx),
    squared(cut.dy),
    noise,
  )
  split_room_is_estimated(
    grown(known, w) * grown(known, w),
    squared(known) + F64(w),
    squared(known),
    square,
    cut.across(),
    noise,
    bounds.low,
    squared(bounds.high),
  )
  growth_is_reached(polynomial, known, w, bounds.low, bounds.high)
  grown_is_a_root(known, w)
}

// `first` is the polynomial's constant term.
proof fn start_rounds(known: F32, first: F32, foot: F32, scale: F32, bias: F32) {
  require 0.0149 <= known <= 150.0, 0.999 <= first <= 1.001, 0.0 <= foot <= 700.0
  require 0.005 <= scale <= 1_048_577.0, 0.0 <= bias <= 3e17
  claim -1e18 <= known.mul_add(first, -foot).mul_add(scale, bias) <= 1e18
  claim {
    steps = (F64(known) * F64(first) - F64(foot)) * F64(scale)
    is_within(
      F64(known.mul_add(first, -foot).mul_add(scale, bias)),
      steps + F64(bias),
      2.1 * u * steps.abs() + 1.1 * u * F64(bias).abs() + 1.1e6 * 4e-13 + 1e-20,
    )
  }

  (length, exact) = (known.mul_add(first, -foot), F64(known) * F64(first) - F64(foot))
  prove is_within(F64(length), exact, 1.01 * u * exact.abs() + 4e-13) by { cases length >= 0.0 }

  scaled_length_rounds(length, exact, 4e-13, scale, bias)
}

// `factor` is the root's share of the known one.
proof fn steps_regroup(known: F32, first: F32, foot: F32, scale: F32, factor: F64) {
  require 0.0149 <= known <= 150.0,
    0.999 <= first <= 1.001,
    0.0 <= foot <= 700.0,
    0.79 <= factor <= 1.21
  require 0.005 <= scale <= 1_048_577.0
  claim {
    (size, steps) = (F64(scale) * F64(known), (F64(known) * factor - F64(foot)) * F64(scale))
    (start, added) =
      ((F64(known) * F64(first) - F64(foot)) * F64(scale), size * (factor - F64(first)))
    1e-5 <= size <= 2e8
      and -1e9 <= start <= 1e9
      and -0.22 * size <= added <= 0.22 * size
      and is_within(steps, start + added, 10.0 * u + 0.01 * u * size)
  }
}

proof fn polynomial_adds_up(
  found: F64,
  start: F64,
  exact_start: F64,
  added: F64,
  steps: F64,
  bias: F64,
  size: F64,
  extra: F64,
) {
  require 1e-5 <= size <= 2e8,
    0.0 <= bias <= 3e17,
    -1e9 <= exact_start <= 1e9,
    -1e18 <= start <= 1e18,
    -0.22 * size <= added <= 0.22 * size
  require is_within(steps, exact_start + added, 10.0 * u + 0.01 * u * size),
    extra >= (5.4e-7 + 4.4 * u) * size,
    extra <= size
  require is_within(
    start,
    exact_start + bias,
    2.1 * u * exact_start.abs() + 1.1 * u * bias.abs() + 1.1e6 * 4e-13 + 1e-20,
  )
  require (found - start - added).abs() <= (5.4e-7 + 3.0 * u) * size + 1.01 * u * start.abs()
  claim is_rounded_level(found, steps, bias, extra)

  prove exact_start.abs() <= 1.001 * steps.abs() + 0.23 * size + 1e-5 by {
    cases exact_start >= 0.0
    cases steps >= 0.0
    cases added >= 0.0
  }

  prove start.abs() <= 1.002 * steps.abs() + 0.24 * size + 1.001 * bias + 2e-5 by {
    cases exact_start >= 0.0
    cases steps >= 0.0
    cases start >= 0.0
  }

  prove is_within(found, start + added, (5.4e-7 + 3.1 * u) * size + 1.02 * u * start.abs()) by {
    cases start >= 0.0
    cases added >= 0.0
    cases found >= 0.0
    cases found - start >= 0.0
  }

  prove is_within(
    start + added,
    steps + bias,
    2.15 * u * steps.abs() + 1.15 * u * bias + 0.6 * u * size + 18.0 * u,
  ) by {
    cases exact_start >= 0.0
    cases steps >= 0.0
    cases start >= 0.0
    cases added >= 0.0
  }

  prove is_rounded_level(found, steps, bias, extra) by {
    cases steps >= 0.0
    cases start >= 0.0
    cases added >= 0.0
  }
}
