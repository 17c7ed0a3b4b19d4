// Why a tile's bounds on a rise leave room for rounding and for blur.
//
// Here and in the other parts, most lemmas take plain numbers, since the prover does best with
// floats if it can't see where they come from.
part of rise

const u = F64(rounding)

spec fn squared(a: F32) -> F64 { F64(a) * F64(a) }

spec fn is_square(square: F32) -> Bool { 1e-13 <= square <= 1e4 }

proof fn less_square_rounds(from: F32, distance: F32) {
  require -1e7 <= from <= 1e7, -1000.0 <= distance <= 1000.0
  claim -2e7 <= less_square(from, distance) <= 2e7
  claim (F64(less_square(from, distance)) - (F64(from) - squared(distance))).abs()
    <= 1.001 * u * F64(less_square(from, distance)).abs() + 1e-14 * F64(from).abs() + 1e-40
}

// `across` is dx^2 + dy^2.
spec fn is_rounded_room(room: F64, square: F64, across: F64) -> Bool {
  -1e7 <= room <= 1e7 and (room - (square - across)).abs() <= 2.1 * u * max(square, across - square)
}

proof fn squared_rise_rounds(square: F32, dx: F32, dy: F32) {
  require is_square(square), -700.0 <= dx <= 700.0, -700.0 <= dy <= 700.0
  claim is_rounded_room(F64(squared_rise(square, dx, dy)), F64(square), squared(dx) + squared(dy))

  less_square_rounds(square, dx)
  prove -1.1e6 <= less_square(square, dx) <= 2e4
  less_square_rounds(less_square(square, dx), dy)
}

spec fn is_rounded_root(root_squared: F64, square: F64) -> Bool {
  if square <= 0.0 {
    root_squared == 0.0
  } else {
    (root_squared - square).abs() <= 2.5 * u * square + 1e-40
  }
}

proof fn root_rounds(square: F32) {
  require -1e8 <= square <= 1e8
  claim 0.0 <= root_of(square) <= 20_000.0
    and is_rounded_root(squared(root_of(square)), F64(square))
  claim square > 0.0 or root_of(square) == 0.0
}

proof fn noise_is_enough(square: F32, dx: F32, dy: F32, x_far: F32, y_far: F32, blur: F32) {
  require is_square(square),
    dx.abs() <= x_far <= 700.0,
    dy.abs() <= y_far <= 700.0,
    0.0 <= blur <= 1.0
  claim 1e-20 <= noise_in(square, x_far + y_far, blur) <= 4000.0
  claim F64(noise_in(square, x_far + y_far, blur))
    >= 8.9 * u * F64(square) + blurring(dx, blur) + blurring(dy, blur)
}

spec fn blurring(distance: F32, blur: F32) -> F64 {
  2.49 * F64(blur) * F64(distance.abs()) + 2.45 * squared(blur)
}

proof fn blur_moves_square(distance: F32, exact: F64, blur: F32) {
  require -700.0 <= distance <= 700.0, 0.0 <= blur <= 1.0, stands_for(distance.abs(), exact, blur)
  claim 0.0 <= blurring(distance, blur) <= 2000.0
  claim (exact * exact - squared(distance)).abs()
    <= 0.8 * blurring(distance, blur) + 1e-14 * squared(distance) + 1e-40
}

spec fn are_sizes(square: F64, across: F64, noise: F64) -> Bool {
  1e-13 <= square <= 1e4 and 0.0 <= across <= 1e6 and 8.8 * u * square <= noise <= 4000.0
}

// What's left of the noise covers an estimate's own roundings.
spec fn is_blurred_room(room: F64, square: F64, across: F64, noise: F64) -> Bool {
  -1e7 <= room <= 1e7
    and (room - (square - across)).abs() <= 0.81 * noise - 5.0 * u * square + 1e-13 * across
}

proof fn blurs_add_up(
  square: F64,
  exact: F64,
  x: F64,
  y: F64,
  exact_x: F64,
  exact_y: F64,
  x_blur: F64,
  y_blur: F64,
  noise: F64,
) {
  require 1e-13 <= square <= 1e4, (exact - square).abs() <= 2.1 * u * square
  require 0.0 <= x <= 5e5,
    0.0 <= x_blur <= 2000.0,
    (exact_x - x).abs() <= 0.8 * x_blur + 1e-14 * x + 1e-40
  require 0.0 <= y <= 5e5,
    0.0 <= y_blur <= 2000.0,
    (exact_y - y).abs() <= 0.8 * y_blur + 1e-14 * y + 1e-40
  require 8.9 * u * square + x_blur + y_blur <= noise <= 4000.0
  claim are_sizes(square, x + y, noise)
  claim is_blurred_room(exact - exact_x - exact_y, square, x + y, noise)

  prove exact.abs() <= 1.01 * square
    and exact_x.abs() <= 1.01 * x + x_blur + 1e-39
    and exact_y.abs() <= 1.01 * y + y_blur + 1e-39
  prove ((exact - exact_x) - (square - x)).abs() <= 2.12 * u * square + 0.801 * x_blur + 2e-14 * x
  prove ((exact - exact_x - exact_y) - (square - x - y)).abs()
    <= 2.14 * u * square + 0.802 * (x_blur + y_blur) + 3e-14 * (x + y)
}

proof fn limit_is_squared(cut: Cut) {
  require cut.is_set_up(), cut.limit > 0
  claim is_square(cut.square())
  claim (cut.exact_square() - F64(cut.square())).abs() <= 2.1 * u * F64(cut.square())
}

spec fn Cut.across(self) -> F64 { squared(@dx) + squared(@dy) }

proof fn exact_room_is_near(cut: Cut) {
  require cut.is_set_up(), cut.limit > 0
  claim is_square(cut.square()) and 1e-20 <= cut.rise().noise
  claim are_sizes(F64(cut.square()), cut.across(), F64(cut.rise().noise))
  claim is_blurred_room(cut.exact_room(), F64(cut.square()), cut.across(), F64(cut.rise().noise))

  limit_is_squared(cut)
  noise_is_enough(cut.square(), cut.dx, cut.dy, cut.x.far, cut.y.far, cut.blur)
  blur_moves_square(cut.dx, cut.exact_dx, cut.blur)
  blur_moves_square(cut.dy, cut.exact_dy, cut.blur)
  blurs_add_up(
    F64(cut.square()),
    cut.exact_square(),
    squared(cut.dx),
    squared(cut.dy),
    cut.exact_dx * cut.exact_dx,
    cut.exact_dy * cut.exact_dy,
    blurring(cut.dx, cut.blur),
    blurring(cut.dy, cut.blur),
    F64(cut.rise().noise),
  )
}

// The bounds leave two shares of noise to spare on each side.
spec fn is_low(low: F32, square: F64, across: F64, noise: F64) -> Bool {
  low == 0.0 or 0.0 <= squared(low) <= square - across - 2.0 * noise
}

spec fn is_high(high_squared: F64, square: F64, across: F64, noise: F64) -> Bool {
  0.0 <= high_squared <= square + 4.0 * noise and square - across + 2.0 * noise <= high_squared
}

spec fn is_shifted(shifted: F64, room: F64, shift: F64) -> Bool {
  -1e8 <= shifted <= 1e8
    and (shifted - (room + shift)).abs() <= 1.01 * u * (room.abs() + shift.abs())
}

proof fn shift_rounds(noise: F32, room: F32) {
  require 1e-20 <= noise <= 4000.0, -1e7 <= room <= 1e7
  claim is_shifted(F64(noise.mul_add(-3.0, room)), F64(room), -3.0 * F64(noise))

  claim is_shifted(F64(noise.mul_add(3.0, room)), F64(room), 3.0 * F64(noise))
}

proof fn low_adds_up(
  low: F32,
  shifted: F64,
  room: F64,
  square: F64,
  far: F64,
  across: F64,
  noise: F64,
) {
  require are_sizes(square, across, noise),
    across <= far <= 1e6,
    0.0 <= low <= 20_000.0,
    shifted > 0.0 or low == 0.0
  require is_rounded_room(room, square, far),
    is_shifted(shifted, room, -3.0 * noise),
    is_rounded_root(squared(low), shifted)
  claim is_low(low, square, across, noise) by {
    cases shifted <= 0.0
    cases room >= 0.0
  }
}

proof fn high_adds_up(
  high_squared: F64,
  shifted: F64,
  room: F64,
  square: F64,
  near: F64,
  across: F64,
  noise: F64,
) {
  require are_sizes(square, across, noise), 0.0 <= near <= across, 0.0 <= high_squared
  require is_rounded_room(room, square, near),
    is_shifted(shifted, room, 3.0 * noise),
    is_rounded_root(high_squared, shifted)
  claim is_high(high_squared, square, across, noise) by {
    cases shifted <= 0.0
    cases room >= 0.0
    cases near <= 2.0 * square
  }
}

proof fn across_grows(dx: F32, dy: F32, far_x: F32, far_y: F32) {
  require dx.abs() <= far_x.abs() <= 700.0, dy.abs() <= far_y.abs() <= 700.0
  claim 0.0 <= squared(dx) + squared(dy) <= squared(far_x) + squared(far_y) <= 1e6
}

proof fn bounds_leave_room(cut: Cut) {
  require cut.is_set_up(), cut.limit > 0
  claim 0.0 <= cut.rise().low <= 400.0 and 0.0 <= cut.rise().high <= 400.0
  claim is_low(cut.rise().low, F64(cut.square()), cut.across(), F64(cut.rise().noise))
  claim is_high(squared(cut.rise().high), F64(cut.square()), cut.across(), F64(cut.rise().noise))

  exact_room_is_near(cut)
  (square, noise, x, y) = (cut.square(), cut.rise().noise, cut.x, cut.y)
  (least, most) = (squared_rise(square, x.far, y.far), squared_rise(square, x.near, y.near))
  squared_rise_rounds(square, x.far, y.far)
  squared_rise_rounds(square, x.near, y.near)
  shift_rounds(noise, least)
  shift_rounds(noise, most)
  root_rounds(noise.mul_add(-3.0, least))
  root_rounds(noise.mul_add(3.0, most))
  across_grows(cut.dx, cut.dy, x.far, y.far)
  across_grows(x.near, y.near, cut.dx, cut.dy)
  low_adds_up(
    cut.rise().low,
    F64(noise.mul_add(-3.0, least)),
    F64(least),
    F64(square),
    squared(x.far) + squared(y.far),
    cut.across(),
    F64(noise),
  )
  high_adds_up(
    squared(cut.rise().high),
    F64(noise.mul_add(3.0, most)),
    F64(most),
    F64(square),
    squared(x.near) + squared(y.near),
    cut.across(),
    F64(noise),
  )
}
