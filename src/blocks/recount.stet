// Turns estimates into windows, and redoes in integers the ends that are too near a pose to trust.
import ../geometry/platform { Platform }
import ./bundle { Bundle }
import ./column { Test, Window }
import ./gauge { greater, lesser }
import ./limit_set { End, LimitSet }
import ./sheet { Sheet }
import ./tile { tile_side }

// Adding this to a small number rounds it to a whole one, which is then the sum's low bits.
const rounder: F32 = 12_582_912.0

pub inline fn rounded(estimate: F32) -> F32 { (estimate + rounder) - rounder }

// An estimate is unsure if this is at most `unsure_excess`.
pub inline fn excess(estimate: F32) -> F32 { estimate - rounded(estimate) }

pub inline fn unsure_excess(tolerance: F32) -> F32 { 2.0 * tolerance - 0.5 }

// A window is empty if its bottom is above the stack or its top is below it, by however much.
pub inline fn window_of(bottom: F32, top: F32) -> Window {
  Window {
    bottom: low_bits(lesser(bottom, F32(column.max_height)) + rounder),
    top: low_bits(greater(top, 0.0) + rounder),
  }
}

inline fn low_bits(sum: F32) -> u8 { u8.wrap(sum.bits()) & column.max_height }

// A column to count again, as its two estimates can't both be trusted.
pub data Recount {
  test: Test,
  x_strip: u32,
  y_strip: u32,
  column: u8,
  lane: u8,
  limits: LimitSet,
  tile_bottom: F32,
  tile_top: F32,
  bottom: F32,
  top: F32,
  unsure: F32,
}

// Returns how much the estimates left out of the count.
pub inline fn Recount.correction(self, sheet: Sheet, platform: Platform, bundle: Bundle) -> Int {
  (xs, i) = (sheet.x_strips[@x_strip], @column / tile_side)
  (ys, j) = (sheet.y_strips[@y_strip], @column % tile_side)
  (redoes_bottom, redoes_top) = (excess(@bottom) <= @unsure, excess(@top) <= @unsure)
  start = window_of(
    if redoes_bottom { @tile_bottom } else { @bottom },
    if redoes_top { @tile_top } else { @top },
  )
  redone = (if redoes_bottom { End.bottom.limits() } else { 0 })
    | (if redoes_top { End.top.limits() } else { 0 })
  stack = sheet.stack
  exact = stack.narrowed(start, @test, platform.legs, @limits & redone, leg => {
    stack.foot(bundle.offset(leg, @lane), xs.spans[i], ys.spans[j])
  })

  weight = bundle.weights[@lane] * gauge.whole_number(xs.weights[i] * ys.weights[j])
  tables = stack.tables(@test)
  weight * (Int(tables.count(exact)) - tables.count(window_of(@bottom, @top)))
}
