// Counts the boxes of a sheet for one bundle of angles, a tile at a time.
//
// Each column's window is estimated in floats, with a lane for each box of angles. The few whose
// estimate is too near a pose to be trusted are worked out again in integers.
import masks
import ./bundle { Along, Bundle }
import ./column { Bound, LimitSet, Test, Window }
import ./estimate { Estimates, Estimator, Plan, tile_size }
import ./gauge { Gauge, Row, greater, lanes, lesser }
import ./platform { Platform, leg_count }
import ./sheet { Passes, Sheet }
import ./tile { Patch, Rises, Strip, Tiles, tile_side }

// If a bundle's bounds are narrower than this share of a step, few poses fall between them, and one
// estimate does for both.
const max_thin_width: F32 = 0.002

// Space that's reused from one bundle to the next.
pub type Sweep {
  rises: Rises = Rises {},
  plan: Plan = Plan(),
  bottoms: Estimates = Estimates(:bottom),
  tops: Estimates = Estimates(:top),
  // These are for each Test. They're exact, as a block has fewer than 2^24 positions.
  sums: [Row; 2] = [[0.0; lanes]; 2],
  doubts: List<Doubt> = [],
}

pub fn Sweep.new() -> Sweep { Sweep {} }

// A column that was counted by an estimate that can't be trusted.
data Doubt {
  tests: Tests,
  x_strip: u32,
  y_strip: u32,
  column: Int,
  lane: Int,
  limits: LimitSet,
  tile_bottom: F32,
  tile_top: F32,
  bottom: F32,
  top: F32,
}

// The tests that one estimate is for, and the bounds that set each end of its window.
table Tests | first: Test | last: Test | at_bottom: Bound | at_top: Bound {
  within    | :within     | :within    | :lower           | :upper
  possible  | :possible   | :possible  | :upper           | :lower
  both      | :within     | :possible  | :both            | :both
}

pub fn Sweep.count(
  edit self,
  sheet: Sheet,
  gauge: Gauge,
  platform: Platform,
  bundle: Bundle,
  tiles: Tiles,
) -> Passes {
  @sums = [[0.0; lanes]; 2]
  @doubts.clear()
  @estimate_tiles(sheet, gauge, bundle, tiles)
  var counts = [0; 2]
  for test, sums in @sums {
    for k in 0..lanes { counts[test] += bundle.weights[k] * whole_number(sums[k]) }
  }

  for doubt in @doubts {
    for test in Int(doubt.tests.first)..=Int(doubt.tests.last) {
      counts[test] += doubt.correction(Test.all[test], sheet, platform, bundle)
    }
  }

  Passes { within: counts[0], possible: counts[1] }
}

inline fn whole_number(x: F32) -> Int { x.to_int() else panic("that's a count") }

// Returns how much the estimate left out of the count.
inline fn Doubt.correction(
  self,
  test: Test,
  sheet: Sheet,
  platform: Platform,
  bundle: Bundle,
) -> Int {
  (xs, i) = (sheet.x_strips[@x_strip], @column / tile_side)
  (ys, j) = (sheet.y_strips[@y_strip], @column % tile_side)
  (stack, whole_tile) = (sheet.stack, window_of(@tile_bottom, @tile_top))
  exact = stack.narrowed(whole_tile, test, platform.legs, @limits, leg => {
    stack.foot(bundle.offset(leg, @lane), xs.spans[i], ys.spans[j])
  })

  weight = bundle.weights[@lane] * whole_number(xs.weights[i] * ys.weights[j])
  weight * (Int(stack.count(test, exact)) - stack.count(test, window_of(@bottom, @top)))
}

// The integer work on doubts has to stay out of here, or the build makes no version for AVX-512.
simd fn Sweep.estimate_tiles(edit self, sheet: Sheet, gauge: Gauge, bundle: Bundle, tiles: Tiles) {
  if sheet.has_single_columns and bundle.width * gauge.levels_per_length < max_thin_width {
    @pass(sheet, gauge, bundle, tiles, :both)
  } else {
    @pass(sheet, gauge, bundle, tiles, :within)
    @pass(sheet, gauge, bundle, tiles, :possible)
  }
}

inline fn Sweep.pass(
  edit self,
  sheet: Sheet,
  gauge: Gauge,
  bundle: Bundle,
  tiles: Tiles,
  tests: Tests,
) {
  hulls = bundle.hulls(tests.at_bottom, tests.at_top)
  blur = gauge.blur + if tests is :both { bundle.width / 2.0 } else { 0.0 }
  for wider in tiles.patches {
    var patch = copy wider
    live = patch.narrow(gauge, sheet.stack, tests.last, hulls, blur, edit @rises)
    if live == 0 { continue }
    @plan.prepare(patch, gauge, blur, @rises)
    estimator = Estimator { sheet, gauge, bundle, patch, plan: @plan }
    estimator.run(:bottom, tests.at_bottom, edit @bottoms)
    estimator.run(:top, tests.at_top, edit @tops)
    if sheet.stack.is_plain {
      @add_up(
        sheet,
        patch,
        live,
        tests,
        (bottom, top) => greater(rounded(top) - rounded(bottom), 0.0),
      )
      continue
    }

    if tests is not :possible {
      @add_up(sheet, patch, live, :within, (bottom, top) => count_in(sheet, :within, bottom, top))
    }

    if tests is not :within {
      @add_up(
        sheet,
        patch,
        live,
        :possible,
        (bottom, top) => count_in(sheet, :possible, bottom, top),
      )
    }
  }
}

// Adding this to a small number rounds it to a whole one, which is then the sum's low bits.
const rounder: F32 = 12_582_912.0

inline fn rounded(level: F32) -> F32 { (level + rounder) - rounder }

inline fn least_excess(bottom: F32, top: F32) -> F32 {
  lesser(bottom - rounded(bottom), top - rounded(top))
}

// A window is empty if its bottom is above the stack or its top is below it, by however much.
inline fn window_of(bottom: F32, top: F32) -> Window {
  Window {
    bottom: u8.wrap((lesser(bottom, F32(column.max_height)) + rounder).bits()) & 63,
    top: u8.wrap((greater(top, 0.0) + rounder).bits()) & 63,
  }
}

inline fn count_in(sheet: Sheet, test: Test, bottom: F32, top: F32) -> F32 {
  F32(i32(sheet.stack.count(test, window_of(bottom, top))))
}

inline fn Sweep.ends(self, patch: Patch, tile: Int, column: Int) -> (Row, Row) {
  var bottom = copy @bottoms.of(tile)[column], top = copy @tops.of(tile)[column]
  for k in 0..lanes {
    (bottom[k], top[k]) = (greater(patch.bottom[tile], bottom[k]), lesser(patch.top[tile], top[k]))
  }

  (bottom, top)
}

inline fn Sweep.add_up(
  edit self,
  sheet: Sheet,
  patch: Patch,
  live: u16,
  tests: Tests,
  count: fn(F32, F32) -> F32,
) {
  var sum = [F32(0); lanes], tiles = live, doubted: u32 = 0
  while tiles != 0 {
    tile = tiles.trailing_zeros()
    (xs, ys) = sheet.strips(patch, tile)
    var excess = [F32(0); lanes]
    for i in 0..tile_side {
      var strip_sum = [F32(0); lanes]
      for j in 0..tile_side {
        (bottom, top) = @ends(patch, tile, tile_side * i + j)
        for k in 0..lanes {
          strip_sum[k] = count(bottom[k], top[k]).mul_add(ys.weights[j], strip_sum[k])
          excess[k] = lesser(excess[k], least_excess(bottom[k], top[k]))
        }
      }

      for k in 0..lanes { sum[k] = strip_sum[k].mul_add(xs.weights[i], sum[k]) }
    }

    doubtful = 2.0 * @plan.tolerances[tile] - 0.5
    doubted |= u32(masks.bitmask_x16(k => excess[k] <= doubtful) != 0) << tile
    tiles &= tiles - 1
  }

  if tests is not :possible {
    for k in 0..lanes { @sums[0][k] += sum[k] }
  }

  if tests is not :within {
    for k in 0..lanes { @sums[1][k] += sum[k] }
  }

  while doubted != 0 {
    tile = doubted.trailing_zeros()
    @add_doubts(patch, tile, tests, 2.0 * @plan.tolerances[tile] - 0.5)
    doubted &= doubted - 1
  }
}

simd fn Sweep.add_doubts(edit self, patch: Patch, at: Int, tests: Tests, doubtful: F32) {
  var found = [u16(0); tile_size], columns: u32 = 0
  for column in 0..tile_size {
    (bottom, top) = @ends(patch, at, column)
    found[column] = masks.bitmask_x16(k => least_excess(bottom[k], top[k]) <= doubtful)
    columns |= u32(found[column] != 0) << column
  }

  while columns != 0 {
    column = columns.trailing_zeros()
    lane = found[column].trailing_zeros()
    (bottom, top) = @ends(patch, at, column)
    @doubts.push(Doubt {
      tests,
      x_strip: patch.x_strip[at],
      y_strip: patch.y_strip[at],
      column,
      lane,
      limits: patch.limits[at],
      tile_bottom: patch.bottom[at],
      tile_top: patch.top[at],
      bottom: bottom[lane],
      top: top[lane],
    })

    found[column] &= found[column] - 1
    if found[column] == 0 { columns &= columns - 1 }
  }
}
