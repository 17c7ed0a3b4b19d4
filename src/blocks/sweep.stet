// Counts the boxes of a sheet for one bundle of angles, a tile at a time.
//
// Each column's window is estimated in floats, with a lane for each box of angles. The few whose
// estimate is too near a pose to be trusted are worked out again in integers.
import masks
import ../geometry/platform { Platform }
import ./bundle { Bundle }
import ./column { Bound, Test }
import ./estimate { Estimates, Estimator, Plan, tile_size }
import ./gauge { Gauge, Row, greater, lanes, lesser, whole_number }
import ./recount { Recount, excess, rounded }
import ./sheet { Passes, Sheet }
import ./tile { Patch, Rises, Tiles, tile_side }

// If a bundle's bounds are narrower than this share of a step, few poses fall between them, and one
// estimate does for both.
const max_thin_width: F32 = 0.002

// Space that's reused from one bundle to the next.
pub type Sweep {
  rises: Rises = Rises {},
  plan: Plan = Plan(),
  bottoms: Estimates = Estimates(:bottom),
  tops: Estimates = Estimates(:top),
  // These are for each Test. They're exact, as a block has fewer than 2^24 positions.
  sums: [Row; 2] = [[0.0; lanes]; 2],
  recounts: List<Recount> = [],
}

pub fn Sweep.new() -> Sweep { Sweep {} }

// The tests that one estimate is for, and the bounds that set each end of its window.
table Tests | first: Test | last: Test | at_bottom: Bound | at_top: Bound {
  within    | :within     | :within    | :lower           | :upper
  possible  | :possible   | :possible  | :upper           | :lower
  both      | :within     | :possible  | :both            | :both
}

pub fn Sweep.count(
  edit self,
  sheet: Sheet,
  gauge: Gauge,
  platform: Platform,
  bundle: Bundle,
  tiles: Tiles,
) -> Passes {
  @sums = [[0.0; lanes]; 2]
  @recounts.clear()
  @estimate_tiles(sheet, gauge, bundle, tiles)
  var counts = [0; 2]
  for test, sums in @sums {
    for k in 0..lanes { counts[test] += bundle.weights[k] * whole_number(sums[k]) }
  }

  for found in @recounts {
    counts[Int(found.test)] += found.correction(sheet, platform, bundle)
  }

  Passes { within: counts[0], possible: counts[1] }
}

// The integer work on recounts has to stay out of here, or the build makes no version for AVX-512.
simd fn Sweep.estimate_tiles(edit self, sheet: Sheet, gauge: Gauge, bundle: Bundle, tiles: Tiles) {
  if sheet.has_single_columns and bundle.width * gauge.levels_per_length < max_thin_width {
    @pass(sheet, gauge, bundle, tiles, :both)
  } else {
    @pass(sheet, gauge, bundle, tiles, :within)
    @pass(sheet, gauge, bundle, tiles, :possible)
  }
}

inline fn Sweep.pass(
  edit self,
  sheet: Sheet,
  gauge: Gauge,
  bundle: Bundle,
  tiles: Tiles,
  tests: Tests,
) {
  hulls = bundle.hulls(tests.at_bottom, tests.at_top)
  blur = bundle.blur(gauge, tests.at_top)
  for wider in tiles.patches {
    var patch = copy wider
    live = patch.narrow(gauge, sheet.stack, tests.last, hulls, blur, edit @rises)
    if live == 0 { continue }
    @plan.prepare(patch, gauge, blur, @rises)
    estimator = Estimator { sheet, gauge, bundle, patch, plan: @plan }
    estimator.run(:bottom, tests.at_bottom, edit @bottoms)
    estimator.run(:top, tests.at_top, edit @tops)
    if sheet.stack.is_plain {
      @add_up_plainly(sheet, patch, live, tests)
    } else {
      if tests is not :possible { @add_up_by_tables(sheet, patch, live, :within) }
      if tests is not :within { @add_up_by_tables(sheet, patch, live, :possible) }
    }
  }
}

simd fn Sweep.add_up_plainly(edit self, sheet: Sheet, patch: Patch, live: u16, tests: Tests) {
  @add_up(sheet, patch, live, tests, (bottom, top) => greater(rounded(top) - rounded(bottom), 0.0))
}

simd fn Sweep.add_up_by_tables(edit self, sheet: Sheet, patch: Patch, live: u16, tests: Tests) {
  tables = sheet.stack.tables(tests.first)
  @add_up(
    sheet,
    patch,
    live,
    tests,
    (bottom, top) => F32(i32(tables.count(recount.window_of(bottom, top)))),
  )
}

// Returns the estimates for the bottom and the top of a column's window.
inline fn Sweep.ends(self, patch: Patch, tile: Int, column: Int) -> (Row, Row) {
  var bottom = copy @bottoms.of(tile)[column], top = copy @tops.of(tile)[column]
  for k in 0..lanes {
    (bottom[k], top[k]) = (greater(patch.bottom[tile], bottom[k]), lesser(patch.top[tile], top[k]))
  }

  (bottom, top)
}

inline fn Sweep.add_up(
  edit self,
  sheet: Sheet,
  patch: Patch,
  live: u16,
  tests: Tests,
  count: fn(F32, F32) -> F32,
) {
  var sum = [F32(0); lanes], tiles = live, unsure_tiles: u32 = 0
  while tiles != 0 {
    tile = tiles.trailing_zeros()
    (xs, ys) = sheet.strips(patch, tile)
    var least = [F32(0); lanes]
    for i in 0..tile_side {
      var strip_sum = [F32(0); lanes]
      for j in 0..tile_side {
        (bottom, top) = @ends(patch, tile, tile_side * i + j)
        for k in 0..lanes {
          strip_sum[k] = count(bottom[k], top[k]).mul_add(ys.weights[j], strip_sum[k])
          least[k] = lesser(least[k], lesser(excess(bottom[k]), excess(top[k])))
        }
      }

      for k in 0..lanes { sum[k] = strip_sum[k].mul_add(xs.weights[i], sum[k]) }
    }

    unsure = recount.unsure_excess(@plan.tolerances[tile])
    unsure_tiles |= u32(masks.bitmask_x16(k => least[k] <= unsure) != 0) << tile
    tiles &= tiles - 1
  }

  if tests is not :possible {
    for k in 0..lanes { @sums[0][k] += sum[k] }
  }

  if tests is not :within {
    for k in 0..lanes { @sums[1][k] += sum[k] }
  }

  while unsure_tiles != 0 {
    tile = unsure_tiles.trailing_zeros()
    @add_recounts(sheet, patch, tile, tests)
    unsure_tiles &= unsure_tiles - 1
  }
}

simd fn Sweep.add_recounts(edit self, sheet: Sheet, patch: Patch, tile: Int, tests: Tests) {
  unsure = recount.unsure_excess(@plan.tolerances[tile])

  // If the estimates are any closer than this, no box passes however they're rounded.
  least_gap = F32(sheet.stack.least_gap(tests.last)) - 2.0 - unsure
  var found = [u16(0); tile_size], columns: u32 = 0
  for column in 0..tile_size {
    (bottom, top) = @ends(patch, tile, column)
    found[column] = masks.bitmask_x16(k => {
      (lesser(excess(bottom[k]), excess(top[k])) <= unsure) & (top[k] - bottom[k] >= least_gap)
    })

    columns |= u32(found[column] != 0) << column
  }

  while columns != 0 {
    column = columns.trailing_zeros()
    lane = found[column].trailing_zeros()
    (bottom, top) = @ends(patch, tile, column)
    for test in Int(tests.first)..=Int(tests.last) {
      @recounts.push(Recount {
        test: Test.all[test],
        x_strip: patch.x_strip[tile],
        y_strip: patch.y_strip[tile],
        column: u8(column),
        lane: u8(lane),
        limits: patch.limits[tile],
        tile_bottom: patch.bottom[tile],
        tile_top: patch.top[tile],
        bottom: bottom[lane],
        top: top[lane],
        unsure,
      })
    }

    found[column] &= found[column] - 1
    if found[column] == 0 { columns &= columns - 1 }
  }
}
