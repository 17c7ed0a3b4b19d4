// Counts the boxes of a sheet for one bundle of angles, a tile at a time.
//
// Each column's window is estimated in floats, with a lane for each box of angles. The few whose
// estimate is too near a pose to be trusted are worked out again in integers.
import masks
import ./bundle { Along, Bundle }
import ./column { Bound, LimitSet, Test, Window }
import ./gauge { Gauge, Row, greater, lanes, lesser }
import ./platform { Platform, leg_count }
import ./sheet { Passes, Sheet }
import ./tile { Patch, Rises, Strip, Tiles, tile_side }

const tile_size = tile_side * tile_side

// An estimate for each column of a tile. It's a level plus the tile's tolerance, less a half. So it
// rounds to an end of the column's window, unless it's within twice the tolerance of the next down.
type Levels = [Row; tile_size]

// If a bundle's bounds are narrower than this share of a step, few poses fall between them, and one
// estimate does for both.
const max_thin_width: F32 = 0.002

// Space that's reused from one bundle to the next.
pub type Sweep {
  rises: Rises = Rises {},
  bottoms: Levels = [[0.0; lanes]; tile_size],
  tops: Levels = [[0.0; lanes]; tile_size],
  // These are for each Test. They're exact, as a block has fewer than 2^24 positions.
  sums: [Row; 2] = [[0.0; lanes]; 2],
  doubts: List<Doubt> = [],
}

pub fn Sweep.new() -> Sweep { Sweep {} }

// A column that was counted by an estimate that can't be trusted.
data Doubt {
  tests: Tests,
  x_strip: u32,
  y_strip: u32,
  column: Int,
  lane: Int,
  limits: LimitSet,
  tile_bottom: F32,
  tile_top: F32,
  bottom: F32,
  top: F32,
}

// The tests that one estimate is for, and the bounds that set each end of its window.
table Tests | first: Test | last: Test | at_bottom: Bound | at_top: Bound {
  within    | :within     | :within    | :lower           | :upper
  possible  | :possible   | :possible  | :upper           | :lower
  both      | :within     | :possible  | :both            | :both
}

pub fn Sweep.count(
  edit self,
  sheet: Sheet,
  gauge: Gauge,
  platform: Platform,
  bundle: Bundle,
  tiles: Tiles,
) -> Passes {
  @sums = [[0.0; lanes]; 2]
  @doubts.clear()
  @estimate_tiles(sheet, gauge, bundle, tiles)
  var counts = [0; 2]
  for test, sums in @sums {
    for k in 0..lanes { counts[test] += bundle.weights[k] * whole_number(sums[k]) }
  }

  for doubt in @doubts {
    for test in Int(doubt.tests.first)..=Int(doubt.tests.last) {
      counts[test] += doubt.correction(Test.all[test], sheet, platform, bundle)
    }
  }

  Passes { within: counts[0], possible: counts[1] }
}

inline fn whole_number(x: F32) -> Int { x.to_int() else panic("that's a count") }

// Returns how much the estimate left out of the count.
inline fn Doubt.correction(
  self,
  test: Test,
  sheet: Sheet,
  platform: Platform,
  bundle: Bundle,
) -> Int {
  (xs, i) = (sheet.x_strips[@x_strip], @column / tile_side)
  (ys, j) = (sheet.y_strips[@y_strip], @column % tile_side)
  (stack, whole_tile) = (sheet.stack, window_of(@tile_bottom, @tile_top))
  exact = stack.narrowed(whole_tile, test, platform.legs, @limits, leg => {
    stack.foot(bundle.offset(leg, @lane), xs.spans[i], ys.spans[j])
  })

  weight = bundle.weights[@lane] * whole_number(xs.weights[i] * ys.weights[j])
  weight * (Int(stack.count(test, exact)) - stack.count(test, window_of(@bottom, @top)))
}

// The integer work on doubts has to stay out of here, or the build makes no version for AVX-512.
simd fn Sweep.estimate_tiles(edit self, sheet: Sheet, gauge: Gauge, bundle: Bundle, tiles: Tiles) {
  if sheet.has_single_columns and bundle.width * gauge.levels_per_length < max_thin_width {
    @pass(sheet, gauge, bundle, tiles, :both)
  } else {
    @pass(sheet, gauge, bundle, tiles, :within)
    @pass(sheet, gauge, bundle, tiles, :possible)
  }
}

inline fn Sweep.pass(
  edit self,
  sheet: Sheet,
  gauge: Gauge,
  bundle: Bundle,
  tiles: Tiles,
  tests: Tests,
) {
  hulls = bundle.hulls(tests.at_bottom, tests.at_top)
  blur = gauge.blur + if tests is :both { bundle.width / 2.0 } else { 0.0 }
  for wider in tiles.patches {
    var patch = copy wider
    var live = patch.narrow(gauge, sheet.stack, tests.last, hulls, blur, edit @rises)
    if live == 0 { continue }
    tolerances = tolerances(patch, gauge, blur, @rises)
    while live != 0 {
      lane = live.trailing_zeros()
      (xs, ys) = (sheet.x_strips[patch.x_strip[lane]], sheet.y_strips[patch.y_strip[lane]])
      tile = Tile { sheet, gauge, bundle, patch, lane, xs, ys, tolerance: tolerances[lane] }
      tile.estimate_end(false, tests.at_bottom, edit @bottoms)
      tile.estimate_end(true, tests.at_top, edit @tops)
      if sheet.stack.is_plain {
        @add_up(tile, tests, (bottom, top) => greater(rounded(top) - rounded(bottom), 0.0))
      } else {
        if tests is not :possible {
          @add_up(tile, :within, (bottom, top) => tile.count(:within, bottom, top))
        }

        if tests is not :within {
          @add_up(tile, :possible, (bottom, top) => tile.count(:possible, bottom, top))
        }
      }

      live &= live - 1
    }
  }
}

// Returns how far off a level may be in each tile.
inline fn tolerances(patch: Patch, gauge: Gauge, blur: F32, rises: Rises) -> Row {
  var error = [F32(0); lanes], remaining = patch.all_limits()
  while remaining != 0 {
    limit = remaining.trailing_zeros()
    for k in 0..lanes {
      // Two roots differ by the difference of their squares, over their sum.
      low = rises.low[limit][k]
      own = rises.noise[limit][k] / (low + greater(low, gauge.least_rise))
      error[k] = if (patch.limits[k] >> limit) & 1 == 1 { greater(error[k], own) } else { error[k] }
    }

    remaining &= remaining - 1
  }

  for k in 0..lanes {
    error[k] = (error[k] + blur).mul_add(gauge.levels_per_length, gauge.slop)
  }

  error
}

// One tile of a patch, and all that's needed to count it.
data Tile {
  sheet: read Sheet,
  gauge: read Gauge,
  bundle: read Bundle,
  patch: read Patch,
  lane: Int,
  xs: read Strip,
  ys: read Strip,
  tolerance: F32,
}

inline fn Tile.estimate_end(self, is_top: Bool, bound: Bound, edit out: Levels) {
  (limits, scale) = (@patch.limits[@lane], @gauge.levels_per_length)
  start = if is_top { @patch.top[@lane] } else { @patch.bottom[@lane] }
  var levels = [[start; lanes]; tile_size]
  var legs = if is_top { limits & ((1 << leg_count) - 1) } else { limits >> leg_count }
  while legs != 0 {
    leg = legs.trailing_zeros()
    square = @gauge.squares[if is_top { leg } else { leg_count + leg }]
    offset = @bundle.offsets[leg]
    var dy = [[F32(0); lanes]; tile_side], base = [F32(0); lanes]
    for j in 0..tile_side {
      for k in 0..lanes { dy[j][k] = distance(offset[1], k, @ys, j, bound) }
    }

    for k in 0..lanes { base[k] = foot(offset[2], k, bound) }
    for i in 0..tile_side {
      var room = [F32(0); lanes]
      for k in 0..lanes {
        dx = distance(offset[0], k, @xs, i, bound)
        room[k] = (-dx).mul_add(dx, square)
      }

      for j in 0..tile_side {
        for k in 0..lanes {
          rise = greater((-dy[j][k]).mul_add(dy[j][k], room[k]), 0.0).sqrt()
          (level, so_far) =
            ((rise - base[k]).mul_add(scale, 0.5 + @tolerance), levels[tile_side * i + j][k])
          levels[tile_side * i + j][k] = if is_top {
            lesser(so_far, level)
          } else {
            greater(so_far, level)
          }
        }
      }
    }

    legs &= legs - 1
  }

  out = levels
}

// Returns a bound on how far apart a leg's mounts are along x or y. It may have either sign.
inline fn distance(offset: Along, k: Int, strip: Strip, i: Int, bound: Bound) -> F32 {
  match bound {
    :lower => greater(greater(offset.low[k] + strip.low[i], -offset.high[k] - strip.high[i]), 0.0)
    :upper => greater(offset.high[k] + strip.high[i], -offset.low[k] - strip.low[i])
    :both => (offset.low[k] + offset.high[k]) * 0.5 + strip.low[i]
  }
}

inline fn foot(offset: Along, k: Int, bound: Bound) -> F32 {
  match bound {
    :lower => offset.low[k]
    :upper => offset.high[k]
    :both => (offset.low[k] + offset.high[k]) * 0.5
  }
}

// Adding this to a small number rounds it to a whole one, which is then the sum's low bits.
const rounder: F32 = 12_582_912.0

inline fn rounded(level: F32) -> F32 { (level + rounder) - rounder }

inline fn least_excess(bottom: F32, top: F32) -> F32 {
  lesser(bottom - rounded(bottom), top - rounded(top))
}

// A window is empty if its bottom is above the stack or its top is below it, by however much.
inline fn window_of(bottom: F32, top: F32) -> Window {
  Window {
    bottom: u8.wrap((lesser(bottom, F32(column.max_height)) + rounder).bits()) & 63,
    top: u8.wrap((greater(top, 0.0) + rounder).bits()) & 63,
  }
}

inline fn Tile.count(self, test: Test, bottom: F32, top: F32) -> F32 {
  F32(i32(@sheet.stack.count(test, window_of(bottom, top))))
}

inline fn Sweep.add_up(edit self, tile: Tile, tests: Tests, count: fn(F32, F32) -> F32) {
  var sum = [F32(0); lanes], excess = [F32(0); lanes]
  for i in 0..tile_side {
    var strip_sum = [F32(0); lanes]
    for j in 0..tile_side {
      (bottom, top) = (@bottoms[tile_side * i + j], @tops[tile_side * i + j])
      for k in 0..lanes {
        strip_sum[k] = count(bottom[k], top[k]).mul_add(tile.ys.weights[j], strip_sum[k])
        excess[k] = lesser(excess[k], least_excess(bottom[k], top[k]))
      }
    }

    for k in 0..lanes { sum[k] = strip_sum[k].mul_add(tile.xs.weights[i], sum[k]) }
  }

  if tests is not :possible {
    for k in 0..lanes { @sums[0][k] += sum[k] }
  }

  if tests is not :within {
    for k in 0..lanes { @sums[1][k] += sum[k] }
  }

  doubtful = 2.0 * tile.tolerance - 0.5
  if masks.bitmask_x16(k => excess[k] <= doubtful) != 0 {
    @add_doubts(tile.patch, tile.lane, tests, doubtful)
  }
}

simd fn Sweep.add_doubts(edit self, patch: Patch, at: Int, tests: Tests, doubtful: F32) {
  var found = [u16(0); tile_size], columns: u32 = 0
  for column in 0..tile_size {
    (bottom, top) = (@bottoms[column], @tops[column])
    found[column] = masks.bitmask_x16(k => least_excess(bottom[k], top[k]) <= doubtful)
    columns |= u32(found[column] != 0) << column
  }

  while columns != 0 {
    column = columns.trailing_zeros()
    lane = found[column].trailing_zeros()
    @doubts.push(Doubt {
      tests,
      x_strip: patch.x_strip[at],
      y_strip: patch.y_strip[at],
      column,
      lane,
      limits: patch.limits[at],
      tile_bottom: patch.bottom[at],
      tile_top: patch.top[at],
      bottom: @bottoms[column][lane],
      top: @tops[column][lane],
    })

    found[column] &= found[column] - 1
    if found[column] == 0 { columns &= columns - 1 }
  }
}
