// Groups a layer's columns into square tiles, and finds which tiles and limits matter over a range
// of angles. Most tiles are wholly impossible, and most of the rest are cut by only a few limits.
import masks
import ../geometry/grid { Range, Side }
import ../geometry/interval { Interval }
import ../geometry/platform { limit_count }
import ./column { Stack, Test, Unit }
import ./gauge { Gauge, Row, greater, lanes, lesser }
import ./hull { Hull }
import ./limit_set { End, LimitSet, all_limits }
import ./rise { Rise }

pub const tile_side = 4

// The sides of a tile's columns along x or y. A short strip repeats its last, with no weight.
pub data Strip {
  spans: [Interval; tile_side],
  low: [F32; tile_side],
  high: [F32; tile_side],
  weights: [F32; tile_side],
}

pub fn strips_of(range: Range, sides: [Side], unit: Unit) -> List<Strip> {
  sides.chunks(tile_side).map(some_sides => {
    var strip = Strip {
      spans: [Interval.exactly(0); tile_side],
      low: [0.0; tile_side],
      high: [0.0; tile_side],
      weights: [0.0; tile_side],
    }

    for i in 0..tile_side {
      span = range.span(some_sides[min(i, some_sides.size - 1)])
      strip.spans[i] = span
      (strip.low[i], strip.high[i]) = (gauge.length(i32(span.low)), gauge.length(i32(span.high)))
      if i < some_sides.size { strip.weights[i] = F32(unit.weight(some_sides[i])) }
    }

    strip
  })
}

// A tile for each lane. Narrowing a tile's window by its limits gives any of its columns the same
// window as narrowing the whole stack by all of them. A lane that's not in use has an empty one.
pub data Patch {
  x_strip: [u32; lanes] = [0; lanes],
  y_strip: [u32; lanes] = [0; lanes],
  x_low: Row = [0.0; lanes],
  x_high: Row = [0.0; lanes],
  y_low: Row = [0.0; lanes],
  y_high: Row = [0.0; lanes],
  bottom: Row = [0.0; lanes],
  top: Row = [0.0; lanes],
  limits: [LimitSet; lanes] = [0; lanes],
}

pub inline fn Patch.all_limits(self) -> LimitSet {
  var limits: LimitSet = 0
  for k in 0..lanes { limits |= @limits[k] }
  limits
}

// Tiles are listed in bands this many wide, so that a patch's 16 lanes hold a square of them. It
// comes from `lanes`, and only happens to equal `tile_side`. Any width would give the same counts.
const patch_side = lanes.isqrt()

// Tiles that are near each other share a patch, as they tend to share their limits.
pub type Tiles { pub readonly patches: List<Patch> = [], count: Size = 0 }

pub fn Tiles.new(x_strips: [Strip], y_strips: [Strip], stack: Stack) -> Tiles {
  var tiles = Tiles {}
  for band in 0..y_strips.size by patch_side {
    for x, x_strip in x_strips {
      for y in band..min(band + patch_side, y_strips.size) {
        (index, lane) = tiles.add_lane()
        edit patch = tiles.patches[index]
        (patch.x_strip[lane], patch.y_strip[lane]) = (u32(x), u32(y))
        (patch.x_low[lane], patch.x_high[lane]) = (x_strip.low[0], x_strip.high[tile_side - 1])
        patch.y_low[lane] = y_strips[y].low[0]
        patch.y_high[lane] = y_strips[y].high[tile_side - 1]
        (patch.top[lane], patch.limits[lane]) = (F32(stack.height), all_limits)
      }
    }
  }

  tiles
}

inline fn Tiles.add_lane(edit self) -> (Int, Int) {
  (index, lane) = (@count / lanes, @count % lanes)
  if lane == 0 { @patches.push(Patch {}) }
  @count += 1
  (index, lane)
}

// Returns a bit for each leg that has a limit in some tile.
pub simd fn Tiles.legs(self) -> u32 {
  var limits: LimitSet = 0
  for patch in @patches { limits |= patch.all_limits() }
  End.top.legs_in(limits) | End.bottom.legs_in(limits)
}

// Returns the tiles that may have a possible box, at the angles that the hulls hold.
pub simd fn Tiles.narrowed(self, gauge: Gauge, stack: Stack, hulls: [Hull; limit_count]) -> Tiles {
  var kept = Tiles {}, rises = Rises {}
  kept.patches.reserve(@patches.size)
  for wider in @patches {
    var patch = copy wider
    var live = patch.narrow(gauge, stack, :possible, hulls, gauge.blur, edit rises)
    while live != 0 {
      k = live.trailing_zeros()
      (index, lane) = kept.add_lane()
      edit to = kept.patches[index]
      (to.x_strip[lane], to.y_strip[lane]) = (patch.x_strip[k], patch.y_strip[k])
      (to.x_low[lane], to.x_high[lane]) = (patch.x_low[k], patch.x_high[k])
      (to.y_low[lane], to.y_high[lane]) = (patch.y_low[k], patch.y_high[k])
      (to.bottom[lane], to.top[lane]) = (patch.bottom[k], patch.top[k])
      to.limits[lane] = patch.limits[k]
      live &= live - 1
    }
  }

  kept
}

// A Rise for each limit and tile.
pub data Rises {
  low: [Row; limit_count] = [[0.0; lanes]; limit_count],
  high: [Row; limit_count] = [[0.0; lanes]; limit_count],
  noise: [Row; limit_count] = [[0.0; lanes]; limit_count],
}

pub inline fn Rises.of(self, slot: Int, tile: Int) -> Rise {
  Rise { low: @low[slot][tile], high: @high[slot][tile], noise: @noise[slot][tile] }
}

// Narrows each tile's window and drops the limits that no longer cut it. Returns a bit for each
// tile where a box may pass the test. A leg's offset may be off by `blur` along each axis.
pub inline fn Patch.narrow(
  edit self,
  gauge: Gauge,
  stack: Stack,
  test: Test,
  hulls: [Hull; limit_count],
  blur: F32,
  edit rises: Rises,
) -> u16 {
  (limits, scale) = (@all_limits(), gauge.levels_per_length)
  slop = rise.tolerance(0.0, blur, scale)
  (under, over) = (1.0 - slop, 1.0 + slop)

  // First each limit narrows the windows as far as it's certain to.
  var bottom = copy @bottom, top = copy @top, remaining = limits
  while remaining != 0 {
    slot = remaining.trailing_zeros()
    hull = hulls[slot]
    @bound_rises(hull, gauge.squares[slot], blur, slot, edit rises)
    if limit_set.end_of(slot) is :top {
      for k in 0..lanes {
        top[k] = lesser(top[k], rise.level(rises.high[slot][k], hull.lowest_foot, scale, over))
      }
    } else {
      for k in 0..lanes {
        bottom[k] =
          greater(bottom[k], rise.level(rises.low[slot][k], hull.highest_foot, scale, under))
      }
    }

    remaining &= remaining - 1
  }

  for k in 0..lanes { (bottom[k], top[k]) = (bottom[k].floor(), top[k].floor()) }

  // Then it's kept just where it might narrow them further.
  var kept = [LimitSet(0); lanes]
  remaining = limits
  while remaining != 0 {
    slot = remaining.trailing_zeros()
    (hull, bit) = (hulls[slot], LimitSet(1) << slot)
    if limit_set.end_of(slot) is :top {
      for k in 0..lanes {
        lowest = rise.level(rises.low[slot][k], hull.highest_foot, scale, under)
        kept[k] |= if lowest < top[k] { bit } else { 0 }
      }
    } else {
      for k in 0..lanes {
        highest = rise.level(rises.high[slot][k], hull.lowest_foot, scale, over)
        kept[k] |= if highest >= bottom[k] + 1.0 { bit } else { 0 }
      }
    }

    remaining &= remaining - 1
  }

  (least_gap, height) = (F32(stack.least_gap(test)), F32(stack.height))
  var is_live = [u32(0); lanes]
  for k in 0..lanes {
    has_room = (top[k] - bottom[k] >= least_gap) & (top[k] > 0.0) & (bottom[k] < height)
    is_live[k] = if has_room { 1 } else { 0 }
    @limits[k] = if has_room { @limits[k] & kept[k] } else { 0 }
  }

  (@bottom, @top) = (bottom, top)
  masks.bitmask_x16(k => is_live[k] != 0)
}

inline fn Patch.bound_rises(
  self,
  hull: Hull,
  square: F32,
  blur: F32,
  slot: Int,
  edit rises: Rises,
) {
  var low = [F32(0); lanes], high = [F32(0); lanes], noise = [F32(0); lanes]
  for k in 0..lanes {
    (x, y) = (hull.x.distances(@x_low[k], @x_high[k]), hull.y.distances(@y_low[k], @y_high[k]))
    found = Rise.over(square, x, y, blur)
    (low[k], high[k], noise[k]) = (found.low, found.high, found.noise)
  }

  (rises.low[slot], rises.high[slot], rises.noise[slot]) = (low, high, noise)
}
