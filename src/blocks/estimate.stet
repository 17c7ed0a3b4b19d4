// Estimates the window of every column in a patch of tiles, with a lane for each box of angles.
import masks
import ../geometry/platform { limit_count }
import ./bundle { Along, Bundle }
import ./column { Bound }
import ./gauge { Gauge, Row, greater, lanes, lesser }
import ./limit_set { End, LimitSet }
import ./rise { less_square }
import ./root { Polynomial, term_count }
import ./sheet { Sheet }
import ./tile { Patch, Rises, tile_side }

pub const tile_size = tile_side * tile_side

// An estimate for each column of a tile. It's a level plus the tile's tolerance, less a half. So it
// rounds to an end of the column's window, unless it's within twice the tolerance of the next down.
pub type Levels = [Row; tile_size]

// One end's Levels for each tile of a patch. Filling them in afresh would take as long as a cut, so
// a tile that hasn't been cut yet shares an extra one, which is infinitely far away.
pub type Estimates { levels: [Levels; lanes + 1], places: [u8; lanes] = [lanes; lanes] }

pub fn Estimates.new(end: End) -> Estimates {
  far = if end is :top { F32.infinity() } else { -F32.infinity() }
  Estimates { levels: [[[far; lanes]; tile_size]; lanes + 1] }
}

// These leave out the tile's own window.
pub inline fn Estimates.of(self, tile: Int) -> read Levels { @levels[@places[tile]] }

// Tightens a tile's levels by `level`, which is called with a column's x and y, and a lane.
inline fn Estimates.cut(edit self, tile: Int, end: End, level: fn(Int, Int, Int) -> F32) {
  place = replace(edit @places[tile], u8(tile))
  for i in 0..tile_side {
    for j in 0..tile_side {
      var row = copy @levels[place][tile_side * i + j]
      for k in 0..lanes { row[k] = tighter(end, level(i, j, k), row[k]) }
      @levels[tile][tile_side * i + j] = row
    }
  }
}

inline fn tighter(end: End, a: F32, b: F32) -> F32 {
  if end is :top { lesser(a, b) } else { greater(a, b) }
}

// A cut is one limit in one tile, and has the number leg * lanes + tile. Working through a set of
// them in one loop avoids a branch for each tile, which the processor couldn't predict.
data Cuts { low: u64 = 0, high: u64 = 0 }

// A leg takes a bit for each tile of a patch, so `low` has room for this many. `high` has the rest.
const legs_per_word = 64 / lanes

inline fn Cuts.add(edit self, leg: Int, tiles: u16) {
  bits = u64(tiles) << (lanes * (leg % legs_per_word))
  @low |= if leg < legs_per_word { bits } else { 0 }
  @high |= if leg < legs_per_word { 0 } else { bits }
}

inline fn Cuts.is_empty(self) -> Bool { @low | @high == 0 }

// Removes and returns the first cut.
inline fn Cuts.pop(edit self) -> Int {
  cut = @low.trailing_zeros() + Int(@low == 0) * @high.trailing_zeros()
  (@low, @high) = (@low & (@low -% 1), @high & (@high -% u64(@low == 0)))
  cut
}

// The cuts at one end, by how they're estimated. That depends on how much the leg's rise varies.
data Methods { cubic: Cuts = Cuts {}, sextic: Cuts = Cuts {}, roots: Cuts = Cuts {} }

// How to estimate a patch's cuts.
pub type Plan {
  methods: [Methods; 2] = [Methods {}; 2],
  // How far off any level in each tile may be.
  pub readonly tolerances: Row = [0.0; lanes],
  // A cut's polynomial is in how much less dx^2 + dy^2 is than its middle.
  middles: [Row; limit_count] = [[0.0; lanes]; limit_count],
  terms: [[Row; term_count]; limit_count] = [[[0.0; lanes]; term_count]; limit_count],
}

pub fn Plan.new() -> Plan { Plan {} }

pub inline fn Plan.prepare(edit self, patch: Patch, gauge: Gauge, blur: F32, rises: Rises) {
  var error = [F32(0); lanes]
  limits = patch.all_limits()
  @prepare_end(:top, limits, patch, gauge, rises, edit error)
  @prepare_end(:bottom, limits, patch, gauge, rises, edit error)
  for k in 0..lanes {
    @tolerances[k] = rise.tolerance(error[k], blur, gauge.levels_per_length)
  }
}

inline fn Plan.prepare_end(
  edit self,
  end: End,
  limits: LimitSet,
  patch: Patch,
  gauge: Gauge,
  rises: Rises,
  edit error: Row,
) {
  var methods = Methods {}, legs = end.legs_in(limits)
  while legs != 0 {
    leg = legs.trailing_zeros()
    slot = end.slot(leg)
    bit = LimitSet(1) << slot
    var terms = [[F32(0); lanes]; term_count]
    for k in 0..lanes {
      bounds = rises.of(slot, k)
      known = bounds.middle()
      @middles[slot][k] = less_square(gauge.squares[slot], known)
      near = root.terms_near(known, gauge.levels_per_length, bounds.suits(:cubic))
      (terms[0][k], terms[1][k], terms[2][k], terms[3][k]) = (near[0], near[1], near[2], near[3])
      (terms[4][k], terms[5][k], terms[6][k]) = (near[4], near[5], near[6])
      own = bounds.error(gauge.least_rise)
      error[k] = if patch.limits[k] & bit != 0 { greater(error[k], own) } else { error[k] }
    }

    for t in 0..term_count { @terms[slot][t] = terms[t] }
    tiles = masks.bitmask_x16(k => patch.limits[k] & bit != 0)
    cubic = tiles & masks.bitmask_x16(k => rises.of(slot, k).suits(:cubic))
    either = tiles & masks.bitmask_x16(k => rises.of(slot, k).suits(:sextic))
    methods.cubic.add(leg, cubic)
    methods.sextic.add(leg, either ^ cubic)
    methods.roots.add(leg, tiles ^ either)
    legs &= legs - 1
  }

  @methods[Int(end)] = methods
}

// Works on one end of the windows in a patch, which is set by one bound on the legs' lengths.
pub data Estimator {
  sheet: read Sheet,
  gauge: read Gauge,
  bundle: read Bundle,
  patch: read Patch,
  plan: read Plan,
}

pub inline fn Estimator.run(self, end: End, bound: Bound, edit found: Estimates) {
  found.places = [lanes; lanes]
  var cuts = @plan.methods[Int(end)].cubic
  while not cuts.is_empty() {
    @cut_by_polynomial(cuts.pop(), :cubic, end, bound, edit found)
  }

  cuts = @plan.methods[Int(end)].sextic
  while not cuts.is_empty() {
    @cut_by_polynomial(cuts.pop(), :sextic, end, bound, edit found)
  }

  cuts = @plan.methods[Int(end)].roots
  while not cuts.is_empty() { @cut_by_roots(cuts.pop(), end, bound, edit found) }
}

inline fn Estimator.cut_by_polynomial(
  self,
  cut: Int,
  polynomial: Polynomial,
  end: End,
  bound: Bound,
  edit found: Estimates,
) {
  (leg, tile) = (cut / lanes, cut % lanes)
  (xs, ys) = @sheet.strips(@patch, tile)
  (offset, slot) = (@bundle.offsets[leg], end.slot(leg))
  (scale, bias) = (@gauge.levels_per_length, 0.5 + @plan.tolerances[tile])
  var terms = [F32(0); term_count], start = [F32(0); lanes]
  for t in 0..term_count { terms[t] = @plan.terms[slot][t][tile] }
  for k in 0..lanes {
    start[k] = polynomial.start(terms[0], foot(offset[2], k, bound), scale, bias)
  }

  var room = [[F32(0); lanes]; tile_side], dy = [[F32(0); lanes]; tile_side]
  for i in 0..tile_side {
    for k in 0..lanes {
      dx = distance(offset[0], k, xs.low[i], xs.high[i], bound)
      room[i][k] = less_square(@plan.middles[slot][tile], dx)
      dy[i][k] = distance(offset[1], k, ys.low[i], ys.high[i], bound)
    }
  }

  found.cut(tile, end, (i, j, k) => {
    polynomial.at(less_square(room[i][k], dy[j][k]), start[k], terms)
  })
}

inline fn Estimator.cut_by_roots(self, cut: Int, end: End, bound: Bound, edit found: Estimates) {
  (leg, tile) = (cut / lanes, cut % lanes)
  (xs, ys) = @sheet.strips(@patch, tile)
  (offset, square) = (@bundle.offsets[leg], @gauge.squares[end.slot(leg)])
  (scale, bias) = (@gauge.levels_per_length, 0.5 + @plan.tolerances[tile])
  found.cut(tile, end, (i, j, k) => {
    dx = distance(offset[0], k, xs.low[i], xs.high[i], bound)
    dy = distance(offset[1], k, ys.low[j], ys.high[j], bound)
    rise.level(rise.by_root(square, dx, dy), foot(offset[2], k, bound), scale, bias)
  })
}

// Bounds how far apart a leg's mounts are along x or y, at positions from low to high. For `both`,
// it may be negative.
inline fn distance(offset: Along, k: Int, low: F32, high: F32, bound: Bound) -> F32 {
  match bound {
    :lower => greater(greater(offset.low[k] + low, -offset.high[k] - high), 0.0)
    :upper => greater(offset.high[k] + high, -offset.low[k] - low)
    :both => offset.middle[k] + low
  }
}

inline fn foot(offset: Along, k: Int, bound: Bound) -> F32 {
  match bound {
    :lower => offset.low[k]
    :upper => offset.high[k]
    :both => offset.middle[k]
  }
}
