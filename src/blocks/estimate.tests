// The margins are proved for one Cut. These tests check that each lane of the vectors is one.
import random
import ../geometry/grid { Sides }
import ../geometry/interval { Interval }
import ../geometry/platform { leg_count }
import ../map/mapper { Mapper }
import ../tests/generators
import ./bundle { TurnTable }
import ./column
import ./hull
import ./layer
import ./rise { Cut }

// A patch that has been narrowed and estimated, as a Sweep does it.
data Scene {
  mapper: read Mapper,
  estimator: Estimator,
  hulls: [hull.Hull; limit_count],
  blur: F32,
  least_rise: Int,
}

fn in_units(thousandths: Int) -> F64 { F64(thousandths) / F64(gauge.unit) }

fn exact_distance(along: Interval, is_upper: Bool) -> F64 {
  in_units(if is_upper { max(-along.low, along.high) } else { max(max(along.low, -along.high), 0) })
}

// The exact values come from the integer bounds. With `both`, either of those can be the exact one.
fn Scene.cut(
  self,
  tile: Int,
  column: Int,
  lane: Int,
  end: End,
  leg: Int,
  bound: Bound,
  is_upper: Bool,
) -> Cut {
  (sheet, patch, slot) = (@estimator.sheet, @estimator.patch, end.slot(leg))
  ((xs, ys), i, j) = (sheet.strips(patch, tile), column / tile_side, column % tile_side)
  exact = sheet.stack.foot(@estimator.bundle.offset(leg, lane), xs.spans[i], ys.spans[j])
  (own, floats) = (@mapper.platform.legs[leg], @estimator.bundle.offsets[leg])
  Cut {
    limit: i32(if end is :top { own.longest.units } else { own.shortest.units }),
    step: i32(sheet.stack.step),
    least_rise: i32(@least_rise),
    exact_dx: exact_distance(exact.x, is_upper),
    exact_dy: exact_distance(exact.y, is_upper),
    exact_foot: in_units(if is_upper { exact.z.high } else { exact.z.low }),
    dx: distance(floats[0], lane, xs.low[i], xs.high[i], bound),
    dy: distance(floats[1], lane, ys.low[j], ys.high[j], bound),
    foot: foot(floats[2], lane, bound),
    x: @hulls[slot].x.distances(patch.x_low[tile], patch.x_high[tile]),
    y: @hulls[slot].y.distances(patch.y_low[tile], patch.y_high[tile]),
    blur: @blur,
  }
}

fn plain_estimate(cut: Cut, allowed: F32) -> F32 {
  polynomial = Polynomial.all.first_where(tried => cut.rise().suits(tried))
    else return cut.estimate_by_root(allowed)
  cut.estimate_by_polynomial(polynomial, allowed)
}

fn Scene.expect_cuts(
  self,
  end: End,
  bound: Bound,
  found: Estimates,
  tile: Int,
  column: Int,
  lane: Int,
) {
  allowed = @estimator.plan.tolerances[tile]
  var tightest = if end is :top { F32.infinity() } else { -F32.infinity() }
  for leg in 0..leg_count {
    slot = end.slot(leg)
    for is_upper in [bound is not :lower, bound is :upper] {
      cut = @cut(tile, column, lane, end, leg, bound, is_upper)
      expect cut.is_set_up()
      expect 0.0 <= @hulls[slot].lowest_foot <= cut.foot <= @hulls[slot].highest_foot <= 700.0
      if (@estimator.patch.limits[tile] >> slot) & 1 == 0 { continue }
      expect cut.error() <= rise.max_error and cut.tolerance(cut.error()) <= allowed
      expect cut.is_estimated_by(plain_estimate(cut, allowed), allowed)
      tightest = tighter(end, tightest, plain_estimate(cut, allowed))
    }
  }

  expect found.of(tile)[column][lane] == tightest
}

test "each lane's estimate is that of a cut whose margins are proved" (
  seed: u64,
  is_extreme: Bool,
) {
  (platform, mapped) = if is_extreme {
    generators.extreme_block_case(seed, max_poses: 100_000)
  } else {
    generators.random_block_case(seed, max_poses: 100_000)
  }

  var rng = random.new(seed)
  (mapper, box) = (Mapper(platform, mapped), mapped.whole())
  offsets = platform.legs.map(leg => leg.offset(mapper.attitude(box)))
  least_rise =
    offsets.map(offset => offset.z.low + mapped.range(:z).start).min() else panic("six legs")
  block = Gauge(platform.legs, offsets, mapper.position(box), mapped.range(:z).step)
  layers = layer.layers_of(mapper, box)
  sheet = Sheet(
    mapped,
    box,
    layers[max(rng.below(layers.size), rng.below(2) * (layers.size - 1))],
    :boxes,
  )
  var listed = List<Sides>(), bundle = Bundle()
  sheet.layer.list(box.angles(), edit listed)
  bundle.set_angles(
    listed[rng.below(listed.size)..].first_items(lanes),
    [
      TurnTable(mapped.range(:roll), box.side(:roll)),
      TurnTable(mapped.range(:pitch), box.side(:pitch)),
      TurnTable(mapped.range(:yaw), box.side(:yaw)),
    ],
    :boxes,
  )
  bundle.bound_legs(platform.legs, 0b111111, sheet.stack)

  bound = each(Bound.all)
  if bound is :both and not (sheet.has_single_columns and bundle.width < 1.0) { return }
  (hulls, blur) = (bundle.hulls(bound, bound), bundle.blur(block, bound))
  var patch = copy sheet.tiles.patches[rng.below(sheet.tiles.patches.size)]
  var rises = Rises {}
  var plan = Plan()
  live = patch.narrow(block, sheet.stack, :possible, hulls, blur, edit rises)
  plan.prepare(patch, block, blur, rises)
  estimator = Estimator { sheet, gauge: block, bundle, patch, plan }
  scene = Scene { mapper, estimator, hulls, blur, least_rise }
  for end in End.all {
    var found = Estimates(end)
    estimator.run(end, bound, edit found)
    for tile in 0..lanes {
      if (live >> tile) & 1 == 0 { continue }
      for column in 0..tile_size {
        scene.expect_cuts(end, bound, found, tile, column, rng.below(lanes))
      }
    }
  }
}
