import random
import ../tests/generators
import ./grid { Axis }

test "no part's bounds are narrower, and they're the usual ones if nothing is split" (
  seed: u64,
  splits: Splits,
) {
  (platform, mapped) =
    each(generators.random_case(seed), generators.extreme_block_case(seed, max_poses: 1000))
  var rng = random.new(seed), part = generators.random_box(edit rng, mapped, [])
  for axis in Axis.all {
    if not splits[Int(axis)] { part = part.with_side(axis, mapped.whole().side(axis)) }
  }

  spans = mapped.spans(mapped.whole())
  for leg in platform.legs {
    (bounds, own) = (square_over(leg, spans, splits), leg.square_over(mapped.spans(part)))
    expect own.low <= bounds.low and bounds.high <= own.high
    expect square_over(leg, spans, [false; axis_count]) == leg.square_over(spans)
  }
}
