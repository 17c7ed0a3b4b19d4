import ../geometry/grid { Grid, Range, Thousandths }
import ../geometry/platform { Leg, Platform }
import ../tests/generators { SmallResolution }
import ../tests/samples

type FineStep = Int where 1 <= it <= 50

fn expect_plain_tally(mapper: Mapper) {
  block = Block.of(mapper, mapper.grid.whole()) else panic("that's a block")
  plain = Tally.of(samples.plain_map(mapper))
  expect block.tally() == plain and block.tally(job_size: 5) == plain
}

test "a block's tally is that of the boxes that it splits into" (
  seed: u64,
  resolution: SmallResolution,
) {
  (platform, grid) = generators.random_block_case(seed, max_poses: 20_000)
  expect_plain_tally(Mapper(platform, grid, resolution))
}

test "that holds for platforms and grids that are nothing like the trainer's" (
  seed: u64,
  resolution: SmallResolution,
) {
  (platform, grid) = generators.extreme_block_case(seed, max_poses: 5000)
  expect_plain_tally(Mapper(platform, grid, resolution))
}

// The claims on `survey.count` suppose this of any box, and not just of a whole grid.
test "it holds for a box within a grid" (seed: u64, is_extreme: Bool, turns: List<Bool>) {
  (platform, grid) = if is_extreme {
    generators.extreme_block_case(seed, max_poses: 20_000)
  } else {
    generators.random_block_case(seed, max_poses: 20_000)
  }

  mapper = Mapper(platform, grid)
  var piece = mapper.whole()
  for is_upper in turns.first_items(5) {
    piece = mapper.step(piece).unfinished.get(Int(is_upper)) else break
  }

  block = Block.of(mapper, piece.box) else panic("part of a block is a block")
  expect block.tally() == Tally.of(samples.plain_map_of(mapper, piece))
}

// Lengths are scaled by a share of 1,000. The largest are no longer exact as floats.
test "that holds for a platform of any size" (seed: u64) {
  (platform, grid) = generators.random_block_case(seed, max_poses: 5000)
  var scaled = copy platform, ranges = copy grid.ranges
  share = each(1, 20, 30_000)
  for edit leg in scaled.legs {
    for edit coordinate in leg.base { coordinate = scale(coordinate, share) }
    for edit coordinate in leg.cabin { coordinate = scale(coordinate, share) }
    leg = Leg { ..leg, shortest: scale(leg.shortest, share), longest: scale(leg.longest, share) }
  }

  for edit range in ranges[..3] {
    (start, step) = (range.start * share / 1000, max(range.step * share / 1000, 1))
    range = samples.stepped(start, range.last, step)
  }

  expect_plain_tally(Mapper(scaled, Grid(ranges)))
}

fn scale(length: Thousandths, share: Int) -> Thousandths {
  Thousandths.units(length.units * share / 1000)
}

// At steps of a few thousandths of a millimeter, most estimates are too near a pose to be trusted.
test "it holds when the steps are as fine as the floats' error" (seed: u64, step: FineStep) {
  (platform, _) = generators.random_block_case(seed, max_poses: 1)
  var ranges = [Range.only(3000); 6]
  ranges[2] = samples.range(-1_000_000, 1_000_000, 1)
  heights = Mapper(platform, Grid(ranges))
  boxes = samples.plain_map(heights)
  reachable = boxes
    .filter(marked => marked.verdict is :reachable)
    .map(marked => heights.grid.span(marked.box, :z))
  edge = each(reachable[0].low, reachable[reachable.size - 1].high)
  for axis, (middle, steps, by_step) in [
    (3000, 4, step),
    (3000, 3, step),
    (edge, 20, step),
    (3000, 1, 1),
  ] {
    ranges[axis] = samples.range(middle - steps * by_step, middle + steps * by_step, by_step)
  }

  expect_plain_tally(Mapper(platform, Grid(ranges)))
}

// Many poses of this grid are exactly 9 or 15 mm from the base's mount.
test "a leg that's exactly at a limit is within it" {
  leg = Leg { base: [0, 0, -1], cabin: [0, 0, 0], shortest: 9, longest: 15 }
  grid = samples.grid_of([(:x, -15, 15, 1), (:y, -2, 12, 1), (:z, 0, 16, 1)])
  expect_plain_tally(Mapper(Platform { legs: [leg; 6] }, grid))
}

// Many of these poses are exactly 81 or 99 steps away, and the legs are long enough to be smooth.
test "a leg that's just either side of a limit is told apart" {
  (size, off) = (each(100, 1000), Thousandths.units(each(-1, 0, 1)))
  (shortest, longest) =
    (Thousandths.units(81_000 * size) + off, Thousandths.units(99_000 * size) + off)
  leg = Leg { base: [0, 0, 0], cabin: [0, 0, 0], shortest, longest }
  grid = samples.grid_of([
    (:x, 0, 50 * size, size),
    (:y, 10 * size, 40 * size, size),
    (:z, 50 * size, 99 * size, size),
  ])
  expect_plain_tally(Mapper(Platform { legs: [leg; 6] }, grid))
}

test "poses that rounding leaves uncertain are counted as such" {
  // These steps of a thousandth of a millimeter cross the top of the envelope at a tilt.
  var ranges = [Range.only(5000); 6]
  ranges[2] = samples.range(200_000, 500_000, 1)
  heights = Mapper(samples.trainer(), Grid(ranges))
  boxes = samples.plain_map(heights)
  uncertain = boxes.first_where(marked => marked.verdict is :uncertain) else panic("there's one")
  (z, step) = (heights.grid.span(uncertain.box, :z).low, each(1, 10, 1000, 10_000))
  ranges[2] = samples.range(z - 30 * step, z + 30 * step, step)
  ranges[0] = samples.range(4990, 5010, 1)
  expect_plain_tally(Mapper(samples.trainer(), Grid(ranges)))
}

fn is_block(ranges: [(grid.Axis, Int, Int, Int)]) -> Bool {
  mapper = Mapper(samples.trainer(), samples.grid_of(ranges))
  Block.of(mapper, mapper.grid.whole()) is not none
}

test "a block isn't too tall, and doesn't reach down to the base" {
  expect is_block([(:z, 1, 63, 1)]) and not is_block([(:z, 1, 64, 1)])
  expect is_block([(:z, -1500, 0, 500)]) and not is_block([(:z, -2000, 0, 500)])
  expect not is_block([(:z, -1500, 0, 500), (:roll, 0, 30, 30)])
}
