import ./grid { Grid, Range }
import ./model
import ./platform { Leg, Platform }

type SmallResolution = Int where 1 <= it <= 3

fn expect_plain_tally(mapper: Mapper) {
  block = Block.of(mapper, mapper.grid.whole()) else panic("that's a block")
  plain = Tally.of(mapper.plain_work_on(mapper.whole(), Int.max_value()).marked)
  expect block.tally() == plain and block.tally(job_size: 5) == plain
}

test "a block's tally is that of the boxes that it splits into" (
  seed: u64,
  resolution: SmallResolution,
) {
  (platform, grid) = model.random_block_case(seed, max_poses: 20_000)
  expect_plain_tally(Mapper(platform, grid, resolution))
}

// Many poses of this grid are exactly 9 or 15 mm from the base's mount.
test "a leg that's exactly at a limit is within it" {
  leg = Leg { base: [0, 0, -1], cabin: [0, 0, 0], shortest: 9, longest: 15 }
  grid = model.grid_of([(:x, -15, 15, 1), (:y, -2, 12, 1), (:z, 0, 16, 1)])
  expect_plain_tally(Mapper(Platform { legs: [leg; 6] }, grid))
}

test "poses that rounding leaves uncertain are counted as such" {
  // These steps of a thousandth of a millimeter cross the top of the envelope at a tilt.
  var ranges = [Range.only(5000); 6]
  ranges[2] = Range.of(200_000, 500_000, 1) else panic("that's a range")
  heights = Mapper(model.trainer(), Grid(ranges))
  boxes = heights.plain_work_on(heights.whole(), Int.max_value()).marked
  uncertain = boxes.first_where(marked => marked.verdict is :uncertain) else panic("there's one")
  (z, step) = (heights.grid.span(uncertain.box, :z).low, each(1, 10, 1000, 10_000))
  ranges[2] = Range.of(z - 30 * step, z + 30 * step, step) else panic("that's a range")
  ranges[0] = Range.of(4990, 5010, 1) else panic("that's a range")
  expect_plain_tally(Mapper(model.trainer(), Grid(ranges)))
}

fn is_block(ranges: [(grid.Axis, Int, Int, Int)]) -> Bool {
  mapper = Mapper(model.trainer(), model.grid_of(ranges))
  Block.of(mapper, mapper.grid.whole()) is not none
}

test "a block isn't too tall, and doesn't reach down to the base" {
  expect is_block([(:z, 1, 63, 1)]) and not is_block([(:z, 1, 64, 1)])
  expect is_block([(:z, -1500, 0, 500)]) and not is_block([(:z, -2000, 0, 500)])
  expect not is_block([(:z, -1500, 0, 500), (:roll, 0, 30, 30)])
}
