import ../tests/samples

fn best(ranges: [(Axis, Int, Int, Int)]) -> Method {
  grid = samples.grid_of(ranges)
  Method.best(Mapper(samples.trainer(), grid), grid.whole(), BlockRule {})
}

fn positions(step: Int) -> List<(Axis, Int, Int, Int)> {
  [Axis.x, :y, :z].map(axis => (axis, -1200, 1200, step))
}

fn angles(step: Int) -> List<(Axis, Int, Int, Int)> {
  [Axis.roll, :pitch, :yaw].map(axis => (axis, -30, 30, step))
}

test "blocks are for grids whose steps all move a mount about as far" {
  expect best(positions(25) + angles(1)) is :blocks and best(positions(100) + angles(5)) is :blocks
  expect best(positions(600) + angles(1)) is :walk and best(positions(2) + angles(10)) is :walk
}

test "a grid that only moves, or only turns, is split plainly" {
  expect best(positions(10)) is :plain and best(angles(1)) is :plain and best([]) is :plain
}
