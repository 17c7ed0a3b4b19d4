import random
import ../geometry/grid
import ../map/batch { VerdictCode }
import ../tests/model
import ../tests/samples

type Value = Int where -grid.max_length <= it <= grid.max_length

fn cell_text(value: Int) -> Text {
  cell = cell_of(value)
  cell[..cell[cell_size - 1]].utf8_lossy()
}

test "a cell has a value as it's written everywhere else" (value: Value) {
  expect cell_text(value) == "{grid.value_text(value)},"
}

test "that holds where a value gains a digit" {
  value = each(1, -1) * (10.pow(each(0..=8)) - each(0, 1))
  expect cell_text(value) == "{grid.value_text(value)},"
}

test "the rows are the plain version's, on short axes and long ones" (
  seed: u64,
  verdicts: List<VerdictCode>,
) {
  var rng = random.new(seed)
  long_axis = Axis.all[rng.below(axis_count)]
  mapped = samples.grid_by(Axis.all, axis => {
    steps = if axis == long_axis {
      max_listed - 2 + rng.below(4) * rng.below(4000)
    } else {
      rng.below(9)
    }

    samples.stepped(-rng.below(axis.reach + 1), steps, 1 + rng.below(axis.reach / (steps + 1)))
  })

  var marked = Batch {}
  for verdict in verdicts {
    var sides = mapped.whole().sides
    for edit side in sides { side.first = i32(rng.below(side.last + 1)) }
    marked.positions.push([sides[0], sides[1], sides[2]])
    marked.angles.push([sides[3], sides[4], sides[5]])
    (position, angles) = (rng.below(marked.positions.size), rng.below(marked.angles.size))
    marked.marks.push(Mark { position: u32(position), angles: u32(angles), verdict })
  }

  expect RowWriter(mapped).pages(marked).flatten().utf8_lossy()
    == model.plain_rows(mapped, marked.boxes())
}
