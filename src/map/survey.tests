import ../tests/generators { SmallResolution }
import ../tests/samples
import ./mapper { MarkedBox }

type SmallCount = Int where 1 <= it <= 20

fn all_batches<R: Owned>(mapper: Mapper, pace: Pace, digest: pure fn(Batch) -> R) -> List<R> {
  var survey = Survey(mapper, pace), results = List<R>()
  loop {
    more = survey.next(digest)
    if more.is_empty() { return results }
    results.append(more)
  }
}

fn corner(marked: MarkedBox) -> List<i32> { marked.box.sides.map(side => i32(side.first)) }

test "at any pace, it finds the boxes of one unbroken run" (
  seed: u64,
  boxes_per_piece: SmallCount,
  pieces_per_round: SmallCount,
  boxes_at_once: SmallCount,
) {
  (platform, grid) = generators.random_case(seed)
  mapper = Mapper(platform, grid)
  pace = Pace { boxes_per_piece, pieces_per_round, boxes_at_once }
  boxes = all_batches(mapper, pace, batch => batch.boxes()).flatten()

  // Only the rounds set the order.
  whole_rounds = Pace { ..pace, boxes_at_once: Int.max_value() }
  expect boxes == all_batches(mapper, whole_rounds, batch => batch.boxes()).flatten()
  unbroken = samples.plain_map(mapper)
  expect boxes.sorted_by(corner) == unbroken.sorted_by(corner)
}

test "at any pace, it counts the boxes of one unbroken run" (
  seed: u64,
  has_long_sides: Bool,
  resolution: SmallResolution,
  pace: [SmallCount; 3],
) {
  (platform, grid) = if has_long_sides {
    generators.random_block_case(seed, 5000)
  } else {
    generators.random_case(seed)
  }

  mapper = Mapper(platform, grid, resolution)
  counted = count(mapper, Pace {
    boxes_per_piece: pace[0],
    pieces_per_round: pace[1],
    block_rule: BlockRule {
      least_boxes: pace[2],
      most_waste: each(BlockRule {}.most_waste, F64.infinity()),
    },
  })

  expect counted == Tally.of(samples.plain_map(mapper))
}

test "a survey's tally is that of its boxes, once it has found them all" {
  (platform, grid) = generators.random_block_case(u64(each(0..8)), 5000)
  mapper = Mapper(platform, grid)
  var survey = Survey(mapper, Pace { boxes_per_piece: 7, pieces_per_round: 5, boxes_at_once: 20 })
  var boxes = List<MarkedBox>()
  while not survey.is_done() { boxes.append(survey.next(batch => batch.boxes()).flatten()) }
  expect survey.tally() == Tally.of(boxes) and survey.tally() == count(mapper)
}

test "a grid that's too tall for a block, and reaches below the base, is counted in parts" {
  grid = samples.grid_of([(:x, -1500, 1500, 250), (:z, -5000, 1000, 40), (:roll, -10, 10, 5)])
  mapper = Mapper(samples.trainer(), grid)
  expect count(mapper, Pace {
    block_rule: BlockRule { least_boxes: 100, most_waste: F64.infinity() },
  }) == Tally.of(samples.plain_map(mapper))
}

test "work that's all in one corner of the grid is still shared out in small batches" {
  grid = samples.grid_of([(:x, -2000, 100_000, 10), (:y, -2000, 100_000, 10)])
  sizes = all_batches(
    Mapper(samples.trainer(), grid),
    Pace { boxes_per_piece: 16 },
    batch => batch.marks.size,
  )
  expect sizes.sum() > 1000 and sizes.all(size => size <= 16)
}
