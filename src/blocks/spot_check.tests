import ../tests/samples

test "a sample is a small part that the limits cut, if there is one" {
  grid = samples.grid_of([(:x, -1200, 1200, 25), (:z, -700, 700, 25), (:roll, -30, 30, 1)])
  mapper = Mapper(samples.trainer(), grid, each(1, 2))
  piece = sample(mapper, mapper.whole()) else panic("the envelope crosses this grid")
  expect sample_size / 4 < most_boxes(mapper, piece.box) <= sample_size
  expect samples.plain_map_of(mapper, piece).size > 1
}

test "there's none if the bounds settle everything" {
  mapper = Mapper(samples.trainer(), samples.grid_of([(:z, -100, 100, 10)]))
  expect sample(mapper, mapper.whole()) is none
}
