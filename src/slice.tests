import ./model

fn random_slice(mapped: Grid, across: Axis, up: Axis) -> Slice {
  Slice.through_middle(mapped, across, if up == across { Axis.all[(Int(up) + 1) % 6] } else { up })
}

type SmallResolution = Int where 1 <= it <= 3

test "each cell shows the map's verdict, and is an edge just where one should be" (
  seed: u64,
  resolution: SmallResolution,
  across: Axis,
  up: Axis,
) {
  (platform, mapped) = model.random_case(seed)
  (mapper, slice) = (Mapper(platform, mapped, resolution), random_slice(mapped, across, up))
  boxes = mapper.plain_work_on(mapper.whole(), Int.max_value()).marked
  cells = slice.cells(mapper)
  expect cells.size == Int(mapped.range(slice.up).last) + 1
  for row, line in cells {
    expect line.size == Int(mapped.range(slice.across).last) + 1
    for column, cell in line {
      var point = copy slice.anchor
      (point[Int(slice.across)], point[Int(slice.up)]) = (i32(column), i32(row))
      [marked] = boxes.filter(each_box => each_box.box.has(point)) else panic("one box has it")
      neighbors = [(-1, 0), (1, 0), (0, -1), (0, 1)].filter_map(
        ((dy, dx)) => cells.get(row + dy)?.get(column + dx)
      )
      is_edge = neighbors.any(neighbor => neighbor is :reachable | :uncertain)
      expect match marked.verdict {
        :reachable => cell is :reachable
        :uncertain => cell is :uncertain
        :impossible(_) => if is_edge { cell is :edge(_) } else { cell is :impossible }
      }
    }
  }
}

// Walks from one pose to another in small steps, and returns the limits that it passes first.
fn first_limits_passed(platform: Platform, from: Pose, to: Pose) -> List<Limit> {
  var limits = List<Limit>()
  for step in 0..=2000 {
    pose = List.filled_by(6, axis => from[axis] + (to[axis] - from[axis]) * step / 2000)
    for index, leg in platform.legs {
      if model.is_too_short(leg, pose, 0.0) {
        limits.push(Limit { leg: u8(index), stop: :too_short })
      }

      if model.is_too_long(leg, pose, 0.0) {
        limits.push(Limit { leg: u8(index), stop: :too_long })
      }
    }

    if not limits.is_empty() { break }
  }

  limits
}

test "an edge names the leg that stops the cabin first, though others are out one step away" {
  (platform, _) = model.random_case(u64(each(0..4)))
  (axis, direction) = (each(Axis.all), each(-1, 1))
  far = direction * if axis.is_angle { 70 } else { 1300 }
  mapped = model.grid_of([(axis, min(far, 0), max(far, 0), far.abs())])
  [slice] = default_slices(mapped) else panic("one axis has one slice")
  cells = slice.cells(Mapper(platform, mapped))[0]
  :edge(limit) = cells[if far < 0 { 0 } else { 1 }] else panic("that pose is out of reach")
  var outside = [0; 6]
  outside[Int(axis)] = 1000 * far
  expect first_limits_passed(platform, [0; 6], outside).has(limit)
}

// Leg 5 is too short from about y=-240 to -360. Beyond that the legs fit again, as far as -460.
test "an edge names the leg that stops the cabin first, though the legs fit again beyond it" {
  mapped = model.grid_of([(:y, -800, 0, 800), (:z, -200, -200, 1), (:yaw, -30, -30, 1)])
  expect Slice.through_middle(mapped, :y, :x).cells(Mapper(model.trainer(), mapped))
    == [[:edge(Limit { leg: 4, stop: :too_short }), :reachable]]
}

test "a long range is sampled evenly, from end to end" {
  range = Range.of(-grid.max_length, grid.max_length, 1) else panic("that's a range")
  expect sampled_indexes(range) == List.filled_by(41, i => i32(5_000_000 * i))
}

fn default_planes(varying: [Axis]) -> List<(Axis, Axis)> {
  mapped = model.grid_of(varying.map(axis => (axis, 0, 1, 1)))
  default_slices(mapped).map(slice => (slice.across, slice.up))
}

test "the default slices follow the axes that vary" {
  expect default_planes(Axis.all) == [(:x, :y), (:x, :z), (:roll, :pitch)]
  expect default_planes([:x, :z, :roll]) == [(:x, :z)]
  expect default_planes([:y, :yaw]) == [(:y, :yaw)]
  expect default_planes([:z]) == [(:z, :x)]
  expect default_planes([]) == [(:x, :y)]
}

test "a picture has its title, labels and edges" {
  mapped = model.grid_of([(:x, -1200, 1200, 300), (:z, -600, 600, 300), (:yaw, 0, 2, 1)])
  expect Slice.through_middle(mapped, :x, :z).draw(Mapper(model.trainer(), mapped)) == """
    x (mm) across, z (mm) up, at y=0 roll=0 pitch=0 yaw=1
     600 | . . .1+3+5+ . . .
     300 | .1+1+######5+ . .
       0 |1+############5+ .
    -300 | .2-2-##########5+
    -600 | . . .2-2-6-6-6- .
         +------------------
          -1200         1200

    """
}
