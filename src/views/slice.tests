import random
import ../geometry/platform { Leg, Platform }
import ../map/mapper { MarkedBox, Resolution }
import ../tests/generators { SmallResolution }
import ../tests/model
import ../tests/samples { taut }

fn random_slice(mapped: Grid, across: Axis, up: Axis) -> Slice {
  Slice.through_middle(mapped, across, if up == across { Axis.all[(Int(up) + 1) % 6] } else { up })
}

test "each cell shows the map's verdict, and is an edge just where one should be" (
  seed: u64,
  resolution: SmallResolution,
  across: Axis,
  up: Axis,
) {
  (platform, mapped) = generators.random_case(seed)
  (mapper, slice) = (Mapper(platform, mapped, resolution), random_slice(mapped, across, up))
  boxes = samples.plain_map(mapper)
  cells = slice.cells(mapper)
  expect cells.size == Int(mapped.range(slice.up).last) + 1
  for row, line in cells {
    expect line.size == Int(mapped.range(slice.across).last) + 1
    for column, cell in line {
      var point = slice.held.first_point()
      (point[Int(slice.across)], point[Int(slice.up)]) = (i32(column), i32(row))
      [marked] = boxes.filter(each_box => each_box.box.has(point)) else panic("one box has it")
      neighbors = [(-1, 0), (1, 0), (0, -1), (0, 1)].filter_map(
        ((dy, dx)) => cells.get(row + dy)?.get(column + dx)
      )
      is_edge = neighbors.any(neighbor => neighbor is :reachable | :uncertain)
      expect match marked.verdict {
        :reachable => cell is :reachable
        :uncertain => cell is :uncertain
        :impossible(_) => if is_edge { cell is :edge(_) } else { cell is :impossible }
      }
    }
  }
}

fn Sample.pose(self, mapped: Grid) -> List<Int> {
  [point] = model.points_in(@poses) else panic("each axis is held at one value")
  model.pose_at(mapped, point)
}

// Walks along one axis until a limit is clearly passed. Returns each that may have been the first.
fn first_limits_passed(platform: Platform, from: [Int], to: [Int]) -> List<Limit> {
  var limits = List<Limit>(), pose = copy from
  loop {
    for limit in model.limits_passed(platform, pose, -model.float_error) {
      limits.push_unique(limit)
    }

    if pose == to or not model.limits_passed(platform, pose, model.rounding).is_empty() {
      return limits
    }

    // On these platforms, a thousandth of a degree moves a mount by less than 0.03 mm.
    room = platform.legs.map(leg => room_to_move(leg, pose)).min() else panic("there are six legs")
    for axis, edit value in pose {
      safe = (room / if Axis.all[axis].is_angle { 0.03 } else { 0.001 }).to_int_clamped(
        1,
        grid.max_length,
      )
      value += (to[axis] - value).clamp(-safe, safe)
    }
  }
}

// Returns how many millimeters a leg is from its nearer limit.
fn room_to_move(leg: Leg, pose: [Int]) -> F64 {
  length = model.length(leg, pose)
  min(length - F64(leg.shortest.units) / 1000.0, F64(leg.longest.units) / 1000.0 - length)
}

// Returns a slice whose rows are far apart, so that the cabin may leave the envelope and come back
// between two of them. The other axes are held near the floor of the envelope, which has ridges.
fn random_wide_slice(seed: u64, resolution: Resolution) -> (Mapper, Slice) {
  var rng = random.new(seed), ranges = List<(Axis, Int, Int, Int)>()
  axes = generators.shuffled_axes(edit rng)
  for i, axis in axes {
    reach = if axis.is_angle { 60 } else { 1200 }
    middle = if axis is :z { -rng.below(400) } else { rng.below(reach / 4) - reach / 8 }
    steps = [15, 1 + rng.below(4), 0, 0, 0, 0][i]
    step = 1 + rng.below(2 * reach / max(steps, 1))
    ranges.push((axis, middle - steps * step, middle + steps * step, step))
  }

  mapped = samples.grid_of(ranges)
  (
    Mapper(generators.random_case(seed).0, mapped, resolution),
    Slice.through_middle(mapped, axes[0], axes[1]),
  )
}

test "each edge names the first limit that's passed on the way from its neighbor" (seed: u64) {
  (mapper, slice) = random_wide_slice(seed, 1)
  samples = slice.samples(mapper)
  for row, line in slice.cells(mapper) {
    for column, cell in line {
      :edge(limit) = cell else continue
      neighbors = [(0, -1), (0, 1), (-1, 0), (1, 0)].filter_map(
        ((dy, dx)) => samples.get(row + dy)?.get(column + dx)
      )
      inside = neighbors.first_where(neighbor => neighbor.verdict is not :impossible(_))
        else panic("it's an edge")
      (from, to) = (inside.pose(mapper.grid), samples[row][column].pose(mapper.grid))
      expect first_limits_passed(mapper.platform, from, to).has(limit)
    }
  }
}

// Returns the limits that stop the cabin as it comes to a cell from each side, out of the poses
// that a fine map allows and through those that only a coarse one does.
fn limits_on_the_way(
  mapper: Mapper,
  coarse: [List<Sample>],
  fine: [List<Sample>],
  row: Int,
  column: Int,
) -> List<Limit> {
  var limits = List<Limit>()
  for (dy, dx) in [(-1, 0), (1, 0), (0, -1), (0, 1)] {
    var y = row + dy, x = column + dx
    while coarse.get(y)?.get(x)?.verdict is some(:reachable | :uncertain) {
      if fine[y][x].verdict is not :impossible(_) {
        (from, to) = (fine[y][x].pose(mapper.grid), fine[row][column].pose(mapper.grid))
        limits += first_limits_passed(mapper.platform, from, to)
        break
      }

      (y, x) = (y + dy, x + dx)
    }
  }

  limits
}

type CoarseResolution = Int where 2 <= it <= 8

test "a coarse edge names a limit that stops the cabin, or else one that's passed there" (
  seed: u64,
  resolution: CoarseResolution,
) {
  (mapper, slice) = random_wide_slice(seed, resolution)
  (coarse, fine) = (slice.samples(mapper), slice.samples(Mapper(mapper.platform, mapper.grid)))
  for row, line in slice.cells(mapper) {
    for column, cell in line {
      :edge(limit) = cell else continue
      stopping = limits_on_the_way(mapper, coarse, fine, row, column)
      if stopping.is_empty() {
        pose = fine[row][column].pose(mapper.grid)
        expect model.limits_passed(mapper.platform, pose, -model.float_error).has(limit)
      } else {
        expect stopping.has(limit)
      }
    }
  }
}

test "an edge names the leg that stops the cabin first, though others are out one step away" {
  (platform, _) = generators.random_case(u64(each(0..4)))
  (axis, direction) = (each(Axis.all), each(-1, 1))
  far = direction * if axis.is_angle { 70 } else { 1300 }
  mapped = samples.grid_of([(axis, min(far, 0), max(far, 0), far.abs())])
  [slice] = default_slices(mapped) else panic("one axis has one slice")
  cells = slice.cells(Mapper(platform, mapped))[0]
  :edge(limit) = cells[if far < 0 { 0 } else { 1 }] else panic("that pose is out of reach")
  var outside = [0; 6]
  outside[Int(axis)] = 1000 * far
  expect first_limits_passed(platform, [0; 6], outside).has(limit)
}

// Leg 5 is too short from about y=-240 to -360. Beyond that the legs fit again, as far as -460.
test "an edge names the leg that stops the cabin first, though the legs fit again beyond it" {
  mapped = samples.grid_of([(:y, -800, 0, 800), (:z, -200, -200, 1), (:yaw, -30, -30, 1)])
  expect Slice.through_middle(mapped, :y, :x).cells(Mapper(samples.trainer(), mapped))
    == [[:edge(Limit { leg: 4, stop: :too_short }), :reachable]]
}

// The cabin can't roll as far as 26 degrees. By 30, which is still uncertain, leg 2 is too long
// too.
test "a coarse map names the leg that stops the cabin, though it does so among uncertain poses" {
  mapped = samples.grid_of([(:x, -100, -100, 1), (:roll, 0, 60, 2)])
  cells =
    Slice.through_middle(mapped, :roll, :x).cells(Mapper(samples.trainer(), mapped, each(1, 4)))
  expect cells[0].filter(cell => cell is :edge(_)) == [:edge(Limit { leg: 4, stop: :too_short })]
}

// Each pose that a cell stands for, with its box's verdict.
type PlainCell = List<(List<Int>, Verdict)>

fn Slice.plain_cells(self, mapper: Mapper) -> List<List<PlainCell>> {
  (across, up) = (mapper.grid.whole().side(@across), mapper.grid.whole().side(@up))
  shown = @held.with_side(@across, across).with_side(@up, up)
  var cells = List.filled(up.size(), List.filled(across.size(), PlainCell()))
  for MarkedBox { box, verdict } in samples.plain_map(mapper) {
    for point in model.points_in(box).filter(point => shown.has(point)) {
      cells[point[Int(@up)]][point[Int(@across)]].push((model.pose_at(mapper.grid, point), verdict))
    }
  }

  cells
}

fn named_limits(cell: PlainCell) -> List<Limit> {
  cell.filter_map(((_, verdict)) => if verdict is :impossible(limit) { limit } else { none })
}

// Moves all of a cell's poses toward another's, a thousandth at a time, until one passes a limit.
fn plain_first_limit(platform: Platform, from: PlainCell, to: PlainCell) -> Limit {
  // Sorting pairs up the poses that have the same held values.
  var poses = from.map(((pose, _)) => pose).sorted()
  ends = to.map(((pose, _)) => pose).sorted()
  loop {
    passed = poses.flat_map(pose => model.limits_at(platform, pose))
    if model.lowest(passed) is some(limit) { return limit }
    for i, edit pose in poses {
      for axis, edit value in pose { value += (ends[i][axis] - value).sign() }
    }
  }
}

fn plain_cell_at(platform: Platform, cells: [List<PlainCell>], row: Int, column: Int) -> Cell {
  cell = cells[row][column]
  if cell.all(((_, verdict)) => verdict is :reachable) { return :reachable }
  own_limit = model.lowest(named_limits(cell)) else return :uncertain
  var in_sight = List<(Int, PlainCell)>()
  for (dy, dx) in [(0, -1), (0, 1), (-1, 0), (1, 0)] {
    for distance in 1..=cells.size + cells[0].size {
      other = cells.get(row + distance * dy)?.get(column + distance * dx) else break
      if not named_limits(other).is_empty() { break }
      in_sight.push((distance, other))
    }
  }

  if in_sight.is_empty() { return :impossible }
  in_sight.retain(
    ((_, other)) => other.all(((pose, _)) => model.limits_at(platform, pose).is_empty())
  )
  (_, start) = in_sight.min_by(((distance, _)) => distance) else return :edge(own_limit)
  :edge(plain_first_limit(platform, start, cell))
}

test "with held ranges, each cell is what trying all of its poses gives" (
  seed: u64,
  resolution: SmallResolution,
  across: Axis,
  up: Axis,
) {
  (platform, small) = generators.tiny_case(seed)
  var slice = random_slice(small, across, up), ranges = copy small.ranges, rng = random.new(seed)
  for axis in [slice.across, slice.up] {
    step = if axis.is_angle { 4000 } else { 150 }
    ranges[Int(axis)] = samples.range(-step, 6 * step, step)
  }

  mapper = Mapper(platform, Grid(ranges), resolution)
  slice.held = generators.random_box(edit rng, mapper.grid, [])
  plain = slice.plain_cells(mapper)
  for row, line in slice.cells(mapper) {
    for column, cell in line { expect cell == plain_cell_at(platform, plain, row, column) }
  }
}

// All but leg 4 are exactly at their longest at any yaw, which rounding leaves in doubt.
test "an edge names a limit that's passed, and not one that's only in doubt on the way" {
  var platform = Platform { legs: [taut; 6] }
  platform.legs[3] = Leg { ..taut, base: [3, 0, -4], longest: 4.01 }
  mapped = samples.grid_of([(:yaw, 0, 10, 10)])
  expect Slice.through_middle(mapped, :yaw, :x).cells(Mapper(platform, mapped))
    == [[:reachable, :edge(Limit { leg: 3, stop: :too_long })]]
}

test "a long range is sampled evenly, from end to end" {
  range = samples.range(-grid.max_length, grid.max_length, 1)
  expect sampled_indexes(range) == List.filled_by(41, i => i32(5_000_000 * i))
}

fn default_planes(varying: [Axis]) -> List<(Axis, Axis)> {
  mapped = samples.grid_of(varying.map(axis => (axis, 0, 1, 1)))
  default_slices(mapped).map(slice => (slice.across, slice.up))
}

test "the default slices follow the axes that vary" {
  expect default_planes(Axis.all) == [(:x, :y), (:x, :z), (:roll, :pitch)]
  expect default_planes([:x, :z, :roll]) == [(:x, :z)]
  expect default_planes([:y, :yaw]) == [(:y, :yaw)]
  expect default_planes([:z]) == [(:z, :x)]
  expect default_planes([]) == [(:x, :y)]
}

test "a picture has its title, labels and edges" {
  mapped = samples.grid_of([(:x, -1200, 1200, 300), (:z, -600, 600, 300), (:yaw, 0, 2, 1)])
  expect Slice.through_middle(mapped, :x, :z).draw(Mapper(samples.trainer(), mapped)) == """
    x (mm) across, z (mm) up, at y=0 roll=0 pitch=0 yaw=1
     600 | . . .1+3+5+ . . .
     300 | .1+1+######5+ . .
       0 |1+############5+ .
    -300 | .2-2-##########5+
    -600 | . . .2-2-6-6-6- .
         +------------------
          -1200         1200

    """
}
