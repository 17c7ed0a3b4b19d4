// Sorts the boxes that splitting can make into layers.
//
// Which side of a box is split depends only on the sizes of its sides. So splitting can be seen as
// a series of stages, each of which halves every side of one size along one axis. The boxes at any
// stage form a lattice, with every choice of a side along each axis.
import ../geometry/grid { Axis, PoseBox, Side, Sides, axis_count }
import ../map/mapper { Mapper }

// A stage is known by the largest side that's left along each axis.
type Stage = [Int; axis_count]

// A layer has either boxes that are split unless they're settled, or ones too small to split.
pub type Role = splittable | smallest

// A layer has a box for each choice of an x, a y, a z and one of its boxes of angles.
pub type Layer {
  pub readonly role: Role,
  pub readonly xs: List<Side>,
  pub readonly ys: List<Side>,
  pub readonly zs: List<Side>,
  // Its angles are those left at `stage`, or else those split between `since` and `stage`.
  stage: Stage,
  since: Stage?,
  step_lengths: [Int; axis_count],
}

// Every box that splitting this one could make is in just one of these. The smallest come last.
pub fn layers_of(mapper: Mapper, box: PoseBox) -> List<Layer> {
  var layers = List<Layer>(), stage: Stage = [0; axis_count]
  for axis, side in box.sides { stage[axis] = side.size() }
  loop {
    // Stages in a row that split angles have the same positions, so they share a layer.
    since = stage
    while next_axis(mapper, stage) is some(axis) and axis.is_angle {
      advance(edit stage, box, axis)
    }

    var layer = Layer {
      role: :splittable,
      xs: cut(box.side(:x), stage[0]),
      ys: cut(box.side(:y), stage[1]),
      zs: cut(box.side(:z), stage[2]),
      stage,
      since: none,
      step_lengths: mapper.step_lengths,
    }

    if since != stage { layers.push(Layer { ..layer, since }) }
    axis = next_axis(mapper, stage) else {
      layers.push(Layer { ..layer, role: :smallest })
      return layers
    }

    edit sides = match axis {
      :x => layer.xs
      :y => layer.ys
      else => layer.zs
    }

    sides.retain(side => side.size() == stage[Int(axis)])
    layers.push(layer)
    advance(edit stage, box, axis)
  }
}

fn next_axis(mapper: Mapper, stage: Stage) -> Axis? {
  var largest = PoseBox { sides: [Side { first: 0, last: 0 }; axis_count] }
  for axis, size in stage { largest.sides[axis].last = i32(size - 1) }
  mapper.axis_to_split(largest)
}

fn advance(edit stage: Stage, box: PoseBox, axis: Axis) {
  sizes = cut(box.side(axis), stage[Int(axis)] - 1).map(side => side.size())
  stage[Int(axis)] = sizes.max() else panic("a side has at least one part")
}

// Halves a side until no part has more than `largest` poses.
fn cut(side: Side, largest: Int) -> List<Side> {
  var parts = List<Side>()
  add_parts(edit parts, side, largest)
  parts
}

fn add_parts(edit parts: List<Side>, side: Side, largest: Int) {
  if side.size() <= largest { return parts.push(side) }
  (lower, upper) = side.halves()
  add_parts(edit parts, lower, largest)
  add_parts(edit parts, upper, largest)
}

// Says whether some angles that splitting makes are among the layer's own.
pub inline fn Layer.has(self, angles: Sides) -> Bool {
  match @since {
    none => is_left_at(@stage, angles)
    some(since) => is_left_at(since, angles) and not is_left_at(@stage, angles)
  }
}

inline fn is_left_at(stage: Stage, angles: Sides) -> Bool {
  angles[0].size() <= stage[3] and angles[1].size() <= stage[4] and angles[2].size() <= stage[5]
}

// Splits some angles as the mapper would, unless the layer has none that are smaller.
pub inline fn Layer.halves(self, angles: Sides) -> (Sides, Sides)? {
  var chosen = 0, longest = -1
  for i in 0..3 {
    size = angles[i].size()
    length = (size - 1) * @step_lengths[3 + i]
    if size > @stage[3 + i] and length > longest { (chosen, longest) = (i, length) }
  }

  if longest < 0 { return none }
  var lower = angles, upper = angles
  (lower[chosen], upper[chosen]) = angles[chosen].halves()
  (lower, upper)
}

// Adds all of the layer's boxes of angles that are within these.
pub fn Layer.list(self, angles: Sides, edit found: List<Sides>) {
  if @has(angles) { found.push(angles) }
  (lower, upper) = @halves(angles) else return
  @list(lower, edit found)
  @list(upper, edit found)
}

// Returns how many boxes of angles `list` would add.
pub fn Layer.count(self, angles: Sides) -> Int {
  left = count_left_at(@stage, angles)

  // Each split adds one to the number that are left.
  if @since is some(since) { left - count_left_at(since, angles) } else { left }
}

fn count_left_at(stage: Stage, angles: Sides) -> Int {
  var count = 1
  for i, side in angles { count *= part_count(side.size(), stage[3 + i]) }
  count
}

fn part_count(size: Int, largest: Int) -> Int {
  if size <= largest { return 1 }
  if size % 2 == 0 { return 2 * part_count(size / 2, largest) }
  part_count(size / 2 + 1, largest) + part_count(size / 2, largest)
}
