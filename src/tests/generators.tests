// Draws platforms, grids and boxes at random. The same seed always gives the same ones.
import random
import ../geometry/grid { Axis, Grid, PoseBox, Side, Thousandths, max_length }
import ../geometry/platform { Leg, Platform }
import ../map/mapper { Mapper }
import ./model { length, points_in, pose_at }
import ./samples { grid_by, stepped, trainer }

pub type SmallResolution = Int where 1 <= it <= 3

// Returns the trainer with its mounts and limits moved at random, and a grid of up to 4,096 poses
// that usually crosses its envelope. One grid in four has angles from the whole circle.
pub fn random_case(seed: u64) -> (Platform, Grid) {
  var rng = random.new(seed)
  platform = random_platform(edit rng)
  max_angle = if rng.below(4) == 0 { 180_000 } else { 20_000 }
  mapped = grid_by(Axis.all, axis => {
    reach = if axis.is_angle { max_angle } else { 500_000 }
    stepped(-rng.below(reach + 1), rng.below(4), 1 + rng.below(reach / 3))
  })

  (platform, mapped)
}

// Returns a platform a few millimeters across, and a grid that usually crosses its envelope. A test
// can try each thousandth of a way, and there are many ties and doubts.
pub fn tiny_case(seed: u64) -> (Platform, Grid) {
  var rng = random.new(seed), platform = random_platform(edit rng)
  for edit leg in platform.legs {
    for edit coordinate in leg.base { coordinate = Thousandths.units(coordinate.units / 1000) }
    for edit coordinate in leg.cabin { coordinate = Thousandths.units(coordinate.units / 1000) }
    leg.shortest = Thousandths.units(leg.shortest.units / 1000)
    leg.longest = Thousandths.units(leg.longest.units / 1000)
  }

  mapped = grid_by(Axis.all, axis => {
    reach = if axis.is_angle { 12_000 } else { 300 }
    stepped(-rng.below(reach), rng.below(4), 1 + rng.below(reach / 2))
  })

  (platform, mapped)
}

// Returns a grid of up to 9 poses along two axes, and legs that only just fit at those poses. So a
// leg often passes a limit between two steps, or is left in doubt there.
pub fn snug_case(seed: u64, axes: [Axis; 2]) -> (Platform, Grid) {
  var rng = random.new(seed), platform = trainer()
  mapped = grid_by(axes, axis => {
    reach = if axis.is_angle { 4000 } else { 500 }
    stepped(-rng.below(reach), rng.below(3), 1 + rng.below(reach))
  })

  for edit leg in platform.legs {
    size = any_size(edit rng, 1_000_000)
    for edit coordinate in leg.base { coordinate = Thousandths.units(signed(edit rng, size)) }
    for edit coordinate in leg.cabin { coordinate = Thousandths.units(signed(edit rng, size)) }
    lengths = points_in(mapped.whole()).map(point => length(leg, pose_at(mapped, point))).sorted()
    least = (1000.0 * lengths[0]).floor().to_int() else panic("that's a length")
    most = (1000.0 * lengths[lengths.size - 1]).ceil().to_int() else panic("that's a length")
    leg.shortest = Thousandths.units(max(least - rng.below(12), 0))
    leg.longest = Thousandths.units(most + rng.below(12))
  }

  (platform, mapped)
}

// Returns such a platform and a grid with longer sides, which are uneven in their sizes and steps.
// The cabin stays above the base, and the grid usually crosses its envelope.
pub fn random_block_case(seed: u64, max_poses: Int) -> (Platform, Grid) {
  var rng = random.new(seed), room = max_poses
  platform = random_platform(edit rng)
  mapped = grid_by(shuffled_axes(edit rng), axis => {
    count = side_size(edit rng, edit room)
    reach = if axis.is_angle { 15_000 } else { 600_000 }
    step = 1 + rng.below(2 * reach / count)
    stepped(-rng.below(reach + 1), count - 1, step)
  })

  (platform, mapped)
}

// Returns a block that's nothing like the trainer's. Its legs are from hundredths of a millimeter
// to tens of meters long, and may be nearly flat. It may be far from the origin, and at any angles.
// Many limits are within a thousandth of a millimeter of the leg's length at one of its poses.
pub fn extreme_block_case(seed: u64, max_poses: Int) -> (Platform, Grid) {
  var rng = random.new(seed), room = max_poses
  size = 30 + any_size(edit rng, 12_000_000)
  distance = if rng.below(3) == 0 { 40_000_000 } else { size }
  coarseness = 1 + any_size(edit rng, 100_000)
  mapped = grid_by(shuffled_axes(edit rng), axis => {
    count = side_size(edit rng, edit room)
    (reach, width) = if axis.is_angle { (120_000, 59_000) } else { (distance, size) }
    start = signed(edit rng, reach)
    step = 1 + rng.below(1 + width / count / if rng.below(4) == 0 { 1 } else { coarseness })
    stepped(start, count - 1, step)
  })

  radius = any_size(edit rng, size / 2)
  var platform = trainer()
  for edit leg in platform.legs { leg = extreme_leg(edit rng, mapped, size, radius) }
  (platform, mapped)
}

fn extreme_leg(edit rng: random.Rng, mapped: Grid, size: Int, radius: Int) -> Leg {
  var leg = Leg { base: [0; 3], cabin: [0; 3], shortest: 0, longest: 100_000 }
  for edit coordinate in leg.cabin { coordinate = Thousandths.units(signed(edit rng, radius)) }

  // The base's mount is below every place that the cabin's can be, if only just.
  mapper = Mapper(Platform { legs: [leg; 6] }, mapped)
  (offset, position) =
    (leg.offset(mapper.attitude(mapped.whole())), mapper.position(mapped.whole()))
  leg.base = [
    Thousandths.units(offset.x.low + position.x.low + signed(edit rng, size)),
    Thousandths.units(offset.y.low + position.y.low + signed(edit rng, size)),
    Thousandths.units(
      offset.z.low
        + position.z.low
        - 1
        - if rng.below(3) == 0 { any_size(edit rng, size) } else { rng.below(2 * size) }
    ),
  ]

  var ends = [0, 0]
  for edit end in ends {
    pose = mapped.ranges.map(range => range.value(i32(rng.below(range.last + 1))))
    thousandths = (1000.0 * length(leg, pose)).round().to_int() else panic("that's a length")
    end = (thousandths + signed(edit rng, 1)).clamp(0, max_length)
  }

  if rng.below(3) == 0 { leg.shortest = Thousandths.units(min(ends[0], ends[1])) }
  if rng.below(3) == 0 { leg.longest = Thousandths.units(max(ends[0], ends[1])) }
  leg
}

// Returns a platform like the trainer, with its cabin's origin anywhere. Half the time that's near
// a leg's line, so that turning hardly changes that leg's length, and the leg is near a limit.
pub fn with_any_origin(edit rng: random.Rng) -> Platform {
  var platform = random_platform(edit rng)
  var origin = List.filled_by(3, _ => signed(edit rng, 2_000_000))
  if rng.below(2) == 0 {
    edit leg = platform.legs[rng.below(6)]
    percent = signed(edit rng, 100)
    for i in 0..3 {
      beyond = (leg.cabin[i].units - leg.base[i].units) * percent / 100
      origin[i] = leg.cabin[i].units + beyond + signed(edit rng, 10_000)
    }

    // If the origin is beyond the cabin's mount, the leg is at its shortest at rest.
    rest = (1000.0 * length(leg, [0; 6])).round().to_int() else panic("that's a length")
    if percent > 0 {
      leg.shortest = Thousandths.units(rest - rng.below(20_000))
    } else {
      leg.longest = Thousandths.units(rest + rng.below(20_000))
    }
  }

  for edit leg in platform.legs {
    for i in 0..3 {
      leg.base[i] -= Thousandths.units(origin[i])
      leg.cabin[i] -= Thousandths.units(origin[i])
    }
  }

  platform
}

fn random_platform(edit rng: random.Rng) -> Platform {
  var platform = trainer()
  for edit leg in platform.legs {
    for edit coordinate in leg.base { coordinate += jitter(edit rng) }
    for edit coordinate in leg.cabin { coordinate += jitter(edit rng) }
    leg.shortest += jitter(edit rng)
    leg.longest += jitter(edit rng)
  }

  platform
}

// Returns any box of the grid that has just one value along each of the `single` axes.
pub fn random_box(edit rng: random.Rng, mapped: Grid, single: [Axis]) -> PoseBox {
  var box = mapped.whole()
  for axis, edit side in box.sides {
    a = i32(rng.below(side.size()))
    b = if single.has(Axis.all[axis]) { a } else { i32(rng.below(side.size())) }
    side = Side { first: min(a, b), last: max(a, b) }
  }

  box
}

pub fn shuffled_axes(edit rng: random.Rng) -> List<Axis> {
  var axes = copy Axis.all
  rng.shuffle(edit axes)
  axes
}

// Returns how many poses a block has along one side, and leaves the others what's left of `room`.
fn side_size(edit rng: random.Rng, edit room: Int) -> Int {
  size = 1 + rng.below(min(room, if rng.below(4) == 0 { 63 } else { 9 }))
  room /= size
  size
}

fn jitter(edit rng: random.Rng) -> Thousandths { Thousandths.units(rng.below(200_001) - 100_000) }

// Returns a number up to `most`, with each number of digits about as likely.
fn any_size(edit rng: random.Rng, most: Int) -> Int {
  rng.below((most >> rng.below(most.to_radix(2, 1).size)) + 1)
}

fn signed(edit rng: random.Rng, reach: Int) -> Int { rng.below(2 * reach + 1) - reach }
