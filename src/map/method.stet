// Chooses the quickest way to count a box's boxes. They all give the same tally.
import ../blocks/block
import ../blocks/gauge { lanes }
import ../blocks/tile { tile_side }
import ../geometry/grid { Axis, PoseBox, axis_count }
import ./mapper { Mapper }

// `blocks` splits the box until its parts are blocks, `walk` is `Mapper.walk` and `plain` is
// `Mapper.split_plainly`.
pub type Method = blocks | walk | plain

// A block only repays the work of setting it up if it could split into `least_boxes`. At its best
// it's over 20 times as quick as splitting, so it can do `most_waste` times the work that's needed.
pub data BlockRule { least_boxes: Int = 32_768, most_waste: F64 = 13.0 }

// A walk only gains if it meets the same positions and the same angles about this many times.
const least_reuse = 16

pub fn Method.best(mapper: Mapper, box: PoseBox, rule: BlockRule) -> Method {
  if suits_blocks(mapper, box, rule) { return :blocks }
  var counts = [1; 2]
  for axis, side in box.sides { counts[axis / 3] *= side.size().ceil_div(mapper.resolution) }
  if min(counts[0], counts[1]) >= least_reuse { :walk } else { :plain }
}

// With steps along z that are finer than this share of a leg, too many estimates are unsure.
const most_steps_per_leg = 50_000

fn suits_blocks(mapper: Mapper, box: PoseBox, rule: BlockRule) -> Bool {
  step = mapper.grid.range(:z).step
  if mapper.platform.legs.any(leg => leg.longest.units > most_steps_per_leg * step) { return false }
  sizes = block_sizes(mapper, box)
  (columns, angles) = (sizes[0] * sizes[1], sizes[3] * sizes[4] * sizes[5])
  if columns * sizes[2] * angles < rule.least_boxes { return false }

  // Lanes are wasted if there are few angles or few columns.
  idle = max(F64(lanes) / F64(angles), 1.0) * max(F64(tile_side * tile_side) / F64(columns), 1.0)

  // Splitting only works within the finest step of the envelope, but a block works on everything
  // that's within the coarsest. If z doesn't vary, that becomes a whole tile.
  var finest = Int.max_value(), coarsest = 1
  for axis, length in mapper.step_lengths {
    if sizes[axis] > 1 {
      (finest, coarsest) = (min(finest, max(length, 1)), max(coarsest, length))
    }
  }

  depth = if sizes[2] > 1 { coarsest } else { tile_side * coarsest }
  idle * max(F64(depth) / F64(finest), 1.0) <= rule.most_waste
}

// Returns about how many of the smallest boxes the blocks within a box have along each axis.
fn block_sizes(mapper: Mapper, box: PoseBox) -> [Int; axis_count] {
  // Splitting keeps a box's sides about equally long, so the first limit that's met sets them all.
  var length = Int.max_value(), sizes = [0; axis_count]
  for i, axis in Axis.all {
    if box.side(axis).size() > block.longest_side(axis) {
      length = min(length, (block.longest_side(axis) - 1) * mapper.step_lengths[i])
    }
  }

  for i, side in box.sides {
    poses = min(side.size() - 1, length / max(mapper.step_lengths[i], 1)) + 1
    sizes[i] = poses.ceil_div(mapper.resolution)
  }

  sizes
}
