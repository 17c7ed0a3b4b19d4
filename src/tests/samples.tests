// The fixed platforms that tests share, and short ways to write a grid and to map it.
import ../geometry/grid { Axis, Grid, Range }
import ../geometry/platform { Leg, Platform }
import ../input/platform_file
import ../map/mapper { Mapper, MarkedBox, Piece }

pub const trainer_json: [u8] = embed "../../examples/trainer.json"

pub fn trainer() -> Platform { platform_file.parse(trainer_json) }

// This leg is exactly 5 mm long at any yaw, but only the right angles have no rounding.
pub const taut = Leg { base: [0, 0, -4], cabin: [3, 0, 0], shortest: 0, longest: 5 }

// These are in thousandths.
pub fn range(start: Int, end: Int, step: Int) -> Range {
  Range.of(start, end, step) else panic("that's a range")
}

pub fn stepped(start: Int, steps: Int, step: Int) -> Range {
  range(start, start + steps * step, step)
}

// Calls `range_of` on each of these axes in turn, and leaves the others at 0.
pub fn grid_by(axes: [Axis], range_of: fn(Axis) -> Range) -> Grid {
  var ranges = [Range.only(0); 6]
  for axis in axes { ranges[Int(axis)] = range_of(axis) }
  Grid(ranges)
}

// Makes a grid from each axis's start, end and step, in whole millimeters and degrees.
pub fn grid_of(ranges: [(Axis, Int, Int, Int)]) -> Grid {
  var all = [Range.only(0); 6]
  for (axis, start, end, step) in ranges {
    all[Int(axis)] = range(1000 * start, 1000 * end, 1000 * step)
  }

  Grid(all)
}

// Returns all of a piece's boxes by plain splitting, which is proved to give the map's.
pub fn plain_map_of(mapper: Mapper, piece: Piece) -> List<MarkedBox> {
  mapper.split_plainly(piece, Int.max_value()).marked
}

pub fn plain_map(mapper: Mapper) -> List<MarkedBox> { plain_map_of(mapper, mapper.whole()) }
