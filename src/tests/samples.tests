// The fixed platforms and grids that tests share.
import ../grid { Axis, Grid, Range }
import ../platform { Platform }

pub const trainer_json: [u8] = embed "../../examples/trainer.json"

pub fn trainer() -> Platform { Platform.parse(trainer_json) }

// Makes a grid from each axis's start, end and step, in whole millimeters and degrees.
pub fn grid_of(ranges: [(Axis, Int, Int, Int)]) -> Grid {
  var all = [Range.only(0); 6]
  for (axis, start, end, step) in ranges {
    all[Int(axis)] = Range.of(1000 * start, 1000 * end, 1000 * step) else panic("that's a range")
  }

  Grid(all)
}
