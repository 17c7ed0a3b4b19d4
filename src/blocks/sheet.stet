// A layer of a block, made ready to be counted.
import ../geometry/grid { Grid, PoseBox }
import ./column { Stack, Unit }
import ./layer { Layer }
import ./tile { Patch, Strip, Tiles }

pub data Sheet {
  layer: Layer,
  unit: Unit,
  stack: Stack,
  x_strips: List<Strip>,
  y_strips: List<Strip>,
  tiles: Tiles,
  // Whether each column has just one x and one y.
  has_single_columns: Bool,
}

pub fn Sheet.new(mapped: Grid, box: PoseBox, take counted: Layer, unit: Unit) -> Sheet {
  stack = Stack(mapped.range(:z), box.side(:z), counted.zs, unit)
  x_strips = tile.strips_of(mapped.range(:x), counted.xs, unit)
  y_strips = tile.strips_of(mapped.range(:y), counted.ys, unit)
  Sheet {
    unit,
    tiles: Tiles(x_strips, y_strips, stack),
    stack,
    x_strips,
    y_strips,
    has_single_columns: (counted.xs + counted.ys).all(side => side.size() == 1),
    layer: counted,
  }
}

pub inline fn Sheet.strips(self, patch: Patch, tile: Int) -> (read Strip, read Strip) {
  (@x_strips[patch.x_strip[tile]], @y_strips[patch.y_strip[tile]])
}

// How many boxes or poses pass each Test.
pub data Passes { within: Int = 0, possible: Int = 0 }

pub fn Passes.plus(self, other: Passes) -> Passes {
  Passes { within: @within + other.within, possible: @possible + other.possible }
}

pub fn Passes.unsettled(self) -> Int { @possible - @within }
