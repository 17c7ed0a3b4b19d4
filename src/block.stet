// Counts the boxes that a block splits into, a layer at a time and without listing them.
//
// A half's bounds are never wider than its whole's. So a box is split just if it's splittable and
// unsettled, whatever became of the boxes around it, and the counts of each layer give the tally.
import ./column { Test, Unit }
import ./gauge { Gauge, lanes }
import ./grid { PoseBox }
import ./layer { Angles, Layer }
import ./mapper { Mapper }
import ./platform { Attitude, Leg, VectorBounds, leg_count }
import ./sheet { Passes, Sheet }
import ./tally { Count, Tally }
import ./tile { Hull, Tiles, tile_side }
import ./trig { Turn }

// A box whose columns are short enough to count, and in which the cabin stays above the base.
pub type Block { mapper: Mapper, box: PoseBox, gauge: Gauge }

pub fn Block.of(mapper: Mapper, box: PoseBox) -> Block? {
  if box.side(:z).size() > column.max_height { return none }
  (legs, mapped) = (mapper.platform.legs, mapper.grid)
  attitude = attitude_over(mapper, layer.angles_of(box))
  position = VectorBounds {
    x: mapped.span(box, :x),
    y: mapped.span(box, :y),
    z: mapped.span(box, :z),
  }

  gauge = Gauge(legs, legs.map(leg => leg.offset(attitude)), position, mapped.range(:z).step)
  if gauge.least_rise <= 0.0 { return none }
  Block { mapper, box, gauge }
}

pub fn Block.tally(self) -> Tally {
  var splittable = Passes {}, smallest = Passes {}, poses = Passes {}
  for each_layer in layer.layers_of(@mapper, @box) {
    boxes = @count(each_layer, :boxes)
    match each_layer.role {
      :splittable => splittable = splittable.plus(boxes)
      :smallest => {
        smallest = boxes
        poses = if @mapper.resolution == 1 { boxes } else { @count(each_layer, :poses) }
      }
    }
  }

  // Each split makes one more box. That goes for the splits that are made, and also for those that
  // would cut a reachable box into its smallest ones.
  all_boxes = 1 + splittable.unsettled()
  reachable = Count { boxes: smallest.within - splittable.within, poses: poses.within }
  uncertain = Count { boxes: smallest.unsettled(), poses: poses.unsettled() }
  impossible = Count {
    boxes: all_boxes - reachable.boxes - uncertain.boxes,
    poses: @box.pose_count() - poses.possible,
  }

  Tally { reachable, impossible, uncertain }
}

fn Block.count(self, counted: Layer, unit: Unit) -> Passes {
  sheet = Sheet(@mapper.grid, @box, counted, unit)
  @count_within(sheet, layer.angles_of(@box), sheet.all_tiles())
}

// Splits the angles, and drops the tiles and limits that the bounds settle on the way.
fn Block.count_within(self, sheet: Sheet, angles: Angles, wider: Tiles) -> Passes {
  if sheet.layer.count(angles) == 0 { return Passes {} }
  tiles = wider.narrowed(@gauge, sheet.stack, @hulls(sheet, angles, wider.legs()))
  if tiles.patches.is_empty() { return Passes {} }
  own = if sheet.layer.has(angles) { @count_at(sheet, angles, tiles) } else { Passes {} }
  (lower, upper) = sheet.layer.halves(angles) else return own
  own.plus(@count_within(sheet, lower, tiles)).plus(@count_within(sheet, upper, tiles))
}

// Bounds the offsets of the legs whose bits are set.
fn Block.hulls(self, sheet: Sheet, angles: Angles, legs: u32) -> [Hull; leg_count] {
  attitude = attitude_over(@mapper, angles)
  var hulls = [Hull {}; leg_count]
  for i, leg in @mapper.platform.legs {
    if (legs >> i) & 1 == 1 { hulls[i] = Hull.of(leg.offset(attitude), sheet.stack) }
  }

  hulls
}

fn Block.count_at(self, sheet: Sheet, angles: Angles, tiles: Tiles) -> Passes {
  (legs, stack, attitude) = (@mapper.platform.legs, sheet.stack, attitude_over(@mapper, angles))
  offsets = legs.map(leg => leg.offset(attitude))
  var counts = [0; 2], weight = 1
  for side in angles { weight *= sheet.unit.weight(side) }
  for patch in tiles.patches {
    for lane in 0..lanes {
      (xs, ys) = (sheet.x_strips[patch.x_strip[lane]], sheet.y_strips[patch.y_strip[lane]])
      for i in 0..tile_side {
        for j in 0..tile_side {
          columns = (xs.weights[i] * ys.weights[j]).to_int() else panic("weights are whole")
          for test in Test.all {
            window = stack.narrowed(patch.window(lane), test, legs, patch.limits[lane], leg => {
              stack.foot(offsets[leg], xs.spans[i], ys.spans[j])
            })

            counts[Int(test)] += weight * columns * stack.count(test, window)
          }
        }
      }
    }
  }

  Passes { within: counts[0], possible: counts[1] }
}

fn attitude_over(mapper: Mapper, angles: Angles) -> Attitude {
  Attitude {
    roll: Turn.over(mapper.grid.range(:roll).span(angles[0])),
    pitch: Turn.over(mapper.grid.range(:pitch).span(angles[1])),
    yaw: Turn.over(mapper.grid.range(:yaw).span(angles[2])),
  }
}
