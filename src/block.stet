// Counts the boxes that a block splits into, a layer at a time and without listing them.
//
// A half's bounds are never wider than its whole's. So a box is split just if it's splittable and
// unsettled, whatever became of the boxes around it, and the counts of each layer give the tally.
import ./bundle { Bundle, TurnTable }
import ./column { Test, Unit }
import ./gauge { Gauge, lanes }
import ./grid { PoseBox }
import ./layer { Angles, Layer }
import ./mapper { Mapper }
import ./platform { Attitude, Leg, VectorBounds, leg_count }
import ./sheet { Passes, Sheet }
import ./sweep { Sweep }
import ./tally { Count, Tally }
import ./tile { Hull, Tiles, tile_side }

// This keeps a block's tables small, and its counts exact in floats.
const max_side = 128

// A box whose sides are short enough to count, and in which the cabin stays above the base.
pub type Block { mapper: Mapper, box: PoseBox, gauge: Gauge, turns: [TurnTable; 3] }

pub fn Block.of(mapper: Mapper, box: PoseBox) -> Block? {
  if box.side(:z).size() > column.max_height { return none }
  if box.sides.any(side => side.size() > max_side) { return none }
  (legs, mapped) = (mapper.platform.legs, mapper.grid)
  attitude = mapper.attitude(box)
  position = VectorBounds {
    x: mapped.span(box, :x),
    y: mapped.span(box, :y),
    z: mapped.span(box, :z),
  }

  gauge = Gauge(legs, legs.map(leg => leg.offset(attitude)), position, mapped.range(:z).step)
  if gauge.least_rise <= 0.0 { return none }
  turns = [
    TurnTable(mapped.range(:roll), box.side(:roll)),
    TurnTable(mapped.range(:pitch), box.side(:pitch)),
    TurnTable(mapped.range(:yaw), box.side(:yaw)),
  ]

  Block { mapper, box, gauge, turns }
}

pub fn Block.tally(self) -> Tally {
  var splittable = Passes {}, smallest = Passes {}, poses = Passes {}
  for each_layer in layer.layers_of(@mapper, @box) {
    boxes = @count(each_layer, :boxes)
    match each_layer.role {
      :splittable => splittable = splittable.plus(boxes)
      :smallest => {
        smallest = boxes
        poses = if @mapper.resolution == 1 { boxes } else { @count(each_layer, :poses) }
      }
    }
  }

  // Each split makes one more box. That goes for the splits that are made, and also for those that
  // would cut a reachable box into its smallest ones.
  all_boxes = 1 + splittable.unsettled()
  reachable = Count { boxes: smallest.within - splittable.within, poses: poses.within }
  uncertain = Count { boxes: smallest.unsettled(), poses: poses.unsettled() }
  impossible = Count {
    boxes: all_boxes - reachable.boxes - uncertain.boxes,
    poses: @box.pose_count() - poses.possible,
  }

  Tally { reachable, impossible, uncertain }
}

fn Block.count(self, counted: Layer, unit: Unit) -> Passes {
  sheet = Sheet(@mapper.grid, @box, counted, unit)
  var scratch = Scratch {}
  @count_within(sheet, layer.angles_of(@box), sheet.all_tiles(), Int.max_value(), edit scratch)
}

data Scratch { boxes: List<Angles> = [], bundle: Bundle = Bundle(), sweep: Sweep = Sweep() }

// The tiles are narrowed again once the angles have been cut down by this much.
const narrowing_ratio = 4

// Splits the angles until they fit in a bundle, and drops the tiles and limits that the bounds
// settle on the way. The tiles were last narrowed for `narrowed_for` boxes of angles.
fn Block.count_within(
  self,
  sheet: Sheet,
  angles: Angles,
  tiles: Tiles,
  narrowed_for: Int,
  edit scratch: Scratch,
) -> Passes {
  count = sheet.layer.count(angles)
  if count == 0 or tiles.patches.is_empty() { return Passes {} }
  scratch.boxes.clear()
  if count <= lanes {
    sheet.layer.list(angles, edit scratch.boxes)
    return @count_bundle(sheet, tiles, edit scratch)
  }

  if count > 2 * lanes and count <= narrowed_for / narrowing_ratio {
    fewer = tiles.narrowed(@gauge, sheet.stack, @hulls(sheet, angles, tiles.legs()))
    return @count_within(sheet, angles, fewer, count, edit scratch)
  }

  var passes = Passes {}
  if sheet.layer.has(angles) {
    scratch.boxes.push(angles)
    passes = @count_bundle(sheet, tiles, edit scratch)
  }

  (lower, upper) = sheet.layer.halves(angles) else panic("angles with many boxes have halves")
  for half in [lower, upper] {
    passes = passes.plus(@count_within(sheet, half, tiles, narrowed_for, edit scratch))
  }

  passes
}

// Bounds the offsets of the legs whose bits are set.
fn Block.hulls(self, sheet: Sheet, angles: Angles, legs: u32) -> [Hull; leg_count] {
  attitude = Attitude {
    roll: @turns[0].get(angles[0]),
    pitch: @turns[1].get(angles[1]),
    yaw: @turns[2].get(angles[2]),
  }

  var hulls = [Hull {}; leg_count]
  for i, leg in @mapper.platform.legs {
    if (legs >> i) & 1 == 1 { hulls[i] = Hull.of(leg.offset(attitude), sheet.stack) }
  }

  hulls
}

fn Block.count_bundle(self, sheet: Sheet, tiles: Tiles, edit scratch: Scratch) -> Passes {
  scratch.bundle.set_angles(scratch.boxes, @turns, sheet.unit)
  scratch.bundle.bound_legs(@mapper.platform.legs, tiles.legs(), sheet.stack)
  scratch.sweep.count(sheet, @gauge, @mapper.platform, scratch.bundle, tiles)
}
