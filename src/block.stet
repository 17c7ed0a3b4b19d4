// Counts the boxes that a block splits into, a layer at a time and without listing them.
//
// A half's bounds are never wider than its whole's. So a box is split just if it's splittable and
// unsettled, whatever became of the boxes around it, and the counts of each layer give the tally.
import ./column { Stack, Test, Unit, all_limits }
import ./grid { PoseBox }
import ./layer { Angles, Layer }
import ./mapper { Mapper }
import ./platform { Attitude }
import ./tally { Count, Tally }
import ./trig { Turn }

// A box whose columns are short enough to count, and in which the cabin stays above the base.
pub type Block { box: PoseBox }

pub fn Block.of(mapper: Mapper, box: PoseBox) -> Block? {
  if box.side(:z).size() > column.max_height { return none }
  attitude = attitude_over(mapper, layer.angles_of(box))
  lowest = mapper.grid.span(box, :z).low
  if mapper.platform.legs.any(leg => leg.offset(attitude).z.low + lowest <= 0) { return none }
  Block { box }
}

// How many boxes or poses pass each Test.
data Passes { within: Int = 0, possible: Int = 0 }

fn Passes.plus(self, other: Passes) -> Passes {
  Passes { within: @within + other.within, possible: @possible + other.possible }
}

fn Passes.unsettled(self) -> Int { @possible - @within }

pub fn Block.tally(self, mapper: Mapper) -> Tally {
  var splittable = Passes {}, smallest = Passes {}, poses = Passes {}
  for each_layer in layer.layers_of(mapper, @box) {
    boxes = @count(mapper, each_layer, :boxes)
    match each_layer.role {
      :splittable => splittable = splittable.plus(boxes)
      :smallest => {
        smallest = boxes
        poses = if mapper.resolution == 1 { boxes } else { @count(mapper, each_layer, :poses) }
      }
    }
  }

  // Each split makes one more box. That goes for the splits that are made, and also for those that
  // would cut a reachable box into its smallest ones.
  all_boxes = 1 + splittable.unsettled()
  reachable = Count { boxes: smallest.within - splittable.within, poses: poses.within }
  uncertain = Count { boxes: smallest.unsettled(), poses: poses.unsettled() }
  impossible = Count {
    boxes: all_boxes - reachable.boxes - uncertain.boxes,
    poses: @box.pose_count() - poses.possible,
  }

  Tally { reachable, impossible, uncertain }
}

fn Block.count(self, mapper: Mapper, counted: Layer, unit: Unit) -> Passes {
  (legs, mapped) = (mapper.platform.legs, mapper.grid)
  stack = Stack(mapped.range(:z), @box.side(:z), counted.zs, unit)
  var listed = List<Angles>(), passes = Passes {}
  counted.list(layer.angles_of(@box), edit listed)
  for angles in listed {
    attitude = attitude_over(mapper, angles)
    offsets = legs.map(leg => leg.offset(attitude))
    for x in counted.xs {
      for y in counted.ys {
        weight = unit.weight(angles[0]) * unit.weight(angles[1]) * unit.weight(angles[2])
          * unit.weight(x) * unit.weight(y)
        counts = Test.all.map(test => {
          window = stack.narrowed(stack.whole(), test, legs, all_limits, leg => {
            stack.foot(offsets[leg], mapped.range(:x).span(x), mapped.range(:y).span(y))
          })

          weight * stack.count(test, window)
        })

        passes = passes.plus(Passes { within: counts[0], possible: counts[1] })
      }
    }
  }

  passes
}

fn attitude_over(mapper: Mapper, angles: Angles) -> Attitude {
  Attitude {
    roll: Turn.over(mapper.grid.range(:roll).span(angles[0])),
    pitch: Turn.over(mapper.grid.range(:pitch).span(angles[1])),
    yaw: Turn.over(mapper.grid.range(:yaw).span(angles[2])),
  }
}
