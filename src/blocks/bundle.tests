import ../geometry/grid { Axis }
import ../map/mapper { Mapper }
import ../tests/generators
import ./layer

test "each lane has the offsets of its own angles, which lie between the bundle's ends" (
  seed: u64,
) {
  (platform, mapped) = generators.random_case(seed)
  (whole, axes) = (mapped.whole(), [Axis.roll, :pitch, :yaw])
  tables = [
    TurnTable(mapped.range(:roll), whole.side(:roll)),
    TurnTable(mapped.range(:pitch), whole.side(:pitch)),
    TurnTable(mapped.range(:yaw), whole.side(:yaw)),
  ]

  stack = Stack(mapped.range(:z), whole.side(:z), [whole.side(:z)], :boxes)
  var listed = List<Sides>(), bundle = Bundle()
  for each_layer in layer.layers_of(Mapper(platform, mapped), whole) {
    each_layer.list(whole.angles(), edit listed)
  }

  for boxes in listed.chunks(lanes - 1) {
    bundle.set_angles(boxes, tables, :boxes)
    bundle.bound_legs(platform.legs, 0b111111, stack)
    expect bundle.weights.sum() == boxes.size
    for lane, angles in boxes {
      turns = List.filled_by(3, i => Turn.over(mapped.range(axes[i]).span(angles[i])))
      for i, leg in platform.legs {
        offset = leg.offset(Attitude { roll: turns[0], pitch: turns[1], yaw: turns[2] })
        expect bundle.offset(i, lane) == offset
        for axis, own in [offset.x, offset.y, offset.z.plus(Interval.exactly(stack.lowest))] {
          ends = bundle.offsets[i][axis].ends
          expect ends.least_low <= gauge.length(i32(own.low)) <= ends.most_low
          expect ends.least_high <= gauge.length(i32(own.high)) <= ends.most_high
        }
      }
    }
  }
}
