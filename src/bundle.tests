import ./grid { Axis }
import ./layer
import ./mapper { Mapper }
import ./model

test "each lane has the offsets of its own angles, and the hulls hold them all" (seed: u64) {
  (platform, mapped) = model.random_case(seed)
  (whole, axes) = (mapped.whole(), [Axis.roll, :pitch, :yaw])
  tables = [
    TurnTable(mapped.range(:roll), whole.side(:roll)),
    TurnTable(mapped.range(:pitch), whole.side(:pitch)),
    TurnTable(mapped.range(:yaw), whole.side(:yaw)),
  ]

  stack = Stack(mapped.range(:z), whole.side(:z), [whole.side(:z)], :boxes)
  var listed = List<Angles>(), bundle = Bundle()
  for each_layer in layer.layers_of(Mapper(platform, mapped), whole) {
    each_layer.list(layer.angles_of(whole), edit listed)
  }

  for boxes in listed.chunks(lanes - 1) {
    bundle.set_angles(boxes, tables, :boxes)
    bundle.bound_legs(platform.legs, 0b111111, stack)
    expect bundle.weights.sum() == boxes.size
    for lane, angles in boxes {
      turns = List.filled_by(3, i => Turn.over(mapped.range(axes[i]).span(angles[i])))
      for i, leg in platform.legs {
        offset = leg.offset(Attitude { roll: turns[0], pitch: turns[1], yaw: turns[2] })
        expect bundle.offset(i, lane) == offset
        (own, hull) = (Hull.of(offset, stack), bundle.hulls[i])
        expect hull.x_low <= own.x_low and own.x_high <= hull.x_high
        expect hull.y_low <= own.y_low and own.y_high <= hull.y_high
        expect hull.z_low <= own.z_low and own.z_high <= hull.z_high
      }
    }
  }
}
