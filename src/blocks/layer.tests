import ../tests/generators { SmallResolution }
import ../tests/samples

// Lists every box that splitting makes if none is ever settled.
fn add_splits(mapper: Mapper, box: PoseBox, edit boxes: List<(PoseBox, Role)>) {
  axis = mapper.axis_to_split(box) else return boxes.push((box, :smallest))
  boxes.push((box, :splittable))
  (lower, upper) = box.halves(axis)
  add_splits(mapper, lower, edit boxes)
  add_splits(mapper, upper, edit boxes)
}

fn expect_each_box_once(mapper: Mapper) {
  whole = mapper.grid.whole()
  var expected = List<(PoseBox, Role)>(), found = List<(PoseBox, Role)>()
  add_splits(mapper, whole, edit expected)
  for layer in layers_of(mapper, whole) {
    var listed = List<Sides>()
    layer.list(whole.angles(), edit listed)
    expect listed.size == layer.count(whole.angles())
    for angles in listed {
      for x in layer.xs {
        for y in layer.ys {
          for z in layer.zs {
            found.push((PoseBox { sides: [x, y, z, angles[0], angles[1], angles[2]] }, layer.role))
          }
        }
      }
    }
  }

  expect found.size == expected.size and Set.of(found) == Set.of(expected)
}

test "the layers have each box that splitting can make, once" (
  seed: u64,
  resolution: SmallResolution,
) {
  (platform, grid) = generators.random_block_case(seed, max_poses: 2000)
  expect_each_box_once(Mapper(platform, grid, resolution))
}

test "they do when sides tie, even because no angle moves a mount" {
  var platform = samples.trainer()
  if each(false, true) {
    for edit leg in platform.legs { leg.cabin = [0; 3] }
  }

  grid = samples.grid_of([(:x, 0, 4, 1), (:z, 0, 4, 2), (:roll, 0, 4, 1), (:yaw, 0, 6, 1)])
  expect_each_box_once(Mapper(platform, grid))
}
