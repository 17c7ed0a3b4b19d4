// Why counting the boxes that pass each test, with no regard to their wholes, gives the map's
// tally.
part of block

// The boxes that can be split, those that can't, or the poses of those that can't.
spec type Measure = splittable | smallest | poses

spec fn are_passes(found: Passes, mapper: Mapper, box: PoseBox, measure: Measure) -> Bool {
  found.within == passing(mapper, box, measure, :within)
    and found.possible == passing(mapper, box, measure, :possible)
}

// Measures the boxes that pass a test, among all that splitting would make if it never stopped
// early.
spec fn passing(mapper: Mapper, box: PoseBox, measure: Measure, test: Test) -> Int {
  decreases box.extent()

  does_pass = match test {
    :within => mapper.settled_verdict(box) is some(:reachable)
    :possible => mapper.settled_verdict(box) is not some(:impossible(_))
  }

  axis = mapper.widest_axis(box) else {
    return if not does_pass or measure is :splittable {
      0
    } else if measure is :poses {
      box.volume()
    } else {
      1
    }
  }

  (lower, upper) = box.halves(axis)
  Int(does_pass and measure is :splittable)
    + passing(mapper, lower, measure, test)
    + passing(mapper, upper, measure, test)
}

spec fn by_layers(mapper: Mapper, box: PoseBox, figure: Figure) -> Int {
  unsettled_splits =
    passing(mapper, box, :splittable, :possible) - passing(mapper, box, :splittable, :within)
  reachable = passing(mapper, box, :smallest, :within) - passing(mapper, box, :splittable, :within)
  uncertain = passing(mapper, box, :smallest, :possible) - passing(mapper, box, :smallest, :within)
  (within, possible) =
    (passing(mapper, box, :poses, :within), passing(mapper, box, :poses, :possible))
  match figure.kind {
    :reachable => if figure.is_poses { within } else { reachable }
    :uncertain => if figure.is_poses { possible - within } else { uncertain }
    :impossible => if figure.is_poses {
      box.volume() - possible
    } else {
      1 + unsettled_splits - reachable - uncertain
    }
  }
}

proof fn layers_give_the_tally(mapper: Mapper, box: PoseBox) {
  require mapper.grid.has(box)
  claim every figure: Figure {
    figure.of_all(mapper.map_of(box)) == by_layers(mapper, box, figure)
  } by {
    layers_give_the_figure(mapper, box, figure)
  }
}

proof fn layers_give_the_figure(mapper: Mapper, box: PoseBox, figure: Figure) {
  require mapper.grid.has(box)
  decreases box.extent()
  claim figure.of_all(mapper.map_of(box)) == by_layers(mapper, box, figure)

  verdict_is_inherited(mapper, box, box)
  match mapper.settled_verdict(box) {
    some(:reachable) => reachable_parts_all_pass(mapper, box)
    some(_) => prove every measure: Measure, test: Test {
      passing(mapper, box, measure, test) == 0
    } by {
      impossible_parts_never_pass(mapper, box, measure, test)
    }
    none => if mapper.widest_axis(box) is some(axis) {
      (lower, upper) = box.halves(axis)
      layers_give_the_figure(mapper, lower, figure)
      layers_give_the_figure(mapper, upper, figure)
      prove mapper.map_of(box) == mapper.map_of(lower) + mapper.map_of(upper)
      prove by_layers(mapper, box, figure)
        == by_layers(mapper, lower, figure) + by_layers(mapper, upper, figure)
    }
  }
}

proof fn impossible_parts_never_pass(mapper: Mapper, box: PoseBox, measure: Measure, test: Test) {
  require mapper.grid.has(box), mapper.settled_verdict(box) is some(:impossible(_))
  decreases box.extent()
  claim passing(mapper, box, measure, test) == 0

  if mapper.widest_axis(box) is some(axis) {
    (lower, upper) = box.halves(axis)

    // Both halves have the box's verdict.
    verdict_is_inherited(mapper, box, lower)
    verdict_is_inherited(mapper, box, upper)
    impossible_parts_never_pass(mapper, lower, measure, test)
    impossible_parts_never_pass(mapper, upper, measure, test)
  }
}

proof fn reachable_parts_all_pass(mapper: Mapper, box: PoseBox) {
  require mapper.grid.has(box), mapper.settled_verdict(box) is some(:reachable)
  decreases box.extent()
  claim passing(mapper, box, :smallest, :within) == passing(mapper, box, :splittable, :within) + 1
  claim passing(mapper, box, :poses, :within) == box.volume()
  claim every measure: Measure {
    passing(mapper, box, measure, :possible) == passing(mapper, box, measure, :within)
  }

  if mapper.widest_axis(box) is some(axis) {
    (lower, upper) = box.halves(axis)

    // Both halves have the box's verdict.
    verdict_is_inherited(mapper, box, lower)
    verdict_is_inherited(mapper, box, upper)
    reachable_parts_all_pass(mapper, lower)
    reachable_parts_all_pass(mapper, upper)
  }
}
