// Why a region's verdict is the map's, though most of its boxes are never made.
part of mapper

// Each box of a map is a part of it, and has any side that was too small to split.
proof fn box_is_a_part(mapper: Mapper, box: PoseBox, marked: MarkedBox) {
  require mapper.grid.has(box), mapper.map_of(box).has(marked)
  decreases box.extent()
  claim box.includes(marked.box)
  claim every axis in 0..axis_count {
    box.sides[axis].size() > mapper.resolution or marked.box.sides[axis] == box.sides[axis]
  }

  claim marked.verdict is :uncertain or mapper.settled_verdict(marked.box) == marked.verdict

  if mapper.settled_verdict(box) is none and mapper.widest_axis(box) is some(axis) {
    (lower, upper) = box.halves(axis)
    box_is_a_part(mapper, if mapper.map_of(lower).has(marked) { lower } else { upper }, marked)
  }
}

proof fn boxes_are_apart(mapper: Mapper, box: PoseBox, a: MarkedBox, b: MarkedBox) {
  require mapper.grid.has(box), mapper.map_of(box).has(a), mapper.map_of(box).has(b)
  decreases box.extent()
  claim a == b or not a.box.overlaps(b.box)

  if mapper.settled_verdict(box) is none and mapper.widest_axis(box) is some(axis) {
    (lower, upper) = box.halves(axis)
    a_half = if mapper.map_of(lower).has(a) { lower } else { upper }
    b_half = if mapper.map_of(lower).has(b) { lower } else { upper }
    box_is_a_part(mapper, a_half, a)
    box_is_a_part(mapper, b_half, b)
    if a_half == b_half { boxes_are_apart(mapper, a_half, a, b) }
  }
}

// If a box names a limit, the inner bounds of each piece that it came from allow for that.
proof fn named_limit_is_foreseen(mapper: Mapper, piece: Piece, marked: MarkedBox, limit: Limit) {
  require mapper.is_sound(piece), mapper.map_of(piece.box).has(marked)
  require marked.verdict == :impossible(limit)
  claim has_leg(piece.open_legs, limit.leg) and mapper.may_be_past(piece.box, limit)

  box_is_a_part(mapper, piece.box, marked)
  fit_is_inherited(mapper, piece.box, marked.box, limit.leg)
  leg = mapper.platform.legs[limit.leg]
  (spans, own) = (mapper.grid.spans(piece.box), mapper.grid.spans(marked.box))
  named_limit_is_passed(mapper, marked.box, limit)
  inner_bounds.parts_surround(leg, spans, mapper.splits(piece.box), own)
}

proof fn named_limit_is_passed(mapper: Mapper, box: PoseBox, limit: Limit) {
  require mapper.grid.has(box), mapper.settled_verdict(box) == Verdict.impossible(limit)

  spec leg = mapper.platform.legs[limit.leg]
  claim mapper.fit(box, limit.leg) is not :within
  claim leg.least_past(limit.stop, leg.square_over(mapper.grid.spans(box))) > 0

  prove mapper.fit(box, limit.leg)
    == if limit.stop is :too_short { Fit.too_short } else { Fit.too_long }
}

// Each pose of a region is in one of its boxes, so it's reachable if they all are.
proof fn reachable_region_is_true(mapper: Mapper, region: PoseBox) {
  require mapper.grid.has(region), mapper.is_verdict_over(region, :reachable)
  claim mapper.is_truly_reachable(region)

  prove every point: Point, pose: ExactPose {
    if region.has(point) and mapper.covers(PoseBox.only(point), pose) {
      mapper.is_true_at(:reachable, pose)
    }
  } by {
    point_is_reachable(mapper, mapper.grid.whole(), region, point)
    prove every leg in 0..leg_count { mapper.platform.legs[leg].has_fit(pose, :within) } by {
      fit_is_true(mapper, PoseBox.only(point), leg, pose)
    }
  }
}

proof fn point_is_reachable(mapper: Mapper, box: PoseBox, region: PoseBox, point: Point) {
  require mapper.grid.has(box), box.has(point), region.has(point)
  require every marked in mapper.map_of(box) {
    if marked.box.overlaps(region) { marked.verdict is :reachable }
  }

  decreases box.extent()
  claim mapper.settled_verdict(PoseBox.only(point)) is some(:reachable)

  if mapper.settled_verdict(box) is none and mapper.widest_axis(box) is some(axis) {
    (lower, upper) = box.halves(axis)
    point_is_reachable(mapper, if lower.has(point) { lower } else { upper }, region, point)
  } else {
    prove box.overlaps(region)
    verdict_is_inherited(mapper, box, PoseBox.only(point))
  }
}
