// Why the map keeps the rules in NOTES.md.
part of mapper

// Whatever the bounds settle about a leg over a box, they settle over each part of it.
pub proof fn fit_is_inherited(mapper: Mapper, box: PoseBox, part: PoseBox, leg: Int) {
  require mapper.grid.has(box), box.includes(part), 0 <= leg < leg_count
  claim mapper.fit(box, leg) is :undecided or mapper.fit(part, leg) == mapper.fit(box, leg)

  prove mapper.grid.has(part)
  prove every axis: Axis {
    mapper.grid.span(box, axis).includes(mapper.grid.span(part, axis))
  }

  trig.turn_narrows(mapper.grid.span(box, :roll), mapper.grid.span(part, :roll))
  trig.turn_narrows(mapper.grid.span(box, :pitch), mapper.grid.span(part, :pitch))
  trig.turn_narrows(mapper.grid.span(box, :yaw), mapper.grid.span(part, :yaw))
  own = mapper.platform.legs[leg]
  platform.offset_narrows(own, mapper.attitude(box), mapper.attitude(part))
  platform.fit_stays(
    own,
    own.offset(mapper.attitude(box)),
    own.offset(mapper.attitude(part)),
    mapper.position(box),
    mapper.position(part),
  )
}

// So each part of a reachable box is reachable, and each part of an impossible one is impossible.
pub proof fn verdict_is_inherited(mapper: Mapper, box: PoseBox, part: PoseBox) {
  require mapper.grid.has(box), box.includes(part)
  claim match mapper.settled_verdict(box) {
    some(:reachable) => mapper.settled_verdict(part) is some(:reachable)
    some(:impossible(_)) => mapper.settled_verdict(part) is some(:impossible(_))
    some(:uncertain) => false
    none => true
  }

  prove every leg in 0..leg_count {
    mapper.fit(box, leg) is :undecided or mapper.fit(part, leg) == mapper.fit(box, leg)
  } by {
    fit_is_inherited(mapper, box, part, leg)
  }
}

// Each pose of a box is in just one box of its map, and no other pose is in any.
pub proof fn map_covers_once(mapper: Mapper, box: PoseBox, point: Point) {
  require mapper.grid.has(box)
  decreases box.extent()
  claim mapper.map_of(box).sum(marked => marked.box.times_covered(point))
    == box.times_covered(point)

  if mapper.settled_verdict(box) is none and mapper.widest_axis(box) is some(axis) {
    map_covers_once(mapper, box.halves(axis).0, point)
    map_covers_once(mapper, box.halves(axis).1, point)
  }
}

pub proof fn map_is_true(mapper: Mapper, box: PoseBox) {
  require mapper.grid.has(box)
  decreases box.extent()
  claim every marked in mapper.map_of(box) { mapper.is_true(marked) }

  match mapper.settled_verdict(box) {
    some(verdict) => prove every pose: ExactPose {
      if mapper.covers(box, pose) { mapper.is_true_at(verdict, pose) }
    } by {
      prove every leg in 0..leg_count {
        mapper.platform.legs[leg].has_fit(pose, mapper.fit(box, leg))
      } by {
        fit_is_true(mapper, box, leg, pose)
      }
    }
    none => if mapper.widest_axis(box) is some(axis) {
      map_is_true(mapper, box.halves(axis).0)
      map_is_true(mapper, box.halves(axis).1)
    }
  }
}

proof fn fit_is_true(mapper: Mapper, box: PoseBox, leg: Int, pose: ExactPose) {
  require mapper.grid.has(box), 0 <= leg < leg_count, mapper.covers(box, pose)
  claim mapper.platform.legs[leg].has_fit(pose, mapper.fit(box, leg))

  prove mapper.attitude(box).has(pose.attitude)
}

proof fn part_is_sound(mapper: Mapper, piece: Piece, part: PoseBox) {
  require mapper.is_sound(piece), piece.box.includes(part)
  claim mapper.is_sound(Piece { box: part, open_legs: piece.open_legs })

  prove every leg in 0..leg_count {
    mapper.fit(piece.box, leg) is not :within or mapper.fit(part, leg) is :within
  } by {
    fit_is_inherited(mapper, piece.box, part, leg)
  }
}

// Says whether a decision is the one that the map makes of a box.
spec fn Mapper.is_decided(self, box: PoseBox, decision: Decision) -> Bool {
  match decision {
    :mark(verdict) => @map_of(box) == [MarkedBox { box, verdict }]
    :split(axis, open_legs) => box.side(axis).size() > 1
      and @is_sound(Piece { box, open_legs })
      and @map_of(box) == @map_of(box.halves(axis).0) + @map_of(box.halves(axis).1)
  }
}

spec fn Mapper.is_oriented(self, orientation: Orientation, piece: Piece) -> Bool {
  @grid.has(piece.box)
    and orientation.attitude == @attitude(piece.box)
    and every leg in 0..leg_count {
      if has_leg(piece.open_legs, leg) {
        orientation.offsets[leg] == @platform.legs[leg].offset(orientation.attitude)
      }
    }
}

// Says whether two attitudes have the same turns, except perhaps around one axis.
spec fn agree_apart_from(axis: Axis, a: Attitude, b: Attitude) -> Bool {
  (axis is :roll or a.roll == b.roll)
    and (axis is :pitch or a.pitch == b.pitch)
    and (axis is :yaw or a.yaw == b.yaw)
}

proof fn first_limit_is_named(mapper: Mapper, box: PoseBox, leg: Int) {
  require mapper.grid.has(box), 0 <= leg < leg_count
  claim if every lower in 0..leg { mapper.fit(box, lower) is :within | :undecided } {
    verdict = mapper.settled_verdict(box)
    match mapper.fit(box, leg) {
      :too_short => verdict == Verdict.impossible(Limit { leg: u8(leg), stop: :too_short })
      :too_long => verdict == Verdict.impossible(Limit { leg: u8(leg), stop: :too_long })
      :within | :undecided => true
    }
  }
}

// If no leg is past a limit and one is undecided, the map splits the box if it can.
proof fn open_box_is_split(mapper: Mapper, box: PoseBox, open_leg: Int) {
  require mapper.grid.has(box), 0 <= open_leg < leg_count
  claim if mapper.fit(box, open_leg) is :undecided
      and every leg in 0..leg_count { mapper.fit(box, leg) is :within | :undecided } {
    mapper.map_of(box) == match mapper.widest_axis(box) {
      some(axis) => mapper.map_of(box.halves(axis).0) + mapper.map_of(box.halves(axis).1)
      none => [MarkedBox { box, verdict: :uncertain }]
    }
  }
}

// Says whether a piece is one that splitting the whole grid could come to.
spec fn Mapper.is_on_map(self, piece: Piece) -> Bool {
  @is_sound(piece) and every marked in @map_of(piece.box) { @map().has(marked) }
}

proof fn progress_covers_once(
  mapper: Mapper,
  piece: Piece,
  marked: [MarkedBox],
  unfinished: [Piece],
  point: Point,
) {
  require mapper.grid.has(piece.box), mapper.carries_on(piece, marked, unfinished)
  claim marked.sum(each => each.box.times_covered(point))
      + unfinished.sum(rest => rest.box.times_covered(point))
    == piece.box.times_covered(point)

  map_covers_once(mapper, piece.box, point)
  maps_cover_once(mapper, unfinished, point)
}

proof fn maps_cover_once(mapper: Mapper, pieces: [Piece], point: Point) {
  require every piece in pieces { mapper.is_sound(piece) }
  claim mapper.map_of_all(pieces).sum(marked => marked.box.times_covered(point))
    == pieces.sum(piece => piece.box.times_covered(point))

  if pieces.last() is some(last) {
    maps_cover_once(mapper, pieces[..pieces.size - 1], point)
    map_covers_once(mapper, last.box, point)
  }
}

// A box's map has as many poses as it does, so no count of the map can pass the grid's limit.
pub proof fn map_keeps_volume(mapper: Mapper, box: PoseBox) {
  require mapper.grid.has(box)
  decreases box.extent()
  claim volume(mapper.map_of(box)) == box.volume()
  claim every marked in mapper.map_of(box) { marked.box.is_countable() }

  grid.boxes_are_countable(mapper.grid, box)
  if mapper.settled_verdict(box) is none and mapper.widest_axis(box) is some(axis) {
    map_keeps_volume(mapper, box.halves(axis).0)
    map_keeps_volume(mapper, box.halves(axis).1)
  }
}

proof fn halves_differ_along(mapper: Mapper, box: PoseBox, axis: Axis) {
  require mapper.grid.has(box), box.side(axis).size() > 1
  claim agree_apart_from(axis, mapper.attitude(box), mapper.attitude(box.halves(axis).0))
  claim agree_apart_from(axis, mapper.attitude(box), mapper.attitude(box.halves(axis).1))
}
