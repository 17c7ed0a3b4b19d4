// What it means for a box's verdict to be true, for the mapper's claims.
part of mapper

// The poses of a box, for these claims, include those between the grid's steps.
pub spec fn Mapper.covers(self, box: PoseBox, pose: ExactPose) -> Bool {
  @grid.covers(box, :x, pose.position.x)
    and @grid.covers(box, :y, pose.position.y)
    and @grid.covers(box, :z, pose.position.z)
    and @grid.covers(box, :roll, pose.attitude.roll.angle)
    and @grid.covers(box, :pitch, pose.attitude.pitch.angle)
    and @grid.covers(box, :yaw, pose.attitude.yaw.angle)
    and pose.attitude.roll.is_genuine()
    and pose.attitude.pitch.is_genuine()
    and pose.attitude.yaw.is_genuine()
}

pub spec fn Mapper.is_true_at(self, verdict: Verdict, pose: ExactPose) -> Bool {
  match verdict {
    :reachable => every leg in 0..leg_count { @platform.legs[leg].has_fit(pose, :within) }
    :impossible(Limit { leg, stop: :too_short }) => @platform.legs[leg].has_fit(pose, :too_short)
    :impossible(Limit { leg, stop: :too_long }) => @platform.legs[leg].has_fit(pose, :too_long)
    :uncertain => true
  }
}

// A piece is sound at a pose if the legs that it no longer checks are within their limits there.
pub spec fn Mapper.is_sound_at(self, piece: Piece, pose: ExactPose) -> Bool {
  if @covers(piece.box, pose) { @are_others_within(piece.open_legs, pose) } else { true }
}

pub spec fn Mapper.is_right_at(self, progress: Progress, pose: ExactPose) -> Bool {
  (every marked in progress.marked {
    if @covers(marked.box, pose) { @is_true_at(marked.verdict, pose) }
  }) and every piece in progress.unfinished { @is_sound_at(piece, pose) }
}

spec fn Mapper.are_others_within(self, legs: LegSet, pose: ExactPose) -> Bool {
  every leg in 0..leg_count {
    has_leg(legs, leg) or @platform.legs[leg].has_fit(pose, :within)
  }
}

spec fn Mapper.bounds(self, orientation: Orientation, legs: LegSet, pose: ExactPose) -> Bool {
  orientation.attitude.has(pose.attitude) and every leg in 0..leg_count {
    if has_leg(legs, leg) {
      orientation.offsets[leg].has(@platform.legs[leg].exact_offset(pose.attitude))
    }
  }
}

spec fn has_leg(legs: u8, leg: Int) -> Bool { 0 <= leg < leg_count and (legs >> leg) & 1 == 1 }

// Says whether two attitudes have the same turns, except perhaps around one axis.
spec fn agree_apart_from(axis: Axis, a: Attitude, b: Attitude) -> Bool {
  (axis is :roll or a.roll == b.roll)
    and (axis is :pitch or a.pitch == b.pitch)
    and (axis is :yaw or a.yaw == b.yaw)
}
