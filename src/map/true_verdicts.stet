// What it means for a box's verdict to be true, for the mapper's claims.
part of mapper

// The poses of a box, for these claims, include those between the grid's steps.
pub spec fn Mapper.covers(self, box: PoseBox, pose: ExactPose) -> Bool {
  @grid.covers(box, :x, pose.position.x)
    and @grid.covers(box, :y, pose.position.y)
    and @grid.covers(box, :z, pose.position.z)
    and @grid.covers(box, :roll, pose.attitude.roll.angle)
    and @grid.covers(box, :pitch, pose.attitude.pitch.angle)
    and @grid.covers(box, :yaw, pose.attitude.yaw.angle)
    and pose.attitude.roll.is_genuine()
    and pose.attitude.pitch.is_genuine()
    and pose.attitude.yaw.is_genuine()
}

pub spec fn Mapper.is_true_at(self, verdict: Verdict, pose: ExactPose) -> Bool {
  match verdict {
    :reachable => every leg in 0..leg_count { @platform.legs[leg].has_fit(pose, :within) }
    :impossible(Limit { leg, stop: :too_short }) => @platform.legs[leg].has_fit(pose, :too_short)
    :impossible(Limit { leg, stop: :too_long }) => @platform.legs[leg].has_fit(pose, :too_long)
    :uncertain => true
  }
}

// A box's verdict is true at each of its poses, and it's uncertain only if it's too small to split.
pub spec fn Mapper.is_true(self, marked: MarkedBox) -> Bool {
  opaque

  @grid.has(marked.box)
    and (every pose: ExactPose {
      if @covers(marked.box, pose) { @is_true_at(marked.verdict, pose) }
    })
    and (marked.verdict is not :uncertain
      or every side in marked.box.sides { side.size() <= @resolution })
}
