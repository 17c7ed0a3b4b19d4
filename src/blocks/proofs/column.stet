// Why a whole square root finds just where a limit cuts a column.
part of column

// The upper or the lower bound on a leg's squared length, some way above a column's lowest pose.
spec fn bound_on_square(foot: VectorBounds, up: Int, is_upper: Bool) -> Int {
  if is_upper {
    farthest(foot.x) * farthest(foot.x)
      + farthest(foot.y) * farthest(foot.y)
      + (foot.z.high + up) * (foot.z.high + up)
  } else {
    nearest(foot.x) * nearest(foot.x)
      + nearest(foot.y) * nearest(foot.y)
      + (foot.z.low + up) * (foot.z.low + up)
  }
}

spec fn nearest(span: Interval) -> Int { max(max(span.low, -span.high), 0) }
spec fn farthest(span: Interval) -> Int { max(-span.low, span.high) }

proof fn root_counts_levels(room: Int, root: Int, rise: Int, step: Int, level: Int) {
  require rise > 0, step > 0, level >= 0
  claim if room < rise * rise { room < (rise + level * step) * (rise + level * step) }
  claim if rise * rise <= room and 0 <= root and root * root <= room < (root + 1) * (root + 1) {
    rise <= root
      and (level <= (root - rise) / step) == ((rise + level * step) * (rise + level * step) <= room)
  }

  height = rise + level * step
  prove if rise <= root { (level <= (root - rise) / step) == (height <= root) }
}
