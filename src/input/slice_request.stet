// The slices that a user asks for, written as in x,z or x,z,roll=-10:10,yaw=-5.
import ../geometry/grid { Axis, Grid }
import ../views/slice { Slice }
import ./holds { Holds }

// No axis is named twice.
pub type SliceRequest { across: Axis, up: Axis, holds: Holds } where across != up

pub SliceRequest is Shown {
  fn text(self) -> Text { "{@across.name},{@up.name}{@holds}" }
}

pub SliceRequest is FromText {
  misfit = "must name two axes and may hold others, each once, at a value or a rising FROM:TO, as in x,z or x,z,roll=-10:10"

  fn read(text: Str) -> SliceRequest? {
    parts = text.split(',').list()
    across = try Axis.from_name(try parts.get(0))
    up = try Axis.from_name(try parts.get(1))
    holds = try Holds.read(parts[2..])
    if up == across or [across, up].any(axis => holds.values_of(axis) is not none) { return none }
    SliceRequest { across, up, holds }
  }
}

pub fn SliceRequest.slice(self, mapped: Grid) -> Slice {
  claim never panics

  Slice { across: @across, up: @up, held: @holds.poses(mapped) }
}
