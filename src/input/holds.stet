// The values that a request gives to axes, written as in roll=-10:10,yaw=5.
import ../geometry/grid { Axis, Grid, PoseBox, Side }
import ../geometry/interval { Interval }

data Hold { axis: Axis, values: Interval } where values.low <= values.high

// No axis is named twice.
pub type Holds { holds: List<Hold> }

pub fn Holds.read(parts: [Str]) -> Holds? {
  var read_so_far = Holds { holds: [] }
  for part in parts {
    (name, values) = part.cut('=')
    axis = try Axis.from_name(name)
    (from, to) = (try values).cut(':')
    (low, high) = (try grid.parse_value(from), try grid.parse_value(to else from))
    if high < low or read_so_far.values_of(axis) is not none { return none }
    read_so_far.holds.push(Hold { axis, values: Interval { low, high } })
  }

  read_so_far
}

// Each hold has a comma before it, as it follows a request's axes.
pub Holds is Shown {
  fn text(self) -> Text {
    @holds.map(hold => ",{grid.span_text(hold.axis, hold.values)}").join("")
  }
}

pub fn Holds.values_of(self, axis: Axis) -> Interval? {
  @holds.first_where(hold => hold.axis == axis)?.values
}

// The request gives this axis a value that the grid doesn't have.
pub data OffGrid { axis: Axis }

// An axis with no value is at the middle of its range.
pub fn Holds.poses(self, mapped: Grid) -> PoseBox {
  claim never panics

  var poses = mapped.middle()
  for Hold { axis, values } in @holds {
    first = mapped.range(axis).index_of(values.low) else fail OffGrid { axis }
    last = mapped.range(axis).index_of(values.high) else fail OffGrid { axis }
    poses = poses.with_side(axis, Side { first, last })
  }

  poses
}
