// The slices that a user asks for, written as in x,z or x,z,roll=10,yaw=-5.
import ./grid { Axis, Grid }
import ./slice { Slice }

// An axis that's held at a value.
data Hold { axis: Axis, value: Int }

// No axis is named twice.
pub type SliceRequest { across: Axis, up: Axis, holds: List<Hold> } where across != up

pub SliceRequest is Shown {
  fn text(self) -> Text {
    holds = @holds.map(hold => ",{hold.axis.name}={grid.value_text(hold.value)}")
    "{@across.name},{@up.name}{holds.join("")}"
  }
}

pub SliceRequest is FromText {
  misfit = "must name two axes and may hold others, each once, as in x,z or x,z,roll=10"

  fn read(text: Str) -> SliceRequest? {
    parts = text.split(',').list()
    across = try Axis.from_name(try parts.get(0))
    up = try Axis.from_name(try parts.get(1))
    if up == across { return none }
    var holds = List<Hold>()
    for part in parts[2..] {
      (name, value) = part.cut('=')
      axis = try Axis.from_name(name)
      if axis == across or axis == up or holds.any(hold => hold.axis == axis) { return none }
      holds.push(Hold { axis, value: try grid.parse_value(try value) })
    }

    SliceRequest { across, up, holds }
  }
}

// The request holds this axis at a value that the grid doesn't have.
pub data OffGrid { axis: Axis }

pub fn SliceRequest.slice(self, mapped: Grid) -> Slice {
  claim never panics

  var requested = Slice.through_middle(mapped, @across, @up)
  for Hold { axis, value } in @holds {
    index = mapped.range(axis).index_of(value) else fail OffGrid { axis }
    requested.held.sides[Int(axis)] = grid.Side.only(index)
  }

  requested
}
