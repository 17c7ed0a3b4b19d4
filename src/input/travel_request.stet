// The travels that a user asks for, written as in x,z or x,z,roll=-10:10,z=-50:50.
import ../geometry/grid { Axis, Grid }
import ../views/travel { Travel }
import ./holds { Holds }

// No axis moves twice. A hold on one that moves says where it starts.
pub type TravelRequest { axes: List<Axis>, holds: Holds }

pub TravelRequest is Shown {
  fn text(self) -> Text { "{@axes.map(axis => axis.name).join(",")}{@holds}" }
}

pub TravelRequest is FromText {
  misfit = "must name axes to move, each once, and may then give any axis one value or a rising FROM:TO, as in x,z or x,z,z=-50:50,roll=10"

  fn read(text: Str) -> TravelRequest? {
    parts = text.split(',').list()
    var axes = List<Axis>()
    for part in parts {
      axis = Axis.from_name(part) else break
      if axes.has(axis) { return none }
      axes.push(axis)
    }

    holds = try Holds.read(parts[axes.size..])
    if axes.is_empty() { return none }
    TravelRequest { axes, holds }
  }
}

pub fn TravelRequest.travel(self, mapped: Grid) -> Travel {
  Travel { axes: @axes, start: @holds.poses(mapped) }
}
