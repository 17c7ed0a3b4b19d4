// How far the cabin can move along each axis alone, at every combination of the held values.
part proofs/travel

import parallel
import ../geometry/grid { Axis, Grid, Point, PoseBox, Side }
import ../geometry/interval { Interval }
import ../geometry/platform { ExactPose, Limit, Platform, leg_count }
import ./way { Way }

// Distances are in thousandths, and are printed to a tenth.
const tenth = 100

const column_width = 11

// Each of the axes moves in turn, across its own range in `start` and then beyond each end, while
// the others are held at their grid values there.
pub data Travel { axes: List<Axis>, start: PoseBox } where not axes.is_empty()

table Direction | sign: Int | symbol: Str {
  down          | -1        | "-"
  up            | 1         | "+"
}

// There's no limit if the cabin gets to the end of the axis.
data Stroke { tenths: Int, limit: Limit? }

pub fn Travel.table(self, platform: Platform, mapped: Grid) -> Text {
  values = Axis.all.map(axis => grid.span_text(axis, mapped.span(@start, axis)))
  title = "travel from {values.join(" ")}\n"
  if @limit_in_ranges(platform, mapped) is some(limit) {
    return "{title}out of reach: {limit.label()}\n"
  }

  title + parallel.map(@axes, axis => @row(platform, mapped, axis)).join("")
}

// Returns the lowest limit that's certainly passed at any thousandth of a moving axis's range.
fn Travel.limit_in_ranges(self, platform: Platform, mapped: Grid) -> Limit? {
  limits =
    parallel.map(@axes_to_search(), axis => @way(platform, mapped, axis, :up).limit_at_start())
  limits.filter_map(limit => limit).min_by(limit => limit.rank())
}

// Each axis's way starts from the grid's starting poses, and from the thousandths between them in
// its own range. So the widest axis's way covers that of any which has no range.
fn Travel.axes_to_search(self) -> List<Axis> {
  widest = @axes.max_by(axis => @start.side(axis).size()) else panic("a travel has an axis")
  @axes.filter(axis => axis == widest or @start.side(axis).size() > 1)
}

fn Travel.row(self, platform: Platform, mapped: Grid, axis: Axis) -> Text {
  strokes = parallel.map(Direction.all, direction => {
    @stroke(platform, mapped, axis, direction).column(direction)
  })

  "{axis.name} ({axis.unit})".pad_end(column_width) + strokes.join("") + "\n"
}

fn Travel.way(self, platform: Platform, mapped: Grid, axis: Axis, direction: Direction) -> Way {
  Way(platform, mapped, @start, axis, to: direction.sign * axis.reach)
}

// Says whether a pose is one of the grid's, once that has been moved along an axis to some value.
spec fn is_moved(pose: ExactPose, mapped: Grid, from: Point, axis: Axis, value: Int) -> Bool {
  pose.is_genuine() and every other: Axis {
    held = mapped.range(other).value(from[Int(other)])
    pose.is_at(other, if other == axis { value } else { held })
  }
}

// Says whether a value is in a range, or at most some distance beyond it in this direction.
spec fn Direction.reaches(self, value: Int, range: Interval, distance: Int) -> Bool {
  match self {
    :down => range.low - distance <= value <= range.high
    :up => range.low <= value <= range.high + distance
  }
}

fn Travel.stroke(
  self,
  platform: Platform,
  mapped: Grid,
  axis: Axis,
  direction: Direction,
) -> Stroke {
  // All six legs are within their limits at each thousandth of the axis's range and of the stroke
  // beyond it, at every held combination. A stroke of no length may be from a range that's in
  // doubt.
  claim every from: Point, value: Int, pose: ExactPose {
    if result.tenths > 0
        and @start.has(from)
        and direction.reaches(value, mapped.span(@start, axis), tenth * result.tenths)
        and is_moved(pose, mapped, from, axis, value) {
      every leg in 0..leg_count { platform.legs[leg].has_fit(pose, :within) }
    }
  } by {
    legs_fit_before_stops(@way(platform, mapped, axis, direction), @start, from, value, pose)
  }

  path = @way(platform, mapped, axis, direction)
  halt = path.halt(:stops, grain: tenth)
  Stroke { tenths: (halt?.distance else path.length()) / tenth, limit: halt?.limit }
}

fn Stroke.column(self, direction: Direction) -> Text {
  distance = "{direction.symbol}{@tenths / 10}.{@tenths % 10}"
  "{distance.pad_start(column_width)} {@limit?.label() else "--"}"
}
