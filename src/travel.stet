// How far the cabin can move along each axis alone, at every combination of the held values.
import parallel
import ./grid { Axis, Grid, PoseBox }
import ./platform { Limit, Platform }
import ./way { Way }

// Distances are in thousandths, and are printed to a tenth.
const tenth = 100

const column_width = 11

// Each of the axes moves in turn, from every pose of `start`.
pub data Travel { axes: List<Axis>, start: PoseBox }
  where not axes.is_empty() and every axis in axes { start.side(axis).size() == 1 }

table Direction | sign: Int | symbol: Str {
  down          | -1        | "-"
  up            | 1         | "+"
}

// There's no limit if the cabin gets to the end of the axis.
data Stroke { tenths: Int, limit: Limit? }

pub fn Travel.table(self, platform: Platform, mapped: Grid) -> Text {
  values = Axis.all.map(axis => grid.span_text(axis, mapped.span(@start, axis)))
  title = "travel from {values.join(" ")}\n"
  if @way(platform, mapped, @axes[0], :up).limit_at_start() is some(limit) {
    return "{title}out of reach: {limit.label()}\n"
  }

  title + parallel.map(@axes, axis => @row(platform, mapped, axis)).join("")
}

fn Travel.row(self, platform: Platform, mapped: Grid, axis: Axis) -> Text {
  strokes = parallel.map(Direction.all, direction => {
    stroke_along(@way(platform, mapped, axis, direction)).column(direction)
  })

  "{axis.name} ({axis.unit})".pad_end(column_width) + strokes.join("") + "\n"
}

fn Travel.way(self, platform: Platform, mapped: Grid, axis: Axis, direction: Direction) -> Way {
  Way(platform, mapped, @start, axis, to: direction.sign * axis.reach)
}

fn stroke_along(way: Way) -> Stroke {
  halt = way.halt(:stops, grain: tenth)
  Stroke { tenths: (halt?.distance else way.length()) / tenth, limit: halt?.limit }
}

fn Stroke.column(self, direction: Direction) -> Text {
  distance = "{direction.symbol}{@tenths / 10}.{@tenths % 10}"
  "{distance.pad_start(column_width)} {@limit?.label() else "--"}"
}
