// Draws flat slices through the map, and finds the leg that limits each part of their edges.
import parallel
import ./grid { Axis, Grid, Index, Point, Pose, Range }
import ./mapper { Mapper, Verdict }
import ./platform { Limit, Platform }

// A range with more poses than this is sampled, so that the picture fits a terminal.
const max_samples = 41

pub const legend =
  "## reachable   . impossible   ?? uncertain   3+ leg 3 too long   3- leg 3 too short\n"

// The plane through `anchor` along two axes.
pub data Slice { across: Axis, up: Axis, anchor: Point } where across != up

// Every other axis is held at the middle of its range.
pub fn Slice.through_middle(mapped: Grid, across: Axis, up: Axis) -> Slice {
  require across != up

  var anchor: Point = [0; grid.axis_count]
  for axis in Axis.all { anchor[Int(axis)] = mapped.range(axis).last / 2 }
  Slice { across, up, anchor }
}

// Returns the usual views that this grid has room for, or else one along its first varying axes.
pub fn default_slices(mapped: Grid) -> List<Slice> {
  varying = Axis.all.filter(axis => mapped.range(axis).last > 0)
  usual: List<(Axis, Axis)> = [(:x, :y), (:x, :z), (:roll, :pitch)]
  var planes = usual.filter(((across, up)) => varying.has(across) and varying.has(up))
  if planes.is_empty() {
    axes = varying + Axis.all.filter(axis => not varying.has(axis))
    planes.push((axes[0], axes[1]))
  }

  planes.map(((across, up)) => Slice.through_middle(mapped, across, up))
}

// One sampled pose, and what the map says of it.
data Sample { pose: Pose, verdict: Verdict }

// An edge is an impossible pose beside one that isn't.
type Cell = reachable | uncertain | impossible | edge(Limit)

pub fn Slice.draw(self, mapper: Mapper) -> Text {
  (across, up) = (mapper.grid.range(@across), mapper.grid.range(@up))
  labels = sampled_indexes(up).map(index => grid.value_text(up.value(index)))
  margin = labels.map(label => label.size).max() else panic("a range has at least one value")
  cells = @cells(mapper)
  var picture = @title(mapper.grid)
  for row, line in reverse cells {
    picture += "{labels[row].pad_start(margin)} |{line.map(symbol).join("")}\n"
  }

  width = 2 * cells[0].size
  picture += "{" ".repeat(margin)} +{"-".repeat(width)}\n"
  picture + "{" ".repeat(margin)}  {end_labels(across, width)}\n"
}

fn Slice.title(self, mapped: Grid) -> Text {
  held = Axis.all
    .filter(axis => axis != @across and axis != @up)
    .map(axis => "{axis.name}={grid.value_text(mapped.pose(@anchor)[Int(axis)])}")
  "{heading(mapped, @across)} across, {heading(mapped, @up)} up, at {held.join(" ")}\n"
}

fn heading(mapped: Grid, axis: Axis) -> Text {
  size = Int(mapped.range(axis).last) + 1
  if size <= max_samples { return "{axis.name} ({axis.unit})" }
  "{axis.name} ({axis.unit}, {max_samples} of {size.with_commas()} values)"
}

fn end_labels(range: Range, width: Int) -> Text {
  first = grid.value_text(range.start)
  if range.last == 0 { return first }
  last = " {grid.value_text(range.value(range.last))}"
  first.pad_end(max(width - last.size, 0)) + last
}

fn symbol(cell: Cell) -> Text {
  match cell {
    :reachable => "##"
    :uncertain => "??"
    :impossible => " ."
    :edge(Limit { leg, stop: :too_long }) => "{leg + 1}+"
    :edge(Limit { leg, stop: :too_short }) => "{leg + 1}-"
  }
}

// Returns the picture's rows, from the lowest up.
fn Slice.cells(self, mapper: Mapper) -> List<List<Cell>> {
  samples = @samples(mapper)
  parallel.filled_by(samples.size, row => {
    List.filled_by(samples[row].size, column => cell_at(mapper.platform, samples, row, column))
  })
}

fn Slice.samples(self, mapper: Mapper) -> List<List<Sample>> {
  columns = sampled_indexes(mapper.grid.range(@across))
  parallel.map(sampled_indexes(mapper.grid.range(@up)), row => {
    points = columns.map(column => {
      var point = @anchor
      (point[Int(@across)], point[Int(@up)]) = (column, row)
      point
    })

    boxes = mapper.boxes_at(points)
    List.filled_by(points.size, i => Sample {
      pose: mapper.grid.pose(points[i]),
      verdict: boxes[i].verdict,
    })
  })
}

// These are evenly spread, and include both ends.
fn sampled_indexes(range: Range) -> List<Index> {
  gaps = min(Int(range.last), max_samples - 1)
  if gaps == 0 { return [0] }
  List.filled_by(gaps + 1, i => i32(i * Int(range.last) / gaps))
}

// Each is a step in rows and in columns: left, right, down and up.
const directions = [(0, -1), (0, 1), (-1, 0), (1, 0)]

fn cell_at(platform: Platform, samples: [List<Sample>], row: Int, column: Int) -> Cell {
  sample = samples[row][column]
  own_limit = match sample.verdict {
    :reachable => return :reachable
    :uncertain => return :uncertain
    :impossible(limit) => limit
  }

  // A coarse map's uncertain poses may be far out of reach, so the cabin has to start from the
  // nearest pose that isn't. If there's none, all that's known is a limit that's passed here.
  var cell = Cell.impossible, nearest = max_samples
  for (dy, dx) in directions {
    for distance in 1..nearest {
      start = samples.get(row + distance * dy)?.get(column + distance * dx) else break
      if start.verdict is :impossible(_) { break }
      if platform.exceeded_limit(start.pose) is none {
        (cell, nearest) = (:edge(first_limit(platform, start.pose, sample.pose)), distance)
        break
      }

      if cell is :impossible { cell = :edge(own_limit) }
    }
  }

  cell
}

// Returns the limit that stops the cabin as it moves along one axis to an impossible pose. The legs
// may fit again beyond that limit, so this maps the whole way, in steps of a thousandth.
fn first_limit(platform: Platform, from: Pose, to: Pose) -> Limit {
  require platform.exceeded_limit(from) is none

  var ranges = [Range.only(0); grid.axis_count]
  for axis, edit range in ranges {
    (low, high) = (min(from[axis], to[axis]), max(from[axis], to[axis]))
    range = Range.of(low, high, 1) else panic("both poses are on a grid")
  }

  way = Mapper(platform, Grid(ranges) catch _ { panic("the way is a line within a grid") })
  boxes = way.plain_work_on(way.whole(), Int.max_value()).marked
  blocked = boxes.filter(marked => marked.verdict is :impossible(_))
  nearest = blocked[if from < to { 0 } else { blocked.size - 1 }].box
  var stopped_at = from
  for axis, edit value in stopped_at {
    span = way.grid.span(nearest, Axis.all[axis])
    value = value.clamp(span.low, span.high)
  }

  platform.exceeded_limit(stopped_at) else panic("that pose is in an impossible box")
}
