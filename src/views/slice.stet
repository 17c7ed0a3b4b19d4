// Draws flat slices through the map, and finds the leg that limits each part of their edges.
import parallel
import ../geometry/grid { Axis, Grid, Index, PoseBox, Range, Side }
import ../geometry/platform { Limit }
import ../map/mapper { Mapper, Verdict }
import ./way { Way }

// A range with more poses than this is sampled, so that the picture fits a terminal.
const max_samples = 41

pub const legend =
  "## reachable   . impossible   ?? uncertain   3+ leg 3 too long   3- leg 3 too short\n"

// A plane along two axes. Each cell stands for every combination of the other sides of `held`.
pub data Slice { across: Axis, up: Axis, held: PoseBox } where across != up

// Every other axis is held at the middle of its range.
pub fn Slice.through_middle(mapped: Grid, across: Axis, up: Axis) -> Slice {
  require across != up

  Slice { across, up, held: mapped.middle() }
}

// Returns the usual views that this grid has room for, or else one along its first varying axes.
pub fn default_slices(mapped: Grid) -> List<Slice> {
  varying = Axis.all.filter(axis => mapped.range(axis).last > 0)
  usual: List<(Axis, Axis)> = [(:x, :y), (:x, :z), (:roll, :pitch)]
  var planes = usual.filter(((across, up)) => varying.has(across) and varying.has(up))
  if planes.is_empty() {
    axes = varying + Axis.all.filter(axis => not varying.has(axis))
    planes.push((axes[0], axes[1]))
  }

  planes.map(((across, up)) => Slice.through_middle(mapped, across, up))
}

// The poses that a cell stands for, and what the map says of them.
data Sample { poses: PoseBox, verdict: Verdict }

// An edge is an impossible cell beside one that isn't.
type Cell = reachable | uncertain | impossible | edge(Limit)

pub fn Slice.draw(self, mapper: Mapper) -> Text {
  (across, up) = (mapper.grid.range(@across), mapper.grid.range(@up))
  labels = sampled_indexes(up).map(index => grid.value_text(up.value(index)))
  margin = labels.map(label => label.size).max() else panic("a range has at least one value")
  cells = @cells(mapper)
  var picture = @title(mapper.grid)
  for row, line in reverse cells {
    picture += "{labels[row].pad_start(margin)} |{line.map(symbol).join("")}\n"
  }

  width = 2 * cells[0].size
  picture += "{" ".repeat(margin)} +{"-".repeat(width)}\n"
  picture + "{" ".repeat(margin)}  {end_labels(across, width)}\n"
}

fn Slice.title(self, mapped: Grid) -> Text {
  held = Axis.all
    .filter(axis => axis != @across and axis != @up)
    .map(axis => grid.span_text(axis, mapped.span(@held, axis)))
  "{heading(mapped, @across)} across, {heading(mapped, @up)} up, at {held.join(" ")}\n"
}

fn heading(mapped: Grid, axis: Axis) -> Text {
  size = Int(mapped.range(axis).last) + 1
  if size <= max_samples { return "{axis.name} ({axis.unit})" }
  "{axis.name} ({axis.unit}, {max_samples} of {size.with_commas()} values)"
}

fn end_labels(range: Range, width: Int) -> Text {
  first = grid.value_text(range.start)
  if range.last == 0 { return first }
  last = " {grid.value_text(range.value(range.last))}"
  first.pad_end(max(width - last.size, 0)) + last
}

fn symbol(cell: Cell) -> Text {
  match cell {
    :reachable => "##"
    :uncertain => "??"
    :impossible => " ."
    :edge(limit) => limit.label()
  }
}

// Returns the picture's rows, from the lowest up.
fn Slice.cells(self, mapper: Mapper) -> List<List<Cell>> {
  samples = @samples(mapper)
  parallel.filled_by(samples.size, row => {
    List.filled_by(samples[row].size, column => @cell_at(mapper, samples, row, column))
  })
}

fn Slice.samples(self, mapper: Mapper) -> List<List<Sample>> {
  columns = sampled_indexes(mapper.grid.range(@across))
  parallel.map(sampled_indexes(mapper.grid.range(@up)), row => {
    line = @held.with_side(@up, Side.only(row))
    regions = columns.map(column => line.with_side(@across, Side.only(column)))
    verdicts = mapper.verdicts_over(regions)
    List.filled_by(regions.size, i => Sample { poses: regions[i], verdict: verdicts[i] })
  })
}

// These are evenly spread, and include both ends.
fn sampled_indexes(range: Range) -> List<Index> {
  gaps = min(Int(range.last), max_samples - 1)
  if gaps == 0 { return [0] }
  List.filled_by(gaps + 1, i => i32(i * Int(range.last) / gaps))
}

// Each is a step in rows and in columns: left, right, down and up.
const directions = [(0, -1), (0, 1), (-1, 0), (1, 0)]

fn Slice.cell_at(self, mapper: Mapper, samples: [List<Sample>], row: Int, column: Int) -> Cell {
  sample = samples[row][column]
  match sample.verdict {
    :reachable => return :reachable
    :uncertain => return :uncertain
    :impossible(_) => {}
  }

  // A coarse map's uncertain cells may be far out of reach, so the cabin has to start from the
  // nearest cell that isn't. If there's none, all that's known is a limit that's passed here.
  var is_edge = false, approach: Way? = none, nearest = max_samples
  for (dy, dx) in directions {
    axis = if dy == 0 { @across } else { @up }
    to = mapper.grid.span(sample.poses, axis).low
    for distance in 1..nearest {
      start = samples.get(row + distance * dy)?.get(column + distance * dx) else break
      if start.verdict is :impossible(_) { break }
      is_edge = true
      way = Way(mapper.platform, mapper.grid, start.poses, axis, to)
      if start.verdict is :reachable or way.limit_at_start() is none {
        (approach, nearest) = (way, distance)
        break
      }
    }
  }

  if not is_edge { return :impossible }
  limit = match approach {
    some(way) => way.halt(:lets_by)?.limit
    none => mapper.lowest_limit_in(sample.poses)
  }

  :edge(limit else panic("an impossible cell has a pose that's past a limit"))
}
