// Writes boxes as CSV. No cell ever needs quotes.
import ../geometry/grid { Axis, Grid, Index, Sides, axis_count }
import ../map/batch { Batch, Mark }

pub fn header() -> Text {
  Axis.all.map(axis => "{axis.name}_from,{axis.name}_to,").join("") + "verdict,leg,limit\n"
}

// A value's text, whose last byte holds its size. It's copied whole, which takes one instruction,
// and the next text then overwrites what was spare.
type Cell = [u8; cell_size]

const cell_size = 16

// Longer texts are copied in steps of this size, so a list that holds them has that much to spare.
const stride = 32

// The end of a row for each verdict's code. Like a cell, it holds its size in its last byte.
const endings: List<[u8; stride]> = batch.verdicts.map(verdict => {
  text = match verdict {
    :reachable => "reachable,,\n"
    :impossible(limit) => "impossible,{limit.leg + 1},{limit.stop.name}\n"
    :uncertain => "uncertain,,\n"
  }

  var ending = [u8(text.size); stride]
  ending[..text.size].copy_from(text.bytes)
  ending
})

const longest_ending = "impossible,1,too_short\n".size

// Returns a value as `grid.value_text` writes it, followed by a comma.
fn cell_of(value: Int) -> Cell {
  var cell = [u8('-'); cell_size], size = Int(value < 0) + 1
  var whole = value.abs() / 1000, fraction = value.abs() % 1000
  for power in [10, 100, 1000, 10_000, 100_000] { size += Int(whole >= power) }
  for at in reverse Int(value < 0)..size { (cell[at], whole) = ('0' + u8(whole % 10), whole / 10) }
  if fraction > 0 { (cell[size], size) = ('.', size + 1) }
  while fraction > 0 {
    (cell[size], size, fraction) = ('0' + u8(fraction / 100), size + 1, fraction % 100 * 10)
  }

  (cell[size], cell[cell_size - 1]) = (',', u8(size + 1))
  cell
}

// The cells for this many of an axis's values are made just once.
const max_listed = 4096

pub type RowWriter { mapped: Grid, cells: [List<Cell>; axis_count] }

pub fn RowWriter.new(mapped: Grid) -> RowWriter {
  var cells: [List<Cell>; axis_count] = [[], [], [], [], [], []]
  for axis, range in mapped.ranges {
    cells[axis] = List.filled_by(min(range.last + 1, max_listed), i => cell_of(range.value(i32(i))))
  }

  RowWriter { mapped, cells }
}

// Rows are returned in pages of about one size, so that the memory of each can go to a later one.
const rows_per_page = 128

pub fn RowWriter.pages(self, marked: Batch) -> List<List<u8>> {
  var has_position = List.filled(marked.positions.size, false)
  var has_angles = List.filled(marked.angles.size, false)
  for mark in marked.marks {
    (has_position[mark.position], has_angles[mark.angles]) = (true, true)
  }

  positions = @texts(marked.positions, has_position, 0)
  angles = @texts(marked.angles, has_angles, 3)
  marked.marks.chunks(rows_per_page).map(marks => page(marks, positions, angles))
}

simd fn page(marks: [Mark], positions: Texts, angles: Texts) -> List<u8> {
  var rows = List<u8>()
  rows.reserve(marks.size * (positions.longest + angles.longest + longest_ending) + stride)
  for mark in marks {
    positions.copy_to(edit rows, mark.position)
    angles.copy_to(edit rows, mark.angles)
    ending = endings[mark.verdict]
    end = rows.size + ending[stride - 1]
    rows.extend(ending)
    rows.truncate(end)
  }

  rows
}

// The cells for each box of positions or of angles that's used. Each text ends at the next start.
data Texts { bytes: List<u8>, starts: List<u32>, longest: Int }

fn RowWriter.texts(self, boxes: [Sides], is_used: [Bool], first_axis: Int) -> Texts {
  var bytes = List.filled(boxes.size * 6 * cell_size + stride, u8(0)), at: Size = 0
  var starts = List.filled(boxes.size + 1, u32(0)), longest = 0
  for i, sides in boxes {
    if is_used[i] {
      for axis in 0..3 {
        @add_cell(edit bytes, edit at, first_axis + axis, sides[axis].first)
        @add_cell(edit bytes, edit at, first_axis + axis, sides[axis].last)
      }
    }

    starts[i + 1] = u32(at)
    longest = max(longest, at - starts[i])
  }

  Texts { bytes, starts, longest }
}

inline fn RowWriter.add_cell(self, edit bytes: [u8], edit at: Size, axis: Int, index: Index) {
  listed = @cells[axis]
  cell = if index < listed.size {
    listed[index]
  } else {
    cell_of(@mapped.ranges[axis].value(index))
  }

  bytes[at..at + cell_size].copy_from(cell)
  at += cell[cell_size - 1]
}

inline fn Texts.copy_to(self, edit rows: List<u8>, i: u32) {
  var at = Int(@starts[i])
  end = rows.size + @starts[Int(i) + 1] - at
  loop {
    rows.extend(@bytes[at..at + stride])
    if rows.size >= end { break }
    at += stride
  }

  rows.truncate(end)
}
