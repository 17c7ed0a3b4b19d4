// Writes boxes as CSV. No cell ever needs quotes.
import hint
import ./grid { Axis, Grid, Index, Range, axis_count }
import ./mapper { MarkedBox, Verdict }
import ./platform { leg_count }

pub fn header() -> Text {
  Axis.all.map(axis => "{axis.name}_from,{axis.name}_to,").join("") + "verdict,leg,limit\n"
}

// A short text, whose last byte holds its size. It's copied whole, which takes one instruction or
// two, and the next text then overwrites what was spare.
type Cell = [u8; cell_size]
type Ending = [u8; ending_size]

const cell_size = 16
const ending_size = 32

// The ends of the rows, in the order that `ending_index` gives.
const endings: List<Ending> = (
  ["reachable,,\n", "uncertain,,\n"].map(text => "{text}")
    + List.filled_by(leg_count, leg => "impossible,{leg + 1},too_short\n")
    + List.filled_by(leg_count, leg => "impossible,{leg + 1},too_long\n")
).map(text => {
  var ending = [u8(text.size); ending_size]
  ending[..text.size].copy_from(text.bytes)
  ending
})

inline fn ending_index(verdict: Verdict) -> Int {
  match verdict {
    :reachable => 0
    :uncertain => 1
    :impossible(limit) => 2 + leg_count * Int(limit.stop is :too_long) + limit.leg
  }
}

// Returns a value as `grid.value_text` writes it, followed by a comma.
fn cell_of(value: Int) -> Cell {
  var cell = [u8('-'); cell_size], size = Int(value < 0) + 1
  var whole = value.abs() / 1000, fraction = value.abs() % 1000
  for power in [10, 100, 1000, 10_000, 100_000] { size += Int(whole >= power) }
  for at in reverse Int(value < 0)..size { (cell[at], whole) = ('0' + u8(whole % 10), whole / 10) }
  if fraction > 0 { (cell[size], size) = ('.', size + 1) }
  while fraction > 0 {
    (cell[size], size, fraction) = ('0' + u8(fraction / 100), size + 1, fraction % 100 * 10)
  }

  (cell[size], cell[cell_size - 1]) = (',', u8(size + 1))
  cell
}

// The cells for this many of an axis's values are made just once.
const max_listed = 4096

pub type RowWriter { mapped: Grid, cells: [List<Cell>; axis_count], longest_row: Int }

pub fn RowWriter.new(mapped: Grid) -> RowWriter {
  var cells: [List<Cell>; axis_count] = [[], [], [], [], [], []], longest_row = ending_size
  for axis in Axis.all {
    range = mapped.range(axis)
    listed = List.filled_by(min(range.last + 1, max_listed), i => cell_of(range.value(i32(i))))
    longest = listed.map(cell => cell[cell_size - 1]).max() else panic("a range has a value")
    longest_row += 2 * if range.last < max_listed { Int(longest) } else { cell_size }
    cells[Int(axis)] = listed
  }

  RowWriter { mapped, cells, longest_row }
}

pub simd fn RowWriter.rows(self, boxes: [MarkedBox]) -> List<u8> {
  var rows = List.filled(boxes.size * @longest_row, u8(0)), at: Size = 0
  for marked in boxes {
    for axis in Axis.all {
      side = marked.box.side(axis)
      @add_cell(edit rows, edit at, axis, side.first)
      @add_cell(edit rows, edit at, axis, side.last)
    }

    ending = endings[ending_index(marked.verdict)]
    rows[at..at + ending_size].copy_from(ending)
    at += ending[ending_size - 1]
  }

  rows.truncate(at)
  rows
}

inline fn RowWriter.add_cell(self, edit rows: [u8], edit at: Size, axis: Axis, index: Index) {
  if @cells[Int(axis)].get(index) is some(cell) {
    add(edit rows, edit at, cell)
  } else {
    hint.cold_path()
    add(edit rows, edit at, cell_of(@mapped.range(axis).value(index)))
  }
}

inline fn add(edit rows: [u8], edit at: Size, cell: Cell) {
  rows[at..at + cell_size].copy_from(cell)
  at += cell[cell_size - 1]
}
