// Lays out a ramp as text.
import ./digits { Rounded }
import ./ramp { Ramp }
import ./row { Row }
import ./spelling { is_fixed, is_scientific }

type Cells = List<Text>
type Widths = List<Size>

// The first line is the headings.
data Layout { length: Text, lines: List<Cells>, widths: Widths }

spec fn Layout.written(self) -> [u8] {
  "length " + @length + "\n\n" + @lines.flat_map(cells => aligned(cells, @widths))
}

spec fn aligned(cells: Cells, widths: Widths) -> [u8] {
  opaque

  range_list(0, min(cells.size, widths.size))
      .map(column => cells[column].bytes.pad_start(widths[column], ' '))
      .join("  ")
    + "\n"
}

spec fn spells(cell: Text, number: Rounded) -> Bool {
  is_fixed(cell, number.value(), -number.exponent)
}

spec fn spell_row(cells: Cells, row: Row, shows_offsets: Bool) -> Bool {
  opaque

  x = if shows_offsets { 2 } else { 1 }
  cells.size == x + 4
    and spells(cells[0], row.station)
    and (not shows_offsets or spells(cells[1], row.offset))
    and spells(cells[x], row.x)
    and spells(cells[x + 1], row.y)
    and spells(cells[x + 2], row.heading)
    and is_scientific(cells[x + 3], row.curvature.value())
}

spec fn are_headings(cells: Cells, accepted: Ramp) -> Bool {
  first = if accepted.shows_stations { "station" } else { "distance" }
  if accepted.shows_offsets {
    cells == [first, "offset", "x", "y", "heading", "curvature"]
  } else {
    cells == [first, "x", "y", "heading", "curvature"]
  }
}

// Says that there's a line for each row, in order, with each number under its own heading.
spec fn Layout.shows(self, accepted: Ramp) -> Bool {
  spells(@length, accepted.length)
    and @lines.size == accepted.rows.size + 1
    and are_headings(@lines[0], accepted)
    and @widths.size == @lines[0].size
    and every i, row in accepted.rows { spell_row(@lines[i + 1], row, accepted.shows_offsets) }
}

pub spec fn is_report_of(output: [u8], accepted: Ramp) -> Bool {
  any layout: Layout { layout.shows(accepted) and output == layout.written() }
}

fn headings(accepted: Ramp) -> Cells {
  claim are_headings(result, accepted)

  first = if accepted.shows_stations { "station" } else { "distance" }
  var cells: Cells = [first, "x", "y", "heading", "curvature"]
  if accepted.shows_offsets { cells.insert(1, "offset") }
  cells
}

fn cells_of(row: Row, shows_offsets: Bool) -> Cells {
  claim spell_row(result, row, shows_offsets)

  var cells: Cells = [
    row.station.fixed(),
    row.x.fixed(),
    row.y.fixed(),
    row.heading.fixed(),
    row.curvature.scientific(),
  ]

  if shows_offsets { cells.insert(1, row.offset.fixed()) }
  cells
}

fn line(cells: Cells, widths: Widths) -> Text {
  claim result == aligned(cells, widths)

  padded = List.filled_by(cells.size, column => cells[column].pad_start(widths[column]))
  "{padded.join("  ")}\n"
}

fn lay_out(accepted: Ramp) -> Layout {
  claim result.shows(accepted)

  var lines: List<Cells> = [headings(accepted)]
  for row in accepted.rows { lines.push(cells_of(row, accepted.shows_offsets)) }

  var widths: Widths = List.filled(lines[0].size, 0)
  for cells in lines {
    for column, cell in cells { widths[column] = max(widths[column], cell.size) }
  }

  Layout { length: accepted.length.fixed(), lines, widths }
}

fn Layout.text(self) -> Text {
  claim result == @written()

  var output = "length {@length}\n\n"
  for cells in @lines { output.add(line(cells, @widths)) }
  output
}

// Returns the length, and then the table. Its columns are aligned on the right.
pub fn text(accepted: Ramp) -> Text {
  claim is_report_of(result, accepted)

  lay_out(accepted).text()
}
