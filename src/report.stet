// Lays out a ramp as text.
import ./ramp { Ramp, Row }
import ./spelling { is_fixed, is_scientific }

type Cells = [Text; 5]
type Widths = [Size; 5]

// The first line is the headings.
data Layout { length: Text, lines: List<Cells>, widths: Widths }

spec fn Layout.written(self) -> [u8] {
  "length " + @length + "\n\n" + @lines.flat_map(cells => aligned(cells, @widths))
}

spec fn aligned(cells: Cells, widths: Widths) -> [u8] {
  opaque

  cells[0].bytes.pad_start(widths[0], ' ')
    + "  "
    + cells[1].bytes.pad_start(widths[1], ' ')
    + "  "
    + cells[2].bytes.pad_start(widths[2], ' ')
    + "  "
    + cells[3].bytes.pad_start(widths[3], ' ')
    + "  "
    + cells[4].bytes.pad_start(widths[4], ' ')
    + "\n"
}

spec fn spell_row(cells: Cells, row: Row) -> Bool {
  opaque

  is_fixed(cells[0], row.station.value(), -row.station.exponent)
    and is_fixed(cells[1], row.x.value(), -row.x.exponent)
    and is_fixed(cells[2], row.y.value(), -row.y.exponent)
    and is_fixed(cells[3], row.heading.value(), -row.heading.exponent)
    and is_scientific(cells[4], row.curvature.value())
}

// Says that there's a line for each row, in order, with each number under its own heading.
spec fn Layout.shows(self, accepted: Ramp) -> Bool {
  is_fixed(@length, accepted.length.value(), -accepted.length.exponent)
    and @lines.size == accepted.rows.size + 1
    and @lines[0][0] == (if accepted.shows_stations { "station" } else { "distance" })
    and @lines[0][1..] == ["x", "y", "heading", "curvature"]
    and every i, row in accepted.rows { spell_row(@lines[i + 1], row) }
}

pub spec fn is_report_of(output: [u8], accepted: Ramp) -> Bool {
  any layout: Layout { layout.shows(accepted) and output == layout.written() }
}

fn headings(accepted: Ramp) -> Cells {
  [if accepted.shows_stations { "station" } else { "distance" }, "x", "y", "heading", "curvature"]
}

fn cells_of(row: Row) -> Cells {
  claim spell_row(result, row)

  [
    row.station.fixed(),
    row.x.fixed(),
    row.y.fixed(),
    row.heading.fixed(),
    row.curvature.scientific(),
  ]
}

fn line(cells: Cells, widths: Widths) -> Text {
  claim result == aligned(cells, widths)

  padded = List.filled_by(cells.size, column => cells[column].pad_start(widths[column]))
  "{padded.join("  ")}\n"
}

fn lay_out(accepted: Ramp) -> Layout {
  claim result.shows(accepted)

  var lines: List<Cells> = [headings(accepted)]
  for row in accepted.rows { lines.push(cells_of(row)) }

  var widths: Widths = [0; 5]
  for cells in lines {
    for column, cell in cells { widths[column] = max(widths[column], cell.size) }
  }

  Layout { length: accepted.length.fixed(), lines, widths }
}

fn Layout.text(self) -> Text {
  claim result == @written()

  var output = "length {@length}\n\n"
  for cells in @lines { output.add(line(cells, @widths)) }
  output
}

// Returns the length, and then the table. Its columns are aligned on the right.
pub fn text(accepted: Ramp) -> Text {
  claim is_report_of(result, accepted)

  lay_out(accepted).text()
}
