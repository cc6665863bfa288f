// Lays out a ramp as text.
import ./ramp { Ramp }

const headings: List<Text> = ["distance", "x", "y", "heading", "curvature"]

// Returns the length, and then the table. Its columns are aligned on the right.
pub fn text(accepted: Ramp) -> Text {
  var lines: List<List<Text>> = [headings]
  for row in accepted.rows {
    lines.push([
      row.distance.fixed(),
      row.x.fixed(),
      row.y.fixed(),
      row.heading.fixed(),
      row.curvature.scientific(),
    ])
  }

  var widths = List.filled(headings.size, 0)
  for cells in lines {
    for column, cell in cells { widths[column] = max(widths[column], cell.size) }
  }

  var output = "length {accepted.length.fixed()}\n\n"
  for cells in lines {
    padded = List.filled_by(cells.size, column => cells[column].pad_start(widths[column]))
    output.add("{padded.join("  ")}\n")
  }

  output
}
