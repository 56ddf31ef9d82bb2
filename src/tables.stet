// Writes a tracing as CSV tables, and as a summary for the terminal.
import csv
import parallel
import unicode
import ./marks { Mark }
import ./scale { Scale }
import ./tracing { Issue, Place, Tracing }

const piece_size = 256  // Lines are made in pieces of this many columns, on every core,
const batch_size = 16   // and written out this many pieces at a time.

pub data Report { tracing: Tracing, marks: List<Mark>, scale: Scale, rows: Size }
  where marks.size == tracing.layer_count()

// A line for each column, with each layer's depth and where that came from.
pub fn Report.write_depths<E>(self, add: fn([u8]) fails E) {
  add(header(@marks.flat_map(mark => ["{mark.name}_depth_m", "{mark.name}_source"])))
  depths = @depth_cells()
  @write_lines(add, (column, edit line) => {
    for layer in 0..@marks.size {
      if @tracing.pick(layer, column) is some(pick) {
        line.add(depths[pick.row])
        line.add(pick.source.name)
      } else {
        line.add(",,")
      }
    }
  })
}

// A line for each column, with the thickness from each layer down to the next.
pub fn Report.write_thicknesses<E>(self, add: fn([u8]) fails E) {
  var names = List<Text>()
  for lower in 1..@marks.size {
    pair = "{@marks[lower - 1].name}_to_{@marks[lower].name}"
    names.extend(["{pair}_m", "{pair}_source"])
  }

  add(header(names))
  depths = @depth_cells()
  @write_lines(add, (column, edit line) => {
    for lower in 1..@marks.size {
      if @tracing.thickness(lower - 1, column) is some(thickness) {
        line.add(depths[thickness.rows])
        line.add(thickness.source.name)
      } else {
        line.add(",,")
      }
    }
  })
}

fn header(names: [Text]) -> Text {
  var writer = csv.Writer.for_people(',', line_ending: :lf)
  writer.write_cell("column")
  writer.write_cell("distance_m")
  for name in names { writer.write_cell(name) }
  writer.take_text()
}

// Each row's depth between commas, so that it's only formatted once.
fn Report.depth_cells(self) -> List<Text> { List.filled_by(@rows, row => ",{@scale.depth(row)},") }

fn Report.write_lines<E>(self, add: fn([u8]) fails E, add_cells: pure fn(Size, edit Text)) {
  for start in 0..@tracing.columns by piece_size * batch_size {
    pieces = parallel.filled_by(batch_size, piece => {
      first = start + piece * piece_size
      var lines = ""
      for column in first..min(first + piece_size, @tracing.columns) {
        lines.add("{column},{@scale.distance(column)}")
        add_cells(column, edit lines)
        lines.push('\n')
      }

      lines
    })

    for lines in pieces { add(lines) }
  }
}

// A line for each place that needs a human look.
pub fn Report.review(self, places: [Place]) -> Text {
  var writer = csv.Writer.for_people(',', line_ending: :lf)
  writer.write_row(["layer", "issue", "first_column", "last_column", "from_m", "to_m", "depth_m"])
  for place in places {
    writer.write_row([
      @marks[place.layer].name,
      issue_name(place.issue),
      "{place.first_column}",
      "{place.last_column}",
      "{@scale.distance(place.first_column)}",
      "{@scale.distance(place.last_column)}",
      "{@scale.depth(place.row)}",
    ])
  }

  writer.take_text()
}

fn issue_name(issue: Issue) -> Str {
  match issue {
    :bridged => "bridged"
    :lost(loss) => loss.name
  }
}

// A line for each layer, with how far it was followed.
pub fn Report.summary(self, places: [Place]) -> Text {
  var lines: List<List<Text>> = [["layer", "depth_m", "from_m", "to_m", "bridges", "lost"]]
  for layer, mark in @marks {
    (first_column, last_column) = @tracing.extent(layer)
    own = places.filter(place => place.layer == layer)
    losses = own.filter(place => place.issue is :lost(_))
    lines.push([
      mark.name,
      @scale.depth(mark.row).text().without_trailing_zeros(),
      @scale.distance(first_column).text().without_trailing_zeros(),
      @scale.distance(last_column).text().without_trailing_zeros(),
      "{own.size - losses.size}",
      if losses.is_empty() { "-" } else { losses.map(place => issue_name(place.issue)).join(", ") },
    ])
  }

  unicode.format_table(lines, [])
}
