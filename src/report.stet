// Writes a tracing's review, and its summary for the terminal.
import csv
import unicode
import ./marks { Mark }
import ./scale { Scale }
import ./tracing { Issue, Place, Tracing }

// The summary's columns, in order.
type Heading = layer | depth_m | from_m | to_m | bridges | missing | lost

pub data Report { tracing: Tracing, marks: List<Mark>, scale: Scale }
  where marks.size == tracing.layer_count()

// A line for each place that needs a human look.
pub fn Report.review(self, places: [Place]) -> Text {
  claim csv.Writer.write_row.calls.size == 1 + places.size
  claim every place in places {
    any csv.Writer.write_row(_, cells) returned _ { @names(cells, place) }
  }

  var writer = csv.Writer.for_people(',', line_ending: :lf)
  writer.write_row(["layer", "issue", "first_column", "last_column", "from_m", "to_m", "depth_m"])
  for place in places {
    writer.write_row([
      @marks[place.layer].name,
      issue_name(place.issue),
      "{place.first_column}",
      "{place.last_column}",
      "{@scale.distance(place.first_column)}",
      "{@scale.distance(place.last_column)}",
      "{@scale.depth(place.row)}",
    ])
  }

  writer.take_text()
}

spec fn Report.names(self, cells: [Text], place: Place) -> Bool {
  cells.size == 7
    and @marks.get(place.layer)?.name == cells[0]
    and cells[1] == issue_name(place.issue)
    and cells[2] == signed_decimal(place.first_column)
    and cells[3] == signed_decimal(place.last_column)
}

fn issue_name(issue: Issue) -> Str {
  // A loss never passes for a bridge, or for another kind of loss.
  claim (result == "bridged") == (issue is :bridged)
  claim (result == "disagrees") == (issue is :disagrees)
  claim if issue is :lost(loss) { result == loss.name }

  match issue {
    :bridged => "bridged"
    :lost(loss) => loss.name
    :disagrees => "disagrees"
  }
}

// A line for each layer, with how far it was followed. With ties, that may have holes in it, so the
// columns that have no depth are counted too. If the tables were thinned to the `kept` columns, a
// last line counts those.
pub fn Report.summary(self, places: [Place], counts_missing: Bool, kept: [Bool]?) -> Text {
  headings = Heading.all.filter(heading => counts_missing or heading is not :missing)
  var lines: List<List<Text>> = [headings.map(heading => "{heading.name}")]
  for layer in 0..@marks.size {
    own = places.filter(place => place.layer == layer)
    lines.push(headings.map(heading => @summary_cell(heading, layer, own)))
  }

  var text = unicode.format_table(lines, [])
  if kept is some(columns) {
    text.add("tables: {columns.count(stays => stays)} of {columns.size} columns\n")
  }

  text
}

// `own` has the layer's places.
fn Report.summary_cell(self, heading: Heading, layer: Size, own: [Place]) -> Text {
  match heading {
    :layer => @marks[layer].name
    :depth_m => @scale.depth(@marks[layer].row).text().without_trailing_zeros()
    :from_m => @scale.distance(@tracing.extent(layer).0).text().without_trailing_zeros()
    :to_m => @scale.distance(@tracing.extent(layer).1).text().without_trailing_zeros()
    :bridges => "{own.count(place => place.issue is :bridged)}"
    :missing => {
      empty = own.filter(place => place.issue is :lost(_))
      "{empty.sum(place => place.last_column + 1 - place.first_column)}"
    }
    :lost => {
      losses = own.filter(place => place.issue is not :bridged)
      if losses.is_empty() { "-" } else { losses.map(place => issue_name(place.issue)).join(", ") }
    }
  }
}
