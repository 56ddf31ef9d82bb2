// The layers that were marked at the drill site, and the CSV file that lists them.
import csv
import ./scale { Meters, Scale }

pub data Mark { name: Text, row: Size }

data Line { layer: Text, depth_m: Meters }

Line is csv.Csv

pub type MarksError =
  | unreadable(Text)
  | empty
  | unnamed
  | repeated(Text)
  | outside(Text)
  | same_row(Text, Text)

pub fn MarksError.message(self) -> Text {
  match self {
    :unreadable(reason) => reason
    :empty => "no layer is marked"
    :unnamed => "a layer has no name"
    :repeated(name) => "layer {name} is marked twice"
    :outside(name) => "layer {name} is marked outside the profile"
    :same_row(upper, lower) => "layers {upper} and {lower} are marked in the same row"
  }
}

// Returns the marks from the top down, whatever their order in the file.
pub fn from_csv(text: Str, scale: Scale, rows: Size) -> List<Mark> {
  lines = csv.decode<Line>(text, ',', csv.RecordOptions { trim_cells: true }) catch e {
    fail MarksError.unreadable("{e}")
  }

  if lines.is_empty() { fail MarksError.empty }
  var marks = List<Mark>(), names = Set<Text>()
  for line in lines {
    name = line.layer
    if name.is_blank() { fail MarksError.unnamed }
    if names.has(name) { fail MarksError.repeated(name) }
    if line.depth_m < 0 { fail MarksError.outside(name) }
    row = scale.nearest_row(line.depth_m)
    if row >= rows { fail MarksError.outside(name) }
    names.add(name)
    marks.push(Mark { name, row })
  }

  marks.sort_by(mark => mark.row)
  for i in 1..marks.size {
    if marks[i - 1].row == marks[i].row {
      fail MarksError.same_row(marks[i - 1].name, marks[i].name)
    }
  }

  marks
}

pub fn to_csv(marks: [Mark], scale: Scale) -> Text {
  var writer = csv.Writer.for_programs(',', line_ending: :lf)
  writer.write_header<Line>()
  for mark in marks { writer.write_row([mark.name, scale.depth(mark.row).text()]) }
  writer.take_text()
}
