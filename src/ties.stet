// The depths that are known away from the drill site, and the CSV file that lists them.
import csv
import ./marks { Mark }
import ./routes { Direction, Route }
import ./scale { Meters, Scale }
import ./tracks { Pin }

// Layers are numbered from the top, in the order of their marks.
pub data Tie { layer: Size, column: Size, row: Size }

data Line { layer: Text, column: Int, depth_m: Meters }

Line is csv.Csv

pub type TiesError =
  | unreadable(Text)
  | unmarked(Text)
  | outside(Text, column: Int)
  | at_drill_site(Text)
  | repeated(Text, column: Int)
  | same_row(Text, Text, column: Int)
  | reversed(Text, Text, column: Int)

pub fn TiesError.message(self) -> Text {
  match self {
    :unreadable(reason) => reason
    :unmarked(name) => "layer {name} is tied, but isn't marked"
    :outside(name, column) => "layer {name} is tied outside the profile, in column {column}"
    :at_drill_site(name) => "layer {name} is tied in the drill site's column"
    :repeated(name, column) => "layer {name} is tied twice in column {column}"
    :same_row(upper, lower, column) =>
      "layers {upper} and {lower} are tied in the same row of column {column}"
    :reversed(upper, lower, column) =>
      "layer {upper} is marked above {lower}, but tied below it in column {column}"
  }
}

// Returns the ties along the route, and from the top down, whatever their order in the file.
pub fn from_csv(text: Str, marks: [Mark], scale: Scale, route: Route) -> List<Tie> {
  if text.is_blank() { return [] }
  lines = csv.decode<Line>(text, ',', csv.RecordOptions { trim_cells: true }) catch e {
    fail TiesError.unreadable("{e}")
  }

  var ties = List<Tie>()
  for line in lines {
    (name, column) = (line.layer, line.column)
    layer = marks.find_where(mark => mark.name == name) else fail TiesError.unmarked(name)
    if line.depth_m < 0 or not 0 <= column < route.columns { fail TiesError.outside(name, column) }
    row = scale.nearest_row(line.depth_m)
    if row >= route.rows { fail TiesError.outside(name, column) }
    if column == route.drill_column { fail TiesError.at_drill_site(name) }
    ties.push(Tie { layer, column, row })
  }

  ties.sort_by(tie => (tie.column, tie.layer))
  for i in 1..ties.size {
    if ties[i - 1].column == ties[i].column { check_order(ties[i - 1], ties[i], marks) }
  }

  ties
}

fn check_order(upper: Tie, lower: Tie, marks: [Mark]) {
  (above, below) = (marks[upper.layer].name, marks[lower.layer].name)
  if upper.layer == lower.layer { fail TiesError.repeated(above, upper.column) }
  if upper.row == lower.row { fail TiesError.same_row(above, below, upper.column) }
  if upper.row > lower.row { fail TiesError.reversed(above, below, upper.column) }
}

// The ties on one side of the drill site, in the order that a walk comes to them.
pub fn pins_on(direction: Direction, ties: [Tie], drill: Size) -> List<Pin> {
  claim are_pins_of(result, direction, ties, drill)

  var pins = ties.filter_map(tie => tie.pin_on(direction, drill))
  pins.sort_by(pin => (pin.step, pin.layer))
  pins
}

fn Tie.pin_on(self, direction: Direction, drill: Size) -> Pin? {
  step = if direction is :forward { @column - drill } else { drill - @column }
  if step > 0 { Pin { layer: @layer, step, row: @row } } else { none }
}

// Whether the pins are all the ties on that side, and nothing else.
pub spec fn are_pins_of(pins: [Pin], direction: Direction, ties: [Tie], drill: Size) -> Bool {
  (every tie in ties {
    if tie.pin_on(direction, drill) is some(pin) { pins.has(pin) }
  })
    and every pin in pins {
      any tie in ties { tie.pin_on(direction, drill) == pin }
    }
}
