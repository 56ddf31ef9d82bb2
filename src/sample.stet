// A made-up survey whose true layers are known, for trying the command and judging its answers.
import io
import math { tau }
import random
import ./marks { Mark }
import ./profile { Profile }
import ./scale { Scale }

const units = Scale { row_height: 0.05, column_width: 2 }

const layer_spacing = 30  // rows
const noise = 14.0        // The noise's standard deviation, in levels.
const short_fade = 26     // columns
const long_fade = 120     // columns

// A sample has room for at least one layer, and fits in a few gigabytes.
pub type Columns = Int where 1 <= it <= 1_000_000
pub type Rows = Int where 70 <= it <= 4000

pub data Survey { columns: Columns, rows: Rows, seed: Int }

const signature = "P5\n# icetrace sample --seed "
const longest_header = 80

// The comment lets a later run make the same sample again, to tell it from a real profile.
fn Survey.pgm_header(self) -> Text { "{signature}{@seed}\n{@columns} {@rows}\n255\n" }

// The survey whose header a file of this size starts with, if any.
fn named_by(start: [u8], file_size: Int) -> Survey? {
  header = profile.read_header(start, file_size) catch _ { return none }
  survey = Survey {
    columns: try Columns.of(header.columns),
    rows: try Rows.of(header.rows),
    seed: try (try start.strip_prefix(signature)).cut('\n').0.to_int(),
  }

  if start.starts_with(survey.pgm_header()) { survey } else { none }
}

pub fn Survey.drill_column(self) -> Size { @columns / 4 }

// The options that tracing it needs.
pub fn Survey.trace_options(self) -> Text {
  steps = "--row-height {units.row_height} --column-width {units.column_width}"
  "--drill-column {@drill_column()} {steps}"
}

pub fn Survey.marks(self) -> List<Mark> {
  List.filled_by(@layer_count(), layer => {
    Mark { name: "L{layer + 1}", row: @nearest_row(layer, @drill_column()) }
  })
}

pub fn Survey.layer_count(self) -> Int { @rows * 9 / 10 / layer_spacing - 1 }

// The layers are folded together, more so at depth, and each has a slight ripple of its own.
pub fn Survey.true_row(self, layer: Int, column: Int) -> F64 {
  x = tau * F64(column)
  level_row = F64((layer + 1) * layer_spacing + layer * layer * 7 % 11)
  fold = 0.7 * (x / 610.0).sin() + 0.3 * (x / 230.0 + 1.0).sin()
  fold_height = min(F64(@rows) / 10.0, 36.0) * level_row / F64(@rows)
  level_row + fold * fold_height + 1.5 * (x / 350.0 + F64(layer)).sin()
}

fn Survey.nearest_row(self, layer: Int, column: Int) -> Size {
  @true_row(layer, column).round().to_int(0, @rows - 1) else panic("a layer is inside the profile")
}

// One layer in three has short fades all along the route, and one in five has one long fade.
pub fn Survey.is_faded(self, layer: Int, column: Int) -> Bool {
  long_start = @columns * (5 + layer % 3) / 8
  (layer % 3 == 1 and (column + 97 * layer) % 500 >= 500 - short_fade)
    or (layer % 5 == 3 and long_start <= column < long_start + long_fade)
}

// Echoes weaken with depth, and the radar's gain jumps from one column to the next.
pub fn Survey.profile(self) -> Profile {
  var rng = random.new(@seed)
  gains = List.filled_by(@columns, _ => 6.0 * rng.normal())
  var levels = List<u8>()
  for row in 0..@rows {
    background = 130.0 - 60.0 * F64(row) / F64(@rows)
    for gain in gains {
      levels.push(to_level(background + gain + noise * rng.normal()))
    }
  }

  for layer in 0..@layer_count() {
    strength = 50.0 - 22.0 * F64(layer) / F64(@layer_count())
    for column in 0..@columns {
      if @is_faded(layer, column) { continue }
      center = @true_row(layer, column)
      nearest = @nearest_row(layer, column)
      for row in max(nearest - 4, 0)..min(nearest + 5, @rows) {
        edit level = levels[row * @columns + column]
        level = to_level(F64(level) + strength * (-(F64(row) - center).powi(2) / 4.0).exp())
      }
    }
  }

  Profile { columns: @columns, rows: @rows, levels }
}

// The receiver saturates at black and at white.
fn to_level(echo: F64) -> u8 { u8((echo + 0.5).to_int_clamped(0, 255)) }

// A file that a sample would replace, but that isn't an earlier sample's.
pub data InTheWay { path: Path }

// Writes profile.pgm and marks.csv in the folder.
pub fn Survey.save(self, folder: Path) {
  profile_path: Path = "{folder}/profile.pgm"
  marks_path: Path = "{folder}/marks.csv"
  io.make_folders(folder)
  if not is_sample(profile_path, marks_path) {
    for path in [profile_path, marks_path] {
      if io.exists(path) { fail InTheWay { path } }
    }
  }

  radar = @profile()
  io.save_with(profile_path, add => {
    add(@pgm_header())
    add(radar.levels)
  })

  io.save(marks_path, marks.to_csv(@marks(), units))
}

// Makes the sample that the profile's header names again, and compares both files with it.
fn is_sample(profile_path: Path, marks_path: Path) -> Bool {
  if io.stat(profile_path)?.kind != :file or not io.exists(marks_path) { return false }
  file = io.open(profile_path) catch _ { return false }
  start = file.read_exact(0, min(longest_header, file.size())) else return false
  survey = named_by(start, file.size()) else return false
  io.read(marks_path) == marks.to_csv(survey.marks(), units).bytes
    and has_rest(file, survey.pgm_header().size, survey.profile().levels)
}

// Whether the file has just these bytes from `at` on. It's read in pieces, since it may be huge.
fn has_rest(file: io.File, at: Size, bytes: [u8]) -> Bool {
  var matched = 0, is_same = true
  file.read_with(at, f: chunk => {
    is_same = is_same and bytes[matched..].starts_with(chunk)
    if is_same { matched += chunk.size }
  })

  is_same and matched == bytes.size
}
