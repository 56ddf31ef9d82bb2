// The two long tables, of depths and of thicknesses, which have a line for each column.
import csv
import ./marks { Mark }
import ./scale { Scale }
import ./track { Source, Track }

pub type Sheet = depths | thicknesses

// Lines are made about this many cells at a time, which is enough to be written without a copy.
const piece_cells = 24_576

// A cell is its text, such as ",1.4500,traced", with the size of that in its last byte.
const cell_size = 32
type Cell = [u8; cell_size]

// A cell's code is 4 times its rows, plus 1 to 3 for its source. 0 is the code of an empty one.
const kinds = 4
const bridged_kind = Int(Source.bridged) + 1

const longest_start = 48  // A line's column and distance, and its newline, fit in this.

pub type Sheets {
  scale: Scale,
  drill_column: Size,
  cells: List<Cell>,
  depths: List<Int> = [],
  thicknesses: List<Int> = [],
  starts: Text = "",
  start_ends: List<Size> = [],
  text: List<u8> = [],
}

pub fn Sheets.new(scale: Scale, rows: Size, drill_column: Size) -> Sheets {
  var cells = List.filled(rows * kinds, cell(",", ","))
  for row in 0..rows {
    depth = ",{scale.depth(row)},"
    for source in Source.all { cells[code(row, source)] = cell(depth, source.name) }
  }

  Sheets { scale, drill_column, cells }
}

fn cell(depth: Str, source: Str) -> Cell {
  var bytes = [u8(0); cell_size]
  edit text = bytes[..cell_size - 1]
  text[..depth.size].copy_from(depth.bytes)
  text[depth.size..][..source.size].copy_from(source.bytes)
  bytes[cell_size - 1] = u8(depth.size + source.size)
  bytes
}

fn code(rows: Int, source: Source) -> Int { rows * kinds + Int(source) + 1 }

pub fn header(sheet: Sheet, marks: [Mark]) -> Text {
  var writer = csv.Writer.for_people(',', line_ending: :lf)
  writer.write_cell("column")
  writer.write_cell("distance_m")
  match sheet {
    :depths => for mark in marks {
      writer.write_cell("{mark.name}_depth_m")
      writer.write_cell("{mark.name}_source")
    }
    :thicknesses => for lower in 1..marks.size {
      pair = "{marks[lower - 1].name}_to_{marks[lower].name}"
      writer.write_cell("{pair}_m")
      writer.write_cell("{pair}_source")
    }
  }

  writer.take_text()
}

// Writes the lines from the column `first` up to `end`, which are on the side of the drill site
// that `layers` are.
pub fn Sheets.write<E>(
  edit self,
  layers: [Track],
  first: Size,
  end: Size,
  add: fn(Sheet, [u8]) fails E,
) {
  require layers.size > 0, end <= @drill_column or @drill_column <= first

  piece_columns = piece_cells.ceil_div(layers.size)
  for start in first..end by piece_columns {
    @fill_piece(layers, start, min(start + piece_columns, end))
    for sheet in Sheet.all {
      codes = if sheet is :depths { @depths[..] } else { @thicknesses[..] }
      count = if sheet is :depths { layers.size } else { layers.size - 1 }
      var size: Size = 0, from: Size = 0
      for i, to in @start_ends {
        @text[size..][..to - from].copy_from(@starts.bytes[from..to])
        size += to - from
        size += copy_cells(@cells, codes[i * layers.size..][..count], edit @text[size..])
        @text[size] = '\n'
        (size, from) = (size + 1, to)
      }

      add(sheet, @text[..size])
    }
  }
}

fn Sheets.fill_piece(edit self, layers: [Track], first: Size, end: Size) {
  count = (end - first) * layers.size
  @depths.clear()
  @depths.grow_to(count, 0)
  @thicknesses.grow_to(count, 0)
  @text.grow_to(count * cell_size + (end - first) * longest_start, 0)
  for layer, picks in layers {
    fill_depths(picks, @drill_column, first, end, layers.size, edit @depths[layer..])
  }

  subtract(@depths, edit @thicknesses)
  @starts.clear()
  @start_ends.clear()
  for column in first..end {
    @starts.add("{column},{@scale.distance(column)}")
    @start_ends.push(@starts.size)
  }
}

fn fill_depths(picks: Track, drill: Size, first: Size, end: Size, stride: Size, edit codes: [Int]) {
  is_backward = first < drill
  first_step = if is_backward { drill + 1 - end } else { first - drill }
  var at = if is_backward { (end - 1 - first) * stride } else { 0 }
  move = if is_backward { -stride } else { stride }
  picks.visit(first_step, first_step + end - first, (_, row, source) => {
    codes[at] = code(row, source)
    at += move
  })
}

// A thickness is bridged if the upper depth is, and otherwise has the lower one's source.
// A line's last is left unused, since it runs from the bottom of one column to the top of the next.
simd fn subtract(depths: [Int], edit thicknesses: [Int]) {
  lowers = depths[1..]
  uppers = depths[..lowers.size]
  edit codes = thicknesses[..lowers.size]
  for i in 0..lowers.size {
    (upper, lower) = (uppers[i], lowers[i])
    kind = if upper & 3 == bridged_kind { bridged_kind } else { lower & 3 }
    rows = (lower >> 2) - (upper >> 2)
    codes[i] = if (upper == 0) | (lower == 0) { 0 } else { rows * kinds + kind }
  }
}

// Each cell is copied whole, and the next one overwrites its padding. Returns the size of the text.
simd fn copy_cells(cells: [Cell], codes: [Int], edit text: [u8]) -> Size {
  var size: Size = 0
  for each in codes {
    bytes = cells[each]
    edit place = text[size..size + cell_size]
    for k in 0..cell_size { place[k] = bytes[k] }
    size += bytes[cell_size - 1]
  }

  size
}
