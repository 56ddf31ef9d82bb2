// The two long tables, of depths and of thicknesses, which have a line for each column that's kept.
part proofs/tables

import csv
import ./marks { Mark }
import ./scale { Scale }
import ./tracing { Tracing, between }
import ./tracks { have_same_picks }
import ./track { Pick, Source, Track, pick_at }

pub type Table = depths | thicknesses

// Lines are made about this many cells at a time, which is enough to be written without a copy.
const piece_cells = 24_576

// A cell is its text, such as ",1.4500,traced", with the size of that in its last byte.
const cell_size = 32
type Cell = [u8; cell_size]

// A cell's code is 4 times its rows, plus 1 to 3 for its source. 0 is the code of an empty one.
const kinds = 4

const longest_start = 48  // A line's column and distance, and its newline, fit in this.

// What a table has to say of a column, whose `picks` go from the top layer down: the rows and the
// source of each depth, or of each thickness.
pub spec fn entries(which: Table, picks: [Pick?]) -> [(Int, Source)?] {
  match which {
    :depths => picks.map(pick => pick.map(shown => (Int(shown.row), shown.source)))
    :thicknesses => range_list(0, picks.size - 1).map(layer => {
      between(picks.get(layer) else none, picks.get(layer + 1) else none)
        .map(gap => (gap.rows, gap.source))
    })
  }
}

// A column's line has each layer's own depth, and no thickness in it is zero or less.
pub proof fn lines_keep_the_rules(traced: Tracing, column: Size) {
  spec side = if column < traced.drill_column { traced.backward } else { traced.forward }
  spec picks = picks_in(side.tracks.layers, traced.drill_column, column)
  claim picks.size == traced.layer_count()
  claim every layer, pick in picks { pick == traced.pick_at(layer, column) }
  claim every entry in entries(:thicknesses, picks) {
    if entry is some((rows, _)) { rows > 0 }
  }
}

// The lines of the kept columns from `first` up to `end`.
pub spec fn table_text(
  which: Table,
  scale: Scale,
  kept: [Bool],
  layers: [Track],
  drill: Int,
  first: Int,
  end: Int,
) -> [u8] {
  decreases end - first

  if end <= first { return [] }
  table_text(which, scale, kept, layers, drill, first, end - 1)
    + if kept.get(end - 1) == true { line_text(which, scale, layers, drill, end - 1) } else { [] }
}

// A column's line, which doesn't depend on which others are kept.
spec fn line_text(which: Table, scale: Scale, layers: [Track], drill: Int, column: Int) -> [u8] {
  start_text(scale, column)
    + entries(which, picks_in(layers, drill, column)).flat_map(entry => cell_text(scale, entry))
    + ['\n']
}

spec fn start_text(scale: Scale, column: Int) -> [u8] {
  if 0 <= column <= Size.largest() { (known_line_start(scale, column) else "").bytes } else { [] }
}

spec fn cell_text(scale: Scale, entry: (Int, Source)?) -> [u8] {
  (rows, source) = entry else return ",,".bytes
  if 0 <= rows <= Size.largest() {
    (known_cell_start(scale, rows) else "").bytes + source.name.bytes
  } else {
    []
  }
}

fn line_start(scale: Scale, column: Int) -> Text { "{column},{scale.distance(column)}" }

fn cell_start(scale: Scale, rows: Int) -> Text { ",{scale.depth(rows)}," }

// To a proof, these are none if the meters overflow.
fn known_line_start(scale: Scale, column: Int) -> Text? { line_start(scale, column) }

fn known_cell_start(scale: Scale, rows: Int) -> Text? { cell_start(scale, rows) }

// The fields after `cells` have the piece that's being written.
pub type Tables {
  pub readonly scale: Scale,
  pub readonly drill_column: Size,
  pub readonly kept: List<Bool>,           // whether each column has a line
  pub readonly columns_written: Size = 0,  // counting those that were left out
  sent: ProofOnly<Sent> = proof_only(Sent { depths: [], thicknesses: [] }),
  cells: List<Cell>,
  depths: List<Int> = [],
  thicknesses: List<Int> = [],
  starts: Text = "",
  start_ends: List<Size> = [],
  text: List<u8> = [],
}
  claim @cells.size % kinds == 0 and are_cells_of(@cells, @scale, @cells.size / kinds)

// All the lines that a table has been given.
pub spec fn Tables.text_sent(self, which: Table) -> [u8] { @sent.of(which) }

// Whether the lines so far are those of these layers, on the two sides of the drill site.
pub spec fn Tables.shows(self, backward: [Track], forward: [Track]) -> Bool {
  every which: Table {
    @text_sent(which)
      == table_text(
        which,
        @scale,
        @kept,
        backward,
        @drill_column,
        0,
        min(@columns_written, @drill_column),
      ) + table_text(which, @scale, @kept, forward, @drill_column, @drill_column, @columns_written)
  }
}

pub fn Tables.new(scale: Scale, rows: Size, drill_column: Size, take kept: List<Bool>) -> Tables {
  claim result.scale == scale and result.drill_column == drill_column and result.kept == old kept
  claim result.columns_written == 0 and every which: Table { result.text_sent(which).is_empty() }

  var cells = List.filled(rows * kinds, cell(",", ","))
  for row in 0..rows {
    invariant cells.size == rows * kinds and are_cells_of(cells, scale, row)

    depth = cell_start(scale, row)
    for source in Source.all { cells[code(row, source)] = cell(depth, source.name) }
  }

  Tables { scale, drill_column, kept, cells }
}

fn cell(depth: Str, source: Str) -> Cell {
  claim result[cell_size - 1] < cell_size and text_of(result) == depth.bytes + source.bytes

  var bytes = [u8(0); cell_size]
  edit text = bytes[..cell_size - 1]
  text[..depth.size].copy_from(depth.bytes)
  text[depth.size..][..source.size].copy_from(source.bytes)
  bytes[cell_size - 1] = u8(depth.size + source.size)
  bytes
}

fn code(rows: Int, source: Source) -> Int { rows * kinds + Int(source) + 1 }

pub fn header(which: Table, marks: [Mark]) -> Text {
  var writer = csv.Writer.for_people(',', line_ending: :lf)
  writer.write_cell("column")
  writer.write_cell("distance_m")
  match which {
    :depths => for mark in marks {
      writer.write_cell("{mark.name}_depth_m")
      writer.write_cell("{mark.name}_source")
    }
    :thicknesses => for lower in 1..marks.size {
      pair = "{marks[lower - 1].name}_to_{marks[lower].name}"
      writer.write_cell("{pair}_m")
      writer.write_cell("{pair}_source")
    }
  }

  writer.take_text()
}

// Writes the lines that are still to come before the column `end`.
pub fn Tables.write_up_to<E>(
  edit self,
  end: Size,
  backward: [Track],
  forward: [Track],
  add: fn(Table, [u8]) fails E,
) {
  require backward.size > 0, forward.size > 0
  proved require @shows(backward, forward)
  claim @shows(backward, forward) and @scale == old @scale and @drill_column == old @drill_column
  claim @kept == old @kept and @columns_written <= max(old @columns_written, end)
  claim if succeeds { @columns_written >= end }

  while @columns_written < end {
    invariant @shows(backward, forward)
      and @scale == old @scale
      and @drill_column == old @drill_column

    first = @columns_written
    is_backward = first < @drill_column
    layers = if is_backward { backward } else { forward }
    side_end = if is_backward { min(end, @drill_column) } else { end }
    piece_end = min(first + piece_cells.ceil_div(layers.size), side_end)
    @fill_piece(layers, first, piece_end)

    spec var sent = @sent
    for which in Table.all {
      size = @spell_piece(which, layers.size, proof_only(layers), first)
      add(which, @text[..size])
      spec sent = sent.plus(which, @text[..size])
    }

    spec start = if is_backward { 0 } else { @drill_column }
    proof texts_join(:depths, @scale, @kept, layers, @drill_column, start, first, piece_end)
    proof texts_join(:thicknesses, @scale, @kept, layers, @drill_column, start, first, piece_end)
    @sent = proof_only(sent)
    @columns_written = piece_end
  }
}

fn Tables.fill_piece(edit self, layers: [Track], first: Size, end: Size) {
  proved require layers.size > 0
    and first < end
    and (end <= @drill_column or @drill_column <= first)
  claim @has_piece(layers, first, end)
    and @scale == old @scale
    and @drill_column == old @drill_column
  claim @columns_written == old @columns_written and @sent == old @sent and @kept == old @kept

  count = (end - first) * layers.size
  @depths.clear()
  @depths.grow_to(count, 0)
  @thicknesses.grow_to(count, 0)
  @text.grow_to(count * cell_size + (end - first) * longest_start, 0)
  for layer in 0..layers.size {
    invariant every line in 0..end - first {
      every other in 0..layers.size {
        @depths.get(line * layers.size + other)
          == if other < layer { depth_code(layers[other], @drill_column, first + line) } else { 0 }
      }
    }

    fill_depths(layers, layer, @drill_column, first, end, edit @depths)
  }

  subtract(@depths, edit @thicknesses)
  @starts.clear()
  @start_ends.clear()
  for column in first..end {
    invariant @start_ends.size == column - first and (@start_ends.last() else 0) == @starts.size
    invariant are_starts(@starts.bytes, @start_ends, @scale, first)

    @starts.add(line_start(@scale, column))
    @start_ends.push(@starts.size)
  }
}

// Puts one table's lines for the piece in `text`, and returns their size.
fn Tables.spell_piece(
  edit self,
  which: Table,
  layer_count: Size,
  layers: ProofOnly<List<Track>>,
  first: Size,
) -> Size {
  proved require layer_count == layers.size > 0
    and @has_piece(layers, first, first + @start_ends.size)
  claim identical(self, Tables { ..old self, text: @text })
  claim result <= @text.size
    and @text[..result]
      == table_text(which, @scale, @kept, layers, @drill_column, first, first + @start_ends.size)

  codes = if which is :depths { @depths[..] } else { @thicknesses[..] }
  count = if which is :depths { layer_count } else { layer_count - 1 }
  var size: Size = 0, from: Size = 0
  for i, to in @start_ends {
    invariant from == (@start_ends.get(i - 1) else 0)
    invariant size <= @text.size
      and @text[..size] == table_text(which, @scale, @kept, layers, @drill_column, first, first + i)

    if not @kept[first + i] {
      from = to
      continue
    }

    spec wanted = entries(which, picks_in(layers, @drill_column, first + i))
    line = codes[i * layer_count..][..count]
    prove every k in 0..count { line[k] == code_of(wanted[k]) }
    @text[size..][..to - from].copy_from(@starts.bytes[from..to])
    size += to - from
    size += copy_cells(@cells, line, edit @text[size..])
    proof cells_spell_entries(@cells, @scale, line, wanted)
    @text[size] = '\n'
    (size, from) = (size + 1, to)
  }

  size
}

// Each layer's pick in a column, on the side of the drill site that the layers are.
pub spec fn picks_in(layers: [Track], drill: Int, column: Int) -> [Pick?] {
  layers.map(track => pick_at(track.picks, (column - drill).abs()))
}

// Writes one layer's code in each line that it has a depth in.
fn fill_depths(
  layers: [Track],
  layer: Size,
  drill: Size,
  first: Size,
  end: Size,
  edit codes: [Int],
) {
  proved require layer < layers.size and first < end and (end <= drill or drill <= first)
  proved require every line in 0..end - first { codes.get(line * layers.size + layer) == 0 }
  claim every line in 0..end - first {
    codes[line * layers.size + layer] == depth_code(layers[layer], drill, first + line)
  }

  claim every at in 0..codes.size { at % layers.size == layer or codes[at] == (old codes)[at] }

  is_backward = first < drill
  first_step = if is_backward { drill + 1 - end } else { first - drill }
  var at = layer + if is_backward { (end - 1 - first) * layers.size } else { 0 }
  move = if is_backward { -layers.size } else { layers.size }
  spec var due = first_step
  layers[layer].visit(first_step, first_step + end - first, (step, pick) => {
    invariant first_step <= due <= first_step + end - first
    invariant at
      == layer + layers.size * (if is_backward { drill - due - first } else { drill + due - first })
    invariant every line in 0..end - first {
      codes[line * layers.size + layer]
        == if (first + line - drill).abs() < due {
          depth_code(layers[layer], drill, first + line)
        } else {
          0
        }
    }

    invariant every other in 0..codes.size {
      other % layers.size == layer or codes[other] == (old codes)[other]
    }

    prove step == due
    if pick is some(shown) { codes[at] = code(shown.row, shown.source) }
    at += move
    spec due += 1
  })
}

// A thickness has the less sure of its depths' sources, which is the one with the greater code.
// A line's last is left unused, since it runs from the bottom of one column to the top of the next.
simd fn subtract(depths: [Int], edit thicknesses: [Int]) {
  claim every i in 0..depths.size - 1 {
    thicknesses.get(i) == thickness_code(depths[i], depths[i + 1])
  }

  lowers = depths[1..]
  uppers = depths[..lowers.size]
  edit codes = thicknesses[..lowers.size]
  for i in 0..lowers.size {
    (upper, lower) = (uppers[i], lowers[i])
    kind = max(upper & 3, lower & 3)
    rows = (lower >> 2) - (upper >> 2)
    codes[i] = if (upper == 0) | (lower == 0) { 0 } else { rows * kinds + kind }
  }
}

// Each cell is copied whole, and the next one overwrites its padding. Returns the size of the text.
simd fn copy_cells(cells: [Cell], codes: [Int], edit text: [u8]) -> Size {
  proved require every each in cells { each[cell_size - 1] < cell_size }
  claim result <= text.size and text[..result] == spelled(cells, codes)
  claim every each in codes { 0 <= each < cells.size }

  var size: Size = 0
  for i, each in codes {
    // The padding of the last cell is past `size`, so it's no part of the text.
    invariant size <= text.size and text[..size] == spelled(cells, codes[..i])

    bytes = cells[each]
    edit place = text[size..size + cell_size]
    for k in 0..cell_size { place[k] = bytes[k] }
    size += bytes[cell_size - 1]
  }

  size
}
