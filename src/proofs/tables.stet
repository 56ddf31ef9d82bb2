// What the codes and cells of a piece stand for.
part of tables

spec fn code_of(entry: (Int, Source)?) -> Int {
  (rows, source) = entry else return 0
  rows * kinds + Int(source) + 1
}

spec fn text_of(bytes: Cell) -> [u8] { bytes[..min(bytes[cell_size - 1], cell_size - 1)] }

// Whether each code's cell has its text.
spec fn are_cells_of(cells: [Cell], scale: Scale, rows: Int) -> Bool {
  (every each in cells { each[cell_size - 1] < cell_size })
    and cells.size >= rows * kinds
    and (cells.is_empty() or text_of(cells[0]) == cell_text(scale, none))
    and every row in 0..rows {
      every source: Source {
        text_of(cells[row * kinds + Int(source) + 1]) == cell_text(scale, (row, source))
      }
    }
}

spec data Sent { depths: List<u8>, thicknesses: List<u8> }

spec fn Sent.of(self, which: Table) -> [u8] {
  if which is :depths { @depths } else { @thicknesses }
}

spec fn Sent.plus(self, which: Table, text: [u8]) -> Sent {
  if which is :depths {
    Sent { ..self, depths: @depths + text }
  } else {
    Sent { ..self, thicknesses: @thicknesses + text }
  }
}

proof fn texts_join(
  which: Table,
  scale: Scale,
  kept: [Bool],
  layers: [Track],
  drill: Int,
  first: Int,
  middle: Int,
  end: Int,
) {
  require first <= middle <= end
  claim table_text(which, scale, kept, layers, drill, first, end)
    == table_text(which, scale, kept, layers, drill, first, middle)
      + table_text(which, scale, kept, layers, drill, middle, end)
  decreases end - middle

  if middle < end {
    texts_join(which, scale, kept, layers, drill, first, middle, end - 1)
  }
}

// Layers that have grown have the same lines where they had settled.
pub proof fn settled_lines_stay(
  which: Table,
  scale: Scale,
  kept: [Bool],
  before: [Track],
  after: [Track],
  drill: Int,
  first: Int,
  end: Int,
) {
  require every column in first..end { have_same_picks(before, after, (column - drill).abs()) }
  claim table_text(which, scale, kept, after, drill, first, end)
    == table_text(which, scale, kept, before, drill, first, end)
  decreases end - first

  if first < end {
    settled_lines_stay(which, scale, kept, before, after, drill, first, end - 1)
  }
}

// Whether the piece is that of these layers, from the column `first` up to `end`.
spec fn Tables.has_piece(self, layers: [Track], first: Int, end: Int) -> Bool {
  @start_ends.size == end - first
    and are_starts(@starts.bytes, @start_ends, @scale, first)
    and every line in 0..end - first {
      every layer in 0..layers.size {
        at = line * layers.size + layer
        @depths.get(at) == depth_code(layers[layer], @drill_column, first + line)
          and (layer + 1 == layers.size
            or @thicknesses.get(at) == thickness_code(
              depth_code(layers[layer], @drill_column, first + line),
              depth_code(layers[layer + 1], @drill_column, first + line),
            ))
      }
    }
}

spec fn are_starts(starts: [u8], ends: [Size], scale: Scale, first: Int) -> Bool {
  every line, to in ends {
    from = ends.get(line - 1) else 0
    from <= to <= starts.size and starts[from..to] == start_text(scale, first + line)
  }
}

proof fn cells_spell_entries(cells: [Cell], scale: Scale, codes: [Int], wanted: [(Int, Source)?]) {
  require cells.size % kinds == 0,
    are_cells_of(cells, scale, cells.size / kinds),
    codes.size == wanted.size
  require every k in 0..codes.size {
    codes[k] == code_of(wanted[k]) and 0 <= codes[k] < cells.size
  }

  claim spelled(cells, codes) == wanted.flat_map(entry => cell_text(scale, entry))

  if codes.size > 0 {
    last = codes.size - 1
    cells_spell_entries(cells, scale, codes[..last], wanted[..last])
  }
}

spec fn depth_code(track: Track, drill: Int, column: Int) -> Int {
  code_of(pick_at(track.picks, (column - drill).abs()).map(pick => (Int(pick.row), pick.source)))
}

spec fn thickness_code(upper: Int, lower: Int) -> Int {
  kind = max(upper.floor_mod(kinds), lower.floor_mod(kinds))
  if upper == 0 or lower == 0 {
    0
  } else {
    (lower.floor_div(kinds) - upper.floor_div(kinds)) * kinds + kind
  }
}

spec fn spelled(cells: [Cell], codes: [Int]) -> [u8] {
  codes.flat_map(each => if cells.get(each) is some(bytes) { text_of(bytes) } else { [] })
}
