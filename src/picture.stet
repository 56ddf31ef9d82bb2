// Draws the traced layers over the profile, for a person to check.
import cores
import io
import parallel
import ./input { Input }
import ./png { Layout, Piece }
import ./routes { Direction }
import ./track { Source, Track }
import ./tracing { Place, Tracing }

table Ink | color: [u8; 3] {
  traced  | [0, 230, 255]
  bridged | [255, 170, 0]
  marked  | [120, 255, 60]
  lost    | [255, 30, 30]
}

const grays = 252  // The rest of the palette is for the inks.
const cross_arm = 5
const pieces_per_core = 4  // This many are made before they're written.

data Stroke { left: Size, size: u16, ink: Ink }

// A track as it's drawn, on the rows from `top` down to `bottom`. It only has its strokes while
// those rows are being drawn. They're sorted by row, and `row_ends` says where each row's stop.
data Line { top: Size, bottom: Size, row_ends: List<Size> = [], strokes: List<Stroke> = [] }

fn Line.new(picks: Track) -> Line {
  var top = Int.max_value(), last = 0
  picks.visit_stretches((_, _, row, _) => { (top, last) = (min(top, row), max(last, row)) })
  Line { top, bottom: last + 1 }
}

fn Line.prepare(
  edit self,
  picks: Track,
  drill: Size,
  direction: Direction,
  top: Size,
  bottom: Size,
) {
  if @bottom <= top {
    (@row_ends, @strokes) = ([], [])
    return
  }

  if bottom <= @top or not @strokes.is_empty() { return }

  first_row = @top
  var ends = List<Size>.filled(@bottom - @top, 0), count: Size = 0
  picks.visit_stretches((_, _, row, _) => { ends[row - first_row] += 1 })
  for edit end in ends { (end, count) = (count, count + end) }

  var strokes = List.filled(count, Stroke { left: 0, size: 0, ink: :traced })
  picks.visit_stretches((first, end, row, source) => {
    left = if direction is :forward { drill + first } else { drill + 1 - end }
    strokes[ends[row - first_row]] = Stroke { left, size: u16(end - first), ink: ink_for(source) }
    ends[row - first_row] += 1
  })

  (@row_ends, @strokes) = (ends, strokes)
}

table ink_for(source: Source) -> Ink {
  :marked  => :marked
  :traced  => :traced
  :bridged => :bridged
}

fn Line.draw(self, edit piece: Piece, top: Size, bottom: Size) {
  for row in max(top, @top)..min(bottom, @bottom) {
    start = if row == @top { 0 } else { @row_ends[row - @top - 1] }
    for stroke in @strokes[start..@row_ends[row - @top]] {
      piece.stroke(stroke.left, stroke.left + stroke.size, row, stroke.ink.index())
    }
  }
}

// `lines` has each layer's backward line and then its forward one. A loss or a tie is a column and
// a row.
data Overlay {
  drill: Size,
  marks: List<Size>,
  lines: List<Line>,
  losses: List<(Size, Size)>,
  ties: List<(Size, Size)>,
}

fn track_of(tracing: Tracing, line: Size) -> read Track {
  if line % 2 == 0 {
    tracing.backward.tracks.layers[line / 2]
  } else {
    tracing.forward.tracks.layers[line / 2]
  }
}

fn Overlay.new(tracing: Tracing, places: [Place]) -> Overlay {
  losses = places.filter(place => place.issue is :lost(_)).map(place => {
    is_backward = place.first_column < tracing.drill_column
    (if is_backward { place.last_column } else { place.first_column }, place.row)
  })

  drill = tracing.drill_column
  before =
    tracing.backward.landings.flat_map(own => own.map(tie => (Size(drill - tie.step), tie.row)))
  after =
    tracing.forward.landings.flat_map(own => own.map(tie => (Size(drill + tie.step), tie.row)))
  Overlay {
    drill,
    marks: tracing.forward.tracks.layers.map(
      picks => picks.get(0)?.row else panic("a layer has a mark")
    ),
    lines: parallel.filled_by(2 * tracing.layer_count(), i => Line(track_of(tracing, i))),
    losses,
    ties: before + after,
  }
}

// Gets ready for some rows, which mustn't be above those that it was last ready for.
fn Overlay.prepare(edit self, tracing: Tracing, top: Size, bottom: Size) {
  for i, edit line in @lines {
    line.prepare(track_of(tracing, i), tracing.drill_column, Direction.all[i % 2], top, bottom)
  }
}

// Marks, losses and ties get a cross, so that they stand out from the lines. Ties come last, since
// the layer that one ends may be lost at the very same place.
fn Overlay.draw(self, edit piece: Piece, top: Size, bottom: Size) {
  for layer, row in @marks {
    @lines[2 * layer].draw(edit piece, top, bottom)
    if top - cross_arm <= row < bottom + cross_arm { cross(edit piece, @drill, row, :marked) }
    @lines[2 * layer + 1].draw(edit piece, top, bottom)
  }

  for (column, row) in @losses {
    if top - cross_arm <= row < bottom + cross_arm { cross(edit piece, column, row, :lost) }
  }

  for (column, row) in @ties {
    if top - cross_arm <= row < bottom + cross_arm { cross(edit piece, column, row, :marked) }
  }
}

fn cross(edit piece: Piece, column: Int, row: Int, ink: Ink) {
  for along in -cross_arm..=cross_arm {
    piece.stroke(column + along, column + along + 2, row + along, ink.index())
    piece.stroke(column + along, column + along + 2, row - along, ink.index())
  }
}

fn Ink.index(self) -> u8 { u8(grays + Int(self)) }

simd fn shade(edit levels: [u8]) {
  for edit level in levels { level = u8(u16(level) * (grays - 1) / 255) }
}

// Pieces are written between batches, since the runtime then sends them on to the disk by itself.
pub fn write(radar: Input, tracing: Tracing, places: [Place], add: fn([u8]) fails io.Error) {
  var palette = List<u8>.filled_by(3 * grays, i => u8(i / 3 * 255 / (grays - 1)))
  for ink in Ink.all { palette.extend(ink.color) }
  layout = Layout { width: radar.header.columns, height: radar.header.rows }
  add(layout.opening(palette))

  var overlay = Overlay(tracing, places), sums = png.Sums {}
  numbers = List<Size>.filled_by(layout.piece_count(), number => number)
  for batch in numbers.chunks(pieces_per_core * cores.count()) {
    (first_row, end_row) = layout.rows_of(batch[0], batch[0] + batch.size)
    overlay.prepare(tracing, first_row, end_row)
    finished = cores.map(batch, number => {
      var scratch = List<u8>()
      var piece = Piece(layout, number, (at, edit pixels) => {
        radar.read_levels(at, edit pixels, edit scratch)
        shade(edit pixels)
      })

      (top, bottom) = layout.rows_of(number, number + 1)
      overlay.draw(edit piece, top, bottom)
      piece.finish()
    })

    for (bytes, piece_sums) in finished {
      add(bytes)
      sums = sums.followed_by(piece_sums)
    }
  }

  add(png.closing(sums))
  radar.check_unchanged()
}
