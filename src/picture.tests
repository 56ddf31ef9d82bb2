import random
import ./bands { Band }
import ./follow { Limits }
import ./profile { Profile }
import ./ties { Tie }

fn plainly_drawn(radar: Profile, tracing: Tracing, tied: [Tie]) -> List<u8> {
  var pixels = radar.levels.map(level => u8(Int(level) * (grays - 1) / 255))
  for layer in 0..tracing.layer_count() {
    for column in 0..radar.columns {
      pick = tracing.pick(layer, column) else continue
      match pick.source {
        :traced => dot(edit pixels, radar, column, pick.row, :traced)
        :bridged => dot(edit pixels, radar, column, pick.row, :bridged)
        :marked if column == tracing.drill_column =>
          plain_cross(edit pixels, radar, column, pick.row, :marked)
        :marked => {}
      }
    }
  }

  for place in tracing.places() {
    if place.issue is :lost(_) {
      is_backward = place.first_column < tracing.drill_column
      column = if is_backward { place.last_column } else { place.first_column }
      plain_cross(edit pixels, radar, column, place.row, :lost)
    }
  }

  for tie in tied {
    plain_cross(edit pixels, radar, tie.column, tie.row, :marked)
  }

  pixels
}

fn plain_cross(edit pixels: [u8], radar: Profile, column: Int, row: Int, ink: Ink) {
  for along in -cross_arm..=cross_arm {
    for stroke in 0..2 {
      dot(edit pixels, radar, column + along + stroke, row + along, ink)
      dot(edit pixels, radar, column + along + stroke, row - along, ink)
    }
  }
}

// A dot may be off the picture, as part of a cross near its edge.
fn dot(edit pixels: [u8], radar: Profile, column: Int, row: Int, ink: Ink) {
  if 0 <= column < radar.columns and 0 <= row < radar.rows {
    pixels[row * radar.columns + column] = u8(grays + Int(ink))
  }
}

// The pixels of a picture that fits in one block.
fn drawn(radar: Profile, traced: Tracing) -> List<u8> {
  var piece = Piece(Layout { width: radar.columns, height: radar.rows }, 0, (at, edit pixels) => {
    pixels.copy_from(radar.levels[at..at + pixels.size])
    shade(edit pixels)
  })

  var overlay = Overlay(traced, traced.places())
  overlay.prepare(traced, 0, radar.rows)
  overlay.draw(edit piece, 0, radar.rows)
  (bytes, _) = piece.finish()
  bytes[13..bytes.size - 4].chunks(radar.columns + 1).list().flat_map(row => row[1..].list())
}

test "a picture matches a plainly drawn one" (seed: u32) {
  var rng = random.new(seed)
  columns = 1 + rng.below(80)
  marks: List<Size> = [2, 9, 16]
  found = List.filled_by(columns, _ => {
    marks.filter(_ => rng.chance(0.8)).map(row => Band(row + rng.below(2), 100, 0))
  })

  radar = Profile { columns, rows: 20, levels: List.filled_by(columns * 20, i => u8.wrap(i)) }
  (drill, share) = (rng.below(columns), [0.0, 0.1][rng.below(2)])
  tied = List
    .filled_by(columns, column => Tie { layer: rng.below(3), column, row: rng.below(20) })
    .filter(tie => tie.column != drill and rng.chance(share))
  traced = tracing.trace_layers(found, 20, drill, marks, Limits { max_gap: 2 }, tied)
  expect drawn(radar, traced) == plainly_drawn(radar, traced, tied)
}

test "each kind of depth has its own ink, and a cross may run off the edge" {
  shown = "..............##########..####......"
  found = List<List<Band>>.filled_by(shown.size, column => {
    if shown[column] == '#' { [Band(row: 0, brightness: 100, tilt: 0)] } else { [] }
  })

  radar = Profile { columns: shown.size, rows: 1, levels: List.filled(shown.size, u8(255)) }
  pixels = drawn(radar, tracing.trace_layers(found, 1, 18, [0], Limits { max_gap: 2 }))
  letters = pixels.map(pixel => if pixel < grays { "." } else { Ink.all[pixel - grays].name[..1] })
  expect letters.join("") == ".............lltttmtttttbbttttll...."
}
