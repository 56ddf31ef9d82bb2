// Draws the traced layers over the profile, for a person to check.
import ./png
import ./profile { Profile }
import ./tracing { Tracing }

table Ink | color: [u8; 3] {
  traced  | [0, 230, 255]
  bridged | [255, 170, 0]
  marked  | [120, 255, 60]
  lost    | [255, 30, 30]
}

const grays = 252  // The rest of the palette is for the inks.
const cross_arm = 5

// Marks and losses get a cross, so that they stand out from the lines.
fn drawn(radar: Profile, tracing: Tracing) -> List<u8> {
  var pixels = radar.levels.map(level => u8(Int(level) * (grays - 1) / 255))
  for layer in 0..tracing.layer_count() {
    for column in 0..radar.columns {
      pick = tracing.pick(layer, column) else continue
      match pick.source {
        :traced => dot(edit pixels, radar, column, pick.row, :traced)
        :bridged => dot(edit pixels, radar, column, pick.row, :bridged)
        :marked => cross(edit pixels, radar, column, pick.row, :marked)
      }
    }
  }

  for place in tracing.places() {
    if place.issue is :lost(_) {
      is_backward = place.first_column < tracing.drill_column
      column = if is_backward { place.last_column } else { place.first_column }
      cross(edit pixels, radar, column, place.row, :lost)
    }
  }

  pixels
}

fn cross(edit pixels: [u8], radar: Profile, column: Int, row: Int, ink: Ink) {
  for along in -cross_arm..=cross_arm {
    for stroke in 0..2 {
      dot(edit pixels, radar, column + along + stroke, row + along, ink)
      dot(edit pixels, radar, column + along + stroke, row - along, ink)
    }
  }
}

// A dot may be off the picture, as part of a cross near its edge.
fn dot(edit pixels: [u8], radar: Profile, column: Int, row: Int, ink: Ink) {
  if 0 <= column < radar.columns and 0 <= row < radar.rows {
    pixels[row * radar.columns + column] = u8(grays + Int(ink))
  }
}

pub fn write<E>(radar: Profile, tracing: Tracing, add: fn([u8]) fails E) {
  var palette = List<u8>.filled_by(3 * grays, i => u8(i / 3 * 255 / (grays - 1)))
  for ink in Ink.all { palette.extend(ink.color) }
  png.write(radar.columns, drawn(radar, tracing), palette, add)
}
