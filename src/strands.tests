import ./profile { Profile }

// The bands of a level layer in row 14, which is `strength(column)` levels bright.
fn level_layer(strength: fn(Int) -> u8) -> List<List<Band>> {
  levels = List<u8>.filled_by(120 * 28, i => if i / 120 == 14 { strength(i % 120) } else { 0 })
  bands.find(Profile { columns: 120, rows: 28, levels }, bands.Smoothing {})
}

fn strands_in(found: [List<Band>], column: Int, sign: Int = 1) -> List<Strand> {
  Lookout { found, column, sign }.strands_near(0, 999, 48)
}

test "the ghosts in a fade aren't strands, or part of one" {
  found = level_layer(column => if 45 <= column < 75 { 0 } else { 80 })
  expect found[48..72].any(column_bands => column_bands.any(band => band.row() != 14))
  for column in 0..120 {
    seen = strands_in(found, column)
    expect seen.all(strand => strand.rows.all(row => row == 14))
    if 51 <= column < 69 { expect seen.is_empty() }
    if not 45 <= column < 75 { expect seen.size == 1 }
  }
}

test "a layer that stays dim is a strand, even beside a bright stretch" {
  found = level_layer(column => if column < 70 { 20 } else { 200 })
  expect strands_in(found, 55).map(strand => strand.brightness) == [10 * bands.brightness_unit]
}

fn sinking(columns: Size) -> List<List<Band>> {
  List<List<Band>>.filled_by(columns, row => [Band(row, brightness: 100, tilt: 8)])
}

test "a strand has to last, and runs the way that its lookout faces" {
  expect strands_in(sinking(23), 5).is_empty()
  [strand] = strands_in(sinking(24), 2, sign: -1) else panic("expected one strand")
  expect strand.stretch(1, 9) == [3, 2, 1, 0]
}
