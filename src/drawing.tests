// Profiles for the tests that run the command, as the bytes of their files. A new one should only
// have to say what level each pixel has, and leave the rest to `drawn`.
import ./profile { Profile }

// A picture whose levels are given by column and row.
pub fn drawn(columns: Size, rows: Size, header_white: Int, level: fn(Int, Int) -> Int) -> List<u8> {
  var file = copy "P5 {columns} {rows} {header_white}\n".bytes
  for row in 0..rows {
    for column in 0..columns {
      pixel = level(column, row)
      if header_white > 255 { file.put_be16(u16(pixel)) } else { file.push(u8(pixel)) }
    }
  }

  file
}

// The same, for pixels that are already listed row by row.
pub fn pgm_of(columns: Size, rows: Size, header_white: Int, pixels: [Int]) -> List<u8> {
  drawn(columns, rows, header_white, (column, row) => pixels[row * columns + column])
}

pub fn file_of(radar: Profile) -> List<u8> {
  drawn(radar.columns, radar.rows, 255, (column, row) => radar.level(column, row))
}

// What a soft layer adds to a pixel that's this many rows from it. A larger spread blurs it more.
pub fn glow(strength: F64, rows: F64, spread: F64 = 4.0) -> Int {
  (strength * (-rows * rows / spread).exp()).round().to_int_clamped(0, 255)
}

// A level layer in a row, from the column `first` up to `end`. Its levels go outward from that row.
pub data Stripe {
  row: Int,
  first: Int = 0,
  end: Int = Int.max_value(),
  levels: List<Int> = [115, 100, 77, 67],
}

// Level layers with no noise, on a background of 65.
pub fn striped(columns: Size, rows: Size, stripes: [Stripe]) -> List<u8> {
  drawn(columns, rows, 255, (column, row) => {
    shown = stripes.filter(stripe => stripe.first <= column < stripe.end)
    shown.filter_map(stripe => stripe.levels.get((row - stripe.row).abs())).first() else 65
  })
}

// Two level layers, in rows 5 and 18. The upper has a gap of 3 columns, and the lower stops after
// column 5.
pub fn tiny_profile() -> List<u8> {
  drawn(10, 24, 255, (column, row) => {
    if row == 5 and not 3 <= column <= 5 or row == 18 and column <= 5 { 122 } else { 32 }
  })
}

// Two soft, level layers that never fade, in rows 10 and 24.
pub fn steady_pair() -> List<u8> {
  drawn(100, 36, 126, (_, row) => 54 + glow(24.0, F64(row - 10)) + glow(24.0, F64(row - 24)))
}

// One soft, level layer in row 12, which is missing for 60 columns from column 70.
pub fn long_fade() -> List<u8> {
  drawn(200, 24, 126, (column, row) => {
    54 + if 70 <= column < 130 { 0 } else { glow(24.0, F64(row - 12)) }
  })
}
