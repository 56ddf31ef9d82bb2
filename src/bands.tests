import random
import ./sample { Survey }

fn picture(columns: Size, rows: Size, level: fn(Int, Int) -> u8) -> Profile {
  levels = List.filled_by(columns * rows, i => level(i % columns, i / columns))
  Profile { columns, rows, levels }
}

test "a band gives back what was packed into it" (row: u32, brightness: u16, tilt: i8) {
  band = Band(Int(row) * 255, brightness, tilt)
  expect band.row() == Int(row) * 255 and band.brightness() == brightness and band.tilt() == tilt
}

// It takes 8 columns to tell two neighboring tilts apart.
const short_reach = Smoothing { reach: 8, max_tilt: 8 }

test "a clean line is one band in every column, with its own tilt" {
  tilt = each(-8, 0, 8)
  line = picture(12, 40, (column, row) => if row == 20 + tilt / 8 * column { 140 } else { 100 })
  for column, found in find(line, short_reach) {
    // Half of the line's 40 levels are left as contrast, even at the ends of the route.
    expect found == [Band(row: 20 + tilt / 8 * column, brightness: 20 * 16, tilt: i8(tilt))]
  }
}

test "changes of gain from column to column aren't bands" {
  streaks = picture(12, 20, (column, _) => u8(column * 83 % 256))
  expect find(streaks, short_reach).all(found => found.is_empty())
}

test "a line that flickers between bright and dark isn't consistent" {
  flicker =
    picture(13, 20, (column, row) => if row != 10 { 100 } else { u8(190 - column % 2 * 150) })
  flat = Smoothing { reach: 4, max_tilt: 0 }
  expect find(flicker, flat)[6] == []
  expect find(flicker, Smoothing { ..flat, min_consistency: 0 })[6].any(band => band.row() == 10)
}

test "a layer is found in noise" {
  survey = Survey { columns: 25, rows: 70, seed: 1 }
  for column, found in find(survey.profile(), Smoothing { max_tilt: 2 }) {
    // The layer is 50 levels bright. Noise can make a band too, but only a dim one.
    [band] =
      found.filter(band => band.brightness() > 10 * 16) else panic("expected one bright band")
    expect (F64(band.row()) - survey.true_row(0, column)).abs() <= 1.5
  }
}

// Noise finds slips at the edges, two levels make ties, and stripes make the largest sums.
type Texture = noise | two_levels | stripes | sparks

fn textured(texture: Texture, columns: Size, rows: Size, seed: Int) -> Profile {
  var rng = random.new(seed)
  picture(columns, rows, (_, row) => match texture {
    :noise => u8(rng.below(256))
    :two_levels => u8(rng.below(2) * 16)
    :stripes => if row % 12 < 3 { 255 } else { 0 }
    :sparks => if rng.below(20) == 0 { 255 } else { 0 }
  })
}

type Few = Int where 1 <= it <= 7
type Rows = Int where 1 <= it <= 36

test "the fast version matches the plain one on small pictures" (
  texture: Texture,
  columns: Few,
  rows: Rows,
  seed: u8,
  smoothing: Smoothing,
  strip_size: Few,
) {
  small = textured(texture, columns, rows, seed)
  expect find_in_strips(small, smoothing, strip_size) == find_plainly(small, smoothing)
}

test "the fast version matches the plain one where its sums are largest" {
  bright = textured(:stripes, 50, 16, 0)
  widest = Smoothing { reach: 24, max_tilt: 1, min_consistency: 99 }
  expect find(bright, widest) == find_plainly(bright, widest)
}

test "the fast version matches the plain one across lanes, and down many tiles" {
  (columns, rows) = each((270, 5), (2, 560))
  noisy = textured(:noise, columns, rows, 1)
  every_peak = Smoothing { reach: 1, max_tilt: 2, min_consistency: 0 }
  expect find(noisy, every_peak) == find_plainly(noisy, every_peak)
}

test "a product is compared by its halves" (a: u16, b: u16, c: u16, d: u16) {
  expect is_greater_product(a, b, c, d) == (Int(a) * b > Int(c) * d)
}

test "where two lines cross, the tie goes to the one that goes deeper" {
  cross =
    picture(17, 21, (column, row) => if (row - 10).abs() == (column - 8).abs() { 140 } else { 100 })
  found = find(cross, short_reach)
  expect found[8].map(band => (band.row(), band.tilt())) == [(10, 8)]
  expect found == find_plainly(cross, short_reach)
}
