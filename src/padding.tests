import random

// Each column's pixels, from the top down.
fn columns_of(profile: Profile) -> List<List<u8>> {
  List.filled_by(profile.columns, column => {
    List.filled_by(profile.rows, row => profile.level(column, row))
  })
}

fn profile_of(columns: [List<u8>]) -> Profile {
  rows = columns[0].size
  levels = List.filled_by(columns.size * rows, i => columns[i % columns.size][i / columns.size])
  Profile { columns: columns.size, rows, levels }
}

// A plain version of METHOD.md's rule: each column's rows of padding at its start, and their fill.
fn plain_padding(columns: [List<u8>]) -> List<(Size, u8)> {
  starts = columns.map(pixels => pixels.find_where(level => level > 0) else 0)
  rims = List.filled_by(columns.size, i => {
    List.filled_by(11, n => Int(columns[i].get(starts[i] + n) else 0))
  })

  List<(Size, u8)>.filled_by(columns.size, i => {
    for other, rim in rims {
      falls =
        List.filled_by(9, n => 8 * (rim[n + 1] + rim[n + 2]) <= 2 * (rim[..n + 1].max() else 0))
      if (other - i).abs() <= 24 and starts[other] > 0 and not falls.has(true) {
        return (starts[i], u8(rims[i][1]))
      }
    }

    (0, 0)
  })
}

fn plain_bands(profile: Profile, smoothing: Smoothing) -> List<List<Band>> {
  var columns = columns_of(profile)
  tops = plain_padding(columns)
  bottoms = plain_padding(columns.map(pixels => pixels.reversed()))
  for i, edit pixels in columns {
    for row, edit level in pixels {
      if tops[i].0 > 0 and row <= tops[i].0 { level = tops[i].1 }
      if bottoms[i].0 > 0 and profile.rows - 1 - row <= bottoms[i].0 { level = bottoms[i].1 }
    }
  }

  found = bands.find(profile_of(columns), smoothing)
  List.filled_by(found.size, i => found[i].filter(band => {
    (tops[i].0 == 0 or band.row() - tops[i].0 >= 3)
      and (bottoms[i].0 == 0 or profile.rows - 1 - bottoms[i].0 - band.row() >= 3)
  }))
}

// Some columns are blank or have no padding, and in most the record has black pixels of its own.
fn ragged_profile(edit rng: random.Rng) -> Profile {
  (rows, deepest, dark_share) = (1 + rng.below(30), rng.below(16), rng.float())
  profile_of(List.filled_by(1 + rng.below(70), _ => {
    most = if rng.chance(0.05) { rows } else { deepest }
    (top, end) = (rng.below(most + 1), rows - rng.below(most + 1))
    List<u8>.filled_by(rows, row => {
      if not top <= row < end {
        0
      } else {
        u8(rng.below(if rng.chance(dark_share) { 9 } else { 99 }))
      }
    })
  }))
}

test "padding is found as the plain version finds it, in strips of any size" (seed: u32) {
  set_time_limit(120s)
  var rng = random.new(seed)
  profile = ragged_profile(edit rng)
  smoothing = Smoothing { reach: 1 + rng.below(3), max_tilt: 1, min_consistency: 0 }
  expected = plain_bands(profile, smoothing)
  expect find_plainly(profile, smoothing) == expected

  first = rng.below(profile.columns)
  end = first + 1 + rng.below(profile.columns - first)
  strip = Strip { first, end, columns: profile.columns, rows: profile.rows }
  found = find_in_strip(strip, smoothing, (at, edit levels) => {
    levels.copy_from(profile.levels[at..at + levels.size])
  })

  expect found == expected[first..end]
}

test "layers on a black background aren't taken for a padded record" {
  shapes: List<List<u8>> = [
    [90],
    [60, 90, 60],
    [90, 90, 90, 90, 90],
    [2, 9, 33, 70, 90, 70, 33, 9, 2],
  ]
  layer = shapes[each(0..4)]
  pixels = List.filled(5, u8(0)) + layer + List.filled(each(2, 9), u8(0)) + layer + [0, 0, 0]
  profile = profile_of(List.filled(4, pixels))
  smoothing = Smoothing { reach: 2, max_tilt: 0 }
  expect find_plainly(profile, smoothing) == bands.find_plainly(profile, smoothing)
  expect not find_plainly(profile, smoothing)[0].is_empty()
}
