// The plain version of the smoothing, which works out each pixel from the definitions.
part of bands

data Smoothed { sum: Int, tilt: Int, surviving: Int, total: Int }

pub fn find_plainly(profile: Profile, smoothing: Smoothing) -> List<List<Band>> {
  contrasts = List.filled_by(profile.columns, column => {
    List.filled_by(profile.rows, row => contrast(profile, column, row))
  })

  List.filled_by(profile.columns, column => {
    pixels = List.filled_by(profile.rows, row => smoothed(contrasts, column, row, smoothing))
    line_size = line_columns(column, smoothing.reach, profile.columns).size
    var found = List<Band>()
    for row, pixel in pixels {
      above = pixels[max(row - peak_rows, 0)..row]
      below = pixels[row + 1..min(row + 1 + peak_rows, pixels.size)]
      is_peak = pixel.sum > 0
        and above.all(other => other.sum < pixel.sum)
        and below.all(other => other.sum <= pixel.sum)
      if is_peak and 100 * pixel.surviving >= smoothing.min_consistency * pixel.total {
        brightness = u16(pixel.sum * brightness_unit / line_size)
        found.push(Band(row, brightness, tilt: i8(pixel.tilt)))
      }
    }

    found
  })
}

// The top and bottom rows are repeated where the background runs off the profile.
fn contrast(profile: Profile, column: Int, row: Int) -> Int {
  levels = List.filled_by(2 * background_rows + 1, i => {
    Int(profile.level(column, (row - background_rows + i).clamp(0, profile.rows - 1)))
  })

  center = levels[background_rows]
  near = levels[background_rows - 1] + 2 * center + levels[background_rows + 1]
  background = levels.sum() - center
  (4 * near - background + 8).floor_div(16)
}

// A tie goes to the flatter tilt, and then to the one that goes deeper.
fn smoothed(contrasts: [List<Int>], column: Int, row: Int, smoothing: Smoothing) -> Smoothed {
  var best = along_tilt(contrasts, column, row, 0, smoothing.reach)
  for steepness in 1..=smoothing.max_tilt {
    for tilt in [steepness, -steepness] {
      other = along_tilt(contrasts, column, row, tilt, smoothing.reach)
      if other.surviving * best.total > best.surviving * other.total { best = other }
    }
  }

  best
}

// The total starts with one level for each pixel, so that a faint smudge on a blank picture isn't
// perfectly consistent. There's no contrast outside the profile.
fn along_tilt(contrasts: [List<Int>], column: Int, row: Int, tilt: Int, reach: Int) -> Smoothed {
  columns = line_columns(column, reach, contrasts.size)
  var result = Smoothed { sum: 0, tilt, surviving: 0, total: (2 * side_lines + 1) * columns.size }
  for side in -side_lines..=side_lines {
    var sum = 0
    for other in columns {
      value = contrasts[other].get(row + side + drop(tilt, other) - drop(tilt, column)) else 0
      sum += value
      result.total += value.abs()
    }

    result.surviving += sum.abs()
    if side == 0 { result.sum = sum }
  }

  result
}

fn line_columns(column: Int, reach: Int, columns: Int) -> List<Int> {
  first = max(column - reach, 0)
  List.filled_by(min(column + reach + 1, columns) - first, i => first + i)
}

// How many whole rows a line of this tilt has dropped since column 0.
fn drop(tilt: Int, column: Int) -> Int { (tilt * column).floor_div(tilt_unit) }
