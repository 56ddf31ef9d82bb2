// The plain version of the smoothing, which works out each pixel from the definitions.
part of bands

data Smoothed { sum: Int, tilt: Int, surviving: Int, total: Int }

spec fn Smoothed.trial(self) -> Trial {
  Trial { sum: @sum, tilt: @tilt, surviving: @surviving, total: @total }
}

// Whether these are the scene's contrasts, and the column is one of them.
spec fn Scene.has_contrasts(self, contrasts: [[Int]], column: Int) -> Bool {
  0 <= column < @columns and contrasts.size == @columns and every other, listed in contrasts {
    listed.size == @rows and every row, value in listed { value == @contrast(other, row) }
  }
}

pub fn find_plainly(profile: Profile, smoothing: Smoothing) -> List<List<Band>> {
  spec scene = scene_of(profile, smoothing)
  claim scene.has_bands(result, 0, profile.columns)

  contrasts = List.filled_by(profile.columns, column => {
    List.filled_by(profile.rows, row => contrast(profile, column, row))
  })

  List.filled_by(profile.columns, column => {
    pixels = List.filled_by(profile.rows, row => smoothed(contrasts, column, row, smoothing))
    line_size = line_columns(column, smoothing.reach, profile.columns).size
    prove every row, pixel in pixels { pixel.trial() == scene.best(column, row) }
    var found = List<Band>()
    for row, pixel in pixels {
      invariant found == scene.bands_above(column, row)

      above = pixels[max(row - peak_rows, 0)..row]
      below = pixels[row + 1..min(row + 1 + peak_rows, pixels.size)]
      is_peak = pixel.sum > 0
        and above.all(other => other.sum < pixel.sum)
        and below.all(other => other.sum <= pixel.sum)
      prove is_peak == scene.is_peak(column, row)
      if is_peak and 100 * pixel.surviving >= smoothing.min_consistency * pixel.total {
        brightness = u16(pixel.sum * brightness_unit / line_size)
        found.push(Band(row, brightness, tilt: i8(pixel.tilt)))
      }
    }

    found
  })
}

// The top and bottom rows are repeated where the background runs off the profile.
fn contrast(profile: Profile, column: Int, row: Int) -> Int {
  claim every smoothing: Smoothing {
    if 0 <= row < profile.rows { result == scene_of(profile, smoothing).contrast(column, row) }
  }

  levels = List.filled_by(2 * background_rows + 1, i => {
    Int(profile.level(column, (row - background_rows + i).clamp(0, profile.rows - 1)))
  })

  prove every smoothing: Smoothing {
    levels.sum() == scene_of(profile, smoothing).level_sum(column, row - 8, 17)
  }

  center = levels[background_rows]
  near = levels[background_rows - 1] + 2 * center + levels[background_rows + 1]
  background = levels.sum() - center
  (4 * near - background + 8).floor_div(16)
}

// A tie goes to the flatter tilt, and then to the one that goes deeper.
fn smoothed(contrasts: [List<Int>], column: Int, row: Int, smoothing: Smoothing) -> Smoothed {
  claim every scene: Scene {
    if scene.has_contrasts(contrasts, column) and scene.smoothing == smoothing {
      result.trial() == scene.best(column, row)
    }
  }

  var best = along_tilt(contrasts, column, row, 0, smoothing.reach)
  for steepness in 1..smoothing.max_tilt + 1 {
    invariant every scene: Scene {
      if scene.has_contrasts(contrasts, column) and scene.smoothing == smoothing {
        best.trial() == scene.best_up_to(steepness - 1, column, row)
      }
    }

    best = best.or_better(along_tilt(contrasts, column, row, steepness, smoothing.reach))
    best = best.or_better(along_tilt(contrasts, column, row, -steepness, smoothing.reach))
  }

  best
}

fn Smoothed.or_better(self, other: Smoothed) -> Smoothed {
  claim result.trial() == @trial().or_better(other.trial())

  if other.surviving * @total > @surviving * other.total { other } else { self }
}

// The total starts with one level for each pixel, so that a faint smudge on a blank picture isn't
// perfectly consistent. There's no contrast outside the profile.
fn along_tilt(contrasts: [List<Int>], column: Int, row: Int, tilt: Int, reach: Int) -> Smoothed {
  claim every scene: Scene {
    if scene.has_contrasts(contrasts, column) and scene.smoothing.reach == reach {
      result.trial() == scene.trial(tilt, column, row)
    }
  }

  columns = line_columns(column, reach, contrasts.size)
  var result = Smoothed { sum: 0, tilt, surviving: 0, total: (2 * side_lines + 1) * columns.size }
  for side in -side_lines..=side_lines {
    (sum, size) = along_line(contrasts, column, row + side, tilt, reach)
    result.total += size
    result.surviving += sum.abs()
    if side == 0 { result.sum = sum }
  }

  result
}

// The sum of the contrasts on one line, and the sum of their sizes.
fn along_line(contrasts: [List<Int>], column: Int, row: Int, tilt: Int, reach: Int) -> (Int, Int) {
  claim every scene: Scene {
    if scene.has_contrasts(contrasts, column) and scene.smoothing.reach == reach {
      result.0 == scene.line_sum(tilt, column, row)
        and result.1 + scene.line_width(column) == scene.line_size(tilt, column, row)
    }
  } by {
    outside_adds_nothing(scene, tilt, row - fall(tilt, column), column - reach, column + reach + 1)
  }

  spec start = row - fall(tilt, column)
  spec first = max(column - reach, 0)
  var sum = 0, size = 0
  for i, other in line_columns(column, reach, contrasts.size) {
    invariant every scene: Scene {
      if scene.has_contrasts(contrasts, column) {
        sum == scene.sum_along(tilt, start, first, first + i)
          and size + i == scene.size_along(tilt, start, first, first + i)
      }
    }

    value = contrasts[other].get(row + drop(tilt, other) - drop(tilt, column)) else 0
    sum += value
    size += value.abs()
  }

  (sum, size)
}

proof fn outside_adds_nothing(scene: Scene, tilt: Int, start: Int, from: Int, to: Int) {
  spec first = max(from, 0)
  spec end = min(to, scene.columns)
  claim scene.sum_along(tilt, start, from, to) == scene.sum_along(tilt, start, first, end)
  claim scene.size_along(tilt, start, from, to) == scene.size_along(tilt, start, first, end)

  decreases to - from

  if from < to { outside_adds_nothing(scene, tilt, start, from, to - 1) }
}

fn line_columns(column: Int, reach: Int, columns: Int) -> List<Int> {
  first = max(column - reach, 0)
  List.filled_by(min(column + reach + 1, columns) - first, i => first + i)
}

// How many whole rows a line of this tilt has dropped since column 0.
fn drop(tilt: Int, column: Int) -> Int {
  claim result == fall(tilt, column)

  (tilt * column).floor_div(tilt_unit)
}
