// What the smoothing has to find. The plain and the fast version are each proved to find this.
part of bands

// A profile, and how it's to be smoothed.
pub spec data Scene { levels: List<u8>, columns: Int, rows: Int, smoothing: Smoothing }

pub spec fn scene_of(profile: Profile, smoothing: Smoothing) -> Scene {
  Scene { levels: profile.levels, columns: profile.columns, rows: profile.rows, smoothing }
}

// The top and bottom rows are repeated, and it's black beyond the ends of the route.
spec fn Scene.level(self, column: Int, row: Int) -> u8 {
  opaque
  if not 0 <= column < @columns { return 0 }
  @levels.get(max(min(row, @rows - 1), 0) * @columns + column) else 0
}

spec fn Scene.level_sum(self, column: Int, first_row: Int, count: Int) -> Int {
  claim 0 <= result <= 255 * max(count, 0)

  if count <= 0 { return 0 }
  @level_sum(column, first_row, count - 1) + @level(column, first_row + count - 1)
}

// A pixel and the two beside it, less the 16 rows around it. There's none outside the profile.
spec fn Scene.contrast(self, column: Int, row: Int) -> Int {
  opaque

  claim -223 <= result <= 223 by { unfold @level_sum(column, row - 8, 17) 18 }

  if not (0 <= column < @columns and 0 <= row < @rows) { return 0 }
  beside = @level(column, row - 1) + @level(column, row + 1)
  (9 * @level(column, row) + 4 * beside - @level_sum(column, row - 8, 17) + 8).floor_div(16)
}

// How many whole rows a line of this tilt has dropped since column 0.
spec fn fall(tilt: Int, column: Int) -> Int {
  opaque
  (tilt * column).floor_div(tilt_unit)
}

// The contrasts from the column `from` up to `to`, on the line that's in the row `start` at
// column 0.
spec fn Scene.sum_along(self, tilt: Int, start: Int, from: Int, to: Int) -> Int {
  claim result.abs() <= 223 * max(to - from, 0)
  decreases to - from

  if to <= from { return 0 }
  @sum_along(tilt, start, from, to - 1) + @contrast(to - 1, start + fall(tilt, to - 1))
}

// The same for the sizes of the contrasts, plus one level for each column of the profile.
spec fn Scene.size_along(self, tilt: Int, start: Int, from: Int, to: Int) -> Int {
  claim max(min(to, @columns) - max(from, 0), 0) <= result <= 224 * max(to - from, 0)
  decreases to - from

  if to <= from { return 0 }
  @size_along(tilt, start, from, to - 1) + @size(to - 1, start + fall(tilt, to - 1))
}

spec fn Scene.size(self, column: Int, row: Int) -> Int {
  Int(0 <= column < @columns) + @contrast(column, row).abs()
}

// The sum of the line through a pixel, as far as the reach on each side.
spec fn Scene.line_sum(self, tilt: Int, column: Int, row: Int) -> Int {
  opaque

  claim result.abs() <= 223 * 49

  reach = @smoothing.reach
  @sum_along(tilt, row - fall(tilt, column), column - reach, column + reach + 1)
}

spec fn Scene.line_size(self, tilt: Int, column: Int, row: Int) -> Int {
  opaque

  claim Int(0 <= column < @columns) <= result <= 224 * 49

  reach = @smoothing.reach
  @size_along(tilt, row - fall(tilt, column), column - reach, column + reach + 1)
}

// The sizes of the five lines from this one down.
spec fn Scene.line_total(self, tilt: Int, column: Int, row: Int) -> Int {
  @line_size(tilt, column, row)
    + @line_size(tilt, column, row + 1)
    + @line_size(tilt, column, row + 2)
    + @line_size(tilt, column, row + 3)
    + @line_size(tilt, column, row + 4)
}

// A pixel, smoothed along one tilt. Its consistency is `surviving` out of `total`.
spec data Trial { sum: Int, tilt: Int, surviving: Int, total: Int }

spec fn Scene.trial(self, tilt: Int, column: Int, row: Int) -> Trial {
  Trial {
    sum: @line_sum(tilt, column, row),
    tilt,
    surviving: @line_sum(tilt, column, row - 2).abs()
      + @line_sum(tilt, column, row - 1).abs()
      + @line_sum(tilt, column, row).abs()
      + @line_sum(tilt, column, row + 1).abs()
      + @line_sum(tilt, column, row + 2).abs(),
    total: @line_total(tilt, column, row - 2),
  }
}

spec fn Trial.beats(self, other: Trial) -> Bool {
  @surviving * other.total > other.surviving * @total
}

// The more consistent of two, or this one if they tie.
spec fn Trial.or_better(self, other: Trial) -> Trial {
  if other.beats(self) { other } else { self }
}

// A tie goes to the flatter tilt, and then to the one that goes deeper.
spec fn Scene.best_up_to(self, steepest: Int, column: Int, row: Int) -> Trial {
  claim result.tilt.abs() <= max(steepest, 0) and result.sum.abs() <= 223 * 49

  if steepest <= 0 { return @trial(0, column, row) }
  @best_up_to(steepest - 1, column, row)
    .or_better(@trial(steepest, column, row))
    .or_better(@trial(-steepest, column, row))
}

spec fn Scene.best(self, column: Int, row: Int) -> Trial {
  @best_up_to(@smoothing.max_tilt, column, row)
}

spec fn Scene.smoothed(self, column: Int, row: Int) -> Int {
  if 0 <= row < @rows { @best(column, row).sum } else { 0 }
}

// A peak outshines the four rows above it, and is as bright as the four below.
spec fn Scene.is_peak(self, column: Int, row: Int) -> Bool {
  sum = @smoothed(column, row)
  sum > 0
    and (every other in row - 4..row { @smoothed(column, other) < sum })
    and every other in row + 1..row + 5 { @smoothed(column, other) <= sum }
}

spec fn Scene.is_consistent(self, column: Int, row: Int) -> Bool {
  best = @best(column, row)
  100 * best.surviving >= @smoothing.min_consistency * best.total
}

spec fn Scene.is_band(self, column: Int, row: Int) -> Bool {
  opaque
  @is_peak(column, row) and @is_consistent(column, row)
}

// How many of a line's columns are in the profile.
spec fn Scene.line_width(self, column: Int) -> Int {
  min(column + @smoothing.reach + 1, @columns) - max(column - @smoothing.reach, 0)
}

spec fn Scene.band(self, column: Int, row: Int) -> Band {
  best = @best(column, row)
  packed(row, best.sum * brightness_unit / max(@line_width(column), 1), best.tilt)
}

spec fn packed(row: Int, brightness: Int, tilt: Int) -> Band {
  opaque
  Band {
    bits: u64(
      (row * (1 << 24) + tilt.floor_mod(256) * (1 << 16) + brightness.floor_mod(1 << 16)).floor_mod(
        1 << 64
      )
    ),
  }
}

// A column's bands above the row `end`, from the top down.
spec fn Scene.bands_above(self, column: Int, end: Int) -> [Band] {
  if end <= 0 { return [] }
  above = @bands_above(column, end - 1)
  if @is_band(column, end - 1) { above + [@band(column, end - 1)] } else { above }
}

// Whether these are the bands of the columns from `first` up to `end`.
pub spec fn Scene.has_bands(self, found: [[Band]], first: Int, end: Int) -> Bool {
  found.size == end - first
    and every i, column_bands in found { column_bands == @bands_above(first + i, @rows) }
}

// The follower's claims need a column's bands in order, and a Band has 40 bits for its row.
pub proof fn bands_are_sorted(scene: Scene, column: Int, end: Int) {
  require end <= 1 << 40
  claim are_sorted(scene.bands_above(column, end))
  claim every band in scene.bands_above(column, end) {
    band.row() < end and scene.is_band(column, band.row())
  }

  if end > 0 { bands_are_sorted(scene, column, end - 1) }
}
