// What a Peaks has found, in terms of its scene.
part of bands

// The better of the two sweeps' best.
spec fn merged(deeper: Trial, shallower: Trial) -> Trial {
  is_flatter = i16.wrap(deeper.tilt + shallower.tilt) > 0
  if shallower.beats(deeper) or is_flatter and not deeper.beats(shallower) {
    shallower
  } else {
    deeper
  }
}

spec fn is_merged(
  deeper: Trial,
  shallower: Trial,
  inside: Int,
  min_consistency: Int,
  sum: Int,
  label: Int,
) -> Bool {
  best = merged(deeper, shallower)
  sum == (if inside == 0 { 0 } else { best.sum })
    and label
      == if min_consistency * best.total > 100 * best.surviving {
        0
      } else {
        i16.wrap(best.tilt + flat_label)
      }
}

proof fn three_are_ordered(a: Trial, b: Trial, c: Trial) {
  require a.total > 0, b.total > 0, c.total > 0
  claim if a.beats(c) { a.beats(b) or b.beats(c) }

  claim if c.beats(a) { c.beats(b) or b.beats(a) }

  claim if a.beats(b) { a.beats(c) or c.beats(b) }

  claim if b.beats(a) { b.beats(c) or c.beats(a) }

  claim if b.beats(c) { b.beats(a) or a.beats(c) }

  claim if c.beats(b) { c.beats(a) or a.beats(b) }
}

// Two steeper tilts can be tried before the sweeps are merged, or after.
proof fn merging_can_wait(deeper: Trial, shallower: Trial, down: Trial, up: Trial) {
  require deeper.total > 0, shallower.total > 0, down.total > 0, up.total > 0
  require 0 <= deeper.tilt < down.tilt <= 16, up.tilt == -down.tilt, up.tilt < shallower.tilt < 0
  claim merged(deeper.or_better(down), shallower.or_better(up))
    == merged(deeper, shallower).or_better(down).or_better(up)

  three_are_ordered(deeper, shallower, down)
}

proof fn sweeps_merge(
  scene: Scene,
  deeper: Plan,
  shallower: Plan,
  steepest: Int,
  column: Int,
  row: Int,
) {
  require (deeper.flattest, deeper.sign, shallower.flattest, shallower.sign) == (0, 1, 1, -1)
  require 1 <= steepest <= 16, 0 <= column < scene.columns

  spec down = scene.best_in(deeper, steepest + 1, column, row)
  spec up = scene.best_in(shallower, steepest, column, row)
  claim merged(down, up) == scene.best_up_to(steepest, column, row)
  claim 0 <= down.tilt <= steepest and -steepest <= up.tilt < 0 and down.total > 0 and up.total > 0

  if steepest > 1 {
    sweeps_merge(scene, deeper, shallower, steepest - 1, column, row)
    merging_can_wait(
      scene.best_in(deeper, steepest, column, row),
      scene.best_in(shallower, steepest - 1, column, row),
      scene.trial(steepest, column, row),
      scene.trial(-steepest, column, row),
    )
  } else {
    prove down == scene.trial(0, column, row).or_better(scene.trial(1, column, row))
  }
}

// One step of the tile that starts at the row `top`.
spec data Spot { scene: Scene, strip: Strip, step: Int, top: Int }

spec fn Peaks.spot(self, step: Int, top: Int) -> Spot {
  Spot { scene: @scene, strip: @strip, step, top }
}

spec fn Spot.column(self, k: Int) -> Int { @strip.column(k, @step) }

spec fn Spot.is_used(self, k: Int) -> Bool { @column(k) < @strip.end }

spec fn Spot.has_best(self, deeper: BestTile, shallower: BestTile) -> Bool {
  every row in 0..tile_rows {
    every k in 0..lanes {
      if @is_used(k) {
        merged(deeper[row].trial(k), shallower[row].trial(k)) == @scene.best(@column(k), @top + row)
      }
    }
  }
}

proof fn sweeps_have_best(
  window: Window,
  spot: Spot,
  deeper: BestTile,
  shallower: BestTile,
  down: Plan,
  up: Plan,
) {
  require window.scene == spot.scene,
    window.strip == spot.strip,
    spot.scene.columns == spot.strip.columns,
    spot.step >= 0
  require (down.flattest, down.sign, up.flattest, up.sign) == (0, 1, 1, -1)
  require up.count == spot.scene.smoothing.max_tilt, down.count == up.count + 1
  require window.has_best(deeper, down, spot.step, spot.top),
    window.has_best(shallower, up, spot.step, spot.top)
  require up.count > 0 or shallower == [no_best; tile_rows]
  claim spot.has_best(deeper, shallower)

  prove every row in 0..tile_rows {
    every k in 0..lanes {
      if spot.is_used(k) {
        merged(deeper[row].trial(k), shallower[row].trial(k))
          == spot.scene.best(spot.column(k), spot.top + row)
      }
    }
  } by {
    prove deeper[row].trial(k)
      == spot.scene.best_in(down, down.count, spot.column(k), spot.top + row)
    if up.count > 0 {
      sweeps_merge(spot.scene, down, up, up.count, spot.column(k), spot.top + row)
    }
  }
}

spec fn Scene.label(self, column: Int, row: Int) -> Int {
  if row >= 0 and @is_consistent(column, row) { @best(column, row).tilt + flat_label } else { 0 }
}

spec fn Spot.is_smoothed(self, sums: Signed, row: Int) -> Bool {
  every k in 0..lanes {
    if @is_used(k) { sums[k] == @scene.smoothed(@column(k), row) }
  }
}

spec fn Spot.is_labeled(self, labels: Signed, row: Int) -> Bool {
  every k in 0..lanes {
    if @is_used(k) { labels[k] == @scene.label(@column(k), row) }
  }
}

spec fn Spot.has_waiting(self, waiting: Waiting, top: Int) -> Bool {
  (every i in 0..8 { @is_smoothed(waiting.sums[i], top - 8 + i) })
    and every i in 0..4 { @is_labeled(waiting.labels[i], top - 4 + i) }
}

// A lane's bands above one of the tile's rows. Those are counted from the first that was waiting.
spec fn Spot.bands_above(self, k: Int, row: Int) -> [Band] {
  @scene.bands_above(@column(k), @top - peak_rows + row)
}

// The band that a group's sum and label stand for, if any.
spec fn Spot.decoded(self, k: Int, sum: Int, label: Int) -> [Band] {
  if label % label_count == 0 { return [] }
  brightness = sum * brightness_unit / max(@scene.line_width(@column(k)), 1)
  [packed(@top - peak_rows + label / label_count, brightness, label % label_count - flat_label)]
}

// Whether a sum and a label have a lane's one peak among the rows from `first` up to `end`.
spec fn Spot.has_peak(self, k: Int, sum: Int, label: Int, first: Int, end: Int) -> Bool {
  @bands_above(k, end) == @bands_above(k, first) + @decoded(k, sum, label)
    and (label == 0
      or label > 0
        and sum > 0
        and first <= label / label_count < end
        and @scene.is_peak(@column(k), @top - peak_rows + label / label_count))
}

spec fn Spot.has_peaks(self, sums: Signed, labels: Signed, first: Int, end: Int) -> Bool {
  every k in 0..lanes {
    if @is_used(k) { @has_peak(k, sums[k], labels[k], first, end) }
  }
}

spec fn Spot.has_groups(self, groups: Groups, count: Int) -> Bool {
  every at in 0..min(count * lanes, group_lanes) {
    (k, first) = (at % lanes, at / lanes * peak_rows)
    if @is_used(k) {
      @bands_above(k, first + peak_rows)
        == @bands_above(k, first) + @decoded(k, groups.sums[at], groups.labels[at])
    }
  }
}

spec fn is_kept(
  sums: TileSums,
  labels: Signed,
  row: Int,
  k: Int,
  old_sums: Signed,
  old_labels: Signed,
  sum: Int,
  label: Int,
) -> Bool {
  if not (0 <= row < tile_rows and 0 <= k < lanes) { return false }
  middle = sums[row + 4][k]
  is_peak = middle > 0
    and sums[row][k] < middle
    and sums[row + 1][k] < middle
    and sums[row + 2][k] < middle
    and sums[row + 3][k] < middle
    and sums[row + 5][k] <= middle
    and sums[row + 6][k] <= middle
    and sums[row + 7][k] <= middle
    and sums[row + 8][k] <= middle
  if is_peak {
    sum == middle and label == i16.wrap(labels[k] + row * label_count)
  } else {
    sum == old_sums[k] and label == old_labels[k]
  }
}

// Two peaks are never within four rows, so a new one doesn't replace another.
proof fn peak_is_kept(
  spot: Spot,
  k: Int,
  first: Int,
  row: Int,
  old_sum: Int,
  old_label: Int,
  sum: Int,
  label: Int,
) {
  spec column = spot.column(k)
  spec here = spot.top - peak_rows + row

  require 0 <= first <= row < first + peak_rows, spot.has_peak(k, old_sum, old_label, first, row)
  require if spot.scene.is_peak(column, here) {
    sum == spot.scene.smoothed(column, here)
      and label == spot.scene.label(column, here) + row * label_count
  } else {
    sum == old_sum and label == old_label
  }

  claim spot.has_peak(k, sum, label, first, row + 1)
}

proof fn peaks_are_kept(
  spot: Spot,
  sums: TileSums,
  labels: Signed,
  row: Int,
  old_sums: Signed,
  old_labels: Signed,
  peak_sums: Signed,
  peak_labels: Signed,
) {
  spec first = row / peak_rows * peak_rows

  require 0 <= row < tile_rows,
    spot.has_peaks(old_sums, old_labels, first, row),
    spot.is_labeled(labels, spot.top - 4 + row)
  require every i in 0..9 + row { spot.is_smoothed(sums[i], spot.top - 8 + i) }
  require every k in 0..lanes {
    is_kept(sums, labels, row, k, old_sums, old_labels, peak_sums[k], peak_labels[k])
  }

  claim spot.has_peaks(peak_sums, peak_labels, first, row + 1)

  prove every k in 0..lanes {
    if spot.is_used(k) {
      spot.has_peak(k, peak_sums[k], peak_labels[k], first, row + 1)
    }
  } by {
    peak_is_kept(spot, k, first, row, old_sums[k], old_labels[k], peak_sums[k], peak_labels[k])
  }
}

spec fn Spot.has_widths(self, columns: [Column]) -> Bool {
  columns.size == lanes and every k, column in columns {
    if @is_used(k) {
      column.line_size == @scene.line_width(@column(k)) > 0
    } else {
      column.line_size == 0
    }
  }
}

// Whether each column has its bands, up to this place among the groups.
spec fn Spot.has_pushed(self, columns: [Column], end: Int) -> Bool {
  every k, column in columns {
    if @is_used(k) {
      column.bands == @bands_above(k, (end + 31 - k) / lanes * peak_rows)
    }
  }
}

proof fn one_is_pushed(spot: Spot, groups: Groups, before: [Column], after: [Column], at: Int) {
  require 0 <= at < group_lanes,
    before.size == lanes,
    after.size == lanes,
    spot.has_groups(groups, 4),
    spot.has_pushed(before, at)
  require every k in 0..lanes {
    if spot.is_used(k) {
      after[k].bands
        == if k == at % lanes {
          before[k].bands + spot.decoded(k, groups.sums[at], groups.labels[at])
        } else {
          before[k].bands
        }
    }
  }

  claim spot.has_pushed(after, at + 1)
}

proof fn none_is_skipped(spot: Spot, groups: Groups, columns: [Column], first: Int, end: Int) {
  require 0 <= first <= end <= group_lanes,
    columns.size == lanes,
    spot.has_groups(groups, 4),
    spot.has_pushed(columns, first)
  require every at in first..end { groups.labels[at] % label_count == 0 }
  claim spot.has_pushed(columns, end)
  decreases end - first

  if first < end {
    none_is_skipped(spot, groups, columns, first, end - 1)
    one_is_pushed(spot, groups, columns, columns, end - 1)
  }
}

spec fn Peaks.is_laid_out(self) -> Bool {
  (@scene.columns, @scene.rows) == (@strip.columns, @strip.rows)
    and @min_consistency == @scene.smoothing.min_consistency
    and @waiting.size == @strip.steps()
    and @columns.size == @strip.steps() * lanes
    and every step in 0..@strip.steps() {
      every k in 0..lanes {
        column = @strip.column(k, step)
        @columns[step * lanes + k].line_size
          == if column < @strip.end { @scene.line_width(column) } else { 0 }
      }
    }
}

// Whether a step is ready for the tile that starts at the row `top`.
spec fn Peaks.is_at(self, step: Int, top: Int) -> Bool {
  @waiting.get(step) is some(waiting)
    and @spot(step, top).has_waiting(waiting, top)
    and every k in 0..lanes {
      column = @strip.column(k, step)
      if column < @strip.end {
        @columns.get(step * lanes + k) is some(found)
          and found.bands == @scene.bands_above(column, top - peak_rows)
      }
    }
}

proof fn no_bands_below(scene: Scene, column: Int, end: Int) {
  require end >= scene.rows
  claim scene.bands_above(column, end) == scene.bands_above(column, scene.rows)
  decreases end - scene.rows

  if end > scene.rows { no_bands_below(scene, column, end - 1) }
}

spec fn are_set_up(
  window: Window,
  deeper: Sweep,
  shallower: Sweep,
  peaks: Peaks,
  best: [BestTile],
  other: [BestTile],
) -> Bool {
  (steps, max_tilt) = (window.strip.steps(), window.scene.smoothing.max_tilt)
  window.is_laid_out()
    and deeper.fits(window)
    and deeper.plan == Plan { flattest: 0, count: max_tilt + 1, sign: 1, steps }
    and shallower.fits(window)
    and shallower.plan == Plan { flattest: 1, count: max_tilt, sign: -1, steps }
    and peaks.is_laid_out()
    and peaks.strip == window.strip
    and peaks.scene == window.scene
    and best.size == steps
    and other.size == 1
    and (max_tilt > 0 or other[0] == [no_best; tile_rows])
}

// Whether all the tiles above the row `top` are done.
spec fn have_reached(
  window: Window,
  deeper: Sweep,
  shallower: Sweep,
  peaks: Peaks,
  top: Int,
) -> Bool {
  steps = window.strip.steps()
  (top == 0
      or deeper.is_after(window, top - tile_rows, steps)
        and shallower.is_after(window, top - tile_rows, steps))
    and every step in 0..steps { peaks.is_at(step, top) }
}
