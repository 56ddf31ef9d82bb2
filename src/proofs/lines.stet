// How the sums along a line follow from the window's pixels.
part of bands

spec fn Window.is_at(self, top: Int) -> Bool {
  opaque
  top >= 0 and @is_laid_out() and @has_pixels(top + @below)
}

// Whether this is the sum of a tile's line number `n` at a step, and its total if that's needed.
spec fn Window.is_line(self, line: Sums, tilt: Int, step: Int, top: Int, n: Int) -> Bool {
  line_is_in(@scene, @strip, line, tilt, step, top - side_lines + n, n < tile_rows)
}

spec fn line_is_in(
  scene: Scene,
  strip: Strip,
  line: Sums,
  tilt: Int,
  step: Int,
  row: Int,
  has_total: Bool,
) -> Bool {
  opaque
  every k in 0..lanes {
    column = strip.column(k, step)
    line.contrast[k] == scene.line_sum(tilt, column, row)
      and if has_total { line.total[k] == scene.line_total(tilt, column, row) }
  }
}

spec fn Scene.total_along(self, tilt: Int, start: Int, from: Int, to: Int) -> Int {
  @size_along(tilt, start, from, to)
    + @size_along(tilt, start + 1, from, to)
    + @size_along(tilt, start + 2, from, to)
    + @size_along(tilt, start + 3, from, to)
    + @size_along(tilt, start + 4, from, to)
}

// The same for a line that has been added up as far as `along` columns from the step.
spec fn Window.is_begun(
  self,
  line: Sums,
  tilt: Int,
  step: Int,
  top: Int,
  n: Int,
  along: Int,
) -> Bool {
  every k in 0..lanes {
    column = @strip.column(k, step)
    start = top - side_lines + n - fall(tilt, column)
    line.contrast[k] == @scene.sum_along(tilt, start, column - @reach, column + along)
      and if n < tile_rows {
        line.total[k] == @scene.total_along(tilt, start, column - @reach, column + along)
      }
  }
}

// Lanes are a whole number of tilt units apart, so their lines sink together.
proof fn lanes_sink_together(strip: Strip, tilt: Int, k: Int, step: Int, other: Int) {
  claim fall(tilt, strip.column(k, other)) - fall(tilt, strip.column(k, step))
    == fall(tilt, strip.first + other) - fall(tilt, strip.first + step)
}

proof fn fall_is_within(tilt: Int, column: Int, along: Int, steepest: Int, furthest: Int) {
  require tilt.abs() <= steepest, along.abs() <= furthest
  claim (fall(tilt, column + along) - fall(tilt, column)).abs() <= (furthest * steepest).ceil_div(8)

  prove (tilt * along).abs() <= furthest * steepest
}

proof fn pixel_is_on_line(
  window: Window,
  top: Int,
  tilt: Int,
  step: Int,
  along: Int,
  n: Int,
  k: Int,
) {
  spec column = window.strip.column(k, step)
  spec row = top - side_lines + n + fall(tilt, column + along) - fall(tilt, column)
  spec at = window.index_on_line(tilt, step, along) + n

  require window.is_at(top), 0 <= k < lanes, -steepest_drop <= n < tile_lines
  require tilt.abs() <= window.scene.smoothing.max_tilt, along.abs() <= window.reach + 1
  require -window.reach <= step + along < window.strip.steps() + window.reach

  claim 0 <= at and window.pixels.start + at < window.pixels.items.size
  claim window.pixels.item(at).contrast[k] == window.scene.contrast(column + along, row)
  claim n >= tile_rows or window.pixels.item(at).total[k] == window.scene.total(column + along, row)

  lanes_sink_together(window.strip, tilt, k, step, step + along)
  fall_is_within(
    tilt,
    window.strip.first + step,
    along,
    window.scene.smoothing.max_tilt,
    window.reach + 1,
  )
  (x, j) = (window.reach + step + along, row - top + window.above)
  prove window.is_laid_out() and window.has_run(window.pixels, x, top + window.below)
}

proof fn line_gains_a_pixel(
  window: Window,
  before: Sums,
  pixel: Sums,
  after: Sums,
  tilt: Int,
  step: Int,
  top: Int,
  n: Int,
  along: Int,
) {
  require window.is_at(top), -steepest_drop <= n < tile_lines, 0 <= step < window.strip.steps()
  require tilt.abs() <= window.scene.smoothing.max_tilt, along.abs() <= window.reach
  require window.is_begun(before, tilt, step, top, n, along)
  require pixel == window.pixels.item(window.index_on_line(tilt, step, along) + n)
  require every k in 0..lanes {
    after.contrast[k] == i16.wrap(before.contrast[k] + pixel.contrast[k])
      and after.total[k] == u16.wrap(before.total[k] + pixel.total[k])
  }

  claim window.is_begun(after, tilt, step, top, n, along + 1)

  prove every k in 0..lanes {
    column = window.strip.column(k, step)
    start = top - side_lines + n - fall(tilt, column)
    after.contrast[k]
        == window.scene.sum_along(tilt, start, column - window.reach, column + along + 1)
      and if n < tile_rows {
        after.total[k]
          == window.scene.total_along(tilt, start, column - window.reach, column + along + 1)
      }
  } by {
    pixel_is_on_line(window, top, tilt, step, along, n, k)
  }
}

proof fn first_is_removed(scene: Scene, tilt: Int, start: Int, from: Int, to: Int) {
  require from < to

  spec row = start + fall(tilt, from)
  claim scene.sum_along(tilt, start, from, to)
    == scene.sum_along(tilt, start, from + 1, to) + scene.contrast(from, row)
  claim scene.total_along(tilt, start, from, to)
    == scene.total_along(tilt, start, from + 1, to) + scene.total(from, row)

  decreases to - from

  if from + 1 < to { first_is_removed(scene, tilt, start, from, to - 1) }
}

proof fn line_is_whole(window: Window, line: Sums, tilt: Int, step: Int, top: Int, n: Int) {
  require window.is_at(top), window.is_begun(line, tilt, step, top, n, window.reach + 1)
  claim window.is_line(line, tilt, step, top, n)
}

// A line that comes to `column` from one side gains a pixel ahead, and loses one behind.
proof fn line_moves_on(scene: Scene, tilt: Int, column: Int, row: Int, is_forward: Bool) {
  spec reach = scene.smoothing.reach
  spec start = row - fall(tilt, column)
  spec from = if is_forward { column - 1 } else { column + 1 }
  spec ahead = if is_forward { column + reach } else { column - reach }
  spec behind = if is_forward { from - reach } else { from + reach }
  claim scene.line_sum(tilt, column, row)
    == scene.line_sum(tilt, from, start + fall(tilt, from))
      + scene.contrast(ahead, start + fall(tilt, ahead))
      - scene.contrast(behind, start + fall(tilt, behind))
  claim scene.line_total(tilt, column, row)
    == scene.line_total(tilt, from, start + fall(tilt, from))
      + scene.total(ahead, start + fall(tilt, ahead))
      - scene.total(behind, start + fall(tilt, behind))

  first_is_removed(scene, tilt, start, min(ahead, behind), max(ahead, behind) + 1)
}
