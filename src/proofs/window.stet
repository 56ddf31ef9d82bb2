// What a Window holds, in terms of its scene.
part of bands

// The column that a lane is in, this many steps into its stretch.
spec fn Strip.column(self, k: Int, step: Int) -> Int { @first + k * @lane_width() + step }

spec fn Sliding.item(self, index: Int) -> Sums { @items.get(@start + index) else no_sums }

spec fn Window.height(self) -> Int { @above + @below }

// The furthest that a line can sink or rise within one column more than the reach.
spec fn Window.slack(self) -> Int {
  ((@reach + 1) * @scene.smoothing.max_tilt).ceil_div(tilt_unit)
}

spec fn Window.index_on_line(self, tilt: Int, step: Int, along: Int) -> Int {
  sunk = fall(tilt, @strip.first + step + along) - fall(tilt, @strip.first + step)
  (@reach + step + along) * @height() + @above - side_lines + sunk
}

// The first row that has to be measured for the tile at `top`.
spec fn Window.first_row_for(self, top: Int) -> Int {
  if top == 0 { -((@above + 15) / 16 * 16) } else { top + @below - tile_rows }
}

spec fn Window.is_like(self, before: Window) -> Bool {
  (@strip, @reach, @above, @below) == (before.strip, before.reach, before.above, before.below)
    and @scene == before.scene
    and @least_totals == before.least_totals
}

// What stays true of a window, whatever has been read.
spec fn Window.is_laid_out(self) -> Bool {
  span = @least_totals.size
  (@scene.columns, @scene.rows, @scene.smoothing.reach) == (@strip.columns, @strip.rows, @reach)
    and span == @strip.steps() + 2 * @reach
    and @above >= @slack() + 4
    and @below >= @slack() + 18
    and @below % tile_rows == 0
    and @pixels.has_shape(span * @height(), tile_rows)
    and @turned.size == 2
    and @lower <= 1
    and (every x, least in @least_totals {
      every k in 0..lanes {
        least[k] == 5 * Int(0 <= @strip.column(k, x - @reach) < @strip.columns)
      }
    })
    and every x, level in @row_levels {
      level == 0 or 0 <= @strip.first - @reach + x < @strip.columns
    }
}

spec fn Scene.total(self, column: Int, row: Int) -> Int {
  @size(column, row)
    + @size(column, row + 1)
    + @size(column, row + 2)
    + @size(column, row + 3)
    + @size(column, row + 4)
}

// Whether a column's run has the rows that come before `end`. Its last four totals are unfinished.
spec fn Window.has_run(self, pixels: Sliding, x: Int, end: Int) -> Bool {
  every j in 0..@height() {
    (pixel, row) = (pixels.item(x * @height() + j), end - @height() + j)
    every k in 0..lanes {
      column = @strip.column(k, x - @reach)
      pixel.contrast[k] == @scene.contrast(column, row)
        and if -@above <= row < end - 4 { pixel.total[k] == @scene.total(column, row) }
    }
  }
}

spec fn Window.has_pixels(self, end: Int) -> Bool {
  every x in 0..@least_totals.size { @has_run(@pixels, x, end) }
}

spec fn Window.has_row(self, turned: Turned, row: Int) -> Bool {
  every x in 0..min(@least_totals.size, widest_span) {
    every k in 0..lanes {
      turned[x][k] == @scene.level(@strip.column(k, x - @reach), row)
    }
  }
}

spec fn Window.has_tile(self, tile: TurnedTile, first_row: Int) -> Bool {
  every i in 0..tile_rows { @has_row(tile[i], first_row + i) }
}

// Whether the latest tile of levels is the upper one for the rows from `first_row`.
spec fn Window.has_levels(self, first_row: Int) -> Bool {
  if 0 <= first_row < @strip.rows {
    @turned.get(@lower) is some(tile) and @has_tile(tile, first_row - 8)
  }
}

spec fn Window.is_ready_for(self, top: Int) -> Bool {
  @has_pixels(@first_row_for(top)) and @has_levels(@first_row_for(top))
}

spec fn Window.can_measure(self, first_row: Int) -> Bool {
  if 0 <= first_row < @strip.rows {
    @turned.get(1 - @lower) is some(upper)
      and @turned.get(@lower) is some(lower)
      and @has_tile(upper, first_row - 8)
      and @has_tile(lower, first_row + 8)
  }
}

// One lane's level in row `i` of two tiles that are stacked.
spec fn stacked(upper: TurnedTile, lower: TurnedTile, x: SpanColumn, k: Int, i: Int) -> Int {
  claim 0 <= result <= 255

  if not (0 <= k < lanes and 0 <= i < 2 * tile_rows) { return 0 }
  if i < tile_rows { upper[i][x][k] } else { lower[i - tile_rows][x][k] }
}

spec fn stacked_sum(upper: TurnedTile, lower: TurnedTile, x: SpanColumn, k: Int, end: Int) -> Int {
  claim 0 <= result <= 255 * max(end, 0)

  if end <= 0 {
    0
  } else {
    stacked_sum(upper, lower, x, k, end - 1) + stacked(upper, lower, x, k, end - 1)
  }
}

// The contrast in the middle of the 17 rows from `i`.
spec fn stacked_contrast(
  upper: TurnedTile,
  lower: TurnedTile,
  x: SpanColumn,
  k: Int,
  i: Int,
) -> Int {
  beside = stacked(upper, lower, x, k, i + 7) + stacked(upper, lower, x, k, i + 9)
  around = stacked_sum(upper, lower, x, k, i + 17) - stacked_sum(upper, lower, x, k, i)
  (9 * stacked(upper, lower, x, k, i + 8) + 4 * beside - around + 8).floor_div(16)
}

spec fn size_at(pixels: [Sums], i: Int, k: Int) -> Int {
  if 0 <= i < pixels.size and 0 <= k < lanes { Int(pixels[i].contrast[k]).abs() } else { 0 }
}

// What `measure` does to the last 20 pixels of a run.
spec fn is_measured(
  upper: TurnedTile,
  lower: TurnedTile,
  x: SpanColumn,
  inside: [i16; tile_rows],
  least: Unsigned,
  before: [Sums],
  after: [Sums],
) -> Bool {
  before.size == tile_lines
    and after.size == tile_lines
    and (every i in 0..4 { after[i].contrast == before[i].contrast })
    and every i in 0..tile_rows {
      every k in 0..lanes {
        after[i + 4].contrast[k]
            == (if inside[i] == 0 { 0 } else { stacked_contrast(upper, lower, x, k, i) })
          and after[i].total[k]
            == (
              least[k] + size_at(after, i, k) + size_at(after, i + 1, k) + size_at(after, i + 2, k)
                + size_at(after, i + 3, k) + size_at(after, i + 4, k)
            ) % 65_536
      }
    }
}

proof fn sum_is_small(
  upper: TurnedTile,
  lower: TurnedTile,
  x: SpanColumn,
  k: Int,
  first: Int,
  end: Int,
) {
  require 0 <= first <= end
  claim 0
    <= stacked_sum(upper, lower, x, k, end) - stacked_sum(upper, lower, x, k, first)
    <= 255 * (end - first)
}

proof fn contrast_is_measured(
  scene: Scene,
  upper: TurnedTile,
  lower: TurnedTile,
  x: SpanColumn,
  k: Int,
  column: Int,
  first_row: Int,
  i: Int,
) {
  require 0 <= i < tile_rows, 0 <= first_row + i < scene.rows
  require every n in 0..32 {
    stacked(upper, lower, x, k, n) == scene.level(column, first_row - 8 + n)
  }

  claim stacked_contrast(upper, lower, x, k, i) == scene.contrast(column, first_row + i)

  prove every count in 0..18 {
    stacked_sum(upper, lower, x, k, i + count) - stacked_sum(upper, lower, x, k, i)
      == scene.level_sum(column, first_row + i - 8, count)
  }
}

proof fn run_is_extended(
  window: Window,
  slid: Sliding,
  after: Sliding,
  x: SpanColumn,
  first_row: Int,
  inside: [i16; tile_rows],
) {
  spec height = window.height()
  spec end = slid.start + (x + 1) * height

  require window.is_laid_out(), x < window.least_totals.size, first_row % tile_rows == 0
  require window.has_run(window.pixels, x, first_row), window.can_measure(first_row)
  require every i, keep in inside { keep == -Int(0 <= first_row + i < window.strip.rows) }
  require after.start == slid.start, end <= slid.items.size, after.items.size == slid.items.size
  require every j in 0..height - tile_rows {
    slid.item(x * height + j) == window.pixels.item(x * height + j + tile_rows)
  }

  require every at in 0..after.items.size {
    end - tile_lines <= at < end or after.items[at] == slid.items[at]
  }

  require is_measured(
    window.turned[1 - window.lower],
    window.turned[window.lower],
    x,
    inside,
    window.least_totals[x],
    slid.items[end - tile_lines..end],
    after.items[end - tile_lines..end],
  )

  claim window.has_run(after, x, first_row + tile_rows)

  (upper, lower) = (window.turned[1 - window.lower], window.turned[window.lower])
  newest = after.items[end - tile_lines..end]
  prove every i in 0..tile_lines {
    every k in 0..lanes {
      newest[i].contrast[k]
        == window.scene.contrast(window.strip.column(k, x - window.reach), first_row - 4 + i)
    }
  } by {
    column = window.strip.column(k, x - window.reach)
    if i < 4 {} else if 0 <= first_row + i - 4 < window.strip.rows {
      contrast_is_measured(window.scene, upper, lower, x, k, column, first_row, i - 4)
    }
  }

  prove every i in 0..tile_rows {
    every k in 0..lanes {
      newest[i].total[k]
        == window.scene.total(window.strip.column(k, x - window.reach), first_row - 4 + i)
    }
  }
}
