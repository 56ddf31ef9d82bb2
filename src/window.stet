// The contrasts that the lines of one tile can reach, with a lane for each stretch of the strip.
part of bands

const turn_size = 16  // Levels are turned into lanes this many columns at a time.
const widest_span = lane_columns + 2 * 24  // A lane's columns, and the longest reach on each side.
const longest_row = (lanes - 1) * lane_columns + widest_span
const spare_slides = 32

type LaneWidth = Int where 0 <= it <= lane_columns
type Blocks = Int where 0 <= it <= widest_span / turn_size
type SpanColumn = Int where 0 <= it < widest_span

// For a pixel, its contrast, and the size of the contrasts in the 5 rows from it down, plus one
// level for each. For a line, the sums of those along it.
data Sums { contrast: Signed, total: Unsigned }

// Several runs of sums, end to end from `start`. For each tile they all slide on by `distance`, so
// that each run gains the room that the next one gives up, and nothing has to be copied.
data Sliding { items: List<Sums>, size: Size, distance: Size, start: Size = 0 }

fn Sliding.new(size: Size, distance: Size, rows: Size) -> Sliding {
  spare = distance * min(rows.ceil_div(tile_rows), spare_slides)
  zero = Sums { contrast: [0; lanes], total: [0; lanes] }
  Sliding { items: List.filled(size + spare, zero), size, distance }
}

fn Sliding.current(self) -> [Sums] { @items[@start..] }

fn Sliding.slide(edit self) {
  if @start + @distance + @size > @items.size {
    @items.copy_items(@start, 0, @size)
    @start = 0
  }

  @start += @distance
}

// One row's levels, with a vector for each column of the span.
type Turned = [[u8; lanes]; widest_span]
type TurnedTile = [Turned; tile_rows]

// `pixels` has a run for each column of the span, which is a sweep's steps and the reach on either
// side. A run goes from `above` rows over the tile's top row to `below` rows under that.
data Window {
  strip: Strip,
  reach: Reach,
  above: Size,
  below: Size,
  pixels: Sliding,
  least_totals: List<Unsigned>,  // 5 levels in a column of the profile, and none outside it
  row_levels: [u8; longest_row],
  turned: List<TurnedTile>,  // two of them, which take turns at being the lower
  lower: Size = 0,
}

fn Window.new(strip: Strip, smoothing: Smoothing) -> Window {
  reach = smoothing.reach
  span = strip.steps() + 2 * reach
  width = strip.lane_width()
  margin = ((reach + 1) * smoothing.max_tilt).ceil_div(tilt_unit) + side_lines
  above = margin + steepest_drop
  below = (tile_rows + margin).round_up(tile_rows)
  least_totals = List.filled_by(span, x => {
    var least = [u16(0); lanes]
    for k in 0..lanes {
      if 0 <= strip.first - reach + k * width + x < strip.columns { least[k] = line_count }
    }

    least
  })

  Window {
    strip,
    reach,
    above,
    below,
    pixels: Sliding(span * (above + below), tile_rows, strip.rows),
    least_totals,
    row_levels: [0; longest_row],
    turned: List.filled(2, [[[u8(0); lanes]; widest_span]; tile_rows]),
  }
}

// The index of the pixel that's `along` columns from a step, on the tile's top line.
fn Window.on_line(self, tilt: Int, step: Size, along: Int) -> Int {
  sunk = @strip.dropped(tilt, step + along) - @strip.dropped(tilt, step)
  (@reach + step + along) * (@above + @below) + @above - side_lines + sunk
}

// Moves on to the next tile, which starts at the row `top`.
fn Window.move_to<E>(edit self, top: Size, read_levels: fn(Size, edit [u8]) fails E) {
  start = if top == 0 { -@above.round_up(tile_rows) } else { top + @below - tile_rows }
  for first_row in start..top + @below by tile_rows {
    if -tile_rows <= first_row < @strip.rows {
      @read_rows(first_row + background_rows, read_levels)
    }

    // There's no contrast above or below the profile.
    var inside = [i16(0); tile_rows]
    for i in 0..tile_rows {
      if 0 <= first_row + i < @strip.rows { inside[i] = -1 }
    }

    @pixels.slide()
    for x, least in @least_totals {
      end = @pixels.start + (x + 1) * (@above + @below)
      edit newest = @pixels.items[end - tile_lines..]
      measure(@turned[1 - @lower], @turned[@lower], x, inside, least, edit newest)
    }
  }
}

// The top and bottom rows are repeated where the background runs off the profile.
fn Window.read_rows<E>(edit self, first_row: Int, read_levels: fn(Size, edit [u8]) fails E) {
  @lower = 1 - @lower
  left = @strip.first - @reach
  first = max(left, 0)
  end = min(@strip.end + @reach, @strip.columns)
  for i in 0..tile_rows {
    row = (first_row + i).clamp(0, @strip.rows - 1)
    read_levels(row * @strip.columns + first, edit @row_levels[first - left..end - left])
    turn(
      @row_levels,
      @strip.lane_width(),
      @least_totals.size.ceil_div(turn_size),
      edit @turned[@lower][i],
    )
  }
}

// Gathers the levels that are `lane_width` apart into vectors. Each half of a vector is a row of a
// 16 by 16 square, which four rounds of interleaving transpose.
simd fn turn(
  levels: [u8; longest_row],
  lane_width: LaneWidth,
  blocks: Blocks,
  edit turned: Turned,
) {
  for block in 0..blocks {
    start = block * turn_size
    var square = [[u8(0); lanes]; turn_size]
    for i in 0..turn_size {
      (at, other) = (start + i * lane_width, start + (i + turn_size) * lane_width)
      low = levels[at..at + turn_size]
      high = levels[other..other + turn_size]
      for k in 0..lanes {
        square[i][k] = if k < turn_size { low[k % turn_size] } else { high[k % turn_size] }
      }
    }

    done = interleaved(interleaved(interleaved(interleaved(square))))
    edit columns = turned[start..][..turn_size]
    for i in 0..turn_size {
      for k in 0..lanes { columns[i][k] = done[i][k] }
    }
  }
}

inline fn interleaved(square: [[u8; lanes]; turn_size]) -> [[u8; lanes]; turn_size] {
  var mixed = [[u8(0); lanes]; turn_size]
  for i in 0..turn_size {
    for k in 0..lanes {
      from = k / 16 * 16 + i % 2 * 8 + k % 16 / 2
      mixed[i][k] = if k % 2 == 0 { square[i / 2][from] } else { square[i / 2 + 8][from] }
    }
  }

  mixed
}

// Works out the contrasts of the middle 16 of 32 rows, in column `x` of the span. They go at the
// end of `pixels`, and complete the totals of the four rows before them.
simd fn measure(
  upper: TurnedTile,
  lower: TurnedTile,
  x: SpanColumn,
  inside: [i16; tile_rows],
  least: Unsigned,
  edit newest: [Sums],
) {
  edit pixels = newest[..tile_lines]
  var levels = [[i16(0); lanes]; 2 * tile_rows]
  var around = [i16(-8); lanes]  // Starting half of 16 lower rounds a contrast to the nearest.
  for i in 0..tile_rows {
    for k in 0..lanes { levels[i][k] = i16(upper[i][x][k]) }
    for k in 0..lanes { around[k] = around[k] +% levels[i][k] }
  }

  var sizes = [[u16(0); lanes]; tile_lines], total = least
  for i in 0..2 * side_lines {
    for k in 0..lanes { sizes[i][k] = pixels[i].contrast[k].abs() }
    for k in 0..lanes { total[k] = total[k] +% sizes[i][k] }
  }

  for i in 0..tile_rows {
    for k in 0..lanes { levels[tile_rows + i][k] = i16(lower[i][x][k]) }
    keep = inside[i]
    var contrast = [i16(0); lanes]
    for k in 0..lanes {
      around[k] = around[k] +% levels[tile_rows + i][k]
      beside = levels[i + background_rows - 1][k] +% levels[i + background_rows + 1][k]
      weighted = 9 *% levels[i + background_rows][k] +% 4 *% beside -% around[k]
      contrast[k] = (weighted >> 4) & keep
      around[k] = around[k] -% levels[i][k]
      sizes[i + 2 * side_lines][k] = contrast[k].abs()
      total[k] = total[k] +% sizes[i + 2 * side_lines][k]
    }

    for k in 0..lanes { pixels[i + 2 * side_lines].contrast[k] = contrast[k] }
    for k in 0..lanes { pixels[i].total[k] = total[k] }
    for k in 0..lanes { total[k] = total[k] -% sizes[i][k] }
  }
}
