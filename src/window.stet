// The contrasts that the lines of one tile can reach, with a lane for each stretch of the strip.
part of bands

const turn_size = 16  // Levels are turned into lanes this many columns at a time.
const widest_span = lane_columns + 2 * 24  // A lane's columns, and the longest reach on each side.
const longest_row = (lanes - 1) * lane_columns + widest_span
const spare_slides = 32

type LaneWidth = Int where 0 <= it <= lane_columns
type Blocks = Int where 0 <= it <= widest_span / turn_size
type SpanColumn = Int where 0 <= it < widest_span

// For a pixel, its contrast, and the size of the contrasts in the 5 rows from it down, plus one
// level for each. For a line, the sums of those along it.
data Sums { contrast: Signed, total: Unsigned }

// Several runs of sums, end to end from `start`. For each tile they all slide on by `distance`, so
// that each run gains the room that the next one gives up, and nothing has to be copied.
data Sliding { items: List<Sums>, size: Size, distance: Size, start: Size = 0 }

fn Sliding.new(size: Size, distance: Size, rows: Size) -> Sliding {
  spare = distance * min(rows.ceil_div(tile_rows), spare_slides)
  zero = Sums { contrast: [0; lanes], total: [0; lanes] }
  Sliding { items: List.filled(size + spare, zero), size, distance }
}

fn Sliding.current(self) -> [Sums] { @items[@start..] }

fn Sliding.slide(edit self) {
  if @start + @distance + @size > @items.size {
    @items.copy_items(@start, 0, @size)
    @start = 0
  }

  @start += @distance
}

// One row's levels, with a vector for each column of the span.
type Turned = [[u8; lanes]; widest_span]
type TurnedTile = [Turned; tile_rows]

// `pixels` has a run for each column of the span, which is a sweep's steps and the reach on either
// side. A run goes from `above` rows over the tile's top row to `below` rows under that.
data Window {
  strip: Strip,
  reach: Reach,
  above: Size,
  below: Size,
  pixels: Sliding,
  least_totals: List<Unsigned>,  // 5 levels in a column of the profile, and none outside it
  row_levels: [u8; longest_row],
  turned: List<TurnedTile>,  // two of them, which take turns at being the lower
  lower: Size = 0,
}

fn Window.new(strip: Strip, smoothing: Smoothing) -> Window {
  reach = smoothing.reach
  span = strip.steps() + 2 * reach
  width = strip.lane_width()
  margin = ((reach + 1) * smoothing.max_tilt).ceil_div(tilt_unit) + side_lines
  above = margin + steepest_drop
  below = (tile_rows + margin).round_up(tile_rows)
  least_totals = List.filled_by(span, x => {
    var least = [u16(0); lanes]
    for k in 0..lanes {
      if 0 <= strip.first - reach + k * width + x < strip.columns { least[k] = line_count }
    }

    least
  })

  Window {
    strip,
    reach,
    above,
    below,
    pixels: Sliding(span * (above + below), tile_rows, strip.rows),
    least_totals,
    row_levels: [0; longest_row],
    turned: List.filled(2, [[[u8(0); lanes]; widest_span]; tile_rows]),
  }
}

// The index of the pixel that's `along` columns from a step, on the tile's top line.
fn Window.on_line(self, tilt: Int, step: Size, along: Int) -> Int {
  sunk = @strip.dropped(tilt, step + along) - @strip.dropped(tilt, step)
  (@reach + step + along) * (@above + @below) + @above - side_lines + sunk
}

// Moves on to the next tile, which starts at the row `top`.
fn Window.move_to<E>(edit self, top: Size, read_levels: fn(Size, edit [u8]) fails E) {
  start = if top == 0 { -@above.round_up(tile_rows) } else { top + @below - tile_rows }
  for first_row in start..top + @below by tile_rows {
    if -tile_rows <= first_row < @strip.rows {
      @read_rows(first_row + background_rows, read_levels)
    }

    // There's no contrast above or below the profile.
    var inside = [i16(0); tile_rows]
    for i in 0..tile_rows {
      if 0 <= first_row + i < @strip.rows { inside[i] = -1 }
    }

    @pixels.slide()
    for x, least in @least_totals {
      end = @pixels.start + (x + 1) * (@above + @below)
      edit newest = @pixels.items[end - tile_lines..]
      measure(@turned[1 - @lower], @turned[@lower], x, inside, least, edit newest)
    }
  }
}

// The top and bottom rows are repeated where the background runs off the profile.
fn Window.read_rows<E>(edit self, first_row: Int, read_levels: fn(Size, edit [u8]) fails E) {
  @lower = 1 - @lower
  left = @strip.first - @reach
  first = max(left, 0)
  end = min(@strip.end + @reach, @strip.columns)
  for i in 0..tile_rows {
    row = (first_row + i).clamp(0, @strip.rows - 1)
    read_levels(row * @strip.columns + first, edit @row_levels[first - left..end - left])
    turn(
      @row_levels,
      @strip.lane_width(),
      @least_totals.size.ceil_div(turn_size),
      edit @turned[@lower][i],
    )
  }
}

// Gathers the levels that are `lane_width` apart into vectors. Each half of a vector is a row of a
// 16 by 16 square, which four rounds of interleaving transpose.
simd fn turn(
  levels: [u8; longest_row],
  lane_width: LaneWidth,
  blocks: Blocks,
  edit turned: Turned,
) {
  claim every x in 0..blocks * turn_size {
    every k in 0..lanes { turned[x][k] == levels[k * lane_width + x] }
  }

  for block in 0..blocks {
    invariant every x in 0..block * turn_size {
      every k in 0..lanes { turned[x][k] == levels[k * lane_width + x] }
    }

    start = block * turn_size
    var square = [[u8(0); lanes]; turn_size]
    for i in 0..turn_size {
      invariant every row in 0..i {
        every k in 0..lanes {
          square[row][k] == levels[start + (row + k / 16 * 16) * lane_width + k % 16]
        }
      }

      (at, other) = (start + i * lane_width, start + (i + turn_size) * lane_width)
      low = levels[at..at + turn_size]
      high = levels[other..other + turn_size]
      for k in 0..lanes {
        square[i][k] = if k < turn_size { low[k % turn_size] } else { high[k % turn_size] }
      }
    }

    done = transposed(square)
    prove every i in 0..turn_size {
      every k in 0..lanes { done[i][k] == levels[k * lane_width + start + i] }
    } by {
      prove k % 16 + (k / 16 * 16 + i) / 16 * 16 == k
    }

    edit columns = turned[start..][..turn_size]
    for i in 0..turn_size {
      for k in 0..lanes { columns[i][k] = done[i][k] }
    }
  }
}

type Square = [[u8; lanes]; turn_size]

inline fn transposed(square: Square) -> Square {
  claim every i in 0..16 {
    every k in 0..32 { result[i][k] == square[k % 16][k / 16 * 16 + i] }
  }

  once = interleaved(square)
  twice = interleaved(once)
  prove every i in 0..16 {
    every k in 0..32 {
      twice[i][k] == square[k % 4 * 4 + i / 4][k / 16 * 16 + i % 4 * 4 + k % 16 / 4]
    }
  }

  thrice = interleaved(twice)
  prove every i in 0..16 {
    every k in 0..32 {
      thrice[i][k] == square[k % 8 * 2 + i / 8][k / 16 * 16 + i % 8 * 2 + k % 16 / 8]
    }
  }

  interleaved(thrice)
}

inline fn interleaved(square: Square) -> Square {
  claim every i in 0..16 {
    every k in 0..32 {
      result[i][k] == square[k % 2 * 8 + i / 2][k / 16 * 16 + i % 2 * 8 + k % 16 / 2]
    }
  }

  var mixed = [[u8(0); lanes]; turn_size]
  for i in 0..turn_size {
    for k in 0..lanes {
      from = k / 16 * 16 + i % 2 * 8 + k % 16 / 2
      mixed[i][k] = if k % 2 == 0 { square[i / 2][from] } else { square[i / 2 + 8][from] }
    }
  }

  mixed
}

// One lane's level in row `i` of two tiles that are stacked.
spec fn stacked(upper: TurnedTile, lower: TurnedTile, x: SpanColumn, k: Int, i: Int) -> Int {
  claim 0 <= result <= 255

  if not (0 <= k < lanes and 0 <= i < 2 * tile_rows) { return 0 }
  if i < tile_rows { upper[i][x][k] } else { lower[i - tile_rows][x][k] }
}

spec fn stacked_sum(upper: TurnedTile, lower: TurnedTile, x: SpanColumn, k: Int, end: Int) -> Int {
  claim 0 <= result <= 255 * max(end, 0)

  if end <= 0 {
    0
  } else {
    stacked_sum(upper, lower, x, k, end - 1) + stacked(upper, lower, x, k, end - 1)
  }
}

// The contrast in the middle of the 17 rows from `i`.
spec fn stacked_contrast(
  upper: TurnedTile,
  lower: TurnedTile,
  x: SpanColumn,
  k: Int,
  i: Int,
) -> Int {
  beside = stacked(upper, lower, x, k, i + 7) + stacked(upper, lower, x, k, i + 9)
  around = stacked_sum(upper, lower, x, k, i + 17) - stacked_sum(upper, lower, x, k, i)
  (9 * stacked(upper, lower, x, k, i + 8) + 4 * beside - around + 8).floor_div(16)
}

spec fn size_at(pixels: [Sums], i: Int, k: Int) -> Int {
  if 0 <= i < pixels.size and 0 <= k < lanes { Int(pixels[i].contrast[k]).abs() } else { 0 }
}

// Works out the contrasts of the middle 16 of 32 rows, in column `x` of the span. They go at the
// end of `pixels`, and complete the totals of the four rows before them.
simd fn measure(
  upper: TurnedTile,
  lower: TurnedTile,
  x: SpanColumn,
  inside: [i16; tile_rows],
  least: Unsigned,
  edit newest: [Sums],
) {
  proved require every keep in inside { keep == 0 or keep == -1 }
  claim newest.size >= tile_lines and newest[tile_lines..] == (old newest)[tile_lines..]
  claim every i in 0..4 { newest[i].contrast == (old newest)[i].contrast }
  claim every i in 0..tile_rows {
    every k in 0..lanes {
      newest[i + 4].contrast[k]
          == (if inside[i] == 0 { 0 } else { stacked_contrast(upper, lower, x, k, i) })
        and newest[i].total[k]
          == (
            least[k] + size_at(newest, i, k) + size_at(newest, i + 1, k) + size_at(newest, i + 2, k)
              + size_at(newest, i + 3, k) + size_at(newest, i + 4, k)
          ) % 65_536
    }
  }

  edit pixels = newest[..tile_lines]
  var levels = [[i16(0); lanes]; 2 * tile_rows]
  var around = [i16(-8); lanes]  // Starting half of 16 lower rounds a contrast to the nearest.
  for i in 0..tile_rows {
    invariant every k in 0..lanes { around[k] == stacked_sum(upper, lower, x, k, i) - 8 }
    invariant every row in 0..i {
      every k in 0..lanes { levels[row][k] == stacked(upper, lower, x, k, row) }
    }

    store(edit levels[i], widened(upper[i][x]))
    around = plus(around, levels[i])
  }

  var sizes = [[u16(0); lanes]; tile_lines], total = least
  for i in 0..2 * side_lines {
    invariant every row in 0..i {
      every k in 0..lanes { sizes[row][k] == Int(pixels[row].contrast[k]).abs() }
    }

    invariant every row in i..4 {
      every k in 0..lanes { sizes[row][k] == 0 }
    }

    invariant every k in 0..lanes {
      total[k] == (least[k] + sizes[0][k] + sizes[1][k] + sizes[2][k] + sizes[3][k]) % 65_536
    }

    store(edit sizes[i], sizes_of(pixels[i].contrast))
    total = plus_sizes(total, sizes[i])
  }

  for i in 0..tile_rows {
    invariant every k in 0..lanes {
      around[k] == stacked_sum(upper, lower, x, k, i + 16) - stacked_sum(upper, lower, x, k, i) - 8
        and total[k]
          == (least[k] + sizes[i][k] + sizes[i + 1][k] + sizes[i + 2][k] + sizes[i + 3][k]) % 65_536
    }

    invariant every row in 0..tile_rows + i {
      every k in 0..lanes { levels[row][k] == stacked(upper, lower, x, k, row) }
    }

    invariant every row in 0..4 + i {
      every k in 0..lanes { sizes[row][k] == Int(pixels[row].contrast[k]).abs() }
    }

    invariant every row in 0..4 { pixels[row].contrast == (old newest)[row].contrast }
    invariant every row in 0..i {
      every k in 0..lanes {
        pixels[row + 4].contrast[k]
            == (if inside[row] == 0 { 0 } else { stacked_contrast(upper, lower, x, k, row) })
          and pixels[row].total[k]
            == (
              least[k] + sizes[row][k] + sizes[row + 1][k] + sizes[row + 2][k] + sizes[row + 3][k]
                + sizes[row + 4][k]
            ) % 65_536
      }
    }

    store(edit levels[tile_rows + i], widened(lower[i][x]))
    prove every row in 0..tile_rows + i + 1 {
      every k in 0..lanes { levels[row][k] == stacked(upper, lower, x, k, row) }
    }

    keep = inside[i]
    around = plus(around, levels[tile_rows + i])
    prove every k in 0..lanes {
      around[k] == stacked_sum(upper, lower, x, k, i + 17) - stacked_sum(upper, lower, x, k, i) - 8
        and -8 <= around[k] <= 17 * 255
    } by {
      sum_is_small(upper, lower, x, k, i, i + 17)
      prove stacked_sum(upper, lower, x, k, i + 17)
        == stacked_sum(upper, lower, x, k, i + 16) + levels[16 + i][k]
    }

    middle = i + background_rows
    contrast = contrasts_of(levels[middle - 1], levels[middle], levels[middle + 1], around, keep)
    prove every k in 0..lanes {
      contrast[k] == if keep == 0 { 0 } else { stacked_contrast(upper, lower, x, k, i) }
    } by {
      prove levels[i + 7][k] == stacked(upper, lower, x, k, i + 7)
        and levels[i + 8][k] == stacked(upper, lower, x, k, i + 8)
        and levels[i + 9][k] == stacked(upper, lower, x, k, i + 9)
    }

    around = minus(around, levels[i])
    prove every k in 0..lanes {
      around[k]
        == stacked_sum(upper, lower, x, k, i + 17) - stacked_sum(upper, lower, x, k, i + 1) - 8
    }

    store(edit sizes[i + 2 * side_lines], sizes_of(contrast))
    total = plus_sizes(total, sizes[i + 2 * side_lines])
    prove every k in 0..lanes {
      total[k]
        == (
          least[k] + sizes[i][k] + sizes[i + 1][k] + sizes[i + 2][k] + sizes[i + 3][k]
            + sizes[i + 4][k]
        ) % 65_536
    }

    store(edit pixels[i + 2 * side_lines].contrast, contrast)
    store(edit pixels[i].total, total)
    total = minus_sizes(total, sizes[i])
  }
}

// `around` is the sum of the 17 rows less 8, and `keep` has all its bits set or none.
inline fn contrasts_of(
  above: Signed,
  center: Signed,
  below: Signed,
  around: Signed,
  keep: i16,
) -> Signed {
  proved require keep == 0 or keep == -1
  proved require every k in 0..lanes {
    0 <= above[k] <= 255
      and 0 <= center[k] <= 255
      and 0 <= below[k] <= 255
      and -8 <= around[k] <= 17 * 255
  }

  claim every k in 0..lanes {
    result[k]
      == if keep == 0 {
        0
      } else {
        (9 * center[k] + 4 * (above[k] + below[k]) - around[k]).floor_div(16)
      }
  }

  var contrasts = [i16(0); lanes]
  for k in 0..lanes {
    weighted = 9 *% center[k] +% 4 *% (above[k] +% below[k]) -% around[k]
    prove weighted == 9 * center[k] + 4 * (above[k] + below[k]) - around[k]
    contrasts[k] = (weighted >> 4) & keep
  }

  contrasts
}

proof fn sum_is_small(
  upper: TurnedTile,
  lower: TurnedTile,
  x: SpanColumn,
  k: Int,
  first: Int,
  end: Int,
) {
  require 0 <= first <= end
  claim 0
    <= stacked_sum(upper, lower, x, k, end) - stacked_sum(upper, lower, x, k, first)
    <= 255 * (end - first)
}
