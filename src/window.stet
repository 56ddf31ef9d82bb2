// The contrasts that the lines of one tile can reach, with a lane for each stretch of the strip.
part of bands

const turn_size = 16  // Levels are turned into lanes this many columns at a time.
const widest_span = lane_columns + 2 * 24  // A lane's columns, and the longest reach on each side.
const longest_row = (lanes - 1) * lane_columns + widest_span
const spare_slides = 32

type LaneWidth = Int where 0 <= it <= lane_columns
type Blocks = Int where 0 <= it <= widest_span / turn_size
type SpanColumn = Int where 0 <= it < widest_span

// For a pixel, its contrast, and the size of the contrasts in the 5 rows from it down, plus one
// level for each. For a line, the sums of those along it.
data Sums { contrast: Signed, total: Unsigned }

const no_sums = Sums { contrast: [0; lanes], total: [0; lanes] }

// Several runs of sums, end to end from `start`. For each tile they all slide on by `distance`, so
// that each run gains the room that the next one gives up, and nothing has to be copied.
data Sliding { items: List<Sums>, size: Size, distance: Size, start: Size = 0 }

spec fn Sliding.has_shape(self, size: Int, distance: Int) -> Bool {
  @size == size and @distance == distance and max(@start, distance) + size <= @items.size
}

fn Sliding.new(size: Size, distance: Size, rows: Size) -> Sliding {
  proved require rows >= 1
  claim result.has_shape(size, distance)
  claim every item in result.items {
    every k in 0..lanes { item.contrast[k] == 0 }
  }

  spare = distance * min(rows.ceil_div(tile_rows), spare_slides)
  Sliding { items: List.filled(size + spare, no_sums), size, distance }
}

fn Sliding.current(self) -> [Sums] { @items[@start..] }

fn Sliding.slide(edit self) {
  require max(@start, @distance) + @size <= @items.size
  claim @has_shape(old @size, old @distance)
  claim every i in 0..@size - @distance {
    @items[@start + i] == (old @items)[old @start + @distance + i]
  }

  if @start + @distance + @size > @items.size {
    @items.copy_items(@start, 0, @size)
    @start = 0
  }

  @start += @distance
}

// One row's levels, with a vector for each column of the span.
type Turned = [[u8; lanes]; widest_span]
type TurnedTile = [Turned; tile_rows]

// `pixels` has a run for each column of the span, which is a sweep's steps and the reach on either
// side. A run goes from `above` rows over the tile's top row to `below` rows under that.
data Window {
  strip: Strip,
  reach: Reach,
  above: Size,
  below: Size,
  pixels: Sliding,
  least_totals: List<Unsigned>,  // 5 levels in a column of the profile, and none outside it
  row_levels: [u8; longest_row],
  turned: List<TurnedTile>,  // two of them, which take turns at being the lower
  lower: Size = 0,
  scene: ProofOnly<Scene>,
}

fn Window.new(strip: Strip, smoothing: Smoothing, scene: ProofOnly<Scene>) -> Window {
  proved require (scene.columns, scene.rows, scene.smoothing)
    == (strip.columns, strip.rows, smoothing)
  claim result.strip == strip and result.scene == scene and result.is_laid_out()
  claim result.is_ready_for(0)

  reach = smoothing.reach
  span = strip.steps() + 2 * reach
  width = strip.lane_width()
  margin = ((reach + 1) * smoothing.max_tilt).ceil_div(tilt_unit) + side_lines
  above = margin + steepest_drop
  below = (tile_rows + margin).round_up(tile_rows)
  least_totals = List.filled_by(span, x => {
    var least = [u16(0); lanes]
    for k in 0..lanes {
      if 0 <= strip.first - reach + k * width + x < strip.columns { least[k] = line_count }
    }

    least
  })

  prove every x, least in least_totals {
    every k in 0..lanes {
      least[k] == 5 * Int(0 <= strip.column(k, x - reach) < strip.columns)
    }
  }

  Window {
    strip,
    reach,
    above,
    below,
    pixels: Sliding(span * (above + below), tile_rows, strip.rows),
    least_totals,
    row_levels: [0; longest_row],
    turned: List.filled(2, [[[u8(0); lanes]; widest_span]; tile_rows]),
    scene,
  }
}

// The index of the pixel that's `along` columns from a step, on the tile's top line.
fn Window.on_line(self, tilt: Int, step: Size, along: Int) -> Int {
  claim result == @index_on_line(tilt, step, along)

  sunk = @strip.dropped(tilt, step + along) - @strip.dropped(tilt, step)
  (@reach + step + along) * (@above + @below) + @above - side_lines + sunk
}

// Moves on to the next tile, which starts at the row `top`.
fn Window.move_to<E>(edit self, top: Size, read_levels: fn(Size, edit [u8]) fails E) {
  proved require @is_laid_out() and top % tile_rows == 0
  spec was_ready = (old self).is_ready_for(top)
  claim @is_like(old self)
  claim if succeeds { @is_laid_out() }
  claim if succeeds and was_ready and reads_are_of(@scene.levels) { @is_ready_for(top + tile_rows) }

  var first_row = if top == 0 { -@above.round_up(tile_rows) } else { top + @below - tile_rows }
  while first_row < top + @below {
    invariant if was_ready and reads_are_of(@scene.levels) {
      @has_pixels(first_row) and @has_levels(first_row)
    }

    if -tile_rows <= first_row < @strip.rows {
      @read_rows(first_row + background_rows, read_levels)
    }

    @add_rows(first_row)
    first_row += tile_rows
  }
}

// Measures the 16 rows from `first_row`, and drops the top 16.
fn Window.add_rows(edit self, first_row: Int) {
  proved require @is_laid_out() and first_row % tile_rows == 0
  spec was_ready = (old self).has_pixels(first_row) and (old self).can_measure(first_row)
  claim identical(self, Window { ..old self, pixels: @pixels }) and @is_laid_out()
  claim if was_ready { @has_pixels(first_row + tile_rows) }

  // There's no contrast above or below the profile.
  var inside = [i16(0); tile_rows]
  for i in 0..tile_rows {
    if 0 <= first_row + i < @strip.rows { inside[i] = -1 }
  }

  spec before = self
  spec height = @height()
  @pixels.slide()
  spec slid = @pixels
  for x, least in @least_totals {
    invariant every at in slid.start + x * height..slid.start + slid.size {
      @pixels.items[at] == slid.items[at]
    }

    invariant if was_ready {
      every done in 0..x { before.has_run(@pixels, done, first_row + tile_rows) }
    }

    spec earlier = @pixels
    end = @pixels.start + (x + 1) * (@above + @below)
    edit newest = @pixels.items[end - tile_lines..]
    measure(@turned[1 - @lower], @turned[@lower], x, inside, least, edit newest)

    proof if was_ready {
      run_is_extended(before, earlier, @pixels, x, first_row, inside)
    }
  }
}

// The top and bottom rows are repeated where the background runs off the profile.
fn Window.read_rows<E>(edit self, first_row: Int, read_levels: fn(Size, edit [u8]) fails E) {
  proved require @is_laid_out()
  claim @is_like(old self) and identical(@pixels, old @pixels)
  claim if succeeds {
    @is_laid_out() and @turned[1 - @lower] == (old @turned)[old @lower]
  }

  claim if succeeds and reads_are_of(@scene.levels) { @has_tile(@turned[@lower], first_row) }

  @lower = 1 - @lower
  left = @strip.first - @reach
  first = max(left, 0)
  end = min(left + (lanes - 1) * @strip.lane_width() + @least_totals.size, @strip.columns)
  for i in 0..tile_rows {
    invariant @is_laid_out()
      and @lower == 1 - old @lower
      and @turned[1 - @lower] == (old @turned)[old @lower]
    invariant if reads_are_of(@scene.levels) {
      every done in 0..i { (old self).has_row(@turned[@lower][done], first_row + done) }
    }

    row = (first_row + i).clamp(0, @strip.rows - 1)
    at = row * @strip.columns + first
    read_levels(at, edit @row_levels[first - left..end - left])
    note_read(at, @row_levels[first - left..end - left])
    prove every x in 0..(lanes - 1) * @strip.lane_width() + @least_totals.size {
      if reads_are_of(@scene.levels) { @row_levels[x] == @scene.level(left + x, first_row + i) }
    }

    turn(
      @row_levels,
      @strip.lane_width(),
      @least_totals.size.ceil_div(turn_size),
      edit @turned[@lower][i],
    )
  }
}

// It does nothing, but lets claims say what has been read.
inline fn note_read(_at: Size, _levels: [u8]) {}

// Whether every read so far gave the levels that this profile has there.
pub spec fn reads_are_of(profile_levels: [u8]) -> Bool {
  every note_read(at, levels) returned _ { appears_at(profile_levels, levels, at) }
}

// Gathers the levels that are `lane_width` apart into vectors. Each half of a vector is a row of a
// 16 by 16 square, which four rounds of interleaving transpose.
simd fn turn(
  levels: [u8; longest_row],
  lane_width: LaneWidth,
  blocks: Blocks,
  edit turned: Turned,
) {
  claim every x in 0..blocks * turn_size {
    every k in 0..lanes { turned[x][k] == levels[k * lane_width + x] }
  }

  for block in 0..blocks {
    start = block * turn_size
    var square = [[u8(0); lanes]; turn_size]
    for i in 0..turn_size {
      invariant every row in 0..i {
        every k in 0..lanes {
          square[row][k] == levels[start + (row + k / 16 * 16) * lane_width + k % 16]
        }
      }

      (at, other) = (start + i * lane_width, start + (i + turn_size) * lane_width)
      low = levels[at..at + turn_size]
      high = levels[other..other + turn_size]
      for k in 0..lanes {
        square[i][k] = if k < turn_size { low[k % turn_size] } else { high[k % turn_size] }
      }
    }

    done = transposed(square)
    prove every i in 0..turn_size {
      every k in 0..lanes { done[i][k] == levels[k * lane_width + start + i] }
    }

    edit columns = turned[start..][..turn_size]
    for i in 0..turn_size {
      for k in 0..lanes { columns[i][k] = done[i][k] }
    }
  }
}

type Square = [[u8; lanes]; turn_size]

inline fn transposed(square: Square) -> Square {
  claim every i in 0..16 {
    every k in 0..32 { result[i][k] == square[k % 16][k / 16 * 16 + i] }
  }

  once = interleaved(square)
  twice = interleaved(once)

  thrice = interleaved(twice)

  interleaved(thrice)
}

inline fn interleaved(square: Square) -> Square {
  claim every i in 0..16 {
    every k in 0..32 {
      result[i][k] == square[k % 2 * 8 + i / 2][k / 16 * 16 + i % 2 * 8 + k % 16 / 2]
    }
  }

  var mixed = [[u8(0); lanes]; turn_size]
  for i in 0..turn_size {
    for k in 0..lanes {
      from = k / 16 * 16 + i % 2 * 8 + k % 16 / 2
      mixed[i][k] = if k % 2 == 0 { square[i / 2][from] } else { square[i / 2 + 8][from] }
    }
  }

  mixed
}

// Works out the contrasts of the middle 16 of 32 rows, in column `x` of the span. They go at the
// end of `pixels`, and complete the totals of the four rows before them.
simd fn measure(
  upper: TurnedTile,
  lower: TurnedTile,
  x: SpanColumn,
  inside: [i16; tile_rows],
  least: Unsigned,
  edit newest: [Sums],
) {
  proved require every keep in inside { keep == 0 or keep == -1 }
  claim newest.size >= tile_lines and newest[tile_lines..] == (old newest)[tile_lines..]
  claim is_measured(
    upper,
    lower,
    x,
    inside,
    least,
    (old newest)[..tile_lines],
    newest[..tile_lines],
  )

  edit pixels = newest[..tile_lines]
  var levels = [[i16(0); lanes]; 2 * tile_rows]
  var around = [i16(-8); lanes]  // Starting half of 16 lower rounds a contrast to the nearest.
  for i in 0..tile_rows {
    invariant every k in 0..lanes { around[k] == stacked_sum(upper, lower, x, k, i) - 8 }

    store(edit levels[i], widened(upper[i][x]))
    around = plus(around, levels[i])
  }

  var sizes = [[u16(0); lanes]; tile_lines], total = least
  for i in 0..2 * side_lines {
    store(edit sizes[i], sizes_of(pixels[i].contrast))
    total = plus_sizes(total, sizes[i])
  }

  for i in 0..tile_rows {
    invariant every k in 0..lanes {
      around[k] == stacked_sum(upper, lower, x, k, i + 16) - stacked_sum(upper, lower, x, k, i) - 8
        and total[k]
          == (least[k] + sizes[i][k] + sizes[i + 1][k] + sizes[i + 2][k] + sizes[i + 3][k]) % 65_536
    }

    invariant every row in 0..tile_rows + i {
      every k in 0..lanes { levels[row][k] == stacked(upper, lower, x, k, row) }
    }

    invariant every row in 0..4 + i {
      every k in 0..lanes { sizes[row][k] == Int(pixels[row].contrast[k]).abs() }
    }

    invariant every row in 0..i {
      every k in 0..lanes {
        pixels[row + 4].contrast[k]
            == (if inside[row] == 0 { 0 } else { stacked_contrast(upper, lower, x, k, row) })
          and pixels[row].total[k]
            == (
              least[k] + sizes[row][k] + sizes[row + 1][k] + sizes[row + 2][k] + sizes[row + 3][k]
                + sizes[row + 4][k]
            ) % 65_536
      }
    }

    store(edit levels[tile_rows + i], widened(lower[i][x]))

    keep = inside[i]
    around = plus(around, levels[tile_rows + i])
    prove every k in 0..lanes {
      around[k] == stacked_sum(upper, lower, x, k, i + 17) - stacked_sum(upper, lower, x, k, i) - 8
        and -8 <= around[k] <= 17 * 255
    } by {
      sum_is_small(upper, lower, x, k, i, i + 17)
    }

    middle = i + background_rows
    contrast = contrasts_of(levels[middle - 1], levels[middle], levels[middle + 1], around, keep)

    around = minus(around, levels[i])

    store(edit sizes[i + 2 * side_lines], sizes_of(contrast))
    total = plus_sizes(total, sizes[i + 2 * side_lines])

    store(edit pixels[i + 2 * side_lines].contrast, contrast)
    store(edit pixels[i].total, total)
    total = minus_sizes(total, sizes[i])
  }
}

// `around` is the sum of the 17 rows less 8, and `keep` has all its bits set or none.
inline fn contrasts_of(
  above: Signed,
  center: Signed,
  below: Signed,
  around: Signed,
  keep: i16,
) -> Signed {
  proved require keep == 0 or keep == -1
  proved require every k in 0..lanes {
    0 <= above[k] <= 255
      and 0 <= center[k] <= 255
      and 0 <= below[k] <= 255
      and -8 <= around[k] <= 17 * 255
  }

  claim every k in 0..lanes {
    result[k]
      == if keep == 0 {
        0
      } else {
        (9 * center[k] + 4 * (above[k] + below[k]) - around[k]).floor_div(16)
      }
  }

  var contrasts = [i16(0); lanes]
  for k in 0..lanes {
    weighted = 9 *% center[k] +% 4 *% (above[k] +% below[k]) -% around[k]
    contrasts[k] = (weighted >> 4) & keep
  }

  contrasts
}
