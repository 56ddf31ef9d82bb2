// The fast version of the smoothing. Each core takes a strip of columns, and turns it so that a
// column's rows are side by side in a vector. Each tilt keeps a running sum for each of its lines,
// so moving on by a column adds one pixel and takes one away, whatever the reach.
//
// The vector loops use wrapping operators, which need no guard. No sum wraps: a contrast is at most
// 223 either way, and the largest sum has 5 lines of 49 such pixels.
part of bands

const strip_columns = 256
const lanes = 32
const line_count = 2 * side_lines + 1

// Tests use narrow strips, to have many seams in a small picture.
type StripSize = Int where 1 <= it <= strip_columns

// For each row of a column, its contrast, and the size of the contrasts in the 5 rows around it.
// For each line of a tilt, the sums of those along the line.
data Sums { contrast: List<i16>, total: List<u16> }

// `top` is the index of the line that's `margin` rows above the surface in the current column.
data Tilt { tilt: i8, lines: Sums, top: Size = 0 }

// The most consistent tilt at each row of a column. Row 0 is at index `peak_rows`.
data Best { sum: List<i16>, tilt: List<i16>, surviving: List<u16>, total: List<u16> }

fn Sums.new(size: Size) -> Sums {
  Sums { contrast: List.filled(size, i16(0)), total: List.filled(size, u16(0)) }
}

fn Best.new(size: Size) -> Best {
  signed = List.filled(size, i16(0))
  unsigned = List.filled(size, u16(0))
  Best { sum: signed, tilt: signed, surviving: unsigned, total: unsigned }
}

fn find_in_strips(
  profile: Profile,
  smoothing: Smoothing,
  strip_size: StripSize,
) -> List<List<Band>> {
  tested claim same as find_plainly

  strips = parallel.filled_by(profile.columns.ceil_div(strip_size), strip => {
    first = strip * strip_size
    find_in_strip(profile, smoothing, first, min(first + strip_size, profile.columns))
  })

  var found = List<List<Band>>()
  for strip in take strips { found.append(strip) }
  found
}

fn find_in_strip(
  profile: Profile,
  smoothing: Smoothing,
  first: Size,
  end: Size,
) -> List<List<Band>> {
  reach = smoothing.reach
  first_read = max(first - reach, 0)
  end_read = min(end + reach, profile.columns)
  height = profile.rows.round_up(lanes)
  stride = height + 2 * background_rows
  levels = turned(profile, first_read, end_read, stride)

  // A line can touch the profile while it's up to `margin` rows outside it, and it moves by up to
  // `drift` rows across the strip.
  margin = ((reach + 1) * smoothing.max_tilt).ceil_div(tilt_unit) + side_lines
  drift = ((end - first + 2 * reach) * smoothing.max_tilt).ceil_div(tilt_unit)
  live_lines = (height + 2 * margin).round_up(lanes)
  var window = List.filled(2 * reach + 2, Sums(live_lines + 2 * margin + lanes))
  var best = Best(height + 2 * peak_rows)

  // The tilts are in the order that wins a tie: 0, 1, -1, 2, -2 and so on.
  var tilts = List.filled_by(2 * smoothing.max_tilt + 1, i => {
    Tilt {
      tilt: i8(if i % 2 == 1 { (i + 1) / 2 } else { -i / 2 }),
      lines: Sums(live_lines + 2 * drift),
    }
  })

  // The columns before `first` only fill the running sums.
  var found = List<List<Band>>()
  for column in first - 2 * reach..end {
    entering = column + reach
    leaving = column - reach - 1
    edit pixels = window[entering.floor_mod(window.size)]
    if first_read <= entering < end_read {
      measure(
        levels[(entering - first_read) * stride..][..stride],
        profile.rows,
        edit pixels,
        2 * margin,
      )
    } else {
      pixels.contrast.fill(0)
      pixels.total.fill(0)
    }

    added = window[entering.floor_mod(window.size)]
    removed = window[leaving.floor_mod(window.size)]
    for edit each in tilts {
      here = rows_dropped(each.tilt, column)
      each.top = drift + rows_dropped(each.tilt, first) - here
      added_top = margin + rows_dropped(each.tilt, entering) - here
      removed_top = margin + rows_dropped(each.tilt, leaving) - here
      slide(edit each.lines, each.top, live_lines, added, added_top, removed, removed_top)
    }

    if column >= first {
      line_size = min(entering + 1, profile.columns) - max(leaving + 1, 0)
      keep_best(tilts, margin, height, u16(line_count * line_size), edit best)
      best.sum[peak_rows + profile.rows..].fill(0)
      found.push(peaks(best, height, line_size, smoothing.min_consistency))
    }
  }

  found
}

fn rows_dropped(tilt: Int, column: Int) -> Int { (tilt * column).floor_div(tilt_unit) }

// Returns the levels a column at a time, with the top and bottom rows repeated to fill the stride.
fn turned(profile: Profile, first: Size, end: Size, stride: Size) -> List<u8> {
  var levels = List.filled((end - first) * stride, u8(0))
  for at in 0..stride by 8 {
    var starts = [0; 8]
    for i in 0..8 {
      starts[i] = (at + i - background_rows).clamp(0, profile.rows - 1) * profile.columns
    }

    for column in first..end {
      var word: u64 = 0
      for i in 0..8 { word |= u64(profile.levels[starts[i] + column]) << (8 * i) }
      levels.store_le64((column - first) * stride + at, word)
    }
  }

  levels
}

// Works out the contrasts of a turned column, and stores row 0 at `top`.
simd fn measure(levels: [u8], rows: Size, edit pixels: Sums, top: Size) {
  height = levels.size - 2 * background_rows
  for start in 0..height by lanes {
    around = levels[start..][..lanes + 2 * background_rows]
    var sum = [i16(8); lanes]
    for i in 0..=2 * background_rows {
      weight: i16 = match (i - background_rows).abs() {
        0 => 8
        1 => 3
        else => -1
      }

      for k in 0..lanes { sum[k] = sum[k] +% weight *% i16(around[i + k]) }
    }

    edit contrasts = pixels.contrast[top + start..][..lanes]
    for k in 0..lanes { contrasts[k] = sum[k] >> 4 }
  }

  pixels.contrast[top + rows..top + height].fill(0)
  for start in top - side_lines..top + rows + side_lines by lanes {
    sizes = sizes_around(pixels.contrast[start - side_lines..][..lanes + 2 * side_lines])
    store(edit pixels.total, start, sizes)
  }
}

// With `copy_from`, the vector would have to live in memory.
inline fn store<T: Plain>(edit items: [T], at: Size, vector: [T; lanes]) {
  edit place = items[at..][..lanes]
  for k in 0..lanes { place[k] = vector[k] }
}

inline fn sizes_around(values: [i16]) -> [u16; lanes] {
  require values.size == lanes + 2 * side_lines

  var sizes = [u16(0); lanes]
  for line in 0..line_count {
    for k in 0..lanes { sizes[k] = sizes[k] +% values[line + k].abs() }
  }

  sizes
}

// Moves `count` of a tilt's lines on by one column.
simd fn slide(
  edit lines: Sums,
  top: Size,
  count: Size,
  added: Sums,
  added_top: Size,
  removed: Sums,
  removed_top: Size,
) {
  edit contrasts = lines.contrast[top..][..count]
  edit totals = lines.total[top..][..count]
  added_contrasts = added.contrast[added_top..][..count]
  added_totals = added.total[added_top..][..count]
  removed_contrasts = removed.contrast[removed_top..][..count]
  removed_totals = removed.total[removed_top..][..count]
  for i in 0..count {
    contrasts[i] = contrasts[i] +% added_contrasts[i] -% removed_contrasts[i]
    totals[i] = totals[i] +% added_totals[i] -% removed_totals[i]
  }
}

// The best so far stays in registers while a vector of rows goes through every tilt.
simd fn keep_best(tilts: [Tilt], margin: Size, height: Size, least_total: u16, edit best: Best) {
  for start in 0..height by lanes {
    var best_sum = [i16(0); lanes], best_tilt = [i16(0); lanes]
    var best_surviving = [u16(0); lanes], best_total = [u16(1); lanes]
    for each in tilts {
      at = each.top + margin + start
      sums = each.lines.contrast[at - side_lines..][..lanes + 2 * side_lines]
      totals = each.lines.total[at..][..lanes]
      surviving = sizes_around(sums)
      for k in 0..lanes {
        total = totals[k] +% least_total
        is_better = is_greater_product(surviving[k], best_total[k], best_surviving[k], total)
        best_sum[k] = if is_better { sums[side_lines + k] } else { best_sum[k] }
        best_tilt[k] = if is_better { i16(each.tilt) } else { best_tilt[k] }
        best_surviving[k] = if is_better { surviving[k] } else { best_surviving[k] }
        best_total[k] = if is_better { total } else { best_total[k] }
      }
    }

    store(edit best.sum, peak_rows + start, best_sum)
    store(edit best.tilt, peak_rows + start, best_tilt)
    store(edit best.surviving, peak_rows + start, best_surviving)
    store(edit best.total, peak_rows + start, best_total)
  }
}

// Whether a * b > c * d. It compares the products by halves, to keep to 16-bit lanes.
inline fn is_greater_product(a: u16, b: u16, c: u16, d: u16) -> Bool {
  high = u16.wrap((u32(a) * u32(b)) >> 16)
  other_high = u16.wrap((u32(c) * u32(d)) >> 16)
  high +% u16(a *% b > c *% d) > other_high
}

simd fn peaks(best: Best, height: Size, line_size: Int, min_consistency: Percent) -> List<Band> {
  var found = List<Band>()
  for start in 0..height by lanes {
    sums = best.sum[start..][..lanes + 2 * peak_rows]
    surviving = best.surviving[start + peak_rows..][..lanes]
    total = best.total[start + peak_rows..][..lanes]
    var above = [i16(0); lanes], below = [i16(0); lanes]
    for i in 0..peak_rows {
      for k in 0..lanes {
        above[k] = max(above[k], sums[i + k])
        below[k] = max(below[k], sums[peak_rows + 1 + i + k])
      }
    }

    var mask: u64 = masks.bitmask_x32(k => {
      sum = sums[k + peak_rows]
      is_noise = is_greater_product(u16(min_consistency), total[k], 100, surviving[k])
      (sum > above[k]) & (sum >= below[k]) & (not is_noise)
    })

    while mask != 0 {
      row = start + masks.first_set_bit(mask)
      mask = masks.clear_first_set_bit(mask)
      brightness = u16(Int(best.sum[row + peak_rows]) * brightness_unit / line_size)
      found.push(Band { row, brightness, tilt: i8(best.tilt[row + peak_rows]) })
    }
  }

  found
}
