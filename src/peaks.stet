// Picks the bands out of a strip's smoothed tiles.
part of bands

const usual_spacing = 26  // Each column starts with room for a band in this many rows.

// A label is a tilt plus `flat_label`, or 0 where the best tilt isn't consistent enough.
const flat_label = 32
const label_count = 64

// A peak has to be compared with the rows below it, so a tile's last rows wait for the next tile.
data Waiting { sums: [Signed; 2 * peak_rows], labels: [Signed; peak_rows] }

// There's at most one peak in each group of `peak_rows` rows. This has its sum, and its label plus
// `label_count` times its row, for each lane of each group.
const group_lanes = tile_rows / peak_rows * lanes
data Groups { sums: [u16; group_lanes], labels: [u16; group_lanes] }

// A column's bands, and how many pixels its lines have. That's 0 for a lane past the strip's end.
data Column { bands: List<Band>, line_size: u32 }

// `columns` has each step's lanes side by side, so that they share a few lines of the cache.
data Peaks {
  strip: Strip,
  min_consistency: u16,
  waiting: List<Waiting>,
  groups: Box<Groups>,
  columns: List<Column>,
}

fn Peaks.new(strip: Strip, smoothing: Smoothing) -> Peaks {
  columns = List.filled_by(strip.steps() * lanes, i => {
    column = strip.first + i % lanes * strip.lane_width() + i / lanes
    if column >= strip.end { return Column { bands: [], line_size: 0 } }

    var found = List<Band>()
    found.reserve_exact(strip.rows / usual_spacing)
    line_size = min(column + smoothing.reach + 1, strip.columns) - max(column - smoothing.reach, 0)
    Column { bands: found, line_size: u32(line_size) }
  })

  blank = Waiting { sums: [[0; lanes]; 2 * peak_rows], labels: [[0; lanes]; peak_rows] }
  Peaks {
    strip,
    min_consistency: u16(smoothing.min_consistency),
    waiting: List.filled(strip.steps(), blank),
    groups: Box.of(Groups { sums: [0; group_lanes], labels: [0; group_lanes] }),
    columns,
  }
}

fn Peaks.into_bands(take self) -> List<List<Band>> {
  width = @strip.lane_width()
  List.filled_by(
    @strip.end - @strip.first,
    i => @columns[i % width * lanes + i / width].bands.take(),
  )
}

// Adds the bands at one step of the tile that starts at the row `top`, from each sweep's best.
simd fn Peaks.add(edit self, step: Size, top: Size, deeper: BestTile, shallower: BestTile) {
  edit columns = @columns[step * lanes..][..lanes]
  for lane in 0..lanes by 2 { columns.prefetch(lane) }
  group_peaks(
    deeper,
    shallower,
    @strip.rows - top,
    @min_consistency,
    edit @waiting[step],
    edit @groups,
  )
  for start in 0..group_lanes by 64 {
    labels = @groups.labels[start..][..64]
    sums = @groups.sums[start..][..64]
    var mask = masks.bitmask_x64(k => labels[k] % label_count != 0)
    while mask != 0 {
      k = masks.first_set_bit(mask)
      mask = masks.clear_first_set_bit(mask)
      edit column = columns[k % lanes]
      if column.line_size == 0 { continue }

      row = top - peak_rows + labels[k] / label_count
      brightness = u16(u32(sums[k]) * brightness_unit / column.line_size)
      column.bands.push(Band(row, brightness, i8(labels[k] % label_count) - flat_label))
    }
  }
}

simd fn group_peaks(
  deeper: BestTile,
  shallower: BestTile,
  rows_left: Int,
  min_consistency: u16,
  edit waiting: Waiting,
  edit groups: Groups,
) {
  var sums = [[i16(0); lanes]; tile_rows + 2 * peak_rows]
  var labels = [[i16(0); lanes]; tile_rows + peak_rows]
  for i in 0..2 * peak_rows {
    for k in 0..lanes { sums[i][k] = waiting.sums[i][k] }
  }

  for i in 0..peak_rows {
    for k in 0..lanes { labels[i][k] = waiting.labels[i][k] }
  }

  var peak_sums = [i16(0); lanes], peak_labels = [i16(0); lanes]
  for row in 0..tile_rows {
    inside: i16 = if row < rows_left { -1 } else { 0 }
    for k in 0..lanes {
      (surviving, total) = (deeper[row].surviving[k], deeper[row].total[k])
      (other_surviving, other_total) = (shallower[row].surviving[k], shallower[row].total[k])
      (tilt, other_tilt) = (deeper[row].tilt[k], shallower[row].tilt[k])
      (sum, other_sum) = (deeper[row].sum[k], shallower[row].sum[k])

      // A tie goes to the flatter tilt, and then to the one that goes deeper.
      is_worse = is_greater_product(surviving, other_total, other_surviving, total)
      is_other = is_greater_product(other_surviving, total, surviving, other_total)
        | ((tilt +% other_tilt > 0) & (not is_worse))
      is_noise = is_greater_product(
        min_consistency,
        if is_other { other_total } else { total },
        100,
        if is_other { other_surviving } else { surviving },
      )
      label = (if is_other { other_tilt } else { tilt }) +% flat_label
      labels[peak_rows + row][k] = if is_noise { 0 } else { label }
      sums[2 * peak_rows + row][k] = (if is_other { other_sum } else { sum }) & inside
    }

    for k in 0..lanes {
      sum = sums[row + peak_rows][k]
      above = max(max(sums[row][k], sums[row + 1][k]), max(sums[row + 2][k], sums[row + 3][k]))
      below = max(max(sums[row + 5][k], sums[row + 6][k]), max(sums[row + 7][k], sums[row + 8][k]))
      is_peak = (sum > max(above, 0)) & (sum >= below)
      label = labels[row][k] +% i16(row * label_count)
      peak_sums[k] = if is_peak { sum } else { peak_sums[k] }
      peak_labels[k] = if is_peak { label } else { peak_labels[k] }
    }

    if row % peak_rows == peak_rows - 1 {
      for k in 0..lanes {
        groups.sums[row / peak_rows * lanes + k] = u16.wrap(peak_sums[k])
      }

      for k in 0..lanes {
        groups.labels[row / peak_rows * lanes + k] = u16.wrap(peak_labels[k])
      }

      for k in 0..lanes { peak_labels[k] = 0 }
    }
  }

  for i in 0..2 * peak_rows {
    for k in 0..lanes { waiting.sums[i][k] = sums[tile_rows + i][k] }
  }

  for i in 0..peak_rows {
    for k in 0..lanes { waiting.labels[i][k] = labels[tile_rows + i][k] }
  }
}
