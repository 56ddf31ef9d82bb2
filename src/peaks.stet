// Picks the bands out of a strip's smoothed tiles.
part of bands

const usual_spacing = 26  // Each column starts with room for a band in this many rows.

// A label is a tilt plus `flat_label`, or 0 where the best tilt isn't consistent enough.
const flat_label = 32
const label_count = 64

// A peak has to be compared with the rows below it, so a tile's last rows wait for the next tile.
data Waiting { sums: [Signed; 2 * peak_rows], labels: [Signed; peak_rows] }

// There's at most one peak in each group of `peak_rows` rows. This has its sum, and its label plus
// `label_count` times its row, for each lane of each group.
const group_lanes = tile_rows / peak_rows * lanes
data Groups { sums: [i16; group_lanes], labels: [i16; group_lanes] }

data Peaks {
  rows: Size,
  lane_width: Size,
  min_consistency: u16,
  line_sizes: List<u8>,
  waiting: List<Waiting>,
  groups: Groups,
  found: List<List<Band>>,
}

fn Peaks.new(strip: Strip, smoothing: Smoothing) -> Peaks {
  line_sizes = List.filled_by(strip.end - strip.first, i => {
    column = strip.first + i
    u8(min(column + smoothing.reach + 1, strip.columns) - max(column - smoothing.reach, 0))
  })

  var found = List.filled(line_sizes.size, List<Band>())
  for edit column_bands in found { column_bands.reserve_exact(strip.rows / usual_spacing) }

  blank = Waiting { sums: [[0; lanes]; 2 * peak_rows], labels: [[0; lanes]; peak_rows] }
  Peaks {
    rows: strip.rows,
    lane_width: strip.lane_width(),
    min_consistency: u16(smoothing.min_consistency),
    line_sizes,
    waiting: List.filled(strip.steps(), blank),
    groups: Groups { sums: [0; group_lanes], labels: [0; group_lanes] },
    found,
  }
}

// Adds the bands at one step of the tile that starts at the row `top`, from each sweep's best.
simd fn Peaks.add(edit self, step: Size, top: Size, deeper: BestTile, shallower: BestTile) {
  group_peaks(deeper, shallower, @rows - top, @min_consistency, edit @waiting[step], edit @groups)
  for start in 0..group_lanes by 64 {
    labels = @groups.labels[start..][..64]
    sums = @groups.sums[start..][..64]
    var mask = masks.bitmask_x64(k => labels[k] & (label_count - 1) != 0)
    while mask != 0 {
      k = masks.first_set_bit(mask)
      mask = masks.clear_first_set_bit(mask)
      column = k % lanes * @lane_width + step
      if column >= @found.size { continue }  // The last lanes may be past the end of the strip.

      label = u16(labels[k])
      @found[column].push(
        Band(
          row: top - peak_rows + label / label_count,
          brightness: u16(u32(sums[k]) * brightness_unit / @line_sizes[column]),
          tilt: i8(Int(label % label_count) - flat_label),
        )
      )
    }
  }
}

simd fn group_peaks(
  deeper: BestTile,
  shallower: BestTile,
  rows_left: Int,
  min_consistency: u16,
  edit waiting: Waiting,
  edit groups: Groups,
) {
  hint.no_inline()
  var sums = [[i16(0); lanes]; tile_rows + 2 * peak_rows]
  var labels = [[i16(0); lanes]; tile_rows + peak_rows]
  for i in 0..2 * peak_rows {
    for k in 0..lanes { sums[i][k] = waiting.sums[i][k] }
  }

  for i in 0..peak_rows {
    for k in 0..lanes { labels[i][k] = waiting.labels[i][k] }
  }

  var peak_sums = [i16(0); lanes], peak_labels = [i16(0); lanes]
  for row in 0..tile_rows {
    inside: i16 = if row < rows_left { -1 } else { 0 }
    for k in 0..lanes {
      (surviving, total) = (deeper[row].surviving[k], deeper[row].total[k])
      (other_surviving, other_total) = (shallower[row].surviving[k], shallower[row].total[k])
      (tilt, other_tilt) = (deeper[row].tilt[k], shallower[row].tilt[k])
      (sum, other_sum) = (deeper[row].sum[k], shallower[row].sum[k])

      // A tie goes to the flatter tilt, and then to the one that goes deeper.
      is_worse = is_greater_product(surviving, other_total, other_surviving, total)
      is_other = is_greater_product(other_surviving, total, surviving, other_total)
        | ((tilt +% other_tilt > 0) & (not is_worse))
      is_noise = is_greater_product(
        min_consistency,
        if is_other { other_total } else { total },
        100,
        if is_other { other_surviving } else { surviving },
      )
      label = (if is_other { other_tilt } else { tilt }) +% flat_label
      labels[peak_rows + row][k] = if is_noise { 0 } else { label }
      sums[2 * peak_rows + row][k] = (if is_other { other_sum } else { sum }) & inside
    }

    for k in 0..lanes {
      sum = sums[row + peak_rows][k]
      above = max(max(sums[row][k], sums[row + 1][k]), max(sums[row + 2][k], sums[row + 3][k]))
      below = max(max(sums[row + 5][k], sums[row + 6][k]), max(sums[row + 7][k], sums[row + 8][k]))
      is_peak = (sum > max(above, 0)) & (sum >= below)
      label = labels[row][k] +% i16(row * label_count)
      peak_sums[k] = if is_peak { sum } else { peak_sums[k] }
      peak_labels[k] = if is_peak { label } else { peak_labels[k] }
    }

    if row % peak_rows == peak_rows - 1 {
      for k in 0..lanes { groups.sums[row / peak_rows * lanes + k] = peak_sums[k] }
      for k in 0..lanes { groups.labels[row / peak_rows * lanes + k] = peak_labels[k] }
      for k in 0..lanes { peak_labels[k] = 0 }
    }
  }

  for i in 0..2 * peak_rows {
    for k in 0..lanes { waiting.sums[i][k] = sums[tile_rows + i][k] }
  }

  for i in 0..peak_rows {
    for k in 0..lanes { waiting.labels[i][k] = labels[tile_rows + i][k] }
  }
}
