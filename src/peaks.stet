// Picks the bands out of a strip's smoothed tiles.
part of bands

const usual_spacing = 26  // Each column starts with room for a band in this many rows.

// A label is a tilt plus `flat_label`, or 0 where the best tilt isn't consistent enough.
const flat_label = 32
const label_count = 64

// A peak has to be compared with the rows below it, so a tile's last rows wait for the next tile.
data Waiting { sums: [Signed; 2 * peak_rows], labels: [Signed; peak_rows] }

// The smoothed rows of a tile, after the eight that were waiting.
type TileSums = [Signed; tile_rows + 2 * peak_rows]

// There's at most one peak in each group of `peak_rows` rows. This has its sum, and its label plus
// `label_count` times its row, for each lane of each group.
const group_lanes = tile_rows / peak_rows * lanes
data Groups { sums: [u16; group_lanes], labels: [u16; group_lanes] }

// A column's bands, and how many pixels its lines have. That's 0 for a lane past the strip's end.
data Column { bands: List<Band>, line_size: u32 }

// `columns` has each step's lanes side by side, so that they share a few lines of the cache.
data Peaks {
  strip: Strip,
  min_consistency: u16,
  waiting: List<Waiting>,
  groups: Box<Groups>,
  columns: List<Column>,
  scene: ProofOnly<Scene>,
}

fn Peaks.new(strip: Strip, smoothing: Smoothing, scene: ProofOnly<Scene>) -> Peaks {
  proved require (scene.columns, scene.rows, scene.smoothing)
    == (strip.columns, strip.rows, smoothing)
  claim result.strip == strip and result.scene == scene and result.is_laid_out()
  claim every step in 0..strip.steps() { result.is_at(step, 0) }

  columns = List.filled_by(strip.steps() * lanes, i => {
    column = strip.first + i % lanes * strip.lane_width() + i / lanes
    if column >= strip.end { return Column { bands: [], line_size: 0 } }

    var found = List<Band>()
    found.reserve_exact(strip.rows / usual_spacing)
    line_size = min(column + smoothing.reach + 1, strip.columns) - max(column - smoothing.reach, 0)
    Column { bands: found, line_size: u32(line_size) }
  })

  blank = Waiting { sums: [[0; lanes]; 2 * peak_rows], labels: [[0; lanes]; peak_rows] }
  Peaks {
    strip,
    min_consistency: u16(smoothing.min_consistency),
    waiting: List.filled(strip.steps(), blank),
    groups: Box.of(Groups { sums: [0; group_lanes], labels: [0; group_lanes] }),
    columns,
    scene,
  }
}

fn Peaks.into_bands(take self, top: ProofOnly<Size>) -> List<List<Band>> {
  proved require @is_laid_out() and top >= @strip.rows + peak_rows
  spec all = old self
  spec is_whole = every step in 0..all.strip.steps() { all.is_at(step, top) }
  claim if is_whole { all.scene.has_bands(result, all.strip.first, all.strip.end) }

  width = @strip.lane_width()
  var found = List<List<Band>>()
  found.reserve_exact(@strip.end - @strip.first)
  for i in 0..@strip.end - @strip.first {
    invariant if is_whole {
      all.scene.has_bands(found, all.strip.first, all.strip.first + i)
    }

    invariant every at, column in @columns {
      at % lanes * width + at / lanes < i or column == all.columns[at]
    }

    (step, k) = (i % width, i / width)
    prove k * width + step == i and k < lanes and step < all.strip.steps()
    prove if is_whole { all.is_at(step, top) }
    proof no_bands_below(all.scene, all.strip.first + i, top - peak_rows)
    column_bands = @columns[step * lanes + k].bands.take()

    found.push(column_bands)
  }

  found
}

// Adds the bands at one step of the tile that starts at the row `top`, from each sweep's best.
simd fn Peaks.add(edit self, step: Size, top: Size, deeper: BestTile, shallower: BestTile) {
  proved require @is_laid_out() and step < @strip.steps()
  spec spot = (old self).spot(step, top)
  spec was_ready = (old self).is_at(step, top) and spot.has_best(deeper, shallower)
  claim @strip == old @strip and @scene == old @scene and @is_laid_out()
  claim if was_ready { @is_at(step, top + tile_rows) }
  claim every other in 0..@strip.steps() {
    other == step
      or @waiting[other] == (old @waiting)[other] and every k in 0..lanes {
        @columns[other * lanes + k] == (old @columns)[other * lanes + k]
      }
  }

  edit columns = @columns[step * lanes..][..lanes]
  for lane in 0..lanes by 2 { columns.prefetch(lane) }
  group_peaks(
    deeper,
    shallower,
    @strip.rows - top,
    @min_consistency,
    edit @waiting[step],
    edit @groups,
    proof_only(spot),
  )
  push_bands(@groups, top, edit columns, proof_only(spot))
}

inline fn push_bands(groups: Groups, top: Size, edit columns: [Column], spot: ProofOnly<Spot>) {
  proved require spot.top == top and spot.has_widths(columns)
  spec was_ready = spot.has_groups(groups, 4) and spot.has_pushed(old columns, 0)
  claim spot.has_widths(columns)
  claim if was_ready { spot.has_pushed(columns, group_lanes) }

  for half in 0..group_lanes / 64 {
    invariant if was_ready { spot.has_pushed(columns, 64 * half) }

    start = 64 * half
    labels = groups.labels[start..][..64]
    sums = groups.sums[start..][..64]
    var mask = masks.bitmask_x64(k => labels[k] % label_count != 0)
    spec var next = 0
    while mask != 0 {
      invariant spot.has_widths(columns) and 0 <= next <= 64
      invariant every k in 0..64 {
        has_bit(mask, k) == (k >= next and groups.labels[start + k] % label_count != 0)
      }

      invariant if was_ready { spot.has_pushed(columns, start + next) }

      k = masks.first_set_bit(mask)
      proof if was_ready {
        none_is_skipped(spot, groups, columns, start + next, start + k)
      }

      mask = masks.clear_first_set_bit(mask)
      spec next = k + 1
      spec before = columns
      edit column = columns[k % lanes]
      if column.line_size != 0 {
        row = top - peak_rows + labels[k] / label_count
        brightness = u16(u32(sums[k]) * brightness_unit / column.line_size)
        column.bands.push(Band(row, brightness, i8(labels[k] % label_count) - flat_label))
      }

      proof if was_ready { one_is_pushed(spot, groups, before, columns, start + k) }
    }
  }
}

simd fn group_peaks(
  deeper: BestTile,
  shallower: BestTile,
  rows_left: Int,
  min_consistency: u16,
  edit waiting: Waiting,
  edit groups: Groups,
  spot: ProofOnly<Spot>,
) {
  proved require rows_left == spot.scene.rows - spot.top
    and min_consistency == spot.scene.smoothing.min_consistency
    and spot.top >= 0
  spec was_ready = spot.has_waiting(old waiting, spot.top) and spot.has_best(deeper, shallower)
  claim if was_ready {
    spot.has_waiting(waiting, spot.top + tile_rows) and spot.has_groups(groups, 4)
  }

  var sums = [[i16(0); lanes]; tile_rows + 2 * peak_rows]
  var labels = [[i16(0); lanes]; tile_rows + peak_rows]
  for i in 0..2 * peak_rows { store(edit sums[i], waiting.sums[i]) }

  for i in 0..peak_rows { store(edit labels[i], waiting.labels[i]) }

  var peak_sums = [i16(0); lanes], peak_labels = [i16(0); lanes]
  for row in 0..tile_rows {
    invariant if was_ready {
      (every i in 0..2 * peak_rows + row { spot.is_smoothed(sums[i], spot.top - 8 + i) })
        and (every i in 0..peak_rows + row { spot.is_labeled(labels[i], spot.top - 4 + i) })
        and spot.has_peaks(peak_sums, peak_labels, row / peak_rows * peak_rows, row)
        and spot.has_groups(groups, row / peak_rows)
    }

    inside: i16 = if row < rows_left { -1 } else { 0 }
    merge(
      deeper[row],
      shallower[row],
      inside,
      min_consistency,
      edit sums[2 * peak_rows + row],
      edit labels[peak_rows + row],
    )
    prove if was_ready {
      spot.is_smoothed(sums[8 + row], spot.top + row)
        and spot.is_labeled(labels[4 + row], spot.top + row)
    }

    spec old_sums = peak_sums
    spec old_labels = peak_labels
    keep_peaks(sums, labels[row], row, edit peak_sums, edit peak_labels)
    proof if was_ready {
      peaks_are_kept(spot, sums, labels[row], row, old_sums, old_labels, peak_sums, peak_labels)
    }

    if row % peak_rows == peak_rows - 1 {
      store_group(edit groups.sums, row / peak_rows, peak_sums)
      store_group(edit groups.labels, row / peak_rows, peak_labels)

      store(edit peak_labels, [0; lanes])
    }
  }

  for i in 0..2 * peak_rows { store(edit waiting.sums[i], sums[tile_rows + i]) }

  for i in 0..peak_rows { store(edit waiting.labels[i], labels[tile_rows + i]) }
}

// Gives one row the sum and the label of the better sweep. `inside` has all its bits set, or none.
inline fn merge(
  deeper: Best,
  shallower: Best,
  inside: i16,
  min_consistency: u16,
  edit sums: Signed,
  edit labels: Signed,
) {
  proved require inside == 0 or inside == -1
  claim every k in 0..lanes {
    is_merged(deeper.trial(k), shallower.trial(k), inside, min_consistency, sums[k], labels[k])
  }

  for k in 0..lanes {
    (surviving, total) = (deeper.surviving[k], deeper.total[k])
    (other_surviving, other_total) = (shallower.surviving[k], shallower.total[k])
    (tilt, other_tilt) = (deeper.tilt[k], shallower.tilt[k])
    (sum, other_sum) = (deeper.sum[k], shallower.sum[k])

    // A tie goes to the flatter tilt, and then to the one that goes deeper.
    is_worse = is_greater_product(surviving, other_total, other_surviving, total)
    is_other = is_greater_product(other_surviving, total, surviving, other_total)
      | ((tilt +% other_tilt > 0) & (not is_worse))
    is_noise = is_greater_product(
      min_consistency,
      if is_other { other_total } else { total },
      100,
      if is_other { other_surviving } else { surviving },
    )
    label = (if is_other { other_tilt } else { tilt }) +% flat_label
    labels[k] = if is_noise { 0 } else { label }
    sums[k] = (if is_other { other_sum } else { sum }) & inside
  }
}

// Keeps each lane's sum and label if it has a peak in the middle of the nine rows from `row`.
inline fn keep_peaks(
  sums: TileSums,
  labels: Signed,
  row: Size,
  edit peak_sums: Signed,
  edit peak_labels: Signed,
) {
  proved require row < tile_rows
  claim every k in 0..lanes {
    is_kept(sums, labels, row, k, old peak_sums, old peak_labels, peak_sums[k], peak_labels[k])
  }

  for k in 0..lanes {
    sum = sums[row + peak_rows][k]
    above = max(max(sums[row][k], sums[row + 1][k]), max(sums[row + 2][k], sums[row + 3][k]))
    below = max(max(sums[row + 5][k], sums[row + 6][k]), max(sums[row + 7][k], sums[row + 8][k]))
    is_peak = (sum > max(above, 0)) & (sum >= below)
    label = labels[k] +% i16(row * label_count)
    peak_sums[k] = if is_peak { sum } else { peak_sums[k] }
    peak_labels[k] = if is_peak { label } else { peak_labels[k] }
  }
}

inline fn store_group(edit all: [u16; group_lanes], group: Size, vector: Signed) {
  proved require group < 4
  claim every at in 0..group_lanes {
    all[at] == if at / lanes == group { u16.wrap(vector[at % lanes]) } else { (old all)[at] }
  }

  for k in 0..lanes { all[group * lanes + k] = u16.wrap(vector[k]) }
}
