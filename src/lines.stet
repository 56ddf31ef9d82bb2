// Straight lines through a layer's rows, which are given a column at a time.

pub const fine = 256  // Positions, tilts and averages are kept in 256ths.

// One echo can be a row or two off, but the average of this many is steady.
pub const steady_columns = 16

// Rounding and noise can bend a straight layer by this much.
pub const slight_bend = fine * 5 / 8

pub data Line { start: Int, tilt: Int }

pub fn Line.at(self, step: Int) -> Int { @start + @tilt * step }

// The least-squares line, which starts in the column of the first row. Rows are times `zoom`.
pub fn fit(rows: [Size], zoom: Int = 1) -> Line {
  require rows.size >= 2

  n = rows.size
  var sum = 0, moment = 0
  for i, row in rows {
    sum += row
    moment += (2 * i - (n - 1)) * row
  }

  spread = n * (n * n - 1) / 6
  tilt = (2 * fine * zoom * moment + spread).floor_div(2 * spread)
  Line { start: fine * zoom * sum / n - tilt * (n - 1) / 2, tilt }
}

// The furthest that a steady average of the rows gets from their line.
pub fn bend(rows: [Size]) -> Int {
  if rows.size < steady_columns { return 0 }

  // The rows are magnified, or the rounding of the tilt would pass for a bend over a long stretch.
  zoom = 16
  line = fit(rows, zoom)
  var misses = [0; steady_columns], sum = 0, furthest = 0
  for i, row in rows {
    miss = row * fine - line.at(i) / zoom
    sum += miss - replace(edit misses[i % steady_columns], miss)
    if i + 1 >= steady_columns { furthest = max(furthest, sum.abs()) }
  }

  furthest / steady_columns
}

pub fn is_straight(rows: [Size]) -> Bool { bend(rows) <= slight_bend }
