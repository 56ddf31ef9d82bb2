// Straight lines through a layer's rows, which are given a column at a time.

pub const fine = 256  // Positions, tilts and averages are kept in 256ths.

// One echo can be a row or two off, but the average of this many is steady.
pub const steady_columns = 16

// Rounding and noise can bend a straight layer by this much.
pub const slight_bend = fine * 5 / 8

// At the edge of a fade, a long reach can move a steady average by this much.
const blur = fine

// A line is fitted to magnified rows, or over a long stretch its rounding would pass for a bend.
const magnification = 16

pub data Line { start: Int, tilt: Int }

pub fn Line.at(self, step: Int) -> Int { @start + @tilt * step }

// The same line, but starting at this step of it.
pub fn Line.from(self, step: Int) -> Line { Line { ..self, start: @at(step) } }

// The least-squares line, which starts in the column of the first row. Rows are times `zoom`.
pub fn fit(rows: [Size], zoom: Int = 1) -> Line {
  require rows.size >= 2

  n = rows.size
  var sum = 0, moment = 0
  for i, row in rows {
    sum += row
    moment += (2 * i - (n - 1)) * row
  }

  spread = n * (n * n - 1) / 6
  tilt = (2 * fine * zoom * moment + spread).floor_div(2 * spread)
  Line { start: fine * zoom * sum / n - tilt * (n - 1) / 2, tilt }
}

// The furthest that a steady average of the rows gets from their line.
pub fn bend(rows: [Size]) -> Int {
  if rows.size < steady_columns { return 0 }
  furthest_from(fit(rows, magnification), rows)
}

// The line is magnified. If the rows are too few to be steady, they're all averaged.
fn furthest_from(line: Line, rows: [Size]) -> Int {
  count = min(rows.size, steady_columns)
  var misses = [0; steady_columns], sum = 0, furthest = 0
  for i, row in rows {
    miss = row * fine - line.at(i) / magnification
    sum += miss - replace(edit misses[i % steady_columns], miss)
    if i + 1 >= count { furthest = max(furthest, sum.abs()) }
  }

  furthest / count
}

pub fn is_straight(rows: [Size]) -> Bool { bend(rows) <= slight_bend }

// The least-squares line through both sides of a gap, if they're both on it but for blur. It starts
// in the gap's first column.
pub fn line_across(before: [Size], gap: Size, after: [Size]) -> Line? {
  require before.size >= 1, after.size >= 1

  sides = [(-before.size, before), (gap, after)]
  var steps = 0, squares = 0, sum = 0, moment = 0
  for (first, rows) in sides {
    for i, row in rows {
      steps += first + i
      squares += (first + i) * (first + i)
      sum += row
      moment += (first + i) * row
    }
  }

  (n, unit) = (before.size + after.size, fine * magnification)
  tilt = (unit * (n * moment - steps * sum)).floor_div(n * squares - steps * steps)
  start = (unit * sum - tilt * steps) / n
  for (first, rows) in sides {
    if furthest_from(Line { start: start + tilt * first, tilt }, rows) > blur { return none }
  }

  Line { start: start / magnification, tilt: (tilt + magnification / 2).floor_div(magnification) }
}
