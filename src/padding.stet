// Keeps the black padding above and below a record from giving echoes.
//
// The record's edge is brighter than the rows on one side of it, which would pass for a layer. So
// the smoothing sees the record carried on through its padding, as it is past the profile's own top
// and bottom. Then any band that's in the padding or on its edge is dropped.
import ./bands { Band, Smoothing, Strip }
import ./profile { Profile }

const margin = 3  // No band is kept in this many rows of the record, beside its padding.

// The first pixels past the black, which tell a record from a layer on a black background.
const rim_rows = 11
type Rim = [u8; rim_rows]

// Noise can make a dark record's rim look like a layer's, but seldom in this many columns each way.
const witnesses = 24

// The padding at one end of some columns. Unless `deepest` is 0, `depths` has its rows in each
// column, and `levels` has what to fill them with. A blank column is all black, and has no padding.
data Padding { deepest: Size = 0, depths: List<Size> = [], levels: List<u8> = [], blanks: Size = 0 }

// Both ends' padding, in the columns from `first`.
data Frame { first: Size, columns: Size, rows: Size, top: Padding, bottom: Padding }

// Does what `bands.find_in_strip` does, for a profile that may be padded.
pub fn find_in_strip<E>(
  strip: Strip,
  smoothing: Smoothing,
  read_levels: fn(Size, edit [u8]) fails E,
) -> List<List<Band>> {
  beyond = smoothing.reach + witnesses
  first = max(strip.first - beyond, 0)
  end = min(strip.first + bands.strip_columns + beyond, strip.columns)
  frame = measure(first, end, strip.columns, strip.rows, read_levels)
  var found = bands.find_in_strip(strip, smoothing, proof_only([]), (at, edit levels) => {
    read_levels(at, edit levels)
    frame.fill(at, edit levels)
  })

  frame.drop_bands(strip.first, edit found)
  found
}

// Does what `bands.find_plainly` does, for a profile that may be padded.
pub fn find_plainly(take profile: Profile, smoothing: Smoothing) -> List<List<Band>> {
  Profile { columns, rows, levels } = take profile
  frame = measure(0, columns, columns, rows, (at, edit row) => {
    row.copy_from(levels[at..at + row.size])
  })

  var filled = levels
  for at in 0..filled.size by columns { frame.fill(at, edit filled[at..at + columns]) }

  var found = bands.find_plainly(Profile { columns, rows, levels: filled }, smoothing)
  frame.drop_bands(0, edit found)
  found
}

// Finds the padding in the columns from `first` up to `end`.
fn measure<E>(
  first: Size,
  end: Size,
  columns: Size,
  rows: Size,
  read_levels: fn(Size, edit [u8]) fails E,
) -> Frame {
  top = measure_end(end - first, rows, 0, (depth, edit levels) => {
    read_levels(depth * columns + first, edit levels)
  })

  bottom = measure_end(end - first, rows, top.blanks, (depth, edit levels) => {
    read_levels((rows - 1 - depth) * columns + first, edit levels)
  })

  Frame { first, columns, rows, top, bottom }
}

// `read_row` gives the row that's so many from this end. It's read no further than the last rim,
// given that `blanks` of the columns are known to have none.
fn measure_end<E>(
  width: Size,
  rows: Size,
  blanks: Size,
  read_row: fn(Size, edit [u8]) fails E,
) -> Padding {
  var levels = List.filled(width, u8(0)), brightest = List.filled(width, u8(0))
  var blacks = List<Size>.filled(width, rows), rims = List.filled(width, [u8(0); rim_rows])
  var waiting = width, rims_end = 0
  for depth in 0..rows {
    read_row(depth, edit levels)
    still_black = count_black(levels, edit brightest)
    if depth == 0 and still_black == 0 { return Padding {} }
    if still_black < waiting { (waiting, rims_end) = (still_black, depth + rim_rows) }
    if depth < rims_end {
      for i, edit black in blacks {
        if black == rows and levels[i] > 0 { black = depth }
        if 0 <= depth - black < rim_rows { rims[i][depth - black] = levels[i] }
      }
    } else if waiting <= blanks {
      break
    }
  }

  is_edge = List.filled_by(width, i => blacks[i] > 0 and not falls_away(rims[i]))
  depths = List<Size>.filled_by(width, i => {
    is_padded = 0 < blacks[i] < rows
      and is_edge[max(i - witnesses, 0)..min(i + witnesses + 1, width)].has(true)
    if is_padded { blacks[i] } else { 0 }
  })

  // The record's outermost pixel may be partly black, so it's the next one that's carried on.
  Padding { deepest: depths.max() else 0, depths, levels: rims.map(rim => rim[1]), blanks: waiting }
}

// Takes in another row, and counts the columns that have only been black.
simd fn count_black(levels: [u8], edit brightest: [u8]) -> Size {
  require levels.size == brightest.size

  for i in 0..levels.size { brightest[i] = max(brightest[i], levels[i]) }
  brightest.count(level => level == 0)
}

// A layer on a black background falls back to an eighth of its brightest for two rows, on average.
fn falls_away(rim: Rim) -> Bool {
  var brightest = 0
  for i in 1..rim_rows - 1 {
    brightest = max(brightest, rim[i - 1])
    if 4 * (Int(rim[i]) + rim[i + 1]) <= brightest { return true }
  }

  false
}

// Carries the record on through part of a row, which starts at the pixel `at`.
fn Frame.fill(self, at: Size, edit levels: [u8]) {
  (row, first) = (at / @columns, at % @columns - @first)
  @top.fill(row, first, edit levels)
  @bottom.fill(@rows - 1 - row, first, edit levels)
}

simd fn Padding.fill(self, depth: Size, first: Size, edit levels: [u8]) {
  if @deepest == 0 or depth > @deepest { return }

  depths = @depths[first..][..levels.size]
  fills = @levels[first..][..levels.size]
  least = max(depth, 1)
  for i in 0..levels.size {
    (fill, level) = (fills[i], levels[i])
    levels[i] = if depths[i] >= least { fill } else { level }
  }
}

// `found` has the bands of the columns from `first`.
fn Frame.drop_bands(self, first: Size, edit found: [List<Band>]) {
  for i, edit column_bands in found {
    top = @top.barred_rows(first - @first + i)
    end = @rows - @bottom.barred_rows(first - @first + i)
    if top > 0 or end < @rows { column_bands.retain(band => top <= band.row() < end) }
  }
}

// How many rows at this end of a column can't have a band.
fn Padding.barred_rows(self, index: Size) -> Size {
  if @deepest == 0 or @depths[index] == 0 { 0 } else { @depths[index] + margin }
}
