// Tells real layers, marked or not, from bands that only look like them.
//
// Noise makes bands that last for a few columns. And just inside a fade, a line that grazes the end
// of the layer makes a ghost: a dim band at the wrong depth, with the wrong tilt.
import ./bands { Band }
import ./lines { fine }

const shortest = 24        // A strand lasts for at least this many columns,
pub const largest_hop = 2  // and moves by at most this many rows from one to the next.

// A column of the route, facing forward if `sign` is 1 and backward if it's -1.
pub data Lookout { found: [List<Band>], column: Int, sign: Int }

// An unbroken stretch of a real layer, in the order that its lookout faces.
// `rows[here]` is in the lookout's column.
pub data Strand { rows: List<Size>, here: Size, brightness: Int } where here < rows.size

// As much as the strand has of the columns from `behind` before its lookout to `ahead` after it.
pub fn Strand.stretch(self, behind: Size, ahead: Size) -> [Size] {
  @rows[max(@here - behind, 0)..min(@here + ahead + 1, @rows.size)]
}

pub fn Lookout.moved(self, steps: Int) -> Lookout {
  Lookout { ..self, column: @column + @sign * steps }
}

// Each strand is followed for up to `span` columns each way, counting this one.
pub fn Lookout.strands_near(self, position: Int, rows: Int, span: Size) -> List<Strand> {
  column_bands = @found.get(@column) else return []
  bands_near(column_bands, position, rows).filter_map(band => @strand_through(band, span))
}

fn Lookout.strand_through(self, band: Band, span: Size) -> Strand? {
  var behind = Lookout { ..self, sign: -@sign }.chain(band, span), ahead = @chain(band, span)

  // Ghosts are up to about a third as bright as their layer.
  full = full_brightness(behind, ahead)
  dimmest = (2 * full).ceil_div(5)
  if band.brightness() < dimmest { return none }
  if behind.find_where(link => link.brightness() < dimmest) is some(end) { behind.truncate(end) }
  if ahead.find_where(link => link.brightness() < dimmest) is some(end) { ahead.truncate(end) }

  links = behind[1..].reversed() + ahead
  if links.size < shortest { return none }
  average = links.sum(link => link.brightness()) / links.size
  Strand {
    rows: links.map(link => link.row()),
    here: behind.size - 1,
    brightness: min(average, full),
  }
}

// How bright a layer is around the band that both chains start from. If it stays dim for long on
// either side then it really is dim, and that isn't the blur of a fade.
fn full_brightness(behind: [Band], ahead: [Band]) -> Int {
  sides = [behind.first_items(shortest), ahead.first_items(shortest)]
  lasting = sides.filter(side => side.size == shortest)
  lasting.map(side => brightest(side)).min() else max(brightest(sides[0]), brightest(sides[1]))
}

fn brightest(links: [Band]) -> Int {
  links.max_by(link => link.brightness())?.brightness() else panic("a chain has its first band")
}

// A band in this column, and those that carry it on for up to `columns` in all. Each is the nearest
// to the one before, and the chain stops where that is under half as bright as the first.
pub fn Lookout.chain(self, first: Band, columns: Size) -> List<Band> {
  var links: List<Band> = [first], index: Size = 0
  for step in 1..columns {
    column_bands = @found.get(@column + @sign * step) else break
    row = links[step - 1].row()
    index = nearest_band(column_bands, row, index) else break
    next = column_bands[index]
    if (next.row() - row).abs() > largest_hop or 2 * next.brightness() < first.brightness() {
      break
    }

    links.push(next)
  }

  links
}

// The index of the band that's nearest to a row, or the upper of two. A layer has much the same
// index in every column, so it's quicker to walk from a guess than to search.
fn nearest_band(column_bands: [Band], row: Size, guess: Size) -> Size? {
  if column_bands.is_empty() { return none }
  last = column_bands.size - 1
  var i = min(guess, last)
  while i > 0 and column_bands[i - 1].row() + column_bands[i].row() >= 2 * row { i -= 1 }
  while i < last and column_bands[i].row() + column_bands[i + 1].row() < 2 * row { i += 1 }
  i
}

pub fn bands_near(column_bands: [Band], position: Int, rows: Int) -> [Band] {
  reach = rows * fine
  rest = column_bands[column_bands.partition_point(band => band.row() * fine < position - reach)..]
  rest[..rest.find_where(band => band.row() * fine > position + reach) else rest.size]
}
