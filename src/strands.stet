// Tells real layers, marked or not, from bands that only look like them.
//
// Noise makes bands that last for a few columns. And just inside a fade, a line that grazes the end
// of the layer makes a ghost: a dim band at the wrong depth, with the wrong tilt.
import ./bands { Band }
import ./lines { bend, fine, slight_bend }

pub const shortest = 24    // A strand lasts for at least this many columns,
pub const largest_hop = 2  // and moves by at most this many rows from one to the next.

// The blur of its own fade can bend a strand by this much.
const blurred_bend = fine * 7 / 4

// A column of the route, facing forward if `sign` is 1 and backward if it's -1.
pub data Lookout { found: [List<Band>], column: Int, sign: Int }

// An unbroken stretch of a real layer, in the order that its lookout faces.
// `rows[here]` is in the lookout's column. It fades if it's anywhere under half its brightest.
pub data Strand { rows: List<Size>, here: Size, brightness: Int, does_fade: Bool }
  where here < rows.size

// As much as the strand has of the columns from `behind` before its lookout to `ahead` after it.
pub fn Strand.stretch(self, behind: Size, ahead: Size) -> [Size] {
  @rows[max(@here - behind, 0)..min(@here + ahead + 1, @rows.size)]
}

pub fn Strand.really_bends(self) -> Bool {
  bend(@rows) > if @does_fade { blurred_bend } else { slight_bend }
}

pub fn Lookout.moved(self, steps: Int) -> Lookout {
  Lookout { ..self, column: @column + @sign * steps }
}

pub fn Lookout.turned(self) -> Lookout { Lookout { ..self, sign: -@sign } }

// How many columns have been found beyond this one.
pub fn Lookout.columns_ahead(self) -> Int {
  if @sign > 0 { @found.size - 1 - @column } else { @column }
}

// Each strand is followed for up to `span` columns each way, counting this one.
pub fn Lookout.strands_near(self, position: Int, rows: Int, span: Size) -> List<Strand> {
  column_bands = @found.get(@column) else return []
  (first, end) = indexes_near(column_bands, position, rows)
  var strands = List<Strand>()
  var behind = List.filled(span, Band(0, 0, 0)), ahead = List.filled(span, Band(0, 0, 0))
  for index in first..end {
    behind_size = @turned().fill_chain(column_bands[index], index, edit behind)
    ahead_size = @fill_chain(column_bands[index], index, edit ahead)
    if strand_of(behind[..behind_size], ahead[..ahead_size]) is some(strand) {
      strands.push(strand)
    }
  }

  strands
}

// Both chains start from the same band.
simd fn strand_of(chain_behind: [Band], chain_ahead: [Band]) -> Strand? {
  // Ghosts are up to about a third as bright as their layer.
  full = full_brightness(chain_behind, chain_ahead)
  dimmest = (2 * full).ceil_div(5)
  behind = until_dimmer(chain_behind, dimmest)
  ahead = until_dimmer(chain_ahead, dimmest)
  size = behind.size + ahead.size - 1
  if size < shortest { return none }

  here = behind.size - 1
  var rows = List<Size>.filled(size, 0)
  for i, link in behind { rows[here - i] = link.row() }
  for i, link in ahead { rows[here + i] = link.row() }
  sum = behind[1..].sum(link => Int(link.brightness())) + ahead.sum(link => Int(link.brightness()))
  does_fade = 2 * min(faintest(behind), faintest(ahead)) < max(brightest(behind), brightest(ahead))
  Strand { rows, here, brightness: min(sum / size, full), does_fade }
}

inline fn until_dimmer(links: [Band], dimmest: Int) -> [Band] {
  links[..links.find_where(link => link.brightness() < dimmest) else links.size]
}

// How bright a layer is around the band that both chains start from. If it stays dim for long on
// either side then it really is dim, and that isn't the blur of a fade.
fn full_brightness(behind: [Band], ahead: [Band]) -> Int {
  (back, on) = (brightest(behind.first_items(shortest)), brightest(ahead.first_items(shortest)))
  match (behind.size >= shortest, ahead.size >= shortest) {
    (true, true) => min(back, on)
    (true, false) => back
    (false, true) => on
    (false, false) => max(back, on)
  }
}

fn brightest(links: [Band]) -> Int {
  var most = 0
  for link in links { most = max(most, link.brightness()) }
  most
}

fn faintest(links: [Band]) -> Int {
  var least = Int.max_value()
  for link in links { least = min(least, link.brightness()) }
  least
}

// A band in this column, and those that carry it on for up to `columns` in all. Each is the nearest
// to the one before, and the chain stops where that is under half as bright as the first.
pub fn Lookout.chain(self, first: Band, columns: Size) -> List<Band> {
  var links = List.filled(columns, first)
  links.truncate(@fill_chain(first, 0, edit links))
  links
}

// Returns how many of `links` the chain fills. `guess` is about where `first` is in its column.
fn Lookout.fill_chain(self, first: Band, guess: Size, edit links: [Band]) -> Size {
  links[0] = first
  dimmest = first.brightness().ceil_div(2)
  var row = first.row(), index = guess, column = @column
  for step in 1..links.size {
    column += @sign
    column_bands = @found.get(column) else return step
    index = nearest_band(column_bands, row, index) else return step
    next = column_bands[index]
    if not -largest_hop <= next.row() - row <= largest_hop or next.brightness() < dimmest {
      return step
    }

    (links[step], row) = (next, next.row())
  }

  links.size
}

// The index of the band that's nearest to a row, or the upper of two. A layer has much the same
// index in every column, so it's quicker to walk from a guess than to search.
fn nearest_band(column_bands: [Band], row: Size, guess: Size) -> Size? {
  if column_bands.is_empty() { return none }
  last = column_bands.size - 1
  var i = min(guess, last)
  while i > 0 and column_bands[i - 1].row() + column_bands[i].row() >= 2 * row { i -= 1 }
  while i < last and column_bands[i].row() + column_bands[i + 1].row() < 2 * row { i += 1 }
  i
}

pub fn fine_tilt(band: Band) -> Int { band.tilt() * (fine / bands.tilt_unit) }

pub fn bands_near(column_bands: [Band], position: Int, rows: Int) -> [Band] {
  (first, end) = indexes_near(column_bands, position, rows)
  column_bands[first..end]
}

fn indexes_near(column_bands: [Band], position: Int, rows: Int) -> (Size, Size) {
  leeway = rows * fine
  first = column_bands.partition_point(band => band.row() * fine < position - leeway)
  rest = column_bands[first..]
  (first, first + (rest.find_where(band => band.row() * fine > position + leeway) else rest.size))
}
