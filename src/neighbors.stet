// Tells whose band a band is: a layer's own, or a neighbor's, whether or not that's marked.
//
// A band is a neighbor's if it leads back to one that was already running beside the layer. At the
// edge of a fade nothing can be followed back, so there it's also a neighbor's if it's
// - a ghost, whose line of smoothing grazes a brighter band,
// - the return of a rival, which is a straight layer that ran beside this one up to its gap, or
// - in the glare of a brighter rival.
import ./bands { Band }
import ./lines { Line, fine, fit }
import ./spans { longest_span, opening_columns, span, stride }
import ./strands { Lookout, bands_near, fine_tilt, largest_hop }

const rival_rows = 20  // A neighbor that's this near could be taken for a faded layer.

// A straight layer's line can be this far off it, past a gap.
const rival_drift = fine * 3

// Its line starts in the first column of the faded layer's gap.
pub type Rival { line: Line, is_brighter: Bool }

// What's known of a layer as it looks for its echo in a column.
pub data Seeker {
  position: Int,       // where it's expected
  tilt: Int,           // toward the end of the route, whichever way it's being followed
  last_row: Size,      // that of its last sure depth
  gap: Size,           // how many columns it has been faded for
  echoes: Size,        // how many it has had since its mark or tie
  brightness: Int,     // its usual one, in 256ths
  rivals: [Rival],     // those of its latest gap
  reach: bands.Reach,  // how far the bands were smoothed on each side
}

// Whether a band in the lookout's column is a neighbor's, and so can't be this layer's echo.
pub fn Seeker.must_pass_over(self, band: Band, lookout: Lookout) -> Bool {
  claim if @goes_on_to(band) { not result }

  is_another_layer(lookout, band, @last_row, @gap)
    or not @goes_on_to(band) and @leads_to_neighbor(band, lookout)
}

// Whether the band is the next of a run of echoes, which is too long to be made of ghosts.
pub fn Seeker.goes_on_to(self, band: Band) -> Bool {
  @echoes >= opening_columns and @gap == 0 and (band.row() - @last_row).abs() <= 1
}

// Whether a band in the lookout's column carries on a real layer other than the one whose last sure
// depth was in `row`, before a gap of this many columns. It does if it was already running beside
// that depth, or has run for too much of the gap to be followed back to it.
pub fn is_another_layer(lookout: Lookout, band: Band, row: Size, gap: Size) -> Bool {
  claim if gap == 0 and (band.row() - row).abs() <= 1 { not result }

  if (band.row() - row).abs() + largest_hop * (gap + 1) <= bands.peak_rows { return false }

  columns = (gap + 2).clamp(strands.shortest, longest_span)
  links = lookout.turned().chain(band, columns)

  // By the start of the route, the rest of a real layer's length is ahead.
  does_last = links.size == columns
    or links.size > lookout.turned().columns_ahead()
      and links.size + lookout.chain(band, strands.shortest).size > strands.shortest
  if not does_last { return false }
  beside = links.get(gap + 1) else return true
  (beside.row() - row).abs() > bands.peak_rows
}

// The band may be a rival that has come back, or only show because of what's on its line of
// smoothing.
fn Seeker.leads_to_neighbor(self, band: Band, lookout: Lookout) -> Bool {
  rivals = if @gap > 0 { @rivals } else { [] }
  if rivals.any(rival => rival.comes_back_as(band, lookout, @gap)) { return true }

  line = Line { start: band.row() * fine, tilt: lookout.sign * fine_tilt(band) }
  own = Line { start: @position, tilt: lookout.sign * @tilt }
  for step in -@reach..=@reach {
    // Where the two lines are this close, any band on one is on the other.
    apart = (line.at(step) - own.at(step)).abs()
    if rivals.is_empty() and apart <= (bands.peak_rows - largest_hop) * fine { continue }

    column_bands = lookout.found.get(lookout.moved(step).column) else continue
    for source in bands_near(column_bands, line.at(step), largest_hop) {
      is_grazed = is_ghost_of(band, source) and not is_on(own, step, source.row())
      if is_grazed or rivals.any(rival => rival.shines_as(source, @gap + step, @brightness)) {
        return true
      }
    }
  }

  false
}

// Whether a band could come of grazing `source`, which is on its line. It takes two eighths to be
// sure that their tilts differ.
fn is_ghost_of(band: Band, source: Band) -> Bool {
  outshines(source.brightness(), fine * band.brightness())
    and (source.tilt() - band.tilt()).abs() >= 2
}

// The rivals of a layer whose gap starts in the lookout's column. Their glare can bend its course
// toward them, and they may fade as it does, so it's their own lines that tell them from it when
// they come back.
pub fn find_rivals(
  lookout: Lookout,
  aim: Line,
  trail: [Size],
  last_row: Size,
  usual_brightness: Int,
  max_gap: Size,
) -> List<Rival> {
  var found = List<Rival>()
  for back in 1..=min(max_gap, longest_span) + stride + 1 by strands.shortest {
    (earlier, own_row) = (lookout.moved(-back), trail.get(trail.size - back))
    column_bands = earlier.found.get(earlier.column) else break
    for band in bands_near(column_bands, aim.at(-back), rival_rows) {
      if own_row is some(row) and (band.row() - row).abs() <= bands.peak_rows { continue }
      [strand] = earlier.strands_near(band.row() * fine, 0, span) else continue
      line = fit(strand.rows).from(strand.here + back)
      if is_on(line, -1, last_row) or strand.really_bends() { continue }
      found.push(Rival { line, is_brighter: outshines(strand.brightness, usual_brightness) })
    }
  }

  found
}

// Whether a band, after a gap of this many columns, starts a real layer that keeps to this line.
fn Rival.comes_back_as(self, band: Band, lookout: Lookout, gap: Size) -> Bool {
  if not is_on(@line, gap, band.row()) { return false }
  links = lookout.chain(band, span)
  last = links.size - 1
  links.size >= strands.shortest
    and (links[last].row() * fine - @line.at(gap + last)).abs() <= rival_drift
}

// A brighter rival is told by one band on its line, even where it's too blurred to be followed.
fn Rival.shines_as(self, band: Band, step: Int, usual_brightness: Int) -> Bool {
  @is_brighter and outshines(band.brightness(), usual_brightness) and is_on(@line, step, band.row())
}

// Whether a brightness is a quarter over another, which noise seldom makes it. The other is in
// 256ths, as a layer's usual brightness is.
fn outshines(brightness: Int, fine_other: Int) -> Bool { 4 * fine * brightness >= 5 * fine_other }

// Whether a row is too near to the line, at this step of it, to be another layer's.
fn is_on(line: Line, step: Int, row: Size) -> Bool {
  (row * fine - line.at(step)).abs() <= bands.peak_rows * fine
}
