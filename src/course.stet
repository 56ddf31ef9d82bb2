// Guesses where a faded layer goes. It goes straight to where it's seen again, or else keeps the
// course that it had, unless real layers nearby show otherwise. A tilt here is per step away from
// the drill site.
//
// A line into a fade starts in the first faded column. A trail is the layer's rows up to its last
// echo, and `expected` is where just the last few echoes lead.
import ./bands { Band }
import ./lines { Line, bend, fine, fit, is_straight, slight_bend, steady_columns }
import ./neighbors { is_another_layer }
import ./spans { longest_span, opening_columns, span, stride }
import ./strands { Lookout, Strand, bands_near, largest_hop }

const widening = 16  // In a gap, the search takes in one more row after each this many columns.
pub const nearby_rows = 64  // A faded layer is steered by the strands within this many rows.

// A layer's rows up to its last echo, and what has been learned from them during its gap. `across`
// is the line to the gap's far side, if it has one and hasn't been steered off it.
pub type Trail {
  pub readonly rows: List<Size>,
  pub across: Line? = none,
  is_straight: Bool,
  had_bending_neighbor: Bool? = none,
}

pub fn Trail.new(take rows: List<Size>) -> Trail {
  Trail { is_straight: is_straight(rows.last_items(2 * span)), rows }
}

pub data Opening { tilt: Int, brightness: Int }

// How many rows a band may be from where its layer is expected, after a gap of this many columns.
// The course drifts as a gap goes on. The search at most doubles, or it could reach any layer.
pub fn search_rows(search: u8, gap: Size) -> Int { search + min(gap / widening, search) }

// Looks ever further to both sides of the drill site, for a strand that points at the layer's mark
// and at no other.
pub fn opening(site: Lookout, marks: [Size], layer: Size, max_gap: Size, search: u8) -> Opening? {
  mark = marks[layer] * fine
  for distance in 0..=min(max_gap, longest_span) + stride by stride {
    rows = search_rows(search, distance)
    var nearest: Opening? = none, nearest_miss = rows * fine + 1
    for steps in [-distance, distance] {
      for strand in site.moved(steps).strands_near(mark, rows + largest_hop * distance, span) {
        tilt = fit(strand.rows).tilt
        target = strand.rows[strand.here] * fine - tilt * steps
        miss = (target - mark).abs()
        if miss < nearest_miss and marks.count(row => (target - row * fine).abs() <= miss) == 1 {
          (nearest, nearest_miss) = (Opening { tilt, brightness: strand.brightness }, miss)
        }
      }
    }

    if nearest is not none { return nearest }
  }

  none
}

// The average tilt of the nearest strands, for a layer that has no opening. If its mark is in a
// dropout, then the bands in that column are only ghosts.
pub fn surrounding_tilt(site: Lookout, position: Int, max_gap: Size) -> Int? {
  for distance in 0..=min(max_gap, longest_span) + stride by stride {
    near = [-distance, distance].flat_map(steps => {
      site.moved(steps).strands_near(position, nearby_rows, span)
    })

    weight = near.sum(strand => strand.brightness)
    if weight > 0 {
      return near.sum(strand => strand.brightness * fit(strand.rows).tilt) / weight
    }
  }

  none
}

// The straight line on which a layer enters a fade and comes out again, if there is one. The edges
// of a fade are blurred, so a trail alone may seem to turn there, and more so at a long reach.
pub fn straight_across(
  lookout: Lookout,
  aim: Line,
  trail: [Size],
  last_row: Size,
  usual_brightness: Int,
  max_gap: Size,
  search: u8,
) -> Line? {
  before = trail.last_items(max(max_gap, span))

  // It looks a little past the allowed gap, where a layer that only just returns is clearer.
  for planned in stride..=min(max_gap + steady_columns, longest_span) + stride by stride {
    gap = min(planned, lookout.columns_ahead())
    far = lookout.moved(gap)

    // A short trail gives a rough aim, which may be a row off over each length of it.
    rows = search_rows(search, gap) + gap / max(before.size, steady_columns)
    band = bands_near(far.found[far.column], aim.at(gap), rows)
        .filter(near => 2 * fine * near.brightness() >= usual_brightness)
        .filter(near => not is_another_layer(far, near, last_row, gap))
        .min_by(near => (near.row() * fine - aim.at(gap)).abs())
      else continue

    after = far.chain(band, span).map(link => link.row())
    does_last = after.size >= min(steady_columns, far.columns_ahead() + 1)
    if does_last and before.size + after.size >= strands.shortest {
      return lines.line_across(before, gap, after)
    }
  }

  none
}

// The line along which to look for a fade's far side, and for rivals. Those are only of use if the
// layer is straight, so this is fitted to a long trail, and ignores any bend at its end.
pub fn line_to_search(expected: Line, trail: [Size], first: Opening?, max_gap: Size) -> Line {
  rows = trail.last_items(max(max_gap, span))
  line = if trail.size >= stride { fit(rows).from(rows.size) } else { expected }
  with_opening_tilt(line, trail, first)
}

// The line that a faded layer keeps if that search finds none across. The layer may well be
// curving, so this goes by where its trail ends, and by its tilt there.
pub fn line_to_keep(expected: Line, trail: [Size], first: Opening?, max_gap: Size) -> Line {
  if trail.size < steady_columns { return with_opening_tilt(expected, trail, first) }
  start = fit(trail.last_items(steady_columns)).at(steady_columns)
  with_opening_tilt(Line { start, tilt: final_tilt(trail, max_gap) }, trail, first)
}

// A trail that's this short tells a tilt less well than the layer's opening does.
fn with_opening_tilt(line: Line, trail: [Size], first: Opening?) -> Line {
  if trail.size < opening_columns and first is some(seen) {
    Line { ..line, tilt: seen.tilt }
  } else {
    line
  }
}

fn final_tilt(trail: [Size], max_gap: Size) -> Int {
  // A long gap needs a finer aim, which only a long trail can give.
  for columns in [max(max_gap, span), span] {
    rows = trail.last_items(columns)
    if is_straight(rows) { return fit(rows).tilt }
  }

  // On a curve, a line has the tilt of its middle. Two lines tell how that changes up to the end.
  2 * fit(trail.last_items(span / 2)).tilt - fit(trail.last_items(span)).tilt
}

// The tilt that real layers show for the next stride, if there's reason to leave the course.
// The layer is at `position` in the lookout's column, which is `gap` columns past its trail.
pub fn guided_tilt(
  lookout: Lookout,
  position: Int,
  edit trail: Trail,
  gap: Size,
  usual_brightness: Int,
) -> Int? {
  if trail.had_bending_neighbor == true { return none }

  // Looking a stride ahead leaves out the neighbors that are fading along with this layer.
  // The longer the gap, the gentler the curve that matters, and the more it takes to see one.
  guides = lookout.moved(stride)
    .strands_near(position, nearby_rows, min(span + gap, longest_span))
    .into_filtered(strand => 4 * fine * strand.brightness > usual_brightness)
  if guides.is_empty() { return none }

  // A layer that's seen to come out straight isn't led off by the blur of a fade, even its own.
  if trail.across is not none and not guides.any(guide => guide.really_bends()) { return none }

  // A neighbor that merely has another tilt, or that always went its own way, shows nothing.
  if trail.is_straight {
    if guides.all(guide => is_straight(guide.rows)) { return none }
    trail.had_bending_neighbor =
      trail.had_bending_neighbor else neighbor_was_bending(lookout.moved(-gap), trail.rows)
    if trail.had_bending_neighbor == true { return none }
  }

  guides.sum(guide => guide.brightness * stride_tilt(guide)) / guides.sum(guide => guide.brightness)
}

// A guide's tilt in the stride that ends at its lookout, steadied by half a stride on either side.
fn stride_tilt(guide: Strand) -> Int { fit(guide.stretch(stride + stride / 2, stride / 2)).tilt }

// Whether a layer plainly bent beside the last of the trail, which ends in the lookout's column.
fn neighbor_was_bending(lookout: Lookout, trail: [Size]) -> Bool {
  half = min(trail.size / 2, span)
  neighbors =
    lookout.moved(-half).strands_near(trail[trail.size - 1 - half] * fine, nearby_rows, span)
  neighbors.any(neighbor => bend(neighbor.stretch(half, half)) > 2 * slight_bend)
}

// Where a layer is as it comes out of a fade. Its first echo is blurred, so that's held to within
// half a row of the line through the next ones.
pub fn returning_position(lookout: Lookout, echo: Band) -> Int {
  rows = lookout.chain(echo, steady_columns).map(link => link.row())
  if rows.size < steady_columns { return echo.row() * fine }
  start = fit(rows).start
  (echo.row() * fine).clamp(start - fine / 2, start + fine / 2)
}
