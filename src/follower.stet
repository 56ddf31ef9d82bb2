// One layer as it's followed, outward or back: how it sets out, chooses its echo, lands on that, or
// coasts through a fade.
part of follow

const tilt_memory = 4         // A layer's tilt is averaged over about this many columns,
const brightness_memory = 64  // and its usual brightness over this many.

const nowhere = 1 << 60  // The position of a neighbor that isn't there.

// A layer that hasn't been lost yet.
data Follower {
  layer: Size,
  first_step: Size,  // that of the mark or tie that it set out from
  position: Int,     // where it's expected in the next column
  last_row: Size,    // that of its last echo, or of its mark
  tilt: Int,
  opening: Opening?,
  reach: bands.Reach,  // that of the smoothing
  usual_brightness: Int = 0,
  echoes: Size = 0,
  course: List<Int> = [],    // its position in each column since its last echo
  trail: Trail = Trail([]),  // what led up to that gap
  rivals: List<Rival> = [],  // and what ran beside it
  loss: Loss? = none,
}

// A layer that sets out from `marks[own]`. Those are the sure rows in the site's column.
fn Follower.new(
  layer: Size,
  step: Size,
  site: Lookout,
  marks: [Size],
  own: Size,
  limits: Limits,
) -> Follower {
  claim result.layer == layer and result.course.is_empty() and result.loss is none

  position = marks[own] * fine
  opening = course.opening(site, marks, own, limits.max_gap, limits.search)
  shown = opening?.tilt else course.surrounding_tilt(site, position, limits.max_gap)
  tilt = shown.map(seen => site.sign * seen) else nearby_tilt(site.found[site.column], position)
  var follower = Follower {
    layer,
    first_step: step,
    position,
    last_row: marks[own],
    tilt: tilt else 0,
    opening,
    reach: limits.smoothing.reach,
  }

  // A mark may be off by the whole search, so its echo is chosen from this column alone.
  at_marks = Lookout { ..site, found: site.found[site.column..site.column + 1], column: 0 }
  upper = marks.get(own - 1).map(row => row * fine) else -nowhere
  lower = marks.get(own + 1).map(row => row * fine) else nowhere
  var cursor: Size = 0
  if follower.choose(upper, lower, at_marks, edit cursor, limits.search) is some(band) {
    follower.last_row = band.row()
    follower.learn_brightness(band)
  }

  follower.position += site.sign * follower.tilt
  follower
}

// A layer sets out from a tie as from a mark. `rows` has each layer's depth in the tie's column.
fn from_tie(layer: Size, step: Size, site: Lookout, rows: [Size?], limits: Limits) -> Follower {
  claim result.layer == layer and result.course.is_empty() and result.loss is none

  own = rows[..layer].count(row => row is not none)
  Follower(layer, step, site, rows.filter_map(row => row), own, limits)
}

// Returns the nearest band that can be this layer's echo, or the upper of two that are as near.
// Smoothing blurs the edge of a fade, and half the usual brightness is where that edge really is.
// `upper` and `lower` are where its neighbors are expected, and the search starts from `cursor`.
fn Follower.choose(
  self,
  upper: Int,
  lower: Int,
  lookout: Lookout,
  edit cursor: Size,
  search: u8,
) -> Band? {
  require cursor <= lookout.found[lookout.column].size
  claim if result is some(chosen) { bands_at(lookout).any(band => band.row() == chosen.row()) }
  claim if are_sorted(bands_at(lookout)) {
    match result {
      some(chosen) => @is_nearest_echo(chosen, lookout, upper, lower, search)
      none => not bands_at(lookout).any(band => @is_echo(band, lookout, upper, lower, search))
    }
  }

  column_bands = lookout.found[lookout.column][..]

  // A band that's halfway to a neighbor or further isn't this layer's to take.
  leeway = fine * course.search_rows(search, @course.size)
  highest = max(@position - leeway, (upper + @position).floor_div(2) + 1)
  lowest = min(@position + leeway, (@position + lower - 1).floor_div(2))
  while cursor > 0 and column_bands[cursor - 1].row() * fine >= highest { cursor -= 1 }

  var nearest: Band? = none, nearest_distance = Int.max_value()
  while cursor < column_bands.size {
    invariant if nearest is some(chosen) {
      column_bands.has(chosen)
        and @is_echo(chosen, lookout, upper, lower, search)
        and nearest_distance == @distance_to(chosen)
    } else {
      nearest_distance == Int.max_value()
    }

    invariant if are_sorted(column_bands) {
      every seen in 0..cursor {
        if @is_echo(column_bands[seen], lookout, upper, lower, search) {
          nearest is not none and nearest_distance <= @distance_to(column_bands[seen])
        }
      }
    }

    band = column_bands[cursor]
    position = band.row() * fine
    if position > lowest { break }

    cursor += 1
    if position < highest or 2 * fine * band.brightness() < @brightness() { continue }
    if @seeker().must_pass_over(band, lookout) { continue }
    distance = (position - @position).abs()
    if distance < nearest_distance { (nearest, nearest_distance) = (band, distance) }
  }

  nearest
}

inline fn Follower.seeker(self) -> Seeker {
  Seeker {
    position: @position,
    tilt: @tilt,
    last_row: @last_row,
    gap: @course.size,
    echoes: @echoes,
    brightness: @brightness(),
    rivals: @rivals,
    reach: @reach,
  }
}

// Each follower's echo, by layer. `fixed` has the rows of the layers that already have a depth in
// the lookout's column, which count as neighbors too.
fn choose_echoes(
  followers: [Follower?],
  fixed: [Size?],
  lookout: Lookout,
  search: u8,
) -> List<Band?> {
  claim result.size == followers.size
  claim every echo in result {
    if echo is some(chosen) { bands_at(lookout).any(band => band.row() == chosen.row()) }
  }

  positions = List<Int?>.filled_by(followers.size, layer => {
    followers[layer]?.position else fixed[layer].map(row => row * fine)
  })

  var echoes = List<Band?>.filled(followers.size, none), upper = -nowhere, cursor: Size = 0
  for layer, position in positions {
    if followers[layer] is some(follower) {
      lower = positions[layer + 1..].first_where(next => next is not none) else none
      echoes[layer] = follower.choose(upper, lower else nowhere, lookout, edit cursor, search)
    }

    upper = position else upper
  }

  echoes
}

// Takes the band as the layer's echo on the way out, and bridges any gap behind it.
fn Follower.land(
  edit self,
  band: Band,
  lookout: Lookout,
  edit tracks: Tracks,
  rows: Size,
) -> Loss? {
  require @layer < tracks.layers.size
  proved require has_band(tracks.found, tracks.layers[@layer].size + @course.size, band.row())
  claim @layer == old @layer and @loss == old @loss and tracks.is_like(old tracks)
  claim result is none | some(:too_close | :left_profile)
  claim every other in 0..tracks.layers.size {
    if other != @layer or result is not none {
      identical(tracks.layers[other], (old tracks).layers[other])
    }
  }

  claim if result is none {
    @course.is_empty()
      and is_continued(
        (old tracks).layers[@layer].picks,
        tracks.layers[@layer].picks,
        (old @course).size,
        band.row(),
      )
  }

  claim grows(old tracks.layers, tracks.layers)
  claim (old self).lands_on(band, result, lookout, rows, old tracks.layers, tracks.layers)

  layer = @layer
  @land_by(band, lookout, rows, bridge => tracks.extend(layer, bridge, band.row()))
}

// Takes the band as the layer's echo, going either way. `extend` is given the rows across any gap
// behind it, and adds those and the echo to the layer, or returns false if they have no room.
inline fn Follower.land_by(
  edit self,
  band: Band,
  lookout: Lookout,
  rows: Size,
  extend: fn([Size]) -> Bool,
) -> Loss? {
  bridge = @bridge_to(band, lookout, rows) else return :left_profile
  if not extend(bridge) { return :too_close }

  @course.clear()
  @take_echo(band)
  none
}

// The rows across the gap, or none if one is outside the profile. The bridge keeps the shape of the
// course, and shares out the miss so that it meets the layer.
inline fn Follower.bridge_to(self, band: Band, lookout: Lookout, rows: Size) -> List<Size>? {
  claim if @course.is_empty() { result == some([]) }
  claim if result is some(bridge) { bridge.size == @course.size }
  claim if not @course.is_empty() {
    miss = @miss(band, lookout)
    (result is not none) == every i in 0..@course.size { 0 <= @bent_row(i, miss) < rows }
  }

  @bent_course(if @course.is_empty() { 0 } else { @miss(band, lookout) }, rows)
}

inline fn Follower.bent_course(self, miss: Int, rows: Size) -> List<Size>? {
  claim if result is some(bridge) { bridge.size == @course.size }
  claim (result is not none) == every i in 0..@course.size { 0 <= @bent_row(i, miss) < rows }

  var bridge = List<Size>()
  for i, position in @course {
    row = nearest_row(position + miss * (i + 1) / (@course.size + 1))
    if not 0 <= row < rows { return none }
    bridge.push(row)
  }

  bridge
}

// How far a bridge has to bend. A line through both sides is surer than the first, blurred echoes.
fn Follower.miss(self, band: Band, lookout: Lookout) -> Int {
  if @trail.across is none { course.returning_position(lookout, band) - @position } else { 0 }
}

inline fn Follower.take_echo(edit self, band: Band) {
  (@last_row, @position) = (band.row(), band.row() * fine)
  @tilt += (fine_tilt(band) - @tilt) / tilt_memory
  @learn_brightness(band)
}

// Carries on through a column that has no echo of the layer.
fn Follower.coast(
  edit self,
  lookout: Lookout,
  tracks: Tracks,
  step: Size,
  rows: Size,
  limits: Limits,
) -> Loss? {
  claim @layer == old @layer and @loss == old @loss
  claim result is not none or @course.size == (old @course).size + 1
  claim result == (old self).reason_to_end(tracks.layers, step, rows, limits)

  row = nearest_row(@position)
  if not 0 <= row < rows { return :left_profile }

  // Any closer to another layer, and it could take that layer's band.
  is_clear = tracks.has_room(@layer, step, row - limits.search)
    and tracks.has_room(@layer, step, row + limits.search)
  if not is_clear { return :too_close }
  if @course.size == limits.max_gap { return :faded }

  if @course.size % spans.stride == 0 { @set_course(lookout, tracks, limits.search) }
  @course.push(@position)
  none
}

fn Follower.set_course(edit self, lookout: Lookout, tracks: Tracks, search: u8) {
  (brightness, max_gap) = (@brightness(), tracks.max_gap)
  expected = Line { start: @position, tilt: lookout.sign * @tilt }
  if @course.is_empty() {
    picks = tracks.layers[@layer]
    @trail = Trail(picks.last_rows(min(picks.size - @first_step, spans.longest_span)))
    aim = course.line_to_search(expected, @trail.rows, @opening, max_gap)
    @rivals = neighbors.find_rivals(lookout, aim, @trail.rows, @last_row, brightness, max_gap)
    @trail.across =
      course.straight_across(lookout, aim, @trail.rows, @last_row, brightness, max_gap, search)
  }

  guided = course.guided_tilt(lookout, @position, edit @trail, @course.size + 1, brightness)
  if guided is some(tilt) {
    @tilt = lookout.sign * tilt
    @trail.across = none
  } else if @course.is_empty() {
    line = @trail.across else course.line_to_keep(expected, @trail.rows, @opening, max_gap)
    @position = line.start
    @tilt = lookout.sign * line.tilt
  }
}

// How bright the layer is when it shows. Its first echoes may all be in the blur of a fade.
fn Follower.brightness(self) -> Int {
  if @echoes < spans.opening_columns and @opening is some(opening) {
    max(@usual_brightness, fine * opening.brightness)
  } else {
    @usual_brightness
  }
}

fn Follower.learn_brightness(edit self, band: Band) {
  @echoes += 1
  change = fine * band.brightness() - @usual_brightness
  @usual_brightness += if @echoes < brightness_memory {
    change / @echoes
  } else {
    change / brightness_memory
  }
}

// The average tilt of the bands around a position, in which brighter ones count for more.
fn nearby_tilt(column_bands: [Band], position: Int) -> Int? {
  near = bands_near(column_bands, position, course.nearby_rows)
  weight = near.sum(band => band.brightness())
  if weight == 0 { return none }
  near.sum(band => band.brightness() * fine_tilt(band)) / weight
}

fn nearest_row(position: Int) -> Int { (position + fine / 2).floor_div(fine) }
