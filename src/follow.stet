// Follows the marked layers from band to band, on one side of the drill site.
import ./bands { Band }
import ./course { Opening }
import ./lines { Line, fine }
import ./strands { Lookout, bands_near }
import ./track { Track }
import ./tracks { Tracks, go_down, is_continued }

const tilt_memory = 4         // A layer's tilt is averaged over about this many columns,
const brightness_memory = 64  // and its usual brightness over this many.

pub data Limits {
  max_gap: Size = 40,  // the most columns in a row that may be bridged
  search: u8 = 3,      // how many rows a band may be from where its layer is expected
}

pub table Direction | sign: Int {
  backward          | -1
  forward           | 1
}

// Why a layer stops before the route does.
pub type Loss = faded | too_close | left_profile | unconfirmed

// `losses` has none for a layer that reaches the end of the route.
pub data Side { tracks: Tracks, losses: List<Loss?> } where losses.size == tracks.layers.size

// A layer that hasn't been lost yet.
data Follower {
  layer: Size,
  position: Int,
  tilt: Int,
  opening: Opening?,
  usual_brightness: Int = 0,
  echoes: Size = 0,
  course: List<Int> = [],  // its position in each column since its last echo
}

// A follower's picks and its open gap cover every step so far, so its next echo lands in the right
// column.
spec fn Follower.is_at(self, step: Int, tracks: Tracks) -> Bool {
  @layer < tracks.layers.size and tracks.layers[@layer].size + @course.size == step
}

spec fn Follower.has_passed(self, step: Int, tracks: Tracks, losses: [Loss?]) -> Bool {
  @layer < losses.size and (losses[@layer] is not none or @is_at(step + 1, tracks))
}

spec fn are_distinct(followers: [Follower]) -> Bool {
  every j in 0..followers.size {
    every i in 0..j { followers[i].layer < followers[j].layer }
  }
}

// Whether each depth that isn't labeled as bridged is its layer's mark, or a band in its column.
pub spec fn has_honest_labels(
  layers: [Track],
  found: [[Band]],
  drill_column: Int,
  marks: [Size],
  direction: Direction,
) -> Bool {
  layers.size == marks.size and every layer in 0..layers.size {
    every step in 0..layers[layer].size {
      pick = layers[layer].at(step)
      column = if direction is :forward { drill_column + step } else { drill_column - step }
      match pick.source {
        :marked => step == 0 and pick.row == marks[layer]
        :traced => 0 <= column < found.size and found[column].any(band => band.row() == pick.row)
        :bridged => true
      }
    }
  }
}

// `found` has each column's bands, and `marks` has each layer's row at the drill site.
pub fn follow(
  found: [List<Band>],
  rows: Size,
  drill_column: Size,
  marks: [Size],
  direction: Direction,
  limits: Limits,
) -> Side {
  require drill_column < found.size, go_down(marks)
  tested claim result.tracks.max_gap == limits.max_gap
  tested claim has_honest_labels(result.tracks.layers, found, drill_column, marks, direction)

  var tracks = Tracks.new(marks, limits.max_gap), losses = List<Loss?>.filled(marks.size, none)
  site = Lookout { found, column: drill_column, sign: direction.sign }
  var followers = List.filled_by(marks.size, layer => {
    position = marks[layer] * fine
    opening = course.opening(site, marks, layer, limits.max_gap, limits.search)
    tilt = opening.map(seen => direction.sign * seen.tilt)
      else nearby_tilt(found[drill_column], position)
    Follower { layer, position, tilt: tilt else 0, opening }
  })

  for i in 0..followers.size {
    if choose(followers, i, found[drill_column], limits.search) is some(band) {
      followers[i].learn_brightness(band)
    }
  }

  last_step = if direction is :forward { found.size - 1 - drill_column } else { drill_column }
  for step in 1..last_step + 1 {
    invariant are_distinct(followers)
    invariant every follower in followers { follower.is_at(step, tracks) }

    column = drill_column + direction.sign * step
    column_bands = found[column]
    lookout = Lookout { found, column, sign: direction.sign }
    for edit follower in followers { follower.position += direction.sign * follower.tilt }
    choices = List.filled_by(followers.size, i => choose(followers, i, column_bands, limits.search))

    // Echoes are placed first, so that a faded layer gives way to one that can be seen.
    for i, choice in choices {
      invariant has_honest_labels(tracks.layers, found, drill_column, marks, direction)
      invariant every j in 0..followers.size {
        if j < i and choices[j] is not none {
          followers[j].has_passed(step, tracks, losses)
        } else {
          followers[j].is_at(step, tracks)
        }
      }

      if choice is some(band) {
        losses[followers[i].layer] = followers[i].land(band, lookout, edit tracks, rows)
      }
    }

    for i, choice in choices {
      invariant are_distinct(followers) and followers.size == choices.size
      invariant every j in 0..followers.size {
        if j < i or choices[j] is not none {
          followers[j].has_passed(step, tracks, losses)
        } else {
          followers[j].is_at(step, tracks)
        }
      }

      if choice is none {
        losses[followers[i].layer] = followers[i].coast(lookout, tracks, step, rows, limits)
      }
    }

    followers.retain(follower => losses[follower.layer] is none)
  }

  for follower in followers {
    if not follower.course.is_empty() { losses[follower.layer] = :unconfirmed }
  }

  Side { tracks, losses }
}

// Returns the nearest band that can be this layer's echo, or the upper of two that are as near.
// Smoothing blurs the edge of a fade, and half the usual brightness is where that edge really is.
fn choose(followers: [Follower], i: Size, column_bands: [Band], search: u8) -> Band? {
  tested claim if result is some(chosen) { column_bands.any(band => band.row() == chosen.row()) }

  follower = followers[i]
  rows = course.search_rows(search, follower.course.size)
  var nearest: Band? = none, nearest_distance = Int.max_value()
  for band in bands_near(column_bands, follower.position, rows) {
    position = band.row() * fine
    if 2 * fine * band.brightness() < follower.brightness() { continue }

    // A band that's halfway to a neighbor or further isn't this layer's to take.
    if i > 0 and 2 * position <= followers[i - 1].position + follower.position { continue }
    if followers.get(i + 1) is some(lower) and 2 * position >= follower.position + lower.position {
      continue
    }

    distance = (position - follower.position).abs()
    if distance < nearest_distance { (nearest, nearest_distance) = (band, distance) }
  }

  nearest
}

// Takes the band as the layer's echo, and bridges any gap behind it.
fn Follower.land(
  edit self,
  band: Band,
  lookout: Lookout,
  edit tracks: Tracks,
  rows: Size,
) -> Loss? {
  require @layer < tracks.layers.size
  tested claim @layer == old @layer and tracks.max_gap == old tracks.max_gap
  tested claim tracks.layers.size == (old tracks).layers.size
  tested claim every other in 0..tracks.layers.size {
    if other != @layer or result is not none { tracks.layers[other] == (old tracks).layers[other] }
  }

  tested claim if result is none {
    @course.is_empty()
      and is_continued(
        (old tracks).layers[@layer],
        tracks.layers[@layer],
        (old @course).size,
        band.row(),
      )
  }

  // The bridge keeps the shape of the course, and shares out the miss so that it meets the layer.
  miss = if @course.is_empty() { 0 } else { course.returning_position(lookout, band) - @position }
  var bridge = List<Size>()
  for i, position in @course {
    row = nearest_row(position + miss * (i + 1) / (@course.size + 1))
    if not 0 <= row < rows { return :left_profile }
    bridge.push(row)
  }

  if not tracks.extend(@layer, bridge, band.row()) { return :too_close }

  @course.clear()
  @position = band.row() * fine
  @steer(fine_tilt(band))
  @learn_brightness(band)
  none
}

// Carries on through a column that has no echo of the layer.
fn Follower.coast(
  edit self,
  lookout: Lookout,
  tracks: Tracks,
  step: Size,
  rows: Size,
  limits: Limits,
) -> Loss? {
  tested claim @layer == old @layer
  tested claim result is not none or @course.size == (old @course).size + 1

  row = nearest_row(@position)
  if not 0 <= row < rows { return :left_profile }

  // Any closer to another layer, and it could take that layer's band.
  is_clear = tracks.has_room(@layer, step, row - limits.search)
    and tracks.has_room(@layer, step, row + limits.search)
  if not is_clear { return :too_close }
  if @course.size == limits.max_gap { return :faded }

  if @course.size % course.stride == 0 { @set_course(lookout, tracks) }
  @course.push(@position)
  none
}

fn Follower.set_course(edit self, lookout: Lookout, tracks: Tracks) {
  trail = tracks.layers[@layer].last_rows(course.longest_span)
  guided = course.guided_tilt(lookout, @position, trail, @course.size + 1, @brightness())
  if guided is some(tilt) {
    @tilt = lookout.sign * tilt
  } else if @course.is_empty() {
    expected = Line { start: @position, tilt: lookout.sign * @tilt }
    line = course.own_course(expected, trail, @opening, tracks.max_gap)
    @position = line.start
    @tilt = lookout.sign * line.tilt
  }
}

// How bright the layer is when it shows. Its first echoes may all be in the blur of a fade.
fn Follower.brightness(self) -> Int {
  if @echoes < course.opening_columns and @opening is some(opening) {
    max(@usual_brightness, fine * opening.brightness)
  } else {
    @usual_brightness
  }
}

fn Follower.learn_brightness(edit self, band: Band) {
  @echoes += 1
  change = fine * band.brightness() - @usual_brightness
  @usual_brightness += change / min(@echoes, brightness_memory)
}

fn Follower.steer(edit self, tilt: Int) { @tilt += (tilt - @tilt) / tilt_memory }

// The average tilt of the bands around a position, in which brighter ones count for more.
fn nearby_tilt(column_bands: [Band], position: Int) -> Int? {
  near = bands_near(column_bands, position, course.nearby_rows)
  weight = near.sum(band => band.brightness())
  if weight == 0 { return none }
  near.sum(band => band.brightness() * fine_tilt(band)) / weight
}

fn fine_tilt(band: Band) -> Int { band.tilt() * fine / bands.tilt_unit }

fn nearest_row(position: Int) -> Int { (position + fine / 2).floor_div(fine) }
