// Follows the marked layers from band to band, on one side of the drill site.
part follower, follow_rules, follow_ties, follow_back, proofs/follow

import ./bands { Band, are_sorted }
import ./course { Opening, Trail }
import ./lines { Line, fine }
import ./neighbors { Rival, Seeker }
import ./routes { Direction, Route, strips_in }
import ./spans
import ./strands { Lookout, bands_near, fine_tilt }
import ./track { Track, pick_at }
import ./tracks {
  Filling, Pin, Tracks, can_continue, fits, go_down, grows, has_band, have_same_picks, is_continued,
}

pub data Limits {
  max_gap: Size = 40,  // the most columns in a row that may be bridged
  search: u8 = 3,  // how many rows a band may be from where its layer is expected
  reach: bands.Reach = bands.Smoothing {}.reach,  // how far the bands were smoothed on each side
}

// Why a layer stops before the route does.
pub type Loss = faded | too_close | left_profile | unconfirmed

// A finished walk. `losses` has none for a layer that reaches the end of the route, and `landings`
// has each layer's ties, going outward.
pub type Side {
  pub readonly tracks: Tracks,
  pub readonly losses: List<Loss?>,
  pub readonly landings: List<List<Landing>>,
}
  claim is_finished(@tracks, @losses, @landings)

spec fn is_finished(tracks: Tracks, losses: [Loss?], landings: [[Landing]]) -> Bool {
  losses.size == tracks.layers.size
    and landings.size == losses.size
    and tracks.marks.size == losses.size
    and every layer, track in tracks.layers {
      explains(losses[layer], tracks.found.size - track.size, tracks.max_gap)
    }
}

// Whether a loss, or the lack of one, goes with a layer that has no depth for its last steps.
pub spec fn explains(loss: Loss?, missing: Int, max_gap: Int) -> Bool {
  match loss {
    none => missing == 0
    some(:faded) => missing > max_gap
    some(:unconfirmed) => 0 < missing <= max_gap
    some(:too_close | :left_profile) => missing > 0
  }
}

// Follows the layers as the bands come in, and keeps only those that it may still look at.
// `found` has the bands of the columns from `first_column`, and `step` is the last one taken.
pub type Walk {
  pub readonly route: Route,
  pub readonly direction: Direction,
  pub readonly limits: Limits,
  pub readonly tracks: Tracks,
  pub readonly pins: List<Pin>,
  next_pin: Size = 0,
  landings: List<List<Landing>>,
  losses: List<Loss?>,
  followers: List<Follower>,
  found: List<List<Band>>,
  first_column: Size,
  step: Size = 0,
}
  claim @tracks.max_gap == @limits.max_gap and @losses.size == @tracks.layers.size
  claim @landings.size == @losses.size and @tracks.marks.size == @losses.size
  claim @next_pin <= @pins.size and @tracks.pins == @pins[..@next_pin]
  claim @step < @tracks.found.size <= @route.last_step(@direction) + 1
  claim is_window(@found, @route.drill_column - @first_column, @direction, @tracks.found)
  claim are_in_step(@followers, @tracks, @step) and are_accounted_for(@followers, @losses)
  claim every layer, track in @tracks.layers {
    @losses[layer] is none
      or @losses[layer] != :unconfirmed
        and explains(@losses[layer], @step + 1 - track.size, @limits.max_gap)
  }

// `found` has the bands of the route's site, and `marks` has each layer's row at the drill site.
// `pins` go outward, and from the top down.
pub fn Walk.new(
  take found: List<List<Band>>,
  route: Route,
  marks: [Size],
  take pins: List<Pin>,
  direction: Direction,
  limits: Limits,
) -> Walk {
  require go_down(marks), found.size == route.site().1 - route.site().0
  claim result.route == route and result.direction == direction and result.limits == limits
  claim result.pins == old pins
  claim result.tracks.marks == marks and result.tracks.max_gap == limits.max_gap
  claim result.tracks.found == outward(found, route.drill_column - route.site().0, direction)

  first_column = route.site().0
  site = Lookout { found, column: route.drill_column - first_column, sign: direction.sign }
  followers = List.filled_by(marks.size, layer => Follower(layer, 0, site, marks, layer, limits))
  var tracks = Tracks.new(marks, limits.max_gap, route.last_step(direction))
  tracks.note_bands(proof_only(outward(found, route.drill_column - first_column, direction)))
  losses = List<Loss?>.filled(marks.size, none)
  landings = List.filled(marks.size, List<Landing>())
  var walk = Walk {
    route,
    direction,
    limits,
    tracks,
    pins,
    landings,
    losses,
    followers,
    found,
    first_column,
  }

  walk.advance()
  walk
}

// Takes the bands of the columns from `first`, which have to be the next ones outward.
pub fn Walk.add(edit self, first: Size, take strip: List<List<Band>>) {
  require first + strip.size <= @route.columns
  require if @direction is :forward {
    first == @first_column + @found.size
  } else {
    first + strip.size == @first_column
  }

  claim @is_like(old self)
  claim @tracks.found == old @tracks.found + in_order_of(@direction, old strip)
  claim old @tracks.found.size
    == if @direction is :forward {
      first - @route.drill_column
    } else {
      @route.drill_column + 1 - first - (old strip).size
    }

  @tracks.note_bands(proof_only(in_order_of(@direction, strip)))
  if @direction is :backward {
    @first_column -= strip.size
    swap(edit @found, edit strip)
  }

  @found.append(strip)
  @advance()
}

// Whether every layer has the pick at this step that the walk will leave it with, or won't get one.
pub spec fn Walk.is_settled(self, step: Int) -> Bool {
  0 <= step <= @step
    and (@step == @route.last_step(@direction)
      or every layer, track in @tracks.layers { step < track.size or @losses[layer] is not none })
}

// Whether it's the same walk, however far it has got, and nothing that had settled has changed.
pub spec fn Walk.is_like(self, before: Walk) -> Bool {
  @route == before.route
    and @direction == before.direction
    and @limits == before.limits
    and @pins == before.pins
    and @tracks.marks == before.tracks.marks
    and @tracks.max_gap == before.tracks.max_gap
    and every step in 0..before.step + 1 {
      if before.is_settled(step) {
        @is_settled(step) and have_same_picks(before.tracks.layers, @tracks.layers, step)
      }
    }
}

fn Walk.last_step(self) -> Size { @route.last_step(@direction) }

pub fn Walk.is_done(self) -> Bool {
  claim if result {
    every step in 0..@route.last_step(@direction) + 1 { @is_settled(step) }
  }

  @step == @last_step()
}

// How many steps have all the picks that they'll ever have. An open gap may yet be bridged.
pub fn Walk.settled_steps(self) -> Size {
  claim every step in 0..result { @is_settled(step) }

  if @is_done() { return @step + 1 }
  @followers.map(follower => @tracks.layers[follower.layer].size).min() else @step + 1
}

// A layer that's still in a gap at the end of the route is lost.
pub fn Walk.into_side(take self) -> Side {
  require @is_done(), @next_pin == @pins.size
  claim identical(result.tracks, old @tracks) and result.tracks.pins == old @pins
  claim result.tracks.found.size == (old @route).last_step(old @direction) + 1

  Walk { tracks, followers, losses, landings, .. } = take self
  spec before = losses
  var ends = losses
  for i, follower in followers {
    invariant ends.size == before.size and every layer in 0..ends.size {
      ends[layer]
        == if any f in followers[..i] { f.layer == layer and not f.course.is_empty() } {
          some(Loss.unconfirmed)
        } else {
          before[layer]
        }
    }

    if not follower.course.is_empty() { ends[follower.layer] = :unconfirmed }
  }

  Side { tracks, losses: ends, landings }
}

// Takes each step from which all that's in sight has been found.
fn Walk.advance(edit self) {
  claim @is_like(old self) and @tracks.found == old @tracks.found

  drill = @route.drill_column - @first_column
  last_found = if @direction is :forward { @found.size - 1 - drill } else { drill }
  last = if last_found == @last_step() { last_found } else { last_found - spans.sight }
  var faded = List<Size>()
  while @step < last {
    if @pins.get(@next_pin)?.step == @step + 1 { @take_tied_step() } else { @take_step(edit faded) }
  }

  // A faded layer looks around from where its gap began, too.
  oldest = drill + @direction.sign * (@settled_steps() - 1 - spans.sight)
  if @direction is :backward {
    @found.truncate(if @is_done() { 0 } else { oldest + 1 })
  } else if oldest > 0 {
    @found.remove_range(0, oldest)
    @first_column += oldest
  }
}

// Moves every layer on by one column. `faded` is only scratch space.
fn Walk.take_step(edit self, edit faded: List<Size>) {
  proved require @step + 1 < @tracks.found.size
  claim @is_like(old self) and @tracks.found == old @tracks.found and @step == old @step + 1
  claim grows(old @tracks.layers, @tracks.layers)

  // No layer is given up without its reason, and none passes over an echo.
  claim if are_sorted(@tracks.found[@step]) {
    every k in 0..(old @followers).size { @follows_the_rules(old self, k) }
  }

  (step, sign) = (@step + 1, @direction.sign)
  column = @route.drill_column - @first_column + sign * step
  lookout = Lookout { found: @found, column, sign }

  // Echoes are placed first, so that a faded layer gives way to one that can be seen.
  faded.clear()
  var has_loss = place_echoes(
    edit @followers,
    lookout,
    edit @tracks,
    proof_only(step),
    @route.rows,
    @limits.search,
    edit faded,
  )

  spec placed = @followers
  spec before = old @followers
  for done, i in faded {
    invariant @followers.size == placed.size and every k, follower in @followers {
      follower.layer == placed[k].layer
        and (has_loss or follower.loss is none)
        and if faded[done..].has(k) {
          identical(follower, placed[k])
        } else {
          follower.has_moved(@tracks, step)
        }
    }

    invariant every k, follower in @followers {
      follower.loss
        == if faded[..done].has(k) {
          placed[k].reason_to_end(@tracks.layers, step, @route.rows, @limits)
        } else {
          placed[k].loss
        }
    }

    edit follower = @followers[i]
    follower.loss = follower.coast(lookout, @tracks, step, @route.rows, @limits)
    follower.position += sign * follower.tilt
    if follower.loss is not none { has_loss = true }
  }

  prove every follower in @followers { follower.has_moved(@tracks, step) }
  spec moved = @followers
  if has_loss { drop_lost(edit @followers, edit @losses) }
  prove every layer, loss in old @losses {
    if loss is not none {
      @losses[layer] == loss and identical(@tracks.layers[layer], (old @tracks.layers)[layer])
    }
  }

  prove every k in 0..before.size { @losses[before[k].layer] == moved[k].loss }
  spec arrival = (old self).next_arrival()
  prove every k in 0..before.size {
    if are_sorted(@tracks.found[step]) and not faded.has(k) {
      arrival.took_echo(k, placed[k].loss, @tracks.layers)
        and not arrival.has_no_echo(k)
        and identical(@losses[before[k].layer], placed[k].loss)
        and arrival.took_echo(k, @losses[before[k].layer], @tracks.layers)
    }
  }

  prove every k in 0..before.size {
    if are_sorted(@tracks.found[step]) and faded.has(k) {
      arrival.has_no_echo(k)
        and @losses[before[k].layer]
          == before[k].reason_to_end(@tracks.layers, step, @route.rows, @limits)
    }
  }

  prove every k in 0..before.size {
    if are_sorted(@tracks.found[step]) {
      arrival.ends_in(k, @losses[before[k].layer], @tracks.layers, step, @limits)
    }
  } by {
    cases faded.has(k)
  }

  @step = step
}

fn drop_lost(edit followers: List<Follower>, edit losses: [Loss?]) {
  proved require are_top_down(followers, losses.size)
  claim losses.size == old losses.size and are_top_down(followers, losses.size)
  claim identical(followers, (old followers).filter(follower => follower.loss is none))
  claim every follower in old followers { losses[follower.layer] == follower.loss }
  claim every layer, loss in losses {
    loss == (old losses)[layer] or any follower in old followers { follower.layer == layer }
  }

  for follower in followers { losses[follower.layer] = follower.loss }

  followers.retain(follower => follower.loss is none)
}

// Lands each layer that has an echo in the lookout's column, and lists the others in `faded`.
// Returns whether any was lost.
fn place_echoes(
  edit followers: [Follower],
  lookout: Lookout,
  edit tracks: Tracks,
  step: ProofOnly<Size>,
  rows: Size,
  search: u8,
  edit faded: List<Size>,
) -> Bool {
  proved require faded.is_empty() and are_in_step(followers, tracks, step - 1)
  proved require step < tracks.found.size
  proved require if lookout.found.get(lookout.column) is some(here) { here == tracks.found[step] }
  claim changes_only(old followers, old tracks, followers, tracks, 0, followers.size)
  claim lists_faded(old followers, followers, tracks, step, faded, followers.size)
  claim result or every follower in followers { follower.loss is none }
  spec arrival = Arrival {
    followers: old followers,
    layers: old tracks.layers,
    lookout,
    rows,
    search,
  }

  claim if are_sorted(tracks.found[step]) {
    every k in 0..followers.size {
      if faded.has(k) {
        arrival.has_no_echo(k)
      } else {
        arrival.took_echo(k, followers[k].loss, tracks.layers)
      }
    }
  }

  column_bands = lookout.found[lookout.column][..]
  if lookout.found.get(lookout.column + 2 * lookout.sign) is some(coming) {
    for i in 0..coming.size by 8 { coming.prefetch(i) }
  }

  var scan = Scan {}, has_loss = false
  while scan.follower < followers.size {
    invariant changes_only(old followers, old tracks, followers, tracks, 0, scan.follower)
    invariant lists_faded(old followers, followers, tracks, step, faded, scan.follower)
    invariant has_loss or every follower in followers { follower.loss is none }
    invariant scan.upper == position_of(old followers, scan.follower - 1)
    invariant if are_sorted(column_bands) {
      every k in 0..scan.follower {
        if faded.has(k) {
          arrival.has_no_echo(k)
        } else {
          arrival.took_echo(k, followers[k].loss, tracks.layers)
        }
      }
    }

    spec first = scan.follower
    spec waiting = followers
    spec layers_before = tracks.layers
    cruise(edit followers, lookout, search, edit tracks, step, edit scan)
    i = scan.follower
    prove every k in 0..i {
      if are_sorted(column_bands) and not faded.has(k) {
        arrival.took_echo(k, followers[k].loss, tracks.layers)
      }
    } by {
      if k < first {
        if not faded.has(k) {
          prove identical(layers_before[waiting[k].layer], tracks.layers[waiting[k].layer])
          stays_taken(arrival, k, followers[k].loss, layers_before, tracks.layers)
        }
      } else {
        prove identical(waiting[k], (old followers)[k])
        prove identical(layers_before[waiting[k].layer], (old tracks.layers)[waiting[k].layer])
        prove k == first or identical(waiting[k - 1], (old followers)[k - 1])
        prove position_of(waiting, k + 1) == position_of(old followers, k + 1)
        prove hopped(
          old followers,
          k,
          position_of(old followers, k - 1),
          lookout,
          search,
          old tracks.layers,
          tracks.layers,
        )
      }
    }

    if i == followers.size { break }
    spec cruised = tracks.layers
    spec unlanded = followers
    prove identical(followers[i], (old followers)[i])
    prove identical(cruised[followers[i].layer], (old tracks.layers)[followers[i].layer])
    prove position_of(followers, i + 1) == position_of(old followers, i + 1)

    lower = followers.get(i + 1)?.position else nowhere
    edit follower = followers[i]
    echo = follower.choose(scan.upper, lower, lookout, edit scan.band, search)
    (scan.follower, scan.upper) = (i + 1, follower.position)
    if echo is some(band) {
      if follower.land(band, lookout, edit tracks, rows) is some(loss) {
        (follower.loss, has_loss) = (loss, true)
      }

      follower.position += lookout.sign * follower.tilt
    } else {
      faded.push(i)
    }

    prove if are_sorted(column_bands) and echo is none { arrival.has_no_echo(i) }
    prove if are_sorted(column_bands) and echo is not none {
      arrival.took_echo(i, followers[i].loss, tracks.layers)
    }

    prove every k in 0..i {
      if are_sorted(column_bands) and not faded.has(k) {
        arrival.took_echo(k, followers[k].loss, tracks.layers)
      }
    } by {
      if not faded.has(k) {
        prove identical(cruised[unlanded[k].layer], tracks.layers[unlanded[k].layer])
        stays_taken(arrival, k, followers[k].loss, cruised, tracks.layers)
      }
    }
  }

  has_loss
}

// How far down a column the work has got, and where the last layer was expected.
data Scan { follower: Size = 0, band: Size = 0, upper: Int = -nowhere }

// Does what `choose` and `land` would, up to the first layer that isn't an easy case. An easy one
// is in no gap, is well clear of its neighbors, and has just one band within its search, which is
// at most a row from its last echo.
simd fn cruise(
  edit followers: [Follower],
  lookout: Lookout,
  search: u8,
  edit tracks: Tracks,
  step: ProofOnly<Size>,
  edit scan: Scan,
) {
  proved require are_top_down(followers, tracks.layers.size) and scan.follower <= followers.size
  proved require every k in scan.follower..followers.size { followers[k].is_at(tracks, step - 1) }
  proved require step < tracks.found.size and bands_at(lookout) == tracks.found[step]
  claim old scan.follower <= scan.follower
  claim has_cruised(
    old followers,
    old tracks,
    followers,
    tracks,
    step,
    old scan.follower,
    scan.follower,
  )

  claim scan.upper
    == if scan.follower == old scan.follower {
      old scan.upper
    } else {
      position_of(old followers, scan.follower - 1)
    }

  claim if are_sorted(bands_at(lookout)) {
    every k in old scan.follower..scan.follower {
      above = if k == old scan.follower {
        old scan.upper
      } else {
        position_of(old followers, k - 1)
      }

      hopped(old followers, k, above, lookout, search, old tracks.layers, tracks.layers)
    }
  }

  column_bands = lookout.found[lookout.column][..]
  (sign, reach) = (lookout.sign, fine * Int(search))
  var i = scan.follower, cursor = scan.band, upper = scan.upper
  if cursor > 0 and column_bands[cursor - 1].row() * fine > upper + reach { return }

  while i < followers.size and cursor < column_bands.size {
    invariant scan.follower <= i
    invariant has_cruised(old followers, old tracks, followers, tracks, step, scan.follower, i)

    invariant upper
      == if i == scan.follower { scan.upper } else { position_of(old followers, i - 1) }
    invariant cursor == 0
      or column_bands[cursor - 1].row() * fine <= upper + reach
      or column_bands[cursor - 1].row() * fine < position_of(old followers, i) - reach
    invariant if are_sorted(column_bands) {
      every k in scan.follower..i {
        above = if k == scan.follower { scan.upper } else { position_of(old followers, k - 1) }
        hopped(old followers, k, above, lookout, search, old tracks.layers, tracks.layers)
      }
    }

    position = followers[i].position
    band = column_bands[cursor]
    miss = band.row() * fine - position
    if miss < -reach {
      cursor += 1
      continue
    }

    if miss > reach or position - upper <= 2 * reach { break }
    if i + 1 < followers.size and followers[i + 1].position - position <= 2 * reach { break }
    if cursor + 1 < column_bands.size
        and column_bands[cursor + 1].row() * fine - reach <= position {
      break
    }

    edit follower = followers[i]
    if follower.echoes < brightness_memory or not follower.course.is_empty() { break }
    if 2 * fine * band.brightness() < follower.usual_brightness { break }
    if not -1 <= band.row() - follower.last_row <= 1 { break }
    prove if are_sorted(column_bands) {
      (old followers)[i].is_nearest_echo(
        band,
        lookout,
        upper,
        position_of(old followers, i + 1),
        search,
      )
    }

    if not tracks.try_hop(follower.layer, band.row()) { break }

    follower.take_echo(band)
    follower.position += sign * follower.tilt
    (i, cursor, upper) = (i + 1, cursor + 1, position)
  }

  scan = Scan { follower: i, band: cursor, upper }
}
