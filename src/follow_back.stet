// Follows lost layers back from their ties, through the holes that a walk left on one side.
part of follow

// Steps still count from the drill site, so this takes them downward, as far as `last_step`.
// `starts` has the ties that are still to come, with the next one last. `followers` is by layer,
// and `found` has the bands of the columns from `first_column`.
pub type WalkBack {
  pub readonly route: Route,
  pub readonly side: Direction,
  limits: Limits,
  pub readonly filling: Filling,
  losses: List<Loss?>,
  pub readonly landings: List<List<Landing>>,
  last_step: Size,
  starts: List<Pin>,
  followers: List<Follower?>,
  found: List<List<Band>>,
  first_column: Size,
}
  claim is_finished(@filling.outward, @losses, @landings)
  claim @filling.inward.found.size > 0 and @filling.inward.found[0].is_empty()
  claim is_window(@found, @origin_column() - @first_column, @side.opposite(), @filling.inward.found)

pub fn Side.has_holes(self) -> Bool {
  @landings.any(own => own.any(landing => landing.hole is not none))
}

pub fn WalkBack.new(take walked: Side, route: Route, side: Direction, limits: Limits) -> WalkBack {
  require walked.has_holes()
  claim identical(result.filling.outward, old walked.tracks)
  claim result.route == route and result.side == side and result.filling.inward.found == [[]]

  Side { tracks, losses, landings } = take walked
  var starts = List<Pin>(), last_step = route.last_step(side)
  for layer, own in landings {
    for landing in own {
      hole = landing.hole else continue
      starts.push(Pin { layer, step: landing.step, row: landing.row })
      last_step = min(last_step, hole.first_step)
    }
  }

  starts.sort_by(pin => pin.step)

  // It starts just past the last column that the furthest tie can see, so with no bands.
  origin = min(starts[starts.size - 1].step + spans.sight, route.last_step(side)) + 1
  var filling = Filling(tracks, origin)
  filling.note_bands(proof_only([[]]))
  drill = route.drill_column
  WalkBack {
    route,
    side,
    limits,
    filling,
    followers: List<Follower?>.filled(losses.size, none),
    losses,
    landings,
    last_step,
    starts,
    found: [],
    first_column: if side is :forward { drill + origin } else { drill + 1 - origin },
  }
}

fn WalkBack.origin_column(self) -> Int { @route.drill_column + @side.sign * @filling.origin }

// The bands that it was given for a column, if it has been given that column.
pub spec fn WalkBack.bands_in(self, column: Int) -> [Band]? {
  step = if @side is :forward { column - @route.drill_column } else { @route.drill_column - column }
  if step < @filling.origin { @filling.inward.found.get(@filling.origin - step) } else { none }
}

// The first and end columns of each strip that it has to be given, in order.
pub fn WalkBack.strips(self, size: bands.StripSize) -> List<(Size, Size)> {
  nearest = @route.drill_column + @side.sign * (@last_step - spans.sight)
  if @side is :forward {
    strips_in(max(nearest, 0), @origin_column(), :backward, size)
  } else {
    strips_in(@origin_column() + 1, min(nearest + 1, @route.columns), :forward, size)
  }
}

// Takes the bands of the columns from `first`, which have to be the next ones toward the drill
// site.
pub fn WalkBack.add(edit self, first: Size, take strip: List<List<Band>>) {
  require if @side is :forward {
    first + strip.size == @first_column
  } else {
    first == @first_column + @found.size
  }

  claim @is_like(old self)
  claim every column in 0..@route.columns {
    @bands_in(column) == ((old strip).get(column - first) else (old self).bands_in(column))
  }

  @filling.note_bands(proof_only(in_order_of(@side.opposite(), strip)))
  if @side is :forward {
    @first_column -= strip.size
    swap(edit @found, edit strip)
  }

  @found.append(strip)
  @advance()
}

// Whether it's the same walk, however far it has got.
pub spec fn WalkBack.is_like(self, before: WalkBack) -> Bool {
  @route == before.route
    and @side == before.side
    and identical(@filling.outward, before.filling.outward)
    and @filling.origin == before.filling.origin
}

// Whether it was given just the bands that the walk outward was.
pub spec fn WalkBack.has_seen_the_same(self) -> Bool {
  every step, first in @filling.outward.found {
    back = @filling.origin - step
    back <= 0 or if @filling.inward.found.get(back) is some(second) { second == first }
  }
}

// A tie also disagrees if its hole is filled, but the two stretches don't meet within the search.
pub fn WalkBack.into_side(take self) -> Side {
  require @filling.step == @last_step
  claim result.tracks.is_filled(
    old @filling.outward,
    old @filling.inward.found,
    old @filling.origin,
  )

  claim if (old self).has_seen_the_same() { result.tracks.found == old @filling.outward.found }

  WalkBack { filling, losses, landings, limits, .. } = take self
  tracks = filling.into_tracks()
  var judged = landings
  for layer, edit own in judged {
    picks = tracks.layers[layer]
    for edit landing in own {
      if landing.hole is some(hole) and picks.get(hole.first_step) is some(first) {
        jump = first.row - picks.row_before(hole.first_step)
        if jump.abs() > limits.search { landing.disagrees = true }
      }
    }
  }

  Side { tracks, losses, landings: judged }
}

// Takes each step from which all that's in sight has been found.
fn WalkBack.advance(edit self) {
  claim @is_like(old self) and @filling.inward.found == old @filling.inward.found

  (drill, end) = (@route.drill_column, @first_column + @found.size)
  (nearest_found, has_all) = if @side is :forward {
    (@first_column - drill, @first_column == 0)
  } else {
    (drill + 1 - end, end == @route.columns)
  }

  last = if has_all { @last_step } else { max(nearest_found + spans.sight, @last_step) }
  while @filling.step > last {
    is_idle = @followers.all(follower => follower is none)
    @take_step(if is_idle { max(@starts.last()?.step else last, last) } else { @filling.step - 1 })
  }

  // A faded layer looks around from where its gap began, too.
  longest_gap = @followers.filter_map(follower => follower?.course.size).max() else 0
  oldest = drill - @first_column + @side.sign * (@filling.step + longest_gap + spans.sight)
  if @side is :forward {
    @found.truncate(oldest + 1)
  } else if oldest > 0 {
    @found.remove_range(0, oldest)
    @first_column += oldest
  }
}

// Moves every layer on to this step, and then sets out from the ties there. Why a layer ends isn't
// kept, since what stays of its hole has the loss that it had.
fn WalkBack.take_step(edit self, step: Size) {
  claim @is_like(old self) and @filling.inward.found == old @filling.inward.found

  (sign, back) = (-@side.sign, @filling.origin - step)
  column = @route.drill_column - @first_column + @side.sign * step
  lookout = Lookout { found: @found, column, sign }
  @filling.move_to(step)

  // A layer stops where it has a depth already, and a gap that it's in stays empty.
  for layer, row in @filling.rows {
    if row is not none { @followers[layer] = none }
  }

  echoes = choose_echoes(@followers, @filling.rows, lookout, @limits.search)
  for layer, echo in echoes {
    if edit @followers[layer] is some(follower) and echo is some(band) {
      loss = follower.land_by(band, lookout, @route.rows, bridge => {
        @filling.extend(layer, bridge, band.row())
      })

      if loss is not none { @followers[layer] = none }
    }
  }

  for layer, echo in echoes {
    if edit @followers[layer] is some(follower) {
      goes_on = echo is not none
        or @filling.is_clear(layer, nearest_row(follower.position), @limits.search)
          and follower.coast(lookout, @filling.inward, back, @route.rows, @limits) is none
      if goes_on { follower.position += sign * follower.tilt } else { @followers[layer] = none }
    }
  }

  while @starts.last() is some(pin) and pin.step == step {
    rows = List<Size?>.filled_by(@followers.size, layer => {
      @filling.rows[layer] else @filling.inward.layers[layer].get(back)?.row
    })

    @filling.set_out(pin.layer)
    @followers[pin.layer] = from_tie(pin.layer, back, lookout, rows, @limits)
    _ = @starts.pop()
  }
}
