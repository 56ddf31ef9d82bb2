// A walk's step to a column that has ties.
part of follow

// The steps from `first_step` up to a tie, which a layer left empty on its way out.
pub data Hole { first_step: Size, loss: Loss }

// How a layer came to one of its ties.
pub data Landing { step: Size, row: Size, hole: Hole?, disagrees: Bool }

// Whether this is why the walk left the layer empty at this step.
pub spec fn Side.is_lost(self, layer: Int, step: Int, loss: Loss) -> Bool {
  0 <= layer < @losses.size
    and if step >= @tracks.layers[layer].size {
      @losses[layer] == loss
    } else {
      any landing in @landings[layer] {
        landing.hole is some(hole) and hole.first_step <= step < landing.step and hole.loss == loss
      }
    }
}

// Whether this step is past one of the layer's marks or ties, and the next one disagrees.
pub spec fn Side.is_doubted(self, layer: Int, step: Int) -> Bool {
  @landings.get(layer) is some(landings) and any i, landing in landings {
    landing.disagrees and (landings.get(i - 1)?.step else 0) < step <= landing.step
  }
}

// Why a layer has no depths from the step `first` up to `end`, which come before one of its ties.
pub fn Side.loss_in_hole(self, layer: Size, first: Size, end: Size) -> Loss {
  require layer < @losses.size, end <= @tracks.layers[layer].size
  claim every step in first..end { @is_lost(layer, step, result) }

  landings = @landings[layer][..]
  next = landings[landings.partition_point(landing => landing.step < end)]
  if next.hole is some(hole) and hole.first_step <= first and end <= next.step { return hole.loss }
  panic("only a tie ends a hole")
}

// The ties are placed first, so that every other layer gives way to them.
fn Walk.take_tied_step(edit self) {
  proved require @step + 1 < @tracks.found.size
  claim @is_like(old self) and @tracks.found == old @tracks.found and @step == old @step + 1

  (step, sign) = (@step + 1, @direction.sign)
  column = @route.drill_column - @first_column + sign * step
  lookout = Lookout { found: @found, column, sign }
  var followers = by_layer(replace(edit @followers, []), @losses.size)

  var tied = List<Size?>.filled(@losses.size, none)
  while @pins.get(@next_pin) is some(pin) and pin.step == step {
    invariant @next_pin <= @pins.size and @tracks.pins == @pins[..@next_pin]
    invariant @landings.size == @losses.size and is_further(old @tracks, @tracks)
    invariant are_arriving(followers, @losses, tied, @tracks, step)
    invariant stay_lost(old @losses, old @tracks.layers, tied, @losses, @tracks.layers, step)

    layer = pin.layer
    landing = match followers[layer].take() {
      some(follower) => follower.land_on_tie(pin, edit @tracks, @route.rows, @limits.search)
      none => pick_up(pin, @losses[layer].take() else panic("it's tied once"), edit @tracks)
    }

    @landings[layer].push(landing)
    (tied[layer], @next_pin) = (pin.row, @next_pin + 1)
  }

  move_untied(edit followers, edit @losses, tied, lookout, edit @tracks, step, @route.rows, @limits)
  @followers = going_on(followers, @losses, tied, lookout, @tracks, step, @limits)
  @step = step
}

fn by_layer(take followers: List<Follower>, count: Size) -> List<Follower?> {
  proved require are_top_down(followers, count)
  claim result.size == count
  claim every follower in old followers { identical(result[follower.layer], some(follower)) }
  claim every layer, listed in result {
    listed is none or any follower in old followers { follower.layer == layer }
  }

  var listed = List<Follower?>.filled(count, none)
  for follower in take followers { listed[follower.layer] = follower }
  listed
}

// Moves each layer that has no tie here on by one column, as `take_step` would.
fn move_untied(
  edit followers: [Follower?],
  edit losses: [Loss?],
  tied: [Size?],
  lookout: Lookout,
  edit tracks: Tracks,
  step: Size,
  rows: Size,
  limits: Limits,
) {
  proved require are_arriving(followers, losses, tied, tracks, step)
  proved require tracks.max_gap == limits.max_gap
  proved require step < tracks.found.size
  proved require if lookout.found.get(lookout.column) is some(here) { here == tracks.found[step] }
  claim tracks.is_like(old tracks) and grows(old tracks.layers, tracks.layers)
  claim leaves_unfollowed(old followers, old losses, old tracks, followers, losses, tracks)
  claim every layer, follower in old followers {
    follower is none or is_at_or_lost(followers[layer], losses[layer], tracks, layer, step)
  }

  echoes = choose_echoes(followers, tied, lookout, limits.search)
  for layer, echo in echoes {
    invariant tracks.is_like(old tracks) and grows(old tracks.layers, tracks.layers)
    invariant leaves_unfollowed(old followers, old losses, old tracks, followers, losses, tracks)
    invariant every other, follower in old followers {
      follower is none
        or if other < layer and echoes[other] is not none {
          is_at_or_lost(followers[other], losses[other], tracks, other, step)
        } else {
          losses[other] is none
            and is_at_or_lost(followers[other], losses[other], tracks, other, step - 1)
        }
    }

    if edit followers[layer] is some(follower) and echo is some(band) {
      losses[layer] = follower.land(band, lookout, edit tracks, rows)
    }
  }

  for layer, echo in echoes {
    invariant leaves_unfollowed(old followers, old losses, old tracks, followers, losses, tracks)
    invariant every other, follower in old followers {
      follower is none
        or if other < layer or echoes[other] is not none {
          is_at_or_lost(followers[other], losses[other], tracks, other, step)
        } else {
          losses[other] is none
            and is_at_or_lost(followers[other], losses[other], tracks, other, step - 1)
        }
    }

    if edit followers[layer] is some(follower) and echo is none {
      losses[layer] = follower.coast(lookout, tracks, step, rows, limits)
    }
  }
}

// The layers that aren't lost, from the top down, as they leave a column that has ties.
fn going_on(
  take followers: List<Follower?>,
  losses: [Loss?],
  tied: [Size?],
  lookout: Lookout,
  tracks: Tracks,
  step: Size,
  limits: Limits,
) -> List<Follower> {
  proved require followers.size == losses.size == tied.size == tracks.layers.size
  proved require every layer, loss in losses {
    if tied[layer] is none {
      is_at_or_lost(followers[layer], loss, tracks, layer, step)
    } else {
      loss is none and tracks.layers[layer].size == step + 1
    }
  }

  claim are_in_step(result, tracks, step) and are_accounted_for(result, losses)

  rows = tracks.layers.map(picks => picks.get(step)?.row)
  var listed = List<Follower>()
  for layer, loss in losses {
    invariant every follower in listed { follower.layer < layer }

    if tied[layer] is not none {
      listed.push(from_tie(layer, step, lookout, rows, limits))
    } else if loss is none {
      var follower = followers[layer].take() else panic("a layer is followed until it's lost")
      follower.position += lookout.sign * follower.tilt
      listed.push(follower)
    }
  }

  listed
}

// Takes the tie as it would an echo, however far off that is. If it can't bridge the gap behind it,
// then it was lost there.
fn Follower.land_on_tie(self, pin: Pin, edit tracks: Tracks, rows: Size, search: u8) -> Landing {
  claim is_tied(old tracks, tracks, pin)

  miss = pin.row * fine - @position
  disagrees = miss.abs() > fine * course.search_rows(search, @course.size)
  planned = @bent_course(miss, rows)
  if planned is some(bridge) and tracks.has_room_for(pin.layer, bridge) {
    // allow(slow-guard): It checks that the tie and its bridge have room, just once for each tie.
    tracks.tie(pin, bridge)
    return Landing { step: pin.step, row: pin.row, hole: none, disagrees }
  }

  loss: Loss = if planned is none { :left_profile } else { :too_close }
  Landing { ..pick_up(pin, loss, edit tracks), disagrees }
}

fn pick_up(pin: Pin, loss: Loss, edit tracks: Tracks) -> Landing {
  claim is_tied(old tracks, tracks, pin)
  claim every step in 0..pin.step {
    pick_at(tracks.layers[pin.layer].picks, step)
      == pick_at((old tracks.layers)[pin.layer].picks, step)
  }

  hole = Hole { first_step: tracks.layers[pin.layer].size, loss }

  // allow(slow-guard): It checks that the tie has room, by one look at the layers for each tie.
  tracks.tie(pin, [])
  Landing { step: pin.step, row: pin.row, hole, disagrees: false }
}
