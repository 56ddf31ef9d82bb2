// A walk's step to a column that has no ties, which is nearly every column.
part of follow

// Moves every layer on by one column. `faded` is only scratch space.
fn Walk.take_step(edit self, edit faded: List<Size>) {
  proved require @step + 1 < @tracks.found.size
  claim @is_like(old self) and @tracks.found == old @tracks.found and @step == old @step + 1
  claim grows(old @tracks.layers, @tracks.layers)

  // No layer is given up without its reason, and none passes over an echo.
  claim if are_sorted(@tracks.found[@step]) {
    every k in 0..(old @followers).size { @follows_the_rules(old self, k) }
  }

  (step, sign) = (@step + 1, @direction.sign)
  column = @route.drill_column - @first_column + sign * step
  lookout = Lookout { found: @found, column, sign }

  // Echoes are placed first, so that a faded layer gives way to one that can be seen.
  faded.clear()
  var has_loss = place_echoes(
    edit @followers,
    lookout,
    edit @tracks,
    proof_only(step),
    @route.rows,
    @limits.search,
    edit faded,
  )

  spec placed = @followers
  spec before = old @followers
  for done, i in faded {
    invariant @followers.size == placed.size and every k, follower in @followers {
      follower.layer == placed[k].layer
        and (has_loss or follower.loss is none)
        and if faded[done..].has(k) {
          identical(follower, placed[k])
        } else {
          follower.has_moved(@tracks, step)
        }
    }

    invariant every k, follower in @followers {
      follower.loss
        == if faded[..done].has(k) {
          placed[k].reason_to_end(@tracks.layers, step, @route.rows, @limits)
        } else {
          placed[k].loss
        }
    }

    edit follower = @followers[i]
    follower.loss = follower.coast(lookout, @tracks, step, @route.rows, @limits)
    follower.position += sign * follower.tilt
    if follower.loss is not none { has_loss = true }
  }

  prove every follower in @followers { follower.has_moved(@tracks, step) }
  spec moved = @followers
  if has_loss { drop_lost(edit @followers, edit @losses) }
  prove every layer, loss in old @losses {
    if loss is not none {
      @losses[layer] == loss and identical(@tracks.layers[layer], (old @tracks.layers)[layer])
    }
  }

  prove every k in 0..before.size { @losses[before[k].layer] == moved[k].loss }
  spec arrival = (old self).next_arrival()
  prove every k in 0..before.size {
    if are_sorted(@tracks.found[step]) and not faded.has(k) {
      arrival.took_echo(k, placed[k].loss, @tracks.layers)
        and not arrival.has_no_echo(k)
        and identical(@losses[before[k].layer], placed[k].loss)
        and arrival.took_echo(k, @losses[before[k].layer], @tracks.layers)
    }
  }

  prove every k in 0..before.size {
    if are_sorted(@tracks.found[step]) and faded.has(k) {
      arrival.has_no_echo(k)
        and @losses[before[k].layer]
          == before[k].reason_to_end(@tracks.layers, step, @route.rows, @limits)
    }
  }

  prove every k in 0..before.size {
    if are_sorted(@tracks.found[step]) {
      arrival.ends_in(k, @losses[before[k].layer], @tracks.layers, step, @limits)
    }
  } by {
    loss = @losses[before[k].layer]
    if are_sorted(@tracks.found[step]) {
      if faded.has(k) {
        ends_without_echo(arrival, k, loss, @tracks.layers, step, @limits)
      } else {
        ends_with_echo(arrival, k, loss, @tracks.layers, step, @limits)
      }
    }
  }

  @step = step
}

fn drop_lost(edit followers: List<Follower>, edit losses: [Loss?]) {
  proved require are_top_down(followers, losses.size)
  claim losses.size == old losses.size and are_top_down(followers, losses.size)
  claim identical(followers, (old followers).filter(follower => follower.loss is none))
  claim every follower in old followers { losses[follower.layer] == follower.loss }
  claim every layer, loss in losses {
    loss == (old losses)[layer] or any follower in old followers { follower.layer == layer }
  }

  for follower in followers { losses[follower.layer] = follower.loss }

  followers.retain(follower => follower.loss is none)
}

// Lands each layer that has an echo in the lookout's column, and lists the others in `faded`.
// Returns whether any was lost.
fn place_echoes(
  edit followers: [Follower],
  lookout: Lookout,
  edit tracks: Tracks,
  step: ProofOnly<Size>,
  rows: Size,
  search: u8,
  edit faded: List<Size>,
) -> Bool {
  proved require faded.is_empty() and are_in_step(followers, tracks, step - 1)
  proved require step < tracks.found.size
  proved require if lookout.found.get(lookout.column) is some(here) { here == tracks.found[step] }
  claim changes_only(old followers, old tracks, followers, tracks, 0, followers.size)
  claim lists_faded(old followers, followers, tracks, step, faded, followers.size)
  claim result or every follower in followers { follower.loss is none }
  spec arrival = Arrival {
    followers: old followers,
    layers: old tracks.layers,
    lookout,
    rows,
    search,
  }

  claim if are_sorted(tracks.found[step]) {
    every k in 0..followers.size {
      if faded.has(k) {
        arrival.has_no_echo(k)
      } else {
        arrival.took_echo(k, followers[k].loss, tracks.layers)
      }
    }
  }

  column_bands = lookout.found[lookout.column][..]
  if lookout.found.get(lookout.column + 2 * lookout.sign) is some(coming) {
    for i in 0..coming.size by 8 { coming.prefetch(i) }
  }

  var scan = Scan {}, has_loss = false
  while scan.follower < followers.size {
    invariant changes_only(old followers, old tracks, followers, tracks, 0, scan.follower)
    invariant lists_faded(old followers, followers, tracks, step, faded, scan.follower)
    invariant has_loss or every follower in followers { follower.loss is none }
    invariant scan.upper == position_of(old followers, scan.follower - 1)
    invariant if are_sorted(column_bands) {
      every k in 0..scan.follower {
        if faded.has(k) {
          arrival.has_no_echo(k)
        } else {
          arrival.took_echo(k, followers[k].loss, tracks.layers)
        }
      }
    }

    spec first = scan.follower
    spec waiting = followers
    spec layers_before = tracks.layers
    cruise(edit followers, lookout, search, edit tracks, step, edit scan)
    i = scan.follower
    prove every k in 0..i {
      if are_sorted(column_bands) and not faded.has(k) {
        arrival.took_echo(k, followers[k].loss, tracks.layers)
      }
    } by {
      if k < first {
        if not faded.has(k) {
          prove identical(layers_before[waiting[k].layer], tracks.layers[waiting[k].layer])
          stays_taken(arrival, k, followers[k].loss, layers_before, tracks.layers)
        }
      } else {
        prove identical(waiting[k], (old followers)[k])
        prove identical(layers_before[waiting[k].layer], (old tracks.layers)[waiting[k].layer])
        prove k == first or identical(waiting[k - 1], (old followers)[k - 1])
        prove position_of(waiting, k + 1) == position_of(old followers, k + 1)
        prove hopped(
          old followers,
          k,
          position_of(old followers, k - 1),
          lookout,
          search,
          old tracks.layers,
          tracks.layers,
        )
      }
    }

    if i == followers.size { break }
    spec cruised = tracks.layers
    spec unlanded = followers
    prove identical(followers[i], (old followers)[i])
    prove identical(cruised[followers[i].layer], (old tracks.layers)[followers[i].layer])
    prove position_of(followers, i + 1) == position_of(old followers, i + 1)

    lower = followers.get(i + 1)?.position else nowhere
    edit follower = followers[i]
    echo = follower.choose(scan.upper, lower, lookout, edit scan.band, search)
    (scan.follower, scan.upper) = (i + 1, follower.position)
    if echo is some(band) {
      if follower.land(band, lookout, edit tracks, rows) is some(loss) {
        (follower.loss, has_loss) = (loss, true)
      }

      follower.position += lookout.sign * follower.tilt
    } else {
      faded.push(i)
    }

    prove if are_sorted(column_bands) and echo is none { arrival.has_no_echo(i) }
    prove if are_sorted(column_bands) and echo is not none {
      arrival.took_echo(i, followers[i].loss, tracks.layers)
    }

    prove every k in 0..i {
      if are_sorted(column_bands) and not faded.has(k) {
        arrival.took_echo(k, followers[k].loss, tracks.layers)
      }
    } by {
      if not faded.has(k) {
        prove identical(cruised[unlanded[k].layer], tracks.layers[unlanded[k].layer])
        stays_taken(arrival, k, followers[k].loss, cruised, tracks.layers)
      }
    }
  }

  has_loss
}

// How far down a column the work has got, and where the last layer was expected.
data Scan { follower: Size = 0, band: Size = 0, upper: Int = -nowhere }

// Does what `choose` and `land` would, up to the first layer that isn't an easy case. An easy one
// is in no gap, is well clear of its neighbors, and has just one band within its search, which is
// at most a row from its last echo.
simd fn cruise(
  edit followers: [Follower],
  lookout: Lookout,
  search: u8,
  edit tracks: Tracks,
  step: ProofOnly<Size>,
  edit scan: Scan,
) {
  proved require are_top_down(followers, tracks.layers.size) and scan.follower <= followers.size
  proved require every k in scan.follower..followers.size { followers[k].is_at(tracks, step - 1) }
  proved require step < tracks.found.size and bands_at(lookout) == tracks.found[step]
  claim old scan.follower <= scan.follower
  claim has_cruised(
    old followers,
    old tracks,
    followers,
    tracks,
    step,
    old scan.follower,
    scan.follower,
  )

  claim scan.upper
    == if scan.follower == old scan.follower {
      old scan.upper
    } else {
      position_of(old followers, scan.follower - 1)
    }

  claim if are_sorted(bands_at(lookout)) {
    every k in old scan.follower..scan.follower {
      above = if k == old scan.follower {
        old scan.upper
      } else {
        position_of(old followers, k - 1)
      }

      hopped(old followers, k, above, lookout, search, old tracks.layers, tracks.layers)
    }
  }

  column_bands = lookout.found[lookout.column][..]
  (sign, leeway) = (lookout.sign, fine * Int(search))
  var i = scan.follower, cursor = scan.band, upper = scan.upper
  if cursor > 0 and column_bands[cursor - 1].row() * fine > upper + leeway { return }

  while i < followers.size and cursor < column_bands.size {
    invariant scan.follower <= i
    invariant has_cruised(old followers, old tracks, followers, tracks, step, scan.follower, i)

    invariant upper
      == if i == scan.follower { scan.upper } else { position_of(old followers, i - 1) }
    invariant cursor == 0
      or column_bands[cursor - 1].row() * fine <= upper + leeway
      or column_bands[cursor - 1].row() * fine < position_of(old followers, i) - leeway
    invariant if are_sorted(column_bands) {
      every k in scan.follower..i {
        above = if k == scan.follower { scan.upper } else { position_of(old followers, k - 1) }
        hopped(old followers, k, above, lookout, search, old tracks.layers, tracks.layers)
      }
    }

    position = followers[i].position
    band = column_bands[cursor]
    miss = band.row() * fine - position
    if miss < -leeway {
      cursor += 1
      continue
    }

    if miss > leeway or position - upper <= 2 * leeway { break }
    if i + 1 < followers.size and followers[i + 1].position - position <= 2 * leeway { break }
    if cursor + 1 < column_bands.size
        and column_bands[cursor + 1].row() * fine - leeway <= position {
      break
    }

    edit follower = followers[i]
    if follower.echoes < brightness_memory or not follower.course.is_empty() { break }
    if 2 * fine * band.brightness() < follower.usual_brightness { break }
    if not -1 <= band.row() - follower.last_row <= 1 { break }
    prove if are_sorted(column_bands) {
      (old followers)[i].is_nearest_echo(
        band,
        lookout,
        upper,
        position_of(old followers, i + 1),
        search,
      )
    }

    if not tracks.try_hop(follower.layer, band.row()) { break }

    follower.take_echo(band)
    follower.position += sign * follower.tilt
    (i, cursor, upper) = (i + 1, cursor + 1, position)
  }

  scan = Scan { follower: i, band: cursor, upper }
}
