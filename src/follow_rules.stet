// What the claims about a walk are stated in.
part of follow

// Whether follower number `k` took its nearest echo in the last step, and bridged any gap behind it
// that it could. With no echo, it has to go on unless there's a reason to end it.
spec fn Walk.follows_the_rules(self, before: Walk, k: Int) -> Bool {
  require 0 <= k < before.followers.size

  follower = before.followers[k]
  loss = @losses.get(follower.layer) else return false
  column = @route.drill_column - before.first_column + @direction.sign * @step
  arrival = Arrival {
    followers: before.followers,
    layers: before.tracks.layers,
    lookout: Lookout { found: before.found, column, sign: @direction.sign },
    rows: @route.rows,
    search: @limits.search,
  }

  if arrival.has_no_echo(k) {
    loss == follower.reason_to_end(@tracks.layers, @step, @route.rows, @limits)
  } else {
    arrival.took_echo(k, loss, @tracks.layers)
  }
}

// Where a follower is expected, or `nowhere` above the first and below the last.
spec fn position_of(followers: [Follower], k: Int) -> Int {
  followers.get(k)?.position else if k < 0 { -nowhere } else { nowhere }
}

spec fn Follower.distance_to(self, band: Band) -> Int { (band.row() * fine - @position).abs() }

// An echo is within the search, less than halfway to either neighbor, and at least half as bright
// as the layer.
spec fn Follower.is_echo(self, band: Band, upper: Int, lower: Int, search: u8) -> Bool {
  brightness = if @echoes < course.opening_columns and @opening is some(opening) {
    max(@usual_brightness, fine * opening.brightness)
  } else {
    @usual_brightness
  }

  @distance_to(band) <= fine * (search + min(@course.size / 16, search))
    and upper + @position < 2 * band.row() * fine < @position + lower
    and 2 * fine * band.brightness() >= brightness
}

spec fn Follower.is_nearest_echo(
  self,
  chosen: Band,
  column_bands: [Band],
  upper: Int,
  lower: Int,
  search: u8,
) -> Bool {
  column_bands.has(chosen)
    and @is_echo(chosen, upper, lower, search)
    and every band in column_bands {
      if @is_echo(band, upper, lower, search) { @distance_to(chosen) <= @distance_to(band) }
    }
}

// The layers as they come to a column, before any has been placed there.
spec data Arrival {
  followers: List<Follower>,
  layers: List<Track>,
  lookout: Lookout,
  rows: Size,
  search: u8,
}

spec fn Arrival.bands(self) -> [Band] { @lookout.found.get(@lookout.column) else [] }

spec fn Arrival.has_no_echo(self, k: Int) -> Bool {
  (upper, lower) = (position_of(@followers, k - 1), position_of(@followers, k + 1))
  @followers.get(k) is some(follower)
    and every band in @bands() { not follower.is_echo(band, upper, lower, @search) }
}

spec fn Arrival.took_echo(self, k: Int, loss: Loss?, after: [Track]) -> Bool {
  (upper, lower) = (position_of(@followers, k - 1), position_of(@followers, k + 1))
  @followers.get(k) is some(follower) and any band in @bands() {
    follower.is_nearest_echo(band, @bands(), upper, lower, @search)
      and follower.lands_on(band, loss, @lookout, @rows, @layers, after)
  }
}

// Whether the layer went on to this band, unless its bridge would have left the profile, or it
// would have touched another layer.
spec fn Follower.lands_on(
  self,
  band: Band,
  loss: Loss?,
  lookout: Lookout,
  rows: Size,
  before: [Track],
  after: [Track],
) -> Bool {
  planned: List<Size>? = if @course.is_empty() { some([]) } else { @bridge_to(band, lookout, rows) }
  @layer < before.size and @layer < after.size and match (planned, loss) {
    (some(_), none) =>
      is_continued(before[@layer].picks, after[@layer].picks, @course.size, band.row())
    (some(bridge), some(:too_close)) => not can_continue(after, @layer, bridge, band.row())
    (none, some(:left_profile)) => true
    else => false
  }
}

// A row of the bridge, whose end misses its echo by this much.
spec fn Follower.bent_row(self, i: Int, miss: Int) -> Int {
  ((@course.get(i) else 0) + miss * (i + 1) / (@course.size + 1) + fine / 2).floor_div(fine)
}

// Why a layer that has no echo at this step has to be ended, if it has to be.
spec fn Follower.reason_to_end(
  self,
  layers: [Track],
  step: Int,
  rows: Int,
  limits: Limits,
) -> Loss? {
  row = (@position + fine / 2).floor_div(fine)
  if not 0 <= row < rows { return :left_profile }
  if not (fits(layers, @layer, step, row - limits.search)
      and fits(layers, @layer, step, row + limits.search)) {
    return :too_close
  }

  if @course.size == limits.max_gap { :faded } else { none }
}

// What `cruise` does with a layer that's in no gap.
spec fn hopped(
  followers: [Follower],
  k: Int,
  upper: Int,
  column_bands: [Band],
  search: u8,
  before: [Track],
  after: [Track],
) -> Bool {
  followers.get(k) is some(follower)
    and follower.course.is_empty()
    and follower.layer < before.size
    and follower.layer < after.size
    and any band in column_bands {
      follower.is_nearest_echo(band, column_bands, upper, position_of(followers, k + 1), search)
        and is_continued(before[follower.layer].picks, after[follower.layer].picks, 0, band.row())
    }
}

// A layer that was in the way stays in the way.
proof fn stays_taken(arrival: Arrival, k: Int, loss: Loss?, after: [Track], later: [Track]) {
  require arrival.took_echo(k, loss, after), grows(after, later)
  require identical(after[arrival.followers[k].layer], later[arrival.followers[k].layer])
  claim arrival.took_echo(k, loss, later)

  follower = arrival.followers[k]
  prove every band in arrival.bands() {
    if follower.lands_on(band, loss, arrival.lookout, arrival.rows, arrival.layers, after) {
      follower.lands_on(band, loss, arrival.lookout, arrival.rows, arrival.layers, later)
    }
  }
}

// Columns of the route, in the order that a walk comes to them.
pub spec fn in_order_of(direction: Direction, columns: [[Band]]) -> [[Band]] {
  if direction is :forward { columns } else { columns.reversed() }
}

// The columns on one side of the drill site, starting with its own.
pub spec fn outward(columns: [[Band]], drill: Int, direction: Direction) -> [[Band]] {
  require 0 <= drill < columns.size

  if direction is :forward { columns[drill..] } else { columns[..drill + 1].reversed() }
}

// Whether the columns that a walk still holds are the last that came. `drill` is where the drill
// site would be among them.
spec fn is_window(held: [[Band]], drill: Int, direction: Direction, by_step: [[Band]]) -> Bool {
  by_step.size == (if direction is :forward { held.size - drill } else { drill + 1 })
    and every i, column_bands in held {
      step = if direction is :forward { i - drill } else { drill - i }
      step < 0 or column_bands == by_step[step]
    }
}

spec fn are_top_down(followers: [Follower], layer_count: Int) -> Bool {
  every lower in 0..followers.size {
    followers[lower].layer < layer_count
      and every upper in 0..lower { followers[upper].layer < followers[lower].layer }
  }
}

// Whether its depths, and then its course through any gap, run up to this step.
spec fn Follower.is_at(self, tracks: Tracks, step: Int) -> Bool {
  @layer < tracks.layers.size
    and @loss is none
    and tracks.layers[@layer].size + @course.size == step + 1
    and @course.size <= tracks.max_gap
}

// Whether it has taken this step, or been lost at it.
spec fn Follower.has_moved(self, tracks: Tracks, step: Int) -> Bool {
  @is_at(tracks, step)
    or @layer < tracks.layers.size
      and @loss is some(:faded | :too_close | :left_profile)
      and explains(@loss, step + 1 - tracks.layers[@layer].size, tracks.max_gap)
}

spec fn are_in_step(followers: [Follower], tracks: Tracks, step: Int) -> Bool {
  are_top_down(followers, tracks.layers.size)
    and every follower in followers { follower.is_at(tracks, step) }
}

// Each layer is either followed or lost.
spec fn are_accounted_for(followers: [Follower], losses: [Loss?]) -> Bool {
  every layer, loss in losses {
    (loss is none) == any follower in followers { follower.layer == layer }
  }
}

// Whether only the followers from `first` up to `end` have changed, and only their tracks.
spec fn changes_only(
  before: [Follower],
  old_tracks: Tracks,
  after: [Follower],
  tracks: Tracks,
  first: Int,
  end: Int,
) -> Bool {
  0 <= first <= end <= after.size
    and after.size == before.size
    and tracks.is_like(old_tracks)
    and grows(old_tracks.layers, tracks.layers)
    and (every k in 0..after.size {
      after[k].layer == before[k].layer and (first <= k < end or identical(after[k], before[k]))
    })
    and every layer, track in tracks.layers {
      identical(track, old_tracks.layers[layer]) or any k in first..end { before[k].layer == layer }
    }
}

spec fn has_cruised(
  before: [Follower],
  old_tracks: Tracks,
  after: [Follower],
  tracks: Tracks,
  step: Int,
  first: Int,
  end: Int,
) -> Bool {
  changes_only(before, old_tracks, after, tracks, first, end)
    and every k in first..end { after[k].is_at(tracks, step) }
}

// Whether each follower up to `end` has either moved, or is listed once in `faded` and hasn't.
spec fn lists_faded(
  before: [Follower],
  after: [Follower],
  tracks: Tracks,
  step: Int,
  faded: [Size],
  end: Int,
) -> Bool {
  end <= after.size
    and after.size == before.size
    and (every later in 0..faded.size {
      faded[later] < end and every earlier in 0..later { faded[earlier] < faded[later] }
    })
    and every k in 0..end {
      if faded.has(k) {
        identical(after[k], before[k]) and after[k].is_at(tracks, step - 1)
      } else {
        after[k].has_moved(tracks, step)
      }
    }
}
