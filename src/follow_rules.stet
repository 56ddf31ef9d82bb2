// What has to become of each layer at a step, which the claims about a walk refer to.
part of follow

// Whether follower number `k` took its nearest echo in the last step, and bridged any gap behind it
// that it could. With no echo, it has to go on unless there's a reason to end it.
spec fn Walk.follows_the_rules(self, before: Walk, k: Int) -> Bool {
  require 0 <= k < before.followers.size

  layer = before.followers[k].layer
  layer < @losses.size
    and before.next_arrival().ends_in(k, @losses[layer], @tracks.layers, @step, @limits)
}

spec fn Arrival.ends_in(
  self,
  k: Int,
  loss: Loss?,
  after: [Track],
  step: Int,
  limits: Limits,
) -> Bool {
  opaque
  follower = @followers.get(k) else return false
  if @has_no_echo(k) {
    loss == follower.reason_to_end(after, step, @rows, limits)
  } else {
    @took_echo(k, loss, after)
  }
}

spec fn Walk.next_arrival(self) -> Arrival {
  column = @route.drill_column - @first_column + @direction.sign * (@step + 1)
  Arrival {
    followers: @followers,
    layers: @tracks.layers,
    lookout: Lookout { found: @found, column, sign: @direction.sign },
    rows: @route.rows,
    search: @limits.search,
  }
}

// Where a follower is expected, or `nowhere` above the first and below the last.
spec fn position_of(followers: [Follower], k: Int) -> Int {
  followers.get(k)?.position else if k < 0 { -nowhere } else { nowhere }
}

spec fn Follower.distance_to(self, band: Band) -> Int { (band.row() * fine - @position).abs() }

// An echo is within the search, less than halfway to either neighbor, and at least half as bright
// as the layer. And it's no part of another real layer, whether or not that's being followed.
spec fn Follower.is_echo(
  self,
  band: Band,
  lookout: Lookout,
  upper: Int,
  lower: Int,
  search: u8,
) -> Bool {
  brightness = if @echoes < spans.opening_columns and @opening is some(opening) {
    max(@usual_brightness, fine * opening.brightness)
  } else {
    @usual_brightness
  }

  @distance_to(band) <= fine * (search + min(@course.size / 16, search))
    and upper + @position < 2 * band.row() * fine < @position + lower
    and 2 * fine * band.brightness() >= brightness
    and @may_take(band, lookout)
}

// Asking how the calls end gives this an answer even for a band on which they wouldn't return.
spec fn Follower.may_take(self, band: Band, lookout: Lookout) -> Bool {
  if @seeker() returns seeker and seeker.must_pass_over(band, lookout) returns is_neighbors {
    not is_neighbors
  }
}

spec fn Follower.is_nearest_echo(
  self,
  chosen: Band,
  lookout: Lookout,
  upper: Int,
  lower: Int,
  search: u8,
) -> Bool {
  bands_at(lookout).has(chosen)
    and @is_echo(chosen, lookout, upper, lower, search)
    and every band in bands_at(lookout) {
      if @is_echo(band, lookout, upper, lower, search) {
        @distance_to(chosen) <= @distance_to(band)
      }
    }
}

// The layers as they come to a column, before any has been placed there.
spec data Arrival {
  followers: List<Follower>,
  layers: List<Track>,
  lookout: Lookout,
  rows: Size,
  search: u8,
}

spec fn bands_at(lookout: Lookout) -> [Band] { lookout.found.get(lookout.column) else [] }

spec fn Arrival.has_no_echo(self, k: Int) -> Bool {
  (upper, lower) = (position_of(@followers, k - 1), position_of(@followers, k + 1))
  @followers.get(k) is some(follower) and every band in bands_at(@lookout) {
    not follower.is_echo(band, @lookout, upper, lower, @search)
  }
}

spec fn Arrival.took_echo(self, k: Int, loss: Loss?, after: [Track]) -> Bool {
  (upper, lower) = (position_of(@followers, k - 1), position_of(@followers, k + 1))
  @followers.get(k) is some(follower) and any band in bands_at(@lookout) {
    follower.is_nearest_echo(band, @lookout, upper, lower, @search)
      and follower.lands_on(band, loss, @lookout, @rows, @layers, after)
  }
}

// Whether the layer went on to this band, unless its bridge would have left the profile, or it
// would have touched another layer.
spec fn Follower.lands_on(
  self,
  band: Band,
  loss: Loss?,
  lookout: Lookout,
  rows: Size,
  before: [Track],
  after: [Track],
) -> Bool {
  planned: List<Size>? = if @course.is_empty() { some([]) } else { @bridge_to(band, lookout, rows) }
  @layer < before.size and @layer < after.size and match (planned, loss) {
    (some(_), none) =>
      is_continued(before[@layer].picks, after[@layer].picks, @course.size, band.row())
    (some(bridge), some(:too_close)) => not can_continue(after, @layer, bridge, band.row())
    (none, some(:left_profile)) => true
    else => false
  }
}

// A row of the bridge, whose end misses its echo by this much.
spec fn Follower.bent_row(self, i: Int, miss: Int) -> Int {
  ((@course.get(i) else 0) + miss * (i + 1) / (@course.size + 1) + fine / 2).floor_div(fine)
}

// Why a layer that has no echo at this step has to be ended, if it has to be.
spec fn Follower.reason_to_end(
  self,
  layers: [Track],
  step: Int,
  rows: Int,
  limits: Limits,
) -> Loss? {
  row = (@position + fine / 2).floor_div(fine)
  if not 0 <= row < rows { return :left_profile }
  if not (fits(layers, @layer, step, row - limits.search)
      and fits(layers, @layer, step, row + limits.search)) {
    return :too_close
  }

  if @course.size == limits.max_gap { :faded } else { none }
}

// Columns of the route, in the order that a walk comes to them.
pub spec fn in_order_of(direction: Direction, columns: [[Band]]) -> [[Band]] {
  if direction is :forward { columns } else { columns.reversed() }
}

// The columns on one side of the drill site, starting with its own.
pub spec fn outward(columns: [[Band]], drill: Int, direction: Direction) -> [[Band]] {
  require 0 <= drill < columns.size

  if direction is :forward { columns[drill..] } else { columns[..drill + 1].reversed() }
}
