// Follows the marked layers from band to band, on one side of the drill site. This file has the
// walk outward, which takes the bands as they come and decides when a step can be taken.
part follower     // one layer
part follow_step  // a step outward
part follow_ties  // a step outward to a column that has ties
part follow_back  // the walk back from the ties
part follow_rules, proofs/follow

import ./bands { Band, Smoothing, are_sorted }
import ./course { Opening, Trail }
import ./lines { Line, fine }
import ./neighbors { Rival, Seeker }
import ./routes { Direction, Route, strips_in }
import ./spans
import ./strands { Lookout, bands_near, fine_tilt }
import ./track { Track, pick_at }
import ./tracks {
  Filling, Pin, Tracks, can_continue, fits, go_down, grows, has_band, have_same_picks, is_continued,
}

// The smoothing is here, and nowhere else in a job, since a ghost is told by how far that reached.
// So the bands are found and followed with the same one.
pub data Limits {
  max_gap: Size = 40,  // the most columns in a row that may be bridged
  search: u8 = 3,      // how many rows a band may be from where its layer is expected
  smoothing: Smoothing = Smoothing {},
}

// Why a layer stops before the route does.
pub type Loss = faded | too_close | left_profile | unconfirmed

// A finished walk. `losses` has none for a layer that reaches the end of the route, and `landings`
// has each layer's ties, going outward.
pub type Side {
  pub readonly tracks: Tracks,
  pub readonly losses: List<Loss?>,
  pub readonly landings: List<List<Landing>>,
}
  claim is_finished(@tracks, @losses, @landings)

spec fn is_finished(tracks: Tracks, losses: [Loss?], landings: [[Landing]]) -> Bool {
  losses.size == tracks.layers.size
    and landings.size == losses.size
    and tracks.marks.size == losses.size
    and every layer, track in tracks.layers {
      explains(losses[layer], tracks.found.size - track.size, tracks.max_gap)
    }
}

// Whether a loss, or the lack of one, goes with a layer that has no depth for its last steps.
pub spec fn explains(loss: Loss?, missing: Int, max_gap: Int) -> Bool {
  match loss {
    none => missing == 0
    some(:faded) => missing > max_gap
    some(:unconfirmed) => 0 < missing <= max_gap
    some(:too_close | :left_profile) => missing > 0
  }
}

// Follows the layers as the bands come in, and keeps only those that it may still look at.
// `found` has the bands of the columns from `first_column`, and `step` is the last one taken.
pub type Walk {
  pub readonly route: Route,
  pub readonly direction: Direction,
  pub readonly limits: Limits,
  pub readonly tracks: Tracks,
  pub readonly pins: List<Pin>,
  next_pin: Size = 0,
  landings: List<List<Landing>>,
  losses: List<Loss?>,
  followers: List<Follower>,
  found: List<List<Band>>,
  first_column: Size,
  step: Size = 0,
}
  claim @tracks.max_gap == @limits.max_gap and @losses.size == @tracks.layers.size
  claim @landings.size == @losses.size and @tracks.marks.size == @losses.size
  claim @next_pin <= @pins.size and @tracks.pins == @pins[..@next_pin]
  claim @step < @tracks.found.size <= @route.last_step(@direction) + 1
  claim is_window(@found, @route.drill_column - @first_column, @direction, @tracks.found)
  claim are_in_step(@followers, @tracks, @step) and are_accounted_for(@followers, @losses)
  claim every layer, track in @tracks.layers {
    @losses[layer] is none
      or @losses[layer] != :unconfirmed
        and explains(@losses[layer], @step + 1 - track.size, @limits.max_gap)
  }

// `found` has the bands of the route's site, and `marks` has each layer's row at the drill site.
// `pins` go outward, and from the top down.
pub fn Walk.new(
  take found: List<List<Band>>,
  route: Route,
  marks: [Size],
  take pins: List<Pin>,
  direction: Direction,
  limits: Limits,
) -> Walk {
  require go_down(marks), found.size == route.site().1 - route.site().0
  claim result.route == route and result.direction == direction and result.limits == limits
  claim result.pins == old pins
  claim result.tracks.marks == marks and result.tracks.max_gap == limits.max_gap
  claim result.tracks.found == outward(found, route.drill_column - route.site().0, direction)

  first_column = route.site().0
  site = Lookout { found, column: route.drill_column - first_column, sign: direction.sign }
  followers = List.filled_by(marks.size, layer => Follower(layer, 0, site, marks, layer, limits))
  var tracks = Tracks.new(marks, limits.max_gap, route.last_step(direction))
  tracks.note_bands(proof_only(outward(found, route.drill_column - first_column, direction)))
  losses = List<Loss?>.filled(marks.size, none)
  landings = List.filled(marks.size, List<Landing>())
  var walk = Walk {
    route,
    direction,
    limits,
    tracks,
    pins,
    landings,
    losses,
    followers,
    found,
    first_column,
  }

  walk.advance()
  walk
}

// Takes the bands of the columns from `first`, which have to be the next ones outward.
pub fn Walk.add(edit self, first: Size, take strip: List<List<Band>>) {
  require first + strip.size <= @route.columns
  require if @direction is :forward {
    first == @first_column + @found.size
  } else {
    first + strip.size == @first_column
  }

  claim @is_like(old self)
  claim @tracks.found == old @tracks.found + in_order_of(@direction, old strip)
  claim old @tracks.found.size
    == if @direction is :forward {
      first - @route.drill_column
    } else {
      @route.drill_column + 1 - first - (old strip).size
    }

  @tracks.note_bands(proof_only(in_order_of(@direction, strip)))
  if @direction is :backward {
    @first_column -= strip.size
    swap(edit @found, edit strip)
  }

  @found.append(strip)
  @advance()
}

// Whether every layer has the pick at this step that the walk will leave it with, or won't get one.
pub spec fn Walk.is_settled(self, step: Int) -> Bool {
  0 <= step <= @step
    and (@step == @route.last_step(@direction)
      or every layer, track in @tracks.layers { step < track.size or @losses[layer] is not none })
}

// Whether it's the same walk, however far it has got, and nothing that had settled has changed.
pub spec fn Walk.is_like(self, before: Walk) -> Bool {
  @route == before.route
    and @direction == before.direction
    and @limits == before.limits
    and @pins == before.pins
    and @tracks.marks == before.tracks.marks
    and @tracks.max_gap == before.tracks.max_gap
    and every step in 0..before.step + 1 {
      if before.is_settled(step) {
        @is_settled(step) and have_same_picks(before.tracks.layers, @tracks.layers, step)
      }
    }
}

fn Walk.last_step(self) -> Size { @route.last_step(@direction) }

pub fn Walk.is_done(self) -> Bool {
  claim if result {
    every step in 0..@route.last_step(@direction) + 1 { @is_settled(step) }
  }

  @step == @last_step()
}

// How many steps have all the picks that they'll ever have. An open gap may yet be bridged.
pub fn Walk.settled_steps(self) -> Size {
  claim every step in 0..result { @is_settled(step) }

  if @is_done() { return @step + 1 }
  @followers.map(follower => @tracks.layers[follower.layer].size).min() else @step + 1
}

// A layer that's still in a gap at the end of the route is lost.
pub fn Walk.into_side(take self) -> Side {
  require @is_done(), @next_pin == @pins.size
  claim identical(result.tracks, old @tracks) and result.tracks.pins == old @pins
  claim result.tracks.found.size == (old @route).last_step(old @direction) + 1

  Walk { tracks, followers, losses, landings, .. } = take self
  spec before = losses
  var ends = losses
  for i, follower in followers {
    invariant ends.size == before.size and every layer in 0..ends.size {
      ends[layer]
        == if any f in followers[..i] { f.layer == layer and not f.course.is_empty() } {
          some(Loss.unconfirmed)
        } else {
          before[layer]
        }
    }

    if not follower.course.is_empty() { ends[follower.layer] = :unconfirmed }
  }

  Side { tracks, losses: ends, landings }
}

// Takes each step from which all that's in sight has been found.
fn Walk.advance(edit self) {
  claim @is_like(old self) and @tracks.found == old @tracks.found

  drill = @route.drill_column - @first_column
  last_found = if @direction is :forward { @found.size - 1 - drill } else { drill }
  last = if last_found == @last_step() { last_found } else { last_found - spans.sight }
  var faded = List<Size>()
  while @step < last {
    if @pins.get(@next_pin)?.step == @step + 1 { @take_tied_step() } else { @take_step(edit faded) }
  }

  // A faded layer looks around from where its gap began, too.
  oldest = drill + @direction.sign * (@settled_steps() - 1 - spans.sight)
  if @direction is :backward {
    @found.truncate(if @is_done() { 0 } else { oldest + 1 })
  } else if oldest > 0 {
    @found.remove_range(0, oldest)
    @first_column += oldest
  }
}
