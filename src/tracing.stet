// The layers along the whole route, followed both ways from the drill site.
part proofs/tracing

import ./bands { Band }
import ./follow { Limits, Loss, Side, Walk, WalkBack }
import ./routes { Direction, Route, strips_in }
import ./ties { Tie, are_pins_of, pins_on }
import ./track { Pick, Source, Track, pick_at }
import ./tracks { Tracks, go_down, is_sure }

pub type Tracing {
  pub readonly columns: Size,
  pub readonly drill_column: Size,
  pub readonly backward: Side,
  pub readonly forward: Side,
}
  claim @backward.tracks.found.size == @drill_column + 1
  claim @forward.tracks.found.size == @columns - @drill_column and @drill_column < @columns
  claim @backward.tracks.marks == @forward.tracks.marks
  claim @backward.tracks.max_gap == @forward.tracks.max_gap

// Whether it's a tracing of this route, from these marks and ties, and with this allowed gap.
pub spec fn Tracing.is_of(self, route: Route, marks: [Size], ties: [Tie], max_gap: Int) -> Bool {
  (@columns, @drill_column) == (route.columns, route.drill_column)
    and @forward.tracks.marks == marks
    and @forward.tracks.max_gap == max_gap
    and are_pins_of(@backward.tracks.pins, :backward, ties, @drill_column)
    and are_pins_of(@forward.tracks.pins, :forward, ties, @drill_column)
}

// The bands that the tracer was given for a column.
pub spec fn Tracing.bands_in(self, column: Int) -> [Band] {
  given(@backward.tracks, @forward.tracks, @drill_column, column) else []
}

spec fn given(backward: Tracks, forward: Tracks, drill: Int, column: Int) -> [Band]? {
  if column < drill {
    backward.found.get(drill - column)
  } else {
    forward.found.get(column - drill)
  }
}

// The first and end columns of each strip, in the order that a Tracer takes them: the drill site,
// then back to the start of the route, and then on to its end.
pub fn strips(route: Route, size: bands.StripSize) -> List<(Size, Size)> {
  (site_first, site_end) = route.site()
  [(site_first, site_end)].list()
    + strips_in(0, site_first, :backward, size)
    + strips_in(site_end, route.columns, :forward, size)
}

// A tracing that's under way.
pub type Tracer { pub readonly backward: Walk, pub readonly forward: Walk }
  claim @backward.direction == :backward and @forward.direction == :forward
  claim @backward.route == @forward.route
  claim @backward.tracks.marks == @forward.tracks.marks
  claim @backward.tracks.max_gap == @forward.tracks.max_gap

pub spec fn Tracer.is_of(self, route: Route, marks: [Size], ties: [Tie], max_gap: Int) -> Bool {
  @forward.route == route
    and @forward.tracks.marks == marks
    and @forward.tracks.max_gap == max_gap
    and are_pins_of(@backward.pins, :backward, ties, route.drill_column)
    and are_pins_of(@forward.pins, :forward, ties, route.drill_column)
}

// The bands that it was given for a column, if it has been given that column.
pub spec fn Tracer.bands_in(self, column: Int) -> [Band]? {
  given(@backward.tracks, @forward.tracks, @forward.route.drill_column, column)
}

// `site` has the bands of the columns from `first`, which have to be the route's site.
pub fn Tracer.new(
  first: Size,
  take site: List<List<Band>>,
  route: Route,
  marks: [Size],
  ties: [Tie],
  limits: Limits,
) -> Tracer {
  require (first, first + site.size) == route.site()
  claim result.is_of(route, marks, ties, limits.max_gap)
  claim site.get(route.drill_column - first) == result.backward.tracks.found[0]
  claim result.backward.limits == limits and result.forward.limits == limits
  claim every column in 0..route.columns { result.bands_in(column) == site.get(column - first) }

  drill = route.drill_column
  Tracer {
    backward: Walk(site, route, marks, pins_on(:backward, ties, drill), :backward, limits),
    forward: Walk(site, route, marks, pins_on(:forward, ties, drill), :forward, limits),
  }
}

// `strip` has the bands of the columns from `first`. It panics if they aren't the next ones.
pub fn Tracer.add(edit self, first: Size, take strip: List<List<Band>>) {
  claim @backward.is_like(old @backward) and @forward.is_like(old @forward)
  claim @backward.tracks.found[0] == (old @backward.tracks.found)[0]
  claim every column in 0..@forward.route.columns {
    @bands_in(column) == ((old strip).get(column - first) else (old self).bands_in(column))
  }

  if @backward.is_done() { @forward.add(first, strip) } else { @backward.add(first, strip) }
}

pub fn Tracer.finish(take self) -> Tracing {
  require @backward.is_done(), @forward.is_done()
  claim result.columns == old @forward.route.columns
  claim result.drill_column == old @forward.route.drill_column
  claim result.backward.tracks.pins == old @backward.pins
  claim result.forward.tracks.pins == old @forward.pins
  claim identical(result.backward.tracks, old @backward.tracks)
  claim identical(result.forward.tracks, old @forward.tracks)
  claim every column in 0..result.columns {
    (old self).bands_in(column) == some(result.bands_in(column))
  }

  Tracer { backward, forward } = take self
  route = forward.route
  Tracing {
    columns: route.columns,
    drill_column: route.drill_column,
    backward: backward.into_side(),
    forward: forward.into_side(),
  }
}

// Follows the layers back from their ties. `feed` has to give a walk all of its strips.
pub inline fn Tracing.followed_back<E>(
  take self,
  route: Route,
  limits: Limits,
  feed: fn(take WalkBack) -> WalkBack fails E,
) -> Tracing {
  Tracing { columns, drill_column, backward, forward } = take self
  Tracing {
    columns,
    drill_column,
    backward: filled(backward, route, :backward, limits, feed),
    forward: filled(forward, route, :forward, limits, feed),
  }
}

inline fn filled<E>(
  take walked: Side,
  route: Route,
  side: Direction,
  limits: Limits,
  feed: fn(take WalkBack) -> WalkBack fails E,
) -> Side {
  if not walked.has_holes() { return walked }
  feed(WalkBack(walked, route, side, limits)).into_side()
}

// Traces bands that have all been found with the limits' smoothing, by giving them to a Tracer a
// strip at a time.
pub fn trace_layers(
  found: [List<Band>],
  rows: Size,
  drill_column: Size,
  marks: [Size],
  limits: Limits,
  ties: [Tie] = [],
  strip_size: bands.StripSize = bands.strip_columns,
) -> Tracing {
  require drill_column < found.size, go_down(marks)
  claim result.is_of(Route { columns: found.size, rows, drill_column }, marks, ties, limits.max_gap)
  claim every column in 0..found.size { result.bands_in(column) == found[column] }

  route = Route { columns: found.size, rows, drill_column }
  (site_first, site_end) = route.site()
  var tracer = Tracer(site_first, found[site_first..site_end].list(), route, marks, ties, limits)
  for (first, end) in strips(route, strip_size)[1..] {
    invariant every column in 0..found.size {
      if tracer.bands_in(column) is some(column_bands) { column_bands == found[column] }
    }

    invariant tracer.backward.tracks.found[0] == found[drill_column]

    tracer.add(first, found[first..end].list())
  }

  outward = tracer.finish()

  outward.followed_back(route, limits, (take walk) => {
    give_strips(edit walk, found, strip_size)
    walk
  })
}

fn give_strips(edit walk: WalkBack, found: [List<Band>], strip_size: bands.StripSize) {
  proved require walk.filling.inward.found.size == 1 and found.size == walk.route.columns
  proved require was_given(walk.filling.outward, found, walk.route.drill_column, walk.side)
  claim walk.is_like(old walk) and walk.has_seen_the_same()

  for (first, end) in walk.strips(strip_size) { walk.add(first, found[first..end].list()) }
}

pub fn Tracing.layer_count(self) -> Size { @forward.tracks.layers.size }

pub spec fn Tracing.pick_at(self, layer: Int, column: Int) -> Pick? {
  if column < @drill_column {
    pick_at((try @backward.tracks.layers.get(layer)).picks, @drill_column - column)
  } else {
    pick_at((try @forward.tracks.layers.get(layer)).picks, column - @drill_column)
  }
}

// A layer's one depth in a column, or none if it's lost there.
pub fn Tracing.pick(self, layer: Size, column: Size) -> Pick? {
  require layer < @layer_count()
  claim result == @pick_at(layer, column)

  if column < @drill_column {
    @backward.tracks.layers[layer].get(@drill_column - column)
  } else {
    @forward.tracks.layers[layer].get(column - @drill_column)
  }
}

pub proof fn layers_never_cross(tracing: Tracing, upper: Size, lower: Size, column: Size) {
  require upper < lower < tracing.layer_count()
  claim if tracing.pick(upper, column) is some(above)
      and tracing.pick(lower, column) is some(below) {
    above.row < below.row
  }
}

pub proof fn ties_are_kept(tracing: Tracing, route: Route, marks: [Size], ties: [Tie], gap: Size) {
  require tracing.is_of(route, marks, ties, gap)
  claim every tie in ties {
    tie.column == route.drill_column
      or tracing.pick_at(tie.layer, tie.column) == Pick { row: tie.row, source: :marked }
  }
}

// Only the drill site's marks, the ties, and bands in their own column, pass for more than a guess.
pub proof fn labels_are_honest(tracing: Tracing, ties: [Tie], layer: Size, column: Size) {
  require layer < tracing.layer_count()
  require are_pins_of(tracing.backward.tracks.pins, :backward, ties, tracing.drill_column)
  require are_pins_of(tracing.forward.tracks.pins, :forward, ties, tracing.drill_column)
  claim if tracing.pick(layer, column) is some(pick) {
    match pick.source {
      :marked => column == tracing.drill_column and pick.row == tracing.forward.tracks.marks[layer]
        or ties.has(Tie { layer, column, row: pick.row })
      :traced => tracing.bands_in(column).any(band => band.row() == pick.row)
      :bridged => true
    }
  }
}

// A stretch of bridged depths is within the allowed gap, and has a depth on either side. So the
// whole of a bridge has a sure depth at both ends.
pub proof fn bridges_are_short(tracing: Tracing, layer: Size, first: Size, last: Size) {
  require layer < tracing.layer_count(), first <= last < tracing.columns
  require every column in first..=last { tracing.pick(layer, column)?.source == :bridged }
  claim last + 1 - first <= tracing.forward.tracks.max_gap
  claim first > 0 and tracing.pick(layer, first - 1) is not none
  claim tracing.pick(layer, last + 1) is not none

  drill = tracing.drill_column
  (backward, forward) = (tracing.backward.tracks, tracing.forward.tracks)
  prove tracing.pick(layer, drill)?.source == :marked
  if last < drill {
    prove every step in drill - last..drill - first + 1 {
      pick_at(backward.layers[layer].picks, step)?.source == :bridged
    } by {
      prove tracing.pick(layer, drill - step)?.source == :bridged
    }

    tracks.gap_is_short(backward.layers[layer].picks, backward.max_gap, drill - last, drill - first)
  } else {
    prove every step in first - drill..last - drill + 1 {
      pick_at(forward.layers[layer].picks, step)?.source == :bridged
    } by {
      prove tracing.pick(layer, drill + step)?.source == :bridged
    }

    tracks.gap_is_short(forward.layers[layer].picks, forward.max_gap, first - drill, last - drill)
  }
}

// Between any two columns where a layer has no depth, it has none at all unless it's marked or
// tied. So with no ties, its depths are a single stretch around the drill site.
pub proof fn only_ties_pick_up(
  tracing: Tracing,
  layer: Size,
  before: Int,
  after: Int,
  column: Int,
) {
  require layer < tracing.layer_count(), before < column < after
  require tracing.pick_at(layer, before) is none, tracing.pick_at(layer, after) is none
  require tracing.pick_at(layer, column) is not none
  claim any tied in before + 1..after { tracing.pick_at(layer, tied)?.source == :marked }

  drill = tracing.drill_column
  if after <= drill {
    picks = tracing.backward.tracks.layers[layer].picks
    tracks.finds_mark(picks, drill - after, drill - column, drill - before)
  } else if before >= drill {
    picks = tracing.forward.tracks.layers[layer].picks
    tracks.finds_mark(picks, before - drill, column - drill, after - drill)
  }
}

// The first and last columns in which a layer has a depth.
pub fn Tracing.extent(self, layer: Size) -> (Size, Size) {
  require layer < @layer_count()
  claim result.0 <= @drill_column <= result.1 < @columns
  claim @pick(layer, result.0) is not none and @pick(layer, result.1) is not none
  claim every column: Size {
    @pick(layer, column) is none or result.0 <= column <= result.1
  }

  (
    @drill_column + 1 - @backward.tracks.layers[layer].size,
    @drill_column + @forward.tracks.layers[layer].size - 1,
  )
}

pub data Thickness { rows: Int, source: Source }

// A thickness is bridged if either depth is, and only marked if both are.
pub spec fn between(upper: Pick?, lower: Pick?) -> Thickness? {
  (above, below) = (try upper, try lower)
  source: Source = match (above.source, below.source) {
    (:bridged, _) | (_, :bridged) => :bridged
    (:marked, :marked) => :marked
    else => :traced
  }

  Thickness { rows: below.row - above.row, source }
}

// How far it is from a layer down to the next one, where both have a depth. This is the plain
// version, which only tests call, to compare with. The command's is in tables.stet, which works out
// many at once, and has the same `between` in its claims.
pub fn Tracing.plain_thickness(self, layer: Size, column: Size) -> Thickness? {
  require layer + 1 < @layer_count()
  claim result == between(@pick_at(layer, column), @pick_at(layer + 1, column))
  claim if result is some(thickness) { thickness.rows > 0 }

  upper = try @pick(layer, column)
  lower = try @pick(layer + 1, column)
  source = if upper.source is :bridged or lower.source is :marked {
    upper.source
  } else {
    lower.source
  }

  Thickness { rows: lower.row - upper.row, source }
}

pub type Issue = bridged | lost(Loss) | disagrees

// Columns where a layer needs a human look, because its depths are guessed, missing or in doubt.
// `row` is the layer's last sure depth before them, coming from the drill site.
pub data Place { layer: Size, issue: Issue, first_column: Size, last_column: Size, row: Size }

pub spec fn Tracing.needs_look(self, layer: Int, column: Int) -> Bool {
  @pick_at(layer, column)?.source is none | some(:bridged)
}

pub spec fn Tracing.is_doubted(self, layer: Int, column: Int) -> Bool {
  side = if column < @drill_column { @backward } else { @forward }
  side.is_doubted(layer, (column - @drill_column).abs())
}

// A disagreement's line doesn't stand in for any other, nor any other for it.
pub spec fn is_listed(places: [Place], layer: Int, column: Int, as_doubt: Bool) -> Bool {
  any place in places {
    place.layer == layer
      and place.first_column <= column <= place.last_column
      and (place.issue is :disagrees) == as_doubt
  }
}

// Whether a place is on the route, and each of its columns has the issue that it names.
pub spec fn Tracing.has_issue(self, place: Place) -> Bool {
  place.layer < @forward.losses.size
    and place.first_column <= place.last_column < @columns
    and every column in place.first_column..place.last_column + 1 {
      side = if column < @drill_column { @backward } else { @forward }
      match place.issue {
        :bridged => @pick_at(place.layer, column)?.source == :bridged
        :lost(loss) => @pick_at(place.layer, column)?.source is none
          and side.is_lost(place.layer, (column - @drill_column).abs(), loss)
        :disagrees => @is_doubted(place.layer, column)
      }
    }
}

// Lists the places in the order of the route, and from the top down where they start together.
// Of one layer's, a disagreement comes first.
pub fn Tracing.places(self) -> List<Place> {
  // Every depth that's guessed, missing or in doubt is listed, and nothing else is.
  claim every layer in 0..@layer_count() {
    every column in 0..@columns {
      (not @needs_look(layer, column) or is_listed(result, layer, column, false))
        and (not @is_doubted(layer, column) or is_listed(result, layer, column, true))
    }
  }

  claim every place in result { @has_issue(place) }

  drill = @drill_column
  backward = side_places(@backward, drill, :backward, drill)
  forward = side_places(@forward, drill, :forward, @columns - 1 - drill)
  spec both = backward + forward
  prove every place in backward { @has_issue(place) } by { true_of_route(self, place, :backward) }
  prove every place in forward { @has_issue(place) } by { true_of_route(self, place, :forward) }
  prove every layer in 0..@layer_count() {
    every column in 0..@columns {
      if @needs_look(layer, column) { is_listed(both, layer, column, false) }
    }
  }

  prove every layer in 0..@layer_count() {
    every column in 0..@columns {
      if @is_doubted(layer, column) { is_listed(both, layer, column, true) }
    }
  }

  var places = backward + forward
  places.sort_by(place => (place.first_column, place.layer, place.issue is not :disagrees))
  places
}

fn side_places(side: Side, drill: Size, direction: Direction, last_step: Size) -> List<Place> {
  proved require last_step + 1 == side.tracks.found.size
  claim every place in result { is_true(place, side, drill, direction) }
  claim every layer, track in side.tracks.layers {
    lists(result, track, layer, last_step + 1, drill, direction)
      and lists_doubts(result, side, layer, drill, direction)
  }

  var places = List<Place>()
  for layer in 0..side.losses.size {
    places.append(layer_places(side, layer, drill, direction, last_step))
    places.append(disagreements(side, layer, drill, direction))
  }

  places
}

fn layer_places(
  side: Side,
  layer: Size,
  drill: Size,
  direction: Direction,
  last_step: Size,
) -> List<Place> {
  proved require last_step + 1 == side.tracks.found.size and layer < side.losses.size
  claim every place in result { is_true(place, side, drill, direction) }
  claim lists(result, side.tracks.layers[layer], layer, last_step + 1, drill, direction)

  picks = side.tracks.layers[layer]
  var places = List<Place>(), gap_start: Size? = none
  for i, run in picks.runs {
    spec reached = track.end_of_run(picks.runs, i - 1, picks.size)

    invariant lists(places, picks, layer, gap_start else reached, drill, direction)
    invariant if gap_start is some(start) {
      0 < start < reached
        and not is_sure(picks.picks[start])
        and every step in start..reached { picks.picks[step]?.source == picks.picks[start]?.source }
    }

    if run.source is none | some(:bridged) {
      gap_start = gap_start else run.first_step
    } else if gap_start.take() is some(start) {
      (first_column, last_column) = columns_of(drill, direction, start, run.first_step - 1)
      issue: Issue = if picks.get(start) is none {
        :lost(side.loss_in_hole(layer, start, run.first_step))
      } else {
        :bridged
      }

      places.push(Place { layer, issue, first_column, last_column, row: picks.row_before(start) })
    }
  }

  if side.losses[layer] is some(loss) {
    (first_column, last_column) = columns_of(drill, direction, picks.size, last_step)
    row = picks.row_before(picks.size)
    places.push(Place { layer, issue: :lost(loss), first_column, last_column, row })
  }

  places
}

fn disagreements(side: Side, layer: Size, drill: Size, direction: Direction) -> List<Place> {
  proved require layer < side.losses.size
  claim every place in result { is_true(place, side, drill, direction) }
  claim lists_doubts(result, side, layer, drill, direction)

  (picks, landings) = (side.tracks.layers[layer], side.landings[layer][..])
  var places = List<Place>()
  for i, landing in landings {
    if not landing.disagrees { continue }
    start = 1 + (landings.get(i - 1)?.step else 0)
    if not start <= landing.step < picks.size {
      panic("a layer's ties go outward, along its track")
    }

    (first_column, last_column) = columns_of(drill, direction, start, landing.step)
    row = picks.row_before(start)
    places.push(Place { layer, issue: :disagrees, first_column, last_column, row })
  }

  places
}

fn columns_of(drill: Size, direction: Direction, first_step: Int, last_step: Int) -> (Size, Size) {
  match direction {
    :backward => (drill - last_step, drill - first_step)
    :forward => (drill + first_step, drill + last_step)
  }
}
