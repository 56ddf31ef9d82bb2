// What the places on one side of the drill site have to be.
part of tracing

proof fn true_of_route(tracing: Tracing, place: Place, direction: Direction) {
  require is_true(
    place,
    if direction is :forward { tracing.forward } else { tracing.backward },
    tracing.drill_column,
    direction,
  )
  claim tracing.has_issue(place)
}

// Whether a layer's pick at this step is guessed or missing.
spec fn needs_look(track: Track, step: Int) -> Bool {
  step >= 0 and pick_at(track.picks, step)?.source is none | some(:bridged)
}

spec fn step_of(column: Int, drill: Int, direction: Direction) -> Int {
  if direction is :forward { column - drill } else { drill - column }
}

spec fn column_of(step: Int, drill: Int, direction: Direction) -> Int {
  if direction is :forward { drill + step } else { drill - step }
}

// Whether all of a place is on this side, and has the issue that it names.
spec fn is_true(place: Place, side: Side, drill: Int, direction: Direction) -> Bool {
  place.layer < side.losses.size
    and place.first_column <= place.last_column
    and every column in place.first_column..place.last_column + 1 {
      step = step_of(column, drill, direction)
      source = pick_at(side.tracks.layers[place.layer].picks, step)?.source
      0 < step < side.tracks.found.size and match place.issue {
        :bridged => source == :bridged
        :lost(loss) => source is none and side.is_lost(place.layer, step, loss)
        :disagrees => side.is_doubted(place.layer, step)
      }
    }
}

// Whether the places have each of a layer's steps up to `end` that needs a look.
spec fn lists(
  places: [Place],
  track: Track,
  layer: Int,
  end: Int,
  drill: Int,
  direction: Direction,
) -> Bool {
  every step in 0..end {
    if needs_look(track, step) {
      is_listed(places, layer, column_of(step, drill, direction), false)
    }
  }
}

spec fn lists_doubts(
  places: [Place],
  side: Side,
  layer: Int,
  drill: Int,
  direction: Direction,
) -> Bool {
  every step in 0..side.tracks.found.size {
    if side.is_doubted(layer, step) {
      is_listed(places, layer, column_of(step, drill, direction), true)
    }
  }
}

// Whether one side's tracks were given these bands.
spec fn was_given(side: Tracks, found: [[Band]], drill: Int, direction: Direction) -> Bool {
  every step, column_bands in side.found {
    found.get(column_of(step, drill, direction)) == column_bands
  }
}
