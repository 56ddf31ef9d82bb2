// The depths that are found by following layers back from their ties, toward the drill site.
part of tracks

const merged_at_once = 1024  // steps

// A layer's row has to be between these two, to keep clear of the depths in a column.
data Room { above: Int, below: Int }

// The depths that were found going outward, and those that fill their holes. An inward step counts
// back from the outward step `origin`, which is past every tie that it may set out from.
// `rows` and `rooms` are of the outward depths at `step`, which is where the filling has got to.
pub type Filling {
  pub readonly outward: Tracks,
  pub readonly inward: Tracks,
  pub readonly origin: Size,
  pub readonly step: Size,
  pub readonly rows: List<Size?>,
  rooms: List<Room>,
}
  claim @inward.layers.size == @outward.layers.size and @inward.max_gap == @outward.max_gap
  claim every track in @outward.layers { track.size <= @outward.found.size }
  claim @step <= @origin and are_rooms_at(@rooms, @outward.layers, @step)
  claim every layer, track in @inward.layers {
    every back, pick in track.picks {
      if pick is some(added) { can_add(@outward.layers, layer, @origin - back, added) }
    }
  }

// Whether the pick is the tie that the layer already has, or else has a place in one of its holes.
spec fn can_add(layers: [Track], layer: Int, step: Int, pick: Pick) -> Bool {
  0 <= layer < layers.size
    and 0 <= step < layers[layer].size
    and layers[layer].picks[step] == (if pick.source is :marked { some(pick) } else { none })
    and fits(layers, layer, step, pick.row)
}

spec fn are_rooms_at(rooms: [Room], layers: [Track], step: Int) -> Bool {
  rooms.size == layers.size and every layer, room in rooms {
    every other, track in layers {
      if pick_at(track.picks, step) is some(pick) {
        (other > layer or pick.row <= room.above) and (other < layer or room.below <= pick.row)
      }
    }
  }
}

pub fn Filling.new(take outward: Tracks, origin: Size) -> Filling {
  proved require every track in outward.layers { track.size <= outward.found.size }
  claim identical(result.outward, old outward) and result.origin == origin and result.step == origin
  claim result.inward.found.is_empty()

  count = outward.layers.size
  inward = Tracks {
    max_gap: outward.max_gap,
    layers: List.filled_by(count, _ => Track(none, origin)),
    front: Front { step: 1, layer: 0, row: 0 },
    marks: proof_only([]),
    pins: proof_only([]),
    found: proof_only([]),
  }

  var rows = List<Size?>.filled(count, none)
  var rooms = List.filled(count, Room { above: 0, below: 0 })
  measure(outward.layers, origin, edit rows, edit rooms)
  Filling { outward, inward, origin, step: origin, rows, rooms }
}

// Whether it fills the same tracks, from the same bands.
pub spec fn Filling.is_like(self, before: Filling) -> Bool {
  identical(@outward, before.outward)
    and @origin == before.origin
    and @inward.found == before.inward.found
}

pub fn Filling.note_bands(edit self, more: ProofOnly<List<List<Band>>>) {
  claim identical(@outward, old @outward) and @origin == old @origin and @step == old @step
  claim @inward.found == old @inward.found + more

  @inward.note_bands(more)
}

pub fn Filling.move_to(edit self, step: Size) {
  require step <= @origin
  claim @is_like(old self) and @step == step

  @step = step
  measure(@outward.layers, step, edit @rows, edit @rooms)
}

// A layer that has a depth at the step is left with no room.
fn measure(layers: [Track], step: Size, edit rows: [Size?], edit rooms: [Room]) {
  require rows.size == layers.size, rooms.size == layers.size
  claim are_rooms_at(rooms, layers, step)

  var above = Int.min_value(), below = Int.max_value()
  for layer, track in layers {
    invariant every other in 0..layer {
      rows[other] == pick_at(layers[other].picks, step)?.row
        and (rows[other] else above) <= above
        and every lower in other..layer { (rows[other] else Int.min_value()) <= rooms[lower].above }
    }

    rows[layer] = track.get(step)?.row
    above = max(above, rows[layer] else above)
    rooms[layer].above = above
  }

  for layer in reverse 0..layers.size {
    invariant every other in layer..layers.size {
      below <= (rows[other] else below) and every upper in layer..other + 1 {
        rooms[upper].below <= (rows[other] else Int.max_value())
      }
    }

    below = min(below, rows[layer] else below)
    rooms[layer].below = below
  }
}

// Whether a layer in this step's `row` would be over `margin` rows from the outward depths.
pub fn Filling.is_clear(self, layer: Size, row: Int, margin: u8) -> Bool {
  @rooms[layer].above < row - margin and row + margin < @rooms[layer].below
}

// Starts a layer's next stretch, at the tie that it has at this step.
pub fn Filling.set_out(edit self, layer: Size) {
  claim @is_like(old self) and @step == old @step

  some(Pick { row, source: :marked }) = @outward.layers[layer].get(@step) else panic("it's tied")

  // allow(slow-guard): It checks that the tie has room, by one look at the layers for each tie.
  @inward.tie(Pin { layer, step: @origin - @step, row }, [])
}

// Continues a layer with the guessed rows in `bridge`, and then an echo in this step's `row`.
// Returns false, and adds nothing, if any would take a depth's place, or touch or cross another
// layer.
pub fn Filling.extend(edit self, layer: Size, bridge: [Size], row: Size) -> Bool {
  require @inward.layers[layer].size + bridge.size == @origin - @step
  require @step + bridge.size < @outward.layers[layer].size
  proved require has_band(@inward.found, @origin - @step, row)
  claim @is_like(old self) and @step == old @step

  if not @is_clear(layer, row, 0) { return false }
  for i, guess in bridge {
    step = @step + bridge.size - i
    if @outward.layers[layer].get(step) is not none { return false }
    if not @outward.has_room(layer, step, guess) { return false }
  }

  (bridge.is_empty() and @inward.try_hop(layer, row)) or @inward.extend(layer, bridge, row)
}

// The outward tracks, with the inward depths in their holes.
pub fn Filling.into_tracks(take self) -> Tracks {
  claim result.is_filled(old @outward, old @inward.found, old @origin)

  Filling { outward, inward, origin, .. } = take self
  layers = parallel.filled_by(outward.layers.size, layer => {
    merged(outward.layers[layer], inward.layers[layer], origin)
  })

  prove every layer, track in layers {
    is_merged(track.picks, outward.layers[layer].picks, inward.layers[layer].picks, origin)
  }

  prove every layer, track in layers {
    has_only_short_gaps(track.picks, outward.max_gap) and is_anchored(track.picks)
  } by {
    (own, added) = (outward.layers[layer].picks, inward.layers[layer].picks)
    merged_gaps_are_short(track.picks, own, added, origin, outward.max_gap)
    merged_is_anchored(track.picks, own, added, origin)
  }

  proof merged_are_in_order(layers, outward.layers, inward.layers, origin)
  spec found = seen_twice(outward.found, inward.found, origin)
  prove every layer, track in layers {
    has_honest_labels(track.picks, layer, outward.marks, outward.pins, found)
  } by {
    (own, added) = (outward.layers[layer].picks, inward.layers[layer].picks)
    merged_is_honest(track.picks, own, added, origin, layer, outward, inward)
  }

  Tracks {
    max_gap: outward.max_gap,
    layers,
    front: Front { step: outward.front.step + 1, layer: 0, row: 0 },
    marks: outward.marks,
    pins: outward.pins,
    found: proof_only(found),
  }
}

// Whether it's `outward` with no depth changed, and with the bands that were seen on the way back.
pub spec fn Tracks.is_filled(self, outward: Tracks, again: [[Band]], origin: Int) -> Bool {
  @max_gap == outward.max_gap
    and @marks == outward.marks
    and @pins == outward.pins
    and @found == seen_twice(outward.found, again, origin)
    and keeps(outward.layers, @layers)
}

// Whether the layers have only gained depths, and only in their holes.
pub spec fn keeps(before: [Track], after: [Track]) -> Bool {
  after.size == before.size and every layer, track in before {
    after[layer].size == track.size
      and every step, pick in track.picks { pick is none or after[layer].picks[step] == pick }
  }
}

// The bands at each step. A second reading of the same profile finds no others.
pub spec fn seen_twice(found: [[Band]], again: [[Band]], origin: Int) -> [[Band]] {
  range_list(0, found.size).map(step => {
    (first, second) = (found.get(step) else [], again.get(origin - step) else [])
    if second.is_empty() or second == first { first } else { first + second }
  })
}

fn merged(outward: Track, inward: Track, origin: Size) -> Track {
  claim result.size == outward.size and every step, pick in result.picks {
    pick == (outward.picks[step] else pick_at(inward.picks, origin - step))
  }

  if inward.size == 1 and inward.last is none { return outward }

  var track = Track(outward.get(0) else inward.get(origin), outward.size)
  while track.size < outward.size {
    invariant track.size <= outward.size and every step, pick in track.picks {
      pick == (outward.picks[step] else pick_at(inward.picks, origin - step))
    }

    (first, end) = (track.size, min(track.size + merged_at_once, outward.size))
    first_back = max(origin + 1 - end, 0)
    added = inward.between(first_back, max(origin + 1 - first, 0))
    for i, pick in outward.between(first, end) {
      invariant track.size == first + i and every step, done in track.picks {
        done == (outward.picks[step] else pick_at(inward.picks, origin - step))
      }

      track.push(pick else (added.get(origin - first - i - first_back) else none))
    }
  }

  track
}
