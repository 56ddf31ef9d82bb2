// The depths of the layers on one side of the drill site. Nothing else can add a depth, so the
// rules here hold whatever the follower proposes.
part filling, proofs/tracks

import parallel
import ./bands { Band }
import ./track { Pick, Source, Track, pick_at }

// A tie, as it's seen from the drill site.
pub data Pin { layer: Size, step: Size, row: Size }

// No layer has got past this step. Those that are there are no lower than this layer and this row.
data Front { step: Size, layer: Size, row: Size }

// Echoes mostly come a step at a time and from the top down. Then no other layer can be in the way.
inline fn Front.is_passed_by(self, step: Size, layer: Size, row: Size) -> Bool {
  if step == @step { layer > @layer and row > @row } else { step > @step }
}

fn Front.with_depth(self, step: Size, layer: Size, row: Size) -> Front {
  if step > @step { return Front { step, layer, row } }
  if step < @step {
    self
  } else {
    Front { step, layer: max(layer, @layer), row: max(row, @row) }
  }
}

// Layers are numbered from the top. A layer's track stops at its last depth.
pub type Tracks {
  pub readonly max_gap: Size,
  pub readonly layers: List<Track>,
  front: Front,
  pub readonly marks: ProofOnly<List<Size>>,  // none for the tracks that come inward
  pub readonly pins: ProofOnly<List<Pin>>,    // those that have been placed
  // the bands at each step, as far as they've come
  pub readonly found: ProofOnly<List<List<Band>>>,
}
  claim are_in_order(@layers)
  claim every track in @layers { has_only_short_gaps(track.picks, @max_gap) }
  claim is_front(@layers, @front)
  claim every track in @layers { is_anchored(track.picks) }
  claim every track in @layers { track.size == 1 or track.last is not none }
  claim every layer, row in @marks { is_marked(@layers, layer, 0, row) }
  claim every pin in @pins { is_marked(@layers, pin.layer, pin.step, pin.row) }
  claim every layer, track in @layers {
    has_honest_labels(track.picks, layer, @marks, @pins, @found)
  }

pub spec fn is_marked(layers: [Track], layer: Int, step: Int, row: Size) -> Bool {
  0 <= layer < layers.size and pick_at(layers[layer].picks, step) == Pick { row, source: :marked }
}

// Only the mark, a tie, and a band at its own step, pass for more than a guess.
pub spec fn has_honest_labels(
  picks: [Pick?],
  layer: Int,
  marks: [Size],
  pins: [Pin],
  found: [[Band]],
) -> Bool {
  every step, pick in picks {
    match pick {
      some(Pick { row, source: :marked }) => step == 0 and marks.get(layer) == row
        or any pin in pins { pin.layer == layer and pin.step == step and pin.row == row }
      some(Pick { row, source: :traced }) => has_band(found, step, row)
      else => true
    }
  }
}

// Whether each unbroken stretch of depths has a mark or a tie in it.
pub spec fn is_anchored(picks: [Pick?]) -> Bool {
  opaque
  every step in 0..picks.size {
    every before in -1..step {
      every after in step + 1..picks.size + 1 {
        if is_between_holes(picks, before, step, after) { has_mark(picks, before, after) }
      }
    }
  }
}

pub spec fn is_between_holes(picks: [Pick?], before: Int, step: Int, after: Int) -> Bool {
  pick_at(picks, before) is none
    and pick_at(picks, step) is not none
    and pick_at(picks, after) is none
}

pub spec fn has_mark(picks: [Pick?], before: Int, after: Int) -> Bool {
  any step in before + 1..after { pick_at(picks, step)?.source == :marked }
}

pub spec fn has_band(found: [[Band]], step: Int, row: Int) -> Bool {
  0 <= step < found.size and any band in found[step] { band.row() == row }
}

// Whether every layer still has the picks that it had.
pub spec fn grows(before: [Track], after: [Track]) -> Bool {
  after.size == before.size and every layer, track in before {
    track.size <= after[layer].size
      and every step, pick in track.picks { after[layer].picks[step] == pick }
  }
}

pub spec fn have_same_picks(before: [Track], after: [Track], step: Int) -> Bool {
  after.size == before.size and every layer, track in before {
    pick_at(after[layer].picks, step) == pick_at(track.picks, step)
  }
}

// Whether nothing but the depths has changed.
pub spec fn Tracks.is_like(self, before: Tracks) -> Bool {
  @max_gap == before.max_gap
    and @layers.size == before.layers.size
    and @marks == before.marks
    and @pins == before.pins
    and @found == before.found
}

spec fn is_front(layers: [Track], front: Front) -> Bool {
  every layer, track in layers {
    track.size <= front.step + Int(layer <= front.layer)
      and (pick_at(track.picks, front.step)?.row else 0) <= front.row
  }
}

pub spec fn are_in_order(layers: [Track]) -> Bool {
  every lower in 0..layers.size {
    every upper in 0..lower {
      every step in 0..min(layers[upper].size, layers[lower].size) {
        if layers[upper].picks[step] is some(above) and layers[lower].picks[step] is some(below) {
          above.row < below.row
        }
      }
    }
  }
}

pub spec fn is_sure(pick: Pick?) -> Bool { pick?.source is some(:marked | :traced) }

// Each run of guesses has a mark or an echo at both ends, and is at most `max_gap` long.
pub spec fn has_only_short_gaps(picks: [Pick?], max_gap: Int) -> Bool {
  every step, pick in picks {
    if pick?.source == :bridged { is_in_short_gap(picks, step, max_gap) }
  }
}

pub spec fn is_in_short_gap(picks: [Pick?], step: Int, max_gap: Int) -> Bool {
  pick_at(picks, step - 1) is not none
    and pick_at(picks, step + 1) is not none
    and (any before in step - max_gap..step { is_sure(pick_at(picks, before)) })
    and any after in step + 1..step + max_gap + 1 { is_sure(pick_at(picks, after)) }
}

pub proof fn gap_is_short(picks: [Pick?], max_gap: Size, first: Int, last: Int) {
  require has_only_short_gaps(picks, max_gap), 0 <= first <= last
  require every step in first..last + 1 { pick_at(picks, step)?.source == :bridged }
  claim last + 1 - first <= max_gap
  claim pick_at(picks, first - 1) is not none and pick_at(picks, last + 1) is not none
}

pub fn go_down(marks: [Size]) -> Bool {
  every lower in 0..marks.size {
    every upper in 0..lower { marks[upper] < marks[lower] }
  }
}

pub fn Tracks.new(marks: [Size], max_gap: Size, steps: Size = 0) -> Tracks {
  require every lower in 0..marks.size {
    every upper in 0..lower { marks[upper] < marks[lower] }
  }

  claim result.max_gap == max_gap and result.marks == marks and result.found.is_empty()
  claim result.pins.is_empty()
  claim every layer, track in result.layers {
    track.picks == [some(Pick { row: marks[layer], source: :marked })]
  }

  front = Front { step: 0, layer: max(marks.size - 1, 0), row: marks.last() else 0 }
  layers = marks.map(row => Track(Pick { row, source: :marked }, steps))
  Tracks {
    max_gap,
    layers,
    front,
    marks: proof_only(marks),
    pins: proof_only([]),
    found: proof_only([]),
  }
}

// Notes the bands at the next steps, for proofs alone.
pub fn Tracks.note_bands(edit self, more: ProofOnly<List<List<Band>>>) {
  claim @found == old @found + more
  claim @max_gap == old @max_gap and @marks == old @marks and identical(@layers, old @layers)
  claim @pins == old @pins

  @found = proof_only(@found + more)
}

// Whether a layer at this row would be below all the upper layers, and above all the lower ones.
pub spec fn fits(layers: [Track], layer: Int, step: Int, row: Int) -> Bool {
  every other in 0..layers.size {
    if pick_at(layers[other].picks, step) is some(pick) {
      (other >= layer or pick.row < row) and (other <= layer or row < pick.row)
    }
  }
}

pub fn Tracks.has_room(self, layer: Size, step: Size, row: Int) -> Bool {
  require layer < @layers.size
  claim result == fits(@layers, layer, step, row)

  // The layers are in order, so only the nearest on each side that has a depth here needs a look.
  for upper in reverse 0..layer {
    above = @layers[upper].get(step) else continue
    if above.row >= row { return false }
    break
  }

  for lower in layer + 1..@layers.size {
    if @layers[lower].get(step) is some(below) { return row < below.row }
  }

  true
}

// Whether `after` is `before`, then `gap` bridged picks, and then an echo at `row`.
pub spec fn is_continued(before: [Pick?], after: [Pick?], gap: Int, row: Int) -> Bool {
  after.size == before.size + gap + 1 and every step in 0..after.size {
    if step < before.size {
      after[step] == before[step]
    } else if step < before.size + gap {
      after[step]?.source == :bridged
    } else {
      after[step]?.source == :traced and after[step]?.row == row
    }
  }
}

// Whether the guessed rows in `bridge`, and then an echo at `row`, keep clear of the other layers.
pub spec fn can_continue(layers: [Track], layer: Size, bridge: [Size], row: Int) -> Bool {
  layer < layers.size
    and (every i, guess in bridge { fits(layers, layer, layers[layer].size + i, guess) })
    and fits(layers, layer, layers[layer].size + bridge.size, row)
}

// Continues a layer with the guessed rows in `bridge`, and then an echo at `row`. Returns false,
// and adds nothing, if any of them would touch or cross another layer.
pub fn Tracks.extend(edit self, layer: Size, bridge: [Size], row: Size) -> Bool {
  require layer < @layers.size, bridge.size <= @max_gap, @layers[layer].last is not none
  proved require has_band(@found, @layers[layer].size + bridge.size, row)
  claim @is_like(old self) and grows(old @layers, @layers)
  claim every other in 0..@layers.size {
    if other != layer or not result { identical(@layers[other], (old @layers)[other]) }
  }

  claim if result {
    is_continued((old @layers)[layer].picks, @layers[layer].picks, bridge.size, row)
  }

  claim result == can_continue(old @layers, layer, bridge, row)

  if not @has_room_for(layer, bridge) { return false }
  step = @layers[layer].size + bridge.size
  if not (@front.is_passed_by(step, layer, row) or @has_room(layer, step, row)) { return false }

  @front = @front.with_depth(step, layer, row)
  append(edit @layers[layer], bridge, Pick { row, source: :traced }, proof_only(@max_gap))
  proof stays_anchored((old @layers)[layer].picks, @layers[layer].picks, (old @layers)[layer].size)
  true
}

// Whether these rows, in the layer's next steps, would keep clear of the other layers.
pub inline fn Tracks.has_room_for(self, layer: Size, bridge: [Size]) -> Bool {
  require layer < @layers.size
  claim result == every i, guess in bridge { fits(@layers, layer, @layers[layer].size + i, guess) }

  start = @layers[layer].size
  for i, guess in bridge {
    if not @has_room(layer, start + i, guess) { return false }
  }

  true
}

// Gives a layer a tie's depth. The steps before that get the guessed rows in `bridge`, or stay
// empty if it has none.
pub fn Tracks.tie(edit self, pin: Pin, bridge: [Size]) {
  require pin.layer < @layers.size, @layers[pin.layer].size <= pin.step
  require @has_room(pin.layer, pin.step, pin.row), @has_room_for(pin.layer, bridge)
  require bridge.is_empty()
    or bridge.size == pin.step - @layers[pin.layer].size
      and bridge.size <= @max_gap
      and @layers[pin.layer].last is not none
  claim @pins == old @pins + [pin] and @layers[pin.layer].size == pin.step + 1
  claim @max_gap == old @max_gap and @marks == old @marks and @found == old @found
  claim grows(old @layers, @layers)
  claim every other in 0..@layers.size {
    other == pin.layer or identical(@layers[other], (old @layers)[other])
  }

  claim every step in (old @layers)[pin.layer].size..pin.step {
    @layers[pin.layer].picks[step]?.source
      == if bridge.is_empty() { none } else { some(Source.bridged) }
  }

  edit track = @layers[pin.layer]
  pad(edit track, pin.step - bridge.size, proof_only(@max_gap))

  append(edit track, bridge, Pick { row: pin.row, source: :marked }, proof_only(@max_gap))
  proof stays_anchored((old @layers)[pin.layer].picks, track.picks, pin.step - bridge.size)
  @front = @front.with_depth(pin.step, pin.layer, pin.row)
  @pins = proof_only(@pins + [pin])
}

fn pad(edit track: Track, size: Size, max_gap: ProofOnly<Size>) {
  proved require has_only_short_gaps(track.picks, max_gap) and track.size <= size
  claim track.size == size and has_only_short_gaps(track.picks, max_gap)
  claim every step, pick in track.picks { pick == pick_at(old track.picks, step) }

  while track.size < size { track.push(none) }
}

inline fn append(edit track: Track, bridge: [Size], end: Pick, max_gap: ProofOnly<Size>) {
  proved require has_only_short_gaps(track.picks, max_gap) and bridge.size <= max_gap
  proved require end.source != :bridged and (bridge.is_empty() or track.last is not none)
  claim track.size == old track.size + bridge.size + 1 and track.last == end
  claim every step, pick in old track.picks { track.picks[step] == pick }
  claim every i, row in bridge {
    track.picks[old track.size + i] == Pick { row, source: :bridged }
  }

  claim has_only_short_gaps(track.picks, max_gap)

  for guess in bridge { track.push(Pick { row: guess, source: :bridged }) }

  track.push(end)
}

proof fn keeps_gaps_short(before: [Pick?], after: [Pick?], gap: Int, row: Int, max_gap: Int) {
  require 0 <= gap <= max_gap,
    has_only_short_gaps(before, max_gap),
    pick_at(before, before.size - 1) is not none,
    is_continued(before, after, gap, row)
  claim has_only_short_gaps(after, max_gap)
}

// A quick `extend` for an echo with no bridge, which returns false unless it's the usual case.
pub inline fn Tracks.try_hop(edit self, layer: Size, row: Size) -> Bool {
  require layer < @layers.size
  proved require has_band(@found, @layers[layer].size, row)
  claim @is_like(old self) and grows(old @layers, @layers)
  claim every other in 0..@layers.size {
    if other != layer or not result { identical(@layers[other], (old @layers)[other]) }
  }

  claim if result {
    is_continued((old @layers)[layer].picks, @layers[layer].picks, 0, row)
  }

  step = @layers[layer].size
  if not @front.is_passed_by(step, layer, row) { return false }
  if not @layers[layer].try_hop(Pick { row, source: :traced }) { return false }
  proof keeps_gaps_short((old @layers)[layer].picks, @layers[layer].picks, 0, row, @max_gap)
  proof stays_anchored((old @layers)[layer].picks, @layers[layer].picks, step)
  @front = Front { step, layer, row }
  true
}
