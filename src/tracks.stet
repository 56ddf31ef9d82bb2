// The depths of the layers on one side of the drill site. Nothing else can add a depth, so the
// rules here hold whatever the follower proposes.
import ./track { Pick, Track }

// The furthest step that any layer has got to, and the deepest layer there.
data Front { step: Size, layer: Size, row: Size }

// Echoes mostly come a step at a time and from the top down. Then no other layer can be in the way.
inline fn Front.is_passed_by(self, step: Size, layer: Size, row: Size) -> Bool {
  if step == @step { layer > @layer and row > @row } else { step > @step }
}

// Layers are numbered from the top. A layer's track has no holes, and stops where the layer does.
pub type Tracks { pub readonly max_gap: Size, pub readonly layers: List<Track>, front: Front }
  tested claim are_in_order(@layers)
  tested claim every picks in @layers { has_only_short_gaps(picks, @max_gap) }
  tested claim @layers.is_empty() or is_front(@layers, @front)

spec fn is_front(layers: [Track], front: Front) -> Bool {
  front.layer < layers.size
    and layers[front.layer].size == front.step + 1
    and layers[front.layer].last.row == front.row
    and every other in 0..layers.size {
      layers[other].size <= front.step + Int(other <= front.layer)
    }
}

pub spec fn are_in_order(layers: [Track]) -> Bool {
  every lower in 0..layers.size {
    every upper in 0..lower {
      every step in 0..min(layers[upper].size, layers[lower].size) {
        layers[upper].at(step).row < layers[lower].at(step).row
      }
    }
  }
}

// Each run of guesses has a mark or an echo at both ends, and is at most `max_gap` long.
pub spec fn has_only_short_gaps(picks: Track, max_gap: Int) -> Bool {
  picks.size > 0
    and picks.at(0).source == :marked
    and picks.at(picks.size - 1).source != :bridged
    and every start in 0..picks.size - max_gap {
      any step in start..=start + max_gap { picks.at(step).source != :bridged }
    }
}

pub fn go_down(marks: [Size]) -> Bool {
  every lower in 0..marks.size {
    every upper in 0..lower { marks[upper] < marks[lower] }
  }
}

pub fn Tracks.new(marks: [Size], max_gap: Size, steps: Size = 0) -> Tracks {
  require every lower in 0..marks.size {
    every upper in 0..lower { marks[upper] < marks[lower] }
  }

  front = Front { step: 0, layer: max(marks.size - 1, 0), row: marks.last() else 0 }
  Tracks { max_gap, layers: marks.map(row => Track(row, steps)), front }
}

// Whether a layer at this row would be below all the upper layers, and above all the lower ones.
spec fn fits(layers: [Track], layer: Int, step: Size, row: Int) -> Bool {
  every other in 0..layers.size {
    if step < layers[other].size {
      (other >= layer or layers[other].at(step).row < row)
        and (other <= layer or row < layers[other].at(step).row)
    }
  }
}

pub fn Tracks.has_room(self, layer: Size, step: Size, row: Int) -> Bool {
  require layer < @layers.size
  tested claim result == fits(@layers, layer, step, row)

  // The layers are in order, so only the nearest on each side that has got this far needs a look.
  for upper in reverse 0..layer {
    if step >= @layers[upper].size { continue }
    if @layers[upper].at(step).row >= row { return false }
    break
  }

  for lower in layer + 1..@layers.size {
    if step < @layers[lower].size { return row < @layers[lower].at(step).row }
  }

  true
}

// Whether `after` is `before`, then `gap` bridged picks, and then an echo at `row`.
pub spec fn is_continued(before: Track, after: Track, gap: Int, row: Int) -> Bool {
  after.size == before.size + gap + 1 and every step in 0..after.size {
    if step < before.size {
      after.at(step) == before.at(step)
    } else if step < before.size + gap {
      after.at(step).source == :bridged
    } else {
      after.at(step).source == :traced and after.at(step).row == row
    }
  }
}

// Continues a layer with the guessed rows in `bridge`, and then an echo at `row`. Returns false,
// and adds nothing, if any of them would touch or cross another layer.
pub fn Tracks.extend(edit self, layer: Size, bridge: [Size], row: Size) -> Bool {
  require layer < @layers.size, bridge.size <= @max_gap
  claim @max_gap == old @max_gap and @layers.size == (old @layers).size
  claim every other in 0..@layers.size {
    if other != layer or not result { @layers[other] == (old @layers)[other] }
  }

  tested claim if result {
    is_continued((old @layers)[layer], @layers[layer], bridge.size, row)
  }

  start = @layers[layer].size
  for i, guess in bridge {
    if not @has_room(layer, start + i, guess) { return false }
  }

  step = start + bridge.size
  if @front.is_passed_by(step, layer, row) {
    @front = Front { step, layer, row }
  } else if not @has_room(layer, step, row) {
    return false
  }

  edit picks = @layers[layer]
  for guess in bridge { picks.push(Pick { row: guess, source: :bridged }) }
  picks.push(Pick { row, source: :traced })
  true
}

// A quick `extend` for an echo with no bridge, which returns false unless it's the usual case.
pub inline fn Tracks.try_hop(edit self, layer: Size, row: Size) -> Bool {
  require layer < @layers.size
  claim every other in 0..@layers.size {
    if other != layer or not result { @layers[other] == (old @layers)[other] }
  }

  tested claim if result { is_continued((old @layers)[layer], @layers[layer], 0, row) }

  step = @layers[layer].size
  if not @front.is_passed_by(step, layer, row) { return false }
  if not @layers[layer].try_hop(Pick { row, source: :traced }) { return false }
  @front = Front { step, layer, row }
  true
}
